// What the search for a swing keeps true, and a lemma about adding up changes of heading.
part of swings

// A heading that's measured from a mark only wraps round when it passes that mark.
pub proof fn wraps_only_at_mark(log: [Sample], start: Size, end: Size, mark: Bearing) {
  require start <= end < log.size
  claim comes_within(log, start, end, mark, 0)
    or compass.bearing(log[end].heading - mark) - compass.bearing(log[start].heading - mark)
      == turned(log, end) - turned(log, start)

  if start < end { wraps_only_at_mark(log, start, end - 1, mark) }
}

// Until the heading has really changed, the sum of its steps is just the angle between its ends.
spec fn is_real(swing: Swing, log: [Sample]) -> Bool {
  if swing.start == swing.end { return swing.angle == 0 }
  if not swing.start < swing.end < log.size { return false }

  between_ends = compass.rotation(log[swing.start].heading, log[swing.end].heading)
  heading_changes(log, swing.start, swing.end) or swing.angle == swing.direction.sign * between_ends
}

// `swing` runs from the lead's low point, and there has been no swing that way since `from`.
spec fn is_watching(swing: Swing, log: [Sample], from: Int) -> Bool {
  way = swing.direction
  swing.starts_lowest(log, from)
    and way.has_no_swing(log, from, swing.end)
    and every at in swing.start + 1..=swing.end {
      0 < way.lead_at(log, at) - way.lead_at(log, swing.start) < threshold
    }
}

proof fn advancing_keeps_watch(swing: Swing, log: [Sample], from: Size) {
  require from <= swing.start and swing.end + 1 < log.size
  require has_no_gap(log, swing.start, swing.end) and swing.has_true_angle(log)
  claim if is_in_time_order(log)
      and is_watching(swing, log, from)
      and swing.advanced(log) returns later {
    later.starts_lowest(log, from)
      and if later.lead(log) >= threshold {
        later.is_one_movement(log)
      } else {
        is_watching(later, log, from)
      }
  }
}
