// What a comparison has to say, in the terms of the list.
part of comparison

spec fn turns_in(listed: [LoggedTurn], section: Section, by: Grouping, group: Str) -> [LoggedTurn] {
  listed
    .filter(logged => logged.listing.section == section)
    .filter(logged => by.group_of(logged) == group)
}

spec fn Summary.has_medians_of(self, lost: [Loss]) -> Bool {
  totals = lost.map(loss => loss.total())
  medians.is_median(@entry, lost.map(loss => loss.entry))
    and medians.is_median(@turning, lost.map(loss => loss.turning))
    and medians.is_median(@recovery, lost.map(loss => loss.recovery))
    and medians.is_median(@loss, totals)
    and (@range is not none) == (lost.size >= 5)
    and if @range is some(range) {
      medians.is_likely_range(range, totals) and range.low <= @loss <= range.high
    }
}

// Each figure is the median of those that the list shows for these turns.
spec fn Summary.summarizes(self, members: [LoggedTurn]) -> Bool {
  lost = members.filter_map(logged => logged.listing.loss())
  lost.size == members.size
    and @has_medians_of(lost)
    and medians.is_median(@wind_speed, members.map(logged => logged.listing.wind_speed))
}

// The row counts these turns, and has figures just if they're ranked.
spec fn Row.describes(self, section: Section, members: [LoggedTurn]) -> Bool {
  @count == members.size
    and @count > 0
    and (@summary is not none) == (section is :ranked(_, _, _))
    and if @summary is some(summary) { summary.summarizes(members) }
}

spec fn has_each_group_once(rows: [Row]) -> Bool {
  every lower in 0..rows.size {
    every upper in 0..lower { rows[upper].group != rows[lower].group }
  }
}

spec fn is_in_order_of_loss(rows: [Row]) -> Bool {
  every lower in 0..rows.size {
    every upper in 0..lower {
      if rows[upper].summary is some(better) and rows[lower].summary is some(worse) {
        better.loss <= worse.loss
      }
    }
  }
}

// The verdict that the row `at` is due.
spec fn is_due(verdict: Verdict, rows: [Row], at: Int) -> Bool {
  range = rows[at].range() else return verdict is :too_few
  first = rows.find_where(row => row.range() is not none) else return false
  if at == first { return verdict is :benchmark }
  best = rows[first].range() else return false
  if range.low > best.high { verdict is :clearly_worse } else { verdict is :too_close }
}

// No group is called clearly worse unless it and the benchmark each have 5 turns or more, and their
// ranges don't touch.
pub proof fn clearly_worse_has_grounds(
  log_names: [Text],
  listed: [LoggedTurn],
  by: Grouping,
  index: Size,
  at: Size,
) {
  spec compared = compare(log_names, listed, by)

  require index < compared.size

  spec section = compared[index].section
  spec rows = compared[index].rows
  spec judged = verdicts(rows)

  require at < rows.size and judged[at] is :clearly_worse

  claim any first in 0..at {
    judged[first] is :benchmark
      and turns_in(listed, section, by, rows[first].group).size >= 5
      and turns_in(listed, section, by, rows[at].group).size >= 5
      and rows[first].range() is some(best)
      and rows[at].range() is some(range)
      and best.low <= best.high < range.low <= range.high
  }

  spec benchmark = rows.find_where(row => row.range() is not none) else 0
  prove rows[at].describes(section, turns_in(listed, section, by, rows[at].group))
  prove rows[benchmark].describes(section, turns_in(listed, section, by, rows[benchmark].group))
}
