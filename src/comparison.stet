// Compares groups of turns, such as two crews', within each section of the list.
part comparison_rules

import ./losses { Loss, Meters }
import ./medians { Range, median }
import ./pool { LoggedTurn }
import ./ranking { Section, WindSpeed }
import ./turns { Side }

pub type Grouping = log | folder | side

fn folder_of(name: Str) -> Text {
  claim if name.bytes.has('/') {
    result.bytes.is_prefix_of(name.bytes)
      and result.bytes.last() == '/'
      and not name.bytes[result.size..].has('/')
  } else {
    result == "./"
  }

  slash = name.bytes.find_last('/') else return "./"
  name[..=slash]
}

fn Grouping.group_of(self, logged: LoggedTurn) -> Text {
  match self {
    :log => logged.log_name
    :folder => folder_of(logged.log_name)
    :side => logged.listing.maneuver.turn.from().name
  }
}

// Each group's place in the order that settles ties. A log counts even if it has no turns.
fn Grouping.places(self, log_names: [Text]) -> Map<Text, Size> {
  groups: List<Text> = match self {
    :log => copy log_names
    :folder => log_names.map(name => folder_of(name))
    :side => [Side.port.name, Side.starboard.name]
  }

  var places = Map<Text, Size>()
  for at, group in groups {
    if not places.has(group) { places[group] = at }
  }

  places
}

// The medians of some ranked turns' figures, and the likely range of the median loss.
pub data Summary {
  wind_speed: WindSpeed,
  entry: Meters,
  turning: Meters,
  recovery: Meters,
  loss: Meters,
  range: Range?,
}

fn Summary.new(ranked: [LoggedTurn]) -> Summary {
  claim result.summarizes(ranked)

  lost = ranked.map(logged => logged.listing.loss() else panic("a ranked turn has a loss"))
  prove identical(lost, ranked.filter_map(logged => logged.listing.loss()))
  totals = lost.map(loss => loss.total())
  summary = Summary {
    wind_speed: median(ranked.map(logged => logged.listing.wind_speed)),
    entry: median(lost.map(loss => loss.entry)),
    turning: median(lost.map(loss => loss.turning)),
    recovery: median(lost.map(loss => loss.recovery)),
    loss: median(totals),
    range: medians.likely_range(totals),
  }

  prove summary.has_medians_of(lost)
  summary
}

// One group's turns in one section. Turns that are set apart are only counted.
pub data Row { group: Text, count: Size, summary: Summary? }

fn Row.new(section: Section, group: Str, members: [LoggedTurn]) -> Row {
  claim result.group == group
  claim if members.size > 0 { result.describes(section, members) }

  summary = if section is :ranked(_, _, _) { Summary(members) } else { none }
  Row { group, count: members.size, summary }
}

pub fn Row.range(self) -> Range? { (try @summary).range }

pub data Standings { section: Section, rows: List<Row> }

fn Standings.new(
  section: Section,
  members: [LoggedTurn],
  by: Grouping,
  places: Map<Text, Size>,
) -> Standings {
  claim result.section == section
  claim has_each_group_once(result.rows) and is_in_order_of_loss(result.rows)
  claim every logged in members {
    any row in result.rows { row.group == by.group_of(logged) }
  }

  claim every row in result.rows {
    row.describes(section, members.filter(logged => by.group_of(logged) == row.group))
  }

  groups = members.group_by(logged => by.group_of(logged)).entry_list()
  prove every group in groups {
    group.value.size > 0
      and identical(group.value, members.filter(logged => by.group_of(logged) == group.key))
  }

  rows = groups.map(group => Row(section, group.key, group.value))
  prove every row in rows {
    row.describes(section, members.filter(logged => by.group_of(logged) == row.group))
  }

  Standings { section, rows: rows.sorted_by(row => (row.summary?.loss else 0, places[row.group])) }
}

pub table Verdict | text: Str {
  too_few         | "too few turns"
  benchmark       | "benchmark"
  clearly_worse   | "clearly worse"
  too_close       | "too close to call"
}

// A verdict for each row of a ranked section.
pub fn verdicts(rows: [Row]) -> List<Verdict> {
  claim result.size == rows.size and every at in 0..rows.size { is_due(result[at], rows, at) }

  var judged = List<Verdict>(), benchmark: Range? = none
  for at, row in rows {
    invariant if rows.find_where(other => other.range() is not none) is some(first) and first < at {
      benchmark == rows[first].range()
    } else {
      benchmark is none
    }

    match (row.range(), benchmark) {
      (none, _) => judged.push(:too_few)
      (some(range), none) => {
        judged.push(:benchmark)
        benchmark = range
      }
      (some(range), some(best)) =>
        judged.push(if range.low > best.high { :clearly_worse } else { :too_close })
    }
  }

  judged
}

pub fn Standings.has_clearly_worse(self) -> Bool { verdicts(@rows).has(:clearly_worse) }

// The sections are in the order that they have in `listed`.
pub fn compare(log_names: [Text], listed: [LoggedTurn], by: Grouping) -> List<Standings> {
  // Each turn has just one row, since no section or group comes twice.
  claim every logged in listed {
    any standings in result {
      standings.section == logged.listing.section
        and any row in standings.rows { row.group == by.group_of(logged) }
    }
  }

  claim every later in 0..result.size {
    every earlier in 0..later { result[earlier].section != result[later].section }
  }

  claim every standings in result {
    has_each_group_once(standings.rows) and is_in_order_of_loss(standings.rows)
  }

  // A row is worked out from its own turns, and no others.
  claim every standings in result {
    every row in standings.rows {
      row.describes(standings.section, turns_in(listed, standings.section, by, row.group))
    }
  }

  places = by.places(log_names)
  sections = listed.group_by(logged => logged.listing.section).entry_list()
  sections.map(section => Standings(section.key, section.value, by, places))
}
