// Compares groups of turns, such as two crews', within each section of the list.
import ./losses { Meters }
import ./medians { Range, median }
import ./pool { LoggedTurn }
import ./ranking { Section, WindSpeed }
import ./turns { Side }

pub type Grouping = log | folder | side

fn folder_of(name: Str) -> Text {
  slash = name.bytes.find_last('/') else return "./"
  name[..=slash]
}

fn Grouping.group_of(self, logged: LoggedTurn) -> Text {
  match self {
    :log => logged.log_name
    :folder => folder_of(logged.log_name)
    :side => logged.listing.maneuver.turn.from().name
  }
}

// Each group's place in the order that settles ties. A log counts even if it has no turns.
fn Grouping.places(self, log_names: [Text]) -> Map<Text, Size> {
  groups: List<Text> = match self {
    :log => copy log_names
    :folder => log_names.map(name => folder_of(name))
    :side => [Side.port.name, Side.starboard.name]
  }

  var places = Map<Text, Size>()
  for at, group in groups {
    if not places.has(group) { places[group] = at }
  }

  places
}

// The medians of some ranked turns' figures, and the likely range of the median loss.
pub data Summary {
  wind_speed: WindSpeed,
  entry: Meters,
  turning: Meters,
  recovery: Meters,
  loss: Meters,
  range: Range?,
}

fn Summary.new(ranked: [LoggedTurn]) -> Summary {
  lost = ranked.map(logged => logged.listing.loss() else panic("a ranked turn has a loss"))
  totals = lost.map(loss => loss.total())
  Summary {
    wind_speed: median(ranked.map(logged => logged.listing.wind_speed)),
    entry: median(lost.map(loss => loss.entry)),
    turning: median(lost.map(loss => loss.turning)),
    recovery: median(lost.map(loss => loss.recovery)),
    loss: median(totals),
    range: medians.likely_range(totals),
  }
}

// One group's turns in one section. Turns that are set apart are only counted.
pub data Row { group: Text, count: Size, summary: Summary? }

fn Row.new(section: Section, group: Str, members: [LoggedTurn]) -> Row {
  summary = if section is :ranked(_, _, _) { Summary(members) } else { none }
  Row { group, count: members.size, summary }
}

pub fn Row.range(self) -> Range? { (try @summary).range }

pub data Standings { section: Section, rows: List<Row> }

fn Standings.new(
  section: Section,
  members: [LoggedTurn],
  by: Grouping,
  places: Map<Text, Size>,
) -> Standings {
  groups = members.group_by(logged => by.group_of(logged)).entry_list()
  rows = groups.map(group => Row(section, group.key, group.value))
  Standings { section, rows: rows.sorted_by(row => (row.summary?.loss else 0, places[row.group])) }
}

pub table Verdict | text: Str {
  too_few         | "too few turns"
  benchmark       | "benchmark"
  clearly_worse   | "clearly worse"
  too_close       | "too close to call"
}

// A verdict for each row of a ranked section.
pub fn verdicts(rows: [Row]) -> List<Verdict> {
  var judged = List<Verdict>(), benchmark: Range? = none
  for row in rows {
    match (row.range(), benchmark) {
      (none, _) => judged.push(:too_few)
      (some(range), none) => {
        judged.push(:benchmark)
        benchmark = range
      }
      (some(range), some(best)) =>
        judged.push(if range.low > best.high { :clearly_worse } else { :too_close })
    }
  }

  judged
}

// The sections are in the order that they have in `listed`.
pub fn compare(log_names: [Text], listed: [LoggedTurn], by: Grouping) -> List<Standings> {
  places = by.places(log_names)
  sections = listed.group_by(logged => logged.listing.section).entry_list()
  sections.map(section => Standings(section.key, section.value, by, places))
}
