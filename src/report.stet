// Lays out the ranked list for a terminal or a spreadsheet.
import csv
import unicode
import ./losses { Meters }
import ./medians
import ./pool { Analysis, LoggedTurn }
import ./ranking { Listing, Section }
import ./samples { Knots }

const legend = """
  Wind, Speed (beforehand) and Lowest are in knots. Each phase shows how long it took and what it
  lost. A loss is meters upwind for a tack and downwind for a gybe, and a negative one is a gain.
  """

pub fn title(section: Section) -> Text {
  match section {
    :ranked(:tack, low, high) => "Tacks in {low} to {high} knots"
    :ranked(:gybe, low, high) => "Gybes in {low} to {high} knots"
    :aborted => "Aborted turns"
    :back_to_back => "Back-to-back turns"
    :unmeasured => "Other turns with no loss figure"
  }
}

fn phase_cell(span: Duration, lost: Meters?) -> Text {
  seconds = "{span.float_seconds().to_fixed(0)}s"
  meters = lost else return seconds
  "{seconds} {meters.text().pad_start(5)}m"
}

// The list's columns, from left to right.
table Column | heading: Str | align: unicode.Align {
  place      | "#"          | :left
  turn       | "Turn"       | :left
  log        | "Log"        | :left
  time       | "Time"       | :left
  from       | "From"       | :left
  wind       | "Wind"       | :right
  speed      | "Speed"      | :right
  lowest     | "Lowest"     | :right
  angle      | "Angle"      | :right
  entry      | "Entry"      | :right
  turning    | "Turning"    | :right
  recovery   | "Recovery"   | :right
  loss       | "Loss"       | :right
  note       | ""           | :left
}

fn names_logs(analyses: [Analysis]) -> Bool { analyses.size > 1 }

fn Column.is_shown(self, analyses: [Analysis], section: Section) -> Bool {
  match self {
    :place => section is :ranked(_, _, _)
    :turn => section is not :ranked(_, _, _)
    :log => names_logs(analyses)
    :note => section is :aborted | :unmeasured
    else => true
  }
}

// Why the turn has no loss figure.
fn note(listing: Listing) -> Text? {
  if listing.measurement is :unmeasured(obstacle) { obstacle.text } else { none }
}

fn Column.cell(self, logged: LoggedTurn, place: Int) -> Text {
  (listing, figures) = (logged.listing, logged.figures)
  turn = listing.maneuver.turn
  loss = listing.loss()
  match self {
    :place => "{place}"
    :turn => if turn.outcome is :stalled { "stalled tack" } else { turn.kind.name }
    :log => logged.log_name
    :time => logged.onset.stamp
    :from => turn.from().name
    :wind => "{listing.wind_speed}"
    :speed => "{figures.speed_before}"
    :lowest => "{figures.lowest_speed}"
    :angle => "{figures.degrees}°"
    :entry => phase_cell(figures.entry, loss?.entry)
    :turning => phase_cell(figures.turning, loss?.turning)
    :recovery => phase_cell(figures.recovery, loss?.recovery)
    :loss => loss.map(lost => "{lost.total()}m") else "-"
    :note => note(listing) else ""
  }
}

// The title of one section's turns, with their median loss if they're ranked.
fn caption(turns: [LoggedTurn]) -> Text {
  section = turns[0].listing.section
  if section is not :ranked(_, _, _) { return title(section) }
  median = medians.median(turns.filter_map(logged => logged.listing.loss()?.total()))
  "{title(section)}, median loss {median}m"
}

fn format_table(columns: [Column], turns: [LoggedTurn]) -> Text {
  var rows: List<List<Text>> = [columns.map(column => Text(column.heading))]
  for index, logged in turns {
    rows.push(columns.map(column => column.cell(logged, index + 1)))
  }

  unicode.format_table(rows, columns.map(column => column.align))
}

pub fn first_line(analyses: [Analysis]) -> Text {
  turns = analyses.sum(analysis => analysis.turns.size).with_noun("turn", "turns")
  sample_count = analyses.sum(analysis => analysis.sample_count).with_noun("sample", "samples")
  source = if names_logs(analyses) { " from {analyses.size.with_commas()} logs" } else { "" }
  "{turns} in {sample_count}{source}\n"
}

pub fn text(analyses: [Analysis], turns: [LoggedTurn]) -> Text {
  var parts: List<Text> = [first_line(analyses)]
  for group in turns.chunks_by(logged => logged.listing.section) {
    columns = Column.all.filter(column => column.is_shown(analyses, group[0].listing.section))
    parts.push("{caption(group)}\n{format_table(columns, group)}")
  }

  if not turns.is_empty() { parts.push("{legend}\n") }
  parts.join("\n")
}

// A cell that doesn't apply is left empty.
data Row {
  section: Text,
  rank: Int?,
  log: Text?,
  time: Text,
  turn: Text,
  outcome: Text,
  from: Text,
  wind_knots: ranking.WindSpeed,
  speed_before_knots: Knots,
  lowest_speed_knots: Knots,
  angle_degrees: Int,
  entry_seconds: F64,
  turning_seconds: F64,
  recovery_seconds: F64,
  entry_meters: Meters?,
  turning_meters: Meters?,
  recovery_meters: Meters?,
  loss_meters: Meters?,
  note: Text?,
}

Row is csv.Csv

fn Row.new(logged: LoggedTurn, place: Int, take log: Text?) -> Row {
  (listing, figures) = (logged.listing, logged.figures)
  turn = listing.maneuver.turn
  loss = listing.loss()
  Row {
    section: title(listing.section),
    rank: if listing.section is :ranked(_, _, _) { place } else { none },
    log,
    time: logged.onset.stamp,
    turn: turn.kind.name,
    outcome: turn.outcome.name,
    from: turn.from().name,
    wind_knots: listing.wind_speed,
    speed_before_knots: figures.speed_before,
    lowest_speed_knots: figures.lowest_speed,
    angle_degrees: figures.degrees,
    entry_seconds: figures.entry.float_seconds(),
    turning_seconds: figures.turning.float_seconds(),
    recovery_seconds: figures.recovery.float_seconds(),
    entry_meters: loss?.entry,
    turning_meters: loss?.turning,
    recovery_meters: loss?.recovery,
    loss_meters: loss?.total(),
    note: note(listing),
  }
}

pub fn spreadsheet(analyses: [Analysis], turns: [LoggedTurn]) -> Text {
  header = csv.column_names<Row>().filter(name => names_logs(analyses) or name != "log")

  // The only text from a log is a time that has been parsed, so a log can't make a cell a formula.
  // Its name is the user's own, and is written as given.
  var writer = csv.Writer.for_programs(',', line_ending: :lf)
  writer.write_row(header)
  writer.use_header(header)
  for group in turns.chunks_by(logged => logged.listing.section) {
    for index, logged in group {
      log: Text? = if names_logs(analyses) { logged.log_name } else { none }
      writer.write_record(Row(logged, index + 1, log))
    }
  }

  writer.take_text()
}
