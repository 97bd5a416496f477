// Lays out the ranked list for a terminal or a spreadsheet.
import csv
import unicode
import ./losses { Meters }
import ./medians
import ./pool { Analysis, LoggedTurn }
import ./ranking { Section }
import ./samples { Knots }

const legend = """
  Wind, Speed (beforehand) and Lowest are in knots. Each phase shows how long it took and what it
  lost. A loss is meters upwind for a tack and downwind for a gybe, and a negative one is a gain.
  """

pub fn title(section: Section) -> Text {
  match section {
    :ranked(:tack, low, high) => "Tacks in {low} to {high} knots"
    :ranked(:gybe, low, high) => "Gybes in {low} to {high} knots"
    :aborted => "Aborted turns"
    :back_to_back => "Back-to-back turns"
    :unmeasured => "Other turns with no loss figure"
  }
}

fn phase_cell(span: Duration, lost: Meters?) -> Text {
  seconds = "{span.float_seconds().to_fixed(0)}s"
  meters = lost else return seconds
  "{seconds} {meters.text().pad_start(5)}m"
}

fn headings(label: Str, names_logs: Bool) -> List<Text> {
  var row: List<Text> = [label]
  if names_logs { row.push("Log") }
  row + ["Time", "From", "Wind", "Speed", "Lowest", "Angle", "Entry", "Turning", "Recovery", "Loss"]
}

fn cells(label: Str, logged: LoggedTurn, names_logs: Bool) -> List<Text> {
  (listing, figures) = (logged.listing, logged.figures)
  loss = listing.loss()
  var row: List<Text> = [label]
  if names_logs { row.push(logged.log_name) }
  row + [
    logged.onset.stamp,
    listing.maneuver.turn.from().name,
    "{listing.wind_speed}",
    "{figures.speed_before}",
    "{figures.lowest_speed}",
    "{figures.degrees}°",
    phase_cell(figures.entry, loss?.entry),
    phase_cell(figures.turning, loss?.turning),
    phase_cell(figures.recovery, loss?.recovery),
    loss.map(lost => "{lost.total()}m") else "-",
  ]
}

// Each row is its `cells`, and perhaps a note. The eight figures, from Wind to Loss, align right.
fn format_rows(rows: [List<Text>], names_logs: Bool) -> Text {
  words = List.filled(if names_logs { 4 } else { 3 }, unicode.Align.left)
  unicode.format_table(rows, words + List.filled(8, unicode.Align.right))
}

fn ranked_table(turns: [LoggedTurn], names_logs: Bool) -> Text {
  median = medians.median(turns.filter_map(logged => logged.listing.loss()?.total()))
  var rows: List<List<Text>> = [headings("#", names_logs)]
  for index, logged in turns { rows.push(cells("{index + 1}", logged, names_logs)) }
  "{title(turns[0].listing.section)}, median loss {median}m\n{format_rows(rows, names_logs)}"
}

fn unranked_table(turns: [LoggedTurn], names_logs: Bool) -> Text {
  var rows: List<List<Text>> = [headings("Turn", names_logs)]
  for logged in turns {
    listing = logged.listing
    turn = listing.maneuver.turn
    label = if turn.outcome is :stalled { "stalled tack" } else { turn.kind.name }
    var row = cells(label, logged, names_logs)
    if listing.measurement is :unmeasured(obstacle) and listing.section is not :back_to_back {
      row.push(obstacle.text)
    }

    rows.push(row)
  }

  "{title(turns[0].listing.section)}\n{format_rows(rows, names_logs)}"
}

pub fn first_line(analyses: [Analysis]) -> Text {
  turns = analyses.sum(analysis => analysis.turns.size).with_noun("turn", "turns")
  sample_count = analyses.sum(analysis => analysis.sample_count).with_noun("sample", "samples")
  source = if analyses.size > 1 { " from {analyses.size.with_commas()} logs" } else { "" }
  "{turns} in {sample_count}{source}\n"
}

pub fn text(analyses: [Analysis], turns: [LoggedTurn]) -> Text {
  names_logs = analyses.size > 1
  var parts: List<Text> = [first_line(analyses)]
  for group in turns.chunks_by(logged => logged.listing.section) {
    parts.push(
      if group[0].listing.section is :ranked(_, _, _) {
        ranked_table(group, names_logs)
      } else {
        unranked_table(group, names_logs)
      }
    )
  }

  if not turns.is_empty() { parts.push("{legend}\n") }
  parts.join("\n")
}

// A cell that doesn't apply is left empty.
data Row {
  section: Text,
  rank: Int?,
  log: Text?,
  time: Text,
  turn: Text,
  outcome: Text,
  from: Text,
  wind_knots: ranking.WindSpeed,
  speed_before_knots: Knots,
  lowest_speed_knots: Knots,
  angle_degrees: Int,
  entry_seconds: F64,
  turning_seconds: F64,
  recovery_seconds: F64,
  entry_meters: Meters?,
  turning_meters: Meters?,
  recovery_meters: Meters?,
  loss_meters: Meters?,
  note: Text?,
}

Row is csv.Csv

fn Row.new(logged: LoggedTurn, place: Int, names_logs: Bool) -> Row {
  (listing, figures) = (logged.listing, logged.figures)
  turn = listing.maneuver.turn
  loss = listing.loss()
  Row {
    section: title(listing.section),
    rank: if listing.section is :ranked(_, _, _) { place } else { none },
    log: if names_logs { logged.log_name } else { none },
    time: logged.onset.stamp,
    turn: turn.kind.name,
    outcome: turn.outcome.name,
    from: turn.from().name,
    wind_knots: listing.wind_speed,
    speed_before_knots: figures.speed_before,
    lowest_speed_knots: figures.lowest_speed,
    angle_degrees: figures.degrees,
    entry_seconds: figures.entry.float_seconds(),
    turning_seconds: figures.turning.float_seconds(),
    recovery_seconds: figures.recovery.float_seconds(),
    entry_meters: loss?.entry,
    turning_meters: loss?.turning,
    recovery_meters: loss?.recovery,
    loss_meters: loss?.total(),
    note: if listing.measurement is :unmeasured(obstacle) { obstacle.text } else { none },
  }
}

pub fn spreadsheet(analyses: [Analysis], turns: [LoggedTurn]) -> Text {
  names_logs = analyses.size > 1
  header = csv.column_names<Row>().filter(name => names_logs or name != "log")

  // The only text from a log is a time that has been parsed, so a log can't make a cell a formula.
  // Its name is the user's own, and is written as given.
  var writer = csv.Writer.for_programs(',', line_ending: :lf)
  writer.write_row(header)
  writer.use_header(header)
  for group in turns.chunks_by(logged => logged.listing.section) {
    for index, logged in group { writer.write_record(Row(logged, index + 1, names_logs)) }
  }

  writer.take_text()
}
