// Lays out the ranked list for a terminal or a spreadsheet.
import csv
import unicode
import ./losses { Meters }
import ./pool { Analysis, LoggedTurn }
import ./ranking { Section }
import ./samples { Knots }

const legend = """
  Wind, Speed (beforehand) and Lowest are in knots. Each phase shows how long it took and what it
  lost. A loss is meters upwind for a tack and downwind for a gybe, and a negative one is a gain.
  """

fn title(section: Section) -> Text {
  match section {
    :ranked(:tack, low, high) => "Tacks in {low} to {high} knots"
    :ranked(:gybe, low, high) => "Gybes in {low} to {high} knots"
    :aborted => "Aborted turns"
    :back_to_back => "Back-to-back turns"
    :unmeasured => "Other turns with no loss figure"
  }
}

fn phase_cell(span: Duration, lost: Meters?) -> Text {
  seconds = "{span.float_seconds().to_fixed(0)}s"
  meters = lost else return seconds
  "{seconds} {meters.text().pad_start(5)}m"
}

const headings: List<Text> = [
  "Time", "From", "Wind", "Speed", "Lowest", "Angle", "Entry", "Turning", "Recovery", "Loss",
]

fn cells(logged: LoggedTurn) -> List<Text> {
  (listing, figures) = (logged.listing, logged.figures)
  loss = listing.loss()
  [
    logged.onset.stamp,
    listing.maneuver.turn.from().name,
    "{listing.wind_speed}",
    "{figures.speed_before}",
    "{figures.lowest_speed}",
    "{figures.degrees}°",
    phase_cell(figures.entry, loss?.entry),
    phase_cell(figures.turning, loss?.turning),
    phase_cell(figures.recovery, loss?.recovery),
    loss.map(lost => "{lost.total()}m") else "-",
  ]
}

// Each row is a label, its `cells`, and perhaps a note.
fn format_rows(rows: [List<Text>]) -> Text {
  unicode.format_table(rows, [
    :left,
    :left,
    :left,
    :right,
    :right,
    :right,
    :right,
    :right,
    :right,
    :right,
    :right,
  ])
}

fn ranked_table(turns: [LoggedTurn]) -> Text {
  totals = turns.filter_map(logged => logged.listing.loss()).map(loss => loss.total()).sorted()
  median = (totals[(totals.size - 1) / 2] + totals[totals.size / 2]).div(2, :half_even)
  var rows: List<List<Text>> = [["#"] + headings]
  for index, logged in turns { rows.push(["{index + 1}"] + cells(logged)) }
  "{title(turns[0].listing.section)}, median loss {median}m\n{format_rows(rows)}"
}

fn unranked_table(turns: [LoggedTurn]) -> Text {
  var rows: List<List<Text>> = [["Turn"] + headings]
  for logged in turns {
    listing = logged.listing
    turn = listing.maneuver.turn
    var row: List<Text> = [if turn.outcome is :stalled { "stalled tack" } else { turn.kind.name }]
    row += cells(logged)
    if listing.verdict is :unmeasured(obstacle) and listing.section is not :back_to_back {
      row.push(obstacle.text)
    }

    rows.push(row)
  }

  "{title(turns[0].listing.section)}\n{format_rows(rows)}"
}

pub fn text(analysis: Analysis) -> Text {
  turns = analysis.turns
  var parts: List<Text> = [
    "{turns.size.with_noun("turn", "turns")} in {analysis.sample_count.with_noun("sample", "samples")}\n",
  ]
  for group in turns.chunks_by(logged => logged.listing.section) {
    parts.push(
      if group[0].listing.section is :ranked(_, _, _) {
        ranked_table(group)
      } else {
        unranked_table(group)
      }
    )
  }

  if not turns.is_empty() { parts.push("{legend}\n") }
  parts.join("\n")
}

// A cell that doesn't apply is left empty.
data Row {
  section: Text,
  rank: Int?,
  time: Text,
  turn: Text,
  outcome: Text,
  from: Text,
  wind_knots: ranking.WindSpeed,
  speed_before_knots: Knots,
  lowest_speed_knots: Knots,
  angle_degrees: Int,
  entry_seconds: F64,
  turning_seconds: F64,
  recovery_seconds: F64,
  entry_meters: Meters?,
  turning_meters: Meters?,
  recovery_meters: Meters?,
  loss_meters: Meters?,
  note: Text?,
}

Row is csv.Csv

fn Row.new(logged: LoggedTurn, place: Int) -> Row {
  (listing, figures) = (logged.listing, logged.figures)
  turn = listing.maneuver.turn
  loss = listing.loss()
  Row {
    section: title(listing.section),
    rank: if listing.section is :ranked(_, _, _) { place } else { none },
    time: logged.onset.stamp,
    turn: turn.kind.name,
    outcome: turn.outcome.name,
    from: turn.from().name,
    wind_knots: listing.wind_speed,
    speed_before_knots: figures.speed_before,
    lowest_speed_knots: figures.lowest_speed,
    angle_degrees: figures.degrees,
    entry_seconds: figures.entry.float_seconds(),
    turning_seconds: figures.turning.float_seconds(),
    recovery_seconds: figures.recovery.float_seconds(),
    entry_meters: loss?.entry,
    turning_meters: loss?.turning,
    recovery_meters: loss?.recovery,
    loss_meters: loss?.total(),
    note: if listing.verdict is :unmeasured(obstacle) { obstacle.text } else { none },
  }
}

pub fn spreadsheet(turns: [LoggedTurn]) -> Text {
  // The only text from the log is a time that has been parsed, so no cell can be a formula.
  var writer = csv.Writer.for_programs(',', line_ending: :lf)
  writer.write_header<Row>()
  for group in turns.chunks_by(logged => logged.listing.section) {
    for index, logged in group { writer.write_record(Row(logged, index + 1)) }
  }

  writer.take_text()
}
