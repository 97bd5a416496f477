// Lays out the ranked list for a terminal or a spreadsheet.
import csv
import unicode
import ./compass { degree }
import ./losses { Loss, Meters }
import ./maneuvers { Maneuver }
import ./ranking { Listing, Section }
import ./samples { Knots, Sample }

const legend = """
  Wind, Speed (beforehand) and Lowest are in knots. Each phase shows how long it took and what it
  lost. A loss is meters upwind for a tack and downwind for a gybe, and a negative one is a gain.
  """

// What helps a coach to see why one maneuver cost more than another.
type Figures {
  time: Text,
  speed_before: Knots,
  lowest_speed: Knots,
  degrees: Int,
  entry: Duration,
  turning: Duration,
  recovery: Duration,
}

fn Figures.new(log: [Sample], maneuver: Maneuver) -> Figures {
  turn = maneuver.turn
  turning = log[turn.start..=turn.end]
  speeds = log[maneuver.start..=maneuver.end].map(sample => sample.speed)
  Figures {
    time: turning[0].stamp,
    speed_before: samples.mean_speed(maneuvers.lead_in(log, maneuver.start)),
    lowest_speed: speeds.min() else panic("a maneuver has samples"),
    degrees: (turn.angle(log) + degree / 2) / degree,
    entry: samples.duration(log[maneuver.start..=turn.start]),
    turning: samples.duration(turning),
    recovery: samples.duration(log[turn.end..=maneuver.end]),
  }
}

fn loss_of(listing: Listing) -> Loss? {
  if listing.verdict is :measured(loss) { loss } else { none }
}

fn title(section: Section) -> Text {
  match section {
    :ranked(:tack, low, high) => "Tacks in {low} to {high} knots"
    :ranked(:gybe, low, high) => "Gybes in {low} to {high} knots"
    :aborted => "Aborted turns"
    :back_to_back => "Back-to-back turns"
    :unmeasured => "Other turns with no loss figure"
  }
}

fn phase_cell(span: Duration, lost: Meters?) -> Text {
  seconds = "{span.float_seconds().to_fixed(0)}s"
  meters = lost else return seconds
  "{seconds} {meters.text().pad_start(5)}m"
}

const headings: List<Text> = [
  "Time", "From", "Wind", "Speed", "Lowest", "Angle", "Entry", "Turning", "Recovery", "Loss",
]

fn cells(log: [Sample], listing: Listing) -> List<Text> {
  figures = Figures(log, listing.maneuver)
  loss = loss_of(listing)
  [
    figures.time,
    listing.maneuver.turn.from().name,
    "{listing.wind_speed}",
    "{figures.speed_before}",
    "{figures.lowest_speed}",
    "{figures.degrees}°",
    phase_cell(figures.entry, loss?.entry),
    phase_cell(figures.turning, loss?.turning),
    phase_cell(figures.recovery, loss?.recovery),
    loss.map(lost => "{lost.total()}m") else "-",
  ]
}

// Each row is a label, its `cells`, and perhaps a note.
fn format_rows(rows: [List<Text>]) -> Text {
  unicode.format_table(rows, [
    :left,
    :left,
    :left,
    :right,
    :right,
    :right,
    :right,
    :right,
    :right,
    :right,
    :right,
  ])
}

fn ranked_table(log: [Sample], listings: [Listing]) -> Text {
  totals = listings.filter_map(loss_of).map(loss => loss.total()).sorted()
  median = (totals[(totals.size - 1) / 2] + totals[totals.size / 2]).div(2, :half_even)
  var rows: List<List<Text>> = [["#"] + headings]
  for index, listing in listings { rows.push(["{index + 1}"] + cells(log, listing)) }
  "{title(listings[0].section)}, median loss {median}m\n{format_rows(rows)}"
}

fn unranked_table(log: [Sample], listings: [Listing]) -> Text {
  var rows: List<List<Text>> = [["Turn"] + headings]
  for listing in listings {
    turn = listing.maneuver.turn
    var row: List<Text> = [if turn.outcome is :stalled { "stalled tack" } else { turn.kind.name }]
    row += cells(log, listing)
    if listing.verdict is :unmeasured(obstacle) and listing.section is not :back_to_back {
      row.push(obstacle.text)
    }

    rows.push(row)
  }

  "{title(listings[0].section)}\n{format_rows(rows)}"
}

pub fn text(log: [Sample], listings: [Listing]) -> Text {
  var parts: List<Text> = [
    "{listings.size.with_noun("turn", "turns")} in {log.size.with_noun("sample", "samples")}\n",
  ]
  for group in listings.chunks_by(listing => listing.section) {
    parts.push(
      if group[0].section is :ranked(_, _, _) {
        ranked_table(log, group)
      } else {
        unranked_table(log, group)
      }
    )
  }

  if not listings.is_empty() { parts.push("{legend}\n") }
  parts.join("\n")
}

// A cell that doesn't apply is left empty.
data Row {
  section: Text,
  rank: Int?,
  time: Text,
  turn: Text,
  outcome: Text,
  from: Text,
  wind_knots: ranking.WindSpeed,
  speed_before_knots: Knots,
  lowest_speed_knots: Knots,
  angle_degrees: Int,
  entry_seconds: F64,
  turning_seconds: F64,
  recovery_seconds: F64,
  entry_meters: Meters?,
  turning_meters: Meters?,
  recovery_meters: Meters?,
  loss_meters: Meters?,
  note: Text?,
}

Row is csv.Csv

fn Row.new(log: [Sample], listing: Listing, place: Int) -> Row {
  turn = listing.maneuver.turn
  figures = Figures(log, listing.maneuver)
  loss = loss_of(listing)
  Row {
    section: title(listing.section),
    rank: if listing.section is :ranked(_, _, _) { place } else { none },
    time: figures.time,
    turn: turn.kind.name,
    outcome: turn.outcome.name,
    from: turn.from().name,
    wind_knots: listing.wind_speed,
    speed_before_knots: figures.speed_before,
    lowest_speed_knots: figures.lowest_speed,
    angle_degrees: figures.degrees,
    entry_seconds: figures.entry.float_seconds(),
    turning_seconds: figures.turning.float_seconds(),
    recovery_seconds: figures.recovery.float_seconds(),
    entry_meters: loss?.entry,
    turning_meters: loss?.turning,
    recovery_meters: loss?.recovery,
    loss_meters: loss?.total(),
    note: if listing.verdict is :unmeasured(obstacle) { obstacle.text } else { none },
  }
}

pub fn spreadsheet(log: [Sample], listings: [Listing]) -> Text {
  // The only text from the log is a time that has been parsed, so no cell can be a formula.
  var writer = csv.Writer.for_programs(',', line_ending: :lf)
  writer.write_header<Row>()
  for group in listings.chunks_by(listing => listing.section) {
    for index, listing in group { writer.write_record(Row(log, listing, index + 1)) }
  }

  writer.take_text()
}
