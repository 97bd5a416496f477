// Lays out a comparison for a terminal or a spreadsheet.
import csv
import unicode
import ./comparison { Row, Standings, Verdict }
import ./losses { Meters }
import ./pool { Analysis }
import ./ranking { Section, WindSpeed }
import ./report

const legend = """
  Wind (knots), Loss and its three phases are medians. Low to High is the likely range of the median
  loss. A group is clearly worse if its whole range is above that of the benchmark.
  """

fn meters_cell(meters: Meters?) -> Text { meters.map(figure => "{figure}m") else "-" }

fn ranked_table(rows: [Row]) -> Text {
  var lines: List<List<Text>> = [
    ["Group", "Turns", "Wind", "Entry", "Turning", "Recovery", "Loss", "Low", "High", "Verdict"],
  ]
  for at, verdict in comparison.verdicts(rows) {
    row = rows[at]
    summary = row.summary else panic("a ranked section's rows have medians")
    lines.push([
      row.group,
      "{row.count}",
      "{summary.wind_speed}",
      meters_cell(summary.entry),
      meters_cell(summary.turning),
      meters_cell(summary.recovery),
      meters_cell(summary.loss),
      meters_cell(summary.range?.low),
      meters_cell(summary.range?.high),
      verdict.text,
    ])
  }

  unicode.format_table(lines, [unicode.Align.left] + List.filled(8, unicode.Align.right))
}

fn unranked_table(rows: [Row]) -> Text {
  var lines: List<List<Text>> = [["Group", "Turns"]]
  for row in rows { lines.push([row.group, "{row.count}"]) }
  unicode.format_table(lines, [:left, :right])
}

pub fn text(analyses: [Analysis], compared: [Standings]) -> Text {
  var parts: List<Text> = [report.first_line(analyses)]
  for standings in compared {
    (section, rows) = (standings.section, standings.rows)
    body = if section is :ranked(_, _, _) { ranked_table(rows) } else { unranked_table(rows) }
    parts.push("{report.title(section)}\n{body}")
  }

  if not compared.is_empty() { parts.push("{legend}\n") }
  parts.join("\n")
}

// A cell that doesn't apply is left empty.
data Record {
  section: Text,
  group: Text,
  turns: Int,
  wind_knots: WindSpeed?,
  entry_meters: Meters?,
  turning_meters: Meters?,
  recovery_meters: Meters?,
  loss_meters: Meters?,
  low_meters: Meters?,
  high_meters: Meters?,
  verdict: Text?,
}

Record is csv.Csv

fn Record.new(section: Section, row: Row, verdict: Verdict) -> Record {
  Record {
    section: report.title(section),
    group: row.group,
    turns: row.count,
    wind_knots: row.summary?.wind_speed,
    entry_meters: row.summary?.entry,
    turning_meters: row.summary?.turning,
    recovery_meters: row.summary?.recovery,
    loss_meters: row.summary?.loss,
    low_meters: row.range()?.low,
    high_meters: row.range()?.high,
    verdict: if section is :ranked(_, _, _) { verdict.text } else { none },
  }
}

pub fn spreadsheet(compared: [Standings]) -> Text {
  var writer = csv.Writer.for_programs(',', line_ending: :lf)
  writer.write_header<Record>()
  for standings in compared {
    for at, verdict in comparison.verdicts(standings.rows) {
      writer.write_record(Record(standings.section, standings.rows[at], verdict))
    }
  }

  writer.take_text()
}
