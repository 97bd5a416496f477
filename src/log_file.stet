// Reads an instrument log from CSV.
import csv
import time
import ./compass { Bearing }
import ./jumps
import ./samples { Knots, Sample, Speed }
import ./spikes

pub table Column | abbreviation: Str | holds: Str {
  time           | "timestamp"       | "seconds, or a time such as 2027-01-07T13:05:00+13:00"
  heading        | "hdg"             | "degrees from -180 to 360"
  speed          | "bsp"             | "knots from 0 to 200"
  wind_direction | "twd"             | "degrees from -180 to 360"
  wind_angle     | "twa"             | "degrees from -180 to 360"
  wind_speed     | "tws"             | "knots from 0 to 200"
}

pub type Problem =
  | missing_column(Column)
  | repeated_column(Column)
  | bad_cell(line: Int, column: Column)
  | time_goes_back(line: Int)
  | false_headings(stamp: Text)

pub Problem is Shown {
  fn text(self) -> Text {
    match self {
      :missing_column(column) => "the header has no column {column.name} or {column.abbreviation}"
      :repeated_column(column) => "the header has more than one column for {column.name}"
      :bad_cell(line, column) => "line {line}: {column.name} should be {column.holds}"
      :time_goes_back(line) => "line {line}: the time goes backward"
      :false_headings(stamp) => "the heading keeps jumping, starting at time {stamp}: "
        + "the logger may be averaging headings across north"
    }
  }
}

pub data Contents {
  samples: List<Sample> = [],
  incomplete_rows: Int = 0,
  repeated_times: Int = 0,
  compass_spikes: Int = 0,
}

// A column, and its position in this log's rows.
type Field { column: Column, position: Size }
type Layout { time: Field, heading: Field, speed: Field, wind: Field, wind_speed: Field }

fn Column.find(self, header: [Text]) -> Field? {
  found =
    header.find_where(name => name == @name) else header.find_where(name => name == @abbreviation)
  position = try found
  if header[position + 1..].has(header[position]) { fail Problem.repeated_column(self) }
  Field { column: self, position }
}

fn Column.required(self, header: [Text]) -> Field {
  @find(header) else fail Problem.missing_column(self)
}

fn Layout.new(header: [Text]) -> Layout {
  Layout {
    time: Column.time.required(header),
    heading: Column.heading.required(header),
    speed: Column.speed.required(header),
    wind: Column.wind_direction.find(header)
      else Column.wind_angle.find(header)
      else fail Problem.missing_column(:wind_direction),
    wind_speed: Column.wind_speed.required(header),
  }
}

// Only the differences between times matter, so one with no offset can be read as UTC.
fn parse_time(cell: Str) -> Moment? {
  seconds = cell.to_float() else { return time.parse(cell) else time.parse("{cell}Z") }
  Moment.checked_from_micros(try (seconds * 1e6).round().to_int())
}

fn parse_degrees(cell: Str) -> Bearing? {
  degrees = try cell.to_float()
  if -180.0 <= degrees <= 360.0 { compass.from_degrees(degrees) } else { none }
}

fn parse_speed(cell: Str) -> Speed? {
  Speed.of(try Knots.from_float(try cell.to_float(), :half_even))
}

fn Field.parse<T>(self, reader: csv.Reader, parser: fn(Str) -> T?) -> T {
  parser(reader.row[@position].trim()) else fail Problem.bad_cell(reader.line, @column)
}

// Whether the instrument gave no reading for the current row.
fn Field.is_missing(self, reader: csv.Reader) -> Bool {
  cell = reader.row[@position].trim()
  cell.is_empty() or cell.equals_no_case_ascii("nan")
}

// The current row, or none if it lacks a reading.
fn Layout.sample(self, reader: csv.Reader) -> Sample? {
  fields = [@time, @heading, @speed, @wind, @wind_speed]
  if fields.any(field => field.is_missing(reader)) { return none }

  heading = @heading.parse(reader, parse_degrees)
  wind = @wind.parse(reader, parse_degrees)
  Sample {
    time: @time.parse(reader, parse_time),
    stamp: reader.row[@time.position].trim(),
    heading,
    speed: @speed.parse(reader, parse_speed),
    wind_direction: if @wind.column is :wind_angle {
      compass.bearing(heading + wind)
    } else {
      wind
    },
    wind_speed: @wind_speed.parse(reader, parse_speed),
  }
}

pub fn parse(text: Str) -> Contents {
  claim if succeeds { samples.is_in_time_order(result.samples) }
  claim if succeeds { jumps.has_no_burst(result.samples) }

  // Only a burst among the samples that are kept is blamed, and the earliest is the one named.
  claim if fails Problem.false_headings(stamp) {
    last spikes.remove(_) returned cleaned and any at in 0..cleaned.size {
      jumps.starts_first_burst(cleaned, at) and cleaned[at].stamp == stamp
    }
  }

  var reader = csv.reader(text, ','), contents = Contents {}
  if not reader.next() { fail Problem.missing_column(:time) }
  header = reader.row.map(name => name.trim().lower_ascii())
  layout = Layout(header)
  while reader.next() {
    if reader.row.size != header.size {
      fail csv.ParseError { line: reader.line, kind: :wrong_cell_count }
    }

    sample = layout.sample(reader) else {
      contents.incomplete_rows += 1
      continue
    }

    if contents.samples.last() is some(previous) and sample.time <= previous.time {
      if sample.time < previous.time { fail Problem.time_goes_back(reader.line) }
      contents.repeated_times += 1
      continue
    }

    contents.samples.push(sample)
  }

  kept = spikes.remove(contents.samples)
  if jumps.first_burst(kept) is some(at) { fail Problem.false_headings(kept[at].stamp) }
  contents.compass_spikes = contents.samples.size - kept.size
  contents.samples = kept
  contents
}
