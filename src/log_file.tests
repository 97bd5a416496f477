import ./compass { degree }

const header = "time,heading,speed,wind_direction,wind_speed\n"

test "a row becomes a sample" {
  expect parse(header + "1.5,315,7.256,360,12\n").samples == [
    Sample {
      time: Moment.from_ms(1500),
      stamp: "1.5",
      heading: 315 * degree,
      speed: 7.26,
      wind_direction: 0,
      wind_speed: 12,
    },
  ]
}

test "columns are found by either name, in any case and order" {
  expect parse("\u{feff}TWS, Heel, TWD, BSP, HDG, Timestamp\r\n12, x, 10, 7, 315, 1\r\n")
    == parse(header + "1,315,7,10,12\n")
}

test "columns that aren't used may share a name" {
  expect parse("time,hdg,Status,bsp,Status,twd,tws\n1,315,A,7,A,10,12\n")
    == parse(header + "1,315,7,10,12\n")
}

test "the wind's angle, positive to starboard, stands in for its direction" {
  log = parse("time,hdg,bsp,twa,tws\n0,325,7,45,12\n1,55,7,-45,12\n2,55,7,315,12\n").samples
  expect log.map(sample => sample.wind_direction / degree) == [10, 10, 10]
}

test "times are compared across offsets, and needn't have one" {
  expect parse_time("2027-04-04T03:00:00+13:00") == parse_time("2027-04-04T02:00:00+12:00")
  expect parse_time("1970-01-01 00:01:00.5") == Moment.from_ms(60_500)
}

test "rows that lack a reading or repeat a time are left out and counted" {
  contents = parse(header + "0,1,7,0,9\n0,2,7,0,9\n1,,7,0,9\n2,1,NaN,0,9\n3,1,7,0,9\n")
  expect contents.samples.map(sample => sample.stamp) == ["0", "3"]
  expect (contents.incomplete_rows, contents.repeated_times) == (2, 1)
}

test "a log that can't be trusted is refused" {
  expect parse("") fails Problem.missing_column(:time)
  expect parse("time,hdg,bsp,tws\n") fails Problem.missing_column(:wind_direction)
  expect parse("time,hdg,bsp,twd,tws,{each("hdg", "HDG")}\n") fails Problem.repeated_column(
    :heading
  )
  expect parse(header + "noon,0,7,0,9\n") fails Problem.bad_cell(2, :time)
  expect parse(header + "1e300,0,7,0,9\n") fails Problem.bad_cell(2, :time)
  expect parse(header + "0,361,7,0,9\n") fails Problem.bad_cell(2, :heading)
  expect parse(header + "0,0,-1,0,9\n") fails Problem.bad_cell(2, :speed)
  expect parse(header + "0,0,7,1e300,9\n") fails Problem.bad_cell(2, :wind_direction)
  expect parse(header + "0,0,7,0,999\n") fails Problem.bad_cell(2, :wind_speed)
  expect parse(header + "1,0,7,0,9\n0,0,7,0,9\n") fails Problem.time_goes_back(3)
  expect parse(header + "0,0,7\n") fails csv.ParseError { line: 2, kind: :wrong_cell_count }
}

test "jumps are counted among the rows that are kept, and timed as the log wrote it" {
  var text: Text = header
  for second in 0..40 {
    heading = if second % 10 == 9 { "" } else if second / 10 % 2 == 0 { "2" } else { "150" }
    text += "2027-01-07T13:05:{second.zero_pad(2)}+13:00,{heading},7,0,9\n"
  }

  expect parse(text) fails Problem.false_headings("2027-01-07T13:05:10+13:00")
}

test "a time that's thousands of years late only makes a gap" {
  expect parse(header + "0,3,7,5,2\n429496729613,5,7,5,1\n").samples.size == 2
}
