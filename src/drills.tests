// Sails generated tacks and gybes, and works out what should be printed from the script alone.
import ./boat { Boat, track }
import ./log_file
import ./pool
import ./report

type Wind = Int where 0 <= it < 360
type Shift = Int where -10 <= it <= 10
type OffWind = Int where 35 <= it <= 65
type Pace = Int where 2 <= it <= 50
type Percent = Int where 0 <= it <= 90
type Seconds = Int where 3 <= it <= 30
type Rate = Int where 0 <= it <= 2

// The boat is `angle_in` and `angle_out` degrees from straight upwind or downwind, by the first
// wind.
type Drill {
  is_gybe: Bool,
  turns_right: Bool,
  wind: Wind,
  shift: Shift,
  angle_in: OffWind,
  angle_out: OffWind,
  knots: Pace,
  dip: Percent,
  turning: Seconds,
  rebuilding: Seconds,
  rate: Rate,
}

const turn_start = 40

fn Drill.hertz(self) -> Int { [1, 2, 10][@rate] }

fn Drill.goal(self) -> Int {
  if @is_gybe { @wind + 180 } else { @wind }
}

fn Drill.first_heading(self) -> F64 {
  F64(if @turns_right { @goal() - @angle_in } else { @goal() + @angle_in })
}

fn Drill.sail(self) -> Boat {
  var boat = Boat {
    heading: @first_heading(),
    speed: F64(@knots),
    wind: F64(@wind),
    hertz: @hertz(),
  }

  angle = F64(@angle_in + @angle_out)
  lost = F64(@knots * @dip) / 100.0
  boat.sail(turn_start)
  boat.sail(
    @turning,
    turn: if @turns_right { angle } else { -angle },
    gain: -lost,
    shift: F64(@shift),
  )
  boat.sail(@rebuilding, gain: lost)
  boat.sail(30)
  boat
}

// The cells of the one row that `--csv` prints, by column.
fn Drill.printed(self) -> Map<Text, Text> {
  log = log_file.parse(@sail().csv()).samples
  analysis = pool.analyze("-", log, 5)
  output = report.spreadsheet([analysis], pool.merge([analysis]))
  [header, row] = output.lines() else panic("a drill is one turn")
  var cells = Map<Text, Text>()
  for index, name in header.split(',').list() { cells[name] = row.split(',').list()[index] }
  cells
}

fn number(cell: Str) -> F64 { cell.to_float() else panic("the turn has no figure") }

test "a drill is ranked, and has lost the lead of a ghost boat that sailed on" (drill: Drill) {
  row = drill.printed()
  expect row["rank"] == "1" and row["time"] == "{turn_start}"
  expect row["turn"] == if drill.is_gybe { "gybe" } else { "tack" }
  expect row["from"] == if drill.is_gybe == drill.turns_right { "port" } else { "starboard" }
  expect row["angle_degrees"] == "{drill.angle_in + drill.angle_out}"

  log = drill.sail().log
  hertz = drill.hertz()
  start = (turn_start - 5) * hertz
  turn_end = (turn_start + drill.turning) * hertz
  recovery = log[turn_end..].find_where(sample => sample.speed.units >= drill.knots * 95)
    else panic("the speed comes back")
  expect row["entry_seconds"] == "5" and row["turning_seconds"] == "{drill.turning}"
  expect number(row["recovery_seconds"]) == F64(recovery) / F64(hertz)

  positions = track(log)
  heading = drill.first_heading().to_radians()
  goal = (F64(drill.goal()) + F64(drill.shift) / 2.0).to_radians()
  var so_far = 0.0
  for (phase, end) in [
    ("entry", turn_start * hertz),
    ("turning", turn_end),
    ("recovery", turn_end + recovery),
  ] {
    sailed = F64(drill.knots) * 0.514444 * F64(end - start) / F64(hertz)
    east = positions[start].0 + sailed * heading.sin() - positions[end].0
    north = positions[start].1 + sailed * heading.cos() - positions[end].1
    so_far += number(row["{phase}_meters"])
    expect (so_far - (east * goal.sin() + north * goal.cos())).abs() < 0.052
  }

  expect (number(row["loss_meters"]) - so_far).abs() < 1e-9
}

test "a crew that loses more speed is never shown as losing less ground" (
  drill: Drill,
  other: Percent,
) {
  // With a new angle, a longer recovery could rightly gain ground.
  even = Drill { ..drill, angle_out: drill.angle_in, shift: 0 }
  better = Drill { ..even, dip: min(drill.dip, other) }.printed()
  worse = Drill { ..even, dip: max(drill.dip, other) }.printed()

  expect number(better["loss_meters"]) <= number(worse["loss_meters"])
}

test "a crew that keeps its speed and its angle is never charged a loss" (drill: Drill) {
  row = Drill { ..drill, angle_out: drill.angle_in, shift: 0, dip: 0 }.printed()

  expect number(row["loss_meters"]) < 0.0
}
