// Tries tacks that come before the boat has its speed back from the last.
import server/scenarios { run_command, write_file }
import ./boat { Boat }
import ./main as tool

fn with_tool(scene: fn()) { scenarios.run(tool.main, autostart: false, scene) }

// The rows that `--csv` prints below its header.
fn expect_rows(arguments: Str, rows: [Str]) {
  run = run_command("--csv {arguments}")
  expect run.exit_code == 0 and run.stderr == ""
  expect run.stdout.lines()[1..] == rows
}

// Two tacks with `rest` seconds between them. The boat settles a knot slower after the first.
fn lull(start: Int, rest: Int) -> Boat {
  var boat = Boat { heading: 45.0, speed: 6.0, wind: 90.0, now: Moment.from_seconds(start) }
  boat.sail(30)
  for (turn, seconds) in [(90.0, rest), (-90.0, 111)] {
    boat.sail(10, turn, gain: 3.0 - boat.speed)
    boat.sail(10, gain: 2.0)
    boat.sail(seconds - 10)
  }

  boat.log.retain(sample => sample.time.seconds() % 2 == 0)
  boat
}

test "a tack cuts off a recovery for 90 seconds, even if the boat has settled" with scenarios {
  expected = [
    "Tacks in 10 to 15 knots,1,lull90.csv,1130,tack,completed,port,12.0,5.00,3.00,90,6,10,10,0.0,-0.2,3.7,3.5,",
    "Back-to-back turns,,lull88.csv,30,tack,completed,starboard,12.0,6.00,3.00,90,6,10,88,,,,,too close to another turn",
    "Back-to-back turns,,lull88.csv,128,tack,completed,port,12.0,5.00,3.00,90,0,10,8,,,,,too close to another turn",
    "Other turns with no loss figure,,lull90.csv,1030,tack,completed,starboard,12.0,6.00,3.00,90,6,10,8,,,,,speed not regained",
  ]
  with_tool(() => {
    write_file("lull88.csv", lull(start: 0, rest: 88).csv())
    write_file("lull90.csv", lull(start: 1000, rest: 90).csv())

    expect_rows("lull88.csv lull90.csv", expected)
  })
}
