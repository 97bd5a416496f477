// Runs the real main with --by.
import server/scenarios { CommandResult, run_command, write_file }
import ./boat { Boat }
import ./commands { comparison_legend, with_tool }
import ./outings { Leg, outing, spaced }

const csv_header = "section,group,turns,wind_knots,entry_meters,turning_meters,recovery_meters,"
  + "loss_meters,low_meters,high_meters,verdict"

fn write_log(name: Str, wind_speed: F64, turns: [Leg]) {
  var boat = spaced(wind_speed, turns)
  boat.log.truncate(boat.log.size - 2)
  write_file(name, boat.csv())
}

test "two crews are compared by folder" with scenarios {
  expected = """
    13 turns in 395 samples from 5 logs

    Tacks in 10 to 15 knots
    Group  Turns  Wind  Entry  Turning  Recovery   Loss   Low   High  Verdict
    ./         1  10.5   0.0m    -1.8m      1.7m  -0.1m     -      -  too few turns
    blue/      6  12.5   0.0m    -0.4m      4.2m   3.7m  2.8m   4.6m  benchmark
    red/       5  11.0   0.0m     2.7m      6.4m   9.1m  6.6m  11.4m  clearly worse

    Aborted turns
    Group  Turns
    red/       1

    {comparison_legend}
    """
  with_tool(() => {
    write_log("red/mon.csv", 11.0, [:tack(10, 3.0), :tack(12, 2.5), :tack(12, 2.0), :luff])
    write_log("blue/mon.csv", 12.0, [:tack(8, 4.0), :tack(8, 3.5), :tack(14, 1.5)])
    write_log("red/tue.csv", 14.0, [:tack(10, 2.8), :tack(10, 2.2)])
    write_log("blue/tue.csv", 13.0, [:tack(8, 4.2), :tack(10, 3.8), :tack(10, 3.6)])
    write_log("trial.csv", 10.5, [:tack(6, 5.0)])

    expect run_command("--by folder red/mon.csv blue/mon.csv red/tue.csv blue/tue.csv trial.csv")
      == CommandResult { stdout: expected }
  })
}

test "one log's sides are too close to call if their ranges touch" with scenarios {
  with_tool(() => {
    write_log("day.csv", 12.0, [
      :tack(8, 4.0),
      :tack(10, 3.0),
      :tack(8, 3.8),
      :tack(10, 2.8),
      :tack(8, 3.5),
      :tack(12, 2.5),
      :tack(10, 3.2),
      :tack(12, 2.2),
      :tack(10, 3.0),
      :tack(12, 2.0),
    ])

    expected = [
      csv_header,
      "Tacks in 10 to 15 knots,starboard,5,12.0,0.0,0.1,4.5,4.6,2.8,6.6,benchmark",
      "Tacks in 10 to 15 knots,port,5,12.0,0.0,2.7,6.4,9.1,6.6,11.4,too close to call",
    ]
    expect run_command("--by side --csv day.csv")
      == CommandResult { stdout: expected.join("\n") + "\n" }
  })
}

test "logs are compared in narrow bands, with no row for a log that has no turns" with scenarios {
  with_tool(() => {
    write_log("b.csv", 12.5, [:tack(10, 3.0), :tack(8, 4.0)])
    write_log("a.csv", 13.5, [:tack(8, 4.0), :tack(10, 3.0)])
    write_file("quiet.csv", spaced(9.0, []).csv())
    run = outing(
      15.0,
      [:hold(30), :gybe(5.0), :hold(30), :gybe(4.5), :hold(6), :gybe(5.0), :hold(26)],
      heading: 145.0,
    )
    write_file("run.csv", run.csv())
    late = outing(11.0, [:hold(10), :tack(10, 3.0), :hold(30), :tack(10, 3.0), :hold(26)])
    write_file("c.csv", late.csv())

    expected = [
      csv_header,
      "Tacks in 10 to 12 knots,c.csv,1,11.0,0.0,1.2,5.4,6.6,,,too few turns",
      "Tacks in 12 to 14 knots,b.csv,2,12.5,0.0,0.2,4.5,4.7,,,too few turns",
      "Tacks in 12 to 14 knots,a.csv,2,13.5,0.0,0.2,4.5,4.7,,,too few turns",
      "Gybes in 14 to 16 knots,run.csv,2,15.0,0.0,-0.4,2.6,2.2,,,too few turns",
      "Back-to-back turns,run.csv,1,,,,,,,,",
      "Other turns with no loss figure,c.csv,1,,,,,,,,",
    ]
    expect run_command("--by log --band 2 --csv b.csv quiet.csv run.csv a.csv c.csv")
      == CommandResult { stdout: expected.join("\n") + "\n" }
  })
}

test "with no turns there's only the first line, or the CSV header" with scenarios {
  input = spaced(9.0, []).csv()
  with_tool(() => {
    expect run_command("--by log -", input: input)
      == CommandResult { stdout: "0 turns in 16 samples\n" }
    expect run_command("--by log --csv -", input: input)
      == CommandResult { stdout: "{csv_header}\n" }
  })
}

test "any other grouping is a wrong option" with scenarios {
  with_tool(() => {
    run = run_command("- --by {each("crew", "Side", "''", "")}", input: spaced(9.0, []).csv())
    expect run.exit_code == 2 and run.stdout == "" and run.stderr.contains("--by")
  })
}

const warning = "tack-cost: a difference between sides can come from the instruments, so check their calibration\n"

// Tacks that are all sailed alike, logged with a wind direction that's `error` degrees out.
fn alike(tacks: Int, error: Int, wind_speed: F64 = 12.0) -> Text {
  var boat = Boat { heading: 45.0, wind: F64(90 + error), wind_speed }
  for tack in 0..tacks {
    boat.sail(40)
    boat.maneuver([90.0, -90.0][tack % 2])
  }

  boat.sail(31)
  boat.csv()
}

test "a side that's called clearly worse comes with a warning" with scenarios {
  expected = """
    12 turns in 871 samples

    Tacks in 10 to 15 knots
    Group      Turns  Wind  Entry  Turning  Recovery   Loss    Low   High  Verdict
    starboard      6  12.0   0.0m     0.0m      9.6m   9.6m   9.6m   9.6m  benchmark
    port           6  12.0   0.0m     2.8m     19.1m  21.9m  21.9m  21.9m  clearly worse

    {comparison_legend}
    """
  with_tool(() => {
    expect run_command("--by side -", input: alike(tacks: 12, error: 3))
      == CommandResult { stdout: expected, stderr: warning }
  })
}

test "there's one warning just if a side is called clearly worse, in any band or format"
    with scenarios {
  (light, fresh) = (each(0, 3), each(0, -3))
  tacks = each(9, 10)
  with_tool(() => {
    write_file("light.csv", alike(tacks, error: light, wind_speed: 8.0))
    write_file("fresh.csv", alike(tacks, error: fresh))
    write_log("blue/day.csv", 17.0, List.filled(5, Leg.tack(8, 4.0)))
    write_log("red/day.csv", 18.0, List.filled(5, Leg.tack(12, 2.0)))

    for by in ["side", "log", "folder"] {
      for format in ["", "--csv"] {
        run = run_command("--by {by} {format} light.csv fresh.csv blue/day.csv red/day.csv")
        is_side_worse = tacks == 10 and (light, fresh) != (0, 0)
        expect run.stdout.contains("clearly worse\n") == (by != "side" or is_side_worse)
        expect run.stderr == if by == "side" and is_side_worse { warning } else { "" }
        expect run.exit_code == 0
      }
    }
  })
}
