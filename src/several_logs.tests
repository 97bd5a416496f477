// Runs the real main on several logs at once.
import server/scenarios { CommandResult, run_command, write_file }
import ./commands { list_legend, log_header, with_tool }
import ./outings { outing, spaced }

test "two logs make one list, with ties in the order of the logs given" with scenarios {
  expected = """
    6 turns in 180 samples from 2 logs

    Tacks in 10 to 15 knots, median loss 6.6m
    #  Log      Time  From       Wind  Speed  Lowest  Angle      Entry     Turning    Recovery   Loss
    1  mon.csv  80    port       13.0   6.00    4.00    90°  6s   0.0m   8s  -0.8m  10s   3.6m   2.8m
    2  wed.csv  1030  starboard  12.0   6.00    3.00    90°  6s   0.0m  10s   1.2m  10s   5.4m   6.6m
    3  mon.csv  30    starboard  13.0   6.00    3.00    90°  6s   0.0m  10s   1.2m  10s   5.4m   6.6m
    4  wed.csv  1132  port       12.0   6.00    2.00    90°  6s   0.0m  12s   4.1m  10s   7.3m  11.4m

    Aborted turns
    Turn  Log      Time  From       Wind  Speed  Lowest  Angle      Entry     Turning    Recovery  Loss
    tack  wed.csv  1080  port       12.0   6.00    4.00    40°  6s   0.0m  12s   0.4m  10s   3.6m  4.0m
    tack  mon.csv  128   starboard  13.0   6.00    4.00    40°  6s   0.0m  12s   0.4m  10s   3.6m  4.0m

    {list_legend}
    """
  with_tool(() => {
    wed = outing(
      12.0,
      [:hold(30), :tack(10, 3.0), :hold(30), :luff, :hold(30), :tack(12, 2.0), :hold(26)],
      start: 1000,
    )
    mon = outing(13.0, [
      :hold(30),
      :tack(10, 3.0),
      :hold(30),
      :tack(8, 4.0),
      :hold(30),
      :luff,
      :hold(26),
    ])
    write_file("wed.csv", wed.csv())
    write_file("mon.csv", mon.csv())

    expect run_command("wed.csv mon.csv") == CommandResult { stdout: expected }
  })
}

test "a log's turns aren't measured against the log before, even if it runs on" with scenarios {
  expected = [
    "section,rank,log,time,turn,outcome,from,wind_knots,speed_before_knots,lowest_speed_knots,"
      + "angle_degrees,entry_seconds,turning_seconds,recovery_seconds,"
      + "entry_meters,turning_meters,recovery_meters,loss_meters,note",
    "Tacks in 10 to 15 knots,1,-,128,tack,completed,starboard,12.0,6.00,3.50,90,6,10,10,0.0,0.0,4.6,4.6,",
    "Tacks in 10 to 15 knots,2,first.csv,30,tack,completed,starboard,12.0,6.00,3.00,90,6,10,10,0.0,1.2,5.4,6.6,",
    "Other turns with no loss figure,,-,80,tack,completed,port,12.0,6.00,4.00,90,6,8,10,,,,,no steady sailing before it",
  ]
  with_tool(() => {
    write_file("first.csv", outing(12.0, [:hold(30), :tack(10, 3.0), :hold(18)]).csv())
    rest = outing(
      12.0,
      [:hold(10), :tack(8, 4.0), :hold(30), :tack(10, 3.5), :hold(26)],
      start: 70,
      heading: 45.0,
    )

    expect run_command("--csv first.csv -", input: rest.csv())
      == CommandResult { stdout: expected.join("\n") + "\n" }
  })
}

test "a name with a comma or a quote is one cell of the CSV" with scenarios {
  with_tool(() => {
    write_file(`a,"b".csv`, spaced(12.0, [:tack(10, 3.0)]).csv())

    expect run_command(`--csv 'a,"b".csv' -`, input: log_header).stdout
      .contains(`,1,"a,""b"".csv",30,`)
  })
}

test "each warning names its log" with scenarios {
  with_tool(() => {
    write_file("a.csv", log_header + "0,1,7,0,9\n0,1,7,0,9\n")

    expect run_command("a.csv -", input: log_header + "0,1,7,0,9\n9,1,7,0,9\n") == CommandResult {
      stdout: "0 turns in 3 samples from 2 logs\n",
      stderr: """
        tack-cost: a.csv: rows left out for a repeated time: 1
        tack-cost: -: gaps in the log, where no turn can be seen: 1

        """,
    }
  })
}

test "the first log that's damaged or missing stops the run, and is named" with scenarios {
  with_tool(() => {
    write_file("mon.csv", spaced(12.0, [:tack(10, 3.0)]).csv())
    write_file("tue.csv", log_header + "5,45,6,0,12\n4,45,6,0,12\n")

    expect run_command("mon.csv tue.csv missing.csv") == CommandResult {
      exit_code: 1,
      stderr: "tack-cost: tue.csv: line 3: the time goes backward\n",
    }

    expect run_command("mon.csv missing.csv tue.csv")
      == CommandResult { exit_code: 2, stderr: "tack-cost: missing.csv: no such file or folder\n" }
  })
}

test "a name that's given twice is refused before anything is read" with scenarios {
  (arguments, name) = each(("mon.csv mon.csv", "mon.csv"), ("missing.csv - mon.csv -", "-"))
  with_tool(() => {
    write_file("mon.csv", spaced(12.0, [:tack(10, 3.0)]).csv())

    expect run_command(arguments)
      == CommandResult { exit_code: 2, stderr: "tack-cost: the log {name} was given twice\n" }
  })
}

test "exports that share a turn are refused, once every log has been read" with scenarios {
  with_tool(() => {
    var boat = spaced(12.0, [:tack(10, 3.0), :tack(8, 4.0), :tack(10, 3.5)])
    write_file("day.csv", boat.csv())
    boat.log.remove_range(0, 35)
    write_file("race.csv", boat.csv())

    expect run_command("day.csv race.csv {each("", "--csv", "--by side")}") == CommandResult {
      exit_code: 1,
      stderr: "tack-cost: day.csv and race.csv overlap: both have the turn at time 128\n",
    }

    expect run_command("day.csv race.csv missing.csv").exit_code == 2
  })
}

test "at least one log is needed" with scenarios {
  with_tool(() => { expect run_command("--csv").exit_code == 2 })
}
