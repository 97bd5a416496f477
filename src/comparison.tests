import ./outings { Leg, spaced }

fn standings_of(logs: [(Str, List<Leg>)], by: Grouping) -> List<Standings> {
  analyses = logs.map(((name, legs)) => pool.analyze(name, spaced(12.0, legs).log, 5))
  compare(analyses.map(analysis => analysis.name), pool.merge(analyses), by)
}

fn Standings.counts(self) -> List<Text> { @rows.map(row => "{row.group} {row.count}") }

test "a folder is a name up to its last slash" {
  expect ["a.csv", "-", "./a.csv", "/a.csv", "red/mon/a.csv", "é//a"].map(name => folder_of(name))
    == ["./", "./", "./", "/", "red/mon/", "é//"]
}

test "rows go by loss, and ties by each group's first log, even one with no turns" {
  slow: List<Leg> = [:tack(10, 3.0), :luff]
  quick: List<Leg> = [:tack(8, 4.0), :luff]
  [ranked, aborted] = standings_of(
    [("z/1", []), ("a/1", slow), ("m/1", quick), ("z/2", slow)],
    :folder,
  ) else panic("two sections")

  expect ranked.counts() == ["m/ 1", "z/ 1", "a/ 1"]
  expect aborted.counts() == ["z/ 1", "a/ 1", "m/ 1"]
}

test "port goes before starboard in a tie, though starboard came first" {
  standings = standings_of([("a", [:luff, :tack(10, 3.0), :luff, :tack(10, 3.0)])], :side)

  expect standings.map(each => each.counts()) == List.filled(2, ["port 1", "starboard 1"])
}

test "an aborted turn's figure is in no median" {
  [ranked, aborted] =
    standings_of([("a", [:luff, :tack(10, 3.0), :luff])], :log) else panic("two sections")

  expect ranked.rows[0].summary
    == Summary { wind_speed: 12.0, entry: 0.0, turning: 1.2, recovery: 5.4, loss: 6.6, range: none }
  expect aborted.rows[0].count == 2 and aborted.rows[0].summary is none
}

// Each row has these losses, in tenths of a meter.
fn verdicts_of(groups: [List<Int>]) -> List<Verdict> {
  verdicts(groups.map(tenths => {
    lost = tenths.map(units => Meters.units(units))
    (loss, range) = (median(lost), medians.likely_range(lost))
    summary = Summary { wind_speed: 12.0, entry: 0.0, turning: 0.0, recovery: loss, loss, range }
    Row { group: "", count: lost.size, summary }
  }))
}

test "the benchmark is the first row with a range, and ranges that touch are too close" {
  expect verdicts_of([
    [0, 0, 0, 0],
    [10, 20, 30, 40, 50],
    [50, 60, 60, 60, 60],
    [51, 61, 61, 61, 61],
    [20, 70, 70, 70, 70],
    [99, 99, 99, 99],
  ]) == [:too_few, :benchmark, :too_close, :clearly_worse, :too_close, :too_few]
}

test "a row is only judged against the benchmark, and not against the row above" {
  expect verdicts_of([[0, 0, 0, 0, 90], [10, 10, 10, 10, 10], [80, 80, 80, 80, 80]])
    == [:benchmark, :too_close, :too_close]
}
