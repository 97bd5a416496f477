import ./compass { degree }
import ./outings { spaced }

fn overlap_of(logs: [List<Sample>]) -> (Text, Text)? {
  var analyses = List<pool.Analysis>()
  for at, log in logs { analyses.push(pool.analyze("log {at}", log, 5)) }
  turns = pool.merge(analyses)
  (first, second) = try find(turns)
  (turns[first].log_name, turns[second].log_name)
}

test "any two of the logs can overlap, even in a turn that's set apart" {
  luff = spaced(12.0, [:luff]).log
  other = spaced(13.0, [:luff]).log

  expect overlap_of([luff, other]) is none
  expect overlap_of([luff, other, luff]) == ("log 0", "log 2")
}

test "turns don't overlap if the time or any one reading differs as they begin" {
  log = spaced(12.0, [:tack(10, 3.0)]).log
  var other = copy log
  edit onset = other[15]
  match each(0..5) {
    0 => onset.time += 1us
    1 => onset.heading -= degree / 10
    2 => onset.speed += 0.01
    3 => onset.wind_direction += degree / 10
    else => onset.wind_speed += 0.01
  }

  expect pool.analyze("other", other, 5).turns.map(logged => logged.onset) == [other[15]]
  expect overlap_of([log, other]) is none
}

test "turns overlap however their times were written" {
  log = spaced(12.0, [:tack(10, 3.0)]).log

  expect overlap_of([log, log.map(sample => Sample { ..sample, stamp: "{sample.time}" })])
    == ("log 0", "log 1")
}

test "logs may share samples if they share no turn" {
  log = spaced(12.0, [:tack(10, 3.0), :tack(10, 3.0)]).log

  expect overlap_of([copy log[..38], copy log[26..]]) is none
}
