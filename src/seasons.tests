// Tries several generated logs at once, against plain models that read the printed list.
import ./comparison { Grouping }
import ./comparison_report
import ./outings { Leg, outing }
import ./pool { Analysis }
import ./report

type Folder = Int where 0 <= it <= 3
type Wind = Int where 98 <= it <= 106
type Lowest = Int where 20 <= it <= 45
type Repeats = Int where 1 <= it <= 5
type Exercise = tacks(Repeats, Lowest) | luff | double_tack
type Exercises = List<Exercise> where it.size <= 6

// The wind and the lowest speed are in tenths of a knot.
type Day { folder: Folder, wind: Wind, starts_in_a_tack: Bool, exercises: Exercises }
type Season = List<Day> where 2 <= it.size <= 5

fn Day.analyze(self, number: Int) -> Analysis {
  var legs: List<Leg> = if @starts_in_a_tack { [:tack(10, 3.0), :hold(30)] } else { [:hold(30)] }
  for exercise in @exercises {
    match exercise {
      :tacks(repeats, lowest) => for at in 0..repeats {
        legs += [:tack(10, F64(lowest + at) / 10.0), :hold(30)]
      }
      :luff => legs += [:luff, :hold(30)]
      :double_tack => legs += [:tack(10, 3.0), :tack(10, 3.0), :hold(30)]
    }
  }

  folder = ["", "./", "red/", "red/old/"][@folder]
  pool.analyze("{folder}{9 - number}.csv", outing(F64(@wind) / 10.0, legs).log, 5)
}

fn analyze(season: Season) -> List<Analysis> {
  List.filled_by(season.size, at => season[at].analyze(at))
}

// A row of CSV, by column.
type Cells = Map<Text, Text>

fn parse(output: Str) -> List<Cells> {
  lines = output.lines().map(line => line.split(',').map(cell => Text(cell)))
  lines[1..].map(line => Map.of_pairs(List.filled_by(line.size, at => (lines[0][at], line[at]))))
}

fn list_of(analyses: [Analysis]) -> List<Cells> {
  parse(report.spreadsheet(analyses, pool.merge(analyses)))
}

fn tenths(cell: Str) -> Int { cell.replace(".", "").to_int() else panic("a figure") }

fn shown(units: Int) -> Text { (F64(units) / 10.0).to_fixed(1) }

fn without_place(row: Cells) -> List<Text> {
  row.filter_map((column, cell) => if column is "rank" | "log" { none } else { cell })
}

test "each log's rows are the same with the others as alone" (season: Season) {
  analyses = analyze(season)
  together = list_of(analyses)
  for analysis in analyses {
    expect together.filter(row => row["log"] == analysis.name).map(without_place)
      == list_of([analysis]).map(without_place)
  }
}

test "a section goes by loss, then by the order of the logs, then by time" (season: Season) {
  analyses = analyze(season)
  for section in list_of(analyses).chunks_by(row => row["section"]) {
    keys = section.map(
      row => (
        if row["rank"] == "" { 0 } else { tenths(row["loss_meters"]) },
        analyses.find_where(analysis => analysis.name == row["log"]) else panic("a log"),
        tenths(row["time"]),
      )
    )

    expect keys.is_sorted()
  }
}

fn median_of(rows: [Cells], column: Str) -> Int {
  sorted = rows.map(row => tenths(row[column])).sorted()
  twice = sorted[(rows.size - 1) / 2] + sorted[rows.size / 2]
  below = twice.floor_div(2)
  if twice % 2 == 0 or below % 2 == 0 { below } else { below + 1 }
}

fn group_of_name(name: Str, by: Grouping) -> Text {
  if by is :log { return name }
  if name.cut_last('/') is (folder, some(_)) { "{folder}/" } else { "./" }
}

// The comparison's rows, worked out from the list's by the rules that README.md gives a coach.
fn model(names: [Text], list: [Cells], by: Grouping) -> List<Text> {
  var groups = List<Text>(), lines = List<Text>()
  for name in names { groups.push_unique(group_of_name(name, by)) }
  if by is :side { groups = ["port", "starboard"] }

  for section in list.chunks_by(row => row["section"]) {
    is_ranked = section[0]["rank"] != ""
    var members = groups.map(
      group => (
        group,
        section.filter(row => {
          group == if by is :side { row["from"] } else { group_of_name(row["log"], by) }
        }),
      )
    )
    members.retain(((_, rows)) => not rows.is_empty())
    if is_ranked {
      members.sort_by(((_, rows)) => median_of(rows, "loss_meters"))
    }

    var benchmark_high: Int? = none
    for (group, rows) in members {
      start = "{section[0]["section"]},{group},{rows.size}"
      if not is_ranked {
        lines.push("{start},,,,,,,,")
        continue
      }

      columns = ["wind_knots", "entry_meters", "turning_meters", "recovery_meters", "loss_meters"]
      figures = List.filled_by(5, at => shown(median_of(rows, columns[at]))).join(",")
      if rows.size < 5 {
        lines.push("{start},{figures},,,too few turns")
        continue
      }

      sorted = rows.map(row => tenths(row["loss_meters"])).sorted()
      n = F64(rows.size)
      cut = (n / 2.0 - 0.75 * n.sqrt()).floor().to_int() else panic("a count")
      (low, high) = (sorted[cut], sorted[rows.size - 1 - cut])
      verdict = match benchmark_high {
        none => "benchmark"
        some(limit) => if low > limit { "clearly worse" } else { "too close to call" }
      }

      if benchmark_high is none { benchmark_high = high }
      lines.push("{start},{figures},{shown(low)},{shown(high)},{verdict}")
    }
  }

  lines
}

test "a comparison is what a coach would work out from the list" (season: Season, by: Grouping) {
  analyses = analyze(season)
  names = analyses.map(analysis => analysis.name)
  printed = comparison_report.spreadsheet(comparison.compare(names, pool.merge(analyses), by))

  expect printed.lines()[1..].map(line => Text(line)) == model(names, list_of(analyses), by)
}
