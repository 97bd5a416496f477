import cli
import io
import system
import ./comparison { Grouping, Standings }
import ./comparison_report
import ./jumps
import ./log_file { Contents }
import ./overlaps
import ./pool { Analysis, LoggedTurn }
import ./ranking
import ./report
import ./samples

const side_warning =
  "a difference between sides can come from the instruments, so check their calibration"

// Ranks the tacks and gybes in a yacht's logs by the distance that each one lost.
data Options {
  logs: Logs,                     // CSV with time, heading, speed, wind_direction and wind_speed
  band: ranking.BandWidth = 5,    // how wide each band of wind strength is
  recovery: RecoverySeconds = 0,  // measure each recovery for at least this long
  by: Grouping?,                  // compare groups of turns, in place of the list
  csv: Bool,                      // print the list or the comparison as CSV
}

type Logs = List<cli.FileOrDash> where it.size > 0
type RecoverySeconds = Int where 0 <= it <= 90

Options is cli.Cli {
  logs as "LOG", band as "--band KNOTS", recovery as "--recovery SECONDS", by as "--by"
}

// Why the run ends early.
type Stop { exit_code: u8, message: Text }

// Says what's missing from the log, since turns may be missing with it.
fn warn_about_log(prefix: Str, contents: Contents) {
  log = contents.samples
  var gaps = 0
  for at in 1..log.size {
    if samples.is_gap(log[at - 1], log[at]) { gaps += 1 }
  }

  for (what, count) in [
    ("rows left out for a missing reading", contents.incomplete_rows),
    ("rows left out for a repeated time", contents.repeated_times),
    ("rows left out for a spike in the heading", contents.compass_spikes),
    ("gaps in the log, where no turn can be seen", gaps),
  ] {
    if count > 0 { io.print_error("tack-cost: {prefix}{what}: {count}") }
  }
}

fn warn_about_sides(by: Grouping, compared: [Standings]) {
  if by is :side and compared.any(standings => standings.has_clearly_worse()) {
    io.print_error("tack-cost: {side_warning}")
  }
}

fn refuse_repeated_name(logs: [cli.FileOrDash]) {
  var seen = Set<Text>()
  for log in logs {
    name = Text(log.text())
    if seen.has(name) {
      fail Stop { exit_code: 2, message: "the log {name} was given twice" }
    }

    seen.add(name)
  }
}

fn refuse_overlap(turns: [LoggedTurn]) {
  (first, second) = overlaps.find(turns) else return
  names = "{turns[first].log_name} and {turns[second].log_name}"
  message = "{names} overlap: both have the turn at time {turns[first].onset.stamp}"
  fail Stop { exit_code: 1, message }
}

// A warning or an error names the log, unless it's the only one.
fn read_log(log: cli.FileOrDash, is_only_log: Bool) -> Contents {
  prefix = if is_only_log { "" } else { "{log.text()}: " }
  bytes = io.reader_or_stdin(log.path()).read_all() catch e {
    fail Stop { exit_code: 2, message: if is_only_log { "{e}" } else { "{prefix}{e.reason}" } }
  }

  // Bytes that aren't UTF-8 are harmless in a column that isn't used, and refused in one that is.
  contents = log_file.parse(bytes.utf8_lossy()) catch e {
    fail Stop { exit_code: 1, message: "{prefix}{e}" }
  }

  warn_about_log(prefix, contents)
  contents
}

fn analyze_logs(options: Options) -> List<Analysis> {
  var analyses = List<Analysis>()
  for log in options.logs {
    contents = read_log(log, is_only_log: options.logs.size == 1)
    analyses.push(pool.analyze(log.text(), contents.samples, options.band, 1s * options.recovery))
  }

  analyses
}

fn list_output(analyses: [Analysis], turns: [LoggedTurn], as_csv: Bool) -> Text {
  if as_csv { report.spreadsheet(analyses, turns) } else { report.text(analyses, turns) }
}

fn comparison_output(analyses: [Analysis], compared: [Standings], as_csv: Bool) -> Text {
  if as_csv { return comparison_report.spreadsheet(compared) }
  comparison_report.text(analyses, compared)
}

// A log's name may not be UTF-8, and CSV has it as given.
fn print(output: Str) {
  io.with_stdout(add => add(system.raw_name_bytes(output))) catch e {
    fail Stop { exit_code: 3, message: "the output is incomplete: {e}" }
  }
}

fn run(options: Options) {
  refuse_repeated_name(options.logs)
  analyses = analyze_logs(options)
  turns = pool.merge(analyses)
  refuse_overlap(turns)
  if options.by is some(by) {
    compared = comparison.compare(analyses.map(analysis => analysis.name), turns, by)
    warn_about_sides(by, compared)
    print(comparison_output(analyses, compared, options.csv))
  } else {
    print(list_output(analyses, turns, options.csv))
  }
}

fn main() -> u8 {
  // Some of the claims about the analysis rely on this.
  claim before ranking.classify(analyzed, _, _) { samples.is_in_time_order(analyzed) }

  // No list is made from headings that jump three times in 300 seconds.
  claim before ranking.classify(analyzed, _, _) { jumps.has_no_burst(analyzed) }

  // Every log's recoveries are given the time that was asked for.
  claim before pool.analyze(_, _, _, min_recovery) {
    last cli.read<Options> returned options and min_recovery == 1s * options.recovery
  }

  // Every log that's named is analyzed, and the list is made from just those analyses.
  claim before pool.merge(analyses) {
    analyses.size == pool.analyze.calls.size
      and (every pool.analyze returned analysis { analyses.has(analysis) })
      and last cli.read<Options> returned options
      and analyses.map(analysis => analysis.name) == options.logs.map(log => Text(log.text()))
  }

  // Each report is given the list just as it was ranked.
  claim before report.text(shown, listed) {
    last pool.merge(analyses) returned merged and analyses == shown and merged == listed
  }

  claim before report.spreadsheet(shown, listed) {
    last pool.merge(analyses) returned merged and analyses == shown and merged == listed
  }

  claim before comparison.compare(_, listed, _) {
    last pool.merge returned merged and merged == listed
  }

  claim before comparison_report.text(_, shown) {
    last comparison.compare returned compared and compared == shown
  }

  claim before comparison_report.spreadsheet(shown) {
    last comparison.compare returned compared and compared == shown
  }

  // Nothing is printed if two logs share a turn.
  claim before io.with_stdout(_) {
    last pool.merge returned merged and overlaps.has_no_overlap(merged)
  }

  options = cli.read<Options>("tack-cost") catch e { return cli.report(e) }
  run(options) catch Stop(stop) {
    return io.report(stop.exit_code, "tack-cost: {system.unquoted_line(stop.message)}")
  }

  0
}
