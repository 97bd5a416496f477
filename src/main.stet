import cli
import io
import system
import ./comparison
import ./comparison_report
import ./jumps
import ./log_file { Contents }
import ./overlaps
import ./pool { Analysis }
import ./ranking
import ./report
import ./samples

const side_warning =
  "a difference between sides can come from the instruments, so check their calibration"

// Ranks the tacks and gybes in a yacht's logs by the distance that each one lost.
data Options {
  logs: Logs,                     // CSV with time, heading, speed, wind_direction and wind_speed
  band: ranking.BandWidth = 5,    // how wide each band of wind strength is
  recovery: RecoverySeconds = 0,  // measure each recovery for at least this long
  by: comparison.Grouping?,       // compare groups of turns, in place of the list
  csv: Bool,                      // print the list or the comparison as CSV
}

type Logs = List<cli.FileOrDash> where it.size > 0
type RecoverySeconds = Int where 0 <= it <= 90

Options is cli.Cli {
  logs as "LOG", band as "--band KNOTS", recovery as "--recovery SECONDS", by as "--by"
}

// Says what's missing from the log, since turns may be missing with it.
fn warn(prefix: Str, contents: Contents) {
  log = contents.samples
  var gaps = 0
  for at in 1..log.size {
    if samples.is_gap(log[at - 1], log[at]) { gaps += 1 }
  }

  for (what, count) in [
    ("rows left out for a missing reading", contents.incomplete_rows),
    ("rows left out for a repeated time", contents.repeated_times),
    ("rows left out for a spike in the heading", contents.compass_spikes),
    ("gaps in the log, where no turn can be seen", gaps),
  ] {
    if count > 0 { io.print_error("tack-cost: {prefix}{what}: {count}") }
  }
}

fn stop(exit_code: u8, message: Str) -> u8 {
  io.report(exit_code, "tack-cost: {system.unquoted_line(message)}")
}

fn repeated_name(names: [Text]) -> Text? {
  var seen = Set<Text>()
  for name in names {
    if seen.has(name) { return name }
    seen.add(name)
  }

  none
}

fn main() -> u8 {
  // Some of the claims about the analysis rely on this.
  claim before ranking.classify(analyzed, _, _) { samples.is_in_time_order(analyzed) }

  // No list is made from headings that jump three times in 300 seconds.
  claim before ranking.classify(analyzed, _, _) { jumps.has_no_burst(analyzed) }

  // Every log's recoveries are given the time that was asked for.
  claim before pool.analyze(_, _, _, min_recovery) {
    last cli.read<Options> returned options and min_recovery == 1s * options.recovery
  }

  // Every log that's named is analyzed, and the list is made from just those analyses.
  claim before pool.merge(analyses) {
    analyses.size == pool.analyze.calls.size
      and (every pool.analyze returned analysis { analyses.has(analysis) })
      and last cli.read<Options> returned options
      and analyses.map(analysis => analysis.name) == options.logs.map(log => Text(log.text()))
  }

  // Each report is given the list just as it was ranked.
  claim before report.text(shown, listed) {
    last pool.merge(analyses) returned merged and analyses == shown and merged == listed
  }

  claim before report.spreadsheet(shown, listed) {
    last pool.merge(analyses) returned merged and analyses == shown and merged == listed
  }

  claim before comparison.compare(_, listed, _) {
    last pool.merge returned merged and merged == listed
  }

  claim before comparison_report.text(_, shown) {
    last comparison.compare returned compared and compared == shown
  }

  claim before comparison_report.spreadsheet(shown) {
    last comparison.compare returned compared and compared == shown
  }

  // Nothing is printed if two logs share a turn.
  claim before io.with_stdout(_) {
    last pool.merge returned merged and overlaps.has_no_overlap(merged)
  }

  options = cli.read<Options>("tack-cost") catch e { return cli.report(e) }
  if repeated_name(options.logs.map(log => Text(log.text()))) is some(name) {
    return stop(2, "the log {name} was given twice")
  }

  is_one_log = options.logs.size == 1
  var analyses = List<Analysis>()
  for log in options.logs {
    prefix = if is_one_log { "" } else { "{log.text()}: " }
    bytes = io.reader_or_stdin(log.path()).read_all() catch e {
      return stop(2, if is_one_log { "{e}" } else { "{prefix}{e.reason}" })
    }

    // Bytes that aren't UTF-8 are harmless in a column that isn't used, and are refused in one that
    // is.
    contents = log_file.parse(bytes.utf8_lossy()) catch e { return stop(1, "{prefix}{e}") }
    warn(prefix, contents)
    analyses.push(pool.analyze(log.text(), contents.samples, options.band, 1s * options.recovery))
  }

  turns = pool.merge(analyses)
  if overlaps.find(turns) is some((first, second)) {
    names = "{turns[first].log_name} and {turns[second].log_name}"
    return stop(1, "{names} overlap: both have the turn at time {turns[first].onset.stamp}")
  }

  output = if options.by is some(by) {
    compared = comparison.compare(analyses.map(analysis => analysis.name), turns, by)
    if by is :side and compared.any(standings => standings.has_clearly_worse()) {
      io.print_error("tack-cost: {side_warning}")
    }

    if options.csv {
      comparison_report.spreadsheet(compared)
    } else {
      comparison_report.text(analyses, compared)
    }
  } else if options.csv {
    report.spreadsheet(analyses, turns)
  } else {
    report.text(analyses, turns)
  }

  // A log's name may not be UTF-8, and CSV has it as given.
  io.with_stdout(add => add(system.raw_name_bytes(output))) catch e {
    return stop(3, "the output is incomplete: {e}")
  }

  0
}
