// Helpers for the tests that run the real main on a simulated machine.
import server/scenarios { run_command, write_file }
import ./boat { Boat }
import ./main as tool

pub const log_header = "time,hdg,bsp,twd,tws\n"

// These repeat the reports' words, so that a slip in those fails a test.
pub const list_legend = """
  Wind, Speed (beforehand) and Lowest are in knots. Each phase shows how long it took and what it
  lost. A loss is meters upwind for a tack and downwind for a gybe, and a negative one is a gain.

  """

pub const comparison_legend = """
  Wind (knots), Loss and its three phases are medians. Low to High is the likely range of the median
  loss. A group is clearly worse if its whole range is above that of the benchmark.

  """

pub fn with_tool(scene: fn()) { scenarios.run(tool.main, autostart: false, scene) }

// Saves the log up to this moment, with a sample every `interval` seconds.
pub fn save(name: Str, take boat: Boat, interval: Int = 2) {
  boat.sail(1)
  boat.thin(interval)
  write_file(name, boat.csv())
}

// Expects `--csv` to print these rows below its header, with just these warnings.
pub fn expect_rows(arguments: Str, rows: [Str], input: Str = "", warnings: Str = "") {
  run = run_command("--csv {arguments}", input: input)
  expect run.exit_code == 0 and run.stderr == warnings
  expect run.stdout == "{run.stdout.lines()[0]}\n{rows.join("\n")}\n"
}
