// Runs the real main on logs whose headings were averaged across north.
import server/scenarios { CommandResult, run_command }
import ./boat { Boat }
import ./commands { log_header, with_tool }

// What a logger that takes plain means wrote every 2 seconds, while the boat held due north.
const averaged_headings = [
  91, 2, 2, 108, 180, 251, 162, 126, 20, 2, 3, 4, 2, 19, 144, 72, 2, 1, 3, 2, 4, 4, 3, 2, 4, 4, 2,
  91, 55, 37, 19, 144, 144, 19, 55, 37, 1, 2, 108, 73, 19, 216, 37, 3, 3, 3, 2, 1, 4, 5, 5, 3, 3, 3,
  20, 3, 4, 4, 3, 2, 2, 2, 73, 198, 37, 108, 252, 126, 55, 323, 234, 19, 3, 55, 72, 198, 91, 2, 19,
  2, 2, 2, 55, 38, 108, 359, 341, 357, 357, 358,
]

test "a log of headings averaged across north is refused" with scenarios {
  var input: Text = log_header
  for at, heading in averaged_headings { input += "{at * 2},{heading},6,42,12\n" }

  with_tool(() => {
    expect run_command(each("-", "- --csv"), input: input) == CommandResult {
      exit_code: 1,
      stderr: "tack-cost: the heading keeps jumping, starting at time 62: "
        + "the logger may be averaging headings across north\n",
    }
  })
}

test "a log is still read if its false headings can all be left out" with scenarios {
  var boat = Boat { speed: 6.0, wind: 42.0 }
  for at in 0..54 {
    boat.heading = if at % 11 == 10 { 180.0 } else if at / 11 % 2 == 0 { 358.0 } else { 2.0 }
    boat.sail(1)
  }

  with_tool(() => {
    expect run_command("-", input: boat.csv()) == CommandResult {
      stdout: "0 turns in 50 samples\n",
      stderr: "tack-cost: rows left out for a spike in the heading: 4\n",
    }
  })
}
