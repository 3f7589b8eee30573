// These tests run the real main on a simulated machine. This file has the ones about its input,
// options and exit codes, and the helpers for those in command/, which has a file for each subject.
import server/scenarios { CommandResult, run_command, start_command }

const sketch = """
  |0+00     |1+00     |5+00
  ---------------------

  ======- - - - - - - -
  """

pub const mill_road: [u8] = embed "../examples/mill-road.txt"
const mill_road_sheet: [u8] = embed "../examples/mill-road.sheet"
pub const mill_road_route: [u8] = embed "../examples/mill-road.route"

// The machine has `sketch` in a file called plan.
pub fn with_tool(scene: fn()) {
  scenarios.run(main, autostart: false, files: [("plan", sketch)], scene)
}

pub fn expect_sheet(arguments: Str, input: Str, sheet: Str, exit_code: u8 = 0) {
  with_tool(() => {
    expect run_command(arguments, input: input) == CommandResult { exit_code, stdout: sheet }
  })
}

pub fn expect_refusal(arguments: Str, input: Str, message: Str) {
  refusal = CommandResult { exit_code: 2, stderr: "stripes: {message}\n" }
  with_tool(() => { expect run_command(arguments, input: input) == refusal })
}

test "the README's example" with scenarios {
  expect_sheet("", mill_road.utf8_lossy(), mill_road_sheet.utf8_lossy(), exit_code: 1)
}

test "the sheet comes from a file or from standard input" with scenarios {
  sheet = """
    From 0+00 to 5+00: 500 ft on 1 page
    Dashes 10 ft, gaps 30 ft
    1 gal paints 320 ft

    PASSES
    Pass                 At  Action  Pattern       Length  Painted
    1 white (line 2)   0+00  start   solid            500      500
                       5+00  stop
    2 yellow (line 4)  0+00  start   double solid      60  60 + 60
                       0+60  change  broken           440      110
                       5+00  stop

    LANES
    Lane  Arrows  From  Start        To  End        Between passes
    1             0+00  plan edge  5+00  plan edge  1 and 2

    PAINT
    white   500 ft  1.57 gal
    yellow  230 ft  0.72 gal

    FLAGS
    none

    """
  with_tool(() => {
    expect run_command("plan") == CommandResult { stdout: sheet }
    expect run_command(each("", "-"), input: sketch) == CommandResult { stdout: sheet }
  })
}

test "the options set the units, the dashes and the coverage" with scenarios {
  with_tool(() => {
    expect run_command("plan --metric").stdout.contains("yellow  231 m   8.89 L")
    expect run_command("plan --dash 2.5 --gap 7.5 --coverage 100").stdout
      .contains("yellow  230 ft  2.3 gal")
    expect run_command("plan --dash 20").stdout.contains("yellow  300 ft  0.94 gal")

    refused = run_command(
      "plan {each("--dash", "--gap", "--coverage")} {each("0", "-1", "0.001", "1000000000")}"
    )
    expect refused.exit_code == 2 and refused.stdout == ""
  })
}

test "what can't be read is refused, with no sheet" with scenarios {
  expect_refusal("x", "", "\"x\": no such file or folder")
  expect_refusal(
    "",
    "|0 |30\n--x-",
    "line 2, column 3: a drawing can't have this character. Put words in [brackets], and use no tabs",
  )
  expect_refusal("", "|0 |30\n", "line 1, column 1: the sketch has no lines to paint")
}

test "a reader that goes away ends the tool with 141" with scenarios {
  with_tool(() => {
    process = start_command("plan")
    process.close_output()
    expect process.wait_for_exit(1m) == 141
  })
}
