// The passes and colors that the command lists for one page.
import server/scenarios { run_command }
import ../main { expect_refusal, expect_sheet, with_tool }

test "the truck stops for a side road, and starts again in the same pass" with scenarios {
  with_tool(() => {
    input = "|0       |90\n---    ---"
    restart = "20  stop\n                  70  start"
    expect run_command("", input: input).stdout.contains(restart)
    expect run_command("--reach 49.99", input: input).stdout.contains("2 white (line 2)  70  start")
  })
}

test "a yellow line that comes back in another pattern is refused without a tag" with scenarios {
  input = """
      |0        |100      |200      |300      |400
      -----------------------------------------
         <--
    Y =====================     - - - - - - - -
         -->
      -----------------------------------------
    """
  expect_refusal(
    "",
    input,
    "line 4, column 29: a yellow line comes back here in another pattern, so tag it Y or W",
  )
}

test "with a tag, it's a new pass in that color" with scenarios {
  input = """
      |0        |100      |200      |300      |400
      -----------------------------------------
         <--
    Y =====================   Y - - - - - - - -
         -->
      -----------------------------------------
    """
  sheet = """
    From 0 to 400: 400 ft on 1 page
    Dashes 10 ft, gaps 30 ft
    1 gal paints 320 ft

    PASSES
    Pass                At  Action  Pattern       Length    Painted
    1 white (line 2)     0  start   solid            400        400
                       400  stop
    2 yellow (line 4)    0  start   double solid     200  200 + 200
                       200  stop
    3 white (line 6)     0  start   solid            400        400
                       400  stop
    4 yellow (line 4)  260  start   broken           140         40
                       400  stop

    LANES
    Lane  Arrows  From  Start       To  End        Between passes
    1     <          0  plan edge  400  plan edge  1 and 2/4
    2     >          0  plan edge  400  plan edge  2/4 and 3

    PAINT
    white   800 ft   2.5 gal
    yellow  440 ft  1.38 gal

    FLAGS
    none

    """
  expect_sheet("", input, sheet)
}
