// What the command makes of notes and arrows that are on or near a line.
import server/scenarios
import ../main { expect_refusal, expect_sheet }

test "a note that's written over a line is refused" with scenarios {
  expect_refusal(
    "",
    "  |0+00     |10+00    |20+00\nW -----[Oak Bridge]----\n",
    "line 2, column 8: move this note off the line, or leave a space beside it if the line really stops",
  )
}

test "a note may have a space on one side, or stand between arrows" with scenarios {
  input = """
      |0+00     |1+00     |2+00
    W -----[Elm St] -------
          <--[both]-->
    W ---------------------
    """
  sheet = """
    From 0+00 to 2+00: 200 ft on 1 page
    Dashes 10 ft, gaps 30 ft
    1 gal paints 320 ft

    PASSES
    Pass                At  Action  Pattern  Length  Painted
    1 white (line 2)  0+00  start   solid        40       40
                      0+40  stop
                      1+40  start   solid        60       60
                      2+00  stop
    2 white (line 4)  0+00  start   solid       200      200
                      2+00  stop

    LANES
    Lane  Arrows  From  Start        To  End        Between passes
    1     < >     0+00  plan edge  2+00  plan edge  1 and 2

    PAINT
    white   300 ft  0.94 gal
    yellow    0 ft     0 gal

    FLAGS
    none

    """
  expect_sheet("", input, sheet)
}

test "an arrow on a broken line is refused" with scenarios {
  input = """
      |0        |1000     |2000
      - - - - ->- - - - - -
    """
  expect_refusal(
    "",
    input,
    "line 2, column 12: an arrow goes between lines, and has at most two dashes, as in -->",
  )
}
