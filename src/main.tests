// These tests run the real main on a simulated machine.
import server/scenarios { CommandResult, run_command, start_command }

const sketch = """
  |0+00     |1+00     |5+00
  ---------------------

  ======- - - - - - - -
  """

fn with_tool(scene: fn()) {
  scenarios.run(main, autostart: false, files: [("plan", sketch)], scene)
}

fn expect_sheet(arguments: Str, input: Str, sheet: Str, exit_code: u8 = 0) {
  with_tool(() => {
    expect run_command(arguments, input: input) == CommandResult { exit_code, stdout: sheet }
  })
}

fn expect_refusal(arguments: Str, input: Str, message: Str) {
  refusal = CommandResult { exit_code: 2, stderr: "stripes: {message}\n" }
  with_tool(() => { expect run_command(arguments, input: input) == refusal })
}

test "the sheet comes from a file or from standard input" with scenarios {
  sheet = """
    From 0+00 to 5+00: 500 ft on 1 page
    Dashes 10 ft, gaps 30 ft
    1 gal paints 320 ft

    PASSES
    Pass                 At  Action  Pattern       Length  Painted
    1 white (line 2)   0+00  start   solid            500      500
                       5+00  stop
    2 yellow (line 4)  0+00  start   double solid      60  60 + 60
                       0+60  change  broken           440      110
                       5+00  stop

    LANES
    Lane  Arrows  From  Start        To  End        Between passes
    1             0+00  plan edge  5+00  plan edge  1 and 2

    PAINT
    white   500 ft  1.57 gal
    yellow  230 ft  0.72 gal

    FLAGS
    none

    """
  with_tool(() => {
    expect run_command("plan") == CommandResult { stdout: sheet }
    expect run_command(each("", "-"), input: sketch) == CommandResult { stdout: sheet }
  })
}

test "the options set the units, the dashes and the coverage" with scenarios {
  with_tool(() => {
    expect run_command("plan --metric").stdout.contains("yellow  231 m   8.89 L")
    expect run_command("plan --dash 2.5 --gap 7.5 --coverage 100").stdout
      .contains("yellow  230 ft  2.3 gal")
    expect run_command("plan --dash 20").stdout.contains("yellow  300 ft  0.94 gal")

    refused = run_command(
      "plan {each("--dash", "--gap", "--coverage")} {each("0", "-1", "0.001", "1000000000")}"
    )
    expect refused.exit_code == 2 and refused.stdout == ""
  })
}

test "pages that disagree are flagged, and the earlier one is counted" with scenarios {
  with_tool(() => {
    run = run_command("", input: "|0  |40\n-----\n|10  |60\n======")
    expect run.exit_code == 1 and run.stdout.contains("80 ft  0.25 gal")
    expect run.stdout.ends_with("FLAGS\nPages 1 and 2 disagree at 20. Page 1 was counted.\n")
  })
}

test "where three pages draw a stretch, the flag names the one that was counted" with scenarios {
  with_tool(() => {
    input = "|0   |50\n------\n|10  |60\n------\n|20  |70\n======"
    expect run_command("", input: input).stdout
      .ends_with("FLAGS\nPages 2 and 3 disagree at 30. Page 1 was counted.\n")
  })
}

test "the truck stops for a side road, and starts again in the same pass" with scenarios {
  with_tool(() => {
    input = "|0       |90\n---    ---"
    restart = "20  stop\n                  70  start"
    expect run_command("", input: input).stdout.contains(restart)
    expect run_command("--reach 49.99", input: input).stdout.contains("2 white (line 2)  70  start")
  })
}

test "a lane that vanishes is flagged" with scenarios {
  with_tool(() => {
    run = run_command("", input: "|0       |90\n----------\n\n-----")
    expect run.exit_code == 1
    expect run.stdout.ends_with("FLAGS\nLane 1 vanishes without a taper at 40 (line 3).\n")
  })
}

test "what can't be read is refused, with no sheet" with scenarios {
  expect_refusal("x", "", "\"x\": no such file or folder")
  expect_refusal(
    "",
    "|0 |30\n--x-",
    "line 2, column 3: a drawing can't have this character. Put words in [brackets], and use no tabs",
  )
  expect_refusal("", "|0 |30\n", "line 1, column 1: the sketch has no lines to paint")
}

test "a reader that goes away ends the tool with 141" with scenarios {
  with_tool(() => {
    process = start_command("plan")
    process.close_output()
    expect process.wait_for_exit(1m) == 141
  })
}

const mill_road: [u8] = embed "../examples/mill-road.txt"
const mill_road_sheet: [u8] = embed "../examples/mill-road.sheet"

test "the README's example" with scenarios {
  expect_sheet("", mill_road.utf8_lossy(), mill_road_sheet.utf8_lossy(), exit_code: 1)
}

test "a lane that stops one long column before the drawing does is flagged" with scenarios {
  input = """
      |0+00     |10+00   |100+00
    W --------------------
          -->
    W - - - - - - - ------
          -->
    W -------------------
    """
  sheet = """
    From 0+00 to 100+00: 10,000 ft on 1 page
    Dashes 10 ft, gaps 30 ft
    1 gal paints 320 ft

    PASSES
    Pass                  At  Action  Pattern  Length  Painted
    1 white (line 2)    0+00  start   solid    10,000   10,000
                      100+00  stop
    2 white (line 4)    0+00  start   broken    5,000    1,250
                       50+00  change  solid     5,000    5,000
                      100+00  stop
    3 white (line 6)    0+00  start   solid     9,000    9,000
                       90+00  stop

    LANES
    Lane  Arrows  From  Start          To  End        Between passes
    1     >       0+00  plan edge  100+00  plan edge  1 and 2
    2     >       0+00  plan edge   90+00  NO TAPER   2 and 3

    PAINT
    white   25,250 ft  78.91 gal
    yellow       0 ft      0 gal

    FLAGS
    Lane 2 vanishes without a taper at 90+00 (line 5).

    """
  expect_sheet("", input, sheet, exit_code: 1)
}

test "a lane that stops just the reach before the drawing does is at the plan's edge"
    with scenarios {
  input = """
      |0+00     |10+00   |100+00
    W --------------------
          -->
    W - - - - - - - ------
          -->
    W -------------------
    """
  sheet = """
    From 0+00 to 100+00: 10,000 ft on 1 page
    Dashes 10 ft, gaps 30 ft
    1 gal paints 320 ft

    PASSES
    Pass                  At  Action  Pattern  Length  Painted
    1 white (line 2)    0+00  start   solid    10,000   10,000
                      100+00  stop
    2 white (line 4)    0+00  start   broken    5,000    1,250
                       50+00  change  solid     5,000    5,000
                      100+00  stop
    3 white (line 6)    0+00  start   solid     9,000    9,000
                       90+00  stop

    LANES
    Lane  Arrows  From  Start          To  End        Between passes
    1     >       0+00  plan edge  100+00  plan edge  1 and 2
    2     >       0+00  plan edge   90+00  plan edge  2 and 3

    PAINT
    white   25,250 ft  78.91 gal
    yellow       0 ft      0 gal

    FLAGS
    none

    """
  expect_sheet("--reach 1000", input, sheet)
}

test "a note that's written over a line is refused" with scenarios {
  expect_refusal(
    "",
    "  |0+00     |10+00    |20+00\nW -----[Oak Bridge]----\n",
    "line 2, column 8: move this note off the line, or leave a space beside it if the line really stops",
  )
}

test "a note may have a space on one side, or stand between arrows" with scenarios {
  input = """
      |0+00     |1+00     |2+00
    W -----[Elm St] -------
          <--[both]-->
    W ---------------------
    """
  sheet = """
    From 0+00 to 2+00: 200 ft on 1 page
    Dashes 10 ft, gaps 30 ft
    1 gal paints 320 ft

    PASSES
    Pass                At  Action  Pattern  Length  Painted
    1 white (line 2)  0+00  start   solid        40       40
                      0+40  stop
                      1+40  start   solid        60       60
                      2+00  stop
    2 white (line 4)  0+00  start   solid       200      200
                      2+00  stop

    LANES
    Lane  Arrows  From  Start        To  End        Between passes
    1     < >     0+00  plan edge  2+00  plan edge  1 and 2

    PAINT
    white   300 ft  0.94 gal
    yellow    0 ft     0 gal

    FLAGS
    none

    """
  expect_sheet("", input, sheet)
}

test "pages that tag a repeated line differently are flagged" with scenarios {
  input = """
      |0+00     |1+00     |2+00
    Y ---------------------

      |1+00     |2+00     |3+00
    W ---------------------
    """
  sheet = """
    From 0+00 to 3+00: 300 ft on 2 pages
    Dashes 10 ft, gaps 30 ft
    1 gal paints 320 ft

    PASSES
    Pass                 At  Action  Pattern  Length  Painted
    1 yellow (line 2)  0+00  start   solid       200      200
                       2+00  stop
    2 white (line 5)   2+00  start   solid       100      100
                       3+00  stop

    LANES
    none

    PAINT
    white   100 ft  0.32 gal
    yellow  200 ft  0.63 gal

    FLAGS
    Pages 1 and 2 disagree at 1+10. Page 1 was counted.

    """
  expect_sheet("", input, sheet, exit_code: 1)
}

test "the yellow line goes on at a join where one edge line resumes and the other stops"
    with scenarios {
  input = """
      |0+00     |1+00     |2+00
    W -------------
          <--
    Y =====================
          -->
    W - - - - - - - - - - -
          -->
    W ---------------------

      |2+00     |3+00     |14+00
    W ---------------------
          <--
    Y =====================
          -->
    W ---------------------
    """
  sheet = """
    From 0+00 to 14+00: 1,400 ft on 2 pages
    Dashes 10 ft, gaps 30 ft
    1 gal paints 320 ft

    PASSES
    Pass                  At  Action  Pattern       Length        Painted
    1 white (line 2)    0+00  start   solid            120            120
                        1+20  stop
                        2+00  start   solid          1,200          1,200
                       14+00  stop
    2 yellow (line 4)   0+00  start   double solid   1,400  1,400 + 1,400
                       14+00  stop
    3 white (line 6)    0+00  start   broken           200             50
                        2+00  change  solid          1,200          1,200
                       14+00  stop
    4 white (line 8)    0+00  start   solid            200            200
                        2+00  stop

    LANES
    Lane  Arrows  From  Start         To  End        Between passes
    1     <       0+00  plan edge  14+00  plan edge  1 and 2
    2     >       0+00  plan edge  14+00  plan edge  2 and 3
    3     >       0+00  plan edge   2+00  NO TAPER   3 and 4

    PAINT
    white   2,770 ft  8.66 gal
    yellow  2,800 ft  8.75 gal

    FLAGS
    Lane 3 vanishes without a taper at 2+00 (line 7).

    """
  expect_sheet("", input, sheet, exit_code: 1)
}

test "the yellow line goes on at a join where the rows fit in two ways" with scenarios {
  input = """
      |0+00     |1+00     |2+00


    W ---------------------
          <--
    Y - - - - - - - - - - -
          -->
    W ---------------------

      |2+00     |3+00     |4+00
           W    -----------
          <--
    Y ---------------------
          -->
    W ---------------------
    """
  sheet = """
    From 0+00 to 4+00: 400 ft on 2 pages
    Dashes 10 ft, gaps 30 ft
    1 gal paints 320 ft

    PASSES
    Pass                 At  Action  Pattern  Length  Painted
    1 white (line 4)   0+00  start   solid       200      200
                       2+00  stop
                       3+00  start   solid       100      100
                       4+00  stop
    2 yellow (line 6)  0+00  start   broken      200       50
                       2+00  change  solid       200      200
                       4+00  stop
    3 white (line 8)   0+00  start   solid       400      400
                       4+00  stop

    LANES
    Lane  Arrows  From  Start        To  End        Between passes
    1     <       0+00  plan edge  4+00  plan edge  1 and 2
    2     >       0+00  plan edge  4+00  plan edge  2 and 3

    PAINT
    white   700 ft  2.19 gal
    yellow  250 ft  0.79 gal

    FLAGS
    none

    """
  expect_sheet("", input, sheet)
}

test "with no Y on the later page, lines are matched from the top" with scenarios {
  input = """
      |0+00     |1+00     |2+00
    W ---------------------
          -->
    Y ---------------------
          -->
    W ---------------------

      |2+00     |3+00     |4+00
    W ---------------------
          -->
    W ---------------------
          -->
    W ---------------------
    """
  sheet = """
    From 0+00 to 4+00: 400 ft on 2 pages
    Dashes 10 ft, gaps 30 ft
    1 gal paints 320 ft

    PASSES
    Pass                 At  Action  Pattern  Length  Painted
    1 white (line 2)   0+00  start   solid       400      400
                       4+00  stop
    2 yellow (line 4)  0+00  start   solid       200      200
                       2+00  stop
    3 white (line 6)   0+00  start   solid       400      400
                       4+00  stop
    4 white (line 11)  2+00  start   solid       200      200
                       4+00  stop

    LANES
    Lane  Arrows  From  Start        To  End        Between passes
    1     >       0+00  plan edge  4+00  plan edge  1 and 2/4
    2     >       0+00  plan edge  4+00  plan edge  2/4 and 3

    PAINT
    white   1,000 ft  3.13 gal
    yellow    200 ft  0.63 gal

    FLAGS
    none

    """
  expect_sheet("", input, sheet)
}

test "the route paints both sides of a lane, with timers for the dashes" with scenarios {
  input = """
      |0+00     |2+00     |8+05     |13+00
    W -------------------------------
          <--
    Y ==========-=-=-=-=-=- - - - - -
          -->
    W ------    ---------------------
    """
  sheet = """
    From 0+00 to 13+00: 1,300 ft on 1 page
    Dashes 10 ft, gaps 30 ft
    1 gal paints 320 ft

    PASSES
    Pass                  At  Action  Pattern            Length    Painted
    1 white (line 2)    0+00  start   solid               1,300      1,300
                       13+00  stop
    2 yellow (line 4)   0+00  start   double solid          200  200 + 200
                        2+00  change  solid over broken     605  605 + 155
                        8+05  change  broken                495        130
                       13+00  stop
    3 white (line 6)    0+00  start   solid                 100        100
                        1+00  stop
                        2+00  start   solid               1,100      1,100
                       13+00  stop

    LANES
    Lane  Arrows  From  Start         To  End        Between passes
    1     <       0+00  plan edge  13+00  plan edge  1 and 2
    2     >       0+00  plan edge  13+00  plan edge  2 and 3

    PAINT
    white   2,500 ft  7.82 gal
    yellow  1,290 ft  4.04 gal

    ROUTE
    Run  Lane     At  Action  Left                             Right
    1    2 >    0+00  start   off                              3 white solid
                1+00  change  off                              off
                2+00  change  off                              3 white solid
               13+00  stop
    2    1 <   13+00  start   2 yellow broken (timer 35)       1 white solid
                8+05  change  2 yellow broken/solid (timer 5)  1 white solid
                2+00  change  2 yellow double solid            1 white solid
                0+00  stop
    Driven: 2,600 ft

    FLAGS
    none

    """
  expect_sheet("--route", input, sheet)
}

test "of four lanes, the route only needs three" with scenarios {
  input = """
      |10+00    |15+00    |20+00
    W ---------------------
          <--
    W - - - - - - - - - - -
          <--
    Y =====================
          -->
    W - - - - - - - - - - -
          -->
    W ---------------------
    """
  sheet = """
    From 10+00 to 20+00: 1,000 ft on 1 page
    Dashes 10 ft, gaps 30 ft
    1 gal paints 320 ft

    PASSES
    Pass                  At  Action  Pattern       Length        Painted
    1 white (line 2)   10+00  start   solid          1,000          1,000
                       20+00  stop
    2 white (line 4)   10+00  start   broken         1,000            250
                       20+00  stop
    3 yellow (line 6)  10+00  start   double solid   1,000  1,000 + 1,000
                       20+00  stop
    4 white (line 8)   10+00  start   broken         1,000            250
                       20+00  stop
    5 white (line 10)  10+00  start   solid          1,000          1,000
                       20+00  stop

    LANES
    Lane  Arrows   From  Start         To  End        Between passes
    1     <       10+00  plan edge  20+00  plan edge  1 and 2
    2     <       10+00  plan edge  20+00  plan edge  2 and 3
    3     >       10+00  plan edge  20+00  plan edge  3 and 4
    4     >       10+00  plan edge  20+00  plan edge  4 and 5

    PAINT
    white   2,500 ft  7.82 gal
    yellow  2,000 ft  6.25 gal

    ROUTE
    Run  Lane     At  Action  Left                       Right
    1    3 >   10+00  start   3 yellow double solid      4 white broken
               20+00  stop
    2    1 <   20+00  start   2 white broken (timer 10)  1 white solid
               10+00  stop
    3    4 >   10+00  start   off                        5 white solid
               20+00  stop
    Driven: 3,000 ft

    FLAGS
    none

    """
  expect_sheet("--route", input, sheet)
}

test "the road is closed for lines that no one-way lane borders" with scenarios {
  input = """
    # The top lane ends at 450. The one under it has no arrow, and the last has both.
      |0        |450      |1200
    W -----------
          <--
    W - - - - - - - - - - -

    Y =_=_=_=_=_=_=_=_=_=_=
          <  >
    W ---------------------
    """
  sheet = """
    From 0 to 1200: 1,200 ft on 1 page
    Dashes 10 ft, gaps 30 ft
    1 gal paints 320 ft

    PASSES
    Pass                 At  Action  Pattern            Length      Painted
    1 white (line 3)      0  start   solid                 450          450
                        450  stop
    2 white (line 5)      0  start   broken              1,200          300
                       1200  stop
    3 yellow (line 7)     0  start   broken over solid   1,200  300 + 1,200
                       1200  stop
    4 white (line 9)      0  start   solid               1,200        1,200
                       1200  stop

    LANES
    Lane  Arrows  From  Start        To  End        Between passes
    1     <          0  plan edge   450  entry      1 and 2
    2                0  plan edge  1200  plan edge  2 and 3
    3     < >        0  plan edge  1200  plan edge  3 and 4

    PAINT
    white   1,950 ft   6.1 gal
    yellow  1,500 ft  4.69 gal

    ROUTE
    Run  Lane        At  Action  Left                       Right
    1    closed >     0  start   3 yellow broken/solid      off
                   1200  stop
    2    1 <        450  start   2 white broken             1 white solid
                      0  stop
    3    closed >     0  start   4 white solid              off
                   1200  stop
    4    closed >   450  start   2 white broken (timer 10)  off
                   1200  stop
    Driven: 5,100 ft

    FLAGS
    none

    """
  expect_sheet("--route", input, sheet)
}

const mill_road_route: [u8] = embed "../examples/mill-road.route"

test "the README's example, with its route" with scenarios {
  expect_sheet("--route", mill_road.utf8_lossy(), mill_road_route.utf8_lossy(), exit_code: 1)
}

test "a refill shows both sides, and what's left carries over to the next run" with scenarios {
  input = """
      |0+00     |10+00    |20+00
    W ---------------------
          <--
    Y =-=-=-=-=-=-=-=-=-=-=
          -->
    W ----------  ---------
    """
  sheet = """
    From 0+00 to 20+00: 2,000 ft on 1 page
    Dashes 10 ft, gaps 30 ft
    1 gal paints 320 ft

    PASSES
    Pass                  At  Action  Pattern            Length      Painted
    1 white (line 2)    0+00  start   solid               2,000        2,000
                       20+00  stop
    2 yellow (line 4)   0+00  start   solid over broken   2,000  2,000 + 500
                       20+00  stop
    3 white (line 6)    0+00  start   solid                 900          900
                        9+00  stop
                       12+00  start   solid                 800          800
                       20+00  stop

    LANES
    Lane  Arrows  From  Start         To  End        Between passes
    1     <       0+00  plan edge  20+00  plan edge  1 and 2
    2     >       0+00  plan edge  20+00  plan edge  2 and 3

    PAINT
    white   3,700 ft  11.57 gal
    yellow  2,500 ft   7.82 gal

    ROUTE
    Run  Lane       At  Action  Left                                Right
    1    2 >      0+00  start   off                                 3 white solid
                  9+00  change  off                                 off
                 12+00  change  off                                 3 white solid
               17+75.2  refill  off                                 3 white solid
                 20+00  stop
    2    1 <     20+00  start   2 yellow broken/solid (timer 10)    1 white solid
                8+14.8  refill  2 yellow broken/solid (timer 35.2)  1 white solid
                  0+00  stop
    Driven: 4,000 ft

    FLAGS
    none

    """
  expect_sheet("--tank 4.61", input, sheet)
}

test "a refill replaces the start of a run" with scenarios {
  input = """
      |0        |260
    W -----------
          <--
    Y - - - - - -
          -->
    W -----------
    """
  sheet = """
    From 0 to 260: 260 m on 1 page
    Dashes 3 m, gaps 9 m
    1 L paints 26 m

    PASSES
    Pass                At  Action  Pattern  Length  Painted
    1 white (line 2)     0  start   solid       260      260
                       260  stop
    2 yellow (line 4)    0  start   broken      260       66
                       260  stop
    3 white (line 6)     0  start   solid       260      260
                       260  stop

    LANES
    Lane  Arrows  From  Start       To  End        Between passes
    1     <          0  plan edge  260  plan edge  1 and 2
    2     >          0  plan edge  260  plan edge  2 and 3

    PAINT
    white   520 m    20 L
    yellow   66 m  2.54 L

    ROUTE
    Run  Lane   At  Action  Left             Right
    1    2 >     0  start   2 yellow broken  3 white solid
               260  stop
    2    1 <   260  refill  off              1 white solid
                 0  stop
    Driven: 520 m

    FLAGS
    none

    """
  expect_sheet("--metric --route --tank 10", input, sheet)
}

test "a truck that runs out between dashes fills at the next one" with scenarios {
  input = """
      |0        |1000
    W - - - - - -
          <--
    W - - - - - -
    """
  sheet = """
    From 0 to 1000: 1,000 ft on 1 page
    Dashes 15 ft, gaps 25 ft
    1 gal paints 100 ft

    PASSES
    Pass                At  Action  Pattern  Length  Painted
    1 white (line 2)     0  start   broken    1,000      375
                      1000  stop
    2 white (line 4)     0  start   broken    1,000      375
                      1000  stop

    LANES
    Lane  Arrows  From  Start        To  End        Between passes
    1     <          0  plan edge  1000  plan edge  1 and 2

    PAINT
    white   750 ft  7.5 gal
    yellow    0 ft    0 gal

    ROUTE
    Run  Lane    At  Action  Left                       Right
    1    1 <   1000  start   2 white broken (timer 15)  1 white broken (timer 15)
                575  refill  2 white broken             1 white broken
                175  refill  2 white broken             1 white broken
                  0  stop
    Driven: 2,000 ft

    FLAGS
    none

    """
  expect_sheet("--dash 15 --gap 25 --coverage 100 --tank 3", input, sheet)
}

test "a tank that paints less than 100 ft or m is refused" with scenarios {
  input = """
      |0+00     |2+00     |8+05     |13+00
    W -------------------------------
          <--
    Y ==========-=-=-=-=-=- - - - - -
          -->
    W ------    ---------------------
    """
  with_tool(() => {
    small = each("0.31", "3.84 --metric", "1 --coverage 99.99", "0", "-1", "1.001", "1000000000")
    refused = run_command("--tank {small}", input: input)
    expect refused.exit_code == 2 and refused.stdout == "" and refused.stderr.contains("--tank")
  })
}

test "a tank that paints 100 ft or m is enough" with scenarios {
  with_tool(() => {
    run = run_command("plan --tank {each("0.32", "3.85 --metric", "1 --coverage 100")}")
    expect run.exit_code == 0 and run.stdout.contains("refill")
  })
}

test "Mill Road tops up before runs 2 and 4" with scenarios {
  sheet = mill_road_route.utf8_lossy()
    .replace("2    1 <   13+00  start ", "2    1 <   13+00  refill")
    .replace("4    4 >    6+20  start ", "4    4 >    6+20  refill")
  expect_sheet("--tank 5 --top-up", mill_road.utf8_lossy(), sheet, exit_code: 1)
}

const two_lanes = """
    |0+00     |8+00     |16+00
  W ---------------------
        <--
  Y - - - - - - - - - - -
        -->
  W ---------------------
  """

test "exactly enough needs no top-up, and a hundredth less does" with scenarios {
  sheet = """
    From 0+00 to 16+00: 1,600 ft on 1 page
    Dashes 10 ft, gaps 30 ft
    1 gal paints 320 ft

    PASSES
    Pass                  At  Action  Pattern  Length  Painted
    1 white (line 2)    0+00  start   solid     1,600    1,600
                       16+00  stop
    2 yellow (line 4)   0+00  start   broken    1,600      400
                       16+00  stop
    3 white (line 6)    0+00  start   solid     1,600    1,600
                       16+00  stop

    LANES
    Lane  Arrows  From  Start         To  End        Between passes
    1     <       0+00  plan edge  16+00  plan edge  1 and 2
    2     >       0+00  plan edge  16+00  plan edge  2 and 3

    PAINT
    white   3,200 ft    10 gal
    yellow    400 ft  1.25 gal

    ROUTE
    Run  Lane     At  Action  Left             Right
    1    2 >    0+00  start   2 yellow broken  3 white solid
               16+00  stop
    2    1 <   16+00  start   off              1 white solid
                0+00  stop
    Driven: 3,200 ft

    FLAGS
    none

    """
  topped_up = sheet.replace("2    1 <   16+00  start ", "2    1 <   16+00  refill")
  expect_sheet("--tank 10 --top-up", two_lanes, sheet)
  expect_sheet("--route --tank 9.99 --top-up", two_lanes, topped_up)
}

test "a top-up for yellow counts both halves of a double line" with scenarios {
  input = """
      |0        |400      |800
    W ---------------------
          <--
    Y =====================

    Y =====================
          -->
    W - - - - - - - - - - -
          -->
    W ---------------------
    """
  sheet = """
    From 0 to 800: 800 ft on 1 page
    Dashes 10 ft, gaps 30 ft
    1 gal paints 320 ft

    PASSES
    Pass                At  Action  Pattern       Length    Painted
    1 white (line 2)     0  start   solid            800        800
                       800  stop
    2 yellow (line 4)    0  start   double solid     800  800 + 800
                       800  stop
    3 yellow (line 6)    0  start   double solid     800  800 + 800
                       800  stop
    4 white (line 8)     0  start   broken           800        200
                       800  stop
    5 white (line 10)    0  start   solid            800        800
                       800  stop

    LANES
    Lane  Arrows  From  Start       To  End        Between passes
    1     <          0  plan edge  800  plan edge  1 and 2
    2                0  plan edge  800  plan edge  2 and 3
    3     >          0  plan edge  800  plan edge  3 and 4
    4     >          0  plan edge  800  plan edge  4 and 5

    PAINT
    white   1,800 ft  5.63 gal
    yellow  3,200 ft    10 gal

    ROUTE
    Run  Lane   At  Action  Left                   Right
    1    3 >     0  start   3 yellow double solid  4 white broken
               800  stop
    2    1 <   800  refill  2 yellow double solid  1 white solid
                 0  stop
    3    4 >     0  start   off                    5 white solid
               800  stop
    Driven: 2,400 ft

    FLAGS
    none

    """
  expect_sheet("--tank 5.5 --top-up", input, sheet)
}

test "a closed run is topped up like any other" with scenarios {
  input = """
      |0        |150      |300
    W - - - - - - - - - - -

    W ---------------------
          <--
    W - - - - - - - - - - -
          <--
    W - - - - - - - - - - -

    W ---------------------
    """
  sheet = """
    From 0 to 300: 300 m on 1 page
    Dashes 3 m, gaps 9 m
    1 L paints 26 m

    PASSES
    Pass                At  Action  Pattern  Length  Painted
    1 white (line 2)     0  start   broken      300       75
                       300  stop
    2 white (line 4)     0  start   solid       300      300
                       300  stop
    3 white (line 6)     0  start   broken      300       75
                       300  stop
    4 white (line 8)     0  start   broken      300       75
                       300  stop
    5 white (line 10)    0  start   solid       300      300
                       300  stop

    LANES
    Lane  Arrows  From  Start       To  End        Between passes
    1                0  plan edge  300  plan edge  1 and 2
    2     <          0  plan edge  300  plan edge  2 and 3
    3     <          0  plan edge  300  plan edge  3 and 4
    4                0  plan edge  300  plan edge  4 and 5

    PAINT
    white   825 m  31.74 L
    yellow    0 m      0 L

    ROUTE
    Run  Lane       At  Action  Left                      Right
    1    closed >    0  start   1 white broken            off
                   300  stop
    2    2 <       300  start   3 white broken (timer 3)  2 white solid
                     0  stop
    3    closed >    0  refill  5 white solid             off
                   300  stop
    4    3 <       300  start   4 white broken (timer 3)  off
                     0  stop
    Driven: 1,200 m

    FLAGS
    none

    """
  expect_sheet("--metric --tank 18 --top-up", input, sheet)
}

test "a run that needs more than a full tank still refills on the way" with scenarios {
  route = """
    ROUTE
    Run  Lane     At  Action  Left             Right
    1    2 >    0+00  start   2 yellow broken  3 white solid
               12+80  refill  2 yellow broken  3 white solid
               16+00  stop
    2    1 <   16+00  refill  off              1 white solid
                3+20  refill  off              1 white solid
                0+00  stop
    Driven: 3,200 ft
    """
  with_tool(() => {
    run = run_command("--tank 4 --top-up", input: two_lanes)
    expect run.exit_code == 0 and run.stdout.contains(route)
  })
}

test "--top-up is refused without --tank" with scenarios {
  with_tool(() => {
    refused = run_command(each("--top-up", "--route --top-up"), input: two_lanes)
    expect refused.exit_code == 2 and refused.stdout == "" and refused.stderr.contains("--tank")
  })
}

test "a lane that the center line jumps across is flagged, and isn't driven head-on"
    with scenarios {
  input = """
      |0        |100      |200      |300      |400
      -----------------------------------------
         <--
      =====================
         -->

      - - - - - - - - - -   ===================
         -->
      -----------------------------------------
    """
  sheet = """
    From 0 to 400: 400 ft on 1 page
    Dashes 10 ft, gaps 30 ft
    1 gal paints 320 ft

    PASSES
    Pass                At  Action  Pattern       Length    Painted
    1 white (line 2)     0  start   solid            400        400
                       400  stop
    2 yellow (line 4)    0  start   double solid     200  200 + 200
                       200  stop
    3 white (line 7)     0  start   broken           180         50
                       180  stop
    4 white (line 9)     0  start   solid            400        400
                       400  stop
    5 yellow (line 7)  220  start   double solid     180  180 + 180
                       400  stop

    LANES
    Lane  Arrows  From  Start       To  End        Between passes
    1     <          0  plan edge  400  plan edge  1 and 2/3/5
    2     >          0  plan edge  200  NO TAPER   2 and 3
    3     >          0  plan edge  400  plan edge  3/5 and 4

    PAINT
    white   850 ft  2.66 gal
    yellow  760 ft  2.38 gal

    ROUTE
    Run  Lane   At  Action  Left                   Right
    1    3 >     0  start   3 white broken         4 white solid
               180  change  off                    4 white solid
               400  stop
    2    1 <   400  start   5 yellow double solid  1 white solid
               220  change  off                    1 white solid
               200  change  2 yellow double solid  1 white solid
                 0  stop
    Driven: 800 ft

    FLAGS
    Lane 2 vanishes without a taper at 200 (line 5).

    """
  expect_sheet("--route", input, sheet, exit_code: 1)
}

test "a lane that starts where the center line jumps is flagged too" with scenarios {
  input = """
      |0        |100      |200      |300      |400
      -----------------------------------------
                                         <--
      =================   W - - - - - - - - - -
                                         <--
                          =====================
                                         -->
      -----------------------------------------
    """
  sheet = """
    From 0 to 400: 400 ft on 1 page
    Dashes 10 ft, gaps 30 ft
    1 gal paints 320 ft

    PASSES
    Pass                At  Action  Pattern       Length    Painted
    1 white (line 2)     0  start   solid            400        400
                       400  stop
    2 yellow (line 4)    0  start   double solid     160  160 + 160
                       160  stop
    3 white (line 8)     0  start   solid            400        400
                       400  stop
    4 yellow (line 6)  200  start   double solid     200  200 + 200
                       400  stop
    5 white (line 4)   220  start   broken           180         50
                       400  stop

    LANES
    Lane  Arrows  From  Start       To  End        Between passes
    1     <          0  plan edge  400  plan edge  1 and 2/5
    2     >          0  plan edge  400  plan edge  2/4 and 3
    3     <        200  NO TAPER   400  plan edge  2/5 and 4

    PAINT
    white   850 ft  2.66 gal
    yellow  720 ft  2.25 gal

    ROUTE
    Run  Lane   At  Action  Left                       Right
    1    2 >     0  start   2 yellow double solid      3 white solid
               160  change  off                        3 white solid
               200  change  4 yellow double solid      3 white solid
               400  stop
    2    1 <   400  start   5 white broken (timer 30)  1 white solid
               220  change  off                        1 white solid
                 0  stop
    Driven: 800 ft

    FLAGS
    Lane 3 vanishes without a taper at 200 (line 5).

    """
  expect_sheet("--route", input, sheet, exit_code: 1)
}

test "a lane that stops dead is listed, though the edge line goes on from its row" with scenarios {
  input = """
      |0        |100      |200      |300      |400
      =========================================
         -->
      ------\\   - - - - - - - - -
             \\       -->        ---------------
              \\------------------
    """
  sheet = """
    From 0 to 400: 400 ft on 1 page
    Dashes 10 ft, gaps 30 ft
    1 gal paints 320 ft

    PASSES
    Pass                At  Action  Pattern       Length    Painted
    1 yellow (line 2)    0  start   double solid     400  400 + 400
                       400  stop
    2 white (line 4)     0  start   solid            260        260
                       260  stop
    3 white (line 4)   100  start   broken           160         40
                       260  stop
    4 white (line 5)   260  start   solid            140        140
                       400  stop

    LANES
    Lane  Arrows  From  Start       To  End        Between passes
    1     >          0  plan edge  400  plan edge  1 and 2/3/4
    2     >         60  taper      260  NO TAPER   3 and 2

    PAINT
    white   440 ft  1.38 gal
    yellow  800 ft   2.5 gal

    FLAGS
    Lane 2 vanishes without a taper at 260 (line 5).

    """
  expect_sheet("", input, sheet, exit_code: 1)
}

test "a yellow line that comes back in another pattern is refused without a tag" with scenarios {
  input = """
      |0        |100      |200      |300      |400
      -----------------------------------------
         <--
    Y =====================     - - - - - - - -
         -->
      -----------------------------------------
    """
  expect_refusal(
    "",
    input,
    "line 4, column 29: a yellow line comes back here in another pattern, so tag it Y or W",
  )
}

test "with a tag, it's a new pass in that color" with scenarios {
  input = """
      |0        |100      |200      |300      |400
      -----------------------------------------
         <--
    Y =====================   Y - - - - - - - -
         -->
      -----------------------------------------
    """
  sheet = """
    From 0 to 400: 400 ft on 1 page
    Dashes 10 ft, gaps 30 ft
    1 gal paints 320 ft

    PASSES
    Pass                At  Action  Pattern       Length    Painted
    1 white (line 2)     0  start   solid            400        400
                       400  stop
    2 yellow (line 4)    0  start   double solid     200  200 + 200
                       200  stop
    3 white (line 6)     0  start   solid            400        400
                       400  stop
    4 yellow (line 4)  260  start   broken           140         40
                       400  stop

    LANES
    Lane  Arrows  From  Start       To  End        Between passes
    1     <          0  plan edge  400  plan edge  1 and 2/4
    2     >          0  plan edge  400  plan edge  2/4 and 3

    PAINT
    white   800 ft   2.5 gal
    yellow  440 ft  1.38 gal

    FLAGS
    none

    """
  expect_sheet("", input, sheet)
}

test "a lane that closes in a repeated stretch leaves the edge line yellow" with scenarios {
  input = """
      |0        |100                |300
    Y -------------------\\
         -->              \\
    W - - - - - - - - - - -\\---------
         -->
    W -------------------------------

      |100                |300                |500
    Y ---------\\
         -->    \\
    W - - - - - -\\-----------------------------
         -->
    W -----------------------------------------
    """
  sheet = """
    From 0 to 500: 500 ft on 2 pages
    Dashes 10 ft, gaps 30 ft
    1 gal paints 320 ft

    PASSES
    Pass                At  Action  Pattern  Length  Painted
    1 yellow (line 2)    0  start   solid       500      500
                       500  stop
    2 white (line 4)     0  start   broken      210       60
                       210  stop
    3 white (line 6)     0  start   solid       500      500
                       500  stop

    LANES
    Lane  Arrows  From  Start       To  End        Between passes
    1     >          0  plan edge  210  taper      1 and 2
    2     >          0  plan edge  500  plan edge  2/1 and 3

    PAINT
    white   560 ft  1.75 gal
    yellow  500 ft  1.57 gal

    FLAGS
    none

    """
  expect_sheet("", input, sheet)
}

test "a lane that opens in a repeated stretch has a white lane line" with scenarios {
  input = """
      |0        |100                |300
                          /----------
                         /   -->
    Y ------------------/- - - - - -
         -->
      -------------------------------

      |100                |300                |500
                /------------------------------
               /   -->
    Y --------/- - - - - - - - - - - - - - - -
         -->
      -----------------------------------------
    """
  sheet = """
    From 0 to 500: 500 ft on 2 pages
    Dashes 10 ft, gaps 30 ft
    1 gal paints 320 ft

    PASSES
    Pass                At  Action  Pattern  Length  Painted
    1 yellow (line 4)    0  start   solid       500      500
                       500  stop
    2 white (line 6)     0  start   solid       500      500
                       500  stop
    3 white (line 4)   180  start   broken      320       80
                       500  stop

    LANES
    Lane  Arrows  From  Start       To  End        Between passes
    1     >          0  plan edge  500  plan edge  1/3 and 2
    2     >        180  taper      500  plan edge  1 and 3

    PAINT
    white   580 ft  1.82 gal
    yellow  500 ft  1.57 gal

    FLAGS
    none

    """
  expect_sheet("", input, sheet)
}

test "an arrow on a broken line is refused" with scenarios {
  input = """
      |0        |1000     |2000
      - - - - ->- - - - - -
    """
  expect_refusal(
    "",
    input,
    "line 2, column 12: an arrow goes between lines, and has at most two dashes, as in -->",
  )
}
