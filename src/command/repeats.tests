// What the command makes of pages that repeat a stretch.
import server/scenarios { run_command }
import ../main { expect_sheet, with_tool }

test "pages that disagree are flagged, and the earlier one is counted" with scenarios {
  with_tool(() => {
    run = run_command("", input: "|0  |40\n-----\n|10  |60\n======")
    expect run.exit_code == 1 and run.stdout.contains("80 ft  0.25 gal")
    expect run.stdout.ends_with("FLAGS\nPages 1 and 2 disagree at 20. Page 1 was counted.\n")
  })
}

test "where three pages draw a stretch, the flag names the one that was counted" with scenarios {
  with_tool(() => {
    input = "|0   |50\n------\n|10  |60\n------\n|20  |70\n======"
    expect run_command("", input: input).stdout
      .ends_with("FLAGS\nPages 2 and 3 disagree at 30. Page 1 was counted.\n")
  })
}

test "pages that tag a repeated line differently are flagged" with scenarios {
  input = """
      |0+00     |1+00     |2+00
    Y ---------------------

      |1+00     |2+00     |3+00
    W ---------------------
    """
  sheet = """
    From 0+00 to 3+00: 300 ft on 2 pages
    Dashes 10 ft, gaps 30 ft
    1 gal paints 320 ft

    PASSES
    Pass                 At  Action  Pattern  Length  Painted
    1 yellow (line 2)  0+00  start   solid       200      200
                       2+00  stop
    2 white (line 5)   2+00  start   solid       100      100
                       3+00  stop

    LANES
    none

    PAINT
    white   100 ft  0.32 gal
    yellow  200 ft  0.63 gal

    FLAGS
    Pages 1 and 2 disagree at 1+10. Page 1 was counted.

    """
  expect_sheet("", input, sheet, exit_code: 1)
}

test "a lane that closes in a repeated stretch leaves the edge line yellow" with scenarios {
  input = """
      |0        |100                |300
    Y -------------------\\
         -->              \\
    W - - - - - - - - - - -\\---------
         -->
    W -------------------------------

      |100                |300                |500
    Y ---------\\
         -->    \\
    W - - - - - -\\-----------------------------
         -->
    W -----------------------------------------
    """
  sheet = """
    From 0 to 500: 500 ft on 2 pages
    Dashes 10 ft, gaps 30 ft
    1 gal paints 320 ft

    PASSES
    Pass                At  Action  Pattern  Length  Painted
    1 yellow (line 2)    0  start   solid       500      500
                       500  stop
    2 white (line 4)     0  start   broken      210       60
                       210  stop
    3 white (line 6)     0  start   solid       500      500
                       500  stop

    LANES
    Lane  Arrows  From  Start       To  End        Between passes
    1     >          0  plan edge  210  taper      1 and 2
    2     >          0  plan edge  500  plan edge  2/1 and 3

    PAINT
    white   560 ft  1.75 gal
    yellow  500 ft  1.57 gal

    FLAGS
    none

    """
  expect_sheet("", input, sheet)
}

test "a lane that opens in a repeated stretch has a white lane line" with scenarios {
  input = """
      |0        |100                |300
                          /----------
                         /   -->
    Y ------------------/- - - - - -
         -->
      -------------------------------

      |100                |300                |500
                /------------------------------
               /   -->
    Y --------/- - - - - - - - - - - - - - - -
         -->
      -----------------------------------------
    """
  sheet = """
    From 0 to 500: 500 ft on 2 pages
    Dashes 10 ft, gaps 30 ft
    1 gal paints 320 ft

    PASSES
    Pass                At  Action  Pattern  Length  Painted
    1 yellow (line 4)    0  start   solid       500      500
                       500  stop
    2 white (line 6)     0  start   solid       500      500
                       500  stop
    3 white (line 4)   180  start   broken      320       80
                       500  stop

    LANES
    Lane  Arrows  From  Start       To  End        Between passes
    1     >          0  plan edge  500  plan edge  1/3 and 2
    2     >        180  taper      500  plan edge  1 and 3

    PAINT
    white   580 ft  1.82 gal
    yellow  500 ft  1.57 gal

    FLAGS
    none

    """
  expect_sheet("", input, sheet)
}

test "a later page that starts in a taper gives each margin tag to its own line" with scenarios {
  input = """
      |0        |100      |200
    Y --------\\
         -->   \\
                \\
    W - - - - - -\\---------
         -->
    W ---------------------

      |90       |190      |290
    Y \\
       \\
    W  -\\------------------
         -->
    W ---------------------
    """
  sheet = """
    From 0 to 290: 290 ft on 2 pages
    Dashes 10 ft, gaps 30 ft
    1 gal paints 320 ft

    PASSES
    Pass                At  Action  Pattern  Length  Painted
    1 yellow (line 2)    0  start   solid       290      290
                       290  stop
    2 white (line 5)     0  start   broken      110       30
                       110  stop
    3 white (line 7)     0  start   solid       290      290
                       290  stop

    LANES
    Lane  Arrows  From  Start       To  End        Between passes
    1     >          0  plan edge  110  taper      1 and 2
    2     >          0  plan edge  290  plan edge  2/1 and 3

    PAINT
    white   320 ft     1 gal
    yellow  290 ft  0.91 gal

    FLAGS
    none

    """
  expect_sheet("", input, sheet)
}

test "a page is compared with the one before it, though an earlier one was counted" with scenarios {
  input = """
      |0        |100
      -----------

      |20       |120
      -----------

      |40       |140
      ===========
    """
  sheet = """
    From 0 to 140: 140 ft on 3 pages
    Dashes 10 ft, gaps 30 ft
    1 gal paints 320 ft

    PASSES
    Pass                At  Action  Pattern       Length  Painted
    1 yellow (line 2)    0  start   solid            120      120
                       120  change  double solid      20  20 + 20
                       140  stop

    LANES
    none

    PAINT
    white     0 ft    0 gal
    yellow  160 ft  0.5 gal

    FLAGS
    Pages 2 and 3 disagree at 50. Page 1 was counted.

    """
  expect_sheet("", input, sheet, exit_code: 1)
}
