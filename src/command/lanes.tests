// The lanes that the command lists and flags.
import server/scenarios { run_command }
import ../main { expect_sheet, with_tool }

test "a lane that vanishes is flagged" with scenarios {
  with_tool(() => {
    run = run_command("", input: "|0       |90\n----------\n\n-----")
    expect run.exit_code == 1
    expect run.stdout.ends_with("FLAGS\nLane 1 vanishes without a taper at 40 (line 3).\n")
  })
}

test "a lane that stops one long column before the drawing does is flagged" with scenarios {
  input = """
      |0+00     |10+00   |100+00
    W --------------------
          -->
    W - - - - - - - ------
          -->
    W -------------------
    """
  sheet = """
    From 0+00 to 100+00: 10,000 ft on 1 page
    Dashes 10 ft, gaps 30 ft
    1 gal paints 320 ft

    PASSES
    Pass                  At  Action  Pattern  Length  Painted
    1 white (line 2)    0+00  start   solid    10,000   10,000
                      100+00  stop
    2 white (line 4)    0+00  start   broken    5,000    1,250
                       50+00  change  solid     5,000    5,000
                      100+00  stop
    3 white (line 6)    0+00  start   solid     9,000    9,000
                       90+00  stop

    LANES
    Lane  Arrows  From  Start          To  End        Between passes
    1     >       0+00  plan edge  100+00  plan edge  1 and 2
    2     >       0+00  plan edge   90+00  NO TAPER   2 and 3

    PAINT
    white   25,250 ft  78.91 gal
    yellow       0 ft      0 gal

    FLAGS
    Lane 2 vanishes without a taper at 90+00 (line 5).

    """
  expect_sheet("", input, sheet, exit_code: 1)
}

test "a lane that stops just the reach before the drawing does is at the plan's edge"
    with scenarios {
  input = """
      |0+00     |10+00   |100+00
    W --------------------
          -->
    W - - - - - - - ------
          -->
    W -------------------
    """
  sheet = """
    From 0+00 to 100+00: 10,000 ft on 1 page
    Dashes 10 ft, gaps 30 ft
    1 gal paints 320 ft

    PASSES
    Pass                  At  Action  Pattern  Length  Painted
    1 white (line 2)    0+00  start   solid    10,000   10,000
                      100+00  stop
    2 white (line 4)    0+00  start   broken    5,000    1,250
                       50+00  change  solid     5,000    5,000
                      100+00  stop
    3 white (line 6)    0+00  start   solid     9,000    9,000
                       90+00  stop

    LANES
    Lane  Arrows  From  Start          To  End        Between passes
    1     >       0+00  plan edge  100+00  plan edge  1 and 2
    2     >       0+00  plan edge   90+00  plan edge  2 and 3

    PAINT
    white   25,250 ft  78.91 gal
    yellow       0 ft      0 gal

    FLAGS
    none

    """
  expect_sheet("--reach 1000", input, sheet)
}

test "a lane that the center line jumps across is flagged, and isn't driven head-on"
    with scenarios {
  input = """
      |0        |100      |200      |300      |400
      -----------------------------------------
         <--
      =====================
         -->

      - - - - - - - - - -   ===================
         -->
      -----------------------------------------
    """
  sheet = """
    From 0 to 400: 400 ft on 1 page
    Dashes 10 ft, gaps 30 ft
    1 gal paints 320 ft

    PASSES
    Pass                At  Action  Pattern       Length    Painted
    1 white (line 2)     0  start   solid            400        400
                       400  stop
    2 yellow (line 4)    0  start   double solid     200  200 + 200
                       200  stop
    3 white (line 7)     0  start   broken           180         50
                       180  stop
    4 white (line 9)     0  start   solid            400        400
                       400  stop
    5 yellow (line 7)  220  start   double solid     180  180 + 180
                       400  stop

    LANES
    Lane  Arrows  From  Start       To  End        Between passes
    1     <          0  plan edge  400  plan edge  1 and 2/3/5
    2     >          0  plan edge  200  NO TAPER   2 and 3
    3     >          0  plan edge  400  plan edge  3/5 and 4

    PAINT
    white   850 ft  2.66 gal
    yellow  760 ft  2.38 gal

    ROUTE
    Run  Lane   At  Action  Left                   Right
    1    3 >     0  start   3 white broken         4 white solid
               180  change  off                    4 white solid
               400  stop
    2    1 <   400  start   5 yellow double solid  1 white solid
               220  change  off                    1 white solid
               200  change  2 yellow double solid  1 white solid
                 0  stop
    Driven: 800 ft

    FLAGS
    Lane 2 vanishes without a taper at 200 (line 5).

    """
  expect_sheet("--route", input, sheet, exit_code: 1)
}

test "a lane that starts where the center line jumps is flagged too" with scenarios {
  input = """
      |0        |100      |200      |300      |400
      -----------------------------------------
                                         <--
      =================   W - - - - - - - - - -
                                         <--
                          =====================
                                         -->
      -----------------------------------------
    """
  sheet = """
    From 0 to 400: 400 ft on 1 page
    Dashes 10 ft, gaps 30 ft
    1 gal paints 320 ft

    PASSES
    Pass                At  Action  Pattern       Length    Painted
    1 white (line 2)     0  start   solid            400        400
                       400  stop
    2 yellow (line 4)    0  start   double solid     160  160 + 160
                       160  stop
    3 white (line 8)     0  start   solid            400        400
                       400  stop
    4 yellow (line 6)  200  start   double solid     200  200 + 200
                       400  stop
    5 white (line 4)   220  start   broken           180         50
                       400  stop

    LANES
    Lane  Arrows  From  Start       To  End        Between passes
    1     <          0  plan edge  400  plan edge  1 and 2/5
    2     >          0  plan edge  400  plan edge  2/4 and 3
    3     <        200  NO TAPER   400  plan edge  2/5 and 4

    PAINT
    white   850 ft  2.66 gal
    yellow  720 ft  2.25 gal

    ROUTE
    Run  Lane   At  Action  Left                       Right
    1    2 >     0  start   2 yellow double solid      3 white solid
               160  change  off                        3 white solid
               200  change  4 yellow double solid      3 white solid
               400  stop
    2    1 <   400  start   5 white broken (timer 30)  1 white solid
               220  change  off                        1 white solid
                 0  stop
    Driven: 800 ft

    FLAGS
    Lane 3 vanishes without a taper at 200 (line 5).

    """
  expect_sheet("--route", input, sheet, exit_code: 1)
}

test "a lane that stops dead is listed, though the edge line goes on from its row" with scenarios {
  input = """
      |0        |100      |200      |300      |400
      =========================================
         -->
      ------\\   - - - - - - - - -
             \\       -->        ---------------
              \\------------------
    """
  sheet = """
    From 0 to 400: 400 ft on 1 page
    Dashes 10 ft, gaps 30 ft
    1 gal paints 320 ft

    PASSES
    Pass                At  Action  Pattern       Length    Painted
    1 yellow (line 2)    0  start   double solid     400  400 + 400
                       400  stop
    2 white (line 4)     0  start   solid            260        260
                       260  stop
    3 white (line 4)   100  start   broken           160         40
                       260  stop
    4 white (line 5)   260  start   solid            140        140
                       400  stop

    LANES
    Lane  Arrows  From  Start       To  End        Between passes
    1     >          0  plan edge  400  plan edge  1 and 2/3/4
    2     >         60  taper      260  NO TAPER   3 and 2

    PAINT
    white   440 ft  1.38 gal
    yellow  800 ft   2.5 gal

    FLAGS
    Lane 2 vanishes without a taper at 260 (line 5).

    """
  expect_sheet("", input, sheet, exit_code: 1)
}

test "a lane that lies in the gap of a line on its own row is listed and flagged" with scenarios {
  input = """
      |0        |100      |200      |300      |400
      =========================================
         -->

                        -----
      -----------------       -----------------
                        -----
    """
  sheet = """
    From 0 to 400: 400 ft on 1 page
    Dashes 10 ft, gaps 30 ft
    1 gal paints 320 ft

    PASSES
    Pass                At  Action  Pattern       Length    Painted
    1 yellow (line 2)    0  start   double solid     400  400 + 400
                       400  stop
    2 white (line 6)     0  start   solid            160        160
                       160  stop
                       240  start   solid            160        160
                       400  stop
    3 white (line 5)   180  start   solid             40         40
                       220  stop
    4 white (line 7)   180  start   solid             40         40
                       220  stop

    LANES
    Lane  Arrows  From  Start       To  End        Between passes
    1     >          0  plan edge  400  plan edge  1 and 2/3
    2              180  NO TAPER   220  NO TAPER   3 and 4

    PAINT
    white   400 ft  1.25 gal
    yellow  800 ft   2.5 gal

    FLAGS
    Lane 2 vanishes without a taper at 180 (line 6).
    Lane 2 vanishes without a taper at 220 (line 6).

    """
  expect_sheet("", input, sheet, exit_code: 1)
}

test "a dropped lane is flagged, though one comes back on another row and then tapers"
    with scenarios {
  input = """
      |0        |100      |200      |300      |400
      =========================================
         -->
      - - - - - - - - - - - - - - - - -/-------
         -->                  -->     /
      -----------                    /
                           ---------/
    """
  sheet = """
    From 0 to 400: 400 ft on 1 page
    Dashes 10 ft, gaps 30 ft
    1 gal paints 320 ft

    PASSES
    Pass                At  Action  Pattern       Length    Painted
    1 yellow (line 2)    0  start   double solid     400  400 + 400
                       400  stop
    2 white (line 4)     0  start   broken           330         90
                       330  stop
    3 white (line 6)     0  start   solid            100        100
                       100  stop
    4 white (line 7)   210  start   solid            190        190
                       400  stop

    LANES
    Lane  Arrows  From  Start       To  End        Between passes
    1     >          0  plan edge  400  plan edge  1 and 2/4
    2     >          0  plan edge  100  NO TAPER   2 and 3
    3     >        210  entry      330  taper      2 and 4

    PAINT
    white   380 ft  1.19 gal
    yellow  800 ft   2.5 gal

    FLAGS
    Lane 2 vanishes without a taper at 100 (line 5).

    """
  expect_sheet("", input, sheet, exit_code: 1)
}
