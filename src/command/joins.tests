// What the command makes of pages that only touch.
import server/scenarios
import ../main { expect_refusal, expect_sheet }

test "the yellow line goes on at a join where one edge line resumes and the other stops"
    with scenarios {
  input = """
      |0+00     |1+00     |2+00
    W -------------
          <--
    Y =====================
          -->
    W - - - - - - - - - - -
          -->
    W ---------------------

      |2+00     |3+00     |14+00
    W ---------------------
          <--
    Y =====================
          -->
    W ---------------------
    """
  sheet = """
    From 0+00 to 14+00: 1,400 ft on 2 pages
    Dashes 10 ft, gaps 30 ft
    1 gal paints 320 ft

    PASSES
    Pass                  At  Action  Pattern       Length        Painted
    1 white (line 2)    0+00  start   solid            120            120
                        1+20  stop
                        2+00  start   solid          1,200          1,200
                       14+00  stop
    2 yellow (line 4)   0+00  start   double solid   1,400  1,400 + 1,400
                       14+00  stop
    3 white (line 6)    0+00  start   broken           200             50
                        2+00  change  solid          1,200          1,200
                       14+00  stop
    4 white (line 8)    0+00  start   solid            200            200
                        2+00  stop

    LANES
    Lane  Arrows  From  Start         To  End        Between passes
    1     <       0+00  plan edge  14+00  plan edge  1 and 2
    2     >       0+00  plan edge  14+00  plan edge  2 and 3
    3     >       0+00  plan edge   2+00  NO TAPER   3 and 4

    PAINT
    white   2,770 ft  8.66 gal
    yellow  2,800 ft  8.75 gal

    FLAGS
    Lane 3 vanishes without a taper at 2+00 (line 7).

    """
  expect_sheet("", input, sheet, exit_code: 1)
}

test "the yellow line goes on at a join where the rows fit in two ways" with scenarios {
  input = """
      |0+00     |1+00     |2+00


    W ---------------------
          <--
    Y - - - - - - - - - - -
          -->
    W ---------------------

      |2+00     |3+00     |4+00
           W    -----------
          <--
    Y ---------------------
          -->
    W ---------------------
    """
  sheet = """
    From 0+00 to 4+00: 400 ft on 2 pages
    Dashes 10 ft, gaps 30 ft
    1 gal paints 320 ft

    PASSES
    Pass                 At  Action  Pattern  Length  Painted
    1 white (line 4)   0+00  start   solid       200      200
                       2+00  stop
                       3+00  start   solid       100      100
                       4+00  stop
    2 yellow (line 6)  0+00  start   broken      200       50
                       2+00  change  solid       200      200
                       4+00  stop
    3 white (line 8)   0+00  start   solid       400      400
                       4+00  stop

    LANES
    Lane  Arrows  From  Start        To  End        Between passes
    1     <       0+00  plan edge  4+00  plan edge  1 and 2
    2     >       0+00  plan edge  4+00  plan edge  2 and 3

    PAINT
    white   700 ft  2.19 gal
    yellow  250 ft  0.79 gal

    FLAGS
    none

    """
  expect_sheet("", input, sheet)
}

test "with no Y on the later page, lines are matched from the top" with scenarios {
  input = """
      |0+00     |1+00     |2+00
    W ---------------------
          -->
    Y ---------------------
          -->
    W ---------------------

      |2+00     |3+00     |4+00
    W ---------------------
          -->
    W ---------------------
          -->
    W ---------------------
    """
  sheet = """
    From 0+00 to 4+00: 400 ft on 2 pages
    Dashes 10 ft, gaps 30 ft
    1 gal paints 320 ft

    PASSES
    Pass                 At  Action  Pattern  Length  Painted
    1 white (line 2)   0+00  start   solid       400      400
                       4+00  stop
    2 yellow (line 4)  0+00  start   solid       200      200
                       2+00  stop
    3 white (line 6)   0+00  start   solid       400      400
                       4+00  stop
    4 white (line 11)  2+00  start   solid       200      200
                       4+00  stop

    LANES
    Lane  Arrows  From  Start        To  End        Between passes
    1     >       0+00  plan edge  4+00  plan edge  1 and 2/4
    2     >       0+00  plan edge  4+00  plan edge  2/4 and 3

    PAINT
    white   1,000 ft  3.13 gal
    yellow    200 ft  0.63 gal

    FLAGS
    none

    """
  expect_sheet("", input, sheet)
}

test "a yellow line that merges into a straight white one just at a join stops there"
    with scenarios {
  input = """
      |0        |100      |200
      ---------------------
         <--
    Y ------------------\\
                         \\
      --------------------\\
         <--
      ---------------------

      |200      |300      |400
      ---------------------
         <--


      ---------------------
         <--
      ---------------------
    """
  sheet = """
    From 0 to 400: 400 ft on 2 pages
    Dashes 10 ft, gaps 30 ft
    1 gal paints 320 ft

    PASSES
    Pass                At  Action  Pattern  Length  Painted
    1 white (line 2)     0  start   solid       400      400
                       400  stop
    2 yellow (line 4)    0  start   solid       200      200
                       200  stop
    3 white (line 6)     0  start   solid       400      400
                       400  stop
    4 white (line 8)     0  start   solid       400      400
                       400  stop

    LANES
    Lane  Arrows  From  Start       To  End        Between passes
    1     <          0  plan edge  400  plan edge  1 and 2/3
    2                0  plan edge  200  taper      2 and 3
    3     <          0  plan edge  400  plan edge  3 and 4

    PAINT
    white   1,200 ft  3.75 gal
    yellow    200 ft  0.63 gal

    FLAGS
    none

    """
  expect_sheet("", input, sheet)
}

test "a tag at a line's tip colors the line that starts on the next page" with scenarios {
  input = """
      |1+000    |1+100
      -----------

              Y -

      |1+100    |1+250
      -----------
         -->
      - - - - - -
    """
  sheet = """
    From 1+000 to 1+250: 250 m on 2 pages
    Dashes 3 m, gaps 9 m
    1 L paints 26 m

    PASSES
    Pass                  At  Action  Pattern  Length  Painted
    1 white (line 2)   1+000  start   solid       250      250
                       1+250  stop
    2 yellow (line 9)  1+100  start   broken      150       39
                       1+250  stop

    LANES
    Lane  Arrows   From  Start     To  End        Between passes
    1     >       1+100  entry  1+250  plan edge  1 and 2

    PAINT
    white   250 m  9.62 L
    yellow   39 m   1.5 L

    FLAGS
    none

    """
  expect_sheet("--metric", input, sheet)
}

test "a line whose color is in doubt is refused at its tip on the earlier page" with scenarios {
  input = """
      |0        |100      |200
    Y =============       -

      |200      |300
      -----------
    """
  expect_refusal(
    "",
    input,
    "line 2, column 23: a yellow line comes back here in another pattern, so tag it Y or W",
  )
}
