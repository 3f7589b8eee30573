// The runs that the command plans for --route.
import server/scenarios
import ../main { expect_sheet, mill_road, mill_road_route }

test "the README's example, with its route" with scenarios {
  expect_sheet("--route", mill_road.utf8_lossy(), mill_road_route.utf8_lossy(), exit_code: 1)
}

test "the route paints both sides of a lane, with timers for the dashes" with scenarios {
  input = """
      |0+00     |2+00     |8+05     |13+00
    W -------------------------------
          <--
    Y ==========-=-=-=-=-=- - - - - -
          -->
    W ------    ---------------------
    """
  sheet = """
    From 0+00 to 13+00: 1,300 ft on 1 page
    Dashes 10 ft, gaps 30 ft
    1 gal paints 320 ft

    PASSES
    Pass                  At  Action  Pattern            Length    Painted
    1 white (line 2)    0+00  start   solid               1,300      1,300
                       13+00  stop
    2 yellow (line 4)   0+00  start   double solid          200  200 + 200
                        2+00  change  solid over broken     605  605 + 155
                        8+05  change  broken                495        130
                       13+00  stop
    3 white (line 6)    0+00  start   solid                 100        100
                        1+00  stop
                        2+00  start   solid               1,100      1,100
                       13+00  stop

    LANES
    Lane  Arrows  From  Start         To  End        Between passes
    1     <       0+00  plan edge  13+00  plan edge  1 and 2
    2     >       0+00  plan edge  13+00  plan edge  2 and 3

    PAINT
    white   2,500 ft  7.82 gal
    yellow  1,290 ft  4.04 gal

    ROUTE
    Run  Lane     At  Action  Left                             Right
    1    2 >    0+00  start   off                              3 white solid
                1+00  change  off                              off
                2+00  change  off                              3 white solid
               13+00  stop
    2    1 <   13+00  start   2 yellow broken (timer 35)       1 white solid
                8+05  change  2 yellow broken/solid (timer 5)  1 white solid
                2+00  change  2 yellow double solid            1 white solid
                0+00  stop
    Driven: 2,600 ft

    FLAGS
    none

    """
  expect_sheet("--route", input, sheet)
}

test "of four lanes, the route only needs three" with scenarios {
  input = """
      |10+00    |15+00    |20+00
    W ---------------------
          <--
    W - - - - - - - - - - -
          <--
    Y =====================
          -->
    W - - - - - - - - - - -
          -->
    W ---------------------
    """
  sheet = """
    From 10+00 to 20+00: 1,000 ft on 1 page
    Dashes 10 ft, gaps 30 ft
    1 gal paints 320 ft

    PASSES
    Pass                  At  Action  Pattern       Length        Painted
    1 white (line 2)   10+00  start   solid          1,000          1,000
                       20+00  stop
    2 white (line 4)   10+00  start   broken         1,000            250
                       20+00  stop
    3 yellow (line 6)  10+00  start   double solid   1,000  1,000 + 1,000
                       20+00  stop
    4 white (line 8)   10+00  start   broken         1,000            250
                       20+00  stop
    5 white (line 10)  10+00  start   solid          1,000          1,000
                       20+00  stop

    LANES
    Lane  Arrows   From  Start         To  End        Between passes
    1     <       10+00  plan edge  20+00  plan edge  1 and 2
    2     <       10+00  plan edge  20+00  plan edge  2 and 3
    3     >       10+00  plan edge  20+00  plan edge  3 and 4
    4     >       10+00  plan edge  20+00  plan edge  4 and 5

    PAINT
    white   2,500 ft  7.82 gal
    yellow  2,000 ft  6.25 gal

    ROUTE
    Run  Lane     At  Action  Left                       Right
    1    3 >   10+00  start   3 yellow double solid      4 white broken
               20+00  stop
    2    1 <   20+00  start   2 white broken (timer 10)  1 white solid
               10+00  stop
    3    4 >   10+00  start   off                        5 white solid
               20+00  stop
    Driven: 3,000 ft

    FLAGS
    none

    """
  expect_sheet("--route", input, sheet)
}

test "the road is closed for lines that no one-way lane borders" with scenarios {
  input = """
    # The top lane ends at 450. The one under it has no arrow, and the last has both.
      |0        |450      |1200
    W -----------
          <--
    W - - - - - - - - - - -

    Y =_=_=_=_=_=_=_=_=_=_=
          <  >
    W ---------------------
    """
  sheet = """
    From 0 to 1200: 1,200 ft on 1 page
    Dashes 10 ft, gaps 30 ft
    1 gal paints 320 ft

    PASSES
    Pass                 At  Action  Pattern            Length      Painted
    1 white (line 3)      0  start   solid                 450          450
                        450  stop
    2 white (line 5)      0  start   broken              1,200          300
                       1200  stop
    3 yellow (line 7)     0  start   broken over solid   1,200  300 + 1,200
                       1200  stop
    4 white (line 9)      0  start   solid               1,200        1,200
                       1200  stop

    LANES
    Lane  Arrows  From  Start        To  End        Between passes
    1     <          0  plan edge   450  entry      1 and 2
    2                0  plan edge  1200  plan edge  2 and 3
    3     < >        0  plan edge  1200  plan edge  3 and 4

    PAINT
    white   1,950 ft   6.1 gal
    yellow  1,500 ft  4.69 gal

    ROUTE
    Run  Lane        At  Action  Left                       Right
    1    closed >     0  start   3 yellow broken/solid      off
                   1200  stop
    2    1 <        450  start   2 white broken             1 white solid
                      0  stop
    3    closed >     0  start   4 white solid              off
                   1200  stop
    4    closed >   450  start   2 white broken (timer 10)  off
                   1200  stop
    Driven: 5,100 ft

    FLAGS
    none

    """
  expect_sheet("--route", input, sheet)
}
