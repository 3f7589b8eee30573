// The refills that the command plans for --top-up.
import server/scenarios { run_command }
import ../main { expect_sheet, mill_road, mill_road_route, with_tool }

const two_lanes = """
    |0+00     |8+00     |16+00
  W ---------------------
        <--
  Y - - - - - - - - - - -
        -->
  W ---------------------
  """

test "Mill Road tops up before runs 2 and 4" with scenarios {
  sheet = mill_road_route.utf8_lossy()
    .replace("2    1 <   13+00  start ", "2    1 <   13+00  refill")
    .replace("4    4 >    6+20  start ", "4    4 >    6+20  refill")
  expect_sheet("--tank 5 --top-up", mill_road.utf8_lossy(), sheet, exit_code: 1)
}

test "exactly enough needs no top-up, and a hundredth less does" with scenarios {
  sheet = """
    From 0+00 to 16+00: 1,600 ft on 1 page
    Dashes 10 ft, gaps 30 ft
    1 gal paints 320 ft

    PASSES
    Pass                  At  Action  Pattern  Length  Painted
    1 white (line 2)    0+00  start   solid     1,600    1,600
                       16+00  stop
    2 yellow (line 4)   0+00  start   broken    1,600      400
                       16+00  stop
    3 white (line 6)    0+00  start   solid     1,600    1,600
                       16+00  stop

    LANES
    Lane  Arrows  From  Start         To  End        Between passes
    1     <       0+00  plan edge  16+00  plan edge  1 and 2
    2     >       0+00  plan edge  16+00  plan edge  2 and 3

    PAINT
    white   3,200 ft    10 gal
    yellow    400 ft  1.25 gal

    ROUTE
    Run  Lane     At  Action  Left             Right
    1    2 >    0+00  start   2 yellow broken  3 white solid
               16+00  stop
    2    1 <   16+00  start   off              1 white solid
                0+00  stop
    Driven: 3,200 ft

    FLAGS
    none

    """
  topped_up = sheet.replace("2    1 <   16+00  start ", "2    1 <   16+00  refill")
  expect_sheet("--tank 10 --top-up", two_lanes, sheet)
  expect_sheet("--route --tank 9.99 --top-up", two_lanes, topped_up)
}

test "a top-up for yellow counts both halves of a double line" with scenarios {
  input = """
      |0        |400      |800
    W ---------------------
          <--
    Y =====================

    Y =====================
          -->
    W - - - - - - - - - - -
          -->
    W ---------------------
    """
  sheet = """
    From 0 to 800: 800 ft on 1 page
    Dashes 10 ft, gaps 30 ft
    1 gal paints 320 ft

    PASSES
    Pass                At  Action  Pattern       Length    Painted
    1 white (line 2)     0  start   solid            800        800
                       800  stop
    2 yellow (line 4)    0  start   double solid     800  800 + 800
                       800  stop
    3 yellow (line 6)    0  start   double solid     800  800 + 800
                       800  stop
    4 white (line 8)     0  start   broken           800        200
                       800  stop
    5 white (line 10)    0  start   solid            800        800
                       800  stop

    LANES
    Lane  Arrows  From  Start       To  End        Between passes
    1     <          0  plan edge  800  plan edge  1 and 2
    2                0  plan edge  800  plan edge  2 and 3
    3     >          0  plan edge  800  plan edge  3 and 4
    4     >          0  plan edge  800  plan edge  4 and 5

    PAINT
    white   1,800 ft  5.63 gal
    yellow  3,200 ft    10 gal

    ROUTE
    Run  Lane   At  Action  Left                   Right
    1    3 >     0  start   3 yellow double solid  4 white broken
               800  stop
    2    1 <   800  refill  2 yellow double solid  1 white solid
                 0  stop
    3    4 >     0  start   off                    5 white solid
               800  stop
    Driven: 2,400 ft

    FLAGS
    none

    """
  expect_sheet("--tank 5.5 --top-up", input, sheet)
}

test "a closed run is topped up like any other" with scenarios {
  input = """
      |0        |150      |300
    W - - - - - - - - - - -

    W ---------------------
          <--
    W - - - - - - - - - - -
          <--
    W - - - - - - - - - - -

    W ---------------------
    """
  sheet = """
    From 0 to 300: 300 m on 1 page
    Dashes 3 m, gaps 9 m
    1 L paints 26 m

    PASSES
    Pass                At  Action  Pattern  Length  Painted
    1 white (line 2)     0  start   broken      300       75
                       300  stop
    2 white (line 4)     0  start   solid       300      300
                       300  stop
    3 white (line 6)     0  start   broken      300       75
                       300  stop
    4 white (line 8)     0  start   broken      300       75
                       300  stop
    5 white (line 10)    0  start   solid       300      300
                       300  stop

    LANES
    Lane  Arrows  From  Start       To  End        Between passes
    1                0  plan edge  300  plan edge  1 and 2
    2     <          0  plan edge  300  plan edge  2 and 3
    3     <          0  plan edge  300  plan edge  3 and 4
    4                0  plan edge  300  plan edge  4 and 5

    PAINT
    white   825 m  31.74 L
    yellow    0 m      0 L

    ROUTE
    Run  Lane       At  Action  Left                      Right
    1    closed >    0  start   1 white broken            off
                   300  stop
    2    2 <       300  start   3 white broken (timer 3)  2 white solid
                     0  stop
    3    closed >    0  refill  5 white solid             off
                   300  stop
    4    3 <       300  start   4 white broken (timer 3)  off
                     0  stop
    Driven: 1,200 m

    FLAGS
    none

    """
  expect_sheet("--metric --tank 18 --top-up", input, sheet)
}

test "a run that needs more than a full tank still refills on the way" with scenarios {
  route = """
    ROUTE
    Run  Lane     At  Action  Left             Right
    1    2 >    0+00  start   2 yellow broken  3 white solid
               12+80  refill  2 yellow broken  3 white solid
               16+00  stop
    2    1 <   16+00  refill  off              1 white solid
                3+20  refill  off              1 white solid
                0+00  stop
    Driven: 3,200 ft
    """
  with_tool(() => {
    run = run_command("--tank 4 --top-up", input: two_lanes)
    expect run.exit_code == 0 and run.stdout.contains(route)
  })
}

test "--top-up is refused without --tank" with scenarios {
  with_tool(() => {
    refused = run_command(each("--top-up", "--route --top-up"), input: two_lanes)
    expect refused.exit_code == 2 and refused.stdout == "" and refused.stderr.contains("--tank")
  })
}

test "runs that each need more than a full tank refill on the way, with a timer" with scenarios {
  input = """
      |0+00     |10+00    |20+00
    W ---------------------
          <--
    Y - - - - - - - - - - -
          -->
    W ---------------------
    """
  sheet = """
    From 0+00 to 20+00: 2,000 ft on 1 page
    Dashes 10 ft, gaps 30 ft
    1 gal paints 320 ft

    PASSES
    Pass                  At  Action  Pattern  Length  Painted
    1 white (line 2)    0+00  start   solid     2,000    2,000
                       20+00  stop
    2 yellow (line 4)   0+00  start   broken    2,000      500
                       20+00  stop
    3 white (line 6)    0+00  start   solid     2,000    2,000
                       20+00  stop

    LANES
    Lane  Arrows  From  Start         To  End        Between passes
    1     <       0+00  plan edge  20+00  plan edge  1 and 2
    2     >       0+00  plan edge  20+00  plan edge  2 and 3

    PAINT
    white   4,000 ft  12.5 gal
    yellow    500 ft  1.57 gal

    ROUTE
    Run  Lane     At  Action  Left                        Right
    1    2 >    0+00  start   2 yellow broken             3 white solid
               15+04  refill  2 yellow broken (timer 24)  3 white solid
               20+00  stop
    2    1 <   20+00  refill  off                         1 white solid
                4+96  refill  off                         1 white solid
                0+00  stop
    Driven: 4,000 ft

    FLAGS
    none

    """
  expect_sheet("--tank 4.7 --top-up", input, sheet)
}
