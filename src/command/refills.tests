// The refills that the command plans for --tank.
import server/scenarios { run_command }
import ../main { expect_sheet, with_tool }

test "a refill shows both sides, and what's left carries over to the next run" with scenarios {
  input = """
      |0+00     |10+00    |20+00
    W ---------------------
          <--
    Y =-=-=-=-=-=-=-=-=-=-=
          -->
    W ----------  ---------
    """
  sheet = """
    From 0+00 to 20+00: 2,000 ft on 1 page
    Dashes 10 ft, gaps 30 ft
    1 gal paints 320 ft

    PASSES
    Pass                  At  Action  Pattern            Length      Painted
    1 white (line 2)    0+00  start   solid               2,000        2,000
                       20+00  stop
    2 yellow (line 4)   0+00  start   solid over broken   2,000  2,000 + 500
                       20+00  stop
    3 white (line 6)    0+00  start   solid                 900          900
                        9+00  stop
                       12+00  start   solid                 800          800
                       20+00  stop

    LANES
    Lane  Arrows  From  Start         To  End        Between passes
    1     <       0+00  plan edge  20+00  plan edge  1 and 2
    2     >       0+00  plan edge  20+00  plan edge  2 and 3

    PAINT
    white   3,700 ft  11.57 gal
    yellow  2,500 ft   7.82 gal

    ROUTE
    Run  Lane       At  Action  Left                                Right
    1    2 >      0+00  start   off                                 3 white solid
                  9+00  change  off                                 off
                 12+00  change  off                                 3 white solid
               17+75.2  refill  off                                 3 white solid
                 20+00  stop
    2    1 <     20+00  start   2 yellow broken/solid (timer 10)    1 white solid
                8+14.8  refill  2 yellow broken/solid (timer 35.2)  1 white solid
                  0+00  stop
    Driven: 4,000 ft

    FLAGS
    none

    """
  expect_sheet("--tank 4.61", input, sheet)
}

test "a refill replaces the start of a run" with scenarios {
  input = """
      |0        |260
    W -----------
          <--
    Y - - - - - -
          -->
    W -----------
    """
  sheet = """
    From 0 to 260: 260 m on 1 page
    Dashes 3 m, gaps 9 m
    1 L paints 26 m

    PASSES
    Pass                At  Action  Pattern  Length  Painted
    1 white (line 2)     0  start   solid       260      260
                       260  stop
    2 yellow (line 4)    0  start   broken      260       66
                       260  stop
    3 white (line 6)     0  start   solid       260      260
                       260  stop

    LANES
    Lane  Arrows  From  Start       To  End        Between passes
    1     <          0  plan edge  260  plan edge  1 and 2
    2     >          0  plan edge  260  plan edge  2 and 3

    PAINT
    white   520 m    20 L
    yellow   66 m  2.54 L

    ROUTE
    Run  Lane   At  Action  Left             Right
    1    2 >     0  start   2 yellow broken  3 white solid
               260  stop
    2    1 <   260  refill  off              1 white solid
                 0  stop
    Driven: 520 m

    FLAGS
    none

    """
  expect_sheet("--metric --route --tank 10", input, sheet)
}

test "a truck that runs out between dashes fills at the next one" with scenarios {
  input = """
      |0        |1000
    W - - - - - -
          <--
    W - - - - - -
    """
  sheet = """
    From 0 to 1000: 1,000 ft on 1 page
    Dashes 15 ft, gaps 25 ft
    1 gal paints 100 ft

    PASSES
    Pass                At  Action  Pattern  Length  Painted
    1 white (line 2)     0  start   broken    1,000      375
                      1000  stop
    2 white (line 4)     0  start   broken    1,000      375
                      1000  stop

    LANES
    Lane  Arrows  From  Start        To  End        Between passes
    1     <          0  plan edge  1000  plan edge  1 and 2

    PAINT
    white   750 ft  7.5 gal
    yellow    0 ft    0 gal

    ROUTE
    Run  Lane    At  Action  Left                       Right
    1    1 <   1000  start   2 white broken (timer 15)  1 white broken (timer 15)
                575  refill  2 white broken             1 white broken
                175  refill  2 white broken             1 white broken
                  0  stop
    Driven: 2,000 ft

    FLAGS
    none

    """
  expect_sheet("--dash 15 --gap 25 --coverage 100 --tank 3", input, sheet)
}

test "a tank that paints less than 100 ft or m is refused" with scenarios {
  input = """
      |0+00     |2+00     |8+05     |13+00
    W -------------------------------
          <--
    Y ==========-=-=-=-=-=- - - - - -
          -->
    W ------    ---------------------
    """
  with_tool(() => {
    small = each("0.31", "3.84 --metric", "1 --coverage 99.99", "0", "-1", "1.001", "1000000000")
    refused = run_command("--tank {small}", input: input)
    expect refused.exit_code == 2 and refused.stdout == "" and refused.stderr.contains("--tank")
  })
}

test "a tank that paints 100 ft or m is enough" with scenarios {
  with_tool(() => {
    run = run_command("plan --tank {each("0.32", "3.85 --metric", "1 --coverage 100")}")
    expect run.exit_code == 0 and run.stdout.contains("refill")
  })
}
