From 0+00 to 13+00: 1,300 ft on 2 pages
Dashes 10 ft, gaps 30 ft
1 gal paints 320 ft

PASSES
Pass                  At  Action  Pattern            Length    Painted
1 white (line 3)    0+00  start   solid               1,300      1,300
                   13+00  stop
2 yellow (line 5)   0+00  start   double solid          200  200 + 200
                    2+00  change  solid over broken     600  600 + 150
                    8+00  change  broken                500        130
                   13+00  stop
3 white (line 7)    0+00  start   solid                 240        240
                    2+40  stop
4 white (line 7)    1+80  start   solid                  60         60
                    2+40  stop
                    3+00  start   solid                 900        900
                   12+00  stop
5 white (line 17)   7+40  start   broken                460        120
                   12+00  change  solid                 100        100
                   13+00  stop

LANES
Lane  Arrows  From  Start         To  End        Between passes
1     <       0+00  plan edge  13+00  plan edge  1 and 2
2     >       0+00  plan edge  13+00  plan edge  2 and 3/4/5
3     > turn  1+20  taper       2+40  turn       4 and 3
4     >       6+20  taper      12+00  NO TAPER   5 and 4

PAINT
white   2,720 ft  8.5 gal
yellow  1,280 ft    4 gal

ROUTE
Run  Lane     At  Action  Left                              Right
1    2 >    0+00  start   off                               3 white solid
            1+20  change  off                               off
            1+80  change  off                               4 white solid
            2+40  change  off                               off
            3+00  change  off                               4 white solid
            6+20  change  off                               off
            7+40  change  off                               5 white broken
           12+00  change  off                               5 white solid
           13+00  stop
2    1 <   13+00  start   2 yellow broken (timer 30)        1 white solid
            8+00  change  2 yellow broken/solid (timer 10)  1 white solid
            2+00  change  2 yellow double solid             1 white solid
            0+00  stop
3    3 >    1+20  start   off                               3 white solid
            2+40  stop
4    4 >    6+20  start   off                               4 white solid
           12+00  stop
Driven: 3,800 ft

FLAGS
Lane 4 vanishes without a taper at 12+00 (line 18).
