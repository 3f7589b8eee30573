# stripes

`stripes` is a command for a road striping company. It reads a plan of a road's lane markings that's
sketched in plain text, and prints a sheet for the crew. The sheet says where the truck starts,
stops and changes pattern, which lanes lie between the stripes, and how much paint to load. It flags
any lane that vanishes without a taper, and it can also plan the truck's runs and refills.

## Making a sheet
From the top of this project, build the program and give it a sketch:

    stet build
    tmp/main examples/mill-road.txt

That sketch shows 1,300 ft of road on two pages. Each page starts with a line of distance markers,
on which `2+00` means 200 ft. The stripes run from left to right below them.

```text
# Mill Road, sheet 1
  |0+00     |1+00     |2+00               |3+00     |5+00
  ---------------------------------------------------
      <--
  ====================-=-=-=-=-=-=-=-=-=-=-=-=-=-=-=-
      -->
  ------------\     -----------           -----------
               \      -->  v    [Elm St]
                \--------------

# Sheet 2 repeats 4+00 to 5+00
  |4+00     |5+00     |8+00     |12+00    |13+00
  -----------------------------------------

  -=-=-=-=-=-=-=-=-=-=- - - - - - - - - - -

  --------------\   - - - - - - -----------
                 \     -->
                  \--------------
```

The program prints this sheet. It exits with 1, because the last lane stops with no taper.

```text
From 0+00 to 13+00: 1,300 ft on 2 pages
Dashes 10 ft, gaps 30 ft
1 gal paints 320 ft

PASSES
Pass                  At  Action  Pattern            Length    Painted
1 white (line 3)    0+00  start   solid               1,300      1,300
                   13+00  stop
2 yellow (line 5)   0+00  start   double solid          200  200 + 200
                    2+00  change  solid over broken     600  600 + 150
                    8+00  change  broken                500        130
                   13+00  stop
3 white (line 7)    0+00  start   solid                 240        240
                    2+40  stop
4 white (line 7)    1+80  start   solid                  60         60
                    2+40  stop
                    3+00  start   solid                 900        900
                   12+00  stop
5 white (line 17)   7+40  start   broken                460        120
                   12+00  change  solid                 100        100
                   13+00  stop

LANES
Lane  Arrows  From  Start         To  End        Between passes
1     <       0+00  plan edge  13+00  plan edge  1 and 2
2     >       0+00  plan edge  13+00  plan edge  2 and 3/4/5
3     > turn  1+20  taper       2+40  turn       4 and 3
4     >       6+20  taper      12+00  NO TAPER   5 and 4

PAINT
white   2,720 ft  8.5 gal
yellow  1,280 ft    4 gal

FLAGS
Lane 4 vanishes without a taper at 12+00 (line 18).
```

- **PASSES** follows each stripe along the road. "Line" is the line of the sketch's file on which
  the stripe starts. "Painted" leaves out the gaps between dashes, and gives a double line's upper
  half first.
- **LANES** says how each lane starts and ends. Lane 2 has pass 2 above it, and passes 3, 4 and 5 in
  turn below it.
- **PAINT** gives the length and the volume of each color.
- **FLAGS** lists what someone should check before the crew goes out.

## Drawing a sketch
Each line of markers starts a page. A marker is a bar and a distance, such as `|250`, `|2+50` or
`|1+250.5`, and they may be spaced in any way. Everything is drawn between a page's first and last
bars. A line runs from the column of its first character to the column of its last.

| Draw this | For this |
|-|-|
| `-----` or `_____` | a solid line |
| `- - -` | a broken line |
| `=====` and `= = =` | a double solid line, and a double broken one |
| `=-=-=` | a double line whose upper half is solid and lower half broken |
| `=_=_=` | a double line whose lower half is solid and upper half broken |
| `/` and `\` | a shift of one row. A line may fork or merge by one |
| `Y` or `W`, in the margin or before a line starts | yellow or white. Otherwise a stripe is yellow if it's doubled anywhere, and white if not |
| `>` `<` `-->` `<--` `→` `←` | the way that a lane's traffic goes |
| `^` `v` `↑` `↓` | a turn lane |
| `[words]`, or `#` to the end of the line | a note. One that touches a line on both sides, as in `--[Elm]--`, is refused |

Leave at least one row between two lines to make a lane, and put its arrows there. An arrow that's
on a line, as in `--->---` or `- - > - -`, is refused.

A gap in a line is taken for a side road, and the lane goes on across it, if it's no longer than the
*reach*. That's 500 ft unless you set it with `--reach`. A turn lane needs no taper at an end that's
within the reach of its turn arrow.

Each page starts where the one before it ends, or earlier. Pages that repeat a stretch are flagged
if its lines differ, or if both tag a line and the tags differ. Where pages only touch, and each has
just one line there that it tags `Y`, those two are one stripe. A single mark in a page's first or
last column is a *tip*. It shows where a line of the neighboring page starts or stops at the join.

A yellow line that stops, and comes back within the reach in another pattern, may be either color
from there. So it's refused, unless it's tagged `Y` or `W` again or is doubled somewhere.

## Options
The sketch comes from the file that you name, or from standard input.

| Option | Sets | Default | With `--metric` |
|-|-|-|-|
| `--metric` | the units of the markers, the options and the sheet | feet, US gallons | meters, liters |
| `--dash N` | the length of a dash | 10 | 3 |
| `--gap N` | the space between dashes | 30 | 9 |
| `--coverage N` | the length of line that a gallon or a liter paints | 320 | 26 |
| `--reach N` | how far a lane is followed where its line is missing, and how near its end a turn arrow or the plan's edge has to be | 500 | 150 |
| `--route` | whether the sheet has the truck's runs | off | off |
| `--tank N` | the paint that the truck holds of each color, which has to cover at least 100 ft or m. It turns on `--route` | no refills | no refills |
| `--top-up` | whether the truck fills before a run that it hasn't the paint for. It needs `--tank` | off | off |

The program exits with 0 if nothing is flagged, 1 if something is, 2 if the sketch or an option is
refused, and 3 if the sheet couldn't be written. A closed pipe, as with `| head`, ends it quietly
with 141.

## Planning the route
A run is one drive of the truck, which can paint a line on each side. To plan the runs, add
`--route`:

    tmp/main --route examples/mill-road.txt

The sheet then has this section between PAINT and FLAGS:

```text
ROUTE
Run  Lane     At  Action  Left                              Right
1    2 >    0+00  start   off                               3 white solid
            1+20  change  off                               off
            1+80  change  off                               4 white solid
            2+40  change  off                               off
            3+00  change  off                               4 white solid
            6+20  change  off                               off
            7+40  change  off                               5 white broken
           12+00  change  off                               5 white solid
           13+00  stop
2    1 <   13+00  start   2 yellow broken (timer 30)        1 white solid
            8+00  change  2 yellow broken/solid (timer 10)  1 white solid
            2+00  change  2 yellow double solid             1 white solid
            0+00  stop
3    3 >    1+20  start   off                               3 white solid
            2+40  stop
4    4 >    6+20  start   off                               4 white solid
           12+00  stop
Driven: 3,800 ft
```

- **Runs.** A lane can be driven if it has just one of `<` and `>`. The one that borders the most
  line that no run has yet gets a run, which takes all of that line and goes with its traffic, and
  so on. A tie goes to a `>` lane, and then to the lower number. Each pass with line left over then
  gets a run going `>`, with the line on the left, for which the road is `closed`.
- **Their order.** The truck begins at the first marker, and always goes on to the run that starts
  nearest to it. "Driven" includes the trips to the runs.
- **Left and Right** are the driver's, and give the pass, color and pattern from that row on. In
  `broken/solid`, the driver's left half is the broken one.
- **Timers.** Dashes lie in the same places whichever way the truck goes. `(timer 30)` means that
  the row is 30 ft into a dash and its gap, as the driver meets them. A dash that's cut short counts
  as whole, and dashes with no timer start right at the row.
- **Refills.** `--tank N` plans the route for a truck that holds N gallons or liters of each color.
  It starts full, and fills both tanks just before the first hundredth of a foot or meter that it
  hasn't the paint for. That place gets a `refill` row, in place of any `start` or `change`.
- **Topping up.** With `--top-up` too, the truck fills both tanks before any run that it's short of
  either color for, and that run's first row says `refill`. Exactly enough needs no refill. So
  `--tank 5 --top-up` fills before runs 2 and 4 above, where `--tank 5` alone stops at 4+20 in
  run 2. A run that needs more than a full tank still has refills on the way, wherever the truck
  runs dry. It gets a top-up first, unless the truck is already full.

## Limits
The program can misread the drawings below, and often doesn't flag them. Each comes with a way to
draw around it.

### Broken lines and notes
- **Long dashes are painted as bits of solid line.** That's how `-----  -----  -----` is read, so
  the paint comes out wrong. Draw a broken line as `- - -`, and set its dashes with `--dash` and
  `--gap`.
- **A `#` in a row drops the rest of that row.** It starts a comment, so no line after it is
  painted. Put it in a note, as in `------ [#2 Rd] ------`.

### Forks and merges
- **A branch doesn't take the color of the line that it forks from.** It's white unless it's doubled
  or tagged. Put `Y` before the branch where it levels out, on a row of its own, or draw it doubled.
  Each side of a yellow median needs this.
- **A color follows the stripe that goes on.** So a yellow edge that tapers into a straight white
  solid line is white from there. Level the yellow line out on the row next to the white one, and
  stop the white one there.
- **A margin tag at a fork colors both sides, where pages only touch.** Leave the tag off the later
  page, since the color carries over from the earlier one. Or cut the pages at least three columns
  from the fork.

### Side roads
- **A lane that's dropped and comes back within the reach isn't flagged.** It looks like a side
  road. Draw its line on a row that it hasn't run along when it comes back, or give a `--reach`
  that's shorter than the gap.
- **A yellow line that comes back beyond the reach, or on another row, is a new pass.** It's white
  unless it's doubled or tagged, so tag it `Y` again.
- **A side road beside a shift of the whole road can give false flags.** The missing line isn't
  found on its new row, so its lane seems to end and start again. Draw the shift clear of the side
  road, where every line is there to shift.

### Lanes that start or end
- **Where a line stops or starts with no taper, the wrong lane may go on.** That happens if there's
  no arrow or yellow line to go by, and the lane's run may then go against the traffic. A yellow
  line only helps if it's the nearest one painted on just one side of the lane before that place,
  and on just the other side after it. So it doesn't if a white line runs on a little further, or if
  two yellow ones overlap. Draw each lane's arrow on both sides of the change.
- **Where a center line ends for good, one lane takes the whole road.** Its run paints both edges,
  with the road still open. Draw both `<` and `>` past the end of the center line. That lane then
  isn't driven, and the road is `closed` for the lines that no other lane borders.
- **Two lanes that meet head-on are one `< >` lane, with no flag.** So check any `< >` lane that you
  didn't mean to draw. If they meet across a side road, a `--reach` that's shorter than the gap
  keeps them apart and flags both.

### The edge of a page
- **A change of pattern within two columns of the edge may be painted in the wrong pattern.** One or
  two marks can't always show which they have. At a fork or a merge, that can send the wrong stripe
  on, with its color. Cut the page at least three columns from the change.
- **A broken line that stops one column short of the edge is painted up to it.** That column is
  taken for a gap between dashes, however long it is, and the line's lane isn't flagged there. Add a
  column, so that the line stops at least two short of the edge.

### Joins between pages
- **Stripes may be crossed if one line stops at a join just where another starts.** That happens
  when there's no `Y` on both pages to line them up. Tag the center line `Y` on both pages, and
  space their rows alike. Or draw each such line's tip on the page that doesn't have the line, or
  repeat a stretch that has the change. A lone `Y` on each page outranks the tips, so if those are
  different lines, tag one's tip `Y` too.
- **A line isn't followed across a side road at a join where the rows are spaced anew.** Its lanes
  are flagged, and it starts a new pass, which is white unless it's doubled or tagged. Space the
  next page's rows in the same way, as you should if a line starts or stops within a column of the
  join. Or cut the pages clear of the side road.
- **A lone mark at a join can take its pattern from the wrong line.** Such a mark, or a gap of one
  column, is read before the later page is slid to its `Y` line. Have each line reach the edge with
  at least three columns drawn, or put it on the same row of both pages.

### Repeated stretches
- **Pages that repeat only two columns aren't compared.** So they aren't flagged if they differ.
  Repeat at least three columns of each page, with no slash or change of pattern among them.
- **Arrows are never compared.** The later page's arrows in a repeated stretch are ignored. Draw
  each lane's arrow past that stretch too. If the pages then differ, the lane is listed as `< >`,
  and isn't driven.
- **A later page's tag is lost if its line has a side road in the repeated stretch.** Tag the line
  on the earlier page too.

## What's proved, and what's tested
The compiler checks a proof for every possible input, while a test only tries some inputs. Run
`stet prove` for the proofs, and `stet test --scripts` for the tests.

### What's only tested
The proofs are about the lines and lanes that the program finds in a sketch. Finding them is only
tested, and so is each of these parts of that job:
- The program reads the markers' numbers, the notes and the tags. It works out which characters make
  a line, and in which pattern, including a slash's and a mark's at a page's edge.
- It follows each stripe through joins, forks and merges to make a pass. That decides where its
  dashes start.
- It gives each pass a color. So it's proved that all of the paint is counted, but not that it's
  counted under the right color.
- It finds the lanes, with their tapers, their arrows and the lines that they border, and chooses
  which one goes on where a line stops or starts.

Reading the options, comparing repeated stretches and printing the sheet's text are only tested too.

### What's proved
These rules are proved for every input on which the program doesn't stop with an internal error:
- **Distances.** Each line of markers starts a page, and each bar in it is a marker. A column under
  a marker is at that marker's distance, and one between two is in proportion, rounded down to a
  hundredth. A page's lines are measured by its own markers, and so are its arrows as they're
  read.
- **Joins.** Joined pages cover the road from the first marker to the furthest, with no hole and no
  overlap. Pages that each start on the one before and go further are always joined. Where two
  pages only touch, and each has just one line there that it tags `Y`, those two are matched.
  Finding those two, and matching any other lines, are only tested.
- **Passes.** Each place has one pass over it for each line that's there, on the first page to draw
  it. Those passes have the patterns that the lines show.
- **Dashes and halves.** Over a stretch in one pattern, a solid line is charged for its length and a
  broken one for just its dashes. Each half of a double line is charged by its own pattern.
- **Totals.** Each color's total has all of every pass of that color, and no pass is left out. Its
  volume is enough, and a hundredth less wouldn't be.
- **Flags.** Each end of a lane is flagged on the sheet as vanishing if traffic may be driving
  toward it, unless it has a taper, has a turn arrow within reach, or is at the plan's edge. No
  other end is judged to vanish. At any scale, an end isn't at the plan's edge if a line goes more
  than the reach beyond it.
- **The route.** The runs paint each pass exactly once, in its color and pattern and with its dashes
  in the same places, and paint nothing else. Each run goes one way without a jump, and never
  against its lane's arrows. The choice and order of the runs, left and right, the timers, and that
  the runs' paint adds up to PAINT's totals, are only tested.
- **Refills.** Between fills, the truck never needs more of a color than its tank holds. Refills
  don't change a run's place in the order, or its lane, direction, start, stop or paint. That the
  truck only stops in a run once it's dry is only tested.
- **Topping up.** The rules for the route and refills hold with `--top-up` too. The truck then never
  refills for a run that it has the paint for, and only refills partway through one that needs more
  than a full tank. Where it refills for such a run, and that the option changes nothing else on
  the sheet, are only tested.
- **Exit codes.** Once a sketch has been read, and unless a write fails, the whole sheet is printed.
  The code is 1 if a lane vanishes or pages were found to disagree, and 0 if not. A sketch that's
  refused gives 2, and no sheet. Which sketches are refused, and the place that's named, are only
  tested.

A few things are checked as the program runs, and it stops with such an error if one is wrong. It
checks that the columns of each page follow on from one another, that every slash has been given a
pattern, and that a run has only one line at a time on each side. It also checks the indexes and
sums that the compiler couldn't prove safe.

### How it's tested
The tests in src/command/ compare whole sheets with examples. Others draw made-up roads, and compare
the passes, colors, paint, lanes and flags with a plain model:
- Some roads have side roads, tags and arrows, and any dash, gap, coverage and reach. Their lines
  start, stop and change between markers, on pages that are cut, repeated, scaled and spaced at
  random. Where a page is spaced anew inside a side road, only the lines over each place are
  compared, since the program doesn't follow a missing line there (see Limits).
- Other roads have tapers, on pages that are cut and repeated at random, but all at one scale. A
  single taper is also cut between pages of different scales.
- A line that shifts or changes pattern is cut at each column nearby, and compared with the same
  line on one page. Within two columns of the cut, a change is only checked to be painted (see
  Limits).
- Two pages with any tags come to their join through side roads, shifts and forks. Where they touch,
  the lines that are matched are checked, and where they repeat a stretch, the flag is.
- A center line jumps across a lane, a lane stops dead with a later line on a row inside it, or a
  tagged line forks or merges. Each is drawn from either end, either way up, and on pages of one
  scale that are cut and repeated at random.
- The route is compared with a model that drives a foot at a time and uses up paint by the
  hundredth, with and without `--top-up`. That's done on the roads with side roads or tapers, and on
  ones where many lanes tie.

A road of 20,000 pages takes about a second and 300 MB, with or without its route, and one of 80,000
lanes about two seconds and 450 MB. Each million refills add about a second and 300 MB.
