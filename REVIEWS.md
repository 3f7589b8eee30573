# Reviews

## 2027-01-09, at cd51fa2
I found four bugs. In each, a line near a page join gets the wrong color, so the crew loads too
little of one paint. None is flagged: each sketch exits with 0 and `FLAGS none`. I found nothing
wrong with `--top-up`.

What I tried, on the built program:
- Sketches by hand: turn bays, lane drops, ramps, side roads, passing zones, and each of README.md's
  limits. A byte order mark, CR LF, a file cut short or given twice, the sheet piped back in, a full
  disk, and the edges of each option.
- About 230,000 random sketches, with routes. Over a third were refused, and none panicked.
- About 270,000 cuts of random roads into two pages, each against the same road on one page. Of the
  differences that I read, those that aren't below come from marks within two columns of the cut.
- `--top-up` on about 70,000 random roads, adding up the paint from the printed rows and timers. The
  runs came to PAINT's totals, no tank ran out, the top-ups were just where NOTES.md puts them, and
  the rest of the sheet was unchanged.
- The roads in test/large.sh, which take 3 s together, and 5,000 pages with the largest `--reach`.

### Bug 1. A lane that opens in a repeated stretch turns its white lane line yellow
```text
  |0        |100                |300
                      /----------
                     /   -->
Y ------------------/- - - - - -
     -->
  -------------------------------

  |100                |300                |500
            /------------------------------
           /   -->
Y --------/- - - - - - - - - - - - - - - -
     -->
  -----------------------------------------
```

**Right:** the broken line is white, and PAINT has white 580 ft and yellow 500 ft. It's an untagged
branch, which "doesn't take the color of the line that it forks from" (README.md). It is white when
the road is drawn on one page, and when page 2 is read alone.

**Seen:** `3 yellow (line 4)`, broken from 180 to 500, between two lanes that go the same way. PAINT
has white 500 ft and yellow 580 ft.

### Bug 2. A lane that closes in a repeated stretch turns the yellow edge line white
```text
  |0        |100                |300
Y -------------------\
     -->              \
W - - - - - - - - - - -\---------
     -->
W -------------------------------

  |100                |300                |500
Y ---------\
     -->    \
W - - - - - -\-----------------------------
     -->
W -----------------------------------------
```

**Right:** the edge line is one yellow pass from 0 to 500, and PAINT has white 560 ft and yellow
500 ft. Both pages tag it `Y`, and at a merge "the stripe that keeps its pattern goes on"
(NOTES.md). It stays yellow when the road is drawn on one page, and when page 2 is read alone.

**Seen:** the yellow pass stops at 300, and `4 white (line 11)` goes on from there to 500. PAINT has
white 760 ft and yellow 300 ft.

### Bug 3. Where two solid lines merge at a join, the wrong one goes on
A ramp's yellow edge line ends in the road's white one, just where the page ends.

```text
  |0        |100      |200
  ---------------------
     <--
Y ------------------\
                     \
  --------------------\
     <--
  ---------------------

  |200      |300      |400
  ---------------------
     <--


  ---------------------
     <--
  ---------------------
```

**Right:** the straight white line goes on to 400, the yellow one stops at 200, and PAINT has white
1,200 ft and yellow 200 ft. That's the answer when the road is drawn on one page, or cut one column
later, and the spec has each stripe followed across joins. No line changes pattern, and none starts
at the join, so README.md's limits don't cover it.

**Seen:** `2 yellow (line 4)` runs from 0 to 400, and `3 white (line 6)` stops at 200. PAINT has
white 1,000 ft and yellow 400 ft. It's the same if the cut is one column earlier, or if page 2
repeats the last 50 ft.

### Bug 4. A later page's tag is lost at a side road in the repeated stretch
```text
  |0        |100                |300
  - - - - - - - - -     - - - - -

  |100                |300                |500
Y - - - -     - - - - - - - - - - - - - - -
```

**Right:** yellow 110 ft and no white. A tag is in force "for as far as its pass goes on, even
across a side road", and one in a repeated stretch counts for a line that goes on past it
(NOTES.md). The line is yellow when page 2 is read alone, and when the side road is filled in.

**Seen:** `1 white (line 2)` from 0 to 500. PAINT has white 110 ft and yellow 0 ft.

### For the owner to decide
These follow README.md or NOTES.md, but could hurt a crew. I saw each, and nothing on the sheet
warns of it unless I say so.
- **A center line that changes pattern at a side road turns white.** In
  `Y ===============     - - - - - -`, the broken part is a new, white pass. That's an ordinary
  road, and README.md's limits don't mention it. Should it keep its tag, or be flagged?
- **Some long dashes are painted as drawn.** `-- -- --` is refused, but `-----  -----  -----` and
  `---    ---    ---` are read as bits of solid line. A 500 ft line drawn in the first way was
  charged 290 ft, where a broken one takes 130.
- **A `#` in a row drops the rest of its line.** `----------  #2 Rd  ------------` gives 90 ft of
  the 300. It's only flagged if a lane then vanishes.
- **Pages that repeat only two columns aren't compared.** A double solid line on one and a broken
  line on the other, over the same 200 ft, got no flag.
- **Where a center line ends for good, one lane takes the whole road.** The other is flagged, but
  the `<` run then paints both edge lines of the two-way road at once, without closing it.
- **With `--top-up`, the truck still stops in a run that needs more than a tankful,** as NOTES.md's
  open question says. Mill Road with `--tank 4 --top-up` stops 20 ft from the end of run 2.
- **README.md's seven limits,** which you've already accepted, are as it describes them. The worst
  are a lane that's dropped for 400 ft with no flag, a broken line painted 1,000 ft past its last
  dash, and lines that are crossed at a join, which made a white lane line yellow.

## 2027-01-09, at 240e637
I found four more bugs, each on a single page. In three, a lane vanishes under its traffic and isn't
flagged, against rule 6 of NOTES.md. In the other, paint is lost. Each sketch exits with 0 and
`FLAGS none`. The code hasn't changed since the review above, so its four bugs are still open.

That review looked hardest at joins, colors and `--top-up`, so I looked at lanes and their flags.
What I tried, on the built program:
- About 35 sketches by hand: crossroads where the lanes differ on the two sides, center lines that
  move, side roads beside tapers and shifts, left-hand traffic, and arrows in odd places.
- 20,000 random two-way roads with bays, tapers and side roads, each against itself mirrored, upside
  down and cut into two pages. About a tenth were refused, and none panicked. Of those that read
  alike mirrored and upside down, no cut changed the exit code. Another 322 didn't read alike. In
  the few of those that I read, a side road had cut a taper or a bay short, and two showed bug 1.
- One page with 10,000 notes, tags, side roads or bays, 10,000 pages that overlap deeply, and 10,000
  that lie inside one long page. None took a second.

### Bug 1. A lane is left off the sheet if a later line starts on its row
The added lane stops dead at 260, and the edge line goes on from one row further in.

```text
  |0        |100      |200      |300      |400
  =========================================
     -->
  ------\   - - - - - - - - -
         \       -->          -------------
          \------------------
```

**Right:** LANES has a `>` lane from 60 to 260, flagged at 260, with exit code 1. It has a row
between its lines, an arrow, and no taper at its end. That's the answer if the last line is drawn
one row higher.

**Seen:** LANES has only the through lane, and nothing is flagged. With `--route`, the road is
`closed` to paint the missing lane's edge. The same happens across a side road, to a turn bay, and
to a `<` lane in the mirrored sketch.

### Bug 2. A lane that runs into oncoming traffic isn't flagged, and its run goes the wrong way
Three lanes become two. The middle one ends at 200, where the center line jumps across it.

```text
  |0        |100      |200      |300      |400
  -----------------------------------------
     <--
  =====================
     -->

  - - - - - - - - - -   ===================
     -->
  -----------------------------------------
```

**Right:** the `<` lane runs from 0 to 400, and the middle lane is flagged at 200, since "the lane
that ends is the one that would meet oncoming traffic" (NOTES.md). That's the answer without the
blank row.

**Seen:** the `<` lane stops at 200 as an `entry`, and the middle `>` lane runs to 400 on the far
side of the double yellow. With `--route`, run 1 goes `>` there, with `1 white solid` on its left
and `5 yellow double solid` on its right. So the truck is sent head-on into traffic, against rule
10.

The lanes needn't differ in width. Without the blank row, the flag is lost and a run goes the wrong
way if the road is drawn from its other end (turned half a circle, with its arrows), or upside down,
for left-hand traffic.

### Bug 3. A dropped lane isn't flagged if one comes back on another row, and then tapers
```text
  |0        |100      |200      |300      |400
  =========================================
     -->
  - - - - - - - - - - - - - - - - -/-------
     -->                          /
  -----------                    /
                       ---------/
```

**Right:** the outer lane is flagged at 100, with exit code 1. README.md's limit on a lane that
comes back within the reach says to "draw its line on another row", and this does. It is flagged
when the second lane runs on to the plan's edge, or with `--reach 200`.

**Seen:** one lane from 0 to 330, which ends in a `taper`.

### Bug 4. An arrow on a broken line takes away its paint
```text
  |0        |1000     |2000
  - - - - ->- - - - - -
```

**Right:** it's refused, as `--------->-----------` is, with "an arrow goes between lines". Or else
it's one line of 2,000 ft, which takes 500 ft of paint. The owner had a note over a line refused for
this same harm.

**Seen:** the dashes on both sides of the arrow are dropped, so nothing is painted from 600 to 1200,
and PAINT has white 350 ft. A `v` on a lane line does the same, with no flag if the hole is within
the reach, and makes the lane above a turn lane.

### For the owner to decide
These follow README.md or NOTES.md, or could be meant, but could hurt a crew. I saw each, and
nothing on the sheet warns of it unless I say so.
- **Two lanes that meet head-on are one lane.** Where the middle of three lanes is `>` before a
  crossroads and `<` after it, with no turn arrow, it's listed as `< >` from edge to edge. Neither
  stream has a lane to go on in. Should a lane whose arrows point at each other be flagged?
- **A yellow edge that tapers into a solid bay line is white from there on.** That's an ordinary
  left-turn bay on a divided road, and it left 280 ft of a 400 ft yellow edge white. Likewise, where
  `=-=-=` forks into `=====` and a straight `-----`, the white bay line is yellow. README.md's limit
  only speaks of the branch.
- **A side road isn't bridged where the whole road shifts a row beside it.** The lane is flagged on
  both sides though it doesn't end, and the rest of its edge line gets a `closed` run.
- **Pages aren't compared by their arrows.** If a repeated stretch has `-->` on page 1 and `<--` on
  page 2, the run goes `>` through all of page 2.
