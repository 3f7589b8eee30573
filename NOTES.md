# Notes

## Rules that must always hold
1. A mark under a marker is at that marker's distance, and one between two markers is in
   proportion between them, however the markers are spaced.
2. No stretch of road is counted twice or left out, wherever the pages are cut.
3. A broken line is charged for its dashes, and never for its gaps.
4. Each half of a double line is charged by its own pattern.
5. The crew is never sent out with less paint than the lines need.
6. A lane that vanishes under its traffic without a taper is always flagged, however coarse the
   page's scale.
7. A sketch that can't be read is refused with the place of the mistake, and gives no quantities.
8. Where two pages only touch and each tags one line yellow there, it's the same stripe.
9. The runs together paint every part of every pass exactly once, so they use just the paint that
   PAINT lists.
10. A run in a lane never goes against that lane's traffic.
11. Between fills, the truck never needs more of a color than its tank holds.
12. `--top-up` changes only where the truck refills. The runs, their order, what they paint,
    "Driven", the rest of the sheet and the exit code stay the same.
13. With `--top-up`, the truck never refills for a run that it already has the paint for.
14. A lane isn't followed across the yellow line where another lane can go on instead. It would
    cross if the nearest painted line is yellow on just one side of it before a place, and on just
    the other side after it. That's the nearest along the road, within the reach, whichever side the
    traffic keeps to.
15. A lane that stops dead is listed and flagged, even if a line starts further along a row inside
    it.
16. A fork or a merge in a repeated stretch changes no stripe's color.

## Other rules
These are the ones that neither SPEC.md nor README.md gives.

### Reading a drawing
- Distances are kept to a hundredth and are below a billion. Markers have to be at least a hundredth
  apart for each column between them. Places are written in the style of the first marker.
- Whatever isn't in the notation is refused, with its line and column. So are `-- -- --`, `//`,
  lines that cross, and a lone mark that isn't in a page's first or last column. So is a tab, even
  before a marker or in a [note], since its width isn't known. A `#` comment may have one.
- A note, or several end to end, that touches a line's `-`, `_` or `=` on both sides is refused at
  its first `[`. With a space on either side of it, it's a gap in the line. An arrow is refused at
  its head if such a mark is just one space away on both sides. In both rules, an arrow's dashes are
  part of that arrow, and not of a line.
- A broken line that stops one column short of its page's edge, or of a slash's loose end, reaches
  it. It doesn't reach across a gap to a slash that already has a line at that end.

### Passes and paint
- A drawn dash is a symbol, since a column may stand for any distance. Real dashes follow the cycle
  that the options set. They begin with a whole dash after each start or change of pattern, and keep
  their rhythm across page joins. A last dash is cut short.
- White and yellow are totaled apart, at a rate for a 4 in line, with nothing added for waste or for
  arrows. Length is measured along the road, so a taper adds nothing for its slant.
- Slashes have the pattern of the line that leads into them, and a branch has the pattern of the
  line that it leads to. At a fork or a merge, even one at a join, the stripe that keeps its pattern
  goes on, or else the one that keeps its direction.
- A pass goes on across a gap that's within reach, and keeps its color, if the pattern is the same
  on both sides and nothing shows another color. A tag of another color starts a new pass.
- A yellow line whose color is in doubt is refused at the first mark that comes back on its row.
  Where the pages only touch, that may be the line's tip.

### Joining pages
- A page that's out of order, or that leaves a stretch missing, is refused.
- A line that stops one column short of a join reaches it, as a broken line, if the other page has a
  broken line there to meet it. A lone mark at a join takes its pattern from the other page. Both
  need the lines at the join to pair up, row for row or from the top.
- Lines are matched from the top if both pages have as many at the join. If not, the later page is
  slid to where the most lines meet, then the most patterns, and then by the least. If that doesn't
  pair the two lines of rule 8, the later page is slid so that they meet, and the other lines are
  matched row for row.
- A line that's missing at a join is as many rows from the line above it as before, or else from
  the line below. If no line crosses the join, the pages are lined up by their top tips, or else by
  the top line of a repeated stretch, or else by their markers. A line that isn't found there again
  starts a new pass.
- A repeated stretch's lines and arrows come from the earlier page. Each page is compared with the
  one that went furthest before it, by their lines' patterns, order and tags, apart from within a
  column of a change, a slash or a page's edge. A line that only one of them tags is no difference.
  Two pages get one flag, at their first difference. A line that they tag differently changes color
  where the earlier page ends.

### Tags at a join
- When pages are matched or compared, a tag is in force on its own page from where it's written for
  as far as its pass goes on, even across a side road. A page doesn't tag a line by doubling it, or
  by a tag on an earlier page.
- For rule 8, a line's tag is the one in force where it meets the join. A tip counts as a line, and
  lines that fork or merge just at the join count as one. If a tagged line forks so near its page's
  end that the page can't show which side keeps its pattern, both sides count as tagged.
- A tag on a line's tip, in a page's last column, colors that line on the next page.
- A tag in a later page's repeated stretch only colors a line that goes on from it, with no gap,
  past that stretch. So it doesn't cross a side road there. If the page starts in a taper, the
  earlier page shows which line a tag in its margin is on.

### Lanes
- Shoulders and medians are listed as lanes. Lines on neighboring rows are separate passes, so a
  lane that closes by a stepped taper ends where its lines first come side by side. If they're side
  by side on just one side of a join, that's no taper, unless its slashes run up to the join.
- A lane line may stop short of its taper, by up to the reach. It isn't followed there along another
  lane's only row, or to the taper of a lane that has its own lane line and doesn't come as far as
  this one. If that leaves a gap in the side of the next lane, that lane ends there too.
- A line that's missing at a side road doesn't hide a lane that's drawn along its row, unless it has
  both of that lane's lines beside it where it stops or starts again.
- Where a line stops or starts with no taper, the lane that ends or starts is the one whose arrows
  would meet oncoming traffic, or else the one that would cross the yellow line (rule 14), or else
  the one with a turn arrow nearby, or else the narrower, or else the lower.
- A lane with no `<` or `>`, or with both, may be driven either way, so an abrupt start is flagged
  as well as an abrupt end. An abrupt end where traffic only enters is listed as "entry".
- A lane's start or end is at the plan's edge only if it's within a column of where the whole
  drawing starts or ends, and also within the reach of there. Exactly the reach is within it.
- An arrow that's in no lane is ignored, and one in a lane's first or last column is in that lane.
  If just that column of the lane is on a page, the arrow has to be drawn on the page that has the
  rest.

### The route
- A lane borders only the nearest line on each side. Where that's missing, as at a side road, the
  lane borders nothing on that side. A turn arrow doesn't stop a lane from being driven.
- A run is one drive from the first place that it takes to the last, so both sides may be `off` in
  between. Of runs that start equally near the truck, the one that was chosen first is driven first.
  "Driven" has no trip for a refill.
- Dashes lie in the same places however a line is split between runs. Where PASSES starts a line's
  dashes again in the same pattern, its run has a `change` row too.
- Both sides and both halves draw on the one tank of their color, and what's left carries over
  between runs. A `closed` run is refilled and topped up like any other.
- A `--tank` that's too small, or `--top-up` without one, is refused before the sketch is read.
