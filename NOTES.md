# Notes

## Open questions
- **Should a lane look past the nearest line for a yellow one?** Its ticket goes by the nearest, so
  the program does. But if the lane line runs on a little past where the center line jumps to its
  row, or the two yellow lines overlap, that shows no crossing. Without arrows after the jump, a
  lane can then still be followed across it, as README.md's limits say.

## Rules that must always hold
1. A mark under a marker is at that marker's distance, and one between two markers is in
   proportion between them, however the markers are spaced.
2. No stretch of road is counted twice or left out, wherever the pages are cut.
3. A broken line is charged for its dashes, and never for its gaps.
4. Each half of a double line is charged by its own pattern.
5. The crew is never sent out with less paint than the lines need.
6. A lane that vanishes under its traffic without a taper is always flagged, however coarse the
   page's scale.
7. A sketch that can't be read is refused with the place of the mistake, and gives no quantities.
8. Where two pages only touch and each tags one line yellow there, it's the same stripe.
9. The runs together paint every part of every pass exactly once, so they use just the paint that
   PAINT lists.
10. A run in a lane never goes against that lane's traffic.
11. Between fills, the truck never needs more of a color than its tank holds.
12. `--top-up` changes only where the truck refills. The runs, their order, what they paint,
    "Driven", the rest of the sheet and the exit code stay the same.
13. With `--top-up`, the truck never refills for a run that it already has the paint for.
14. A lane isn't followed across the yellow line where another lane can go on instead.
15. A lane that stops dead is listed and flagged, even if a line starts further along a row inside
    it.
16. A fork or a merge in a repeated stretch changes no stripe's color.

## Other rules
- The notation is this program's own. Whatever it doesn't recognize is refused, with its line and
  column.
- A drawn dash is a symbol, since a column may stand for any distance. Real dashes follow the cycle
  that the options set.
- White and yellow are totaled apart, at a rate for a 4 in line, with nothing added for waste or for
  arrows.
- Distances are kept to a hundredth and are below a billion. Markers have to be at least a hundredth
  apart for each column between them. Places are written in the style of the first marker.
- A tab is refused before a marker and in a [note] too, since its width isn't known. A `#` comment
  may have one.
- A note, or several end to end, that touches a line's `-`, `_` or `=` on both sides in its own row
  is refused at its first `[`. An arrow's dashes aren't a line's. With a space on either side of
  it, a note is a gap in the line.
- An arrow, with any dashes of its own, is refused at its head if its row has a line's `-`, `_` or
  `=` just one space away on both sides. Another arrow's dashes aren't a line's.
- Length is measured along the road, so a taper adds nothing for its slant.
- A broken line starts with a whole dash after each start or change of pattern, and keeps its rhythm
  across page joins. A last dash is cut short.
- A broken line that stops one column short of its page's edge, or of a slash, reaches it.
- Any other line that stops one column short of a join reaches it, as a broken line, if the other
  page has a broken line there to meet it. A lone mark at a join takes its pattern from the other
  page. Both need the lines at the join to pair up, row for row or from the top. Tags aren't used
  for that.
- A change of pattern is accepted within two columns of a page's edge, though those columns may
  then be painted in the wrong pattern. At a fork or a merge, the wrong stripe may then go on.
- A lone mark is refused, except in a page's first or last column, where it's the tip of a line on
  the neighboring page. `-- -- --`, `//` and lines that cross are refused too.
- Slashes have the pattern of the line that leads into them, and a branch has the pattern of the
  line that it leads to. At a fork or a merge, the stripe that keeps its pattern goes on, or else
  the one that keeps its direction. It's the same at a page join.
- A branch doesn't take the color of the line that it forks from. It's white unless it's doubled or
  tagged.
- Lines on neighboring rows are separate passes with no lane between them. So a lane that closes by
  a stepped taper ends where its lines first come side by side.
- A pass goes on across a gap that's within reach, and keeps its color, if the pattern is the same
  on both sides and nothing shows another color. A tag of another color starts a new pass.
- If a yellow line comes back on its row within the reach in another pattern, and its new pass has
  no tag and is nowhere doubled, the sketch is refused at the first mark that comes back. Where the
  pages only touch, that may be the line's tip.
- A tag on a line's tip, in a page's last column, colors that line on the next page. A tag in a
  later page's repeated stretch only counts for a line that goes on past that stretch.
  If the page starts in a taper, the earlier page shows which line a tag in its margin is on.
- On its own page, a tag is in force from where it's written for as far as its pass goes on, even
  across a side road. A page doesn't tag a line by doubling it, or by a tag on an earlier page.
- Pages have to be in order, and a stretch that's missing between two is refused.
- At a join, lines are matched from the top if both pages have as many, even if one stops just where
  another starts. If not, the later page is slid to where the most lines meet, then the most
  patterns, and then by the least.
- At a join with no repeated stretch, if each page has just one line there that it tags `Y` itself,
  and that matching doesn't pair them, the later page is slid so that they meet. The other lines
  are then matched row for row. A line's tag is the one in force where it meets the join. A tip
  counts as a line, and lines that fork or merge just at the join count as one.
- If a tagged line forks so near its page's end that the page can't show which side keeps its
  pattern, both sides count as tagged at the join.
- A line that's missing at a join is as many rows from the line above it as before, or else from
  the line below. If no line crosses the join, the pages are lined up by their top tips, or else by
  the top line of a repeated stretch, or else by their markers. A line that isn't found there again
  starts a new pass.
- A repeated stretch's lines and arrows come from the earlier page, and a difference is flagged. The
  pages are compared by their lines' patterns and order, apart from within a column of a change, a
  slash or a page's edge. Each page is compared with the one that went furthest before it.
- Pages also disagree, at those same places, where both tag a line and the tags differ. A line that
  only one of them tags is no difference. Two pages get one flag, at their first difference of
  either kind, and the line still changes color where the earlier page ends.
- A lane whose lines are side by side on just one side of a join has no taper there, unless its
  slashes run up to the join.
- A lane is followed where its line is missing, for up to the reach. One that's dropped and comes
  back within that is taken for a side road, and isn't flagged.
- A turn lane needs no taper at the end where its traffic turns off.
- A lane line may stop short of its taper, by up to the reach. It isn't followed there along another
  lane's only row, or to the taper of a lane that has its own lane line and doesn't come as far as
  this one. If that leaves a gap in the side of the next lane, that lane ends there too.
- A line that's missing at a side road doesn't hide a lane that's drawn along its row, unless it has
  both of that lane's lines beside it where it stops or starts again.
- A lane with no `<` or `>`, or with both, may be driven either way, so an abrupt start is flagged
  as well as an abrupt end. An abrupt end where traffic only enters is listed as "entry".
- A lane's start or end is at the plan's edge only if it's within a column of where the whole
  drawing starts or ends, and also within the reach of there. Exactly the reach is within it.
- Where a line stops or starts with no taper, the lane that ends or starts is the one whose arrows
  would meet oncoming traffic, or else the one that would cross the yellow line, or else the one
  with a turn arrow nearby, or else the narrower, or else the lower.
- A lane would cross the yellow line if it has one on just one side before that place, and on just
  the other side after it. That goes by the nearest line along the road that's painted on each side,
  within the reach, and is the same for left-hand traffic.
- Shoulders and medians are listed as lanes. An arrow that's in no lane is ignored.
- An arrow in a lane's first or last column is in that lane. If just that column of the lane is on a
  page, the arrow has to be drawn on the page that has the rest.
- A lane borders only the nearest line on each side. Where that's missing, as at a side road, the
  lane borders nothing on that side. A turn arrow doesn't stop a lane from being driven.
- Of lanes that border as much line that no run has, a `>` lane is chosen first, and then the lower
  number. Of runs that start equally near the truck, the one that was chosen first is driven first.
- A run is one drive from the first place that it takes to the last, so both sides may be `off` in
  between. "Driven" counts from the plan's first marker, and has no trip for a refill.
- Dashes lie in the same places whichever way they're painted, and however a line is split between
  runs. A timer takes a dash that's cut short as whole. Where PASSES starts a line's dashes again
  in the same pattern, its run has a `change` row too.
- The truck starts full, and what's left carries over between runs. It fills both tanks just before
  the first hundredth that it hasn't the paint for, so ending exactly empty needs no refill. Both
  sides and both halves draw on the one tank of their color.
- With `--top-up`, it also fills both tanks before a run that it's short of either color for, unless
  both are full. Exactly enough isn't short, and a `closed` run is like any other.
- With `--top-up`, a run that needs more than a full tank still has a refill wherever the truck runs
  dry in it. The truck stops in the lane there, and the sheet's only sign of that is the `refill`
  row. If it's still full before such a run, as it is before the first, that row says `start`.
- A tank that paints less than 100 ft or m is refused before the sketch is read, and so is
  `--top-up` without `--tank`.
