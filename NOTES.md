# Notes

## Open questions
SPEC.md is a brief, so these were decided here. The owner may want them otherwise.
- **What do the plans look like?** No sample was given, so the notation is this program's own.
  Whatever it doesn't recognize is refused, with its line and column.
- **How long is a dash?** A drawn dash is taken as a symbol, since a column may stand for any
  distance. Real dashes follow a cycle that the user can set.
- **Which page is right when a repeated stretch differs?** The earlier one is counted, and the
  difference is flagged.
- **Does a turn lane need a taper?** Not at the end where its traffic turns off.

## Rules that must always hold
1. A mark under a marker is at that marker's distance, and one between two markers is in
   proportion between them, however the markers are spaced.
2. No stretch of road is counted twice or left out, wherever the pages are cut.
3. A broken line is charged for its dashes, and never for its gaps.
4. Each half of a double line is charged by its own pattern.
5. The crew is never sent out with less paint than the lines need.
6. A lane that vanishes under its traffic without a taper is always flagged.
7. A sketch that can't be read is refused with the place of the mistake, and gives no quantities.
