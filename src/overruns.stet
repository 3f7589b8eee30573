// Finds where a guide would run down the inside of a lane that has lines of its own. In each of
// these functions, `guide[at]` lies in `steps[at]`, and `before` is the step before those, which is
// the last one in which the guide's line is painted.
import ./job { Length }
import ./step { Piece, Step }

// Returns the first and the last piece of a guide across a gap that are on a lane's only row. A
// line that has both of those neighbors where it's painted is just one of three side by side.
pub fn lane_in_gap(guide: [Piece], before: Step, steps: [Step]) -> (Int, Int)? {
  hemmed = hemmed_pieces(guide, steps)
  span = (try hemmed.first(), try hemmed.last())

  after = steps[guide.size]
  is_one_of_three = before.arriving(guide[0].row_in).any(at => is_hemmed(before.pieces[at], before))
    or after.leaving(guide[guide.size - 1].row_out).any(at => is_hemmed(after.pieces[at], after))
  if is_one_of_three { none } else { span }
}

// Returns true if a guide to a taper takes a lane's only row, or if the taper is another lane's.
// It is if the tapering line isn't there where the guide's line stops, and it closes a lane against
// some other line.
pub fn is_in_another_lane(guide: [Piece], before: Step, steps: [Step], reach: Length) -> Bool {
  if not hemmed_pieces(guide, steps).is_empty() { return true }

  last = guide.size - 1
  (end, step) = (guide[last], steps[last])
  position = step.count_above(end.row_in)
  [(position - 1, 1), (position, -1)].any(((at, inward)) => {
    taper = step.pieces.get(at) else return false
    rows_apart = (end.row_out - taper.row_out) * inward
    rows_apart <= 1
      and (taper.drop() - end.drop()) * inward > 0
      and not is_there_throughout(before, steps[..last], taper.row_in)
      and closes_lane(steps[last..], taper.row_out, inward, rows_apart == 0, reach)
  })
}

fn hemmed_pieces(guide: [Piece], steps: [Step]) -> List<Int> {
  List.filled_by(guide.size, at => at).filter(at => is_hemmed(guide[at], steps[at]))
}

// Returns true if there are lines along the rows just above and below a piece.
fn is_hemmed(piece: Piece, step: Step) -> Bool {
  [-1, 1].all(side => {
    step.leaving(piece.row_in + side).any(at => step.pieces[at].drop() == piece.drop())
  })
}

// Returns true if a line runs through `before` and all of the steps, and ends on `row`.
fn is_there_throughout(before: Step, steps: [Step], row: Int) -> Bool {
  var rows: List<Int> = [row]
  for step in reverse steps {
    rows = rows.flat_map(end => step.arriving(end).map(at => step.pieces[at].row_in))
    rows.dedup()
  }

  rows.any(start => not before.arriving(start).is_empty())
}

// Returns true if the line that's on `start_row` after the first step tapers `inward`, within the
// reach, until it's beside another line. If it levels out on the guide's row first, the guide's
// line is just the same edge again.
fn closes_lane(
  steps: [Step],
  start_row: Int,
  inward: Int,
  is_on_guide: Bool,
  reach: Length,
) -> Bool {
  var row = start_row, is_on_guide_row = is_on_guide
  for index, step in steps {
    if not step.arriving(row + inward).is_empty() { return true }

    next = steps.get(index + 1) else break
    if next.to - steps[0].to > reach { break }

    piece = next.pieces[next.leaving(row).max_by(at => next.pieces[at].drop() * inward) else break]
    row = piece.row_out
    if next.is_join() { continue }
    if is_on_guide_row and piece.drop() != inward { break }
    is_on_guide_row = false
  }

  false
}
