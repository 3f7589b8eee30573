// Adds the unpainted lines that a driver imagines: across a side road, and between the end of a
// lane line and its taper. With them in place, a lane is simply the space between two lines.
import ./distance { Distance, max_distance }
import ./job { Length }
import ./overruns
import ./pattern { Pattern }
import ./step { Piece, Step, count_lines, drawn_over }

// What a line's loose end may be extended to.
type Goal = same_line | taper

spec fn has_same_lines(a: Step, b: Step) -> Bool {
  every pattern: Pattern? {
    count_lines(a.pieces, pattern) == count_lines(b.pieces, pattern)
  }
}

// True if the steps have the same distances, and differ in no line that's painted.
pub spec fn is_same_road(a: [Step], b: [Step]) -> Bool {
  a.size == b.size and every i in 0..a.size {
    a[i].from == b[i].from and a[i].to == b[i].to and has_same_lines(a[i], b[i])
  }
}

pub fn add(edit steps: List<Step>, reach: Length) {
  claim is_same_road(steps, old steps)
  claim every at: Distance, pattern: Pattern? {
    drawn_over(steps, at, pattern) == drawn_over(old steps, at, pattern)
  }

  // Gaps come first, since a line that's across a gap still counts as the side of a tapering lane.
  extend_loose_ends(edit steps, :same_line, reach)
  extend_loose_ends(edit steps, :taper, reach)

  // Seen from the other end of the road, a taper that opens a lane is one that closes it.
  mirror(edit steps)
  extend_loose_ends(edit steps, :taper, reach)
  mirror(edit steps)
}

fn mirror(edit steps: List<Step>) {
  claim steps.size == (old steps).size and every i in 0..steps.size {
    opposite = (old steps)[steps.size - 1 - i]
    steps[i].from == max_distance - opposite.to
      and steps[i].to == max_distance - opposite.from
      and has_same_lines(steps[i], opposite)
  }

  steps.reverse()
  for edit step in steps {
    from = step.from
    step.from = max_distance - step.to
    step.to = max_distance - from
    step.page_offset = -step.page_offset
    for edit piece in step.pieces { swap(edit piece.row_in, edit piece.row_out) }
  }
}

fn extend_loose_ends(edit steps: [Step], goal: Goal, reach: Length) {
  claim is_same_road(steps, old steps)

  for done in 1..steps.size {
    // The line that stops nearest to a taper has the first claim on it.
    start = if goal == :taper { steps.size - done } else { done }
    rows = steps[start - 1].pieces.filter(piece => not piece.is_guide()).map(piece => piece.row_out)
    for row in rows {
      if not steps[start].leaving(row).is_empty() { continue }

      for offset, piece in guide_from(steps[start - 1], steps[start..], row, goal, reach) {
        edit step = steps[start + offset]
        step.pieces.insert(step.count_above(piece.row_in), piece)
      }
    }
  }
}

// Returns the guide through `steps` for a line that stops on `row` at the end of the step `before`
// them. It never takes the place of a lane that has lines of its own.
fn guide_from(before: Step, steps: [Step], row: Int, goal: Goal, reach: Length) -> List<Piece> {
  claim every piece in result { piece.is_guide() }

  var guide = find_guide(steps, row, goal, reach)
  if guide.is_empty() { return guide }

  match goal {
    :taper => if overruns.is_in_another_lane(guide, before, steps, reach) { guide.clear() }

    // The line's pass has to go on across the gap, so its guide stays.
    :same_line => if overruns.lane_in_gap(guide, before, steps) is some((first, last)) {
      for edit piece in guide[first..last + 1] { piece.kind = :guide(is_inside_lane: true) }
    }
  }

  guide
}

// Returns a piece for each step from the first to the goal, or nothing if the goal isn't in reach.
fn find_guide(steps: [Step], start_row: Int, goal: Goal, reach: Length) -> List<Piece> {
  claim every piece in result { piece.is_guide() }

  var guide = List<Piece>(), row = start_row, size_when_touched = 0
  for index, step in steps {
    if step.to - steps[0].from > reach { break }

    // The road's outer edge has no lane beyond it to close.
    can_taper = goal == :taper and 0 < step.count_above(row) < step.pieces.size
    row_out = straight_on(step, row) else break
    guide.push(Piece { row_in: row, row_out, kind: :guide(is_inside_lane: false) })
    row = row_out

    if not step.arriving(row).is_empty() {
      if can_taper { return guide }
      break
    }

    if steps.get(index + 1) is some(next) and not next.leaving(row).is_empty() { return guide }
    if can_taper and size_when_touched == 0 and comes_alongside(step, row) {
      size_when_touched = guide.size
    }
  }

  // A taper that stops on the next row has still closed the lane.
  guide.truncate(size_when_touched)
  guide
}

fn comes_alongside(step: Step, row: Int) -> Bool {
  not step.is_join()
    and [-1, 1].any(side => step.arriving(row + side).any(at => step.pieces[at].drop() == -side))
}

// Returns the row that an empty row leads to. It shifts if the lines on both sides of it do, and
// across a page join it keeps its distance from the line above, as far as there's room.
fn straight_on(step: Step, row: Int) -> Int? {
  position = step.count_above(row)
  above = step.pieces.get(position - 1)
  below = step.pieces.get(position)
  if not step.is_join() {
    return if above is some(piece) and below?.drop() == piece.drop() {
      row + piece.drop()
    } else {
      row
    }
  }

  var row_out = row + (above?.drop() else below?.drop() else step.page_offset)
  if below is some(piece) { row_out = min(row_out, piece.row_out - 1) }
  if above is some(piece) and row_out <= piece.row_out { none } else { row_out }
}
