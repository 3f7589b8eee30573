// Finds the spaces between neighboring lines. A space lasts until it closes, loses one of its
// lines, or is split by a new one.
import ./arrows { Arrow }
import ./distance { Distance }
import ./passes { Tracing }
import ./step { Step }

// The rows of the lines on the two sides of a space.
pub data Span { top: Int, bottom: Int }

// Lines on neighboring rows have no lane between them.
pub fn Span.has_room(self) -> Bool { @bottom - @top >= 2 }

pub fn Span.overlap(self, other: Span) -> Int { min(@bottom, other.bottom) - max(@top, other.top) }

// A length of a space, with the position of the pass that's painted on each side of it there.
pub data Border { from: Distance, to: Distance, above: Int?, below: Int? }

// It covers the steps from `first` to `last`. `above` and `below` are the passes beside it, even
// across a gap, and `borders` says where each is painted.
pub data Space {
  first: Int,
  last: Int,
  opening: Span,
  closing: Span,
  ever_has_room: Bool,
  above: Set<Int> = Set(),
  below: Set<Int> = Set(),
  borders: List<Border> = [],
  arrows: List<(Distance, Arrow)> = [],
}

// Returns the spaces in the order that they open, and from the top where several open together.
pub fn find(steps: [Step], tracing: Tracing) -> List<Space> {
  var spaces = List<Space>(), open = Map<(Int, Int), Int>()
  for index, step in steps {
    var still_open = Map<(Int, Int), Int>(), side_above: Int? = none
    for lower in 0..step.pieces.size {
      if not step.pieces[lower].bounds_lanes() { continue }

      upper = replace(edit side_above, lower) else continue
      opening = Span { top: step.pieces[upper].row_in, bottom: step.pieces[lower].row_in }
      closing = Span { top: step.pieces[upper].row_out, bottom: step.pieces[lower].row_out }
      if not is_space(steps, index, opening, closing) { continue }

      id = open.get((opening.top, opening.bottom)) else spaces.size
      if id == spaces.size {
        spaces.push(Space {
          first: index,
          last: index,
          opening,
          closing,
          ever_has_room: opening.has_room(),
        })
      }

      edit space = spaces[id]
      space.last = index
      space.closing = closing
      if closing.has_room() { space.ever_has_room = true }
      if tracing.owners[index][upper] is some(pass) { space.above.add(pass) }
      if tracing.owners[index][lower] is some(pass) { space.below.add(pass) }
      space.add_border(Border {
        from: step.from,
        to: step.to,
        above: if step.pieces[upper].is_guide() { none } else { tracing.owners[index][upper] },
        below: if step.pieces[lower].is_guide() { none } else { tracing.owners[index][lower] },
      })

      space.arrows.append(arrows_within(step, opening, step.from))
      space.arrows.append(arrows_within(step, closing, step.to))
      if closing.top < closing.bottom { still_open[(closing.top, closing.bottom)] = id }
    }

    open = still_open
  }

  spaces.retain(space => space.ever_has_room)
  spaces
}

// An arrow can be on the row of an unpainted line, and then it goes to the space above.
fn arrows_within(step: Step, span: Span, at: Distance) -> List<(Distance, Arrow)> {
  start = step.arrows.partition_point(placed => placed.row <= span.top)
  end = step.arrows.partition_point(placed => placed.row <= span.bottom)
  step.arrows[start..end].filter(placed => placed.at == at).map(placed => (at, placed.arrow))
}

fn is_space(steps: [Step], index: Int, opening: Span, closing: Span) -> Bool {
  // A page that's drawn more tightly than the last one isn't a taper, but it may go on with one.
  if steps[index].is_join() {
    if opening.has_room() == closing.has_room() { return true }

    before = steps[index - 1]
    after = steps[index + 1]
    trends = [
      widening(before, before.arriving(opening.top), before.arriving(opening.bottom)),
      widening(after, after.leaving(closing.top), after.leaving(closing.bottom)),
    ]
    is_on_both_pages = trends[0] != 0 and trends[0] == trends[1]
    return is_on_both_pages or trends.has(if closing.has_room() { 1 } else { -1 })
  }

  // The thin end of a taper belongs to its lane.
  opening.has_room() or opening.bottom - opening.top != closing.bottom - closing.top
}

// Returns 1 if the space between two groups of a step's pieces widens, -1 if it narrows, or else 0.
fn widening(step: Step, above: [Int], below: [Int]) -> Int {
  (some(upper), some(lower)) = (above.last(), below.first()) else return 0
  (step.pieces[lower].drop() - step.pieces[upper].drop()).sign()
}

pub fn Space.append(edit self, next: Space) {
  @last = next.last
  @closing = next.closing
  @above.add_all(next.above)
  @below.add_all(next.below)
  for border in next.borders { @add_border(border) }
  @arrows = outermost(@arrows + next.arrows)
}

// Each border starts where the one before it ends, so it only lengthens one with the same passes.
fn Space.add_border(edit self, next: Border) {
  if next.from == next.to { return }

  if edit @borders.last() is some(last) and last.above == next.above and last.below == next.below {
    last.to = next.to
  } else {
    @borders.push(next)
  }
}

// Returns the first and the last arrow of each kind. Only these can be nearest to a lane's ends,
// and keeping the rest would make a long lane slow to search.
fn outermost(arrows: [(Distance, Arrow)]) -> List<(Distance, Arrow)> {
  var kept = List<(Distance, Arrow)>()
  for kind in Arrow.all {
    places = arrows.filter(((_, arrow)) => arrow == kind).map(((at, _)) => at)
    if (places.min(), places.max()) is (some(first), some(last)) {
      kept.extend([(first, kind), (last, kind)])
    }
  }

  kept
}

pub fn Space.has(self, wanted: Arrow) -> Bool { @arrows.any(((_, arrow)) => arrow == wanted) }

pub fn Space.turns_near(self, place: Distance, reach: Int) -> Bool {
  @arrows.any(((at, arrow)) => arrow == :turn and (at - place).abs() <= reach)
}
