// A road is held as a list of steps. Each is the stretch between two neighboring columns of a page.
import ./arrows { Arrow }
import ./distance { Distance }
import ./matching
import ./pattern { Color, Pattern }

// A slash or a link doesn't show its pattern, so it's unknown until the pages have been joined.
pub type Ink = paint(Pattern) | unknown

pub type Kind =
  // A page draws it from one column to the next.
  | drawn(Ink)
  // It leads a line from its row on one page to its row on the next, and has no length. It
  // continues the drawn piece whose drop is `drop_before`.
  | link(Ink, drop_before: i8)
  // It isn't painted, but carries a pass across a gap, and bounds a lane unless it's inside one.
  | guide(is_inside_lane: Bool)

// The part of one line that lies in a step. A row is a line number in the sketch. A drawn piece may
// have a `tag` written at it, and its `tag_in_force` is the last that its page gave its line.
pub data Piece {
  row_in: Int,
  row_out: Int,
  kind: Kind,
  tag: Color? = none,
  tag_in_force: Color? = none,
}

pub fn Piece.is_guide(self) -> Bool { @kind is :guide(_) }
pub fn Piece.bounds_lanes(self) -> Bool { @kind != :guide(true) }

pub fn Piece.ink(self) -> Ink? {
  match @kind {
    :drawn(ink) | :link(ink, _) => ink
    :guide(_) => none
  }
}

pub fn Piece.set_ink(edit self, ink: Ink) {
  @kind = match @kind {
    :drawn(_) => :drawn(ink)
    :link(_, drop_before) => :link(ink, drop_before)
    :guide(_) => panic("a guide is never painted")
  }
}

// Returns none for a guide, and for a piece whose ink is still unknown.
pub fn Piece.pattern(self) -> Pattern? {
  if @ink() is some(:paint(pattern)) { pattern } else { none }
}

// How many rows lower the piece ends than it starts.
pub fn Piece.drop(self) -> Int { @row_out - @row_in }

// Returns true if a line that goes from one of the pieces to the other keeps its direction.
pub fn Piece.is_in_line_with(self, other: Piece) -> Bool { @heading() == other.heading() }

// A link's own drop only says how its pages are laid out, so it goes the way that its line went.
fn Piece.heading(self) -> Int {
  if @kind is :link(_, drop_before) { drop_before } else { @drop() }
}

pub data PlacedArrow { row: Int, at: Distance, arrow: Arrow }

// `column` is where the step starts in its page's lines. The pieces are in order from the top,
// and don't cross.
//
// A step of no length joins two pages. Its `page_offset` is the number of lines from a row of
// one page to the same row of the other, as far as the pages show it.
pub data Step {
  from: Distance,
  to: Distance,
  column: Int,
  page_offset: Int = 0,
  pieces: List<Piece> = [],
  arrows: List<PlacedArrow> = [],  // They're at `from` or `to`, and in order from the top.
}

// Returns true if each step starts where the one before it ends, and none goes backward.
pub fn is_unbroken(steps: [Step]) -> Bool {
  every i in 0..steps.size {
    steps[i].from <= steps[i].to and (i == 0 or steps[i - 1].to == steps[i].from)
  }
}

// The number of lines that are drawn over the hundredth that starts `at` a distance. If a `pattern`
// is given, it only counts those that are known to have it.
pub spec fn drawn_over(steps: [Step], at: Int, pattern: Pattern?) -> Int {
  steps.sum(step => if step.from <= at < step.to { count_lines(step.pieces, pattern) } else { 0 })
}

pub spec fn count_lines(pieces: [Piece], pattern: Pattern?) -> Int {
  pieces.count(piece => is_line(piece.ink(), pattern))
}

pub spec fn is_line(ink: Ink?, pattern: Pattern?) -> Bool {
  if pattern is some(wanted) { ink == :paint(wanted) } else { ink is not none }
}

pub spec fn has_no_guides(steps: [Step]) -> Bool {
  every step in steps {
    every piece in step.pieces { not piece.is_guide() }
  }
}

pub spec fn has_same_inks(a: [Piece], b: [Piece]) -> Bool {
  a.size == b.size and every i in 0..a.size { a[i].ink() == b[i].ink() }
}

pub fn Step.is_join(self) -> Bool { @from == @to }

// Returns the number of pieces that start above `row`.
pub fn Step.count_above(self, row: Int) -> Int {
  @pieces.partition_point(piece => piece.row_in < row)
}

// Returns the positions of the pieces that start on `row`.
pub fn Step.leaving(self, row: Int) -> List<Int> {
  start = @count_above(row)
  end = @pieces.partition_point(piece => piece.row_in <= row)
  List.filled_by(end - start, index => start + index)
}

// Returns the positions of the pieces that end on `row`.
pub fn Step.arriving(self, row: Int) -> List<Int> {
  start = @pieces.partition_point(piece => piece.row_out < row)
  end = @pieces.partition_point(piece => piece.row_out <= row)
  List.filled_by(end - start, index => start + index)
}

// Returns the positions of the pieces in the step before that this one may continue.
pub fn Piece.sources(self, before: Step) -> List<Int> {
  var found = before.arriving(@row_in)
  if @kind is :link(_, drop) { found.retain(at => before.pieces[at].drop() == drop) }
  found
}

// For each piece of `steps[index]`, returns the position of the piece that it continues in the step
// before. Where lines fork or merge, a stripe keeps its pattern if it can, and then its direction.
pub fn predecessors(steps: [Step], index: Int) -> List<Int?> {
  claim result.size == steps[index].pieces.size

  step = steps[index]
  before = steps.get(index - 1) else return List.filled<Int?>(step.pieces.size, none)

  var pairs = List<(Int, Int)>()
  for later, piece in step.pieces {
    for earlier in piece.sources(before) { pairs.push((earlier, later)) }
  }

  // Most steps have no fork or merge, and so no choice to make.
  if not is_one_to_one(pairs) {
    pairs.sort_by(((earlier, later)) => difference(before.pieces[earlier], step.pieces[later]))
  }

  matching.greedy(pairs, step.pieces.size)
}

fn is_one_to_one(pairs: [(Int, Int)]) -> Bool {
  every i in 1..pairs.size { pairs[i - 1].0 < pairs[i].0 and pairs[i - 1].1 < pairs[i].1 }
}

fn difference(a: Piece, b: Piece) -> (Bool, Bool, Bool) {
  (a.is_guide() or b.is_guide(), a.ink() != b.ink(), not a.is_in_line_with(b))
}
