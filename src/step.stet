// A road is held as a list of steps. Each is the stretch between two neighboring columns of a page.
import ./arrows { Arrow }
import ./distance { Distance }
import ./matching
import ./pattern { Color, Pattern }

// A slash doesn't show its pattern, so it's unknown until the pages have been joined. A bare piece
// is part of a guide, which bounds a lane but isn't painted.
pub type Ink = paint(Pattern) | unknown | bare

// The part of one line that lies in a step. A row is a line number in the sketch. `tag` is written
// at this piece, and `tag_in_force` is the one that its own page has given its line so far. A guide
// that `is_inside_lane` still carries its pass across a gap, but doesn't bound a lane there.
// A link between two pages has the drop of the piece that it continues, as its `drop_before`.
pub data Piece {
  row_in: Int,
  row_out: Int,
  ink: Ink,
  tag: Color? = none,
  tag_in_force: Color? = none,
  is_inside_lane: Bool = false,
  drop_before: i8? = none,
}

pub fn Piece.drop(self) -> Int { @row_out - @row_in }

// The way that a piece's line is going. A link's own drop only says how its pages are laid out.
pub fn Piece.heading(self) -> Int {
  if @drop_before is some(drop) { drop } else { @drop() }
}

pub data PlacedArrow { row: Int, at: Distance, arrow: Arrow }

// `column` is where the step starts in its page's lines. The pieces are in order from the top,
// and don't cross.
//
// A step of no length joins two pages. Its `page_offset` is the number of lines from a row of
// one page to the same row of the other, as far as the pages show it.
pub data Step {
  from: Distance,
  to: Distance,
  column: Int,
  page_offset: Int = 0,
  pieces: List<Piece> = [],
  arrows: List<PlacedArrow> = [],  // They're at `from` or `to`, and in order from the top.
}

// Returns true if each step starts where the one before it ends, and none goes backward.
pub fn is_unbroken(steps: [Step]) -> Bool {
  every i in 0..steps.size {
    steps[i].from <= steps[i].to and (i == 0 or steps[i - 1].to == steps[i].from)
  }
}

// The number of lines that are drawn over the hundredth that starts `at` a distance. If a `pattern`
// is given, it only counts those that are known to have it.
pub spec fn drawn_over(steps: [Step], at: Int, pattern: Pattern?) -> Int {
  steps.sum(step => if step.from <= at < step.to { count_lines(step.pieces, pattern) } else { 0 })
}

pub spec fn count_lines(pieces: [Piece], pattern: Pattern?) -> Int {
  pieces.count(piece => is_line(piece.ink, pattern))
}

pub spec fn is_line(ink: Ink, pattern: Pattern?) -> Bool {
  if pattern is some(wanted) { ink == :paint(wanted) } else { ink != :bare }
}

pub spec fn has_no_guides(steps: [Step]) -> Bool {
  every step in steps {
    every piece in step.pieces { piece.ink != :bare }
  }
}

pub spec fn has_same_inks(a: [Piece], b: [Piece]) -> Bool {
  a.size == b.size and every i in 0..a.size { a[i].ink == b[i].ink }
}

pub fn Step.is_join(self) -> Bool { @from == @to }

// Returns the number of pieces that start above `row`.
pub fn Step.count_above(self, row: Int) -> Int {
  @pieces.partition_point(piece => piece.row_in < row)
}

// Returns the positions of the pieces that start on `row`.
pub fn Step.leaving(self, row: Int) -> List<Int> {
  start = @count_above(row)
  end = @pieces.partition_point(piece => piece.row_in <= row)
  List.filled_by(end - start, index => start + index)
}

// Returns the positions of the pieces that end on `row`.
pub fn Step.arriving(self, row: Int) -> List<Int> {
  start = @pieces.partition_point(piece => piece.row_out < row)
  end = @pieces.partition_point(piece => piece.row_out <= row)
  List.filled_by(end - start, index => start + index)
}

// Returns the positions of the pieces in the step before that this one may continue.
pub fn Piece.sources(self, before: Step) -> List<Int> {
  var found = before.arriving(@row_in)
  if @drop_before is some(drop) { found.retain(at => before.pieces[at].drop() == drop) }
  found
}

// For each piece of `steps[index]`, returns the position of the piece that it continues in the step
// before. Where lines fork or merge, a stripe keeps its pattern if it can, and then its direction.
pub fn predecessors(steps: [Step], index: Int) -> List<Int?> {
  claim result.size == steps[index].pieces.size

  step = steps[index]
  before = steps.get(index - 1) else return List.filled<Int?>(step.pieces.size, none)

  var pairs = List<(Int, Int)>()
  for later, piece in step.pieces {
    for earlier in piece.sources(before) { pairs.push((earlier, later)) }
  }

  pairs.sort_by(((earlier, later)) => difference(before.pieces[earlier], step.pieces[later]))
  matching.greedy(pairs, step.pieces.size)
}

fn difference(a: Piece, b: Piece) -> (Bool, Bool, Bool) {
  (a.ink == :bare or b.ink == :bare, a.ink != b.ink, a.heading() != b.heading())
}
