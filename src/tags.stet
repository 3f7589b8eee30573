// Follows each Y or W along its line, going by one page alone.
import ./drawing { Tip }
import ./guides
import ./job { Length }
import ./pattern { Color }
import ./slashes
import ./step { Ink, Piece, Step, has_same_inks, predecessors }

// What a tag does at a fork that's so near its page's end that the page can't show which side keeps
// the line's pattern, and so which side is the tagged stripe.
type UndecidedFork =
  // A tag in force only helps to match and compare pages. If it took just one side, the next page
  // could be slid to meet the wrong one.
  | tags_both_sides
  // A written tag colors its whole pass. If it took the wrong side, that would get the wrong paint.
  | tags_neither_side

// Gives each piece of a page, and each tip at its end, its `tag_in_force`. A tag holds from where
// it's written for as far as its pass would go on, which may be across a side road.
pub fn carry(edit steps: [Step], edit tips: [Tip], reach: Length) {
  claim steps.size == (old steps).size
    and every i in 0..steps.size { has_same_inks(steps[i].pieces, (old steps)[i].pieces) }

  if steps.all(step => step.pieces.all(piece => piece.tag is none)) { return }

  // Most steps are like the one before, and it's much quicker to follow those as one.
  var merged = List<Step>(), merged_into = List<Int>()
  for step in steps {
    if edit merged.last() is some(before) and before.pieces == step.pieces {
      before.to = step.to
    } else {
      merged.push(step)
    }

    merged_into.push(merged.size - 1)
  }

  // A line may come back at its tip after a side road, so the tips are followed as one more step.
  last = steps[steps.size - 1]
  pieces = tips.map(tip => Piece {
    row_in: tip.row,
    row_out: tip.row,
    kind: :drawn(tip.ink),
    tag: tip.tag,
  })

  merged.push(Step { from: last.to, to: last.to, column: last.column + 1, pieces })

  slashes.give_patterns(edit merged)
  guides.add(edit merged, reach)
  tags = follow(merged, :tags_both_sides)
  for at, edit tip in tips { tip.tag_in_force = tags[tags.size - 1][at] }
  for index, edit step in steps {
    for at, edit piece in step.pieces { piece.tag_in_force = tags[merged_into[index]][at] }
  }
}

// Moves each written tag along its line as far as `steps[last]`, and returns that step's tags. No
// guides are added, so a tag stops at a side road (see README.md's limits).
pub fn moved_to(take steps: List<Step>, last: Int) -> List<Color?> {
  slashes.give_patterns(edit steps)
  follow(steps[..last + 1], :tags_neither_side)[last]
}

// A line's tag, and the ink that it was last drawn in.
data Carried { tag: Color?, ink: Ink? }

// Returns a tag for each piece of each step, apart from guides. The slashes need their patterns
// first, since those decide which way a line goes at a fork or a merge.
fn follow(steps: [Step], fork: UndecidedFork) -> List<List<Color?>> {
  var tags = List<List<Color?>>(), before = List<Carried>()
  for index, step in steps {
    var lines = List<Carried>(), drawn = List<Color?>()
    for at, continued in predecessors(steps, index) {
      piece = step.pieces[at]
      tag = piece.tag else inherited_tag(steps, index, piece, continued, before, fork)
      lines.push(Carried {
        tag,
        ink: piece.ink() else continued.map(source => before[source])?.ink,
      })

      if not piece.is_guide() { drawn.push(tag) }
    }

    tags.push(drawn)
    before = lines
  }

  tags
}

// Returns the tag that comes on to a piece of `steps[index]` from the lines `before` it.
fn inherited_tag(
  steps: [Step],
  index: Int,
  piece: Piece,
  continued: Int?,
  before: [Carried],
  fork: UndecidedFork,
) -> Color? {
  source = continued else {
    if fork == :tags_neither_side { return none }
    return before[try undecided_trunk(steps, index, piece)].tag
  }

  tag = try before[source].tag
  if fork == :tags_neither_side and is_undecided_fork(steps, index, piece.row_in) { return none }

  // A line that comes back in another pattern is a new pass.
  is_after_gap = steps[index - 1].pieces[source].is_guide() and not piece.is_guide()
  if is_after_gap and before[source].ink != piece.ink() { none } else { tag }
}

fn is_undecided_fork(steps: [Step], index: Int, row: Int) -> Bool {
  branches = steps[index].leaving(row)
  branches.size > 1
    and branches.any(at => undecided_trunk(steps, index, steps[index].pieces[at]) is not none)
}

// Returns the line that a branch forks from, if only the next page can show which side of the fork
// keeps its pattern.
fn undecided_trunk(steps: [Step], index: Int, branch: Piece) -> Int? {
  if branch.ink() != :unknown { return none }

  before = try steps.get(index - 1)
  inks = steps[index].leaving(branch.row_in).map(at => steps[index].pieces[at].ink())
  before.arriving(branch.row_in).first_where(at => not inks.has(before.pieces[at].ink()))
}
