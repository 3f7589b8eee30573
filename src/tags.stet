// Works out which Y or W is in force along each line, going by one page alone.
import ./drawing { Tip }
import ./guides
import ./job { Length }
import ./pattern { Color }
import ./slashes
import ./step { Ink, Piece, Step, has_same_inks, predecessors }

// Gives each piece of a page, and each tip at its end, its `tag_in_force`.
pub fn carry(edit steps: [Step], edit tips: [Tip], reach: Length) {
  claim steps.size == (old steps).size
    and every i in 0..steps.size { has_same_inks(steps[i].pieces, (old steps)[i].pieces) }

  if steps.all(step => step.pieces.all(piece => piece.tag is none)) { return }

  // Most steps are like the one before, and it's much quicker to follow each such run as one.
  var runs = List<Step>(), run_of_step = List<Int>()
  for step in steps {
    if edit runs.last() is some(run) and run.pieces == step.pieces {
      run.to = step.to
    } else {
      runs.push(step)
    }

    run_of_step.push(runs.size - 1)
  }

  // A line may come back at its tip after a side road, so the tips are followed as one more step.
  last = steps[steps.size - 1]
  pieces = tips.map(tip => Piece {
    row_in: tip.row,
    row_out: tip.row,
    kind: :drawn(tip.ink),
    tag: tip.tag,
  })

  runs.push(Step { from: last.to, to: last.to, column: last.column + 1, pieces })

  tags = follow(runs, reach)
  for at, edit tip in tips { tip.tag_in_force = tags[tags.size - 1][at] }
  for index, edit step in steps {
    for at, edit piece in step.pieces { piece.tag_in_force = tags[run_of_step[index]][at] }
  }
}

// Moves each written tag along its line as far as `steps[last]`, and returns that step's tags. The
// slashes need their patterns first, since those decide which way a line goes at a fork or a merge.
pub fn moved_to(take steps: List<Step>, last: Int) -> List<Color?> {
  slashes.give_patterns(edit steps)
  for index in 1..=last {
    for at, continued in predecessors(steps, index) {
      source = continued else continue

      // If the page can't show which side of a fork goes on, the tag mustn't color the wrong one.
      piece = steps[index].pieces[at]
      branches = steps[index].leaving(piece.row_in).map(other => steps[index].pieces[other])
      if branches.size > 1
          and branches.any(branch => undecided_trunk(steps, index, branch) is not none) {
        continue
      }

      steps[index].pieces[at].tag = piece.tag else steps[index - 1].pieces[source].tag
    }
  }

  steps[last].pieces.map(piece => piece.tag)
}

// A line's tag, and the ink that it was last drawn in.
data Line { tag: Color?, ink: Ink? }

// Returns a tag for each piece of each step. One holds from where it's written for as far as its
// pass would go on, which may be through a fork or across a side road.
fn follow(take steps: List<Step>, reach: Length) -> List<List<Color?>> {
  slashes.give_patterns(edit steps)
  guides.add(edit steps, reach)

  var tags = List<List<Color?>>(), before = List<Line>()
  for index, step in steps {
    var lines = List<Line>(), drawn = List<Color?>()
    for at, continued in predecessors(steps, index) {
      piece = step.pieces[at]
      var line = Line { tag: piece.tag, ink: piece.ink() }
      if continued is some(source) {
        is_after_gap = steps[index - 1].pieces[source].is_guide()
        if piece.is_guide() {
          line = before[source]
        } else if not is_after_gap or before[source].ink == piece.ink() {
          line.tag = piece.tag else before[source].tag
        }
      } else if undecided_trunk(steps, index, piece) is some(source) {
        // Either side may be the one that goes on, so both count as tagged.
        line.tag = piece.tag else before[source].tag
      }

      lines.push(line)
      if not piece.is_guide() { drawn.push(line.tag) }
    }

    tags.push(drawn)
    before = lines
  }

  tags
}

// Returns the line that a branch forks from, if only the next page can show which side of the fork
// keeps its pattern.
fn undecided_trunk(steps: [Step], index: Int, branch: Piece) -> Int? {
  if branch.ink() != :unknown { return none }

  before = try steps.get(index - 1)
  inks = steps[index].leaving(branch.row_in).map(at => steps[index].pieces[at].ink())
  before.arriving(branch.row_in).first_where(at => not inks.has(before.pieces[at].ink()))
}
