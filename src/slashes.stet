// Gives each slash, and each link between two pages, the pattern of the line that it's part of.
import ./distance { Distance }
import ./mistake { Mistake }
import ./pattern { Pattern }
import ./step { Ink, Step, count_lines, drawn_over, has_no_guides }

// True if the steps differ only in the patterns that slashes have been given.
pub spec fn is_filled_in(steps: [Step], drawn: [Step]) -> Bool {
  steps.size == drawn.size and every i in 0..steps.size { is_step_filled_in(steps[i], drawn[i]) }
}

spec fn is_step_filled_in(step: Step, drawn: Step) -> Bool {
  step.from == drawn.from
    and step.to == drawn.to
    and step.pieces.size == drawn.pieces.size
    and every at in 0..step.pieces.size {
      drawn.pieces[at].ink() == :unknown or step.pieces[at].ink() == drawn.pieces[at].ink()
    }
}

proof fn keeps_every_line(steps: [Step], drawn: [Step]) {
  require is_filled_in(steps, drawn) and has_no_guides(steps) and has_no_guides(drawn)
  claim every at: Distance { drawn_over(steps, at, none) == drawn_over(drawn, at, none) }
}

proof fn keeps_pattern(steps: [Step], drawn: [Step], at: Int, pattern: Pattern) {
  require is_filled_in(steps, drawn)
  claim drawn_over(steps, at, pattern) >= drawn_over(drawn, at, pattern)

  prove every i in 0..steps.size {
    count_lines(steps[i].pieces, pattern) >= count_lines(drawn[i].pieces, pattern)
  }
}

pub fn give_patterns(edit steps: [Step]) {
  claim is_filled_in(steps, old steps)

  // No line is added or lost, and none that shows its pattern is given another.
  claim if has_no_guides(old steps) {
    every at: Distance {
      drawn_over(steps, at, none) == drawn_over(old steps, at, none)
    }
  } by {
    keeps_every_line(steps, old steps)
  }

  claim every at: Distance, pattern: Pattern {
    drawn_over(steps, at, pattern) >= drawn_over(old steps, at, pattern)
  } by {
    keeps_pattern(steps, old steps, at, pattern)
  }

  // Slashes carry on the line that leads into them, unless that line also goes straight on.
  for index in 1..steps.size {
    for at in 0..steps[index].pieces.size {
      if steps[index].pieces[at].ink() != :unknown { continue }
      ink = inherited_ink(steps, index, at) else continue
      steps[index].pieces[at].set_ink(ink)
    }
  }

  // The rest are branches, which belong to the line that they lead to.
  for index in reverse 1..steps.size { inherit_from_after(edit steps[index - 1], steps[index]) }
}

// Fails at the first slash that has been given no pattern.
pub fn refuse_loose(steps: [Step]) {
  for step in steps {
    loose = step.pieces.first_where(piece => piece.ink() == :unknown) else continue
    fail Mistake(loose.row_in, step.column, :loose_slashes)
  }
}

fn inherited_ink(steps: [Step], index: Int, at: Int) -> Ink? {
  step = steps[index]
  piece = step.pieces[at]
  siblings = step.leaving(piece.row_in)
  if siblings.any(other => other != at and step.pieces[other].drop() == 0) { return none }

  // Where two lines merge, prefer the one whose pattern is drawn next.
  before = steps[index - 1]
  sources = piece.sources(before).map(other => before.pieces[other])
  next_inks = steps.get(index + 1)
      .map(after => after.leaving(piece.row_out).map(other => after.pieces[other].ink()))
    else []
  sources
    .min_by(source => (not next_inks.has(source.ink()), not source.is_in_line_with(piece)))
    ?.ink()
}

fn inherit_from_after(edit step: Step, after: Step) {
  claim is_step_filled_in(step, old step)
  claim if has_no_guides([old step, after]) { has_no_guides([step]) }

  for edit piece in step.pieces {
    if piece.ink() != :unknown { continue }

    source = after.leaving(piece.row_out)
        .min_by(other => not after.pieces[other].is_in_line_with(piece))
      else continue
    if after.pieces[source].ink() is some(ink) { piece.set_ink(ink) }
  }
}
