// Gives each slash, and each link between two pages, the pattern of the line that it's part of.
import ./mistake { Mistake }
import ./step { Ink, Step }

pub fn give_patterns(edit steps: [Step]) {
  // Slashes carry on the line that leads into them, unless that line also goes straight on.
  for index in 1..steps.size {
    for at in 0..steps[index].pieces.size {
      if steps[index].pieces[at].ink != :unknown { continue }
      steps[index].pieces[at].ink = inherited_ink(steps, index, at) else continue
    }
  }

  // The rest are branches, which belong to the line that they lead to.
  for index in reverse 1..steps.size { inherit_from_after(edit steps[index - 1], steps[index]) }

  for step in steps {
    loose = step.pieces.first_where(piece => piece.ink == :unknown) else continue
    fail Mistake(loose.row_in, step.column, :loose_slashes)
  }
}

fn inherited_ink(steps: [Step], index: Int, at: Int) -> Ink? {
  step = steps[index]
  piece = step.pieces[at]
  siblings = step.leaving(piece.row_in)
  if siblings.any(other => other != at and step.pieces[other].drop() == 0) { return none }

  // Where two lines merge, prefer the one whose pattern is drawn next.
  before = steps[index - 1]
  sources = before.arriving(piece.row_in).map(other => before.pieces[other])
  next_inks = steps.get(index + 1)
      .map(after => after.leaving(piece.row_out).map(other => after.pieces[other].ink))
    else []
  sources.min_by(source => (not next_inks.has(source.ink), source.drop() != piece.drop()))?.ink
}

fn inherit_from_after(edit step: Step, after: Step) {
  for edit piece in step.pieces {
    if piece.ink != :unknown { continue }

    source = after.leaving(piece.row_out)
        .min_by(other => after.pieces[other].drop() != piece.drop())
      else continue
    piece.ink = after.pieces[source].ink
  }
}
