// Gives each slash the pattern of the line that it shifts.
import ./mistake { Mistake }
import ./step { Step }

pub fn give_patterns(edit steps: [Step]) {
  // Slashes carry on the line that leads into them, unless that line also goes straight on.
  for index in 1..steps.size { inherit_from_before(steps[index - 1], edit steps[index]) }

  // The rest are branches, which belong to the line that they lead to.
  for index in reverse 1..steps.size { inherit_from_after(edit steps[index - 1], steps[index]) }

  for step in steps {
    loose = step.pieces.first_where(piece => piece.ink == :unknown) else continue
    fail Mistake(loose.row_in, step.column, :loose_slashes)
  }
}

fn inherit_from_before(before: Step, edit step: Step) {
  for at in 0..step.pieces.size {
    piece = step.pieces[at]
    if piece.ink != :unknown { continue }

    siblings = step.leaving(piece.row_in)
    if siblings.any(other => other != at and step.pieces[other].drop() == 0) { continue }

    source = before.arriving(piece.row_in)
        .min_by(other => before.pieces[other].drop() != piece.drop())
      else continue
    step.pieces[at].ink = before.pieces[source].ink
  }
}

fn inherit_from_after(edit step: Step, after: Step) {
  for edit piece in step.pieces {
    if piece.ink != :unknown { continue }

    source = after.leaving(piece.row_out)
        .min_by(other => after.pieces[other].drop() != piece.drop())
      else continue
    piece.ink = after.pieces[source].ink
  }
}
