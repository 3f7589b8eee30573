// Refuses a yellow line that comes back after a gap as a new pass, with nothing to show its color.
// It may really be white, so neither color is a safe guess.
import ./mistake { Mistake }
import ./page
import ./passes { Pass }
import ./step { Step }

pub fn refuse_doubtful(passes: [Pass], steps: [Step], sketch: Str) {
  for pass in passes {
    before = passes[pass.follows else continue]
    if pass.tag is none and pass.color() == :white and before.color() == :yellow {
      (line, column) = first_mark(pass, steps, sketch)
      fail Mistake(line, column, :color_in_doubt)
    }
  }
}

// Returns the line and column where a pass that follows a gap is first drawn. Near a page's edge
// that may not be where its first step starts, so this goes back to the drawings.
fn first_mark(pass: Pass, steps: [Step], sketch: Str) -> (Int, Int) {
  index = steps.partition_point(step => step.to <= pass.legs[0].from)
  (gap, step) = (steps[index - 1], steps[index])
  drawings = page.read_drawings(sketch)
  own = drawings.last_where(drawing => drawing.line < pass.row) else panic("a row is on a page")

  // Where the pages only touch, the line may have its tip on the earlier one.
  if own.ruler.from() == step.from {
    tips = drawings.flat_map(drawing => drawing.tips(gap.column))
    for at in gap.arriving(pass.row) {
      row = gap.pieces[at].row_in
      if tips.any(tip => tip.row == row) { return (row, gap.column) }
    }
  }

  // A broken line's gap may fall on the page's edge, and a repeated stretch may have its start.
  var column = step.column
  if own.at(pass.row, column) == :blank { column += 1 }
  while own.at(pass.row, column - 1) is :line(_) { column -= 1 }
  (pass.row, column)
}
