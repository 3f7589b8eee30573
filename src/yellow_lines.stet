// Tells whether a lane would go on across the yellow line, and so into oncoming traffic.
import ./job { Length }
import ./passes { Tracing }
import ./spaces { Space }
import ./step { Step }

// `is_yellow` has an entry for each pass.
pub type YellowLines { steps: [Step], owners: [List<Int?>], is_yellow: List<Bool>, reach: Length }

pub fn YellowLines.new(steps: [Step], tracing: Tracing, reach: Length) -> YellowLines {
  is_yellow = tracing.passes.map(pass => pass.color() == :yellow)
  YellowLines { steps, owners: tracing.owners, is_yellow, reach }
}

type Side = above | below

// Returns true if a lane has a yellow line on just one side at the end of `before`, and on just the
// other at the start of `after`.
pub fn YellowLines.is_crossed(self, before: Space, after: Space) -> Bool {
  was = @only_side(side => @last_painted(before, side)) else return false
  @only_side(side => @first_painted(after, side)) is some(now) and now != was
}

fn YellowLines.only_side(self, pass_on: fn(Side) -> Int?) -> Side? {
  [side] =
    Side.all.filter(side => pass_on(side) is some(pass) and @is_yellow[pass]) else return none
  side
}

// Returns the last pass that's painted on one side of a lane, within the reach of its end.
fn YellowLines.last_painted(self, lane: Space, side: Side) -> Int? {
  for border in reverse lane.borders {
    if @steps[lane.last].to - border.to > @reach { break }

    pass = if side == :above { border.above } else { border.below }
    if pass is not none { return pass }
  }

  none
}

// Returns the first pass that's painted on one side of a space, within the reach of its start. The
// space may be replaced before that, so this follows the line and not the space's borders.
fn YellowLines.first_painted(self, space: Space, side: Side) -> Int? {
  var row = if side == :above { space.opening.top } else { space.opening.bottom }
  for index in space.first..@steps.size {
    step = @steps[index]
    if step.from - @steps[space.first].from > @reach { break }

    leaving = step.leaving(row)
    at = try if side == :above { leaving.last() } else { leaving.first() }
    if not step.pieces[at].is_guide() and not step.is_join() { return @owners[index][at] }
    row = step.pieces[at].row_out
  }

  none
}
