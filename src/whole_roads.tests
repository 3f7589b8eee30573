// These tests draw roads whose lines start, stop and change anywhere, on pages of any scale and
// spacing, and compare what's read with a model of the rules in NOTES.md.
import ./job { Job }
import ./made_up { Block, Layout, Line, Marking, Turn, draw, lay_out, tracks }
import ./mistake { Mistake }
import ./paint
import ./pattern { Color, Pattern }
import ./takeoff

type Feet = Int where 1 <= it <= 40
type Yards = Int where 1 <= it <= 40

// The reach is in yards, so that it's often just as long as a gap.
data Settings { dash: Feet, gap: Feet, coverage: Feet, reach: Yards }

fn Settings.reach_feet(self) -> Int { 3 * @reach }

fn Settings.job(self) -> Job {
  Job {
    units: :feet,
    dash: @dash * 100,
    gap: @gap * 100,
    coverage: @coverage * 100,
    reach: @reach_feet() * 100,
  }
}

data Run { from: Int, to: Int, marking: Marking }
data ModelPass { track: Int, tag: Color?, runs: List<Run> }

fn ModelPass.is_doubled(self) -> Bool { @runs.any(run => run.marking.is_doubled()) }

fn ModelPass.color(self) -> Color {
  @tag else if @is_doubled() { :yellow } else { :white }
}

// Returns each line of a track that has no gap in it.
fn stripes_of(blocks: [Block], track: Int) -> List<ModelPass> {
  var stripes = List<ModelPass>()
  for painted in blocks.split_where(block => not block.has_line(track)) {
    first = painted.first() else continue
    var runs = List<Run>()
    for same in painted.chunks_by(block => block.lines[track]?.marking) {
      line = same[0].lines[track] else panic("these blocks are painted")
      runs.push(Run { from: same[0].from, to: same[same.size - 1].to, marking: line.marking })
    }

    stripes.push(ModelPass { track, tag: first.lines[track]?.tag, runs })
  }

  stripes
}

fn ModelPass.goes_on_into(self, next: ModelPass, reach: Int) -> Bool {
  last = @runs[@runs.size - 1]
  shown: Color? = next.tag else if next.is_doubled() and @tag is none { :yellow } else { none }
  next.track == @track
    and next.runs[0].from - last.to <= reach
    and next.runs[0].marking == last.marking
    and (shown is none or shown == @color())
}

fn model_passes(blocks: [Block], reach: Int) -> List<ModelPass> {
  var passes = List<ModelPass>()
  for track in 0..tracks {
    for stripe in stripes_of(blocks, track) {
      if edit passes.last() is some(pass) and pass.goes_on_into(stripe, reach) {
        pass.runs.extend(stripe.runs)
        pass.tag = pass.tag else stripe.tag
      } else {
        passes.push(stripe)
      }
    }
  }

  passes.sorted_by(pass => (pass.runs[0].from, pass.track))
}

// Walks a run a foot at a time.
fn Run.painted_feet(self, settings: Settings) -> Int {
  var painted = 0
  for foot in 0..@to - @from {
    painted += @marking.solids
    if foot % (settings.dash + settings.gap) < settings.dash { painted += @marking.brokens }
  }

  painted
}

fn has_lines(blocks: [Block]) -> Bool {
  blocks.any(block => block.lines.any(line => line is not none))
}

test "passes, colors and paint match a model, with gaps, tags and any settings" (
  first: Turn,
  rest: List<Turn>,
  layout: Layout,
  settings: Settings,
) {
  blocks = lay_out([first] + rest)
  sketch = draw(blocks, layout, settings.reach_feet())
  if not has_lines(blocks) {
    expect takeoff.read(sketch, settings.job()) fails Mistake { reason: :no_lines, .. }
    return
  }

  found = takeoff.read(sketch, settings.job())
  expect found.road.disagreements == []

  expected = model_passes(blocks, settings.reach_feet())
  expect found.passes.map(pass => pass.color()) == expected.map(pass => pass.color())
  expect found.passes.map(pass => pass.legs.map(leg => (Int(leg.from), Int(leg.to), leg.pattern)))
    == expected.map(
      pass => pass.runs.map(run => (run.from * 100, run.to * 100, run.marking.pattern))
    )

  for color in Color.all {
    runs = expected.filter(pass => pass.color() == color).flat_map(pass => pass.runs)
    feet = runs.sum(run => run.painted_feet(settings))
    expect paint.total_length(found.passes, color, found.job) == feet * 100
  }
}

test "every block gets its lines once, even if the pages are spaced anew inside a gap" (
  first: Turn,
  rest: List<Turn>,
  layout: Layout,
  settings: Settings,
) {
  blocks = lay_out([first] + rest)
  if not has_lines(blocks) { return }

  found = takeoff.read(draw(blocks, layout, longest_gap: -1), settings.job())
  legs = found.passes.flat_map(pass => pass.legs)
  for block in blocks {
    over = legs.filter(leg => leg.from < block.to * 100 and block.from * 100 < leg.to)
    expect over.all(leg => leg.from <= block.from * 100 and block.to * 100 <= leg.to)
    expect over.map(leg => Int(leg.pattern)).sorted()
      == block.lines.filter_map(line => line.map(drawn => Int(drawn.marking.pattern))).sorted()
  }
}
