// These tests draw roads whose lines start, stop and change anywhere, on pages of any scale and
// spacing, and compare what's read with a model of the rules in NOTES.md.
import ./arrows { Arrow }
import ./job { Job }
import ./lanes { Ending }
import ./made_up {
  Block, Change, Fathoms, Layout, Line, Marking, Sign, Stretch, draw, lay_out, tracks,
}
import ./mistake { Mistake }
import ./paint
import ./pattern { Color, Pattern }
import ./report
import ./route_model { expect_model_route }
import ./takeoff

type Feet = Int where 1 <= it <= 40
type Yards = Int where 1 <= it <= 40

// The reach is in yards, so that it's often just as long as a gap.
data Settings { dash: Feet, gap: Feet, coverage: Feet, reach: Yards }

fn Settings.reach_feet(self) -> Int { 3 * @reach }

fn Settings.job(self) -> Job {
  Job {
    units: :feet,
    dash: @dash * 100,
    gap: @gap * 100,
    coverage: @coverage * 100,
    reach: @reach_feet() * 100,
  }
}

data ModelLeg { from: Int, to: Int, marking: Marking }
data ModelPass { track: Int, tag: Color?, legs: List<ModelLeg> }

fn ModelPass.is_doubled(self) -> Bool { @legs.any(leg => leg.marking.is_doubled()) }

fn ModelPass.color(self) -> Color {
  @tag else if @is_doubled() { :yellow } else { :white }
}

// Returns each line of a track that has no gap in it.
fn stripes_of(blocks: [Block], track: Int) -> List<ModelPass> {
  var stripes = List<ModelPass>()
  for painted in blocks.split_where(block => not block.has_line(track)) {
    first = painted.first() else continue
    var legs = List<ModelLeg>()
    for same in painted.chunks_by(block => block.lines[track]?.marking) {
      line = same[0].lines[track] else panic("these blocks are painted")
      legs.push(ModelLeg { from: same[0].from, to: same[same.size - 1].to, marking: line.marking })
    }

    stripes.push(ModelPass { track, tag: first.lines[track]?.tag, legs })
  }

  stripes
}

fn ModelPass.goes_on_into(self, next: ModelPass, reach: Int) -> Bool {
  last = @legs[@legs.size - 1]
  shown: Color? = next.tag else if next.is_doubled() and @tag is none { :yellow } else { none }
  next.track == @track
    and next.legs[0].from - last.to <= reach
    and next.legs[0].marking == last.marking
    and (shown is none or shown == @color())
}

fn model_passes(blocks: [Block], reach: Int) -> List<ModelPass> {
  var passes = List<ModelPass>()
  for track in 0..tracks {
    for stripe in stripes_of(blocks, track) {
      if edit passes.last() is some(pass) and pass.goes_on_into(stripe, reach) {
        pass.legs.extend(stripe.legs)
        pass.tag = pass.tag else stripe.tag
      } else {
        passes.push(stripe)
      }
    }
  }

  passes.sorted_by(pass => (pass.legs[0].from, pass.track))
}

// Returns the first pass that takes up a yellow one's track within reach, in another pattern, and
// has nothing to show its color.
fn doubtful_pass(blocks: [Block], reach: Int) -> ModelPass? {
  passes = model_passes(blocks, reach)
  passes.first_where(pass => {
    first = pass.legs[0]
    pass.tag is none and not pass.is_doubled() and passes.any(before => {
      last = before.legs[before.legs.size - 1]
      before.track == pass.track
        and before.color() == :yellow
        and 0 < first.from - last.to <= reach
        and blocks.all(
          block => not (last.to <= block.from < first.from and block.has_line(pass.track))
        )
        and last.marking != first.marking
    })
  })
}

// Tags each such pass W, as its author would once it was refused.
fn without_doubts(take blocks: List<Block>, reach: Int) -> List<Block> {
  while doubtful_pass(blocks, reach) is some(pass) {
    for edit block in blocks {
      is_in_pass = pass.legs.any(leg => leg.from <= block.from < leg.to)
      if is_in_pass and edit block.lines[pass.track] is some(line) { line.tag = :white }
    }
  }

  blocks
}

test "a road is refused just if a yellow line comes back with its color in doubt" (
  first: Stretch,
  rest: List<Stretch>,
  layout: Layout,
  settings: Settings,
) {
  blocks = lay_out([first] + rest)
  if not has_lines(blocks) { return }

  sketch = draw(blocks, layout, settings.reach_feet())
  if doubtful_pass(blocks, settings.reach_feet()) is none {
    expect takeoff.read(sketch, settings.job()) succeeds
  } else {
    expect takeoff.read(sketch, settings.job()) fails Mistake { reason: :color_in_doubt, .. }
  }
}

// Walks a leg a foot at a time.
fn ModelLeg.painted_feet(self, settings: Settings) -> Int {
  var painted = 0
  for foot in 0..@to - @from {
    painted += @marking.solids
    if foot % (settings.dash + settings.gap) < settings.dash { painted += @marking.brokens }
  }

  painted
}

fn has_lines(blocks: [Block]) -> Bool {
  blocks.any(block => block.lines.any(line => line is not none))
}

test "passes, colors and paint match a model, with gaps, tags and any settings" (
  first: Stretch,
  rest: List<Stretch>,
  layout: Layout,
  settings: Settings,
) {
  blocks = without_doubts(lay_out([first] + rest), settings.reach_feet())
  sketch = draw(blocks, layout, settings.reach_feet())
  if not has_lines(blocks) {
    expect takeoff.read(sketch, settings.job()) fails Mistake { reason: :no_lines, .. }
    return
  }

  found = takeoff.read(sketch, settings.job())
  expect found.road.disagreements == []

  expected = model_passes(blocks, settings.reach_feet())
  expect found.passes.map(pass => pass.color()) == expected.map(pass => pass.color())
  expect found.passes.map(pass => pass.legs.map(leg => (Int(leg.from), Int(leg.to), leg.pattern)))
    == expected.map(
      pass => pass.legs.map(leg => (leg.from * 100, leg.to * 100, leg.marking.pattern))
    )

  for color in Color.all {
    legs = expected.filter(pass => pass.color() == color).flat_map(pass => pass.legs)
    feet = legs.sum(leg => leg.painted_feet(settings))
    expect paint.total_length(found.passes, color, found.job) == feet * 100

    // The crew loads what the sheet says.
    row = report.write(found).lines().first_where(line => line.starts_with(color.name)) else ""
    [_, length, "ft", gallons, "gal"] =
      row.replace(",", "").words().list() else panic("a paint row")
    (whole, part) = gallons.cut('.')
    expect length.to_int() == feet
    expect "{whole}{(part else "").pad_end(2, '0')}".to_int()
      == (feet * 100).ceil_div(settings.coverage)
  }
}

fn all_tagged(take blocks: List<Block>) -> List<Block> {
  for edit block in blocks {
    for edit slot in block.lines {
      if edit slot is some(line) { line.tag = line.tag else :white }
    }
  }

  blocks
}

test "every block gets its lines once, even if the pages are spaced anew inside a gap" (
  first: Stretch,
  rest: List<Stretch>,
  layout: Layout,
  settings: Settings,
) {
  blocks = lay_out([first] + rest)
  if not has_lines(blocks) { return }

  // A missing line may be taken for another track's here, so the model can't say which need tags.
  sketch = draw(blocks, layout, longest_gap: -1)
  found = takeoff.read(sketch, settings.job()) catch Mistake { reason: :color_in_doubt, .. } {
    takeoff.read(draw(all_tagged(blocks), layout, longest_gap: -1), settings.job())
  }

  legs = found.passes.flat_map(pass => pass.legs)
  for block in blocks {
    over = legs.filter(leg => leg.from < block.to * 100 and block.from * 100 < leg.to)
    expect over.all(leg => leg.from <= block.from * 100 and block.to * 100 <= leg.to)
    expect over.map(leg => Int(leg.pattern)).sorted()
      == block.lines.filter_map(line => line.map(drawn => Int(drawn.marking.pattern))).sorted()
  }
}

// Returns true if a track has a line in this block, or a gap that's short enough to be a side road.
fn is_followed(blocks: [Block], index: Int, track: Int, reach: Int) -> Bool {
  before = blocks[..index + 1].last_where(block => block.has_line(track)) else return false
  after = blocks[index..].first_where(block => block.has_line(track)) else return false
  after.from - before.to <= reach
}

test "wherever a road has fewer lanes than just before or after, as many are flagged" (
  first: Stretch,
  rest: List<Stretch>,
  layout: Layout,
  settings: Settings,
) {
  reach = settings.reach_feet()
  stretches = ([first] + rest).map(stretch => Stretch { ..stretch, sign: none })
  blocks = without_doubts(lay_out(stretches), reach)
  drawn = List.filled_by(blocks.size, index => index).filter(at => has_lines(blocks[at..at + 1]))
  if drawn.is_empty() { return }

  found = takeoff.read(draw(blocks, layout, reach), settings.job())
  var lanes_before = 0
  for index in drawn[0]..=drawn[drawn.size - 1] {
    at = blocks[index].from * 100
    lines = List.filled_by(tracks, track => is_followed(blocks, index, track, reach))
    lanes = max(lines.count(is_there => is_there) - 1, 0)
    expect found.lanes.count(lane => lane.start.at <= at < lane.end.at) == lanes

    if index > drawn[0] {
      ended = found.lanes.count(lane => lane.end.at == at and lane.end.ending == :vanishes)
      started = found.lanes.count(lane => lane.start.at == at and lane.start.ending == :vanishes)
      expect ended - started == lanes_before - lanes
    }

    lanes_before = lanes
  }
}

test "each lane borders the passes on its two tracks, wherever they're painted" (
  first: Stretch,
  rest: List<Stretch>,
  layout: Layout,
  settings: Settings,
) {
  reach = settings.reach_feet()
  blocks = without_doubts(lay_out([first] + rest), reach)
  if not has_lines(blocks) { return }

  found = takeoff.read(draw(blocks, layout, reach), settings.job())
  passes = model_passes(blocks, reach)
  borders = found.lanes.flat_map(lane => lane.borders)
  for index, block in blocks {
    sides = List
      .filled_by(tracks, track => track)
      .filter(track => is_followed(blocks, index, track, reach))
      .map(
        track => passes.find_where(
          pass => pass.track == track and pass.legs.any(leg => leg.from <= block.from < leg.to)
        )
      )
    over = borders.filter(border => border.from < block.to * 100 and block.from * 100 < border.to)
    expect over.all(border => border.from <= block.from * 100 and block.to * 100 <= border.to)
    expect over.map(border => (border.above else -1, border.below else -1)).sorted()
      == List
        .filled_by(max(sides.size - 1, 0), at => (sides[at] else -1, sides[at + 1] else -1))
        .sorted()
  }
}

// How many feet more than the least a tank paints, before it's rounded to a volume.
type Spare = Int where 0 <= it <= 150

test "the route matches a model, with any lanes, arrows, dashes and tank" (
  first: Stretch,
  rest: List<Stretch>,
  usual_arrows: [Arrow; tracks],
  layout: Layout,
  settings: Settings,
  spare: Spare?,
) {
  // A block with no arrow of its own gets one, so that many lanes can be driven.
  var stretches = [first] + rest
  for index, edit stretch in stretches {
    track = index % tracks
    stretch.sign = stretch.sign else Sign { track, arrow: usual_arrows[track] }
  }

  blocks = without_doubts(lay_out(stretches), settings.reach_feet())
  if not has_lines(blocks) { return }

  tank = spare.map(feet => ((100 + feet) * 100).ceil_div(settings.coverage))
  sketch = draw(blocks, layout, settings.reach_feet())
  expect_model_route(takeoff.read(sketch, Job { ..settings.job(), shows_route: true, tank }))
}

type LineCount = Int where 0 <= it <= tracks

// A road that gains and loses lanes on one side only, so that it's plain which lane is which.
data Widening { fathoms: Fathoms?, line_count: LineCount, sign: Sign?, new_page: Layout? }

fn Widening.stretch(self, is_upside_down: Bool) -> Stretch {
  var changes = [Change.stop; tracks]
  for line in 0..@line_count {
    marking: Marking = if line % 2 == 0 { :solid } else { :broken }
    changes[if is_upside_down { tracks - 1 - line } else { line }] =
      :paint(Line { marking, tag: none })
  }

  Stretch { fathoms: @fathoms, changes, sign: @sign, new_page: @new_page }
}

// `signs` has each of the lane's arrows with its distance. `toward` is the arrow of traffic that
// drives toward this end.
fn model_ending(at: Int, signs: [(Int, Arrow)], toward: Arrow, reach: Int) -> Ending {
  ways = signs.map(sign => sign.1).filter(arrow => arrow != :turn)
  if not ways.is_empty() and not ways.has(toward) { return :entry }

  turns = signs.filter(sign => sign.1 == :turn)
  if turns.any(sign => at - reach <= sign.0 <= at + reach) { :turn } else { :vanishes }
}

// Returns the start and the end of each lane, in hundredths.
fn model_lanes(blocks: [Block], reach: Int) -> List<((Int, Ending), (Int, Ending))> {
  drawn = blocks.filter(block => block.lines.any(line => line is not none))
  indexes = List.filled_by(blocks.size, index => index)
  var lanes = List<((Int, Ending), (Int, Ending))>()
  for track in 0..tracks - 1 {
    for run in indexes.split_where(
      at => not is_followed(blocks, at, track, reach)
        or not is_followed(blocks, at, track + 1, reach)
    ) {
      if run.is_empty() { continue }

      var signs = List<(Int, Arrow)>()
      for at in run {
        if blocks[at].sign is some(sign) and sign.track == track {
          signs.push(((blocks[at].from + blocks[at].to) / 2, sign.arrow))
        }
      }

      from = blocks[run[0]].from
      to = blocks[run[run.size - 1]].to
      start = if from == drawn[0].from {
        :plan_edge
      } else {
        model_ending(from, signs, :backward, reach)
      }

      end = if to == drawn[drawn.size - 1].to {
        :plan_edge
      } else {
        model_ending(to, signs, :forward, reach)
      }

      lanes.push(((from * 100, start), (to * 100, end)))
    }
  }

  lanes.sorted_by(lane => lane.0.0)
}

test "lanes and their flags match a model, with side roads, arrows and any reach" (
  first: Widening,
  rest: List<Widening>,
  is_upside_down: Bool,
  layout: Layout,
  settings: Settings,
) {
  blocks = lay_out(([first] + rest).map(widening => widening.stretch(is_upside_down)))
  if not has_lines(blocks) { return }

  found = takeoff.read(draw(blocks, layout, settings.reach_feet()), settings.job())
  expected = model_lanes(blocks, settings.reach_feet())
  expect found.lanes.map(
    lane => ((Int(lane.start.at), lane.start.ending), (Int(lane.end.at), lane.end.ending))
  ) == expected

  var flags = List<Text>()
  for index, (start, end) in expected {
    for (at, ending) in [start, end] {
      if ending == :vanishes {
        flags.push("Lane {index + 1} vanishes without a taper at {at / 100}")
      }
    }
  }

  expect found.has_flags() == not flags.is_empty()
  printed = report.write(found).cut_text("\nFLAGS\n").1 else ""
  expect printed.lines().map(line => "{line.cut_text(" (line ").0}")
    == if flags.is_empty() { ["none"] } else { flags }
}

test "a stray character is refused with its place, anywhere in a drawing" (
  first: Stretch,
  rest: List<Stretch>,
  layout: Layout,
  place: (u16, u16),
) {
  sketch = draw(lay_out([first] + rest), layout, longest_gap: -1)
  var lines = sketch.lines().map(line => "{line}")
  rows = List.filled_by(lines.size, at => at).filter(at => not lines[at].contains("|"))
  row = rows[Int(place.0) % rows.size]

  // It goes in place of a space, or after the row's end, so the rest of the row stays as it was.
  text = lines[row] + " "
  spaces = List.filled_by(text.size, at => at).filter(at => text[at] == ' ')
  column = spaces[Int(place.1) % spaces.size]
  lines[row] = "{text[..column]}{each("x", "\t", "é")}{text[column + 1..]}"

  expect takeoff.read(lines.join("\n"), job.usual(:feet)) fails Mistake {
    line: row + 1,
    column: column + 1,
    reason: :unknown_character,
  }
}
