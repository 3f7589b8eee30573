// A slow model of the ROUTE section, for roads and dashes that are in whole feet. It starts from
// the passes and the lanes' borders, which have their own models, and goes a foot at a time.
import ./distance { amount_text }
import ./job { Job }
import ./made_up { Marking }
import ./paint
import ./passes { Leg }
import ./pattern { Color }
import ./report
import ./takeoff { Takeoff }

// A foot of the road, and the pass on each side of the truck there, as the page shows them.
data Foot { at: Int, upper: Int?, lower: Int? }

// `feet` are in the order that they're driven, and `sign` is 1 for `>`.
data ModelRun { lane: Text, sign: Int, feet: List<Foot> }

fn ModelRun.entry(self, foot: Foot) -> Int {
  if @sign == 1 { foot.at } else { foot.at + 1 }
}

fn ModelRun.start(self) -> Int { @entry(@feet[0]) }
fn ModelRun.end(self) -> Int { @start() + @sign * @feet.size }

fn feet_between(from: Int, to: Int) -> List<Int> {
  List.filled_by((to - from) / 100, index => from / 100 + index)
}

fn if_left(pass: Int?, at: Int, left: Set<(Int, Int)>) -> Int? {
  if left.has((try pass, at)) { pass } else { none }
}

fn line_count(feet: [Foot]) -> Int {
  feet.count(foot => foot.upper is not none) + feet.count(foot => foot.lower is not none)
}

// Returns a run from the first foot that has a line to the last, if any has.
fn trimmed(lane: Str, sign: Int, feet: [Foot]) -> ModelRun? {
  first = try feet.find_where(foot => line_count([foot]) > 0)
  last = try feet.find_last_where(foot => line_count([foot]) > 0)
  var run = ModelRun { lane, sign, feet: feet[first..last + 1] }
  if sign == -1 { run.feet.reverse() }
  run
}

fn chosen_runs(found: Takeoff) -> List<ModelRun> {
  var left = Set<(Int, Int)>(), chosen = List<ModelRun>()
  for index, pass in found.passes {
    for leg in pass.legs {
      left.extend(feet_between(leg.from, leg.to).map(at => (index, at)))
    }
  }

  loop {
    var offers = List<ModelRun>()
    for sign in [1, -1] {
      for index, lane in found.lanes {
        ways = lane.arrows.filter(arrow => arrow != :turn).map(arrow => "{arrow.label}")
        if ways != [if sign == 1 { ">" } else { "<" }] { continue }

        feet = lane.borders.flat_map(border => feet_between(border.from, border.to).map(at => {
          Foot {
            at,
            upper: if_left(border.above, at, left),
            lower: if_left(border.below, at, left),
          }
        }))

        if trimmed("{index + 1} {ways[0]}", sign, feet) is some(run) { offers.push(run) }
      }
    }

    best = offers.min_by(run => -line_count(run.feet)) else break
    for foot in best.feet {
      for pass in [foot.upper, foot.lower].filter_map(side => side) {
        _ = left.swap_remove((pass, foot.at))
      }
    }

    chosen.push(best)
  }

  for pass in 0..found.passes.size {
    feet = feet_between(found.road.from(), found.road.to())
      .map(at => Foot { at, upper: if_left(pass, at, left), lower: none })
    if trimmed("closed >", 1, feet) is some(run) { chosen.push(run) }
  }

  chosen
}

fn leg_at(found: Takeoff, pass: Int, at: Int) -> Leg {
  found.passes[pass].legs.first_where(leg => leg.from <= at * 100 < leg.to)
    else panic("the pass is painted there")
}

fn marking_of(leg: Leg) -> Marking {
  Marking.all.first_where(marking => marking.pattern == leg.pattern) else panic("each has one")
}

// The dashes are imagined to go on past both ends of the leg.
fn is_dash(found: Takeoff, leg: Leg, at: Int) -> Bool {
  (at * 100 - leg.from).floor_mod(found.job.dash + found.job.gap) < found.job.dash
}

// Returns how many guns spray a color over a foot.
fn guns(found: Takeoff, foot: Foot, color: Color) -> Int {
  sides = [foot.upper, foot.lower].filter_map(side => side)
  sides.filter(pass => found.passes[pass].color() == color).sum(pass => {
    leg = leg_at(found, pass, foot.at)
    marking_of(leg).solids + if is_dash(found, leg, foot.at) { marking_of(leg).brokens } else { 0 }
  })
}

fn side_text(found: Takeoff, side: Int?, at: Int, sign: Int, hundredths_in: Int) -> Text {
  pass = side else return "off"
  leg = leg_at(found, pass, at)
  var words = leg.pattern.label.split_text(" over ").list()
  if sign == -1 { words.reverse() }

  var back = 0
  while not is_dash(found, leg, at - sign * back) or is_dash(found, leg, at - sign * (back + 1)) {
    back += 1
  }

  timer = if marking_of(leg).brokens == 0 { 0 } else { back * 100 + hundredths_in }
  name = "{pass + 1} {found.passes[pass].color().name} {words.join("/")}"
  if timer == 0 { name } else { "{name} (timer {amount_text(timer)})" }
}

fn settings_at(found: Takeoff, foot: Foot) -> List<Text> {
  [foot.upper, foot.lower].map(
    side => side.map(pass => "{pass} {leg_at(found, pass, foot.at).pattern.name}") else "off"
  )
}

// True if using this much of each color would take more than a tank holds.
fn is_over_tank(found: Takeoff, white: Int, yellow: Int) -> Bool {
  found.job.tank is some(tank) and max(white, yellow) * 100 > tank * found.job.coverage
}

// Returns the section's lines below its heading, with one space between words.
fn model_rows(found: Takeoff) -> List<Text> {
  notation = found.road.notation
  var waiting = chosen_runs(found), rows = List<Text>(), truck = found.road.from() / 100
  var driven = 0, number = 0, used = [0, 0], total = [0, 0]
  while waiting.find_min_by(run => (run.start() - truck).abs()) is some(next) {
    run = waiting.remove(next)
    number += 1
    whole = Color.all.map(color => run.feet.sum(foot => guns(found, foot, color)) * 100)
    tops_up = found.job.tops_up
      and used != [0, 0]
      and is_over_tank(found, used[0] + whole[0], used[1] + whole[1])
    for index, foot in run.feet {
      needs = [guns(found, foot, :white), guns(found, foot, :yellow)]
      is_change = index > 0 and settings_at(found, foot) != settings_at(found, run.feet[index - 1])
      for hundredth in 0..100 {
        is_start = index == 0 and hundredth == 0
        is_short =
          (is_start and tops_up) or is_over_tank(found, used[0] + needs[0], used[1] + needs[1])
        if is_short { used = [0, 0] }
        for color in 0..2 {
          used[color] += needs[color]
          total[color] += needs[color]
        }

        if not (is_short or is_start or (is_change and hundredth == 0)) { continue }

        var sides =
          [foot.upper, foot.lower].map(side => side_text(found, side, foot.at, run.sign, hundredth))
        if run.sign == -1 { sides.reverse() }
        name = if is_start { "{number} {run.lane} " } else { "" }
        place = notation.place(run.entry(foot) * 100 + run.sign * hundredth)
        action = if is_short { "refill" } else if is_start { "start" } else { "change" }
        rows.push("{name}{place} {action} {sides.join(" ")}")
      }
    }

    rows.push("{notation.place(run.end() * 100)} stop")
    driven += (run.start() - truck).abs() + run.feet.size
    truck = run.end()
  }

  // The runs use just the paint that PAINT lists.
  expect total[..] == paint.loads(found.passes, found.job).map(load => load.length)
  rows + ["Driven: {driven.with_commas()} ft"]
}

// If there's a tank, this tries the route both with and without topping up.
pub fn expect_model_route(found: Takeoff) {
  expect_model_sheet(found)
  if found.job.tank is not none {
    expect_model_sheet(Takeoff { ..found, job: Job { ..found.job, tops_up: true } })
  }
}

fn expect_model_sheet(found: Takeoff) {
  (before, some(rest)) = report.write(found).cut_text("\nROUTE\n") else panic("there's a route")
  (section, some(after)) = rest.cut_text("\n\n") else panic("the flags come next")
  expect section.lines()[1..].map(line => line.words().list().join(" ")) == model_rows(found)

  var plain = copy found
  plain.job.shows_route = false
  plain.job.tops_up = false
  expect report.write(plain) == "{before}\n{after}"
}
