// Works out how much paint the passes take. Lengths and volumes are in hundredths.
import ./distance { Distance }
import ./job { Job, Length }
import ./passes { Leg, Pass }
import ./pattern { Color, Stroke }

// Counts the hundredths of `length` that are under a dash, one at a time.
pub spec fn under_dashes(length: Int, dash: Length, gap: Length) -> Int {
  if length <= 0 { return 0 }
  under_dashes(length - 1, dash, gap) + if (length - 1) % (dash + gap) < dash { 1 } else { 0 }
}

proof fn whole_cycles_and_a_part(length: Int, dash: Length, gap: Length) {
  require length >= 0
  claim under_dashes(length, dash, gap)
    == length / (dash + gap) * dash + min(length % (dash + gap), dash)

  if length > 0 { whole_cycles_and_a_part(length - 1, dash, gap) }
}

// Returns the length that one gun paints, over `length` of road. A broken line starts with a dash.
pub fn stroke_length(stroke: Stroke, length: Distance, job: Job) -> Distance {
  claim result == if stroke == :solid { length } else { under_dashes(length, job.dash, job.gap) }

  // A line is never free, and never takes more than its length.
  claim result <= length and (result > 0) == (length > 0)

  proof whole_cycles_and_a_part(length, job.dash, job.gap)
  match stroke {
    :solid => length
    :broken => {
      cycle = job.dash + job.gap
      length / cycle * job.dash + min(length % cycle, job.dash)
    }
  }
}

// Returns the painted length of a single line, or of each half of a double one, from the top.
pub fn halves(leg: Leg, job: Job) -> List<Distance> {
  spec whole = leg.to - leg.from
  spec dashes = under_dashes(whole, job.dash, job.gap)
  claim match leg.pattern {
    :solid => result == [whole]
    :broken => result == [dashes]
    :double_solid => result == [whole, whole]
    :double_broken => result == [dashes, dashes]
    :solid_over_broken => result == [whole, dashes]
    :broken_over_solid => result == [dashes, whole]
  }

  upper = stroke_length(leg.pattern.upper, leg.length(), job)
  match leg.pattern.lower {
    none => [upper]
    some(lower) => [upper, stroke_length(lower, leg.length(), job)]
  }
}

// The length of paint that a leg takes, with both its halves.
spec fn needed(leg: Leg, job: Job) -> Int {
  whole = leg.to - leg.from
  dashes = under_dashes(whole, job.dash, job.gap)
  match leg.pattern {
    :solid => whole
    :broken => dashes
    :double_solid => 2 * whole
    :double_broken => 2 * dashes
    :solid_over_broken | :broken_over_solid => whole + dashes
  }
}

pub fn leg_length(leg: Leg, job: Job) -> Int {
  claim result == needed(leg, job)

  lower = leg.pattern.lower.map(stroke => stroke_length(stroke, leg.length(), job))
  stroke_length(leg.pattern.upper, leg.length(), job) + (lower else 0)
}

spec fn needed_by(pass: Pass, job: Job) -> Int { pass.legs.sum(leg => needed(leg, job)) }

spec fn needed_in(color: Color, passes: [Pass], job: Job) -> Int {
  passes.sum(pass => if pass.color() == color { needed_by(pass, job) } else { 0 })
}

// What the crew takes of one color: the length to paint, and the volume for it.
pub data Load { color: Color, length: Int, volume: Int }

pub fn loads(passes: [Pass], job: Job) -> List<Load> {
  // Each color is listed once, with every leg of its passes, and the least volume that's enough.
  claim every color: Color { result.count(load => load.color == color) == 1 }
  claim every load in result {
    load.length == needed_in(load.color, passes, job)
      and (load.volume - 1) * job.coverage < load.length * 100 <= load.volume * job.coverage
  }

  // Whatever color a pass is taken to be, its paint is on the truck.
  claim result.sum(load => load.volume) * job.coverage
    >= passes.sum(pass => needed_by(pass, job)) * 100

  Color.all.map(color => {
    length = total_length(passes, color, job)
    Load { color, length, volume: volume(length, job.coverage) }
  })
}

pub fn total_length(passes: [Pass], color: Color, job: Job) -> Int {
  claim result == needed_in(color, passes, job)

  var total = 0
  for pass in passes {
    if pass.color() == color { total += pass_length(pass, job) }
  }

  total
}

fn pass_length(pass: Pass, job: Job) -> Int {
  claim result == needed_by(pass, job)

  var total = 0
  for leg in pass.legs { total += leg_length(leg, job) }

  total
}

// Rounds up, so that the paint doesn't run out.
pub fn volume(painted: Int, coverage: Length) -> Int {
  // There's enough, and a hundredth less wouldn't be.
  claim (result - 1) * coverage < painted * 100 <= result * coverage

  (painted * 100).ceil_div(coverage)
}
