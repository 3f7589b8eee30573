// Lays out a run as its driver meets it.
import ./arrows { Way }
import ./distance { Distance }
import ./job { Job }
import ./parts { Line, Part }
import ./shares { Share }

// The truck drives from `start` to `end`, and neither side changes on the way. A side that's off
// has no line.
pub data Stretch {
  start: Distance,
  end: Distance,
  left: Line?,
  right: Line?,
  starts_with_refill: Bool = false,
} where start != end

pub fn Stretch.length(self) -> Distance { (@end - @start).abs() }

// Each stretch starts where the one before it ends. There's no `lane` if the road is closed.
// `number` is 0 until the runs are put in order.
pub data Run { lane: Int?, way: Way, stretches: List<Stretch>, number: Int = 0 }
  where stretches.size > 0

pub fn Run.start(self) -> Distance { @stretches[0].start }
pub fn Run.end(self) -> Distance { @stretches[@stretches.size - 1].end }

pub fn lay_out(share: Share) -> Run {
  upper = share.upper.sorted_by(part => part.from)
  lower = share.lower.sorted_by(part => part.from)
  var stretches = along_road(upper, lower)
  if share.way == :backward {
    stretches = stretches.reversed().map(stretch => stretch.turned())
  }

  Run { lane: share.lane, way: share.way, stretches }
}

// Returns the stretches for going toward the higher markers, when the upper line is on the left.
fn along_road(upper: [Part], lower: [Part]) -> List<Stretch> {
  require is_in_order(upper), is_in_order(lower)

  var places: List<Distance> = (upper + lower).flat_map(part => [part.from, part.to]).sorted()
  places.dedup()

  var stretches = List<Stretch>()
  for index in 1..places.size {
    start = places[index - 1]
    left = line_at(upper, start)
    right = line_at(lower, start)
    if edit stretches.last() is some(last) and last.left == left and last.right == right {
      last.end = places[index]
    } else {
      stretches.push(Stretch { start, end: places[index], left, right })
    }
  }

  stretches
}

// One side of the truck can only paint one line at a time.
fn is_in_order(side: [Part]) -> Bool {
  every i in 1..side.size { side[i - 1].to <= side[i].from }
}

// Returns the line over the hundredth that starts `at` a place.
fn line_at(side: [Part], at: Distance) -> Line? {
  part = try side.get(side.partition_point(earlier => earlier.to <= at))
  if part.from <= at { part.line } else { none }
}

fn Stretch.turned(self) -> Stretch {
  Stretch { start: @end, end: @start, left: @right, right: @left }
}

// Returns how far a place is into a dash and its gap, for a driver who's going `way`, or 0 if the
// line has no dashes. A dash that's cut short counts as whole.
pub fn timer(line: Line, at: Distance, way: Way, job: Job) -> Int {
  first_dash = line.first_dash else return 0
  met_at = if way == :forward { first_dash } else { first_dash + job.dash }
  ((at - met_at) * way.sign).floor_mod(job.dash + job.gap)
}
