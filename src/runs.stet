// Lays out a run as its driver meets it.
import ./arrows { Way }
import ./distance { Distance, max_distance }
import ./job { Job }
import ./parts { Line, Part, parts_over }
import ./shares { Share }

// The truck drives from `start` to `end`, and neither side changes on the way. A side that's off
// has no line.
pub data Stretch {
  start: Distance,
  end: Distance,
  left: Line?,
  right: Line?,
  starts_with_refill: Bool = false,
} where start != end

// Each stretch starts where the one before it ends. There's no `lane` if the road is closed.
// `number` is 0 until the runs are put in order.
pub data Run { lane: Int?, way: Way, stretches: List<Stretch>, number: Int = 0 }
  where stretches.size > 0

pub fn Run.start(self) -> Distance { @stretches[0].start }
pub fn Run.end(self) -> Distance { @stretches[@stretches.size - 1].end }

// The number of sides that paint `line` over the hundredth that starts `at` a distance.
pub spec fn Stretch.count_over(self, line: Line, at: Int) -> Int {
  if min(@start, @end) <= at < max(@start, @end) {
    Int(@left == line) + Int(@right == line)
  } else {
    0
  }
}

pub spec fn stretches_over(stretches: [Stretch], line: Line, at: Int) -> Int {
  stretches.sum(stretch => stretch.count_over(line, at))
}

pub spec fn runs_over(runs: [Run], line: Line, at: Int) -> Int {
  runs.sum(run => stretches_over(run.stretches, line, at))
}

// True if the truck goes `way` in every stretch, and each starts where the one before it ends.
pub spec fn is_one_drive(stretches: [Stretch], way: Way) -> Bool {
  every i in 0..stretches.size {
    (stretches[i].start < stretches[i].end) == (way == :forward)
      and (i == 0 or stretches[i - 1].end == stretches[i].start)
  }
}

pub fn lay_out(share: Share) -> Run {
  claim result.lane == share.lane and result.way == share.way
  claim is_one_drive(result.stretches, share.way)
  claim every line: Line, at: Distance {
    stretches_over(result.stretches, line, at) == share.count_over(line, at)
  }

  upper = share.upper.sorted_by(part => part.from)
  lower = share.lower.sorted_by(part => part.from)
  var stretches = along_road(upper, lower)
  if share.way == :backward { stretches = turned_around(stretches) }
  Run { lane: share.lane, way: share.way, stretches }
}

// Returns the stretches for going toward the higher markers, when the upper line is on the left.
fn along_road(upper: [Part], lower: [Part]) -> List<Stretch> {
  require is_in_order(upper), is_in_order(lower)
  claim is_one_drive(result, :forward)
  claim every line: Line, at: Distance {
    stretches_over(result, line, at) == parts_over(upper, line, at) + parts_over(lower, line, at)
  }

  parts = upper + lower
  var start = parts.map(part => part.from).min() else return []
  stop = parts.map(part => part.to).max() else return []
  var stretches = List<Stretch>()
  while start < stop {
    invariant if stretches.last() is some(last) { last.start < last.end == start }
    invariant every line: Line, at: Distance {
      stretches_over(stretches, line, at)
        == if at < start { parts_over(upper, line, at) + parts_over(lower, line, at) } else { 0 }
    }

    (left, left_until) = line_at(upper, start)
    (right, right_until) = line_at(lower, start)
    end = min(left_until, right_until)
    if edit stretches.last() is some(last) and last.left == left and last.right == right {
      last.end = end
    } else {
      stretches.push(Stretch { start, end, left, right })
    }

    start = end
  }

  stretches
}

// One side of the truck can only paint one line at a time.
fn is_in_order(side: [Part]) -> Bool {
  every i in 1..side.size { side[i - 1].to <= side[i].from }
}

// Returns the line over the hundredth that starts at a place, and how far that holds.
fn line_at(side: [Part], place: Distance) -> (Line?, Distance) {
  proved require is_in_order(side) and place < max_distance
  claim place < result.1
  claim every line: Line, at: Distance {
    if place <= at < result.1 { parts_over(side, line, at) == Int(result.0 == line) }
  }

  next = side.get(side.partition_point(part => part.to <= place)) else return (none, max_distance)
  if next.from <= place { (next.line, next.to) } else { (none, next.from) }
}

fn turned_around(stretches: [Stretch]) -> List<Stretch> {
  claim if is_one_drive(stretches, :forward) { is_one_drive(result, :backward) }
  claim every line: Line, at: Distance {
    stretches_over(result, line, at) == stretches_over(stretches, line, at)
  }

  var turned = stretches.map(stretch => {
    Stretch { start: stretch.end, end: stretch.start, left: stretch.right, right: stretch.left }
  })

  turned.reverse()
  turned
}

// Returns how far a place is into a dash and its gap, for a driver who's going `way`, or 0 if the
// line has no dashes. A dash that's cut short counts as whole.
pub fn timer(line: Line, at: Distance, way: Way, job: Job) -> Int {
  first_dash = line.first_dash else return 0
  met_at = if way == :forward { first_dash } else { first_dash + job.dash }
  ((at - met_at) * way.sign).floor_mod(job.dash + job.gap)
}
