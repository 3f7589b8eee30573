// Plans the truck's runs, and the order that it drives them in.
import sorted { SortedSet }
import ./distance { Distance }
import ./parts { Line, legs_over }
import ./pattern { Color }
import ./refills { never_runs_out, refills_only_as_needed }
import ./runs { Run, is_one_drive, runs_over }
import ./shares { is_with_traffic, shares_over }
import ./takeoff { Takeoff }

// Returns the runs in the order that they're driven.
pub fn plan(found: Takeoff) -> List<Run> {
  // Each hundredth of each pass is painted once, in its color and pattern and with its dashes where
  // PASSES has them, and nothing else is.
  claim every line: Line, at: Distance {
    runs_over(result, line, at) == legs_over(found.passes, line, at)
  }

  // A run never turns back or skips ahead, and never goes against its lane's traffic.
  claim every run in result {
    is_one_drive(run.stretches, run.way) and is_with_traffic(run.lane, run.way, found.lanes)
  }

  // Between fills, the truck never needs more of a color than its tank holds.
  claim if found.job.tank is some(tank) {
    every color: Color { never_runs_out(result, color, tank, found.job) }
  }

  // A truck that tops up never refills for a run that it has the paint for, and never stops in one
  // that a full tank would do.
  claim if found.job.tank is some(tank) and found.job.tops_up {
    refills_only_as_needed(result, tank, found.job)
  }

  chosen = shares.divide(parts.cut(found.passes, found.lanes), found.lanes, found.passes.size)
  var route = List<Run>()
  for done, share in chosen {
    // The runs so far paint just what their shares have.
    invariant every line: Line, at: Distance {
      runs_over(route, line, at) == shares_over(chosen[..done], line, at)
    }

    route.push(runs.lay_out(share))
  }

  number_as_driven(edit route, found.road.from())
  route.sort_by(run => run.number)
  if found.job.tank is some(tank) { refills.add(edit route, tank, found.job) }
  route
}

// The runs come in the order that they were chosen, which settles a tie.
fn number_as_driven(edit route: [Run], first_marker: Distance) {
  var waiting =
    SortedSet.of(List.filled_by(route.size, index => (Int(route[index].start()), index)))
  var truck = first_marker, number = 0
  while nearest(waiting, truck) is some((start, index)) {
    _ = waiting.remove((start, index))
    number += 1
    route[index].number = number
    truck = route[index].end()
  }
}

// `waiting` has the start and the position of each run that hasn't been driven.
fn nearest(waiting: SortedSet<(Int, Int)>, truck: Distance) -> (Int, Int)? {
  // Look forward from the truck, and from the last start behind it, since runs may share a start.
  var starts: List<Int> = [truck]
  if waiting.iter().less_than((truck, 0)).descending().first() is some((behind, _)) {
    starts.push(behind)
  }

  firsts: List<(Int, Int)> = starts.filter_map(start => waiting.iter().at_least((start, 0)).first())
  firsts.min_by(((start, index)) => ((start - truck).abs(), index))
}

// Returns the whole distance to the last stop, in runs and between them.
pub fn driven(route: [Run], first_marker: Distance) -> Int {
  var total = 0, truck = first_marker
  for run in route {
    total += (run.start() - truck).abs() + (run.end() - run.start()).abs()
    truck = run.end()
  }

  total
}
