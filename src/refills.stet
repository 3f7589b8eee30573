// Finds where the truck has to fill its tanks. Paint is measured by the length that it covers.
import ./arrows { Way }
import ./distance { Distance }
import ./job { Job, Length, Volume }
import ./paint
import ./parts { Line }
import ./passes { Leg }
import ./pattern { Color }
import ./runs { Run, Stretch, is_one_drive, runs_over, stretches_over }

// The least that a tank may paint, in feet or meters.
const shortest_fill = 100_00

pub fn is_big_enough(tank: Volume, coverage: Length) -> Bool {
  paint.volume(shortest_fill, coverage) <= tank
}

// The paint that's been used since the last fill.
data Used { white: Int = 0, yellow: Int = 0 }

fn Used.fits(self, tank: Volume, job: Job) -> Bool {
  paint.volume(max(@white, @yellow), job.coverage) <= tank
}

fn Used.after(self, stretch: Stretch, job: Job) -> Used {
  Used {
    white: @white + paint_for(stretch, :white, job),
    yellow: @yellow + paint_for(stretch, :yellow, job),
  }
}

fn paint_for(stretch: Stretch, color: Color, job: Job) -> Int {
  from = min(stretch.start, stretch.end)
  to = max(stretch.start, stretch.end)
  side_paint(stretch.left, from, to, color, job) + side_paint(stretch.right, from, to, color, job)
}

fn side_paint(side: Line?, from: Distance, to: Distance, color: Color, job: Job) -> Int {
  line = side else return 0
  if line.color != color { return 0 }

  first = line.first_dash else from
  paint.leg_length(Leg { from: first, to, pattern: line.pattern }, job)
    - paint.leg_length(Leg { from: first, to: from, pattern: line.pattern }, job)
}

// The truck starts full, and what's left carries over between runs.
pub fn add(edit route: [Run], tank: Volume, job: Job) {
  require is_big_enough(tank, job.coverage)
  claim every line: Line, at: Distance {
    runs_over(route, line, at) == runs_over(old route, line, at)
  }

  claim route.size == (old route).size and every i, run in route {
    before = (old route)[i]
    run.lane == before.lane
      and run.way == before.way
      and if is_one_drive(before.stretches, run.way) { is_one_drive(run.stretches, run.way) }
  }

  var used = Used {}
  for edit run in route {
    run.stretches = drive_run(run.stretches, edit used, tank, job)
  }
}

fn drive_run(stretches: [Stretch], edit used: Used, tank: Volume, job: Job) -> List<Stretch> {
  claim every line: Line, at: Distance {
    stretches_over(result, line, at) == stretches_over(stretches, line, at)
  }

  claim every way: Way {
    if is_one_drive(stretches, way) { is_one_drive(result, way) }
  }

  var driven = List<Stretch>()
  for done, stretch in stretches {
    invariant if done == 0 {
      driven.size == 0
    } else {
      driven.last()?.end == stretches[done - 1].end
    }

    invariant every way: Way {
      if is_one_drive(stretches, way) { is_one_drive(driven, way) }
    }

    drive(edit driven, edit used, stretch, tank, job)
  }

  driven
}

// Adds a stretch to those that have been driven, cut just before each hundredth that the truck
// hasn't the paint for.
fn drive(edit driven: List<Stretch>, edit used: Used, stretch: Stretch, tank: Volume, job: Job) {
  claim every line: Line, at: Distance {
    stretches_over(driven, line, at)
      == stretches_over(old driven, line, at) + stretch.count_over(line, at)
  }

  claim driven.last()?.end == stretch.end
  claim every way: Way {
    if is_one_drive(old driven + [stretch], way) { is_one_drive(driven, way) }
  }

  sign = (stretch.end - stretch.start).sign()
  var rest = stretch
  while not used.after(rest, job).fits(tank, job) {
    invariant rest.end == stretch.end and (rest.end - rest.start).sign() == sign
    invariant every way: Way {
      if is_one_drive(old driven + [stretch], way) { is_one_drive(driven + [rest], way) }
    }

    invariant every line: Line, at: Distance {
      stretches_over(driven, line, at) + rest.count_over(line, at)
        == stretches_over(old driven, line, at) + stretch.count_over(line, at)
    }

    length = rest.length().partition_point(done => {
      used.after(Stretch { ..rest, end: rest.start + sign * (done + 1) }, job).fits(tank, job)
    })

    place = rest.start + sign * length
    if length > 0 { driven.push(Stretch { ..rest, end: place }) }
    rest = Stretch { ..rest, start: place, starts_with_refill: true }
    used = Used {}
  }

  driven.push(rest)
  used = used.after(rest, job)
}
