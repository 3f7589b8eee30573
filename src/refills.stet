// Finds where the truck has to fill its tanks. Paint is measured by the length that it covers.
//
// `add` drives each run in turn, and `drive_run` tops up first if the job calls for it. `drive`
// then cuts a stretch wherever the truck runs dry, and starts the rest of it with a refill. The
// terms that the claims use, and the lemmas, are in refills_spec.stet.
part refills_spec

import ./arrows { Way }
import ./distance { Distance }
import ./job { Job, Length, Volume }
import ./paint { under_dashes }
import ./parts { Line }
import ./passes { Leg }
import ./pattern { Color }
import ./runs { Run, Stretch, is_one_drive, runs_over, stretches_over }

// The truck starts full, and what's left carries over between runs.
pub fn add(edit route: [Run], tank: Volume, job: Job) {
  require is_big_enough(tank, job.coverage)
  claim every line: Line, at: Distance {
    runs_over(route, line, at) == runs_over(old route, line, at)
  }

  claim route.size == (old route).size and every i, run in route { goes_as(run, (old route)[i]) }
  claim every i, run in route { paints_as(run, (old route)[i]) }
  claim every color: Color { never_runs_out(route, color, tank, job) }
  claim if job.tops_up { refills_only_as_needed(route, tank, job) }

  var used = Used {}
  for done, edit run in route {
    invariant every color: Color {
      used.of_color(color) == carried_over(route[..done], color, job)
        and never_runs_out(route[..done], color, tank, job)
    }

    invariant if job.tops_up { refills_only_as_needed(route[..done], tank, job) }

    run.stretches = drive_run(run.stretches, edit used, tank, job)
  }
}

fn drive_run(stretches: [Stretch], edit used: Used, tank: Volume, job: Job) -> List<Stretch> {
  claim has_same_paint(result, stretches)
  claim every way: Way {
    if is_one_drive(stretches, way) { is_one_drive(result, way) }
  }

  claim result.first()?.start == stretches.first()?.start
  claim result.last()?.end == stretches.last()?.end
  claim used.follows(old used, result, tank, job)
  claim every color: Color {
    all_need(result, color, job) == all_need(stretches, color, job)
  }

  claim if (old used).has_paint_for_all(stretches, tank, job) { has_no_refill(result) }
  claim if job.tops_up and is_one_tankful(stretches, tank, job) {
    every i in 1..result.size { not result[i].starts_with_refill }
  }

  // Even after a top-up, a run that needs more than a full tank has refills on the way.
  tops_up = job.tops_up and used.needs_top_up(stretches, tank, job)
  spec at_start = if tops_up { Used {} } else { used }
  var driven = List<Stretch>()
  for done, stretch in stretches {
    invariant driven.last()?.end == stretches[..done].last()?.end

    // If the truck sets off with enough, no stretch is cut.
    invariant if at_start.has_paint_for_all(stretches, tank, job) {
      is_uncut(driven, done, tops_up)
        and if done == 0 { used == old used } else { used.is_sum(at_start, stretches[..done], job) }
    }

    proof needs_no_more(stretches, done, job)
    proof refill_keeps_needs(stretch, tops_up and done == 0, job)
    next = Stretch { ..stretch, starts_with_refill: tops_up and done == 0 }
    drive(edit driven, edit used, next, tank, job)
  }

  driven
}

// Adds a stretch to those that have been driven, cut just before each hundredth that the truck
// hasn't the paint for.
fn drive(edit driven: List<Stretch>, edit used: Used, stretch: Stretch, tank: Volume, job: Job) {
  claim every line: Line, at: Distance {
    stretches_over(driven, line, at)
      == stretches_over(old driven, line, at) + stretch.count_over(line, at)
  }

  claim driven.first()?.start == ((old driven).first()?.start else stretch.start)
  claim driven.last()?.end == stretch.end
  claim every color: Color {
    all_need(driven, color, job) == all_need(old driven, color, job) + needs(stretch, color, job)
  }

  claim if (old used).has_paint_for(stretch, tank, job) {
    driven == old driven + [stretch] and used.is_after(old used, stretch, job)
  }

  claim every way: Way {
    if is_one_drive(old driven + [stretch], way) { is_one_drive(driven, way) }
  }

  claim every first: Used {
    if (old used).follows(first, old driven, tank, job) { used.follows(first, driven, tank, job) }
  }

  var rest = stretch
  while not used.can_paint(rest, tank, job) {
    invariant every line: Line, at: Distance {
      stretches_over(driven, line, at) + rest.count_over(line, at)
        == stretches_over(old driven, line, at) + stretch.count_over(line, at)
    }

    invariant every first: Used {
      if (old used).follows(first, old driven, tank, job) { used.follows(first, driven, tank, job) }
    }

    invariant every color: Color {
      all_need(driven, color, job) + needs(rest, color, job)
        == all_need(old driven, color, job) + needs(stretch, color, job)
    }

    place = used.runs_out_at(rest, tank, job)
    if place != rest.start {
      painted = Stretch { ..rest, end: place }
      proof cut_keeps_needs(rest, place, job)
      driven.push(painted)
      used = used.after(painted, job)
    }

    proof refill_keeps_needs(rest, true, job)
    rest = Stretch { ..rest, start: place, starts_with_refill: true }
  }

  driven.push(rest)
  used = used.after(rest, job)
}

// Returns how far the truck gets in a stretch that it can't finish, by binary search.
fn Used.runs_out_at(self, stretch: Stretch, tank: Volume, job: Job) -> Distance {
  claim stretch.start <= result < stretch.end or stretch.end < result <= stretch.start
  claim result == stretch.start or @has_paint_for(Stretch { ..stretch, end: result }, tank, job)

  var reached = stretch.start, too_far = stretch.end
  while (too_far - reached).abs() > 1 {
    invariant stretch.start <= reached < too_far <= stretch.end
      or stretch.end <= too_far < reached <= stretch.start

    // The truck can always get to `reached`, whatever the search has passed over.
    invariant reached == stretch.start
      or @has_paint_for(Stretch { ..stretch, end: reached }, tank, job)

    middle = (reached + too_far) / 2
    if @can_paint(Stretch { ..stretch, end: middle }, tank, job) {
      reached = middle
    } else {
      too_far = middle
    }
  }

  reached
}

// The paint that's been used since the last fill.
data Used { white: Int = 0, yellow: Int = 0 }

// A full truck has nothing to top up, even for a run that needs more than it holds.
fn Used.needs_top_up(self, stretches: [Stretch], tank: Volume, job: Job) -> Bool {
  claim result == (self != Used {} and not @has_paint_for_all(stretches, tank, job))

  var at_stop = self
  for done, stretch in stretches {
    invariant at_stop.is_sum(self, stretches[..done], job)

    at_stop.white += paint_for(stretch, :white, job)
    at_stop.yellow += paint_for(stretch, :yellow, job)
  }

  self != Used {} and not at_stop.fits(tank, job)
}

fn Used.can_paint(self, stretch: Stretch, tank: Volume, job: Job) -> Bool {
  claim result == @has_paint_for(stretch, tank, job)

  @after(stretch, job).fits(tank, job)
}

fn Used.fits(self, tank: Volume, job: Job) -> Bool {
  paint.volume(max(@white, @yellow), job.coverage) <= tank
}

fn Used.after(self, stretch: Stretch, job: Job) -> Used {
  before = if stretch.starts_with_refill { Used {} } else { self }
  Used {
    white: before.white + paint_for(stretch, :white, job),
    yellow: before.yellow + paint_for(stretch, :yellow, job),
  }
}

fn paint_for(stretch: Stretch, color: Color, job: Job) -> Int {
  claim result == needs(stretch, color, job)

  from = min(stretch.start, stretch.end)
  to = max(stretch.start, stretch.end)
  side_paint(stretch.left, from, to, color, job) + side_paint(stretch.right, from, to, color, job)
}

fn side_paint(side: Line?, from: Distance, to: Distance, color: Color, job: Job) -> Int {
  line = side else return 0
  if line.color != color { return 0 }

  first = line.first_dash else from
  paint.leg_length(Leg { from: first, to, pattern: line.pattern }, job)
    - paint.leg_length(Leg { from: first, to: from, pattern: line.pattern }, job)
}

// The least that a tank may paint, in feet or meters.
const shortest_fill = 100_00

pub fn is_big_enough(tank: Volume, coverage: Length) -> Bool {
  paint.volume(shortest_fill, coverage) <= tank
}
