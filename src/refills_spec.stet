// What the claims about refills mean, and then the lemmas for their proofs. None of this is run,
// and it works out the paint for itself, so that a slip in refills.stet can't change it too.
part of refills

// True if, between fills, the truck never needs more of a color than its tank holds.
pub spec fn never_runs_out(route: [Run], color: Color, tank: Volume, job: Job) -> Bool {
  last = route.last() else return true
  earlier = route[..route.size - 1]
  never_runs_out(earlier, color, tank, job)
    and lasts(carried_over(earlier, color, job), last.stretches, color, tank, job)
}

// True if a run has no refill when there's enough left for it, and none past its start when a full
// tank is enough.
pub spec fn refills_only_as_needed(route: [Run], tank: Volume, job: Job) -> Bool {
  last = route.last() else return true
  earlier = route[..route.size - 1]
  refills_only_as_needed(earlier, tank, job)
    and (if is_enough_left(earlier, last.stretches, tank, job) { has_no_refill(last.stretches) })
    and (if is_one_tankful(last.stretches, tank, job) { has_no_refill(last.stretches[1..]) })
}

// True if a run has the lane and the way that it had `before`, and is still one drive.
spec fn goes_as(run: Run, before: Run) -> Bool {
  run.lane == before.lane
    and run.way == before.way
    and if is_one_drive(before.stretches, run.way) { is_one_drive(run.stretches, run.way) }
}

// True if a run has its turn, its start, its stop and its paint from `before`.
spec fn paints_as(run: Run, before: Run) -> Bool {
  run.number == before.number
    and run.start() == before.start()
    and run.end() == before.end()
    and has_same_paint(run.stretches, before.stretches)
}

spec fn has_same_paint(a: [Stretch], b: [Stretch]) -> Bool {
  every line: Line, at: Distance { stretches_over(a, line, at) == stretches_over(b, line, at) }
}

// True if there are just `count` stretches, and the only refill is any top-up at their start.
spec fn is_uncut(driven: [Stretch], count: Int, tops_up: Bool) -> Bool {
  driven.size == count and every i, one in driven { one.starts_with_refill == (tops_up and i == 0) }
}

spec fn carried_over(route: [Run], color: Color, job: Job) -> Int {
  last = route.last() else return 0
  since_fill(carried_over(route[..route.size - 1], color, job), last.stretches, color, job)
}

// True if that's no more than the tank holds, at the end of each of the stretches.
spec fn lasts(carried: Int, stretches: [Stretch], color: Color, tank: Volume, job: Job) -> Bool {
  stretches.size == 0
    or (since_fill(carried, stretches, color, job) * 100 <= tank * job.coverage
      and lasts(carried, stretches[..stretches.size - 1], color, tank, job))
}

// What's been needed since the last fill, after some stretches, if it was `carried` before them.
spec fn since_fill(carried: Int, stretches: [Stretch], color: Color, job: Job) -> Int {
  last = stretches.last() else return carried
  before = since_fill(carried, stretches[..stretches.size - 1], color, job)
  (if last.starts_with_refill { 0 } else { before }) + needs(last, color, job)
}

// True if what's left after the `earlier` runs is enough for all of the stretches.
spec fn is_enough_left(earlier: [Run], stretches: [Stretch], tank: Volume, job: Job) -> Bool {
  every color: Color {
    (carried_over(earlier, color, job) + all_need(stretches, color, job)) * 100
      <= tank * job.coverage
  }
}

spec fn is_one_tankful(stretches: [Stretch], tank: Volume, job: Job) -> Bool {
  every color: Color { all_need(stretches, color, job) * 100 <= tank * job.coverage }
}

spec fn has_no_refill(stretches: [Stretch]) -> Bool {
  every stretch in stretches { not stretch.starts_with_refill }
}

spec fn all_need(stretches: [Stretch], color: Color, job: Job) -> Int {
  stretches.sum(stretch => needs(stretch, color, job))
}

spec fn needs(stretch: Stretch, color: Color, job: Job) -> Int {
  side_needs(stretch.left, stretch, color, job) + side_needs(stretch.right, stretch, color, job)
}

spec fn side_needs(side: Line?, stretch: Stretch, color: Color, job: Job) -> Int {
  claim result >= 0

  line = side else return 0
  if line.color != color { return 0 }

  from = min(stretch.start, stretch.end)
  to = max(stretch.start, stretch.end)
  first = line.first_dash else from
  proof dashes_only_grow(from - first, to - first, job)
  whole = to - from
  dashes =
    under_dashes(to - first, job.dash, job.gap) - under_dashes(from - first, job.dash, job.gap)
  match line.pattern {
    :solid => whole
    :broken => dashes
    :double_solid => 2 * whole
    :double_broken => 2 * dashes
    :solid_over_broken | :broken_over_solid => whole + dashes
  }
}

spec fn Used.of_color(self, color: Color) -> Int {
  if color == :white { @white } else { @yellow }
}

// True if the truck gets from `before` to this by driving the stretches, and never runs out.
spec fn Used.follows(self, before: Used, stretches: [Stretch], tank: Volume, job: Job) -> Bool {
  every color: Color {
    @of_color(color) == since_fill(before.of_color(color), stretches, color, job)
      and lasts(before.of_color(color), stretches, color, tank, job)
  }
}

// True if this is what was used `before`, and all that the stretches need.
spec fn Used.is_sum(self, before: Used, stretches: [Stretch], job: Job) -> Bool {
  every color: Color {
    @of_color(color) == before.of_color(color) + all_need(stretches, color, job)
  }
}

// True if the truck gets from `before` to this by driving one stretch, with any refill at its
// start.
spec fn Used.is_after(self, before: Used, stretch: Stretch, job: Job) -> Bool {
  every color: Color {
    @of_color(color)
      == (if stretch.starts_with_refill { 0 } else { before.of_color(color) })
        + needs(stretch, color, job)
  }
}

spec fn Used.has_paint_for_all(self, stretches: [Stretch], tank: Volume, job: Job) -> Bool {
  every color: Color {
    (@of_color(color) + all_need(stretches, color, job)) * 100 <= tank * job.coverage
  }
}

spec fn Used.has_paint_for(self, stretch: Stretch, tank: Volume, job: Job) -> Bool {
  every color: Color {
    ((if stretch.starts_with_refill { 0 } else { @of_color(color) }) + needs(stretch, color, job))
        * 100
      <= tank * job.coverage
  }
}

proof fn dashes_only_grow(shorter: Int, longer: Int, job: Job) {
  require shorter <= longer
  claim under_dashes(shorter, job.dash, job.gap) <= under_dashes(longer, job.dash, job.gap)
  decreases longer - shorter

  if shorter < longer { dashes_only_grow(shorter, longer - 1, job) }
}

proof fn cut_keeps_needs(whole: Stretch, place: Distance, job: Job) {
  require whole.start < place < whole.end or whole.end < place < whole.start
  claim every color: Color {
    needs(Stretch { ..whole, end: place }, color, job)
        + needs(Stretch { ..whole, start: place, starts_with_refill: true }, color, job)
      == needs(whole, color, job)
  }
}

proof fn refill_keeps_needs(stretch: Stretch, starts_with_refill: Bool, job: Job) {
  claim every color: Color {
    needs(Stretch { ..stretch, starts_with_refill }, color, job) == needs(stretch, color, job)
  }
}

proof fn needs_no_more(stretches: [Stretch], done: Int, job: Job) {
  require 0 <= done < stretches.size
  claim every color: Color {
    all_need(stretches[..done], color, job) + needs(stretches[done], color, job)
      <= all_need(stretches, color, job)
  }
}
