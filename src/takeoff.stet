// Everything that's worked out from a sketch.
import ./comebacks
import ./distance { Distance }
import ./job { Job }
import ./joins { first_drawn_over }
import ./lanes { Lane }
import ./passes { Pass, painted_over }
import ./page
import ./pattern { Pattern }
import ./road { Road }

pub data Takeoff { job: Job, road: Road, passes: List<Pass>, lanes: List<Lane> }

pub fn read(sketch: Str, job: Job) -> Takeoff {
  // Wherever the pages are cut, the truck goes over a place once for each line that the first page
  // to draw that place has there, and paints each in the pattern that it shows.
  claim if succeeds {
    page.read_all(sketch, job.reach) returns pages and every at: Distance {
      painted_over(result.passes, at, none) == first_drawn_over(pages, at, none)
        and every pattern: Pattern {
          painted_over(result.passes, at, pattern) >= first_drawn_over(pages, at, pattern)
        }
    }
  }

  claim if succeeds {
    road.read(sketch, job.reach) returns plan and result.road == plan
  }

  // No lane that's found is left out.
  claim if succeeds {
    result.job == job
      and result.lanes == lanes.find(result.road.steps, passes.trace(result.road.steps), job.reach)
  }

  plan = road.read(sketch, job.reach)
  tracing = passes.trace(plan.steps)
  comebacks.refuse_doubtful(tracing.passes, plan.steps, sketch)
  found = lanes.find(plan.steps, tracing, job.reach)
  Takeoff { job, road: plan, passes: tracing.passes, lanes: found }
}

pub spec fn Takeoff.has_vanishing_lane(self) -> Bool {
  any lane in @lanes {
    lane.start.ending == :vanishes or lane.end.ending == :vanishes
  }
}

pub fn Takeoff.has_flags(self) -> Bool {
  claim result == (@has_vanishing_lane() or @road.disagreements.size > 0)

  not @road.disagreements.is_empty() or @lanes.any(lane => not lane.vanishing_ends().is_empty())
}
