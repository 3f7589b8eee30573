// Everything that's worked out from a sketch.
import ./job { Job }
import ./lanes { Lane }
import ./passes { Pass }
import ./road { Road }

pub data Takeoff { job: Job, road: Road, passes: List<Pass>, lanes: List<Lane> }

pub fn read(sketch: Str, job: Job) -> Takeoff {
  plan = road.read(sketch, job.reach)
  tracing = passes.trace(plan.steps)
  found = lanes.find(plan.steps, tracing, job.reach)
  Takeoff { job, road: plan, passes: tracing.passes, lanes: found }
}

pub fn Takeoff.has_flags(self) -> Bool {
  not @road.disagreements.is_empty() or @lanes.any(lane => not lane.vanishing_ends().is_empty())
}
