// Works out how much paint the passes take. Lengths and volumes are in hundredths.
import ./distance { Distance }
import ./job { Job, Length }
import ./passes { Leg, Pass }
import ./pattern { Color, Stroke }

// Returns the length that one gun paints, over `length` of road. A broken line starts with a dash.
pub fn stroke_length(stroke: Stroke, length: Distance, job: Job) -> Distance {
  match stroke {
    :solid => length
    :broken => {
      cycle = job.dash + job.gap
      length / cycle * job.dash + min(length % cycle, job.dash)
    }
  }
}

// Returns the painted length of a single line, or of each half of a double one, from the top.
pub fn halves(leg: Leg, job: Job) -> List<Distance> {
  upper = stroke_length(leg.pattern.upper, leg.length(), job)
  match leg.pattern.lower {
    none => [upper]
    some(lower) => [upper, stroke_length(lower, leg.length(), job)]
  }
}

pub fn total_length(passes: [Pass], color: Color, job: Job) -> Int {
  var total = 0
  for pass in passes {
    if pass.color() == color { total += pass.legs.sum(leg => halves(leg, job).sum()) }
  }

  total
}

// Rounds up, so that the paint doesn't run out.
pub fn volume(painted: Int, coverage: Length) -> Int { (painted * 100).ceil_div(coverage) }
