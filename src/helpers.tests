// What the tests of several modules share.
import ./job { Job }
import ./page { Page }
import ./road { Road }
import ./takeoff { Takeoff }

// The reach is short, so that small sketches can go beyond it.
const short_reach = 100_00

pub fn read_sketch(sketch: Str) -> Takeoff {
  takeoff.read(sketch, Job { ..job.usual(:feet), reach: short_reach })
}

// This stops short of the passes, so it also reads a road where a color is in doubt.
pub fn road_of(sketch: Str) -> Road { road.read(sketch, short_reach) }

pub fn pages_of(sketch: Str) -> List<Page> { page.read_all(sketch, short_reach) }

// Returns a line for each pass, such as "line 2: solid 0-50, broken 50-100".
pub fn passes_of(sketch: Str) -> List<Text> {
  read_sketch(sketch).passes.map(pass => {
    legs = pass.legs.map(leg => "{leg.pattern.label} {leg.from / 100}-{leg.to / 100}")
    "line {pass.row}: {legs.join(", ")}"
  })
}
