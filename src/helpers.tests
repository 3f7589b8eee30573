// What the tests of several modules share.
import ./passes
import ./road

// Returns a line for each pass, such as "line 2: solid 0-50, broken 50-100".
pub fn passes_of(sketch: Str) -> List<Text> {
  passes.trace(road.read(sketch, 100_00).steps).map(pass => {
    legs = pass.legs.map(leg => "{leg.pattern.label} {leg.from / 100}-{leg.to / 100}")
    "line {pass.row}: {legs.join(", ")}"
  })
}
