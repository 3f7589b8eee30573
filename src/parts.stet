// Cuts the passes into parts, each of which has the same lanes beside it all along.
import ./distance { Distance, max_distance }
import ./lanes { Lane }
import ./passes { Leg, Pass }
import ./pattern { Color, Pattern }

// What the truck paints on one side. `pass` is a position. If the line has dashes, `first_dash` is
// where its leg starts, which fixes them all, whoever paints them and in which direction.
pub data Line { pass: Int, color: Color, pattern: Pattern, first_dash: Distance? }
  where (first_dash is not none) == pattern.has_dashes()

pub fn Line.new(pass: Int, color: Color, leg: Leg) -> Line {
  first_dash: Distance? = if leg.pattern.has_dashes() { leg.from } else { none }
  Line { pass, color, pattern: leg.pattern, first_dash }
}

// `lane_above` and `lane_below` are the positions of the lanes that border it.
pub data Part { line: Line, from: Distance, to: Distance, lane_above: Int?, lane_below: Int? }
  where from < to

pub fn Part.length(self) -> Distance { @to - @from }

pub fn Part.lanes(self) -> List<Int> { [@lane_above, @lane_below].filter_map(lane => lane) }

// A lane that borders a pass from one place to another.
data Neighbor { lane: Int, from: Distance, to: Distance }

// The lanes on each side of a pass, in order along the road.
data Neighbors { above: List<Neighbor> = [], below: List<Neighbor> = [] }

// The number of legs that call for `line` over the hundredth that starts `at` a distance.
pub spec fn legs_over(passes: [Pass], line: Line, at: Int) -> Int {
  pass = passes.get(line.pass) else return 0
  if line.color == pass.color() { pass.legs.count(leg => calls_for(leg, line, at)) } else { 0 }
}

spec fn calls_for(leg: Leg, line: Line, at: Int) -> Bool {
  leg.from <= at < leg.to
    and line.pattern == leg.pattern
    and if leg.pattern is :solid | :double_solid {
      line.first_dash is none
    } else {
      line.first_dash == leg.from
    }
}

pub spec fn parts_over(parts: [Part], line: Line, at: Int) -> Int {
  parts.count(part => part.line == line and part.from <= at < part.to)
}

pub fn cut(passes: [Pass], lanes: [Lane]) -> List<Part> {
  claim every line: Line, at: Distance {
    parts_over(result, line, at) == legs_over(passes, line, at)
  }

  neighbors = find_neighbors(passes.size, lanes)
  var parts = List<Part>()
  for index, pass in passes { parts.append(cut_pass(index, pass, neighbors[index])) }

  parts
}

fn cut_pass(index: Int, pass: Pass, neighbors: Neighbors) -> List<Part> {
  claim every line: Line, at: Distance {
    parts_over(result, line, at)
      == if line.pass == index and line.color == pass.color() {
        pass.legs.count(leg => calls_for(leg, line, at))
      } else {
        0
      }
  }

  color = pass.color()
  var parts = List<Part>()
  for leg in pass.legs {
    parts.append(cut_leg(leg, Line(index, color, leg), neighbors))
  }

  parts
}

fn find_neighbors(pass_count: Size, lanes: [Lane]) -> List<Neighbors> {
  var found = List.filled(pass_count, Neighbors {})
  for index, lane in lanes {
    for border in lane.borders {
      neighbor = Neighbor { lane: index, from: border.from, to: border.to }
      if border.above is some(pass) { found[pass].below.push(neighbor) }
      if border.below is some(pass) { found[pass].above.push(neighbor) }
    }
  }

  for edit neighbors in found {
    neighbors.above.sort_by(neighbor => neighbor.from)
    neighbors.below.sort_by(neighbor => neighbor.from)
  }

  found
}

fn cut_leg(leg: Leg, line: Line, neighbors: Neighbors) -> List<Part> {
  claim every other: Line, at: Distance {
    parts_over(result, other, at) == if other == line and leg.from <= at < leg.to { 1 } else { 0 }
  }

  var parts = List<Part>(), from = leg.from
  while from < leg.to {
    invariant leg.from <= from <= leg.to and every other: Line, at: Distance {
      parts_over(parts, other, at) == if other == line and leg.from <= at < from { 1 } else { 0 }
    }

    (lane_above, above_until) = lane_at(neighbors.above, from)
    (lane_below, below_until) = lane_at(neighbors.below, from)
    to = min(leg.to, min(above_until, below_until))
    parts.push(Part { line, from, to, lane_above, lane_below })
    from = to
  }

  parts
}

// Returns the lane on one side of the hundredth that starts `at` a place, and how far that holds.
fn lane_at(side: [Neighbor], at: Distance) -> (Int?, Distance) {
  next =
    side.get(side.partition_point(neighbor => neighbor.to <= at)) else return (none, max_distance)
  if next.from <= at { (next.lane, next.to) } else { (none, next.from) }
}
