// Strings the spaces between lines into lanes, and judges how each lane starts and ends.
import ./distance { Distance }
import ./matching
import ./passes { Tracing }
import ./spaces { Space, Span }
import ./step { Step }

pub table Ending | label: Str {
  plan_edge      | "plan edge"
  taper          | "taper"
  vanishes       | "NO TAPER"
}

// Either end of a lane. `row` is the sketch's line just inside the lane's upper side.
pub data End { at: Distance, row: Int, ending: Ending }

// `above` and `below` are the positions of the passes along its sides.
pub data Lane { start: End, end: End, above: List<Int>, below: List<Int> }

pub fn Lane.vanishing_ends(self) -> List<End> {
  [@start, @end].filter(end => end.ending == :vanishes)
}

table ending(is_plan_edge: Bool, is_closed: Bool) -> Ending {
  _    | true => :taper
  true | _    => :plan_edge
  _    | _    => :vanishes
}

// Returns the lanes in the order that they start, and from the top where several start together.
pub fn find(steps: [Step], tracing: Tracing) -> List<Lane> {
  first_drawn = steps.find_where(step => not step.pieces.is_empty()) else return []
  last_drawn = steps.find_last_where(step => not step.pieces.is_empty()) else return []

  // Lines needn't end evenly at the plan's edges, since a broken one may have a gap there.
  chain(spaces.find(steps, tracing)).map(space => Lane {
    start: judge(steps[space.first].from, space.opening, space.first <= first_drawn + 1),
    end: judge(steps[space.last].to, space.closing, space.last >= last_drawn - 1),
    above: space.above.keys(),
    below: space.below.keys(),
  })
}

fn judge(at: Distance, span: Span, is_plan_edge: Bool) -> End {
  End { at, row: span.top + 1, ending: ending(is_plan_edge, not span.has_room()) }
}

// Where a line starts or stops, the spaces beside it are replaced. This returns each chain of
// spaces that replace one another as a single space.
fn chain(spaces: [Space]) -> List<Space> {
  var chains = List<Space>(), closed_after = Map<Int, List<Int>>()
  for opened in spaces.chunks_by(space => space.first) {
    closed = closed_after.get(opened[0].first - 1) else []
    for at, continued in match_spaces(chains, closed, opened) {
      id = continued else chains.size
      if continued is none { chains.push(opened[at]) } else { chains[id].append(opened[at]) }
      closed_after.get_or_insert(opened[at].last, []).push(id)
    }
  }

  chains
}

// For each space that has opened, returns the chain that goes on into it: the one most in line.
fn match_spaces(chains: [Space], closed: [Int], opened: [Space]) -> List<Int?> {
  var pairs = List<(Int, Int)>()
  for id in closed {
    for at, space in opened {
      before = chains[id].closing
      if before.has_room() and space.opening.has_room() and before.overlap(space.opening) > 0 {
        pairs.push((id, at))
      }
    }
  }

  pairs.sort_by(
    ((id, at)) => (-chains[id].closing.overlap(opened[at].opening), chains[id].closing.top)
  )
  matching.greedy(pairs, opened.size)
}
