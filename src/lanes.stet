// Strings the spaces between lines into lanes, and judges how each lane starts and ends.
import ./arrows { Arrow, Way }
import ./distance { Distance }
import ./job { Length }
import ./matching
import ./passes { Tracing }
import ./spaces { Border, Space }
import ./step { Step, is_unbroken }
import ./yellow_lines { YellowLines }

pub table Ending | label: Str {
  plan_edge      | "plan edge"
  taper          | "taper"
  entry          | "entry"
  turn           | "turn"
  vanishes       | "NO TAPER"
}

// Either end of a lane. `row` is the sketch's line just inside the lane's upper side.
pub data LaneEnd { at: Distance, row: Int, ending: Ending }

// `above` and `below` are the positions of the passes along its sides. Its `borders` run from its
// start to its end.
pub data Lane {
  start: LaneEnd,
  end: LaneEnd,
  arrows: List<Arrow>,
  above: List<Int>,
  below: List<Int>,
  borders: List<Border>,
}

pub fn Lane.vanishing_ends(self) -> List<LaneEnd> {
  claim every end: LaneEnd {
    result.has(end) == (end.ending == :vanishes and (end == @start or end == @end))
  }

  [@start, @end].filter(end => end.ending == :vanishes)
}

// True if the lane has an arrow for going `way`, and none for going the other way.
pub spec fn Lane.is_one_way(self, way: Way) -> Bool {
  @arrows.has(:forward) == (way == :forward) and @arrows.has(:backward) == (way == :backward)
}

// Returns none unless the lane has just one of `<` and `>`.
pub fn Lane.traffic(self) -> Way? {
  claim every way: Way { (result == way) == @is_one_way(way) }

  match (@arrows.has(:backward), @arrows.has(:forward)) {
    (true, false) => :backward
    (false, true) => :forward
    else => none
  }
}

type Side = start | end

// Traffic may leave a lane at either end, unless its arrows say that it only goes one way.
fn is_only_entered(lane: Space, side: Side) -> Bool {
  match side {
    :start => lane.has(:forward) and not lane.has(:backward)
    :end => lane.has(:backward) and not lane.has(:forward)
  }
}

table ending(is_closed: Bool, is_plan_edge: Bool, is_entry: Bool, has_turn: Bool) -> Ending {
  true | _    | _    | _    => :taper
  _    | true | _    | _    => :plan_edge
  _    | _    | true | _    => :entry
  _    | _    | _    | true => :turn
  _    | _    | _    | _    => :vanishes
}

// An end is flagged just when it's open, inside the plan, has no turn arrow within reach, and may
// have traffic driving toward it.
spec fn is_judged(
  end: LaneEnd,
  lane: Space,
  side: Side,
  at: Distance,
  is_plan_edge: Bool,
  reach: Length,
) -> Bool {
  span = if side == :start { lane.opening } else { lane.closing }
  is_open = span.bottom - span.top > 1
  toward = if side == :start { Arrow.backward } else { Arrow.forward }
  away = if side == :start { Arrow.forward } else { Arrow.backward }
  has_traffic =
    lane.arrows.any(found => found.1 == toward) or lane.arrows.all(found => found.1 != away)
  has_no_turn =
    lane.arrows.all(found => found.1 != :turn or found.0 < at - reach or found.0 > at + reach)
  end.at == at
    and (end.ending == :vanishes) == (is_open and not is_plan_edge and has_no_turn and has_traffic)
}

// An end is at the plan's edge if nothing is drawn more than a step beyond it, or more than the
// reach.
spec fn has_verdicts(found: Lane, lane: Space, steps: [Step], reach: Length) -> Bool {
  from = steps[lane.first].from
  to = steps[lane.last].to
  is_first = is_blank(steps[..max(lane.first - 1, 0)]) and is_drawn_from(steps, from - reach)
  is_last = is_blank(steps[min(lane.last + 2, steps.size)..]) and is_drawn_to(steps, to + reach)
  is_judged(found.start, lane, :start, from, is_first, reach)
    and is_judged(found.end, lane, :end, to, is_last, reach)
}

spec fn is_blank(steps: [Step]) -> Bool {
  every step in steps { step.pieces.size == 0 }
}

spec fn is_drawn_from(steps: [Step], limit: Int) -> Bool {
  every step in steps { step.pieces.size == 0 or step.from >= limit }
}

spec fn is_drawn_to(steps: [Step], limit: Int) -> Bool {
  every step in steps { step.pieces.size == 0 or step.to <= limit }
}

// Returns the lanes in the order that they start, and from the top where several start together.
pub fn find(steps: [Step], tracing: Tracing, reach: Length) -> List<Lane> {
  require is_unbroken(steps)

  // Both ends of each lane are judged, and every verdict is kept.
  claim if any step in steps { not step.pieces.is_empty() } {
    chains = chain(steps, tracing, reach)
    result.size == chains.size
      and every i, lane in chains { has_verdicts(result[i], lane, steps, reach) }
  }

  // However long a column is, the plan's edge excuses no end that the road goes well beyond.
  claim every lane in result {
    (lane.start.ending != :plan_edge or is_drawn_from(steps, lane.start.at - reach))
      and (lane.end.ending != :plan_edge or is_drawn_to(steps, lane.end.at + reach))
  }

  first_drawn = steps.find_where(step => not step.pieces.is_empty()) else return []
  last_drawn = steps.find_last_where(step => not step.pieces.is_empty()) else return []
  prove every limit: Int {
    is_drawn_from(steps, limit) == (steps[first_drawn].from >= limit)
  }

  prove every limit: Int { is_drawn_to(steps, limit) == (steps[last_drawn].to <= limit) }

  chain(steps, tracing, reach).map(lane => {
    from = steps[lane.first].from
    to = steps[lane.last].to

    // Lines needn't end evenly at the plan's edges, since a broken one may have a gap there.
    is_first = lane.first <= first_drawn + 1 and from - steps[first_drawn].from <= reach
    is_last = lane.last >= last_drawn - 1 and steps[last_drawn].to - to <= reach
    Lane {
      start: judge(lane, :start, from, is_first, reach),
      end: judge(lane, :end, to, is_last, reach),
      arrows: Arrow.all.filter(arrow => lane.has(arrow)),
      above: lane.above.keys(),
      below: lane.below.keys(),
      borders: lane.borders,
    }
  })
}

fn judge(lane: Space, side: Side, at: Distance, is_plan_edge: Bool, reach: Length) -> LaneEnd {
  claim is_judged(result, lane, side, at, is_plan_edge, reach)

  span = if side == :start { lane.opening } else { lane.closing }
  is_entry = is_only_entered(lane, side)
  has_turn = lane.turns_near(at, reach)
  LaneEnd {
    at,
    row: span.top + 1,
    ending: ending(not span.has_room(), is_plan_edge, is_entry, has_turn),
  }
}

// Where a line starts or stops, the spaces beside it are replaced. This returns each chain of
// spaces that replace one another as a single space.
fn chain(steps: [Step], tracing: Tracing, reach: Length) -> List<Space> {
  yellows = YellowLines.new(steps, tracing, reach)
  var chains = List<Space>(), closed_after = Map<Int, List<Int>>()
  for opened in spaces.find(steps, tracing).chunks_by(space => space.first) {
    first = opened[0].first
    closed = closed_after.get(first - 1) else []
    for at, continued in match_spaces(chains, closed, opened, steps[first].from, yellows, reach) {
      id = continued else chains.size
      if continued is none { chains.push(opened[at]) } else { chains[id].append(opened[at]) }
      closed_after.get_or_insert(opened[at].last, []).push(id)
    }
  }

  // A space that's only in the link between two pages isn't on the road.
  chains.retain(lane => steps[lane.first].from < steps[lane.last].to)
  chains
}

// For each space that has opened at `place`, returns the chain that goes on into it. A lane that
// would meet oncoming traffic is the last to go on, going by its arrows and then by the yellow
// line. Of the others, one with no turn arrow nearby goes on before one that has, and then the one
// that's most in line.
fn match_spaces(
  chains: [Space],
  closed: [Int],
  opened: [Space],
  place: Distance,
  yellows: YellowLines,
  reach: Length,
) -> List<Int?> {
  var pairs = List<(Int, Int)>()
  for id in closed {
    for at, space in opened {
      before = chains[id].closing
      if before.has_room() and space.opening.has_room() and before.overlap(space.opening) > 0 {
        pairs.push((id, at))
      }
    }
  }

  pairs.sort_by(((id, at)) => {
    before = chains[id]
    after = opened[at]
    turns = Int(before.turns_near(place, reach)) + Int(after.turns_near(place, reach))
    oncoming = (are_opposed(before, after), yellows.is_crossed(before, after))
    (oncoming, turns, -before.closing.overlap(after.opening), before.closing.top)
  })

  matching.greedy(pairs, opened.size)
}

// Returns true if both spaces are one-way, and their traffic goes opposite ways.
fn are_opposed(a: Space, b: Space) -> Bool {
  (is_only_entered(a, :start) and is_only_entered(b, :end))
    or (is_only_entered(a, :end) and is_only_entered(b, :start))
}
