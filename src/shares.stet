// Chooses the lanes to drive in, and gives each part of each pass to one run.
import ./arrows { Way }
import ./distance { Distance }
import ./lanes { Lane }
import ./parts { Line, Part, parts_over }

// What one run paints. It has no `lane` if the road has to be closed for it. `upper` and `lower`
// are the parts on each side of the truck, as the page shows them.
pub data Share { lane: Int?, way: Way, upper: List<Part> = [], lower: List<Part> = [] }

pub spec fn Share.count_over(self, line: Line, at: Int) -> Int {
  parts_over(@upper, line, at) + parts_over(@lower, line, at)
}

pub spec fn shares_over(shares: [Share], line: Line, at: Int) -> Int {
  shares.sum(share => share.count_over(line, at))
}

// True if the truck may go `way` in that lane, or on a closed road.
pub spec fn is_with_traffic(lane: Int?, way: Way, lanes: [Lane]) -> Bool {
  index = lane else return way == :forward
  lanes.get(index) is some(driven) and driven.is_one_way(way)
}

// Returns the shares in the order that they're chosen.
pub fn divide(parts: [Part], lanes: [Lane], pass_count: Size) -> List<Share> {
  claim every line: Line, at: Distance {
    shares_over(result, line, at) == parts_over(parts, line, at)
  }

  claim every share in result { is_with_traffic(share.lane, share.way, lanes) }

  chosen = choose_lanes(parts, lanes)
  turns = Map.of_pairs(List.filled_by(chosen.size, turn => (chosen[turn], turn)))
  var shares = chosen.map(lane => {
    Share { lane, way: lanes[lane].traffic() else panic("only a one-way lane is chosen") }
  })

  shares.grow_by(pass_count, Share { lane: none, way: :forward })
  prove every share in shares { share.upper.size == 0 and share.lower.size == 0 }
  for done, part in parts {
    invariant every line: Line, at: Distance {
      shares_over(shares, line, at) == parts_over(parts[..done], line, at)
    }

    first_turn = part.lanes().filter_map(lane => turns.get(lane)).min()
    edit share = shares[first_turn else (chosen.size + part.line.pass)]
    is_below = share.lane is not none and share.lane == part.lane_above
    if is_below { share.lower.push(part) } else { share.upper.push(part) }
  }

  shares.retain(share => share.upper.size + share.lower.size > 0)
  shares
}

// `length` is how much line the lane bordered, that no run had, when the bid was made.
data Bid { lane: Int, way: Way, length: Int }

fn Bid.beats(self, other: Bid) -> Bool {
  (-@length, @way != :forward, @lane) < (-other.length, other.way != :forward, other.lane)
}

// Returns the positions of the lanes that get a run, in the order that they're chosen.
fn choose_lanes(parts: [Part], lanes: [Lane]) -> List<Int> {
  var beside = List.filled(lanes.size, List<Int>()), untaken = List.filled(lanes.size, 0)
  for index, part in parts {
    for lane in part.lanes() {
      beside[lane].push(index)
      untaken[lane] += part.length()
    }
  }

  var bids = Heap<Bid>()
  for index, lane in lanes {
    way = lane.traffic() else continue
    bids.push(Bid { lane: index, way, length: untaken[index] }, (a, b) => a.beats(b))
  }

  var chosen = List<Int>(), is_taken = List.filled(parts.size, false)
  while bids.pop((a, b) => a.beats(b)) is some(bid) and bid.length > 0 {
    // A lane only ever loses line, so its bid needn't be corrected until it's the best one.
    if bid.length != untaken[bid.lane] {
      bids.push(Bid { ..bid, length: untaken[bid.lane] }, (a, b) => a.beats(b))
      continue
    }

    chosen.push(bid.lane)
    for index in beside[bid.lane] {
      if replace(edit is_taken[index], true) { continue }
      for lane in parts[index].lanes() { untaken[lane] -= parts[index].length() }
    }
  }

  chosen
}
