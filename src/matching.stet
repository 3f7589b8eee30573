// Decides what continues what, when several lines or lanes could.

// Takes each (earlier, later) pair in turn, unless one of its two is already taken. Returns the
// earlier partner of each of the `later_count` later ones.
pub fn greedy(pairs: [(Int, Int)], later_count: Size) -> List<Int?> {
  var partners = List.filled<Int?>(later_count, none), taken = Set<Int>()
  for (earlier, later) in pairs {
    if taken.has(earlier) or partners[later] is not none { continue }
    taken.add(earlier)
    partners[later] = earlier
  }

  partners
}

expect greedy([(7, 1), (7, 0), (8, 1), (9, 0)], 3) == [9, 7, none]
