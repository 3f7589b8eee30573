// Checks that two pages agree about the stretch that they both draw.
import ./distance { Distance }
import ./page { Page }
import ./pattern { clash }
import ./step { Ink, Step }

// The pages are numbered from 1. The one that's counted is the first to draw the place, which may
// be neither of the two.
pub data Disagreement { at: Distance, earlier_page: Int, later_page: Int, counted_page: Int }

// Returns the first place where the pages have different lines, or the same ones in another order,
// or where both tag a line and the tags differ.
pub fn first_difference(earlier: Page, later: Page) -> Distance? {
  for (a, b) in steady_pairs(earlier, later) {
    left = earlier.steps[a]
    right = later.steps[b]
    if inks(left) != inks(right) or have_clashing_tags(left, right) {
      return max(left.from, right.from)
    }
  }

  none
}

// Returns how many lines further on in the sketch the later page draws the top line, at the last
// place where the pages have the same lines.
pub fn row_offset(earlier: Page, later: Page) -> Int? {
  offsets = steady_pairs(earlier, later).filter_map(((a, b)) => {
    left = earlier.steps[a]
    right = later.steps[b]
    if inks(left) != inks(right) { return none }
    (try right.pieces.first()).row_in - (try left.pieces.first()).row_in
  })

  offsets.last()
}

// Returns the positions of the steps, one from each page, that can be compared.
//
// Pages at different scales can't put a change at just the same distance, so a place is only
// compared if neither page has a change or a slash within a column of it. A page's edge counts as a
// change, since a broken line can be read as reaching it or not.
fn steady_pairs(earlier: Page, later: Page) -> List<(Int, Int)> {
  var pairs = List<(Int, Int)>()
  var a = earlier.steps.partition_point(step => step.to <= later.from()), b = 0
  while a < earlier.steps.size and b < later.steps.size {
    if is_steady(earlier.steps, a) and is_steady(later.steps, b) { pairs.push((a, b)) }

    left = earlier.steps[a]
    right = later.steps[b]
    if left.to <= right.to { a += 1 }
    if right.to <= left.to { b += 1 }
  }

  pairs
}

fn inks(step: Step) -> List<Ink?> { step.pieces.map(piece => piece.ink()) }

fn have_clashing_tags(left: Step, right: Step) -> Bool {
  require left.pieces.size == right.pieces.size

  any at, piece in left.pieces { clash(piece.tag_in_force, right.pieces[at].tag_in_force) }
}

fn is_steady(steps: [Step], index: Int) -> Bool {
  if index == 0 or index == steps.size - 1 { return false }

  here = inks(steps[index])
  not here.has(:unknown) and inks(steps[index - 1]) == here and inks(steps[index + 1]) == here
}
