// Joins pages into one list of steps, in which each stretch of road appears once.
import ./contacts { Contact }
import ./distance { Distance }
import ./mistake { Mistake }
import ./page { Page }
import ./pattern { Pattern }
import ./repeats { Disagreement }
import ./seam_tags
import ./step { Piece, Step, count_lines, drawn_over, has_no_guides, has_same_inks, is_unbroken }

pub data Joined { steps: List<Step>, disagreements: List<Disagreement> }

// The number of lines over a place, on the first page that goes past it.
pub spec fn first_drawn_over(pages: [Page], at: Int, pattern: Pattern?) -> Int {
  if pages.first_where(page => at < page.to()) is some(page) {
    drawn_over(page.steps, at, pattern)
  } else {
    0
  }
}

// Where pages repeat a stretch, the earlier page's drawing of it is kept.
pub fn join(pages: [Page]) -> Joined {
  require not pages.is_empty()

  // The steps run from the first page's start to the furthest end, with no hole and no overlap.
  claim if succeeds {
    result.steps.size > 0 and is_unbroken(result.steps) and result.steps[0].from == pages[0].from()
  }

  claim if succeeds {
    every page in pages { page.to() <= result.steps[result.steps.size - 1].to }
  }

  claim if succeeds {
    any page in pages { page.to() == result.steps[result.steps.size - 1].to }
  }

  // Each place has the lines of one page, however many pages draw it.
  claim if succeeds {
    every at: Distance, pattern: Pattern? {
      drawn_over(result.steps, at, pattern) == first_drawn_over(pages, at, pattern)
    }
  }

  claim if succeeds and every page in pages { has_no_guides(page.steps) } {
    has_no_guides(result.steps)
  }

  // Pages are accepted if each starts on the one before it, and goes further.
  claim if every i in 1..pages.size {
    pages[i - 1].from() <= pages[i].from() <= pages[i - 1].to() < pages[i].to()
  } {
    succeeds
  }

  var steps = pages[0].steps, disagreements = List<Disagreement>(), furthest = 0
  var counted: List<Int> = [0]
  for index in 1..pages.size {
    invariant 0 <= furthest < index and steps.size > 0 and is_unbroken(steps)
    invariant steps[0].from == pages[0].from() and steps[steps.size - 1].to == pages[furthest].to()
    invariant every page in pages[..index] { page.to() <= pages[furthest].to() }
    invariant every at: Distance, pattern: Pattern? {
      drawn_over(steps, at, pattern) == first_drawn_over(pages[..index], at, pattern)
    }

    earlier = pages[furthest]
    later = pages[index]
    if later.from() < earlier.from() {
      fail Mistake(later.line, later.steps[0].column, :page_out_of_order)
    }

    if later.from() > earlier.to() {
      fail Mistake(later.line, later.steps[0].column, :page_missing)
    }

    if repeats.first_difference(earlier, later) is some(at) {
      first_to_draw = counted[counted.partition_point(page => pages[page].to() <= at)]
      disagreements.push(Disagreement {
        at,
        earlier_page: furthest + 1,
        later_page: index + 1,
        counted_page: first_to_draw + 1,
      })
    }

    if later.to() <= earlier.to() { continue }

    steps.append(continuation(earlier, later))
    counted.push(index)
    furthest = index
  }

  Joined { steps, disagreements }
}

// Returns a step of no length that leads from one page to the other, and then the later page's new
// steps.
fn continuation(earlier: Page, later: Page) -> List<Step> {
  require later.from() <= earlier.to() < later.to()
  claim result.size > 0 and is_unbroken(result)
  claim result[0].from == earlier.to() and result[result.size - 1].to == later.to()
  claim every at: Distance, pattern: Pattern? {
    drawn_over(result, at, pattern)
      == if at < earlier.to() { 0 } else { drawn_over(later.steps, at, pattern) }
  }

  claim if has_no_guides(later.steps) { has_no_guides(result) }

  seam = earlier.to()
  first_new =
    later.steps.find_where(step => step.to > seam) else panic("the later page goes further")
  var rest = copy later.steps[first_new..]
  pairs = contacts.at_seam(earlier, later, first_new)
  if later.from() < seam {
    seam_tags.move_from_repeat(edit rest[0].pieces, earlier, later, first_new)
  } else {
    seam_tags.move_from_tips(edit rest[0].pieces, pairs)
  }

  rest[0].from = seam
  rest[0].arrows.retain(placed => placed.at >= seam)
  prove every at: Distance, pattern: Pattern? {
    drawn_over(rest, at, pattern)
      == if at < seam { 0 } else { drawn_over(later.steps, at, pattern) }
  } by {
    cut_at_seam(later.steps, first_new, seam, rest, at, pattern)
  }

  yellow = contacts.yellow_rows(earlier, later)
  pieces = pairs
    .filter(((left, right)) => left.form is :line(_) and right.form is :line(_))
    .flat_map(((left, right)) => {
      links(earlier.last_step(), left.row, right.row, yellow == (left.row, right.row))
    })

  rest.insert(0, Step {
    from: seam,
    to: seam,
    column: earlier.last_step().column + 1,
    page_offset: row_offset(earlier, later, pairs),
    pieces,
  })

  rest
}

// Returns a link for each line that ends a page on `row_in`, so that lines which merge just there
// are told apart as they would be on one page. Only a yellow one can be the page's lone yellow
// line.
fn links(last: Step, row_in: Int, row_out: Int, is_lone_yellow: Bool) -> List<Piece> {
  claim every link in result { link.ink() == :unknown }

  last.arriving(row_in)
    .map(at => last.pieces[at])
    .filter(piece => not is_lone_yellow or piece.tag_in_force == :yellow)
    .map(piece => Piece { row_in, row_out, kind: :link(:unknown, i8(piece.drop())) })
}

// The pages' rows line up as their tips do, or else as their repeated stretch or their markers do.
fn row_offset(earlier: Page, later: Page, pairs: [(Contact, Contact)]) -> Int {
  if pairs.first() is some((left, right)) { return right.row - left.row }
  repeats.row_offset(earlier, later) else (later.line - earlier.line)
}

// Dropping the steps before a seam leaves just the lines that are past it.
proof fn cut_at_seam(
  steps: [Step],
  first: Int,
  seam: Int,
  rest: [Step],
  at: Int,
  pattern: Pattern?,
) {
  require 0 <= first < steps.size and rest.size == steps.size - first
  require steps[first].from <= seam
  require every i in 0..first { steps[i].to <= seam }
  require every i in first + 1..steps.size { steps[i].from >= seam }
  require every i in 0..rest.size {
    rest[i].from == (if i == 0 { seam } else { steps[first + i].from })
      and rest[i].to == steps[first + i].to
      and has_same_inks(rest[i].pieces, steps[first + i].pieces)
  }

  claim drawn_over(rest, at, pattern) == if at < seam { 0 } else { drawn_over(steps, at, pattern) }

  if at >= seam {
    prove drawn_over(steps[..first], at, pattern) == 0
    prove every i in 0..rest.size {
      count_lines(rest[i].pieces, pattern) == count_lines(steps[first + i].pieces, pattern)
    }
  }
}
