// Joins pages into one list of steps, in which each stretch of road appears once.
import ./distance { Distance }
import ./drawing { Tip }
import ./mistake { Mistake }
import ./page { Page }
import ./pattern { Color, Pattern }
import ./repeats { Disagreement }
import ./slashes
import ./step { Piece, Step, count_lines, drawn_over, has_no_guides, has_same_inks, is_unbroken }
import ./tags

pub data Joined { steps: List<Step>, disagreements: List<Disagreement> }

// The number of lines over a place, on the first page that goes past it.
pub spec fn first_drawn_over(pages: [Page], at: Int, pattern: Pattern?) -> Int {
  if pages.first_where(page => at < page.to()) is some(page) {
    drawn_over(page.steps, at, pattern)
  } else {
    0
  }
}

// Where pages repeat a stretch, the earlier page's drawing of it is kept.
pub fn join(pages: [Page]) -> Joined {
  require not pages.is_empty()

  // The steps run from the first page's start to the furthest end, with no hole and no overlap.
  claim if succeeds {
    result.steps.size > 0 and is_unbroken(result.steps) and result.steps[0].from == pages[0].from()
  }

  claim if succeeds {
    every page in pages { page.to() <= result.steps[result.steps.size - 1].to }
  }

  claim if succeeds {
    any page in pages { page.to() == result.steps[result.steps.size - 1].to }
  }

  // Each place has the lines of one page, however many pages draw it.
  claim if succeeds {
    every at: Distance, pattern: Pattern? {
      drawn_over(result.steps, at, pattern) == first_drawn_over(pages, at, pattern)
    }
  }

  claim if succeeds and every page in pages { has_no_guides(page.steps) } {
    has_no_guides(result.steps)
  }

  // Pages are accepted if each starts on the one before it, and goes further.
  claim if every i in 1..pages.size {
    pages[i - 1].from() <= pages[i].from() <= pages[i - 1].to() < pages[i].to()
  } {
    succeeds
  }

  var steps = pages[0].steps, disagreements = List<Disagreement>(), furthest = 0
  var counted: List<Int> = [0]
  for index in 1..pages.size {
    invariant 0 <= furthest < index and steps.size > 0 and is_unbroken(steps)
    invariant steps[0].from == pages[0].from() and steps[steps.size - 1].to == pages[furthest].to()
    invariant every page in pages[..index] { page.to() <= pages[furthest].to() }
    invariant every at: Distance, pattern: Pattern? {
      drawn_over(steps, at, pattern) == first_drawn_over(pages[..index], at, pattern)
    }

    earlier = pages[furthest]
    later = pages[index]
    if later.from() < earlier.from() {
      fail Mistake(later.line, later.steps[0].column, :page_out_of_order)
    }

    if later.from() > earlier.to() {
      fail Mistake(later.line, later.steps[0].column, :page_missing)
    }

    if repeats.first_difference(earlier, later) is some(at) {
      first_to_draw = counted[counted.partition_point(page => pages[page].to() <= at)]
      disagreements.push(Disagreement {
        at,
        earlier_page: furthest + 1,
        later_page: index + 1,
        counted_page: first_to_draw + 1,
      })
    }

    if later.to() <= earlier.to() { continue }

    steps.append(continuation(earlier, later))
    counted.push(index)
    furthest = index
  }

  Joined { steps, disagreements }
}

// Returns a step of no length that leads from one page to the other, and then the later page's new
// steps.
fn continuation(earlier: Page, later: Page) -> List<Step> {
  require later.from() <= earlier.to() < later.to()
  claim result.size > 0 and is_unbroken(result)
  claim result[0].from == earlier.to() and result[result.size - 1].to == later.to()
  claim every at: Distance, pattern: Pattern? {
    drawn_over(result, at, pattern)
      == if at < earlier.to() { 0 } else { drawn_over(later.steps, at, pattern) }
  }

  claim if has_no_guides(later.steps) { has_no_guides(result) }

  seam = earlier.to()
  first_new =
    later.steps.find_where(step => step.to > seam) else panic("the later page goes further")
  var rest = copy later.steps[first_new..]
  if later.from() < seam {
    retag(edit rest[0].pieces, tags_at_seam(earlier, later, first_new))
  }

  ends = meeting_ends(earlier, later, first_new)
  carry_tags_from_tips(edit rest[0].pieces, ends)
  rest[0].from = seam
  rest[0].arrows.retain(placed => placed.at >= seam)
  prove every at: Distance, pattern: Pattern? {
    drawn_over(rest, at, pattern)
      == if at < seam { 0 } else { drawn_over(later.steps, at, pattern) }
  } by {
    cut_at_seam(later.steps, first_new, seam, rest, at, pattern)
  }

  yellow = yellow_rows(earlier, later)
  pieces = ends
    .filter(((left, right)) => left.form is :line(_) and right.form is :line(_))
    .flat_map(((left, right)) => {
      links(earlier.last_step(), left.row, right.row, yellow == (left.row, right.row))
    })

  rest.insert(0, Step {
    from: seam,
    to: seam,
    column: earlier.last_step().column + 1,
    page_offset: row_offset(earlier, later, ends),
    pieces,
  })

  rest
}

// Returns a link for each line that ends a page on `row_in`, so that lines which merge just there
// are told apart as they would be on one page. Only a yellow one can be the page's lone yellow
// line.
fn links(last: Step, row_in: Int, row_out: Int, is_lone_yellow: Bool) -> List<Piece> {
  claim every link in result { link.ink() == :unknown }

  last.arriving(row_in)
    .map(at => last.pieces[at])
    .filter(piece => not is_lone_yellow or piece.tag_in_force == :yellow)
    .map(piece => Piece { row_in, row_out, kind: :link(:unknown, i8(piece.drop())) })
}

// The pages' rows line up as their tips do, or else as their repeated stretch or their markers do.
fn row_offset(earlier: Page, later: Page, ends: [(Contact, Contact)]) -> Int {
  if ends.first() is some((left, right)) { return right.row - left.row }
  repeats.row_offset(earlier, later) else (later.line - earlier.line)
}

// Dropping the steps before a seam leaves just the lines that are past it.
proof fn cut_at_seam(
  steps: [Step],
  first: Int,
  seam: Int,
  rest: [Step],
  at: Int,
  pattern: Pattern?,
) {
  require 0 <= first < steps.size and rest.size == steps.size - first
  require steps[first].from <= seam
  require every i in 0..first { steps[i].to <= seam }
  require every i in first + 1..steps.size { steps[i].from >= seam }
  require every i in 0..rest.size {
    rest[i].from == (if i == 0 { seam } else { steps[first + i].from })
      and rest[i].to == steps[first + i].to
      and has_same_inks(rest[i].pieces, steps[first + i].pieces)
  }

  claim drawn_over(rest, at, pattern) == if at < seam { 0 } else { drawn_over(steps, at, pattern) }

  if at >= seam {
    prove drawn_over(steps[..first], at, pattern) == 0
    prove every i in 0..rest.size {
      count_lines(rest[i].pieces, pattern) == count_lines(steps[first + i].pieces, pattern)
    }
  }
}

// A line that starts at the seam may be tagged only at its tip on the earlier page.
fn carry_tags_from_tips(edit pieces: [Piece], ends: [(Contact, Contact)]) {
  claim has_same_inks(pieces, old pieces)

  by_row = Map.of(ends, ((left, right)) => (right.row, left.tip_tag()))
  for edit piece in pieces {
    if piece.tag is none and by_row.get(piece.row_in) is some(tag) { piece.tag = tag }
  }
}

// Returns the end on each page of every line that reaches the seam on both, if only by its tip.
fn meeting_ends(earlier: Page, later: Page, first_new: Int) -> List<(Contact, Contact)> {
  claim if first_new == 0 and yellow_rows(earlier, later) is some(rows) {
    any pair in result { (pair.0.row, pair.1.row) == rows }
  }

  var left = ends_out(earlier.last_step()), right = ends_in(later.steps[first_new])
  if later.from() == earlier.to() {
    // Tips show which lines start or stop at the seam, so they help to line up the rest.
    left = with_tips(left, earlier.last_tips)
    right = with_tips(right, later.first_tips)
  } else if later.steps[first_new].from == earlier.to() {
    // Both pages draw the step before the seam, so they have the same lines there.
    right = ends_out(later.steps[first_new - 1])
  }

  pairs = match_ends(left, right, later.line - earlier.line)
  rows = yellow_rows(earlier, later) else return pairs
  prove if first_new == 0 { has_row(left, rows.0) and has_row(right, rows.1) }
  if pairs.any(((a, b)) => (a.row, b.row) == rows) { return pairs }
  row_for_row(left, right, rows.1 - rows.0)
}

// If the pages only touch, and each has just one line there that it tags Y, those are one stripe.
// Returns its row on each page.
fn yellow_rows(earlier: Page, later: Page) -> (Int, Int)? {
  if later.from() != earlier.to() { return none }

  left = yellows(earlier.last_step()).map(piece => piece.row_out) + yellow_tips(earlier.last_tips)
  right = yellows(later.steps[0]).map(piece => piece.row_in) + yellow_tips(later.first_tips)
  (try only_row(left), try only_row(right))
}

fn yellows(step: Step) -> List<Piece> { step.pieces.filter(piece => piece.tag_in_force == :yellow) }

fn yellow_tips(tips: [Tip]) -> List<Int> {
  tips.filter(tip => tip.tag_in_force == :yellow).map(tip => tip.row)
}

fn only_row(rows: [Int]) -> Int? {
  first = try rows.first()
  if rows.all(row => row == first) { first } else { none }
}

fn retag(edit pieces: [Piece], colors: [Color?]) {
  claim has_same_inks(pieces, old pieces)

  for at, edit piece in pieces { piece.tag = colors[at] }
}

// A tag in the margin is in the repeated stretch, so it has to be moved along before that's
// dropped. Returns the tag of each piece of the later page's first new step.
fn tags_at_seam(earlier: Page, later: Page, first_new: Int) -> List<Color?> {
  lead = lead_in(earlier, later) else return tags.moved_to(copy later.steps, first_new)

  // The lead has taken over the margin's tags, and it knows better what a lone mark is.
  var steps = List.filled(1, lead) + later.steps
  for index, step in later.steps.first_items(2) {
    before = if index == 0 { lead } else { later.steps[0] }
    for at, piece in step.pieces {
      if piece.sources(before).all(source => before.pieces[source].tag != piece.tag) { continue }

      edit led = steps[index + 1].pieces[at]
      led.tag = none
      if index == 0 and step.leaving(piece.row_in).size == 1 { led.set_ink(:unknown) }
    }
  }

  tags.moved_to(steps, first_new + 1)
}

// A page that starts at a taper can't show which line its slashes belong to, or which side of a
// fork its margin's tag is for. For such a page, this returns the earlier one's step that leads
// into it, with the later page's rows and tags.
fn lead_in(earlier: Page, later: Page) -> Step? {
  has_slash =
    later.steps.first_items(2).any(step => step.pieces.any(piece => piece.ink() == :unknown))
  if not has_slash or earlier.from() == later.from() { return none }

  var drawn = copy earlier.steps
  slashes.give_patterns(edit drawn)
  before = drawn[drawn.partition_point(step => step.to < later.from())]
  first = later.steps[0]
  ends = match_ends(ends_out(before), ends_in(first), later.line - earlier.line)
  pieces = ends.flat_map(((left, right)) => {
    tag = first.pieces[first.count_above(right.row)].tag
    before.arriving(left.row).map(at => {
      piece = before.pieces[at]
      Piece { row_in: right.row - piece.drop(), row_out: right.row, kind: piece.kind, tag }
    })
  })

  Step { ..before, pieces }
}

// Where a line meets the seam, on one page. Lines that fork or merge there have one between them.
data Contact { row: Int, form: Form }

// A slash has no pattern yet. Only a tip has its tag here, since any other is on a piece of the
// road.
type Form = line(Pattern?) | tip(Color?)

fn Contact.tip_tag(self) -> Color? {
  if @form is :tip(tag) { tag } else { none }
}

// A tip is too short to show a pattern, so it only looks like another tip.
fn Contact.looks_like(self, other: Contact) -> Bool {
  (@form, other.form) is (:tip(_), :tip(_)) or @form == other.form
}

spec fn has_row(ends: [Contact], row: Int) -> Bool {
  any end in ends { end.row == row }
}

fn ends_in(step: Step) -> List<Contact> {
  claim every piece in step.pieces { has_row(result, piece.row_in) }

  var ends = step.pieces.map(piece => Contact { row: piece.row_in, form: :line(piece.pattern()) })
  ends.dedup_by(end => end.row)
  ends
}

fn ends_out(step: Step) -> List<Contact> {
  claim every piece in step.pieces { has_row(result, piece.row_out) }

  var ends = step.pieces.map(piece => Contact { row: piece.row_out, form: :line(piece.pattern()) })
  ends.dedup_by(end => end.row)
  ends
}

fn with_tips(ends: [Contact], tips: [Tip]) -> List<Contact> {
  claim every end in ends { has_row(result, end.row) }
  claim every tip in tips { has_row(result, tip.row) }

  (ends + tips.map(tip => Contact { row: tip.row, form: :tip(tip.tag) })).sorted_by(end => end.row)
}

// Pairs the lines of two pages. If they have as many as each other, the pages' spacing doesn't
// matter. If not, the later page is slid up or down to where it fits best.
fn match_ends(left: [Contact], right: [Contact], page_offset: Int) -> List<(Contact, Contact)> {
  if left.size == right.size {
    return List.filled_by(left.size, at => (left[at], right[at]))
  }

  offset = best_offset(left, right, page_offset) else return []
  row_for_row(left, right, offset)
}

fn row_for_row(left: [Contact], right: [Contact], offset: Int) -> List<(Contact, Contact)> {
  claim every end in left {
    if has_row(right, end.row + offset) {
      any pair in result { pair.0.row == end.row and pair.1.row == end.row + offset }
    }
  }

  by_row = Map.of(right, end => (end.row, end))
  left.filter_map(end => by_row.get(end.row + offset).map(partner => (end, partner)))
}

data Fit { lines: Int = 0, patterns: Int = 0 }

// The best fit joins the most lines, then keeps the most patterns, and then slides the least.
fn best_offset(left: [Contact], right: [Contact], page_offset: Int) -> Int? {
  var fits = Map<Int, Fit>()
  for a in left {
    for b in right {
      edit fit = fits.get_or_insert(b.row - a.row, Fit {})
      fit.lines += 1
      if a.looks_like(b) { fit.patterns += 1 }
    }
  }

  entries = fits.entry_list()
  entries.max_by(fit => (fit.value.lines, fit.value.patterns, -(fit.key - page_offset).abs()))?.key
}
