// Matches the lines of two pages at the seam, which is the place where the earlier one ends.
import ./drawing { Tip }
import ./page { Page }
import ./pattern { Color, Pattern }
import ./step { Piece, Step }

// Where a line meets the seam, on one page. Lines that fork or merge there have one between them.
pub data Contact { row: Int, form: Form }

// A slash has no pattern yet. Only a tip has its tag here, since any other tag is on a piece.
pub type Form = line(Pattern?) | tip(Color?)

pub fn Contact.tip_tag(self) -> Color? {
  if @form is :tip(tag) { tag } else { none }
}

// A tip is too short to show a pattern, so it only looks like another tip.
fn Contact.looks_like(self, other: Contact) -> Bool {
  (@form, other.form) is (:tip(_), :tip(_)) or @form == other.form
}

// Returns the contact on each page of every line that reaches the seam on both, if only by its tip.
// `first_new` is the later page's first step that goes past the seam.
pub fn at_seam(earlier: Page, later: Page, first_new: Int) -> List<(Contact, Contact)> {
  claim if first_new == 0 and yellow_rows(earlier, later) is some(rows) {
    any pair in result { (pair.0.row, pair.1.row) == rows }
  }

  var left = at_end(earlier.last_step()), right = at_start(later.steps[first_new])
  if later.from() == earlier.to() {
    // Tips show which lines start or stop at the seam, so they help to line up the rest.
    left = with_tips(left, earlier.last_tips)
    right = with_tips(right, later.first_tips)
  } else if later.steps[first_new].from == earlier.to() {
    // Both pages draw the step before the seam, so they have the same lines there.
    right = at_end(later.steps[first_new - 1])
  }

  pairs = pair_up(left, right, later.line - earlier.line)
  rows = yellow_rows(earlier, later) else return pairs
  prove if first_new == 0 { has_row(left, rows.0) and has_row(right, rows.1) }
  if pairs.any(((a, b)) => (a.row, b.row) == rows) { return pairs }
  row_for_row(left, right, rows.1 - rows.0)
}

// If the pages only touch, and each has just one line there that it tags Y, those are one stripe.
// Returns its row on each page.
pub fn yellow_rows(earlier: Page, later: Page) -> (Int, Int)? {
  if later.from() != earlier.to() { return none }

  left = yellows(earlier.last_step()).map(piece => piece.row_out) + yellow_tips(earlier.last_tips)
  right = yellows(later.steps[0]).map(piece => piece.row_in) + yellow_tips(later.first_tips)
  (try only_row(left), try only_row(right))
}

fn yellows(step: Step) -> List<Piece> { step.pieces.filter(piece => piece.tag_in_force == :yellow) }

fn yellow_tips(tips: [Tip]) -> List<Int> {
  tips.filter(tip => tip.tag_in_force == :yellow).map(tip => tip.row)
}

fn only_row(rows: [Int]) -> Int? {
  first = try rows.first()
  if rows.all(row => row == first) { first } else { none }
}

// Pairs the lines that end a step of one page with those that start a step of the next.
pub fn between(before: Step, after: Step, page_offset: Int) -> List<(Contact, Contact)> {
  pair_up(at_end(before), at_start(after), page_offset)
}

spec fn has_row(contacts: [Contact], row: Int) -> Bool {
  any contact in contacts { contact.row == row }
}

fn at_start(step: Step) -> List<Contact> {
  claim every piece in step.pieces { has_row(result, piece.row_in) }

  var contacts =
    step.pieces.map(piece => Contact { row: piece.row_in, form: :line(piece.pattern()) })
  contacts.dedup_by(contact => contact.row)
  contacts
}

fn at_end(step: Step) -> List<Contact> {
  claim every piece in step.pieces { has_row(result, piece.row_out) }

  var contacts =
    step.pieces.map(piece => Contact { row: piece.row_out, form: :line(piece.pattern()) })
  contacts.dedup_by(contact => contact.row)
  contacts
}

fn with_tips(contacts: [Contact], tips: [Tip]) -> List<Contact> {
  claim every contact in contacts { has_row(result, contact.row) }
  claim every tip in tips { has_row(result, tip.row) }

  (contacts + tips.map(tip => Contact { row: tip.row, form: :tip(tip.tag) })).sorted_by(
    contact => contact.row
  )
}

// Pairs the lines of two pages. If they have as many as each other, the pages' spacing doesn't
// matter. If not, the later page is slid up or down to where it fits best.
fn pair_up(left: [Contact], right: [Contact], page_offset: Int) -> List<(Contact, Contact)> {
  if left.size == right.size {
    return List.filled_by(left.size, at => (left[at], right[at]))
  }

  offset = best_offset(left, right, page_offset) else return []
  row_for_row(left, right, offset)
}

fn row_for_row(left: [Contact], right: [Contact], offset: Int) -> List<(Contact, Contact)> {
  claim every contact in left {
    if has_row(right, contact.row + offset) {
      any pair in result {
        pair.0.row == contact.row and pair.1.row == contact.row + offset
      }
    }
  }

  by_row = Map.of(right, contact => (contact.row, contact))
  left.filter_map(contact => by_row.get(contact.row + offset).map(partner => (contact, partner)))
}

data Fit { lines: Int = 0, patterns: Int = 0 }

// The best fit joins the most lines, then keeps the most patterns, and then slides the least.
fn best_offset(left: [Contact], right: [Contact], page_offset: Int) -> Int? {
  var fits = Map<Int, Fit>()
  for a in left {
    for b in right {
      edit fit = fits.get_or_insert(b.row - a.row, Fit {})
      fit.lines += 1
      if a.looks_like(b) { fit.patterns += 1 }
    }
  }

  entries = fits.entry_list()
  entries.max_by(fit => (fit.value.lines, fit.value.patterns, -(fit.key - page_offset).abs()))?.key
}
