// A join drops the earlier page's tips and the later page's repeated stretch. This moves the tags
// that are written there across the seam, onto the `pieces` of the later page's first new step.
import ./contacts { Contact }
import ./page { Page }
import ./slashes
import ./step { Piece, Step, has_same_inks }
import ./tags

// A line that starts at the seam may be tagged only at its tip on the earlier page.
pub fn move_from_tips(edit pieces: [Piece], pairs: [(Contact, Contact)]) {
  claim has_same_inks(pieces, old pieces)

  by_row = Map.of(pairs, ((left, right)) => (right.row, left.tip_tag()))
  for edit piece in pieces {
    if piece.tag is none and by_row.get(piece.row_in) is some(tag) { piece.tag = tag }
  }
}

// If a page repeats a stretch, all of its margin's tags are in that stretch.
pub fn move_from_repeat(edit pieces: [Piece], earlier: Page, later: Page, first_new: Int) {
  claim has_same_inks(pieces, old pieces)

  // A page that starts at a taper can't show which line its slashes belong to, or which side of a
  // fork its margin's tag is for. The earlier page can, if it starts further back.
  moved = if starts_at_taper(later) and earlier.from() < later.from() {
    tags.moved_to(with_lead_in(earlier, later), first_new + 1)
  } else {
    tags.moved_to(copy later.steps, first_new)
  }

  for at, edit piece in pieces { piece.tag = moved[at] }
}

// One mark before a slash could be either a dash or the end of a solid line.
const steps_to_show_a_pattern = 2

fn starts_at_taper(page: Page) -> Bool {
  page.steps.first_items(steps_to_show_a_pattern)
    .any(step => step.pieces.any(piece => piece.ink() == :unknown))
}

// Returns the later page's steps, behind one more that leads into them. The lines that it leads
// into get their tags from it alone, so that at a fork a tag only takes the side that goes on.
fn with_lead_in(earlier: Page, later: Page) -> List<Step> {
  lead = lead_in(earlier, later)
  first = later.steps[0]
  var steps = List.filled(1, lead) + later.steps
  steps[1].pieces = first.pieces.map(piece => led_by(lead, piece, first))

  // Where a broken line has a gap at the page's edge, its first dash has the margin's tag too.
  if edit steps.get(2) is some(second) {
    for edit piece in second.pieces {
      if piece.sources(first).any(at => first.pieces[at].tag == piece.tag) { piece.tag = none }
    }
  }

  steps
}

// Returns the earlier page's step that leads into the later page, with that page's rows and the
// tags in its margin.
fn lead_in(earlier: Page, later: Page) -> Step {
  var drawn = copy earlier.steps
  slashes.give_patterns(edit drawn)
  before = drawn[drawn.partition_point(step => step.to < later.from())]
  first = later.steps[0]
  pairs = contacts.between(before, first, later.line - earlier.line)
  pieces = pairs.flat_map(((left, right)) => {
    tag = first.pieces[first.count_above(right.row)].tag
    before.arriving(left.row).map(at => {
      piece = before.pieces[at]
      Piece { row_in: right.row - piece.drop(), row_out: right.row, kind: piece.kind, tag }
    })
  })

  Step { ..before, pieces }
}

// Returns a piece of a page's `first` step, less what the `lead` knows better. That's its tag, and
// also its pattern, which the page may have guessed from a single mark. So the piece is left to
// take on the lead's, as a slash is. A fork's sides keep their patterns, which show the one that
// goes on.
fn led_by(lead: Step, piece: Piece, first: Step) -> Piece {
  if piece.sources(lead).is_empty() { return piece }

  is_fork = first.leaving(piece.row_in).size > 1
  Piece { ..piece, kind: if is_fork { piece.kind } else { :drawn(:unknown) }, tag: none }
}
