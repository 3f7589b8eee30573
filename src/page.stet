// Splits a sketch into pages, and turns each page's drawing into steps.
import unicode
import ./distance { Distance, Notation }
import ./drawing { Drawing, Tip, follows_ruler }
import ./job { Length }
import ./mistake { Mistake }
import ./row { Note }
import ./ruler { Ruler }
import ./seams { Fill }
import ./step { Step, has_no_guides, is_unbroken }
import ./tags

// `line` is the line number of the page's markers.
pub data Page {
  line: Int,
  notation: Notation,
  steps: List<Step>,
  first_tips: List<Tip>,
  last_tips: List<Tip>,
} where steps.size > 0 and is_unbroken(steps)

pub fn Page.from(self) -> Distance { @steps[0].from }
pub fn Page.to(self) -> Distance { @last_step().to }
pub fn Page.last_step(self) -> read Step { @steps[@steps.size - 1] }

// Returns the ruler that's written on a line of the sketch, if there is one.
spec fn ruler_on(sketch: Str, line: Int) -> Ruler? {
  opaque
  written = try sketch.lines().get(line - 1)
  if without_notes(written, line) returns blanked and ruler.read(blanked.text, line) returns found {
    found
  } else {
    none
  }
}

spec fn starts_page(sketch: Str, line: Int) -> Bool {
  opaque
  sketch.lines().get(line - 1) is some(written)
    and without_notes(written, line) returns blanked
    and ruler.is_ruler(blanked.text)
}

pub fn read_all(sketch: Str, reach: Length) -> List<Page> {
  // Each page is measured by the markers on its own first line.
  claim if succeeds {
    every page in result {
      ruler_on(sketch, page.line) is some(found) and follows_ruler(page.steps, found)
    }
  }

  // Each line of markers starts a page, so none is left out.
  claim if succeeds {
    every index in 0..sketch.lines().size {
      if starts_page(sketch, index + 1) {
        any page in result { page.line == index + 1 }
      }
    }
  }

  claim if succeeds {
    every page in result { has_no_guides(page.steps) }
  }

  var drawings = read_drawings(sketch)
  for edit drawing in drawings {
    drawing.extend_dashes_to_edges()
    drawing.extend_dashes_to_slashes()
  }

  fills = seams.fills(drawings)
  var pages = List<Page>()
  for index, drawing in drawings { pages.push(finish(drawing, fills[index], reach)) }

  pages
}

// Returns each page as it's drawn, before any line is extended to an edge or a slash.
pub fn read_drawings(sketch: Str) -> List<Drawing> {
  claim if succeeds {
    every drawing in result { ruler_on(sketch, drawing.line) == drawing.ruler }
  }

  claim if succeeds {
    every index in 0..sketch.lines().size {
      if starts_page(sketch, index + 1) {
        any drawing in result { drawing.line == index + 1 }
      }
    }
  }

  var drawings = List<Drawing>()
  for index, written in sketch.lines() {
    line = index + 1
    Blanked { text, notes } = without_notes(written, line)
    if ruler.is_ruler(text) {
      drawings.push(Drawing { line, ruler: ruler.read(text, line) })
    } else if edit drawings.last() is some(drawing) {
      drawing.rows.push(row.read(text, notes, line, drawing.ruler))
    } else if not text.is_blank() {
      fail Mistake(line, text.skip(0, " "), :no_markers)
    }
  }

  if drawings.is_empty() { fail Mistake(1, 0, :no_markers) }
  drawings
}

data Blanked { text: Text, notes: List<Note> }

// Drops a `#` comment, and replaces each [note] with as many spaces as it takes up on a screen.
fn without_notes(written: Str, line: Int) -> Blanked {
  var text = "", notes = List<Note>(), column = 0
  var rest = written.trim_prefix("\u{c}")  // A printed page may start with a form feed.
  loop {
    at = rest.find_in(note_openers) else return Blanked { text: text + rest, notes }
    text.add(rest[..at])
    column += rest[..at].char_count()
    if rest[at] == '#' { return Blanked { text, notes } }

    (note, some(after)) = rest[at..].cut(']') else fail Mistake(line, column, :open_note)
    if note.find('\t') is some(tab) {
      fail Mistake(line, column + unicode.display_width(note[..tab]), :unknown_character)
    }

    width = unicode.display_width(note) + 1
    if edit notes.last() is some(last) and last.end == column {
      last.end += width
    } else {
      notes.push(Note { start: column, end: column + width })
    }

    text.add(" ".repeat(width))
    column += width
    rest = after
  }
}

const note_openers = ascii_set("#[")

fn finish(take drawing: Drawing, fills: [Fill], reach: Length) -> Page {
  claim if succeeds {
    result.line == (old drawing).line and follows_ruler(result.steps, (old drawing).ruler)
  }

  claim if succeeds { has_no_guides(result.steps) }

  for fill in fills { drawing.fill_edge(fill.line, fill.column, fill.pattern) }

  var steps = drawing.steps(), last_tips = drawing.tips(drawing.ruler.last_column())
  tags.carry(edit steps, edit last_tips, reach)

  Page {
    line: drawing.line,
    notation: drawing.ruler.notation,
    steps,
    first_tips: drawing.tips(drawing.ruler.first_column),
    last_tips,
  }
}
