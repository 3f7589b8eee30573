// The arrows that show which way a lane's traffic goes, and where it turns off.
import ./mistake { Mistake }

// `forward` is toward higher distances. A turn to either side is judged in the same way.
pub table Arrow | label: Str {
  backward      | "<"
  forward       | ">"
  turn          | "turn"
}

// The way that traffic goes. `sign` is how its distance changes.
pub table Way | arrow: Arrow | sign: Int {
  backward    | :backward    | -1
  forward     | :forward     | 1
}

pub table of(glyph: Char) -> Arrow? {
  '>' or '→'               => :forward
  '<' or '←'               => :backward
  '^' or 'v' or '↑' or '↓' => :turn
  else                     => none
}

const max_shaft = 2

// The columns of an arrow with its dashes, and of its first head.
data Drawn { start: Int, end: Int, head: Int }

// Blanks out the dashes in arrows such as `-->` and `<-`, which would otherwise be painted. An
// arrow that stands in a line is refused, since it would leave a hole there.
pub fn remove_shafts(edit glyphs: [Char], line: Int) {
  var start = 0, found = List<Drawn>()
  while start < glyphs.size {
    size = glyphs[start..].find_where(glyph => glyph is ' ' | '/' | '\\') else (glyphs.size - start)
    edit word = glyphs[start..start + size]
    if word.find_where(glyph => of(glyph) is not none) is some(head) {
      if word.count(glyph => glyph == '-') > max_shaft or word.any(glyph => glyph is '=' | '_') {
        fail Mistake(line, start + head, :arrow_in_line)
      }

      if word.all(glyph => glyph == '-' or of(glyph) is not none) {
        found.push(Drawn { start, end: start + size, head: start + head })
      }

      for edit glyph in word {
        if glyph == '-' { glyph = ' ' }
      }
    }

    start += size + 1
  }

  // This comes last, so that one arrow's dashes aren't taken for a line beside another.
  for arrow in found {
    if has_line_past(glyphs, arrow.start - 1, -1) and has_line_past(glyphs, arrow.end, 1) {
      fail Mistake(line, arrow.head, :arrow_in_line)
    }
  }
}

// Returns true if a column is a space, and the next one to that `side` is part of a line.
fn has_line_past(glyphs: [Char], column: Int, side: Int) -> Bool {
  glyphs.get(column) == ' ' and glyphs.get(column + side) is some('-' | '_' | '=')
}
