// The arrows that show which way a lane's traffic goes, and where it turns off.
import ./mistake { Mistake }

// `forward` is toward higher distances. A turn to either side is judged in the same way.
pub table Arrow | label: Str {
  backward      | "<"
  forward       | ">"
  turn          | "turn"
}

// The way that traffic goes. `sign` is how its distance changes.
pub table Way | arrow: Arrow | sign: Int {
  backward    | :backward    | -1
  forward     | :forward     | 1
}

pub table of(glyph: Char) -> Arrow? {
  '>' or '→'               => :forward
  '<' or '←'               => :backward
  '^' or 'v' or '↑' or '↓' => :turn
  else                     => none
}

const max_shaft = 2

// Blanks out the dashes in arrows such as `-->` and `<-`, which would otherwise be painted.
pub fn remove_shafts(edit glyphs: [Char], line: Int) {
  var start = 0
  while start < glyphs.size {
    size = glyphs[start..].find_where(glyph => glyph is ' ' | '/' | '\\') else (glyphs.size - start)
    edit word = glyphs[start..start + size]
    if word.find_where(glyph => of(glyph) is not none) is some(head) {
      if word.count(glyph => glyph == '-') > max_shaft or word.any(glyph => glyph is '=' | '_') {
        fail Mistake(line, start + head, :arrow_in_line)
      }

      for edit glyph in word {
        if glyph == '-' { glyph = ' ' }
      }
    }

    start += size + 1
  }
}
