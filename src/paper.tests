// Puts the rows of a drawing on pages, and turns them around. Nothing here calls the program.
import ./made_up { letter }
import ./pattern { Color }

// Returns a line of two markers, which are `columns` apart.
pub fn markers(from: Int, to: Int, columns: Int) -> Text { "|{from}".pad_end(columns) + "|{to}\n" }

// Draws the rows from their `first` column to their `last`, at 10 ft a column, with `padding` blank
// lines above them. If it's given `tags`, one for each row, the page has a margin for those.
pub fn page(rows: [Text], first: Int, last: Int, padding: Int = 0, tags: [Color?] = []) -> Text {
  var text = if tags.is_empty() { "" } else { "  " }
  text.add(markers(first * 10, last * 10, last - first) + "\n".repeat(padding))
  for index, row in rows {
    if not tags.is_empty() { text.add("{letter(tags[index])} ") }
    text.add("{row[min(first, row.size)..min(last + 1, row.size)]}\n")
  }

  text
}

// Returns a row as it looks from the other end of the road.
pub fn mirrored(row: Str) -> Text {
  swapped(flipped(row), "<", ">").char_list().reversed().map(glyph => "{glyph}").join("")
}

// Returns a row as it's drawn when the whole drawing is upside down.
pub fn flipped(row: Str) -> Text { swapped(row, "/", `\`) }

pub fn upside_down(rows: [Text]) -> List<Text> { rows.reversed().map(row => flipped(row)) }

fn swapped(text: Str, a: Str, b: Str) -> Text { text.replace(a, "x").replace(b, a).replace("x", b) }
