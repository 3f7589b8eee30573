import ./drawing { Drawing }
import ./made_up { Marking }

table letter(cell: Cell) -> Str {
  :blank                    => " "
  :slash(_)                 => "/"
  :line(:solid)             => "s"
  :line(:broken)            => "b"
  :line(:double_solid)      => "S"
  :line(:double_broken)     => "B"
  :line(:solid_over_broken) => "u"
  :line(:broken_over_solid) => "l"
}

// Reads a row under markers at columns 1 and 15, and returns a letter for each cell.
fn letters(text: Str) -> Text {
  markers = ruler.read(" |0            |140", 1)
  var page = Drawing { line: 1, ruler: markers, rows: [read(text, [], 2, markers)] }
  page.extend_dashes_to_edges()
  page.rows[0].cells.map(cell => letter(cell)).join("").trim_end()
}

test "each pattern is recognized" {
  expect letters(" ----____====") == " ssssssssSSSS"
  expect letters("   - - - = = =") == "   bbbbbbBBBBB"
  expect letters(" =-=-=-  _=_=_") == " uuuuuu  lllll"
}

test "a pattern changes where the old one was last seen" {
  expect letters(" ----- - - ----") == " ssssbbbbbbssss"
  expect letters(" ====-=-=-====") == " SSSSuuuuuSSSS"
  expect letters(" =-=-=- - -") == " uuuuubbbbb"
  expect letters(" ====- - -") == " SSSSbbbbb"
}

test "a space between two solid lines, or two spaces anywhere, is a break" {
  expect letters(" ----- -----") == " sssss sssss"
  expect letters(" - - -  - - -") == " bbbbb  bbbbb"
}

test "a broken line reaches the page's edge when a gap falls there" {
  expect letters("  - - - - - - -") == " bbbbbbbbbbbbbbb"
  expect letters("  -           =") == " bb           BB"
  expect letters("  -------------") == "  sssssssssssss"
}

expect letters(" ---x---") fails Mistake { line: 2, column: 5, reason: :unknown_character }
expect letters("\t-------") fails Mistake { line: 2, column: 1, reason: :unknown_character }
expect letters("--------") fails Mistake { line: 2, column: 1, reason: :outside_markers }
expect letters(" ----------------") fails Mistake { line: 2, column: 17, reason: :outside_markers }
expect letters("  -- -- --") fails Mistake { line: 2, column: 3, reason: :long_dashes }
expect letters(" ===  ===  ===") fails Mistake { line: 2, column: 2, reason: :long_dashes }
expect letters(" ==//==") fails Mistake { line: 2, column: 5, reason: :doubled_slash }

test "a tag has to stand clear of the line that it colors" {
  expect letters("Y-----  W ---") == " sssss    sss"
  expect letters(" ---Y---") fails Mistake { column: 5, reason: :tag_in_line, .. }
  expect letters(" - - Y - -") fails Mistake { column: 6, reason: :tag_in_line, .. }
  expect letters(" Y------") fails Mistake { column: 2, reason: :tag_in_line, .. }
  expect letters(" ---   Y") fails Mistake { column: 8, reason: :tag_without_line, .. }
  expect letters("    Y W ---") fails Mistake { column: 5, reason: :tag_without_line, .. }
}

test "an arrow's shaft isn't a line" {
  expect letters(" --> <- -^ v \\→") == "             /"
  expect letters(" ----->") fails Mistake { column: 7, reason: :arrow_in_line, .. }
  expect letters(" ==v==") fails Mistake { column: 4, reason: :arrow_in_line, .. }
}

table Head | glyph: Str {
  forward  | ">"
  backward | "←"
  turn     | "v"
}

test "an arrow that's written over the middle of any line is refused at its head" (
  marking: Marking,
  head: Head,
) {
  line = " " + marking.glyphs.repeat(7)
  column = each(4..11)
  expect letters("{line[..column]}{head.glyph}{line[column + 1..]}") fails Mistake(
    2,
    column,
    :arrow_in_line,
  )
}

// What's on one side of an arrow, from the arrow outward.
table Neighbor  | text: Str | is_line_beside: Bool {
  solid         | " ___"    | true
  broken        | " - -"    | true
  double        | " = ="    | true
  further_off   | "  --"    | false
  slash         | "/---"    | false
  spaced_slash  | " /--"    | false
  another_arrow | " -v-"    | false
  nothing       | "    "    | false
}

test "an arrow and its dashes are refused just if a line is one space away on both sides" (
  sides: (Neighbor, Neighbor),
) {
  (arrow, head) = each(("^", 0), ("-->", 2), ("<--", 0), ("->-", 1), ("<->", 0))
  left = sides.0.text.char_list().reversed().map(glyph => "{glyph}").join("")
  row = " {left}{arrow}{sides.1.text}"
  if sides.0.is_line_beside and sides.1.is_line_beside {
    expect letters(row) fails Mistake(2, 5 + head, :arrow_in_line)
  } else {
    expect letters(row) == letters(" {left}{" ".repeat(arrow.size)}{sides.1.text}")
  }
}
