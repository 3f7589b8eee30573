import ./helpers { pages_of }
import ./step { Piece }

test "a line runs from its first character's column to its last one's" {
  [page] = pages_of("|0 |30\n ---\n==\n") else panic("there's one page")
  single = Piece { row_in: 2, row_out: 2, kind: :drawn(:paint(:solid)) }
  double = Piece { row_in: 3, row_out: 3, kind: :drawn(:paint(:double_solid)) }
  expect page.steps == [
    Step { from: 0, to: 1000, column: 0, pieces: [double] },
    Step { from: 1000, to: 2000, column: 1, pieces: [single] },
    Step { from: 2000, to: 3000, column: 2, pieces: [single] },
  ]
}

test "each line of markers starts a page" {
  pages = pages_of("# Mill Road\r\n\r\n|0 |30\r\n----\r\n\u{c}  |30 |50 # Sheet 2\r\n  -----")
  expect pages.map(page => (page.line, page.from(), page.to())) == [(3, 0, 3000), (5, 3000, 5000)]
}

test "a note keeps the drawing in its columns" {
  expect without_notes("[a #1] -- [東] = # [", 1).text == "       --      = "
}

expect pages_of("") fails Mistake { line: 1, column: 1, reason: :no_markers }
expect pages_of("\n  ---\n|0 |30") fails Mistake { line: 2, column: 3, reason: :no_markers }
expect pages_of("|0 |30\n-- [Elm") fails Mistake { line: 2, column: 4, reason: :open_note }
expect pages_of("|0      |80\n-  -  -") fails Mistake { line: 2, column: 4, reason: :lone_mark }

test "a tab can't move a marker or a mark out of its column" {
  expect pages_of(" \t|0        |100\n        ---") fails Mistake {
    line: 1,
    column: 2,
    reason: :unknown_character,
  }

  expect pages_of("|0        |100\n [a\tb] ---") fails Mistake {
    line: 2,
    column: 4,
    reason: :unknown_character,
  }

  expect pages_of("|0 |30 #\ta\n---- #\tb") succeeds
}

// What's drawn on one side of a note.
table Neighbor | before: Str | after: Str | is_line: Bool {
  solid        | "-----"     | "-----"    | true
  short        | "--"        | "--"       | true
  low          | "_____"     | "_____"    | true
  double       | "====="     | "====="    | true
  broken       | "- - -"     | "- - -"    | true
  mixed        | "=_=_="     | "=-=-="    | true
  space        | "----- "    | " -----"   | false
  slash        | "-----/"    | "/-----"   | false
  shaft        | "<--"       | "-->"      | false
  head         | "-->"       | "<--"      | false
}

table Remark | text: Str {
  empty      | "[]"
  words      | "[Oak Bridge]"
  dashes     | "[-#-]"
  wide       | "[東]"
}

test "notes are refused at their first bracket, just if a line touches them on both sides" (
  remarks: [Remark; 2],
) {
  (left, right) = (each(Neighbor.all), each(Neighbor.all))
  between: Str? = each(none, "", " ")
  notes = remarks[0].text + if between is some(text) { text + remarks[1].text } else { "" }
  sketch = "{"|0".pad_end(60)}|600\n[東]  {left.before}{notes}{right.after} # --[a]--"
  if left.is_line and right.is_line and between != " " {
    expect pages_of(sketch) fails Mistake { line: 2, column: 7 + left.before.size, .. }
  } else {
    expect pages_of(sketch) succeeds
  }
}
