// The ways in which a sketch can be unreadable.

// Lines and columns count from 1, as an editor shows them.
pub data Mistake { line: Int, column: Int, reason: Reason }

pub table Reason    | message: Str {
  bad_marker        | "expected a marker, such as |250 or |2+50, below a billion"
  one_marker        | "a page needs at least two markers"
  markers_backward  | "markers have to increase from left to right"
  markers_crowded   | "these markers are less than 0.01 apart for each column between them"
  unknown_character | "a drawing can't have this character. Put words in [brackets], and use no tabs"
  outside_markers   | "this is outside the page's markers, so its distance isn't known"
  long_dashes       | "draw a broken line with single dashes and single spaces, as in - - -"
  lone_mark         | "a mark on its own has no length. A broken line has single spaces, as in - - -"
  no_markers        | "expected a line of markers first, such as |0+00  |1+00. Start a title with #"
  open_note         | "this note has no closing ]"
  note_over_line    | "move this note off the line, or leave a space beside it if the line really stops"
  no_lines          | "the sketch has no lines to paint"
  doubled_slash     | "draw one slash on each row, even for a double line"
  lines_cross       | "two lines cross here"
  loose_slashes     | "these slashes don't lead to a line, so their pattern isn't known"
  page_missing      | "this page starts after the one before it ends, so a stretch is missing"
  page_out_of_order | "this page starts before the one before it does"
  tag_in_line       | "put Y or W in the margin, or before a line starts, and not in place of part of it"
  tag_without_line  | "Y or W needs a line of its own to its right"
  arrow_in_line     | "an arrow goes between lines, and has at most two dashes, as in -->"
  color_in_doubt    | "a yellow line comes back here in another pattern, so tag it Y or W"
}

// `index` is the position in the line, counted from 0.
pub fn Mistake.new(line: Int, index: Int, reason: Reason) -> Mistake {
  Mistake { line, column: index + 1, reason }
}
