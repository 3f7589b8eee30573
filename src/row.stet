// Reads one row of a drawing, and works out which pattern each of its characters belongs to.
import ./arrows { Arrow }
import ./mistake { Mistake }
import ./pattern { Color, Pattern }
import ./ruler { Ruler }

// The spaces inside a broken line are `line` cells too. A cell's pattern is the one that runs from
// its column to the next.
pub type Cell = blank | line(Pattern) | slash(Slope)

// `drop` is how many rows lower a line is after the slash.
pub table Slope | drop: Int {
  up            | -1
  down          | 1
}

// A row's cells start at the line's first column, and may stop short of the last marker.
// `tags` has the color that a Y or a W gives to the cell in a column.
pub data Row { cells: List<Cell>, tags: Map<Int, Color>, arrows: Map<Int, Arrow> = Map() }

pub fn Row.at(self, column: Int) -> Cell { @cells.get(column) else :blank }

// Repeats of one of the characters that lines are drawn with.
data Streak { glyph: Char, start: Int, end: Int }

fn Streak.size(self) -> Int { @end - @start }

// The columns of a [note], or of several end to end. They're blank in the row's text.
pub data Note { start: Int, end: Int }

fn Note.is_over_line(self, glyphs: [Char]) -> Bool {
  [@start - 1, @end].all(column => glyphs.get(column) is some(glyph) and is_line_glyph(glyph))
}

pub fn read(text: Str, notes: [Note], line: Int, ruler: Ruler) -> Row {
  var glyphs = text.char_list()
  arrows.remove_shafts(edit glyphs, line)
  over_line = notes.first_where(note => note.is_over_line(glyphs))?.start
  for column, glyph in glyphs {
    if over_line == column { fail Mistake(line, column, :note_over_line) }
    if glyph == ' ' or color_of(glyph) is not none { continue }
    if not is_mark(glyph) and arrows.of(glyph) is none {
      fail Mistake(line, column, :unknown_character)
    }

    if slope_of(glyph) is not none and glyphs.get(column - 1) == glyph {
      fail Mistake(line, column, :doubled_slash)
    }

    if not ruler.first_column <= column <= ruler.last_column() {
      fail Mistake(line, column, :outside_markers)
    }
  }

  streaks = find_streaks(glyphs)
  if find_long_dashes(streaks) is some(column) { fail Mistake(line, column, :long_dashes) }

  var row = Row {
    cells: List.filled(glyphs.size, Cell.blank),
    tags: read_tags(glyphs, line, ruler),
  }

  for index, streak in streaks {
    pattern = pattern_of(streaks, index, ruler)
    for column in streak.start..streak.end { row.cells[column] = :line(pattern) }
  }

  for column, glyph in glyphs {
    if slope_of(glyph) is some(slope) { row.cells[column] = :slash(slope) }
    if arrows.of(glyph) is some(arrow) { row.arrows[column] = arrow }
  }

  row.fill_gaps()
  row
}

fn is_line_glyph(glyph: Char) -> Bool { glyph is '-' | '_' | '=' }

table slope_of(glyph: Char) -> Slope? {
  '/'  => :up
  '\\' => :down
  else => none
}

table color_of(glyph: Char) -> Color? {
  'W'  => :white
  'Y'  => :yellow
  else => none
}

fn is_mark(glyph: Char) -> Bool { is_line_glyph(glyph) or slope_of(glyph) is not none }

fn read_tags(glyphs: [Char], line: Int, ruler: Ruler) -> Map<Int, Color> {
  var tags = Map<Int, Color>()
  for column, glyph in glyphs {
    color = color_of(glyph) else continue

    // A tag isn't paint, so one that stood in a line, or at a page's edge, would leave a hole.
    is_at_edge = ruler.first_column <= column <= ruler.first_column + 1
    if is_at_edge or glyphs[..column].last_items(2).any(before => is_mark(before)) {
      fail Mistake(line, column, :tag_in_line)
    }

    after = glyphs[column + 1..]
    if after.find_where(next => next != ' ') is some(offset) and is_mark(after[offset]) {
      tags[column + 1 + offset] = color
    } else {
      fail Mistake(line, column, :tag_without_line)
    }
  }

  tags
}

fn find_streaks(glyphs: [Char]) -> List<Streak> {
  var streaks = List<Streak>()
  for column, glyph in glyphs {
    if not is_line_glyph(glyph) { continue }
    if column > 0 and glyphs[column - 1] == glyph {
      streaks[streaks.size - 1].end += 1
    } else {
      streaks.push(Streak { glyph, start: column, end: column + 1 })
    }
  }

  streaks
}

// Finds a line such as `-- -- --`. Its author surely meant a broken line, and reading it as bits of
// solid line would give the wrong amount of paint.
fn find_long_dashes(streaks: [Streak]) -> Int? {
  for index in 2..streaks.size {
    three = streaks[index - 2..index + 1]
    first = three[0]
    gap = three[1].start - first.end
    is_even =
      three.all(streak => streak.size() == first.size()) and three[2].start - three[1].end == gap
    if is_even and 2 <= first.size() <= 4 and 1 <= gap <= 3 { return first.start }
  }

  none
}

fn pattern_of(streaks: [Streak], index: Int, ruler: Ruler) -> Pattern {
  streak = streaks[index]
  is_double = streak.glyph == '='
  if streak.size() == 1 {
    neighbors = [index - 1, index + 1].filter_map(other => streaks.get(other))
    for other in neighbors {
      if other.size() == 1 and spaces_between(streak, other) == 0 {
        if alternation(streak.glyph, other.glyph) is some(mixed) { return mixed }
      }
    }

    // A page's edge may hide the next dash.
    is_near_edge = streak.start == ruler.first_column + 1 or streak.end == ruler.last_column()
    is_alone = neighbors.all(other => spaces_between(streak, other) > 0)
    if neighbors.any(other => spaces_between(streak, other) == 1) or (is_near_edge and is_alone) {
      return if is_double { :double_broken } else { :broken }
    }
  }

  if is_double { :double_solid } else { :solid }
}

fn spaces_between(a: Streak, b: Streak) -> Int { max(a.start - b.end, b.start - a.end) }

// In `=-=-` the upper half never stops, and in `=_=_` the lower half doesn't.
table alternation(a: Char, b: Char) -> Pattern? {
  '=' | '-' => :solid_over_broken
  '-' | '=' => :solid_over_broken
  '=' | '_' => :broken_over_solid
  '_' | '=' => :broken_over_solid
  _   | _   => none
}

pub fn Cell.spaced_pattern(self) -> Pattern? {
  if self is :line(pattern) and pattern.is_spaced() { pattern } else { none }
}

// Makes each space between a dash and another line part of the broken line.
fn Row.fill_gaps(edit self) {
  drawn = copy self
  for column, cell in drawn.cells {
    left = drawn.at(column - 1)
    right = drawn.at(column + 1)
    if (left, cell, right) is not (:line(_), :blank, :line(_)) { continue }

    @fill(column, left.spaced_pattern() else right.spaced_pattern() else continue)
  }
}

// Makes a cell part of a line, whose pattern then runs from the mark before it.
pub fn Row.fill(edit self, column: Int, pattern: Pattern) {
  @cells.grow_to(column + 1, Cell.blank)
  @cells[column] = :line(pattern)
  if @at(column - 1) is :line(_) { @cells[column - 1] = :line(pattern) }

  // A tag in the margin holds from the page's edge, though the first dash is a column further in.
  if @tags.get(column + 1) is some(color) { @tags[column] = color }
}
