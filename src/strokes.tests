// Draws a road from a list of strokes, from either end, either way up, and on one page or two.
// Nothing here calls the program.
import ./made_up { letter }
import ./paper
import ./pattern { Color }

// A column is 10 ft, so the tests' reach is ten of them.
pub const last_column = 40

// Some characters on one row. Each page that has any of them writes the `tag`, but only one that
// starts on them writes the `margin_tag`.
pub data Stroke { row: Int, from: Int, marks: Text, tag: Color? = none, margin_tag: Color? = none }

fn Stroke.to(self) -> Int { @from + @marks.size - 1 }

// A line of `glyphs`, such as "- ", from one column to another.
pub fn line(row: Int, from: Int, to: Int, glyphs: Str, tag: Color? = none) -> Stroke {
  Stroke { row, from, marks: glyphs.repeat(last_column + 1)[..to - from + 1], tag }
}

// A taper of `count` slashes, which starts on `row`, and goes down if `drop` is 1 or up if it's -1.
pub fn slashes(row: Int, from: Int, count: Int, drop: Int) -> List<Stroke> {
  marks = if drop == 1 { `\` } else { "/" }
  List.filled_by(count, at => Stroke { row: row + drop * at, from: from + at, marks })
}

pub type Column = Int where 0 <= it <= last_column

// The first page ends at `column`, and the second starts `repeats` columns before that.
pub data Cut { column: Column, repeats: Column }

pub data View { is_mirrored: Bool = false, is_upside_down: Bool = false, cut: Cut? = none }

// Returns the distance at which a column of the strokes is drawn.
pub fn View.place(self, column: Int) -> Int {
  10_00 * if @is_mirrored { last_column - column } else { column }
}

// Returns true if the first page ends at a column of the strokes.
pub fn View.has_edge_at(self, column: Int) -> Bool {
  @cut is some(cut) and cut.column * 10_00 == @place(column)
}

// Returns the column where a second page starts, and the one where the first ends. Each page needs
// room for its markers.
pub fn View.second_page(self) -> (Int, Int)? {
  cut = try @cut
  if 5 <= cut.column <= last_column - 5 {
    (max(cut.column - cut.repeats, 0), cut.column)
  } else {
    none
  }
}

pub fn View.draw(self, strokes: [Stroke]) -> Text {
  bottom = strokes.map(stroke => stroke.row).max() else 0
  turned = strokes.map(stroke => @turn(stroke, bottom))

  (from, seam) = @second_page() else return page(turned, bottom, 0, last_column)
  page(turned, bottom, 0, seam) + page(turned, bottom, from, last_column)
}

fn View.turn(self, take stroke: Stroke, bottom: Int) -> Stroke {
  if @is_upside_down {
    stroke.row = bottom - stroke.row
    stroke.marks = paper.flipped(stroke.marks)
  }

  if @is_mirrored {
    stroke.from = last_column - stroke.to()
    stroke.marks = paper.mirrored(stroke.marks)
  }

  stroke
}

// Only the strokes that are on a page write their tags there.
fn page(strokes: [Stroke], bottom: Int, first: Int, last: Int) -> Text {
  var rows = List.filled<Text>(bottom + 1, " ".repeat(last_column + 1))
  var tags = List.filled<Color?>(bottom + 1, none)
  for stroke in strokes {
    if max(stroke.from, first) > min(stroke.to(), last) { continue }

    write(edit rows[stroke.row], stroke.from, stroke.marks)
    if stroke.from <= first { tags[stroke.row] = stroke.margin_tag }
    if stroke.tag is none { continue }

    if stroke.from <= first + 2 {
      tags[stroke.row] = stroke.tag
    } else {
      write(edit rows[stroke.row], stroke.from - 1, letter(stroke.tag))
    }
  }

  paper.page(rows, first, last, tags: tags)
}

fn write(edit row: Text, at: Int, text: Str) { row = "{row[..at]}{text}{row[at + text.size..]}" }
