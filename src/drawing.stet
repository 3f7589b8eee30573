// Connects the cells of a page's drawing, to make its steps.
import ./mistake { Mistake }
import ./pattern { Color, Pattern }
import ./row { Cell, Row }
import ./ruler { Ruler }
import ./step { Ink, Piece, PlacedArrow, Step, has_no_guides }

// `line` is the line number of the markers, and the rows follow that line.
pub data Drawing { line: Int, ruler: Ruler, rows: List<Row> = [] }

fn Drawing.row_index(self, line: Int) -> Int { line - @line - 1 }

pub fn Drawing.at(self, line: Int, column: Int) -> Cell {
  @rows.get(@row_index(line))?.at(column) else :blank
}

// True if there's a step from each of the ruler's columns to the next, with their distances.
pub spec fn follows_ruler(steps: [Step], ruler: Ruler) -> Bool {
  steps.size == ruler.distances.size - 1 and every i in 0..steps.size {
    steps[i].column == ruler.first_column + i
      and steps[i].from == ruler.distances[i]
      and steps[i].to == ruler.distances[i + 1]
  }
}

spec fn Drawing.is_drawn(self, piece: Piece, column: Int) -> Bool {
  any drop in -1..2 {
    piece.row_out == piece.row_in + drop
      and @link(piece.row_in, column, drop) is some(ink)
      and piece.kind == :drawn(ink)
  }
}

// True if each line from a cell that drops by less than `limit` rows is a piece of its step.
spec fn Drawing.has_pieces(self, steps: [Step], place: (Int, Int), limit: Int) -> Bool {
  (line, column) = place
  every drop in -1..min(limit, 2) {
    if @link(line, column, drop) is not none {
      steps.get(column - @ruler.first_column) is some(step)
        and any piece in step.pieces { piece.row_in == line and piece.row_out == line + drop }
    }
  }
}

spec fn Drawing.is_in_place(self, placed: PlacedArrow, column: Int) -> Bool {
  @rows.get(placed.row - @line - 1) is some(row)
    and row.arrows.get(column) == placed.arrow
    and @ruler.distances.get(column - @ruler.first_column) == placed.at
}

pub fn Drawing.steps(self) -> List<Step> {
  claim if succeeds { follows_ruler(result, @ruler) and has_no_guides(result) }

  // A step's pieces are lines that are drawn from its column to the next.
  claim if succeeds {
    every step in result {
      every piece in step.pieces { @is_drawn(piece, step.column) }
    }
  }

  // Every line that's drawn from one column to the next is a piece of that step.
  claim if succeeds {
    every place in @marks() { @has_pieces(result, place, 2) }
  }

  // An arrow is at the distance of the column that it's drawn in.
  claim if succeeds {
    every step in result {
      every placed in step.arrows {
        @is_in_place(placed, step.column) or @is_in_place(placed, step.column + 1)
      }
    }
  }

  first = @ruler.first_column
  last = @ruler.last_column()
  var steps = List.filled_by(last - first, index => Step {
    from: @ruler.distances[index],
    to: @ruler.distances[index + 1],
    column: first + index,
  })

  marks = @marks()
  for (line, column) in marks {
    // A lone mark at the page's edge is the tip of a line on the next page.
    if first < column < last and @is_alone(line, column) { fail Mistake(line, column, :lone_mark) }

    tag = @rows[@row_index(line)].tags.get(column)
    for drop in -1..2 {
      // The lines from this mark that were tried so far are pieces of its step.
      invariant @has_pieces(steps, (line, column), drop)

      ink = @link(line, column, drop) else continue
      edit pieces = steps[column - first].pieces
      if pieces.last() is some(above) and above.row_out > line + drop {
        fail Mistake(line, column, :lines_cross)
      }

      pieces.push(Piece { row_in: line, row_out: line + drop, kind: :drawn(ink), tag })
    }
  }

  for index, row in @rows {
    for column, arrow in row.arrows {
      placed = PlacedArrow { row: @line + 1 + index, at: @ruler.distances[column - first], arrow }
      start = @step_for_arrow(placed.row, column) else continue
      steps[start - first].arrows.push(placed)
    }
  }

  steps
}

// An arrow goes in the step, after or before it, that has the lines on both sides of it. Returns
// the column where that starts, or none if the arrow is beside a tip, in a lane of another page.
fn Drawing.step_for_arrow(self, line: Int, column: Int) -> Int? {
  claim if result is some(start) { start == column or start == column - 1 }

  first = @ruler.first_column
  last = @ruler.last_column()
  sides = [-1, 1].filter_map(side => @nearest_mark(line, column, side))
  if column < last and sides.all(near => @has_link(near, column, 1)) { return column }
  if column > first and sides.all(near => @has_link(near, column, -1)) { return column - 1 }
  if first < column < last { column } else { none }
}

// Returns the line of the next mark in a column, going down if `side` is 1 and up if it's -1.
fn Drawing.nearest_mark(self, line: Int, column: Int, side: Int) -> Int? {
  var near = line + side
  while @rows.get(@row_index(near)) is some(row) {
    if row.at(column) != :blank { return near }
    near += side
  }

  none
}

fn Drawing.marks(self) -> List<(Int, Int)> { @places_where(cell => cell != :blank) }

// Returns the line and column of each such cell, from the top.
fn Drawing.places_where(self, is_wanted: fn(Cell) -> Bool) -> List<(Int, Int)> {
  var places = List<(Int, Int)>()
  for index, row in @rows {
    for column, cell in row.cells {
      if is_wanted(cell) { places.push((@line + 1 + index, column)) }
    }
  }

  places
}

// Returns the ink of the line from a cell to the one that's `drop` rows lower in the next column,
// or none if there's no line between them.
fn Drawing.link(self, line: Int, column: Int, drop: Int) -> Ink? {
  ends = (@at(line, column), @at(line + drop, column + 1))
  if drop == 0 {
    return match ends {
      (:blank, _) | (_, :blank) => none
      (:line(pattern), _) | (_, :line(pattern)) => :paint(pattern)
      (:slash(_), :slash(_)) => :unknown
    }
  }

  // A slash prefers a line on its own row to one at its corner, which may just be passing.
  is_linked = match ends {
    (:slash(left), :slash(right)) => left == right and left.drop == drop
    (:slash(slope), :line(_)) => slope.drop == drop and @at(line, column + 1) == :blank
    (:line(_), :slash(slope)) => slope.drop == drop and @at(line + drop, column) == :blank
    else => false
  }

  if is_linked { :unknown } else { none }
}

// Returns true if a line joins a cell to the next column, when `side` is 1, or to the one before.
pub fn Drawing.has_link(self, line: Int, column: Int, side: Int) -> Bool {
  [0, -1, 1].any(drop => {
    ink = if side == 1 { @link(line, column, drop) } else { @link(line - drop, column - 1, drop) }
    ink is not none
  })
}

fn Drawing.is_alone(self, line: Int, column: Int) -> Bool {
  not @has_link(line, column, 1) and not @has_link(line, column, -1)
}

fn Drawing.fill(edit self, line: Int, column: Int, pattern: Pattern) {
  index = @row_index(line)
  @rows[index].fill(column, pattern)
}

// Gives a cell in the first or last column the pattern that the next page shows it to have. If that
// makes it a dash, it reaches a slash across a gap, as any other does.
pub fn Drawing.fill_edge(edit self, line: Int, column: Int, pattern: Pattern) {
  @fill(line, column, pattern)
  side = if column == @ruler.first_column { -1 } else { 1 }
  for near in line - 1..=line + 1 {
    if @gap_beside_slash(near, column - 2 * side, side) == (line, column - side, pattern) {
      @fill(line, column - side, pattern)
    }
  }
}

// A broken line's gap may fall on the page's edge, unless the line goes on by a slash there.
pub fn Drawing.extend_dashes_to_edges(edit self) {
  edges = [(Int(@ruler.first_column), -1), (@ruler.last_column(), 1)]
  for line in @line + 1..=@line + @rows.size {
    for (edge, side) in edges {
      pattern = @at(line, edge - side).spaced_pattern() else continue
      if not @has_link(line, edge - side, side) { @fill(line, edge, pattern) }
    }
  }
}

// A broken line's gap may fall just where the line meets a slash.
pub fn Drawing.extend_dashes_to_slashes(edit self) {
  // They're all found before any is filled, so that a filled gap isn't taken for a dash.
  var gaps = List<(Int, Int, Pattern)>()
  for (line, column) in @places_where(cell => cell is :slash(_)) {
    gaps.extend([-1, 1].filter_map(side => @gap_beside_slash(line, column, side)))
  }

  for (line, column, pattern) in gaps { @fill(line, column, pattern) }
}

// Returns the line, column and pattern of a gap between a slash's loose end and a dash.
fn Drawing.gap_beside_slash(self, line: Int, column: Int, side: Int) -> (Int, Int, Pattern)? {
  :slash(slope) = @at(line, column) else return none
  corner = line + slope.drop * side

  // A line that only passes the corner gives way to one on the slash's own row, as it does in link.
  is_passing = @at(corner, column) is :line(_) and @at(corner, column + side) is :line(_)
  lines: List<Int> = if is_passing { [line] } else { [line, corner] }
  if lines.any(near => @at(near, column + side) != :blank) { return none }

  for near in lines {
    pattern = @at(near, column + 2 * side).spaced_pattern() else continue
    return (near, column + side, pattern)
  }

  none
}

// A mark at a page's edge that nothing else on the page connects to. It's the tip of a line that
// only touches the page, so it has no length there. Its ink and tags are as a piece's are.
pub data Tip { row: Int, ink: Ink, tag: Color?, tag_in_force: Color? }

pub fn Drawing.tips(self, column: Int) -> List<Tip> {
  lines = List.filled_by(@rows.size, index => @line + 1 + index)
  lines.filter(line => @at(line, column) != :blank and @is_alone(line, column)).map(line => {
    ink: Ink = if @at(line, column) is :line(pattern) { :paint(pattern) } else { :unknown }
    tag = @rows[@row_index(line)].tags.get(column)
    Tip { row: line, ink, tag, tag_in_force: tag }
  })
}
