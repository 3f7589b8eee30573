// Reads the marks at a page's edge with the help of the page that it meets. On its own, a page
// can't tell a broken line's gap from the end of a line, or one dash from a solid line.
import ./distance { Distance }
import ./drawing { Drawing }
import ./pattern { Pattern }

// A cell in a page's first or last column that's part of a line of `pattern`.
pub data Fill { line: Int, column: Int, pattern: Pattern }

// Returns the cells to fill on each page.
pub fn fills(drawings: [Drawing]) -> List<List<Fill>> {
  var found = List.filled(drawings.size, List<Fill>()), furthest = 0
  for index in 1..drawings.size {
    earlier = drawings[furthest]
    later = drawings[index]
    if later.ruler.to() <= earlier.ruler.to() { continue }

    // Any other page is refused when the pages are joined.
    if earlier.ruler.from() <= later.ruler.from() <= earlier.ruler.to() {
      found[furthest].append(fills_at(earlier, earlier.ruler.to(), 1, later))
      found[index].append(fills_at(later, later.ruler.from(), -1, earlier))
    }

    furthest = index
  }

  found
}

// `edge` is where the page ends if `side` is 1, and where it starts if that's -1.
fn fills_at(drawing: Drawing, edge: Distance, side: Int, other: Drawing) -> List<Fill> {
  column = drawing.ruler.column_at(edge)
  pairs = pair_up(
    arrivals_at(drawing, column, side),
    arrivals_at(other, other.ruler.column_at(edge), -side),
  )
  pairs.filter_map(((own, partner)) => {
    pattern = try own.pattern_beside(partner)
    Fill { line: drawing.line + own.depth, column, pattern }
  })
}

// How a line comes up to a column.
type Approach =
  | whole   // It has a mark there.
  | lone    // It has a mark there, but no other on that row to show its pattern.
  | short   // It stops one column before.
  | corner  // It's a slash that stops one column before, and leads to this row.

// A line that comes up to a column. `depth` is how many lines below its page's markers it's drawn,
// so two pages that are laid out alike agree on it. A slash or a blank has no pattern.
data Arrival { depth: Int, approach: Approach, pattern: Pattern? }

fn Arrival.has_mark(self) -> Bool { @approach is :whole | :lone }

// Returns the pattern that the other page shows this line to have, if its own page doesn't.
fn Arrival.pattern_beside(self, partner: Arrival) -> Pattern? {
  pattern = try partner.pattern
  is_shown = match @approach {
    :whole => false
    // One that's just across a slash from another mark has been taken for a dash.
    :lone if @pattern is some(own) and own.is_spaced() and partner.approach == :whole => true
    :lone => pattern is not :solid | :double_solid
    :short | :corner => pattern.is_spaced()
  }

  if is_shown { pattern } else { none }
}

// Returns the lines that come up to a column, from the left if `side` is 1, or else from the right.
fn arrivals_at(drawing: Drawing, column: Int, side: Int) -> List<Arrival> {
  List.filled_by(drawing.rows.size, index => index + 1).filter_map(depth => {
    line = drawing.line + depth
    pattern: Pattern? = if drawing.at(line, column) is :line(drawn) { drawn } else { none }
    Arrival { depth, approach: try approach(drawing, line, column, side), pattern }
  })
}

fn approach(drawing: Drawing, line: Int, column: Int, side: Int) -> Approach? {
  before = column - side
  match (drawing.at(line, column), drawing.at(line, before)) {
    (:slash(_), _) | (:line(_), :line(_)) => :whole
    (:line(_), _) => :lone
    (:blank, :line(_)) => :short
    (:blank, :slash(_)) if not drawing.has_link(line, before, side) => :short
    else => {
      is_corner = [-1, 1].any(drop => {
        near = line - drop * side
        drawing.at(near, before) is :slash(slope)
          and slope.drop == drop
          and not drawing.has_link(near, before, side)
      })

      if is_corner { :corner } else { none }
    }
  }
}

// Pairs two pages' lines row for row, or else from the top, first without the lines that stop short
// and then with them. Returns nothing unless one of those ways accounts for every mark.
fn pair_up(own: [Arrival], other: [Arrival]) -> List<(Arrival, Arrival)> {
  by_depth = Map.of(other, arrival => (arrival.depth, arrival))
  ways = [
    own.filter_map(arrival => by_depth.get(arrival.depth).map(partner => (arrival, partner))),
    from_top(
      own.filter(arrival => arrival.has_mark()),
      other.filter(arrival => arrival.has_mark()),
    ),
    from_top(
      own.filter(arrival => arrival.approach != :corner),
      other.filter(arrival => arrival.approach != :corner),
    ),
  ]

  marks = own.count(arrival => arrival.has_mark()) + other.count(arrival => arrival.has_mark())
  ways.first_where(pairs => {
    pairs.sum(((a, b)) => Int(a.goes_on_as(b)) + Int(b.goes_on_as(a))) == marks
  }) else []
}

fn Arrival.goes_on_as(self, partner: Arrival) -> Bool {
  @has_mark() and (partner.has_mark() or partner.pattern_beside(self) is not none)
}

fn from_top(own: [Arrival], other: [Arrival]) -> List<(Arrival, Arrival)> {
  if own.size == other.size { List.filled_by(own.size, at => (own[at], other[at])) } else { [] }
}
