// The line of markers at the top of a page, which gives each column its distance.
import ./distance { Distance, Notation }
import ./mistake { Mistake }

// `column` is the position of the marker's bar in the line, counted from 0.
data Marker { column: Size, distance: Distance, notation: Notation }

// `distances` has an entry for each column from the first marker's to the last one's.
pub data Ruler { first_column: Size, distances: List<Distance>, notation: Notation }

pub fn is_ruler(text: Str) -> Bool { text.trim_start().starts_with("|") }

pub fn Ruler.last_column(self) -> Int { @first_column + @distances.size - 1 }

pub fn read(text: Str, line: Int) -> Ruler {
  // A tab would show the markers over other columns than the ones that they're counted in.
  indent = text.skip(0, " ")
  if text.get(indent) != '|' { fail Mistake(line, indent, :unknown_character) }

  markers = read_markers(text, line)
  [first, _, ..] = markers else fail Mistake(line, indent, :one_marker)

  Ruler { first_column: first.column, distances: spread(markers, line), notation: first.notation }
}

// Returns the distance of each column from the first marker's to the last one's.
fn spread(markers: [Marker], line: Int) -> List<Distance> {
  require markers.size > 0
  require every i in 1..markers.size { markers[i - 1].column < markers[i].column }

  // Each marker's column has that marker's distance, and distances rise from column to column.
  claim if succeeds {
    every marker in markers {
      result.get(marker.column - markers[0].column) == marker.distance
    }
  }

  claim if succeeds {
    every i in 1..result.size { result[i - 1] < result[i] }
  }

  var distances: List<Distance> = [markers[0].distance]
  for index in 1..markers.size {
    invariant distances.size == markers[index - 1].column - markers[0].column + 1

    left = markers[index - 1]
    right = markers[index]
    columns = right.column - left.column
    if right.distance <= left.distance { fail Mistake(line, right.column, :markers_backward) }
    if right.distance - left.distance < columns {
      fail Mistake(line, right.column, :markers_crowded)
    }

    distances.append(columns_after(left.distance, right.distance, columns))
  }

  distances
}

fn read_markers(text: Str, line: Int) -> List<Marker> {
  var markers = List<Marker>(), column = text.find_or_end('|')
  for label in text[column..].trim_prefix("|").split('|') {
    (distance, notation) =
      distance.parse(label.trim_chars(" ")) else fail Mistake(line, column, :bad_marker)
    markers.push(Marker { column, distance, notation })
    column += label.size + 1
  }

  markers
}

// Returns the distances of the columns after a marker, up to and including the next marker's.
fn columns_after(left: Distance, right: Distance, columns: Size) -> List<Distance> {
  require 0 < columns <= right - left
  claim result.size == columns and left < result[0] and result[columns - 1] == right
  claim every i in 1..columns { result[i - 1] < result[i] }

  List.filled_by(columns, index => interpolate(left, right, index + 1, columns))
}

// Returns the distance `offset` columns past a marker, when the next one is `columns` past it.
fn interpolate(left: Distance, right: Distance, offset: Size, columns: Size) -> Distance {
  require left <= right and offset <= columns and columns > 0

  // A column under a marker is at that marker's distance.
  claim if offset == 0 { result == left }
  claim if offset == columns { result == right }

  // Any other is in proportion between them, rounded down to a hundredth.
  claim left <= result <= right
  claim (result - left) * columns <= (right - left) * offset < (result - left + 1) * columns

  left + Int(i128(right - left) * offset / columns)
}
