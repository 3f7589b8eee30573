// The line of markers at the top of a page, which gives each column its distance.
import ./distance { Distance, Notation }
import ./mistake { Mistake }

// `column` is the position of the marker's bar in the line, counted from 0.
data Marker { column: Size, distance: Distance, notation: Notation }

// `distances` has an entry for each column from the first marker's to the last one's.
pub data Ruler { first_column: Size, distances: List<Distance>, notation: Notation }

pub fn is_ruler(text: Str) -> Bool { text.trim_start().starts_with("|") }

pub fn Ruler.last_column(self) -> Int { @first_column + @distances.size - 1 }
pub fn Ruler.from(self) -> Distance { @distances[0] }
pub fn Ruler.to(self) -> Distance { @distances[@distances.size - 1] }

// Returns the last column that isn't past a distance.
pub fn Ruler.column_at(self, distance: Distance) -> Int {
  @first_column + @distances.partition_point(at => at <= distance) - 1
}

// True if `distance` is `offset` columns' share of the way from `left` to `right`, rounded down to
// a hundredth.
spec fn is_share(distance: Int, left: Int, right: Int, offset: Int, columns: Int) -> Bool {
  (distance - left) * columns <= (right - left) * offset < (distance - left + 1) * columns
}

// True if each column after a marker, up to the next one's, is in proportion between the two.
spec fn is_in_proportion(distances: [Distance], markers: [Marker]) -> Bool {
  every i in 1..markers.size {
    every column in markers[i - 1].column + 1..markers[i].column + 1 {
      distances.get(column - markers[0].column) is some(distance)
        and is_share(
          distance,
          markers[i - 1].distance,
          markers[i].distance,
          column - markers[i - 1].column,
          markers[i].column - markers[i - 1].column,
        )
    }
  }
}

pub fn read(text: Str, line: Int) -> Ruler {
  // The ruler runs from the line's first marker to its last, and measures by all of them.
  claim if succeeds {
    read_markers(text, line) returns markers
      and markers.size >= 2
      and result.first_column == markers[0].column
      and result.last_column() == markers[markers.size - 1].column
      and is_in_proportion(result.distances, markers)
      and every marker in markers {
        result.distances.get(marker.column - result.first_column) == marker.distance
      }
  }

  // A tab would show the markers over other columns than the ones that they're counted in.
  indent = text.skip(0, " ")
  if text.get(indent) != '|' { fail Mistake(line, indent, :unknown_character) }

  markers = read_markers(text, line)
  [first, _, ..] = markers else fail Mistake(line, indent, :one_marker)

  Ruler { first_column: first.column, distances: spread(markers, line), notation: first.notation }
}

// Returns the distance of each column from the first marker's to the last one's.
fn spread(markers: [Marker], line: Int) -> List<Distance> {
  require markers.size > 0
  require every i in 1..markers.size { markers[i - 1].column < markers[i].column }

  // Each marker's column has that marker's distance, and distances rise from column to column.
  claim if succeeds {
    every marker in markers {
      result.get(marker.column - markers[0].column) == marker.distance
    }
  }

  claim if succeeds {
    every i in 1..result.size { result[i - 1] < result[i] }
  }

  claim if succeeds {
    result.size == markers[markers.size - 1].column - markers[0].column + 1
      and is_in_proportion(result, markers)
  }

  // Markers are accepted however they're spaced, if there's a hundredth for each column.
  claim succeeds == every i in 1..markers.size {
    markers[i].distance - markers[i - 1].distance >= markers[i].column - markers[i - 1].column
  }

  var distances: List<Distance> = [markers[0].distance]
  for index in 1..markers.size {
    invariant distances.size == markers[index - 1].column - markers[0].column + 1

    left = markers[index - 1]
    right = markers[index]
    columns = right.column - left.column
    if right.distance <= left.distance { fail Mistake(line, right.column, :markers_backward) }
    if right.distance - left.distance < columns {
      fail Mistake(line, right.column, :markers_crowded)
    }

    distances.append(columns_after(left.distance, right.distance, columns))
  }

  distances
}

fn read_markers(text: Str, line: Int) -> List<Marker> {
  // Each bar is a marker, with the distance that's written after it, and nothing else is.
  claim if succeeds {
    every column in 0..text.size {
      if text[column] == '|' {
        any marker in result { marker.column == column }
      }
    }
  }

  claim if succeeds {
    every marker in result {
      text.get(marker.column) == '|'
        and distance.parse(label_at(text, marker.column).trim_chars(" "))
          == (marker.distance, marker.notation)
    }
  }

  var markers = List<Marker>(), column = text.find_or_end('|')
  while column < text.size {
    invariant 0 <= column <= text.size and (column == text.size or text[column] == '|')

    label = label_at(text, column)
    (distance, notation) =
      distance.parse(label.trim_chars(" ")) else fail Mistake(line, column, :bad_marker)
    markers.push(Marker { column, distance, notation })
    column += label.size + 1
  }

  markers
}

// Returns the text from the bar in `column` to the next one.
fn label_at(text: Str, column: Int) -> Str {
  require 0 <= column < text.size
  claim appears_at(text, result, column + 1) and not result.has('|')
  claim column + 1 + result.size == text.size or text[column + 1 + result.size] == '|'

  text[column + 1..].cut('|').0
}

// Returns the distances of the columns after a marker, up to and including the next marker's.
fn columns_after(left: Distance, right: Distance, columns: Size) -> List<Distance> {
  require 0 < columns <= right - left
  claim result.size == columns and left < result[0] and result[columns - 1] == right
  claim every i in 1..columns { result[i - 1] < result[i] }
  claim every i in 0..columns { is_share(result[i], left, right, i + 1, columns) }

  List.filled_by(columns, index => interpolate(left, right, index + 1, columns))
}

// Returns the distance `offset` columns past a marker, when the next one is `columns` past it.
fn interpolate(left: Distance, right: Distance, offset: Size, columns: Size) -> Distance {
  require left <= right and offset <= columns and columns > 0

  // A column under a marker is at that marker's distance.
  claim if offset == 0 { result == left }
  claim if offset == columns { result == right }

  // Any other is in proportion between them, rounded down to a hundredth.
  claim left <= result <= right
  claim (result - left) * columns <= (right - left) * offset < (result - left + 1) * columns

  left + Int(i128(right - left) * offset / columns)
}
