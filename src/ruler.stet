// The line of markers at the top of a page, which gives each column its distance.
import ./distance { Distance, Notation }
import ./mistake { Mistake }

// `column` is the position of the marker's bar in the line, counted from 0.
data Marker { column: Size, distance: Distance, notation: Notation }

// `distances` has an entry for each column from the first marker's to the last one's.
pub data Ruler { first_column: Size, distances: List<Distance>, notation: Notation }

pub fn is_ruler(text: Str) -> Bool { text.trim_start().starts_with("|") }

pub fn Ruler.last_column(self) -> Int { @first_column + @distances.size - 1 }

pub fn read(text: Str, line: Int) -> Ruler {
  markers = read_markers(text, line)
  [first, _, ..] = markers else fail Mistake(line, text.find_or_end('|'), :one_marker)

  var distances: List<Distance> = [first.distance]
  for index in 1..markers.size {
    left = markers[index - 1]
    right = markers[index]
    columns = right.column - left.column
    if right.distance <= left.distance { fail Mistake(line, right.column, :markers_backward) }
    if right.distance - left.distance < columns {
      fail Mistake(line, right.column, :markers_crowded)
    }

    for offset in 1..=columns {
      distances.push(interpolate(left.distance, right.distance, offset, columns))
    }
  }

  Ruler { first_column: first.column, distances, notation: first.notation }
}

fn read_markers(text: Str, line: Int) -> List<Marker> {
  var markers = List<Marker>(), column = text.find_or_end('|')
  for label in text[column..].trim_prefix("|").split('|') {
    (distance, notation) =
      distance.parse(label.trim_chars(" ")) else fail Mistake(line, column, :bad_marker)
    markers.push(Marker { column, distance, notation })
    column += label.size + 1
  }

  markers
}

// Returns the distance `offset` columns past a marker, when the next one is `columns` past it.
fn interpolate(left: Distance, right: Distance, offset: Size, columns: Size) -> Distance {
  require left <= right and offset <= columns and columns > 0

  // A column under a marker is at that marker's distance.
  claim if offset == 0 { result == left }
  claim if offset == columns { result == right }

  // Any other is in proportion between them, rounded down to a hundredth.
  claim left <= result <= right
  claim (result - left) * columns <= (right - left) * offset < (result - left + 1) * columns

  left + Int(i128(right - left) * offset / columns)
}
