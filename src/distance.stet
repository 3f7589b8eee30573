// Distances along the road, and how they're written.

// Every distance and length is a whole number of hundredths of a foot or a meter, so sums are
// exact.
pub const max_distance = 99_999_999_999
pub type Distance = Int where 0 <= it <= max_distance

// A distance is a plain number, or a station such as 12+50 or 1+250.
pub table Notation | digits_after_plus: Int {
  plain            | 0
  hundreds         | 2
  thousands        | 3
}

pub fn parse(text: Str) -> (Distance, Notation)? {
  (whole, fraction) = text.cut('.')
  (station, offset) = whole.cut('+')
  if station.is_empty() { return none }

  notation: Notation = match offset {
    none => :plain
    some(digits) if digits.size == 2 => :hundreds
    some(digits) if digits.size == 3 => :thousands
    else => return none
  }

  places = fraction else "0"
  if not 1 <= places.size <= 2 { return none }
  hundredths = try "{station}{offset else ""}{places.pad_end(2, '0')}".parse_digits(10)
  (try Distance.of(hundredths), notation)
}

// Writes a place on the road in the way that the markers do.
pub fn Notation.place(self, distance: Distance) -> Text {
  if self == :plain { return "{distance / 100}{decimals(distance)}" }

  station_size = 10.pow(@digits_after_plus)
  whole = distance / 100
  "{whole / station_size}+{(whole % station_size).zero_pad(@digits_after_plus)}{decimals(distance)}"
}

pub fn amount_text(hundredths: Int) -> Text {
  "{(hundredths / 100).with_commas()}{decimals(hundredths)}"
}

fn decimals(hundredths: Int) -> Text {
  part = hundredths % 100
  if part == 0 { "" } else if part % 10 == 0 { ".{part / 10}" } else { ".{part.zero_pad(2)}" }
}
