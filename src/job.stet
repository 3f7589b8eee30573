// The settings that a sketch doesn't show.
import ./distance { max_distance }

// In hundredths, as a Distance is.
pub type Length = Int where 1 <= it <= max_distance

// In hundredths of a gallon or a liter.
pub type Volume = Int where it >= 1

// `coverage` is the length of line that a gallon or a liter paints. `reach` is the furthest
// that a lane is followed where its line isn't painted. With a `tank`, which is what the truck
// holds of each color, the route has refills. If the truck `tops_up`, it fills before a run that
// it hasn't the paint for.
pub data Job {
  units: Units,
  dash: Length,
  gap: Length,
  coverage: Length,
  reach: Length,
  shows_route: Bool = false,
  tank: Volume? = none,
  tops_up: Bool = false,
}

pub table Units | length: Str | volume: Str {
  feet          | "ft"        | "gal"
  meters        | "m"         | "L"
}

// The coverage is for a line that's 4 in wide and 15 mils thick, or 100 mm and 0.38 mm.
pub table usual(units: Units) -> Job {
  :feet   => Job { units, dash: 10_00, gap: 30_00, coverage: 320_00, reach: 500_00 }
  :meters => Job { units, dash: 3_00, gap: 9_00, coverage: 26_00, reach: 150_00 }
}
