// The patterns and colors that the truck can paint.

pub type Color = white | yellow

// Returns true if there are two tags, and they differ.
pub fn clash(a: Color?, b: Color?) -> Bool { a is not none and b is not none and a != b }

// What one paint gun does.
pub type Stroke = solid | broken

// A single line has only an upper stroke. Upper means nearer the top of the page.
pub table Pattern   | label: Str          | upper: Stroke | lower: Stroke? {
  solid             | "solid"             | :solid        | none
  broken            | "broken"            | :broken       | none
  double_solid      | "double solid"      | :solid        | :solid
  double_broken     | "double broken"     | :broken       | :broken
  solid_over_broken | "solid over broken" | :solid        | :broken
  broken_over_solid | "broken over solid" | :broken       | :solid
}

// Returns true if the pattern is drawn with spaces in it.
pub fn Pattern.is_spaced(self) -> Bool { self is :broken | :double_broken }

pub fn Pattern.is_double(self) -> Bool { @lower is not none }

pub fn Pattern.has_dashes(self) -> Bool { @upper == :broken or @lower == :broken }
