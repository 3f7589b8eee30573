// These tests cut a drawing into two pages, and expect what one page would give.
import ./helpers { passes_of, read_sketch }
import ./made_up { Few, Marking }
import ./paper
import ./pattern { Color, Pattern }

test "a gap that falls on a seam is painted, and the line keeps its color" {
  sketch = "|0        |100\n==========\n|100      |200\n - - - - -"
  expect passes_of(sketch) == ["line 2: double solid 0-90, broken 90-200"]
}

test "a broken line reaches a slash that's across a seam" {
  sketch = [`|0       |90`, `- - - - -`, `|90       |190`, ` \`, `  \- - - -`]
  expect passes_of(sketch.join("\n")) == ["line 2: broken 0-190"]
}

test "a dash that leads to a slash at the page's edge isn't painted twice" {
  expect passes_of([`|0    |60`, `\`, ` - - -`].join("\n")) == ["line 2: broken 0-60"]
}

test "a taper keeps its pattern, though only one dash before it is on its page" {
  sketch = [`|0      |80`, `- - - - -`, `|80      |170`, `-\`, `  \`, `   \- - -`]
  expect passes_of(sketch.join("\n")) == ["line 2: broken 0-170"]
}

type Event = change(Marking) | two_slashes | upper_slash | lower_slash

// A line that changes or shifts near column 12, and has a plain one on either side or neither.
data Strip {
  marking: Marking,
  event: Event,
  phases: (Bool, Bool),
  above: Marking?,
  below: Marking?,
  is_upside_down: Bool,
}

const last_column = 24

fn stroke(marking: Marking, is_late: Bool, columns: Int) -> Text {
  "{marking.glyphs.repeat(last_column)[Int(is_late)..][..columns]}"
}

// Returns the rows of the middle line and of each one beside it.
fn Strip.bands(self) -> List<List<Text>> {
  before = stroke(@marking, @phases.0, 12)
  indent = " ".repeat(12)
  after = stroke(if @event is :change(next) { next } else { @marking }, @phases.1, 13)
  var middle: List<Text> = match @event {
    // Two spaces would be a break in the line, and not a change.
    :change(next) if before.ends_with(" ") => [before + stroke(next, false, 13)]
    :change(_) => [before + after]
    :two_slashes => [before + `\`, indent + ` \` + after]
    :upper_slash => [before + `\`, indent + " " + after]
    :lower_slash => [before, indent + `\` + after]
  }

  if @is_upside_down { middle = paper.upside_down(middle) }

  var bands: List<List<Text>> = [middle]
  if @above is some(marking) { bands.insert(0, [stroke(marking, false, last_column + 1)]) }
  if @below is some(marking) { bands.push([stroke(marking, true, last_column + 1)]) }
  bands
}

fn Strip.rows(self, spacing: Few) -> List<Text> {
  @bands().flat_map(band => {
    band.map(row => row.pad_end(last_column + 1)) + List.filled<Text>(spacing + 1, "")
  })
}

// Returns each pass's color and its pattern in every column. Those in `blurred` only show whether
// they're painted.
fn columns_of(sketch: Str, blurred: [Int]) -> List<(Color, List<Pattern?>)> {
  read_sketch(sketch).passes.map(pass => {
    patterns = List.filled_by(last_column, column => {
      pass.legs
        .first_where(leg => leg.from <= column * 10_00 < leg.to)
        .map(leg => if blurred.has(column) { Pattern.solid } else { leg.pattern })
    })

    (pass.color(), patterns)
  })
}

test "a strip reads the same when it's cut beside a change or a shift, however it's spaced" (
  strip: Strip,
  overlap: Few,
  padding: Few,
  spacing: Few,
) {
  cut = each(9..17)
  whole = paper.page(strip.rows(0), 0, last_column)
  pages = paper.page(strip.rows(0), 0, cut)
    + paper.page(strip.rows(spacing), cut - overlap, last_column, padding)

  // A page that has just a mark or two of a pattern can't tell which it is (README.md).
  blurred: List<Int> = if strip.event is :change(_) { [cut - 2, cut - 1, cut, cut + 1] } else { [] }
  expect columns_of(pages, blurred) == columns_of(whole, blurred)
  expect read_sketch(pages).has_flags() == read_sketch(whole).has_flags()
}

test "a solid line that's cut just past a merge isn't taken for the broken one that it meets" {
  sketch = [`|0     |70`, `----\`, `     \`, ` - - -\-`, `|50     |130`, `\`, `-\-------`]
  expect passes_of(sketch.join("\n")) == ["line 2: solid 0-130", "line 4: broken 0-60"]
}
