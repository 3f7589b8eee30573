import ./helpers { passes_of, read_sketch, road_of }
import ./made_up { Few, Marking, letter }
import ./paper
import ./passes { trace }
import ./pattern { Color }
import ./strokes { Stroke, View, last_column, line, slashes }
import ./tagged { Band, LeadIn, first_page }

test "a stripe is one pass across a join, however the next page is spaced" {
  sketch = """
    |0        |100
    -----------
    - - - - - -

        |100      |300

        -----------


         - - ======
    """
  expect passes_of(sketch) == ["line 2: solid 0-300", "line 3: broken 0-200, double solid 200-300"]
}

test "a repeated stretch is counted once, even if the seam falls between two columns" {
  sketch = """
    |0        |100
    -----------
    |70  |220
    ------
    |200 |220
    ------
    |220 |230
    ------
    """
  expect passes_of(sketch) == ["line 2: solid 0-230"]
}

test "a taper is followed across a join" {
  sketch = [`|0 |30`, `==\`, `   \`, `|30  |80`, `\`, ` \`, `  ====`]
  expect passes_of(sketch.join("\n")) == ["line 2: double solid 0-80"]
}

test "when a line stops at the join, the others are matched by their spacing" {
  sketch = """
    |0  |40
    -----

    =====
    -----
    |40 |80
    =====
    -----
    """
  expect passes_of(sketch)
    == ["line 2: solid 0-40", "line 4: double solid 0-80", "line 5: solid 0-80"]
}

test "when the spacing fits in two ways, the pages are aligned by their markers" {
  sketch = """
    |0  |40
    -----
    -----
    |40 |80

    -----
    """
  expect passes_of(sketch) == ["line 2: solid 0-40", "line 3: solid 0-80"]
}

test "a line's tip on the other page shows that it starts or stops at the join" {
  expect passes_of("|0  |40\n-----\n-----\n|40 |80\n\n-----\n-")
    == ["line 2: solid 0-80", "line 3: solid 0-40"]
  expect passes_of("|0  |40\n    -\n-----\n|40 |80\n-----\n-")
    == ["line 3: solid 0-40", "line 5: solid 40-80"]
}

test "two lines may merge exactly at the join" {
  sketch = [`|0    |60`, `- - - -`, `     /`, `----/`, `|60 |100`, `-----`]
  expect passes_of(sketch.join("\n")) == ["line 2: broken 0-60", "line 4: solid 0-100"]
}

test "of two solid lines that merge just at a join, the straight one goes on" {
  sketch = [`|0    |60`, `----\`, `     \`, `------\`, `|60 |100`, `-----`]
  expect passes_of(sketch.join("\n")) == ["line 2: solid 0-60", "line 4: solid 0-100"]
}

expect passes_of("|0 |30\n----\n |31 |40\n ----") fails Mistake {
  line: 3,
  column: 2,
  reason: :page_missing,
}

expect passes_of("|30 |60\n----\n|0 |30\n----") fails Mistake {
  line: 3,
  column: 1,
  reason: :page_out_of_order,
}

test "an arrow that only the later page has in a repeated stretch doesn't hide a flag" {
  sketch = "|0        |100\n-----------\n\n-----------\n|90       |390\n-----------\nv\n--"
  expect read_sketch(sketch).has_flags()
}

type Feet = Int where 1 <= it <= 40
type Start = Int where 0 <= it <= 100

test "the later page's arrows count just from the seam on, at any scale" (from: Start, feet: Feet) {
  column = each(0..=10)
  to = from + 10 * feet
  line = "-".repeat(11)
  later = "{paper.markers(from, to, 10)}{line}\n{" ".repeat(column)}>\n{line}"
  [lane] = read_sketch("|0        |100\n{line}\n\n{line}\n{later}").lanes else panic("there's one")
  expect lane.arrows.has(:forward) == (to > 100 and from + column * feet >= 100)
}

type LineCount = Int where 1 <= it <= 3
type GapColumn = Int where 10 <= it <= 15

// Every line is missing from column 9 to column 15.
fn crossroads(count: LineCount, from: Int, to: Int, padding: Few) -> Text {
  line = "-".repeat(10) + " ".repeat(5) + "-".repeat(10)
  tag: Color? = if from == 0 { :yellow } else { none }
  rows = List.filled_by<Text>(2 * count, row => if row % 2 == 0 { line } else { "" })
  paper.page(rows, from, to, padding, rows.map(row => if row.is_empty() { none } else { tag }))
}

test "passes and lanes go on across a crossroads, if the pages show how their rows line up" (
  count: LineCount,
  cut: GapColumn,
  paddings: (Few, Few),
) {
  // The second page repeats some of the lines, unless the first has their tips.
  from = if cut == 15 { each(15, 3) } else { each(0..7) }
  found =
    read_sketch(crossroads(count, 0, cut, paddings.0) + crossroads(count, from, 24, paddings.1))
  expect found.passes.map(pass => (pass.color(), pass.legs.size))
    == List.filled(count, (Color.yellow, 2))
  expect found.lanes.size == count - 1 and not found.has_flags()
}

// Two pages that only touch, at 300 ft. Each has four places for a line, and no tips.
data Touching { bands: [Band?; 4], onward: [Onward?; 4], padding: Few, spacing: Few }
data Onward { tag: Color? }

fn Touching.sketch(self) -> Text {
  rows =
    @onward.map(line => if line is some(drawn) { "{letter(drawn.tag)} -----------" } else { "" })
  first_page(@bands)
    + "  |300      |400\n{"\n".repeat(@padding)}"
    + rows.join("\n".repeat(@spacing + 1))
}

// Returns the row and the tag of each line at the join, on the earlier page and on the later.
fn Touching.ends(self) -> (List<(Int, Color?)>, List<(Int, Color?)>) {
  var left = List<(Int, Color?)>(), right = List<(Int, Color?)>()
  for at in 0..4 {
    if @bands[at] is some(band) { left.push((3 + 3 * at, band.tag_at_end())) }
    if @onward[at] is some(line) { right.push((15 + @padding + (@spacing + 1) * at, line.tag)) }
  }

  (left, right)
}

// Returns the rows, on the two pages, of each line that crosses a join.
fn links_of(sketch: Str) -> List<(Int, Int)> {
  pieces = road_of(sketch).steps.filter(step => step.is_join()).flat_map(step => step.pieces)
  pieces.filter(piece => not piece.is_guide()).map(piece => (piece.row_in, piece.row_out))
}

test "tags only change how pages are matched by sliding a lone yellow line to the other" (
  pages: Touching,
) {
  (left, right) = pages.ends()
  sketch = pages.sketch()
  if left.is_empty() and right.is_empty() { return }

  var expected = links_of(sketch.replace("Y", " ").replace("W", " "))
  yellows = (left.filter(end => end.1 == :yellow), right.filter(end => end.1 == :yellow))
  if yellows is ([(from, _)], [(to, _)]) and not expected.has((from, to)) {
    expected =
      left.map(end => (end.0, end.0 + to - from)).filter(link => right.any(end => end.0 == link.1))
  }

  expect links_of(sketch) == expected
}

test "where each page tags one line yellow at a join, one yellow pass goes across it" (
  drawn: Touching,
  lead_in: LeadIn,
) {
  if not lead_in.keeps_tag { return }

  var pages = drawn
  for at in 0..4 {
    if edit pages.bands[at] is some(band) and band.tag_at_end() == :yellow { band.tag = :white }
    if edit pages.onward[at] is some(line) and line.tag == :yellow { line.tag = none }
  }

  pages.bands[each(0..4)] = Band { lead_in, tag: :yellow }
  pages.onward[each(0..4)] = Onward { tag: :yellow }
  legs = trace(road_of(pages.sketch()).steps).passes
    .filter(pass => pass.color() == :yellow)
    .flat_map(pass => pass.legs.filter(leg => leg.to >= 300_00))
  expect legs.size == 1 and legs[0].from < 300_00 and legs[0].to == 400_00
}

// The rows of two pages that touch. Without tags, their lines are matched from the top.
fn touching(earlier: [Str], later: [Str]) -> Text {
  "  |0        |100\n{earlier.join("\n")}\n  |100      |200\n{later.join("\n")}"
}

const plain = "  -----------"
const yellow = "Y -----------"

test "a page doesn't tag a line by doubling it, or by a tag on an earlier page" {
  expect links_of(touching(["  ===========", plain], [plain, yellow])) == [(2, 5), (3, 6)]

  sketch = touching([yellow, plain], [plain, plain]) + "\n  |200      |300\n{plain}\n{yellow}"
  expect links_of(sketch)[2..] == [(5, 8), (6, 9)]
}

test "pages that repeat a stretch aren't lined up by their tags" {
  sketch = "  |0        |100\n{yellow}\n{plain}\n  |90       |190\n{plain}\n{yellow}"
  expect links_of(sketch) == [(2, 5), (3, 6)]
}

test "a tip is a line at the join, with its own tag or one from before a side road" {
  expect links_of(touching([each("          Y -", "Y ---       -"), plain], [plain, yellow, plain]))
    == [(3, 7)]
  expect links_of(touching([yellow, plain], [plain, "Y -", plain])) == [(3, 7)]
  expect links_of(touching([yellow, "          Y -"], [plain, yellow])) == [(2, 5)]
}

test "a lone yellow line on each page is one stripe, even where a tip shows otherwise" {
  expect links_of(touching([plain, yellow], [yellow, "  -"])) == [(3, 5)]
}

test "of two lines that merge just at a join, the one that's yellow on both pages goes on" {
  earlier = [each(plain, "  - - - - - -"), "           /", "Y --------/"]
  passes = passes_of(touching(earlier, [each(yellow, "Y - - - - - -")]))
  expect passes.size == 2 and passes[0].ends_with(" 0-100") and passes[1].ends_with("-200")
  expect not passes[1].contains("100-100")
}

test "a fork that runs off its page doesn't slide the next, whichever side keeps the tag" {
  earlier = [`Y ------\- -`, `         \`, `          \`, `           \`, `            \`]
  expect links_of(touching(earlier, each([plain, yellow], [yellow, plain]))) == [(2, 8), (6, 9)]
}

type MergeMarking = Marking where it is :solid | :broken | :double_solid

fn shifted(marking: Marking, columns: Int) -> Text { marking.glyphs.repeat(2)[columns % 2..][..2] }

// A line tapers into a straight one at column 20, and one line goes on. From the other end, that's
// a fork.
data Merge {
  tapering: MergeMarking,
  straight: MergeMarking,
  onward: MergeMarking,
  depth: Depth,
  has_gaps_at_taper: Bool,
}

type Depth = Int where 1 <= it <= 3

// The stripe that keeps its pattern goes on, or else the straight one.
fn Merge.does_taper_go_on(self) -> Bool { @onward == @tapering and @onward != @straight }

// `long` is the tag of the stripe that goes on, and `short` is the other's.
fn Merge.strokes(self, long: Color?, short: Color?) -> List<Stroke> {
  // A broken line that's straight has a dash beside the taper, or it would stop short of it.
  gap = Int(@has_gaps_at_taper)
  start = 20 - @depth
  tapering = List.filled(1, line(0, 0, start - 1, shifted(@tapering, start + 1 + gap)))
    + slashes(0, start, @depth, 1)
  straight = [line(@depth, 0, 19, shifted(@straight, 1))]
  onward = slashes(@depth, 20, 1, 1) + [line(@depth, 21, last_column, shifted(@onward, gap))]
  (goes_on, stops) = if @does_taper_go_on() {
    (tapering, straight[..])
  } else {
    (straight[..], tapering)
  }

  (goes_on + onward).map(stroke => Stroke { ..stroke, margin_tag: long })
    + stops.map(stroke => Stroke { ..stroke, margin_tag: short })
}

test "each stripe keeps its color through a fork or a merge, wherever the pages are cut" (
  merge: Merge,
  tags: (Color, Color),
  view: View,
) {
  // If no stretch is repeated, a tag on a page's first mark is on both sides of a fork there.
  if view.is_mirrored and view.second_page() is some((19, 19) | (20, 20)) { return }

  // A branch has no room for a tag where it starts.
  branch = if merge.does_taper_go_on() { merge.straight } else { merge.tapering }
  untagged: Color = if branch.is_doubled() { :yellow } else { :white }
  strokes = merge.strokes(tags.0, if view.is_mirrored { none } else { tags.1 })

  passes = read_sketch(view.draw(strokes)).passes
  expect passes
      .map(pass => (pass.legs.sum(leg => leg.length()) / 100, pass.color()))
      .sorted_by(pass => pass.0)
    == [(200, if view.is_mirrored { untagged } else { tags.1 }), (400, tags.0)]
}

test "a repeated tag doesn't color a lane line whose taper runs off the later page" {
  sketch = [
    `  |0        |100`,
    `Y -------\- -`,
    `          \`,
    `           \`,
    `            \`,
    `  |50    |120`,
    `Y --\- - -`,
    `     \`,
    `      \`,
    `       \`,
    `        \`,
    `         \`,
    `  |120 |170`,
    `   - - -`,
    "\n\n\n",
    `  \-----`,
  ]
  expect read_sketch(sketch.join("\n")).passes.map(pass => pass.color()) == [:yellow, :white]
}

test "a tag counts where it's written just after a slash that starts a repeated stretch" {
  sketch = [
    `  |0        |100`,
    `  -----\`,
    `        -----`,
    `  |50       |150`,
    `  \`,
    `Y  ----------`,
  ]
  expect read_sketch(sketch.join("\n")).passes.map(pass => pass.color()) == [:yellow]
}
