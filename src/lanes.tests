import ./helpers { read_sketch }
import ./made_up { Few, Marking }
import ./paper
import ./strokes { Stroke, View, last_column, line, slashes }

// Returns a line for each lane, such as "plan edge 0-150 taper".
fn lanes_of(lines: [Str]) -> List<Text> {
  read_sketch(lines.join("\n")).lanes.map(
    lane => "{lane.start.ending.label} {lane.start.at / 100}-{lane.end.at / 100} {lane.end.ending.label}"
  )
}

const whole_lane = "plan edge 0-200 plan edge"

test "a lane lies between lines that have a row between them, and may shift with them" {
  sketch = [
    `|0        |100      |200`,
    `-----\`,
    `      \--------------`,
    `- - -\`,
    `      \ - - - - - - -`,
  ]
  expect lanes_of(sketch) == [whole_lane]
  expect lanes_of([sketch[0], `---------------------`, `- - - - - - - - - - -`]) == []
}

test "a lane opens and closes by tapers, even where its lane line falls short" {
  sketch = [
    `|0        |100      |200`,
    `---------------------`,
    "",
    `--\    - - - -    /--`,
    `   \             /`,
    `    \-----------/`,
  ]
  expect lanes_of(sketch) == [whole_lane, "taper 20-180 taper"]

  [through, extra] = read_sketch(sketch.join("\n")).lanes else panic("there are two")
  expect (through.above, through.below, extra.below) == ([0], [1, 2], [1])
}

// Returns a line for each lane, such as "0-50 1/2, 50-80 1/-", with the passes above and below it.
fn borders_of(lines: [Str]) -> List<Text> {
  read_sketch(lines.join("\n")).lanes.map(
    lane => lane.borders
      .map(border => {
        sides = [border.above, border.below].map(side => side.map(pass => "{pass + 1}") else "-")
        "{border.from / 100}-{border.to / 100} {sides[0]}/{sides[1]}"
      })
      .join(", ")
  )
}

test "a lane borders its tapers, and nothing where its lane line falls short" {
  sketch = [
    `|0        |100      |200`,
    `---------------------`,
    "",
    `--\    - - - -    /--`,
    `   \             /`,
    `    \-----------/`,
  ]
  expect borders_of(sketch) == [
    "0-20 1/2, 20-70 1/-, 70-130 1/3, 130-180 1/-, 180-200 1/2",
    "20-70 -/2, 70-130 3/2, 130-180 -/2",
  ]
}

test "a lane borders only the nearer of two lines that are side by side" {
  sketch = [`|0        |100`, `-----------`, `   -----`, "", `-----------`]
  expect borders_of(sketch) == ["0-30 1/2, 30-70 3/2, 70-100 1/2"]
}

test "a lane vanishes when its outer line stops" {
  sketch = [
    `|0        |100      |200`,
    `---------------------`,
    "",
    `- - - - - -----------`,
    "",
    `-----------`,
  ]
  expect lanes_of(sketch) == [whole_lane, "plan edge 0-100 NO TAPER"]
}

test "a lane vanishes when its lane line stops, and no taper is within reach" {
  sketch = [
    `|0        |100      |200`,
    `---------------------`,
    "",
    `- - -             /--`,
    `                 /`,
    `----------------/`,
  ]
  expect lanes_of(sketch) == [whole_lane, "plan edge 0-40 NO TAPER"]
}

test "a lane vanishes when a taper only narrows it" {
  sketch = [
    `|0        |100      |200`,
    `---------------------`,
    "",
    `---------------------`,
    "",
    `        /-----`,
    `-------/`,
  ]
  expect lanes_of(sketch) == [whole_lane, "plan edge 0-130 NO TAPER"]
}

test "a lane that appears at full width vanishes for traffic going the other way" {
  sketch = [
    `|0        |100      |200`,
    `---------------------`,
    "",
    `          - - - - - -`,
    "",
    `---------------------`,
  ]
  expect lanes_of(sketch) == [whole_lane, "NO TAPER 100-200 plan edge"]
}

test "lanes go on across an intersection, and their lines needn't end evenly" {
  sketch = [
    `|0        |100      |200   |300`,
    `--------     --------`,
    "",
    ` - - -         - - - `,
    "",
    `-------       -------`,
  ]
  expect lanes_of(sketch) == [whole_lane, "plan edge 0-190 plan edge"]
}

test "a lane vanishes if the next page has no room for it, or leaves out its line" {
  first_page = "|0   |100\n------\n\n------\n\n------\n|100 |200"
  expected: List<Text> = [whole_lane, "plan edge 0-100 NO TAPER"]
  expect lanes_of([first_page, "------\n\n------\n------"]) == expected
  expect lanes_of([first_page, "------\n\n------"]) == expected
}

test "a side road across a join is only bridged if the missing line keeps its place" {
  first_page = "|0       |90\n----------\n\n-------\n|90      |180\n\n----------\n"
  expect lanes_of([first_page, "    ------"]) == ["plan edge 0-180 plan edge"]
  expect lanes_of([first_page, "", "    ------"])
    == ["plan edge 0-60 NO TAPER", "NO TAPER 130-180 plan edge"]
}

// The lower lane stops at 150.
fn dropped_lane_ending(arrows: Str) -> Ending {
  sketch = [
    "|0        |100      |200",
    "---------------------",
    "",
    "- - - - - - - -------",
    arrows,
    "----------------",
  ]
  read_sketch(sketch.join("\n")).lanes[1].end.ending
}

test "a lane may stop if its traffic turns off nearby, or only enters there" {
  expect dropped_lane_ending("     v") == :turn
  expect dropped_lane_ending("-->        ↑") == :turn
  expect dropped_lane_ending("<--") == :entry
}

test "other arrows don't excuse it" {
  expect dropped_lane_ending(each("    v", "-->", "<  >", "                 v")) == :vanishes
}

test "it's the turn lane that ends when its lane line does, on whichever side it is" {
  edge = "---------------------"
  ruler = "|0        |100      |200"
  expected: List<Text> = ["plan edge 0-100 turn", whole_lane]
  expect lanes_of([ruler, edge, "       ^", "-----------", "", edge]) == expected
  expect lanes_of([ruler, edge, "", "-----------", "       v", edge]) == expected.reversed()
  expect lanes_of([ruler, edge, "            ^", "          -----------", "", edge])
    == [whole_lane, "turn 100-200 plan edge"]
}

test "with no turn arrow, it's the narrower lane that ends, on whichever side it is" {
  edge = "---------------------"
  ruler = "|0        |100      |200"
  expected: List<Text> = ["plan edge 0-100 NO TAPER", whole_lane]
  expect lanes_of([ruler, edge, "", "-----------", "", "", edge]) == expected
  expect lanes_of([ruler, edge, "", "", "-----------", "", edge]) == expected.reversed()
}

test "a lane's arrows count on both sides of a place where its line changes" {
  sketch = [
    `|0        |100      |200`,
    `---------------`,
    `  <      <>`,
    `     ----------------`,
    "",
    `---------------------`,
  ]
  expect lanes_of(sketch) == ["plan edge 0-140 NO TAPER", "NO TAPER 50-200 plan edge"]
}

test "traffic isn't taken to come out of a lane that goes the other way" {
  sketch = [
    `|0        |100      |200`,
    `---------------`,
    `  <       >`,
    `     ----------------`,
    "",
    `---------------------`,
  ]
  expect lanes_of(sketch) == [whole_lane, "entry 50-140 NO TAPER"]
}

test "an arrow under a page's last marker is at that marker's distance" {
  edge = "---------------------"
  ruler = "|0        |100      |200"
  arrow = "                    v"
  expect lanes_of([ruler, edge, arrow, "          -----------", "", edge])[1]
    == "turn 100-200 plan edge"
  expect lanes_of([ruler, edge, arrow, "         ------------", "", edge])[1]
    == "NO TAPER 90-200 plan edge"
}

test "a turn bay opens by a taper and ends at a side road" {
  sketch = [
    `|0        |100      |200`,
    `=====================`,
    `  >`,
    `--\   -----    ------`,
    `   \  >  v`,
    `    \------`,
  ]
  expect lanes_of(sketch) == [whole_lane, "taper 20-100 turn"]
}

test "a shift of the whole road isn't a taper" {
  sketch = [
    `|0        |100      |200`,
    `         /-----------`,
    `        /`,
    `-------/`,
    "",
    `- - -    /-----------`,
    `        /`,
    `-------/`,
  ]
  expect lanes_of(sketch) == [whole_lane, "plan edge 0-40 NO TAPER"]
}

test "when a center line stops, the lane that ends is the one whose traffic can't go on" {
  sketch = [
    `|0        |100      |200`,
    `---------------------`,
    `  >`,
    `=========`,
    `  <           <`,
    `---------------------`,
  ]
  expect lanes_of(sketch) == ["plan edge 0-80 NO TAPER", whole_lane]
}

type Width = Int where 1 <= it <= 3

// Draws a lane with its arrows on the first row.
fn lane_rows(width: Width, arrows: Str) -> List<Text> {
  List.filled_by(width, row => if row == 0 { "{arrows}" } else { "" })
}

test "of two opposed lanes that become one, the one that can't go on is the one that ends" (
  widths: (Width, Width),
  is_upper_forward: Bool,
  does_upper_go_on: Bool,
  has_turn: Bool,
  is_mirrored: Bool,
) {
  (upper, lower) = if is_upper_forward { (">", "<") } else { ("<", ">") }
  onward = if does_upper_go_on { upper } else { lower }

  // A turn arrow in the lane that goes on mustn't excuse the other.
  turn = if has_turn { "v" } else { " " }
  edge = "-".repeat(21)
  var rows: List<Text> = [edge]
  rows.append(lane_rows(widths.0, "  {upper}   {if does_upper_go_on { turn } else { " " }}"))
  rows.push("===========     {onward}")
  rows.append(lane_rows(widths.1, "  {lower}   {if does_upper_go_on { " " } else { turn }}"))
  rows.push(edge)
  if is_mirrored { rows = rows.map(row => paper.mirrored(row.pad_end(21))) }

  lanes = read_sketch("|0        |100      |200\n{rows.join("\n")}").lanes
  [whole, short] = lanes.sorted_by(lane => lane.start.at - lane.end.at) else panic("there are two")
  ending = if is_mirrored { short.start.ending } else { short.end.ending }
  expect ending == if onward == "<" { :vanishes } else { :entry }
  expect whole.arrows.has(:forward) != whole.arrows.has(:backward)
}

test "an arrow in a lane's last column is that lane's, and doesn't excuse its neighbor" {
  sketch = [
    `|0        |100      |200`,
    `---------------------`,
    "",
    `-----------`,
    `          v`,
    `----------------`,
  ]
  expect lanes_of(sketch) == ["plan edge 0-150 NO TAPER", "plan edge 0-100 turn"]
}

type SeamColumn = Int where 5 <= it <= 19

test "an arrow goes to the short lane just if it's drawn in it, in whichever column" (
  seam: SeamColumn?,
  is_line_outside: Bool,
  is_upside_down: Bool,
) {
  column = each(0..25)
  edge = "-".repeat(25)
  short_line = " ".repeat(8) + "-".repeat(9)
  arrow = " ".repeat(column) + ">"
  var rows: List<Text> = if is_line_outside {
    [edge, "", "", edge, arrow, short_line]
  } else {
    [edge, "", "", short_line, arrow, edge]
  }

  if is_upside_down { rows = paper.upside_down(rows) }

  rows = rows.map(row => row.pad_end(25))
  sketch = if seam is some(at) {
    paper.page(rows, 0, at) + paper.page(rows, at, 24)
  } else {
    paper.page(rows, 0, 24)
  }

  [through, short] = read_sketch(sketch).lanes else panic("there are two")
  is_inside = 8 <= column <= 16
  expect (short.start.at, short.end.at) == (80_00, 160_00)
  expect short.arrows.has(:forward) == is_inside
  expect through.arrows.has(:forward) == not (is_inside or is_line_outside)
}

test "every lane has a length, whichever rows two pages draw" (
  first_rows: [Bool; 4],
  second_rows: [Bool; 4],
  overlap: Width,
) {
  var sketch = "|0   |50\n------\n"
  for is_drawn in first_rows {
    sketch.add(if is_drawn { "------\n" } else { "\n" })
  }

  sketch.add("|{50 - 10 * overlap}  |{100 - 10 * overlap}\n")
  line = "-".repeat(each(overlap + 1, 6))
  for is_drawn in second_rows {
    sketch.add(if is_drawn { "{line}\n" } else { "\n" })
  }

  expect read_sketch(sketch).lanes.all(lane => lane.start.at < lane.end.at)
}

test "the link between two pages isn't a lane of its own" {
  sketch = [`|0   |50`, `------`, `------`, `------`, `|40  |90`, `--`, "", `--`]
  expect lanes_of(sketch) == []
}

test "a taper that's cut near its thin end may go on at another scale" {
  first_page = [`|0   |50`, `------`, "", `------`, "", `     /`, `----/`]
  second_page = [`|50   |200`, `-------`, "", `-/-----`, `/`]
  expect lanes_of(first_page[..] + second_page) == [whole_lane, "plan edge 0-75 taper"]
}

// The length of a column, which divides 120 ft.
table Scale | feet: Int {
  fine      | 10
  medium    | 20
  coarse    | 30
  coarser   | 60
}

// Draws part of a lane whose taper is 120 ft long, and closes it at 1,200 ft or opens it there.
fn taper_page(from: Int, to: Int, scale: Scale, is_opening: Bool) -> Text {
  columns = (to - from) / scale.feet
  width = 120 / scale.feet
  var rows = List.filled<Text>(width + 1, "")
  for column in 0..=columns {
    past = (from - 1200) / scale.feet + column
    depth = if is_opening { past } else { -past }
    rows[0].add("-")
    for row in 1..=width {
      slash = if is_opening { `\` } else { "/" }
      rows[row].add(if row == depth { slash } else if row == width < depth { "-" } else { " " })
    }
  }

  "{paper.markers(from, to, columns)}{rows.join("\n")}\n"
}

test "a taper isn't flagged, wherever it's cut and whatever each page's scale" {
  is_opening = each(false, true)
  cut = each(1020, 1080, 1140, 1200, 1260, 1320, 1380)
  first_page = taper_page(0, cut, each(Scale.all), is_opening)
  found = read_sketch(first_page + taper_page(cut - each(0, 60), 2400, each(Scale.all), is_opening))
  expect found.lanes.size == 1 and not found.has_flags()
}

// The tests' reach is 100 ft.
type ColumnFeet = Int where 1 <= it <= 200

test "a lane that stops short is flagged, unless that's by one column and within reach" (
  drawn_feet: ColumnFeet,
  is_mirrored: Bool,
) {
  feet = each(drawn_feet, 100, 101)
  short_by = each(0..4)

  // The drawing may stop before the page does.
  line = "-".repeat(each(9, 11))
  var rows: List<Text> = [line, "", line, "", "{line[short_by..]}"]
  if is_mirrored { rows = rows.map(row => paper.mirrored(row.pad_end(11))) }

  found = read_sketch("|0        |{10 * feet}\n{rows.join("\n")}")
  expect found.has_flags() == (short_by > 1 or short_by * feet > 100)
}

// Three or four lanes lose one at column 20, where the center line stops. It goes on from the row
// of the lane line below it, which stops a little short of that, or starts a little late, or both.
data Jump {
  widths: [Width; 4],
  center: Center,
  has_fourth_lane: Bool,
  yellow: Marking,
  short_by: Few,
  late_by: Few,
  is_at_crossroads: Bool,
  is_left_hand: Bool,
  has_arrows: [Bool; 4],
  turn_lane: Few?,
}

type Center = Int where 1 <= it <= 2

fn Jump.lane_count(self) -> Int {
  if @has_fourth_lane or @center == 2 { 4 } else { 3 }
}

// The arrows are all before the jump, so they can't show which lane goes on.
fn Jump.strokes(self) -> List<Stroke> {
  var strokes = List<Stroke>(), row = 0
  for index in 0..=@lane_count() {
    if index == @center {
      strokes.push(line(row, 0, 20, @yellow.glyphs, :yellow))
    } else if index == @center + 1 {
      stop = 20 - 2 * min(@short_by, 2)
      strokes.push(line(row, 0, stop, "- ", :white))
      strokes.push(line(row, stop + 4 + 2 * @late_by, last_column, @yellow.glyphs, :yellow))
    } else if @is_at_crossroads {
      strokes.extend([line(row, 0, 17, "-"), line(row, 24, last_column, "-")])
    } else {
      strokes.push(line(row, 0, last_column, "-"))
    }

    if index == @lane_count() { break }

    way = if (index < @center) == @is_left_hand { ">" } else { "<" }
    if @has_arrows[index] { strokes.push(Stroke { row: row + 1, from: 3, marks: way }) }
    if @turn_lane == index { strokes.push(Stroke { row: row + 1, from: 14, marks: "v" }) }
    row += @widths[index] + 1
  }

  strokes
}

test "where the center line jumps across a lane, every other lane goes on, on its own side" (
  jump: Jump,
  view: View,
) {
  // A broken line is read as reaching a page's edge from a column short of it (see README.md).
  if view.has_edge_at(19) or view.has_edge_at(21) { return }

  found = read_sketch(view.draw(jump.strokes()))
  is_yellow = found.passes.map(pass => pass.color() == :yellow)
  for lane in found.lanes {
    is_ever_below = lane.borders.any(border => border.above is some(pass) and is_yellow[pass])
    is_ever_above = lane.borders.any(border => border.below is some(pass) and is_yellow[pass])
    expect not (is_ever_below and is_ever_above)
  }

  [short] = found.lanes.filter(lane => lane.end.at - lane.start.at < 400_00) else panic("one ends")
  end = if view.is_mirrored { short.start } else { short.end }
  is_entry = jump.has_arrows[jump.center] and jump.is_left_hand
  expect found.lanes.size == jump.lane_count() and end.at == view.place(20)
  expect end.ending
    == if is_entry { :entry } else if jump.turn_lane == jump.center { :turn } else { :vanishes }
}

// A lane is added below a wider one, and its edge stops dead at column 16. A later line is on one
// of the rows inside it, from that column or further on.
data DeadEnd {
  width: Width,
  has_taper: Bool,
  lane_line: LaneLine,
  is_turn_bay: Bool,
  has_lane_beyond: Bool,
  inner_row: Width,
  late_by: Few,
}

table LaneLine | from: Int | to: Int {
  whole        | 8         | 16
  late         | 11        | 16
  early        | 11        | 14
  endless      | 11        | last_column
}

fn DeadEnd.strokes(self) -> List<Stroke> {
  edge = 7 + @width
  var strokes: List<Stroke> = [line(0, 0, last_column, "="), line(6, 0, 6, "-")]
  if @has_taper { strokes.append(slashes(6, 7, @width + 2, 1)) }
  strokes.push(line(6, @lane_line.from, @lane_line.to, "-"))
  strokes.push(line(edge, 9 + @width, 16, "-"))
  strokes.push(Stroke { row: 7, from: 13, marks: if @is_turn_bay { "v" } else { ">" } })
  if @has_lane_beyond { strokes.push(line(edge + 6, 0, last_column, "-")) }

  // If the lane line goes on, then without a gap the lane would only get narrower.
  from = 16 + @late_by + Int(@lane_line == :endless)
  strokes.push(line(6 + min(@inner_row, @width), from, last_column, "-"))
  strokes
}

test "a lane that stops dead is listed and flagged, whichever row inside it a later line is on" (
  road: DeadEnd,
  view: View,
) {
  lanes = read_sketch(view.draw(road.strokes())).lanes.filter(lane => not lane.arrows.is_empty())
  ends = lanes.map(lane => {
    (start, end) = if view.is_mirrored { (lane.end, lane.start) } else { (lane.start, lane.end) }
    (Int(start.at), start.ending == :taper, Int(end.at), end.ending)
  })

  start = view.place(if road.has_taper { 7 } else { 9 + road.width })
  ending: Ending = if road.is_turn_bay { :turn } else { :vanishes }
  expect ends == [(start, road.has_taper, view.place(min(road.lane_line.to, 16)), ending)]
}

test "a lane is listed and flagged if it lies in the gap of a line on its own row" (
  gaps: (Few, Few),
  view: View,
) {
  found = read_sketch(view.draw([
    line(0, 0, last_column, "="),
    line(4, 18, 22, "-"),
    line(5, 0, 18 - gaps.0, "-", :yellow),
    line(5, 22 + gaps.1, last_column, "-", :yellow),
    line(6, 18, 22, "-"),
  ]))

  // The line is still one pass, and still the side of the lane that goes on.
  expect found.passes.size == 4 and found.passes.count(pass => pass.color() == :yellow) == 2
  expect found.lanes.map(
    lane => (lane.start.at / 100, lane.end.at / 100, lane.vanishing_ends().size)
  ) == [(0, 400, 0), (180, 220, 2)]
}

test "a later line doesn't hide a lane by starting just before the lane stops" {
  sketch = [
    `|0        |100      |200`,
    `---------------------`,
    "",
    `--\  - - - -`,
    `   \      -----------`,
    `    \-------`,
  ]
  expect lanes_of(sketch) == [whole_lane, "taper 20-100 NO TAPER"]
}

test "a bay with no lane line is still a lane, if the edge comes back where the taper left it" {
  sketch = [
    `|0        |100      |200`,
    `---------------------`,
    "",
    `--\         ---------`,
    `   \   v`,
    `    \-----`,
  ]
  expect lanes_of(sketch) == [whole_lane, "taper 20-90 turn"]
}

test "one taper may open two lanes, whose lane lines start one after the other" {
  sketch = [
    `|0        |100      |200`,
    `---------------------`,
    "",
    `--\   - - - - - - - -`,
    `   \`,
    `    \       - - - - -`,
    `     \`,
    `      \--------------`,
  ]
  expect lanes_of(sketch) == [whole_lane, "taper 20-200 plan edge", "taper 40-200 plan edge"]
}

test "a gap in the middle one of three lines that are side by side isn't a lane" {
  expect lanes_of([`|0        |100`, `-----------`, `---     ---`, `-----------`]) == []
}
