// These tests make up a road, draw it on pages, and expect to read the same road back.
import tasks
import ./helpers { read_sketch }
import ./job { Job }
import ./lanes { Ending }
import ./made_up { Few, Marking }
import ./paint
import ./paper
import ./pattern { Pattern }
import ./report
import ./route_model { expect_model_route }

type Feet = Int where 1 <= it <= 200

// The road between two markers. `new_page` starts a page here, or some sections earlier.
data Section { feet: Feet, upper: Plain, lower: Plain, new_page: Layout? }
type Plain = Marking where it.solids == 0 or it.brokens == 0

data Layout {
  repeats: Few = 0,
  margin: Few = 0,
  padding: Few = 0,
  spacing: Few = 0,
  stretch: Few = 0,
}

fn draw_page(sections: [Section], from: Int, middle: Marking, layout: Layout) -> Text {
  pairs = 4 + layout.stretch
  margin = " ".repeat(layout.margin)
  var ruler = margin + "", at = from
  for section in sections {
    ruler.add("|{at}".pad_end(2 * pairs))
    at += section.feet
  }

  stripes: List<List<Marking>> = [
    sections.map(s => s.upper),
    sections.map(_ => middle),
    sections.map(s => s.lower),
  ]
  rows = stripes.map(markings => {
    body = markings.map(marking => marking.glyphs.repeat(pairs)).join("")
    "{margin}{body}{markings[markings.size - 1].glyphs[..1]}\n"
  })

  "{ruler}|{at}\n" + "\n".repeat(layout.padding) + rows.join("\n".repeat(layout.spacing + 1))
}

fn draw_pages(sections: [Section], middle: Marking) -> Text {
  var sketch = "", first = 0, layout = Layout {}
  for index in 1..=sections.size {
    next = if index == sections.size { Layout {} } else { sections[index].new_page else continue }
    sketch.add(
      draw_page(sections[first..index], sections[..first].sum(s => s.feet), middle, layout)
    )
    first = max(first, index - next.repeats)
    layout = next
  }

  sketch
}

// Walks a stripe a foot at a time, with 10 ft dashes that start again at each change of pattern.
fn painted_feet(feet: [Marking]) -> Int {
  var painted = 0, since_change = 0
  for at, marking in feet {
    if at > 0 and feet[at - 1] != marking { since_change = 0 }
    painted += marking.solids + if since_change % 40 < 10 { marking.brokens } else { 0 }
    since_change += 1
  }

  painted
}

test "passes and paint match a model, however the pages are cut, repeated and scaled" (
  first: Section,
  rest: List<Section>,
  middle: Marking,
) {
  sections: List<Section> = [first] + rest
  stripes = [
    sections.flat_map(s => List.filled<Marking>(s.feet, s.upper)),
    sections.flat_map(s => List.filled<Marking>(s.feet, middle)),
    sections.flat_map(s => List.filled<Marking>(s.feet, s.lower)),
  ]

  found = read_sketch(draw_pages(sections, middle))
  expect found.passes.size == 3 and found.lanes.size == 2 and not found.has_flags()

  var white = 0, yellow = 0
  for index, feet in stripes {
    var expected = List<(Int, Int, Pattern)>(), at = 0
    for run in feet.chunks_by(marking => marking) {
      expected.push((at * 100, (at + run.size) * 100, run[0].pattern))
      at += run.size
    }

    expect found.passes[index].legs.map(leg => (Int(leg.from), Int(leg.to), leg.pattern))
      == expected
    is_doubled = feet.any(marking => marking.solids + marking.brokens == 2)
    if is_doubled { yellow += painted_feet(feet) } else { white += painted_feet(feet) }
  }

  expect paint.total_length(found.passes, :white, found.job) == white * 100
  expect paint.total_length(found.passes, :yellow, found.job) == yellow * 100
}

// What happens to an extra lane beside a through lane. `column` is where it happens in its tile.
table Event | ending: Ending? | column: Int {
  nothing   | none            | 0
  taper     | :taper          | 6
  late_line | :taper          | 4
  abrupt    | :vanishes       | 8
}

const tile_columns = 16

// The rows from the lane line down to the extra lane's outer edge.
table tile(has_extra_lane: Bool, event: Event) -> [Str; 3] {
  false | :nothing   => [`----------------`, ` `, ` `]
  false | :taper     => [`------\ - - - - `, `       \`, `        \-------`]
  false | :late_line => [`----\       - - `, `     \`, `      \---------`]
  false | :abrupt    => [`--------- - - - `, ` `, `        --------`]
  true  | :nothing   => [`- - - - - - - - `, ` `, `----------------`]
  true  | :taper     => [`- - - /---------`, `     /`, `----/`]
  true  | :late_line => [`-   /-----------`, `   /`, `--/`]
  true  | :abrupt    => [`- - - - --------`, ` `, `---------`]
}

type PageColumns = Int where 8 <= it <= 40

// A page has `columns` that are new. The next `repeats` some of them, and has `padding` at its top.
data PageBreak { columns: PageColumns, repeats: Few, padding: Few }

// Cuts rows of equal length into pages, at 10 ft a column.
fn cut_into_pages(rows: [Text], cuts: [PageBreak]) -> Text {
  last = rows[0].size - 1
  var sketch = "", from = 0, reached = 0, padding = 0
  for cut in cuts {
    if reached + cut.columns > last - 8 { break }
    reached += cut.columns
    sketch.add(paper.page(rows, from, reached, padding))
    from = reached - cut.repeats
    padding = cut.padding
  }

  sketch + paper.page(rows, from, last, padding)
}

test "every lane is found, and flagged just if it has no taper, wherever the pages are cut" (
  events: List<Event>,
  cuts: List<PageBreak>,
  is_upside_down: Bool,
) {
  var rows: List<Text> = ["", "", "", "", ""]
  var expected = List<(Int, Ending)>()
  var has_extra_lane = false
  for event in [Event.nothing] + events + [Event.nothing] {
    if event.ending is some(ending) {
      expected.push(((rows[0].size + event.column) * 10_00, ending))
    }

    rows[0].add("-".repeat(tile_columns))
    rows[1].add(" ".repeat(tile_columns))
    for at, part in tile(has_extra_lane, event) { rows[2 + at].add(part.pad_end(tile_columns)) }
    if event != :nothing { has_extra_lane = not has_extra_lane }
  }

  road_end = (rows[0].size - 1) * 10_00
  if has_extra_lane { expected.push((road_end, :plan_edge)) }
  if is_upside_down { rows = paper.upside_down(rows) }

  found = read_sketch(cut_into_pages(rows, cuts))
  ends = found.lanes.flat_map(lane => [lane.start, lane.end].map(end => (Int(end.at), end.ending)))
  expect ends[..2] == [(0, :plan_edge), (road_end, :plan_edge)]
  expect ends[2..] == expected
  expect found.has_flags() == events.has(:abrupt)
}

table Traffic | glyphs: Str {
  unmarked    | "  "
  backward    | "< "
  forward     | "> "
  both        | "<>"
}

test "the route matches a model where lanes open and close, wherever the pages are cut" (
  events: List<(Event, Traffic)>,
  through: Traffic,
  top: Marking,
  cuts: List<PageBreak>,
  is_upside_down: Bool,
) {
  var rows: List<Text> = ["", "", "", "", ""], has_extra_lane = false
  for (event, traffic) in [(Event.nothing, Traffic.unmarked)] + events {
    rows[0].add(top.glyphs.repeat(tile_columns / 2))
    rows[1].add(through.glyphs.pad_start(4).pad_end(tile_columns))
    for at, part in tile(has_extra_lane, event) { rows[2 + at].add(part.pad_end(tile_columns)) }
    if event != :nothing { has_extra_lane = not has_extra_lane }
    if has_extra_lane { rows[3] = "{rows[3][..rows[3].size - 4]}{traffic.glyphs}  " }
  }

  if is_upside_down { rows = paper.upside_down(rows) }

  var found = read_sketch(cut_into_pages(rows, cuts))
  found.job.shows_route = true
  found.job.tank = 77
  expect_model_route(found)
}

// A line that starts and ends at one of a few places, so that there are many ties, and the traffic
// below it.
data Strip { marking: Marking, from: Few, to: Few, traffic: Traffic }

fn draw_strips(strips: [Strip]) -> Text {
  var sketch = paper.markers(0, 120, 24)
  for strip in strips {
    glyphs = strip.marking.glyphs
    line = glyphs.repeat(3 * (strip.to - strip.from).abs() + 3) + glyphs[..1]
    sketch.add("{" ".repeat(6 * min(strip.from, strip.to))}{line}\n")
    sketch.add("{"  {strip.traffic.glyphs}  ".repeat(4)}\n")
  }

  sketch
}

test "the route matches a model where many lanes compete for the same lines" (strips: [Strip; 9]) {
  var found = read_sketch(draw_strips(strips))
  found.job.shows_route = true
  found.job.tank = 33
  expect_model_route(found)
}

// The tank paints a round length, as the runs do, so it often has exactly enough.
type Tens = Int where 10 <= it <= 50

test "the route matches a model where a tank lasts for several runs" (
  strips: [Strip; 9],
  tens: Tens,
) {
  found = read_sketch(draw_strips(strips))
  settings = Job { ..found.job, coverage: 100_00, shows_route: true, tank: 10 * tens }
  expect_model_route(Takeoff { ..found, job: settings })
}

table Scrawl | text: Str {
  solid      | "---"
  dash       | "- "
  double     | "=="
  mixed      | "=_"
  space      | "  "
  up         | "-/"
  down       | `\-`
  slope_up   | " /"
  slope_down | `\ `
  arrow      | " v "
}

test "any scrawl is either refused or reported on" (pages: List<List<List<Scrawl>>>, overlap: Few) {
  var sketch = ""
  for index, rows in pages.first_items(3) {
    sketch.add(paper.markers(index * 100, index * 100 + 100 + overlap * 7, 11))
    for row in rows.first_items(5) {
      sketch.add("{row.map(part => part.text).join("").first_bytes(12)}\n")
    }
  }

  found = read_sketch(sketch) catch e {
    // Unless the sketch is empty, the place is a character in it, or the gap before a slash.
    if pages.is_empty() { return }
    expect sketch.lines()[e.line - 1].size >= e.column >= 1
    return
  }

  expect report.write(found).contains("FLAGS")
  with_refills = Job { ..found.job, shows_route: true, tank: 32 }
  expect report.write(Takeoff { ..found, job: with_refills }).contains("Driven")
  for pass in found.passes {
    for at in 1..pass.legs.size { expect pass.legs[at - 1].to <= pass.legs[at].from }
  }
}

test "damaged input doesn't hang the program" (position: u16, new_byte: u8?) {
  var input = copy "  |0+00 |60 # a\nY ==\\\n [b] \\---\n  -> v\n|50 |90\n-----\n\n- - -".bytes
  index = Int(position) % input.size
  if new_byte is some(byte) { input[index] = byte } else { input.truncate(index) }
  _ = tasks.isolated(
    limits: tasks.Limits { cpu: :total(1s), memory: 1 << 28 },
    () => report.write(read_sketch(input.utf8_lossy())).size catch _ { 0 },
  )
}
