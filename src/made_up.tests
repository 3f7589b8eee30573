// Makes up a road from generated values, and draws it on pages. Nothing here calls the program.
import ./arrows { Arrow }
import ./pattern { Color, Pattern }

// What the model knows of each pattern: how it's drawn, and how many lines of each kind it has.
pub table Marking   | pattern: Pattern   | glyphs: Str | solids: Int | brokens: Int {
  solid             | :solid             | "--"        | 1           | 0
  broken            | :broken            | "- "        | 0           | 1
  double_solid      | :double_solid      | "=="        | 2           | 0
  double_broken     | :double_broken     | "= "        | 0           | 2
  solid_over_broken | :solid_over_broken | "=-"        | 1           | 1
  broken_over_solid | :broken_over_solid | "=_"        | 1           | 1
}

pub fn Marking.is_mixed(self) -> Bool { @solids > 0 and @brokens > 0 }
pub fn Marking.is_doubled(self) -> Bool { @solids + @brokens == 2 }

pub type Few = Int where 0 <= it <= 3

// A track is a row of the drawing, along which lines start and stop.
pub const tracks = 4

// `tag` is the one that was written where the line started.
pub data Line { marking: Marking, tag: Color? }

// An arrow in the middle of a block, on the row below a track.
pub data Sign { track: Few, arrow: Arrow }

// A length of road in which nothing changes. Its distances are in feet.
pub data Block { from: Int, to: Int, lines: List<Line?>, sign: Sign?, new_page: Layout? }

fn Block.feet(self) -> Int { @to - @from }
pub fn Block.has_line(self, track: Int) -> Bool { @lines[track] is not none }
fn Block.has_yellow(self, track: Int) -> Bool { @lines[track]?.tag == :yellow }

// Each of these divides 6 ft into whole hundredths, so the model needs no rounding.
pub table Scale | columns: Int {
  tight         | 20
  close         | 24
  loose         | 30
  wide          | 40
}

pub data Layout {
  repeats: Few,       // how many blocks of the page before are drawn again
  is_late_cut: Bool,  // the page before runs on into this block, to stop between this one's columns
  repeats_tags: Bool,
  scale: Scale,
  margin: Few,
  padding: Few,
  spacing: Few,
}

pub type Change = keep | stop | paint(Line)
pub type Fathoms = Int where 1 <= it <= 8

// How a block differs from the one before it. There's no marker between two of the same length.
pub data Stretch { fathoms: Fathoms?, changes: [Change; tracks], sign: Sign?, new_page: Layout? }

pub fn lay_out(stretches: [Stretch]) -> List<Block> {
  var blocks = List<Block>(), lines = List.filled<Line?>(tracks, none), from = 0, feet = 24
  for stretch in stretches {
    if stretch.fathoms is some(fathoms) { feet = 6 * fathoms }
    for track, change in stretch.changes { lines[track] = changed(lines[track], change) }
    blocks.push(Block {
      from,
      to: from + feet,
      lines,
      sign: stretch.sign,
      new_page: stretch.new_page,
    })

    from += feet
  }

  blocks
}

fn changed(line: Line?, change: Change) -> Line? {
  match change {
    :keep => line
    :stop => none
    :paint(next) => {
      running = line else return next

      // `=-=-` shares its characters with the other patterns, so a change to or from it can't be
      // drawn at an exact column. row.tests has those.
      if running.marking.is_mixed() or next.marking.is_mixed() { return running }
      Line { marking: next.marking, tag: running.tag }
    }
  }
}

// Across a join, a missing line is looked for on the same row as before (NOTES.md). So a page keeps
// the rows of the one before it, if the cut falls in a gap of up to `longest_gap` feet.
pub fn draw(blocks: [Block], first_layout: Layout, longest_gap: Int) -> Text {
  var sketch = "", first = 0, layout = Layout { ..first_layout, repeats_tags: true }
  for index in 1..blocks.size {
    var next = blocks[index].new_page else continue
    if gap_at_cut(blocks, index, next.is_late_cut) is some(gap) and gap <= longest_gap {
      next.padding = layout.padding
      next.spacing = layout.spacing
    }

    is_touching = next.repeats == 0 and not next.is_late_cut
    if is_touching and not layout.repeats_tags and has_yellows_apart(blocks[first..index + 1]) {
      next.repeats_tags = false
    }

    sketch.add(draw_page(blocks, first, index, if next.is_late_cut { 9 } else { 0 }, layout))
    first = max(first, index - next.repeats)
    layout = next
  }

  sketch + draw_page(blocks, first, blocks.size, 0, layout)
}

// Where pages only touch, a lone Y on each says that two lines are one stripe (NOTES.md). Returns
// true if the last block has one yellow line, from before the first block, and there's another Y.
fn has_yellows_apart(blocks: [Block]) -> Bool {
  all_tracks = List.filled_by(tracks, track => track)
  [lone] = all_tracks.filter(track => blocks[blocks.size - 1].has_yellow(track)) else return false
  blocks.all(block => block.has_line(lone))
    and blocks.any(block => all_tracks.any(track => track != lone and block.has_yellow(track)))
}

// Returns the distance from the last line that stops by a cut to the first that starts from it on.
fn gap_at_cut(blocks: [Block], index: Int, is_late: Bool) -> Int? {
  var stops = List<Int>(), starts = List<Int>()
  for track in 0..tracks {
    sides = blocks[(if is_late { index } else { index - 1 })..index + 1]
    if sides.all(block => block.has_line(track)) { continue }

    if blocks[..index].last_where(block => block.has_line(track)) is some(block) {
      stops.push(block.to)
    }

    if blocks[index..].first_where(block => block.has_line(track)) is some(block) {
      starts.push(block.from)
    }
  }

  (try starts.min()) - (try stops.max())
}

// Draws the blocks from `first` up to `end`, and then `extra` columns of the next.
fn draw_page(blocks: [Block], first: Int, end: Int, extra: Int, layout: Layout) -> Text {
  columns = layout.scale.columns
  width = (end - first) * columns + extra + 1
  indent = " ".repeat(layout.margin)
  var page = "{indent}  {markers(blocks, first, end, extra, columns)}\n"
  page.add("\n".repeat(layout.padding))
  for track in 0..tracks {
    tag = if layout.repeats_tags { blocks[first].lines[track]?.tag } else { none }
    var row = "", below = ""
    for index in first..=end {
      row.add(track_text(blocks, index, track, columns))
      below.add(sign_text(blocks.get(index)?.sign, track, columns))
    }

    page.add("{indent}{letter(tag)} {row[..width]}\n{indent}  {below[..width]}\n")
    page.add("\n".repeat(layout.spacing))
  }

  page
}

fn markers(blocks: [Block], first: Int, end: Int, extra: Int, columns: Int) -> Text {
  var text = ""
  for index in first..(if extra > 0 { end + 1 } else { end }) {
    block = blocks[index]
    if index == first or block.feet() != blocks[index - 1].feet() {
      text = text.pad_end((index - first) * columns) + "|{block.from}"
    }
  }

  last = blocks[end - 1].to * 100 + (blocks.get(end)?.feet() else 0) * 100 * extra / columns
  text.pad_end((end - first) * columns + extra) + "|{last / 100}.{(last % 100).zero_pad(2)}"
}

fn line_at(blocks: [Block], index: Int, track: Int) -> Line? {
  block = try blocks.get(index)
  block.lines[track]
}

fn track_text(blocks: [Block], index: Int, track: Int, columns: Int) -> Text {
  if line_at(blocks, index, track) is some(line) { return line.marking.glyphs.repeat(columns / 2) }

  last_mark = if line_at(blocks, index - 1, track) is some(line) {
    line.marking.glyphs[..1]
  } else {
    " "
  }

  last_mark.pad_end(columns - 2) + "{letter(line_at(blocks, index + 1, track)?.tag)} "
}

pub table letter(tag: Color?) -> Str {
  none          => " "
  some(:white)  => "W"
  some(:yellow) => "Y"
}

fn sign_text(sign: Sign?, track: Int, columns: Int) -> Text {
  drawn = if sign is some(found) and found.track == track { glyphs(found.arrow) } else { "" }
  " ".repeat(columns / 2) + drawn.pad_end(columns / 2)
}

table glyphs(arrow: Arrow) -> Str {
  :backward => "<--"
  :forward  => ">"
  :turn     => "v"
}
