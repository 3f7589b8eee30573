import ./helpers { passes_of, read_sketch }
import ./made_up { Marking }
import ./mistake { Mistake }
import ./paper
import ./strokes { Cut, View, last_column, line }

test "a stripe is one pass, through its changes of pattern and of scale" {
  sketch = """
    |0        |100      |500
         ----------
    ------ - - - - ======
    """
  expect passes_of(sketch)
    == ["line 3: solid 0-50, broken 50-300, double solid 300-500", "line 2: solid 50-260"]
}

test "slashes shift a stripe, whether they start on its row or beside it" {
  sketch = [
    `|0        |100      |200`,
    `===\              /==`,
    `    \=====       /`,
    `          \     /`,
    `           =====`,
    `___             `,
    `   \        /--------`,
    `    \______/`,
  ]
  expect passes_of(sketch.join("\n")) == ["line 2: double solid 0-200", "line 6: solid 0-200"]
}

test "a broken line stays broken through a taper, even if a gap falls beside the slash" {
  sketch = [`|0        |100      |200`, `- - - \         - - -`, `       \      /`, `        \ - -`]
  expect passes_of(sketch.join("\n")) == ["line 2: broken 0-200"]
}

test "at a fork or a merge, the stripe that keeps its pattern goes on" {
  sketch = [
    `|0        |100      |200`,
    `----\- - - - - -/----`,
    `     \         /`,
    `      \-------/`,
  ]
  expect passes_of(sketch.join("\n")) == ["line 2: solid 0-200", "line 2: broken 40-160"]
}

test "a branch has the pattern of the line that it leads to" {
  sketch = [
    `|0        |100      |200`,
    `- - - - - - - - - - -`,
    `    \           /`,
    `     \=========/`,
  ]
  expect passes_of(sketch.join("\n")) == ["line 2: broken 0-200", "line 2: double solid 30-170"]
}

test "a slash doesn't branch to a line that's only passing" {
  sketch = [`|0   |50`, `--\`, `   \--`, `======`]
  expect passes_of(sketch.join("\n")) == ["line 2: solid 0-50", "line 4: double solid 0-50"]
}

expect passes_of("|0   |50\n  /\n /") fails Mistake { line: 3, column: 2, reason: :loose_slashes }

expect passes_of("|0   |50\n--\\/--\n--/\\--") fails Mistake {
  line: 3,
  column: 3,
  reason: :lines_cross,
}

fn colors_of(sketch: Str) -> List<Color> { read_sketch(sketch).passes.map(pass => pass.color()) }

test "a stripe is yellow if it's tagged so, or doubled anywhere and not tagged white" {
  sketch = """
      |0       |90
      ----------
    Y - - - - -
      - - - ====
    W ==========
    """
  expect colors_of(sketch) == [:white, :yellow, :yellow, :white]
}

test "a tag in a repeated stretch colors the whole stripe, and a different one starts a new pass" {
  sketch = """
      |0  |40
      -----
      |20 |60
    Y -----
      |60 |100
    W -----
    """
  expect colors_of(sketch) == [:yellow, :white]
  expect passes_of(sketch) == ["line 2: solid 0-60", "line 6: solid 60-100"]
}

test "a color changes at the page's edge, even if a broken line has a gap there" {
  sketch = """
      |0    |60
    W - - - -
      |60   |120
    Y  - - -
    """
  expect passes_of(sketch) == ["line 2: broken 0-60", "line 4: broken 60-120"]
}

test "a tag at a line's tip colors that line on the next page, unless it has its own there" {
  first_page = "|0       |90\n----------\n       Y -\n  |90  |140\n  ------\n\n"
  expect colors_of(first_page + "  ------") == [:white, :yellow]
  expect colors_of(first_page + "W ------") == [:white, :white]
}

test "a pass goes on across a gap, if its pattern and its color do" {
  sketch = """
      |0       |90
    Y - -    - -
      ===  W ---
      ---  Y ---
      ---  --===
    """
  expect passes_of(sketch).first() == "line 2: broken 0-20, broken 70-90"
  expect colors_of(sketch) == [:yellow, :yellow, :white, :white, :yellow, :white, :yellow]
}

test "a tag after a gap holds for the rest of the pass, even where that's doubled" {
  expect colors_of("|0                 |190\n-----   W ----======") == [:white]
}

test "a dash is extended to one slash, and not on to the next" {
  sketch = [`|0      |80`, `    /`, `- -`, `     \`]
  expect passes_of(sketch.join("\n")) fails Mistake { line: 4, column: 6, reason: :lone_mark }
}

test "a broken line reaches its slash across a gap, though another line passes on the next row" {
  sketch = [`  |0        |100`, `  -----------`, `Y - - \`, `       \- - -`]
  expect passes_of(sketch.join("\n")) == ["line 2: solid 0-100", "line 3: broken 0-100"]
  expect colors_of(sketch.join("\n")) == [:white, :yellow]
}

type Shift = two_slashes | upper_slash | lower_slash

// A line on the upper row up to column 9, which goes on along the lower one.
fn shifted(shift: Shift, before: Str, after: Str) -> List<Text> {
  upper = before.repeat(5)
  lower = " ".repeat(10)
  rest = after.repeat(5)
  match shift {
    :two_slashes => [upper + `\`, lower + ` \` + rest[..9]]
    :upper_slash => [upper + `\`, lower + " " + rest]
    :lower_slash => [upper, lower + `\` + rest]
  }
}

test "a broken line that shifts is one pass, wherever its gaps fall and whatever is beside it" (
  shift: Shift,
  is_upside_down: Bool,
) {
  beside = ["", "-".repeat(21)]
  var rows: List<Text> = [each(beside)]
  rows.append(shifted(shift, each("- ", " -"), each("- ", " -")))
  rows.push(each(beside))
  solids = rows.count(row => row == beside[1])
  if is_upside_down { rows = paper.upside_down(rows) }

  legs = passes_of("|0        |100      |200\n{rows.join("\n")}")
    .map(pass => "{pass.cut(':').1 else ""}")
  expect legs.sorted() == [" broken 0-200"] + List.filled<Text>(solids, " solid 0-200")
}

test "of two tags on a line in a repeated stretch, the later one goes on past it" {
  first_page = "|0        |100\n----\\\n     ------\n"
  second_page = "  |0        |100 |150\nW ----\\\n     Y -----------"
  expect colors_of(first_page + second_page) == [:yellow]
}

test "a line that comes back after a yellow one is refused at its first mark, or has a sure color" (
  markings: (Marking, Marking),
  tags: (Color?, Color?),
  cut: Cut?,
) {
  (before, after) = markings
  column = 14 + each(5, 10, 13)
  sketch = View { cut }.draw([
    line(0, 0, 14, before.glyphs, tags.0),
    line(0, column, last_column, after.glyphs, tags.1),
  ])

  was_yellow = tags.0 == :yellow or (tags.0 is none and before.is_doubled())
  is_sure = tags.1 is not none or after.is_doubled()
  if not was_yellow or column > 24 or after == before or is_sure {
    expect read_sketch(sketch) succeeds
    return
  }

  // A tip is a first mark too, but not where the later page repeats the stretch before it.
  (number, first) = match View { cut }.second_page() {
    some((from, seam)) if column > seam or column == seam > from => (4, from)
    else => (2, 0)
  }

  expect read_sketch(sketch) fails Mistake(number, column - first + 2, :color_in_doubt)
}

test "a tag or a doubled stretch anywhere on the new pass settles its color" {
  markers = "  |0                  |200\n"
  expect colors_of(markers + "  =====   - - - =======") == [:yellow, :yellow]
  expect colors_of(markers + "  =====   ---  W ------") == [:yellow, :white]
  expect colors_of(markers + "  =====   -------------\n  |200 |250\nY ------") == [:yellow, :yellow]
}

test "the first mark that comes back may be before the seam, if only the later page has it" {
  sketch = "|0   |100\n====\n|50       |150\n==  -------"
  expect passes_of(sketch) fails Mistake { line: 4, column: 5, reason: :color_in_doubt }
}
