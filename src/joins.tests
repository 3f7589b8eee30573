import ./helpers { passes_of, read_sketch }
import ./made_up { Few }

test "a stripe is one pass across a join, however the next page is spaced" {
  sketch = """
    |0        |100
    -----------
    - - - - - -

        |100      |300

        -----------


         - - ======
    """
  expect passes_of(sketch) == ["line 2: solid 0-300", "line 3: broken 0-200, double solid 200-300"]
}

test "a repeated stretch is counted once, even if the seam falls between two columns" {
  sketch = """
    |0        |100
    -----------
    |70  |220
    ------
    |200 |220
    ------
    |220 |230
    ------
    """
  expect passes_of(sketch) == ["line 2: solid 0-230"]
}

test "a taper is followed across a join" {
  sketch = [`|0 |30`, `==\`, `   \`, `|30  |80`, `\`, ` \`, `  ====`]
  expect passes_of(sketch.join("\n")) == ["line 2: double solid 0-80"]
}

test "when a line stops at the join, the others are matched by their spacing" {
  sketch = """
    |0  |40
    -----

    =====
    -----
    |40 |80
    =====
    -----
    """
  expect passes_of(sketch)
    == ["line 2: solid 0-40", "line 4: double solid 0-80", "line 5: solid 0-80"]
}

test "when the spacing fits in two ways, the pages are aligned by their markers" {
  sketch = """
    |0  |40
    -----
    -----
    |40 |80

    -----
    """
  expect passes_of(sketch) == ["line 2: solid 0-40", "line 3: solid 0-80"]
}

test "a line's tip on the other page shows that it starts or stops at the join" {
  expect passes_of("|0  |40\n-----\n-----\n|40 |80\n\n-----\n-")
    == ["line 2: solid 0-80", "line 3: solid 0-40"]
  expect passes_of("|0  |40\n    -\n-----\n|40 |80\n-----\n-")
    == ["line 3: solid 0-40", "line 5: solid 40-80"]
}

test "two lines may merge exactly at the join" {
  sketch = [`|0    |60`, `- - - -`, `     /`, `----/`, `|60 |100`, `-----`]
  expect passes_of(sketch.join("\n")) == ["line 2: broken 0-60", "line 4: solid 0-100"]
}

expect passes_of("|0 |30\n----\n |31 |40\n ----") fails Mistake {
  line: 3,
  column: 2,
  reason: :page_missing,
}

expect passes_of("|30 |60\n----\n|0 |30\n----") fails Mistake {
  line: 3,
  column: 1,
  reason: :page_out_of_order,
}

test "an arrow that only the later page has in a repeated stretch doesn't hide a flag" {
  sketch = "|0        |100\n-----------\n\n-----------\n|90       |390\n-----------\nv\n--"
  expect read_sketch(sketch).has_flags()
}

type Feet = Int where 1 <= it <= 40
type Start = Int where 0 <= it <= 100

test "the later page's arrows count just from the seam on, at any scale" (from: Start, feet: Feet) {
  column = each(0..=10)
  to = from + 10 * feet
  line = "-".repeat(11)
  later = "{"|{from}".pad_end(10)}|{to}\n{line}\n{" ".repeat(column)}>\n{line}"
  [lane] = read_sketch("|0        |100\n{line}\n\n{line}\n{later}").lanes else panic("there's one")
  expect lane.arrows.has(:forward) == (to > 100 and from + column * feet >= 100)
}

type LineCount = Int where 1 <= it <= 3
type Cut = Int where 10 <= it <= 15

// Every line is missing from column 9 to column 15.
fn crossroads(count: LineCount, from: Int, to: Int, padding: Few) -> Text {
  line = "-".repeat(10) + " ".repeat(5) + "-".repeat(10)
  tag = if from == 0 { "Y" } else { " " }
  rows = "{tag} {line[from..to + 1]}\n\n".repeat(count)
  "  {"|{from * 10}".pad_end(to - from)}|{to * 10}\n{"\n".repeat(padding)}{rows}"
}

test "passes and lanes go on across a crossroads, if the pages show how their rows line up" (
  count: LineCount,
  cut: Cut,
  paddings: (Few, Few),
) {
  // The second page repeats some of the lines, unless the first has their tips.
  from = if cut == 15 { each(15, 3) } else { each(0..7) }
  found =
    read_sketch(crossroads(count, 0, cut, paddings.0) + crossroads(count, from, 24, paddings.1))
  expect found.passes.map(pass => (pass.color(), pass.legs.size))
    == List.filled(count, (Color.yellow, 2))
  expect found.lanes.size == count - 1 and not found.has_flags()
}
