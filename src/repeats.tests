import ./helpers { pages_of, read_sketch, road_of }
import ./made_up { Few, letter }
import ./paper
import ./pattern { Color }
import ./report
import ./tagged { Band, first_page }

fn compare(later: Str) -> Distance? {
  earlier = """
    |0        |100      |200
    ---------------------
    ============ - - - -

    """
  pages = pages_of(earlier + later)
  first_difference(pages[0], pages[1])
}

test "the same lines agree at another scale" {
  expect compare("|50    |300\n--------\n=== - -") is none
}

test "pages that only touch have nothing to compare" { expect compare("|200 |300\n======") is none }

test "a changed, missing or reordered line is found" {
  expect compare("|150 |200\n------\n------") == 160_00
  expect compare("|150 |200\n======\n- - -") == 160_00
  expect compare("|150 |200\n------") == 160_00
  expect compare("|150 |200\n- - -\n------") == 160_00
}

test "a change that has moved is found" {
  expect compare("|100      |200\n-----------\n======= - -") == 120_00
}

test "a broken line may start a column inside the later page" {
  pages = pages_of("|0   |50\n------\n     -\n|40  |90\n------\n - - -")
  expect first_difference(pages[0], pages[1]) is none
}

type Tens = Int where 0 <= it <= 6

// A page that starts `advance` after the furthest one so far does, and has one line.
data Sheet { advance: Tens, length: Tens, is_double: Bool }

test "a flag names two pages that differ at its place, and the first to draw it" (
  first: Sheet,
  rest: List<Sheet>,
) {
  var sketch = "", drawn = List<(Int, Int, Bool)>(), furthest = (0, 0)
  for sheet in [first] + rest {
    from = min(furthest.0 + 10 * sheet.advance, furthest.1)
    to = from + 10 * (sheet.length + 1)
    line = if sheet.is_double { "=" } else { "-" }
    sketch.add("{paper.markers(from, to, 10)}{line.repeat(11)}\n")
    drawn.push((from, to, sheet.is_double))
    if to > furthest.1 { furthest = (from, to) }
  }

  found = read_sketch(sketch)
  flags = report.write(found).lines().filter(line => line.starts_with("Pages "))
  for index, flag in found.road.disagreements {
    (earlier, later) = (drawn[flag.earlier_page - 1], drawn[flag.later_page - 1])
    expect earlier.2 != later.2 and later.0 * 100 <= flag.at < min(earlier.1, later.1) * 100

    counted = drawn.find_where(page => page.0 * 100 <= flag.at < page.1 * 100) else panic("drawn")
    expect flags[index].ends_with("Page {counted + 1} was counted.")
  }
}

// A line of the first page, and how the second one repeats it.
data Repeat { band: Band, tag: Color? }

test "pages disagree just if both tag a repeated line and differ, however it got its tag" (
  first: Repeat,
  others: [Repeat?; 2],
  spacing: Few,
) {
  lines: List<Repeat> = [first] + others.filter_map(line => line)
  columns = each(10, 20, 40)
  var sketch = first_page(lines.map(line => some(line.band)))
  sketch.add("  {paper.markers(200, 400, columns)}")
  for line in lines {
    sketch.add("{letter(line.tag)} {"-".repeat(columns + 1)}\n{"\n".repeat(spacing + 1)}")
  }

  differs = lines.any(line => {
    (line.band.tag_at_end(), line.tag) is (some(earlier), some(later)) and earlier != later
  })

  // The second page's first column isn't compared.
  expected: List<Int> = if differs { [200_00 + 200_00 / columns] } else { [] }
  expect road_of(sketch).disagreements.map(found => Int(found.at)) == expected
}

fn places_flagged(lines: [Str]) -> List<Int> {
  read_sketch(lines.join("\n")).road.disagreements.map(found => found.at / 100)
}

test "two pages get one flag, at their first difference of either kind" {
  markers = "  |0        |100      |200"
  expect places_flagged([markers, "Y ---------------------", markers, "W ----------==========="])
    == [10]
  expect places_flagged([markers, "  -------   Y ---------", markers, "  =======   W ---------"])
    == [10]
  expect places_flagged([markers, "  -------   Y ---------", markers, "  -------   W -----===="])
    == [130]
}

test "a tag isn't compared before the place where it's written" {
  markers = "  |0        |100      |200"
  expect places_flagged([markers, "Y -------   W ---------", markers, "  -------   W ---------"])
    == []
}

test "a color that a page only gets from doubling, or from an earlier page, is no difference" {
  expect places_flagged(["  |0  |40", "  =====", "  |0  |40", "W ====="]) == []
  expect places_flagged(["  |0  |40", "Y -----", "  |40 |80", "  -----", "  |40 |80", "W -----"])
    == []
}
