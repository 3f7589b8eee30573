import ./helpers { read_sketch }

// Returns a line for each part, such as "pass 2 0-50 1/-", with the lanes above and below it.
fn parts_of(lines: [Str]) -> List<Text> {
  found = read_sketch(lines.join("\n"))
  cut(found.passes, found.lanes).map(part => {
    sides = [part.lane_above, part.lane_below].map(side => side.map(lane => "{lane + 1}") else "-")
    "pass {part.line.pass + 1} {part.from / 100}-{part.to / 100} {sides[0]}/{sides[1]}"
  })
}

test "a line is cut where a lane on either side of it starts or ends" {
  sketch = [`|0        |100`, `-------`, "", `-----------`, "", `   --------`]
  expect parts_of(sketch) == [
    "pass 1 0-60 -/1",
    "pass 2 0-30 1/-",
    "pass 2 30-60 1/2",
    "pass 2 60-100 -/2",
    "pass 3 30-100 2/-",
  ]
}

test "every part of a leg has its dashes from the leg's start" {
  sketch = [`|0        |100      |200`, `------- - - - - - - -`, "", `-------------`]
  found = read_sketch(sketch.join("\n"))
  parts = cut(found.passes, found.lanes).filter(part => part.line.pass == 0)
  expect parts.map(part => (Int(part.from), part.line.first_dash))
    == [(0, none), (60_00, 60_00), (120_00, 60_00)]
}
