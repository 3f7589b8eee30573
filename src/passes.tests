import ./road

// Returns a line for each pass, such as "line 2: solid 0-50, broken 50-100".
fn passes_of(sketch: Str) -> List<Text> {
  trace(road.read(sketch).steps).map(pass => {
    legs = pass.legs.map(leg => "{leg.pattern.label} {leg.from / 100}-{leg.to / 100}")
    "line {pass.row}: {legs.join(", ")}"
  })
}

test "a stripe is one pass, through its changes of pattern and of scale" {
  sketch = """
    |0        |100      |500
         ----------
    ------ - - - - ======
    """
  expect passes_of(sketch)
    == ["line 3: solid 0-50, broken 50-300, double solid 300-500", "line 2: solid 50-260"]
}
