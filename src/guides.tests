import ./road

// Returns each unpainted stretch as its row and its ends, with a reach of 100.
fn guides_of(lines: [Str]) -> List<(Int, Int, Int)> {
  var found = List<(Int, Int, Int)>()
  for step in road.read(lines.join("\n"), 100_00).steps {
    for piece in step.pieces {
      if not piece.is_guide() or step.is_join() { continue }
      match found.find_where(((row, _, to)) => row == piece.row_in and to == step.from / 100) {
        some(at) => found[at].2 = step.to / 100
        none => found.push((piece.row_in, step.from / 100, step.to / 100))
      }
    }
  }

  found
}

test "a gap is bridged if it's within reach" {
  sketch = [`|0        |100      |200`, `------         ------`, `------          -----`]
  expect guides_of(sketch) == [(2, 50, 150)]
}

test "a lane line is extended to the tapers at both its ends" {
  sketch = [
    `|0        |100      |200`,
    `---------------------`,
    `--\    - - - -    /--`,
    `   \             /`,
    `    \-----------/`,
  ]
  expect guides_of(sketch) == [(3, 20, 70), (3, 130, 180)]
}

test "a taper may stop on the row beside the lane line's" {
  sketch = [
    `|0        |100      |200`,
    `---------------------`,
    `- - -`,
    `        /------------`,
    `-------/`,
  ]
  expect guides_of(sketch) == [(3, 40, 80)]
}

test "an outer edge isn't extended to the next lane's taper" {
  sketch = [`|0        |100      |200`, `-----------\`, `            \`, `--------     \-------`]
  expect guides_of(sketch) == []
}

test "a gap is bridged across a page join" {
  expect guides_of([`|0   |50`, `----`, `======`, `|50  |100`, "", `  ----`, `======`])
    == [(2, 30, 50), (6, 50, 70)]
  expect guides_of([`|0   |50`, `----`, `|50  |100`, `  ----`]) == [(2, 30, 50), (4, 50, 70)]
}

test "a gap is bridged across a join if a tip or a repeated stretch shows where the line is" {
  expect guides_of([`|0   |50`, `---  -`, `|50  |100`, "", `------`]) == [(2, 20, 50)]
  expect guides_of([`|0        |100`, `--------`, `|20       |120`, "", `------   --`])
    == [(2, 70, 100), (5, 100, 110)]
}

test "a lane line is extended back to its taper, across a join that no line crosses" {
  first_page = [`|0       |90`, `------`, "", `--\`, `   \`, `    \-`]
  expect guides_of(first_page + [`|90      |180`, "", "", `  - - - -`])
    == [(4, 20, 90), (10, 90, 110)]
}
