test "each pair of markers has its own scale" {
  ruler = read("  |0  |100 |110", 1)
  expect ruler.first_column == 2 and ruler.last_column() == 11
  expect ruler.distances == [0, 2500, 5000, 7500, 10_000, 10_200, 10_400, 10_600, 10_800, 11_000]
}

expect read("|0 |1", 1).distances == [0, 33, 66, 100]
expect read("| 1+00 | 2+00", 1).notation == :hundreds

expect read(" |0", 7) fails Mistake { line: 7, column: 2, reason: :one_marker }
expect read("|0  |x", 7) fails Mistake { line: 7, column: 5, reason: :bad_marker }
expect read("|0  |5  |", 7) fails Mistake { line: 7, column: 9, reason: :bad_marker }
expect read("|0  10  |20", 7) fails Mistake { line: 7, column: 1, reason: :bad_marker }
expect read("|5  |5", 7) fails Mistake { line: 7, column: 5, reason: :markers_backward }
expect read("|5  |5.03", 7) fails Mistake { line: 7, column: 5, reason: :markers_crowded }
