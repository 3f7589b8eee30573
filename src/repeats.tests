fn compare(later: Str) -> Distance? {
  earlier = """
    |0        |100      |200
    ---------------------
    ============ - - - -

    """
  pages = page.read_all(earlier + later)
  first_difference(pages[0], pages[1])
}

test "the same lines agree at another scale" {
  expect compare("|50    |300\n--------\n=== - -") is none
}

test "pages that only touch have nothing to compare" { expect compare("|200 |300\n======") is none }

test "a changed, missing or reordered line is found" {
  expect compare("|150 |200\n------\n------") == 160_00
  expect compare("|150 |200\n======\n- - -") == 160_00
  expect compare("|150 |200\n------") == 160_00
  expect compare("|150 |200\n- - -\n------") == 160_00
}

test "a change that has moved is found" {
  expect compare("|100      |200\n-----------\n======= - -") == 120_00
}

test "a broken line may start a column inside the later page" {
  pages = page.read_all("|0   |50\n------\n     -\n|40  |90\n------\n - - -")
  expect first_difference(pages[0], pages[1]) is none
}
