import ./route
import ./takeoff

// Returns the places of the refills, in hundredths, for a tank that paints `feet`.
fn refills_of(rows: [Str], feet: Int) -> List<Int> {
  settings = Job { ..job.usual(:feet), coverage: 100_00, tank: feet }
  found = takeoff.read("  |0        |1000\n" + rows.join("\n"), settings)
  stretches = route.plan(found).flat_map(run => run.stretches)
  stretches.filter(stretch => stretch.starts_with_refill).map(stretch => Int(stretch.start))
}

const white = `W -----------`
const yellow = `Y -----------`

test "ending exactly empty needs no refill" {
  expect refills_of([white], 1000) == []
  expect refills_of([white], 999) == [999_00]
  expect refills_of([white], 500) == [500_00]
}

test "each color has its own tank, and both are filled together" {
  expect refills_of([white, `   >`, yellow], 1000) == []
  expect refills_of([white, `   >`, `Y ===========`], 1200) == [600_00]
}

test "two sides of one color share its tank, and an odd hundredth is left in it" {
  expect refills_of([white, `   <`, white], 1000) == [500_00]
  expect refills_of([white, `   >`, `W ===========`], 2000) == [666_66]
}

test "an empty truck drives on to the next dash, or past a side road, before it fills" {
  expect refills_of([`W - - - - - -`], 200) == [800_00]
  expect refills_of([`W ----   ----`], 300) == [700_00]
}

test "the largest tank and coverage don't overflow" {
  most = distance.max_distance
  found =
    takeoff.read("|0 |999999999\n====", Job { ..job.usual(:feet), coverage: most, tank: most })
  expect route.plan(found)[0].stretches.size == 1
}

expect is_big_enough(32, 312_50) and not is_big_enough(32, 312_49)
