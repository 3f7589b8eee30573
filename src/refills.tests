import ./route
import ./takeoff

// Returns the places of the refills, in hundredths, for a tank that paints `feet`.
fn refills_of(rows: [Str], feet: Int) -> List<Int> {
  settings = Job { ..job.usual(:feet), coverage: 100_00, tank: feet }
  found = takeoff.read("  |0        |1000\n" + rows.join("\n"), settings)
  stretches = route.plan(found).flat_map(run => run.stretches)
  stretches.filter(stretch => stretch.starts_with_refill).map(stretch => Int(stretch.start))
}

const white = `W -----------`
const yellow = `Y -----------`

test "ending exactly empty needs no refill" {
  expect refills_of([white], 1000) == []
  expect refills_of([white], 999) == [999_00]
  expect refills_of([white], 500) == [500_00]
}

test "each color has its own tank, and both are filled together" {
  expect refills_of([white, `   >`, yellow], 1000) == []
  expect refills_of([white, `   >`, `Y ===========`], 1200) == [600_00]
}

test "two sides of one color share its tank, and an odd hundredth is left in it" {
  expect refills_of([white, `   <`, white], 1000) == [500_00]
  expect refills_of([white, `   >`, `W ===========`], 2000) == [666_66]
}

test "an empty truck drives on to the next dash, or past a side road, before it fills" {
  expect refills_of([`W - - - - - -`], 200) == [800_00]
  expect refills_of([`W ----   ----`], 300) == [700_00]
}

// Returns each refill's run and place, as in "2 at 1000", for a truck that tops up.
fn top_ups_of(rows: [Str], feet: Int) -> List<Text> {
  settings = Job { ..job.usual(:feet), coverage: 100_00, tank: feet, tops_up: true }
  found = takeoff.read("  |0        |1000\n" + rows.join("\n"), settings)
  route.plan(found).flat_map(run => {
    refills = run.stretches.filter(stretch => stretch.starts_with_refill)
    refills.map(stretch => "{run.number} at {distance.amount_text(stretch.start)}")
  })
}

test "the truck tops up before a run that it's short for, but not with exactly enough" {
  expect top_ups_of([white, white], 2000) == []
  expect top_ups_of([white, white], 1999) == ["2 at 0"]
  expect top_ups_of([white, white, white], 1000) == ["2 at 0", "3 at 0"]
}

test "a top-up for either color fills both, and what's left carries over" {
  expect top_ups_of([white, yellow, yellow, white], 1500) == ["3 at 0"]
  expect top_ups_of([yellow, white, white, yellow], 1500) == ["3 at 0"]
  expect top_ups_of([white, white, white, white, white], 2500) == ["3 at 0", "5 at 0"]
}

test "a top-up counts both sides, both halves and only the dashes" {
  rows = [white, `   >`, `W =-=-=-=-=-=`, `W - - - - - -`]
  expect top_ups_of(rows, 2500) == []
  expect top_ups_of(rows, 2499) == ["2 at 0"]
}

test "a run that needs more than a full tank gets a top-up, and refills where it runs dry" {
  expect top_ups_of([`W ---`, white], 400) == ["2 at 0", "2 at 400", "2 at 800"]
  expect top_ups_of([`Y ---`, white], 999) == ["2 at 0", "2 at 999"]
}

test "a full truck isn't topped up, and what a long run leaves carries over" {
  expect top_ups_of([white, `W ---`], 600) == ["1 at 600"]
  expect top_ups_of([white, `W ---`], 599) == ["1 at 599", "2 at 0"]
}

test "the largest tank and coverage don't overflow" {
  most = distance.max_distance
  found =
    takeoff.read("|0 |999999999\n====", Job { ..job.usual(:feet), coverage: most, tank: most })
  expect route.plan(found)[0].stretches.size == 1
}

expect is_big_enough(32, 312_50) and not is_big_enough(32, 312_49)
