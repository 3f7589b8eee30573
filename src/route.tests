import ./helpers { read_sketch }

// Returns each run's start and end, in the order that they're driven, and then the whole distance.
fn route_of(rows: [Str]) -> Text {
  found = read_sketch("|100      |200\n" + rows.join("\n"))
  route = plan(found)
  spans = route.map(run => "{run.number}: {run.start() / 100}-{run.end() / 100}")
  "{spans.join(", ")} = {driven(route, found.road.from()) / 100}"
}

test "the truck drives from the first marker to its first run" {
  expect route_of([`-----------`, ` <`, `-----------`]) == "1: 200-100 = 200"
  expect route_of([`   -----`]) == "1: 130-170 = 70"
}

test "the next run is the nearest, ahead of the truck or behind it" {
  expect route_of([`------`, ` ----------`, `    ---`, `        ---`])
    == "1: 100-150, 2: 140-160, 3: 180-200, 4: 110-200 = 300"
}

test "of runs that are equally near, the one that was chosen first is next" {
  // Passes are chosen in order, so the one behind is first.
  expect route_of([`------`, `   ---`, `   --`, `       ---`])
    == "1: 100-150, 2: 130-150, 3: 130-140, 4: 170-190 = 170"

  // A lane is chosen before any pass, so the one ahead is first.
  expect route_of([`------`, `   ---`, `       ---`, `        >`, `       ---`])
    == "1: 100-150, 2: 170-190, 3: 130-150 = 170"
}
