import ./pattern { Pattern }

const feet = job.usual(:feet)

test "a last dash is cut short, and a last gap is free" {
  painted = [0, 5_00, 10_00, 39_99, 40_00, 45_00, 100_00].map(
    length => stroke_length(:broken, length, feet)
  )
  expect painted == [0, 5_00, 10_00, 10_00, 10_00, 15_00, 30_00]
}

fn halves_over_400_feet(pattern: Pattern) -> List<Distance> {
  halves(Leg { from: 25_00, to: 425_00, pattern }, feet)
}

expect halves_over_400_feet(:solid) == [400_00]
expect halves_over_400_feet(:broken) == [100_00]
expect halves_over_400_feet(:double_solid) == [400_00, 400_00]
expect halves_over_400_feet(:double_broken) == [100_00, 100_00]
expect halves_over_400_feet(:solid_over_broken) == [400_00, 100_00]
expect halves_over_400_feet(:broken_over_solid) == [100_00, 400_00]

expect volume(0, 320_00) == 0
expect volume(320_00, 320_00) == 1_00
expect volume(320_01, 320_00) == 1_01
