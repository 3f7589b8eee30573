import ./passes { Leg }
import ./pattern { Pattern }

fn line(pass: Int, pattern: Pattern, from: Distance) -> Line {
  Line(pass, :white, Leg { from, to: 1300_00, pattern })
}

fn part(painted: Line, from: Distance, to: Distance) -> Part {
  Part { line: painted, from, to, lane_above: none, lane_below: none }
}

test "a run has a stretch for each change on either side, in the order that they're driven" {
  a = line(0, :solid, 0)
  b = line(1, :solid, 0)
  upper: List<Part> = [part(a, 20, 30), part(a, 10, 20), part(a, 50, 60)]
  lower: List<Part> = [part(b, 25, 40)]
  expect lay_out(Share { lane: 0, way: :forward, upper, lower }).stretches == [
    Stretch { start: 10, end: 25, left: a, right: none },
    Stretch { start: 25, end: 30, left: a, right: b },
    Stretch { start: 30, end: 40, left: none, right: b },
    Stretch { start: 40, end: 50, left: none, right: none },
    Stretch { start: 50, end: 60, left: a, right: none },
  ]

  expect lay_out(Share { lane: 0, way: :backward, upper, lower }).stretches == [
    Stretch { start: 60, end: 50, left: none, right: a },
    Stretch { start: 50, end: 40, left: none, right: none },
    Stretch { start: 40, end: 30, left: b, right: none },
    Stretch { start: 30, end: 25, left: b, right: a },
    Stretch { start: 25, end: 10, left: none, right: a },
  ]
}

test "where two legs in one pattern touch, only dashes start a new stretch" {
  pattern = each(Pattern.solid, Pattern.broken)
  upper: List<Part> = [part(line(0, pattern, 0), 0, 50), part(line(0, pattern, 50), 50, 90)]
  expect lay_out(Share { lane: none, way: :forward, upper }).stretches.size
    == if pattern == :solid { 1 } else { 2 }
}

test "the timer counts from the end of a dash that the driver meets first" {
  feet = job.usual(:feet)
  broken = line(0, :broken, 800_00)
  places: List<Distance> = [800_00, 805_00, 1280_00, 1285_00, 1290_00, 1300_00]
  expect places.map(at => timer(broken, at, :forward, feet)) == [0, 5_00, 0, 5_00, 10_00, 20_00]
  expect places.map(at => timer(broken, at, :backward, feet))
    == [10_00, 5_00, 10_00, 5_00, 0, 30_00]
  expect timer(line(0, :double_solid, 800_00), 805_00, each(Way.all), feet) == 0
}
