// Writes the crew's sheet.
import unicode
import ./arrows { Way }
import ./distance { Distance, Notation, amount_text }
import ./job { Job }
import ./lanes { Lane, LaneEnd }
import ./paint
import ./parts { Line }
import ./passes { Pass }
import ./pattern { Pattern }
import ./repeats { Disagreement }
import ./road { Road }
import ./route
import ./runs
import ./takeoff { Takeoff }

// True if `sheet` has the flag for each end of a lane that vanishes.
pub spec fn flags_every_lane(sheet: Str, takeoff: Takeoff) -> Bool {
  every index, lane in takeoff.lanes {
    every end in [lane.start, lane.end] {
      if end.ending == :vanishes {
        sheet.contains(vanishing_text(index + 1, end, takeoff.road.notation))
      }
    }
  }
}

pub fn write(takeoff: Takeoff) -> Text {
  claim flags_every_lane(result, takeoff)

  notation = takeoff.road.notation
  var sections: List<Text> = [
    heading(takeoff.road, takeoff.job),
    passes_table(takeoff.passes, notation, takeoff.job),
    lanes_table(takeoff.lanes, notation),
    paint_table(takeoff.passes, takeoff.job),
  ]
  if takeoff.job.shows_route { sections.push(route_table(takeoff)) }
  sections.push(flags(takeoff))
  sections.join("\n")
}

fn heading(road: Road, job: Job) -> Text {
  span = "{road.notation.place(road.from())} to {road.notation.place(road.to())}"
  length = with_unit(road.to() - road.from(), job)
  """
    From {span}: {length} on {road.page_count.with_noun("page", "pages")}
    Dashes {with_unit(job.dash, job)}, gaps {with_unit(job.gap, job)}
    1 {job.units.volume} paints {with_unit(job.coverage, job)}

    """
}

fn with_unit(length: Int, job: Job) -> Text { "{amount_text(length)} {job.units.length}" }

fn passes_table(passes: [Pass], notation: Notation, job: Job) -> Text {
  var rows: List<List<Text>> = [["Pass", "At", "Action", "Pattern", "Length", "Painted"]]
  for index, pass in passes {
    for at, leg in pass.legs {
      name = if at == 0 { "{index + 1} {pass.color().name} (line {pass.row})" } else { "" }
      action = if pass.legs.get(at - 1)?.to != leg.from { "start" } else { "change" }
      length = amount_text(leg.length())
      painted = paint.halves(leg, job).map(half => amount_text(half)).join(" + ")
      rows.push([name, notation.place(leg.from), action, leg.pattern.label, length, painted])
      if pass.legs.get(at + 1)?.from != leg.to { rows.push(["", notation.place(leg.to), "stop"]) }
    }
  }

  "PASSES\n" + unicode.format_table(rows, [:left, :right, :left, :left, :right, :right])
}

fn lanes_table(lanes: [Lane], notation: Notation) -> Text {
  if lanes.is_empty() { return "LANES\nnone\n" }

  var rows: List<List<Text>> = [["Lane", "Arrows", "From", "Start", "To", "End", "Between passes"]]
  for index, lane in lanes {
    rows.push([
      "{index + 1}",
      lane.arrows.map(arrow => arrow.label).join(" "),
      notation.place(lane.start.at),
      lane.start.ending.label,
      notation.place(lane.end.at),
      lane.end.ending.label,
      "{pass_numbers(lane.above)} and {pass_numbers(lane.below)}",
    ])
  }

  "LANES\n" + unicode.format_table(rows, [:left, :left, :right, :left, :right])
}

fn pass_numbers(positions: [Int]) -> Text {
  if positions.is_empty() { "no line" } else { positions.map(at => "{at + 1}").join("/") }
}

fn paint_table(passes: [Pass], job: Job) -> Text {
  rows: List<List<Text>> = paint.loads(passes, job).map(load => [
    load.color.name,
    with_unit(load.length, job),
    "{amount_text(load.volume)} {job.units.volume}",
  ])
  "PAINT\n" + unicode.format_table(rows, [:left, :right, :right])
}

fn route_table(takeoff: Takeoff) -> Text {
  notation = takeoff.road.notation
  planned = route.plan(takeoff)
  var rows: List<List<Text>> = [["Run", "Lane", "At", "Action", "Left", "Right"]]
  for run in planned {
    lane = run.lane.map(position => "{position + 1}") else "closed"
    for index, stretch in run.stretches {
      rows.push([
        if index == 0 { "{run.number}" } else { "" },
        if index == 0 { "{lane} {run.way.arrow.label}" } else { "" },
        notation.place(stretch.start),
        if stretch.starts_with_refill { "refill" } else if index == 0 { "start" } else { "change" },
        side_text(stretch.left, stretch.start, run.way, takeoff.job),
        side_text(stretch.right, stretch.start, run.way, takeoff.job),
      ])
    }

    rows.push(["", "", notation.place(run.end()), "stop"])
  }

  driven = with_unit(route.driven(planned, takeoff.road.from()), takeoff.job)
  "ROUTE\n{unicode.format_table(rows, [:left, :left, :right])}Driven: {driven}\n"
}

fn side_text(side: Line?, at: Distance, way: Way, job: Job) -> Text {
  line = side else return "off"
  text = "{line.pass + 1} {line.color.name} {as_driven(line.pattern, way)}"
  timer = runs.timer(line, at, way, job)
  if timer == 0 { text } else { "{text} (timer {amount_text(timer)})" }
}

// The driver's left half comes first.
table as_driven(pattern: Pattern, way: Way) -> Str {
  :solid_over_broken | :forward  => "solid/broken"
  :solid_over_broken | :backward => "broken/solid"
  :broken_over_solid | :forward  => "broken/solid"
  :broken_over_solid | :backward => "solid/broken"
  _                  | _         => pattern.label
}

fn flags(takeoff: Takeoff) -> Text {
  claim flags_every_lane(result, takeoff)

  lines = flag_lines(takeoff)
  "FLAGS\n{if lines.is_empty() { "none" } else { lines.join("\n") }}\n"
}

fn flag_lines(takeoff: Takeoff) -> List<Text> {
  claim every index, lane in takeoff.lanes {
    every end in [lane.start, lane.end] {
      if end.ending == :vanishes {
        result.has(vanishing_text(index + 1, end, takeoff.road.notation))
      }
    }
  }

  notation = takeoff.road.notation
  var lines = takeoff.road.disagreements.map(found => disagreement_text(found, notation))
  for index, lane in takeoff.lanes {
    for end in lane.vanishing_ends() { lines.push(vanishing_text(index + 1, end, notation)) }
  }

  lines
}

fn disagreement_text(found: Disagreement, notation: Notation) -> Text {
  pages = "Pages {found.earlier_page} and {found.later_page}"
  "{pages} disagree at {notation.place(found.at)}. Page {found.counted_page} was counted."
}

fn vanishing_text(lane_number: Int, end: LaneEnd, notation: Notation) -> Text {
  "Lane {lane_number} vanishes without a taper at {notation.place(end.at)} (line {end.row})."
}
