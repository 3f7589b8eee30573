// Writes the crew's sheet.
import unicode
import ./distance { Notation, length_text }
import ./passes { Pass }
import ./road { Road }

pub fn write(road: Road, passes: [Pass]) -> Text {
  [heading(road), passes_table(passes, road.notation)].join("\n")
}

fn heading(road: Road) -> Text {
  span = "{road.notation.place(road.from())} to {road.notation.place(road.to())}"
  length = length_text(road.to() - road.from())
  "From {span}: {length} ft on {road.page_count.with_noun("page", "pages")}\n"
}

fn passes_table(passes: [Pass], notation: Notation) -> Text {
  var rows: List<List<Text>> = [["Pass", "At", "Action", "Pattern", "Length"]]
  for index, pass in passes {
    for at, leg in pass.legs {
      name = if at == 0 { "{index + 1} (line {pass.row})" } else { "" }
      action = if at == 0 { "start" } else { "change" }
      length = length_text(leg.to - leg.from)
      rows.push([name, notation.place(leg.from), action, leg.pattern.label, length])
      if at == pass.legs.size - 1 { rows.push(["", notation.place(leg.to), "stop"]) }
    }
  }

  "PASSES\n" + unicode.format_table(rows, [:left, :right, :left, :left, :right])
}
