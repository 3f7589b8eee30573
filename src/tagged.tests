// Draws a page whose lines come to its end in many ways, and says which tag each has there.
// Nothing here calls the program.
import ./made_up { letter }
import ./paper
import ./pattern { Color }

// Two rows, whose lower one goes on as a solid line. T is the line's tag, and U is the other color.
// A column is 10 ft, so the tests' reach is ten of them. The shifts are clear of the gaps, since a
// missing line shifts with its neighbors.
pub table LeadIn | upper: Str             | lower: Str              | keeps_tag: Bool {
  straight       | ""                     | "T -------------------" | true
  side_road      | ""                     | "T ---         -------" | true
  beyond_reach   | ""                     | "T ---          ------" | false
  new_pattern    | ""                     | "T - - -     ---------" | false
  retagged       | ""                     | "U -----   T ---------" | true
  shifted        | `T --------------\`    | `                 \---` | true
  forked         | `T --------------\- -` | `                 \---` | true
  branch         | `T ------------------` | `                 \---` | false
}

pub data Band { lead_in: LeadIn, tag: Color? }

pub fn Band.tag_at_end(self) -> Color? {
  if @lead_in.keeps_tag { @tag } else { none }
}

// Each band takes three rows, and its line ends on the second. The page runs from 0 to 300 ft.
pub fn first_page(bands: [Band?]) -> Text {
  var page = "  {paper.markers(0, 300, 30)}"
  for slot in bands {
    band = slot else {
      page.add("\n\n\n")
      continue
    }

    other = band.tag.map(color => if color == :yellow { Color.white } else { Color.yellow })
    rows = "{band.lead_in.upper}\n{band.lead_in.lower.pad_end(33, '-')}\n\n"
    page.add(rows.replace("T", letter(band.tag)).replace("U", letter(other)))
  }

  page
}
