// Turns a sketch into one road.
import ./distance { Distance, Notation }
import ./guides
import ./job { Length }
import ./joins
import ./mistake { Mistake }
import ./page
import ./repeats { Disagreement }
import ./slashes
import ./step { Step }

pub data Road {
  page_count: Int,
  notation: Notation,
  steps: List<Step>,
  disagreements: List<Disagreement>,
}

pub fn Road.from(self) -> Distance { @steps[0].from }
pub fn Road.to(self) -> Distance { @steps[@steps.size - 1].to }

pub fn read(sketch: Str, reach: Length) -> Road {
  pages = page.read_all(sketch)
  var joined = joins.join(pages)
  edit steps = joined.steps
  if steps.all(step => step.pieces.is_empty()) { fail Mistake(pages[0].line, 0, :no_lines) }
  slashes.give_patterns(edit steps)
  guides.add(edit steps, reach)

  Road {
    page_count: pages.size,
    notation: pages[0].notation,
    steps: joined.steps,
    disagreements: joined.disagreements,
  }
}
