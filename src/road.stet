// Turns a sketch into one road.
import ./distance { Distance, Notation }
import ./guides
import ./job { Length }
import ./joins { first_drawn_over }
import ./mistake { Mistake }
import ./page
import ./pattern { Pattern }
import ./repeats { Disagreement }
import ./slashes
import ./step { Step, drawn_over, is_unbroken }

pub data Road {
  page_count: Int,
  notation: Notation,
  steps: List<Step>,
  disagreements: List<Disagreement>,
}

pub fn Road.from(self) -> Distance { @steps[0].from }
pub fn Road.to(self) -> Distance { @steps[@steps.size - 1].to }

pub fn read(sketch: Str, reach: Length) -> Road {
  claim if succeeds { is_unbroken(result.steps) }

  // Each place has as many lines as the first page that draws it, and all of that page's patterns.
  // It has more of a pattern only where a slash has taken it on.
  claim if succeeds {
    page.read_all(sketch, reach) returns pages and every at: Distance {
      drawn_over(result.steps, at, none) == first_drawn_over(pages, at, none)
        and every pattern: Pattern {
          drawn_over(result.steps, at, pattern) >= first_drawn_over(pages, at, pattern)
        }
    }
  }

  // Every difference that's found between pages is kept.
  claim if succeeds {
    page.read_all(sketch, reach) returns pages
      and joins.join(pages) returns joined
      and result.disagreements == joined.disagreements
  }

  pages = page.read_all(sketch, reach)
  var joined = joins.join(pages)
  edit steps = joined.steps
  if steps.all(step => step.pieces.is_empty()) { fail Mistake(pages[0].line, 0, :no_lines) }
  slashes.give_patterns(edit steps)
  slashes.refuse_loose(steps)
  guides.add(edit steps, reach)

  Road {
    page_count: pages.size,
    notation: pages[0].notation,
    steps: joined.steps,
    disagreements: joined.disagreements,
  }
}
