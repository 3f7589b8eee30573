// Follows each stripe along the road, to make the truck's passes.
import ./distance { Distance }
import ./pattern { Color, Pattern }
import ./step { Step, predecessors }

// A stretch that's painted in one pattern.
pub data Leg { from: Distance, to: Distance, pattern: Pattern } where from <= to

pub fn Leg.length(self) -> Distance { @to - @from }

// `row` is the line of the sketch on which the pass starts.
pub data Pass { row: Int, tag: Color? = none, legs: List<Leg> = [] }

pub fn Pass.color(self) -> Color {
  @tag else if @legs.any(leg => leg.pattern.is_double()) { :yellow } else { :white }
}

// Returns the passes in the order that they start, and from the top where several start together.
pub fn trace(steps: [Step]) -> List<Pass> {
  var passes = List<Pass>(), owners = List<Int>()
  for index, step in steps {
    continued = predecessors(steps, index)
    var next_owners = List<Int>()
    for at, piece in step.pieces {
      var owner = continued[at].map(before => owners[before]) else passes.size
      if owner == passes.size or clash(passes[owner].tag, piece.tag) {
        owner = passes.size
        passes.push(Pass { row: piece.row_in })
      }

      :paint(pattern) = piece.ink else panic("every slash has been given a pattern")
      passes[owner].add(Leg { from: step.from, to: step.to, pattern })
      passes[owner].tag = passes[owner].tag else piece.tag
      next_owners.push(owner)
    }

    owners = next_owners
  }

  passes
}

fn clash(a: Color?, b: Color?) -> Bool { a is not none and b is not none and a != b }

// A leg that carries straight on from the last one becomes part of it, so dashes keep their rhythm.
fn Pass.add(edit self, leg: Leg) {
  if @legs.last() is some(last) and last.to == leg.from and last.pattern == leg.pattern {
    @legs[@legs.size - 1].to = leg.to
  } else {
    @legs.push(leg)
  }
}
