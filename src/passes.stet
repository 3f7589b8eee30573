// Follows each stripe along the road, to make the truck's passes.
import ./distance { Distance }
import ./pattern { Color, Pattern }
import ./step { Piece, Step, predecessors }

// A stretch that's painted in one pattern.
pub data Leg { from: Distance, to: Distance, pattern: Pattern } where from <= to

pub fn Leg.length(self) -> Distance { @to - @from }

// `row` is the line of the sketch on which the pass starts. The truck stops painting wherever
// a leg ends before the next one starts.
pub data Pass { row: Int, tag: Color? = none, legs: List<Leg> = [] }

pub fn Pass.color(self) -> Color {
  @tag else if @legs.any(leg => leg.pattern.is_double()) { :yellow } else { :white }
}

// The passes are in the order that they start, and from the top where several start together.
// `owners` has the position of the pass that each piece of each step belongs to, or follows on
// from.
pub data Tracing { passes: List<Pass>, owners: List<List<Int?>> }

pub fn trace(steps: [Step]) -> Tracing {
  (stripes, owners) = follow_stripes(steps)
  var passes = List<Pass>(), pass_of_stripe = List<Int>()
  for stripe in stripes {
    earlier = stripe.resumes.map(before => pass_of_stripe[before])
    if earlier is some(index) and passes[index].can_resume(stripe.pass) {
      passes[index].legs.extend(stripe.pass.legs)
      passes[index].tag = passes[index].tag else stripe.pass.tag
      pass_of_stripe.push(index)
    } else {
      pass_of_stripe.push(passes.size)
      passes.push(stripe.pass)
    }
  }

  Tracing {
    passes,
    owners: owners.map(ids => ids.map(id => id.map(stripe => pass_of_stripe[stripe]))),
  }
}

// After a gap, the same pass goes on if the pattern is the same and nothing shows another color.
fn Pass.can_resume(self, next: Pass) -> Bool {
  is_same_color = match next.tag {
    some(color) => color == @color()
    none => @tag is not none or next.color() == :white or @color() == :yellow
  }

  is_same_color and @legs[@legs.size - 1].pattern == next.legs[0].pattern
}

// A line with no gap in it. `resumes` is the stripe on the other side of a gap before it.
data Stripe { pass: Pass, resumes: Int? }

// Returns the stripes, and the position of the one that owns each piece of each step.
fn follow_stripes(steps: [Step]) -> (List<Stripe>, List<List<Int?>>) {
  var stripes = List<Stripe>(), owners = List<List<Int?>>()
  for index, step in steps {
    var next_owners = List<Int?>()
    for at, continued in predecessors(steps, index) {
      piece = step.pieces[at]
      var owner: Int? = if continued is some(before) { owners[index - 1][before] } else { none }
      if piece.ink != :bare {
        is_after_gap = continued is some(before) and steps[index - 1].pieces[before].ink == :bare
        owner = add_piece(edit stripes, owner, is_after_gap, step, piece)
      }

      next_owners.push(owner)
    }

    owners.push(next_owners)
  }

  (stripes, owners)
}

// Adds a piece to the stripe that leads to it, or else to a new one, and returns which it was.
fn add_piece(
  edit stripes: List<Stripe>,
  leading: Int?,
  is_after_gap: Bool,
  step: Step,
  piece: Piece,
) -> Int {
  var owner = leading else stripes.size
  if leading is none or is_after_gap or clash(stripes[owner].pass.tag, piece.tag) {
    owner = stripes.size
    stripes.push(Stripe {
      pass: Pass { row: piece.row_in },
      resumes: if is_after_gap { leading } else { none },
    })
  }

  :paint(pattern) = piece.ink else panic("every slash has been given a pattern")
  edit pass = stripes[owner].pass
  pass.add(Leg { from: step.from, to: step.to, pattern })
  pass.tag = pass.tag else piece.tag
  owner
}

fn clash(a: Color?, b: Color?) -> Bool { a is not none and b is not none and a != b }

// A leg that carries straight on from the last one becomes part of it, so dashes keep their rhythm.
fn Pass.add(edit self, leg: Leg) {
  if @legs.last() is some(last) and last.to == leg.from and last.pattern == leg.pattern {
    @legs[@legs.size - 1].to = leg.to
  } else {
    @legs.push(leg)
  }
}
