// Follows each stripe along the road, to make the truck's passes.
import ./distance { Distance }
import ./pattern { Color, Pattern, clash }
import ./step { Piece, Step, count_lines, drawn_over, is_line, predecessors }

// A stretch that's painted in one pattern.
pub data Leg { from: Distance, to: Distance, pattern: Pattern } where from <= to

pub fn Leg.length(self) -> Distance { @to - @from }

// `row` is the line of the sketch on which the pass starts. The truck stops painting wherever
// a leg ends before the next one starts. If it starts across a gap from a pass that couldn't go on,
// it `follows` the pass at that position.
pub data Pass { row: Int, tag: Color? = none, legs: List<Leg> = [], follows: Int? = none }

pub fn Pass.color(self) -> Color {
  @tag else if @legs.any(leg => leg.pattern.is_double()) { :yellow } else { :white }
}

// The passes are in the order that they start, and from the top where several start together.
// `owners` has the position of the pass that each piece of each step belongs to, or follows on
// from.
pub data Tracing { passes: List<Pass>, owners: List<List<Int?>> }

// The number of legs that go over the hundredth that starts `at` a distance, in `pattern` if one is
// given.
pub spec fn painted_over(passes: [Pass], at: Int, pattern: Pattern?) -> Int {
  passes.sum(pass => legs_over(pass.legs, at, pattern))
}

spec fn legs_over(legs: [Leg], at: Int, pattern: Pattern?) -> Int {
  legs.count(leg => leg.from <= at < leg.to and is_line(:paint(leg.pattern), pattern))
}

spec fn stripes_over(stripes: [Stripe], at: Int, pattern: Pattern?) -> Int {
  stripes.sum(stripe => legs_over(stripe.pass.legs, at, pattern))
}

pub fn trace(steps: [Step]) -> Tracing {
  // Every painted piece is in just one leg, in its own pattern, and the legs have nothing else.
  claim every at: Distance, pattern: Pattern? {
    painted_over(result.passes, at, pattern) == drawn_over(steps, at, pattern)
  }

  (stripes, owners) = follow_stripes(steps)
  var passes = List<Pass>(), pass_of_stripe = List<Int>()
  for done, stripe in stripes {
    invariant every at: Distance, pattern: Pattern? {
      painted_over(passes, at, pattern) == stripes_over(stripes[..done], at, pattern)
    }

    earlier = stripe.resumes.map(before => pass_of_stripe[before])
    if earlier is some(index) and passes[index].can_resume(stripe.pass) {
      passes[index].legs.extend(stripe.pass.legs)
      passes[index].tag = passes[index].tag else stripe.pass.tag
      pass_of_stripe.push(index)
    } else {
      pass_of_stripe.push(passes.size)
      passes.push(Pass { ..stripe.pass, follows: earlier })
    }
  }

  Tracing {
    passes,
    owners: owners.map(ids => ids.map(id => id.map(stripe => pass_of_stripe[stripe]))),
  }
}

// After a gap, the same pass goes on if the pattern is the same and nothing shows another color.
fn Pass.can_resume(self, next: Pass) -> Bool {
  is_same_color = match next.tag {
    some(color) => color == @color()
    none => @tag is not none or next.color() == :white or @color() == :yellow
  }

  is_same_color and @legs[@legs.size - 1].pattern == next.legs[0].pattern
}

// A line with no gap in it. `resumes` is the stripe on the other side of a gap before it.
data Stripe { pass: Pass, resumes: Int? }

// Returns the stripes, and the position of the one that owns each piece of each step.
fn follow_stripes(steps: [Step]) -> (List<Stripe>, List<List<Int?>>) {
  claim every at: Distance, pattern: Pattern? {
    stripes_over(result.0, at, pattern) == drawn_over(steps, at, pattern)
  }

  var stripes = List<Stripe>(), owners = List<List<Int?>>()
  for index, step in steps {
    var next_owners = List<Int?>()
    for at, continued in predecessors(steps, index) {
      // The stripes have the earlier steps' pieces, and those above this one.
      invariant every place: Distance, pattern: Pattern? {
        stripes_over(stripes, place, pattern)
          == drawn_over(steps[..index], place, pattern)
            + if step.from <= place < step.to { count_lines(step.pieces[..at], pattern) } else { 0 }
      }

      piece = step.pieces[at]
      var owner: Int? = if continued is some(before) { owners[index - 1][before] } else { none }
      if not piece.is_guide() {
        is_after_gap = continued is some(before) and steps[index - 1].pieces[before].is_guide()
        owner = add_piece(edit stripes, owner, is_after_gap, step, piece)
      }

      next_owners.push(owner)
    }

    owners.push(next_owners)
  }

  (stripes, owners)
}

// Adds a piece to the stripe that leads to it, or else to a new one, and returns which it was.
fn add_piece(
  edit stripes: List<Stripe>,
  leading: Int?,
  is_after_gap: Bool,
  step: Step,
  piece: Piece,
) -> Int {
  claim every at: Distance, pattern: Pattern? {
    stripes_over(stripes, at, pattern)
      == stripes_over(old stripes, at, pattern)
        + if step.from <= at < step.to and is_line(piece.ink(), pattern) { 1 } else { 0 }
  }

  var owner = leading else stripes.size
  if leading is none or is_after_gap or clash(stripes[owner].pass.tag, piece.tag) {
    owner = stripes.size
    stripes.push(Stripe {
      pass: Pass { row: piece.row_in },
      resumes: if is_after_gap { leading } else { none },
    })
  }

  pattern = piece.pattern() else panic("every slash has been given a pattern")
  edit pass = stripes[owner].pass
  pass.add(Leg { from: step.from, to: step.to, pattern })
  pass.tag = pass.tag else piece.tag
  owner
}

// A leg that carries straight on from the last one becomes part of it, so dashes keep their rhythm.
fn Pass.add(edit self, leg: Leg) {
  claim every at: Distance, pattern: Pattern? {
    legs_over(@legs, at, pattern)
      == legs_over(old @legs, at, pattern)
        + if leg.from <= at < leg.to and is_line(:paint(leg.pattern), pattern) { 1 } else { 0 }
  }

  if @legs.last() is some(last) and last.to == leg.from and last.pattern == leg.pattern {
    @legs[@legs.size - 1].to = leg.to
  } else {
    @legs.push(leg)
  }
}
