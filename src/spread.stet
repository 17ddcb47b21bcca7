// Spreads a repeat's points over as much area as the links between them allow.
//
// The unknowns are each point's x and y, and then the repeat's width and height. Making the most of
// log(width) + log(height), with no link too long, is a convex problem, so it has one best size,
// and a primal-dual barrier method finds it. A point that's left slack ends up where its links'
// pushes and their springs balance.
import vectors { Vec2 }
import ./matrix { Matrix }

const pull_growth = 8.0
const max_newton_steps = 200
const max_step_halvings = 40

// A strip of cloth from a point to one in the repeat that's `across` to the right and `down` below.
pub data Link { from: Size, to: Size, across: Int, down: Int, length: F64, spring: Spring? = none }

// Draws a link toward a span, which is `rest` times the repeat's size. It decides where slack
// points lie, and is too weak to change that size.
pub data Spring { rest: Vec2<F64>, stiffness: Vec2<F64> }

pub data Spread { places: List<Vec2<F64>>, width: F64, height: F64 }

type Problem {
  links: [Link],
  width_weight: F64,
  // The weight of the area, against the barrier that keeps each link within its length.
  pull: F64,
  last_pull: F64,
  // An estimate of each link's tension, which is 1 / slack once it's settled. Using that in its
  // place would take hundreds of steps to slide a point around the end of a taut link.
  tensions: List<F64>,
}

// The links have to connect all the points, and limit both the width and the height. A gain in
// width counts `width_weight` times as much as one in height. The area is within about `accuracy`
// of the best, as a fraction.
pub fn spread(point_count: Size, links: [Link], accuracy: F64, width_weight: F64 = 1.0) -> Spread {
  var unknowns = huddled(point_count, links)
  tensions = links.map(link => 1.0 / link.slack(unknowns))
  pull = 1.0 / width_weight
  var last_pull = pull
  while F64(links.size) / last_pull > accuracy { last_pull *= pull_growth }

  var problem = Problem { links, width_weight, pull, last_pull, tensions }
  loop {
    problem.settle(edit unknowns)
    if problem.pull >= last_pull { break }
    problem.pull *= pull_growth
    for edit tension in problem.tensions { tension *= pull_growth }
  }

  Spread {
    places: List.filled_by(point_count, at => Vec2 {
      x: unknowns[2 * at],
      y: unknowns[2 * at + 1],
    }),
    width: unknowns[2 * point_count],
    height: unknowns[2 * point_count + 1],
  }
}

// A start at which every link is slack: all the points together, in a small enough repeat.
fn huddled(point_count: Size, links: [Link]) -> List<F64> {
  sizes = links.map(link => link.length / F64(link.across.abs() + link.down.abs() + 1))
  size = sizes.min() else panic("a repeat is linked to its neighbors")
  List.filled(2 * point_count, 0.0) + [size, size]
}

// One component of a link's span, as a sum of unknowns, each with its factor.
fn Link.terms(self, axis: Size, unknown_count: Size) -> [(Size, F64); 3] {
  end = if @from == @to { 0.0 } else { 1.0 }
  repeats = if axis == 0 { @across } else { @down }
  [(2 * @to + axis, end), (2 * @from + axis, -end), (unknown_count - 2 + axis, F64(repeats))]
}

fn Link.span(self, unknowns: [F64]) -> Vec2<F64> {
  Vec2 {
    x: @terms(0, unknowns.size).sum(((at, factor)) => unknowns[at] * factor),
    y: @terms(1, unknowns.size).sum(((at, factor)) => unknowns[at] * factor),
  }
}

// This is positive while the link is shorter than its cloth.
fn Link.slack(self, unknowns: [F64]) -> F64 { @length * @length - @span(unknowns).length_squared() }

// A spring stiffens with the pull. One that held the points back until the pull was strong would
// then let them snap against their links, which Newton steps don't recover from.
fn Problem.spring_of(self, link: Link) -> Spring? {
  spring = try link.spring
  Spring { ..spring, stiffness: spring.stiffness * (@pull / @last_pull) }
}

fn Problem.spring_energy(self, link: Link, unknowns: [F64]) -> F64 {
  spring = @spring_of(link) else return 0.0
  size = Vec2 { x: unknowns[unknowns.size - 2], y: unknowns[unknowns.size - 1] }
  extension = link.span(unknowns) - spring.rest * size
  spring.stiffness.dot(extension * extension) / 2.0
}

// The pulls on the width and the height, each with its unknown.
fn Problem.pulls(self, unknown_count: Size) -> [(Size, F64); 2] {
  [(unknown_count - 2, @pull * @width_weight), (unknown_count - 1, @pull)]
}

// Takes Newton steps to the balance between the pull and the barrier. Every step leaves every link
// slack, so stopping early could only cost some area.
fn Problem.settle(edit self, edit unknowns: List<F64>) {
  for _ in 0..max_newton_steps {
    (curvature, downhill) = @derivatives(unknowns)
    step = curvature.solve(downhill)
    expected_gain = matrix.dot(step, downhill)
    if expected_gain < 1e-3 { return }
    @update_tensions(unknowns, step)
    unknowns = @advanced(unknowns, step, expected_gain) else return
  }
}

// Takes the tensions' part of a Newton step, but keeps each of them positive.
fn Problem.update_tensions(edit self, unknowns: [F64], step: [F64]) {
  for at, link in @links {
    edit tension = @tensions[at]
    tightening = 2.0 * link.span(unknowns).dot(link.span(step))
    tension = max((1.0 + tension * tightening) / link.slack(unknowns), tension / 10.0)
  }
}

// Goes as far along the step as pays. Returns none if rounding leaves nothing to gain.
fn Problem.advanced(self, unknowns: [F64], step: [F64], expected_gain: F64) -> List<F64>? {
  var fraction = 1.0
  for _ in 0..max_step_halvings {
    next = List.filled_by(unknowns.size, at => unknowns[at] + step[at] * fraction)
    if @gain(unknowns, next) is some(gain) and gain >= 0.25 * fraction * expected_gain {
      return next
    }

    fraction /= 2.0
  }

  none
}

// How much better `after` is than `before`, or none if it isn't allowed.
fn Problem.gain(self, before: [F64], after: [F64]) -> F64? {
  var total = 0.0
  for (at, pull) in @pulls(after.size) {
    if after[at] <= 0.0 { return none }
    total += pull * (after[at] / before[at]).ln()
  }

  for link in @links {
    slack = link.slack(after)
    if slack <= 0.0 { return none }
    total += (slack / link.slack(before)).ln()
    total += @spring_energy(link, before) - @spring_energy(link, after)
  }

  total
}

// Returns the Hessian and the negated gradient of the cost.
fn Problem.derivatives(self, unknowns: [F64]) -> (Matrix, List<F64>) {
  count = unknowns.size
  var curvature = @empty_matrix(count), downhill = List.filled(count, 0.0)
  for (at, pull) in @pulls(count) {
    downhill[at] = pull / unknowns[at]
    curvature.add(at, at, downhill[at] / unknowns[at])

    // Sliding every point together changes nothing, so the first one is held still.
    curvature.add(at - (count - 2), at - (count - 2), downhill[at] / unknowns[at])
  }

  for at, link in @links {
    span = link.span(unknowns)
    force = span * (2.0 / link.slack(unknowns))
    for axis in 0..2 {
      for (row, factor) in link.terms(axis, count) {
        downhill[row] -= factor * force.component(axis)
        for other_axis in 0..2 {
          bend = 2.0 * @tensions[at] * (
            force.component(axis) * span.component(other_axis)
              + if axis == other_axis { 1.0 } else { 0.0 }
          )
          for (column, other_factor) in link.terms(other_axis, count) {
            if column <= row { curvature.add(row, column, factor * other_factor * bend) }
          }
        }
      }
    }
  }

  for link in @links {
    @add_spring_derivatives(link, unknowns, edit curvature, edit downhill)
  }

  (curvature, downhill)
}

fn Problem.add_spring_derivatives(
  self,
  link: Link,
  unknowns: [F64],
  edit curvature: Matrix,
  edit downhill: [F64],
) {
  spring = @spring_of(link) else return
  for axis in 0..2 {
    var terms = link.terms(axis, unknowns.size)
    terms[2].1 -= spring.rest.component(axis)
    stiffness = spring.stiffness.component(axis)
    extension = terms.sum(((at, factor)) => unknowns[at] * factor)
    for (row, factor) in terms {
      downhill[row] -= factor * stiffness * extension
      for (column, other_factor) in terms {
        if column <= row {
          curvature.add(row, column, factor * other_factor * stiffness)
        }
      }
    }
  }
}

fn Problem.empty_matrix(self, count: Size) -> Matrix {
  var first_columns =
    List.filled_by(count, row => Size(if row < count - 2 { row / 2 * 2 } else { 0 }))
  for link in @links {
    for axis in 0..2 {
      edit first = first_columns[2 * max(link.from, link.to) + axis]
      first = min(first, 2 * min(link.from, link.to))
    }
  }

  Matrix(first_columns)
}
