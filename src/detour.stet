// Finds another route for a tie, between the dots and the ties that are already drawn. It goes from
// one end to the other in equal steps, each of which ends in a lane beside the straight line.
import vectors { Vec2 }
import ./crowd { Crowd }
import ./pattern { Dot, Pitch, Tie }
import ./pen
import ./plan { Owner }
import ./route { Window }

// These are parts of the scale.
const step_length = 0.5
const lane_width = 0.1
const spill = 0.45

// A tie keeps a dot's radius and a line's width from a dot's center, rounded up to a hundredth of
// the scale.
const dot_room = (100.0 / pen.radii_per_scale + 100.0 / pen.lines_per_scale).ceil() / 100.0

// Where the dots are much farther apart than the scale, the steps are longer.
const max_steps_per_spacing = 64

// Lanes count outward from 0, which is the straight line.
const last_lane = 8

// A step changes lane by at most this many, and so never turns more than 45 degrees aside.
const max_change = 5

data Course { tie: Tie, pitch: Pitch, scale: F64, steps: Int, aside: Vec2<F64>, bounds: Window }

// Adds the tie to the crowd, and returns its turns, or none if no way through was found.
// `side` is 1 or -1, and says which side to try first.
pub fn draw(edit drawn: Crowd, tie: Tie, owner: Owner, side: F64) -> List<Vec2<F64>>? {
  course = Course(tie, drawn.pitch, drawn.scale, side)

  // A tie is easiest to follow if it crosses nothing.
  search(edit drawn, course, owner, may_cross: false)
    else search(edit drawn, course, owner, may_cross: true)
}

// This is depth first, and visits each lane of each step only once.
fn search(edit drawn: Crowd, course: Course, owner: Owner, may_cross: Bool) -> List<Vec2<F64>>? {
  var lanes: List<Int> = [0], marks = List<Size>(), visited = Set<(Int, Int)>()
  while lanes.size <= course.steps {
    step = lanes.size
    from = course.place(step - 1, lanes[step - 1])
    before = course.place(max(step - 2, 0), lanes[max(step - 2, 0)])
    mark = drawn.size()
    for lane in course.lanes_from(lanes[step - 1]) {
      if visited.has((step, lane)) or not course.allows(from, step, lane) { continue }

      drawn.add_leg(before, from, course.place(step, lane), owner)
      if drawn.is_clear(drawn.since(mark), may_cross) {
        _ = visited.add((step, lane))
        lanes.push(lane)
        marks.push(mark)
        break
      }

      drawn.truncate(mark)
    }

    if lanes.size == step {
      drawn.truncate(try marks.pop())
      _ = lanes.pop()
    }
  }

  course.turns(lanes)
}

fn Course.new(tie: Tie, pitch: Pitch, scale: F64, side: F64) -> Course {
  (start, end) = (pitch.written_place(tie.from), pitch.written_place(tie.to))
  (columns, rows) = ((tie.to.column - tie.from.column).abs(), (tie.to.row - tie.from.row).abs())

  // A step ends beside each dot that's on the straight line, so that the lanes there are all in
  // use. The scale is rounded up, which mustn't cost a step.
  stretches = columns.gcd(rows)
  steps_each = ((end - start).length() / (F64(stretches) * step_length * scale) + 0.01).floor()
      .to_int()
    else panic("a tie is finite")
  margin = Vec2 { x: spill * scale, y: spill * scale }
  Course {
    tie,
    pitch,
    scale,
    steps: min(stretches * steps_each, max_steps_per_spacing * max(columns, rows)),
    aside: (start - end).perpendicular().normalize_or_zero() * (side * lane_width * scale),
    bounds: Window { low: start.min(end) - margin, high: start.max(end) + margin },
  }
}

fn Course.place(self, step: Int, lane: Int) -> Vec2<F64> {
  @pitch.written_place(@tie.from).mix(@pitch.written_place(@tie.to), F64(step) / F64(@steps))
    + @aside * F64(lane)
}

// The lanes that a step may go to, best first. A tie keeps near its straight line, which leaves its
// neighbors the most room. But if that runs through dots, it stays in lane and doesn't dip between
// them.
fn Course.lanes_from(self, lane: Int) -> List<Int> {
  is_through_dots = (@tie.to.column - @tie.from.column).gcd(@tie.to.row - @tie.from.row) > 1
  aim = if is_through_dots { lane } else { 0 }
  List
    .filled_by(2 * max_change + 1, at => lane + max_change - at)
    .sorted_by(next => ((next - aim).abs(), next.abs()))
}

// Whether a step may end in this lane, going by the dots and the chart's edge.
fn Course.allows(self, from: Vec2<F64>, step: Int, lane: Int) -> Bool {
  to = @place(step, lane)
  if lane.abs() > (if step == @steps { 0 } else { last_lane }) or not @bounds.holds(to) {
    return false
  }

  (first, last) = (@pitch.cell_at(from.min(to)), @pitch.cell_at(from.max(to)).step(1, 1))
  for row in first.row..=last.row {
    for column in first.column..=last.column {
      dot = Dot { column, row }
      is_own = (step == 1 and dot == @tie.from) or (step == @steps and dot == @tie.to)
      if not is_own and route.distance(@pitch.written_place(dot), from, to) < dot_room * @scale {
        return false
      }
    }
  }

  true
}

// The places where the route turns, from its start.
fn Course.turns(self, lanes: [Int]) -> List<Vec2<F64>> {
  var places = List<Vec2<F64>>()
  for step in 1..@steps {
    if lanes[step + 1] - lanes[step] != lanes[step] - lanes[step - 1] {
      places.push(@place(step, lanes[step]) - @place(0, 0))
    }
  }

  places
}
