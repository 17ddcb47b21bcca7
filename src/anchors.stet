// Divides a repeat's dots into anchors, which the solver places, and loose dots, which are draped
// between them afterward.
import ./pattern { Dot, Repeat }

pub type Anchors {
  repeat: Repeat,
  pub readonly dots: List<Dot>,
  // The other dots of the first repeat, beginning with those that are nearest to an anchor.
  pub readonly loose: List<Dot>,
  // The columns and rows from each dot to its nearest anchor, by the dot's index.
  steps: Map<Size, (Int, Int)>,
}

// The dots have to be different ones, of the first repeat.
pub fn Anchors.new(repeat: Repeat, dots: [Dot]) -> Anchors {
  require not dots.is_empty()

  var steps = Map<Size, (Int, Int)>(), loose = List<Dot>(), queue = Deque<(Dot, Dot)>()
  for anchor in dots { queue.push_back((anchor, anchor)) }
  while queue.pop_front() is some((dot, anchor)) {
    index = repeat.index_of(dot)
    if steps.has(index) { continue }
    steps[index] = (anchor.column - dot.column, anchor.row - dot.row)
    if dot != anchor { loose.push(repeat.dot_at(index)) }
    for next in dot.beside() { queue.push_back((next, anchor)) }
  }

  Anchors { repeat, dots, loose, steps }
}

// The anchor, in any repeat, that's the fewest columns plus rows from a dot.
pub fn Anchors.nearest(self, dot: Dot) -> Dot {
  (right, down) = @steps.get(@repeat.index_of(dot)) else panic("the search reaches every dot")
  dot.step(right, down)
}
