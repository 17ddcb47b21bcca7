// Merges tied dots into points. The pattern is taken to go on forever in every direction, so a
// chain of ties is followed through as many repeats as it enters.
import ./pattern { Dot, Pattern, Repeat, Tie }

// A point of the gathered cloth. Every repeat has one point of each family, and this is the one in
// the repeat that's `across` to the right and `down` below the first.
pub data Point { family: Size, across: Int, down: Int }

pub type Gathering {
  pub readonly repeat: Repeat,
  // The point of each dot in the first repeat. A family is named by the index of its first dot.
  points: List<Point>,
}
  claim @points.size == @repeat.dot_count()

// With this tie, a chain leads from a dot to the same dot of another repeat, and so on without end.
pub data EndlessChain { tie: Tie }

pub fn gather(pattern: Pattern) -> Gathering {
  claim if succeeds {
    result.repeat == pattern.repeat and every tie in pattern.ties { result.joins(tie) }
  }

  repeat = pattern.repeat
  var gathering = Gathering {
    repeat,
    points: List.filled_by(repeat.dot_count(), family => Point { family, across: 0, down: 0 }),
  }

  for tie in pattern.ties { gathering.sew(tie) }

  gathering
}

pub fn Gathering.point_of(self, dot: Dot) -> Point {
  claim result.family == @family_of(dot)
  claim result.across == @across_of(dot) and result.down == @down_of(dot)

  first = @points[@repeat.index_of(dot)]
  Point {
    family: first.family,
    across: first.across + dot.column.floor_div(@repeat.columns),
    down: first.down + dot.row.floor_div(@repeat.rows),
  }
}

// Sews this tie in every repeat.
fn Gathering.sew(edit self, tie: Tie) {
  claim @repeat == old @repeat
  claim if succeeds { @joins(tie) }
  claim every other: Tie {
    if (old self).joins(other) { @joins(other) }
  }

  from = @point_of(tie.from)
  to = @point_of(tie.to)
  if from == to { return }
  if from.family == to.family { fail EndlessChain { tie } }

  (kept, merged) = if from.family < to.family { (from, to) } else { (to, from) }
  for edit point in @points {
    if point.family == merged.family {
      point = Point {
        family: kept.family,
        across: point.across + kept.across - merged.across,
        down: point.down + kept.down - merged.down,
      }
    }
  }
}

// Returns one point of each family, as the dots that it's made of. Each is the one whose leftmost
// and topmost dots are in the first repeat's columns and rows.
pub fn Gathering.clusters(self) -> List<List<Dot>> {
  var by_family = Map<Int, List<Dot>>()
  for index, point in @points {
    dot = @repeat.moved(@repeat.dot_at(index), -point.across, -point.down)
    by_family.get_or_insert(point.family, []).push(dot)
  }

  by_family.map((_, dots) => {
    left = dots.map(dot => dot.column).min() else panic("a family has a dot")
    top = dots.map(dot => dot.row).min() else panic("a family has a dot")
    (across, down) = (left.floor_div(@repeat.columns), top.floor_div(@repeat.rows))
    dots.map(dot => @repeat.moved(dot, -across, -down))
  })
}

// The parts of a dot's point, in exact arithmetic.
pub spec fn Gathering.family_of(self, dot: Dot) -> Int { @points[@repeat.index_of(dot)].family }

pub spec fn Gathering.across_of(self, dot: Dot) -> Int {
  @points[@repeat.index_of(dot)].across + dot.column.floor_div(@repeat.columns)
}

pub spec fn Gathering.down_of(self, dot: Dot) -> Int {
  @points[@repeat.index_of(dot)].down + dot.row.floor_div(@repeat.rows)
}

// A dot's point is its counterpart's in the first repeat, moved by as many repeats as the dot is.
pub proof fn point_follows_repeat(gathering: Gathering, first: Dot, dot: Dot) {
  require gathering.repeat.is_first_copy(first, dot)
  claim gathering.family_of(dot) == gathering.family_of(first)
  claim gathering.across_of(dot)
    == gathering.across_of(first) + dot.column.floor_div(gathering.repeat.columns)
  claim gathering.down_of(dot)
    == gathering.down_of(first) + dot.row.floor_div(gathering.repeat.rows)
}

// Whether the tie's two ends are the same point.
pub spec fn Gathering.joins(self, tie: Tie) -> Bool {
  @family_of(tie.from) == @family_of(tie.to)
    and @across_of(tie.from) == @across_of(tie.to)
    and @down_of(tie.from) == @down_of(tie.to)
}

// Whether the second tie is the first, as it's sewn in the repeat that's this far away.
spec fn is_copy(repeat: Repeat, tie: Tie, other: Tie, across: Int, down: Int) -> Bool {
  other.from.column == tie.from.column + across * repeat.columns
    and other.to.column == tie.to.column + across * repeat.columns
    and other.from.row == tie.from.row + down * repeat.rows
    and other.to.row == tie.to.row + down * repeat.rows
}

// Whether some repeat has a tie between these two dots, in either direction.
spec fn is_tied(given: Pattern, a: Dot, b: Dot) -> Bool {
  any tie in given.ties {
    any across: Int {
      any down: Int {
        is_copy(given.repeat, tie, Tie { from: a, to: b }, across, down)
          or is_copy(given.repeat, tie, Tie { from: b, to: a }, across, down)
      }
    }
  }
}

proof fn copies_are_joined(gathering: Gathering, tie: Tie, other: Tie, across: Int, down: Int) {
  require gathering.joins(tie), is_copy(gathering.repeat, tie, other, across, down)
  claim gathering.joins(other)

  pattern.whole_repeats(tie.from.column, across, gathering.repeat.columns)
  pattern.whole_repeats(tie.to.column, across, gathering.repeat.columns)
  pattern.whole_repeats(tie.from.row, down, gathering.repeat.rows)
  pattern.whole_repeats(tie.to.row, down, gathering.repeat.rows)
}

proof fn tied_dots_are_joined(given: Pattern, gathering: Gathering, a: Dot, b: Dot) {
  require gathering.repeat == given.repeat, every tie in given.ties { gathering.joins(tie) }
  require is_tied(given, a, b)
  claim gathering.joins(Tie { from: a, to: b })

  prove every tie in given.ties {
    every across: Int {
      every down: Int {
        every other: Tie {
          if is_copy(given.repeat, tie, other, across, down) { gathering.joins(other) }
        }
      }
    }
  } by {
    if is_copy(given.repeat, tie, other, across, down) {
      copies_are_joined(gathering, tie, other, across, down)
    }
  }
}

// The two ends of any chain of ties are one point, whichever repeats it passes through.
// `gather` claims what this requires of the gathering.
pub proof fn a_chain_is_one_point(given: Pattern, gathering: Gathering, chain: [Dot]) {
  require gathering.repeat == given.repeat, every tie in given.ties { gathering.joins(tie) }
  require chain.size > 0, every at in 1..chain.size { is_tied(given, chain[at - 1], chain[at]) }
  claim gathering.joins(Tie { from: chain[0], to: chain[chain.size - 1] })
  claim gathering.point_of(chain[0]) == gathering.point_of(chain[chain.size - 1])

  if chain.size > 1 {
    a_chain_is_one_point(given, gathering, chain[..chain.size - 1])
    tied_dots_are_joined(given, gathering, chain[chain.size - 2], chain[chain.size - 1])
  }
}
