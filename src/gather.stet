// Merges tied dots into points. The pattern is taken to go on forever in every direction, so a
// chain of ties is followed through as many repeats as it enters.
part proofs/gather

import ./chain {
  Chain, Site, are_counterparts, has_endless_chain, is_among, is_copy, is_linked, is_tied, site_of,
}
import ./pattern { Dot, Pattern, Repeat, Tie }

// A point of the gathered cloth. Every repeat has one point of each family, and this is the one in
// the repeat that's `across` to the right and `down` below the first.
pub data Point { family: Size, across: Int, down: Int }

pub type Gathering {
  pub readonly repeat: Repeat,
  // The point of each dot in the first repeat. A family is named by the index of its first dot.
  points: List<Point>,
}
  claim @points.size == @repeat.dot_count()

// With this tie, a chain leads from a dot to the same dot of another repeat, and so on without end.
pub data EndlessChain { tie: Tie }

pub fn gather(pattern: Pattern) -> Gathering {
  claim if succeeds { result.follows(pattern) }
  claim fails == has_endless_chain(pattern)

  repeat = pattern.repeat
  var gathering = Gathering {
    repeat,
    points: List.filled_by(repeat.dot_count(), family => Point { family, across: 0, down: 0 }),
  }

  proof separate_at_first(pattern, gathering)
  for at, tie in pattern.ties {
    // These are the rule's two halves: nothing is merged wrongly, and no tie so far is left open.
    invariant gathering.repeat == repeat and gathering.merges_only_linked(pattern)
    invariant every done in pattern.ties[..at] { gathering.joins(done) }

    spec before = gathering
    proof if before.loops(tie) { a_loop_is_endless(pattern, before, tie) }
    gathering.sew(tie)
    proof sewing_merges_only_linked(pattern, before, gathering, tie)
  }

  proof all_ties_are_followed(pattern, gathering)

  gathering
}

pub fn Gathering.point_of(self, dot: Dot) -> Point {
  claim result.family == @family_of(dot)
  claim result.across == @across_of(dot) and result.down == @down_of(dot)

  first = @points[@repeat.index_of(dot)]
  Point {
    family: first.family,
    across: first.across + dot.column.floor_div(@repeat.columns),
    down: first.down + dot.row.floor_div(@repeat.rows),
  }
}

// Sews this tie in every repeat.
fn Gathering.sew(edit self, tie: Tie) {
  claim @repeat == old @repeat
  claim if succeeds { @joins(tie) }
  claim every other: Tie {
    if (old self).joins(other) { @joins(other) }
  }

  claim fails == (old self).loops(tie)
  claim if succeeds { @adds_only(old self, tie) }

  from = @point_of(tie.from)
  to = @point_of(tie.to)
  if from == to { return }
  if from.family == to.family { fail EndlessChain { tie } }

  (kept, merged) = if from.family < to.family { (from, to) } else { (to, from) }
  for edit point in @points {
    if point.family == merged.family {
      point = Point {
        family: kept.family,
        across: point.across + kept.across - merged.across,
        down: point.down + kept.down - merged.down,
      }
    }
  }
}

// Returns one point of each family, as the dots that it's made of. Each is the one whose leftmost
// and topmost dots are in the first repeat's columns and rows.
pub fn Gathering.clusters(self) -> List<List<Dot>> {
  claim every dots in result {
    @is_whole_point(dots) and starts_in_first_repeat(@repeat, dots)
  }

  claim every dot: Dot {
    any dots in result { @family_of(dots[0]) == @family_of(dot) }
  }

  var by_family = Map<Int, List<Dot>>()
  for index, point in @points {
    invariant every family, dots in by_family {
      dots.size > 0 and every dot in dots { @point_at(site_of(dot)) == first_point(family) }
    }

    invariant every done in @points[..index] { by_family.has(done.family) }
    invariant every site: Site {
      if @index_at(site) < index and @point_at(site) == first_point(@point_at(site).family) {
        by_family.get(@point_at(site).family) is some(dots) and is_among(dots, site)
      }
    }

    dot = @repeat.moved(@repeat.dot_at(index), -point.across, -point.down)
    proof one_copy_is_first(self, index, dot)
    by_family.get_or_insert(point.family, []).push(dot)
  }

  prove every _, dots in by_family { @is_whole_point(dots) }
  prove every family, dots in by_family { @family_of(dots[0]) == family }
  prove every dot: Dot { by_family.has(@family_of(dot)) }
  by_family.map((_, dots) => @moved_to_first_repeat(dots))
}

fn Gathering.moved_to_first_repeat(self, dots: [Dot]) -> List<Dot> {
  proved require @is_whole_point(dots)
  claim @is_whole_point(result) and starts_in_first_repeat(@repeat, result)
  claim @family_of(result[0]) == @family_of(dots[0])

  left = dots.map(dot => dot.column).min() else panic("a family has a dot")
  top = dots.map(dot => dot.row).min() else panic("a family has a dot")
  (across, down) = (left.floor_div(@repeat.columns), top.floor_div(@repeat.rows))
  moved = dots.map(dot => @repeat.moved(dot, -across, -down))
  proof moved_dots_are_a_point(self, dots, moved, -across, -down)
  moved
}

// Whether these are all the dots of one point, and no others.
pub spec fn Gathering.is_whole_point(self, dots: [Dot]) -> Bool {
  dots.size > 0 and every site: Site { @merges(site_of(dots[0]), site) == is_among(dots, site) }
}

// Whether the leftmost and topmost of these dots are in the first repeat's columns and rows.
pub spec fn starts_in_first_repeat(repeat: Repeat, dots: [Dot]) -> Bool {
  (every dot in dots { dot.column >= 0 and dot.row >= 0 })
    and (any dot in dots { dot.column < repeat.columns })
    and (any dot in dots { dot.row < repeat.rows })
}

// The parts of a dot's point, in exact arithmetic.
pub spec fn Gathering.family_of(self, dot: Dot) -> Int { @points[@repeat.index_of(dot)].family }

pub spec fn Gathering.across_of(self, dot: Dot) -> Int {
  @points[@repeat.index_of(dot)].across + dot.column.floor_div(@repeat.columns)
}

pub spec fn Gathering.down_of(self, dot: Dot) -> Int {
  @points[@repeat.index_of(dot)].down + dot.row.floor_div(@repeat.rows)
}

// A dot's point is its counterpart's in the first repeat, moved by as many repeats as the dot is.
pub proof fn point_follows_repeat(gathering: Gathering, first: Dot, dot: Dot) {
  require gathering.repeat.is_first_copy(first, dot)
  claim gathering.family_of(dot) == gathering.family_of(first)
  claim gathering.across_of(dot)
    == gathering.across_of(first) + dot.column.floor_div(gathering.repeat.columns)
  claim gathering.down_of(dot)
    == gathering.down_of(first) + dot.row.floor_div(gathering.repeat.rows)
}

// Whether the tie's two ends are the same point.
pub spec fn Gathering.joins(self, tie: Tie) -> Bool {
  @family_of(tie.from) == @family_of(tie.to)
    and @across_of(tie.from) == @across_of(tie.to)
    and @down_of(tie.from) == @down_of(tie.to)
}

pub spec data ExactPoint { family: Int, across: Int, down: Int }

spec fn Gathering.index_at(self, site: Site) -> Int {
  claim 0 <= result < @points.size

  site.row.floor_mod(@repeat.rows) * @repeat.columns + site.column.floor_mod(@repeat.columns)
}

pub spec fn Gathering.point_at(self, site: Site) -> ExactPoint {
  first = @points[@index_at(site)]
  ExactPoint {
    family: first.family,
    across: first.across + site.column.floor_div(@repeat.columns),
    down: first.down + site.row.floor_div(@repeat.rows),
  }
}

pub spec fn Gathering.merges(self, a: Site, b: Site) -> Bool { @point_at(a) == @point_at(b) }

// Whether two dots are one point exactly when a chain of the pattern's ties links them.
pub spec fn Gathering.follows(self, given: Pattern) -> Bool {
  @repeat == given.repeat and every a: Site {
    every b: Site { @merges(a, b) == is_linked(given, a, b) }
  }
}

// The same, of what `point_of` returns. `gather` claims what this requires of the gathering.
pub proof fn one_point_exactly_if_linked(given: Pattern, gathering: Gathering, a: Dot, b: Dot) {
  require gathering.follows(given)
  claim gathering.joins(Tie { from: a, to: b }) == is_linked(given, site_of(a), site_of(b))
  claim (gathering.point_of(a) == gathering.point_of(b)) == is_linked(given, site_of(a), site_of(b))
}
