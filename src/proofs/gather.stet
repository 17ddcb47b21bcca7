// Why dots are merged exactly when they're linked. A gathering begins with every dot separate, and
// sewing a tie only merges dots that some copy of that tie links. Once every tie is sewn, each step
// of any chain stays at one point.
part of gather

spec fn Gathering.merges_only_linked(self, given: Pattern) -> Bool {
  every a: Site {
    every b: Site {
      if @merges(a, b) { is_linked(given, a, b) }
    }
  }
}

// Whether the tie's ends are already the same point of two different repeats.
spec fn Gathering.loops(self, tie: Tie) -> Bool {
  @family_of(tie.from) == @family_of(tie.to) and not @joins(tie)
}

// Whether `a` and `b` are at the points that some copy of the tie runs from and to.
spec fn Gathering.bridges(self, tie: Tie, a: Site, b: Site) -> Bool {
  (from, to) = (@point_at(site_of(tie.from)), @point_at(site_of(tie.to)))
  (first, second) = (@point_at(a), @point_at(b))
  first.family == from.family
    and second.family == to.family
    and first.across - from.across == second.across - to.across
    and first.down - from.down == second.down - to.down
}

// Whether the only dots that are newly merged are those that the tie's copies bring together.
spec fn Gathering.adds_only(self, before: Gathering, tie: Tie) -> Bool {
  every a: Site {
    every b: Site {
      if @merges(a, b) {
        before.merges(a, b) or before.bridges(tie, a, b) or before.bridges(tie, b, a)
      }
    }
  }
}

pub proof fn point_moves(gathering: Gathering, site: Site, across: Int, down: Int) {
  spec first = gathering.point_at(site)
  claim gathering.point_at(site.moved(gathering.repeat, across, down))
    == ExactPoint { family: first.family, across: first.across + across, down: first.down + down }
  claim are_counterparts(gathering.repeat, site, site.moved(gathering.repeat, across, down))

  pattern.whole_repeats(site.column, across, gathering.repeat.columns)
  pattern.whole_repeats(site.row, down, gathering.repeat.rows)
}

proof fn separate_at_first(given: Pattern, gathering: Gathering) {
  require every at, point in gathering.points {
    point.family == at and point.across == 0 and point.down == 0
  }

  claim gathering.merges_only_linked(given)

  prove every a: Site {
    every b: Site {
      if gathering.merges(a, b) { is_linked(given, a, b) }
    }
  } by {
    if gathering.merges(a, b) { chain.linked_to_itself(given, a) }
  }
}

proof fn bridged_dots_are_linked(given: Pattern, gathering: Gathering, tie: Tie, a: Site, b: Site) {
  require gathering.repeat == given.repeat, gathering.merges_only_linked(given)
  require given.ties.has(tie), gathering.bridges(tie, a, b)
  claim is_linked(given, a, b) and is_linked(given, b, a)

  across = gathering.point_at(a).across - gathering.point_at(site_of(tie.from)).across
  down = gathering.point_at(a).down - gathering.point_at(site_of(tie.from)).down
  (near, far) = (
    site_of(tie.from).moved(given.repeat, across, down),
    site_of(tie.to).moved(given.repeat, across, down),
  )
  point_moves(gathering, site_of(tie.from), across, down)
  point_moves(gathering, site_of(tie.to), across, down)
  prove gathering.merges(a, near) and gathering.merges(near, a)
  prove gathering.merges(b, far) and gathering.merges(far, b)  // As at the near end.
  chain.linked_through(given, a, near, far, b)
  chain.linked_through(given, b, far, near, a)
}

proof fn sewing_merges_only_linked(given: Pattern, before: Gathering, after: Gathering, tie: Tie) {
  require before.repeat == given.repeat, before.merges_only_linked(given)
  require given.ties.has(tie), after.adds_only(before, tie)
  claim after.merges_only_linked(given)

  prove every a: Site {
    every b: Site {
      if before.bridges(tie, a, b) { is_linked(given, a, b) and is_linked(given, b, a) }
    }
  } by {
    if before.bridges(tie, a, b) { bridged_dots_are_linked(given, before, tie, a, b) }
  }
}

proof fn a_loop_is_endless(given: Pattern, gathering: Gathering, tie: Tie) {
  require gathering.repeat == given.repeat, gathering.merges_only_linked(given)
  require given.ties.has(tie), gathering.loops(tie)
  claim has_endless_chain(given)

  // The tie's second end is merged with the first end of another repeat's copy.
  (from, to) = (gathering.point_at(site_of(tie.from)), gathering.point_at(site_of(tie.to)))
  next = site_of(tie.from).moved(given.repeat, to.across - from.across, to.down - from.down)
  point_moves(gathering, site_of(tie.from), to.across - from.across, to.down - from.down)
  bridged_dots_are_linked(given, gathering, tie, site_of(tie.from), next)
}

proof fn copies_are_merged(gathering: Gathering, tie: Tie, a: Site, b: Site) {
  require gathering.joins(tie), is_copy(gathering.repeat, tie, a, b)
  claim gathering.merges(a, b)

  repeat = gathering.repeat
  across = a.column.floor_div(repeat.columns) - tie.from.column.floor_div(repeat.columns)
  down = a.row.floor_div(repeat.rows) - tie.from.row.floor_div(repeat.rows)
  point_moves(gathering, site_of(tie.to), across, down)
}

// The two ends of any chain of ties are one point, whichever repeats it passes through.
proof fn a_chain_is_one_point(
  given: Pattern,
  gathering: Gathering,
  sites: [Site],
  a: Site,
  b: Site,
) {
  require gathering.repeat == given.repeat, every tie in given.ties { gathering.joins(tie) }
  require chain.leads(given, sites, a, b)
  claim gathering.merges(a, b)

  if sites.size > 1 {
    previous = sites[sites.size - 2]
    a_chain_is_one_point(given, gathering, sites[..sites.size - 1], a, previous)
    prove every tie in given.ties {
      if is_copy(given.repeat, tie, previous, b) or is_copy(given.repeat, tie, b, previous) {
        gathering.merges(previous, b)
      }
    } by {
      // The chain may take a tie in either direction.
      if is_copy(given.repeat, tie, previous, b) { copies_are_merged(gathering, tie, previous, b) }
      if is_copy(given.repeat, tie, b, previous) { copies_are_merged(gathering, tie, b, previous) }
    }
  }
}

proof fn all_ties_are_followed(given: Pattern, gathering: Gathering) {
  require gathering.repeat == given.repeat, every tie in given.ties { gathering.joins(tie) }
  require gathering.merges_only_linked(given)
  claim gathering.follows(given)
  claim not has_endless_chain(given)

  prove every a: Site {
    every b: Site {
      every path: Chain {
        if chain.leads(given, path.sites, a, b) { gathering.merges(a, b) }
      }
    }
  } by {
    if chain.leads(given, path.sites, a, b) {
      a_chain_is_one_point(given, gathering, path.sites, a, b)
    }
  }

  prove every a: Site {
    every b: Site {
      if are_counterparts(given.repeat, a, b) and gathering.merges(a, b) { a == b }
    }
  }
}

// Moving all of a point's dots by whole repeats gives all the dots of another point.
proof fn moved_dots_are_a_point(
  gathering: Gathering,
  dots: [Dot],
  moved: [Dot],
  across: Int,
  down: Int,
) {
  require gathering.is_whole_point(dots), moved.size == dots.size
  require every at, dot in dots {
    site_of(moved[at]) == site_of(dot).moved(gathering.repeat, across, down)
  }

  claim gathering.is_whole_point(moved)
  claim gathering.family_of(moved[0]) == gathering.family_of(dots[0])

  point_moves(gathering, site_of(dots[0]), across, down)
  prove every site: Site {
    gathering.merges(site_of(moved[0]), site) == is_among(moved, site)
  } by {
    back = site.moved(gathering.repeat, -across, -down)
    point_moves(gathering, site, -across, -down)
    prove is_among(moved, site) == is_among(dots, back)
  }
}

// Of all the repeats' copies of a dot, just one is at its family's point of the first repeat.
proof fn one_copy_is_first(gathering: Gathering, index: Size, dot: Dot) {
  require index < gathering.points.size
  require dot.column
    == index % gathering.repeat.columns - gathering.points[index].across * gathering.repeat.columns
  require dot.row
    == index / gathering.repeat.columns - gathering.points[index].down * gathering.repeat.rows
  claim gathering.point_at(site_of(dot)) == first_point(gathering.points[index].family)
  claim every site: Site {
    if gathering.index_at(site) == index
        and gathering.point_at(site) == first_point(gathering.points[index].family) {
      site == site_of(dot)
    }
  }

  first = Site { column: index % gathering.repeat.columns, row: index / gathering.repeat.columns }
  prove gathering.index_at(first) == index
  point_moves(gathering, first, -gathering.points[index].across, -gathering.points[index].down)
  prove every site: Site {
    if gathering.index_at(site) == index { are_counterparts(gathering.repeat, first, site) }
  }
}

spec fn first_point(family: Int) -> ExactPoint { ExactPoint { family, across: 0, down: 0 } }
