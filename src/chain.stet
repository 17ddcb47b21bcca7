// What it means for dots to be linked. This is only for claims, and knows nothing of how `gather`
// merges dots.
import ./pattern { Dot, Pattern, Repeat, Tie }

// A dot whose column and row have no limit, so that a chain may wander any distance.
pub spec data Site { column: Int, row: Int }

pub spec data Chain { sites: List<Site> }

pub spec fn site_of(dot: Dot) -> Site { Site { column: dot.column, row: dot.row } }

// The same dot of the repeat that's this many to the right and down.
pub spec fn Site.moved(self, repeat: Repeat, across: Int, down: Int) -> Site {
  Site { column: @column + across * repeat.columns, row: @row + down * repeat.rows }
}

pub spec fn is_among(dots: [Dot], site: Site) -> Bool {
  any dot in dots { site_of(dot) == site }
}

// Whether these are the same dot of two repeats, or of one.
pub spec fn are_counterparts(repeat: Repeat, a: Site, b: Site) -> Bool {
  a.column.floor_mod(repeat.columns) == b.column.floor_mod(repeat.columns)
    and a.row.floor_mod(repeat.rows) == b.row.floor_mod(repeat.rows)
}

// Whether some repeat's copy of the tie runs from `a` to `b`.
pub spec fn is_copy(repeat: Repeat, tie: Tie, a: Site, b: Site) -> Bool {
  are_counterparts(repeat, site_of(tie.from), a)
    and b.column - a.column == tie.to.column - tie.from.column
    and b.row - a.row == tie.to.row - tie.from.row
}

// Whether some repeat has a tie between these two dots, in either direction.
pub spec fn is_tied(given: Pattern, a: Site, b: Site) -> Bool {
  any tie in given.ties {
    is_copy(given.repeat, tie, a, b) or is_copy(given.repeat, tie, b, a)
  }
}

// Whether these dots lead from `a` to `b`, with each one tied to the next.
pub spec fn leads(given: Pattern, sites: [Site], a: Site, b: Site) -> Bool {
  sites.size > 0
    and sites[0] == a
    and sites[sites.size - 1] == b
    and every at in 1..sites.size { is_tied(given, sites[at - 1], sites[at]) }
}

// Whether any chain of ties leads from `a` to `b`. A dot is linked to itself.
pub spec fn is_linked(given: Pattern, a: Site, b: Site) -> Bool {
  any chain: Chain { leads(given, chain.sites, a, b) }
}

// Whether a chain leads from a dot to the same dot of another repeat, from where it goes on again.
pub spec fn has_endless_chain(given: Pattern) -> Bool {
  any a: Site {
    any b: Site {
      a != b and are_counterparts(given.repeat, a, b) and is_linked(given, a, b)
    }
  }
}

proof fn a_chain_links(given: Pattern, chain: Chain, a: Site, b: Site) {
  require leads(given, chain.sites, a, b)
  claim is_linked(given, a, b)
}

pub proof fn linked_to_itself(given: Pattern, a: Site) {
  claim is_linked(given, a, a)

  a_chain_links(given, Chain { sites: [a] }, a, a)
}

// A chain to one end of a tie, and one from its other end, make a single chain.
pub proof fn linked_through(given: Pattern, a: Site, near: Site, far: Site, b: Site) {
  require is_linked(given, a, near), is_tied(given, near, far), is_linked(given, far, b)
  claim is_linked(given, a, b)

  prove every first: Chain {
    every second: Chain {
      if leads(given, first.sites, a, near) and leads(given, second.sites, far, b) {
        is_linked(given, a, b)
      }
    }
  } by {
    if leads(given, first.sites, a, near) and leads(given, second.sites, far, b) {
      a_chain_links(given, Chain { sites: first.sites + second.sites }, a, b)
    }
  }
}
