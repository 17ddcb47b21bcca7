// Relaxes the gathered points into a flat arrangement, in which no two dots are farther apart than
// they were on the flat cloth.
//
// That's a limit for every pair of dots, but few of them matter. An untied dot can always be fitted
// in (see pins), so the solver needs only the tied ones as its anchors, and the rest are draped
// between them. It begins with each anchor's neighbors, looks for pairs that the result would
// stretch, links those too, and goes again.
import vectors { Vec2 }
import ./anchors { Anchors }
import ./chain
import ./drape
import ./gather { Gathering }
import ./layout { Extent, Layout, Opening, Spot }
import ./length { rounded_up }
import ./pattern { Dot, Pattern, max_repeat_side }
import ./pins { Pin, Pins }
import ./spread { Link, Spread, Spring }

// A pair of dots is linked once it's this many times too far apart. Where width trades evenly for
// height, the size can be off by the square root of the excess, so that has to be tiny.
const give = 1.0 + 1e-7

// Rough layouts are much quicker, and show most of the pairs that need a link.
const rough_accuracy = 0.03

// This limits the area's error. As with `give`, the width's can be near the square root of that,
// and has to stay within `rounding_give`.
const final_accuracy = 1e-8

// The most that rounding may enlarge a layout by. The check for stretching allows twice this.
const rounding_give = 1.0001

// The neighbors that a dot begins linked to. The rest of them link to it.
const neighbors = [(1, 0), (0, 1), (1, 1), (-1, 1), (2, 1), (-2, 1), (1, 2), (-1, 2)]

// In a repeat of up to this many dots, they're all anchors. That's quick enough, and lets each
// untied dot have its say in where the slack knots beside it lie.
const small_repeat = 64

// How firmly loose cloth holds two anchors evenly apart, in units of the spacing. It's about what
// the links between its dots would add up to.
const loose_stiffness = 4.0

// To reach a given width, the solver gives up this much height for each part of width.
const width_first = 1000.0

// The flat cloth's width, divided by the width that it's gathered to.
pub type Fullness = F64 where it >= 1.0, "must be at least 1"

// The ties draw a whole repeat into less than a micrometer.
pub data GatheredToNothing {}

type Cloth {
  pattern: Pattern,
  gathering: Gathering,
  anchors: Anchors,
  // Each anchored family's position in a Spread's places.
  numbers: Map<Int, Size>,
  // The shortest cloth that's known between two points, by a Link's from, to, across and down.
  shortest: Map<(Size, Size, Int, Int), Link> = Map(),
}

// With no fullness, the layout has the most area that the cloth allows. With one, it's relaxed to
// that width.
pub fn relax(pattern: Pattern, fullness: Fullness? = none) -> Layout {
  claim if succeeds { result.pattern == pattern }
  claim if succeeds {
    result.gathering.follows(pattern) and result.gathering == gather.gather(pattern)
  }

  claim if succeeds and fullness is some(ratio) { result.width == width_at(pattern, ratio) }
  claim (fails gather.EndlessChain) == chain.has_endless_chain(pattern)

  if fullness is some(ratio) { return relax_to(pattern, width_at(pattern, ratio)) }

  var cloth = Cloth(pattern)
  found = cloth.settle(none)
  cloth.rounded(found, estimated_extent(found.width, pattern.pitch.across.rounded))
}

// A repeat's width at this fullness. Rounding down could cost a repeat that isn't needed.
pub fn width_at(pattern: Pattern, fullness: Fullness) -> Extent {
  whole(rounded_up(F64(pattern.flat_width()) / fullness))
}

// The layout of this width that has the most height. If the cloth can't open that far, the usual
// layout is pulled out to it.
pub fn relax_to(pattern: Pattern, width: Extent) -> Layout {
  claim if succeeds { result.pattern == pattern and result.width == width }
  claim if succeeds {
    result.gathering.follows(pattern) and result.gathering == gather.gather(pattern)
  }

  claim (fails gather.EndlessChain) == chain.has_endless_chain(pattern)

  var cloth = Cloth(pattern)
  held = cloth.settle(width)
  if held.width * rounding_give >= F64(width) { return cloth.rounded(held, width) }

  // This starts afresh, so that it finds exactly what a run with no fullness would.
  cloth = Cloth(pattern)
  usual = cloth.settle(none)
  opening = Opening.pulled_from(
    estimated_extent(usual.width, pattern.pitch.across.rounded)
  ) catch GatheredToNothing(_) {
    Opening.pulled_from_nothing
  }

  Layout { ..cloth.rounded(usual, width), opening }
}

// Spreads the points until no pair of dots is strained, and as near to any given width as it can.
fn Cloth.settle(edit self, width: Extent?) -> Spread {
  _ = @settle_to(rough_accuracy, width)

  // The solver pulls less hard where it has fewer links, so this makes up for the loose dots'
  // links.
  links = @shortest.size
  share = F64(links) / F64(links + neighbors.size * @anchors.loose.size)
  @settle_to(final_accuracy * share, width)
}

fn Cloth.settle_to(edit self, accuracy: F64, width: Extent?) -> Spread {
  loop {
    found = if width is some(limit) {
      held = Link { from: 0, to: 0, across: 1, down: 0, length: F64(limit) }
      spread.spread(@numbers.size, @links() + [held], accuracy, width_first)
    } else {
      spread.spread(@numbers.size, @links(), accuracy)
    }

    strained = @strained_pairs(found)
    if strained.is_empty() { return found }
    for (a, b) in strained { @link(a, b) }
  }
}

fn Cloth.new(pattern: Pattern) -> Cloth {
  repeat = pattern.repeat
  gathering = gather.gather(pattern)
  anchors = Anchors(repeat, dots_to_anchor(pattern, gathering))
  var cloth = Cloth { pattern, gathering, anchors, numbers: Map() }
  for dot in anchors.dots {
    next_number = cloth.numbers.size
    _ = cloth.numbers.get_or_insert(cloth.gathering.point_of(dot).family, next_number)
  }

  // Each loose dot's nearest anchor stands in for it, but only toward the four dots beside it.
  // Longer links would slow the solver.
  for dot in repeat.dots() {
    for (right, down) in neighbors {
      next = dot.step(right, down)
      (a, b) = (anchors.nearest(dot), anchors.nearest(next))
      if (a, b) == (dot, next) {
        cloth.link(a, b)
      } else if right.abs() + down == 1 {
        cloth.link(a, b, is_over_loose_cloth: true)
      }
    }
  }

  // Those links may zigzag, which would let a repeat open wider or taller than it is when flat.
  if not anchors.loose.is_empty() {
    first = anchors.dots[0]
    cloth.link(first, repeat.moved(first, 1, 0))
    cloth.link(first, repeat.moved(first, 0, 1))
  }

  cloth
}

fn dots_to_anchor(pattern: Pattern, gathering: Gathering) -> List<Dot> {
  repeat = pattern.repeat
  if repeat.dot_count() <= small_repeat { return repeat.dots() }
  if pattern.ties.is_empty() { return [repeat.dot_at(0)] }

  tied = Set.of(pattern.ties.flat_map(tie => [repeat.index_of(tie.from), repeat.index_of(tie.to)]))
  knotted = repeat.dots().filter(dot => tied.has(repeat.index_of(dot)))
  if 2 * knotted.size <= repeat.dot_count() { return knotted }

  // Among many knots, it's quicker to solve for a few hemmed-in dots than to link across them.
  knot_count = Set.of(knotted.map(dot => gathering.point_of(dot).family)).size
  with_hemmed = repeat.dots().filter(dot => {
    tied.has(repeat.index_of(dot))
      or dot.beside().count(next => tied.has(repeat.index_of(next))) >= 3
  })

  if with_hemmed.size - knotted.size <= knot_count { with_hemmed } else { knotted }
}

fn Cloth.number(self, family: Int) -> Size {
  @numbers.get(family) else panic("every anchor's family is numbered")
}

fn Cloth.gathered(self, found: Spread, dot: Dot) -> Vec2<F64> {
  point = @gathering.point_of(dot)
  found.places[@number(point.family)]
    + Vec2 { x: F64(point.across) * found.width, y: F64(point.down) * found.height }
}

fn Cloth.link(edit self, a: Dot, b: Dot, is_over_loose_cloth: Bool = false) {
  (from, to) = (@gathering.point_of(a), @gathering.point_of(b))
  if from == to { return }

  (first, second) = (@number(from.family), @number(to.family))
  (across, down) = (to.across - from.across, to.down - from.down)
  key = (first, second, across, down)
  if (second, first, -across, -down) < key { return @link(b, a, is_over_loose_cloth) }

  length = @pattern.pitch.rounded_gap(a, b).length()
  edit known = @shortest.get_or_insert(key, Link { from: first, to: second, across, down, length })
  if length > known.length { return }
  known.length = length
  if is_over_loose_cloth { known.spring = even_spring(@pattern, a, b) }
}

// Draws two dots toward where an even shrinking would put them, so that neither folds the cloth
// between them for no reason.
fn even_spring(pattern: Pattern, a: Dot, b: Dot) -> Spring {
  gap = pattern.pitch.rounded_gap(a, b)

  // Where one spacing is tiny beside the other, a spring in that unit would be stiff enough to
  // change the size.
  units = pattern.pitch.rounded_place(Dot { column: 1, row: 1 })
    .map(spacing => max(spacing, gap.length() / F64(max_repeat_side)))
  Spring {
    rest: gap / pattern.flat_size(),
    stiffness: units.map(unit => loose_stiffness / (unit * unit)),
  }
}

fn Cloth.links(self) -> List<Link> { @shortest.values() }

fn Cloth.pins(self, found: Spread) -> Pins {
  Pins {
    flat_size: @pattern.flat_size(),
    gathered_size: Vec2 { x: found.width, y: found.height },
    pinned: @anchors.dots.map(dot => Pin {
      flat: @pattern.pitch.rounded_place(dot),
      gathered: @gathered(found, dot),
    }),
    give,
  }
}

// Pairs each anchor with the one, in any repeat, that strains it most, if one does.
fn Cloth.strained_pairs(self, found: Spread) -> List<(Dot, Dot)> {
  dots = @anchors.dots
  placed = @pins(found)
  var pairs = List<(Dot, Dot)>()
  for at, pin in placed.pinned {
    worst = placed.worst_tether(pin) else continue
    other = @pattern.repeat.moved(dots[worst.pin], whole(worst.shift.x), whole(worst.shift.y))
    pairs.push((dots[at], other))
  }

  pairs
}

// Rounds to micrometers, and centers the points on where an even shrinking would have put them.
fn Cloth.rounded(self, found: Spread, width: Extent) -> Layout {
  height = estimated_extent(found.height, @pattern.pitch.down.rounded)
  size = Vec2 { x: F64(width), y: F64(height) }
  scale = size / Vec2 { x: found.width, y: found.height }
  shrink = size / @pattern.flat_size()

  dots = @pattern.repeat.dots()
  draped = drape.drape(@pattern, @anchors, @pins(found))
  var drift = Vec2 { x: 0.0, y: 0.0 }
  for at, dot in dots {
    drift += draped[at] * scale - @pattern.pitch.rounded_place(dot) * shrink
  }

  drift /= F64(dots.size)

  var places = Map<Int, Spot>()
  for at, dot in dots {
    // A family's point of the first repeat is where its first dot is.
    if @gathering.point_of(dot) != gather.Point { family: at, across: 0, down: 0 } { continue }
    place = draped[at] * scale - drift
    places[at] = Spot { x: whole(place.x), y: whole(place.y) }
  }

  Layout { pattern: @pattern, gathering: @gathering, width, height, places }
}

// A repeat often opens to a whole number of spacings, and a panel is then often an exact number of
// repeats. The solver's last micrometer mustn't cost another.
fn estimated_extent(micrometers: F64, spacing: Int) -> Extent {
  in_spacings = (micrometers / F64(spacing)).round() * F64(spacing)
  is_whole = in_spacings / rounding_give <= micrometers <= in_spacings * rounding_give
  rounded_extent(if is_whole { in_spacings } else { micrometers })
}

// The solver stops just short of taut, so this rounds up too, where that's a small step.
fn rounded_extent(micrometers: F64) -> Extent {
  nearest = min(micrometers.round(), (micrometers * rounding_give).floor())
  Extent.of(whole(nearest)) else fail GatheredToNothing {}
}

fn whole(number: F64) -> Int {
  number.round().to_int() else panic("the solver's numbers are finite")
}
