// Relaxes the gathered points into a flat arrangement, in which no two dots are farther apart than
// they were on the flat cloth.
//
// That's a limit for every pair of dots, but few of them matter. So this begins with each dot's
// neighbors, looks for pairs that the result would stretch, links those too, and goes again.
import vectors { Vec2 }
import ./chain
import ./gather { Gathering }
import ./layout { Extent, Layout, Spot }
import ./length { rounded_up }
import ./pattern { Dot, Pattern }
import ./pins { Pin, Pins }
import ./spread { Link, Spread }

// A pair of dots is linked once it's this many times too far apart. Where width trades evenly for
// height, the size can be off by the square root of the excess, so that has to be tiny.
const give = 1.0 + 1e-7

// Rough layouts are much quicker, and show most of the pairs that need a link.
const rough_accuracy = 0.03

// This limits the area's error. As with `give`, the width's can be near the square root of that,
// and has to stay within `rounding_give`.
const final_accuracy = 1e-8

// The most that rounding may enlarge a layout by. The check for stretching allows twice this.
const rounding_give = 1.0001

// The neighbors that a dot begins linked to. The rest of them link to it.
const neighbors = [(1, 0), (0, 1), (1, 1), (-1, 1), (2, 1), (-2, 1), (1, 2), (-1, 2)]

// To reach a given width, the solver gives up this much height for each part of width.
const width_first = 1000.0

// The flat cloth's width, divided by the width that it's gathered to.
pub type Fullness = F64 where it >= 1.0, "must be at least 1"

// The ties draw a whole repeat into less than a micrometer.
pub data GatheredToNothing {}

type Cloth {
  pattern: Pattern,
  gathering: Gathering,
  // Each family's position in a Spread's places.
  numbers: Map<Int, Size>,
  // The shortest cloth that's known between two points, by a Link's from, to, across and down.
  lengths: Map<(Size, Size, Int, Int), F64> = Map(),
}

// With no fullness, the layout has the most area that the cloth allows. With one, it has that
// width, and the most height. If the cloth can't open that far, the usual layout is pulled out to
// it.
pub fn relax(pattern: Pattern, fullness: Fullness? = none) -> Layout {
  claim if succeeds {
    result.pattern == pattern
      and result.gathering.repeat == pattern.repeat
      and every tie in pattern.ties { result.gathering.joins(tie) }
  }

  claim if succeeds { result.gathering.follows(pattern) }
  claim (fails gather.EndlessChain) == chain.has_endless_chain(pattern)

  var cloth = Cloth(pattern)
  if fullness is some(ratio) {
    // Rounding down could cost a repeat that isn't needed.
    width: Extent = whole(rounded_up(F64(pattern.flat_width()) / ratio))
    held = cloth.settle(width)
    found = if held.width * rounding_give >= F64(width) { held } else { cloth.settle(none) }
    return cloth.rounded(found, width)
  }

  found = cloth.settle(none)
  cloth.rounded(found, estimated_extent(found.width, pattern.column_spacing))
}

// Spreads the points until no pair of dots is strained, and as near to any given width as it can.
fn Cloth.settle(edit self, width: Extent?) -> Spread {
  _ = @settle_to(rough_accuracy, width)
  @settle_to(final_accuracy, width)
}

fn Cloth.settle_to(edit self, accuracy: F64, width: Extent?) -> Spread {
  loop {
    found = if width is some(limit) {
      pins = Link { from: 0, to: 0, across: 1, down: 0, length: F64(limit) }
      spread.spread(@numbers.size, @links() + [pins], accuracy, width_first)
    } else {
      spread.spread(@numbers.size, @links(), accuracy)
    }

    strained = @strained_pairs(found)
    if strained.is_empty() { return found }
    for (a, b) in strained { @link(a, b) }
  }
}

fn Cloth.new(pattern: Pattern) -> Cloth {
  var cloth = Cloth { pattern, gathering: gather.gather(pattern), numbers: Map() }
  for dot in pattern.repeat.dots() {
    next_number = cloth.numbers.size
    _ = cloth.numbers.get_or_insert(cloth.gathering.point_of(dot).family, next_number)
  }

  for dot in pattern.repeat.dots() {
    for (right, down) in neighbors { cloth.link(dot, dot.step(right, down)) }
  }

  cloth
}

fn Cloth.number(self, family: Int) -> Size {
  @numbers.get(family) else panic("every family is numbered")
}

fn Cloth.gathered(self, found: Spread, dot: Dot) -> Vec2<F64> {
  point = @gathering.point_of(dot)
  found.places[@number(point.family)]
    + Vec2 { x: F64(point.across) * found.width, y: F64(point.down) * found.height }
}

fn Cloth.link(edit self, a: Dot, b: Dot) {
  (from, to) = (@gathering.point_of(a), @gathering.point_of(b))
  if from == to { return }

  (first, second) = (@number(from.family), @number(to.family))
  (across, down) = (to.across - from.across, to.down - from.down)
  forward = (first, second, across, down)
  backward = (second, first, -across, -down)
  length = (@pattern.flat(a) - @pattern.flat(b)).length()
  edit shortest =
    @lengths.get_or_insert(if forward < backward { forward } else { backward }, length)
  shortest = min(shortest, length)
}

fn Cloth.links(self) -> List<Link> {
  @lengths.map(((from, to, across, down), length) => Link { from, to, across, down, length })
}

fn Cloth.pins(self, found: Spread) -> Pins {
  Pins {
    flat_size: Vec2 { x: F64(@pattern.flat_width()), y: F64(@pattern.flat_height()) },
    gathered_size: Vec2 { x: found.width, y: found.height },
    pinned: @pattern.repeat.dots()
      .map(dot => Pin { flat: @pattern.flat(dot), gathered: @gathered(found, dot) }),
    give,
  }
}

// Pairs each dot of the repeat with the dot, in any repeat, that strains it most, if one does.
fn Cloth.strained_pairs(self, found: Spread) -> List<(Dot, Dot)> {
  dots = @pattern.repeat.dots()
  placed = @pins(found)
  var pairs = List<(Dot, Dot)>()
  for at, pin in placed.pinned {
    worst = placed.worst_tether(pin) else continue
    other = @pattern.repeat.moved(dots[worst.pin], whole(worst.shift.x), whole(worst.shift.y))
    pairs.push((dots[at], other))
  }

  pairs
}

// Rounds to micrometers, and centers the points on where an even shrinking would have put them.
fn Cloth.rounded(self, found: Spread, width: Extent) -> Layout {
  height = estimated_extent(found.height, @pattern.row_spacing)
  size = Vec2 { x: F64(width), y: F64(height) }
  scale = size / Vec2 { x: found.width, y: found.height }
  shrink = size / Vec2 { x: F64(@pattern.flat_width()), y: F64(@pattern.flat_height()) }

  var drift = Vec2 { x: 0.0, y: 0.0 }
  for dot in @pattern.repeat.dots() {
    drift += @gathered(found, dot) * scale - @pattern.flat(dot) * shrink
  }

  drift /= F64(@pattern.repeat.dot_count())

  var places = Map<Int, Spot>()
  for family, number in @numbers {
    place = found.places[number] * scale - drift
    places[family] = Spot { x: whole(place.x), y: whole(place.y) }
  }

  Layout { pattern: @pattern, gathering: @gathering, width, height, places }
}

// A repeat often opens to a whole number of spacings, and a panel is then often an exact number of
// repeats. The solver's last micrometer mustn't cost another.
fn estimated_extent(micrometers: F64, spacing: Int) -> Extent {
  in_spacings = (micrometers / F64(spacing)).round() * F64(spacing)
  is_whole = in_spacings / rounding_give <= micrometers <= in_spacings * rounding_give
  rounded_extent(if is_whole { in_spacings } else { micrometers })
}

// The solver stops just short of taut, so this rounds up too, where that's a small step.
fn rounded_extent(micrometers: F64) -> Extent {
  nearest = min(micrometers.round(), (micrometers * rounding_give).floor())
  Extent.of(whole(nearest)) else fail GatheredToNothing {}
}

fn whole(number: F64) -> Int {
  number.round().to_int() else panic("the solver's numbers are finite")
}
