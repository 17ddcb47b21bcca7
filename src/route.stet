// The line that a tie is drawn along on the flat cloth, in micrometers.
import vectors { Vec2 }
import ./pattern { Pitch, Tie }
import ./sheet { pair }

// Up to this many columns and rows, a straight line or a plain bow clears the dots that it passes.
const max_short_tie = 4

// A bow that's cut is drawn as straight pieces, which stray from it by about a 1,000th of the
// scale.
const bow_pieces = 16

// A bow is a quadratic curve, from its start, by a control point, to its end.
pub type Route = line(List<Vec2<F64>>) | bow(Vec2<F64>, Vec2<F64>, Vec2<F64>)

// A tie keeps clear of the dots that it passes, so that they don't look tied. `scale` is the
// spacing that the dots and lines are sized for, and a tie bends aside by less than half of it.
pub fn route_of(pitch: Pitch, tie: Tie, scale: F64) -> Route {
  (start, end) = (pitch.written_place(tie.from), pitch.written_place(tie.to))
  (columns, rows) = ((tie.to.column - tie.from.column).abs(), (tie.to.row - tie.from.row).abs())
  (span, steps) = (max(columns, rows), columns.gcd(rows))
  aside = (start - end).perpendicular().normalize_or_zero() * scale
  middle = (start + end) / 2.0
  if span <= max_short_tie {
    if steps == 1 { return :line([start, end]) }
    return :bow(start, middle + aside * 0.6, end)
  }

  if steps < span {
    return :line([start] + weave(end - start, columns, rows).map(turn => start + turn) + [end])
  }

  // It runs along a row, a column or a diagonal, and has to be clear by the first dot that it
  // skips.
  step = (end - start) / F64(steps)
  :line([start, start + step + aside * 0.25, middle + aside * 0.45, end - step + aside * 0.25, end])
}

// Where a long, slanted tie turns, from its start. If it's wider than it's tall, it keeps to the
// lane between two rows of dots, and crosses into the next lane midway between two columns.
fn weave(whole: Vec2<F64>, columns: Int, rows: Int) -> List<Vec2<F64>> {
  (span, lanes) = (max(columns, rows), min(columns, rows))
  var turns = List<(Int, F64)>()
  for lane in 0..lanes {
    (first, last) = (lane * span / lanes + 1, min((lane + 1) * span / lanes, span - 1))
    if first == last {
      turns.push((first, F64(lane) + 0.5))
    } else {
      turns.append([(first, F64(lane) + 0.3), (last, F64(lane) + 0.7)])
    }
  }

  turns.map(((line, lane)) => {
    (along, across) = (F64(line) / F64(span), lane / F64(lanes))
    whole * if columns > rows { Vec2 { x: along, y: across } } else { Vec2 { x: across, y: along } }
  })
}

// The route as SVG path data.
pub fn Route.path(self) -> Text {
  match self {
    :line(places) => "M" + places.map(place => pair(place)).join("L")
    :bow(start, control, end) => "M{pair(start)}Q{pair(control)} {pair(end)}"
  }
}

// The route as straight pieces.
pub fn Route.corners(self) -> List<Vec2<F64>> {
  match self {
    :line(places) => places
    :bow(start, control, end) => List.filled_by(bow_pieces + 1, at => {
      part = F64(at) / F64(bow_pieces)
      start.mix(control, part).mix(control.mix(end, part), part)
    })
  }
}

// How far a place is from the straight line between two others.
pub fn distance(place: Vec2<F64>, from: Vec2<F64>, to: Vec2<F64>) -> F64 {
  part = (place - from).dot(to - from) / (to - from).length_squared()
  (place - from.mix(to, part.clamp(0.0, 1.0))).length()
}

// A rectangle, from its top left corner to its bottom right.
pub data Window { low: Vec2<F64>, high: Vec2<F64> }

pub fn Window.holds(self, place: Vec2<F64>) -> Bool {
  @low.x <= place.x <= @high.x and @low.y <= place.y <= @high.y
}

pub fn Window.meets(self, other: Window) -> Bool {
  @low.x <= other.high.x
    and other.low.x <= @high.x
    and @low.y <= other.high.y
    and other.low.y <= @high.y
}

// A window that holds the whole route.
pub fn Route.bounds(self) -> Window {
  match self {
    :line(places) => around(places)
    :bow(start, control, end) => around([start, control, end])
  }
}

fn around(places: [Vec2<F64>]) -> Window {
  var low = places[0], high = places[0]
  for place in places { (low, high) = (low.min(place), high.max(place)) }
  Window { low, high }
}

// The parts of the route that are inside the window.
pub fn Route.within(self, window: Window) -> List<Route> {
  bounds = @bounds()
  if window.holds(bounds.low) and window.holds(bounds.high) { return [self] }
  window.parts_of(@corners())
}

fn Window.parts_of(self, places: [Vec2<F64>]) -> List<Route> {
  var parts = List<List<Vec2<F64>>>(), goes_on = false
  for at in 1..places.size {
    (start, end) = @cut(places[at - 1], places[at]) else {
      goes_on = false
      continue
    }

    if goes_on { parts[parts.size - 1].push(end) } else { parts.push([start, end]) }
    goes_on = @holds(places[at])
  }

  parts.map(part => Route.line(part))
}

// The ends of the part of a straight line that's inside, if it has any length.
fn Window.cut(self, from: Vec2<F64>, to: Vec2<F64>) -> (Vec2<F64>, Vec2<F64>)? {
  var enters = 0.0, leaves = 1.0
  for (start, end, low, high) in [
    (from.x, to.x, @low.x, @high.x),
    (from.y, to.y, @low.y, @high.y),
  ] {
    if max(start, end) < low or min(start, end) > high { return none }
    if start == end { continue }
    (at_low, at_high) = ((low - start) / (end - start), (high - start) / (end - start))
    (enters, leaves) = (max(enters, min(at_low, at_high)), min(leaves, max(at_low, at_high)))
  }

  if enters < leaves { (from.mix(to, enters), from.mix(to, leaves)) } else { none }
}
