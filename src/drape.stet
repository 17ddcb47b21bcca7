// Lays the loose dots smoothly between the anchors, without straining the cloth.
//
// A sheet of elastic, held at the anchors, is smooth but may strain the cloth. So it only says
// where each dot is wanted, and the dot is pinned as near to that as the cloth allows. A sheet
// that's badly settled can spoil the look of the preview, but can't stretch it.
import vectors { Vec2 }
import ./anchors { Anchors }
import ./pattern { Pattern }
import ./pins { Pin, Pins }

// A thread's pull, for each part of its length, and for each part that's more than its cloth. A
// stop pushes likewise. The sheet shakes apart unless 12 threads and a stop add up to less than 4.
const slack_stiffness = 0.002
const taut_stiffness = 0.2
const stop_stiffness = 0.3

// The sheet settles for this many rounds for each dot along the repeat's longer side.
const rounds_per_dot = 40

// Over all those rounds, friction slows a free dot by e to this power.
const total_friction = 12.0

// Joins two neighboring dots, by their indexes. `wrap` is added to its span if it leaves the
// repeat.
data Thread { from: Size, to: Size, wrap: Vec2<F64>, length: F64 }

// Pushes a dot in a direction until it's level with a place.
data Stop { dot: Size, place: Vec2<F64>, direction: Vec2<F64> }

type Elastic {
  places: List<Vec2<F64>>,
  loose: List<Size>,
  threads: List<Thread>,
  stops: List<Stop> = [],
  rounds: Int,
}

// Returns the place of each dot of the first repeat. `held` has a pin for each anchor, in order.
pub fn drape(pattern: Pattern, anchors: Anchors, held: Pins) -> List<Vec2<F64>> {
  var elastic = Elastic(pattern, anchors, held)
  elastic.settle()

  // Pinning leaves a crease beside each dot that it moves. With a stop there, the sheet spreads it.
  for dot, place in elastic.pinned(pattern, held) {
    direction = (place - elastic.places[dot]).normalize() else continue
    elastic.stops.push(Stop { dot, place, direction })
  }

  elastic.settle()
  elastic.pinned(pattern, held)
}

// The loose dots begin evenly shrunk, and centered on the anchors.
fn Elastic.new(pattern: Pattern, anchors: Anchors, held: Pins) -> Elastic {
  repeat = pattern.repeat
  shrink = held.gathered_size / held.flat_size
  var drift: Vec2<F64> = Vec2.zero()
  for pin in held.pinned {
    drift += (pin.gathered - pin.flat * shrink) / F64(held.pinned.size)
  }

  var places = repeat.dots().map(dot => pattern.pitch.rounded_place(dot) * shrink + drift)
  for at, dot in anchors.dots { places[repeat.index_of(dot)] = held.pinned[at].gathered }

  var threads = List<Thread>()
  for from, dot in repeat.dots() {
    for next in [dot.step(1, 0), dot.step(0, 1), dot.step(1, 1), dot.step(-1, 1)] {
      if anchors.nearest(dot) == dot and anchors.nearest(next) == next { continue }
      (across, down) = (next.column.floor_div(repeat.columns), next.row.floor_div(repeat.rows))
      threads.push(Thread {
        from,
        to: repeat.index_of(next),
        wrap: Vec2 { x: F64(across), y: F64(down) } * held.gathered_size,
        length: pattern.pitch.rounded_gap(dot, next).length(),
      })
    }
  }

  loose = anchors.loose.map(dot => repeat.index_of(dot))
  Elastic { places, loose, threads, rounds: rounds_per_dot * max(repeat.columns, repeat.rows) }
}

// The dots keep their speed from round to round. Without that, the rounds that it takes would go by
// the square of the repeat's side.
fn Elastic.settle(edit self) {
  var speeds: List<Vec2<F64>> = List.filled(@places.size, Vec2.zero())
  kept = 1.0 - total_friction / F64(@rounds)
  for _ in 0..@rounds {
    for thread in @threads {
      pull = thread.pull(@places[thread.to] - @places[thread.from] + thread.wrap)
      speeds[thread.from] += pull
      speeds[thread.to] -= pull
    }

    for stop in @stops {
      short_by = max((stop.place - @places[stop.dot]).dot(stop.direction), 0.0)
      speeds[stop.dot] += stop.direction * (stop_stiffness * short_by)
    }

    for dot in @loose {
      speeds[dot] *= kept
      @places[dot] += speeds[dot]
    }
  }
}

fn Thread.pull(self, span: Vec2<F64>) -> Vec2<F64> {
  if span.length_squared() <= @length * @length { return span * slack_stiffness }
  span * (slack_stiffness + taut_stiffness * (1.0 - @length / span.length()))
}

// The sheet's places, with each loose dot moved to where the cloth allows it.
fn Elastic.pinned(self, pattern: Pattern, take held: Pins) -> List<Vec2<F64>> {
  var places = @places
  for dot in @loose {
    flat = pattern.pitch.rounded_place(pattern.repeat.dot_at(dot))
    places[dot] = held.pin_near(Pin { flat, gathered: places[dot] })
  }

  places
}
