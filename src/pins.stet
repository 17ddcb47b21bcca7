// Dots that have their places, and the room that the cloth leaves for one more.
//
// By Kirszbraun's theorem, if no two pinned dots are farther apart than the cloth between them,
// there's a place for any other dot that keeps that so. Dots can therefore be pinned one at a time,
// in any order, without going back.
import vectors { Vec2 }

// Each dot may strain the cloth this much more than those before it, so that it has some room even
// on a taut line. Over the largest repeat, that comes to 0.001%.
const easing = 1e-9

// Where a dot is on the flat cloth, and on the gathered cloth.
pub data Pin { flat: Vec2<F64>, gathered: Vec2<F64> }

// Each pin has a copy in every repeat.
pub data Pins {
  flat_size: Vec2<F64>,
  // This can't be larger than the flat size, either way.
  gathered_size: Vec2<F64>,
  pinned: List<Pin>,
  // Two dots strain the cloth if they're over this many times too far apart. It has to be above 1.
  give: F64,
}

// The cloth from a dot to the copy of a pin that's `shift` repeats away, and lies at `end`.
pub data Tether { pin: Size, shift: Vec2<F64>, end: Vec2<F64>, length: F64 }

// Returns the tether that the dot strains most, if it strains any.
pub fn Pins.worst_tether(self, dot: Pin) -> Tether? {
  // On each axis, gathered² - (give * flat)² is a parabola in the shift, so only its peak is tried.
  limit = @give * @give
  bend = @flat_size * @flat_size * limit - @gathered_size * @gathered_size

  var worst: Tether? = none, worst_strain = limit
  for at, pin in @pinned {
    (flat, gathered) = (pin.flat - dot.flat, pin.gathered - dot.gathered)
    slope = gathered * @gathered_size - flat * @flat_size * limit
    shift = (slope / bend).map(peak => peak.round())
    cloth = (flat + shift * @flat_size).length_squared()
    span = gathered + shift * @gathered_size
    if span.length_squared() > worst_strain * cloth {
      worst = Tether { pin: at, shift, end: dot.gathered + span, length: cloth.sqrt() }
      worst_strain = span.length_squared() / cloth
    }
  }

  worst
}

// Pins a dot as near to the wanted place as the cloth allows, and returns where that is.
pub fn Pins.pin_near(edit self, wanted: Pin) -> Vec2<F64> {
  taut = @give + easing / 2.0
  @give += easing

  var dot = wanted, tethers = List<Tether>()
  while @worst_tether(dot) is some(worst) {
    // Only rounding can leave a tether strained once it's known. Later dots have to allow for that.
    if tethers.any(known => known.pin == worst.pin and known.shift == worst.shift) {
      @give = max(@give, worst.strain(dot.gathered))
      break
    }

    // At the nearest place that the known tethers allow, the new one is taut, alone or with
    // another.
    alone = worst.end + (wanted.gathered - worst.end).normalize_or_zero() * (worst.length * taut)
    choices = [alone] + tethers.flat_map(known => crossings(worst, known, taut))
    tethers.push(worst)
    dot.gathered = choices.min_by(place => {
      excess = tethers.sum(tether => max(tether.strain(place) - @give, 0.0))
      (excess, (place - wanted.gathered).length())
    }) else panic("there's always one choice")
  }

  @pinned.push(dot)
  dot.gathered
}

fn Tether.strain(self, place: Vec2<F64>) -> F64 { (place - @end).length() / @length }

// The places at which two tethers both have this strain. Rounding may part two that only just meet,
// and then it's where they come closest.
fn crossings(a: Tether, b: Tether, strain: F64) -> List<Vec2<F64>> {
  // Measuring from the longer one could lose the shorter in its rounding.
  if a.length > b.length { return crossings(b, a, strain) }

  direction = (b.end - a.end).normalize() else return []
  (near, far, apart) = (a.length * strain, b.length * strain, (b.end - a.end).length())
  along = ((near * near + (apart - far) * (apart + far)) / (2.0 * apart)).clamp(-near, near)
  aside = direction.perpendicular() * (near * near - along * along).sqrt()
  [a.end + direction * along + aside, a.end + direction * along - aside]
}
