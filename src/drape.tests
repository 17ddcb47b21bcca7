import ./pattern { Dot }
import ./samples { dot }

// Drapes 12 x 12 dots, 10 mm apart, in a repeat of this size. They have one knot, which is at 0,0.
fn draped(knot: [Dot], width: F64, height: F64) -> List<Vec2<F64>> {
  given = pattern.parse("repeat 12 x 12\nspacing 10mm")
  held = Pins {
    flat_size: given.pitch.rounded_place(dot(12, 12)),
    gathered_size: Vec2 { x: width, y: height },
    pinned: knot.map(one => Pin { flat: given.pitch.rounded_place(one), gathered: Vec2.zero() }),
    give: 1.0 + 1e-7,
  }

  drape(given, Anchors(given.repeat, knot), held)
}

test "plain cloth that's held narrower is gathered evenly" {
  for at, place in draped([dot(0, 0)], 60_000.0, 120_000.0) {
    expect (place - Vec2 { x: F64(at % 12 * 5000), y: F64(at / 12 * 10_000) }).length() < 1.0
  }
}

test "the cloth between flowers lies flat, with a closed pleat from each to the next" {
  for at, place in draped([dot(0, 0), dot(1, 0), dot(0, 1), dot(1, 1)], 110_000.0, 110_000.0) {
    flat = Vec2 { x: F64(max(at % 12 - 1, 0)), y: F64(max(at / 12 - 1, 0)) } * 10_000.0
    expect (place - flat).length() < 100.0
  }
}
