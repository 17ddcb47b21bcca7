fn xy(x: F64, y: F64) -> Vec2<F64> { Vec2 { x, y } }

// A repeat of 10 x 10 that's gathered to this size, with a pin at its corner.
fn one_pin(gathered_size: Vec2<F64>) -> Pins {
  corner = Pin { flat: xy(0.0, 0.0), gathered: xy(0.0, 0.0) }
  Pins { flat_size: xy(10.0, 10.0), gathered_size, pinned: [corner], give: 1.0 + 1e-7 }
}

test "a dot is pinned as near as the cloth allows to where it's wanted" {
  (flat, wanted, expected) = each(
    (xy(5.0, 0.0), xy(4.0, 1.0), xy(4.0, 1.0)),  // It's slack.
    (xy(1.0, 0.0), xy(3.0, 4.0), xy(0.6, 0.8)),  // The pin holds it back.
    (xy(5.0, 0.0), xy(4.0, 9.0), xy(4.0, 3.0)),  // So does the next repeat's.
  )
  var pins = one_pin(xy(8.0, 5.0))
  expect (pins.pin_near(Pin { flat, gathered: wanted }) - expected).length() < 1e-5
}

test "a dot between two pins with taut cloth stays on their line" {
  var pins = one_pin(xy(10.0, 5.0))
  place = pins.pin_near(Pin { flat: xy(3.0, 0.0), gathered: xy(6.0, 2.0) })
  expect (place - xy(3.0, 0.0)).length() < 0.01
}

type Line = Int where 1 <= it <= 10

test "there's always room for another dot, wherever the others were wanted" (
  size: (Line, Line),
  wishes: Map<(Line, Line), (i8, i8)>,
) {
  var pins = one_pin(xy(F64(size.0), F64(size.1)))
  for (column, row), (x, y) in wishes {
    if (column, row) == (10, 10) { continue }  // That's the first pin.
    _ = pins.pin_near(Pin { flat: xy(F64(column), F64(row)), gathered: xy(F64(x), F64(y)) / 4.0 })
  }

  shifts = List.filled_by(81, at => xy(F64(at % 9 - 4), F64(at / 9 - 4)))
  for a in pins.pinned {
    for b in pins.pinned {
      expect shifts.all(shift => {
        cloth = (b.flat - a.flat + shift * pins.flat_size).length()
        (b.gathered - a.gathered + shift * pins.gathered_size).length() <= cloth * 1.000001
      })
    }
  }
}
