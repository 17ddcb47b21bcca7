fn link(from: Size, to: Size, across: Int, down: Int, length: F64) -> Link {
  Link { from, to, across, down, length }
}

fn is_near(found: F64, wanted: F64) -> Bool { (found - wanted).abs() <= 1e-5 * wanted }

test "a lone point's repeat opens until its links are taut" {
  found = spread(1, [link(0, 0, 1, 0, 30.0), link(0, 0, 0, 1, 20.0)], 1e-6)
  expect is_near(found.width, 30.0) and is_near(found.height, 20.0)
  expect found.width < 30.0 and found.height < 20.0
}

test "a diamond of four equal links opens to a square" {
  sides = [(0, 0), (1, 0), (0, 1), (1, 1)].map(((across, down)) => link(1, 0, across, down, 10.0))
  found = spread(2, sides, 1e-6)
  expect is_near(found.width, F64(200).sqrt()) and is_near(found.height, F64(200).sqrt())
  expect is_near(found.places[1].x - found.places[0].x, found.width / 2.0)
}

test "a slack point hangs midway between its links" {
  links = [
    link(0, 0, 1, 0, 10.0),
    link(0, 0, 0, 1, 10.0),
    link(0, 1, 0, 0, 8.0),
    link(1, 0, 1, 0, 8.0),
  ]
  found = spread(2, links, 1e-6)
  expect is_near(found.places[1].x - found.places[0].x, 5.0)
}

test "a spring moves a slack point as far as its links allow, and leaves the size alone" {
  (rest, expected) = each((0.3, 3.0), (0.9, 8.0))
  spring = Spring { rest: Vec2 { x: rest, y: 0.0 }, stiffness: Vec2 { x: 1000.0, y: 1000.0 } }
  links = [
    link(0, 0, 1, 0, 10.0),
    link(0, 0, 0, 1, 10.0),
    Link { ..link(0, 1, 0, 0, 8.0), spring },
    link(1, 0, 1, 0, 8.0),
  ]
  found = spread(2, links, 1e-6)
  expect is_near(found.width, 10.0) and is_near(found.height, 10.0)
  expect (found.places[1].x - found.places[0].x - expected).abs() < 0.01
}
