fn place(x: Int, y: Int) -> Vec2<F64> { Vec2 { x: F64(1000 * x), y: F64(1000 * y) } }

fn in_square(route: Route) -> List<Text> {
  route.within(Window { low: place(0, 0), high: place(10, 10) }).map(part => part.path())
}

fn line_in_square(corners: [(Int, Int)]) -> List<Text> {
  in_square(:line(corners.map(((x, y)) => place(x, y))))
}

test "a route that's inside a window is left as it is" {
  expect line_in_square([(0, 0), (5, 2), (10, 0)]) == ["M0 0L5 2L10 0"]
  expect in_square(:bow(place(1, 5), place(5, 1), place(9, 5))) == ["M1 5Q5 1 9 5"]
}

test "a line is cut where it leaves a window, even if neither end is inside" {
  expect line_in_square([(2, 2), (4, 4), (16, 6)]) == ["M2 2L4 4L10 5"]
  expect line_in_square([(-10, 0), (20, 9)]) == ["M0 3L10 6"]
  expect line_in_square([(3, 50), (3, -50)]) == ["M3 10L3 0"]
}

test "a line that leaves and comes back is two parts" {
  expect line_in_square([(8, 0), (12, 4), (8, 8)]) == ["M8 0L10 2", "M10 6L8 8"]
}

test "a line that misses a window, or only meets its corner, has no parts" {
  expect line_in_square(each([(11, 0), (11, 9)], [(8, -5), (15, 2)], [(5, -5), (15, 5)])) == []
}

test "a bow is cut on its curve" {
  [part] = in_square(:bow(place(2, 8), place(10, 0), place(18, 8))) else panic("it isn't one part")
  expect part.starts_with("M2 8L3 7.06") and part.ends_with("L10 4")
}
