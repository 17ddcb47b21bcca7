import ./model { linked_dots }
import ./samples { Sketch, dot, honeycomb }

test "the honeycomb's second tie crosses into the next repeat" {
  gathering = gather(pattern.parse(honeycomb))
  expect gathering.clusters() == [[dot(0, 0), dot(1, 0)], [dot(2, 1), dot(1, 1)]]
  expect gathering.point_of(dot(-1, 7)) == gathering.point_of(dot(0, 7))
  expect gathering.point_of(dot(0, 7)) != gathering.point_of(dot(1, 7))
}

test "a chain is followed through ties of different repeats" {
  gathering =
    gather(pattern.parse("repeat 2x2\nspacing 5mm\ntie 1,0 2,0\ntie 0,0 0,-1\ntie 0,1 1,1"))
  expect gathering.clusters() == [[dot(2, 2), dot(1, 2), dot(2, 1), dot(3, 1)]]
}

test "a chain that never ends is refused" {
  ties = each("tie 0,0 2,0", "tie 0,0 1,0\ntie 1,0 2,0", "tie 0,0 1,1 2,-2")
  expect gather(pattern.parse("repeat 2x2\nspacing 5mm\n{ties}")) fails EndlessChain { .. }
}

test "two dots are one point exactly if a walk along ties links them" (sketch: Sketch) {
  given = sketch.pattern()
  starts = given.repeat.dots()
  gathering = gather(given) catch _ {
    expect starts.any(start => linked_dots(given, start) is none)
    return
  }

  for start in starts {
    linked = linked_dots(given, start) else panic("an endless chain was accepted")
    point = gathering.point_of(start)
    expect linked.all(other => gathering.point_of(other) == point)
    for row in -10..14 {
      for column in -10..14 {
        expect (gathering.point_of(dot(column, row)) == point) == linked.has(dot(column, row))
      }
    }
  }

  expect gathering.clusters().sum(dots => dots.size) == starts.size
  for dots in gathering.clusters() { expect linked_dots(given, dots[0]) == Set.of(dots) }
}
