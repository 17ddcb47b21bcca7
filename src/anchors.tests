import ./samples { Side, dot }

fn steps_between(a: Dot, b: Dot) -> Int { (a.column - b.column).abs() + (a.row - b.row).abs() }

test "each dot is an anchor or is loose, and knows the nearest anchor of any repeat" (
  columns: Side,
  rows: Side,
  picks: [u8; 3],
) {
  repeat = Repeat { columns, rows }
  chosen = Set.of(picks.map(pick => repeat.dot_at(Int(pick) % repeat.dot_count()))).keys()
  anchors = Anchors(repeat, chosen)
  expect (chosen + anchors.loose).sorted_by(one => repeat.index_of(one)) == repeat.dots()

  copies =
    chosen.flat_map(one => List.filled_by(49, at => repeat.moved(one, at % 7 - 3, at / 7 - 3)))
  for from in repeat.dots() + [dot(-1, rows)] {
    nearest = anchors.nearest(from)
    expect copies.has(nearest)
    expect copies.all(other => steps_between(from, other) >= steps_between(from, nearest))
  }
}
