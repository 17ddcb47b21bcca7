import ./length

fn tie(from: (Int, Int), to: (Int, Int)) -> Tie {
  Tie { from: Dot { column: from.0, row: from.1 }, to: Dot { column: to.0, row: to.1 } }
}

test "a pattern is read, with its comments and blank lines" {
  text = "\u{feff}# Waves\r\n\r\ntie 0,0 1,0 # first\r\nspacing\t1cm x 15 mm\r\n repeat 2x3\r\ntie 1,1 2,1 -1,2"
  read = parse(text)
  expect read.repeat == Repeat { columns: 2, rows: 3 }
  expect read.ties == [tie((0, 0), (1, 0)), tie((1, 1), (2, 1)), tie((2, 1), (-1, 2))]
  for (one, micrometers) in [(read.pitch.across, 10_000), (read.pitch.down, 15_000)] {
    expect one.rounded == micrometers and one.written == length.whole(micrometers)
  }
}

test "a comment ends at a bare carriage return, and doesn't swallow the ties after it" {
  text = "repeat 2 x 2\nspacing 10mm\n# Pasted in\rtie 0,0 1,0\rtie 1,1 2,1\r"
  expect parse(text).ties == [tie((0, 0), (1, 0)), tie((1, 1), (2, 1))]
}

table LineEnd | text: Str {
  lf          | "\n"
  cr_lf       | "\r\n"
  cr          | "\r"
}

test "every line counts, whatever ends it and whether or not it has a comment" (
  lines: List<(u8, Bool, LineEnd)>,
) {
  var text = "repeat 2 x 2\nspacing 10mm\n"
  for (row, has_comment, end) in lines {
    text.add("tie 0,{row} 1,{row}" + (if has_comment { " # tie 5,5 6,6" } else { "" }) + end.text)
  }

  expect parse(text).ties == lines.map(((row, _, _)) => tie((0, Int(row)), (1, Int(row))))
  expect parse(text + "knot") fails BadPattern { line: lines.size + 3, mistake: :unknown_line }
}

test "one spacing serves both ways" {
  pattern = parse("repeat 2 x 3\nspacing 1/2in")
  expect (pattern.flat_width(), pattern.flat_height()) == (25_400, 38_100)
}

test "a dot's place goes by the rounded spacing, or by the spacing as it was written" {
  (pitch, dot) = (parse("repeat 1 x 1\nspacing 3/16in x 1/16in").pitch, Dot { column: 2, row: 4 })
  expect pitch.rounded_place(dot) == Vec2 { x: 9_526.0, y: 6_352.0 }
  expect pitch.written_place(dot) == Vec2 { x: 9_525.0, y: 6_350.0 }
}

test "a mistake is reported with its line" {
  (line, mistake) = each(
    ("knot 0,0 1,0", Mistake.unknown_line),
    ("repeat 2", Mistake.bad_repeat),
    ("repeat 0 x 2", Mistake.bad_repeat),
    ("repeat 2 x 101", Mistake.bad_repeat),
    ("spacing 10", Mistake.bad_spacing),
    ("spacing 0.9mm", Mistake.bad_spacing),
    ("spacing 10mm x", Mistake.bad_spacing),
    ("tie 0,0 1", Mistake.bad_dot),
    ("tie 0,0 1,10001", Mistake.bad_dot),
    ("tie 0,0", Mistake.short_tie),
    ("tie 0,0 0,0", Mistake.short_tie),
  )
  expect parse("# A comment\n{line}") fails BadPattern { line: 2, mistake }
}

test "the repeat and the spacing are each given once" {
  expect parse("spacing 5mm") fails BadPattern { line: none, mistake: :no_repeat }
  expect parse("repeat 1 x 1") fails BadPattern { line: none, mistake: :no_spacing }
  expect parse("repeat 1x1\nrepeat 1x1") fails BadPattern { line: 2, mistake: :second_repeat }
  expect parse("spacing 5mm\nspacing 5mm") fails BadPattern { line: 2, mistake: :second_spacing }
}

test "a dot has the same index in every repeat" (repeat: Repeat, at: u16, across: i8, down: i8) {
  index = Int(at) % repeat.dot_count()
  expect repeat.index_of(repeat.moved(repeat.dot_at(index), across, down)) == index
}

test "a damaged file is read or refused, without a panic" (position: u8, new_byte: u8) {
  var bytes = copy "repeat 2 x 2\nspacing 3/8in x 1.5cm # é\ntie 0,0 1,0 -1,1".bytes
  bytes[Int(position) % bytes.size] = new_byte
  _ = parse(bytes.utf8_lossy()) catch _ { return }
}
