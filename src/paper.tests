import ./model
import ./pattern { Repeat }
import ./samples { dot }

fn plain(column_spacing: RoundedSpacing, row_spacing: RoundedSpacing) -> Pattern {
  samples.pattern_of(Repeat { columns: 1, rows: 1 }, (column_spacing, row_spacing), [])
}

fn on_a4(spacing: RoundedSpacing, columns: Size, rows: Size) -> Division {
  divide(plain(spacing, spacing), Grid { columns, rows }, :a4)
}

test "a paper is named in any letter case" {
  expect ["a4", "A4", "a3", "LeTTer"].map(name => Paper.read(name)?.title else "")
    == ["A4", "A4", "A3", "Letter"]
  expect Paper.read(each("", "a5", "legal", "a4 ")) is none
}

test "an exact fit counts, and no page holds only a shared line" {
  expect on_a4(10_000, 18, 24).page_count() == 1
  expect on_a4(10_000, 35, 24).pages().map(page => (page.first, page.last))
    == [(dot(0, 0), dot(17, 23)), (dot(17, 0), dot(34, 23))]
  expect on_a4(10_001, 18, 24).page_count() == 2
}

test "the pages lie whichever way takes fewer, or else upright" {
  expect on_a4(10_000, 26, 16).way == :sideways
  expect on_a4(10_000, 18, 16).way == :upright
}

test "a way that can't hold two columns and two rows isn't used" {
  grid = Grid { columns: 2, rows: 2 }
  expect divide(plain(257_000, 150_000), grid, :a4).way == :sideways
  expect divide(plain(170_000, 237_000), grid, :a4).way == :upright
  expect divide(plain(170_001, 150_001), grid, :a4) fails :too_far_apart
}

test "200 pages are allowed, and 201 aren't" {
  expect on_a4(150_000, 201, 2).page_count() == 200
  expect on_a4(150_000, 202, 2) fails :too_many_pages(201)
}

type Lines = Int where 2 <= it <= 90
type Millimeters = Int where 1 <= it <= 400

test "the pages are those that adding a line at a time gives" (
  lines: (Lines, Lines),
  spacings: (Millimeters, Millimeters),
  is_fine: Bool,
) {
  (paper, short, long) = each(
    (Paper.a4, 210_000, 297_000),
    (Paper.a3, 297_000, 420_000),
    (Paper.letter, 215_900, 279_400),
  )
  step = if is_fine { 100 } else { 1000 }
  given = plain(1000 + (spacings.0 - 1) * step, 1000 + (spacings.1 - 1) * step)
  grid = Grid { columns: lines.0, rows: lines.1 }
  ways = [(Way.upright, (short, long)), (Way.sideways, (long, short))].filter_map(
    ((way, size)) => (way, size, try model.pages_on(given, lines.0, lines.1, size))
  )

  (way, size, expected) = ways.min_by(one => (one.2.size, one.0 != :upright)) else {
    expect divide(given, grid, paper) fails :too_far_apart
    return
  }

  if expected.size > 200 {
    expect divide(given, grid, paper) fails Unprintable.too_many_pages(expected.size)
    return
  }

  division = divide(given, grid, paper)
  expect division.way == way and paper.size(way) == size
  expect division.pages().map(page => (page.first, page.last)) == expected
}
