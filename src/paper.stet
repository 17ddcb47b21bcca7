// Divides the grid of dots among sheets of ordinary paper.
import ./grid { Grid }
import ./pattern { Dot, Pattern }
import ./spacing { RoundedSpacing }

pub const max_pages = 200

// What a page keeps free of dots, in micrometers: at its left and right together, and at its top
// and foot. The claims have their own figures, so that a slip here can't change them too.
const side_margins = 40_000
const top_and_foot_margins = 60_000

// The sizes are in micrometers.
pub table Paper | title: Str | short_side: Int | long_side: Int {
  a4            | "A4"       | 210_000         | 297_000
  a3            | "A3"       | 297_000         | 420_000
  letter        | "Letter"   | 215_900         | 279_400
}

pub Paper is Shown, FromText {
  misfit = "must be a4, a3 or letter"

  fn text(self) -> Text { @title }

  fn read(text: Str) -> Paper? { Paper.from_name(text.lower_ascii()) }
}

pub type Way = upright | sideways

// The width and the height of a sheet that lies this way.
pub fn Paper.size(self, way: Way) -> (Int, Int) {
  if way is :upright { (@short_side, @long_side) } else { (@long_side, @short_side) }
}

// How the pages share out the columns, or the rows: all the spacings, and how many a full page has.
pub data Split { spacings: Count, per_page: Count }

pub type Count = Int where it >= 1

// Returns none if there isn't room for two lines of dots.
fn split(lines: Int, spacing: RoundedSpacing, room: Int) -> Split? {
  Split { spacings: lines - 1, per_page: try Count.of(room / spacing) }
}

pub fn Split.pages(self) -> Int { @spacings.ceil_div(@per_page) }

// The first and the last line of dots on a page. These count their pages from 0.
pub fn Split.first(self, page: Int) -> Int { page * @per_page }
pub fn Split.last(self, page: Int) -> Int { min((page + 1) * @per_page, @spacings) }

// The pages run from the first line to the last, and each begins on the line where the one before
// it ends. None holds only that line, or more than a full page, and only the last holds less.
pub proof fn pages_line_up(shared: Split, page: Int) {
  require 0 <= page < shared.pages()
  claim shared.first(page) == if page == 0 { 0 } else { shared.last(page - 1) }
  claim 1 <= shared.last(page) - shared.first(page) <= shared.per_page
  claim if page == shared.pages() - 1 {
    shared.last(page) == shared.spacings
  } else {
    shared.last(page) - shared.first(page) == shared.per_page
  }
}

pub data Division { paper: Paper, way: Way, across: Split, down: Split }

pub fn Division.page_count(self) -> Int { @across.pages() * @down.pages() }

pub type Unprintable = too_far_apart | too_many_pages(Int)

// Whether the pages share out all the lines, and a full one has as many spacings as fit its room.
spec fn Split.fills(self, lines: Int, spacing: Int, room: Int) -> Bool {
  @spacings == lines - 1 and @per_page * spacing <= room < (@per_page + 1) * spacing
}

spec fn Division.fills(self, pattern: Pattern, grid: Grid) -> Bool {
  (width, height) = @paper.size(@way)
  @across.fills(grid.columns, pattern.pitch.across.rounded, width - 40_000)
    and @down.fills(grid.rows, pattern.pitch.down.rounded, height - 60_000)
}

// Whether a page that lies this way can hold two columns and two rows.
spec fn can_lie(pattern: Pattern, paper: Paper, way: Way) -> Bool {
  (width, height) = paper.size(way)
  pattern.pitch.across.rounded <= width - 40_000 and pattern.pitch.down.rounded <= height - 60_000
}

spec fn pages_needed(pattern: Pattern, grid: Grid, paper: Paper, way: Way) -> Int {
  if not can_lie(pattern, paper, way) { return 0 }

  (width, height) = paper.size(way)
  (grid.columns - 1).ceil_div((width - 40_000) / pattern.pitch.across.rounded)
    * (grid.rows - 1).ceil_div((height - 60_000) / pattern.pitch.down.rounded)
}

// Whether the pages can lie this way, and the other way takes more, or as many if this is upright.
spec fn is_best(pattern: Pattern, grid: Grid, paper: Paper, way: Way) -> Bool {
  other: Way = if way is :upright { :sideways } else { :upright }
  (these, those) =
    (pages_needed(pattern, grid, paper, way), pages_needed(pattern, grid, paper, other))
  can_lie(pattern, paper, way)
    and (not can_lie(pattern, paper, other)
      or these < those
      or (these == those and way is :upright))
}

pub fn divide(pattern: Pattern, grid: Grid, paper: Paper) -> Division {
  require grid.columns >= 2 and grid.rows >= 2
  claim if succeeds {
    result.paper == paper
      and result.fills(pattern, grid)
      and is_best(pattern, grid, paper, result.way)
      and result.page_count() == pages_needed(pattern, grid, paper, result.way)
      and result.page_count() <= 200
  }

  claim (fails Unprintable.too_far_apart)
    == not (can_lie(pattern, paper, :upright) or can_lie(pattern, paper, :sideways))
  claim if fails Unprintable.too_many_pages(count) {
    count > 200 and any way: Way {
      is_best(pattern, grid, paper, way) and count == pages_needed(pattern, grid, paper, way)
    }
  }

  best = match (lay(pattern, grid, paper, :upright), lay(pattern, grid, paper, :sideways)) {
    (some(upright), some(sideways)) => if sideways.page_count() < upright.page_count() {
      sideways
    } else {
      upright
    }
    (some(only), none) | (none, some(only)) => only
    (none, none) => fail Unprintable.too_far_apart
  }

  if best.page_count() > max_pages { fail Unprintable.too_many_pages(best.page_count()) }
  best
}

fn lay(pattern: Pattern, grid: Grid, paper: Paper, way: Way) -> Division? {
  proved require grid.columns >= 2 and grid.rows >= 2
  claim (result is not none) == can_lie(pattern, paper, way)
  claim if result is some(laid) {
    laid.paper == paper
      and laid.way == way
      and laid.fills(pattern, grid)
      and laid.across.pages() * laid.down.pages() == pages_needed(pattern, grid, paper, way)
  }

  (width, height) = paper.size(way)
  Division {
    paper,
    way,
    across: try split(grid.columns, pattern.pitch.across.rounded, width - side_margins),
    down: try split(grid.rows, pattern.pitch.down.rounded, height - top_and_foot_margins),
  }
}

// A page's number, row and column count from 1. It has the dots from `first` to `last`.
pub data Page { number: Int, row: Int, column: Int, first: Dot, last: Dot }

// The pages are numbered left to right, and then down.
pub fn Division.page(self, number: Int) -> Page {
  require 1 <= number <= @page_count()

  (row, column) = ((number - 1) / @across.pages(), (number - 1) % @across.pages())
  Page {
    number,
    row: row + 1,
    column: column + 1,
    first: Dot { column: @across.first(column), row: @down.first(row) },
    last: Dot { column: @across.last(column), row: @down.last(row) },
  }
}

// The number of the page in this row and column, if there is one.
pub fn Division.number_at(self, row: Int, column: Int) -> Int? {
  if not (1 <= row <= @down.pages() and 1 <= column <= @across.pages()) { return none }
  (row - 1) * @across.pages() + column
}

pub fn Division.pages(self) -> List<Page> { List.filled_by(@page_count(), at => @page(at + 1)) }

// No part of the chart is left off: each cell of four dots is whole on one of the pages.
pub proof fn every_cell_is_printed(division: Division, corner: Dot) {
  require 0 <= corner.column < division.across.spacings and 0 <= corner.row < division.down.spacings
  claim division.number_at(
    corner.row / division.down.per_page + 1,
    corner.column / division.across.per_page + 1,
  ) is some(number)
    and 1 <= number <= division.page_count()
    and division.page(number).first.column <= corner.column < division.page(number).last.column
    and division.page(number).first.row <= corner.row < division.page(number).last.row
}
