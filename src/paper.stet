// Divides the grid of dots among sheets of ordinary paper.
import ./pattern { Dot, Pattern, Spacing }
import ./stretch { Grid }

pub const max_pages = 200

// The sizes are in micrometers.
pub table Paper | title: Str | short_side: Int | long_side: Int {
  a4            | "A4"       | 210_000         | 297_000
  a3            | "A3"       | 297_000         | 420_000
  letter        | "Letter"   | 215_900         | 279_400
}

pub Paper is Shown, FromText {
  misfit = "must be a4, a3 or letter"

  fn text(self) -> Text { @title }

  fn read(text: Str) -> Paper? { Paper.from_name(text.lower_ascii()) }
}

pub type Way = upright | sideways

// The width and the height of a sheet that lies this way.
pub fn Paper.size(self, way: Way) -> (Int, Int) {
  if way is :upright { (@short_side, @long_side) } else { (@long_side, @short_side) }
}

// How the pages share out the columns, or the rows: all the spacings, and how many a full page has.
pub data Split { spacings: Count, per_page: Count }

pub type Count = Int where it >= 1

// Returns none if there isn't room for two lines of dots.
fn split(lines: Int, spacing: Spacing, room: Int) -> Split? {
  Split { spacings: lines - 1, per_page: try Count.of(room / spacing) }
}

pub fn Split.pages(self) -> Int { @spacings.ceil_div(@per_page) }

// The first and the last line of dots on a page. These count their pages from 0.
pub fn Split.first(self, page: Int) -> Int { page * @per_page }
pub fn Split.last(self, page: Int) -> Int { min((page + 1) * @per_page, @spacings) }

pub data Division { paper: Paper, way: Way, across: Split, down: Split }

pub fn Division.page_count(self) -> Int { @across.pages() * @down.pages() }

pub type Unprintable = too_far_apart | too_many_pages(Int)

pub fn divide(pattern: Pattern, grid: Grid, paper: Paper) -> Division {
  require grid.columns >= 2 and grid.rows >= 2

  best = match (lay(pattern, grid, paper, :upright), lay(pattern, grid, paper, :sideways)) {
    (some(upright), some(sideways)) => if sideways.page_count() < upright.page_count() {
      sideways
    } else {
      upright
    }
    (some(only), none) | (none, some(only)) => only
    (none, none) => fail Unprintable.too_far_apart
  }

  if best.page_count() > max_pages { fail Unprintable.too_many_pages(best.page_count()) }
  best
}

fn lay(pattern: Pattern, grid: Grid, paper: Paper, way: Way) -> Division? {
  (width, height) = paper.size(way)
  Division {
    paper,
    way,
    across: try split(grid.columns, pattern.column_spacing, width - 40_000),
    down: try split(grid.rows, pattern.row_spacing, height - 60_000),
  }
}

// A page's number, row and column count from 1. It has the dots from `first` to `last`.
pub data Page { number: Int, row: Int, column: Int, first: Dot, last: Dot }

// The pages are numbered left to right, and then down.
pub fn Division.page(self, number: Int) -> Page {
  require 1 <= number <= @page_count()

  (row, column) = ((number - 1) / @across.pages(), (number - 1) % @across.pages())
  Page {
    number,
    row: row + 1,
    column: column + 1,
    first: Dot { column: @across.first(column), row: @down.first(row) },
    last: Dot { column: @across.last(column), row: @down.last(row) },
  }
}

// The number of the page in this row and column, if there is one.
pub fn Division.number_at(self, row: Int, column: Int) -> Int? {
  if not (1 <= row <= @down.pages() and 1 <= column <= @across.pages()) { return none }
  (row - 1) * @across.pages() + column
}

pub fn Division.pages(self) -> List<Page> { List.filled_by(@page_count(), at => @page(at + 1)) }
