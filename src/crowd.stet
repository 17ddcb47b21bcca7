// Finds where the ties of different knots would run together on the chart, or touch without
// crossing. It holds one copy of each tie, and compares it with the others in every repeat that has
// them, so the work doesn't grow with the panel. Lengths are in micrometers.
import vectors { Vec2 }
import ./pattern { Dot, Pitch, Repeat }
import ./route

// Two ties are near if their middles are closer than this part of the scale. That's two lines'
// widths, so ties that aren't near have a line's width of paper between them.
const near = 1.0 / 6.0

// Ties that are near have to cross, at an angle with at least this sine. It's 30 degrees.
const least_sine = 0.5

// A piece spans at most this part of a spacing each way. So if two are near, their middles are in
// the same cell of the grid, or in neighboring ones.
const longest_piece = 0.8

// Which of the first repeat's knots a tie is in, and how many times that's sewn each way.
pub data Owner { knot: Size, across: Int, down: Int }

// A straight part of a tie. `heading` and `came` are its direction and that of the part before it.
data Piece {
  from: Vec2<F64>,
  to: Vec2<F64>,
  heading: Vec2<F64>,
  came: Vec2<F64>,
  cell: Dot,
  owner: Owner,
}

pub type Crowd {
  pub readonly repeat: Repeat,
  pub readonly pitch: Pitch,
  pub readonly scale: F64,
  pieces: List<Piece> = [],
  // Cells that are this many columns or rows apart are never on one another in any two copies.
  reach: (Int, Int),
  // The positions in `pieces`, by `shelf`.
  shelves: Map<(Size, Int, Int), List<Size>> = Map(),
}

// `copies` is the most times that a knot is sewn, across and down.
pub fn Crowd.new(repeat: Repeat, pitch: Pitch, scale: F64, copies: (Int, Int)) -> Crowd {
  Crowd { repeat, pitch, scale, reach: (copies.0 * repeat.columns, copies.1 * repeat.rows) }
}

// A cell's index in its repeat, and the block of the grid that it's in. The blocks keep the far
// ends of a very long tie from being compared.
fn Crowd.shelf(self, cell: Dot) -> (Size, Int, Int) {
  (@repeat.index_of(cell), cell.column.floor_div(2 * @reach.0), cell.row.floor_div(2 * @reach.1))
}

// Adds a tie that's drawn through these places, and returns the positions of its pieces.
pub fn Crowd.add(edit self, places: [Vec2<F64>], owner: Owner) -> (Size, Size) {
  first = @pieces.size
  for at in 1..places.size {
    @add_leg(places[max(at - 2, 0)], places[at - 1], places[at], owner)
  }

  (first, @pieces.size)
}

// Adds the part of a tie from one corner to the next. `before` is the corner before those, or
// `from` again if there's none.
pub fn Crowd.add_leg(edit self, before: Vec2<F64>, from: Vec2<F64>, to: Vec2<F64>, owner: Owner) {
  heading = (to - from).normalize_or_zero()
  count = (@pitch.in_spacings(to - from).max_abs_component() / longest_piece).ceil().to_int()
    else panic("a tie is finite")
  var came = (from - before).normalize_or_zero()
  for at in 0..count {
    (start, end) = (from.mix(to, F64(at) / F64(count)), from.mix(to, F64(at + 1) / F64(count)))
    cell = @pitch.cell_at((start + end) / 2.0)
    shelf = @shelf(cell)
    @shelves.get_or_insert(shelf, []).push(@pieces.size)
    @pieces.push(Piece { from: start, to: end, heading, came, cell, owner })
    came = heading
  }
}

pub fn Crowd.size(self) -> Size { @pieces.size }

// Takes back all but this many pieces.
pub fn Crowd.truncate(edit self, size: Size) {
  for piece in @pieces[size..] {
    shelf = @shelf(piece.cell)
    _ = @shelves[shelf].pop()
  }

  @pieces.truncate(size)
}

// Whether the pieces in this range can be told from every other knot's. Without `may_cross`, they
// have to keep away from those altogether.
pub fn Crowd.is_clear(self, first: Size, end: Size, may_cross: Bool = true) -> Bool {
  for piece in @pieces[first..end] {
    for down in -1..=1 {
      for right in -1..=1 {
        if @clashes_in(piece.cell.step(right, down), piece, may_cross) { return false }
      }
    }
  }

  true
}

// Whether the piece clashes with one that some repeat has in this cell.
fn Crowd.clashes_in(self, cell: Dot, piece: Piece, may_cross: Bool) -> Bool {
  // The cells within reach are in this block, or the next one either way.
  (index, left, top) = @shelf(cell.step(-@reach.0, -@reach.1))
  for (right, down) in [(0, 0), (1, 0), (0, 1), (1, 1)] {
    shelved = @shelves.get((index, left + right, top + down)) else continue
    for at in shelved {
      other = @pieces[at]
      offset = Dot { column: cell.column - other.cell.column, row: cell.row - other.cell.row }
      if not @are_both_sewn(piece.owner, other.owner, offset) { continue }

      shift = @pitch.written_place(offset)
      moved = Piece { ..other, from: other.from + shift, to: other.to + shift }
      if clash(piece, moved, near * @scale, may_cross) { return true }
    }
  }

  false
}

// Whether the chart has a copy of one knot, and a different knot that's the other's copy this many
// dots further on.
fn Crowd.are_both_sewn(self, one: Owner, other: Owner, offset: Dot) -> Bool {
  -one.across * @repeat.columns < offset.column < other.across * @repeat.columns
    and -one.down * @repeat.rows < offset.row < other.down * @repeat.rows
    and (one.knot != other.knot or offset != Dot { column: 0, row: 0 })
}

// If two ties are steep to each other wherever they're near, and neither turns back there, then
// they cross.
fn clash(a: Piece, b: Piece, reach: F64, may_cross: Bool) -> Bool {
  if may_cross and a.heading.cross(b.heading).abs() >= least_sine {
    return a.turns_back_near(b, reach) or b.turns_back_near(a, reach)
  }

  (a.splits(b) and b.splits(a))
    or min(
      min(a.distance_to(b.from), a.distance_to(b.to)),
      min(b.distance_to(a.from), b.distance_to(a.to)),
    ) < reach
}

fn Piece.turns_back_near(self, other: Piece, reach: F64) -> Bool {
  @came.cross(other.heading) * @heading.cross(other.heading) < 0.0
    and other.distance_to(@from) < reach
}

// Whether the other piece's ends are on opposite sides of this one's line.
fn Piece.splits(self, other: Piece) -> Bool {
  @heading.cross(other.from - @from) * @heading.cross(other.to - @from) < 0.0
}

fn Piece.distance_to(self, place: Vec2<F64>) -> F64 { route.distance(place, @from, @to) }
