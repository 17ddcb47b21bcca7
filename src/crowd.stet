// Finds where the ties of different knots would run together on the chart, or touch without
// crossing. It holds one copy of each tie, and compares it with the others in every repeat that has
// them, so the work doesn't grow with the panel. Lengths are in micrometers.
import vectors { Vec2 }
import ./pattern { Dot, Pitch, Repeat }
import ./pen
import ./plan { Copies, Owner }
import ./route

// Two ties are near if their middles are closer than this part of the scale. That's two lines'
// widths, so ties that aren't near have a line's width of paper between them.
const near = 2.0 / pen.lines_per_scale

// Ties that are near have to cross, at an angle with at least this sine. It's 30 degrees.
const least_sine = 0.5

// A piece spans at most this part of a spacing each way. So if two are near, their middles are in
// the same cell of the grid, or in neighboring ones.
const longest_piece = 0.8

// The positions in a crowd of some pieces that were added one after another.
pub data PieceRange { first: Size, end: Size }

// A cell's index in its repeat, and the block of the grid that it's in. The blocks keep the far
// ends of a very long tie from being compared.
data Shelf { index: Size, across: Int, down: Int }

// A straight part of a tie. `heading` and `came` are its direction and that of the part before it.
data Piece {
  from: Vec2<F64>,
  to: Vec2<F64>,
  heading: Vec2<F64>,
  came: Vec2<F64>,
  cell: Dot,
  owner: Owner,
}

pub type Crowd {
  pub readonly repeat: Repeat,
  pub readonly pitch: Pitch,
  pub readonly scale: F64,
  pieces: List<Piece> = [],
  // Cells that are this many columns or rows apart are never on one another in any two copies.
  sewn_columns: Int,
  sewn_rows: Int,
  // The positions in `pieces`.
  shelves: Map<Shelf, List<Size>> = Map(),
}

// `most` is the most times that any knot is sewn, each way.
pub fn Crowd.new(repeat: Repeat, pitch: Pitch, scale: F64, most: Copies) -> Crowd {
  Crowd {
    repeat,
    pitch,
    scale,
    sewn_columns: most.across * repeat.columns,
    sewn_rows: most.down * repeat.rows,
  }
}

fn Crowd.shelf(self, cell: Dot) -> Shelf {
  Shelf {
    index: @repeat.index_of(cell),
    across: cell.column.floor_div(2 * @sewn_columns),
    down: cell.row.floor_div(2 * @sewn_rows),
  }
}

// Adds a tie that's drawn through these places.
pub fn Crowd.add(edit self, places: [Vec2<F64>], owner: Owner) -> PieceRange {
  first = @pieces.size
  for at in 1..places.size {
    @add_leg(places[max(at - 2, 0)], places[at - 1], places[at], owner)
  }

  @since(first)
}

// Adds the part of a tie from one corner to the next. `before` is the corner before those, or
// `from` again if there's none.
pub fn Crowd.add_leg(edit self, before: Vec2<F64>, from: Vec2<F64>, to: Vec2<F64>, owner: Owner) {
  heading = (to - from).normalize_or_zero()
  count = (@pitch.in_spacings(to - from).max_abs_component() / longest_piece).ceil().to_int()
    else panic("a tie is finite")
  var came = (from - before).normalize_or_zero()
  for at in 0..count {
    (start, end) = (from.mix(to, F64(at) / F64(count)), from.mix(to, F64(at + 1) / F64(count)))
    cell = @pitch.cell_at((start + end) / 2.0)
    shelf = @shelf(cell)
    @shelves.get_or_insert(shelf, []).push(@pieces.size)
    @pieces.push(Piece { from: start, to: end, heading, came, cell, owner })
    came = heading
  }
}

pub fn Crowd.size(self) -> Size { @pieces.size }

// The pieces that were added since the crowd had this size.
pub fn Crowd.since(self, size: Size) -> PieceRange { PieceRange { first: size, end: @pieces.size } }

// Takes back all but this many pieces.
pub fn Crowd.truncate(edit self, size: Size) {
  for piece in @pieces[size..] {
    shelf = @shelf(piece.cell)
    _ = @shelves[shelf].pop()
  }

  @pieces.truncate(size)
}

// Whether the pieces in this range can be told from every other knot's. Without `may_cross`, they
// have to keep away from those altogether.
pub fn Crowd.is_clear(self, range: PieceRange, may_cross: Bool = true) -> Bool {
  for piece in @pieces[range.first..range.end] {
    for down in -1..=1 {
      for right in -1..=1 {
        if @clashes_in(piece.cell.step(right, down), piece, may_cross) { return false }
      }
    }
  }

  true
}

// Whether the piece clashes with one that some repeat has in this cell.
fn Crowd.clashes_in(self, cell: Dot, piece: Piece, may_cross: Bool) -> Bool {
  // The cells that a copy could lay on this one are in this block, or the next one either way.
  first = @shelf(cell.step(-@sewn_columns, -@sewn_rows))
  for (right, down) in [(0, 0), (1, 0), (0, 1), (1, 1)] {
    shelf = Shelf { ..first, across: first.across + right, down: first.down + down }
    shelved = @shelves.get(shelf) else continue
    for at in shelved {
      other = @pieces[at]
      offset = Dot { column: cell.column - other.cell.column, row: cell.row - other.cell.row }
      if not @are_both_sewn(piece.owner, other.owner, offset) { continue }

      shift = @pitch.written_place(offset)
      moved = Piece { ..other, from: other.from + shift, to: other.to + shift }
      if clash(piece, moved, near * @scale, may_cross) { return true }
    }
  }

  false
}

// Whether the chart has a copy of one knot, and a different knot that's the other's copy this many
// dots further on.
fn Crowd.are_both_sewn(self, one: Owner, other: Owner, offset: Dot) -> Bool {
  -one.copies.across * @repeat.columns < offset.column < other.copies.across * @repeat.columns
    and -one.copies.down * @repeat.rows < offset.row < other.copies.down * @repeat.rows
    and (one.knot != other.knot or offset != Dot { column: 0, row: 0 })
}

// If two ties are steep to each other wherever they're near, and neither turns back there, then
// they cross.
fn clash(a: Piece, b: Piece, clearance: F64, may_cross: Bool) -> Bool {
  if may_cross and a.heading.cross(b.heading).abs() >= least_sine {
    return a.turns_back_near(b, clearance) or b.turns_back_near(a, clearance)
  }

  (a.splits(b) and b.splits(a))
    or min(
      min(a.distance_to(b.from), a.distance_to(b.to)),
      min(b.distance_to(a.from), b.distance_to(a.to)),
    ) < clearance
}

fn Piece.turns_back_near(self, other: Piece, clearance: F64) -> Bool {
  @came.cross(other.heading) * @heading.cross(other.heading) < 0.0
    and other.distance_to(@from) < clearance
}

// Whether the other piece's ends are on opposite sides of this one's line.
fn Piece.splits(self, other: Piece) -> Bool {
  @heading.cross(other.from - @from) * @heading.cross(other.to - @from) < 0.0
}

fn Piece.distance_to(self, place: Vec2<F64>) -> F64 { route.distance(place, @from, @to) }
