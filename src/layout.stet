// Where the gathered points lie. Every repeat has the same arrangement.
import ./gather { Gathering }
import ./pattern { Dot, Pattern, Tie }

// A place on the gathered cloth, in micrometers.
pub data Spot { x: Int, y: Int }

pub type Extent = Int where it >= 1

// How a repeat came to be as wide as it is. If a fullness asks for more than the cloth can open to,
// the layout with no fullness is pulled out to that width.
pub type Opening =
  | relaxed
  | pulled_from(usual_width: Extent)
  | pulled_from_nothing  // With no fullness, the ties gather it to under a micrometer.

pub data Layout {
  pattern: Pattern,
  gathering: Gathering,
  // The size of one repeat, once it's gathered.
  width: Extent,
  height: Extent,
  // Where each family's point of the first repeat lies.
  places: Map<Int, Spot>,
  opening: Opening = :relaxed,
}

// A dot's position depends only on its point, so tied dots can't come apart.
pub fn Layout.position(self, dot: Dot) -> Spot {
  claim result.x == @x_of(dot) and result.y == @y_of(dot)

  point = @gathering.point_of(dot)
  first = @places.get(point.family) else panic("every family has a place")
  Spot { x: first.x + point.across * @width, y: first.y + point.down * @height }
}

// A dot's position, in exact arithmetic.
pub spec fn Layout.x_of(self, dot: Dot) -> Int {
  (@places.get(@gathering.family_of(dot))?.x else 0) + @gathering.across_of(dot) * @width
}

pub spec fn Layout.y_of(self, dot: Dot) -> Int {
  (@places.get(@gathering.family_of(dot))?.y else 0) + @gathering.down_of(dot) * @height
}

pub proof fn one_point_has_one_position(layout: Layout, tie: Tie) {
  require layout.gathering.joins(tie)
  claim layout.x_of(tie.from) == layout.x_of(tie.to)
  claim layout.y_of(tie.from) == layout.y_of(tie.to)
}

// The fractions of the flat cloth's width and height that the gathering takes up.
pub fn Layout.shrinkage(self) -> (F64, F64) {
  (1.0 - F64(@width) / F64(@pattern.flat_width()), 1.0 - F64(@height) / F64(@pattern.flat_height()))
}

pub fn distance(a: Spot, b: Spot) -> F64 { F64(a.x - b.x).hypot(F64(a.y - b.y)) }
