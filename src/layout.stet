// Where the gathered points lie. Every repeat has the same arrangement.
import ./gather { Gathering }
import ./pattern { Dot, Pattern, Tie }

// A place on the gathered cloth, in micrometers.
pub data Spot { x: Int, y: Int }

pub type Extent = Int where it >= 1

pub data Layout {
  pattern: Pattern,
  gathering: Gathering,
  // The size of one repeat, once it's gathered.
  width: Extent,
  height: Extent,
  // Where each family's point of the first repeat lies.
  places: Map<Int, Spot>,
  // If a fullness has pulled it wider than the cloth can open, its width with no fullness. That's
  // none too if the ties gather it to nothing.
  usual_width: Extent? = none,
}

// A dot's position depends only on its point, so tied dots can't come apart.
pub fn Layout.position(self, dot: Dot) -> Spot {
  claim result.x == @x_of(dot) and result.y == @y_of(dot)

  point = @gathering.point_of(dot)
  first = @places.get(point.family) else panic("every family has a place")
  Spot { x: first.x + point.across * @width, y: first.y + point.down * @height }
}

// A dot's position, in exact arithmetic.
pub spec fn Layout.x_of(self, dot: Dot) -> Int {
  (@places.get(@gathering.family_of(dot))?.x else 0) + @gathering.across_of(dot) * @width
}

pub spec fn Layout.y_of(self, dot: Dot) -> Int {
  (@places.get(@gathering.family_of(dot))?.y else 0) + @gathering.down_of(dot) * @height
}

pub proof fn one_point_has_one_position(layout: Layout, tie: Tie) {
  require layout.gathering.joins(tie)
  claim layout.x_of(tie.from) == layout.x_of(tie.to)
  claim layout.y_of(tie.from) == layout.y_of(tie.to)
}

// The fractions of the flat cloth's width and height that the gathering takes up.
pub fn Layout.shrinkage(self) -> (F64, F64) {
  (1.0 - F64(@width) / F64(@pattern.flat_width()), 1.0 - F64(@height) / F64(@pattern.flat_height()))
}

// For a layout that's pulled too wide, the least fullness that's no wider than usual, in
// hundredths.
pub fn Layout.fullness_to_try(self) -> Int? {
  claim (result is none) == (@usual_width is none)
  claim if result is some(hundredths) and @usual_width is some(usual) {
    (hundredths - 1) * usual < 100 * @pattern.flat_width() <= hundredths * usual
  }

  (100 * @pattern.flat_width()).ceil_div(try @usual_width)
}

pub fn distance(a: Spot, b: Spot) -> F64 { F64(a.x - b.x).hypot(F64(a.y - b.y)) }
