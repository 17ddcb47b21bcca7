// How one picture draws the dots and the ties: how thick, and along which routes. Lengths are in
// micrometers.
import vectors { Vec2 }
import ./pattern { Pitch, Repeat, Tie }
import ./route { Route, route_of }

// How many of a line's width, and of a dot's radius, make up the scale.
pub const lines_per_scale = 12.0
pub const radii_per_scale = 11.0

// Where each tie that leaves its usual route turns, from its start, by the tie's first copy.
pub type Detours = Map<Tie, List<Vec2<F64>>>

// `scale` is the spacing that the dots and lines are sized for.
pub data Pen { repeat: Repeat, pitch: Pitch, scale: F64, detours: Detours }

pub fn Pen.line_width(self) -> F64 { @scale / lines_per_scale }
pub fn Pen.dot_radius(self) -> F64 { @scale / radii_per_scale }

pub fn Pen.route(self, tie: Tie) -> Route {
  turns = @detours.get(@repeat.first_copy(tie)) else return route_of(@pitch, tie, @scale)
  start = @pitch.written_place(tie.from)
  :line([start] + turns.map(turn => start + turn) + [@pitch.written_place(tie.to)])
}
