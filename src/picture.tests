// Reads places back out of the SVG that the program writes, in micrometers.
import vectors { Vec2 }
import ./layout { Spot }
import ./model
import ./pattern { Dot, Pattern }
import ./plan { Plan }

pub fn micrometers(millimeters: Str) -> Int {
  number = millimeters.to_float() else panic("it isn't a number")
  (number * 1000.0).round().to_int() else panic("it isn't finite")
}

// Where a dot should be marked, if the spacings are whole micrometers.
pub fn spot_of(given: Pattern, dot: Dot) -> Spot {
  Spot { x: dot.column * given.pitch.across.rounded, y: dot.row * given.pitch.down.rounded }
}

// The first attribute of this name.
pub fn attribute(svg: Str, name: Str) -> Text {
  quoted = svg.cut_text(" {name}=").1 else panic("the attribute is missing")
  quoted[1..].cut_text(quoted[..1]).0
}

// The attributes of the element with this id.
pub fn element(svg: Str, id: Str) -> Text {
  (svg.cut_text(" id='{id}'").1 else panic("the element is missing")).cut('>').0
}

// The elements of the SVG group with this id, which are on a line each.
pub fn lines_in_group(svg: Str, id: Str) -> List<Text> {
  group = svg.cut_text("<g id='{id}'").1 else panic("the group is missing")
  group.cut_text("</g>").0.lines()[1..].map(line => Text(line))
}

pub fn centers(svg: Str, id: Str) -> List<Spot> {
  lines_in_group(svg, id).map(circle => Spot {
    x: micrometers(attribute(circle, "cx")),
    y: micrometers(attribute(circle, "cy")),
  })
}

const separators = ascii_set("LQCZ \n")

fn pairs(text: Str) -> List<Spot> {
  numbers = text.split_in(separators).filter(word => word != "").map(word => micrometers(word))
  numbers.chunks(2).map(pair => Spot { x: pair[0], y: pair[1] })
}

// Each unbroken line of a path, as the places that it names, including a curve's control points.
pub fn strokes(path: Str) -> List<List<Spot>> {
  attribute(path, "d").split('M').list()[1..].map(stroke => pairs(stroke))
}

// The straight pieces that a path of one line is drawn with. A curve is cut into short ones.
pub fn pieces(path: Str) -> List<(Vec2<F64>, Vec2<F64>)> {
  [stroke] = strokes(path) else panic("it isn't one line")
  var corners = stroke.map(spot => Vec2 { x: F64(spot.x), y: F64(spot.y) })
  if attribute(path, "d").contains("Q") {
    [start, bend, end] = copy corners else panic("it isn't one curve")
    corners = List.filled_by(65, at => {
      part = F64(at) / 64.0
      start * (1.0 - part).powi(2) + bend * (2.0 * part * (1.0 - part)) + end * part.powi(2)
    })
  }

  List.filled_by(corners.size - 1, at => (corners[at], corners[at + 1]))
}

pub fn distance_to(piece: (Vec2<F64>, Vec2<F64>), spot: Spot) -> F64 {
  (along, offset) = (piece.1 - piece.0, Vec2 { x: F64(spot.x), y: F64(spot.y) } - piece.0)
  (offset - along * (offset.dot(along) / along.length_squared()).clamp(0.0, 1.0)).length()
}

// Whether a millimeter of the drawing is a millimeter of paper.
pub fn is_true_size(svg: Str) -> Bool {
  (width, height) = (attribute(svg, "width"), attribute(svg, "height"))
  width.ends_with("mm")
    and height.ends_with("mm")
    and attribute(svg, "viewBox") == "0 0 {width} {height}".replace("mm", "")
    and svg.count("transform") == 1
    and svg.count("viewBox") == 1
    and drawing_origin(svg) is not none
}

// Where the drawing's 0,0 is on the page. It's none if the drawing is more than just moved.
pub fn drawing_origin(svg: Str) -> Spot? {
  transform = attribute(svg, "transform")
  (inside, rest) = (try transform.strip_prefix("translate(")).cut(')')
  if rest == "" { pairs(inside).first() } else { none }
}

// Whether these places of the drawing are all on the paper.
pub fn shows(svg: Str, spots: [Spot]) -> Bool {
  origin = drawing_origin(svg) else return false
  corner = pairs(attribute(svg, "viewBox"))[1]
  spots.all(spot => 0 < origin.x + spot.x < corner.x and 0 < origin.y + spot.y < corner.y)
}

// The places where a tie all but touches one of another knot, and doesn't go straight across it.
// This walks along each tie's whole path in small steps. `svg` is the chart, or a page, whose ties
// may be cut and so have to be given whole.
pub fn ties_run_together(planned: Plan, svg: Str, whole_ties: List<Text>? = none) -> List<Spot> {
  given = planned.layout.pattern
  group = svg.cut_text("<g id='ties").1 else panic("the ties are missing")
  width = micrometers(attribute(group, "stroke-width"))
  paths = whole_ties else lines_in_group(svg, "ties")
  lines = paths.map(path => pieces(path))
  knots = lines.map(line => model.linked_dots(given, Dot {
    column: whole(line[0].0.x / F64(given.pitch.across.rounded)),
    row: whole(line[0].0.y / F64(given.pitch.down.rounded)),
  }))

  var found = List<Spot>()
  for at, line in lines {
    (steps, reach) = (steps_along(line, F64(width) / 4.0), 1.4 * F64(width))
    for other_at, other in lines {
      if not are_about(line, other, reach) or knots[at] == knots[other_at] { continue }

      // The last step that was clear of the other line, and which side of it that was on.
      var clear = -1, side: Bool? = none
      for step, spot in steps {
        nearest = other.min_by(piece => distance_to(piece, spot)) else panic("a line has a piece")
        if distance_to(nearest, spot) < reach {
          if step == 0 or step == steps.size - 1 { found.push(spot) }
          continue
        }

        is_left =
          (nearest.1 - nearest.0).cross(Vec2 { x: F64(spot.x), y: F64(spot.y) } - nearest.0) > 0.0

        // Lines that cross at 30 degrees are this close for 5.6 widths.
        if step > clear + 1 and (side == is_left or step - clear > 4 * 7) { found.push(spot) }
        (clear, side) = (step, is_left)
      }
    }
  }

  found
}

fn steps_along(line: [(Vec2<F64>, Vec2<F64>)], step: F64) -> List<Spot> {
  var places = List<Vec2<F64>>(), ahead = 0.0
  for (from, to) in line {
    length = (to - from).length()
    while ahead < length {
      places.push(from.mix(to, ahead / length))
      ahead += step
    }

    ahead -= length
  }

  places.map(place => Spot { x: whole(place.x), y: whole(place.y) })
}

fn whole(number: F64) -> Int { number.round().to_int() else panic("it isn't finite") }

// Whether the boxes around two lines come within reach.
fn are_about(a: [(Vec2<F64>, Vec2<F64>)], b: [(Vec2<F64>, Vec2<F64>)], reach: F64) -> Bool {
  ((a_low, a_high), (b_low, b_high)) = (box_around(a), box_around(b))
  gap = (a_low - b_high).max(b_low - a_high)
  gap.x < reach and gap.y < reach
}

fn box_around(line: [(Vec2<F64>, Vec2<F64>)]) -> (Vec2<F64>, Vec2<F64>) {
  var low = line[0].0, high = line[0].0
  for (_, to) in line { (low, high) = (low.min(to), high.max(to)) }
  (low, high)
}
