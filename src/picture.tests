// Reads places back out of the SVG that the program writes, in micrometers.
import vectors { Vec2 }
import ./layout { Spot }

pub fn micrometers(millimeters: Str) -> Int {
  number = millimeters.to_float() else panic("it isn't a number")
  (number * 1000.0).round().to_int() else panic("it isn't finite")
}

// The first attribute of this name.
pub fn attribute(svg: Str, name: Str) -> Text {
  quoted = svg.cut_text(" {name}=").1 else panic("the attribute is missing")
  quoted[1..].cut_text(quoted[..1]).0
}

// The attributes of the element with this id.
pub fn element(svg: Str, id: Str) -> Text {
  (svg.cut_text(" id='{id}'").1 else panic("the element is missing")).cut('>').0
}

// The elements of the SVG group with this id, which are on a line each.
pub fn lines_in_group(svg: Str, id: Str) -> List<Text> {
  group = svg.cut_text("<g id='{id}'").1 else panic("the group is missing")
  group.cut_text("</g>").0.lines()[1..].map(line => Text(line))
}

pub fn centers(svg: Str, id: Str) -> List<Spot> {
  lines_in_group(svg, id).map(circle => Spot {
    x: micrometers(attribute(circle, "cx")),
    y: micrometers(attribute(circle, "cy")),
  })
}

const separators = ascii_set("LQCZ \n")

fn pairs(text: Str) -> List<Spot> {
  numbers = text.split_in(separators).filter(word => word != "").map(word => micrometers(word))
  numbers.chunks(2).map(pair => Spot { x: pair[0], y: pair[1] })
}

// Each unbroken line of a path, as the places that it names, including a curve's control points.
pub fn strokes(path: Str) -> List<List<Spot>> {
  attribute(path, "d").split('M').list()[1..].map(stroke => pairs(stroke))
}

// The straight pieces that a path of one line is drawn with. A curve is cut into short ones.
pub fn pieces(path: Str) -> List<(Vec2<F64>, Vec2<F64>)> {
  [stroke] = strokes(path) else panic("it isn't one line")
  var corners = stroke.map(spot => Vec2 { x: F64(spot.x), y: F64(spot.y) })
  if attribute(path, "d").contains("Q") {
    [start, bend, end] = copy corners else panic("it isn't one curve")
    corners = List.filled_by(65, at => {
      part = F64(at) / 64.0
      start * (1.0 - part).powi(2) + bend * (2.0 * part * (1.0 - part)) + end * part.powi(2)
    })
  }

  List.filled_by(corners.size - 1, at => (corners[at], corners[at + 1]))
}

pub fn distance_to(piece: (Vec2<F64>, Vec2<F64>), spot: Spot) -> F64 {
  (along, offset) = (piece.1 - piece.0, Vec2 { x: F64(spot.x), y: F64(spot.y) } - piece.0)
  (offset - along * (offset.dot(along) / along.length_squared()).clamp(0.0, 1.0)).length()
}

// Whether a millimeter of the drawing is a millimeter of paper.
pub fn is_true_size(svg: Str) -> Bool {
  (width, height) = (attribute(svg, "width"), attribute(svg, "height"))
  width.ends_with("mm")
    and height.ends_with("mm")
    and attribute(svg, "viewBox") == "0 0 {width} {height}".replace("mm", "")
    and svg.count("transform") == 1
    and svg.count("viewBox") == 1
    and drawing_origin(svg) is not none
}

// Where the drawing's 0,0 is on the page. It's none if the drawing is more than just moved.
pub fn drawing_origin(svg: Str) -> Spot? {
  transform = attribute(svg, "transform")
  (inside, rest) = (try transform.strip_prefix("translate(")).cut(')')
  if rest == "" { pairs(inside).first() } else { none }
}

// Whether these places of the drawing are all on the paper.
pub fn shows(svg: Str, spots: [Spot]) -> Bool {
  origin = drawing_origin(svg) else return false
  corner = pairs(attribute(svg, "viewBox"))[1]
  spots.all(spot => 0 < origin.x + spot.x < corner.x and 0 < origin.y + spot.y < corner.y)
}
