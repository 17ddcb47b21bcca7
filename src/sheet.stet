// A Sheet is the chart's or the preview's whole picture, at true size, with a heading and a ruler.
// The printed pages have a frame of their own, but share the ruler, the colors and `mm`. SVG units
// are millimeters, and all that's passed in is in micrometers.
import markup
import vectors { Vec2 }
import ./length { Unit }
import ./report { Warning }

pub const ink = "#33302e"
pub const alarm = "#d3182a"

// The room for a heading, in multiples of its type size.
const heading_width = 44.0

pub data Sheet {
  title: Text,
  captions: List<Text>,
  warnings: List<Warning>,
  unit: Unit,
  // The drawing's size, from its own 0,0, and how far it may spill over each edge.
  width: F64,
  height: F64,
  spill: F64,
}

pub fn mm(micrometers: F64) -> Text { (micrometers / 1000.0).to_fixed(3).without_trailing_zeros() }
pub fn pair(place: Vec2<F64>) -> Text { "{mm(place.x)} {mm(place.y)}" }

// The type grows with the drawing, so that it can be read when the whole sheet is in view.
pub fn Sheet.type_size(self) -> F64 { max(3200.0, max(@width, @height) / 60.0) }

pub fn Sheet.svg(self, drawing: Html) -> Text {
  size = @type_size()
  margin = 3.0 * size
  var lines = @captions.map(caption => (caption, Text(ink)))
  for warning in @warnings { lines.push((warning.words, alarm)) }

  var heading = List<Html>(), baseline = margin + size
  for (line, color) in lines {
    baseline += 1.6 * size
    heading.push("<text x='{mm(margin)}' y='{mm(baseline)}' fill='{color}'>{line}</text>\n")
  }

  (left, top) = (margin + @spill, baseline + margin + @spill)
  sheet_width = 2.0 * margin + max(@width + 2.0 * @spill, heading_width * size)
  ruler_top = top + @height + @spill + 2.0 * size
  sheet_height = ruler_top + margin
  picture: Html = """
    <svg xmlns="http://www.w3.org/2000/svg" width="{mm(sheet_width)}mm" height="{mm(sheet_height)}mm" viewBox="0 0 {mm(sheet_width)} {mm(sheet_height)}" font-family="sans-serif" font-size="{mm(size)}" fill="{ink}">
    <rect width="100%" height="100%" fill="#fff"/>
    <text x="{mm(margin)}" y="{mm(margin + 0.5 * size)}" font-size="{mm(1.6 * size)}" font-weight="bold">{@title}</text>
    {heading}<g transform="translate({mm(left)} {mm(top)})" stroke-linecap="round" stroke-linejoin="round">
    {drawing}</g>
    {ruler("ruler", @unit, size, left, ruler_top)}
    </svg>

    """
  picture.xml()
}

// A known length, by which to check that a print wasn't scaled.
pub fn ruler(id: Str, unit: Unit, type_size: F64, left: F64, top: F64) -> Html {
  length = if unit is :inches { 50_800 } else { 50_000 }
  (tick, right) = (0.4 * type_size, left + F64(length))
  """
    <path id='{id}' d="M{mm(left)} {mm(top - tick)}V{mm(top)}H{mm(right)}V{mm(top - tick)}" fill="none" stroke="{ink}" stroke-width="{mm(tick / 5.0)}"/>
    <text x="{mm(right + 2.0 * tick)}" y="{mm(top)}">{unit.show(length)} when printed at 100%</text>
    """
}
