// The rules between the repeats, and the numbers of the columns and rows, as the chart and the
// pages both draw them. Each chooses its own lines. Lengths are in micrometers.
import markup
import ./route { Window }
import ./sheet { mm }

// The first repeat is shaded in this.
pub const shade_color = "#fdeec9"

const rule_color = "#c5d3dc"
const number_color = "#66757f"

// How many of a rule's width make up the scale.
const rules_per_scale = 50.0

// The number of a column or a row, and how far across or down it's written.
pub data Number { line: Int, place: F64 }

// The guides for the columns, or for the rows.
pub data Axis { rules: List<F64>, numbers: List<Number> }

pub data Guides {
  // The rules run right across this, and the numbers are `number_gap` above it and to its left.
  area: Window,
  number_gap: F64,
  columns: Axis,
  rows: Axis,
  scale: F64,
  type_size: F64,
}

// The suffix keeps one page's ids apart from another's.
pub fn Guides.svg(self, id_suffix: Str) -> Html {
  (low, high) = (@area.low, @area.high)
  var rules = "", numbers = List<Html>()
  for x in @columns.rules { rules.add("M{mm(x)} {mm(low.y)}V{mm(high.y)}") }
  for y in @rows.rules { rules.add("M{mm(low.x)} {mm(y)}H{mm(high.x)}") }
  for one in @columns.numbers {
    numbers.push(one.text(one.place, low.y - @number_gap, "middle"))
  }

  // A digit's middle is about a third of the type's size above its baseline.
  for one in @rows.numbers {
    numbers.push(one.text(low.x - @number_gap, one.place + @type_size / 3.0, "end"))
  }

  """
    <path id='rules{id_suffix}' d="{rules}" stroke="{rule_color}" stroke-width="{mm(@scale / rules_per_scale)}"/>
    <g id='numbers{id_suffix}' font-size="{mm(@type_size)}" fill="{number_color}">
    {numbers}</g>

    """
}

fn Number.text(self, x: F64, y: F64, anchor: Str) -> Html {
  "<text x='{mm(x)}' y='{mm(y)}' text-anchor='{anchor}'>{@line}</text>\n"
}
