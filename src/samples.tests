// Patterns and helpers that several modules' tests share.
import ./length { Micrometers }
import ./pattern { Dot, Pattern, Repeat, Tie }
import ./plan { Panel, Plan }
import ./relax

pub const honeycomb = "repeat 2 x 2\nspacing 10mm\ntie 0,0 1,0\ntie 1,1 2,1\n"

pub fn dot(column: Int, row: Int) -> Dot { Dot { column, row } }

pub fn plan_for(text: Str, width: Micrometers, height: Micrometers) -> Plan {
  Plan(relax.relax(pattern.parse(text)), Panel { width, height })
}

// The elements of the SVG group with this id, which are on a line each.
pub fn lines_in_group(svg: Str, id: Str) -> List<Text> {
  group = svg.cut_text("<g id='{id}'").1 else panic("the group is missing")
  group.cut_text("</g>").0.lines()[1..].map(line => Text(line))
}

// A generated pattern. It's small, so that its ties often meet, and they reach into the repeats on
// every side.
pub data Sketch { columns: Side, rows: Side, spacings: (Spacing, Spacing), ties: Ties }

pub type Side = Int where 1 <= it <= 4
pub type Spacing = Int where 1000 <= it <= 40_000
pub type Coordinate = Int where -1 <= it <= 4
pub type Ties = List<(Coordinate, Coordinate, Coordinate, Coordinate)> where it.size <= 6

pub fn Sketch.pattern(self) -> Pattern {
  Pattern {
    repeat: Repeat { columns: @columns, rows: @rows },
    column_spacing: @spacings.0,
    row_spacing: @spacings.1,
    ties: @ties
      .map(ends => Tie { from: dot(ends.0, ends.1), to: dot(ends.2, ends.3) })
      .filter(tie => tie.from != tie.to),
  }
}
