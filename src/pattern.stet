// One repeat of a smocking pattern, and the file that describes it:
//
//     repeat 2 x 2           # columns and rows of dots
//     spacing 10mm x 15mm    # between columns and between rows, or one length for both
//     tie 0,0 1,0            # two or more dots, each as COLUMN,ROW
//     tie 1,1 2,1            # column 2 is column 0 of the next repeat
import vectors { Vec2 }
import ./spacing { Spacing }

pub const max_repeat_side = 100
pub const max_tie_reach = 10_000

// A count of columns or rows.
pub type RepeatSide = Int where 1 <= it <= max_repeat_side

// A dot on the endless grid. Columns go right and rows go down, from the first repeat's top left.
pub data Dot { column: Int, row: Int }

pub Dot is Shown {
  fn text(self) -> Text { "{@column},{@row}" }
}

pub fn Dot.step(self, right: Int, down: Int) -> Dot {
  Dot { column: @column + right, row: @row + down }
}

pub fn Dot.beside(self) -> [Dot; 4] { [@step(1, 0), @step(0, 1), @step(-1, 0), @step(0, -1)] }

pub data Tie { from: Dot, to: Dot }

// The dots that one repeat has. They're indexed in reading order.
pub data Repeat { columns: RepeatSide, rows: RepeatSide }

pub fn Repeat.dot_count(self) -> Size { @columns * @rows }

pub fn Repeat.dot_at(self, index: Size) -> Dot {
  Dot { column: index % @columns, row: index / @columns }
}

pub fn Repeat.dots(self) -> List<Dot> { List.filled_by(@dot_count(), index => @dot_at(index)) }

// Returns the index that a dot has within whichever repeat it's in.
pub fn Repeat.index_of(self, dot: Dot) -> Size {
  dot.row.floor_mod(@rows) * @columns + dot.column.floor_mod(@columns)
}

// Returns the matching dot of the repeat that's this many to the right and down.
pub fn Repeat.moved(self, dot: Dot, across: Int, down: Int) -> Dot {
  Dot { column: dot.column + across * @columns, row: dot.row + down * @rows }
}

pub fn Repeat.moved_tie(self, tie: Tie, across: Int, down: Int) -> Tie {
  Tie { from: @moved(tie.from, across, down), to: @moved(tie.to, across, down) }
}

// The copy of a tie that begins in the first repeat.
pub fn Repeat.first_copy(self, tie: Tie) -> Tie {
  @moved_tie(tie, -tie.from.column.floor_div(@columns), -tie.from.row.floor_div(@rows))
}

// Whether `first` is the first repeat's counterpart of the dot.
pub spec fn Repeat.is_first_copy(self, first: Dot, dot: Dot) -> Bool {
  first.column == dot.column.floor_mod(@columns) and first.row == dot.row.floor_mod(@rows)
}

// Going by whole repeats changes which repeat a column or a row is in, but not its place there.
pub proof fn whole_repeats(line: Int, repeats: Int, side: RepeatSide) {
  claim (line + repeats * side).floor_div(side) == line.floor_div(side) + repeats
  claim (line + repeats * side).floor_mod(side) == line.floor_mod(side)
}

pub data Pattern { repeat: Repeat, pitch: Pitch, ties: List<Tie> }

// The size of one repeat before it's gathered, in micrometers.
pub fn Pattern.flat_width(self) -> Int { @repeat.columns * @pitch.across.rounded }
pub fn Pattern.flat_height(self) -> Int { @repeat.rows * @pitch.down.rounded }

pub fn Pattern.flat_size(self) -> Vec2<F64> {
  Vec2 { x: F64(@flat_width()), y: F64(@flat_height()) }
}

// The spacing between the columns, and between the rows.
pub data Pitch { across: Spacing, down: Spacing }

// Where the estimate takes a dot to be on the flat cloth, in micrometers.
pub fn Pitch.rounded_place(self, dot: Dot) -> Vec2<F64> {
  Vec2 { x: F64(dot.column * @across.rounded), y: F64(dot.row * @down.rounded) }
}

pub fn Pitch.rounded_gap(self, from: Dot, to: Dot) -> Vec2<F64> {
  @rounded_place(to) - @rounded_place(from)
}

// Where a dot is marked on the flat cloth, in micrometers.
pub fn Pitch.written_place(self, dot: Dot) -> Vec2<F64> {
  Vec2 { x: F64(dot.column) * @across.unrounded, y: F64(dot.row) * @down.unrounded }
}

// A distance on the chart, in columns and rows.
pub fn Pitch.in_spacings(self, gap: Vec2<F64>) -> Vec2<F64> {
  Vec2 { x: gap.x / @across.unrounded, y: gap.y / @down.unrounded }
}

// The dot at the top left of the cell that a place is in.
pub fn Pitch.cell_at(self, place: Vec2<F64>) -> Dot {
  spacings = @in_spacings(place)
  Dot {
    column: spacings.x.floor().to_int() else panic("the chart is finite"),
    row: spacings.y.floor().to_int() else panic("the chart is finite"),
  }
}

// The pictures scale their dots and lines by this.
pub fn Pattern.closest_spacing(self) -> F64 { F64(min(@pitch.across.rounded, @pitch.down.rounded)) }

pub table Mistake | message: Str {
  unknown_line    | "expected a line that begins with repeat, spacing or tie"
  bad_repeat      | "expected columns and rows from 1 to 100, as in `repeat 2 x 2`"
  bad_spacing     | "expected one or two lengths from 1mm to 1 km, as in `spacing 10mm x 15mm`"
  bad_dot         | "expected dots as COLUMN,ROW from -10000 to 10000, as in `tie 0,0 1,0`"
  short_tie       | "a tie needs at least two different dots"
  second_repeat   | "the repeat was already given"
  second_spacing  | "the spacing was already given"
  no_repeat       | "the pattern needs a line such as `repeat 2 x 2`"
  no_spacing      | "the pattern needs a line such as `spacing 10mm`"
}

// `line` is none if the mistake is something that the file lacks.
pub data BadPattern { line: Int?, mistake: Mistake }

pub fn parse(text: Str) -> Pattern {
  var repeat: Repeat? = none, pitch: Pitch? = none, ties = List<Tie>()
  unix_text = text.trim_prefix("\u{feff}").replace("\r\n", "\n").replace("\r", "\n")
  for index, line in unix_text.lines() {
    content = line.cut('#').0.trim()
    keyword = content.words().first() else continue
    rest = content.trim_prefix(keyword)
    {
      match keyword {
        "repeat" if repeat is not none => fail Mistake.second_repeat
        "repeat" => repeat = parse_repeat(rest) else fail Mistake.bad_repeat
        "spacing" if pitch is not none => fail Mistake.second_spacing
        "spacing" => pitch = parse_pitch(rest) else fail Mistake.bad_spacing
        "tie" => ties.append(parse_ties(rest))
        else => fail Mistake.unknown_line
      }
    } catch mistake {
      fail BadPattern { line: index + 1, mistake }
    }
  }

  given_repeat = repeat else fail BadPattern { line: none, mistake: :no_repeat }
  given_pitch = pitch else fail BadPattern { line: none, mistake: :no_spacing }
  Pattern { repeat: given_repeat, pitch: given_pitch, ties }
}

fn parse_repeat(text: Str) -> Repeat? {
  (columns, rows) = text.cut('x')
  Repeat { columns: try parse_side(columns), rows: try parse_side(try rows) }
}

fn parse_side(text: Str) -> RepeatSide? { RepeatSide.of(try text.trim().to_int()) }

fn parse_pitch(text: Str) -> Pitch? {
  (across, down) = text.cut('x')
  Pitch { across: try spacing.parse(across), down: try spacing.parse(down else across) }
}

// Ties each dot on the line to the next.
fn parse_ties(text: Str) -> List<Tie> {
  var dots = List<Dot>()
  for word in text.words() { dots.push(parse_dot(word) else fail Mistake.bad_dot) }
  dots.dedup()
  if dots.size < 2 { fail Mistake.short_tie }
  List.filled_by(dots.size - 1, at => Tie { from: dots[at], to: dots[at + 1] })
}

fn parse_dot(word: Str) -> Dot? {
  (column, row) = word.cut(',')
  Dot { column: try parse_coordinate(column), row: try parse_coordinate(try row) }
}

fn parse_coordinate(text: Str) -> Int? {
  number = try text.to_int()
  if -max_tie_reach <= number <= max_tie_reach { number } else { none }
}
