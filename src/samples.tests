// Patterns and helpers that several modules' tests share.
import random
import ./layout { Layout }
import ./length { Micrometers }
import ./model
import ./pattern { Dot, Pattern, Pitch, Repeat, Tie }
import ./plan { Panel, Plan }
import ./relax
import ./spacing { RoundedSpacing }

pub const honeycomb = "repeat 2 x 2\nspacing 10mm\ntie 0,0 1,0\ntie 1,1 2,1\n"
pub const bodice = "repeat 2 x 2\nspacing 10mm x 15mm\ntie 0,0 1,0\ntie 1,1 2,1"

pub fn dot(column: Int, row: Int) -> Dot { Dot { column, row } }

// Spacings that are whole micrometers.
pub fn pitch_of(across: RoundedSpacing, down: RoundedSpacing) -> Pitch {
  Pitch {
    across: spacing.parse(in_mm(across)) else panic("it's in range"),
    down: spacing.parse(in_mm(down)) else panic("it's in range"),
  }
}

pub fn pattern_of(
  repeat: Repeat,
  spacings: (RoundedSpacing, RoundedSpacing),
  ties: [Tie],
) -> Pattern {
  Pattern { repeat, pitch: pitch_of(spacings.0, spacings.1), ties }
}

pub fn in_mm(micrometers: Int) -> Text {
  "{micrometers / 1000}.{(micrometers % 1000).zero_pad(3)}mm"
}

pub fn pattern_file(given: Pattern) -> Text {
  "repeat {given.repeat.columns} x {given.repeat.rows}\n"
    + "spacing {in_mm(given.pitch.across.rounded)} x {in_mm(given.pitch.down.rounded)}\n"
    + given.ties.map(tie => "tie {tie.from} {tie.to}\n").join("")
}

pub fn plan_for(text: Str, width: Micrometers, height: Micrometers) -> Plan {
  Plan(relax.relax(pattern.parse(text)), Panel { width, height })
}

// A generated pattern. It's small, so that its ties often meet, and they reach into the repeats on
// every side.
pub data Sketch { columns: Side, rows: Side, spacings: (UsualSpacing, UsualSpacing), ties: Ties }

pub type Side = Int where 1 <= it <= 4
pub type UsualSpacing = Int where 1000 <= it <= 40_000  // In micrometers.
pub type Coordinate = Int where -1 <= it <= 4
pub type Ties = List<(Coordinate, Coordinate, Coordinate, Coordinate)> where it.size <= 6

pub fn Sketch.pattern(self) -> Pattern {
  ties = @ties.map(ends => Tie { from: dot(ends.0, ends.1), to: dot(ends.2, ends.3) })
  pattern_of(
    Repeat { columns: @columns, rows: @rows },
    @spacings,
    ties.filter(tie => tie.from != tie.to),
  )
}

// The pattern without each tie that would make an endless chain, so that it can always be planned.
pub fn Sketch.sewable(self) -> Pattern { without_endless_chains(@pattern()) }

fn without_endless_chains(drawn: Pattern) -> Pattern {
  var kept = Pattern { ..drawn, ties: [] }
  for tie in drawn.ties {
    kept.ties.push(tie)
    if model.linked_dots(kept, tie.from) is none { _ = kept.ties.pop() }
  }

  kept
}

// A pattern that a Sketch is too tame for. It has up to `side` dots each way, ties that go up to
// `reach` dots, and spacings of up to this many digits of millimeters.
pub fn scattered(seed: u64, side: Int, reach: Int, spacing_digits: Int) -> Pattern {
  var rng = random.new(seed), ties = List<Tie>()
  repeat = Repeat { columns: 1 + rng.below(side), rows: 1 + rng.below(side) }
  for _ in 0..rng.below(repeat.dot_count() + 1) {
    from = dot(rng.below(repeat.columns), rng.below(repeat.rows))
    to = from.step(rng.below(2 * reach + 1) - reach, rng.below(2 * reach + 1) - reach)
    if from != to { ties.push(Tie { from, to }) }
  }

  column_spacing = (1000 + rng.below(9000)) * Int(10).pow(rng.below(spacing_digits))
  row_spacing = (1000 + rng.below(9000)) * Int(10).pow(rng.below(spacing_digits))
  without_endless_chains(pattern_of(repeat, (column_spacing, row_spacing), ties))
}

// A few ties on a plain ground of 9 to 14 dots each way, which is too large for every dot to be an
// anchor. The reach and the spacings are as for `scattered`.
pub fn sparse(seed: u64, reach: Int, spacing_digits: Int) -> Pattern {
  var rng = random.new(~seed), drawn = scattered(seed, side: 14, reach, spacing_digits)
  drawn.repeat = Repeat { columns: 9 + rng.below(6), rows: 9 + rng.below(6) }
  drawn.ties.truncate(rng.below(1 + rng.below(24)))
  without_endless_chains(drawn)
}

// A generated pattern and panel. The panel is a percentage of a gathered repeat each way.
pub data Job { sketch: Sketch, width: Percent, height: Percent }

// A small count, or a term of a fraction.
pub type Part = Int where 1 <= it <= 25

pub type Percent = Int where 1 <= it <= 300

pub fn Job.plan(self) -> Plan {
  plan_of_repeats(relax.relax(@sketch.sewable()), @width, @height)
}

// The fullness that opens a layout to a percentage of its width, but at most to flat.
pub fn fullness_for(usual: Layout, opening: Percent) -> relax.Fullness {
  max(F64(100 * usual.pattern.flat_width()) / F64(opening * usual.width), 1.0)
}

pub fn Job.plan_opened_to(self, opening: Percent) -> Plan {
  given = @sketch.sewable()
  plan_of_repeats(relax.relax(given, fullness_for(relax.relax(given), opening)), @width, @height)
}

fn plan_of_repeats(laid: Layout, width: Percent, height: Percent) -> Plan {
  panel = Panel {
    width: (laid.width * width).ceil_div(100),
    height: (laid.height * height).ceil_div(100),
  }

  Plan(laid, panel)
}

const example_files = embed "../patterns/"

// One of the patterns that come with the program, for 2.5 x 1.7 repeats. It tries each in turn.
pub fn each_example() -> Plan {
  text = example_files[each(0..example_files.size)].1.utf8() else panic("a pattern is text")
  plan_of_repeats(relax.relax(pattern.parse(text)), 250, 170)
}

// Patterns whose ties would lie on one another if each were drawn with no thought for the rest.
pub const slanted_pair = "repeat 8 x 8\nspacing 10mm\ntie 0,0 6,5\ntie 1,1 7,6"
pub const slanted_copies = "repeat 2 x 2\nspacing 10mm\ntie 0,0 6,5"
pub const nested_pleats = "repeat 10 x 2\nspacing 10mm\ntie 0,0 7,0\ntie 1,0 6,0"

pub fn each_with_close_ties() -> Text { each(slanted_pair, slanted_copies, nested_pleats) }

// Up to five ties that reach up to 7 dots, for up to 2 x 2 repeats. The spacings are on either side
// of 10 mm, and are often equal.
pub fn long_ties(seed: u64) -> Plan {
  var rng = random.new(~seed), drawn = scattered(seed, side: 8, reach: 7, spacing_digits: 1)
  across = 5000 + rng.below(20_000)
  down = if rng.below(2) == 0 { across } else { 5000 + rng.below(20_000) }
  laid = relax.relax(pattern_of(drawn.repeat, (across, down), drawn.ties.first_items(5)))
  plan_of_repeats(laid, 1 + rng.below(200), 1 + rng.below(200))
}

// Five pleats inside one another.
pub const crowded =
  "repeat 12 x 1\nspacing 10mm\ntie 0,0 10,0\ntie 1,0 9,0\ntie 2,0 8,0\ntie 3,0 7,0\ntie 4,0 6,0"
