// Lengths as a dressmaker writes them. They're kept in whole micrometers, and are all rounded up,
// so that a panel that's an exact number of spacings is never longer than that many of them. A
// spacing is also kept as it was written, since its rounding would add up along a row of dots.
import big { Integer, Nat }

// Up to a kilometer, which keeps the arithmetic on lengths from overflowing.
pub type Micrometers = Int where 1 <= it <= 1_000_000_000

pub table Unit | micrometers: Int | places: Int {
  mm           | 1_000            | 2
  cm           | 10_000           | 3
  inches       | 25_400           | 3
}

pub fn Unit.suffix(self) -> Str {
  if self is :inches { "in" } else { @name }
}

// Writes a number of micrometers in this unit, without the suffix.
pub fn Unit.number(self, micrometers: Int) -> Text {
  (F64(micrometers) / F64(@micrometers)).to_fixed(@places).without_trailing_zeros()
}

pub fn Unit.show(self, micrometers: Int) -> Text { "{@number(micrometers)} {@suffix()}" }

pub fn Unit.show_size(self, width: Int, height: Int) -> Text {
  "{@number(width)} x {@show(height)}"
}

// A length, and the unit that it was written in.
pub data Length { micrometers: Micrometers, unit: Unit }

pub const length_hint = "a length from 0.001mm to 1 km with its unit, such as 12mm, 1.5cm or 3/8in"

pub Length is Shown, FromText {
  misfit = "must be {length_hint}"

  fn text(self) -> Text { "{@unit.number(@micrometers)}{@unit.suffix()}" }

  fn read(text: Str) -> Length? { parse_length(text) }
}

// A length that hasn't been rounded, as a fraction of micrometers.
pub type Written { numerator: Integer, denominator: Integer }
  claim @numerator.value() > 0 and @denominator.value() > 0

pub Written is Equal

// This many of the length, end to end. Only the total is rounded up.
pub spec fn Written.total(self, count: Int) -> Int {
  (count * @numerator.value()).ceil_div(@denominator.value())
}

pub proof fn more_is_no_shorter(written: Written, fewer: Int, more: Int) {
  claim if fewer <= more { written.total(fewer) <= written.total(more) }
}

pub fn Written.times(self, count: Int) -> Int {
  claim result == @total(count)

  @numerator.mul_int(count).div_rounded(@denominator, :ceiling)?.to_int()
    else panic("a grid's size fits an Int")
}

// The most of this length that fit end to end in another.
pub fn Written.most_in(self, room: Micrometers) -> Int {
  claim @total(result) <= room < @total(result + 1)

  @denominator.mul_int(room).div_rounded(@numerator, :floor)?.to_int()
    else panic("a length is at least half a micrometer")
}

pub fn Written.to_float(self) -> F64 {
  @numerator.divide_to_float(@denominator) else F64.infinity()
}

// Returns none if the length is out of range.
pub fn Written.rounded(self) -> Micrometers? {
  exact = @to_float()
  if exact < 0.5 { return none }
  Micrometers.of(try rounded_up(exact).to_int())
}

// A whole number that the last digit of a product or a quotient has put a hair over stays as it is.
pub fn rounded_up(micrometers: F64) -> F64 { (micrometers * (1.0 - 1e-14)).ceil() }

pub fn parse_length(text: Str) -> Length? {
  (written, unit) = try parse_written(text)
  Length { micrometers: try written.rounded(), unit }
}

// Reads a length such as 12mm, 1.5cm, 3/8in or 1-1/2in.
pub fn parse_written(text: Str) -> (Written, Unit)? {
  unit = try Unit.all.first_where(each_unit => text.ends_with(each_unit.suffix()))
  (amount, denominator) = try parse_amount(text.trim_suffix(unit.suffix()).trim())
  numerator = amount.mul_int(unit.micrometers)
  if numerator.sign() <= 0 or denominator.sign() <= 0 { return none }
  (Written { numerator, denominator }, unit)
}

// Returns a numerator and a denominator.
fn parse_amount(text: Str) -> (Integer, Integer)? {
  (above, some(below)) = text.cut('/') else return parse_decimal(text)
  (whole, numerator) = if above.cut('-') is (first, some(rest)) {
    (first, rest)
  } else {
    ("0", above)
  }

  denominator = try parse_digits(below)
  ((try parse_digits(whole)).mul(denominator).add(try parse_digits(numerator)), denominator)
}

// Reads digits with an optional point, but no sign or exponent.
fn parse_decimal(text: Str) -> (Integer, Integer)? {
  (whole, after_point) = text.cut('.')
  places = after_point else ""
  (try parse_digits(whole + places), Integer.from_int(10).pow(places.size))
}

fn parse_digits(text: Str) -> Integer? { Nat.parse_decimal(text, text.size)?.to_integer() }
