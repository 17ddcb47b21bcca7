// Lengths as a dressmaker writes them. They're kept in whole micrometers, and are all rounded up,
// so that a panel that's an exact number of spacings is never longer than that many of them.

// Up to a kilometer, which keeps the arithmetic on lengths from overflowing.
pub type Micrometers = Int where 1 <= it <= 1_000_000_000

pub table Unit | micrometers: Int | places: Int {
  mm           | 1_000            | 2
  cm           | 10_000           | 3
  inches       | 25_400           | 3
}

pub fn Unit.suffix(self) -> Str {
  if self is :inches { "in" } else { @name }
}

// Writes a number of micrometers in this unit, without the suffix.
pub fn Unit.number(self, micrometers: Int) -> Text {
  (F64(micrometers) / F64(@micrometers)).to_fixed(@places).without_trailing_zeros()
}

pub fn Unit.show(self, micrometers: Int) -> Text { "{@number(micrometers)} {@suffix()}" }

pub fn Unit.show_size(self, width: Int, height: Int) -> Text {
  "{@number(width)} x {@show(height)}"
}

// A length, and the unit that it was written in.
pub data Length { micrometers: Micrometers, unit: Unit }

pub const length_hint = "a length from 0.001mm to 1 km with its unit, such as 12mm, 1.5cm or 3/8in"

pub Length is Shown, FromText {
  misfit = "must be {length_hint}"

  fn text(self) -> Text { "{@unit.number(@micrometers)}{@unit.suffix()}" }

  fn read(text: Str) -> Length? { parse_length(text) }
}

// Reads a length such as 12mm, 1.5cm, 3/8in or 1-1/2in.
pub fn parse_length(text: Str) -> Length? {
  unit = try Unit.all.first_where(each_unit => text.ends_with(each_unit.suffix()))
  amount = try parse_amount(text.trim_suffix(unit.suffix()).trim())
  exact = amount * F64(unit.micrometers)
  if exact < 0.5 { return none }
  Length { micrometers: try Micrometers.of(try rounded_up(exact).to_int()), unit }
}

// A whole number that the last digit of a product or a quotient has put a hair over stays as it is.
pub fn rounded_up(micrometers: F64) -> F64 { (micrometers * (1.0 - 1e-14)).ceil() }

fn parse_amount(text: Str) -> F64? {
  (above, some(below)) = text.cut('/') else return parse_decimal(text)
  (whole, numerator) = if above.cut('-') is (first, some(rest)) {
    (first, rest)
  } else {
    ("0", above)
  }

  denominator = try below.parse_digits(10)
  if denominator == 0 { return none }
  F64(try whole.parse_digits(10)) + F64(try numerator.parse_digits(10)) / F64(denominator)
}

// Reads digits with an optional point, but no sign, exponent or "inf".
pub fn parse_decimal(text: Str) -> F64? {
  if text.bytes.all(byte => byte.is_digit() or byte == '.') { text.to_float() } else { none }
}
