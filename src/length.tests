pub fn whole(micrometers: Micrometers) -> Written {
  Written { numerator: Integer.from_int(micrometers), denominator: Integer.from_int(1) }
}

fn micrometers_in(text: Str) -> Int? { parse_length(text)?.micrometers }

test "lengths are read in each unit" {
  expect micrometers_in("12mm") == 12_000
  expect micrometers_in("12 mm") == 12_000
  expect micrometers_in("1.5cm") == 15_000
  expect micrometers_in("0.1in") == 2_540
  expect micrometers_in("3/8in") == 9_525
  expect micrometers_in("1-1/2in") == 38_100
  expect micrometers_in("1/16in") == 1_588
  expect micrometers_in("100000cm") == 1_000_000_000
}

test "a length needs a plain positive number and a known unit" {
  expect parse_length(each("", "12", "mm", "12m", "-3mm", "1e3mm", "nanmm", "1.2.3cm")) is none
}

test "a fraction needs both its parts" {
  expect parse_length(each("1/0in", "/2in", "1/in", "-1/2in", "1-2in")) is none
}

test "a length must be in range" {
  expect parse_length(each("0mm", "0.0004mm", "100001cm", "99999999999999999999999in")) is none
}

test "thousandths of a millimeter are read exactly" (micrometers: Micrometers) {
  expect micrometers_in("{micrometers / 1000}.{(micrometers % 1000).zero_pad(3)}mm") == micrometers
}

type Part = Int where 1 <= it <= 1000

test "a length is never read short, nor a whole micrometer long" (
  numerator: Part,
  denominator: Part,
  unit: Unit,
) {
  expect micrometers_in("{numerator}/{denominator}{unit.suffix()}")
    == (numerator * unit.micrometers).ceil_div(denominator)
  expect micrometers_in("{denominator}.{(numerator - 1).zero_pad(3)}{unit.suffix()}")
    == ((1000 * denominator + numerator - 1) * unit.micrometers).ceil_div(1000)
}

test "lengths are shown without needless zeros" {
  expect Unit.mm.show(300_000) == "300 mm"
  expect Unit.cm.show(8_660) == "0.866 cm"
  expect Unit.inches.show_size(9_525, 254_000) == "0.375 x 10 in"
}

test "only a total is rounded, however many digits the length has" {
  (text, total) = each(
    ("1/6in", 609_600),
    ("0.166666666666666666666666666666in", 609_600),
    ("0.166666666666666666666666666667in", 609_601),
    ("1000000000000000000/6000000000000000000in", 609_600),
  )
  (written, _) = parse_written(text) else panic("it's a length")
  expect written.times(144) == total
  expect written.most_in(total) == 144 and written.most_in(total - 1) == 143
}

test "a decimal needs digits on only one side of its point" {
  expect micrometers_in(".5mm") == 500 and micrometers_in("5.mm") == 5_000
  expect parse_length(each(".mm", "+5mm", "5.+5mm")) is none
}
