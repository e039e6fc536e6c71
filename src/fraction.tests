import ./refusal { Refusal }

test "numbers are read exactly, and kept in their lowest terms" {
  (written, exact) = each(
    ("1200", "1200"),
    ("+007", "7"),
    ("-0.0", "0"),
    ("-17.25", "-69/4"),
    ("0.1", "1/10"),
    ("10/18", "5/9"),
    ("0/7", "0"),
    ("9".repeat(40), "9".repeat(40)),
  )
  expect parse(written).exact_text() == exact
}

test "anything else isn't a number" {
  text = each("", "-", "--1", "-+1", "++1", "1.", ".5", "1.2.3", "1.-2", "1/0", "1/-2", "1.5/2")
  expect parse(text) fails Refusal { reason: :syntax, .. }
}

expect parse("1e3") fails Refusal { reason: :syntax, .. }
expect parse("9".repeat(41)) fails Refusal { reason: :syntax, .. }

expect parse("0.1").plus(parse("0.2")) == parse("0.3")
expect parse("-5/9").times(parse("1.8")) == Fraction.whole(-1)
expect parse("-5/9").reciprocal() == parse("-1.8")
expect parse("0").reciprocal() is none

test "a tie rounds away from zero, and zero has no sign" {
  (written, places, rounded) = each(
    ("2.5", 0, "3"),
    ("-2.5", 0, "-3"),
    ("1.005", 2, "1.01"),
    ("1.00499", 2, "1.00"),
    ("-0.004", 2, "0.00"),
    ("-0.005", 2, "-0.01"),
    ("999.96", 1, "1000.0"),
    ("2/3", 18, "0.666666666666666667"),
  )
  expect parse(written).rounded_text(places) == rounded
}

test "a number reads back as it was written" (top: Int, bottom: u32) {
  number = parse("{top}/{Int(bottom) + 1}")
  expect parse(number.exact_text()) == number
}

test "the rounded text shows the rounded number" (top: i32, bottom: u16, places: Places) {
  number = parse("{top}/{Int(bottom) + 1}")
  shown = parse(number.rounded_text(places))
  expect shown == in_lowest_terms(number.rounded(places), power_of_ten(places))
}
