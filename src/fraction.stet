// Exact fractions of any size. Nothing here loses precision but `rounded`.
import big { Integer }
import ./divisor { are_coprime, gcd_is_greatest }
import ./refusal { refusal }

const max_number_size = 40  // characters, as a client writes it

// How many digits follow the decimal point.
pub const max_places = 18
pub type Places = Int where 0 <= it <= max_places

// Every function here returns its fraction in lowest terms, so `==` compares values.
pub data Fraction { numerator: Integer, denominator: Integer }
  where not denominator.negative and not denominator.is_zero()

// The numerator and the denominator as the prover's own integers.
pub spec fn Fraction.top(self) -> Int { @numerator.value() }
pub spec fn Fraction.bottom(self) -> Int { @denominator.value() }

// Schoolbook arithmetic on fractions that are never reduced, which is what the claims compare with.
pub spec data Terms { top: Int, bottom: Int }

pub spec fn product(a: Terms, b: Terms) -> Terms {
  Terms { top: a.top * b.top, bottom: a.bottom * b.bottom }
}

pub spec fn sum(a: Terms, b: Terms) -> Terms {
  Terms { top: a.top * b.bottom + b.top * a.bottom, bottom: a.bottom * b.bottom }
}

pub spec fn are_equal(a: Terms, b: Terms) -> Bool {
  a.bottom != 0 and b.bottom != 0 and a.top * b.bottom == b.top * a.bottom
}

pub spec fn Fraction.terms(self) -> Terms { Terms { top: @top(), bottom: @bottom() } }
pub spec fn Fraction.is_exactly(self, other: Terms) -> Bool { are_equal(@terms(), other) }

pub spec fn Fraction.is_reduced(self) -> Bool { are_coprime(@top(), @bottom()) }

pub fn Fraction.whole(n: Int) -> Fraction {
  claim result.top() == n and result.bottom() == 1
  claim result.is_reduced() by { divisor.coprime_to_one(n) }

  Fraction { numerator: Integer.from_int(n), denominator: Integer.from_int(1) }
}

fn in_lowest_terms(numerator: Integer, denominator: Integer) -> Fraction {
  require not denominator.negative and not denominator.is_zero()
  claim result.is_exactly(Terms { top: numerator.value(), bottom: denominator.value() })
  claim if gcd_is_greatest() { result.is_reduced() }

  common = numerator.magnitude.gcd(denominator.magnitude).to_integer()
  reduced = Fraction {
    numerator: divide_evenly(numerator, common),
    denominator: divide_evenly(denominator, common),
  }

  proof if gcd_is_greatest() {
    divisor.in_any_order_or_sign(common.value(), numerator.magnitude.value(), denominator.value())
    divisor.divided_out(reduced.top(), reduced.bottom(), common.value())
  }

  reduced
}

fn divide_evenly(n: Integer, common: Integer) -> Integer {
  claim result.value() * common.value() == n.value()

  division = n.div_rem_truncated(common) else panic("a common divisor isn't zero")
  if not division.remainder.is_zero() { panic("a common divisor leaves no remainder") }
  division.quotient
}

pub fn Fraction.plus(self, other: Fraction) -> Fraction {
  claim result.is_exactly(sum(@terms(), other.terms()))
  claim if gcd_is_greatest() { result.is_reduced() }

  in_lowest_terms(
    @numerator.mul(other.denominator).add(other.numerator.mul(@denominator)),
    @denominator.mul(other.denominator),
  )
}

pub fn Fraction.times(self, other: Fraction) -> Fraction {
  claim result.is_exactly(product(@terms(), other.terms()))
  claim if gcd_is_greatest() { result.is_reduced() }

  in_lowest_terms(@numerator.mul(other.numerator), @denominator.mul(other.denominator))
}

// Returns one divided by this number, or none for zero.
pub fn Fraction.reciprocal(self) -> Fraction? {
  claim (result is none) == (@top() == 0)
  claim if result is some(inverse) { inverse.is_exactly(Terms { top: @bottom(), bottom: @top() }) }
  claim if @is_reduced() and result is some(inverse) { inverse.is_reduced() } by {
    divisor.in_any_order_or_sign(1, @top(), @bottom())
  }

  if @numerator.is_zero() { return none }
  numerator = if @numerator.negative { @denominator.neg() } else { @denominator }
  Fraction { numerator, denominator: @numerator.abs() }
}

// Returns the number in units of its last decimal place, so 2/3 to two places is 67.
pub fn Fraction.rounded(self, places: Places) -> Integer {
  // The result is never more than half a unit away, and a tie goes away from zero.
  spec error = result.value() * @bottom() - @top() * big.power(10, places)
  claim -@bottom() <= 2 * error <= @bottom()
  claim if 2 * error == @bottom() { @top() > 0 }
  claim if 2 * error == -@bottom() { @top() < 0 }

  @numerator.mul(power_of_ten(places)).div_rounded(@denominator, :half_up)
    else panic("a denominator isn't zero")
}

pub fn Fraction.bit_length(self) -> Int {
  max(@numerator.magnitude.bit_length(), @denominator.magnitude.bit_length())
}

fn power_of_ten(exponent: Size) -> Integer { Integer.from_int(10).pow(exponent) }

// ## Lemmas: it doesn't matter in which terms a fraction is written

pub proof fn equal_when_reduced(a: Fraction, b: Fraction) {
  require a.is_reduced(), b.is_reduced(), a.is_exactly(b.terms())
  claim a == b

  divisor.has_least_bottom(a.top(), a.bottom(), b.top(), b.bottom())
  divisor.has_least_bottom(b.top(), b.bottom(), a.top(), a.bottom())
  a.numerator.equals_by_value(b.numerator)
  a.denominator.equals_by_value(b.denominator)
}

pub proof fn equal_products(x: Terms, a: Terms, b: Terms) {
  require x.bottom != 0, are_equal(a, b)
  claim are_equal(product(x, a), product(x, b))
}

pub proof fn equal_sums(a: Terms, b: Terms, c: Terms, d: Terms) {
  require are_equal(a, b), are_equal(c, d)
  claim are_equal(sum(a, c), sum(b, d))
}

pub proof fn equal_addends(a: Terms, b: Terms, c: Terms) {
  require are_equal(sum(a, c), sum(b, c))
  claim are_equal(a, b)

  prove (a.top * b.bottom - b.top * a.bottom) * (c.bottom * c.bottom) == 0
}

pub proof fn equal_in_turn(a: Terms, b: Terms, c: Terms) {
  require are_equal(a, b), are_equal(b, c)
  claim are_equal(a, c)
}

// x * (a * c) + (b * c + d) is (x * a + b) * c + d.
pub proof fn multiplying_out(x: Terms, a: Terms, b: Terms, c: Terms, d: Terms) {
  spec left = sum(product(x, product(a, c)), sum(product(b, c), d))
  spec right = sum(product(sum(product(x, a), b), c), d)

  require x.bottom != 0, a.bottom != 0, b.bottom != 0, c.bottom != 0, d.bottom != 0

  claim are_equal(left, right)

  // The two sides differ only by a common factor.
  prove left.top == right.top * c.bottom
  prove left.bottom == right.bottom * c.bottom
  cancelling(left, right, c.bottom)
}

proof fn cancelling(a: Terms, b: Terms, factor: Int) {
  require factor != 0, b.bottom != 0, a.top == b.top * factor, a.bottom == b.bottom * factor
  claim are_equal(a, b)
}

// ## As text

// Reads a number such as `1200`, `-17.25` or `5/9`.
pub fn parse(text: Str) -> Fraction {
  claim if succeeds and gcd_is_greatest() { result.is_reduced() }

  number = if text.size <= max_number_size { parse_signed(text) } else { none }
  number else fail refusal(
    :syntax,
    "a number is like 12, -0.5 or 5/9, in up to {max_number_size} characters",
  )
}

fn parse_signed(text: Str) -> Fraction? {
  magnitude = text.strip_prefix("-") else return parse_unsigned(text.trim_prefix("+"))
  (try parse_unsigned(magnitude)).times(Fraction.whole(-1))
}

fn parse_unsigned(text: Str) -> Fraction? {
  if text.cut('/') is (top, some(bottom)) {
    denominator = try parse_digits(bottom)
    if denominator.is_zero() { return none }
    return in_lowest_terms(try parse_digits(top), denominator)
  }

  (whole, after_point) = text.cut('.')
  if whole.is_empty() or after_point is some("") { return none }
  decimals = after_point else ""
  in_lowest_terms(try parse_digits(whole + decimals), power_of_ten(decimals.size))
}

fn parse_digits(text: Str) -> Integer? { (try big.Nat.parse_decimal(text)).to_integer() }

// Writes the number as `parse` reads it, such as `-160/9`.
pub fn Fraction.exact_text(self) -> Text {
  if @denominator.to_int() == 1 { return @numerator.decimal() }
  "{@numerator.decimal()}/{@denominator.decimal()}"
}

// Writes the number with exactly this many decimal places, such as `-17.78`.
pub fn Fraction.rounded_text(self, places: Places) -> Text {
  units = @rounded(places)
  var text = units.magnitude.decimal().pad_start(places + 1, '0')
  if places > 0 { text.insert(text.size - places, ".") }
  if units.negative { "-{text}" } else { text }
}
