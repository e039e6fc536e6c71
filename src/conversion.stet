// A change of units, which multiplies a value by a scale and then adds an offset.
import ./divisor { gcd_is_greatest }
import ./fraction { are_equal, Fraction, product, sum, Terms }
import ./refusal { refusal }

const max_steps = 8

pub data Conversion { scale: Fraction, offset: Fraction }

// Two conversions in lowest terms are `==` exactly when they agree on every value.
pub spec fn Conversion.is_reduced(self) -> Bool { @scale.is_reduced() and @offset.is_reduced() }

pub fn unchanged() -> Conversion {
  claim result.changes_nothing() and result.is_reduced()

  Conversion { scale: Fraction.whole(1), offset: Fraction.whole(0) }
}

// What the conversion means: x * scale + offset.
pub spec fn Conversion.on(self, x: Terms) -> Terms {
  sum(product(x, @scale.terms()), @offset.terms())
}

pub spec fn Conversion.changes_nothing(self) -> Bool {
  @scale.terms() == Terms { top: 1, bottom: 1 } and @offset.terms() == Terms { top: 0, bottom: 1 }
}

// Nothing is lost: any value comes out exactly as it would from `first` and then `next`.
pub spec fn Conversion.joins(self, first: Conversion, next: Conversion) -> Bool {
  opaque
  every value: Fraction {
    are_equal(@on(value.terms()), next.on(first.on(value.terms())))
  }
}

pub fn Conversion.apply(self, value: Fraction) -> Fraction {
  claim result.is_exactly(@on(value.terms()))
  claim if gcd_is_greatest() { result.is_reduced() }

  value.times(@scale).plus(@offset)
}

// Returns the one conversion that does this one and then `next`.
pub fn Conversion.then(self, next: Conversion) -> Conversion {
  claim if gcd_is_greatest() { result.is_reduced() }
  claim result.joins(self, next) by {
    prove every value: Fraction {
      are_equal(result.on(value.terms()), next.on(@on(value.terms())))
    } by {
      joining(self, next, result, value.terms())
    }
  }

  Conversion { scale: @scale.times(next.scale), offset: next.apply(@offset) }
}

proof fn joining(first: Conversion, next: Conversion, joined: Conversion, x: Terms) {
  spec scale = product(first.scale.terms(), next.scale.terms())
  spec offset = next.on(first.offset.terms())

  require x.bottom != 0, joined.scale.is_exactly(scale), joined.offset.is_exactly(offset)

  claim are_equal(joined.on(x), next.on(first.on(x)))

  // Put the unreduced scale and offset in for the joined ones, and then multiply out.
  fraction.equal_products(x, joined.scale.terms(), scale)
  fraction.equal_sums(
    product(x, joined.scale.terms()),
    product(x, scale),
    joined.offset.terms(),
    offset,
  )
  fraction.multiplying_out(
    x,
    first.scale.terms(),
    first.offset.terms(),
    next.scale.terms(),
    next.offset.terms(),
  )
  fraction.equal_in_turn(joined.on(x), sum(product(x, scale), offset), next.on(first.on(x)))
}

// Conversions that the conflict check takes to differ really do, on 0 or on 1.
pub proof fn equal_if_they_agree(a: Conversion, b: Conversion) {
  spec zero = Terms { top: 0, bottom: 1 }
  spec one = Terms { top: 1, bottom: 1 }

  require a.is_reduced(), b.is_reduced()
  require are_equal(a.on(zero), b.on(zero)), are_equal(a.on(one), b.on(one))

  claim a == b

  prove are_equal(a.on(zero), a.offset.terms()) and are_equal(b.on(zero), b.offset.terms())
  fraction.equal_when_reduced(a.offset, b.offset)
  fraction.equal_addends(a.scale.terms(), b.scale.terms(), a.offset.terms())
  fraction.equal_when_reduced(a.scale, b.scale)
}

pub proof fn joining_no_change(conversion: Conversion, none_at_all: Conversion) {
  require none_at_all.changes_nothing()
  claim conversion.joins(none_at_all, conversion), conversion.joins(conversion, none_at_all)
}

pub proof fn equal_inputs(conversion: Conversion, a: Terms, b: Terms) {
  require are_equal(a, b)

  claim are_equal(conversion.on(a), conversion.on(b))
}

// The size of its longest number.
pub fn Conversion.bit_length(self) -> Int { max(@scale.bit_length(), @offset.bit_length()) }

// ## As text

// Reads steps that are taken from left to right, such as `-32 *5/9`.
pub fn parse(steps: [Str]) -> Conversion {
  claim if succeeds and gcd_is_greatest() { result.is_reduced() }

  if steps.size > max_steps {
    fail refusal(:syntax, "a conversion has up to {max_steps} steps")
  }

  var conversion = unchanged()
  for step in steps { conversion = conversion.then(parse_step(step)) }
  conversion
}

fn parse_step(step: Str) -> Conversion {
  match step.get(0) {
    some('+' | '-') => Conversion { ..unchanged(), offset: fraction.parse(step) }
    some('*') => Conversion { ..unchanged(), scale: parse_factor(step[1..]) }
    some('/') => {
      scale = parse_factor(step[1..]).reciprocal() else panic("a factor isn't zero")
      Conversion { ..unchanged(), scale }
    }
    else => fail refusal(:syntax, "a step is one of + - * / and then a number, as in -32 *5/9")
  }
}

// A factor of zero would give every reading the same value.
fn parse_factor(text: Str) -> Fraction {
  factor = fraction.parse(text)
  if factor.numerator.is_zero() { fail refusal(:syntax, "a factor can't be zero") }
  factor
}

// Writes the conversion as two steps, such as `*5/9 -160/9`.
pub fn Conversion.steps_text(self) -> Text {
  sign = if @offset.numerator.negative { "" } else { "+" }
  "*{@scale.exact_text()} {sign}{@offset.exact_text()}"
}
