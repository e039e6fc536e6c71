import ./refusal { Refusal }

fn of(steps: Str) -> Conversion { parse(steps.words().list()) }

expect of("") == unchanged()
expect of("-32 *5/9").steps_text() == "*5/9 -160/9"
expect of("/10 +273.15").steps_text() == "*1/10 +5463/20"
expect of("*-1").steps_text() == "*-1 +0"
expect of("-32 *5/9").apply(fraction.parse("212")) == Fraction.whole(100)

test "conversions that are written differently are equal if they agree" {
  expect of("-32 *5/9") == of("-32 /1.8")
  expect of("-32 *5/9").then(of("+273.15")) == of("+459.67 *5/9")
  expect of("-32 *5/9").then(of("*9/5 +32")) == unchanged()
  expect of("-32 *0.5555555555555555555555555").then(of("*9/5 +32")) != unchanged()
}

test "a malformed step, a factor of zero and a ninth step are refused" {
  steps = each("32", "*", "-", "*x", "é", "*0", "/0.0", "+1 ".repeat(9))
  expect of(steps) fails Refusal { reason: :syntax, .. }
}

test "a conversion reads back as it was written" (times: u16, over: u16, plus: i32) {
  conversion = of("*{Int(times) + 1} +1 /-{Int(over) + 1} {if plus < 0 { "" } else { "+" }}{plus}")
  expect of(conversion.steps_text()) == conversion
}
