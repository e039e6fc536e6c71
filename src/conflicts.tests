// Returns "ok", or the refusal of these rules, which are called r1, r2 and so on.
fn verdict(definitions: [Text]) -> Text {
  var rules = List<Rule>()
  for position, definition in definitions {
    words = definition.words().list()
    rules.push(rule.parse("r{position + 1}", words[0], words[1], words[2..]))
  }

  check(rules, Map()) catch refused { return "{refused.reason.name} {refused.detail}" }
  "ok"
}

test "chains and circles that agree are accepted, however they're written" {
  expect verdict([`F/{k} C/{k} -32 *5/9`, `C/{k} K/{k} +273.15`, `F/{k} K/{k} +459.67 /1.8`])
    == "ok"
  expect verdict([`F/{k} C/{k} -32 *5/9`, `C/{k} F/{k} *1.8 +32`]) == "ok"
  expect verdict([`{a}/{b}/{c} {b}/{c}/{a}`, `{a} {a}`]) == "ok"
}

test "two sources may feed one name, and one source two names, in different units" {
  expect verdict([`F/{k} C/{k} -32 *5/9`, `K/{k} C/{k} -273.15`, `F/{k} R/{k} +459.67`]) == "ok"
}

test "a shortcut that's nearly right is refused" {
  expect verdict([`F/{k} C/{k} -32 *5/9`, `C/{k} K/{k} +273.15`, `F/{k} K/{k} +459.67 *0.5556`])
    == "conflict F/any1 would reach K/any1 as *1389/2500 +63848163/250000 by r3 "
      + "but as *5/9 +45967/180 by r1 then r2"
}

test "a circle has to come back to the same value" {
  expect verdict([`a b *2`, `b a`])
    == "conflict a would reach a as *2 +0 by r1 then r2 but unchanged by no rule"
}

test "a conflict is found even if only a few names have it" {
  // Swapping twice undoes the sign, but a name with two equal parts is its own swap.
  expect verdict([`{a}/{b} {b}/{a} *-1`])
    == "conflict any1/any1 would reach any1/any1 as *-1 +0 by r1 but unchanged by no rule"
  expect verdict([`{a}/top out/{a}/top *2`, `north/{b} out/north/{b} *3`])
    == "conflict north/top would reach out/north/top as *2 +0 by r1 but as *3 +0 by r2"
  expect verdict([`in/{a}/{b} {a} *2`, `in/{a}/{b} {b} *3`])
    == "conflict in/any1/any1 would reach any1 as *2 +0 by r1 but as *3 +0 by r2"
}

test "a reading may have 256 names, and no more" {
  fan = List.filled_by(256, n => "in out/{n}")
  expect verdict(fan[..255]) == "ok"
  expect verdict(fan) == "too_complex a reading might have over 256 names"
}

test "a conversion can't grow without bound along a chain" {
  chain = List.filled_by(9, n => "n{n} n{n + 1} *{"9".repeat(38)}")
  expect verdict(chain[..8]) == "ok"
  expect verdict(chain) == "too_complex a chain's conversion would need numbers of over 1024 bits"
}
