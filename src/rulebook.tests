import ./refusal { Refusal }

fn entries(keys: Int) -> Map<Word, Word> {
  var result = Map<Word, Word>()
  for key in 0..keys { result["{key}"] = "value" }
  result
}

test "the tables share one limit, and replacing an entry takes no room" {
  full = Rulebook()
    .with_edit(:put_entries("a", entries(49_999)))
    .with_edit(:put_entries("b", entries(1)))
  expect full.with_edit(:put_entries("b", entries(1))).tables.size == 2
  expect full.with_edit(:put_entries("b", entries(2))) fails Refusal { reason: :full, .. }
}

fn numbered_rule(number: Int) -> Rule {
  rule.parse("r{number}", "from/{number}", "to/{number}", [])
}

test "a full rulebook refuses a new rule, but lets one be replaced" {
  book = Rulebook { rules: List.filled_by(1_000, numbered_rule) }
  expect book.with_edit(:put_rule(numbered_rule(0))).rules.size == 1_000
  expect book.with_edit(:put_rule(numbered_rule(1_000))) fails Refusal { reason: :full, .. }
}
