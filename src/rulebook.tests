import ./refusal { Refusal }

fn entries(keys: Int) -> Map<Word, Word> {
  var result = Map<Word, Word>()
  for key in 0..keys { result["{key}"] = "value" }
  result
}

test "the tables share one limit, and replacing an entry takes no room" {
  full = Rulebook()
    .with_edit(:put_entries("a", entries(49_999)))
    .with_edit(:put_entries("b", entries(1)))
  expect full.with_edit(:put_entries("b", entries(1))).tables.size == 2
  expect full.with_edit(:put_entries("b", entries(2))) fails Refusal { reason: :full, .. }
}
