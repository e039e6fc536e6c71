import ./refusal { Refusal }

fn table_of(pairs: [(Word, Word)]) -> Map<Word, Word> { Map.of_pairs(pairs) }

fn expanded(source: Str, target: Str, steps: Size = 10_000) -> List<Text> {
  var tables: Tables = Map(), vocabulary = Vocabulary(), budget = Budget { steps_left: steps }
  tables["kilns"] = table_of([("K1", "north"), ("K2", "south")])
  tables["halls"] = table_of([("K2", "east"), ("K3", "west")])
  tables["probes"] = table_of([("T", "temp")])

  mappings_of(rule.parse("r", source, target, []), tables, edit vocabulary, edit budget)
    .map(each => "{vocabulary.example(each.from).path()} {vocabulary.example(each.to).path()}")
}

expect expanded(`old/{a}/{b}`, `{b}/new/{a}`) == ["old/any1/any2 any2/new/any1"]

test "a lookup gives a mapping for each key" {
  expect expanded(`{k}/{p}`, `{kilns:k}/{p}/{k}`)
    == ["K1/any1 north/any1/K1", "K2/any1 south/any1/K2"]
  expect expanded(`{a}/{b}`, `{kilns:a}/{halls:b}`)
    == ["K1/K2 north/east", "K1/K3 north/west", "K2/K2 south/east", "K2/K3 south/west"]
}

test "a part that's looked up twice has to be in both tables" {
  expect expanded(`{k}`, `{halls:k}/{kilns:k}`) == ["K2 east/south"]
  expect expanded(`{k}`, `{probes:k}/{kilns:k}`).is_empty()
}

expect expanded(`{a}/{b}`, `{kilns:a}/{halls:b}`, steps: 40) fails Refusal {
  reason: :too_complex,
  ..,
}

test "too many combinations are refused before they're built, whatever the budget" {
  source = List.filled_by(16, n => "\{p{n}}").join("/")
  var tables: Tables = Map(), vocabulary = Vocabulary(), budget = Budget { steps_left: 1 << 50 }
  tables["t"] = table_of([("a", "a"), ("b", "b"), ("c", "c"), ("d", "d"), ("e", "e")])
  lookups = rule.parse("r", source, source.replace("\{", "\{t:"), [])
  expect mappings_of(lookups, tables, edit vocabulary, edit budget) fails Refusal {
    reason: :too_complex,
    ..,
  }
}
