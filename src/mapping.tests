// Reads a mapping such as "7ab>ba", where a digit is a word and a letter is a variable.
fn of(text: Str) -> Mapping {
  (from, to) = text.cut('>')
  Mapping { from: terms(from), to: terms(to else panic("a mapping has a >")) }
}

fn terms(text: Str) -> List<Term> {
  text.bytes.map(c => if c.is_digit() { Term.word(c - '0') } else { Term.variable(c - 'a') })
}

test "one mapping follows another" {
  expect of("1ab>2ba").then(of("2ab>3a")) == of("1ab>3b")
  expect of("ab>ba").then(of("ab>ba")) == identity(2)
}

test "what the second mapping needs narrows the first" {
  expect of("1ab>ba").then(of("5a>a")) == of("1a5>a")
  expect of("abc>abc").then(of("aab>b")) == of("aab>b")
  expect of("ab>aab").then(of("a7a>a")) == of("77>7")
}

test "mappings don't join across different words or lengths" {
  expect of("a>1a").then(of("2a>a")) is none
  expect of("a>aa").then(of("12>3")) is none
  expect of("a>aa").then(of("a>a")) is none
}

test "mappings overlap where both their ends meet" {
  expect of("ab>ba").overlap(identity(2)) == of("aa>aa")
  expect of("ab>a").overlap(of("ab>b")) == of("aa>a")
  expect of("1a>a").overlap(of("a2>2")) == of("12>2")
  expect of("1a>a").overlap(of("a2>a")) is none
}

expect identity(16).then(identity(16)) == identity(16)
