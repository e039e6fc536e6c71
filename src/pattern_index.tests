import ./refusal { Refusal }

// With so few symbols and such short patterns, generated ones often meet.
type Symbol = red | green | open
type Pattern = List<Symbol> where it.size <= 3

fn terms(pattern: [Symbol]) -> List<Term> {
  pattern.map(symbol => if symbol is :open {
    Term.variable(0)
  } else {
    Term.word(u32(Int(symbol)))
  })
}

fn index_of(patterns: [Pattern]) -> PatternIndex {
  PatternIndex(patterns.size, position => terms(patterns[position]))
}

fn share_a_name(a: [Symbol], b: [Symbol]) -> Bool {
  a.size == b.size and every i in 0..a.size { a[i] == b[i] or a[i] is :open or b[i] is :open }
}

test "the index finds what a scan would" (patterns: List<Pattern>, wanted: Pattern) {
  var scanned = List<Size>(), budget = Budget { steps_left: 1_000 }
  for position, pattern in patterns {
    if share_a_name(pattern, wanted) { scanned.push(position) }
  }

  expect index_of(patterns).candidates(terms(wanted), edit budget).sorted() == scanned
}

test "no name fits more patterns than the bound" (patterns: List<Pattern>, shape: Pattern) {
  name = shape.map(symbol => if symbol is :open { Symbol.red } else { symbol })
  fitting = patterns.count(pattern => share_a_name(pattern, name))
  expect fitting <= index_of(patterns).most_that_fit_one_name()
}

test "patterns with different words or lengths don't add to the bound" {
  patterns: List<Pattern> = [[:red, :red], [:red, :green], [:green, :red], [:open, :open], [:red]]
  expect index_of(patterns).most_that_fit_one_name() == 2
}

test "a search stops when its budget is spent" {
  var budget = Budget { steps_left: 2 }
  patterns: List<Pattern> = [[:red, :red]]
  expect index_of(patterns).candidates(terms([:red, :red]), edit budget) fails Refusal {
    reason: :too_complex,
    ..,
  }
}
