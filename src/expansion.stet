// Turns a rule into mappings: one for each choice of keys in the tables that it looks in.
import ./budget { Budget, check_route_count }
import ./mapping { are_distinct, Mapping, Term }
import ./names { max_parts, Name, Word }
import ./rule { Piece, Rule, Tables }

// What it costs to look up or to copy one term.
const steps_per_term = 4

// Gives each word a number.
pub type Vocabulary { numbers: Map<Word, u32> = Map(), pub readonly words: List<Word> = [] }
  claim are_distinct(@words)
  claim every word in @words { @numbers.has(word) }
  claim every word, number in @numbers { @words.get(number) == word }

pub spec fn Vocabulary.grows_into(self, words: [Word]) -> Bool { @words.is_prefix_of(words) }

pub fn Vocabulary.new() -> Vocabulary { Vocabulary {} }

fn Vocabulary.term_for(edit self, word: Word) -> Term {
  claim (old self).grows_into(@words) and result is :word(number) and @words.get(number) == word

  if @numbers.get(word) is some(known) { return :word(known) }
  number = u32(@words.size)
  @numbers[word] = number
  @words.push(word)
  :word(number)
}

fn Vocabulary.terms_for(edit self, words: [Word]) -> List<Term> {
  claim (old self).grows_into(@words) and result.size == words.size
  claim every i, term in result { term is :word(number) and @words.get(number) == words[i] }

  words.map(word => @term_for(word))
}

// Returns one of the names that a pattern stands for.
pub fn Vocabulary.example(self, pattern: [Term]) -> Name {
  parts = pattern.map(term => match term {
    :word(number) => @words[number]
    :variable(number) => Word("any{number + 1}")
  })

  Name { parts }
}

pub fn mappings_of(
  rule: Rule,
  tables: Tables,
  edit vocabulary: Vocabulary,
  edit budget: Budget,
) -> List<Mapping> {
  require rule.source.size <= max_parts

  // All that the rule can do is in one of them, whatever words are given numbers later.
  claim every words: List<Word>, a: Name, b: Name {
    if succeeds and vocabulary.grows_into(words) and rule.makes(a, b, tables) {
      any each in result { each.covers(a, b, words) }
    }
  }

  claim (old vocabulary).grows_into(vocabulary.words)

  choices = source_choices(rule, tables, edit vocabulary, edit budget)
  if choices.any(terms => terms.is_empty()) { return [] }

  sources = combinations(choices, edit budget)
  prove every words: List<Word>, a: Name, b: Name {
    if vocabulary.grows_into(words) and rule.makes(a, b, tables) {
      any from in sources { stands_for(from, a, words) }
    }
  } by {
    choosing(choices, sources, a, words)
  }

  spec start = vocabulary
  var mappings = List<Mapping>()
  for done, from in sources {
    invariant start.grows_into(vocabulary.words) and mappings.size == done
    invariant every words: List<Word>, a: Name, b: Name {
      if vocabulary.grows_into(words) and rule.makes(a, b, tables) {
        every i in 0..done {
          if stands_for(sources[i], a, words) { mappings[i].covers(a, b, words) }
        }
      }
    }

    budget.spend(rule.target.size * steps_per_term)
    mappings.push(mapping_from(from, rule, tables, edit vocabulary))
  }

  mappings
}

spec fn can_be(term: Term, part: Word, words: [Word]) -> Bool {
  if term is :word(number) { words.get(number) == part } else { true }
}

// Whether the name fits a source, none of whose variables comes twice.
spec fn stands_for(from: [Term], name: Name, words: [Word]) -> Bool {
  from.size == name.parts.size <= max_parts and every i, term in from {
    can_be(term, name.parts[i], words)
      and if term is :variable(number) {
        number <= i and every j in 0..i { from[j] != term }
      } else {
        true
      }
  }
}

// Whether some choice for each part is that of the name.
spec fn has_choices_for(choices: [List<Term>], name: Name, words: [Word]) -> Bool {
  choices.size <= name.parts.size and every i, terms in choices {
    any term in terms { can_be(term, name.parts[i], words) }
  }
}

spec fn has_new_variables(choices: [List<Term>]) -> Bool {
  every i, terms in choices {
    every term in terms {
      if term is :variable(number) {
        number <= i and every j in 0..i { not choices[j].has(term) }
      }
    }
  }
}

spec fn is_chosen_from(choices: [List<Term>], pattern: [Term]) -> Bool {
  pattern.size == choices.size and every i, term in pattern { choices[i].has(term) }
}

// Returns the terms that each part of the source may be. A capture is a variable, unless it's
// looked up, when it has to be a key of each table that it's looked up in.
fn source_choices(
  rule: Rule,
  tables: Tables,
  edit vocabulary: Vocabulary,
  edit budget: Budget,
) -> List<List<Term>> {
  claim (old vocabulary).grows_into(vocabulary.words)
  claim if succeeds {
    result.size == rule.source.size and has_new_variables(result)
  }

  claim every a: Name, b: Name {
    if succeeds and rule.makes(a, b, tables) { has_choices_for(result, a, vocabulary.words) }
  }

  var choices = List<List<Term>>(), variables: u8 = 0
  for position, slot in rule.source {
    invariant (old vocabulary).grows_into(vocabulary.words)
    invariant choices.size == position and variables <= position and has_new_variables(choices)
    invariant every terms in choices {
      every term in terms {
        if term is :variable(number) { number < variables }
      }
    }

    invariant every a: Name, b: Name {
      if rule.makes(a, b, tables) { has_choices_for(choices, a, vocabulary.words) }
    }

    if slot is :literal(word) {
      choices.push([vocabulary.term_for(word)])
      continue
    }

    searched = tables_for(rule, position)
    if searched.is_empty() {
      choices.push([:variable(variables)])
      variables += 1
    } else {
      choices.push(vocabulary.terms_for(common_keys(searched, tables, edit budget)))
    }
  }

  choices
}

fn tables_for(rule: Rule, capture: Size) -> List<Word> {
  claim every table in result { rule.target.has(:looked_up(table, capture)) }

  rule.target.filter_map(piece => match piece {
    :looked_up(table, position) if position == capture => table
    else => none
  })
}

fn common_keys(searched: [Word], tables: Tables, edit budget: Budget) -> List<Word> {
  claim every key: Word {
    if succeeds
        and every table in searched { tables.get(table) is some(entries) and entries.has(key) } {
      result.has(key)
    }
  }

  budget.spend(tables[searched[0]].size * searched.size * steps_per_term)
  tables[searched[0]].keys().filter(key => searched.all(table => tables[table].has(key)))
}

// Returns each way of taking one term from every list.
fn combinations(choices: [List<Term>], edit budget: Budget) -> List<List<Term>> {
  claim every pattern: List<Term> {
    if succeeds and is_chosen_from(choices, pattern) { result.has(pattern) }
  }

  var patterns: List<List<Term>> = [[]]
  for position, terms in choices {
    invariant every pattern: List<Term> {
      if is_chosen_from(choices, pattern) { patterns.has(pattern[..position]) }
    }

    check_route_count(patterns.size * terms.size)
    budget.spend(patterns.size * terms.size * (position + 1) * steps_per_term)
    patterns = extended(patterns, terms)
  }

  patterns
}

fn extended(patterns: [List<Term>], terms: [Term]) -> List<List<Term>> {
  claim every start in patterns {
    every term in terms { result.has(start + [term]) }
  }

  patterns.flat_map(start => terms.map(term => start + [term]))
}

fn mapping_from(from: [Term], rule: Rule, tables: Tables, edit vocabulary: Vocabulary) -> Mapping {
  claim (old vocabulary).grows_into(vocabulary.words)
  claim every words: List<Word>, a: Name, b: Name {
    if vocabulary.grows_into(words) and rule.makes(a, b, tables) and stands_for(from, a, words) {
      result.covers(a, b, words)
    }
  } by {
    copying(result, a, b, words)
  }

  var to = List<Term>()
  for done, piece in rule.target {
    invariant (old vocabulary).grows_into(vocabulary.words) and to.size == done
    invariant every words: List<Word>, a: Name, b: Name {
      if vocabulary.grows_into(words) and rule.makes(a, b, tables) and stands_for(from, a, words) {
        b.parts.size == rule.target.size
          and every i in 0..done { is_term_for(to[i], b.parts[i], from, a, words) }
      }
    }

    to.push(target_term(piece, from, tables, edit vocabulary))
  }

  Mapping { from, to }
}

// Whether a term of the target stands for this part, where `from` stands for `name`.
spec fn is_term_for(term: Term, part: Word, from: [Term], name: Name, words: [Word]) -> Bool {
  match term {
    :word(number) => words.get(number) == part
    :variable(_) => any i in 0..from.size { from[i] == term and name.parts.get(i) == part }
  }
}

fn target_term(piece: Piece, from: [Term], tables: Tables, edit vocabulary: Vocabulary) -> Term {
  claim (old vocabulary).grows_into(vocabulary.words)
  claim every words: List<Word>, name: Name, part: Word {
    if vocabulary.grows_into(words)
        and stands_for(from, name, words)
        and piece.gives(part, name, tables) {
      is_term_for(result, part, from, name, words)
    }
  }

  match piece {
    :literal(word) => vocabulary.term_for(word)
    :copied(position) => from[position]
    :looked_up(table, position) => {
      :word(key) = from[position] else panic("a capture that's looked up was given a key")
      vocabulary.term_for(tables[table][vocabulary.words[key]])
    }
  }
}

// ## Lemmas

proof fn choosing(choices: [List<Term>], sources: [List<Term>], name: Name, words: [Word]) {
  require choices.size == name.parts.size <= max_parts
  require has_new_variables(choices), has_choices_for(choices, name, words)
  require every pattern: List<Term> {
    if is_chosen_from(choices, pattern) { sources.has(pattern) }
  }

  claim any from in sources { stands_for(from, name, words) }

  chosen = range_list(0, choices.size).map(
    i => choices[i].first_where(term => can_be(term, name.parts[i], words)) else Term.variable(0)
  )
  prove is_chosen_from(choices, chosen) and stands_for(chosen, name, words)
}

proof fn copying(made: Mapping, a: Name, b: Name, words: [Word]) {
  require stands_for(made.from, a, words), made.to.size == b.parts.size
  require every i, term in made.to { is_term_for(term, b.parts[i], made.from, a, words) }
  claim made.covers(a, b, words)

  values = range_list(0, max_parts)
    .map(number => a.parts.get(made.from.find(:variable(u8(number))) else 0) else Word("unused"))
  mapping.covered(made, a, b, words, values)
}
