// Turns a rule into mappings: one for each choice of keys in the tables that it looks in.
import ./budget { Budget, check_route_count }
import ./mapping { Mapping, Term }
import ./names { Name, Word }
import ./rule { Piece, Rule, Tables }

// What it costs to look up or to copy one term.
const steps_per_term = 4

// Gives each word a number.
pub type Vocabulary { numbers: Map<Word, u32> = Map(), words: List<Word> = [] }

pub fn Vocabulary.new() -> Vocabulary { Vocabulary {} }

fn Vocabulary.term_for(edit self, word: Word) -> Term {
  if @numbers.get(word) is some(known) { return :word(known) }
  number = u32(@words.size)
  @numbers[word] = number
  @words.push(word)
  :word(number)
}

// Returns one of the names that a pattern stands for.
pub fn Vocabulary.example(self, pattern: [Term]) -> Name {
  parts = pattern.map(term => match term {
    :word(number) => @words[number]
    :variable(number) => Word("any{number + 1}")
  })

  Name { parts }
}

pub fn mappings_of(
  rule: Rule,
  tables: Tables,
  edit vocabulary: Vocabulary,
  edit budget: Budget,
) -> List<Mapping> {
  choices = source_choices(rule, tables, edit vocabulary, edit budget)
  if choices.any(terms => terms.is_empty()) { return [] }

  combinations(choices, edit budget).map(from => {
    budget.spend(rule.target.size * steps_per_term)
    Mapping {
      from,
      to: rule.target.map(piece => target_term(piece, from, tables, edit vocabulary)),
    }
  })
}

// Returns the terms that each part of the source may be. A capture is a variable, unless it's
// looked up, when it has to be a key of each table that it's looked up in.
fn source_choices(
  rule: Rule,
  tables: Tables,
  edit vocabulary: Vocabulary,
  edit budget: Budget,
) -> List<List<Term>> {
  var choices = List<List<Term>>(), variables: u8 = 0
  for position, slot in rule.source {
    if slot is :literal(word) {
      choices.push([vocabulary.term_for(word)])
      continue
    }

    searched = tables_for(rule, position)
    if searched.is_empty() {
      choices.push([:variable(variables)])
      variables += 1
    } else {
      choices.push(common_keys(searched, tables, edit budget).map(key => vocabulary.term_for(key)))
    }
  }

  choices
}

fn tables_for(rule: Rule, capture: Size) -> List<Word> {
  rule.target.filter_map(piece => match piece {
    :looked_up(table, position) if position == capture => table
    else => none
  })
}

fn common_keys(searched: [Word], tables: Tables, edit budget: Budget) -> List<Word> {
  budget.spend(tables[searched[0]].size * searched.size * steps_per_term)
  tables[searched[0]].keys().filter(key => searched.all(table => tables[table].has(key)))
}

// Returns each way of taking one term from every list.
fn combinations(choices: [List<Term>], edit budget: Budget) -> List<List<Term>> {
  var patterns: List<List<Term>> = [[]]
  for position, terms in choices {
    check_route_count(patterns.size * terms.size)
    budget.spend(patterns.size * terms.size * (position + 1) * steps_per_term)
    patterns = patterns.flat_map(start => terms.map(term => start + [term]))
  }

  patterns
}

fn target_term(piece: Piece, from: [Term], tables: Tables, edit vocabulary: Vocabulary) -> Term {
  match piece {
    :literal(word) => vocabulary.term_for(word)
    :copied(position) => from[position]
    :looked_up(table, position) => {
      :word(key) = from[position] else panic("a capture that's looked up was given a key")
      vocabulary.term_for(tables[table][vocabulary.words[key]])
    }
  }
}
