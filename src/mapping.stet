// Reasons about all names at once. A mapping such as `old/x/y` to `new/y/x`, where x and y are
// variables, stands for every pair of names that putting words in for its variables gives.
import ./names { max_parts }

// A word is given by its number. A mapping has at most `max_parts` variables, and so two mappings
// that are matched with each other have twice as many.
pub type Term = word(u32) | variable(u8)

// Every variable of `to` is in `from`. Variables are numbered from 0 as they first appear, so two
// mappings are `==` exactly when they stand for the same pairs.
pub data Mapping { from: List<Term>, to: List<Term> }

// The mapping that takes each name of this many parts to itself.
pub fn identity(parts: Size) -> Mapping {
  variables = List.filled_by(parts, position => Term.variable(u8(position)))
  Mapping { from: variables, to: variables }
}

// Returns the mapping that does this one and then `next`, or none if `next` applies to no name that
// this one makes.
pub fn Mapping.then(self, next: Mapping) -> Mapping? {
  var bindings = Bindings {}
  if not bindings.unify(@to, next.from) { return none }
  bindings.mapping(@from, next.to.map(set_apart))
}

// Returns the pairs that both mappings have, or none if there are none.
pub fn Mapping.overlap(self, other: Mapping) -> Mapping? {
  var bindings = Bindings {}
  if not bindings.unify(@from, other.from) or not bindings.unify(@to, other.to) { return none }
  bindings.mapping(@from, @to)
}

// Renumbers a variable of the second mapping, so that it can't be taken for one of the first's.
fn set_apart(term: Term) -> Term {
  if term is :variable(number) { :variable(number + max_parts) } else { term }
}

// What each variable has to be, for two mappings to meet.
type Bindings { values: [Term?; 2 * max_parts] = [none; 2 * max_parts] }

fn Bindings.resolve(self, term: Term) -> Term {
  var resolved = term
  while resolved is :variable(number) and @values[number] is some(value) { resolved = value }
  resolved
}

// Binds as few variables as it takes to make the two equal. Returns false if nothing would.
fn Bindings.unify(edit self, first: [Term], second: [Term]) -> Bool {
  if first.size != second.size { return false }
  for position, term in first {
    left = @resolve(term)
    right = @resolve(set_apart(second[position]))
    if left == right { continue }

    match (left, right) {
      (:variable(number), _) => @values[number] = right
      (_, :variable(number)) => @values[number] = left
      (:word(_), :word(_)) => return false
    }
  }

  true
}

// Puts the bindings in, and numbers the variables that are left afresh.
fn Bindings.mapping(self, from: [Term], to: [Term]) -> Mapping {
  var variables = List<Term>()
  Mapping {
    from: from.map(term => renumber(@resolve(term), edit variables)),
    to: to.map(term => renumber(@resolve(term), edit variables)),
  }
}

fn renumber(term: Term, edit variables: List<Term>) -> Term {
  if term is :word(_) { return term }
  if variables.find(term) is some(number) { return :variable(u8(number)) }
  variables.push(term)
  :variable(u8(variables.size - 1))
}
