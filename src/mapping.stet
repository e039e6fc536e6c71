// Reasons about all names at once. A mapping such as `old/x/y` to `new/y/x`, where x and y are
// variables, stands for every pair of names that putting words in for its variables gives.
import ./names { max_parts, Name, Word }

// A word is given by its number. A mapping has at most `max_parts` variables, and so two mappings
// that are matched with each other have twice as many.
pub type Term = word(u32) | variable(u8)

// Every variable of `to` is in `from`. Variables are numbered from 0 as they first appear, so two
// mappings are `==` exactly when they stand for the same pairs.
pub data Mapping { from: List<Term>, to: List<Term> }

// Whether `a` to `b` is one of the pairs that the mapping stands for. `words` are what the numbers
// stand for.
pub spec fn Mapping.covers(self, a: Name, b: Name, words: [Word]) -> Bool {
  opaque
  @is_well_formed() and any values: List<Word> {
    spells(@from, a, words, values) and spells(@to, b, words, values)
  }
}

pub spec fn Mapping.is_well_formed(self) -> Bool {
  @from.size <= max_parts and every term in @to { term is :word(_) or @from.has(term) }
}

// Whether putting these values in for the pattern's variables gives the name.
pub spec fn spells(pattern: [Term], name: Name, words: [Word], values: [Word]) -> Bool {
  pattern.size == name.parts.size
    and every i, term in pattern { term.word_in(words, values) == name.parts[i] }
}

pub spec fn Term.word_in(self, words: [Word], values: [Word]) -> Word? {
  match self {
    :word(number) => words.get(number)
    :variable(number) => if number < max_parts { values.get(number) } else { none }
  }
}

// No word has two numbers.
pub spec fn are_distinct(words: [Word]) -> Bool {
  every i in 0..words.size {
    every j in 0..i { words[i] != words[j] }
  }
}

// The mapping that takes each name of this many parts to itself.
pub fn identity(parts: Size) -> Mapping {
  claim every name: Name, words: List<Word> {
    if name.parts.size == parts <= max_parts { result.covers(name, name, words) }
  }

  variables = List.filled_by(parts, position => Term.variable(u8(position)))
  Mapping { from: variables, to: variables }
}

// Returns the mapping that does this one and then `next`, or none if `next` applies to no name that
// this one makes.
pub fn Mapping.then(self, next: Mapping) -> Mapping? {
  // No name is missed.
  claim every a: Name, b: Name, c: Name, words: List<Word> {
    if are_distinct(words) and @covers(a, b, words) and next.covers(b, c, words) {
      result is some(joined) and joined.covers(a, c, words)
    }
  } by {
    unfold @covers(a, b, words)
    unfold next.covers(b, c, words)
    prove every first: List<Word>, second: List<Word> {
      if spells(@from, a, words, first)
          and spells(@to, b, words, first)
          and spells(next.from, b, words, second)
          and spells(next.to, c, words, second) {
        result is some(joined) and joined.covers(a, c, words)
      }
    } by {
      meeting = Meeting { words, first, second }
      prove Bindings {}.allows(meeting) and meeting.equates(@to, next.from)
      prove meeting.spells(@from, a)
    }
  }

  var bindings = Bindings {}
  if not bindings.unify(@to, next.from) { return none }
  bindings.mapping(@from, next.to.map(set_apart))
}

// Returns the pairs that both mappings have, or none if there are none.
pub fn Mapping.overlap(self, other: Mapping) -> Mapping? {
  // No pair is missed.
  claim every a: Name, b: Name, words: List<Word> {
    if are_distinct(words) and @covers(a, b, words) and other.covers(a, b, words) {
      result is not none
    }
  } by {
    unfold @covers(a, b, words)
    unfold other.covers(a, b, words)
    prove every first: List<Word>, second: List<Word> {
      if spells(@from, a, words, first)
          and spells(@to, b, words, first)
          and spells(other.from, a, words, second)
          and spells(other.to, b, words, second) {
        result is not none
      }
    } by {
      meeting = Meeting { words, first, second }
      prove Bindings {}.allows(meeting)
      prove meeting.equates(@from, other.from) and meeting.equates(@to, other.to)
    }
  }

  var bindings = Bindings {}
  if not bindings.unify(@from, other.from) or not bindings.unify(@to, other.to) { return none }
  bindings.mapping(@from, @to)
}

// Renumbers a variable of the second mapping, so that it can't be taken for one of the first's.
fn set_apart(term: Term) -> Term {
  if term is :variable(number) { :variable(number + max_parts) } else { term }
}

// A word for each variable of two mappings, once the second's are set apart.
spec data Meeting { words: List<Word>, first: List<Word>, second: List<Word> }

spec fn Meeting.word_for(self, term: Term) -> Word? {
  if term is :variable(number) and number >= max_parts { return @second.get(number - max_parts) }
  term.word_in(@words, @first)
}

spec fn Meeting.spells(self, pattern: [Term], name: Name) -> Bool {
  pattern.size == name.parts.size and every i, term in pattern { @word_for(term) == name.parts[i] }
}

// Whether a pattern of the first mapping and one of the second come to the same name.
spec fn Meeting.equates(self, first: [Term], second: [Term]) -> Bool {
  are_distinct(@words) and first.size == second.size and every i, term in first {
    @word_for(term) is some(word) and second[i].word_in(@words, @second) == word
  }
}

// What each variable has to be, for two mappings to meet.
type Bindings { values: [Term?; 2 * max_parts] = [none; 2 * max_parts] }

spec fn Bindings.allows(self, meeting: Meeting) -> Bool {
  every number in 0..2 * max_parts {
    if @values[number] is some(value) {
      meeting.word_for(value) == meeting.word_for(:variable(u8(number)))
    }
  }
}

fn Bindings.resolve(self, term: Term) -> Term {
  claim every meeting: Meeting {
    if @allows(meeting) { meeting.word_for(result) == meeting.word_for(term) }
  }

  var resolved = term
  while resolved is :variable(number) and @values[number] is some(value) { resolved = value }
  resolved
}

// Binds as few variables as it takes to make the two equal. Returns false if nothing would.
fn Bindings.unify(edit self, first: [Term], second: [Term]) -> Bool {
  claim every meeting: Meeting {
    if (old self).allows(meeting) and meeting.equates(first, second) { result and @allows(meeting) }
  }

  if first.size != second.size { return false }
  for position, term in first {
    invariant every meeting: Meeting {
      if (old self).allows(meeting) and meeting.equates(first, second) { @allows(meeting) }
    }

    left = @resolve(term)
    right = @resolve(set_apart(second[position]))
    if left == right { continue }

    match (left, right) {
      (:variable(number), _) => @values[number] = right
      (_, :variable(number)) => @values[number] = left
      (:word(_), :word(_)) => return false
    }
  }

  true
}

// Puts the bindings in, and numbers the variables that are left afresh.
fn Bindings.mapping(self, from: [Term], to: [Term]) -> Mapping {
  claim every meeting: Meeting, a: Name, b: Name {
    if @allows(meeting)
        and from.size <= max_parts
        and meeting.spells(from, a)
        and meeting.spells(to, b) {
      result.covers(a, b, meeting.words)
    }
  }

  var source = from.map(term => @resolve(term)), target = to.map(term => @resolve(term))
  spec resolved = Mapping { from: source, to: target }

  var variables = List<Term>()
  for done in 0..source.size {
    invariant every i in 0..done { is_renumbered(source[i], resolved.from[i], variables) }
    invariant every number in 0..variables.size {
      any i in 0..done { source[i] is :variable(n) and n == number }
    }

    if source[done] is :word(_) { continue }
    number = variables.find(source[done]) else variables.size
    if number == variables.size { variables.push(source[done]) }
    source[done] = :variable(u8(number))
  }

  for edit term in target {
    if term is :word(_) { continue }
    term = :variable(u8(variables.find(term) else panic("every variable of `to` is in `from`")))
  }

  renumbered = Mapping { from: source, to: target }
  prove every i, term in renumbered.to { is_renumbered(term, resolved.to[i], variables) }
  prove every meeting: Meeting, a: Name, b: Name {
    if from.size <= max_parts
        and meeting.spells(resolved.from, a)
        and meeting.spells(resolved.to, b) {
      renumbered.covers(a, b, meeting.words)
    }
  } by {
    values = variables.map(term => meeting.word_for(term) else Word("unused"))
    covered(renumbered, a, b, meeting.words, values)
  }

  renumbered
}

// A word stays as it was, and a variable's new number is its position in `variables`.
spec fn is_renumbered(term: Term, before: Term, variables: [Term]) -> Bool {
  if term is :variable(number) { variables.get(number) == before } else { term == before }
}

// ## Lemmas

pub proof fn covered(mapping: Mapping, a: Name, b: Name, words: [Word], values: [Word]) {
  require mapping.is_well_formed(), values.size <= max_parts
  require spells(mapping.from, a, words, values), spells(mapping.to, b, words, values)
  claim mapping.covers(a, b, words)
}

pub proof fn makes_one_name(mapping: Mapping, a: Name, b: Name, other: Name, words: [Word]) {
  about mapping.covers(a, b, words), mapping.covers(a, other, words)

  require mapping.covers(a, b, words), mapping.covers(a, other, words)

  claim b == other
}
