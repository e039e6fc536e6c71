// Finds the patterns that could share a name with a given one, without trying them all. It's a
// sorted list that's searched like a trie. All variables count as the same wildcard, so a pattern
// that repeats a variable may be found when it doesn't quite fit.
import ./budget { Budget }
import ./mapping { Term }

const wildcard = -1
const steps_per_branch = 2

// A key is a pattern's length, and then a word's number or `wildcard` for each of its terms.
data Entry { key: List<Int>, position: Size }

pub type PatternIndex { entries: List<Entry> }
  claim is_branch(@entries, 0)

// Here a name is a number for each of its parts. It fits a pattern if it has that pattern's words.
pub spec fn fits(name: [Int], pattern: [Term]) -> Bool {
  name.size == pattern.size and every i, term in pattern {
    if term is :word(number) { name[i] == number }
  }
}

// Whether the name fits the pattern that was indexed at this position.
pub spec fn PatternIndex.has_fit(self, name: [Int], position: Int) -> Bool {
  opaque
  any entry in @entries { entry.position == position and admits(entry.key, name) }
}

// The positions of the patterns that the name fits.
pub spec fn PatternIndex.fitting(self, name: [Int]) -> [Int] {
  opaque

  claim result.size == fit_count(@entries, name)
  claim every position: Size {
    if @has_fit(name, position) { result.has(position) }
  }

  @entries.filter(entry => admits(entry.key, name)).map(entry => Int(entry.position))
}

spec fn fit_count(entries: [Entry], name: [Int]) -> Int {
  entries.count(entry => admits(entry.key, name))
}

spec fn admits(key: [Int], name: [Int]) -> Bool {
  key.size == name.size + 1
    and key[0] == name.size
    and every i in 1..key.size { key[i] == wildcard or key[i] == name[i - 1] }
}

spec fn is_key(key: [Int]) -> Bool {
  key.size > 0 and key[0] == key.size - 1 and every symbol in key { symbol >= wildcard }
}

spec fn agree_before(depth: Int, a: [Int], b: [Int]) -> Bool {
  depth <= a.size and depth <= b.size and every i in 0..depth { a[i] == b[i] }
}

// Whether the entries are in order, and their keys are the same before `depth`.
spec fn is_branch(entries: [Entry], depth: Int) -> Bool {
  every entry in entries {
    is_key(entry.key) and agree_before(depth, entry.key, entries[0].key)
  }
    and every j in 0..entries.size {
      every i in 0..j { in_order(entries[i].key, entries[j].key) }
    }
}

spec fn in_order(a: [Int], b: [Int]) -> Bool {
  opaque
  every depth in 0..min(a.size, b.size) {
    if agree_before(depth, a, b) { a[depth] <= b[depth] }
  }
}

// Indexes the patterns at the positions from 0 up to `count`.
pub fn PatternIndex.new(count: Size, pattern_at: fn(Size) -> List<Term>) -> PatternIndex {
  claim every position in 0..count {
    every name: List<Int> {
      if fits(name, pattern_at(position)) { result.has_fit(name, position) }
    }
  }

  var entries =
    List.filled_by(count, position => Entry { key: key_of(pattern_at(position)), position })
  entries.sort_with((a, b) => a.key < b.key)
  prove every j in 0..entries.size {
    every i in 0..j { in_order(entries[i].key, entries[j].key) }
  } by {
    sorted_keys(entries[i].key, entries[j].key)
  }

  PatternIndex { entries }
}

fn key_of(pattern: [Term]) -> List<Int> {
  claim is_key(result)
  claim every name: List<Int> {
    if fits(name, pattern) { admits(result, name) }
  }

  var key: List<Int> = [pattern.size]
  for term in pattern {
    key.push(if term is :word(number) { number } else { wildcard })
  }

  key
}

// Returns the positions of the patterns that are as long as this one, and have no other word where
// it has a word.
pub fn PatternIndex.candidates(self, pattern: [Term], edit budget: Budget) -> List<Size> {
  // None that shares a name with it is missed.
  claim every name: List<Int>, position: Size {
    if succeeds and fits(name, pattern) and @has_fit(name, position) { result.has(position) }
  }

  var found = List<Size>()
  search(@entries, key_of(pattern), 0, edit found, edit budget)
  found
}

// allow(deep-input): it goes no deeper than a key is long, which is at most two names.
fn search(entries: [Entry], key: [Int], depth: Size, edit found: List<Size>, edit budget: Budget) {
  require depth <= key.size
  proved require is_branch(entries, depth) and is_key(key)
  proved require depth == 0 or every entry in entries { entry.key.size == key.size }
  decreases key.size - depth

  claim every position in old found { found.has(position) }
  claim if succeeds { has_found(found, entries, key) }

  if entries.is_empty() { return }
  budget.spend(steps_per_branch)

  if depth == key.size {
    for entry in entries { found.push(entry.position) }
  } else if key[depth] == wildcard {
    var rest = entries
    while not rest.is_empty() {
      branch = first_branch(rest, depth)
      search(branch, key, depth + 1, edit found, edit budget)
      rest = rest[branch.size..]
    }
  } else {
    search(branch_for(wildcard, entries, depth), key, depth + 1, edit found, edit budget)
    search(branch_for(key[depth], entries, depth), key, depth + 1, edit found, edit budget)
  }
}

spec fn has_found(found: [Size], entries: [Entry], key: [Int]) -> Bool {
  every entry in entries {
    if could_meet(entry.key, key) { found.has(entry.position) }
  }
}

spec fn could_meet(a: [Int], b: [Int]) -> Bool {
  a.size == b.size and every i in 0..a.size { a[i] == b[i] or a[i] == wildcard or b[i] == wildcard }
}

// Whether the keys go on past `depth`, and so divide into branches there.
spec fn divides(entries: [Entry], depth: Int) -> Bool {
  0 <= depth and is_branch(entries, depth) and every entry in entries { depth < entry.key.size }
}

fn branch_for(symbol: Int, entries: [Entry], depth: Size) -> [Entry] {
  proved require divides(entries, depth)

  claim is_branch(result, depth + 1)
  claim every entry in result { entries.has(entry) and entry.key[depth] == symbol }
  claim every entry in entries {
    if entry.key[depth] == symbol { result.has(entry) }
  }

  // The first symbol's branch comes first.
  claim if every entry in entries { entry.key[depth] >= symbol } {
    result.is_prefix_of(entries)
      and every entry in entries[result.size..] { entry.key[depth] > symbol }
  }

  proof symbols_rise(entries, depth)
  rest = entries[entries.partition_point(entry => entry.key[depth] < symbol)..]
  rest[..rest.partition_point(entry => entry.key[depth] == symbol)]
}

fn first_branch(entries: [Entry], depth: Size) -> [Entry] {
  proved require divides(entries, depth)

  claim is_branch(result, depth + 1) and result.is_prefix_of(entries)
  claim every entry in result { entry.key[depth] == entries[0].key[depth] }
  claim every entry in entries[result.size..] { entry.key[depth] > entries[0].key[depth] }

  proof symbols_rise(entries, depth)
  branch_for(entries[0].key[depth], entries, depth)
}

// No name fits more patterns than this. It may be that none fits as many.
pub fn PatternIndex.most_that_fit_one_name(self) -> Size {
  claim every name: List<Int> { @fitting(name).size <= result }

  most_that_fit(@entries, 0)
}

// At each depth, a name can take the wildcard's branch and the branch of just one word.
// allow(may-not-terminate): each call is one deeper, and it stops at the end of a key.
fn most_that_fit(entries: [Entry], depth: Size) -> Size {
  proved require is_branch(entries, depth)

  claim every name: List<Int> { fit_count(entries, name) <= result }

  first = entries.first() else return 0
  if depth == first.key.size { return entries.size }

  wildcards = branch_for(wildcard, entries, depth)
  var most_for_a_word = 0, rest = entries[wildcards.size..]
  while not rest.is_empty() {
    spec done = entries[..entries.size - rest.size]

    invariant wildcards.size + rest.size <= entries.size and entries == done + rest

    invariant every name: List<Int> { fit_count(done[wildcards.size..], name) <= most_for_a_word }

    branch = first_branch(rest, depth)
    spec words_done = entries[wildcards.size..entries.size - rest.size]
    prove every name: List<Int> {
      fit_count(words_done, name) == 0 or fit_count(branch, name) == 0
    } by {
      one_word_fits(words_done, branch, depth, name)
    }

    most_for_a_word = max(most_for_a_word, most_that_fit(branch, depth + 1))
    rest = rest[branch.size..]
  }

  most_that_fit(wildcards, depth + 1) + most_for_a_word
}

// ## Lemmas

proof fn sorted_keys(a: [Int], b: [Int]) {
  require not (b < a)
  claim in_order(a, b)
}

proof fn symbols_rise(entries: [Entry], depth: Int) {
  require divides(entries, depth)
  claim every j in 0..entries.size {
    every i in 0..j { entries[i].key[depth] <= entries[j].key[depth] }
  }
}

proof fn one_word_fits(earlier: [Entry], later: [Entry], depth: Size, name: [Int]) {
  require every a in earlier {
    every b in later {
      depth < a.key.size and depth < b.key.size and wildcard < a.key[depth] < b.key[depth]
    }
  }

  claim fit_count(earlier, name) == 0 or fit_count(later, name) == 0
}
