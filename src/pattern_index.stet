// Finds the patterns that could share a name with a given one, without trying them all. It's a
// sorted list that's searched like a trie. All variables count as the same wildcard, so a pattern
// that repeats a variable may be found when it doesn't quite fit.
import ./budget { Budget }
import ./mapping { Term }

const wildcard = -1
const steps_per_branch = 2

// A key is a pattern's length, and then a word's number or `wildcard` for each of its terms.
data Entry { key: List<Int>, position: Size }

pub type PatternIndex { entries: List<Entry> }

// Indexes the patterns at the positions from 0 up to `count`.
pub fn PatternIndex.new(count: Size, pattern_at: fn(Size) -> List<Term>) -> PatternIndex {
  var entries =
    List.filled_by(count, position => Entry { key: key_of(pattern_at(position)), position })
  entries.sort_with((a, b) => a.key < b.key)
  PatternIndex { entries }
}

fn key_of(pattern: [Term]) -> List<Int> {
  var key: List<Int> = [pattern.size]
  for term in pattern {
    key.push(if term is :word(number) { number } else { wildcard })
  }

  key
}

// Returns the positions of the patterns that are as long as this one, and have no other word where
// it has a word.
pub fn PatternIndex.candidates(self, pattern: [Term], edit budget: Budget) -> List<Size> {
  var found = List<Size>()
  search(@entries, key_of(pattern), 0, edit found, edit budget)
  found
}

// Here and below, the keys of `entries` are the same before `depth`.
// allow(deep-input): it goes no deeper than a key is long, which is at most two names.
fn search(entries: [Entry], key: [Int], depth: Size, edit found: List<Size>, edit budget: Budget) {
  require depth <= key.size
  decreases key.size - depth

  if entries.is_empty() { return }
  budget.spend(steps_per_branch)

  if depth == key.size {
    for entry in entries { found.push(entry.position) }
  } else if key[depth] == wildcard {
    var rest = entries
    while not rest.is_empty() {
      branch = first_branch(rest, depth)
      search(branch, key, depth + 1, edit found, edit budget)
      rest = rest[branch.size..]
    }
  } else {
    search(branch_for(wildcard, entries, depth), key, depth + 1, edit found, edit budget)
    search(branch_for(key[depth], entries, depth), key, depth + 1, edit found, edit budget)
  }
}

fn branch_for(symbol: Int, entries: [Entry], depth: Size) -> [Entry] {
  rest = entries[entries.partition_point(entry => entry.key[depth] < symbol)..]
  rest[..rest.partition_point(entry => entry.key[depth] == symbol)]
}

fn first_branch(entries: [Entry], depth: Size) -> [Entry] {
  branch_for(entries[0].key[depth], entries, depth)
}

// No name fits more patterns than this. It may be that none fits as many.
pub fn PatternIndex.most_that_fit_one_name(self) -> Size { most_that_fit(@entries, 0) }

// At each depth, a name can take the wildcard's branch and the branch of just one word.
// allow(may-not-terminate): each call is one deeper, and it stops at the end of a key.
fn most_that_fit(entries: [Entry], depth: Size) -> Size {
  first = entries.first() else return 0
  if depth == first.key.size { return entries.size }

  wildcards = branch_for(wildcard, entries, depth)
  var most_for_a_word = 0, rest = entries[wildcards.size..]
  while not rest.is_empty() {
    branch = first_branch(rest, depth)
    most_for_a_word = max(most_for_a_word, most_that_fit(branch, depth + 1))
    rest = rest[branch.size..]
  }

  most_that_fit(wildcards, depth + 1) + most_for_a_word
}
