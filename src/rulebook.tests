import random
import ./model { Model }
import ./protocol
import ./refusal { Refusal }

fn entries(keys: Int) -> Map<Word, Word> {
  var result = Map<Word, Word>()
  for key in 0..keys { result["{key}"] = "value" }
  result
}

test "the tables share one limit, and replacing an entry takes no room" {
  full = Rulebook()
    .with_edit(:put_entries("a", entries(49_999)))
    .with_edit(:put_entries("b", entries(1)))
  expect full.with_edit(:put_entries("b", entries(1))).tables.size == 2
  expect full.with_edit(:put_entries("b", entries(2))) fails Refusal { reason: :full, .. }
}

fn numbered_rule(number: Int) -> Rule {
  rule.parse("r{number}", "from/{number}", "to/{number}", [])
}

test "a full rulebook refuses a new rule, but lets one be replaced" {
  book = Rulebook { rules: List.filled_by(1_000, numbered_rule) }
  expect book.with_edit(:put_rule(numbered_rule(0))).rules.size == 1_000
  expect book.with_edit(:put_rule(numbered_rule(1_000))) fails Refusal { reason: :full, .. }
}

// Returns none if the command is refused as a conflict.
fn after_command(book: Rulebook, command: Str) -> Rulebook? {
  :edit_rulebook(change) = protocol.parse(command) else panic("it's an edit")
  book.with_edit(change) catch Refusal { reason: :conflict, .. } { none }
}

test "an edit is refused exactly when trying every name finds a conflict" {
  set_time_limit(120s)
  var accepted = 0, refused = 0
  for seed in 0..750 {
    var rng = random.new(u64(seed)), expected = Model(2 + seed % 3)
    var book = Rulebook()
    for command in model.first_commands {
      book = after_command(book, command) else panic("it has no rules")
    }

    for _ in 0..20 {
      var proposed = copy expected
      command = proposed.random_edit(edit rng)
      edited = after_command(book, command)
      expect (seed, command, edited is none) == (seed, command, proposed.has_conflict())

      if edited is some(next) {
        book = next
        expected = proposed
        accepted += 1
      } else {
        refused += 1
      }
    }
  }

  // The random edits have to try both answers often, or this test shows little.
  expect accepted > 1_500 and refused > 1_500
}
