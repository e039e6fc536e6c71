import random
import ./model { Model }
import ./protocol
import ./refusal { Refusal }

fn entries(keys: Int) -> Map<Word, Word> {
  var result = Map<Word, Word>()
  for key in 0..keys { result["{key}"] = "value" }
  result
}

test "the tables share one limit, and replacing an entry takes no room" {
  full = Rulebook()
    .with_edit(:put_entries("a", entries(49_999)))
    .with_edit(:put_entries("b", entries(1)))
  expect full.with_edit(:put_entries("b", entries(1))).tables.size == 2
  expect full.with_edit(:put_entries("b", entries(2))) fails Refusal { reason: :full, .. }
}

fn numbered_rule(number: Int) -> Rule {
  rule.parse("r{number}", "from/{number}", "to/{number}", [])
}

test "a full rulebook refuses a new rule, but lets one be replaced" {
  book = Rulebook { rules: List.filled_by(1_000, numbered_rule) }
  expect book.with_edit(:put_rule(numbered_rule(0))).rules.size == 1_000
  expect book.with_edit(:put_rule(numbered_rule(1_000))) fails Refusal { reason: :full, .. }
}

// Returns none if the command is refused as a conflict.
fn after_command(book: Rulebook, command: Str) -> Rulebook? {
  :edit_rulebook(change) = protocol.Line(command).parse() else panic("it's an edit")
  book.with_edit(change) catch Refusal { reason: :conflict, .. } { none }
}

test "an edit is refused exactly when trying every name finds a conflict" {
  set_time_limit(120s)
  var accepted = 0, refused = 0
  for seed in 0..750 {
    var rng = random.new(u64(seed)), expected = Model(2 + seed % 3)
    var book = Rulebook()
    for command in model.first_commands {
      book = after_command(book, command) else panic("it has no rules")
    }

    for _ in 0..20 {
      var proposed = copy expected
      command = proposed.random_edit(edit rng)
      edited = after_command(book, command)
      expect (seed, command, edited is none) == (seed, command, proposed.has_conflict())

      if edited is some(next) {
        book = next
        expected = proposed
        accepted += 1
      } else {
        refused += 1
      }
    }
  }

  // The random edits have to try both answers often, or this test shows little.
  expect accepted > 1_500 and refused > 1_500
}

// ## Revisions

fn revised(book: Rulebook, changes: [Edit]) -> Rulebook {
  var revision = Revision(book)
  for change in changes { revision.apply(change) }
  revision.finish()
}

fn rule_edit(id: Str, source: Str, target: Str, steps: [Str] = []) -> Edit {
  :put_rule(rule.parse(id, source, target, steps))
}

test "a revision's end result is judged for tables, then for size, and then for conflicts" {
  lookup = rule_edit("lookup", `in/{k}`, `out/{t:k}`)
  circle = rule_edit("circle", "a", "a", ["*2"])
  excess: List<Edit> = each(
    [Edit.put_entries("big", entries(50_000))],
    List.filled_by(1_000, n => Edit.put_rule(numbered_rule(n))),
  )
  table = Edit.put_entries("t", entries(1))

  changes = [circle, lookup] + excess
  expect revised(Rulebook(), changes) fails Refusal { reason: :missing, .. }
  expect revised(Rulebook(), changes + [table]) fails Refusal { reason: :full, .. }
  expect revised(Rulebook(), [circle, lookup, table]) fails Refusal { reason: :conflict, .. }

  // None of that matters along the way.
  book = revised(Rulebook(), changes + [:clear, lookup, table])
  expect book.rules.size == 1 and book.tables.keys() == ["t"]
}

test "a revision may end with exactly as many rules and entries as there can be" {
  changes = List.filled_by(1_001, n => Edit.put_rule(numbered_rule(n)))
    + [:put_entries("t", entries(50_001)), :remove_rule("r0"), :remove_entries("t", Set.of(["0"]))]
  book = revised(Rulebook(), changes)
  expect book.rules.size == 1_000 and book.tables["t"].size == 50_000
}

test "a revision of only removals isn't checked for conflicts or complexity" {
  // The check would refuse these, as it might rules that an older broker saved.
  fan = List.filled_by(300, n => rule.parse("r{n}", "a", "b{n}", []))
  book = Rulebook { rules: each(fan, [fan[0], rule.parse("circle", "a", "a", ["*2"])]) }
  expect revised(book, [:remove_rule("r0")]).rules == book.rules[1..]
  expect revised(book, [:remove_rule("r0"), :put_rule(fan[0])]) fails Refusal {
    reason: :conflict | :too_complex,
    ..,
  }
}
