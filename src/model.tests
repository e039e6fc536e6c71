// A slow, plain model of the rules, which calls nothing of the broker's. It works on text, in a
// world that's small enough to try every name. Its scales are powers of two and its offsets are
// whole, so floats are exact here.
import random

const words: List<Text> = ["a", "b", "c"]

// No rule mentions these, and with three of them each part of a name can be a different one.
const strangers: List<Text> = ["x", "y", "z"]

// What a chain makes of the values 0 and 1, which settles what it makes of any other.
pub type Effect = (F64, F64)

data ModelRule { source: List<Text>, target: List<Text>, scale: F64, offset: F64 }

// There's one table, which is called t.
pub type Model {
  rules: Map<Text, ModelRule> = Map(),
  table: Map<Text, Text> = Map.of_pairs([("a", "b")]),
}

// The command that brings a broker to where a new model is.
pub const first_command = "TABLE t a=b"

pub fn Model.new() -> Model { Model {} }

fn Model.rewrite(self, rule: ModelRule, name: Str) -> Text? {
  parts = name.split('/').list()
  if parts.size != rule.source.size { return none }

  var meanings = Map<Text, Text>()
  for i, pattern in rule.source {
    if not pattern.starts_with("\{") and pattern != parts[i] { return none }
    meanings[pattern] = parts[i]
    if @table.get(parts[i]) is some(found) { meanings[pattern.replace("\{", "\{t:")] = found }
  }

  var result = List<Text>()
  for pattern in rule.target {
    result.push(if pattern.starts_with("\{") { try meanings.get(pattern) } else { pattern })
  }

  result.join("/")
}

// Returns each name that a reading reaches, or none if two chains disagree about one.
pub fn Model.reach(self, origin: Str) -> Map<Text, Effect>? {
  var reached = Map<Text, Effect>(), waiting: List<Text> = [origin]
  reached[origin] = (0.0, 1.0)
  while waiting.pop() is some(name) {
    (zero, one) = reached[name]
    for _, rule in @rules {
      next = @rewrite(rule, name) else continue
      effect = (zero * rule.scale + rule.offset, one * rule.scale + rule.offset)
      if not reached.has(next) {
        reached[next] = effect
        waiting.push(next)
      }

      if reached[next] != effect { return none }
    }
  }

  reached
}

pub fn all_names() -> List<Text> {
  one = words + strangers
  two = one.flat_map(first => one.map(rest => "{first}/{rest}"))
  one + two + one.flat_map(first => two.map(rest => "{first}/{rest}"))
}

pub fn Model.has_conflict(self) -> Bool { all_names().any(name => @reach(name) is none) }

// Makes a random edit, whether or not it conflicts, and returns the command for it.
pub fn Model.random_edit(edit self, edit rng: random.Rng) -> Text {
  if rng.below(6) == 0 {
    key = pick(edit rng, words)
    @table[key] = pick(edit rng, words)
    return "TABLE t {key}={@table[key]}"
  }

  id = "r{rng.below(8)}"
  if @rules.has(id) and rng.below(4) == 0 {
    _ = @rules.swap_remove(id)
    return "UNRULE {id}"
  }

  rule = random_rule(edit rng)
  @rules[id] = rule
  sign = if rule.offset < 0.0 { "" } else { "+" }
  "RULE {id} {rule.source.join("/")} {rule.target.join("/")} *{rule.scale} {sign}{rule.offset}"
}

fn random_rule(edit rng: random.Rng) -> ModelRule {
  var source = List<Text>(), pieces = words
  for i in 0..=rng.below(3) {
    if rng.below(2) == 0 {
      source.push(pick(edit rng, words))
    } else {
      source.push("\{p{i}}")
      pieces += ["\{p{i}}", "\{p{i}}", "\{t:p{i}}"]
    }
  }

  ModelRule {
    source,
    target: List.filled_by(1 + rng.below(3), _ => pick(edit rng, pieces)),
    scale: pick(edit rng, [1.0, 1.0, 1.0, 2.0, 0.5, -1.0]),
    offset: pick(edit rng, [0.0, 0.0, 0.0, 0.0, 1.0, -1.0]),
  }
}

pub fn pick<T: Copy>(edit rng: random.Rng, choices: [T]) -> T { choices[rng.below(choices.size)] }
