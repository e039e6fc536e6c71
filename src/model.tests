// A slow, plain model of the rules, which calls nothing of the broker's. It works on text, in a
// world that's small enough to try every name.
import random

const words: List<Text> = ["a", "b", "c"]
const table_names: List<Text> = ["t", "u"]

// No rule mentions these, and with four of them each part of a name can be a different one.
const strangers: List<Text> = ["w", "x", "y", "z"]

// ## Numbers

// It's in lowest terms, with a positive bottom.
pub data Ratio { top: i128, bottom: i128 }

pub fn ratio(top: i128, bottom: i128) -> Ratio {
  var a = top.abs(), b = bottom.abs()
  while b != 0 { (a, b) = (b, a % b) }
  divisor = if bottom < 0 { -a } else { a }
  Ratio { top: top / divisor, bottom: bottom / divisor }
}

// Takes one step of a rule, such as `-32`, `*5/9` or `/1.8`.
fn Ratio.after(self, step: Str) -> Ratio {
  (decimal, under) = step[1..].cut('/')
  places = (decimal.cut('.').1 else "").size
  top = i128(decimal.replace(".", "").to_int() else panic("a bad step"))
  bottom = i128(((under else "1").to_int() else panic("a bad step")) * 10.pow(places))
  match step[0] {
    '+' => ratio(@top * bottom + top * @bottom, @bottom * bottom)
    '-' => ratio(@top * bottom - top * @bottom, @bottom * bottom)
    '*' => ratio(@top * top, @bottom * bottom)
    else => ratio(@top * bottom, @bottom * top)
  }
}

// Rounds to 18 places, with a tie going away from zero.
pub fn Ratio.shown(self) -> Text {
  one: i128 = 1_000_000_000_000_000_000
  units = (2 * @top.abs() * one + @bottom) / (2 * @bottom)
  sign = if @top < 0 and units > 0 { "-" } else { "" }
  "{sign}{Int(units / one)}.{Int(units % one).zero_pad(18)}"
}

// ## Following the rules

data ModelRule { source: List<Text>, target: List<Text>, steps: List<Text> }

// Its rules have up to `longest` parts. The fewer they have, the more often they meet.
pub type Model {
  longest: Size,
  rules: Map<Text, ModelRule> = Map(),
  entries: Map<(Text, Text), Text> = Map.of_pairs([(("t", "a"), "b"), (("u", "b"), "c")]),
}

// The commands that bring a broker to where a new model is.
pub const first_commands: List<Text> = ["TABLE t a=b", "TABLE u b=c"]

pub fn Model.new(longest: Size) -> Model { Model { longest } }

fn Model.rewrite(self, rule: ModelRule, name: Str) -> Text? {
  parts = name.split('/').list()
  if parts.size != rule.source.size { return none }

  var meanings = Map<Text, Text>()
  for i, pattern in rule.source {
    if not pattern.starts_with("\{") and pattern != parts[i] { return none }
    meanings[pattern] = parts[i]
    for (table, key), value in @entries {
      if key == parts[i] { meanings[pattern.replace("\{", "\{{table}:")] = value }
    }
  }

  var result = List<Text>()
  for pattern in rule.target {
    result.push(if pattern.starts_with("\{") { try meanings.get(pattern) } else { pattern })
  }

  result.join("/")
}

// Returns the value under each name that a reading reaches, or none if two chains disagree.
pub fn Model.reach(self, origin: Str, value: Ratio) -> Map<Text, Ratio>? {
  var reached = Map<Text, Ratio>(), waiting: List<Text> = [origin]
  reached[origin] = value
  while waiting.pop() is some(name) {
    for _, rule in @rules {
      next = @rewrite(rule, name) else continue
      var converted = reached[name]
      for step in rule.steps { converted = converted.after(step) }
      if not reached.has(next) {
        reached[next] = converted
        waiting.push(next)
      }

      if reached[next] != converted { return none }
    }
  }

  reached
}

// The rules can't tell one stranger from another, so each is used only after those before it.
fn list_names() -> List<Text> {
  var names = List<Text>(), shorter: List<List<Text>> = [[]]
  for _ in strangers {
    shorter = shorter.flat_map(start => {
      used = strangers.count(stranger => start.has(stranger))
      (words + strangers[..=used]).map(part => start + [part])
    })

    names += shorter.map(parts => parts.join("/"))
  }

  names
}

const all_names: List<Text> = list_names()

expect all_names.size == 4 + 17 + 77 + 372

pub fn Model.names(self) -> List<Text> { all_names.filter(name => name.count("/") < @longest) }

// Chains that agree on two values agree on all.
pub fn Model.has_conflict(self) -> Bool {
  @names().any(name => @reach(name, ratio(0, 1)) is none or @reach(name, ratio(1, 1)) is none)
}

// ## Random edits

// Makes a random edit, whether or not it conflicts, and returns the command for it.
pub fn Model.random_edit(edit self, edit rng: random.Rng) -> Text {
  if rng.below(5) == 0 { return @random_table_edit(edit rng) }

  id = "r{rng.below(8)}"
  if @rules.has(id) and rng.below(4) == 0 {
    _ = @rules.swap_remove(id)
    return "UNRULE {id}"
  }

  rule = random_rule(edit rng, @longest)
  @rules[id] = rule
  "RULE {id} {rule.text()}"
}

fn ModelRule.text(self) -> Text { "{@source.join("/")} {@target.join("/")} {@steps.join(" ")}" }

// A table's last entry stays, since a rule may need the table.
fn Model.random_table_edit(edit self, edit rng: random.Rng) -> Text {
  table = pick(edit rng, table_names)
  key = pick(edit rng, words)
  size = words.count(word => @entries.has((table, word)))
  if @entries.has((table, key)) and size > 1 and rng.below(2) == 0 {
    _ = @entries.swap_remove((table, key))
    return "UNTABLE {table} {key}"
  }

  value = pick(edit rng, words)
  @entries[(table, key)] = value
  "TABLE {table} {key}={value}"
}

// Each length of name has its own unit, and each conversion can be written in two ways. So chains
// often agree, though they get there by different fractions.
const to_celsius: List<List<Text>> = [
  ["-32 *5/9", "/1.8 -160/9"],
  ["", "*3 /3"],
  ["-273.15", "-5463/20"],
  ["/10", "*0.10"],
]

const from_celsius: List<List<Text>> = [
  ["*1.8 +32", "+160/9 /10/18"],
  ["", "+1/3 -2/6"],
  ["+273.15", "*2 +546.3 /2"],
  ["*10", "/0.1"],
]

const stray_steps: List<Text> = ["*2", "*0.5", "*-1", "*5/9", "/1.8", "+1", "-1", "+1/3", "-0.001"]

fn random_rule(edit rng: random.Rng, longest: Size) -> ModelRule {
  var source = List<Text>(), pieces = words
  for i in 0..=rng.below(longest) {
    if rng.below(2) == 0 {
      source.push(pick(edit rng, words))
    } else {
      source.push("\{p{i}}")
      pieces += ["\{p{i}}", "\{p{i}}", "\{p{i}}", "\{t:p{i}}", "\{u:p{i}}"]
    }
  }

  target = List.filled_by(1 + rng.below(longest), _ => pick(edit rng, pieces))

  var steps = List<Text>()
  if rng.below(3) != 0 {
    steps.push(pick(edit rng, to_celsius[source.size - 1]))
    steps.push(pick(edit rng, from_celsius[target.size - 1]))
  }

  while steps.size < 3 and rng.below(2) == 0 { steps.push(pick(edit rng, stray_steps)) }
  ModelRule { source, target, steps: steps.join(" ").words().map(step => Text(step)) }
}

// ## Drafts

// The lines that RULES and TABLES would list.
pub data Listings { rules: List<Text> = [], entries: List<Text> = [] }

// Takes an edit as if it were sent singly, but judges nothing. Returns false if it removes
// something that isn't there.
fn Listings.take_edit(edit self, line: Str) -> Bool {
  fields = line.words().list()
  match fields {
    ["RULE", id, ..] => {
      position = @rules.find_where(each => each.starts_with("RULE {id} "))
      if position is some(at) {
        @rules[at] = fields.join(" ")
      } else {
        @rules.push(fields.join(" "))
      }
    }
    ["UNRULE", id] => return remove_lines(edit @rules, "RULE {id} ")
    ["TABLE", table, ..] => {
      for entry in fields[2..] { @put_entry(table, entry) }
    }
    ["UNTABLE", table] => return remove_lines(edit @entries, "TABLE {table} ")
    ["UNTABLE", table, ..] => {
      for key in fields[2..] {
        if not remove_lines(edit @entries, "TABLE {table} {key}=") { return false }
      }
    }
    else => self = Listings {}
  }

  true
}

fn Listings.put_entry(edit self, table: Str, entry: Str) {
  line = "TABLE {table} {entry}"
  if @entries.find_where(each => each.cut('=').0 == line.cut('=').0) is some(at) {
    @entries[at] = line
  } else if @entries.find_last_where(each => each.starts_with("TABLE {table} ")) is some(at) {
    @entries.insert(at + 1, line)
  } else {
    @entries.push(line)
  }
}

fn remove_lines(edit lines: List<Text>, prefix: Str) -> Bool {
  was_there = lines.any(line => line.starts_with(prefix))
  lines.retain(line => not line.starts_with(prefix))
  was_there
}

fn Listings.lacks_a_table(self) -> Bool {
  table_names.any(
    table => @rules.any(line => line.contains("\{{table}:"))
      and not @entries.any(line => line.starts_with("TABLE {table} "))
  )
}

fn Listings.world(self, longest: Size) -> Model {
  var world = Model { longest, entries: Map() }
  for line in @rules {
    fields = line.words().map(word => Text(word))
    world.rules[fields[1]] = ModelRule {
      source: fields[2].split('/').map(part => Text(part)),
      target: fields[3].split('/').map(part => Text(part)),
      steps: copy fields[4..],
    }
  }

  for line in @entries {
    [_, table, key, value] =
      line.replace("=", " ").words().map(word => Text(word)) else panic("a bad entry")
    world.entries[(table, key)] = value
  }

  world
}

// Commits a draft, or else returns how its refusal begins.
pub fn Listings.commit(edit self, draft: [Text], longest: Size) -> Text? {
  var after = copy self
  for index, line in draft {
    if not after.take_edit(line) { return "ERR missing edit {index + 1}:" }
  }

  if after.lacks_a_table() { return "ERR missing the rule" }
  if after.world(longest).has_conflict() { return "ERR conflict" }
  self = after
  none
}

// Most of its removals are of something that's there at that point.
pub fn Listings.random_draft(self, edit rng: random.Rng, longest: Size) -> List<Text> {
  var draft = List<Text>(), so_far = copy self
  for _ in 0..rng.below(16) {
    line = random_draft_edit(edit rng, longest)
    var next = copy so_far
    if next.take_edit(line) { so_far = next } else if rng.below(20) != 0 { continue }
    draft.push(line)
  }

  draft
}

fn random_draft_edit(edit rng: random.Rng, longest: Size) -> Text {
  table = pick(edit rng, table_names + ["unused"])
  var keys = words
  rng.shuffle(edit keys)
  keys.truncate(1 + rng.below(3))
  match rng.below(50) {
    0 => "CLEAR"
    1..=2 => "UNTABLE {table}"
    3..=12 => "UNTABLE {table} {keys.join(" ")}"
    13..=26 => "TABLE {table} {keys.map(key => "{key}={pick(edit rng, words)}").join(" ")}"
    27..=38 => "UNRULE r{rng.below(6)}"
    else => "RULE r{rng.below(6)} {random_rule(edit rng, longest).text()}"
  }
}

pub fn pick<T: Copy>(edit rng: random.Rng, choices: [T]) -> T { choices[rng.below(choices.size)] }
