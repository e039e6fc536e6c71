// Reads a request, which is one line of words. README.md describes each command.
import ./filter
import ./fraction { Fraction, Places }
import ./names { Name, parse_name, parse_word, Word }
import ./refusal { refusal }
import ./rule
import ./rulebook { Edit }
import ./subscription { Reading, Subscription }

const default_places = 2

pub type Request =
  | publish(Reading)
  | forget(Name)
  | subscribe(Subscription)
  | unsubscribe(id: Word)
  | ping
  | edit_rulebook(Edit)
  | list_rules
  | list_tables
  | trace(name: Name, value: Fraction?)
  | begin
  | try_draft(name: Name, value: Fraction?)
  | commit
  | cancel
  | undo

table usage(command: Str) -> Str? {
  "PUB"     => "PUB name value"
  "FORGET"  => "FORGET name"
  "SUB"     => "SUB id filter [places]"
  "UNSUB"   => "UNSUB id"
  "PING"    => "PING"
  "RULE"    => "RULE id source target [step ...]"
  "UNRULE"  => "UNRULE id"
  "RULES"   => "RULES"
  "TABLE"   => "TABLE table key=value ..."
  "UNTABLE" => "UNTABLE table [key ...]"
  "TABLES"  => "TABLES"
  "TRACE"   => "TRACE name [value]"
  "CLEAR"   => "CLEAR"
  "TRY"     => "TRY name [value]"
  "COMMIT"  => "COMMIT"
  "CANCEL"  => "CANCEL"
  "UNDO"    => "UNDO"
  else      => none
}

pub fn parse(line: Str) -> Request {
  words = line.words().list()
  match words {
    ["PUB", name, value] =>
      :publish(Reading { name: parse_name(name), value: fraction.parse(value) })
    ["FORGET", name] => :forget(parse_name(name))
    ["SUB", id, wanted] => :subscribe(parse_subscription(id, wanted, default_places))
    ["SUB", id, wanted, places] => :subscribe(parse_subscription(id, wanted, parse_places(places)))
    ["UNSUB", id] => :unsubscribe(parse_word(id))
    ["PING"] => :ping
    ["RULE", id, source, target, ..] =>
      :edit_rulebook(:put_rule(rule.parse(id, source, target, words[4..])))
    ["UNRULE", id] => :edit_rulebook(:remove_rule(parse_word(id)))
    ["RULES"] => :list_rules
    ["TABLE", table, _, ..] =>
      :edit_rulebook(:put_entries(parse_word(table), parse_entries(words[2..])))
    ["UNTABLE", table] => :edit_rulebook(:remove_table(parse_word(table)))
    ["UNTABLE", table, ..] => {
      keys = Set.of(words[2..].map(key => parse_word(key)))
      :edit_rulebook(:remove_entries(parse_word(table), keys))
    }
    ["TABLES"] => :list_tables
    ["TRACE", name] => :trace(parse_name(name), none)
    ["TRACE", name, value] => :trace(parse_name(name), fraction.parse(value))
    ["BEGIN"] => :begin
    ["BEGIN", ..] =>
      fail refusal(:syntax, "write BEGIN alone; you now have a spoiled draft, and CANCEL ends it")
    ["CLEAR"] => :edit_rulebook(:clear)
    ["TRY", name] => :try_draft(parse_name(name), none)
    ["TRY", name, value] => :try_draft(parse_name(name), fraction.parse(value))
    ["COMMIT"] => :commit
    ["CANCEL"] => :cancel
    ["UNDO"] => :undo
    [command, ..] if usage(command) is some(form) => fail refusal(:syntax, "write {form}")
    else => fail refusal(:unknown, "that isn't a command")
  }
}

// Whether the line is meant to open a draft, even if it's malformed.
pub fn is_begin(line: Str) -> Bool { line.words().first() is some("BEGIN") }

// Whether the line is meant as an edit, even if it's malformed. A listing takes no arguments, so
// one that has some is taken for an edit with a letter too many.
pub fn is_edit(line: Str) -> Bool {
  match line.words().first() {
    some("RULE" | "UNRULE" | "TABLE" | "UNTABLE" | "CLEAR") => true
    some("RULES" | "TABLES") => line.words().get(1) is not none
    else => false
  }
}

fn parse_subscription(id: Str, wanted: Str, places: Places) -> Subscription {
  Subscription { id: parse_word(id), filter: filter.parse(wanted), places }
}

fn parse_places(text: Str) -> Places {
  if text.parse_digits(10) is some(number) and Places.of(number) is some(places) { return places }
  fail refusal(:syntax, "places is a number from 0 to {fraction.max_places}")
}

fn parse_entries(words: [Str]) -> Map<Word, Word> {
  var entries = Map<Word, Word>()
  for word in words {
    (left, some(right)) = word.cut('=') else fail refusal(:syntax, "an entry is key=value")
    key = parse_word(left)
    if entries.has(key) { fail refusal(:syntax, "the key {key} is given twice") }
    entries[key] = parse_word(right)
  }

  entries
}
