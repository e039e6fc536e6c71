// Reads a request, which is one line of words. README.md describes each command.
import ./filter
import ./fraction { Fraction, Places }
import ./names { Name, parse_name, parse_word, Word }
import ./refusal { refusal }
import ./rule
import ./rulebook { Edit }
import ./subscription { Reading, Subscription }

const default_places = 2

pub type Request =
  | publish(Reading)
  | forget(Name)
  | subscribe(Subscription)
  | unsubscribe(id: Word)
  | ping
  | edit_rulebook(Edit)
  | list_rules
  | list_tables
  | trace(name: Name, value: Fraction?)
  | begin
  | try_draft(name: Name, value: Fraction?)
  | commit
  | cancel
  | undo

// What a line is meant as, even if it's malformed. That decides whether refusing it spoils a draft.
pub type Intent = opening_draft | editing | listing | other

// A new command needs a row here, and an arm in `Line.parse` for its arguments.
table Command | word: Str | usage: Str                         | intent: Intent = :other {
  publish     | "PUB"     | "PUB name value"
  forget      | "FORGET"  | "FORGET name"
  subscribe   | "SUB"     | "SUB id filter [places]"
  unsubscribe | "UNSUB"   | "UNSUB id"
  ping        | "PING"    | "PING"
  rule        | "RULE"    | "RULE id source target [step ...]" | :editing
  unrule      | "UNRULE"  | "UNRULE id"                        | :editing
  rules       | "RULES"   | "RULES"                            | :listing
  table       | "TABLE"   | "TABLE table key=value ..."        | :editing
  untable     | "UNTABLE" | "UNTABLE table [key ...]"          | :editing
  tables      | "TABLES"  | "TABLES"                           | :listing
  trace       | "TRACE"   | "TRACE name [value]"
  begin       | "BEGIN"   | "BEGIN alone"                      | :opening_draft
  clear       | "CLEAR"   | "CLEAR"                            | :editing
  try_draft   | "TRY"     | "TRY name [value]"
  commit      | "COMMIT"  | "COMMIT"
  cancel      | "CANCEL"  | "CANCEL"
  undo        | "UNDO"    | "UNDO"
}

// A line whose command has been looked up. Its arguments may be many, so they wait for `parse`.
pub type Line { pub readonly text: Str, command: Command? }

pub fn Line.new(text: Str) -> Line {
  word = text.words().first() else return Line { text, command: none }
  Line { text, command: Command.all.first_where(command => command.word == word) }
}

pub fn Line.intent(self) -> Intent {
  command = @command else return :other

  // A listing takes no arguments, so one that has some is taken for an edit with a letter too many.
  is_mistyped_edit = command.intent is :listing and @text.words().get(1) is not none
  if is_mistyped_edit { :editing } else { command.intent }
}

pub fn Line.parse(self) -> Request {
  command = @command else fail refusal(:unknown, "that isn't a command")
  words = @text.words().list()
  arguments = words[1..]
  match (command, arguments) {
    (:publish, [name, value]) =>
      :publish(Reading { name: parse_name(name), value: fraction.parse(value) })
    (:forget, [name]) => :forget(parse_name(name))
    (:subscribe, [id, wanted]) => :subscribe(parse_subscription(id, wanted, default_places))
    (:subscribe, [id, wanted, places]) =>
      :subscribe(parse_subscription(id, wanted, parse_places(places)))
    (:unsubscribe, [id]) => :unsubscribe(parse_word(id))
    (:ping, []) => :ping
    (:rule, [id, source, target, ..]) =>
      :edit_rulebook(:put_rule(rule.parse(id, source, target, arguments[3..])))
    (:unrule, [id]) => :edit_rulebook(:remove_rule(parse_word(id)))
    (:rules, []) => :list_rules
    (:table, [table, _, ..]) =>
      :edit_rulebook(:put_entries(parse_word(table), parse_entries(arguments[1..])))
    (:untable, [table]) => :edit_rulebook(:remove_table(parse_word(table)))
    (:untable, [table, ..]) => {
      keys = Set.of(arguments[1..].map(key => parse_word(key)))
      :edit_rulebook(:remove_entries(parse_word(table), keys))
    }
    (:tables, []) => :list_tables
    (:trace, [name]) => :trace(parse_name(name), none)
    (:trace, [name, value]) => :trace(parse_name(name), fraction.parse(value))
    (:begin, []) => :begin
    (:clear, []) => :edit_rulebook(:clear)
    (:try_draft, [name]) => :try_draft(parse_name(name), none)
    (:try_draft, [name, value]) => :try_draft(parse_name(name), fraction.parse(value))
    (:commit, []) => :commit
    (:cancel, []) => :cancel
    (:undo, []) => :undo
    else => fail refusal(:syntax, "write {command.usage}")
  }
}

fn parse_subscription(id: Str, wanted: Str, places: Places) -> Subscription {
  Subscription { id: parse_word(id), filter: filter.parse(wanted), places }
}

fn parse_places(text: Str) -> Places {
  if text.parse_digits(10) is some(number) and Places.of(number) is some(places) { return places }
  fail refusal(:syntax, "places is a number from 0 to {fraction.max_places}")
}

fn parse_entries(words: [Str]) -> Map<Word, Word> {
  var entries = Map<Word, Word>()
  for word in words {
    (left, some(right)) = word.cut('=') else fail refusal(:syntax, "an entry is key=value")
    key = parse_word(left)
    if entries.has(key) { fail refusal(:syntax, "the key {key} is given twice") }
    entries[key] = parse_word(right)
  }

  entries
}
