// Reads a request, which is one line of words. README.md describes each command.
import ./fraction { Fraction }
import ./names { Name, parse_name, parse_word, Word }
import ./refusal { refusal }
import ./rule
import ./rulebook { Edit }

pub type Request =
  | edit_rulebook(Edit)
  | list_rules
  | list_tables
  | trace(name: Name, value: Fraction?)

table usage(command: Str) -> Str? {
  "RULE"    => "RULE id source target [step ...]"
  "UNRULE"  => "UNRULE id"
  "RULES"   => "RULES"
  "TABLE"   => "TABLE table key=value ..."
  "UNTABLE" => "UNTABLE table [key ...]"
  "TABLES"  => "TABLES"
  "TRACE"   => "TRACE name [value]"
  else      => none
}

pub fn parse(line: Str) -> Request {
  words = line.words().list()
  match words {
    ["RULE", id, source, target, ..] =>
      :edit_rulebook(:put_rule(rule.parse(id, source, target, words[4..])))
    ["UNRULE", id] => :edit_rulebook(:remove_rule(parse_word(id)))
    ["RULES"] => :list_rules
    ["TABLE", table, _, ..] =>
      :edit_rulebook(:put_entries(parse_word(table), parse_entries(words[2..])))
    ["UNTABLE", table] => :edit_rulebook(:remove_table(parse_word(table)))
    ["UNTABLE", table, ..] => {
      keys = Set.of(words[2..].map(key => parse_word(key)))
      :edit_rulebook(:remove_entries(parse_word(table), keys))
    }
    ["TABLES"] => :list_tables
    ["TRACE", name] => :trace(parse_name(name), none)
    ["TRACE", name, value] => :trace(parse_name(name), fraction.parse(value))
    [command, ..] if usage(command) is some(form) => fail refusal(:syntax, "write {form}")
    else => fail refusal(:unknown, "that isn't a command")
  }
}

fn parse_entries(words: [Str]) -> Map<Word, Word> {
  var entries = Map<Word, Word>()
  for word in words {
    (left, some(right)) = word.cut('=') else fail refusal(:syntax, "an entry is key=value")
    key = parse_word(left)
    if entries.has(key) { fail refusal(:syntax, "the key {key} is given twice") }
    entries[key] = parse_word(right)
  }

  entries
}
