// Reads a request, which is one line of words. README.md describes each command.
import ./names { parse_word, Word }
import ./refusal { refusal }
import ./rulebook { Edit }

pub type Request = edit_rulebook(Edit) | list_tables

table usage(command: Str) -> Str? {
  "TABLE"  => "TABLE table key=value ..."
  "TABLES" => "TABLES"
  else     => none
}

pub fn parse(line: Str) -> Request {
  words = line.words().list()
  match words {
    ["TABLE", table, _, ..] =>
      :edit_rulebook(:put_entries(parse_word(table), parse_entries(words[2..])))
    ["TABLES"] => :list_tables
    [command, ..] if usage(command) is some(form) => fail refusal(:syntax, "write {form}")
    else => fail refusal(:unknown, "that isn't a command")
  }
}

fn parse_entries(words: [Str]) -> Map<Word, Word> {
  var entries = Map<Word, Word>()
  for word in words {
    (left, some(right)) = word.cut('=') else fail refusal(:syntax, "an entry is key=value")
    key = parse_word(left)
    if entries.has(key) { fail refusal(:syntax, "the key {key} is given twice") }
    entries[key] = parse_word(right)
  }

  entries
}
