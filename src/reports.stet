// The lines that show a technician what the broker knows.
import ./rulebook { Rulebook }

// Each line is also the command that would add that rule.
pub fn rules(book: Rulebook) -> Text {
  book.rules.map(rule => "RULE {rule.definition()}\n").join("")
}

// Each line is also the command that would add that entry.
pub fn tables(book: Rulebook) -> Text {
  var lines = ""
  for table, entries in book.tables {
    for key, value in entries { lines.add("TABLE {table} {key}={value}\n") }
  }

  lines
}
