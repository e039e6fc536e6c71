// The lines that show a technician what the broker knows.
import ./chains { Hop, Via }
import ./fraction { Fraction }
import ./rulebook { Rulebook }

// Each line is also the command that would add that rule.
pub fn rules(book: Rulebook) -> Text {
  book.rules.map(rule => "RULE {rule.definition()}\n").join("")
}

// Each line is also the command that would add that entry.
pub fn tables(book: Rulebook) -> Text {
  var lines = ""
  for table, entries in book.tables {
    for key, value in entries { lines.add("TABLE {table} {key}={value}\n") }
  }

  lines
}

// The first line of a trace.
pub fn trace_start(hop: Hop, value: Fraction?) -> Text {
  "START {hop.name.path()}{value_at(hop, value)}\n"
}

// What each rule does with the name at `hops[from]`.
pub fn trace_steps(book: Rulebook, hops: [Hop], from: Size, value: Fraction?) -> Text {
  name = hops[from].name
  var lines = ""
  for position, rule in book.rules {
    next = rule.rewrite(name, book.tables) else {
      if rule.missing_key(name, book.tables) is some(missing) {
        lines.add("MISS {name.path()} {rule.id} {missing.table} {missing.key}\n")
      }

      continue
    }

    step = "{name.path()} {rule.id} {next.path()}"
    if hops.first_where(hop => hop.via == Via { hop: from, rule: position }) is some(hop) {
      lines.add("STEP {step} {hop.conversion.steps_text()}{value_at(hop, value)}\n")
    } else {
      lines.add("AGAIN {step}\n")
    }
  }

  lines
}

fn value_at(hop: Hop, published: Fraction?) -> Text {
  if published is some(value) { " = {hop.conversion.apply(value).exact_text()}" } else { "" }
}
