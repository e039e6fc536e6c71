// The replies that may be long. Each is written a part at a time, as its client reads it.
import ./chains { Hop, Via }
import ./fraction { Fraction }
import ./names { Name }
import ./refusal { short_of_memory }
import ./replay { Plan }
import ./rulebook { Rulebook }

const entries_per_part = 64
const max_written_size = 16 << 10

pub type Report =
  | written(Text)
  | last_readings(Plan)
  | rules(Frozen<Rulebook>)
  | tables(Frozen<Rulebook>, starts: List<Size>)  // how many parts come before each table
  | trace(Frozen<Rulebook>, hops: List<Hop>, value: Fraction?)

pub fn tables(book: Frozen<Rulebook>) -> Report {
  var starts = List<Size>(), count = 0
  for _, entries in book.tables {
    starts.push(count)
    count += entries.size.ceil_div(entries_per_part)
  }

  :tables(book, starts)
}

pub fn trace_of(book: Frozen<Rulebook>, name: Name, value: Fraction?) -> Report {
  :trace(book, chains.follow(book.value, name), value)
}

// For a rulebook that isn't live, which may be large, and which only the report would keep. So a
// short trace is written out at once, and a long one needs `room` bytes for the rulebook.
pub fn trace_of_draft(take book: Rulebook, name: Name, value: Fraction?, room: Size) -> Report {
  hops = chains.follow(book, name)
  var lines = trace_start(hops[0], value), step: Size = 0
  while lines.size <= max_written_size {
    lines.add(trace_step(book, hops, step, value) else return :written(lines))
    step += 1
  }

  if book.footprint() > room { fail short_of_memory() }
  :trace(Frozen.of(book), hops, value)
}

// Returns whole lines, or none if there are no more parts. Each line of a listing is also the
// command that would add that rule or entry.
pub fn Report.part(self, index: Size) -> Text? {
  match self {
    :written(lines) => if index == 0 { lines } else { none }
    :last_readings(plan) => plan.lines(index)
    :rules(book) => "RULE {(try book.rules.get(index)).definition()}\n"
    :tables(book, starts) => entry_lines(book.value, starts, index)
    :trace(_, hops, value) if index == 0 => trace_start(hops[0], value)
    :trace(book, hops, value) => trace_step(book.value, hops, index - 1, value)
  }
}

fn entry_lines(book: Rulebook, starts: [Size], part: Size) -> Text? {
  position = try Size.of(starts.partition_point(start => start <= part) - 1)
  table = book.tables.key_at(position)
  entries = book.tables.value_at(position)
  first = (part - starts[position]) * entries_per_part
  if first >= entries.size { return none }

  var lines = ""
  for at in first..min(first + entries_per_part, entries.size) {
    lines.add("TABLE {table} {entries.key_at(at)}={entries.value_at(at)}\n")
  }

  lines
}

// The first line of a trace.
fn trace_start(hop: Hop, value: Fraction?) -> Text {
  "START {hop.name.path()}{value_at(hop, value)}\n"
}

// Each step is what one rule does with one name, which is no line if it doesn't apply.
fn trace_step(book: Rulebook, hops: [Hop], step: Size, value: Fraction?) -> Text? {
  if step >= hops.size * book.rules.size { return none }
  via = Via { hop: step / book.rules.size, rule: step % book.rules.size }
  name = hops[via.hop].name
  rule = book.rules[via.rule]
  next = rule.rewrite(name, book.tables) else {
    missing = rule.missing_key(name, book.tables) else return ""
    return "MISS {name.path()} {rule.id} {missing.table} {missing.key}\n"
  }

  path = "{name.path()} {rule.id} {next.path()}"
  hop = hops.first_where(each => each.via == via) else return "AGAIN {path}\n"
  "STEP {path} {hop.conversion.steps_text()}{value_at(hop, value)}\n"
}

fn value_at(hop: Hop, published: Fraction?) -> Text {
  if published is some(value) { " = {hop.conversion.apply(value).exact_text()}" } else { "" }
}
