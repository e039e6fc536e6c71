// One rewrite rule, such as `K/{kiln}/{probe}` to `{probes:probe}/{kiln}` with `-32 *5/9`.
//
// A rule moves and replaces whole parts, and never builds a new word. So any rules can make only a
// finite number of names from one name, and it's possible to decide whether they conflict.
import ./conversion { Conversion }
import ./names { Name, parse_word, split_parts, Word }
import ./refusal { refusal }

// The lookup tables, by their names.
pub type Tables = Map<Word, Map<Word, Word>>

// One part of the names that a rule applies to.
pub type Slot = literal(Word) | capture(label: Word)

// One part of the name that a rule makes. `position` is that of a capture in the source.
pub type Piece = literal(Word) | copied(position: Size) | looked_up(table: Word, position: Size)

pub data Rule {
  id: Word,
  source: List<Slot>,
  target: List<Piece>,
  conversion: Conversion,
  steps: List<Text> = [],  // the conversion as it was written
}

// What a rule means: `name` has each of the source's own words in its place, and each part of
// `next` is what the target asks for there.
pub spec fn Rule.makes(self, name: Name, next: Name, tables: Tables) -> Bool {
  opaque
  name.parts.size == @source.size
    and next.parts.size == @target.size
    and every i, slot in @source { slot is :capture(_) or slot == :literal(name.parts[i]) }
    and every i, piece in @target { piece.gives(next.parts[i], name, tables) }
}

pub spec fn Piece.gives(self, part: Word, name: Name, tables: Tables) -> Bool {
  match self {
    :literal(word) => part == word
    :copied(position) => name.parts.get(position) == part
    :looked_up(table, position) =>
      name.parts.get(position) is some(key) and has_entry(tables, table, key, part)
  }
}

pub spec fn has_entry(tables: Tables, table: Word, key: Word, value: Word) -> Bool {
  tables.get(table) is some(entries) and entries.get(key) == value
}

// Returns the name that this rule makes from `name`, or none if the rule doesn't apply to it.
pub fn Rule.rewrite(self, name: Name, tables: Tables) -> Name? {
  claim if result is some(next) { @makes(name, next, tables) }
  claim every next: Name {
    if @makes(name, next, tables) { result == next }
  }

  if not @source_fits(name) { return none }

  var parts = List<Word>()
  for piece in @target { parts.push(try piece.word_for(name, tables)) }
  Name { parts }
}

fn Rule.source_fits(self, name: Name) -> Bool {
  if @source.size != name.parts.size { return false }
  for position, slot in @source {
    if slot is :literal(word) and word != name.parts[position] { return false }
  }

  true
}

// Returns none if a table has no entry for the captured part.
fn Piece.word_for(self, name: Name, tables: Tables) -> Word? {
  match self {
    :literal(word) => word
    :copied(position) => name.parts[position]
    :looked_up(table, position) => try (try tables.get(table)).get(name.parts[position])
  }
}

pub data MissingKey { table: Word, key: Word }

// Says why a rule doesn't apply to a name that fits its source.
pub fn Rule.missing_key(self, name: Name, tables: Tables) -> MissingKey? {
  if not @source_fits(name) { return none }
  for piece in @target {
    if piece is :looked_up(table, position) and piece.word_for(name, tables) is none {
      return MissingKey { table, key: name.parts[position] }
    }
  }

  none
}

pub fn Rule.tables_used(self) -> List<Word> {
  @target.filter_map(piece => if piece is :looked_up(table, _) { table } else { none })
}

// ## As text

pub fn parse(id: Str, source: Str, target: Str, steps: [Str]) -> Rule {
  slots = parse_source(source)
  Rule {
    id: parse_word(id),
    target: split_parts(target).map(part => parse_piece(part, slots)),
    source: slots,
    conversion: conversion.parse(steps),
    steps: steps.map(step => Text(step)),
  }
}

fn inside_braces(part: Str) -> Str? { (try part.strip_prefix("\{")).strip_suffix("}") }

fn parse_source(text: Str) -> List<Slot> {
  var slots = List<Slot>()
  for part in split_parts(text) {
    label = inside_braces(part) else {
      slots.push(:literal(parse_word(part)))
      continue
    }

    if label.has(':') { fail refusal(:syntax, "a lookup belongs in the target") }
    slot = Slot.capture(parse_word(label))
    if slots.has(slot) { fail refusal(:syntax, "the source captures {label} twice") }
    slots.push(slot)
  }

  slots
}

fn parse_piece(part: Str, source: [Slot]) -> Piece {
  inside = inside_braces(part) else return :literal(parse_word(part))
  match inside.cut_last(':') {
    (table, some(label)) => :looked_up(parse_word(table), find_capture(label, source))
    (_, none) => :copied(find_capture(inside, source))
  }
}

fn find_capture(label: Str, source: [Slot]) -> Size {
  source.find(:capture(parse_word(label)))
    else fail refusal(:syntax, "the source doesn't capture {label}")
}

// Writes the rule as `parse` reads it.
pub fn Rule.definition(self) -> Text {
  source = @source.map(slot => match slot {
    :literal(word) => Text(word)
    :capture(label) => "\{{label}}"
  })

  target = @target.map(piece => match piece {
    :literal(word) => Text(word)
    :copied(position) => "\{{@label_at(position)}}"
    :looked_up(table, position) => "\{{table}:{@label_at(position)}}"
  })

  "{@id} {source.join("/")} {target.join("/")} {@steps.join(" ")}".trim_end()
}

fn Rule.label_at(self, position: Size) -> Word {
  :capture(label) = @source[position] else panic("a piece refers to a capture")
  label
}
