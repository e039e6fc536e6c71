// All that the technicians have told the broker, and the edits that they can make to it.
part revision

import server/store
import ./conflicts { max_names }
import ./meaning { are_part_of, give_few_names, never_conflict }
import ./names { Word }
import ./refusal { Reason, Refusal, refusal }
import ./rule { has_entry, Rule, Tables }

const max_rules = 1_000
const max_table_entries = 50_000  // in all the tables together

// Other modules can get one only from `new`, `with_edit` and a Revision, which keep it sound. That
// can't be a claim on the type, since the store would have to test it for every name as it loads.
pub type Rulebook { pub readonly rules: List<Rule> = [], pub readonly tables: Tables = Map() }

pub Rulebook is store.Row

// No reading can get two values under one name, or too many names.
pub spec fn Rulebook.is_sound(self) -> Bool {
  never_conflict(@rules, @tables) and give_few_names(@rules, @tables, max_names)
}

spec fn Rulebook.is_part_of(self, other: Rulebook) -> Bool {
  are_part_of(@rules, @tables, other.rules, other.tables)
}

pub fn Rulebook.new() -> Rulebook {
  claim result.is_sound()

  Rulebook {}
}

// About how many bytes of memory it takes, erring on the high side.
pub fn Rulebook.footprint(self) -> Int {
  var bytes =
    @rules.sum(each => 512 + 64 * (each.source.size + each.target.size) + each.definition().size)
  for table, entries in @tables {
    bytes += 128 + table.size
    for key, value in entries { bytes += 112 + key.size + value.size }
  }

  bytes
}

pub type Edit =
  | put_rule(Rule)
  | remove_rule(id: Word)
  | put_entries(table: Word, entries: Map<Word, Word>)
  | remove_entries(table: Word, keys: Set<Word>)
  | remove_table(table: Word)
  | clear

pub fn Edit.can_add(self) -> Bool { self is :put_rule(_) | :put_entries(_, _) }

// Whether the edit is about the rule with this id.
spec fn Edit.names_rule(self, id: Word) -> Bool {
  (self is :put_rule(added) and added.id == id) or self == :remove_rule(id) or self is :clear
}

spec fn Rulebook.rules_called(self, id: Word) -> Int { @rules.count(each => each.id == id) }

// Whether `after` has just the entries that the edit should leave of `before`.
spec fn Edit.turns_tables(self, before: Tables, after: Tables) -> Bool {
  opaque
  every table: Word, key: Word, value: Word {
    has_entry(after, table, key, value) == match self {
      :put_entries(named, entries) if named == table and entries.has(key) => entries[key] == value
      :remove_entries(named, keys) if named == table and keys.has(key) => false
      :remove_table(named) if named == table => false
      :clear => false
      else => has_entry(before, table, key, value)
    }
  }
}

// Returns the rulebook as it would be after an edit.
pub fn Rulebook.with_edit(take self, change: Edit) -> Rulebook {
  claim if succeeds and @is_sound() { result.is_sound() } by {
    if result.is_part_of(self) {
      meaning.with_less(result.rules, result.tables, @rules, @tables, max_names)
    }
  }

  // The edit does what it asks for, and no other rule or entry is lost or made up.
  claim if succeeds { change.turns_tables(@tables, result.tables) }
  claim every each: Rule {
    if succeeds and not change.names_rule(each.id) { result.rules.has(each) == @rules.has(each) }
  }

  claim if succeeds and change is :put_rule(added) {
    result.rules.has(added) and result.rules_called(added.id) == max(@rules_called(added.id), 1)
  }

  claim if succeeds and change is :remove_rule(id) {
    result.rules_called(id) == @rules_called(id) - 1
  }

  match change {
    :put_rule(added) => @put_rule(added)
    :remove_rule(id) => @remove_rule(id)
    :put_entries(table, entries) => {
      put_entries(edit @tables, table, entries)
      check_entry_count(@tables)
    }
    :remove_entries(table, keys) => @remove_entries(table, keys)
    :remove_table(table) => @remove_table(table)
    :clear => self = Rulebook()
  }

  // A removal only takes chains away, so it needs no check, and a limit never stands in its way.
  if change.can_add() { conflicts.check(@rules, @tables) }
  self
}

fn Rulebook.put_rule(edit self, added: Rule) {
  for table in added.tables_used() { check_has_table(@tables, table) }

  if @rules.find_where(each => each.id == added.id) is some(position) {
    @rules[position] = added
  } else {
    check_rule_count(@rules.size + 1)
    @rules.push(added)
  }
}

fn Rulebook.remove_rule(edit self, id: Word) {
  claim @is_part_of(old self)

  position = @rules.find_where(each => each.id == id) else fail no_such_rule(id)
  _ = @rules.remove(position)
}

fn put_entries(edit tables: Tables, table: Word, entries: Map<Word, Word>) {
  claim Edit.put_entries(table, entries).turns_tables(old tables, tables)

  edit existing = tables.get_or_insert(table, Map())
  spec before = existing
  for key, value in entries {
    invariant every each: Word {
      existing.get(each)
        == if entries.has(each) and not _rest.has(each) {
          entries.get(each)
        } else {
          before.get(each)
        }
    }

    existing[key] = value
  }
}

// A table is removed with its last entry, so that every table shows in a listing.
fn Rulebook.remove_entries(edit self, table: Word, keys: Set<Word>) {
  claim @is_part_of(old self)
  claim if succeeds {
    Edit.remove_entries(table, keys).turns_tables(old @tables, @tables)
  }

  check_has_keys(@tables, table, keys)
  edit entries = @tables[table]
  entries.retain((key, _) => not keys.has(key))
  if entries.is_empty() { @remove_table(table) }
}

fn Rulebook.remove_table(edit self, table: Word) {
  claim @is_part_of(old self)
  claim if succeeds { Edit.remove_table(table).turns_tables(old @tables, @tables) }

  check_has_table(@tables, table)
  if @rules.first_where(each => each.tables_used().has(table)) is some(user) {
    fail table_needed(:in_use, user, table)
  }

  @tables.retain((each, _) => each != table)
}

// ## Refusals

fn no_such_rule(id: Word) -> Refusal { refusal(:missing, "there's no rule {id}") }

fn table_needed(reason: Reason, user: Rule, table: Word) -> Refusal {
  refusal(reason, "the rule {user.id} needs the table {table}")
}

fn check_has_table(tables: Tables, table: Word) {
  if not tables.has(table) { fail refusal(:missing, "there's no table {table}") }
}

fn check_has_keys(tables: Tables, table: Word, keys: Set<Word>) {
  check_has_table(tables, table)
  entries = tables[table]
  for key in keys {
    if not entries.has(key) { fail refusal(:missing, "the table {table} has no key {key}") }
  }
}

fn check_rule_count(count: Int) {
  if count > max_rules { fail refusal(:full, "there can be {max_rules} rules") }
}

fn check_entry_count(tables: Tables) {
  if tables.map((_, each) => each.size).sum() > max_table_entries {
    fail refusal(:full, "the tables can hold {max_table_entries} entries in all")
  }
}
