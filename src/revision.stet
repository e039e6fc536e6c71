// Carries out a draft's edits one by one, and judges only what they come to.
//
// Along the way there may be far more rules, tables and entries than a rulebook can hold. So no
// edit here visits any but those that it names.
part of rulebook

import ./order { Order }

pub type Revision {
  rules: Map<Word, Rule> = Map(),
  tables: Tables = Map(),
  rule_order: Order = Order(),
  table_order: Order = Order(),
  entry_orders: Map<Word, Order> = Map(),  // by table
  has_added: Bool = false,
  pub readonly base: ProofOnly<Rulebook>,
}
  claim every id, each in @rules { each.id == id }
  claim @has_added or only_removed(@rules, @tables, @base)
  claim every method { identical(@base, old @base) }

spec fn have_same_entries(tables: Tables, others: Tables) -> Bool {
  every table: Word, key: Word, value: Word {
    has_entry(tables, table, key, value) == has_entry(others, table, key, value)
  }
}

spec fn only_removed(rules: Map<Word, Rule>, tables: Tables, base: Rulebook) -> Bool {
  every _, each in rules { base.rules.has(each) } and every table: Word, key: Word, value: Word {
    if has_entry(tables, table, key, value) { has_entry(base.tables, table, key, value) }
  }
}

spec fn Revision.has_rule(self, each: Rule) -> Bool { @rules.get(each.id) == each }

pub fn Revision.new(base: Rulebook) -> Revision {
  claim identical(result.base, base) and identical(result.tables, base.tables)
  claim every each: Rule { result.has_rule(each) == base.rules.has(each) }

  var rules = Map<Word, Rule>()
  for each in base.rules {
    if rules.put(each.id, each) is not none { panic("no two rules have one id") }
  }

  Revision { rules, tables: copy base.tables, base: proof_only(base) }
}

// It's only refused for removing what isn't there.
pub fn Revision.apply(edit self, change: Edit) {
  // The edit does what it asks for, and no other rule or entry is lost or made up.
  claim if succeeds { change.turns_tables(old @tables, @tables) }
  claim every each: Rule {
    if succeeds {
      @has_rule(each)
        == (change == :put_rule(each)
          or (not change.names_rule(each.id) and (old self).has_rule(each)))
    }
  }

  if change.can_add() { @has_added = true }
  match change {
    :put_rule(added) => @rules[added.id] = added
    :remove_rule(id) => @remove_rule(id)
    :put_entries(table, entries) => put_entries(edit @tables, table, entries)
    :remove_entries(table, keys) => @remove_entries(table, keys)
    :remove_table(table) => @remove_table(table)
    :clear => self = Revision { has_added: @has_added, base: @base }
  }
}

fn Revision.remove_rule(edit self, id: Word) {
  if not @rules.has(id) { fail no_such_rule(id) }
  @rule_order.remove(edit @rules, id)
}

fn Revision.remove_entries(edit self, table: Word, keys: Set<Word>) {
  claim if succeeds {
    Edit.remove_entries(table, keys).turns_tables(old @tables, @tables)
  }

  check_has_keys(@tables, table, keys)
  edit entries = @tables[table]
  edit entry_order = @entry_orders.get_or_insert(table, Order())
  spec before = entries
  for key in keys {
    invariant every each: Word {
      entries.get(each)
        == if keys.has(each) and not _rest.has(each) { none } else { before.get(each) }
    }

    entry_order.remove(edit entries, key)
  }

  if entries.is_empty() { @remove_table(table) }
}

fn Revision.remove_table(edit self, table: Word) {
  claim if succeeds { Edit.remove_table(table).turns_tables(old @tables, @tables) }

  check_has_table(@tables, table)
  @entry_orders.swap_remove(table)
  @table_order.remove(edit @tables, table)
}

// Returns the rulebook that the edits come to.
pub fn Revision.finish(take self) -> Rulebook {
  claim if succeeds and @base.is_sound() { result.is_sound() } by {
    if result.is_part_of(@base) {
      meaning.with_less(result.rules, result.tables, @base.rules, @base.tables, max_names)
    }
  }

  claim every each: Rule {
    if succeeds { result.rules.has(each) == @has_rule(each) }
  }

  claim if succeeds { have_same_entries(result.tables, @tables) }

  has_added = @has_added
  book = @in_order()
  for each in book.rules {
    for table in each.tables_used() {
      if not book.tables.has(table) { fail table_needed(:missing, each, table) }
    }
  }

  check_rule_count(book.rules.size)
  check_entry_count(book.tables)
  if has_added { conflicts.check(book.rules, book.tables) }
  book
}

fn Revision.in_order(take self) -> Rulebook {
  claim every each: Rule { result.rules.has(each) == @has_rule(each) }
  claim have_same_entries(result.tables, @tables)

  Revision { rules, tables, rule_order, table_order, entry_orders, .. } = take self
  Rulebook {
    rules: rule_order.restore(rules).values(),
    tables: table_order.restore(with_entries_in_order(tables, entry_orders)),
  }
}

fn with_entries_in_order(take tables: Tables, take orders: Map<Word, Order>) -> Tables {
  claim have_same_entries(result, tables)

  spec before = tables
  for (table, entry_order) in orders.into_list() {
    invariant have_same_entries(tables, before)

    edit entries = tables[table]
    entries = entry_order.restore(replace(edit entries, Map()))
  }

  tables
}
