// What rules mean, in terms that only claims use. Nothing here runs, or calls the code that it
// judges.
import ./conversion { Conversion }
import ./fraction { are_equal, Fraction, Terms }
import ./names { Name, Word }
import ./rule { has_entry, Rule, Tables }

// A published name, and then any number of rules, each with the name that it makes. A chain may go
// around a circle any number of times.
pub spec type Chain = published(Name) | step(before: Chain, rule: Rule, name: Name)

pub spec fn Chain.origin(self) -> Name {
  match self {
    :published(name) => name
    :step(before, _, _) => before.origin()
  }
}

pub spec fn Chain.end(self) -> Name {
  match self {
    :published(name) => name
    :step(_, _, name) => name
  }
}

pub spec fn Chain.keeps_to(self, rules: [Rule], tables: Tables) -> Bool {
  match self {
    :published(_) => true
    :step(before, rule, name) =>
      before.keeps_to(rules, tables) and rules.has(rule) and rule.makes(before.end(), name, tables)
  }
}

pub spec fn Chain.leads(self, from: Name, to: Name, rules: [Rule], tables: Tables) -> Bool {
  @keeps_to(rules, tables) and @origin() == from and @end() == to
}

pub spec fn leads_to(from: Name, to: Name, rules: [Rule], tables: Tables) -> Bool {
  opaque
  any chain: Chain { chain.leads(from, to, rules, tables) }
}

// What comes of the value x, if each rule converts it in turn.
pub spec fn Chain.on(self, x: Terms) -> Terms {
  match self {
    :published(_) => x
    :step(before, rule, _) => rule.conversion.on(before.on(x))
  }
}

// Whether this one conversion does to every value just what the chain does.
pub spec fn Chain.converts_as(self, whole: Conversion) -> Bool {
  opaque
  every value: Fraction { are_equal(whole.on(value.terms()), @on(value.terms())) }
}

// No reading can get two different values under one name, whatever its own name and value are.
pub spec fn never_conflict(rules: [Rule], tables: Tables) -> Bool {
  opaque
  every first: Chain, second: Chain, value: Fraction {
    if first.keeps_to(rules, tables) and second.leads(first.origin(), first.end(), rules, tables) {
      are_equal(first.on(value.terms()), second.on(value.terms()))
    }
  }
}

// No reading gets more than this many names, counting its own.
pub spec fn give_few_names(rules: [Rule], tables: Tables, limit: Int) -> Bool {
  opaque
  every origin: Name, reached: List<Name> {
    if reached.all_distinct(name => name)
        and every name in reached { leads_to(origin, name, rules, tables) } {
      reached.size <= limit
    }
  }
}

// Whether all that the first rules and tables can do, the others can too.
pub spec fn are_part_of(
  rules: [Rule],
  tables: Tables,
  more_rules: [Rule],
  more_tables: Tables,
) -> Bool {
  every rule in rules { more_rules.has(rule) } and every table: Word, key: Word, value: Word {
    if has_entry(tables, table, key, value) { has_entry(more_tables, table, key, value) }
  }
}

// ## Lemmas

pub proof fn start_of_chain(name: Name, whole: Conversion) {
  require whole.changes_nothing()
  claim Chain.published(name).converts_as(whole)
}

pub proof fn longer_chain(
  before: Chain,
  first: Conversion,
  rule: Rule,
  name: Name,
  whole: Conversion,
) {
  spec chain = Chain.step(before, rule, name)

  require before.converts_as(first), whole.joins(first, rule.conversion)

  claim chain.converts_as(whole)

  prove every value: Fraction { are_equal(whole.on(value.terms()), chain.on(value.terms())) } by {
    x = value.terms()
    conversion.equal_inputs(rule.conversion, first.on(x), before.on(x))
  }
}

pub proof fn same_values(first: Chain, second: Chain, whole: Conversion, value: Fraction) {
  spec x = value.terms()

  require first.converts_as(whole), second.converts_as(whole)

  claim are_equal(first.on(x), second.on(x))
}

pub proof fn with_less(
  rules: [Rule],
  tables: Tables,
  more_rules: [Rule],
  more_tables: Tables,
  limit: Int,
) {
  require are_part_of(rules, tables, more_rules, more_tables)
  claim if never_conflict(more_rules, more_tables) { never_conflict(rules, tables) }
  claim if give_few_names(more_rules, more_tables, limit) { give_few_names(rules, tables, limit) }

  prove every chain: Chain {
    if chain.keeps_to(rules, tables) { chain.keeps_to(more_rules, more_tables) }
  } by {
    chain_stays(chain, rules, tables, more_rules, more_tables)
  }
}

proof fn chain_stays(
  chain: Chain,
  rules: [Rule],
  tables: Tables,
  more_rules: [Rule],
  more_tables: Tables,
) {
  require are_part_of(rules, tables, more_rules, more_tables), chain.keeps_to(rules, tables)
  claim chain.keeps_to(more_rules, more_tables)

  if chain is :step(before, rule, name) {
    chain_stays(before, rules, tables, more_rules, more_tables)
  }
}
