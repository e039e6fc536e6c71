// Follows the rules from a published name to every name that they lead to.
import ./conflicts { max_names }
import ./conversion { Conversion }
import ./meaning { Chain }
import ./names { Name }
import ./rule { Rule, Tables }
import ./rulebook { Rulebook }

// Which rule first led to a name, and from which hop. Both are positions.
pub data Via { hop: Size, rule: Size }

// One name of a reading, and the conversion from the value that was published.
pub data Hop { name: Name, conversion: Conversion, via: Via? }

pub spec fn reaches(hops: [Hop], name: Name) -> Bool {
  any hop in hops { hop.name == name }
}

pub spec fn has_no_repeat(hops: [Hop]) -> Bool {
  every i in 0..hops.size {
    every j in 0..i { hops[i].name != hops[j].name }
  }
}

pub spec fn leads_to(book: Rulebook, origin: Name, name: Name) -> Bool {
  meaning.leads_to(origin, name, book.rules, book.tables)
}

pub spec fn are_hops_of(hops: [Hop], book: Rulebook, origin: Name) -> Bool {
  every hop in hops { hop.is_led_to(book, origin) }
    and every name: Name { reaches(hops, name) == leads_to(book, origin, name) }
}

// Whether some chain leads to the hop's name, and converts just as the hop does.
pub spec fn Hop.is_led_to(self, book: Rulebook, origin: Name) -> Bool {
  opaque
  any chain: Chain {
    chain.leads(origin, @name, book.rules, book.tables) and chain.converts_as(@conversion)
  }
}

spec fn has_true_via(hops: [Hop], i: Int, book: Rulebook) -> Bool {
  0 <= i < hops.size
    and hops[i].via is some(via)
    and via.hop < i
    and via.rule < book.rules.size
    and hops[i].comes_from(hops[via.hop], book.rules[via.rule], book.tables)
}

spec fn Hop.comes_from(self, earlier: Hop, rule: Rule, tables: Tables) -> Bool {
  opaque
  rule.makes(earlier.name, @name, tables) and @conversion.joins(earlier.conversion, rule.conversion)
}

// Whatever a rule makes of this name is among the hops.
spec fn is_followed(name: Name, book: Rulebook, hops: [Hop]) -> Bool {
  every rule in book.rules {
    every next: Name {
      if rule.makes(name, next, book.tables) { reaches(hops, next) }
    }
  }
}

// Returns the names in order of how few rules lead to them. Each takes its conversion from the
// first chain that gets there, since a rulebook's chains all agree.
pub fn follow(book: Rulebook, origin: Name) -> List<Hop> {
  // Circles can't make it run forever, or give a name twice.
  claim terminates
  claim has_no_repeat(result)

  // It starts with the name and the value that were published.
  claim result.size > 0
    and result[0].name == origin
    and result[0].conversion == conversion.unchanged()

  // Each of the others is what a rule makes of an earlier one, which is the step that a trace
  // shows.
  claim every i in 1..result.size { has_true_via(result, i, book) }

  // No name or conversion is made up, and no name is missed, however long the chain to it.
  claim are_hops_of(result, book, origin) by { all_found(result, book, origin) }

  var hops: List<Hop> = [Hop { name: origin, conversion: conversion.unchanged(), via: none }]
  proof first_hop(hops[0], book)
  var from = 0
  while from < hops.size {
    invariant every i in 1..hops.size { has_true_via(hops, i, book) }
    invariant every hop in hops[..from] { is_followed(hop.name, book, hops) }

    for position, rule in book.rules {
      name = rule.rewrite(hops[from].name, book.tables) else continue
      if hops.any(hop => hop.name == name) { continue }

      if hops.size >= max_names {
        proof one_too_many(hops, from, rule, name, book, origin)
        too_many_names(book)
      }

      conversion = hops[from].conversion.then(rule.conversion)
      hop = Hop { name, conversion, via: Via { hop: from, rule: position } }
      proof next_hop(hops[from], rule, hop, book, origin)
      hops.push(hop)
    }

    from += 1
  }

  hops
}

// It's proved that this is never called for a sound rulebook.
fn too_many_names(book: Rulebook) -> never {
  proved require not book.is_sound()

  panic("rules that give a reading so many names are refused")
}

// ## Lemmas

proof fn one_too_many(
  hops: [Hop],
  from: Size,
  rule: Rule,
  name: Name,
  book: Rulebook,
  origin: Name,
) {
  require hops.size == max_names, has_no_repeat(hops), not reaches(hops, name)
  require every hop in hops { hop.is_led_to(book, origin) }
  require from < hops.size, book.rules.has(rule), rule.makes(hops[from].name, name, book.tables)
  claim not book.is_sound()

  reached = hops.map(hop => hop.name) + [name]
  prove every chain: Chain {
    if chain.leads(origin, hops[from].name, book.rules, book.tables) {
      Chain.step(chain, rule, name).leads(origin, name, book.rules, book.tables)
    }
  }

  prove reached.all_distinct(each => each)
    and every each in reached { leads_to(book, origin, each) }
}

proof fn first_hop(hop: Hop, book: Rulebook) {
  require hop.conversion.changes_nothing()
  claim hop.is_led_to(book, hop.name)

  meaning.start_of_chain(hop.name, hop.conversion)
}

proof fn next_hop(hop: Hop, rule: Rule, next: Hop, book: Rulebook, origin: Name) {
  require hop.is_led_to(book, origin), book.rules.has(rule), next.comes_from(hop, rule, book.tables)
  claim next.is_led_to(book, origin)

  prove every chain: Chain {
    if chain.leads(origin, hop.name, book.rules, book.tables)
        and chain.converts_as(hop.conversion) {
      next.is_led_to(book, origin)
    }
  } by {
    meaning.longer_chain(chain, hop.conversion, rule, next.name, next.conversion)
  }
}

proof fn all_found(hops: [Hop], book: Rulebook, origin: Name) {
  require reaches(hops, origin)
  require every hop in hops {
    hop.is_led_to(book, origin) and is_followed(hop.name, book, hops)
  }

  claim are_hops_of(hops, book, origin)

  prove every chain: Chain {
    if chain.keeps_to(book.rules, book.tables) and chain.origin() == origin {
      reaches(hops, chain.end())
    }
  } by {
    stays_inside(chain, book, hops)
  }
}

proof fn stays_inside(chain: Chain, book: Rulebook, hops: [Hop]) {
  require every hop in hops { is_followed(hop.name, book, hops) }
  require chain.keeps_to(book.rules, book.tables), reaches(hops, chain.origin())
  claim reaches(hops, chain.end())

  if chain is :step(before, _, _) { stays_inside(before, book, hops) }
}
