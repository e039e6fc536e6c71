// Follows the rules from a published name to every name that they lead to.
import ./conflicts { max_names }
import ./conversion { Conversion }
import ./names { Name }
import ./rulebook { Rulebook }

// Which rule first led to a name, and from which hop. Both are positions.
pub data Via { hop: Size, rule: Size }

// One name of a reading, and the conversion from the value that was published.
pub data Hop { name: Name, conversion: Conversion, via: Via? }

pub spec fn reaches(hops: [Hop], name: Name) -> Bool {
  any hop in hops { hop.name == name }
}

pub spec fn has_no_repeat(hops: [Hop]) -> Bool {
  every i in 0..hops.size {
    every j in 0..i { hops[i].name != hops[j].name }
  }
}

// Returns the names in order of how few rules lead to them. Each takes its conversion from the
// first chain that gets there, since a rulebook's chains all agree.
pub fn follow(book: Rulebook, origin: Name) -> List<Hop> {
  // Circles can't make it run forever, or give a name twice.
  claim terminates
  claim has_no_repeat(result)

  // It starts with the name and the value that were published.
  claim result.size > 0
    and result[0].name == origin
    and result[0].conversion == conversion.unchanged()

  // No name is made up: each of the others is what a rule makes of an earlier one.
  claim every i in 1..result.size {
    result[i].via is some(via)
      and via.hop < i
      and via.rule < book.rules.size
      and book.rules[via.rule].makes(result[via.hop].name, result[i].name, book.tables)
      and result[via.hop].conversion.then(book.rules[via.rule].conversion) == result[i].conversion
  }

  // No name is missed: whatever a rule makes of one of them is there too.
  claim every hop in result {
    every rule in book.rules {
      every next: Name {
        if rule.makes(hop.name, next, book.tables) { reaches(result, next) }
      }
    }
  }

  var hops: List<Hop> = [Hop { name: origin, conversion: conversion.unchanged(), via: none }]
  var from = 0
  while from < hops.size {
    for position, rule in book.rules {
      name = rule.rewrite(hops[from].name, book.tables) else continue
      if hops.any(hop => hop.name == name) { continue }

      if hops.size >= max_names { panic("rules that give a reading so many names are refused") }
      conversion = hops[from].conversion.then(rule.conversion)
      hops.push(Hop { name, conversion, via: Via { hop: from, rule: position } })
    }

    from += 1
  }

  hops
}
