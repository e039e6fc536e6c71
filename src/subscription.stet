// What one subscription is sent of one reading.
import ./chains { Hop, leads_to, reaches }
import ./filter { Filter }
import ./fraction { Fraction, Places }
import ./meaning { Chain }
import ./names { Name, Word }
import ./rulebook { Rulebook }

pub data Subscription { id: Word, filter: Filter, places: Places }

// A value under a name. It's exact until it's written out.
pub data Reading { name: Name, value: Fraction }

// Whether a chain of rules takes the published reading to this name, and to exactly this value.
pub spec fn Reading.comes_of(self, published: Reading, book: Rulebook) -> Bool {
  opaque
  any chain: Chain {
    chain.leads(published.name, @name, book.rules, book.tables)
      and @value.is_exactly(chain.on(published.value.terms()))
  }
}

// The reading under one of its names by the rules of `book`.
pub fn Reading.converted(self, hop: Hop, book: Rulebook) -> Reading {
  proved require hop.is_led_to(book, @name)

  claim result.name == hop.name and result.comes_of(self, book)

  reading = Reading { name: hop.name, value: hop.conversion.apply(@value) }
  proof converted_by_hop(reading, hop, self, book)
  reading
}

// Whether these are the published reading under each of its names, once, with the exact value.
pub spec fn are_all_of(readings: [Frozen<Reading>], published: Reading, book: Rulebook) -> Bool {
  opaque
  every reading in readings { reading.comes_of(published, book) } and every name: Name {
    readings.count(reading => reading.name == name)
      == if leads_to(book, published.name, name) { 1 } else { 0 }
  }
}

// Each is worked out once, and shared by all the clients that are sent it.
pub fn Reading.under_each_name(self, book: Rulebook) -> List<Frozen<Reading>> {
  claim are_all_of(result, self, book)

  hops = chains.follow(book, @name)
  var readings = List<Frozen<Reading>>()
  for done, hop in hops {
    invariant every name: Name {
      readings.count(reading => reading.name == name)
        == if reaches(hops[..done], name) { 1 } else { 0 }
    }

    readings.push(Frozen.of(@converted(hop, book)))
  }

  readings
}

// It doesn't matter which chain a reading comes by: its value is the exact result of every one.
pub proof fn every_chain_agrees(
  reading: Reading,
  published: Reading,
  book: Rulebook,
  chain: Chain,
) {
  spec x = published.value.terms()

  require book.is_sound(), reading.comes_of(published, book)
  require chain.leads(published.name, reading.name, book.rules, book.tables)

  claim reading.value.is_exactly(chain.on(x))
}

proof fn converted_by_hop(reading: Reading, hop: Hop, published: Reading, book: Rulebook) {
  spec x = published.value.terms()

  require hop.is_led_to(book, published.name)
  require reading.name == hop.name, reading.value.is_exactly(hop.conversion.on(x))

  claim reading.comes_of(published, book)
}

// This is the only place where a value is rounded.
pub fn Subscription.line(self, tag: Str, reading: Reading) -> Text {
  "{tag} {@id} {reading.name.path()} {reading.value.rounded_text(@places)}\n"
}
