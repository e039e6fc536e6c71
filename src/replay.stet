// Picks the last readings for a new subscription. They're kept as they were published, and go
// through the rules as those are now. Where several lead to one name, the newest is its last
// reading.
import ./chains { leads_to }
import ./names { Name, NameSet }
import ./rulebook { Rulebook }
import ./subscription { Reading, Subscription }

// `number` counts the readings that the broker has been given.
pub data Retained { reading: Reading, number: Size }

// It holds on to one rulebook, so an edit that's made partway through doesn't show in it.
pub type Replay {
  subscription: Subscription,
  book: Frozen<Rulebook>,
  retained: List<Frozen<Retained>>,
  done: Size = 0,
  sent: NameSet,
}
  claim @done <= @retained.size
  claim is_newest_first(@retained)
  claim every name: Name {
    @sent.has(name)
      == (@subscription.filter.asks_for(name) and is_fed(name, @retained[..@done], @book))
  }

spec fn is_newest_first(retained: [Frozen<Retained>]) -> Bool {
  every j in 0..retained.size {
    every i in 0..j { retained[i].number >= retained[j].number }
  }
}

// Whether the rules lead from any of these readings to the name.
spec fn is_fed(name: Name, retained: [Frozen<Retained>], book: Rulebook) -> Bool {
  any each in retained { leads_to(book, each.reading.name, name) }
}

// Whether the reading is what comes of the newest one that leads to its name.
spec fn is_last(reading: Reading, retained: [Frozen<Retained>], book: Rulebook) -> Bool {
  any newest in retained {
    reading.comes_of(newest.reading, book) and every other in retained {
      if leads_to(book, other.reading.name, reading.name) { other.number <= newest.number }
    }
  }
}

pub fn Replay.new(
  subscription: Subscription,
  book: Frozen<Rulebook>,
  take retained: List<Frozen<Retained>>,
) -> Replay {
  claim result.subscription == subscription and identical(result.book, book)
  claim is_permutation(result.retained, retained)
  claim every name: Name { not result.sent.has(name) }

  retained.sort_by_int(each => -each.number)
  Replay { subscription, book, retained, sent: NameSet() }
}

// Returns the next reading under each matching name that no newer one has been sent under, or none
// when the replay is over.
pub fn Replay.next(edit self) -> List<Reading>? {
  claim identical(self, Replay { ..old self, done: @done, sent: @sent })

  // Only matching names are sent, each with the exact value of the newest reading that leads there.
  claim if result is some(readings) {
    every reading in readings {
      @subscription.filter.asks_for(reading.name) and is_last(reading, @retained, @book)
    }
  }

  // `sent` has just the names that were returned, and none of them is ever returned again.
  claim every name: Name {
    if (old @sent).has(name) { @sent.has(name) }
  }

  claim if result is some(readings) {
    every name: Name {
      readings.count(reading => reading.name == name)
        == if @sent.has(name) and not (old @sent).has(name) { 1 } else { 0 }
    }
  }

  // It comes to an end, and by then no matching name has been left out.
  claim if result is not none { @done == old @done + 1 }
  claim if result is none {
    every name: Name {
      if @subscription.filter.asks_for(name) and is_fed(name, @retained, @book) {
        (old @sent).has(name)
      }
    }
  }

  published = (try @retained.get(@done)).reading
  hops = chains.follow(@book.value, published.name)
  var readings = List<Reading>()
  for reading in @subscription.select(published, hops, @book.value) {
    if @sent.add(reading.name) { readings.push(reading) }
  }

  @done += 1
  readings
}
