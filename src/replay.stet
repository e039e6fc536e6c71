// Picks the last readings for a new subscription. They're kept as they were published, and go
// through the rules as those are now. Where several lead to one name, the newest is its last
// reading.
import ./chains { leads_to, reaches }
import ./names { Name, NameSet }
import ./rulebook { Rulebook }
import ./snapshot { is_newest_first, Retained, Snapshot }
import ./subscription { Reading, Subscription }

// It holds on to one rulebook, so an edit that's made partway through doesn't show in it.
pub type Replay {
  subscription: Subscription,
  book: Frozen<Rulebook>,
  retained: Snapshot,
  done: Size = 0,
  sent: NameSet,
}
  claim @done <= @retained.items.size
  claim is_newest_first(@retained.items)
  claim every name: Name {
    @sent.has(name)
      == (@subscription.filter.asks_for(name) and is_fed(name, @retained.items[..@done], @book))
  }

// Whether the rules lead from any of these readings to the name.
spec fn is_fed(name: Name, retained: [Frozen<Retained>], book: Rulebook) -> Bool {
  any each in retained { leads_to(book, each.reading.name, name) }
}

// Whether the reading is what comes of the newest one that leads to its name.
spec fn is_last(reading: Reading, retained: [Frozen<Retained>], book: Rulebook) -> Bool {
  any newest in retained {
    reading.comes_of(newest.reading, book) and every other in retained {
      if leads_to(book, other.reading.name, reading.name) { other.number <= newest.number }
    }
  }
}

pub fn Replay.new(
  subscription: Subscription,
  book: Frozen<Rulebook>,
  take retained: Snapshot,
) -> Replay {
  claim result.subscription == subscription and identical(result.book, book)
  claim is_permutation(result.retained.items, retained.items)
  claim every name: Name { not result.sent.has(name) }

  Replay { subscription, book, retained: retained.newest_first(), sent: NameSet() }
}

// Picks the next reading, under each matching name that no newer one has been picked for. Returns
// none when the replay is over.
pub fn Replay.next(edit self) -> Pick? {
  claim identical(self, Replay { ..old self, done: @done, sent: @sent })

  // Only matching names are sent, each with the exact value of the newest reading that leads there.
  claim if result is some(pick) {
    every reading in pick.readings(@book.value) {
      @subscription.filter.asks_for(reading.name) and is_last(reading, @retained.items, @book)
    }
  }

  // `sent` has just the names that were returned, and none of them is ever returned again.
  claim every name: Name {
    if (old @sent).has(name) { @sent.has(name) }
  }

  claim if result is some(pick) and pick.readings(@book.value) returns readings {
    every name: Name {
      readings.count(reading => reading.name == name)
        == if @sent.has(name) and not (old @sent).has(name) { 1 } else { 0 }
    }
  }

  // It comes to an end, and by then no matching name has been left out.
  claim if result is not none { @done == old @done + 1 }
  claim if result is none {
    every name: Name {
      if @subscription.filter.asks_for(name) and is_fed(name, @retained.items, @book) {
        (old @sent).has(name)
      }
    }
  }

  if @done == @retained.size() { return none }
  source = @retained.at(@done)
  hops = chains.follow(@book.value, source.reading.name)
  var positions = List<u8>()
  for position, hop in hops {
    invariant every each in positions { each < position }
    invariant every name: Name {
      @sent.has(name)
        == ((old @sent).has(name)
          or (@subscription.filter.asks_for(name) and reaches(hops[..position], name)))
    }

    invariant every name: Name {
      positions.count(each => hops[each].name == name)
        == if @sent.has(name) and not (old @sent).has(name) { 1 } else { 0 }
    }

    if @subscription.filter.matches(hop.name) and @sent.add(hop.name) {
      positions.push(u8(position))
    }
  }

  @done += 1
  Pick { source, positions }
}

// A last reading, and which of its names to send it under, as positions among its hops.
pub data Pick { source: Frozen<Retained>, positions: List<u8> }

fn Pick.readings(self, book: Rulebook) -> List<Reading> {
  spec all = chains.follow(book, @source.reading.name)
  claim result.size == @positions.size
  claim every i, reading in result {
    @positions[i] < all.size
      and reading.name == all[@positions[i]].name
      and reading.comes_of(@source.reading, book)
  }

  claim every name: Name {
    result.count(reading => reading.name == name)
      == @positions.count(each => all[each].name == name)
  }

  hops = chains.follow(book, @source.reading.name)
  @positions.map(position => @source.reading.converted(hops[position], book))
}

// All that a replay picked. This is what's kept while the client reads, so it has no names or
// values of its own, just a few bytes for each.
pub type Plan {
  subscription: Subscription,
  book: Frozen<Rulebook>,
  sources: Snapshot,
  ends: List<u32> = [],  // where each source's positions end
  positions: List<u8> = [],
}

pub fn Plan.new(subscription: Subscription, book: Frozen<Rulebook>) -> Plan {
  Plan { subscription, book, sources: Snapshot() }
}

pub fn Plan.add(edit self, pick: Pick) {
  if pick.positions.is_empty() { return }
  @sources.push(pick.source)
  @positions.extend(pick.positions)
  @ends.push(u32(@positions.size))
}

// The lines of one pick, or none if the plan has no more.
pub fn Plan.lines(self, index: Size) -> Text? {
  if index >= @sources.size() { return none }
  start = if index == 0 { 0 } else { @ends[index - 1] }
  pick = Pick { source: @sources.at(index), positions: copy @positions[start..@ends[index]] }
  pick.readings(@book.value).map(reading => @subscription.line("LAST", reading)).join("")
}
