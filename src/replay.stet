// Picks the last readings for a new subscription. They're kept as they were published, and go
// through the rules as those are now. Where several lead to one name, the newest is its last
// reading.
import ./chains { leads_to, reaches }
import ./names { Name, NameSet }
import ./rulebook { Rulebook }
import ./subscription { Reading, Subscription }

// `number` counts the readings that the broker has been given.
pub data Retained { reading: Reading, number: Size }

// It holds on to one rulebook, so an edit that's made partway through doesn't show in it.
pub type Replay {
  subscription: Subscription,
  book: Frozen<Rulebook>,
  retained: List<Frozen<Retained>>,
  done: Size = 0,
  sent: NameSet,
}
  claim @done <= @retained.size
  claim is_newest_first(@retained)
  claim every name: Name {
    @sent.has(name)
      == (@subscription.filter.asks_for(name) and is_fed(name, @retained[..@done], @book))
  }

spec fn is_newest_first(retained: [Frozen<Retained>]) -> Bool {
  every j in 0..retained.size {
    every i in 0..j { retained[i].number >= retained[j].number }
  }
}

// Whether the rules lead from any of these readings to the name.
spec fn is_fed(name: Name, retained: [Frozen<Retained>], book: Rulebook) -> Bool {
  any each in retained { leads_to(book, each.reading.name, name) }
}

// Whether the reading is what comes of the newest one that leads to its name.
spec fn is_last(reading: Reading, retained: [Frozen<Retained>], book: Rulebook) -> Bool {
  any newest in retained {
    reading.comes_of(newest.reading, book) and every other in retained {
      if leads_to(book, other.reading.name, reading.name) { other.number <= newest.number }
    }
  }
}

pub fn Replay.new(
  subscription: Subscription,
  book: Frozen<Rulebook>,
  take retained: List<Frozen<Retained>>,
) -> Replay {
  claim result.subscription == subscription and identical(result.book, book)
  claim is_permutation(result.retained, retained)
  claim every name: Name { not result.sent.has(name) }

  retained.sort_by_int(each => -each.number)
  Replay { subscription, book, retained, sent: NameSet() }
}

// Picks the next reading, under each matching name that no newer one has been picked for. Returns
// none when the replay is over.
pub fn Replay.next(edit self) -> Pick? {
  claim identical(self, Replay { ..old self, done: @done, sent: @sent })

  // Only matching names are sent, each with the exact value of the newest reading that leads there.
  claim if result is some(pick) {
    every reading in pick.readings(@book.value) {
      @subscription.filter.asks_for(reading.name) and is_last(reading, @retained, @book)
    }
  }

  // `sent` has just the names that were returned, and none of them is ever returned again.
  claim every name: Name {
    if (old @sent).has(name) { @sent.has(name) }
  }

  claim if result is some(pick) and pick.readings(@book.value) returns readings {
    every name: Name {
      readings.count(reading => reading.name == name)
        == if @sent.has(name) and not (old @sent).has(name) { 1 } else { 0 }
    }
  }

  // It comes to an end, and by then no matching name has been left out.
  claim if result is not none { @done == old @done + 1 }
  claim if result is none {
    every name: Name {
      if @subscription.filter.asks_for(name) and is_fed(name, @retained, @book) {
        (old @sent).has(name)
      }
    }
  }

  source = try @retained.get(@done)
  hops = chains.follow(@book.value, source.reading.name)
  var positions = List<u8>()
  for position, hop in hops {
    invariant every each in positions { each < position }
    invariant every name: Name {
      @sent.has(name)
        == ((old @sent).has(name)
          or (@subscription.filter.asks_for(name) and reaches(hops[..position], name)))
    }

    invariant every name: Name {
      positions.count(each => hops[each].name == name)
        == if @sent.has(name) and not (old @sent).has(name) { 1 } else { 0 }
    }

    if @subscription.filter.matches(hop.name) and @sent.add(hop.name) {
      positions.push(u8(position))
    }
  }

  @done += 1
  Pick { source, positions }
}

// A last reading, and which of its names to send it under, as positions among its hops.
pub data Pick { source: Frozen<Retained>, positions: List<u8> }

fn Pick.readings(self, book: Rulebook) -> List<Reading> {
  spec all = chains.follow(book, @source.reading.name)
  claim result.size == @positions.size
  claim every i, reading in result {
    @positions[i] < all.size
      and reading.name == all[@positions[i]].name
      and reading.comes_of(@source.reading, book)
  }

  claim every name: Name {
    result.count(reading => reading.name == name)
      == @positions.count(each => all[each].name == name)
  }

  hops = chains.follow(book, @source.reading.name)
  @positions.map(position => @source.reading.converted(hops[position], book))
}

// All that a replay picked. This is what's kept while the client reads, so it has no names or
// values of its own, just a few bytes for each.
pub type Plan {
  subscription: Subscription,
  book: Frozen<Rulebook>,
  sources: List<Frozen<Retained>> = [],
  ends: List<u32> = [],  // where each source's positions end
  positions: List<u8> = [],
}

pub fn Plan.new(subscription: Subscription, book: Frozen<Rulebook>) -> Plan {
  Plan { subscription, book }
}

pub fn Plan.add(edit self, pick: Pick) {
  if pick.positions.is_empty() { return }
  @sources.push(pick.source)
  @positions.extend(pick.positions)
  @ends.push(u32(@positions.size))
}

// About how many bytes it takes.
pub fn Plan.size(self) -> Size { @sources.size * 12 + @positions.size }

// The lines of one pick, or none if the plan has no more.
pub fn Plan.lines(self, index: Size) -> Text? {
  source = try @sources.get(index)
  start = if index == 0 { 0 } else { @ends[index - 1] }
  pick = Pick { source, positions: copy @positions[start..@ends[index]] }
  pick.readings(@book.value).map(reading => @subscription.line("LAST", reading)).join("")
}
