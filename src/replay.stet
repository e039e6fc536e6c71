// Picks the last readings for a new subscription. They're kept as they were published, and go
// through the rules as those are now. Where several lead to one name, the newest is its last
// reading.
import ./chains
import ./names { Name }
import ./rulebook { Rulebook }
import ./subscription { Reading, Subscription }

// `number` counts the readings that the broker has been given.
pub data Retained { reading: Reading, number: Int }

pub fn newest_first(take retained: List<Frozen<Retained>>) -> List<Frozen<Retained>> {
  retained.sort_by_int(each => -each.number)
  retained
}

pub type Replay { subscription: Subscription, sent: Set<Name> = Set() }

pub fn Replay.new(subscription: Subscription) -> Replay { Replay { subscription } }

// Returns the reading under each matching name that no newer one has been sent under.
pub fn Replay.next(edit self, book: Rulebook, published: Reading) -> List<Reading> {
  // A name that has been sent is never sent again.
  claim every reading in result {
    not (old @sent).has(reading.name) and @sent.has(reading.name)
  }

  claim every name in old @sent { @sent.has(name) }

  // No matching name is left out.
  claim every hop in chains.follow(book, published.name) {
    if @subscription.filter.matches(hop.name) and not (old @sent).has(hop.name) {
      result.count(reading => reading.name == hop.name) == 1
    }
  }

  hops = chains.follow(book, published.name)
  readings = @subscription.select(hops, published.value).filter(each => not @sent.has(each.name))
  for reading in readings { _ = @sent.add(reading.name) }
  readings
}
