// The lines that one client has yet to be sent.
import shared_state { Queue, Visitor }
import ./chains { are_hops_of, has_no_repeat, Hop, leads_to }
import ./names { Name }
import ./rulebook { Rulebook }
import ./subscription { Reading, Subscription }

// What one MSG line says.
pub spec data Message { subscription: Subscription, reading: Reading }

pub type Outbox {
  lines: Queue<Text> = Queue(),
  pub readonly size: Size = 0,
  pub readonly has_overflowed: Bool = false,
  pub readonly history: ProofOnly<List<Message>> = proof_only([]),  // all that was ever queued
}
  claim every method { @carries_on_from(old self) }

// New lines go after the earlier ones. Once a line is lost, so is each later one, so that a client
// never sees a gap.
pub spec fn Outbox.carries_on_from(self, earlier: Outbox) -> Bool {
  earlier.history.is_prefix_of(@history)
    and if earlier.has_overflowed { @has_overflowed and @history == earlier.history } else { true }
}

pub fn Outbox.new() -> Outbox { Outbox {} }

pub fn Outbox.visit_tables(edit self, edit visitor: Visitor) { @lines.visit(edit visitor) }

// How many lines have ever been queued for this subscription under this name.
pub spec fn Outbox.copies(self, subscription: Subscription, name: Name) -> Int {
  @history.count(each => each.subscription == subscription and each.reading.name == name)
}

// How many lines a client with these subscriptions is owed of one reading, for this one and name.
pub spec fn owed(
  own: [Subscription],
  published: Reading,
  book: Rulebook,
  subscription: Subscription,
  name: Name,
) -> Int {
  is_due = subscription.filter.asks_for(name) and leads_to(book, published.name, name)
  if is_due { own.count_of(subscription) } else { 0 }
}

// Whether all that's been queued since `earlier` is this reading, with its exact value, under names
// that the client's own subscriptions asked for.
pub spec fn Outbox.got_only(
  self,
  earlier: Outbox,
  own: [Subscription],
  published: Reading,
  book: Rulebook,
) -> Bool {
  opaque
  @carries_on_from(earlier) and every i in earlier.history.size..@history.size {
    own.has(@history[i].subscription)
      and @history[i].subscription.filter.asks_for(@history[i].reading.name)
      and @history[i].reading.comes_of(published, book)
  }
}

// Whether all that the client is owed of this reading has been queued since `earlier`, unless it
// has fallen too far behind.
pub spec fn Outbox.got_all(
  self,
  earlier: Outbox,
  own: [Subscription],
  published: Reading,
  book: Rulebook,
) -> Bool {
  opaque
  @has_overflowed or every subscription: Subscription, name: Name {
    @copies(subscription, name) - earlier.copies(subscription, name)
      >= owed(own, published, book, subscription, name)
  }
}

// Queues a reading for a client's subscriptions. `hops` are its names by the rules of `book`.
pub fn Outbox.deliver(
  edit self,
  own: [Subscription],
  published: Reading,
  hops: [Hop],
  book: Rulebook,
  limit: Size,
) {
  proved require has_no_repeat(hops), are_hops_of(hops, book, published.name)

  claim @got_only(old self, own, published, book), @got_all(old self, own, published, book)

  // The publisher doesn't pay for a client's subscriptions: however many there are, the queue grows
  // by no more than the reading has names.
  claim @lines.size() <= (old @lines).size() + hops.size

  // Nothing is queued twice.
  claim every subscription: Subscription, name: Name {
    @copies(subscription, name) - (old self).copies(subscription, name)
      <= owed(own, published, book, subscription, name)
  }

  for done, subscription in own {
    invariant @got_only(old self, own, published, book)
    invariant every other: Subscription, name: Name {
      @copies(other, name) - (old self).copies(other, name)
        == owed(own[..done], published, book, other, name)
    }

    readings = subscription.select(published, hops, book)
    spec before = self
    for added, reading in readings {
      invariant every other: Subscription, name: Name {
        @copies(other, name) - before.copies(other, name)
          == if other == subscription {
            readings[..added].count(each => each.name == name)
          } else {
            0
          }
      }

      @add(subscription, reading, limit)
      if @has_overflowed { return }
    }
  }
}

fn Outbox.add(edit self, subscription: Subscription, reading: Reading, limit: Size) {
  spec line = subscription.line("MSG", reading)

  // A line is only lost if the client is too far behind. Otherwise it's last in the queue.
  claim @has_overflowed == (old @has_overflowed or old @size + line.size > limit)
  claim if @has_overflowed {
    @history == old @history and identical(@lines, old @lines)
  } else {
    @history == old @history + [Message { subscription, reading }]
      and @lines.get((old @lines).size()) == line
  }

  text = subscription.line("MSG", reading)
  if @size + text.size > limit { @has_overflowed = true }
  if @has_overflowed { return }
  @size += text.size
  @lines.push_back(text)
  @history = proof_only(@history + [Message { subscription, reading }])
}

// Takes whole lines, until it has `wanted` bytes or there are no more.
pub fn Outbox.take_lines(edit self, wanted: Size) -> Text {
  var text = ""
  while text.size < wanted and @lines.pop_front() is some(line) { text.add(line) }
  @size -= text.size
  text
}

// ## Lemmas

pub proof fn nothing_queued(
  outbox: Outbox,
  own: [Subscription],
  published: Reading,
  book: Rulebook,
) {
  about outbox.got_only(outbox, own, published, book)
  claim outbox.got_only(outbox, own, published, book)
}

pub proof fn nothing_owed(
  outbox: Outbox,
  earlier: Outbox,
  own: [Subscription],
  published: Reading,
  book: Rulebook,
) {
  about outbox.got_all(earlier, own, published, book)

  require outbox.got_only(earlier, own, published, book)
  require every each in own {
    every name: Name {
      not (each.filter.asks_for(name) and leads_to(book, published.name, name))
    }
  }

  claim outbox.got_all(earlier, own, published, book)
}

pub proof fn queued_in_turn(
  first: Outbox,
  second: Outbox,
  third: Outbox,
  own: [Subscription],
  published: Reading,
  book: Rulebook,
) {
  about second.got_only(first, own, published, book), third.got_only(second, own, published, book)

  require second.got_only(first, own, published, book), third.got_only(second, own, published, book)

  claim third.got_only(first, own, published, book)
  claim if third.got_all(second, own, published, book) {
    third.got_all(first, own, published, book)
  }
}
