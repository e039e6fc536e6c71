// What the connections share in memory: the last readings, each client's subscriptions, and the
// mail that it has yet to be sent. Only a client's own task writes to its socket, so a slow one
// delays nobody else.
import shared_state { SharedState, Table, Tx, Visitor }
import tasks
import ./lag { Lag, max_backlog, Pace }
import ./names { Name, Word }
import ./outbox { is_any_wanted, Mail, Outbox }
import ./refusal { refusal, short_of_memory }
import ./reports { Report }
import ./rulebook { Rulebook }
import ./snapshot { Retained, Snapshot }
import ./subscription { Reading, Subscription }

const max_published_names = 100_000
const max_subscriptions = 1_000  // for each client

// Whether the process has room for more data.
pub type Memory = ample | short

fn check_room(memory: Memory) {
  if memory is :short { fail short_of_memory() }
}

pub type ClientId = distinct Int

pub shared port Shared = SharedState<Hub>

pub type Hub {
  subscriptions: Table<ClientId, Frozen<List<Subscription>>> = Table(),
  outboxes: Table<ClientId, Outbox> = Table(),
  replies: Table<ClientId, Frozen<Report>> = Table(),
  retained: Table<Name, Frozen<Retained>> = Table(),  // by the name that was published
  clients_so_far: Int = 0,
  readings_so_far: Size = 0,
}
  // So a later reading always has a higher number.
  claim every method { @readings_so_far >= old @readings_so_far }

fn Hub.visit_tables(edit self, edit visitor: Visitor) {
  @subscriptions.visit(edit visitor)
  @replies.visit(edit visitor)
  @retained.visit(edit visitor)
  @outboxes.visit_with_rows(edit visitor, Outbox.visit_tables)
}

pub fn new() -> SharedState<Hub> { shared_state.new(Hub {}, Hub.visit_tables) }

// ## Clients

spec fn Hub.subscriptions_of(self, client: ClientId) -> [Subscription] {
  if @subscriptions.get(client) is some(own) { own.value } else { [] }
}

spec fn Hub.leaves_others_alone(self, client: ClientId, earlier: Hub) -> Bool {
  every other: ClientId {
    other == client or @subscriptions_of(other) == earlier.subscriptions_of(other)
  }
}

spec fn Hub.leaves_others_mail(self, client: ClientId, earlier: Hub) -> Bool {
  every other: ClientId {
    other == client or identical(@outboxes.get(other), earlier.outboxes.get(other))
  }
}

pub fn Hub.join(edit self) -> ClientId {
  claim identical(@subscriptions, old @subscriptions), identical(@retained, old @retained)
  claim @leaves_others_mail(result, old self)

  @clients_so_far += 1
  client = ClientId(@clients_so_far)
  @outboxes.put(client, Outbox())
  client
}

pub fn Hub.client_count(self) -> Size { @outboxes.size() }

pub fn Hub.leave(edit self, client: ClientId) {
  claim @leaves_others_alone(client, old self), @leaves_others_mail(client, old self)
  claim identical(@retained, old @retained)

  @subscriptions.remove(client)
  @outboxes.remove(client)
  @replies.remove(client)
}

pub fn Hub.check_can_add(self, client: ClientId, id: Word) {
  own = @subscriptions.get(client) else return
  if own.any(each => each.id == id) {
    fail refusal(:in_use, "you have a subscription {id} already")
  }

  if own.size >= max_subscriptions {
    fail refusal(:full, "a client can have {max_subscriptions} subscriptions")
  }
}

// Returns all the last readings. They're taken in the same change that adds the subscription, so
// each reading is either before it or delivered to it, and none is both.
pub fn Hub.subscribe(edit self, client: ClientId, added: Subscription, memory: Memory) -> Snapshot {
  spec before = (old self).subscriptions_of(client)
  claim if succeeds { @subscriptions_of(client) == before + [added] }
  claim @leaves_others_alone(client, old self), identical(@outboxes, old @outboxes)

  // It's refused just when its id is taken or there's no room.
  claim fails
    == (before.any(each => each.id == added.id)
      or before.size >= max_subscriptions
      or memory is :short)

  // It gets each last reading, and nothing else.
  claim identical(@retained, old @retained)
  claim every name: Name {
    if succeeds and @retained.get(name) is some(kept) { result.items.has(kept) }
  }

  claim if succeeds {
    every kept in result.items {
      any name: Name { @retained.get(name) == kept }
    }
  }

  @check_can_add(client, added.id)
  check_room(memory)
  @subscriptions.get_or_insert(client, Frozen.of([])).edit_value(list => list.push(added))

  var last_readings = Snapshot()
  spec var seen: List<Name> = []
  @retained.each((name, retained) => {
    invariant seen.size == last_readings.items.size
    invariant every i, each in seen { @retained.get(each) == last_readings.items[i] }

    last_readings.push(retained)
    spec seen = seen + [name]
  })

  prove every name: Name {
    if @retained.has(name) { seen.has(name) }
  }

  last_readings
}

pub fn Hub.unsubscribe(edit self, client: ClientId, id: Word) {
  spec before = (old self).subscriptions_of(client)
  claim if before.find_where(each => each.id == id) is some(position) {
    succeeds and @subscriptions_of(client) == before.without(position)
  } else {
    fails
  }

  claim @leaves_others_alone(client, old self)
  claim identical(self, Hub { ..old self, subscriptions: @subscriptions })

  edit own = @subscriptions.get_or_insert(client, Frozen.of([]))
  position = own.find_where(each => each.id == id)
    else fail refusal(:missing, "you have no subscription {id}")
  _ = own.edit_value(list => list.remove(position))
}

// ## Publishing

// Returns the clients whose mail now needs packing.
pub fn Hub.publish(
  edit self,
  edit tx: Tx,
  book: Rulebook,
  published: Reading,
  memory: Memory,
) -> List<ClientId> {
  claim identical(@subscriptions, old @subscriptions)
  claim if succeeds { @keeps_as_newest(published, old self) }

  // Everyone waits for a change, so writing lines is left to the tasks that send them.
  claim Subscription.line never called

  // It's only refused for lack of room for a new name.
  claim if fails {
    not (old @retained).has(published.name) and (old self).is_full(memory)
  }

  // A client is sent this reading only for its own subscriptions, after all that it was sent
  // before, and under each name that they ask for.
  claim every client: ClientId {
    if succeeds and (old @outboxes).get(client) is some(earlier) {
      @outboxes.get(client) is some(outbox)
        and outbox.got_only(earlier, @subscriptions_of(client), published, book)
        and outbox.got_all(earlier, @subscriptions_of(client), published, book)
    }
  }

  @retain(published, memory)
  readings = published.under_each_name(book)
  var to_pack = List<ClientId>()
  spec var served: List<ClientId> = []
  @subscriptions.each((client, own) => {
    invariant every each: ClientId {
      if (old @outboxes).get(each) is some(earlier) {
        @outboxes.get(each) is some(outbox)
          and outbox.got_only(earlier, @subscriptions_of(each), published, book)
          and (not served.has(each)
            or outbox.got_all(earlier, @subscriptions_of(each), published, book))
      }
    }

    // To edit an outbox copies it, so the others are left alone.
    if is_any_wanted(readings, own.value) {
      limit = max_backlog(memory, @outboxes.at(client).was_held)
      @outboxes.at_to_edit(client).deliver(own, published, readings, book, limit)
      tx.wake_all(mail_signal(client))
      if @outboxes.at(client).needs_packing() { to_pack.push(client) }
    }

    spec served = served + [client]
  })

  prove every client: ClientId {
    if @subscriptions.has(client) { served.has(client) }
  }

  to_pack
}

spec fn Hub.is_full(self, memory: Memory) -> Bool {
  memory is :short or @retained.size() >= max_published_names
}

// Whether the reading is now the last that was published under its name, with a later number than
// any before it, and the others are kept as they were.
spec fn Hub.keeps_as_newest(self, reading: Reading, earlier: Hub) -> Bool {
  @readings_so_far > earlier.readings_so_far
    and @retained.get(reading.name) is some(kept)
    and kept.value == Retained { reading, number: @readings_so_far }
    and every other: Name {
      other == reading.name or @retained.get(other) == earlier.retained.get(other)
    }
}

fn Hub.retain(edit self, reading: Reading, memory: Memory) {
  if not @retained.has(reading.name) {
    if @retained.size() >= max_published_names {
      fail refusal(:full, "the broker can keep readings for {max_published_names} published names")
    }

    check_room(memory)
  }

  @readings_so_far += 1
  @retained.put(reading.name, Frozen.of(Retained { reading, number: @readings_so_far }))
}

pub fn Hub.keeps(self, name: Name) -> Bool { @retained.has(name) }

pub fn Hub.forget(edit self, name: Name) {
  claim identical(self, Hub { ..old self, retained: @retained })
  claim not @retained.has(name)
  claim every other: Name {
    other == name or @retained.get(other) == (old @retained).get(other)
  }

  if not @retained.has(name) {
    fail refusal(:missing, "no reading is kept that was published as {name.path()}")
  }

  @retained.remove(name)
}

// ## Outboxes

const mail_added = tasks.Notify.new()

// This is woken when a client has mail.
pub fn mail_signal(client: ClientId) -> tasks.Notify { mail_added.derive(Int(client)) }

pub fn Hub.mail_size(self, client: ClientId) -> Size { @outboxes.at(client).size }

pub fn Hub.mail_due(self, client: ClientId) -> Size { @outboxes.at(client).due() }

// Holds back the client's later mail, which has to come after a reply.
pub fn Hub.hold_mail(edit self, client: ClientId) {
  claim identical(self, Hub { ..old self, outboxes: @outboxes })
  claim @leaves_others_mail(client, old self)

  @outboxes.at_to_edit(client).hold()
}

pub fn Hub.release_mail(edit self, client: ClientId) {
  claim identical(self, Hub { ..old self, outboxes: @outboxes })
  claim @leaves_others_mail(client, old self)

  @outboxes.at_to_edit(client).release()
}

// Whether a client lost a reading, and has nothing left to be sent. Its connection has to end.
pub fn Hub.is_cut_off(self, client: ClientId) -> Bool {
  @outboxes.at(client).has_lost_mail and @mail_size(client) == 0
}

pub fn Hub.needs_attention(self, client: ClientId) -> Bool {
  @mail_size(client) > 0 or @is_cut_off(client)
}

// Takes the oldest mail, until its size comes to `wanted` or there's no more.
pub fn Hub.take_mail(edit self, client: ClientId, wanted: Size) -> List<Mail> {
  claim identical(self, Hub { ..old self, outboxes: @outboxes })
  claim @leaves_others_mail(client, old self)

  @outboxes.at_to_edit(client).take_mail(wanted)
}

pub fn Hub.pack_mail(edit self, client: ClientId) {
  claim identical(self, Hub { ..old self, outboxes: @outboxes })
  claim @leaves_others_mail(client, old self)

  @outboxes.at_to_edit(client).pack()
}

// ## Long replies

// A reply holds on to readings and rules that may since have been replaced. So while its client
// reads it, it's kept here, where it can be shed.
pub fn Hub.begin_reply(edit self, client: ClientId, reply: Frozen<Report>) {
  claim identical(self, Hub { ..old self, replies: @replies })

  @replies.put(client, reply)
}

pub fn Hub.end_reply(edit self, client: ClientId) {
  claim identical(self, Hub { ..old self, replies: @replies })

  @replies.remove(client)
}

pub data ReplyWasShed {}

// Returns none once the reply has no more parts.
pub fn Hub.reply_part(self, client: ClientId, index: Size) -> Text? {
  reply = @replies.get(client) else fail ReplyWasShed {}
  reply.part(index)
}

pub fn Hub.has_replays(self) -> Bool {
  @replies.any((_, reply) => reply.value is :last_readings(_))
}

// ## Shedding

pub fn Hub.lag_of(self, client: ClientId) -> Lag { @lag_with(client, @outboxes.at(client)) }

fn Hub.lag_with(self, client: ClientId, outbox: Outbox) -> Lag {
  Lag {
    mail_size: outbox.size,
    was_held: outbox.was_held,
    has_lost_mail: outbox.has_lost_mail,
    has_reply: @replies.has(client),
  }
}

// The clients that aren't simply keeping up. Their pace has no bearing on which those are.
pub fn Hub.laggards(self) -> List<ClientId> {
  @outboxes.keys_where(
    (client, outbox) => @lag_with(client, outbox).standing(:prompt) is not :keeping_up
  )
}

// Frees the client's mail, or if that's small, its reply too. Its own task finds that out when it
// next looks for either.
pub fn Hub.shed(edit self, client: ClientId, pace: Pace) {
  claim identical(self, Hub { ..old self, outboxes: @outboxes, replies: @replies })
  claim @leaves_others_mail(client, old self)
  claim every other: ClientId {
    other == client or identical(@replies.get(other), (old @replies).get(other))
  }

  // Only a client that's over 64 KiB behind, or has left a reply unread, loses anything. It's then
  // sent nothing more.
  claim (old @outboxes).get(client) is some(earlier)
    and if earlier.size > 65_536
        or earlier.has_lost_mail
        or (pace is :stalled and (old @replies).has(client)) {
          @is_cut_off(client)
        } else {
          identical(self, old self)
        }

  kept = @lag_of(client)
  if kept.standing(pace) is :keeping_up | :reading_reply { return }
  if not kept.has_backlog() { @replies.remove(client) }
  @outboxes.at_to_edit(client).cut_off()
}
