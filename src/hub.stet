// What the connections share in memory: the last readings, each client's subscriptions, and the
// lines that it has yet to be sent. Only a client's own task writes to its socket, so a slow one
// delays nobody else.
import shared_state { Queue, SharedState, Table, Tx, Visitor }
import tasks
import ./chains
import ./names { Name, Word }
import ./refusal { refusal }
import ./replay { Retained }
import ./rulebook { Rulebook }
import ./subscription { Reading, Subscription }

const max_published_names = 100_000
const max_subscriptions = 1_000  // for each client

// How many bytes a client may fall behind before it's disconnected.
table max_backlog(memory: Memory) -> Size {
  :ample => 16 << 20
  :short => 64 << 10
}

// Whether the process has room for more data.
pub type Memory = ample | short

fn check_room(memory: Memory) {
  if memory is :short { fail refusal(:full, "the broker is short of memory") }
}

pub type ClientId = distinct Int

pub shared port Shared = SharedState<Hub>

pub type Hub {
  subscriptions: Table<ClientId, List<Subscription>> = Table(),
  outboxes: Table<ClientId, Outbox> = Table(),
  retained: Table<Name, Frozen<Retained>> = Table(),  // by the name that was published
  clients_so_far: Int = 0,
  readings_so_far: Size = 0,
}

fn Hub.visit_tables(edit self, edit visitor: Visitor) {
  @subscriptions.visit(edit visitor)
  @retained.visit(edit visitor)
  @outboxes.visit_with_rows(edit visitor, Outbox.visit_tables)
}

pub fn new() -> SharedState<Hub> { shared_state.new(Hub {}, Hub.visit_tables) }

// ## Clients

pub fn Hub.join(edit self) -> ClientId {
  @clients_so_far += 1
  client = ClientId(@clients_so_far)
  @outboxes.put(client, Outbox {})
  client
}

pub fn Hub.leave(edit self, client: ClientId) {
  @subscriptions.remove(client)
  @outboxes.remove(client)
}

// Returns all the last readings. They're taken in the same change that adds the subscription, so
// each reading is either before it or delivered to it, and none is both.
pub fn Hub.subscribe(
  edit self,
  client: ClientId,
  added: Subscription,
  memory: Memory,
) -> List<Frozen<Retained>> {
  edit own = @subscriptions.get_or_insert(client, [])
  if own.any(each => each.id == added.id) {
    fail refusal(:in_use, "you have a subscription {added.id} already")
  }

  if own.size >= max_subscriptions {
    fail refusal(:full, "a client can have {max_subscriptions} subscriptions")
  }

  check_room(memory)
  own.push(added)

  var last_readings = List<Frozen<Retained>>()
  @retained.each((_, retained) => last_readings.push(retained))
  last_readings
}

pub fn Hub.unsubscribe(edit self, client: ClientId, id: Word) {
  edit own = @subscriptions.get_or_insert(client, [])
  position = own.find_where(each => each.id == id)
    else fail refusal(:missing, "you have no subscription {id}")
  _ = own.remove(position)
}

// ## Publishing

pub fn Hub.publish(edit self, edit tx: Tx, book: Rulebook, published: Reading, memory: Memory) {
  @retain(published, memory)
  hops = chains.follow(book, published.name)
  @subscriptions.each((client, own) => {
    for subscription in own {
      readings = subscription.select(published, hops, book)
      if readings.is_empty() { continue }

      edit outbox = @outboxes.at_to_edit(client)
      for reading in readings {
        outbox.add(subscription.line("MSG", reading), max_backlog(memory))
      }

      tx.wake_all(mail_signal(client))
      if outbox.has_overflowed { break }
    }
  })
}

fn Hub.retain(edit self, reading: Reading, memory: Memory) {
  if not @retained.has(reading.name) {
    if @retained.size() >= max_published_names {
      fail refusal(:full, "the broker can keep readings for {max_published_names} published names")
    }

    check_room(memory)
  }

  @readings_so_far += 1
  @retained.put(reading.name, Frozen.of(Retained { reading, number: @readings_so_far }))
}

pub fn Hub.forget(edit self, name: Name) {
  if not @retained.has(name) {
    fail refusal(:missing, "no reading is kept that was published as {name.path()}")
  }

  @retained.remove(name)
}

// ## Outboxes

type Outbox { lines: Queue<Text> = Queue(), size: Size = 0, has_overflowed: Bool = false }

fn Outbox.visit_tables(edit self, edit visitor: Visitor) { @lines.visit(edit visitor) }

// Once a line is lost, so is each later one, so that a client never sees a gap.
fn Outbox.add(edit self, take line: Text, limit: Size) {
  if @size + line.size > limit { @has_overflowed = true }
  if @has_overflowed { return }
  @size += line.size
  @lines.push_back(line)
}

const mail_added = tasks.Notify.new()

// This is woken when a client has mail.
pub fn mail_signal(client: ClientId) -> tasks.Notify { mail_added.derive(Int(client)) }

pub fn Hub.mail_size(self, client: ClientId) -> Size { @outboxes.at(client).size }

// Whether a client lost a line, and has been given all those before it. Its connection has to end.
pub fn Hub.is_cut_off(self, client: ClientId) -> Bool {
  @outboxes.at(client).has_overflowed and @mail_size(client) == 0
}

pub fn Hub.needs_attention(self, client: ClientId) -> Bool {
  @mail_size(client) > 0 or @is_cut_off(client)
}

// Takes whole lines, until it has `wanted` bytes or there are no more.
pub fn Hub.take_mail(edit self, client: ClientId, wanted: Size) -> Text {
  edit outbox = @outboxes.at_to_edit(client)
  var text = ""
  while text.size < wanted and outbox.lines.pop_front() is some(line) { text.add(line) }
  outbox.size -= text.size
  text
}
