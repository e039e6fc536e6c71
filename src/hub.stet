// What the connections share in memory: each client's subscriptions, and the lines that it has yet
// to be sent. Only a client's own task writes to its socket, so a slow one delays nobody else.
import shared_state { Queue, SharedState, Table, Tx, Visitor }
import tasks
import ./chains
import ./names { Word }
import ./refusal { refusal }
import ./rulebook { Rulebook }
import ./subscription { Reading, Subscription }

const max_subscriptions = 1_000  // for each client

// How many bytes a client may fall behind before it's disconnected.
table max_backlog(memory: Memory) -> Size {
  :ample => 16 << 20
  :short => 64 << 10
}

// Whether the process has room for more data.
pub type Memory = ample | short

pub type ClientId = distinct Int

pub shared port Shared = SharedState<Hub>

pub type Hub {
  subscriptions: Table<ClientId, List<Subscription>> = Table(),
  outboxes: Table<ClientId, Outbox> = Table(),
  clients_so_far: Int = 0,
}

fn Hub.visit_tables(edit self, edit visitor: Visitor) {
  @subscriptions.visit(edit visitor)
  @outboxes.visit_with_rows(edit visitor, Outbox.visit_tables)
}

pub fn new() -> SharedState<Hub> { shared_state.new(Hub {}, Hub.visit_tables) }

// ## Clients

pub fn Hub.join(edit self) -> ClientId {
  @clients_so_far += 1
  client = ClientId(@clients_so_far)
  @outboxes.put(client, Outbox {})
  client
}

pub fn Hub.leave(edit self, client: ClientId) {
  @subscriptions.remove(client)
  @outboxes.remove(client)
}

pub fn Hub.subscribe(edit self, client: ClientId, added: Subscription, memory: Memory) {
  edit own = @subscriptions.get_or_insert(client, [])
  if own.any(each => each.id == added.id) {
    fail refusal(:in_use, "you have a subscription {added.id} already")
  }

  if own.size >= max_subscriptions {
    fail refusal(:full, "a client can have {max_subscriptions} subscriptions")
  }

  if memory is :short { fail refusal(:full, "the broker is short of memory") }
  own.push(added)
}

pub fn Hub.unsubscribe(edit self, client: ClientId, id: Word) {
  edit own = @subscriptions.get_or_insert(client, [])
  position = own.find_where(each => each.id == id)
    else fail refusal(:missing, "you have no subscription {id}")
  _ = own.remove(position)
}

// ## Publishing

pub fn Hub.publish(edit self, edit tx: Tx, book: Rulebook, published: Reading, memory: Memory) {
  hops = chains.follow(book, published.name)
  @subscriptions.each((client, own) => {
    for subscription in own {
      readings = subscription.select(hops, published.value)
      if readings.is_empty() { continue }

      edit outbox = @outboxes.at_to_edit(client)
      for reading in readings {
        outbox.add(subscription.line("MSG", reading), max_backlog(memory))
      }

      tx.wake_all(mail_signal(client))
      if outbox.has_overflowed { break }
    }
  })
}

// ## Outboxes

type Outbox { lines: Queue<Text> = Queue(), size: Size = 0, has_overflowed: Bool = false }

fn Outbox.visit_tables(edit self, edit visitor: Visitor) { @lines.visit(edit visitor) }

// Once a line is lost, so is each later one, so that a client never sees a gap.
fn Outbox.add(edit self, take line: Text, limit: Size) {
  if @size + line.size > limit { @has_overflowed = true }
  if @has_overflowed { return }
  @size += line.size
  @lines.push_back(line)
}

const mail_added = tasks.Notify.new()

// This is woken when a client has mail.
pub fn mail_signal(client: ClientId) -> tasks.Notify { mail_added.derive(Int(client)) }

pub fn Hub.has_mail(self, client: ClientId) -> Bool {
  outbox = @outboxes.at(client)
  outbox.size > 0 or outbox.has_overflowed
}

// If `is_last` is set, the client fell too far behind, and its connection has to end.
pub data Mail { text: Text, is_last: Bool }

pub fn Hub.take_mail(edit self, client: ClientId) -> Mail {
  edit outbox = @outboxes.at_to_edit(client)
  var text = ""
  while outbox.lines.pop_front() is some(line) { text.add(line) }
  outbox.size = 0
  Mail { text, is_last: outbox.has_overflowed }
}
