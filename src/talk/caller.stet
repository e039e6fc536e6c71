// The client that a connection is serving, and the writes to it.
import shared_state
import server/listener
import ../hub { ClientId, Shared }
import ../room/write_times { Writes }
import ../undo { LastChanges }

// Each connection provides this for its own tasks. It's a port so that the id needn't be passed
// along with the connection, which the listener only lends, and so no record can hold.
pub port Caller {
  id() -> ClientId
}

// However the connection ends, even in a panic, this is dropped, and its subscriptions end.
pub unique type Membership { client: ClientId } cleanup leave(client)

pub Membership is Caller {
  fn id(self) -> ClientId { @client }
}

pub fn join() -> Membership {
  Membership { client: shared_state.change(Shared, (hub, _) => hub.join()) }
}

fn leave(client: ClientId) {
  Writes.forget(client)
  LastChanges.settle(client)
  shared_state.change(Shared, (hub, _) => hub.leave(client))
}

// Each write is timed, which is how a client that reads is told from one that doesn't.
pub fn send(edit connection: listener.Connection, text: Str) {
  Writes.begin(Caller.id(), Clock.monotonic())
  connection.send(text)
  Writes.end(Caller.id(), Clock.monotonic())
}

pub fn flush(edit connection: listener.Connection) {
  Writes.begin(Caller.id(), Clock.monotonic())
  connection.flush()
  Writes.end(Caller.id(), Clock.monotonic())
}
