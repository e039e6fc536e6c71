// How long each client keeps the broker's writes waiting, which tells one that reads from one that
// doesn't.
import ../hub { ClientId }

pub type WriteTimes {
  // When each write began that hasn't ended. Other tasks only see one while it's waiting.
  starts: Map<ClientId, MonotonicTime> = Map(),
  // How long a client's writes have taken since its mail was last held back.
  totals: Map<ClientId, Duration> = Map(),
}

pub fn WriteTimes.new() -> WriteTimes { WriteTimes {} }

pub fn WriteTimes.begin(edit self, client: ClientId, now: MonotonicTime) { @starts[client] = now }

pub fn WriteTimes.end(edit self, client: ClientId, now: MonotonicTime) {
  if @starts.swap_remove(client) is some(start) and edit @totals.get(client) is some(total) {
    total += now - start
  }
}

pub fn WriteTimes.restart_total(edit self, client: ClientId) { @totals[client] = 0s }

pub fn WriteTimes.forget(edit self, client: ClientId) {
  @starts.swap_remove(client)
  @totals.swap_remove(client)
}

pub fn WriteTimes.start_of(self, client: ClientId) -> MonotonicTime? { @starts.get(client) }
pub fn WriteTimes.total_of(self, client: ClientId) -> Duration { @totals.get(client) else 0s }

pub shared port Writes = WriteTimes { begin, end, restart_total, forget, start_of, total_of }
