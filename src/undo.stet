// The last change that each connection made, which its UNDO takes back.
//
// Each holds a whole rulebook. The store keeps the newest one's anyway. The others are buried under
// later changes, and are only of use if all of those are taken back first.
import ./hub { ClientId }
import ./state { Change }

pub shared port LastChanges = Changes { note, last_of, remove, settle, has_buried, drop_buried }

pub type Changes { by_client: Map<ClientId, Change> = Map() }

pub fn Changes.new() -> Changes { Changes {} }

pub fn Changes.note(edit self, client: ClientId, change: Change) {
  @settle(client)
  @by_client[client] = change
}

pub fn Changes.last_of(self, client: ClientId) -> Change? { @by_client.get(client) }

// For a change that has been taken back.
pub fn Changes.remove(edit self, client: ClientId) { @by_client.swap_remove(client) }

// For a change that can no longer be taken back. Then nor can any that it has buried.
pub fn Changes.settle(edit self, client: ClientId) {
  if @by_client.swap_remove(client) is some(change) { @drop_below(change.depth) }
}

// Whether a buried change still holds its rulebook.
pub fn Changes.has_buried(self) -> Bool {
  newest = @newest_depth()
  @by_client.any((_, change) => change.depth < newest and change.has_rulebook())
}

// Returns whether there was anything to drop.
pub fn Changes.drop_buried(edit self) -> Bool {
  if not @has_buried() { return false }
  @drop_below(@newest_depth())
  true
}

fn Changes.newest_depth(self) -> Int { @by_client.map((_, change) => change.depth).max() else 0 }

fn Changes.drop_below(edit self, depth: Int) {
  for _, edit change in @by_client {
    if change.depth < depth { change.drop_rulebook() }
  }
}
