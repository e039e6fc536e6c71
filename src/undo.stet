// The last change that each connection made, which its UNDO takes back.
import ./hub { ClientId }
import ./state { Change }

pub shared port LastChanges = Changes { note, last_of, remove }

pub type Changes { by_client: Map<ClientId, Change> = Map() }

pub fn Changes.new() -> Changes { Changes {} }

pub fn Changes.note(edit self, client: ClientId, change: Change) { @by_client[client] = change }
pub fn Changes.last_of(self, client: ClientId) -> Change? { @by_client.get(client) }
pub fn Changes.remove(edit self, client: ClientId) { @by_client.swap_remove(client) }
