// What a client is told when the listener ends its connection.
import net
import semaphore
import server/listener

// The listener calls this whenever a connection ends, unless handle_connection returned normally.
pub fn send_goodbye(socket: net.Conn, reason: listener.EndReason) {
  match reason {
    :full => turn_away(socket)
    :too_long => _ = Net.write(socket, "BYE too_long\n")
    :draining => _ = Net.write(socket, "BYE shutdown\n")
    :idle => _ = Net.write(socket, "BYE idle\n")
    :stopped(_) | :closed | :aborted => {}
  }
}

pub shared port Goodbyes = semaphore.Semaphore

// Closing before the client has finished sending may lose it the line, so the listener would wait
// for each. But each wait holds memory, and so only a few get one.
fn turn_away(socket: net.Conn) {
  _ = Net.write(socket, "BYE full\n")
  Net.shutdown(socket)
  semaphore.with_permit(Goodbyes, 0s, () => {
    while socket.next() is not none {}
  }) catch _ {}

  Net.close(socket)
}
