// Handles one connection: it reads each line, carries it out, and sends the reply.
import error
import net
import server/listener
import ./chains
import ./fraction { Fraction }
import ./names { Name }
import ./protocol { Request }
import ./refusal { Refusal }
import ./reports
import ./state

const max_line_size = 16 << 10

pub const options: listener.Options = listener.Options {
  shutdown_timeout: 4s,
  files_per_connection: 0,
}

pub fn handle_connection(edit connection: listener.Connection) {
  loop {
    connection.mark_idle()  // A shutdown doesn't wait for a connection that is between requests.
    line = connection.read_line(max_line_size).utf8_lossy()
    if line.is_blank() { continue }

    run(edit connection, protocol.parse(line)) catch e {
      match e {
        listener.EndReason(reason) => fail reason
        Refusal(refused) => {
          connection.send(refused.line())

          // The client may be speaking another protocol, so its later lines mustn't be run.
          if refused.reason is :unknown { return }
        }
        error.Error(failure) => {
          Log.line("can't save the rulebook: {failure}")
          return connection.send("BYE storage\n")
        }
      }
    }
  }
}

fn run(edit connection: listener.Connection, request: Request) {
  match request {
    :edit_rulebook(change) => state.edit_rulebook(change)
    :list_rules => connection.send(reports.rules(state.current_rulebook().value))
    :list_tables => connection.send(reports.tables(state.current_rulebook().value))
    :trace(name, value) => send_trace(edit connection, name, value)
  }

  connection.send("OK\n")
}

fn send_trace(edit connection: listener.Connection, name: Name, value: Fraction?) {
  book = state.current_rulebook()
  hops = chains.follow(book.value, name)
  connection.send(reports.trace_start(hops[0], value))
  for from in 0..hops.size {
    connection.send(reports.trace_steps(book.value, hops, from, value))
  }
}

// The listener calls this whenever a connection ends, unless handle_connection returned normally.
pub fn send_goodbye(socket: net.Conn, reason: listener.EndReason) {
  match reason {
    :full => _ = Net.write(socket, "BYE full\n")
    :too_long => _ = Net.write(socket, "BYE too_long\n")
    :draining => _ = Net.write(socket, "BYE shutdown\n")
    :idle | :stopped(_) | :closed | :aborted => {}
  }
}
