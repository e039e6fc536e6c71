// Handles one connection: it reads each line, carries it out, and sends the reply. Between replies,
// it sends the readings that the client has subscribed to.
import error
import shared_state
import tasks
import server/listener
import ./draft { Drafting }
import ./hub { Shared }
import ./protocol { Line }
import ./refusal { Refusal }
import ./room/margins
import ./room/shedding
import ./talk/caller { Caller, flush, send }
import ./talk/commands
import ./talk/mail { send_mail }

const max_line_size = 16 << 10

pub const options: listener.Options = listener.Options {
  idle_timeout: 1h,  // A cold kiln's controller may seldom report.
  read_timeout: 60s,
  shutdown_timeout: 4s,
  files_per_connection: 0,
  memory_per_connection: margins.room_per_client,
  evict_when_full: :never,
  queues_new_callers: false,  // They'd hold memory in line, before anything could turn them away.
}

pub fn handle_connection(edit connection: listener.Connection) {
  shedding.admit_newcomer()
  membership = caller.join()
  with Caller = membership { converse(edit connection) }
}

fn converse(edit connection: listener.Connection) {
  client = Caller.id()
  var drafting = Drafting.closed
  loop {
    send_mail(edit connection)
    if shared_state.read(Shared, hub => hub.is_cut_off(client)) {
      return send(edit connection, "BYE slow\n")
    }

    // A read would flush by itself before it waits, but that write wouldn't be timed.
    if not connection.buffered().has('\n') { flush(edit connection) }

    connection.mark_idle()  // A shutdown doesn't wait for a connection that is between requests.
    line = connection.read_line_or(
      max_line_size,
      hub.mail_signal(client),
      () => shared_state.read(Shared, hub => hub.needs_attention(client)),
    ) else continue

    if answer(edit connection, edit drafting, line.utf8_lossy()) is :hang_up { return }
  }
}

type Next = carry_on | hang_up

fn answer(edit connection: listener.Connection, edit drafting: Drafting, text: Str) -> Next {
  if text.is_blank() { return :carry_on }

  line = Line(text)
  commands.run(edit connection, edit drafting, line) catch e {
    match e {
      listener.EndReason(reason) => fail reason
      hub.ReplyWasShed(_) => return :carry_on  // It gets no OK, and BYE slow comes next.
      Refusal(refused) => {
        send(edit connection, drafting.note_refused(line.intent(), refused).line())

        // The client may be speaking another protocol, so its later lines mustn't be run.
        return if refused.reason is :unknown { :hang_up } else { :carry_on }
      }
      error.Error(_) | tasks.StopReport(_) => {
        Log.line("can't save the rulebook: {e}")
        send(edit connection, "BYE storage\n")
        return :hang_up
      }
    }
  }

  send(edit connection, "OK\n")
  :carry_on
}
