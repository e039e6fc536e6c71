// Sends a client what the hub keeps for it, which is its readings and any long reply. Readings
// never come inside a reply, so they're held back until it has been sent.
import shared_state
import tasks
import server/listener
import ../hub { Shared }
import ../names { Word }
import ../reports { Report }
import ../room/write_times { Writes }
import ./caller { Caller, send }

// Readings are sent in pieces of about this many bytes.
const piece_size = 16 << 10

// Mail is taken in smaller lots, since a reading is over ten times the size of its line, and one
// that a blocked task holds can't be freed.
const lot_size = 2 << 10

// ## Readings

pub fn mail_due() -> Size {
  client = Caller.id()
  shared_state.read(Shared, hub => hub.mail_due(client))
}

// Sends the mail that's due now. It takes a little at a time, so that a stalled client's backlog
// stays in the hub, where it can be shed.
pub fn send_mail(edit connection: listener.Connection, except: Word? = none) {
  client = Caller.id()
  var left = mail_due(), lines = ""
  while left > 0 {
    lot = shared_state.change(Shared, (hub, _) => hub.take_mail(client, min(left, lot_size)))
    if lot.is_empty() { break }  // The rest has been shed.
    for mail in lot {
      for subscription in mail.recipients() {
        if subscription.id == except { continue }
        add_line(edit connection, edit lines, subscription.line("MSG", mail.reading))
      }

      left -= mail.size()
      let_others_run()
    }
  }

  if not lines.is_empty() { send(edit connection, lines) }
}

// ## Replies

// Holds back later mail until `release_mail`. A SUB does this before its reply is ready. If `reply`
// is given, the hub takes it in the same change, since a second would slow every short reply.
pub fn hold_mail(reply: Frozen<Report>? = none) {
  client = Caller.id()
  Writes.restart_total(client)
  shared_state.change(Shared, (hub, _) => {
    hub.hold_mail(client)
    if reply is some(report) { hub.begin_reply(client, report) }
  })
}

// Ends the hold, and drops any reply.
pub fn release_mail() {
  client = Caller.id()
  shared_state.change(Shared, (hub, _) => {
    hub.end_reply(client)
    hub.release_mail(client)
  })

  // A SUB that's refused calls this from its own task, while the connection's is waiting for mail.
  hub.mail_signal(client).wake_all()
}

// Gives the hub a reply for `send_reply` to send.
pub fn begin_reply(report: Frozen<Report>) { hold_mail(report) }

pub fn send_reply(edit connection: listener.Connection) {
  client = Caller.id()
  var index: Size = 0, lines = ""
  while shared_state.read(Shared, hub => hub.reply_part(client, index)) is some(part) {
    add_line(edit connection, edit lines, part)
    index += 1
    let_others_run()
  }

  release_mail()
  send(edit connection, lines)
}

// ## Writing a piece at a time

// Adds a line to those that are yet to be sent, and sends them if they now make a piece.
fn add_line(edit connection: listener.Connection, edit lines: Text, line: Str) {
  lines.add(line)
  if lines.size >= piece_size { send(edit connection, replace(edit lines, "")) }
}

pub fn let_others_run() {
  if not tasks.yield_now() { fail listener.EndReason.aborted }
}
