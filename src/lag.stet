// Who may be cut off. A client loses mail in one of two ways, and is then sent nothing newer:
//
// - A reading would take its backlog past `max_backlog`. It still gets what was queued before.
// - Memory is short, and its `Standing` lets it be shed, which frees what was queued too.
import ./hub { Memory }

// A client with no more than this many bytes waiting has no backlog to speak of.
pub const small_backlog = 64 << 10

// A client that has kept the broker's writes waiting for this long counts as not reading.
pub const patience = 2s

// Even the quickest reader's socket is often full for less than this.
pub const moment = 250ms

// How many bytes may wait for a client. If the broker held them back, the client may not be slow at
// all, so short memory leaves that to its standing.
pub table max_backlog(memory: Memory, was_held: Bool) -> Size {
  :short | false => small_backlog
  _      | _     => 16 << 20
}

// How well a client is reading.
pub type Pace =
  | prompt
  | slow     // Its writes have waited for `patience` in all, since its mail was last held back.
  | stalled  // The write that's under way has waited for that long by itself.

pub fn pace_of(this_write: Duration, earlier_writes: Duration) -> Pace {
  if this_write >= patience { return :stalled }
  if earlier_writes + this_write >= patience { :slow } else { :prompt }
}

// What the hub is keeping for a client. The first three are its outbox's.
pub data Lag { mail_size: Size, was_held: Bool, has_lost_mail: Bool, has_reply: Bool }

// What may be done to a client when memory is short.
pub type Standing =
  | keeping_up     // There's nothing to free.
  | reading_reply  // It's never shed, however long the reply is, but others may wait for it.
  | catching_up    // It's only shed if it's blocked for a `moment` while a PUB needs the memory.
  | behind         // It's the first to be shed.

pub fn Lag.standing(self, pace: Pace) -> Standing {
  if @has_backlog() {
    // A client doesn't pay for mail that the broker held back, unless it's slow to read it.
    if @was_held and not @has_lost_mail and pace is :prompt { :catching_up } else { :behind }
  } else if @has_reply {
    if @has_lost_mail or pace is :stalled { :behind } else { :reading_reply }
  } else {
    :keeping_up
  }
}

// One that has lost mail is further behind than its size says.
pub fn Lag.has_backlog(self) -> Bool {
  @mail_size > small_backlog or (@has_lost_mail and @mail_size > 0)
}
