// The ways that a request waits, for memory, for its turn or for the disk. Its client's readings
// keep coming in all of them.
import serving
import tasks
import server/listener
import ../hub
import ../names { Word }
import ../refusal { Refusal, short_of_memory }
import ../room/loans
import ../room/margins { check_room_for, has_room_for, Need }
import ../room/turns
import ./caller { Caller, flush }
import ./mail { mail_due, send_mail }

// Refuses the request unless there's room, now or once those that are behind have paid.
pub fn wait_for_room(edit connection: listener.Connection, need: Need) {
  while not has_room_for(need) {
    while_sending_mail(edit connection, loans.to_wait_for_turn, () => {
      turns.in_turn(Caller.id(), () => check_room_for(need))
    })
  }
}

// For work on the rulebook, which finds out as it goes whether there's room. It only takes a turn
// if it's refused for lack of memory.
pub fn try_now_then_in_turn<E: Copy + Owned>(
  edit connection: listener.Connection,
  attempt: concurrent fn() fails Refusal | E,
) {
  while_sending_mail(
    edit connection,
    loans.to_wait_for_store,
    () => attempt() catch Refusal(refused) {
      if refused != short_of_memory() { fail refused }

      // Now it's worth holding up the replays, one of which may have been using the room.
      turns.in_turn(Caller.id(), attempt)
    },
  )
}

type Progress { has_ended: Bool = false }

fn Progress.end(edit self) { @has_ended = true }
fn Progress.is_over(self) -> Bool { @has_ended }

shared port Work = Progress { end, is_over }

// Runs the part of a request that may wait, and keeps sending the client its mail, so that it
// doesn't fall behind for having asked. The work has a task of its own, and so never waits for the
// client. Neither cuts the other short, since that could break off a line or a save.
pub fn while_sending_mail<E: Copy + Owned>(
  edit connection: listener.Connection,
  room_needed: Size,
  except: Word? = none,
  work: concurrent fn() fails Refusal | E,
) {
  flush(edit connection)
  _loan = loans.borrow(room_needed)
  signal = hub.mail_signal(Caller.id())
  with Work = Progress {} {
    (ending, outcome) = tasks.all(
      () => failure_of(() => {
        while signal.wait_until(() => Work.is_over() or mail_due() > 0) and not Work.is_over() {
          send_mail(edit connection, except)
          flush(edit connection)
        }
      }),
      () => {
        // As upkeep, the work's memory isn't counted as the connection's. Otherwise work that takes
        // too much could get the connection stopped in its place, for writing one more line.
        outcome = serving.as_upkeep(() => failure_of(work))
        Work.end()
        signal.wake_all()
        outcome
      },
    )
    if ending is some(reason) { fail reason }
    failure = outcome else fail listener.EndReason.aborted
    if failure is some(e) { fail e }
  }
}

fn failure_of<E: Owned>(work: fn() fails E) -> E? {
  work() catch e { return e }
  none
}
