// Lines up the work that needs much memory for a short time, so that it doesn't all run at once.
import semaphore
import tasks
import server/listener
import ../hub { ClientId }
import ../refusal { Refusal }
import ./shedding { retry_after_freeing }

pub shared port LargeTurns = semaphore.Semaphore
pub shared port SmallTurns = semaphore.Semaphore
pub shared port DraftTurns = semaphore.Semaphore

// Runs `attempt` in its turn, and again whenever memory can be freed for it. It mustn't write to a
// client, or the next in line could be waiting for one that isn't reading. Small work has a line of
// its own, and only joins the other if it's refused, since large work may have been using the room.
pub fn in_turn<E>(client: ClientId, is_small: Bool = false, attempt: fn() fails Refusal | E) {
  {
    if is_small {
      return semaphore.with_permit(
        SmallTurns,
        () => retry_after_freeing(client, attempt),
      ) catch Refusal(_) {
        semaphore.with_permit(LargeTurns, () => retry_after_freeing(client, attempt))
      }
    }

    semaphore.with_permit(LargeTurns, () => retry_after_freeing(client, attempt))
  } catch tasks.CancelReason(_) {
    fail listener.EndReason.aborted
  }
}

// Whether any work is inside `in_turn`.
pub fn is_any_taken() -> Bool { not LargeTurns.is_idle() or not SmallTurns.is_idle() }

// Checking a draft takes as much memory as an edit does, so only one is checked at a time. That has
// a line of its own, which no SUB or single edit waits in.
pub fn in_draft_turn<E>(work: fn() fails E) {
  semaphore.with_permit(DraftTurns, work) catch tasks.CancelReason(_) {
    fail listener.EndReason.aborted
  }
}
