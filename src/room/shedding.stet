// Frees memory when it's short. Before anyone is refused, the clients that are behind lose what's
// waiting for them, and then buried changes lose their earlier rulebooks. src/lag.stet says who is
// behind, and this file says when they pay, and in what order.
import shared_state
import tasks
import server/listener
import ../hub { ClientId, Memory, Shared }
import ../lag { moment, Pace, patience, Standing }
import ../names { Name }
import ../refusal { Refusal, short_of_memory }
import ../undo { LastChanges }
import ./loans
import ./margins { check_room_for, free_removed_rows, has_room_for, memory_now }
import ./turns
import ./write_times { Writes }

// How long a request waits for others to finish reading, and how often it looks.
const max_wait = patience + 1s
const poll_interval = 20ms

// ## Who pays first

data Laggard {
  client: ClientId,
  mail_size: Size,
  blocked_for: Duration?,
  pace: Pace,
  standing: Standing,
}

fn laggard(client: ClientId, now: MonotonicTime) -> Laggard {
  blocked_for = Writes.start_of(client).map(start => now - start)
  pace = lag.pace_of(blocked_for else 0s, Writes.total_of(client))
  kept = shared_state.read(Shared, hub => hub.lag_of(client))
  Laggard { client, mail_size: kept.mail_size, blocked_for, pace, standing: kept.standing(pace) }
}

fn Laggard.is_blocked(self) -> Bool { @blocked_for is not none }

// The one that has kept its write waiting for longest is first, so a client that keeps up doesn't
// pay for one that doesn't, even in a burst.
fn laggards() -> List<Laggard> {
  now = Clock.monotonic()
  shared_state
    .read(Shared, hub => hub.laggards())
    .map(client => laggard(client, now))
    .sorted_by(
      each => (not each.is_blocked(), -(each.blocked_for else 0s).micros(), -each.mail_size)
    )
}

fn Laggard.shed(self) {
  shared_state.change(Shared, (hub, _) => hub.shed(@client, @pace))
}

// ## Freeing memory at once

// Sheds until there's room for a new name, or nothing more may be shed. It never waits.
pub fn shed_while_short() -> Memory {
  while memory_now() is :short and not is_short_only_for_replays() {
    all = laggards()
    if all.first_where(each => each.standing is :behind) is some(first) {
      first.shed()
    } else if all.any(each => each.standing is :catching_up) and has_room_for(:held_mail) {
      break  // Mail that was held back borrows the room for edits, as a replay does.
    } else if not LastChanges.drop_buried() {
      return :short
    }
  }

  :ample
}

// A reading can't wait to see whether a replay is being read, and so replays may borrow the room
// that's kept for edits, which can.
fn is_short_only_for_replays() -> Bool {
  has_replays = turns.is_any_taken() or shared_state.read(Shared, hub => hub.has_replays())
  has_replays and has_room_for(:replay)
}

// A change that buries another's leaves one more rulebook in memory, even if it's a removal. That
// may be more than all the room that's kept for new clients, so it can't wait for the next reading.
pub fn pay_for_buried_changes() {
  if LastChanges.has_buried() { _ = shed_while_short() }
}

// ## Readings

// Frees what it can for a reading, and returns how memory then stands. Fails if there's no room
// even for a name that's kept. It may pause for mail that was held back, and calls `after_pause`
// each time.
pub fn admit_reading<E>(name: Name, after_pause: fn() fails E) -> Memory {
  var memory = shed_while_short()
  while memory is :short and pause_for_held_mail(name) {
    after_pause()
    memory = shed_while_short()
  }

  if memory is :short { check_room_for(:reading) }
  memory
}

// Frees what it can for packing one client's mail, and returns whether there's room to do that.
pub fn admit_parcel() -> Bool { shed_while_short() is :ample or has_room_for(:reading) }

// Takes a step toward freeing mail that was held back, once it has no more room to borrow. A
// reading pauses while that mail only needs the broker's time to go out. If the reading would
// otherwise be refused, it also gives the client a moment to read. Returns false if there's no step
// to take.
fn pause_for_held_mail(name: Name) -> Bool {
  if has_room_for(:held_mail) { return false }
  catching_up = laggards().filter(each => each.standing is :catching_up)
  slowest = catching_up.first() else return false
  is_new_name = not shared_state.read(Shared, hub => hub.keeps(name))
  is_urgent = is_new_name or not has_room_for(:reading)
  if not is_urgent and catching_up.all(each => each.is_blocked()) { return false }

  if is_urgent and slowest.blocked_for is some(time) and time >= moment {
    slowest.shed()
  } else if tasks.sleep(poll_interval) is not :woke {
    fail listener.EndReason.aborted
  }

  true
}

// ## Freeing memory for a request that can wait

// Fails with `:full` if there's no room for another client, even once those who are behind have
// paid.
pub fn admit_newcomer() {
  if has_room_for(:newcomer) { return }
  {
    _loan = loans.borrow(loans.to_wait_for_turn)
    retry_after_freeing(none, () => check_room_for(:newcomer))
  } catch Refusal(_) {
    fail listener.EndReason.full
  }
}

// Runs `attempt`, and if that's refused for lack of memory, tries again for as long as something
// can be freed that's waiting for others.
pub fn retry_after_freeing<E>(client: ClientId?, attempt: fn() fails Refusal | E) {
  var in_the_way = laggards_besides(client).map(each => each.client)
  loop {
    return attempt() catch Refusal(refused) {
      if refused != short_of_memory() or not free_something(client, edit in_the_way) {
        fail refused
      }

      free_removed_rows()
      continue
    }
  }
}

fn laggards_besides(client: ClientId?) -> List<Laggard> {
  laggards().filter(each => each.client != client)
}

// Waits for one of those in the way to catch up, or else sheds someone, or else drops the buried
// changes. Returns whether anything was freed. Those in the way that are reading get time to catch
// up, but only once each, so that a request which can never fit is refused in the end.
fn free_something(client: ClientId?, edit in_the_way: List<ClientId>) -> Bool {
  deadline = Clock.monotonic() + max_wait
  loop {
    others = laggards_besides(client)
    count = in_the_way.size
    in_the_way.retain(id => others.any(each => each.client == id))
    if in_the_way.size < count { return true }

    is_late = Clock.monotonic() >= deadline
    payers = others.filter(each => each.standing is :behind and (each.is_blocked() or is_late))
    if not payers.is_empty() {
      // An attempt may take seconds, so there isn't one for each of the stalled.
      for position, each in payers {
        if position == 0 or each.pace is :stalled { each.shed() }
      }

      return true
    }

    if in_the_way.is_empty() or is_late or tasks.sleep(poll_interval) is not :woke {
      return LastChanges.drop_buried()
    }
  }
}
