// Decides when memory is short, and who pays for that. Before anyone is refused, the clients that
// are behind lose what's waiting for them, and then buried changes lose their earlier rulebooks.
import semaphore
import shared_state
import tasks
import server/listener
import ./hub { ClientId, Memory, Shared }
import ./lag { moment, Pace, patience, Standing }
import ./refusal { Refusal, short_of_memory }
import ./room/margins { check_room_for, free_removed_rows, has_room_for, memory_now }
import ./undo { LastChanges }

// How long a request waits for others to finish reading, and how often it looks.
const max_wait = patience + 1s
const poll_interval = 20ms

// ## Requests that wait

// What a request's tasks take while it waits, beyond its client's own room.
pub const to_wait_for_turn = 12 << 10
pub const to_wait_for_store = 40 << 10

pub type Ledger { lent: Size = 0 }

pub fn Ledger.new() -> Ledger { Ledger {} }

pub fn Ledger.add(edit self, bytes: Int) { @lent += bytes }
pub fn Ledger.total(self) -> Size { @lent }

pub shared port Loans = Ledger { add, total }

// Room for one request, which is given back when this is dropped.
pub unique type Loan { bytes: Size } cleanup Loans.add(-bytes)

// One request may always wait, so that a removal can be made however full memory is.
pub fn borrow(bytes: Size) -> Loan {
  if Loans.total() > 0 and not has_room_for(:loan(bytes)) {
    _ = make_for_reading()
    check_room_for(:loan(bytes))
  }

  Loans.add(bytes)
  Loan { bytes }
}

// ## Taking turns

pub shared port LargeTurns = semaphore.Semaphore
pub shared port SmallTurns = semaphore.Semaphore
pub shared port DraftTurns = semaphore.Semaphore

// For work that needs much memory for a short time. It mustn't write to a client, or the next in
// line could be waiting for one that isn't reading. Small work has a line of its own, and only
// joins the other if it's refused, since large work may have been using the room.
pub fn in_turn<E>(client: ClientId, is_small: Bool = false, attempt: fn() fails Refusal | E) {
  {
    if is_small {
      return semaphore.with_permit(SmallTurns, () => with_room(client, attempt)) catch Refusal(_) {
        semaphore.with_permit(LargeTurns, () => with_room(client, attempt))
      }
    }

    semaphore.with_permit(LargeTurns, () => with_room(client, attempt))
  } catch tasks.CancelReason(_) {
    fail listener.EndReason.aborted
  }
}

// Checking a draft takes as much memory as an edit does, so only one is checked at a time. That has
// a line of its own, which no SUB or single edit waits in.
pub fn in_draft_turn<E>(work: fn() fails E) {
  semaphore.with_permit(DraftTurns, work) catch tasks.CancelReason(_) {
    fail listener.EndReason.aborted
  }
}

// ## Who is behind

pub type WriteTimes {
  // When each write began that hasn't ended. Other tasks only see one while it's waiting.
  starts: Map<ClientId, MonotonicTime> = Map(),
  // How long a client's writes have taken since its mail was last held back.
  totals: Map<ClientId, Duration> = Map(),
}

pub fn WriteTimes.new() -> WriteTimes { WriteTimes {} }

pub fn WriteTimes.begin(edit self, client: ClientId, now: MonotonicTime) { @starts[client] = now }

pub fn WriteTimes.end(edit self, client: ClientId, now: MonotonicTime) {
  if @starts.swap_remove(client) is some(start) and edit @totals.get(client) is some(total) {
    total += now - start
  }
}

pub fn WriteTimes.restart_total(edit self, client: ClientId) { @totals[client] = 0s }

pub fn WriteTimes.forget(edit self, client: ClientId) {
  @starts.swap_remove(client)
  @totals.swap_remove(client)
}

pub fn WriteTimes.start_of(self, client: ClientId) -> MonotonicTime? { @starts.get(client) }
pub fn WriteTimes.total_of(self, client: ClientId) -> Duration { @totals.get(client) else 0s }

pub shared port Writes = WriteTimes { begin, end, restart_total, forget, start_of, total_of }

data Laggard {
  client: ClientId,
  mail_size: Size,
  blocked_for: Duration?,
  pace: Pace,
  standing: Standing,
}

fn laggard(client: ClientId, now: MonotonicTime) -> Laggard {
  blocked_for = Writes.start_of(client).map(start => now - start)
  pace = lag.pace_of(blocked_for else 0s, Writes.total_of(client))
  kept = shared_state.read(Shared, hub => hub.lag_of(client))
  Laggard { client, mail_size: kept.mail_size, blocked_for, pace, standing: kept.standing(pace) }
}

fn Laggard.is_blocked(self) -> Bool { @blocked_for is not none }

// The one that has kept its write waiting for longest is first, so a client that keeps up doesn't
// pay for one that doesn't, even in a burst.
fn laggards() -> List<Laggard> {
  now = Clock.monotonic()
  shared_state
    .read(Shared, hub => hub.laggards())
    .map(client => laggard(client, now))
    .sorted_by(
      each => (not each.is_blocked(), -(each.blocked_for else 0s).micros(), -each.mail_size)
    )
}

fn Laggard.shed(self) {
  shared_state.change(Shared, (hub, _) => hub.shed(@client, @pace))
}

// ## Making room

// Frees what it has to for a reading, without waiting.
pub fn make_for_reading() -> Memory {
  while memory_now() is :short and not is_short_only_for_replays() {
    all = laggards()
    if all.first_where(each => each.standing is :behind) is some(first) {
      first.shed()
    } else if all.any(each => each.standing is :catching_up) and has_room_for(:held_mail) {
      break  // Mail that was held back borrows the room for edits, as a replay does.
    } else if not LastChanges.drop_buried() {
      return :short
    }
  }

  :ample
}

// Takes a step toward freeing mail that was held back, once it has no more room to borrow. A
// reading pauses while that mail only needs the broker's time to go out. If the reading would
// otherwise be refused, it also gives the client a moment to read. Returns false if there's no step
// to take.
pub fn clear_held_mail(is_new_name: Bool) -> Bool {
  if has_room_for(:held_mail) { return false }
  catching_up = laggards().filter(each => each.standing is :catching_up)
  slowest = catching_up.first() else return false
  is_urgent = is_new_name or not has_room_for(:reading)
  if not is_urgent and catching_up.all(each => each.is_blocked()) { return false }

  if is_urgent and slowest.blocked_for is some(time) and time >= moment {
    slowest.shed()
  } else if tasks.sleep(poll_interval) is not :woke {
    fail listener.EndReason.aborted
  }

  true
}

// A change that buries another's leaves one more rulebook in memory, even if it's a removal. That
// may be more than all the room that's kept for new clients, so it can't wait for the next reading.
pub fn make_for_buried_changes() {
  if LastChanges.has_buried() { _ = make_for_reading() }
}

// A reading can't wait to see whether a replay is being read, and so replays may borrow the room
// that's kept for edits, which can.
fn is_short_only_for_replays() -> Bool {
  has_replays = not LargeTurns.is_idle()
    or not SmallTurns.is_idle()
    or shared_state.read(Shared, hub => hub.has_replays())
  has_replays and has_room_for(:replay)
}

// Fails with `:full` if there's no room for another client, even once those who are behind have
// paid.
pub fn make_for_newcomer() {
  if has_room_for(:newcomer) { return }
  {
    _loan = borrow(to_wait_for_turn)
    with_room(none, () => check_room_for(:newcomer))
  } catch Refusal(_) {
    fail listener.EndReason.full
  }
}

// Runs `attempt`, and if that's refused for lack of memory, tries again for as long as something
// can be freed that's waiting for others.
fn with_room<E>(client: ClientId?, attempt: fn() fails Refusal | E) {
  var in_the_way = laggards_besides(client).map(each => each.client)
  loop {
    return attempt() catch Refusal(refused) {
      if refused != short_of_memory() or not make_way(client, edit in_the_way) { fail refused }
      free_removed_rows()
      continue
    }
  }
}

fn laggards_besides(client: ClientId?) -> List<Laggard> {
  laggards().filter(each => each.client != client)
}

// Returns whether anything was freed. Those in the way that are reading get time to catch up, but
// only once each, so that a request which can never fit is refused in the end.
fn make_way(client: ClientId?, edit in_the_way: List<ClientId>) -> Bool {
  deadline = Clock.monotonic() + max_wait
  loop {
    others = laggards_besides(client)
    count = in_the_way.size
    in_the_way.retain(id => others.any(each => each.client == id))
    if in_the_way.size < count { return true }

    is_late = Clock.monotonic() >= deadline
    payers = others.filter(each => each.standing is :behind and (each.is_blocked() or is_late))
    if not payers.is_empty() {
      // An attempt may take seconds, so there isn't one for each of the stalled.
      for position, each in payers {
        if position == 0 or each.pace is :stalled { each.shed() }
      }

      return true
    }

    if in_the_way.is_empty() or is_late or tasks.sleep(poll_interval) is not :woke {
      return LastChanges.drop_buried()
    }
  }
}
