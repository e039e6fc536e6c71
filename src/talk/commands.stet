// What each request does.
import shared_state
import tasks
import server/listener
import ../draft { Draft, Drafting, has_draft, no_draft, was_spoiled }
import ../fraction { Fraction }
import ../hub { Shared }
import ../names { Name, Word }
import ../protocol { Line }
import ../refusal { Refusal, refusal, short_of_memory }
import ../replay { Plan, Replay }
import ../reports { Report }
import ../room/loans
import ../room/margins { check_room_for }
import ../room/shedding
import ../room/turns
import ../rulebook { Edit, Rulebook }
import ../state
import ../subscription { Reading, Subscription }
import ../undo { LastChanges }
import ./caller { Caller }
import ./mail { begin_reply, hold_mail, let_others_run, release_mail, send_mail, send_reply }
import ./waiting { try_now_then_in_turn, wait_for_room, while_sending_mail }

// Checking a replay's room after every pick would make it a quarter slower.
const picks_per_check = 32

// Carries out a request, and sends the lines that come before its OK.
pub fn run(edit connection: listener.Connection, edit drafting: Drafting, line: Line) {
  // The listener holds output back while more requests are waiting. It has to go out before an edit
  // or a replay, which may take seconds.
  claim before state.edit_rulebook(_) { listener.Connection.flush returned _ }
  claim before state.commit(_, _) { listener.Connection.flush returned _ }
  claim before state.take_back(_) { listener.Connection.flush returned _ }
  claim before state.preview(_, _, _, _) { listener.Connection.flush returned _ }
  claim before Replay.next(_) { listener.Connection.flush returned _ }

  if line.intent() is :editing {
    wait_for_room(edit connection, :parsing(line.text.words().count()))
  }

  match line.parse() {
    :publish(reading) => publish(edit connection, reading)
    :forget(name) => shared_state.change(Shared, (hub, _) => hub.forget(name))
    :subscribe(subscription) => subscribe(edit connection, subscription)
    :unsubscribe(id) => unsubscribe(edit connection, id)
    :ping => {}
    :edit_rulebook(change) => match edit drafting {
      :closed => edit_rulebook(edit connection, change)
      :open(draft) => {
        wait_for_room(edit connection, margins.need_of_draft(draft.size + line.text.size))
        draft.note(line.text, change)
      }
      :spoiled => fail was_spoiled()
    }
    :list_rules => send_report(edit connection, book => :rules(book))
    :list_tables => send_report(edit connection, reports.tables)
    :trace(name, value) => send_trace(edit connection, name, value)
    :begin => drafting.begin()
    :try_draft(name, value) => try_draft(edit connection, drafting.current(), name, value)
    :commit => commit(edit connection, drafting.end())
    :cancel => drafting.cancel()
    :undo => if drafting is :closed { take_back(edit connection) } else { fail has_draft() }
  }
}

// ## Readings

fn publish(edit connection: listener.Connection, reading: Reading) {
  // The publisher may be the one that's catching up.
  memory = shedding.admit_reading(reading.name, () => send_mail(edit connection))
  book = state.current_rulebook()
  to_pack =
    shared_state.change(Shared, (hub, tx) => hub.publish(edit tx, book.value, reading, memory))

  // Clients share their loose mail but not their parcels, so packing for all at once might not fit.
  for client in to_pack {
    if not shedding.admit_parcel() { break }
    shared_state.change(Shared, (hub, _) => hub.pack_mail(client))
  }
}

// Readings that are published during the replay wait in the outbox, and so come after it.
fn subscribe(edit connection: listener.Connection, subscription: Subscription) {
  client = Caller.id()
  shared_state.read(Shared, hub => hub.check_can_add(client, subscription.id))

  // Mail from before the attempt that succeeds may name the subscription, but isn't for it.
  except = subscription.id
  while_sending_mail(edit connection, loans.to_wait_for_turn, except, () => {
    is_small = subscription.filter.is_one_name()
    turns.in_turn(client, is_small, () => try_subscribe(subscription))
  }) catch Refusal(refused) {
    send_mail(edit connection, except)
    fail refused
  }

  send_mail(edit connection, except)

  // A subscriber may only listen. TCP keepalive drops a dead one.
  connection.idle_timeout = forever
  send_reply(edit connection)
}

// Adds the subscription, begins its reply and holds back later mail, or if there's no room, does
// none of those.
fn try_subscribe(subscription: Subscription) {
  claim listener.Connection.send never called, listener.Connection.flush never called

  client = Caller.id()
  hold_mail()
  reply = tasks.isolated(() => {
    book = state.current_rulebook()
    memory = margins.memory_now()
    retained = shared_state.change(Shared, (hub, _) => hub.subscribe(client, subscription, memory))

    var replay = Replay(subscription, book, retained), plan = Plan(subscription, book), picks = 0
    while replay.next() is some(pick) {
      plan.add(pick)
      picks += 1
      if picks % picks_per_check == 0 { check_room_for(:replay) }
      check_room_for(:more_work)
      let_others_run()
    }

    report = Frozen.of(Report.last_readings(plan))
    check_room_for(:replay)
    report
  }) catch e {
    // It may not have got as far as adding it.
    shared_state.change(Shared, (hub, _) => hub.unsubscribe(client, subscription.id)) catch _ {}
    release_mail()
    match e {
      Refusal(_) | tasks.StopReport { reason: :memory, .. } => fail short_of_memory()
      tasks.StopReport(report) => fail listener.EndReason.stopped(report.reason)
      listener.EndReason(reason) => fail reason
    }
  }

  begin_reply(reply)
}

fn unsubscribe(edit connection: listener.Connection, id: Word) {
  client = Caller.id()
  shared_state.change(Shared, (hub, _) => hub.unsubscribe(client, id))

  // What's waiting goes out first, so that nothing comes for this subscription after the OK.
  send_mail(edit connection)
}

// ## Changes to the rules

fn edit_rulebook(edit connection: listener.Connection, change: Edit) {
  if change is :clear { fail no_draft() }
  try_now_then_in_turn(edit connection, () => {
    check_can_grow(change.can_add())
    keep_for_undo(state.edit_rulebook(change))
  })
}

fn commit(edit connection: listener.Connection, draft: Draft) {
  if draft.is_empty() { return }
  try_now_then_in_turn(edit connection, () => turns.in_draft_turn(() => {
    check_can_grow(draft.can_add)
    keep_for_undo(state.commit(draft, margins.bytes_for_rulebooks()))
  }))
}

fn take_back(edit connection: listener.Connection) {
  client = Caller.id()
  change =
    LastChanges.last_of(client) else fail refusal(:missing, "you have no change to take back")
  try_now_then_in_turn(edit connection, () => state.take_back(change))
  LastChanges.remove(client)
}

fn keep_for_undo(change: state.Change) {
  LastChanges.note(Caller.id(), change)
  shedding.pay_for_buried_changes()
}

fn check_can_grow(can_add: Bool) {
  if can_add { check_room_for(:growing_rules) }
}

// ## Listings and traces

fn try_draft(edit connection: listener.Connection, draft: Draft, name: Name, value: Fraction?) {
  if draft.is_empty() { return send_trace(edit connection, name, value) }
  try_now_then_in_turn(edit connection, () => turns.in_draft_turn(() => {
    check_can_grow(draft.can_add)
    begin_reply(state.preview(draft, margins.bytes_for_rulebooks(), name, value))
  }))

  send_reply(edit connection)
}

fn send_trace(edit connection: listener.Connection, name: Name, value: Fraction?) {
  send_report(edit connection, book => reports.trace_of(book, name, value))
}

// Only the hub may keep the report or its rulebook while it's sent, or shedding it would free
// nothing.
fn send_report(edit connection: listener.Connection, report_on: fn(Frozen<Rulebook>) -> Report) {
  wait_for_room(edit connection, :reply)
  begin_reply(Frozen.of(report_on(state.current_rulebook())))
  send_reply(edit connection)
}
