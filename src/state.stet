// What the broker saves, which is the rulebook.
import cores
import tasks
import server/listener
import server/rules
import server/saved_state
import server/store
import ./draft { Draft }
import ./fraction { Fraction }
import ./names { Name }
import ./refusal { refusal, short_of_memory }
import ./reports { Report }
import ./rulebook { Edit, Rulebook }

// The rulebook is one value and not a table of rows. Edits are rare, while every reading needs all
// of it, and can then share it without a copy.
pub type State {
  rulebook: Frozen<Rulebook> = Frozen.of(Rulebook()),
  // Its one row is the depth, which is in the store so that it changes along with the rulebook.
  counts: store.Table<Text, Int, store.Unsaved> = store.Table(),
}

pub State is store.Tables

pub State is saved_state.Stored {
  fn rules(_before: State, _after: State, edit _tx: saved_state.Tx) {}
}

pub const database = saved_state.Database<State>.new()

pub fn current_rulebook() -> Frozen<Rulebook> { database.state().rulebook }

// How many changes have been made since the broker started, and not taken back.
fn State.depth(self) -> Int { @counts.get("depth") else panic("main starts the count") }

// The first change can't add the row, since with memory full the store would then refuse a removal.
pub fn start_counting() {
  database.change(rules.no_caller(), (state, tx) => {
    claim identical(state.rulebook, (old state).rulebook)

    tx.allow_when_full()
    state.counts.put("depth", 0)
  })
}

// What it takes to undo a change: the rulebook that it replaced, and the depth that it left.
pub type Change { before: Frozen<Rulebook>?, pub readonly depth: Int }

pub fn Change.has_rulebook(self) -> Bool { @before is not none }
pub fn Change.drop_rulebook(edit self) { @before = none }

fn State.put(edit self, take book: Rulebook) -> Change {
  claim result.depth == @depth() and @depth() == (old self).depth() + 1

  depth = @depth() + 1
  @counts.put("depth", depth)
  Change { before: replace(edit @rulebook, Frozen.of(book)), depth }
}

fn State.take_back(edit self, change: Change) {
  claim if succeeds {
    identical(change.before, some(@rulebook)) and @depth() == change.depth - 1
  }

  claim fails == ((old self).depth() != change.depth or change.before is none)

  // The old rulebook lacks any later change, and a confirmed one mustn't be lost.
  if @depth() != change.depth {
    fail refusal(:conflict, "someone else has changed the rules since")
  }

  @rulebook =
    change.before else fail refusal(:full, "the earlier rules were dropped to free memory")
  @counts.put("depth", change.depth - 1)
}

// Nothing calls this. It says that my UNDO can't lose the change that someone made after mine.
pub fn later_change_stays(edit state: State, mine: Rulebook, theirs: Rulebook) -> Bool {
  claim result

  my_change = state.put(mine)
  _ = state.put(theirs)
  state.take_back(my_change) catch _ {}
  state.rulebook.value == theirs
}

// Returns once the edit is on disk.
pub fn edit_rulebook(change: Edit) -> Change {
  if_memory_allows(() => database.change(rules.no_caller(), (state, _) => {
    claim if succeeds and (old state).rulebook.is_sound() { state.rulebook.is_sound() }
    claim if succeeds { identical(result.before, some((old state).rulebook)) }

    state.put((copy state.rulebook.value).with_edit(change))
  }))
}

// Returns once the whole draft is on disk. It's carried out inside the change, so no other edit can
// come between the rules that it's checked against and those that it replaces.
pub fn commit(draft: Draft, room: Size) -> Change {
  if_memory_allows(() => database.change(rules.no_caller(), (state, _) => {
    claim if succeeds and (old state).rulebook.is_sound() { state.rulebook.is_sound() }
    claim if succeeds { identical(result.before, some((old state).rulebook)) }

    state.put(with_draft(state.rulebook.value, draft, room))
  }))
}

// Returns once the old rulebook is on disk. It was live before, so it needs no check.
pub fn take_back(change: Change) {
  if_memory_allows(() => database.change(rules.no_caller(), (state, _) => state.take_back(change)))
}

// Traces a name under the rulebook that committing the draft would leave. The store pauses a long
// change for other tasks, but nothing would pause this, so it runs on a helper thread.
pub fn preview(draft: Draft, room: Size, name: Name, value: Fraction?) -> Frozen<Report> {
  claim saved_state.Database.change never called

  book = current_rulebook()
  if_memory_allows(() => cores.compute(() => {
    Frozen.of(reports.trace_of_draft(with_draft(book.value, draft, room), name, value, room))
  })) else fail listener.EndReason.aborted
}

// `room` is in bytes. Growth counts twice, since the store also keeps the rulebook before the last.
fn with_draft(book: Rulebook, draft: Draft, room: Size) -> Rulebook {
  revised = draft.applied_to(book)
  if 2 * (revised.footprint() - book.footprint()) > room { fail short_of_memory() }
  revised
}

// For work that copies and checks the whole rulebook. That may take more memory than is left, so
// it's isolated to keep that from ending the caller's task.
fn if_memory_allows<R: Copy + Owned, E: Copy>(work: concurrent fn() -> R fails E) -> R {
  tasks.isolated(work) catch tasks.StopReport { reason: :memory, had_side_effect: false, .. } {
    fail short_of_memory()
  }
}
