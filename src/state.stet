// What the broker saves, which is the rulebook.
import tasks
import server/rules
import server/saved_state
import server/store
import ./refusal { short_of_memory }
import ./rulebook { Edit, Rulebook }

// The rulebook is one value and not a table of rows. Edits are rare, while every reading needs all
// of it, and can then share it without a copy.
pub type State { rulebook: Frozen<Rulebook> = Frozen.of(Rulebook()) }

pub State is store.Tables

pub State is saved_state.Stored {
  fn rules(_before: State, _after: State, edit _tx: saved_state.Tx) {}
}

pub const database = saved_state.Database<State>.new()

pub fn current_rulebook() -> Frozen<Rulebook> { database.state().rulebook }

// Returns once the edit is on disk. It copies and checks the whole rulebook, which may take more
// memory than is left, so it's isolated to keep that from ending the caller's task.
pub fn edit_rulebook(change: Edit) {
  tasks.isolated(() => database.change(rules.no_caller(), (state, _) => {
    claim if succeeds and (old state).rulebook.is_sound() { state.rulebook.is_sound() }

    state.rulebook = Frozen.of((copy state.rulebook.value).with_edit(change))
  })) catch tasks.StopReport { reason: :memory, had_side_effect: false, .. } {
    fail short_of_memory()
  }
}
