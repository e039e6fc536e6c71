// All that the technicians have told the broker, and the edits that they can make to it.
import server/store
import ./names { Word }
import ./refusal { refusal }

const max_table_entries = 50_000  // in all the tables together

pub type Rulebook { pub readonly tables: Map<Word, Map<Word, Word>> = Map() }

pub Rulebook is store.Row

pub fn Rulebook.new() -> Rulebook { Rulebook {} }

pub type Edit = put_entries(table: Word, entries: Map<Word, Word>)

// Returns the rulebook as it would be after an edit.
pub fn Rulebook.with_edit(take self, change: Edit) -> Rulebook {
  match change {
    :put_entries(table, entries) => @put_entries(table, entries)
  }

  self
}

fn Rulebook.put_entries(edit self, table: Word, entries: Map<Word, Word>) {
  edit existing = @tables.get_or_insert(table, Map())
  for key, value in entries { existing[key] = value }

  if @tables.map((_, each) => each.size).sum() > max_table_entries {
    fail refusal(:full, "the tables can hold {max_table_entries} entries in all")
  }
}
