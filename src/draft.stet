// The edits that a client has sent since its BEGIN. Only its own connection has them, so nobody
// sees them until they're committed, and they're gone however the connection ends.
import ./protocol { Intent, Line }
import ./refusal { Refusal, refusal }
import ./rulebook { Edit, Revision, Rulebook }

const max_edits = 100_000
const max_size = 16 << 20  // of their lines, without the line ends

const chunk_size = 4 << 10

// It keeps the lines and parses them again, since an Edit is many times the size of its line.
// They're in Frozen chunks, which the runtime counts as long-lived memory.
pub type Draft {
  chunks: List<Frozen<Text>> = [],
  rest: Text = "",
  edit_count: Size = 0,
  pub readonly size: Size = 0,
  pub readonly can_add: Bool = false,
}

pub fn Draft.new() -> Draft { Draft {} }

pub fn Draft.is_empty(self) -> Bool { @edit_count == 0 }

// `change` is what the line says.
pub fn Draft.note(edit self, line: Str, change: Edit) {
  if @edit_count >= max_edits or @size + line.size > max_size {
    fail refusal(:full, "a draft can hold {max_edits} edits and {max_size >> 20} MiB")
  }

  @edit_count += 1
  @size += line.size
  @can_add = @can_add or change.can_add()
  @rest.add("{line}\n")
  if @rest.size >= chunk_size { @chunks.push(Frozen.of(replace(edit @rest, ""))) }
}

// Returns the rulebook as it would be after all the edits.
pub fn Draft.applied_to(self, book: Rulebook) -> Rulebook {
  claim if succeeds and book.is_sound() { result.is_sound() }

  var revision = Revision(book), number = 0
  for index in 0..=@chunks.size {
    for line in @lines_of(index) {
      number += 1
      revision.apply(parse_again(line)) catch Refusal(refused) {
        fail refusal(refused.reason, "edit {number}: {refused.detail}")
      }
    }
  }

  revision.finish()
}

fn Draft.lines_of(self, index: Size) -> List<Str> {
  if @chunks.get(index) is some(chunk) { chunk.lines() } else { @rest.lines() }
}

fn parse_again(line: Str) -> Edit {
  request = Line(line).parse() catch _ { panic("it was parsed when it was noted") }
  :edit_rulebook(change) = request else panic("only edits are noted")
  change
}

// Where a connection stands. Files are sent without waiting for replies, so a refused edit spoils
// the draft until it ends. Otherwise the rest of the file would go live without that edit.
pub type Drafting = closed | open(Draft) | spoiled

pub fn Drafting.begin(edit self) {
  if self is not :closed { fail has_draft() }
  self = :open(Draft())
}

// Spoils the draft if the refused request calls for that. Returns the refusal to send, which says
// so after a malformed BEGIN.
pub fn Drafting.note_refused(edit self, intent: Intent, refused: Refusal) -> Refusal {
  match intent {
    // The lines after a BEGIN are meant for a draft, so it spoils even where none was open.
    :opening_draft => {
      self = :spoiled
      if refused.reason is :syntax {
        advice = "you now have a spoiled draft, and CANCEL ends it"
        return refusal(:syntax, "{refused.detail}; {advice}")
      }
    }
    :editing => if self is :open(_) { self = :spoiled }
    :listing | :other => {}
  }

  refused
}

pub fn Drafting.cancel(edit self) {
  if self is :closed { fail no_draft() }
  self = :closed
}

pub fn Drafting.current(self) -> read Draft {
  match self {
    :closed => fail no_draft()
    :open(draft) => draft
    :spoiled => fail was_spoiled()
  }
}

// Ends the draft, and returns it.
pub fn Drafting.end(edit self) -> Draft {
  match replace(edit self, :closed) {
    :closed => fail no_draft()
    :open(draft) => draft
    :spoiled => fail was_spoiled()
  }
}

pub fn was_spoiled() -> Refusal { refusal(:spoiled, "by an earlier refusal") }

pub fn has_draft() -> Refusal { refusal(:in_use, "you have a draft already") }

pub fn no_draft() -> Refusal { refusal(:missing, "you have no draft") }
