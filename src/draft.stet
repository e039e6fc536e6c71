// The edits that a client has sent since its BEGIN. Only its own connection has them, so they
// change nothing for anyone until they're committed, and are gone however the connection ends.
import ./protocol
import ./refusal { Refusal, refusal }
import ./rulebook { Edit, Revision, Rulebook }

const chunk_size = 4 << 10

// It keeps the lines and parses them again, since an Edit is many times the size of its line.
// They're in Frozen chunks, which the runtime counts as long-lived memory.
pub type Draft {
  chunks: List<Frozen<Text>> = [],
  rest: Text = "",
  edit_count: Size = 0,
  pub readonly can_add: Bool = false,
}

pub fn Draft.new() -> Draft { Draft {} }

pub fn Draft.is_empty(self) -> Bool { @edit_count == 0 }

// `change` is what the line says.
pub fn Draft.note(edit self, line: Str, change: Edit) {
  @edit_count += 1
  @can_add = @can_add or change.can_add()
  @rest.add("{line}\n")
  if @rest.size >= chunk_size { @chunks.push(Frozen.of(replace(edit @rest, ""))) }
}

// Returns the rulebook as it would be after all the edits.
pub fn Draft.applied_to(self, book: Rulebook) -> Rulebook {
  claim if succeeds and book.is_sound() { result.is_sound() }

  var revision = Revision(book), number = 0
  for index in 0..=@chunks.size {
    for line in @lines_of(index) {
      number += 1
      revision.apply(parse_again(line)) catch Refusal(refused) {
        fail refusal(refused.reason, "edit {number}: {refused.detail}")
      }
    }
  }

  revision.finish()
}

fn Draft.lines_of(self, index: Size) -> List<Str> {
  if @chunks.get(index) is some(chunk) { chunk.lines() } else { @rest.lines() }
}

fn parse_again(line: Str) -> Edit {
  request = protocol.parse(line) catch _ { panic("it was parsed when it was noted") }
  :edit_rulebook(change) = request else panic("only edits are noted")
  change
}

// Where a connection stands.
pub type Drafting = closed | open(Draft)

pub fn Drafting.begin(edit self) {
  if self is not :closed { fail refusal(:in_use, "you have a draft already") }
  self = :open(Draft())
}

pub fn Drafting.cancel(edit self) {
  if self is :closed { fail no_draft() }
  self = :closed
}

// Ends the draft, and returns it.
pub fn Drafting.end(edit self) -> Draft {
  match replace(edit self, :closed) {
    :closed => fail no_draft()
    :open(draft) => draft
  }
}

pub fn no_draft() -> Refusal { refusal(:missing, "you have no draft") }
