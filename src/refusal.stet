// Why a request was refused. The client gets "ERR", the reason's name and the detail.

pub type Reason =
  | unknown      // There's no such command.
  | syntax       // An argument is missing or malformed.
  | missing      // The request names something that isn't there.
  | in_use       // A rule needs that table, a subscription's id is taken, or a draft is open.
  | conflict     // Two chains would convert a reading differently, or UNDO would lose a change.
  | too_complex  // The rules would go over a limit on chains, or take too long to check.
  | full         // The request would go over one of the broker's limits.
  | spoiled      // An earlier refusal has spoiled the draft.

pub data Refusal { reason: Reason, detail: Text }

pub fn refusal(reason: Reason, detail: Str) -> Refusal { Refusal { reason, detail } }

pub fn short_of_memory() -> Refusal { refusal(:full, "the broker is short of memory") }

pub fn Refusal.line(self) -> Text { "ERR {@reason.name} {@detail}\n" }
