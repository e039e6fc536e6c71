// What there's room for. Every test of free memory is here, and none of them makes anyone pay.
import net
import runtime
import serving
import shared_state
import server/config
import ../hub { Memory, Shared }
import ../refusal { short_of_memory }
import ./loans { Loans }

pub type Need =
  // As memory fills, these are refused from the top down.
  | large_draft
  | new_name       // or a new subscription
  | growing_rules  // This and the next three stop at the same point.
  | small_draft
  | replay
  | held_mail
  | reply
  | reading  // under a name that's kept
  // Where these come in that order depends on the number of clients, and on the work under way.
  | newcomer
  | loan(bytes: Size)
  | parsing(words: Size)
  | more_work

// Data may fill 70% of memory, less the room that's kept for what's refused after it. So the
// rulebook stops growing while every last reading can still get a longer value, and a large draft
// never makes memory short by itself.
const room_for_values = 3 << 20
const room_for_edits = 2 << 20
const room_for_names = 2 << 20

// A change that adds a row panics once 75% of memory is in use, so readings stop just short of
// that. Replies stop sooner, so that kept names can still report.
const reply_percent = 72
const reading_percent = 74
const reading_pages = 64

// What a connection may come to need for its buffers and its requests, however idle it is now.
pub const room_per_client = 96 << 10

const max_small_draft = 64 << 10

pub fn has_room_for(need: Need) -> Bool {
  match need {
    :large_draft => can_grow(room_for_names + room_for_edits + room_for_values)
    :new_name => can_grow(room_for_edits + room_for_values)
    // A replay keeps every reading that's replaced meanwhile. It may use the room for edits.
    :growing_rules | :small_draft | :replay | :held_mail => can_grow(room_for_values)
    :reply => can_reply()
    :reading => can_take_reading()
    :newcomer => can_let_in()
    :loan(bytes) => fits_beside_clients(:memory_long_lived, bytes) and can_reply()
    :parsing(words) => can_parse(words)
    :more_work => not is_near_stopping_tasks()
  }
}

pub fn check_room_for(need: Need) {
  if not has_room_for(need) { fail short_of_memory() }
}

pub fn memory_now() -> Memory {
  if has_room_for(:new_name) { :ample } else { :short }
}

pub fn need_of_draft(size: Size) -> Need {
  if size <= max_small_draft { :small_draft } else { :large_draft }
}

// How many more bytes rulebooks may take, to within 4 KiB. One edit adds little, but a draft may
// add a whole rulebook. It stops counting at 128 MiB, which is more than the largest needs.
pub fn bytes_for_rulebooks() -> Size {
  free_removed_rows()
  var bytes: Size = 0
  for bit in reverse 12..=26 {
    if is_free(room_for_values + bytes + (1 << bit)) { bytes += 1 << bit }
  }

  bytes
}

// What one change removes, such as a reply that has ended, is only freed by the next.
pub fn free_removed_rows() {
  shared_state.change(Shared, (_, _) => {})
}

// Whether data may grow by this much.
fn can_grow(bytes: Size) -> Bool {
  if is_free(bytes) { return true }
  free_removed_rows()
  is_free(bytes)
}

fn is_free(bytes: Size) -> Bool {
  config.has_memory_for_growth(bytes) and fits_beside_clients(:memory_long_lived, bytes)
}

// Whether this much more than is in use would leave every client its room, and every loan, below
// the point where the runtime stops tasks.
fn fits_beside_clients(in_use: net.Metric, bytes: Size) -> Bool {
  limit = runtime.read(:memory_limit) else return true
  used = runtime.read(in_use) else return true
  promised = shared_state.read(Shared, hub => hub.client_count()) * room_per_client + Loans.total()
  used + promised + bytes <= serving.Split.calls.of(limit)
}

fn can_reply() -> Bool { not serving.lasts_past(reply_percent, pages: 0) }

fn can_take_reading() -> Bool {
  not serving.lasts_past(reading_percent, pages: reading_pages)
}

// This isn't held to the limit on data. The runtime keeps ended tasks for reuse and counts them as
// data, so a crowd that had come and gone would shut everyone out.
fn can_let_in() -> Bool {
  fits_beside_clients(:memory_long_lived, room_per_client + room_for_values) and can_take_reading()
}

// A word takes about 160 bytes once it's parsed, and an edit may then wait. Near the limit, the
// runtime only lets a task have an eighth of what's left.
fn can_parse(words: Size) -> Bool {
  needed = 160 * words
  needed <= room_per_client / 2 or fits_beside_clients(:memory, 8 * needed)
}

// Work ends a little before the runtime would start stopping tasks, since it might stop any
// client's.
fn is_near_stopping_tasks() -> Bool {
  runtime.read(:memory_limit) is some(limit)
    and runtime.read(:memory) is some(in_use)
    and in_use > serving.Split.calls.of(limit) - min(limit / 32, 2 << 20)
}
