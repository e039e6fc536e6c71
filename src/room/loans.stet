// Counts the memory of requests that wait, since hundreds may be waiting at once.
import ./margins { check_room_for, has_room_for }
import ./shedding

// What a request's tasks take while it waits, beyond its client's own room.
pub const to_wait_for_turn = 12 << 10
pub const to_wait_for_store = 40 << 10

pub type Ledger { lent: Size = 0 }

pub fn Ledger.new() -> Ledger { Ledger {} }

pub fn Ledger.add(edit self, bytes: Int) { @lent += bytes }
pub fn Ledger.total(self) -> Size { @lent }

pub shared port Loans = Ledger { add, total }

// Room for one request, which is given back when this is dropped.
pub unique type Loan { bytes: Size } cleanup Loans.add(-bytes)

// One request may always wait, so that a removal can be made however full memory is.
pub fn borrow(bytes: Size) -> Loan {
  if Loans.total() > 0 and not has_room_for(:loan(bytes)) {
    _ = shedding.shed_while_short()
    check_room_for(:loan(bytes))
  }

  Loans.add(bytes)
  Loan { bytes }
}
