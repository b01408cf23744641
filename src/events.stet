// What can happen in an innings. Its history is a saved list of these, which only ever grows.
import json { Json }
import ./correction { Change }
import ./delivery { Delivery }
import ./fixture { Allowance, Name, Person, Players }
import ./recount { Recount }
import ./terms { Revision }

// An entry from each scorer's sheet, by its number, and the delivery that both recorded.
pub data Agreement { first: Int, second: Int, delivery: Delivery }

// How the umpire settled a difference. `first` and `second` are the entries that this uses up. If
// one is none, that scorer has no entry for this delivery, and theirs is kept for the next, which
// realigns the sheets. `delivery` is none if the entries were for a delivery that wasn't bowled.
pub data Ruling { first: Int?, second: Int?, delivery: Delivery? }

pub type Reason = Text where it.size <= 500

pub data Proposal { change: Change, reason: Reason, by: Person }

// The organizer's allowance for one bowler, in place of the match's usual one.
pub data Grant is Json { bowler: Name, overs: Allowance }

// The umpire's word that the side batted in this order.
pub data Order is Json { players: Players }

// `approved` and `rejected` have the number of a `proposed` event.
pub type Event =
  | agreed(Agreement)
  | ruled(Ruling)
  | proposed(Proposal)
  | approved(Int)
  | rejected(Int)
  | granted(Grant)
  | recounted(Recount)
  | revised(Revision)
  | reordered(Order)

// The numbers of the first and the second scorer's entries that it uses up.
pub fn Event.entries_used(self) -> (Int?, Int?) {
  match self {
    :agreed(agreement) => (agreement.first, agreement.second)
    :ruled(ruling) => (ruling.first, ruling.second)
    :proposed(_)
      | :approved(_)
      | :rejected(_)
      | :granted(_)
      | :recounted(_)
      | :revised(_)
      | :reordered(_) => (none, none)
  }
}
