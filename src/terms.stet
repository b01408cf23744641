// What ends an innings. In a match with no length, only the last wicket does.
import ./fixture { OversLimit }

pub data Terms { overs_limit: OversLimit? = none, target: Int? = none }

// If several hold at once, the first of them is the reason.
pub type Ending = target | all_out | overs

pub type RevisedTarget = Int where 1 <= it <= 9_999

// The umpire's new terms for an innings, as after rain. With no `target`, the usual one applies.
// This is what's saved, and a caller sends and sees a SentRevision.
pub data Revision {
  overs: OversLimit,
  target: RevisedTarget? = none,

  // The first innings' total when the target was set. Revisions from older releases have none.
  first_total: Int? = none,
}
