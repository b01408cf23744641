// What ends an innings. In a match with no length, only the last wicket does.
import ./fixture { OversLimit }

pub data Terms { overs_limit: OversLimit? = none, target: Int? = none }

// If several hold at once, the first of them is the reason.
pub type Ending = target | all_out | overs
