// How many legal deliveries an over has. That's six, unless the umpire counted it otherwise.
import json { Json }
import ./laws { length_of }

const usual_length = 6

pub type OverNumber = Int where 1 <= it
pub type OverLength = Int where 1 <= it <= 9

// The umpire's word that this over has that many legal deliveries.
pub data Recount is Json { over: OverNumber, balls: OverLength }

// `recounts` are oldest first, and the latest for an over stands.
pub fn over_length(recounts: [Recount], over: Int) -> OverLength {
  claim result == length_of(over, recounts)

  recounts.last_where(count => count.over == over)?.balls else usual_length
}
