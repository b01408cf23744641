// How long an over is. That's six legal deliveries, unless the umpire counted it otherwise.
import json { Json }
import ./laws { length_of }

const usual_balls = 6

pub type OverNumber = Int where 1 <= it
pub type BallCount = Int where 1 <= it <= 9
pub type DeliveryCount = Int where 1 <= it <= 30

// An over ends after that many legal `balls`, or that many `deliveries`, legal or not.
pub type OverLength = balls(BallCount) | deliveries(DeliveryCount)

// The umpire's word that this over has that length. Requests, the history and saved rows all have
// it as two optional fields, and older rows have only `balls`. Code reads it by `length`.
pub data Recount is Json {
  over: OverNumber,
  balls: BallCount? = none,
  deliveries: DeliveryCount? = none,
} where (balls is none) != (deliveries is none), "needs either balls or deliveries"

fn Recount.length(self) -> OverLength {
  if @deliveries is some(all) { return :deliveries(all) }
  :balls(@balls else panic("a recount has balls or deliveries"))
}

// `recounts` are oldest first, and the latest for an over stands.
pub fn over_length(recounts: [Recount], over: Int) -> OverLength {
  claim result == length_of(over, recounts)

  recounts.last_where(count => count.over == over)?.length() else :balls(usual_balls)
}
