// What happened on one delivery. It doesn't name the batters or the over, since a correction to an
// earlier delivery can change those.
import json { Json }
import ./fixture { Name }

pub type Runs = Int where 0 <= it <= 99
pub type Illegal = wide | no_ball

// A batter, by where they stood as the delivery was bowled.
pub type End = striker | non_striker

// An event can be written in only one way, so two scorers agree exactly when their records are
// equal.
pub data Delivery {
  bowler: Name,
  illegal: Illegal? = none,  // Its one-run penalty isn't included in the runs below.
  runs: Runs = 0,            // off the bat
  byes: Runs = 0,
  leg_byes: Runs = 0,
  out: End? = none,
  // The batters had passed each other on a run that the dismissal cut short.
  crossed: Bool = false,
}
  where max(runs, max(byes, leg_byes)) == runs + byes + leg_byes,
    "can have only one of runs, byes and leg_byes",
    illegal != some(:wide) or runs + leg_byes == 0, "a wide can have only byes",
    out is not none or not crossed, "crossed needs a batter who is out"

pub Delivery is Json

pub fn Delivery.is_legal(self) -> Bool { @illegal is none }

// The runs that the batters ran, which leaves out a penalty. A boundary is counted as if it were
// run, which does no harm, since four and six are even.
pub fn Delivery.runs_run(self) -> Int { @runs + @byes + @leg_byes }

// All that it adds to the team's total.
pub fn Delivery.total(self) -> Int {
  @runs_run() + if @is_legal() { 0 } else { 1 }
}

// A delivery in a request, where a field can be null only if its type is optional. It has the same
// rules as Delivery, so that a refusal says which was broken.
pub data SentDelivery is Json {
  bowler: Name,
  illegal: Illegal?,
  runs: Runs?,
  byes: Runs?,
  leg_byes: Runs?,
  out: End?,
  crossed: Bool?,
}
  where [runs, byes, leg_byes].count(kind => (kind else 0) > 0) <= 1,
    "can have only one of runs, byes and leg_byes",
    illegal != some(:wide) or (runs else 0) + (leg_byes else 0) == 0, "a wide can have only byes",
    out is not none or crossed != some(true), "crossed needs a batter who is out"

pub fn SentDelivery.with_defaults(self) -> Delivery {
  claim never panics  // So those rules let in nothing that Delivery's refuse.

  Delivery {
    bowler: @bowler,
    illegal: @illegal,
    runs: @runs else 0,
    byes: @byes else 0,
    leg_byes: @leg_byes else 0,
    out: @out,
    crossed: @crossed else false,
  }
}
