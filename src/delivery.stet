// What happened on one delivery. It doesn't name the batters or the over, since a correction to an
// earlier delivery can change those.
import json { Json }
import ./fixture { Name }

pub type Runs = Int where 0 <= it <= 99
pub type Illegal = wide | no_ball

// A batter, by where they stood as the delivery was bowled.
pub type End = striker | non_striker

// An event can be written in only one way, so two scorers agree exactly when their records are
// equal.
pub data Delivery {
  bowler: Name,
  illegal: Illegal? = none,  // Its one-run penalty isn't included in the runs below.
  runs: Runs = 0,            // off the bat
  byes: Runs = 0,
  leg_byes: Runs = 0,
  out: End? = none,
  // The batters had passed each other on a run that the dismissal cut short.
  crossed: Bool = false,
}
  where has_one_kind_of_runs(runs, byes, leg_byes)
    and has_only_byes_if_wide(illegal, runs, leg_byes)
    and has_wicket_if_crossed(out, crossed)

pub Delivery is Json

// Its three rules, which a request's SentDelivery is held to as well.
pub fn has_one_kind_of_runs(runs: Runs, byes: Runs, leg_byes: Runs) -> Bool {
  max(runs, max(byes, leg_byes)) == runs + byes + leg_byes
}

pub fn has_only_byes_if_wide(illegal: Illegal?, runs: Runs, leg_byes: Runs) -> Bool {
  illegal != some(:wide) or runs + leg_byes == 0
}

pub fn has_wicket_if_crossed(out: End?, crossed: Bool) -> Bool { out is not none or not crossed }

pub fn Delivery.is_legal(self) -> Bool { @illegal is none }

// The runs that the batters ran, which leaves out a penalty. A boundary is counted as if it were
// run, which does no harm, since four and six are even.
pub fn Delivery.runs_run(self) -> Int { @runs + @byes + @leg_byes }

// All that it adds to the team's total.
pub fn Delivery.total(self) -> Int {
  @runs_run() + if @is_legal() { 0 } else { 1 }
}
