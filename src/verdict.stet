// The result of a match that has a length. It isn't stored, so it can't be out of date.
import json { Json }
import ./scorecard { Scorecard }

pub type Status = in_progress | won | tied
pub type Side = bats_first | bats_second

pub data Verdict is Json {
  status: Status,
  winner: Side? = none,
  by_wickets: Int? = none,
  by_runs: Int? = none,
  provisional: Bool,
}

// `chase` is the second innings, which has a target just while the first has ended.
pub fn Verdict.new(chase: Scorecard, provisional: Bool) -> Verdict {
  (some(target), some(ending)) = (chase.terms.target, chase.ending())
    else return Verdict { status: :in_progress, provisional }

  side = chase.batting
  if ending is :target {
    // A wicket that fell to the winning delivery doesn't narrow the margin.
    winning = chase.played.last() else panic("a target is at least 1")
    lost = side.wickets - if winning.delivery.out is none { 0 } else { 1 }
    by_wickets = side.batters.size - 1 - lost
    return Verdict { status: :won, winner: :bats_second, by_wickets, provisional }
  }

  by_runs = target - 1 - side.total
  if by_runs == 0 { return Verdict { status: :tied, provisional } }
  Verdict { status: :won, winner: :bats_first, by_runs, provisional }
}
