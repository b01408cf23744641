// The result of a match that has a length. It isn't stored, so it can't be out of date.
import json { Json }
import ./book { Book }
import ./laws { total_of, wickets_in }
import ./scorecard { Scorecard }

pub type Status = in_progress | won | tied
pub type Side = bats_first | bats_second

pub data Verdict is Json {
  status: Status,
  winner: Side? = none,
  by_wickets: Int? = none,
  by_runs: Int? = none,
  provisional: Bool,
}

// Whether this is the result that these two books give, with no field that doesn't apply.
pub spec fn Verdict.follows_from(self, first: Book, second: Book) -> Bool {
  if not first.has_ended() or not second.has_ended() {
    return @status is :in_progress and @winner is none and @by_wickets is none and @by_runs is none
  }

  target = second.terms().target else return false
  chase = second.counted()
  if total_of(chase) >= target {
    @status is :won
      and @winner is some(:bats_second)
      and @by_runs is none
      and @by_wickets is some(left)
      and chase.size > 0
      and left == second.batters.size - 1 - wickets_in(chase[..chase.size - 1])
  } else if total_of(chase) == target - 1 {
    @status is :tied and @winner is none and @by_wickets is none and @by_runs is none
  } else {
    @status is :won
      and @winner is some(:bats_first)
      and @by_wickets is none
      and @by_runs is some(runs)
      and runs == target - 1 - total_of(chase)
  }
}

// `chase` is the second innings, which has a target just while the first has ended.
pub fn Verdict.new(chase: Scorecard, provisional: Bool) -> Verdict {
  claim result.provisional == provisional
  claim every first: Book, second: Book {
    if second.is_shown_by(chase) and second.chases(first) { result.follows_from(first, second) }
  }

  // Nobody wins by nothing, or by more wickets than a side has.
  claim if result.by_runs is some(runs) { runs >= 1 }
  claim if result.by_wickets is some(left) { 1 <= left < chase.order.size }

  (some(target), some(ending)) = (chase.terms.target, chase.ending())
    else return Verdict { status: :in_progress, provisional }

  side = chase.batting
  if ending is :target {
    // A wicket that fell to the winning delivery doesn't narrow the margin.
    winning = chase.played.last() else panic("a target is at least 1")
    lost = side.wickets - if winning.delivery.out is none { 0 } else { 1 }
    by_wickets = side.batters.size - 1 - lost
    return Verdict { status: :won, winner: :bats_second, by_wickets, provisional }
  }

  by_runs = target - 1 - side.total
  if by_runs == 0 { return Verdict { status: :tied, provisional } }
  Verdict { status: :won, winner: :bats_first, by_runs, provisional }
}
