// The types that have a second shape in a request. Each says why it can't use the one that's saved.
import json { Json }
import ./correction { Change, Placed, Removal }
import ./delivery {
  Delivery, End, has_one_kind_of_runs, has_only_byes_if_wide, has_wicket_if_crossed, Illegal, Runs,
}
import ./fixture { Name, OversLimit }
import ./terms { RevisedTarget, Revision }

// In a request, null counts as left out, and only an optional field can be null. Delivery's can't
// be optional, since a 0 and a none would then be two ways to write one delivery.
pub data SentDelivery is Json {
  bowler: Name,
  illegal: Illegal?,
  runs: Runs?,
  byes: Runs?,
  leg_byes: Runs?,
  out: End?,
  crossed: Bool?,
}
  where has_one_kind_of_runs(runs else 0, byes else 0, leg_byes else 0),
    "can have only one of runs, byes and leg_byes",
    has_only_byes_if_wide(illegal, runs else 0, leg_byes else 0), "a wide can have only byes",
    has_wicket_if_crossed(out, crossed else false), "crossed needs a batter who is out"

pub fn SentDelivery.with_defaults(self) -> Delivery {
  claim never panics  // So those rules let in nothing that Delivery's refuse.

  Delivery {
    bowler: @bowler,
    illegal: @illegal,
    runs: @runs else 0,
    byes: @byes else 0,
    leg_byes: @leg_byes else 0,
    out: @out,
    crossed: @crossed else false,
  }
}

// These differ from Change and Placed only in holding a SentDelivery.
pub type SentChange = replace(SentPlaced) | insert_before(SentPlaced) | remove(Removal)
pub SentChange is Json { tag = :member("type") }
pub data SentPlaced { line: Int, delivery: SentDelivery }

pub fn SentChange.with_defaults(self) -> Change {
  match self {
    :replace(sent) => :replace(sent.with_defaults())
    :insert_before(sent) => :insert_before(sent.with_defaults())
    :remove(removal) => :remove(removal)
  }
}

fn SentPlaced.with_defaults(self) -> Placed {
  Placed { line: @line, delivery: @delivery.with_defaults() }
}

// A Revision without its `first_total`, which the service adds and no caller may set or see. The
// history shows a revision in this shape too.
pub data SentRevision is Json { overs: OversLimit, target: RevisedTarget? = none }

pub fn SentRevision.new(saved: Revision) -> SentRevision {
  SentRevision { overs: saved.overs, target: saved.target }
}
