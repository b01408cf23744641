// The routes by which any of a match's people read its official books, how they came to be, and
// its result. Each handler has a twin for privacy.stet, as umpiring.stet explains.
import json { Json }
import server/http { Request, SignedIn }
import server/verbs { Verbs }
import ./batting { Batter, Extras }
import ./bowling { Flag }
import ./correction { Change }
import ./delivery { Delivery }
import ./events { Event, Grant, Order, Proposal, Reason }
import ./fixture { Innings }
import ./laws { ending_after, ends_after, total_of, wickets_in }
import ./recount { Recount }
import ./requests { SentRevision }
import ./scorecard { Line, Played, Score }
import ./state { database, Numbered, State, Viewer }
import ./terms { Ending, Revision }
import ./verdict { Verdict }

pub fn add_routes(edit router: http.Router<Text>) {
  router.read("GET /matches/:id/innings/:innings", show_book)
  router.read("GET /matches/:id/innings/:innings/history", show_history)
  router.read("GET /matches/:id/result", show_result)
}

pub data BowlerView is Json {
  name: Text,
  allowance: Int,
  overs_used: Int,
  legal_balls: Int,
  runs: Int,
}

pub data BookView is Json {
  batting: Text,
  total: Int,
  wickets: Int,
  overs: Text,
  overs_limit: Int?,
  target: Int?,
  ended: Ending?,
  is_all_out: Bool,
  striker: Text?,
  non_striker: Text?,
  extras: Extras,
  batters: List<Batter>,
  bowlers: List<BowlerView>,
  deliveries: List<Played>,
  uncounted: List<Line>,
  flags: List<Flag>,
  awaits_umpire: Bool,
  live: Score,
}

fn show_book(caller: SignedIn<Text>, request: Request, id: Str, innings: Innings) -> BookView {
  database.read(request, state => book_for(state, caller.id, id, innings))
}

pub fn book_for(state: State, user: Str, id: Str, innings: Innings) -> BookView {
  // The live score is that of the innings as it's stored, and is never behind the official one.
  claim if succeeds
      and state.viewer(user, id) returns asker
      and state.book(asker, innings) returns stored
      and stored.scorecard() returns replayed
      and state.live_score(asker, innings, stored, replayed) returns live {
    result.live == live
  }

  claim if succeeds {
    result.live.total >= result.total and result.live.wickets >= result.wickets
  }

  // With no entry waiting, or once the innings has ended, it's the official score.
  claim if succeeds
      and state.viewer(user, id) returns asker
      and state.book(asker, innings) returns stored
      and (state.has_none_waiting(asker, innings, stored) or stored.has_ended()) {
    result.live == Score { total: result.total, wickets: result.wickets, overs: result.overs }
  }

  viewer = state.viewer(user, id)
  current = state.book(viewer, innings)
  card = current.scorecard()
  view_of(
    viewer.fixture.batting(innings).name,
    card,
    state.awaits_umpire(viewer, innings, current),
    state.live_score(viewer, innings, current, card),
  )
}

fn view_of(team: Str, card: scorecard.Scorecard, awaits_umpire: Bool, live: Score) -> BookView {
  claim result.total
    == result.batters.sum(batter => batter.runs)
      + result.extras.wides
      + result.extras.no_balls
      + result.extras.byes
      + result.extras.leg_byes
  claim result.total == result.deliveries.sum(each => each.delivery.total())

  // It names the batters whom the rules put at the two ends, until the side is all out.
  spec is_over = wickets_in(card.counted) + 1 >= card.order.size
  spec ends = ends_after(card.counted, card.recounts)
  claim result.is_all_out == is_over and result.wickets == wickets_in(card.counted)
  claim if is_over {
    result.striker is none and result.non_striker is none
  } else {
    result.striker is some(striker)
      and card.order.get(ends.striker) == striker
      and result.non_striker is some(partner)
      and card.order.get(ends.non_striker) == partner
  }

  claim result.deliveries == card.played
    and result.uncounted == card.uncounted
    and result.batters == card.batting.batters

  claim card.has_flags(result.flags)
  claim result.total == card.batting.total and result.overs == card.batting.overs()
  claim result.live == live

  // Only a match with a length says why an innings ended.
  claim result.overs_limit == card.terms.overs_limit and result.target == card.terms.target
  claim result.ended
    == if card.terms.overs_limit is none {
      none
    } else {
      ending_after(card.counted, card.recounts, card.order.size, card.terms)
    }

  side = card.batting
  is_all_out = side.is_all_out()
  BookView {
    batting: team,
    total: side.total,
    wickets: side.wickets,
    overs: side.overs(),
    overs_limit: card.terms.overs_limit,
    target: card.terms.target,
    ended: if card.terms.overs_limit is none { none } else { card.ending() },
    is_all_out,
    striker: if is_all_out { none } else { side.batters[side.striker].name },
    non_striker: if is_all_out { none } else { side.batters[side.non_striker].name },
    extras: side.extras,
    batters: side.batters,
    bowlers: card.bowlers.map((name, bowler) => BowlerView {
      name,
      allowance: bowler.allowance,
      overs_used: bowler.overs.size,
      legal_balls: bowler.legal_balls,
      runs: bowler.runs,
    }),
    deliveries: card.played,
    uncounted: card.uncounted,
    flags: card.flags(),
    awaits_umpire,
    live,
  }
}

data Paired { first: Numbered?, second: Numbered?, delivery: Delivery? }
data Decided { correction: Int }

// `reason` is null if the viewer may not see it.
data Proposed { change: Change, reason: Text?, by: Text }
Proposed is Json { writes_null = true }

type EventView =
  | agreed(Paired)
  | ruled(Paired)
  | proposed(Proposed)
  | approved(Decided)
  | rejected(Decided)
  | granted(Grant)
  | recounted(Recount)
  | revised(SentRevision)
  | reordered(Order)

EventView is Json { tag = :member("type") }

data RecordView is Json { id: Int, at: Moment, event: EventView }
pub data HistoryView is Json { history: List<RecordView> }

fn event_view(viewer: Viewer, event: Event, first: Numbered?, second: Numbered?) -> EventView {
  // A reason is shown just to its author, and to those who aren't scorers.
  claim if event is :proposed(made) {
    result is :proposed(shown)
      and shown.change == made.change
      and shown.by == made.by.name
      and if made.by.id == viewer.user or not viewer.fixture.is_scorer(viewer.user) {
        shown.reason is some(text) and text == made.reason
      } else {
        shown.reason is none
      }
  }

  match event {
    :agreed(agreement) => :agreed(Paired { first, second, delivery: agreement.delivery })
    :ruled(ruling) => :ruled(Paired { first, second, delivery: ruling.delivery })
    :proposed(proposal) => :proposed(Proposed {
      change: proposal.change,
      reason: viewer.reason_of(proposal),
      by: proposal.by.name,
    })
    :approved(number) => :approved(Decided { correction: number })
    :rejected(number) => :rejected(Decided { correction: number })
    :granted(grant) => :granted(grant)
    :recounted(count) => :recounted(count)
    :revised(revision) => :revised(SentRevision(revision))
    :reordered(order) => :reordered(order)
  }
}

// A scorer is shown the same of someone else's proposal, whatever its reason is.
pub proof fn hides_others_reasons(viewer: Viewer, proposal: Proposal, other: Reason) {
  require viewer.fixture.is_scorer(viewer.user) and proposal.by.id != viewer.user

  claim event_view(viewer, :proposed(proposal), none, none)
    == event_view(viewer, :proposed(Proposal { ..proposal, reason: other }), none, none)
}

fn show_history(
  caller: SignedIn<Text>,
  request: Request,
  id: Str,
  innings: Innings,
) -> HistoryView {
  database.read(request, state => history_for(state, caller.id, id, innings))
}

pub fn history_for(state: State, user: Str, id: Str, innings: Innings) -> HistoryView {
  viewer = state.viewer(user, id)
  history = state.records(viewer, innings).map(((number, record)) => {
    (first, second) = state.originals(viewer, innings, number)
    RecordView { id: number, at: record.at, event: event_view(viewer, record.event, first, second) }
  })

  HistoryView { history }
}

fn show_result(caller: SignedIn<Text>, request: Request, id: Str) -> Verdict {
  database.read(request, state => result_for(state, caller.id, id))
}

pub fn result_for(state: State, user: Str, id: Str) -> Verdict {
  // The target and the result follow from the two books as they're stored.
  claim if succeeds
      and state.viewer(user, id) returns asker
      and state.book(asker, 1) returns one
      and state.book(asker, 2) returns two {
    two.chases(one)
      and result.follows_from(one, two)
      and result.provisional
        == (state.awaits_umpire(asker, 1, one)
          or state.awaits_umpire(asker, 2, two)
          or one.proposals.size + two.proposals.size > 0
          or (two.revisions.last()
              is some(Revision { target: some(_), first_total: some(then), .. })
            and then != total_of(one.counted())))
  }

  // Unless the umpire has set a target, the side that made fewer runs never wins or ties.
  claim if succeeds
      and result.status is not :in_progress
      and state.viewer(user, id) returns asker
      and state.book(asker, 1) returns one
      and state.book(asker, 2) returns two
      and two.revisions.last()?.target is none {
    (result.winner is some(:bats_first)) == (total_of(one.counted()) > total_of(two.counted()))
      and (result.winner is some(:bats_second))
        == (total_of(two.counted()) > total_of(one.counted()))
  }

  // Each of a match's people gets it, if the match has a length.
  claim if state.viewer(user, id) returns asker {
    succeeds == (asker.fixture.overs_per_innings is not none)
  }

  viewer = state.viewer(user, id)
  _ = viewer.match_length()
  first = state.book(viewer, 1)
  second = state.chase(viewer, first)
  provisional = state.awaits_umpire(viewer, 1, first)
    or state.awaits_umpire(viewer, 2, second)
    or not first.proposals.is_empty()
    or not second.proposals.is_empty()
    or second.has_stale_target()
  Verdict(second.scorecard(), provisional)
}
