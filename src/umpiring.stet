// The routes by which the umpire sees what needs a decision, settles differences, decides
// corrections, recounts overs, revises an innings and gives its batting order, and the one by which
// any official proposes a correction.
//
// Each handler only opens the store, and leaves the work to a twin whose name ends in `_as` for a
// write or `_for` for a read. A twin takes a plain State, so privacy.stet can call it on two of
// them, and prove that the reply hides the scorers' entries. Don't fold one into its handler.
import json { Json }
import server/http { Created, Request, Response, SignedIn }
import server/verbs { Verbs }
import ./book { Book }
import ./bowling { Flag, Problem }
import ./correction { Change }
import ./delivery { Delivery }
import ./events { Order, Reason, Ruling }
import ./fixture { Innings }
import ./recount { Recount }
import ./requests { SentChange, SentDelivery, SentRevision }
import ./scorecard { Scorecard }
import ./state { database, Numbered, State }

pub fn add_routes(edit router: http.Router<Text>) {
  router.read("GET /matches/:id/innings/:innings/desk", show_desk)
  router.write("POST /matches/:id/innings/:innings/rulings", settle)
  router.write("POST /matches/:id/innings/:innings/corrections", propose)
  router.write("POST /matches/:id/innings/:innings/corrections/:number/decision", decide)
  router.write("POST /matches/:id/innings/:innings/overs", recount_over)
  router.write("POST /matches/:id/innings/:innings/revisions", revise)
  router.write("POST /matches/:id/innings/:innings/order", reorder)
}

// The pair of entries that's holding up the book. `problems` says why, if they match.
data Difference is Json { first: Int, second: Int, problems: List<Problem> }

// `current` is what its line says now, or none if that has been removed.
pub data OpenCorrection is Json {
  id: Int,
  change: Change,
  reason: Text,
  by: Text,
  current: Delivery?,
  stale: Bool,
}

fn open_corrections(current: Book) -> List<OpenCorrection> {
  open = current.proposals.map((id, proposal) => OpenCorrection {
    id,
    change: proposal.change,
    reason: proposal.reason,
    by: proposal.by.name,
    current: current.line(proposal.change.line())?.delivery,
    stale: current.is_stale_correction(id, proposal.change),
  })

  open.sorted_by(each => each.id)
}

pub data Desk is Json {
  difference: Difference?,
  first_waiting: List<Numbered>,
  second_waiting: List<Numbered>,
  corrections: List<OpenCorrection>,
  flags: List<Flag>,
  stale_target: Bool,
}

fn difference_between(first: [Numbered], second: [Numbered], card: Scorecard) -> Difference? {
  (one, other) = (try first.first(), try second.first())
  problems: List<Problem> = if one.delivery is some(ball) and other.delivery == one.delivery {
    card.problems_with(ball)
  } else {
    []
  }

  Difference { first: one.number, second: other.number, problems }
}

fn show_desk(caller: SignedIn<Text>, request: Request, id: Str, innings: Innings) -> Desk {
  database.read(request, state => desk_for(state, caller.id, id, innings))
}

pub fn desk_for(state: State, user: Str, id: Str, innings: Innings) -> Desk {
  // The umpire is told of every flag in the innings as it's stored.
  claim if succeeds
      and state.viewer(user, id) returns asker
      and state.book(asker, innings) returns stored
      and stored.scorecard() returns replayed {
    replayed.has_flags(result.flags)
  }

  viewer = state.viewer(user, id)
  current = state.book(viewer, innings)
  (first_waiting, second_waiting) = state.waiting_entries(viewer, innings, current)
  card = current.scorecard()
  Desk {
    difference: difference_between(first_waiting, second_waiting, card),
    first_waiting,
    second_waiting,
    corrections: open_corrections(current),
    flags: card.flags(),
    stale_target: current.has_stale_target(),
  }
}

pub data NewRuling is Json {
  first: Int? = none,
  second: Int? = none,
  delivery: SentDelivery? = none,
  discard: Bool? = none,
}
  where first is not none or second is not none,
    "needs the number of first's entry, second's or both",
    (delivery is none) == (discard else false), "needs either a delivery or discard: true"

// The reply to a request that adds an event to the history.
pub data Recorded is Json { id: Int }

fn settle(
  caller: SignedIn<Text>,
  request: Request,
  id: Str,
  innings: Innings,
  new: NewRuling,
) -> Response {
  database.write(
    request,
    caller,
    (state, tx) => settle_as(edit state, tx.user_id, id, innings, new, tx.now),
  )
}

pub fn settle_as(
  edit state: State,
  user: Str,
  id: Str,
  innings: Innings,
  new: NewRuling,
  now: Moment,
) -> Response {
  viewer = state.viewer(user, id)
  ruling = Ruling { first: new.first, second: new.second, delivery: new.delivery?.with_defaults() }
  Created(Recorded { id: state.settle(viewer, innings, ruling, now) }).respond()
}

pub data NewCorrection is Json { change: SentChange, reason: Reason? = none }

fn propose(
  caller: SignedIn<Text>,
  request: Request,
  id: Str,
  innings: Innings,
  new: NewCorrection,
) -> Response {
  database.write(
    request,
    caller,
    (state, tx) => propose_as(edit state, tx.user_id, id, innings, new, tx.now),
  )
}

pub fn propose_as(
  edit state: State,
  user: Str,
  id: Str,
  innings: Innings,
  new: NewCorrection,
  now: Moment,
) -> Response {
  viewer = state.viewer(user, id)
  (change, reason) = (new.change.with_defaults(), new.reason else "")
  Created(Recorded { id: state.propose(viewer, innings, change, reason, now) }).respond()
}

pub data Decision is Json { approve: Bool }

// All that's flagged once the innings has been replayed.
data Flagged is Json { flags: List<Flag> }

fn Flagged.new(replayed: Scorecard) -> Flagged {
  claim replayed.has_flags(result.flags)

  Flagged { flags: replayed.flags() }
}

// The reply to a decision, a recount, a revision or an order, which left the book like this.
fn flags_reply(changed: Book) -> Response { http.json_of(200, Flagged(changed.scorecard())) }

fn decide(
  caller: SignedIn<Text>,
  request: Request,
  id: Str,
  innings: Innings,
  number: Int,
  decision: Decision,
) -> Response {
  database.write(
    request,
    caller,
    (state, tx) => decide_as(edit state, tx.user_id, id, innings, number, decision, tx.now),
  )
}

pub fn decide_as(
  edit state: State,
  user: Str,
  id: Str,
  innings: Innings,
  number: Int,
  decision: Decision,
  now: Moment,
) -> Response {
  flags_reply(state.decide(state.viewer(user, id), innings, number, decision.approve, now))
}

fn recount_over(
  caller: SignedIn<Text>,
  request: Request,
  id: Str,
  innings: Innings,
  count: Recount,
) -> Response {
  database.write(
    request,
    caller,
    (state, tx) => recount_over_as(edit state, tx.user_id, id, innings, count, tx.now),
  )
}

pub fn recount_over_as(
  edit state: State,
  user: Str,
  id: Str,
  innings: Innings,
  count: Recount,
  now: Moment,
) -> Response {
  flags_reply(state.recount_over(state.viewer(user, id), innings, count, now))
}

fn revise(
  caller: SignedIn<Text>,
  request: Request,
  id: Str,
  innings: Innings,
  revision: SentRevision,
) -> Response {
  database.write(
    request,
    caller,
    (state, tx) => revise_as(edit state, tx.user_id, id, innings, revision, tx.now),
  )
}

pub fn revise_as(
  edit state: State,
  user: Str,
  id: Str,
  innings: Innings,
  revision: SentRevision,
  now: Moment,
) -> Response {
  flags_reply(state.revise(state.viewer(user, id), innings, revision, now))
}

fn reorder(
  caller: SignedIn<Text>,
  request: Request,
  id: Str,
  innings: Innings,
  order: Order,
) -> Response {
  database.write(
    request,
    caller,
    (state, tx) => reorder_as(edit state, tx.user_id, id, innings, order, tx.now),
  )
}

pub fn reorder_as(
  edit state: State,
  user: Str,
  id: Str,
  innings: Innings,
  order: Order,
  now: Moment,
) -> Response {
  flags_reply(state.reorder(state.viewer(user, id), innings, order, now))
}
