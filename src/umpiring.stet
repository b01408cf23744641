// The routes by which the umpire sees what needs a decision, and settles differences.
import json { Json }
import server/http { Created, Request, Response, SignedIn }
import server/verbs { Verbs }
import ./book { Ruling }
import ./bowling { Flag, Problem }
import ./delivery { Delivery }
import ./fixture { Innings }
import ./scorecard { Scorecard }
import ./scoring { EntryView, entry_views }
import ./state { database }

pub fn add_routes(edit router: http.Router<Text>) {
  router.read("GET /matches/:id/innings/:innings/desk", show_desk)
  router.write("POST /matches/:id/innings/:innings/rulings", settle)
}

// The pair of entries that's holding up the book. `problems` says why, if they match.
data Difference is Json { first: Int, second: Int, problems: List<Problem> }

data Desk is Json {
  difference: Difference?,
  first_waiting: List<EntryView>,
  second_waiting: List<EntryView>,
  flags: List<Flag>,
}

fn difference_between(first: [EntryView], second: [EntryView], card: Scorecard) -> Difference? {
  (one, other) = (try first.first(), try second.first())
  problems: List<Problem> = if one.delivery is some(ball) and other.delivery == one.delivery {
    card.problems_with(ball)
  } else {
    []
  }

  Difference { first: one.number, second: other.number, problems }
}

fn show_desk(caller: SignedIn<Text>, request: Request, id: Str, innings: Innings) -> Desk {
  database.read(request, state => {
    viewer = state.viewer(caller.id, id)
    current = state.book(viewer, innings)
    (first, second) = state.waiting_entries(viewer, innings, current)
    first_waiting = entry_views(current.next_first, first)
    second_waiting = entry_views(current.next_second, second)
    card = current.scorecard()
    Desk {
      difference: difference_between(first_waiting, second_waiting, card),
      first_waiting,
      second_waiting,
      flags: card.flags(),
    }
  })
}

data NewRuling is Json {
  first: Int? = none,
  second: Int? = none,
  delivery: Delivery? = none,
  discard: Bool = false,
}
  where first is not none or second is not none,
    "needs the number of first's entry, second's or both",
    (delivery is none) == discard, "needs either a delivery or discard: true"

// The reply to a request that adds an event to the history.
pub data Recorded is Json { id: Int }

fn settle(
  caller: SignedIn<Text>,
  request: Request,
  id: Str,
  innings: Innings,
  new: NewRuling,
) -> Response {
  database.write(request, caller, (state, tx) => {
    viewer = state.viewer(tx.user_id, id)
    ruling = Ruling { first: new.first, second: new.second, delivery: new.delivery }
    Created(Recorded { id: state.settle(viewer, innings, ruling, tx.now) }).respond()
  })
}
