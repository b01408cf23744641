// The routes by which a scorer keeps their sheet. Each handler has a twin for privacy.stet, as
// umpiring.stet explains.
import json { Json }
import server/http { Request, Response, SignedIn }
import server/verbs { Verbs }
import ./fixture { Innings }
import ./requests { SentDelivery }
import ./state { database, Entry, Numbered, State }

pub fn add_routes(edit router: http.Router<Text>) {
  router.write("PUT /matches/:id/innings/:innings/entries/:number", enter)
  router.read("GET /matches/:id/innings/:innings/entries", show_sheet)
}

pub data NewEntry is Json { delivery: SentDelivery? = none, missed: Bool? = none }
  where (delivery is none) == (missed else false), "needs either a delivery or missed: true"

data Entered is Json { number: Int }

fn enter(
  caller: SignedIn<Text>,
  request: Request,
  id: Str,
  innings: Innings,
  number: Int,
  new: NewEntry,
) -> Response {
  database.write(
    request,
    caller,
    (state, tx) => enter_as(edit state, tx.user_id, id, innings, number, new, tx.now),
  )
}

pub fn enter_as(
  edit state: State,
  user: Str,
  id: Str,
  innings: Innings,
  number: Int,
  new: NewEntry,
  now: Moment,
) -> Response {
  viewer = state.viewer(user, id)
  entry = Entry { delivery: new.delivery?.with_defaults(), at: now }
  is_new = state.add_entry(viewer, innings, number, entry)
  http.json_of(if is_new { 201 } else { 200 }, Entered { number })
}

// `waiting_from` is the number of the first entry that the book hasn't reached.
pub data SheetView is Json { entries: List<Numbered>, waiting_from: Int }

fn show_sheet(caller: SignedIn<Text>, request: Request, id: Str, innings: Innings) -> SheetView {
  database.read(request, state => sheet_for(state, caller.id, id, innings))
}

pub fn sheet_for(state: State, user: Str, id: Str, innings: Innings) -> SheetView {
  viewer = state.viewer(user, id)
  viewer.permit(:score)
  current = state.book(viewer, innings)
  is_first = viewer.user == viewer.fixture.first_scorer.id
  SheetView {
    entries: state.own_sheet(viewer, innings),
    waiting_from: if is_first { current.next_first } else { current.next_second },
  }
}
