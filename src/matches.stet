// The routes for setting up a match, and finding it again.
import error
import json { Json }
import server/http { Created, Request, Response, SignedIn }
import server/saved_state { Tx }
import server/verbs { Verbs }
import ./fixture { Allowance, Fixture, OversLimit, Person, Team }
import ./state { database }

pub fn add_routes(edit router: http.Router<Text>) {
  router.write("POST /matches", create)
  router.read("GET /matches", list)
  router.read("GET /matches/:id", show)
}

// The officials are given by the names that they sign in with.
pub data NewMatch is Json {
  first_scorer: Text,
  second_scorer: Text,
  umpire: Text,
  bats_first: Team,
  bats_second: Team,
  overs_per_bowler: Allowance,
  overs_per_innings: OversLimit? = none,
}

data MatchView is Json {
  id: Text,
  organizer: Text,
  first_scorer: Text,
  second_scorer: Text,
  umpire: Text,
  bats_first: Team,
  bats_second: Team,
  overs_per_bowler: Allowance,
  overs_per_innings: OversLimit?,
}

fn view_of(id: Str, shown: Fixture) -> MatchView {
  MatchView {
    id,
    organizer: shown.organizer.name,
    first_scorer: shown.first_scorer.name,
    second_scorer: shown.second_scorer.name,
    umpire: shown.umpire.name,
    bats_first: shown.bats_first,
    bats_second: shown.bats_second,
    overs_per_bowler: shown.overs_per_bowler,
    overs_per_innings: shown.overs_per_innings,
  }
}

fn official(tx: Tx, field: Str, name: Str) -> Person {
  member = error.check_field(field, tx.members.by_name(name), "nobody has joined with that name")
  Person { id: member.id, name: member.name }
}

fn create(caller: SignedIn<Text>, request: Request, new: NewMatch) -> Response {
  database.write(request, caller, (state, tx) => {
    organizer = tx.members.get(tx.user_id) else panic("a caller is a member")
    made = Fixture {
      organizer: Person { id: tx.user_id, name: organizer.name },
      first_scorer: official(tx, "first_scorer", new.first_scorer),
      second_scorer: official(tx, "second_scorer", new.second_scorer),
      umpire: official(tx, "umpire", new.umpire),
      bats_first: new.bats_first,
      bats_second: new.bats_second,
      overs_per_bowler: new.overs_per_bowler,
      overs_per_innings: new.overs_per_innings,
    }

    if not made.has_three_officials() {
      fail error.bad_request("the scorers and the umpire must be three people", "same_official")
    }

    id = tx.new_id()
    state.add_match(id, made)
    Created(view_of(id, made)).respond()
  })
}

type PageSize = Int where 1 <= it <= 200
data Wanted is http.Query { from: Text = "", limit: PageSize = 50 }
data MatchList is Json { matches: List<MatchView>, next: Text? }

fn list(caller: SignedIn<Text>, request: Request, wanted: Wanted) -> MatchList {
  database.read(request, state => {
    page = state.matches_of(caller.id, wanted.from, wanted.limit)
    MatchList { matches: page.items.map(((id, row)) => view_of(id, row)), next: page.next }
  })
}

fn show(caller: SignedIn<Text>, request: Request, id: Str) -> MatchView {
  database.read(request, state => view_of(id, state.viewer(caller.id, id).fixture))
}
