// The routes by which any of a match's people read its official book.
import json { Json }
import server/http { Request, SignedIn }
import server/verbs { Verbs }
import ./batting { Batter, Extras }
import ./bowling { Flag }
import ./fixture { Innings }
import ./scorecard { Line, Played }
import ./state { database }

pub fn add_routes(edit router: http.Router<Text>) {
  router.read("GET /matches/:id/innings/:innings", show_book)
}

data BowlerView is Json { name: Text, allowance: Int, overs_used: Int, legal_balls: Int, runs: Int }

data BookView is Json {
  batting: Text,
  total: Int,
  wickets: Int,
  overs: Text,
  is_all_out: Bool,
  striker: Text?,
  non_striker: Text?,
  extras: Extras,
  batters: List<Batter>,
  bowlers: List<BowlerView>,
  deliveries: List<Played>,
  uncounted: List<Line>,
  flags: List<Flag>,
  awaits_umpire: Bool,
}

fn show_book(caller: SignedIn<Text>, request: Request, id: Str, innings: Innings) -> BookView {
  database.read(request, state => {
    viewer = state.viewer(caller.id, id)
    book = state.book(viewer, innings)
    view_of(
      viewer.fixture.batting(innings).name,
      book.scorecard(),
      state.awaits_umpire(viewer, innings, book),
    )
  })
}

fn view_of(team: Str, card: scorecard.Scorecard, awaits_umpire: Bool) -> BookView {
  claim result.total
    == result.batters.sum(batter => batter.runs)
      + result.extras.wides
      + result.extras.no_balls
      + result.extras.byes
      + result.extras.leg_byes
  claim result.total == result.deliveries.sum(each => each.delivery.total())

  side = card.batting
  is_all_out = side.is_all_out()
  BookView {
    batting: team,
    total: side.total,
    wickets: side.wickets,
    overs: side.overs(),
    is_all_out,
    striker: if is_all_out { none } else { side.batters[side.striker].name },
    non_striker: if is_all_out { none } else { side.batters[side.non_striker].name },
    extras: side.extras,
    batters: side.batters,
    bowlers: card.bowlers.map((name, bowler) => BowlerView {
      name,
      allowance: bowler.allowance,
      overs_used: bowler.overs.size,
      legal_balls: bowler.legal_balls,
      runs: bowler.runs,
    }),
    deliveries: card.played,
    uncounted: card.uncounted,
    flags: card.flags(),
    awaits_umpire,
  }
}
