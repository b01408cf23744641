// The route by which the organizer sets a bowler's allowance. Its handler has a twin for
// privacy.stet, as umpiring.stet explains.
import server/http { Request, Response, SignedIn }
import server/verbs { Verbs }
import ./events { Grant }
import ./fixture { Innings }
import ./state { database, State }

pub fn add_routes(edit router: http.Router<Text>) {
  router.write("POST /matches/:id/innings/:innings/allowances", set_allowance)
}

fn set_allowance(
  caller: SignedIn<Text>,
  request: Request,
  id: Str,
  innings: Innings,
  grant: Grant,
) -> Response {
  database.write(
    request,
    caller,
    (state, tx) => set_allowance_as(edit state, tx.user_id, id, innings, grant, tx.now),
  )
}

pub fn set_allowance_as(
  edit state: State,
  user: Str,
  id: Str,
  innings: Innings,
  grant: Grant,
  now: Moment,
) -> Response {
  state.set_allowance(state.viewer(user, id), innings, grant, now)
  http.empty(204)
}
