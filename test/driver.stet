// What the scripts share: starting the built server, calling it, and filling the largest match.
import exec
import json
import settings
import web

// Starts the server, and waits until it says that it's ready.
pub fn start() -> exec.Child {
  program = settings.program("PROGRAM") else panic("PROGRAM isn't set")
  options = exec.Start { output: :pipe, error: :discard, overrides: exec.any_environment() }
  :started(server) = exec.start(program, options) else panic("the server didn't start")
  if Exec.stream(server, :output)?.next() is none { panic("the server didn't start") }
  server
}

// This fails unless the reply's status is 2xx.
pub fn send(api: web.Client, method: Literal, path: Url, body: Str) -> json.Doc {
  reply =
    api.request(path, web.Request { method, body: :bytes("application/json", copy body.bytes) })
  json.parse(if reply.body.is_empty() { "null".bytes } else { reply.body })
}

fn join(name: Str) -> web.Client {
  url = settings.url("URL") else panic("URL isn't set")
  var api = web.Client { site: web.site(url) }
  login = json.object().put("name", name).put("password", "a long password").finish()
  api.auth = web.bearer_from_secret(send(api, "POST", "/join", login).at("token").text(), url)
  api
}

pub fn player(number: Int) -> Text { "🏏".repeat(78) + number.zero_pad(2) }

// A match's id, and a client for each of its officials.
pub data Game { id: Text, first: web.Client, second: web.Client, umpire: web.Client }

// Sets up a match between the largest teams, with the longest names. The umpire organizes it.
pub fn start_game(length: Int?) -> Game {
  (first, second, umpire) = (join("first"), join("second"), join("umpire"))
  team = json.object().put("name", player(0)).put("players", List.filled_by(30, player))
  var fixture = json.object()
    .put("first_scorer", "first")
    .put("second_scorer", "second")
    .put("umpire", "umpire")
    .object("bats_first", team)
    .object("bats_second", team)
    .put("overs_per_bowler", 1_000)
  if length is some(limit) { fixture = fixture.put("overs_per_innings", limit) }
  id = send(umpire, "POST", "/matches", fixture.finish()).at("id").text()
  Game { id, first, second, umpire }
}

// Their batting order, moved round by this many places.
pub fn rotated_order(places: Int) -> Text {
  json.object().put("players", List.filled_by(30, at => player((at + places) % 30))).finish()
}

// The longest innings has this many overs, and with these wides in each they fill a sheet.
pub const overs = 200
pub const wides_per_over = 9
const per_over = wides_per_over + 6

fn entry(index: Int, byes: Int) -> Text {
  var delivery = json.object().put("bowler", player(index / per_over % 30)).put("byes", byes)
  if index % per_over < wides_per_over { delivery = delivery.put("illegal", "wide") }
  json.object().object("delivery", delivery).finish()
}

// Both scorers enter all of that innings. The second gives its first delivery `disputed_byes`.
pub fn Game.fill_sheets(self, innings: Int, disputed_byes: Int = 0) {
  for index in 0..overs * per_over {
    path: Url = "/matches/{@id}/innings/{innings}/entries/{index + 1}"
    _ = send(@first, "PUT", path, entry(index, 0))
    _ = send(@second, "PUT", path, entry(index, if index == 0 { disputed_byes } else { 0 }))
  }
}
