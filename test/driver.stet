// What the scripts share: starting the built server, and calling it.
import exec
import json
import settings
import web

// Starts the server, and waits until it says that it's ready.
pub fn start() -> exec.Child {
  program = settings.program("PROGRAM") else panic("PROGRAM isn't set")
  options = exec.Start { output: :pipe, error: :discard, overrides: exec.any_environment() }
  :started(server) = exec.start(program, options) else panic("the server didn't start")
  if Exec.stream(server, :output)?.next() is none { panic("the server didn't start") }
  server
}

// This fails unless the reply's status is 2xx.
pub fn send(api: web.Client, method: Literal, path: Url, body: Str) -> json.Doc {
  reply =
    api.request(path, web.Request { method, body: :bytes("application/json", copy body.bytes) })
  json.parse(if reply.body.is_empty() { "null".bytes } else { reply.body })
}

pub fn join(name: Str) -> web.Client {
  url = settings.url("URL") else panic("URL isn't set")
  var api = web.Client { site: web.site(url) }
  login = json.object().put("name", name).put("password", "a long password").finish()
  api.auth = web.bearer_from_secret(send(api, "POST", "/join", login).at("token").text(), url)
  api
}

pub fn player(number: Int) -> Text { "🏏".repeat(78) + number.zero_pad(2) }

// The largest teams, with the longest names.
pub fn largest_match() -> json.Writer {
  team = json.object().put("name", player(0)).put("players", List.filled_by(30, player))
  json.object()
    .put("first_scorer", "first")
    .put("second_scorer", "second")
    .put("umpire", "umpire")
    .object("bats_first", team)
    .object("bats_second", team)
    .put("overs_per_bowler", 1_000)
}

// Their batting order, moved round by this many places.
pub fn rotated_order(places: Int) -> Text {
  json.object().put("players", List.filled_by(30, at => player((at + places) % 30))).finish()
}
