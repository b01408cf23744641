// Takes the built server through the longest match. One revision releases nearly all of both
// innings' entries, and the rest of the first innings' 500 follow, with as many batting orders in
// each innings. Then it kills the server, reads the result, and makes a target stale.
import exec
import json
import ./driver { Game, overs, player, rotated_order, send, start, start_game, wides_per_over }

const revisions = 500
const orders = 500

fn revision(length: Int) -> Text { json.object().put("overs", length).finish() }

fn main() {
  var server = start()
  game = start_game(length: overs)
  Game { id, first, umpire, .. } = game

  // The first innings is cut to one over, so both end early, and their other entries wait.
  _ = send(umpire, "POST", "/matches/{id}/innings/1/revisions", revision(1))
  for innings in 1..=2 { game.fill_sheets(innings) }

  early = json.parse(first.get("/matches/{id}/result").body)
  if early.at("by_wickets").int() != 29 or not early.at("provisional").bool() {
    panic("the early result is wrong")
  }

  for _ in 1..revisions {
    _ = send(umpire, "POST", "/matches/{id}/innings/1/revisions", revision(overs))
  }

  for innings in 1..=2 {
    for places in 1..=orders {
      _ = send(umpire, "POST", "/matches/{id}/innings/{innings}/order", rotated_order(places))
    }
  }

  _ = exec.stop(server, :kill, 0s)
  server = start()
  chase = json.parse(first.get("/matches/{id}/innings/2").body)
  if chase.at("target").int() != overs * wides_per_over + 1 { panic("the target is wrong") }
  if chase.at("batters").item(0).at("name").text() != player(orders % 30) {
    panic("the order is wrong")
  }

  last = json.parse(first.get("/matches/{id}/result").body)
  if last.at("status").text() != "tied" or last.at("provisional").bool() {
    panic("the result is wrong")
  }

  _ = send(umpire, "POST", "/matches/{id}/innings/2/revisions", `{"overs":200,"target":1801}`)
  _ = send(umpire, "POST", "/matches/{id}/innings/1/overs", `{"over":1,"deliveries":1}`)
  desk = json.parse(umpire.get("/matches/{id}/innings/2/desk").body)
  if not desk.at("stale_target").bool() { panic("the target should be stale") }

  if exec.stop(server, :term, 10s) is not :exited(0) { panic("the server didn't stop cleanly") }
}
