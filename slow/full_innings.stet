// Takes the built server through a full innings with the longest names and reasons, and every
// correction, allowance, recount and order that its limits allow. Then it kills the server, and
// reads it all back.
import exec
import json
import /test/driver { Game, player, rotated_order, send, start, start_game }

const deliveries = 3_000
const proposals_each = 500
const grants = 500
const recounts = 500
const orders = 500

fn delivery(over: Int, runs: Int) -> json.Writer {
  json.object().put("bowler", player(over % 30)).put("runs", runs)
}

fn main() {
  var server = start()
  game = start_game(length: none)
  id = game.id
  officials = [take game.first, take game.second, take game.umpire]
  [first, second, umpire] = officials

  // The scorers differ on the first delivery, so one ruling lets all of the others into the book.
  for index in 0..deliveries {
    for seat, scorer in officials[..2] {
      runs = if index == 0 { 1 + seat } else { 1 }
      entry = json.object().object("delivery", delivery(index / 6, runs)).finish()
      _ = send(scorer, "PUT", "/matches/{id}/innings/1/entries/{index + 1}", entry)
    }
  }

  _ = umpire.get("/matches/{id}/innings/1/desk")
  ruling = json.object().put("first", 1).put("second", 1).object("delivery", delivery(0, 1))
  _ = send(umpire, "POST", "/matches/{id}/innings/1/rulings", ruling.finish())

  // Each of these adds a line, and moves the overs after it.
  var proposed = List<Int>()
  for official in officials {
    for _ in 0..proposals_each {
      line = deliveries - proposed.size
      change = json.object()
        .put("type", "insert_before")
        .put("line", line)
        .object("delivery", delivery(line, 2))
      body = json.object().object("change", change).put("reason", "x".repeat(500)).finish()
      proposed.push(
        send(official, "POST", "/matches/{id}/innings/1/corrections", body).at("id").int()
      )
    }
  }

  _ = umpire.get("/matches/{id}/innings/1/desk")
  for number in proposed {
    _ = send(
      umpire,
      "POST",
      "/matches/{id}/innings/1/corrections/{number}/decision",
      `{"approve":true}`,
    )
  }

  for number in 0..grants {
    grant = json.object().put("bowler", player(number % 30)).put("overs", 0).finish()
    _ = send(umpire, "POST", "/matches/{id}/innings/1/allowances", grant)
  }

  for over in 1..=recounts {
    count = json.object()
      .put("over", over)
      .put(if over % 2 == 0 { "balls" } else { "deliveries" }, 1)
      .finish()
    _ = send(umpire, "POST", "/matches/{id}/innings/1/overs", count)
  }

  for places in 1..=orders {
    _ = send(umpire, "POST", "/matches/{id}/innings/1/order", rotated_order(places))
  }

  _ = exec.stop(server, :kill, 0s)
  server = start()
  book = json.parse(first.get("/matches/{id}/innings/1").body)
  if book.at("total").int() != deliveries + 2 * proposed.size { panic("the total is wrong") }
  rest = deliveries + proposed.size - recounts
  if book.at("overs").text() != "{recounts + rest / 6}.{rest % 6}" { panic("the overs are wrong") }
  history = json.parse(first.get("/matches/{id}/innings/1/history").body)
  if history.at("history").items().count()
      != deliveries + 2 * proposed.size + grants + recounts + orders {
    panic("some history is lost")
  }

  sheet = json.parse(second.get("/matches/{id}/innings/1/entries").body)
  if sheet.at("entries").item(0).at("delivery").at("runs").int() != 2 {
    panic("an original is lost")
  }

  _ = umpire.get("/matches/{id}/innings/1/desk")
  if exec.stop(server, :term, 10s) is not :exited(0) { panic("the server didn't stop cleanly") }
}
