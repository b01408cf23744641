// Reads the built server's live score when the most entries are waiting. In both innings of the
// longest match, the scorers differ on the first delivery, and then fill their sheets.
import exec
import json
import ./driver { join, largest_match, player, send, start }

const overs = 200
const wides_per_over = 9
const per_over = wides_per_over + 6  // which fills a sheet

fn entry(index: Int, byes: Int) -> Text {
  var delivery = json.object().put("bowler", player(index / per_over % 30)).put("byes", byes)
  if index % per_over < wides_per_over { delivery = delivery.put("illegal", "wide") }
  json.object().object("delivery", delivery).finish()
}

fn main() {
  server = start()
  [first, second, umpire] = [join("first"), join("second"), join("umpire")]
  fixture = largest_match().put("overs_per_innings", overs).finish()
  id = send(umpire, "POST", "/matches", fixture).at("id").text()

  for innings in 1..=2 {
    for index in 0..overs * per_over {
      for seat, scorer in [first, second] {
        body = entry(index, byes: if index == 0 { seat } else { 0 })
        _ = send(scorer, "PUT", "/matches/{id}/innings/{innings}/entries/{index + 1}", body)
      }
    }

    for (reader, byes) in [(umpire, 0), (first, 0), (second, 1)] {
      book = json.parse(reader.get("/matches/{id}/innings/{innings}").body)
      if book.at("total").int() != 0 { panic("the book has moved") }
      if book.at("live").at("total").int() != overs * wides_per_over + byes
          or book.at("live").at("overs").text() != "{overs}.0" {
        panic("the live score is wrong")
      }
    }
  }

  if exec.stop(server, :term, 10s) is not :exited(0) { panic("the server didn't stop cleanly") }
}
