// Reads the built server's live score when the most entries are waiting. In both innings of the
// longest match, the scorers differ on the first delivery, and then fill their sheets.
import exec
import json
import ./driver { overs, start, start_game, wides_per_over }

fn main() {
  server = start()
  game = start_game(length: overs)
  readers = [(copy game.umpire, 0), (copy game.first, 0), (copy game.second, 1)]
  for innings in 1..=2 {
    game.fill_sheets(innings, disputed_byes: 1)
    for (reader, byes) in readers {
      book = json.parse(reader.get("/matches/{game.id}/innings/{innings}").body)
      if book.at("total").int() != 0 { panic("the book has moved") }
      if book.at("live").at("total").int() != overs * wides_per_over + byes
          or book.at("live").at("overs").text() != "{overs}.0" {
        panic("the live score is wrong")
      }
    }
  }

  if exec.stop(server, :term, 10s) is not :exited(0) { panic("the server didn't stop cleanly") }
}
