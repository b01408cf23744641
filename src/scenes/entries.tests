// The scorers' sheets, and how matching entries join the book.
import server/scenarios
import ../main { with_server }
import ./helpers { ball, balls, dots, Game, refusal, Setup, start_game }

with scenarios

test "a scorer's entries go in order, may be sent again, and can't be changed" {
  with_server(() => {
    game = start_game()
    expect game.enter(game.first, 1, ball(4)).status() == 201
    expect game.enter(game.first, 1, ball(4)).status() == 200
    expect refusal(game.enter(game.first, 1, ball(6))) == "409 already_entered"
    for number in [0, 3] {
      expect refusal(game.enter(game.first, number, ball(1))) == "409 out_of_order"
    }

    expect game.first.put(game.at("entries/2"), `{"missed":true}`).status() == 201

    sheet = game.first.get(game.at("entries"))
    expect sheet.int_at("entries.size") == 2 and sheet.int_at("entries.0.delivery.runs") == 4
    expect game.second.get(game.at("entries")).int_at("entries.size") == 0
  })
}

test "an entry needs a scorer, and a bowler from the fielding team" {
  with_server(() => {
    (oaks, elms) = start_game().both_innings()
    for other in [oaks.umpire, oaks.organizer] {
      expect refusal(oaks.enter(other, 1, ball(0))) == "403 not_allowed"
    }

    expect refusal(oaks.enter(oaks.first, 1, ball(0, "Amy"))) == "400 unknown_bowler"
    expect oaks.first.put(oaks.at("entries/1"), "\{}").status() == 400
    expect elms.enter(elms.first, 1, ball(0, "Amy")).status() == 201
    expect Game { ..elms, innings: 3 }.enter(elms.first, 1, ball(0, "Amy")).status() == 404
  })
}

test "a delivery joins the book once both scorers have recorded it" {
  with_server(() => {
    (oaks, elms) = start_game().both_innings()
    oaks.enter_next(oaks.first, [ball(1), ball(4), `{"bowler":"Wes","illegal":"wide"}`])
    expect oaks.score() == "0/0 (0.0)" and oaks.striker() == "Amy"
    oaks.enter_next(oaks.second, [ball(1), ball(4)])
    expect oaks.score() == "5/0 (0.2)" and oaks.striker() == "Bea"
    oaks.enter_next(oaks.second, [`{"illegal":"wide","byes":0,"bowler":"Wes"}`])
    expect oaks.score() == "6/0 (0.2)" and oaks.striker() == "Bea"

    book = oaks.book()
    expect book.int_at("batters.1.runs") == 4 and book.int_at("extras.wides") == 1
    expect book.text_at("deliveries.1.striker") == "Bea"
      and book.json_at("awaits_umpire") == "false"
    expect elms.striker() == "Wes"
  })
}

test "a difference holds up every later delivery" {
  with_server(() => {
    game = start_game()
    game.enter_next(game.first, [ball(1), ball(4)])
    game.enter_next(game.second, [ball(2), ball(4)])
    expect game.score() == "0/0 (0.0)"
      and game.striker() == "Amy"
      and game.book().json_at("awaits_umpire") == "true"
  })
}

test "matching entries that break a bowler's limit wait for the umpire" {
  with_server(() => {
    game = start_game()
    game.both_enter(dots("Wes", 7))
    expect game.score() == "0/0 (1.0)"
      and game.striker() == "Bea"
      and game.book().json_at("awaits_umpire") == "true"
  })
}

test "entries after the last wicket wait for the umpire" {
  with_server(() => {
    game = start_game(Setup { team_size: 4 })
    game.both_enter(List.filled<Text>(3, `{"bowler":"Wes","out":"striker"}`) + [ball(4)])
    expect game.book().json_at("is_all_out") == "true" and game.book().int_at("total") == 0
    expect game.desk().json_at("difference.problems") == `["after_all_out"]`
  })
}

test "the second innings has its own sheets, book, corrections and allowances" {
  with_server(() => {
    (oaks, elms) = start_game().both_innings()
    oaks.both_enter([ball(4)])
    first_innings = oaks.pages().map(page => oaks.umpire.get(page).body)

    elms.enter_next(elms.first, balls([1, 2], "Amy"))
    elms.enter_next(elms.second, balls([1, 6], "Amy"))
    expect elms.book().int_at("total") == 1
    expect elms.desk().int_at("second_waiting.0.delivery.runs") == 6
    expect elms.rule(`"first":2,"second":2`, ball(2, "Amy")).status() == 201
    expect elms.book().json_at("batters.1") == `{"name":"Xan","runs":2,"balls":1,"is_out":false}`

    removal = elms.propose(elms.second, "remove", 1)
    expect removal.int_at("id") == 3 and elms.decide(removal, true).status() == 200
    expect elms.allow("Amy", 0).status() == 204

    book = elms.first.get(elms.book_path())
    expect book.text_at("batting") == "Elms" and book.int_at("batters.0.runs") == 2
    expect book.text_at("striker") == "Wes" and book.text_at("non_striker") == "Xan"
    expect book.json_at("bowlers.0")
      == `{"name":"Amy","allowance":0,"overs_used":1,"legal_balls":1,"runs":2}`
    expect book.json_at("flags")
      == `[{"problem":"over_allowance","line":2,"bowler":"Amy","over":1}]`
    expect elms.first.get(elms.at("history")).int_at("history.1.event.second.delivery.runs") == 6
    expect elms.first.get(elms.at("entries")).int_at("waiting_from") == 3
    expect oaks.pages().map(page => oaks.umpire.get(page).body) == first_innings
  })
}
