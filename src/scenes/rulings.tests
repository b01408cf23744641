// How the umpire settles a difference.
import server/scenarios
import ../main { with_server }
import ./helpers { ball, dots, refusal, start_game }

with scenarios

test "the umpire settles a difference, and the entries behind it follow" {
  with_server(() => {
    game = start_game()
    game.enter_next(game.first, [ball(1), ball(4)])
    game.enter_next(game.second, [ball(2), ball(4)])
    expect game.desk().json_at("difference") == `{"first":1,"second":1,"problems":[]}`
    expect game.desk().int_at("second_waiting.0.delivery.runs") == 2

    for other in [game.first, game.second, game.organizer] {
      expect other.get(game.at("desk")).status() == 403
      expect other.post(game.at("rulings"), `{"first":1,"discard":true}`).status() == 403
    }

    expect refusal(game.rule(`"first":2,"second":1`, ball(3))) == "409 wrong_entries"
    expect refusal(game.rule(`"first":1,"second":1`, ball(3, "Amy"))) == "400 unknown_bowler"
    expect game.umpire.post(game.at("rulings"), `{"first":1}`).status() == 400
    expect game.rule(`"first":1,"second":1`, ball(3)).status() == 201
    expect game.score() == "7/0 (0.2)" and game.striker() == "Bea"
    expect refusal(game.rule(`"first":1,"second":1`, ball(3))) == "409 no_difference"
  })
}

test "one ruling realigns the sheets after a skipped entry" {
  with_server(() => {
    game = start_game()
    game.enter_next(game.first, [ball(1), ball(2), ball(4), ball(6)])
    game.enter_next(game.second, [ball(1), ball(4), ball(6)])
    expect game.rule(`"first":2`, ball(2)).status() == 201
    expect game.score() == "13/0 (0.4)" and game.striker() == "Bea"
    game.both_enter([ball(1)])
    expect game.score() == "14/0 (0.5)" and game.striker() == "Amy"
  })
}

test "one ruling realigns the sheets after an entry that was made twice" {
  with_server(() => {
    game = start_game()
    game.enter_next(game.first, [ball(1), ball(4)])
    game.enter_next(game.second, [ball(1), ball(1), ball(4)])
    expect game.umpire.post(game.at("rulings"), `{"second":2,"discard":true}`).status() == 201
    expect game.score() == "5/0 (0.2)" and game.striker() == "Bea"
  })
}

test "the umpire can't rule until both have entered, if only to say that they missed it" {
  with_server(() => {
    game = start_game()
    game.enter_next(game.first, [ball(4)])
    expect refusal(game.rule(`"first":1`, ball(4))) == "409 no_difference"
    expect game.second.put(game.at("entries/1"), `{"missed":true}`).status() == 201
    expect game.rule(`"first":1,"second":1`, ball(4)).status() == 201
    expect game.score() == "4/0 (0.1)" and game.striker() == "Amy"
  })
}

test "an over that the umpire lets stand is flagged, and the rest of it follows" {
  with_server(() => {
    game = start_game()
    game.both_enter(dots("Wes", 12))
    expect game.desk().json_at("difference.problems") == `["two_in_a_row"]`
    expect game.rule(`"first":7,"second":7`, ball(0)).status() == 201
    expect game.score() == "0/0 (2.0)" and game.striker() == "Amy"
    expect game.desk().json_at("flags")
      == `[{"problem":"two_in_a_row","line":7,"bowler":"Wes","over":2}]`
  })
}
