// Overs that the umpire has counted, in legal balls or in deliveries.
import server/scenarios
import ../main { with_server }
import ./helpers {
  ball, balls, count, dots, oaks_win, refusal, restart, Setup, short_over_game, sign_up, start_game,
  wide,
}

with scenarios

test "a five-ball over moves the strike, and releases the entries that it held" {
  with_server(() => {
    game = short_over_game()
    expect game.score() == "4/0 (1.0)"
      and game.striker() == "Bea"
      and game.book().int_at("batters.0.runs") == 4
    expect game.book().json_at("awaits_umpire") == "true"
    sheet = game.first.get(game.at("entries")).json_at("entries")

    reply = game.recount(1, 5)
    expect reply.status() == 200 and reply.body == `{"flags":[]}`
    book = game.book()
    expect game.score() == "4/0 (1.2)"
      and game.striker() == "Bea"
      and book.int_at("batters.1.runs") == 4
    expect book.int_at("bowlers.0.overs_used") == 1 and book.int_at("bowlers.1.overs_used") == 1
    expect book.json_at("awaits_umpire") == "false"
    expect game.first.get(game.at("entries")).json_at("entries") == sheet
  })
}

test "a count of six undoes a recount, and both outlast a restart" {
  with_server(() => {
    game = short_over_game()
    expect game.recount(1, 5).status() == 200
    flags = `[{"problem":"two_in_a_row","line":8,"bowler":"Xan","over":2}]`
    expect game.recount(1, 6).json_at("flags") == flags
    if each(false, true) { restart() }

    (book, shown) = (game.book(), game.first.get(game.at("history")))
    expect book.text_at("overs") == "1.1" and book.int_at("batters.0.runs") == 4
    expect book.int_at("bowlers.1.overs_used") == 2 and book.json_at("flags") == flags
    expect shown.json_at("history.6.event") == `{"type":"recounted","over":1,"balls":5}`
    expect shown.json_at("history.8.event") == `{"type":"recounted","over":1,"balls":6}`
  })
}

test "a finished over can be given a seventh ball" {
  with_server(() => {
    game = start_game()
    game.both_enter(dots("Wes"))
    expect game.score() == "0/0 (1.0)" and game.striker() == "Bea"
    expect game.recount(1, 7).status() == 200
      and game.score() == "0/0 (0.6)"
      and game.striker() == "Amy"

    game.both_enter([ball(1)])
    book = game.book()
    expect book.int_at("deliveries.6.over") == 1 and book.int_at("deliveries.6.ball") == 7
    expect game.score() == "1/0 (1.0)" and game.striker() == "Amy"
    expect book.int_at("bowlers.0.legal_balls") == 7 and book.json_at("flags") == "[]"
  })
}

test "a count stays with its over's number, whatever is corrected later" {
  with_server(() => {
    game = start_game()
    game.both_enter(dots("Wes") + dots("Xan"))
    expect game.correct("replace", 2, wide).json_at("flags")
      == `[{"problem":"two_in_a_row","line":8,"bowler":"Xan","over":2}]`
    expect game.score() == "1/0 (1.5)" and game.striker() == "Bea"
    expect game.recount(1, 5).json_at("flags") == "[]"
      and game.score() == "1/0 (2.0)"
      and game.striker() == "Amy"

    wes = `{"problem":"two_in_a_row","line":6,"bowler":"Wes","over":2}`
    xan = `{"problem":"two_in_a_row","line":12,"bowler":"Xan","over":3}`
    expect game.correct("replace", 2, ball(0)).json_at("flags") == "[{wes},{xan}]"
    expect game.score() == "0/0 (2.1)" and game.striker() == "Amy"
  })
}

test "a recount needs the umpire, an over that's been reached, and 1 to 9 balls" {
  with_server(() => {
    game = start_game()
    for over in [2, Int.max_value()] {
      expect refusal(game.recount(over, 5)) == "409 over_not_reached"
    }

    for bad in [count(0, 5), count(1, 0), count(1, 10), `{"over":1}`, `{"over":1,"balls":5.5}`] {
      expect game.umpire.post(game.at("overs"), bad).status() == 400
    }

    for other in [game.first, game.second, game.organizer] {
      expect refusal(other.post(game.at("overs"), count(1, 5))) == "403 not_allowed"
    }

    expect sign_up("stranger").post(game.at("overs"), count(1, 5)).status() == 404
    expect game.umpire.get(game.at("history")).int_at("history.size") == 0
    expect game.recount(1, 5).status() == 200

    // The second over is reached as soon as the first has had its five.
    game.both_enter(dots("Wes", 4))
    expect refusal(game.recount(2, 9)) == "409 over_not_reached"
    game.both_enter(dots("Wes", 1))
    expect game.recount(2, 9).status() == 200
  })
}

test "a recount leaves the other innings' overs at six" {
  with_server(() => {
    (oaks, elms) = start_game().both_innings()
    expect oaks.recount(1, 5).status() == 200
    for overs in ["0.1", "0.2", "0.3", "0.4", "0.5", "1.0"] {
      elms.both_enter([ball(0, "Amy")])
      expect elms.score() == "0/0 ({overs})"
    }
  })
}

const six_off_a_no_ball = `{"bowler":"Wes","runs":6,"illegal":"no_ball"}`

test "an innings that's closed on a no-ball keeps its runs" {
  with_server(() => {
    (oaks, elms) = start_game(Setup { length: 1 }).both_innings()
    oaks.both_enter(balls([1, 1, 1, 1, 1, 6]))
    elms.both_enter(balls([1, 1, 1, 1, 1, 1], "Amy"))
    _ = oaks.correct("replace", 6, six_off_a_no_ball)
    expect oaks.score() == "12/0 (0.5) overs_limit=1"

    expect oaks.recount_deliveries(1, 6).body == `{"flags":[]}`
    if each(false, true) { restart() }
    expect oaks.score() == `12/0 (1.0) overs_limit=1 ended="overs"`
    expect elms.book().int_at("target") == 13 and elms.outcome() == oaks_win(6)
    expect oaks.first.get(oaks.at("history")).json_at("history.8.event")
      == `{"type":"recounted","over":1,"deliveries":6}`

    // The latest recount stands, whichever kind it is.
    expect oaks.recount(1, 5).status() == 200
    expect oaks.score() == `5/0 (1.0) overs_limit=1 ended="overs"`
  })
}

test "an over that's closed on a no-ball leaves the next to its own bowler" {
  with_server(() => {
    game = start_game()
    game.both_enter(balls([1, 1, 1, 1, 1, 6]) + dots("Xan"))
    _ = game.correct("replace", 6, six_off_a_no_ball)
    expect game.recount_deliveries(1, 6).body == `{"flags":[]}`

    book = game.book()
    expect game.score() == "12/0 (2.0)" and book.int_at("deliveries.5.over") == 1
    expect book.int_at("batters.0.runs") == 3 and book.int_at("batters.1.runs") == 8
    for at in 6..12 { expect book.text_at("deliveries.{at}.striker") == "Amy" }

    game.both_enter([ball(0)])
    expect game.score() == "12/0 (2.1)"
    for bad in [
      `{"over":1}`,
      `{"over":1,"balls":5,"deliveries":6}`,
      `{"over":1,"deliveries":0}`,
      `{"over":1,"deliveries":31}`,
    ] {
      expect game.umpire.post(game.at("overs"), bad).status() == 400
    }
  })
}

test "a count of deliveries has to be given again once a correction removes one of them" {
  with_server(() => {
    game = start_game()
    game.both_enter(dots("Wes", 5) + [wide])
    expect game.recount_deliveries(1, 6).status() == 200
    game.both_enter(dots("Xan", 2))
    expect game.score() == "1/0 (1.2)"

    expect game.correct("remove", 1).json_at("flags")
      == `[{"problem":"two_in_a_row","line":9,"bowler":"Xan","over":2}]`
    expect game.score() == "1/0 (1.1)"
    expect game.recount_deliveries(1, 5).json_at("flags") == "[]" and game.score() == "1/0 (1.2)"
  })
}
