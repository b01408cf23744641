// The end of an innings, the target and the result.
import server/scenarios { anonymous }
import ../main { with_server }
import ./helpers {
  ball, balls, elms_win, in_progress, oaks_win, overrun_chase, refusal, restart, Setup, sign_up,
  start_game, ten_runs, wicket, wide,
}

with scenarios

test "a match with no length has no end but the last wicket, and no target" {
  with_server(() => {
    (oaks, elms) = start_game().both_innings()
    oaks.both_enter([wicket("Wes"), wicket("Wes")])
    elms.both_enter(balls([4, 4], "Amy"))
    expect oaks.score() == "0/2 (0.2)" and elms.score() == "8/0 (0.2)"
    for game in [oaks, elms] {
      expect refusal(game.revise(`{"overs":1}`)) == "409 no_overs_limit"
    }

    expect refusal(oaks.first.get("{oaks.path}/result")) == "409 no_overs_limit"
    expect not oaks.first.get(oaks.path).contains("overs_per_innings")
  })
}

test "a delivery after the last over waits, and counts only once the end moves" {
  with_server(() => {
    oaks = start_game(Setup { length: 1 })
    oaks.both_enter(ten_runs() + [ball(2)])
    expect oaks.score() == `10/0 (1.0) overs_limit=1 ended="overs"`
    expect oaks.desk().json_at("difference.problems") == `["after_end"]`

    expect oaks.rule(`"first":7,"second":7`, ball(2)).status() == 201
    expect oaks.book().int_at("total") == 10 and oaks.book().int_at("uncounted.0.id") == 7
    expect oaks.desk().json_at("flags")
      == `[{"problem":"after_end","line":7,"bowler":"Wes","over":2}]`

    expect oaks.correct("remove", 3).json_at("flags") == "[]"
    expect oaks.score() == `12/0 (1.0) overs_limit=1 ended="overs"`
  })
}

test "the first innings' end sets a target, and reaching it ends the second" {
  with_server(() => {
    (oaks, elms) = start_game(Setup { length: 1 }).both_innings()
    oaks.both_enter(ten_runs()[..5])
    expect oaks.score() == "10/0 (0.5) overs_limit=1"
    expect elms.score() == "0/0 (0.0) overs_limit=1" and elms.outcome() == in_progress

    oaks.both_enter([ball(0)])
    expect oaks.score() == `10/0 (1.0) overs_limit=1 ended="overs"`
    expect elms.score() == "0/0 (0.0) overs_limit=1 target=11" and elms.outcome() == in_progress

    elms.both_enter(balls([6, 4, 1], "Amy"))
    expect elms.score() == `11/0 (0.3) overs_limit=1 target=11 ended="target"`
    expect elms.outcome()
      == `{"status":"won","winner":"bats_second","by_wickets":2,"provisional":false}`

    elms.both_enter([ball(2, "Amy")])
    expect elms.outcome() == elms_win(2, provisional: true)
    expect elms.desk().json_at("difference.problems") == `["after_end"]`
    expect elms.score() == `11/0 (0.3) overs_limit=1 target=11 ended="target"`
  })
}

test "a correction to the first innings moves the second's end, either way" {
  with_server(() => {
    (oaks, elms) = overrun_chase()
    _ = oaks.correct("replace", 3, ball(2))
    expect elms.score() == `13/0 (0.4) overs_limit=1 target=13 ended="target"`
    expect elms.outcome() == elms_win(2)

    proposed = oaks.propose(oaks.first, "replace", 2, ball(0))
    expect elms.outcome() == elms_win(2, provisional: true)
    expect oaks.decide(proposed, true).body == `{"flags":[]}`
    if each(false, true) { restart() }

    book = elms.book()
    expect elms.score() == `10/0 (0.2) overs_limit=1 target=7 ended="target"`
    expect elms.outcome() == elms_win(2)
    expect book.int_at("uncounted.size") == 2 and book.int_at("flags.size") == 2
    for at, line in [3, 4] {
      expect book.int_at("uncounted.{at}.id") == line and book.int_at("flags.{at}.line") == line
      expect book.text_at("flags.{at}.problem") == "after_end"
    }
  })
}

test "a seventh ball can win the match" {
  with_server(() => {
    (oaks, elms) = start_game(Setup { length: 1 }).both_innings()
    oaks.both_enter(ten_runs())
    elms.both_enter(balls([6, 4, 0, 0, 0, 0], "Amy"))
    expect elms.score() == `10/0 (1.0) overs_limit=1 target=11 ended="overs"`
    expect elms.outcome() == `{"status":"tied","provisional":false}`

    elms.both_enter([ball(1, "Amy")])
    expect elms.book().int_at("total") == 10 and elms.book().json_at("awaits_umpire") == "true"
    expect elms.recount(1, 7).status() == 200
    expect elms.score() == `11/0 (1.0) overs_limit=1 target=11 ended="target"`
    expect elms.outcome() == elms_win(2)
  })
}

test "a side that's all out short of the target has ended all out" {
  with_server(() => {
    (oaks, elms) = start_game(Setup { length: 1 }).both_innings()
    oaks.both_enter(ten_runs())
    elms.both_enter([ball(4, "Amy"), wicket("Amy"), wicket("Amy")])
    expect elms.score() == `4/2 (0.3) overs_limit=1 target=11 ended="all_out"`
    expect elms.outcome() == oaks_win(6)
  })
}

test "a side that loses its last wicket to the winning wide has reached the target" {
  with_server(() => {
    (oaks, elms) = start_game(Setup { length: 1 }).both_innings()
    oaks.both_enter(ten_runs())
    stumped = `{"bowler":"Amy","illegal":"wide","out":"striker"}`
    elms.both_enter([ball(6, "Amy"), ball(4, "Amy"), wicket("Amy"), stumped])
    expect elms.score() == `11/2 (0.3) overs_limit=1 target=11 ended="target"`
    expect elms.book().json_at("is_all_out") == "true" and elms.outcome() == elms_win(1)
  })
}

test "while the first innings is open again there's no target, and the chase goes on" {
  with_server(() => {
    (oaks, elms) = start_game(Setup { length: 1 }).both_innings()
    oaks.both_enter(ten_runs())
    elms.both_enter(balls([6, 6], "Amy"))
    expect elms.outcome() == elms_win(2)
    _ = oaks.correct("replace", 3, wide)
    expect oaks.score() == "11/0 (0.5) overs_limit=1"
    expect elms.score() == "12/0 (0.2) overs_limit=1" and elms.outcome() == in_progress

    elms.both_enter([ball(0, "Amy")])
    expect elms.score() == "12/0 (0.3) overs_limit=1"

    expect oaks.recount(1, 5).body == `{"flags":[]}`
    expect elms.score() == `12/0 (0.2) overs_limit=1 target=12 ended="target"`
    expect elms.outcome() == elms_win(2)
    expect elms.book().int_at("uncounted.size") == 1 and elms.book().int_at("uncounted.0.id") == 3
  })
}

// The removal reopens the first innings, and its waiting dot ball at once ends it again.
test "a target that's back within the same request releases nothing" {
  with_server(() => {
    (oaks, elms) = overrun_chase()
    oaks.both_enter([ball(0)])
    before = elms.pages().map(page => elms.umpire.get(page).body)
    _ = oaks.correct("remove", 3)
    expect oaks.score() == `10/0 (1.0) overs_limit=1 ended="overs"`
    expect elms.pages().map(page => elms.umpire.get(page).body) == before
  })
}

test "a chase that was scored first is cut back once the first innings ends" {
  with_server(() => {
    (oaks, elms) = start_game(Setup { length: 1 }).both_innings()
    elms.both_enter(balls([6, 6], "Amy") + [wicket("Amy"), wicket("Amy")])
    expect elms.score() == `12/2 (0.4) overs_limit=1 ended="all_out"`
    expect elms.outcome() == in_progress

    oaks.both_enter(ten_runs())
    expect elms.score() == `12/0 (0.2) overs_limit=1 target=11 ended="target"`
    expect elms.book().text_at("flags.1.problem") == "after_end" and elms.outcome() == elms_win(2)
  })
}

test "only a match's people can read its result" {
  with_server(() => {
    oaks = start_game(Setup { length: 2 })
    path = "{oaks.path}/result"
    for person in [oaks.organizer, oaks.first, oaks.second, oaks.umpire] {
      expect person.get(path).body == in_progress
    }

    expect sign_up("stranger").get(path).status() == 404 and anonymous().get(path).status() == 401
  })
}

test "a result is provisional just while either innings needs the umpire" {
  with_server(() => {
    (oaks, elms) = start_game(Setup { length: 1 }).both_innings()
    (game, bowler) = if each(false, true) { (oaks, "Wes") } else { (elms, "Amy") }
    provisional = `{"status":"in_progress","provisional":true}`

    // One scorer's entry is nobody else's business yet.
    game.enter_next(game.second, [ball(1, bowler)])
    expect game.outcome() == in_progress
    game.enter_next(game.first, [ball(2, bowler)])
    expect game.outcome() == provisional
    expect game.rule(`"first":1,"second":1`, ball(1, bowler)).status() == 201
    expect game.outcome() == in_progress

    proposed = game.propose(game.first, "remove", 1)
    expect game.outcome() == provisional
    expect game.decide(proposed, false).status() == 200 and game.outcome() == in_progress
  })
}
