// The live score.
import server/scenarios
import ../main { with_server }
import ./helpers { ball, balls, in_progress, restart, Setup, start_game, ten_runs, wicket, wide }

with scenarios

test "with no entry waiting, the live score is the book's" {
  with_server(() => {
    game = start_game()
    expect game.book().json_at("live") == `{"total":0,"wickets":0,"overs":"0.0"}`
    game.both_enter([ball(4)])
    for person in [game.organizer, game.umpire, game.first, game.second] {
      expect person.get(game.book_path()).json_at("live") == `{"total":4,"wickets":0,"overs":"0.1"}`
    }
  })
}

test "the live score goes on through a difference, by the first sheet if they're level" {
  with_server(() => {
    game = start_game()
    game.enter_next(game.first, balls([1, 4, 6]))
    game.enter_next(game.second, balls([2, 4, 6]))
    expect game.score() == "0/0 (0.0)" and game.book().json_at("awaits_umpire") == "true"
    for person in [game.organizer, game.umpire] { expect game.live(person) == "11/0 (0.3)" }

    expect game.rule(`"first":1,"second":1`, ball(2)).status() == 201
    expect game.score() == "12/0 (0.3)" and game.live(game.organizer) == "12/0 (0.3)"
  })
}

test "the live score uses the sheet with more waiting, and saves nothing" {
  with_server(() => {
    game = start_game()
    game.enter_next(game.first, [ball(1)])
    game.enter_next(game.second, [ball(2), wide, wicket("Wes")])
    expect game.live(game.organizer) == "3/1 (0.2)"
    restart()
    expect game.live(game.organizer) == "3/1 (0.2)"
    expect game.organizer.get(game.at("history")).int_at("history.size") == 0
  })
}

test "a missed entry counts as waiting, but adds nothing to the live score" {
  with_server(() => {
    game = start_game()
    game.enter_next(game.first, [ball(4)])
    expect game.first.put(game.at("entries/2"), `{"missed":true}`).status() == 201
    game.enter_next(game.first, [ball(1)])
    for person in [game.organizer, game.first] { expect game.live(person) == "5/0 (0.2)" }

    game.enter_next(game.second, balls([6, 6]))
    expect game.live(game.organizer) == "5/0 (0.2)"

    // Three are now waiting on each sheet, though the second has more deliveries.
    game.enter_next(game.second, [ball(6)])
    expect game.live(game.organizer) == "5/0 (0.2)"
  })
}

test "the live score stops at the last over, as the umpire counted it" {
  with_server(() => {
    (oaks, elms) = start_game(Setup { length: 1 }).both_innings()
    oaks.enter_next(oaks.first, List.filled(7, ball(1)))
    expect oaks.live(oaks.organizer) == "6/0 (1.0)" and oaks.outcome() == in_progress
    for game in [oaks, elms] { expect game.score() == "0/0 (0.0) overs_limit=1" }

    // The first innings' live score sets the second's no target either.
    elms.enter_next(elms.second, balls([6, 6, 6], "Amy"))
    expect elms.live(elms.organizer) == "18/0 (0.3)"

    expect oaks.recount(1, 7).status() == 200 and oaks.live(oaks.organizer) == "7/0 (1.0)"
  })
}

test "the live score stops at the book's target" {
  with_server(() => {
    (oaks, elms) = start_game(Setup { length: 1 }).both_innings()
    oaks.both_enter(ten_runs())
    elms.enter_next(elms.second, balls([6, 6, 6], "Amy"))
    expect elms.live(elms.organizer) == "12/0 (0.2)"
    expect elms.book().int_at("total") == 0 and elms.outcome() == in_progress

    expect elms.revise(`{"overs":1,"target":15}`).status() == 200
    expect elms.live(elms.organizer) == "18/0 (0.3)"
  })
}

test "the live score stops at the last wicket" {
  with_server(() => {
    game = start_game()
    game.enter_next(game.first, [wicket("Wes"), wicket("Wes"), ball(4)])
    expect game.live(game.organizer) == "0/2 (0.2)" and game.book().json_at("is_all_out") == "false"
  })
}

test "a bowler's limit doesn't hold up the live score, which raises no flag" {
  with_server(() => {
    game = start_game()
    game.both_enter(List.filled(7, ball(1)))
    expect game.score() == "6/0 (1.0)" and game.live(game.organizer) == "7/0 (1.1)"
    expect game.book().json_at("flags") == "[]" and game.book().json_at("awaits_umpire") == "true"
  })
}

test "a scorer's live score comes from their own sheet, even if they organize" {
  with_server(() => {
    swapped = each(false, true)
    game = start_game(Setup { length: each(none, some(20)), organizer: each("olga", "ann", "bo") })
    (ahead, behind) = if swapped { (game.second, game.first) } else { (game.first, game.second) }
    game.enter_next(ahead, [ball(4)])
    expect game.live(behind) == "0/0 (0.0)"

    game.enter_next(behind, [ball(1)])
    expect game.live(ahead) == "4/0 (0.1)" and game.live(behind) == "1/0 (0.1)"

    game.enter_next(ahead, [wicket("Wes")])
    expect game.live(ahead) == "4/1 (0.2)" and game.live(game.umpire) == "4/1 (0.2)"
    expect game.live(behind) == "1/0 (0.1)"
  })
}
