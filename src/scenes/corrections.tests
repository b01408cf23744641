// Proposing and deciding corrections, and the replay that follows one.
import server/scenarios
import ../main { with_server }
import ./helpers { ball, dots, Game, refusal, restart, start_game, wide }

with scenarios

test "a correction changes nothing until the umpire approves it" {
  with_server(() => {
    game = start_game()
    game.both_enter([ball(1)])
    (two, four) = (
      game.propose(game.first, "replace", 1, ball(2)),
      game.propose(game.first, "replace", 1, ball(4)),
    )
    expect game.desk().int_at("corrections.1.change.delivery.runs") == 4
    expect game.desk().int_at("corrections.1.current.runs") == 1
    for other in [game.first, game.second, game.organizer] {
      expect other.post(game.at("corrections/2/decision"), `{"approve":true}`).status() == 403
    }

    expect game.decide(two, false).status() == 200
      and game.score() == "1/0 (0.1)"
      and game.striker() == "Bea"
    expect refusal(game.decide(two, true)) == "409 already_decided"
    expect game.decide(four, true).status() == 200
      and game.score() == "4/0 (0.1)"
      and game.striker() == "Amy"
    expect game.desk().int_at("corrections.size") == 0
    expect game.first.get(game.at("entries")).int_at("entries.0.delivery.runs") == 1
  })
}

test "a correction needs an official, a line in the book and a fielder" {
  with_server(() => {
    game = start_game()
    game.both_enter([ball(1)])
    expect game.propose(game.organizer, "remove", 1).status() == 403
    expect refusal(game.propose(game.first, "insert_before", 2, ball(1))) == "409 no_such_line"
    expect refusal(game.propose(game.first, "replace", 1, ball(1, "Amy"))) == "400 unknown_bowler"
    expect game.umpire.post(game.at("corrections/1/decision"), `{"approve":true}`).status() == 404

    overtaken = game.propose(game.umpire, "remove", 1)
    _ = game.correct("remove", 1)
    expect refusal(game.decide(overtaken, true)) == "409 no_such_line"
    expect game.decide(overtaken, false).status() == 200
  })
}

test "correcting the first ball moves later runs and wickets to the other batter" {
  with_server(() => {
    game = start_game()
    game.both_enter([ball(2), ball(4), `{"bowler":"Wes","out":"striker"}`])
    expect game.book().json_at("batters.0") == `{"name":"Amy","runs":6,"balls":3,"is_out":true}`
    _ = game.correct("replace", 1, ball(1))
    expect game.book().json_at("batters.0") == `{"name":"Amy","runs":1,"balls":1,"is_out":false}`
    expect game.book().json_at("batters.1") == `{"name":"Bea","runs":4,"balls":2,"is_out":true}`
  })
}

test "a correction that moves the overs flags the limits that this breaks" {
  with_server(() => {
    game = start_game()
    game.both_enter([wide] + dots("Wes") + dots("Xan") + dots("Yul", 1))
    expect game.book().int_at("flags.size") == 0

    // Wes's last ball now starts the second over, and Xan's starts the third.
    wes = `{"problem":"two_in_a_row","line":7,"bowler":"Wes","over":2}`
    xan = `{"problem":"two_in_a_row","line":13,"bowler":"Xan","over":3}`
    expect game.correct("replace", 1, ball(0)).json_at("flags") == "[{wes},{xan}]"
    expect game.desk().json_at("flags") == "[{wes},{xan}]"
      and game.score() == "0/0 (2.2)"
      and game.striker() == "Amy"
    expect game.correct("remove", 1).json_at("flags") == "[]"
  })
}

test "a delivery that both scorers skipped can be put in its place" {
  with_server(() => {
    game = start_game()
    game.both_enter([ball(2), ball(4)])
    _ = game.correct("insert_before", 2, ball(1))
    expect game.score() == "7/0 (0.3)"
      and game.striker() == "Bea"
      and game.book().int_at("batters.1.runs") == 4
    _ = game.correct("replace", game.book().int_at("deliveries.1.line"), ball(0))
    expect game.score() == "6/0 (0.3)" and game.striker() == "Amy"
  })
}

test "a correction releases entries that were only held because of the mistake" {
  with_server(() => {
    game = start_game()
    game.both_enter(dots("Wes", 7))
    _ = game.correct("replace", 1, wide)
    expect game.score() == "1/0 (1.0)"
      and game.striker() == "Bea"
      and game.book().json_at("awaits_umpire") == "false"
  })
}

// As in "false true", for each open correction.
fn Game.staleness(self) -> Text {
  desk = @desk()
  List
    .filled_by(desk.int_at("corrections.size"), at => desk.json_at("corrections.{at}.stale"))
    .join(" ")
}

test "a correction can't undo one that was approved after it was proposed" {
  with_server(() => {
    game = start_game()
    game.both_enter([ball(1)])
    four = game.propose(game.first, "replace", 1, ball(4))
    off_xan = game.propose(game.second, "replace", 1, ball(1, "Xan"))
    expect game.staleness() == "false false"
    expect game.decide(four, true).status() == 200
    if each(false, true) { restart() }

    expect refusal(game.decide(off_xan, true)) == "409 stale_correction"
    expect game.staleness() == "true" and game.book().int_at("total") == 4
    expect game.decide(off_xan, false).status() == 200

    afresh = game.propose(game.second, "replace", 1, ball(4, "Xan"))
    expect game.decide(afresh, true).status() == 200
    book = game.book()
    expect book.int_at("total") == 4 and book.int_at("bowlers.0.runs") == 0
    expect book.int_at("bowlers.1.runs") == 4
  })
}

test "a skipped delivery that both scorers propose is added once" {
  with_server(() => {
    game = start_game()
    game.both_enter([ball(1)])
    anns = game.propose(game.first, "insert_before", 1, ball(4))
    bos = game.propose(game.second, "insert_before", 1, ball(4))
    two = game.propose(game.first, "replace", 1, ball(2))
    expect game.decide(anns, true).status() == 200 and game.book().int_at("total") == 5
    expect refusal(game.decide(bos, true)) == "409 stale_correction"
    expect game.staleness() == "true false"
    expect game.decide(two, true).status() == 200 and game.score() == "6/0 (0.2)"
  })
}
