// Each bowler's allowance of overs.
import server/scenarios
import ../main { with_server }
import ./helpers { ball, dots, refusal, start_game }

with scenarios

test "the organizer sets each bowler's allowance" {
  with_server(() => {
    game = start_game()
    for other in [game.first, game.umpire] {
      expect other.post(game.at("allowances"), `{"bowler":"Wes","overs":9}`).status() == 403
    }

    expect refusal(game.allow("Amy", 1)) == "400 unknown_bowler"
    expect game.allow("Wes", 1).status() == 204
    game.both_enter(dots("Wes") + dots("Xan") + [ball(4)])
    expect game.desk().json_at("difference.problems") == `["over_allowance"]`

    expect game.allow("Wes", 2).status() == 204
      and game.score() == "4/0 (2.1)"
      and game.striker() == "Amy"
    expect game.allow("Xan", 0).status() == 204 and game.desk().text_at("flags.0.bowler") == "Xan"
  })
}

test "a correction can put a bowler over their allowance" {
  with_server(() => {
    game = start_game()
    expect game.allow("Wes", 1).status() == 204
    game.both_enter(dots("Wes") + dots("Xan") + dots("Yul", 1))
    flags =
      game.correct("replace", game.book().int_at("deliveries.12.line"), ball(0)).json_at("flags")
    expect flags == `[{"problem":"over_allowance","line":14,"bowler":"Wes","over":3}]`
  })
}
