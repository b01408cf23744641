// The refusals that a caller gets at an innings' limits.
import server/scenarios
import ../main { with_server }
import ./helpers { ball, refusal, start_game }

with scenarios

test "the 501st allowance, recount or proposal is refused, and another official can still propose" {
  set_time_limit(120s)
  with_server(() => {
    game = start_game()
    game.both_enter([ball(1)])
    for _ in 0..500 {
      expect game.allow("Wes", 4).status() == 204
      expect game.recount(1, 6).status() == 200
      expect game.propose(game.first, "remove", 1).status() == 201
    }

    expect refusal(game.allow("Wes", 4)) == "409 too_many_allowances"
    expect refusal(game.recount(1, 6)) == "409 too_many_recounts"
    expect refusal(game.propose(game.first, "remove", 1)) == "409 too_many_corrections"
    expect game.propose(game.second, "remove", 1).status() == 201
  })
}
