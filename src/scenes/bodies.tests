// How a request's body is read. src/requests.tests tries null in every field.
import server/scenarios
import ../main { with_server }
import ./helpers { ball, start_game }

with scenarios

test "an optional field that's null counts as left out, and a required one is refused" {
  with_server(() => {
    game = start_game()
    single = `{"bowler":"Wes","runs":1,"byes":null,"leg_byes":null,"crossed":null}`
    expect game.first.put(game.at("entries/1"), "\{\"delivery\":{single},\"missed\":null}").status()
      == 201
    game.enter_next(game.second, [ball(1)])
    expect game.score() == "1/0 (0.1)"

    removal = `{"change":{"type":"remove","line":1},"reason":null}`
    expect game.first.post(game.at("corrections"), removal).status() == 201
    expect game.desk().json_at("corrections.0.reason") == `""`

    for bad in [`{"bowler":null}`, `{"bowler":"Wes","rnus":null}`] {
      expect game.enter(game.first, 2, bad).status() == 400
    }

    game.enter_next(game.first, [ball(2)])
    game.enter_next(game.second, [ball(3)])
    expect game.rule(`"first":2,"second":2,"discard":null`, `{"bowler":"Wes","runs":null}`).status()
      == 201
    expect game.score() == "1/0 (0.2)"
  })
}
