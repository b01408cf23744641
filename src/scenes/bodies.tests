// How a request's body is read. src/requests.tests tries null in every field.
import server/scenarios
import ../main { with_server }
import ./helpers { ball, order, refusal, sign_up, start_game, wide }

with scenarios

test "an optional field that's null counts as left out, and a required one is refused" {
  with_server(() => {
    game = start_game()
    single = `{"bowler":"Wes","runs":1,"byes":null,"leg_byes":null,"crossed":null}`
    expect game.first.put(game.at("entries/1"), "\{\"delivery\":{single},\"missed\":null}").status()
      == 201
    game.enter_next(game.second, [ball(1)])
    expect game.score() == "1/0 (0.1)"

    removal = `{"change":{"type":"remove","line":1},"reason":null}`
    expect game.first.post(game.at("corrections"), removal).status() == 201
    expect game.desk().json_at("corrections.0.reason") == `""`

    for bad in [`{"bowler":null}`, `{"bowler":"Wes","rnus":null}`] {
      expect game.enter(game.first, 2, bad).status() == 400
    }

    game.enter_next(game.first, [ball(2)])
    game.enter_next(game.second, [ball(3)])
    expect game.rule(`"first":2,"second":2,"discard":null`, `{"bowler":"Wes","runs":null}`).status()
      == 201
    expect game.score() == "1/0 (0.2)"
  })
}

test "a delivery that can't happen is refused with its field, and the rule that it breaks" {
  with_server(() => {
    game = start_game()
    two_kinds = `{"bowler":"Wes","runs":1,"byes":1}`
    for (bad, rule) in [
      (two_kinds, "can have only one of runs, byes and leg_byes"),
      (`{"bowler":"Wes","illegal":"wide","runs":1}`, "a wide can have only byes"),
      (`{"bowler":"Wes","crossed":true}`, "crossed needs a batter who is out"),
    ] {
      refused = game.enter(game.first, 1, bad)
      expect refused.status() == 400 and refused.text_at("field") == "delivery"
      expect refused.text_at("message") == "delivery: {rule}"
    }

    game.both_enter([ball(1)])
    replacement = game.propose(game.first, "replace", 1, two_kinds)
    expect replacement.status() == 400 and replacement.text_at("field") == "change.delivery"
    expect game.propose(game.first, "remove", 1, "null").status() == 400
  })
}

test "a body that no match allows is refused first, then the caller, and then what this one doesn't" {
  with_server(() => {
    (game, stranger) = (start_game(), sign_up("stranger"))
    expect refusal(stranger.post(game.at("order"), order(["Amy"]))) == "400 bad_request"
    fielders = order(["Wes", "Xan", "Yul"])
    expect stranger.post(game.at("order"), fielders).status() == 404
    expect game.first.post(game.at("order"), fielders).status() == 403
    expect refusal(game.umpire.post(game.at("order"), fielders)) == "400 wrong_players"

    expect game.first.post(game.at("revisions"), `{"overs":0}`).status() == 400
    expect game.first.post(game.at("revisions"), `{"overs":1}`).status() == 403
    expect refusal(game.revise(`{"overs":1}`)) == "409 no_overs_limit"
  })
}
