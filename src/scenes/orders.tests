// Batting orders that the umpire gives.
import json
import server/scenarios
import ../main { with_server }
import ./helpers {
  ball, balls, elms_win, Game, order, refusal, restart, Setup, sign_up, start_game, ten_runs,
  wicket, wide,
}

with scenarios

test "a batter who goes in early gets their own runs, once the umpire says so" {
  with_server(() => {
    game = start_game(Setup { team_size: 4 })
    game.both_enter([wicket("Wes"), ball(6)])
    reply = game.reorder(["Amy", "Bea", "Dee", "Cat"])
    expect reply.status() == 200 and reply.body == `{"flags":[]}`
    if each(false, true) { restart() }

    book = game.book()
    expect game.score() == "6/1 (0.2)" and game.striker() == "Dee"
    expect book.json_at("batters.2") == `{"name":"Dee","runs":6,"balls":1,"is_out":false}`
    expect book.json_at("batters.3") == `{"name":"Cat","runs":0,"balls":0,"is_out":false}`
    expect game.first.get(game.path).json_at("bats_first.players") == `["Amy","Bea","Cat","Dee"]`
    expect game.first.get(game.at("history")).json_at("history.2.event")
      == `{"type":"reordered","players":["Amy","Bea","Dee","Cat"]}`
  })
}

type Outcome = Int where 0 <= it <= 6
type Outcomes = List<Outcome> where it.size <= 10

fn delivery_with(outcome: Outcome) -> Text {
  run_out = `{"bowler":"Wes","runs":1,"out":"non_striker","crossed":true}`
  (balls([0, 1, 2, 6]) + [wide, wicket("Wes"), run_out])[outcome]
}

test "whenever the umpire gives the true order, the book reads as if it had been set up so" (
  ranks: [u8; 4],
  earlier: Outcomes,
  later: Outcomes,
) {
  with_server(() => {
    listed: List<Text> = ["Amy", "Bea", "Cat", "Dee"]
    batted = [0, 1, 2, 3].sorted_by(place => ranks[place]).map(place => listed[place])
    setup = Setup { team_size: 4 }
    mended = start_game(setup)
    body = setup.body().replace(json.encode(listed), json.encode(batted))
    made = mended.organizer.post("/matches", body)
    right = Game { ..mended, path: "/matches/{made.text_at("id")}" }

    for game in [mended, right] { game.both_enter(earlier.map(delivery_with)) }
    expect mended.reorder(batted).status() == 200
    expect right.recount(1, 6).status() == 200  // so that later lines have the same ids
    for game in [mended, right] { game.both_enter(later.map(delivery_with)) }
    expect mended.book().body == right.book().body
  })
}

test "an order needs the umpire, and each of the batting side once" {
  with_server(() => {
    (oaks, elms) = start_game(Setup { team_size: 4 }).both_innings()
    fair = order(["Amy", "Bea", "Dee", "Cat"])
    for other in [oaks.first, oaks.second, oaks.organizer] {
      expect refusal(other.post(oaks.at("order"), fair)) == "403 not_allowed"
    }

    expect sign_up("stranger").post(oaks.at("order"), fair).status() == 404
    for bad in ["Amy Bea Dee", "Amy Bea Dee Dee", "Amy Bea Dee Wes", "Amy Bea Dee Cat Wes", ""] {
      expect oaks.reorder(bad.words().map(name => "{name}")).status() == 400
    }

    expect elms.umpire.post(elms.at("order"), fair).status() == 400
    expect oaks.umpire.get(oaks.at("history")).int_at("history.size") == 0
  })
}

test "a new order after the match moves runs and wickets, and leaves the result" {
  with_server(() => {
    (oaks, elms) = start_game(Setup { length: 1 }).both_innings()
    oaks.both_enter(ten_runs())
    elms.both_enter([wicket("Amy")] + balls([6, 6], "Amy"))
    expect elms.book().json_at("batters.0") == `{"name":"Wes","runs":0,"balls":1,"is_out":true}`
    expect elms.book().json_at("batters.2") == `{"name":"Yul","runs":12,"balls":2,"is_out":false}`
    expect elms.outcome() == elms_win(1)

    expect elms.reorder(["Yul", "Xan", "Wes"]).body == `{"flags":[]}`
    expect elms.book().json_at("batters.0") == `{"name":"Yul","runs":0,"balls":1,"is_out":true}`
    expect elms.book().json_at("batters.2") == `{"name":"Wes","runs":12,"balls":2,"is_out":false}`
    expect elms.outcome() == elms_win(1)
  })
}
