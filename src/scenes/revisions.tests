// Revised overs and targets, and targets that have gone stale.
import server/scenarios
import ../main { with_server }
import ./helpers {
  ball, balls, dots, elms_win, Game, in_progress, oaks_win, refusal, restart, Setup, sign_up,
  start_game, ten_runs,
}

with scenarios

test "the umpire's target stands until a revision without one" {
  with_server(() => {
    (oaks, elms) = start_game(Setup { length: 2 }).both_innings()
    oaks.both_enter(ten_runs() + dots("Xan"))
    reply = elms.revise(`{"overs":1,"target":7}`)
    expect reply.status() == 200 and reply.body == `{"flags":[]}`
    elms.both_enter([ball(4, "Amy")] + dots("Amy", 5))
    expect elms.score() == `4/0 (1.0) overs_limit=1 target=7 ended="overs"`
    expect elms.outcome() == oaks_win(2)

    _ = oaks.correct("replace", 3, ball(6))
    expect elms.score() == `4/0 (1.0) overs_limit=1 target=7 ended="overs"`
    expect elms.outcome() == oaks_win(2, provisional: true)

    expect elms.revise(`{"overs":2}`).status() == 200
    expect elms.score() == "4/0 (1.0) overs_limit=2 target=17" and elms.outcome() == in_progress
    shown = elms.first.get(elms.at("history"))
    expect shown.json_at("history.0.event") == `{"type":"revised","overs":1,"target":7}`
    expect shown.json_at("history.7.event") == `{"type":"revised","overs":2}`
  })
}

test "a revision needs the umpire, and overs and a target that suit the innings" {
  with_server(() => {
    (oaks, elms) = start_game(Setup { length: 2 }).both_innings()
    for bad in [`{"overs":0}`, `{"overs":3}`, `{"overs":1.5}`, `{"target":5}`, "\{}"] {
      for game in [oaks, elms] { expect game.revise(bad).status() == 400 }
    }

    expect oaks.revise(`{"overs":1,"target":5}`).status() == 400
    for bad in [
      `{"overs":1,"target":0}`,
      `{"overs":1,"target":10000}`,
      `{"overs":1,"target":5,"first_total":4}`,
    ] {
      expect elms.revise(bad).status() == 400
    }

    for other in [oaks.first, oaks.second, oaks.organizer] {
      expect refusal(other.post(oaks.at("revisions"), `{"overs":1}`)) == "403 not_allowed"
    }

    expect sign_up("stranger").post(oaks.at("revisions"), `{"overs":1}`).status() == 404
    for game in [oaks, elms] {
      expect game.umpire.get(game.at("history")).int_at("history.size") == 0
    }

    expect elms.revise(`{"overs":2,"target":9999}`).status() == 200
  })
}

test "cutting the first innings leaves out its later lines, and sets the target" {
  with_server(() => {
    (oaks, elms) = start_game(Setup { length: 2 }).both_innings()
    oaks.both_enter(ten_runs() + [ball(4, "Xan")])
    reply = oaks.revise(`{"overs":1}`)
    expect reply.status() == 200
    expect reply.json_at("flags") == `[{"problem":"after_end","line":7,"bowler":"Xan","over":2}]`
    expect oaks.score() == `10/0 (1.0) overs_limit=1 ended="overs"`
    expect oaks.book().json_at("bowlers.1")
      == `{"name":"Xan","allowance":4,"overs_used":0,"legal_balls":0,"runs":0}`
    expect elms.score() == "0/0 (0.0) overs_limit=2 target=11"
  })
}

test "the umpire's target applies only while the first innings has ended" {
  with_server(() => {
    (oaks, elms) = start_game(Setup { length: 2 }).both_innings()
    expect oaks.revise(`{"overs":1}`).status() == 200
    expect elms.revise(`{"overs":2,"target":5}`).status() == 200
    expect elms.score() == "0/0 (0.0) overs_limit=2"

    oaks.both_enter(ten_runs() + [ball(4, "Xan")])
    elms.both_enter(balls([6, 1], "Amy"))
    expect elms.score() == `6/0 (0.1) overs_limit=2 target=5 ended="target"`

    // This releases the entries that were waiting in both innings.
    expect oaks.revise(`{"overs":2}`).status() == 200
    expect oaks.score() == "14/0 (1.1) overs_limit=2"
    expect elms.score() == "7/0 (0.2) overs_limit=2"
  })
}

// The Elms reach the umpire's target of 7, and the Oaks' 6 is then corrected to 11.
fn outdated_chase() -> (Game, Game) {
  (oaks, elms) = start_game(Setup { length: 1 }).both_innings()
  oaks.both_enter(List.filled(6, ball(1)))
  expect elms.revise(`{"overs":1,"target":7}`).status() == 200
  elms.both_enter(balls([6, 1], "Amy"))
  expect elms.outcome() == elms_win(2)
  _ = oaks.correct("replace", 1, ball(6))
  (oaks, elms)
}

test "a result is provisional on an outdated target, until the umpire revises again" {
  with_server(() => {
    (oaks, elms) = outdated_chase()
    if each(false, true) { restart() }
    expect elms.outcome() == elms_win(2, provisional: true)
    expect elms.desk().json_at("stale_target") == "true"
    expect oaks.desk().json_at("stale_target") == "false"

    (target, outcome) = each((12, in_progress), (7, "{elms_win(2)}"))
    expect elms.revise("\{\"overs\":1,\"target\":{target}}").status() == 200
    expect elms.outcome() == outcome and elms.desk().json_at("stale_target") == "false"
  })
}

test "a target is no longer stale once the first innings' total is back" {
  with_server(() => {
    (oaks, elms) = outdated_chase()
    _ = oaks.correct("replace", 1, ball(1))
    expect elms.outcome() == elms_win(2) and elms.desk().json_at("stale_target") == "false"
  })
}

test "a target that's set before the first innings ends is stale once its total moves" {
  with_server(() => {
    (oaks, elms) = start_game(Setup { length: 1 }).both_innings()
    oaks.both_enter([ball(4)])
    expect elms.revise(`{"overs":1,"target":9}`).status() == 200
    expect elms.desk().json_at("stale_target") == "false"

    oaks.both_enter([ball(1)])
    expect elms.desk().json_at("stale_target") == "true"
    expect elms.score() == "0/0 (0.0) overs_limit=1"
    expect elms.outcome() == `{"status":"in_progress","provisional":true}`

    expect elms.revise(`{"overs":1}`).status() == 200
    expect elms.desk().json_at("stale_target") == "false" and elms.outcome() == in_progress
  })
}
