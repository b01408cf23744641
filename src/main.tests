// These tests run the real server on a simulated network, disk and clock.
import json
import tasks
import server/access_test { Customer }
import server/request_search
import server/scenarios { Reply, TestClient, anonymous, as_user }
import server/two_worlds
import ./scenes/helpers {
  ball, balls, busy_game, count, dots, elms_win, Game, in_progress, oaks_win, order, overrun_chase,
  refusal, restart, Setup, short_over_game, sign_up, start_game, ten_runs, wicket, wide,
}

pub fn with_server(scenario: fn()) { scenarios.run(main, scenario) }

test "a match with no length has no end but the last wicket, and no target" with scenarios {
  with_server(() => {
    (oaks, elms) = start_game().both_innings()
    oaks.both_enter([wicket("Wes"), wicket("Wes")])
    elms.both_enter(balls([4, 4], "Amy"))
    expect oaks.score() == "0/2 (0.2)" and elms.score() == "8/0 (0.2)"
    for game in [oaks, elms] {
      expect refusal(game.revise(`{"overs":1}`)) == "409 no_overs_limit"
    }

    expect refusal(oaks.first.get("{oaks.path}/result")) == "409 no_overs_limit"
    expect not oaks.first.get(oaks.path).contains("overs_per_innings")
  })
}

test "a delivery after the last over waits, and counts only once the end moves" with scenarios {
  with_server(() => {
    oaks = start_game(Setup { length: 1 })
    oaks.both_enter(ten_runs() + [ball(2)])
    expect oaks.score() == `10/0 (1.0) overs_limit=1 ended="overs"`
    expect oaks.desk().json_at("difference.problems") == `["after_end"]`

    expect oaks.rule(`"first":7,"second":7`, ball(2)).status() == 201
    expect oaks.book().int_at("total") == 10 and oaks.book().int_at("uncounted.0.id") == 7
    expect oaks.desk().json_at("flags")
      == `[{"problem":"after_end","line":7,"bowler":"Wes","over":2}]`

    expect oaks.correct("remove", 3).json_at("flags") == "[]"
    expect oaks.score() == `12/0 (1.0) overs_limit=1 ended="overs"`
  })
}

test "the first innings' end sets a target, and reaching it ends the second" with scenarios {
  with_server(() => {
    (oaks, elms) = start_game(Setup { length: 1 }).both_innings()
    oaks.both_enter(ten_runs()[..5])
    expect oaks.score() == "10/0 (0.5) overs_limit=1"
    expect elms.score() == "0/0 (0.0) overs_limit=1" and elms.outcome() == in_progress

    oaks.both_enter([ball(0)])
    expect oaks.score() == `10/0 (1.0) overs_limit=1 ended="overs"`
    expect elms.score() == "0/0 (0.0) overs_limit=1 target=11" and elms.outcome() == in_progress

    elms.both_enter(balls([6, 4, 1], "Amy"))
    expect elms.score() == `11/0 (0.3) overs_limit=1 target=11 ended="target"`
    expect elms.outcome()
      == `{"status":"won","winner":"bats_second","by_wickets":2,"provisional":false}`

    elms.both_enter([ball(2, "Amy")])
    expect elms.outcome() == elms_win(2, provisional: true)
    expect elms.desk().json_at("difference.problems") == `["after_end"]`
    expect elms.score() == `11/0 (0.3) overs_limit=1 target=11 ended="target"`
  })
}

test "a correction to the first innings moves the second's end, either way" with scenarios {
  with_server(() => {
    (oaks, elms) = overrun_chase()
    _ = oaks.correct("replace", 3, ball(2))
    expect elms.score() == `13/0 (0.4) overs_limit=1 target=13 ended="target"`
    expect elms.outcome() == elms_win(2)

    proposed = oaks.propose(oaks.first, "replace", 2, ball(0))
    expect elms.outcome() == elms_win(2, provisional: true)
    expect oaks.decide(proposed, true).body == `{"flags":[]}`
    if each(false, true) { restart() }

    book = elms.book()
    expect elms.score() == `10/0 (0.2) overs_limit=1 target=7 ended="target"`
    expect elms.outcome() == elms_win(2)
    expect book.int_at("uncounted.size") == 2 and book.int_at("flags.size") == 2
    for at, line in [3, 4] {
      expect book.int_at("uncounted.{at}.id") == line and book.int_at("flags.{at}.line") == line
      expect book.text_at("flags.{at}.problem") == "after_end"
    }
  })
}

test "a seventh ball can win the match" with scenarios {
  with_server(() => {
    (oaks, elms) = start_game(Setup { length: 1 }).both_innings()
    oaks.both_enter(ten_runs())
    elms.both_enter(balls([6, 4, 0, 0, 0, 0], "Amy"))
    expect elms.score() == `10/0 (1.0) overs_limit=1 target=11 ended="overs"`
    expect elms.outcome() == `{"status":"tied","provisional":false}`

    elms.both_enter([ball(1, "Amy")])
    expect elms.book().int_at("total") == 10 and elms.book().json_at("awaits_umpire") == "true"
    expect elms.recount(1, 7).status() == 200
    expect elms.score() == `11/0 (1.0) overs_limit=1 target=11 ended="target"`
    expect elms.outcome() == elms_win(2)
  })
}

test "a side that's all out short of the target has ended all out" with scenarios {
  with_server(() => {
    (oaks, elms) = start_game(Setup { length: 1 }).both_innings()
    oaks.both_enter(ten_runs())
    elms.both_enter([ball(4, "Amy"), wicket("Amy"), wicket("Amy")])
    expect elms.score() == `4/2 (0.3) overs_limit=1 target=11 ended="all_out"`
    expect elms.outcome() == oaks_win(6)
  })
}

test "a side that loses its last wicket to the winning wide has reached the target" with scenarios {
  with_server(() => {
    (oaks, elms) = start_game(Setup { length: 1 }).both_innings()
    oaks.both_enter(ten_runs())
    stumped = `{"bowler":"Amy","illegal":"wide","out":"striker"}`
    elms.both_enter([ball(6, "Amy"), ball(4, "Amy"), wicket("Amy"), stumped])
    expect elms.score() == `11/2 (0.3) overs_limit=1 target=11 ended="target"`
    expect elms.book().json_at("is_all_out") == "true" and elms.outcome() == elms_win(1)
  })
}

test "while the first innings is open again there's no target, and the chase goes on"
    with scenarios {
  with_server(() => {
    (oaks, elms) = start_game(Setup { length: 1 }).both_innings()
    oaks.both_enter(ten_runs())
    elms.both_enter(balls([6, 6], "Amy"))
    expect elms.outcome() == elms_win(2)
    _ = oaks.correct("replace", 3, wide)
    expect oaks.score() == "11/0 (0.5) overs_limit=1"
    expect elms.score() == "12/0 (0.2) overs_limit=1" and elms.outcome() == in_progress

    elms.both_enter([ball(0, "Amy")])
    expect elms.score() == "12/0 (0.3) overs_limit=1"

    expect oaks.recount(1, 5).body == `{"flags":[]}`
    expect elms.score() == `12/0 (0.2) overs_limit=1 target=12 ended="target"`
    expect elms.outcome() == elms_win(2)
    expect elms.book().int_at("uncounted.size") == 1 and elms.book().int_at("uncounted.0.id") == 3
  })
}

// The removal reopens the first innings, and its waiting dot ball at once ends it again.
test "a target that's back within the same request releases nothing" with scenarios {
  with_server(() => {
    (oaks, elms) = overrun_chase()
    oaks.both_enter([ball(0)])
    before = elms.pages().map(page => elms.umpire.get(page).body)
    _ = oaks.correct("remove", 3)
    expect oaks.score() == `10/0 (1.0) overs_limit=1 ended="overs"`
    expect elms.pages().map(page => elms.umpire.get(page).body) == before
  })
}

test "the umpire's target stands until a revision without one" with scenarios {
  with_server(() => {
    (oaks, elms) = start_game(Setup { length: 2 }).both_innings()
    oaks.both_enter(ten_runs() + dots("Xan"))
    reply = elms.revise(`{"overs":1,"target":7}`)
    expect reply.status() == 200 and reply.body == `{"flags":[]}`
    elms.both_enter([ball(4, "Amy")] + dots("Amy", 5))
    expect elms.score() == `4/0 (1.0) overs_limit=1 target=7 ended="overs"`
    expect elms.outcome() == oaks_win(2)

    _ = oaks.correct("replace", 3, ball(6))
    expect elms.score() == `4/0 (1.0) overs_limit=1 target=7 ended="overs"`
    expect elms.outcome() == oaks_win(2, provisional: true)

    expect elms.revise(`{"overs":2}`).status() == 200
    expect elms.score() == "4/0 (1.0) overs_limit=2 target=17" and elms.outcome() == in_progress
    shown = elms.first.get(elms.at("history"))
    expect shown.json_at("history.0.event") == `{"type":"revised","overs":1,"target":7}`
    expect shown.json_at("history.7.event") == `{"type":"revised","overs":2}`
  })
}

test "a revision needs the umpire, and overs and a target that suit the innings" with scenarios {
  with_server(() => {
    (oaks, elms) = start_game(Setup { length: 2 }).both_innings()
    for bad in [`{"overs":0}`, `{"overs":3}`, `{"overs":1.5}`, `{"target":5}`, "\{}"] {
      for game in [oaks, elms] { expect game.revise(bad).status() == 400 }
    }

    expect oaks.revise(`{"overs":1,"target":5}`).status() == 400
    for bad in [
      `{"overs":1,"target":0}`,
      `{"overs":1,"target":10000}`,
      `{"overs":1,"target":5,"first_total":4}`,
    ] {
      expect elms.revise(bad).status() == 400
    }

    for other in [oaks.first, oaks.second, oaks.organizer] {
      expect refusal(other.post(oaks.at("revisions"), `{"overs":1}`)) == "403 not_allowed"
    }

    expect sign_up("stranger").post(oaks.at("revisions"), `{"overs":1}`).status() == 404
    for game in [oaks, elms] {
      expect game.umpire.get(game.at("history")).int_at("history.size") == 0
    }

    expect elms.revise(`{"overs":2,"target":9999}`).status() == 200
  })
}

test "cutting the first innings leaves out its later lines, and sets the target" with scenarios {
  with_server(() => {
    (oaks, elms) = start_game(Setup { length: 2 }).both_innings()
    oaks.both_enter(ten_runs() + [ball(4, "Xan")])
    reply = oaks.revise(`{"overs":1}`)
    expect reply.status() == 200
    expect reply.json_at("flags") == `[{"problem":"after_end","line":7,"bowler":"Xan","over":2}]`
    expect oaks.score() == `10/0 (1.0) overs_limit=1 ended="overs"`
    expect oaks.book().json_at("bowlers.1")
      == `{"name":"Xan","allowance":4,"overs_used":0,"legal_balls":0,"runs":0}`
    expect elms.score() == "0/0 (0.0) overs_limit=2 target=11"
  })
}

test "the umpire's target applies only while the first innings has ended" with scenarios {
  with_server(() => {
    (oaks, elms) = start_game(Setup { length: 2 }).both_innings()
    expect oaks.revise(`{"overs":1}`).status() == 200
    expect elms.revise(`{"overs":2,"target":5}`).status() == 200
    expect elms.score() == "0/0 (0.0) overs_limit=2"

    oaks.both_enter(ten_runs() + [ball(4, "Xan")])
    elms.both_enter(balls([6, 1], "Amy"))
    expect elms.score() == `6/0 (0.1) overs_limit=2 target=5 ended="target"`

    // This releases the entries that were waiting in both innings.
    expect oaks.revise(`{"overs":2}`).status() == 200
    expect oaks.score() == "14/0 (1.1) overs_limit=2"
    expect elms.score() == "7/0 (0.2) overs_limit=2"
  })
}

// The Elms reach the umpire's target of 7, and the Oaks' 6 is then corrected to 11.
fn outdated_chase() -> (Game, Game) {
  (oaks, elms) = start_game(Setup { length: 1 }).both_innings()
  oaks.both_enter(List.filled(6, ball(1)))
  expect elms.revise(`{"overs":1,"target":7}`).status() == 200
  elms.both_enter(balls([6, 1], "Amy"))
  expect elms.outcome() == elms_win(2)
  _ = oaks.correct("replace", 1, ball(6))
  (oaks, elms)
}

test "a result is provisional on an outdated target, until the umpire revises again"
    with scenarios {
  with_server(() => {
    (oaks, elms) = outdated_chase()
    if each(false, true) { restart() }
    expect elms.outcome() == elms_win(2, provisional: true)
    expect elms.desk().json_at("stale_target") == "true"
    expect oaks.desk().json_at("stale_target") == "false"

    (target, outcome) = each((12, in_progress), (7, "{elms_win(2)}"))
    expect elms.revise("\{\"overs\":1,\"target\":{target}}").status() == 200
    expect elms.outcome() == outcome and elms.desk().json_at("stale_target") == "false"
  })
}

test "a target is no longer stale once the first innings' total is back" with scenarios {
  with_server(() => {
    (oaks, elms) = outdated_chase()
    _ = oaks.correct("replace", 1, ball(1))
    expect elms.outcome() == elms_win(2) and elms.desk().json_at("stale_target") == "false"
  })
}

test "only a match's people can read its result" with scenarios {
  with_server(() => {
    oaks = start_game(Setup { length: 2 })
    path = "{oaks.path}/result"
    for person in [oaks.organizer, oaks.first, oaks.second, oaks.umpire] {
      expect person.get(path).body == in_progress
    }

    expect sign_up("stranger").get(path).status() == 404 and anonymous().get(path).status() == 401
  })
}

test "a result is provisional just while either innings needs the umpire" with scenarios {
  with_server(() => {
    (oaks, elms) = start_game(Setup { length: 1 }).both_innings()
    (game, bowler) = if each(false, true) { (oaks, "Wes") } else { (elms, "Amy") }
    provisional = `{"status":"in_progress","provisional":true}`

    // One scorer's entry is nobody else's business yet.
    game.enter_next(game.second, [ball(1, bowler)])
    expect game.outcome() == in_progress
    game.enter_next(game.first, [ball(2, bowler)])
    expect game.outcome() == provisional
    expect game.rule(`"first":1,"second":1`, ball(1, bowler)).status() == 201
    expect game.outcome() == in_progress

    proposed = game.propose(game.first, "remove", 1)
    expect game.outcome() == provisional
    expect game.decide(proposed, false).status() == 200 and game.outcome() == in_progress
  })
}

test "a chase that was scored first is cut back once the first innings ends" with scenarios {
  with_server(() => {
    (oaks, elms) = start_game(Setup { length: 1 }).both_innings()
    elms.both_enter(balls([6, 6], "Amy") + [wicket("Amy"), wicket("Amy")])
    expect elms.score() == `12/2 (0.4) overs_limit=1 ended="all_out"`
    expect elms.outcome() == in_progress

    oaks.both_enter(ten_runs())
    expect elms.score() == `12/0 (0.2) overs_limit=1 target=11 ended="target"`
    expect elms.book().text_at("flags.1.problem") == "after_end" and elms.outcome() == elms_win(2)
  })
}

test "with no entry waiting, the live score is the book's" with scenarios {
  with_server(() => {
    game = start_game()
    expect game.book().json_at("live") == `{"total":0,"wickets":0,"overs":"0.0"}`
    game.both_enter([ball(4)])
    for person in [game.organizer, game.umpire, game.first, game.second] {
      expect person.get(game.book_path()).json_at("live") == `{"total":4,"wickets":0,"overs":"0.1"}`
    }
  })
}

test "the live score goes on through a difference, by the first sheet if they're level"
    with scenarios {
  with_server(() => {
    game = start_game()
    game.enter_next(game.first, balls([1, 4, 6]))
    game.enter_next(game.second, balls([2, 4, 6]))
    expect game.score() == "0/0 (0.0)" and game.book().json_at("awaits_umpire") == "true"
    for person in [game.organizer, game.umpire] { expect game.live(person) == "11/0 (0.3)" }

    expect game.rule(`"first":1,"second":1`, ball(2)).status() == 201
    expect game.score() == "12/0 (0.3)" and game.live(game.organizer) == "12/0 (0.3)"
  })
}

test "the live score uses the sheet with more waiting, and saves nothing" with scenarios {
  with_server(() => {
    game = start_game()
    game.enter_next(game.first, [ball(1)])
    game.enter_next(game.second, [ball(2), wide, wicket("Wes")])
    expect game.live(game.organizer) == "3/1 (0.2)"
    restart()
    expect game.live(game.organizer) == "3/1 (0.2)"
    expect game.organizer.get(game.at("history")).int_at("history.size") == 0
  })
}

test "a missed entry counts as waiting, but adds nothing to the live score" with scenarios {
  with_server(() => {
    game = start_game()
    game.enter_next(game.first, [ball(4)])
    expect game.first.put(game.at("entries/2"), `{"missed":true}`).status() == 201
    game.enter_next(game.first, [ball(1)])
    for person in [game.organizer, game.first] { expect game.live(person) == "5/0 (0.2)" }

    game.enter_next(game.second, balls([6, 6]))
    expect game.live(game.organizer) == "5/0 (0.2)"

    // Three are now waiting on each sheet, though the second has more deliveries.
    game.enter_next(game.second, [ball(6)])
    expect game.live(game.organizer) == "5/0 (0.2)"
  })
}

test "the live score stops at the last over, as the umpire counted it" with scenarios {
  with_server(() => {
    (oaks, elms) = start_game(Setup { length: 1 }).both_innings()
    oaks.enter_next(oaks.first, List.filled(7, ball(1)))
    expect oaks.live(oaks.organizer) == "6/0 (1.0)" and oaks.outcome() == in_progress
    for game in [oaks, elms] { expect game.score() == "0/0 (0.0) overs_limit=1" }

    // The first innings' live score sets the second's no target either.
    elms.enter_next(elms.second, balls([6, 6, 6], "Amy"))
    expect elms.live(elms.organizer) == "18/0 (0.3)"

    expect oaks.recount(1, 7).status() == 200 and oaks.live(oaks.organizer) == "7/0 (1.0)"
  })
}

test "the live score stops at the book's target" with scenarios {
  with_server(() => {
    (oaks, elms) = start_game(Setup { length: 1 }).both_innings()
    oaks.both_enter(ten_runs())
    elms.enter_next(elms.second, balls([6, 6, 6], "Amy"))
    expect elms.live(elms.organizer) == "12/0 (0.2)"
    expect elms.book().int_at("total") == 0 and elms.outcome() == in_progress

    expect elms.revise(`{"overs":1,"target":15}`).status() == 200
    expect elms.live(elms.organizer) == "18/0 (0.3)"
  })
}

test "the live score stops at the last wicket" with scenarios {
  with_server(() => {
    game = start_game()
    game.enter_next(game.first, [wicket("Wes"), wicket("Wes"), ball(4)])
    expect game.live(game.organizer) == "0/2 (0.2)" and game.book().json_at("is_all_out") == "false"
  })
}

test "a bowler's limit doesn't hold up the live score, which raises no flag" with scenarios {
  with_server(() => {
    game = start_game()
    game.both_enter(List.filled(7, ball(1)))
    expect game.score() == "6/0 (1.0)" and game.live(game.organizer) == "7/0 (1.1)"
    expect game.book().json_at("flags") == "[]" and game.book().json_at("awaits_umpire") == "true"
  })
}

test "a scorer's live score comes from their own sheet, even if they organize" with scenarios {
  with_server(() => {
    swapped = each(false, true)
    game = start_game(Setup { length: each(none, some(20)), organizer: each("olga", "ann", "bo") })
    (ahead, behind) = if swapped { (game.second, game.first) } else { (game.first, game.second) }
    game.enter_next(ahead, [ball(4)])
    expect game.live(behind) == "0/0 (0.0)"

    game.enter_next(behind, [ball(1)])
    expect game.live(ahead) == "4/0 (0.1)" and game.live(behind) == "1/0 (0.1)"

    game.enter_next(ahead, [wicket("Wes")])
    expect game.live(ahead) == "4/1 (0.2)" and game.live(game.umpire) == "4/1 (0.2)"
    expect game.live(behind) == "1/0 (0.1)"
  })
}

test "a scorer isn't shown an entry that they have none to set beside" with scenarios {
  with_server(() => {
    game = start_game()
    game.enter_next(game.first, [ball(1, "Yul")])
    game.enter_next(game.second, [ball(2)])
    expect game.umpire.post(game.at("rulings"), `{"first":1,"discard":true}`).status() == 201
    expect not game.second.get(game.at("history")).contains("Yul")
    for person in [game.first, game.umpire] {
      expect person.get(game.at("history")).contains("Yul")
    }

    expect game.first.get(game.at("entries")).int_at("waiting_from") == 2
    expect game.second.get(game.at("entries")).int_at("waiting_from") == 1
  })
}

// Sends every kind of entry that adds nothing to the sheet of a scorer who has entered one single.
// Some of them guess that the other scorer has recorded a four.
fn Game.enter_in_vain(self, scorer: TestClient) {
  expect @enter(scorer, 1, ball(1)).status() == 200
  expect refusal(@enter(scorer, 1, ball(4))) == "409 already_entered"
  for number in [0, 3] {
    expect refusal(@enter(scorer, number, ball(4))) == "409 out_of_order"
  }

  expect refusal(@enter(scorer, 2, ball(4, "Amy"))) == "400 unknown_bowler"
}

// Sends the umpire's requests that two_worlds can't make up by itself.
fn Game.umpire_in_vain(self, outsider: TestClient) {
  expect outsider.post(@at("overs"), count(1, 5)).status() == 403
  expect outsider.post(@at("order"), order(["Bea", "Amy", "Cat"])).status() == 403
}

// Whom an entry is hidden from: the other scorer, that scorer as the organizer too, or an organizer
// who doesn't score. The last is shown the live score, so their two worlds have the same one.
type Outsider = scorer | organizing_scorer | organizer

// A scene with both a fourth person and a scorer's vain entries is more than two_worlds can hold. A
// match that a scorer organizes has a length, and so a result to read.
fn Outsider.setup(self, is_first: Bool) -> Setup {
  match self {
    :scorer => Setup { length: 20, organizer: if is_first { "bo" } else { "ann" } }
    :organizing_scorer => Setup { length: 20, organizer: if is_first { "ann" } else { "bo" } }
    :organizer => Setup {}
  }
}

// The next three tests each run in two worlds, which differ only in one scorer's entry. The
// outsider then tries every route, and must be sent the same in both.
test "a scorer can't tell whether the other has made an entry" with scenarios {
  set_time_limit(5m)
  (swapped, who) = (each(false, true), each(Outsider.all))
  two_worlds.run(
    with_server,
    worlds => {
      game = start_game(who.setup(is_first: swapped))
      (ahead, behind) = if swapped { (game.second, game.first) } else { (game.first, game.second) }
      outsider = if who is :organizer { game.organizer } else { behind }
      game.both_enter([ball(1)])
      _ = worlds.secretly(owner: ahead, outsiders: [outsider], () => {
        if who is :organizer { return ahead.put(game.at("entries/2"), `{"missed":true}`) }
        game.enter(ahead, 2, ball(4))
      })

      _ = outsider.post(game.at("rulings"), `{"first":2,"second":2,"discard":true}`)
      game.umpire_in_vain(outsider)
      game.enter_in_vain(behind)
      expect game.allow("Wes", 1).status() == 204
      worlds.also_get(game.pages())
    },
    // After a new entry, the book rightly shows that both have made one. So the scene sends the
    // other kinds itself, and a plain test below has the reply to a new one.
    except: ["PUT /matches/:id/innings/:innings/entries/:number"],
  )
}

// The second scorer's entry is compared once, and then turns out to be for a delivery that the
// first has yet to record. So a difference mustn't show either scorer what the other wrote. There's
// a scene that ends at each stage, since one that also reads the pages midway is more than
// two_worlds can hold.
fn hides_differing_entry(who: Outsider, realigns: Bool) {
  // Until the ruling, it has no ruling to copy and no line to correct.
  innings = "POST /matches/:id/innings/:innings"
  untried: List<Text> = if realigns { [] } else { ["{innings}/rulings", "{innings}/corrections"] }
  two_worlds.run(
    with_server,
    worlds => {
      game = start_game(who.setup(is_first: true))
      outsider = if who is :organizer { game.organizer } else { game.first }

      // Only after the ruling does the second sheet have more waiting, and so give the live score.
      other = if who is :organizer and realigns { `{"bowler":"Xan","byes":4}` } else { ball(6) }
      game.enter_next(game.first, [ball(1)])
      _ = worlds.secretly_either(
        owner: game.second,
        outsiders: [outsider],
        () => game.enter(game.second, 1, ball(4)),
        () => game.enter(game.second, 1, other),
      )
      if who is not :organizer { game.enter_in_vain(game.first) }
      if realigns {
        expect game.rule(`"first":1`, ball(1)).status() == 201
        if who is not :organizer { game.enter_in_vain(game.first) }
      }

      game.umpire_in_vain(outsider)
      worlds.also_get(game.pages())
    },
    except: untried.map(route => route[..]),
  )
}

test "an entry stays hidden during a difference" with scenarios {
  set_time_limit(10m)
  hides_differing_entry(each(Outsider.all), realigns: false)
}

test "an entry stays hidden through a difference and a realignment" with scenarios {
  set_time_limit(10m)
  hides_differing_entry(each(Outsider.all), realigns: true)
}

test "the reply to a new entry doesn't say what the other scorer has entered" with scenarios {
  with_server(() => {
    game = start_game()
    if each(true, false) {
      others = each("\{\"delivery\":{ball(4)}}", "\{\"delivery\":{ball(6)}}", `{"missed":true}`)
      expect game.second.put(game.at("entries/1"), others).status() == 201
    }

    reply = game.enter(game.first, 1, ball(4))
    expect reply.status() == 201 and reply.body == `{"number":1}`
  })
}

test "organizing the match doesn't show a scorer the other's entry" with scenarios {
  with_server(() => {
    by_first = each(true, false)
    game = start_game(Setup { length: 20, organizer: if by_first { "ann" } else { "bo" } })
    (other, seat) = if by_first { (game.second, "second") } else { (game.first, "first") }
    game.enter_next(other, [ball(1, "Yul"), ball(2, "Yul")])
    game.enter_next(game.organizer, [ball(4)])
    expect game.umpire.post(game.at("rulings"), "\{\"{seat}\":1,\"discard\":true}").status() == 201
    expect refusal(game.organizer.get(game.at("desk"))) == "403 not_allowed"
    for page in ["entries", "history"] {
      expect not game.organizer.get(game.at(page)).contains("Yul")
    }
  })
}

const telltale = "the four was the next ball"

test "a scorer sees only their own reasons, before and after the decision" with scenarios {
  with_server(() => {
    game = start_game(
      each(Setup {}, Setup { length: 20, organizer: "ann" }, Setup { length: 20, organizer: "bo" })
    )
    game.both_enter(balls([4, 4, 4]))
    game.enter_next(game.first, [ball(4)])

    // Even that someone gave no reason is hidden.
    (authors, reason) = ([game.first, game.second, game.umpire], each(telltale, ""))
    proposals =
      List.filled_by(3, at => game.propose(authors[at], "replace", at + 1, ball(0), reason))
    if each(none, some(true), some(false)) is some(approve) {
      for proposed in proposals { expect game.decide(proposed, approve).status() == 200 }
    }

    dot = `{"bowler":"Wes","runs":0,"byes":0,"leg_byes":0,"crossed":false}`
    for reader in [game.first, game.second, game.umpire, game.organizer] {
      shown = reader.get(game.at("history"))
      for at, author in authors {
        event = "history.{at + 3}.event"
        may_see = reader.name is "olga" | "uma" or reader.name == author.name
        expect shown.json_at("{event}.reason") == if may_see { json.quote(reason) } else { "null" }
        expect shown.text_at("{event}.by") == author.name
        expect shown.json_at("{event}.change.delivery") == dot
      }
    }
  })
}

test "nothing that a scorer is sent depends on someone else's reason" with scenarios {
  set_time_limit(5m)
  by_umpire = each(false, true)
  two_worlds.run(with_server, worlds => {
    game = start_game(Setup { length: 20, organizer: "bo" })
    author = if by_umpire { game.umpire } else { game.first }
    game.both_enter([ball(4)])
    proposed = worlds.secretly_either(
      owner: author,
      outsiders: [game.second],
      () => game.propose(author, "replace", 1, ball(0), telltale),
      () => game.propose(author, "replace", 1, ball(0), ""),
    )
    for page in game.pages() { _ = game.second.get(page) }
    expect game.second.post(game.at("rulings"), `{"first":2,"discard":true}`).status() == 403
    expect game.second.post(game.at("revisions"), `{"overs":1}`).status() == 403
    game.umpire_in_vain(game.second)
    expect game.decide(proposed, true).status() == 200
    worlds.also_get(game.pages())
  })
}

// Before you add a route to this list, give it a function in privacy.stet. If it can release
// waiting entries, also claim `is_caught_up` of its change, as `State.set_allowance` does.
test "no route under an innings is added without its proofs" with scenarios {
  with_server(() => {
    routes = scenarios.served_routes().filter_map(((method, path)) => {
      "{method} …{try path.strip_prefix("/matches/:id/innings/:innings")}"
    })

    expect routes.sorted() == [
      "GET …",
      "GET …/desk",
      "GET …/entries",
      "GET …/history",
      "POST …/allowances",
      "POST …/corrections",
      "POST …/corrections/:number/decision",
      "POST …/order",
      "POST …/overs",
      "POST …/revisions",
      "POST …/rulings",
      "PUT …/entries/:number",
    ]
  })
}

// `simulate(only: [], …)` runs many times, with the server's tasks in a different order.
test "when both scorers enter at once, each delivery joins the book once" with scenarios {
  with_server(() => {
    game = start_game()
    scorers = [game.first, game.second, game.first]
    simulate(only: [], () => {
      _ = tasks.map_index(3, who => {
        for number in 1..=2 {
          expect game.enter(scorers[who], number, ball(number)).status() is 200 | 201
        }
      })
    })

    expect game.score() == "3/0 (0.2)" and game.striker() == "Bea"
  })
}

test "when two rulings or two approvals race, only one of each succeeds" with scenarios {
  with_server(() => {
    game = start_game()
    game.enter_next(game.first, [ball(2), ball(4), ball(0)])
    game.enter_next(game.second, [ball(2), ball(6), ball(1)])
    proposed = game.propose(game.first, "insert_before", 1, ball(1))
    statuses = simulate(only: [], () => tasks.map_index(4, i => {
      if i < 2 {
        game.rule(`"first":2,"second":2`, ball(4)).status()
      } else {
        game.decide(proposed, true).status()
      }
    }))

    expect statuses.sorted() == [200, 201, 409, 409]
      and game.score() == "7/0 (0.3)"
      and game.striker() == "Bea"
  })
}

test "when the approvals of two corrections that clash race, only one succeeds" with scenarios {
  with_server(() => {
    game = start_game()
    game.both_enter([ball(1)])
    proposed =
      [game.first, game.second].map(scorer => game.propose(scorer, "insert_before", 1, ball(4)))
    statuses =
      simulate(only: [], () => tasks.map_index(2, who => game.decide(proposed[who], true).status()))
    expect statuses.sorted() == [200, 409] and game.score() == "5/0 (0.2)"
  })
}

test "a recount that races with both scorers still releases their entries, once" with scenarios {
  with_server(() => {
    game = short_over_game()
    scorers = [game.first, game.second]
    statuses = simulate(only: [], () => tasks.map_index(3, who => {
      if who == 2 { return game.recount(1, 5).status() }
      game.enter(scorers[who], 8, ball(1, "Xan")).status()
    }))

    expect statuses == [201, 201, 200] and game.score() == "5/0 (1.3)" and game.striker() == "Amy"
  })
}

test "a new target that races with both scorers still releases their entries, once" with scenarios {
  with_server(() => {
    (oaks, elms) = overrun_chase()
    (scorers, proposed) =
      ([elms.first, elms.second], oaks.propose(oaks.first, "replace", 3, ball(4)))
    statuses = simulate(only: [], () => tasks.map_index(3, who => {
      if who == 2 { return oaks.decide(proposed, true).status() }
      elms.enter(scorers[who], 5, ball(3, "Amy")).status()
    }))

    expect statuses == [201, 201, 200] and elms.outcome() == elms_win(2)
    expect elms.score() == `16/0 (0.5) overs_limit=1 target=15 ended="target"`
  })
}

// The correction and the entry that it releases in the other innings are saved together.
test "whatever fails, the chase follows the first innings as it was saved" with scenarios {
  with_server(() => {
    (oaks, elms) = overrun_chase()
    proposed = oaks.propose(oaks.first, "replace", 3, ball(2))
    reply = simulate(() => oaks.decide(proposed, true))
    totals = (oaks.book().int_at("total"), elms.book().int_at("total"))
    expect totals == (12, 13) or (totals == (10, 11) and reply.end is not :status(200))
  })
}

// This runs many times, with a crash, a power loss, a full disk or a failed sync at each write.
test "whatever fails, an acknowledged entry is kept and a retry doesn't count it twice"
    with scenarios {
  with_server(() => {
    game = start_game()
    scorers = [game.first, game.second]
    replies = simulate(() => tasks.map_index(2, who => game.enter(scorers[who], 1, ball(4))))
    kept = scorers.map(scorer => scorer.get(game.at("entries")).int_at("entries.size"))
    for who, reply in replies {
      if reply.end is :status(201) { expect kept[who] == 1 }
    }

    // The second entry and the book's line are saved together or not at all.
    expect game.book().int_at("total") == if kept == [1, 1] { 4 } else { 0 }
    for who, scorer in scorers {
      expect game.enter(scorer, 1, ball(4)).status() == if kept[who] == 1 { 200 } else { 201 }
    }

    expect game.score() == "4/0 (0.1)" and game.striker() == "Amy"
  })
}

test "rulings, corrections, allowances, recounts, revisions and orders outlast a power failure"
    with scenarios {
  with_server(() => {
    (oaks, elms) = busy_game("club").both_innings()
    pages = [oaks.book_path(), oaks.at("desk"), oaks.at("history"), elms.at("history")]
    before = pages.map(page => oaks.umpire.get(page).body)
    scenarios.power_loss()
    scenarios.start([])
    expect pages.map(page => oaks.umpire.get(page).body) == before
  })
}

fn with_key(client: TestClient, key: Str) -> TestClient {
  client.with_header("idempotency-key", key)
}

fn stored_bytes() -> Int { scenarios.stored_rows().sum(row => row.value.size) }

test "a short request with an idempotency key doesn't store a long reply" with scenarios {
  with_server(() => {
    game = start_game(Setup { team_size: 4 })
    for bowler in ["Wes", "Xan"] { expect game.allow(bowler, 20).status() == 204 }
    for _ in 0..20 { game.both_enter(dots("Wes") + dots("Xan")) }

    // The allowances were events 1 and 2, so these are the first three lines.
    for line in 3..=5 {
      _ = game.correct("replace", line, `{"bowler":"Wes","out":"striker"}`)
    }

    // Every later line is now flagged, and a decision's reply lists them all.
    (proposed, stored) = (game.propose(game.first, "remove", 3), stored_bytes())
    keyed = Game { ..game, umpire: with_key(game.umpire, "once") }
    expect keyed.decide(proposed, false).int_at("flags.size") == 237
    expect stored_bytes() - stored < 4_096
    expect refusal(keyed.decide(proposed, false)) == "409 already_done"
  })
}

test "an ordinary write that repeats its idempotency key gets its first reply" with scenarios {
  with_server(() => {
    game = start_game()
    squad = List.filled_by(30, number => "\"A Player With A Long Name {number}\"").join(",")
    body = Setup {}.body().replace(`"Amy","Bea","Cat"`, squad).replace(`"Wes","Xan","Yul"`, squad)
    organizer = with_key(game.organizer, "same")
    expect organizer.post("/matches", body).text_at("id")
      == organizer.post("/matches", body).text_at("id")

    // Each member's keys are their own.
    game.both_enter([ball(1)])
    keyed = Game { ..game, umpire: with_key(game.umpire, "same") }
    for _ in 0..2 {
      proposed = game.propose(with_key(game.first, "same"), "insert_before", 1, ball(4))
      expect proposed.int_at("id") == 2 and keyed.decide(proposed, true).body == `{"flags":[]}`
    }

    expect game.score() == "5/0 (0.2)" and game.striker() == "Bea"
  })
}

// One customer is the people of one match. The next two tests find each route by themselves.
fn set_up_customer(name: Str) -> Customer {
  game = busy_game(name)
  Customer { people: [game.organizer, game.umpire, game.first, game.second] }
}

test "each route keeps matches apart" with scenarios {
  set_time_limit(5m)

  // An organizer may appoint anyone who has joined.
  appointments: List<access_test.Exception> = [
    :shared_input("POST /matches", "first_scorer"),
    :shared_input("POST /matches", "second_scorer"),
    :shared_input("POST /matches", "umpire"),
  ]
  access_test.run(with_server, set_up_customer, appointments)
}

test "no sequence of requests breaks a rule" (seed: request_search.Seed) with scenarios {
  set_time_limit(120s)
  request_search.run(with_server, seed, set_up_customer)
}
