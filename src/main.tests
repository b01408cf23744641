// These tests run the real server on a simulated network, disk and clock.
import json
import tasks
import server/access_test { Customer }
import server/request_search
import server/scenarios { Reply, TestClient, anonymous, as_user }
import server/two_worlds
import ./scenes/helpers {
  ball, balls, busy_game, count, dots, elms_win, Game, order, overrun_chase, refusal, Setup,
  short_over_game, start_game,
}

pub fn with_server(scenario: fn()) { scenarios.run(main, scenario) }

test "a scorer isn't shown an entry that they have none to set beside" with scenarios {
  with_server(() => {
    game = start_game()
    game.enter_next(game.first, [ball(1, "Yul")])
    game.enter_next(game.second, [ball(2)])
    expect game.umpire.post(game.at("rulings"), `{"first":1,"discard":true}`).status() == 201
    expect not game.second.get(game.at("history")).contains("Yul")
    for person in [game.first, game.umpire] {
      expect person.get(game.at("history")).contains("Yul")
    }

    expect game.first.get(game.at("entries")).int_at("waiting_from") == 2
    expect game.second.get(game.at("entries")).int_at("waiting_from") == 1
  })
}

// Sends every kind of entry that adds nothing to the sheet of a scorer who has entered one single.
// Some of them guess that the other scorer has recorded a four.
fn Game.enter_in_vain(self, scorer: TestClient) {
  expect @enter(scorer, 1, ball(1)).status() == 200
  expect refusal(@enter(scorer, 1, ball(4))) == "409 already_entered"
  for number in [0, 3] {
    expect refusal(@enter(scorer, number, ball(4))) == "409 out_of_order"
  }

  expect refusal(@enter(scorer, 2, ball(4, "Amy"))) == "400 unknown_bowler"
}

// Sends the umpire's requests that two_worlds can't make up by itself.
fn Game.umpire_in_vain(self, outsider: TestClient) {
  expect outsider.post(@at("overs"), count(1, 5)).status() == 403
  expect outsider.post(@at("order"), order(["Bea", "Amy", "Cat"])).status() == 403
}

// Whom an entry is hidden from: the other scorer, that scorer as the organizer too, or an organizer
// who doesn't score. The last is shown the live score, so their two worlds have the same one.
type Outsider = scorer | organizing_scorer | organizer

// A scene with both a fourth person and a scorer's vain entries is more than two_worlds can hold. A
// match that a scorer organizes has a length, and so a result to read.
fn Outsider.setup(self, is_first: Bool) -> Setup {
  match self {
    :scorer => Setup { length: 20, organizer: if is_first { "bo" } else { "ann" } }
    :organizing_scorer => Setup { length: 20, organizer: if is_first { "ann" } else { "bo" } }
    :organizer => Setup {}
  }
}

// The next three tests each run in two worlds, which differ only in one scorer's entry. The
// outsider then tries every route, and must be sent the same in both.
test "a scorer can't tell whether the other has made an entry" with scenarios {
  set_time_limit(5m)
  (swapped, who) = (each(false, true), each(Outsider.all))
  two_worlds.run(
    with_server,
    worlds => {
      game = start_game(who.setup(is_first: swapped))
      (ahead, behind) = if swapped { (game.second, game.first) } else { (game.first, game.second) }
      outsider = if who is :organizer { game.organizer } else { behind }
      game.both_enter([ball(1)])
      _ = worlds.secretly(owner: ahead, outsiders: [outsider], () => {
        if who is :organizer { return ahead.put(game.at("entries/2"), `{"missed":true}`) }
        game.enter(ahead, 2, ball(4))
      })

      _ = outsider.post(game.at("rulings"), `{"first":2,"second":2,"discard":true}`)
      game.umpire_in_vain(outsider)
      game.enter_in_vain(behind)
      expect game.allow("Wes", 1).status() == 204
      worlds.also_get(game.pages())
    },
    // After a new entry, the book rightly shows that both have made one. So the scene sends the
    // other kinds itself, and a plain test below has the reply to a new one.
    except: ["PUT /matches/:id/innings/:innings/entries/:number"],
  )
}

// The second scorer's entry is compared once, and then turns out to be for a delivery that the
// first has yet to record. So a difference mustn't show either scorer what the other wrote. There's
// a scene that ends at each stage, since one that also reads the pages midway is more than
// two_worlds can hold.
fn hides_differing_entry(who: Outsider, realigns: Bool) {
  // Until the ruling, it has no ruling to copy and no line to correct.
  innings = "POST /matches/:id/innings/:innings"
  untried: List<Text> = if realigns { [] } else { ["{innings}/rulings", "{innings}/corrections"] }
  two_worlds.run(
    with_server,
    worlds => {
      game = start_game(who.setup(is_first: true))
      outsider = if who is :organizer { game.organizer } else { game.first }

      // Only after the ruling does the second sheet have more waiting, and so give the live score.
      other = if who is :organizer and realigns { `{"bowler":"Xan","byes":4}` } else { ball(6) }
      game.enter_next(game.first, [ball(1)])
      _ = worlds.secretly_either(
        owner: game.second,
        outsiders: [outsider],
        () => game.enter(game.second, 1, ball(4)),
        () => game.enter(game.second, 1, other),
      )
      if who is not :organizer { game.enter_in_vain(game.first) }
      if realigns {
        expect game.rule(`"first":1`, ball(1)).status() == 201
        if who is not :organizer { game.enter_in_vain(game.first) }
      }

      game.umpire_in_vain(outsider)
      worlds.also_get(game.pages())
    },
    except: untried.map(route => route[..]),
  )
}

test "an entry stays hidden during a difference" with scenarios {
  set_time_limit(10m)
  hides_differing_entry(each(Outsider.all), realigns: false)
}

test "an entry stays hidden through a difference and a realignment" with scenarios {
  set_time_limit(10m)
  hides_differing_entry(each(Outsider.all), realigns: true)
}

test "the reply to a new entry doesn't say what the other scorer has entered" with scenarios {
  with_server(() => {
    game = start_game()
    if each(true, false) {
      others = each("\{\"delivery\":{ball(4)}}", "\{\"delivery\":{ball(6)}}", `{"missed":true}`)
      expect game.second.put(game.at("entries/1"), others).status() == 201
    }

    reply = game.enter(game.first, 1, ball(4))
    expect reply.status() == 201 and reply.body == `{"number":1}`
  })
}

test "organizing the match doesn't show a scorer the other's entry" with scenarios {
  with_server(() => {
    by_first = each(true, false)
    game = start_game(Setup { length: 20, organizer: if by_first { "ann" } else { "bo" } })
    (other, seat) = if by_first { (game.second, "second") } else { (game.first, "first") }
    game.enter_next(other, [ball(1, "Yul"), ball(2, "Yul")])
    game.enter_next(game.organizer, [ball(4)])
    expect game.umpire.post(game.at("rulings"), "\{\"{seat}\":1,\"discard\":true}").status() == 201
    expect refusal(game.organizer.get(game.at("desk"))) == "403 not_allowed"
    for page in ["entries", "history"] {
      expect not game.organizer.get(game.at(page)).contains("Yul")
    }
  })
}

const telltale = "the four was the next ball"

test "a scorer sees only their own reasons, before and after the decision" with scenarios {
  with_server(() => {
    game = start_game(
      each(Setup {}, Setup { length: 20, organizer: "ann" }, Setup { length: 20, organizer: "bo" })
    )
    game.both_enter(balls([4, 4, 4]))
    game.enter_next(game.first, [ball(4)])

    // Even that someone gave no reason is hidden.
    (authors, reason) = ([game.first, game.second, game.umpire], each(telltale, ""))
    proposals =
      List.filled_by(3, at => game.propose(authors[at], "replace", at + 1, ball(0), reason))
    if each(none, some(true), some(false)) is some(approve) {
      for proposed in proposals { expect game.decide(proposed, approve).status() == 200 }
    }

    dot = `{"bowler":"Wes","runs":0,"byes":0,"leg_byes":0,"crossed":false}`
    for reader in [game.first, game.second, game.umpire, game.organizer] {
      shown = reader.get(game.at("history"))
      for at, author in authors {
        event = "history.{at + 3}.event"
        may_see = reader.name is "olga" | "uma" or reader.name == author.name
        expect shown.json_at("{event}.reason") == if may_see { json.quote(reason) } else { "null" }
        expect shown.text_at("{event}.by") == author.name
        expect shown.json_at("{event}.change.delivery") == dot
      }
    }
  })
}

test "nothing that a scorer is sent depends on someone else's reason" with scenarios {
  set_time_limit(5m)
  by_umpire = each(false, true)
  two_worlds.run(with_server, worlds => {
    game = start_game(Setup { length: 20, organizer: "bo" })
    author = if by_umpire { game.umpire } else { game.first }
    game.both_enter([ball(4)])
    proposed = worlds.secretly_either(
      owner: author,
      outsiders: [game.second],
      () => game.propose(author, "replace", 1, ball(0), telltale),
      () => game.propose(author, "replace", 1, ball(0), ""),
    )
    for page in game.pages() { _ = game.second.get(page) }
    expect game.second.post(game.at("rulings"), `{"first":2,"discard":true}`).status() == 403
    expect game.second.post(game.at("revisions"), `{"overs":1}`).status() == 403
    game.umpire_in_vain(game.second)
    expect game.decide(proposed, true).status() == 200
    worlds.also_get(game.pages())
  })
}

// Before you add a route to this list, give it a function in privacy.stet. If it can release
// waiting entries, also claim `is_caught_up` of its change, as `State.set_allowance` does.
test "no route under an innings is added without its proofs" with scenarios {
  with_server(() => {
    routes = scenarios.served_routes().filter_map(((method, path)) => {
      "{method} …{try path.strip_prefix("/matches/:id/innings/:innings")}"
    })

    expect routes.sorted() == [
      "GET …",
      "GET …/desk",
      "GET …/entries",
      "GET …/history",
      "POST …/allowances",
      "POST …/corrections",
      "POST …/corrections/:number/decision",
      "POST …/order",
      "POST …/overs",
      "POST …/revisions",
      "POST …/rulings",
      "PUT …/entries/:number",
    ]
  })
}

// `simulate(only: [], …)` runs many times, with the server's tasks in a different order.
test "when both scorers enter at once, each delivery joins the book once" with scenarios {
  with_server(() => {
    game = start_game()
    scorers = [game.first, game.second, game.first]
    simulate(only: [], () => {
      _ = tasks.map_index(3, who => {
        for number in 1..=2 {
          expect game.enter(scorers[who], number, ball(number)).status() is 200 | 201
        }
      })
    })

    expect game.score() == "3/0 (0.2)" and game.striker() == "Bea"
  })
}

test "when two rulings or two approvals race, only one of each succeeds" with scenarios {
  with_server(() => {
    game = start_game()
    game.enter_next(game.first, [ball(2), ball(4), ball(0)])
    game.enter_next(game.second, [ball(2), ball(6), ball(1)])
    proposed = game.propose(game.first, "insert_before", 1, ball(1))
    statuses = simulate(only: [], () => tasks.map_index(4, i => {
      if i < 2 {
        game.rule(`"first":2,"second":2`, ball(4)).status()
      } else {
        game.decide(proposed, true).status()
      }
    }))

    expect statuses.sorted() == [200, 201, 409, 409]
      and game.score() == "7/0 (0.3)"
      and game.striker() == "Bea"
  })
}

test "when the approvals of two corrections that clash race, only one succeeds" with scenarios {
  with_server(() => {
    game = start_game()
    game.both_enter([ball(1)])
    proposed =
      [game.first, game.second].map(scorer => game.propose(scorer, "insert_before", 1, ball(4)))
    statuses =
      simulate(only: [], () => tasks.map_index(2, who => game.decide(proposed[who], true).status()))
    expect statuses.sorted() == [200, 409] and game.score() == "5/0 (0.2)"
  })
}

test "a recount that races with both scorers still releases their entries, once" with scenarios {
  with_server(() => {
    game = short_over_game()
    scorers = [game.first, game.second]
    statuses = simulate(only: [], () => tasks.map_index(3, who => {
      if who == 2 { return game.recount(1, 5).status() }
      game.enter(scorers[who], 8, ball(1, "Xan")).status()
    }))

    expect statuses == [201, 201, 200] and game.score() == "5/0 (1.3)" and game.striker() == "Amy"
  })
}

test "a new target that races with both scorers still releases their entries, once" with scenarios {
  with_server(() => {
    (oaks, elms) = overrun_chase()
    (scorers, proposed) =
      ([elms.first, elms.second], oaks.propose(oaks.first, "replace", 3, ball(4)))
    statuses = simulate(only: [], () => tasks.map_index(3, who => {
      if who == 2 { return oaks.decide(proposed, true).status() }
      elms.enter(scorers[who], 5, ball(3, "Amy")).status()
    }))

    expect statuses == [201, 201, 200] and elms.outcome() == elms_win(2)
    expect elms.score() == `16/0 (0.5) overs_limit=1 target=15 ended="target"`
  })
}

// The correction and the entry that it releases in the other innings are saved together.
test "whatever fails, the chase follows the first innings as it was saved" with scenarios {
  with_server(() => {
    (oaks, elms) = overrun_chase()
    proposed = oaks.propose(oaks.first, "replace", 3, ball(2))
    reply = simulate(() => oaks.decide(proposed, true))
    totals = (oaks.book().int_at("total"), elms.book().int_at("total"))
    expect totals == (12, 13) or (totals == (10, 11) and reply.end is not :status(200))
  })
}

// This runs many times, with a crash, a power loss, a full disk or a failed sync at each write.
test "whatever fails, an acknowledged entry is kept and a retry doesn't count it twice"
    with scenarios {
  with_server(() => {
    game = start_game()
    scorers = [game.first, game.second]
    replies = simulate(() => tasks.map_index(2, who => game.enter(scorers[who], 1, ball(4))))
    kept = scorers.map(scorer => scorer.get(game.at("entries")).int_at("entries.size"))
    for who, reply in replies {
      if reply.end is :status(201) { expect kept[who] == 1 }
    }

    // The second entry and the book's line are saved together or not at all.
    expect game.book().int_at("total") == if kept == [1, 1] { 4 } else { 0 }
    for who, scorer in scorers {
      expect game.enter(scorer, 1, ball(4)).status() == if kept[who] == 1 { 200 } else { 201 }
    }

    expect game.score() == "4/0 (0.1)" and game.striker() == "Amy"
  })
}

test "rulings, corrections, allowances, recounts, revisions and orders outlast a power failure"
    with scenarios {
  with_server(() => {
    (oaks, elms) = busy_game("club").both_innings()
    pages = [oaks.book_path(), oaks.at("desk"), oaks.at("history"), elms.at("history")]
    before = pages.map(page => oaks.umpire.get(page).body)
    scenarios.power_loss()
    scenarios.start([])
    expect pages.map(page => oaks.umpire.get(page).body) == before
  })
}

fn with_key(client: TestClient, key: Str) -> TestClient {
  client.with_header("idempotency-key", key)
}

fn stored_bytes() -> Int { scenarios.stored_rows().sum(row => row.value.size) }

test "a short request with an idempotency key doesn't store a long reply" with scenarios {
  with_server(() => {
    game = start_game(Setup { team_size: 4 })
    for bowler in ["Wes", "Xan"] { expect game.allow(bowler, 20).status() == 204 }
    for _ in 0..20 { game.both_enter(dots("Wes") + dots("Xan")) }

    // The allowances were events 1 and 2, so these are the first three lines.
    for line in 3..=5 {
      _ = game.correct("replace", line, `{"bowler":"Wes","out":"striker"}`)
    }

    // Every later line is now flagged, and a decision's reply lists them all.
    (proposed, stored) = (game.propose(game.first, "remove", 3), stored_bytes())
    keyed = Game { ..game, umpire: with_key(game.umpire, "once") }
    expect keyed.decide(proposed, false).int_at("flags.size") == 237
    expect stored_bytes() - stored < 4_096
    expect refusal(keyed.decide(proposed, false)) == "409 already_done"
  })
}

test "an ordinary write that repeats its idempotency key gets its first reply" with scenarios {
  with_server(() => {
    game = start_game()
    squad = List.filled_by(30, number => "\"A Player With A Long Name {number}\"").join(",")
    body = Setup {}.body().replace(`"Amy","Bea","Cat"`, squad).replace(`"Wes","Xan","Yul"`, squad)
    organizer = with_key(game.organizer, "same")
    expect organizer.post("/matches", body).text_at("id")
      == organizer.post("/matches", body).text_at("id")

    // Each member's keys are their own.
    game.both_enter([ball(1)])
    keyed = Game { ..game, umpire: with_key(game.umpire, "same") }
    for _ in 0..2 {
      proposed = game.propose(with_key(game.first, "same"), "insert_before", 1, ball(4))
      expect proposed.int_at("id") == 2 and keyed.decide(proposed, true).body == `{"flags":[]}`
    }

    expect game.score() == "5/0 (0.2)" and game.striker() == "Bea"
  })
}

// One customer is the people of one match. The next two tests find each route by themselves.
fn set_up_customer(name: Str) -> Customer {
  game = busy_game(name)
  Customer { people: [game.organizer, game.umpire, game.first, game.second] }
}

test "each route keeps matches apart" with scenarios {
  set_time_limit(5m)

  // An organizer may appoint anyone who has joined.
  appointments: List<access_test.Exception> = [
    :shared_input("POST /matches", "first_scorer"),
    :shared_input("POST /matches", "second_scorer"),
    :shared_input("POST /matches", "umpire"),
  ]
  access_test.run(with_server, set_up_customer, appointments)
}

test "no sequence of requests breaks a rule" (seed: request_search.Seed) with scenarios {
  set_time_limit(120s)
  request_search.run(with_server, seed, set_up_customer)
}
