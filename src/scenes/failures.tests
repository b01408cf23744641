// Crashes, power failures and a bad disk, and requests that are sent again.
import tasks
import server/scenarios { TestClient }
import ../main { with_server }
import ./helpers { ball, busy_game, dots, Game, overrun_chase, refusal, Setup, start_game }

with scenarios

// This runs many times, with a crash, a power loss, a full disk or a failed sync at each write.
test "whatever fails, an acknowledged entry is kept and a retry doesn't count it twice" {
  with_server(() => {
    game = start_game()
    scorers = [game.first, game.second]
    replies = simulate(() => tasks.map_index(2, who => game.enter(scorers[who], 1, ball(4))))
    kept = scorers.map(scorer => scorer.get(game.at("entries")).int_at("entries.size"))
    for who, reply in replies {
      if reply.end is :status(201) { expect kept[who] == 1 }
    }

    // The second entry and the book's line are saved together or not at all.
    expect game.book().int_at("total") == if kept == [1, 1] { 4 } else { 0 }
    for who, scorer in scorers {
      expect game.enter(scorer, 1, ball(4)).status() == if kept[who] == 1 { 200 } else { 201 }
    }

    expect game.score() == "4/0 (0.1)" and game.striker() == "Amy"
  })
}

// The correction and the entry that it releases in the other innings are saved together.
test "whatever fails, the chase follows the first innings as it was saved" {
  with_server(() => {
    (oaks, elms) = overrun_chase()
    proposed = oaks.propose(oaks.first, "replace", 3, ball(2))
    reply = simulate(() => oaks.decide(proposed, true))
    totals = (oaks.book().int_at("total"), elms.book().int_at("total"))
    expect totals == (12, 13) or (totals == (10, 11) and reply.end is not :status(200))
  })
}

test "rulings, corrections, allowances, recounts, revisions and orders outlast a power failure" {
  with_server(() => {
    (oaks, elms) = busy_game("club").both_innings()
    pages = [oaks.book_path(), oaks.at("desk"), oaks.at("history"), elms.at("history")]
    before = pages.map(page => oaks.umpire.get(page).body)
    scenarios.power_loss()
    scenarios.start([])
    expect pages.map(page => oaks.umpire.get(page).body) == before
  })
}

fn with_key(client: TestClient, key: Str) -> TestClient {
  client.with_header("idempotency-key", key)
}

fn stored_bytes() -> Int { scenarios.stored_rows().sum(row => row.value.size) }

test "a short request with an idempotency key doesn't store a long reply" {
  with_server(() => {
    game = start_game(Setup { team_size: 4 })
    for bowler in ["Wes", "Xan"] { expect game.allow(bowler, 20).status() == 204 }
    for _ in 0..20 { game.both_enter(dots("Wes") + dots("Xan")) }

    // The allowances were events 1 and 2, so these are the first three lines.
    for line in 3..=5 {
      _ = game.correct("replace", line, `{"bowler":"Wes","out":"striker"}`)
    }

    // Every later line is now flagged, and a decision's reply lists them all.
    (proposed, stored) = (game.propose(game.first, "remove", 3), stored_bytes())
    keyed = Game { ..game, umpire: with_key(game.umpire, "once") }
    expect keyed.decide(proposed, false).int_at("flags.size") == 237
    expect stored_bytes() - stored < 4_096
    expect refusal(keyed.decide(proposed, false)) == "409 already_done"
  })
}

test "an ordinary write that repeats its idempotency key gets its first reply" {
  with_server(() => {
    game = start_game()
    squad = List.filled_by(30, number => "\"A Player With A Long Name {number}\"").join(",")
    body = Setup {}.body().replace(`"Amy","Bea","Cat"`, squad).replace(`"Wes","Xan","Yul"`, squad)
    organizer = with_key(game.organizer, "same")
    expect organizer.post("/matches", body).text_at("id")
      == organizer.post("/matches", body).text_at("id")

    // Each member's keys are their own.
    game.both_enter([ball(1)])
    keyed = Game { ..game, umpire: with_key(game.umpire, "same") }
    for _ in 0..2 {
      proposed = game.propose(with_key(game.first, "same"), "insert_before", 1, ball(4))
      expect proposed.int_at("id") == 2 and keyed.decide(proposed, true).body == `{"flags":[]}`
    }

    expect game.score() == "5/0 (0.2)" and game.striker() == "Bea"
  })
}
