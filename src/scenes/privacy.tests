// What a scorer mustn't learn of the other's entries, or of someone else's reasons.
import json
import server/scenarios { TestClient }
import server/two_worlds
import ../main { with_server }
import ./helpers { ball, balls, count, Game, order, refusal, Setup, start_game }

with scenarios

test "a scorer isn't shown an entry that they have none to set beside" {
  with_server(() => {
    game = start_game()
    game.enter_next(game.first, [ball(1, "Yul")])
    game.enter_next(game.second, [ball(2)])
    expect game.umpire.post(game.at("rulings"), `{"first":1,"discard":true}`).status() == 201
    expect not game.second.get(game.at("history")).contains("Yul")
    for person in [game.first, game.umpire] {
      expect person.get(game.at("history")).contains("Yul")
    }

    expect game.first.get(game.at("entries")).int_at("waiting_from") == 2
    expect game.second.get(game.at("entries")).int_at("waiting_from") == 1
  })
}

test "the reply to a new entry doesn't say what the other scorer has entered" {
  with_server(() => {
    game = start_game()
    if each(true, false) {
      others = each("\{\"delivery\":{ball(4)}}", "\{\"delivery\":{ball(6)}}", `{"missed":true}`)
      expect game.second.put(game.at("entries/1"), others).status() == 201
    }

    reply = game.enter(game.first, 1, ball(4))
    expect reply.status() == 201 and reply.body == `{"number":1}`
  })
}

test "organizing the match doesn't show a scorer the other's entry" {
  with_server(() => {
    by_first = each(true, false)
    game = start_game(Setup { length: 20, organizer: if by_first { "ann" } else { "bo" } })
    (other, seat) = if by_first { (game.second, "second") } else { (game.first, "first") }
    game.enter_next(other, [ball(1, "Yul"), ball(2, "Yul")])
    game.enter_next(game.organizer, [ball(4)])
    expect game.umpire.post(game.at("rulings"), "\{\"{seat}\":1,\"discard\":true}").status() == 201
    expect refusal(game.organizer.get(game.at("desk"))) == "403 not_allowed"
    for page in ["entries", "history"] {
      expect not game.organizer.get(game.at(page)).contains("Yul")
    }
  })
}

// Sends every kind of entry that adds nothing to the sheet of a scorer who has entered one single.
// Some of them guess that the other scorer has recorded a four.
fn Game.enter_in_vain(self, scorer: TestClient) {
  expect @enter(scorer, 1, ball(1)).status() == 200
  expect refusal(@enter(scorer, 1, ball(4))) == "409 already_entered"
  for number in [0, 3] {
    expect refusal(@enter(scorer, number, ball(4))) == "409 out_of_order"
  }

  expect refusal(@enter(scorer, 2, ball(4, "Amy"))) == "400 unknown_bowler"
}

// Sends the umpire's requests that two_worlds can't make up by itself.
fn Game.umpire_in_vain(self, outsider: TestClient) {
  expect outsider.post(@at("overs"), count(1, 5)).status() == 403
  expect outsider.post(@at("order"), order(["Bea", "Amy", "Cat"])).status() == 403
}

// Whom an entry is hidden from: the other scorer, that scorer as the organizer too, or an organizer
// who doesn't score. The last is shown the live score, so their two worlds have the same one.
type Outsider = scorer | organizing_scorer | organizer

// A scene with both a fourth person and a scorer's vain entries is more than two_worlds can hold. A
// match that a scorer organizes has a length, and so a result to read.
fn Outsider.setup(self, is_first: Bool) -> Setup {
  match self {
    :scorer => Setup { length: 20, organizer: if is_first { "bo" } else { "ann" } }
    :organizing_scorer => Setup { length: 20, organizer: if is_first { "ann" } else { "bo" } }
    :organizer => Setup {}
  }
}

// The next three tests each run in two worlds, which differ only in one scorer's entry. The
// outsider then tries every route, and must be sent the same in both.
test "a scorer can't tell whether the other has made an entry" {
  set_time_limit(5m)
  (swapped, who) = (each(false, true), each(Outsider.all))
  two_worlds.run(
    with_server,
    worlds => {
      game = start_game(who.setup(is_first: swapped))
      (ahead, behind) = if swapped { (game.second, game.first) } else { (game.first, game.second) }
      outsider = if who is :organizer { game.organizer } else { behind }
      game.both_enter([ball(1)])
      _ = worlds.secretly(owner: ahead, outsiders: [outsider], () => {
        if who is :organizer { return ahead.put(game.at("entries/2"), `{"missed":true}`) }
        game.enter(ahead, 2, ball(4))
      })

      _ = outsider.post(game.at("rulings"), `{"first":2,"second":2,"discard":true}`)
      game.umpire_in_vain(outsider)
      game.enter_in_vain(behind)
      expect game.allow("Wes", 1).status() == 204
      worlds.also_get(game.pages())
    },
    // After a new entry, the book rightly shows that both have made one. So the scene sends the
    // other kinds itself, and a plain test above has the reply to a new one.
    except: ["PUT /matches/:id/innings/:innings/entries/:number"],
  )
}

// The second scorer's entry is compared once, and then turns out to be for a delivery that the
// first has yet to record. So a difference mustn't show either scorer what the other wrote. There's
// a scene that ends at each stage, since one that also reads the pages midway is more than
// two_worlds can hold.
fn hides_differing_entry(who: Outsider, realigns: Bool) {
  // Until the ruling, it has no ruling to copy and no line to correct.
  innings = "POST /matches/:id/innings/:innings"
  untried: List<Text> = if realigns { [] } else { ["{innings}/rulings", "{innings}/corrections"] }
  two_worlds.run(
    with_server,
    worlds => {
      game = start_game(who.setup(is_first: true))
      outsider = if who is :organizer { game.organizer } else { game.first }

      // Only after the ruling does the second sheet have more waiting, and so give the live score.
      other = if who is :organizer and realigns { `{"bowler":"Xan","byes":4}` } else { ball(6) }
      game.enter_next(game.first, [ball(1)])
      _ = worlds.secretly_either(
        owner: game.second,
        outsiders: [outsider],
        () => game.enter(game.second, 1, ball(4)),
        () => game.enter(game.second, 1, other),
      )
      if who is not :organizer { game.enter_in_vain(game.first) }
      if realigns {
        expect game.rule(`"first":1`, ball(1)).status() == 201
        if who is not :organizer { game.enter_in_vain(game.first) }
      }

      game.umpire_in_vain(outsider)
      worlds.also_get(game.pages())
    },
    except: untried.map(route => route[..]),
  )
}

test "an entry stays hidden during a difference" {
  set_time_limit(10m)
  hides_differing_entry(each(Outsider.all), realigns: false)
}

test "an entry stays hidden through a difference and a realignment" {
  set_time_limit(10m)
  hides_differing_entry(each(Outsider.all), realigns: true)
}

const telltale = "the four was the next ball"

test "a scorer sees only their own reasons, before and after the decision" {
  with_server(() => {
    game = start_game(
      each(Setup {}, Setup { length: 20, organizer: "ann" }, Setup { length: 20, organizer: "bo" })
    )
    game.both_enter(balls([4, 4, 4]))
    game.enter_next(game.first, [ball(4)])

    // Even that someone gave no reason is hidden.
    (authors, reason) = ([game.first, game.second, game.umpire], each(telltale, ""))
    proposals =
      List.filled_by(3, at => game.propose(authors[at], "replace", at + 1, ball(0), reason))
    if each(none, some(true), some(false)) is some(approve) {
      for proposed in proposals { expect game.decide(proposed, approve).status() == 200 }
    }

    dot = `{"bowler":"Wes","runs":0,"byes":0,"leg_byes":0,"crossed":false}`
    for reader in [game.first, game.second, game.umpire, game.organizer] {
      shown = reader.get(game.at("history"))
      for at, author in authors {
        event = "history.{at + 3}.event"
        may_see = reader.name is "olga" | "uma" or reader.name == author.name
        expect shown.json_at("{event}.reason") == if may_see { json.quote(reason) } else { "null" }
        expect shown.text_at("{event}.by") == author.name
        expect shown.json_at("{event}.change.delivery") == dot
      }
    }
  })
}

test "nothing that a scorer is sent depends on someone else's reason" {
  set_time_limit(5m)
  by_umpire = each(false, true)
  two_worlds.run(with_server, worlds => {
    game = start_game(Setup { length: 20, organizer: "bo" })
    author = if by_umpire { game.umpire } else { game.first }
    game.both_enter([ball(4)])
    proposed = worlds.secretly_either(
      owner: author,
      outsiders: [game.second],
      () => game.propose(author, "replace", 1, ball(0), telltale),
      () => game.propose(author, "replace", 1, ball(0), ""),
    )
    for page in game.pages() { _ = game.second.get(page) }
    expect game.second.post(game.at("rulings"), `{"first":2,"discard":true}`).status() == 403
    expect game.second.post(game.at("revisions"), `{"overs":1}`).status() == 403
    game.umpire_in_vain(game.second)
    expect game.decide(proposed, true).status() == 200
    worlds.also_get(game.pages())
  })
}
