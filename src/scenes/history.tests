// What the desk and the history show. privacy.tests has what they hide.
import server/scenarios
import ../main { with_server }
import ./helpers { ball, Game, start_game }

with scenarios

// A match whose sheets have been out of step since its first ruling. The first scorer's fourth
// entry and the second's third are waiting, and so is correction 7.
fn realigned_game() -> Game {
  game = start_game()
  game.enter_next(game.first, [ball(1), ball(2), ball(3), ball(4)])
  scenarios.wait(1h)
  game.enter_next(game.second, [ball(2), ball(6)])
  expect game.second.put(game.at("entries/3"), `{"missed":true}`).status() == 201
  expect game.rule(`"first":1`, ball(1)).status() == 201
  expect game.rule(`"first":3,"second":2`, ball(5)).status() == 201
  expect game.decide(game.propose(game.first, "remove", 1), false).status() == 200
  expect game.allow("Xan", 3).status() == 204
  expect game.propose(game.second, "remove", 2, reason: "dead ball").int_at("id") == 7
  game
}

test "the desk says which entries differ, and who proposed what and why" {
  with_server(() => {
    desk = realigned_game().desk()
    expect desk.json_at("difference") == `{"first":4,"second":3,"problems":[]}`
    expect desk.int_at("first_waiting.size") == 1 and desk.int_at("second_waiting.size") == 1
    expect desk.int_at("first_waiting.0.delivery.runs") == 4
    expect desk.json_at("first_waiting.0.missed") == "false"
    expect desk.json_at("second_waiting.0.missed") == "true"

    expect desk.int_at("corrections.size") == 1 and desk.int_at("corrections.0.id") == 7
    expect desk.json_at("corrections.0.change") == `{"type":"remove","line":2}`
    expect desk.text_at("corrections.0.by") == "bo"
    expect desk.text_at("corrections.0.reason") == "dead ball"
    expect desk.int_at("corrections.0.current.runs") == 2
  })
}

test "the history shows each event as it happened, with each scorer's own entry" {
  with_server(() => {
    game = realigned_game()
    shown = game.umpire.get(game.at("history"))
    kinds = ["ruled", "agreed", "ruled", "proposed", "rejected", "granted", "proposed"]
    expect shown.int_at("history.size") == kinds.size
    for at, kind in kinds {
      expect shown.int_at("history.{at}.id") == at + 1
      expect shown.text_at("history.{at}.event.type") == kind
    }

    // Events 2 and 3 each used the entry at this place on the first sheet, and the one before it on
    // the second.
    (first, second) = (game.first.get(game.at("entries")), game.second.get(game.at("entries")))
    for at in 1..=2 {
      expect shown.json_at("history.{at}.event.first") == first.json_at("entries.{at}")
      expect shown.json_at("history.{at}.event.second") == second.json_at("entries.{at - 1}")
    }

    expect first.is_time_near("entries.0.at", -1h) and shown.is_time_near("history.0.at", 0s)
    expect shown.json_at("history.4.event") == `{"type":"rejected","correction":4}`
    expect shown.json_at("history.5.event") == `{"type":"granted","bowler":"Xan","overs":3}`
    expect shown.json_at("history.6.event")
      == `{"type":"proposed","change":{"type":"remove","line":2},"reason":"dead ball","by":"bo"}`
  })
}

test "the history keeps both original entries through a ruling and a correction" {
  with_server(() => {
    game = start_game()
    game.enter_next(game.first, [ball(1)])
    game.enter_next(game.second, [ball(2)])
    expect game.rule(`"first":1,"second":1`, ball(3)).status() == 201
    _ = game.correct("replace", 1, ball(4))
    for person in [game.first, game.second, game.umpire, game.organizer] {
      shown = person.get(game.at("history"))
      expect shown.int_at("history.0.event.first.delivery.runs") == 1
      expect shown.int_at("history.0.event.second.delivery.runs") == 2
      expect shown.int_at("history.0.event.delivery.runs") == 3
      expect shown.text_at("history.1.event.by") == game.first.name
      expect shown.json_at("history.2.event") == `{"type":"approved","correction":2}`
    }
  })
}
