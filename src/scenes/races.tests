// Several people act at once. `simulate(only: [], …)` runs many times, with the server's tasks in a
// different order.
import tasks
import server/scenarios
import ../main { with_server }
import ./helpers { ball, elms_win, overrun_chase, short_over_game, start_game }

with scenarios

test "when both scorers enter at once, each delivery joins the book once" {
  with_server(() => {
    game = start_game()
    scorers = [game.first, game.second, game.first]
    simulate(only: [], () => {
      _ = tasks.map_index(3, who => {
        for number in 1..=2 {
          expect game.enter(scorers[who], number, ball(number)).status() is 200 | 201
        }
      })
    })

    expect game.score() == "3/0 (0.2)" and game.striker() == "Bea"
  })
}

test "when two rulings or two approvals race, only one of each succeeds" {
  with_server(() => {
    game = start_game()
    game.enter_next(game.first, [ball(2), ball(4), ball(0)])
    game.enter_next(game.second, [ball(2), ball(6), ball(1)])
    proposed = game.propose(game.first, "insert_before", 1, ball(1))
    statuses = simulate(only: [], () => tasks.map_index(4, i => {
      if i < 2 {
        game.rule(`"first":2,"second":2`, ball(4)).status()
      } else {
        game.decide(proposed, true).status()
      }
    }))

    expect statuses.sorted() == [200, 201, 409, 409]
      and game.score() == "7/0 (0.3)"
      and game.striker() == "Bea"
  })
}

test "when the approvals of two corrections that clash race, only one succeeds" {
  with_server(() => {
    game = start_game()
    game.both_enter([ball(1)])
    proposed =
      [game.first, game.second].map(scorer => game.propose(scorer, "insert_before", 1, ball(4)))
    statuses =
      simulate(only: [], () => tasks.map_index(2, who => game.decide(proposed[who], true).status()))
    expect statuses.sorted() == [200, 409] and game.score() == "5/0 (0.2)"
  })
}

test "a recount that races with both scorers still releases their entries, once" {
  with_server(() => {
    game = short_over_game()
    scorers = [game.first, game.second]
    statuses = simulate(only: [], () => tasks.map_index(3, who => {
      if who == 2 { return game.recount(1, 5).status() }
      game.enter(scorers[who], 8, ball(1, "Xan")).status()
    }))

    expect statuses == [201, 201, 200] and game.score() == "5/0 (1.3)" and game.striker() == "Amy"
  })
}

test "a new target that races with both scorers still releases their entries, once" {
  with_server(() => {
    (oaks, elms) = overrun_chase()
    (scorers, proposed) =
      ([elms.first, elms.second], oaks.propose(oaks.first, "replace", 3, ball(4)))
    statuses = simulate(only: [], () => tasks.map_index(3, who => {
      if who == 2 { return oaks.decide(proposed, true).status() }
      elms.enter(scorers[who], 5, ball(3, "Amy")).status()
    }))

    expect statuses == [201, 201, 200] and elms.outcome() == elms_win(2)
    expect elms.score() == `16/0 (0.5) overs_limit=1 target=15 ended="target"`
  })
}
