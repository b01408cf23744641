fn dots(bowler: Text, count: Size = 6) -> List<Delivery> { List.filled(count, Delivery { bowler }) }

// Each bowler may bowl two overs. The lines are numbered from 1.
fn card_of(balls: [Delivery]) -> Scorecard {
  allowances = Map<Text, Allowance>.of_pairs([("Wes", 2), ("Xan", 2), ("Yul", 2)])
  lines = List.filled_by(balls.size, at => Line { id: at + 1, delivery: balls[at] })
  replay(["Amy", "Bea", "Cat"], allowances, lines)
}

fn flags_of(balls: [Delivery]) -> Text {
  card_of(balls).flags().map(flag => "{flag.bowler} {flag.problem.name} {flag.line}").join(", ")
}

test "bowlers who take turns within their allowance aren't flagged" {
  expect flags_of(dots("Wes") + dots("Xan") + dots("Wes") + dots("Xan")) == ""
}

test "a broken limit is flagged once, where its over begins" {
  expect flags_of(dots("Wes", 12)) == "Wes two_in_a_row 7"
  expect flags_of(dots("Wes") + dots("Xan") + dots("Wes") + dots("Xan") + dots("Wes"))
    == "Wes over_allowance 25"
  expect flags_of(dots("Wes") + dots("Xan") + dots("Wes", 7))
    == "Wes two_in_a_row 19, Wes over_allowance 19"
}

test "any part of an over counts, even a wide" {
  shared_over = dots("Wes", 3) + dots("Xan", 3)
  expect flags_of(shared_over + dots("Yul")) == ""
  expect flags_of(shared_over + dots("Wes")) == "Wes two_in_a_row 7"
  expect flags_of(dots("Wes") + [Delivery { bowler: "Wes", illegal: :wide }])
    == "Wes two_in_a_row 7"
}

test "a bowler is charged with everything but byes and leg byes" {
  card = card_of([
    Delivery { bowler: "Wes", runs: 2 },
    Delivery { bowler: "Wes", leg_byes: 1 },
    Delivery { bowler: "Wes", illegal: :wide, byes: 4 },
    Delivery { bowler: "Wes", illegal: :no_ball, byes: 4 },
  ])
  expect card.bowlers.get("Wes") is some(wes) and wes.runs == 8 and wes.legal_balls == 2
}

test "a delivery after the last wicket is flagged, and doesn't count" {
  wicket = Delivery { bowler: "Wes", out: :striker }
  balls = [wicket, wicket, Delivery { bowler: "Wes", runs: 4 }]
  expect flags_of(balls) == "Wes after_all_out 3" and card_of(balls).batting.total == 0
}
