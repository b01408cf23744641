fn dots(bowler: Text, count: Size = 6) -> List<Delivery> { List.filled(count, Delivery { bowler }) }

// Each bowler may bowl two overs. The lines are numbered from 1.
fn card_of(balls: [Delivery], recounts: [Recount] = [], terms: Terms = Terms {}) -> Scorecard {
  allowances = Map<Text, Allowance>.of_pairs([("Wes", 2), ("Xan", 2), ("Yul", 2)])
  lines = List.filled_by(balls.size, at => Line { id: at + 1, delivery: balls[at] })
  replay(["Amy", "Bea", "Cat"], allowances, recounts, terms, lines)
}

fn flags_of(balls: [Delivery], recounts: [Recount] = [], terms: Terms = Terms {}) -> Text {
  card_of(balls, recounts, terms)
    .flags()
    .map(flag => "{flag.bowler} {flag.problem.name} {flag.line}")
    .join(", ")
}

test "bowlers who take turns within their allowance aren't flagged" {
  expect flags_of(dots("Wes") + dots("Xan") + dots("Wes") + dots("Xan")) == ""
}

test "a broken limit is flagged once, where its over begins" {
  expect flags_of(dots("Wes", 12)) == "Wes two_in_a_row 7"
  expect flags_of(dots("Wes") + dots("Xan") + dots("Wes") + dots("Xan") + dots("Wes"))
    == "Wes over_allowance 25"
  expect flags_of(dots("Wes") + dots("Xan") + dots("Wes", 7))
    == "Wes two_in_a_row 19, Wes over_allowance 19"
}

test "any part of an over counts, even a wide" {
  shared_over = dots("Wes", 3) + dots("Xan", 3)
  expect flags_of(shared_over + dots("Yul")) == ""
  expect flags_of(shared_over + dots("Wes")) == "Wes two_in_a_row 7"
  expect flags_of(dots("Wes") + [Delivery { bowler: "Wes", illegal: :wide }])
    == "Wes two_in_a_row 7"
}

test "a bowler is charged with everything but byes and leg byes" {
  card = card_of([
    Delivery { bowler: "Wes", runs: 2 },
    Delivery { bowler: "Wes", leg_byes: 1 },
    Delivery { bowler: "Wes", illegal: :wide, byes: 4 },
    Delivery { bowler: "Wes", illegal: :no_ball, byes: 4 },
  ])
  expect card.bowlers.get("Wes") is some(wes) and wes.runs == 8 and wes.legal_balls == 2
}

test "a delivery after the last wicket is flagged, and doesn't count" {
  wicket = Delivery { bowler: "Wes", out: :striker }
  balls = [wicket, wicket, Delivery { bowler: "Wes", runs: 4 }]
  expect flags_of(balls) == "Wes after_all_out 3" and card_of(balls).batting.total == 0
}

test "a recount puts every later over back with its bowler" {
  length: recount.BallCount = each(1, 5, 7, 9)
  balls = dots("Wes", length) + dots("Xan") + dots("Wes") + dots("Xan")
  recounts = [Recount { over: 1, balls: length }]
  expect flags_of(balls) != "" and flags_of(balls, recounts) == ""

  card = card_of(balls, recounts)
  expect card.batting.overs() == "4.0"
  expect card.bowlers.get("Wes") is some(wes) and wes.overs == [1, 3]
}

test "the latest count for an over stands, whatever order the overs are counted in" {
  recounts = [
    Recount { over: 3, balls: 9 },
    Recount { over: 2, balls: 1 },
    Recount { over: 3, balls: 1 },
    Recount { over: 1, balls: 2 },
    Recount { over: 2, balls: 6 },
  ]
  expect card_of(dots("Wes", 10), recounts).played.map(it => "{it.over}.{it.ball}").join(" ")
    == "1.1 1.2 2.1 2.2 2.3 2.4 2.5 2.6 3.1 4.1"
}

const one_over = Terms { overs_limit: 1 }

test "an innings ends with its last over, as the umpire counted it" {
  (length, bowled): (recount.BallCount, Size) = (each(1, 6, 9), each(0..=10))
  card = card_of(dots("Wes", bowled), [Recount { over: 1, balls: length }], one_over)
  expect card.ending() == if bowled >= length { some(:overs) } else { none }
  expect card.played.size == min(bowled, length)
}

test "lines after the last over count for nobody, and are flagged only for being late" {
  wicket = Delivery { bowler: "Wes", runs: 1, out: :striker }
  balls = dots("Wes") + [wicket, wicket, Delivery { bowler: "Xan", illegal: :wide }]
  expect flags_of(balls, terms: one_over) == "Wes after_end 7, Wes after_end 8, Xan after_end 9"

  (card, at_the_end) = (card_of(balls, terms: one_over), card_of(dots("Wes")))
  expect card.batting == at_the_end.batting and card.bowlers == at_the_end.bowlers
}

test "a side that loses its last wicket to its last ball is all out" {
  wicket = Delivery { bowler: "Wes", out: :striker }
  balls = dots("Wes", 4) + [wicket, wicket] + dots("Xan", 1)
  expect card_of(balls, terms: one_over).ending() == some(:all_out)
  expect flags_of(balls, terms: one_over) == "Xan after_all_out 7"
}

test "the delivery that reaches the target counts in full, and comes before any other ending" {
  wicket = Delivery { bowler: "Wes", out: :striker }
  balls = dots("Wes", 4) + [wicket, Delivery { ..wicket, runs: 3 }] + dots("Xan", 1)
  target = each(1..=4)
  terms = Terms { ..one_over, target }
  card = card_of(balls, terms: terms)
  expect card.ending() == some(if target <= 3 { :target } else { :all_out })
  expect card.batting.total == 3 and flags_of(balls, terms: terms) == "Xan after_all_out 7"
}

test "added deliveries give the score that a replay would, wherever the card stops" {
  (four, wicket) = (Delivery { bowler: "Wes", runs: 4 }, Delivery { bowler: "Wes", out: :striker })
  wide = Delivery { bowler: "Wes", illegal: :wide, byes: 1 }
  balls = [four, wicket, wide] + dots("Wes") + [four, wicket, four]
  recounts = [Recount { over: 1, balls: 5 }]
  (terms, expected) = each(
    (Terms {}, Score { total: 10, wickets: 2, overs: "1.5" }),
    (one_over, Score { total: 6, wickets: 1, overs: "1.0" }),
    (Terms { overs_limit: 2, target: 5 }, Score { total: 6, wickets: 1, overs: "0.2" }),
  )
  booked = each(0..=balls.size)
  expect card_of(balls[..booked], recounts, terms).score_with(balls[booked..]) == expected
  expect card_of(balls, recounts, terms).score_with([]) == expected
}
