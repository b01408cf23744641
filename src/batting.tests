const dot = Delivery { bowler: "Wes" }

fn after(balls: [Delivery], over_length: OverLength = :balls(6)) -> Batting {
  var side = Batting(["Amy", "Bea", "Cat", "Dee"])
  for ball in balls { side.play(ball, over_length) }
  side
}

// Who is on strike, and who is at the other end.
fn ends(balls: [Delivery], over_length: OverLength = :balls(6)) -> Text {
  side = after(balls, over_length)
  "{side.batters[side.striker].name} {side.batters[side.non_striker].name}"
}

test "batters swap after running an odd number, whoever gets the runs" {
  expect ends([Delivery { ..dot, runs: 1 }]) == "Bea Amy"
  expect ends([Delivery { ..dot, runs: 4 }]) == "Amy Bea"
  expect ends([Delivery { ..dot, byes: 3 }]) == "Bea Amy"
  expect ends([Delivery { ..dot, leg_byes: 1 }]) == "Bea Amy"
}

test "a penalty isn't run, so it swaps nobody" {
  illegal = each(delivery.Illegal.all)
  expect ends([Delivery { ..dot, illegal }]) == "Amy Bea"
  expect ends([Delivery { ..dot, illegal, byes: 1 }]) == "Bea Amy"
}

test "an over ends after six legal deliveries" {
  five = List.filled(5, dot)
  wide = Delivery { ..dot, illegal: :wide }
  expect after(five + [wide]).overs() == "0.5" and ends(five + [wide]) == "Amy Bea"
  expect after(five + [wide, dot]).overs() == "1.0" and ends(five + [wide, dot]) == "Bea Amy"
  expect ends(five + [dot, wide]) == "Bea Amy"
  expect ends(five + [Delivery { ..dot, runs: 1 }]) == "Amy Bea"
}

test "an over of any length ends on its last legal delivery" (balls: recount.BallCount) {
  length = OverLength.balls(balls)
  all_but_one = List.filled(balls - 1, dot) + [Delivery { ..dot, illegal: :wide }]
  expect after(all_but_one, length).overs() == "0.{balls - 1}"
  expect ends(all_but_one, length) == "Amy Bea"
  expect after(all_but_one + [dot], length).overs() == "1.0"
  expect ends(all_but_one + [dot], length) == "Bea Amy"
}

test "an over that's counted in deliveries ends on the last, legal or not" {
  count: recount.DeliveryCount = each(1, 2, 7, 30)
  (length, last) = (OverLength.deliveries(count), each(dot, Delivery { ..dot, illegal: :wide }))
  all_but_one = List.filled(count - 1, dot)
  expect after(all_but_one, length).overs() == "0.{count - 1}"
  expect after(all_but_one + [last], length).overs() == "1.0"
  expect ends(all_but_one + [last], length) == "Bea Amy"
}

test "extras go to the team, and to no batter" {
  side = after([
    Delivery { ..dot, illegal: :no_ball, runs: 4 },
    Delivery { ..dot, illegal: :no_ball, leg_byes: 2 },
    Delivery { ..dot, illegal: :wide, byes: 2 },
    Delivery { ..dot, byes: 4 },
  ])
  expect side.batters[0] == Batter { name: "Amy", runs: 4, balls: 3 }
  expect side.extras == Extras { wides: 3, no_balls: 2, byes: 4, leg_byes: 2 } and side.total == 15
}

test "the next batter takes the place of the one who is out" {
  bowled = Delivery { ..dot, out: :striker }
  expect ends([bowled]) == "Cat Bea"
  expect ends(List.filled(5, dot) + [bowled]) == "Bea Cat"
  expect ends([Delivery { ..dot, runs: 1, out: :non_striker }]) == "Cat Amy"
  expect ends([Delivery { ..bowled, crossed: true }]) == "Bea Cat"
  expect not after([bowled, bowled]).is_all_out() and after([bowled, bowled, bowled]).is_all_out()
}
