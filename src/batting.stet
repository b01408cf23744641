// The batting side's score, who is on strike, and how far the overs have got.
import json { Json }
import ./delivery { Delivery }
import ./fixture { Players }
import ./recount { OverLength }

pub data Batter is Json { name: Text, runs: Int = 0, balls: Int = 0, is_out: Bool = false }
pub data Extras is Json { wides: Int = 0, no_balls: Int = 0, byes: Int = 0, leg_byes: Int = 0 }

// `striker` and `non_striker` are places in the batting order. After the last wicket, one of them
// is past its end.
pub type Batting {
  pub readonly batters: List<Batter>,
  pub readonly striker: Size = 0,
  pub readonly non_striker: Size = 1,
  pub readonly wickets: Size = 0,
  pub readonly finished_overs: Size = 0,
  pub readonly balls_since: Size = 0,       // the legal deliveries since the last of those
  pub readonly deliveries_since: Size = 0,  // and all of them, legal or not
  pub readonly extras: Extras = Extras {},
  pub readonly total: Int = 0,
}
  // The batters' runs plus the extras equal the team's total.
  claim @batters.sum(batter => batter.runs)
      + @extras.wides
      + @extras.no_balls
      + @extras.byes
      + @extras.leg_byes
    == @total

  // Two different batters are in, and nobody who is out bats again.
  claim @striker != @non_striker and max(@striker, @non_striker) <= @wickets + 1
  claim every place, batter in @batters {
    batter.is_out == (place <= @wickets + 1 and place != @striker and place != @non_striker)
  }

pub fn Batting.new(players: Players) -> Batting {
  Batting { batters: players.map(name => Batter { name }) }
}

pub fn Batting.is_all_out(self) -> Bool { @wickets + 1 >= @batters.size }

// The over that the next delivery belongs to, counting from 1.
pub fn Batting.over(self) -> Int { @finished_overs + 1 }

// Its place in that over, counting from 1.
pub fn Batting.ball_in_over(self) -> Int { @balls_since + 1 }

// The overs bowled so far, as in "3.2" for three overs and two legal deliveries.
pub fn Batting.overs(self) -> Text { overs_text(@finished_overs, @balls_since) }

pub fn overs_text(finished: Int, balls_since: Int) -> Text { "{finished}.{balls_since}" }

// `over_length` is that of the over which this delivery belongs to.
pub fn Batting.play(edit self, ball: Delivery, over_length: OverLength) {
  require not @is_all_out()

  // The total gains every run and a penalty, and only the striker gains the runs off the bat.
  claim @total
    == old @total + ball.runs + ball.byes + ball.leg_byes + if ball.illegal is none { 0 } else { 1 }
  claim @batters.size == old @batters.size
  claim every place, batter in @batters {
    batter.runs == (old @batters)[place].runs + if place == old @striker { ball.runs } else { 0 }
  }

  // The batting order stays as it is.
  claim every place, batter in @batters { batter.name == (old @batters)[place].name }

  // Only a legal delivery counts toward the over, unless its length is in deliveries.
  spec ends_over = match over_length {
    :balls(legal) => ball.illegal is none and (old @balls_since) + 1 == legal
    :deliveries(all) => (old @deliveries_since) + 1 == all
  }

  claim @deliveries_since == if ends_over { 0 } else { old @deliveries_since + 1 }
  claim @finished_overs == old @finished_overs + if ends_over { 1 } else { 0 }
  claim @balls_since
    == if ends_over {
      0
    } else {
      old @balls_since + if ball.illegal is none { 1 } else { 0 }
    }

  // The next in the order replaces whoever is out. The two swap once for each run, once if they
  // crossed, and once at the end of an over.
  spec newcomer = (old @wickets) + 2
  spec facing = if ball.out == some(:striker) { newcomer } else { old @striker }
  spec other = if ball.out == some(:non_striker) { newcomer } else { old @non_striker }
  spec swaps = ball.runs
    + ball.byes
    + ball.leg_byes
    + (if ball.crossed { 1 } else { 0 })
    + (if ends_over { 1 } else { 0 })
  claim @striker == if swaps % 2 == 0 { facing } else { other }
  claim @non_striker == if swaps % 2 == 0 { other } else { facing }
  claim @wickets == old @wickets + if ball.out is none { 0 } else { 1 }

  @total += ball.total()
  @batters[@striker].runs += ball.runs
  if ball.illegal != some(:wide) { @batters[@striker].balls += 1 }
  @extras.add(ball)

  if ball.out is some(end) {
    edit dismissed = if end is :striker { @striker } else { @non_striker }
    @batters[dismissed].is_out = true
    @wickets += 1
    dismissed = @wickets + 1
  }

  if ball.runs_run() % 2 == 1 { swap(edit @striker, edit @non_striker) }
  if ball.crossed { swap(edit @striker, edit @non_striker) }

  @deliveries_since += 1
  if ball.is_legal() { @balls_since += 1 }
  is_finished = match over_length {
    :balls(legal) => ball.is_legal() and @balls_since == legal
    :deliveries(all) => @deliveries_since == all
  }

  if is_finished {
    @finished_overs += 1
    @balls_since = 0
    @deliveries_since = 0
    swap(edit @striker, edit @non_striker)
  }
}

// Whatever is run off a wide is scored as wides.
fn Extras.add(edit self, ball: Delivery) {
  if ball.illegal == some(:wide) {
    @wides += 1 + ball.byes
    return
  }

  if ball.illegal == some(:no_ball) { @no_balls += 1 }
  @byes += ball.byes
  @leg_byes += ball.leg_byes
}
