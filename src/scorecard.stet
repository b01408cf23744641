// Replays an innings from its first delivery. Nothing here is stored, so after a correction or a
// recount the strike, the overs, the end and the flags can't be out of date.
import json { Json }
import ./batting { Batting }
import ./bowling { Bowler, Flag, Problem }
import ./delivery { Delivery }
import ./fixture { Allowance, Name, Players }
import ./laws {
  counted_in, ending_after, ends_after, extended, has_problem, is_deserved, late_problem, length_of,
  over_after, overs_of, position_after, runs_of, total_of, wickets_in,
}
import ./recount { over_length, Recount }
import ./terms { Ending, Terms }

// A delivery in the official book. Its id stays the same whatever is added or removed before it.
pub data Line is Json { id: Int, delivery: Delivery }

// A line, with what the replay worked out for it. `over` and `ball` count from 1, and an illegal
// delivery has the same `ball` as the next in its over.
pub data Played is Json {
  line: Int,
  over: Int,
  ball: Int,
  striker: Text,
  non_striker: Text,
  delivery: Delivery,
}

pub data Score is Json { total: Int, wickets: Int, overs: Text }

pub type Scorecard {
  pub readonly batting: Batting,
  pub readonly bowlers: Map<Text, Bowler>,
  pub readonly recounts: List<Recount>,
  pub readonly terms: Terms,
  pub readonly played: List<Played> = [],

  // Lines that come after the innings' end, as when a correction adds an earlier wicket.
  pub readonly uncounted: List<Line> = [],

  // The lines that count, and the names in the batting order.
  pub readonly counted: ProofOnly<List<Line>> = proof_only([]),
  pub readonly order: ProofOnly<List<Name>>,
}
  claim @played.size == @counted.size and every at, each in @played {
    each.line == @counted[at].id and each.delivery == @counted[at].delivery
  }
  claim @batting.batters.size == @order.size
    and every place, batter in @batting.batters { batter.name == @order[place] }
  claim @batting.wickets == wickets_in(@counted)

  // The batters who are in, and the names on each delivery, are those that the rules put there.
  claim @batting.striker == ends_after(@counted, @recounts).striker
    and @batting.non_striker == ends_after(@counted, @recounts).non_striker
  claim every at, each in @played {
    @order.get(ends_after(@counted[..at], @recounts).striker) == each.striker
      and @order.get(ends_after(@counted[..at], @recounts).non_striker) == each.non_striker
  }

  // Each batter has just the runs that came off the bat while they were on strike.
  claim every place, batter in @batting.batters {
    batter.runs == runs_of(@counted, @recounts, place)
  }

  // The lines that are left out are just those after the innings' end.
  claim every at in 0..@counted.size {
    ending_after(@counted[..at], @recounts, @order.size, @terms) is none
  }
  claim @uncounted.is_empty() or ending_after(@counted, @recounts, @order.size, @terms) is not none
  claim @counted == counted_in(@counted + @uncounted, @recounts, @order.size, @terms)

  // The total is exactly what was scored off the deliveries that count.
  claim @batting.total == @played.sum(each => each.delivery.total())
  claim @batting.total == total_of(@counted)

  // The over and the ball, now and on each delivery, follow from those that came before.
  claim @batting.finished_overs + 1 == over_after(@counted, @recounts)
    and @batting.balls_since + 1 == position_after(@counted, @recounts).ball
    and @batting.deliveries_since + 1 == position_after(@counted, @recounts).delivery
  claim every at, each in @played {
    each.over == over_after(@counted[..at], @recounts)
      and each.ball == position_after(@counted[..at], @recounts).ball
  }

  // No over is cut short or runs on: each finished one shows just the deliveries that it's due.
  claim every over: Int {
    legal = @played.count(each => each.over == over and each.delivery.illegal is none)
    all = @played.count(each => each.over == over)
    if 1 <= over <= @batting.finished_overs {
      match length_of(over, @recounts) {
        :balls(due) => legal == due
        :deliveries(due) => all == due
      }
    } else if over == @batting.finished_overs + 1 {
      legal == @batting.balls_since and all == @batting.deliveries_since
    } else {
      legal == 0 and all == 0
    }
  }

  // Each delivery is counted toward its bowler's limits.
  claim every each in @played {
    @bowlers.get(each.delivery.bowler) is some(bowler) and bowler.overs.has(each.over)
  }

  // No bowler is charged with any other over, or flagged for a limit that they didn't break.
  claim every name, bowler in @bowlers { bowler.overs == overs_of(@counted, @recounts, name) }
  claim every name, bowler in @bowlers {
    every flag in bowler.flags {
      flag.bowler == name
        and is_deserved(flag, @counted, @recounts, @order.size, @terms, bowler.allowance)
    }
  }

// Whether a flag is for a limit that was really broken, or for a line after the innings' end.
pub spec fn Scorecard.deserves(self, flag: Flag) -> Bool {
  if flag.problem is :after_all_out | :after_end {
    return ending_after(@counted, @recounts, @order.size, @terms) is not none
      and flag.problem == late_problem(@counted, @order.size)
      and any line in @uncounted { line.id == flag.line and line.delivery.bowler == flag.bowler }
  }

  @bowlers.get(flag.bowler) is some(bowler)
    and is_deserved(flag, @counted, @recounts, @order.size, @terms, bowler.allowance)
}

// Whether these are all the flags that the card should have, and no other.
pub spec fn Scorecard.has_flags(self, flags: [Flag]) -> Bool {
  (every flag in flags { @deserves(flag) })
    and (every _, bowler in @bowlers {
      every flag in bowler.flags { flags.has(flag) }
    })
    and every line in @uncounted {
      any flag in flags {
        flag.problem == late_problem(@counted, @order.size) and flag.line == line.id
      }
    }
}

// `allowances` has everyone in the fielding team.
pub fn replay(
  batters: Players,
  allowances: Map<Text, Allowance>,
  recounts: [Recount],
  terms: Terms,
  lines: [Line],
) -> Scorecard {
  // Every line is on the card, in order.
  claim result.counted + result.uncounted == lines and result.order == batters
  claim result.played.size + result.uncounted.size == lines.size
  claim every at, each in result.played {
    each.line == lines[at].id and each.delivery == lines[at].delivery
  }

  claim result.recounts == recounts and result.terms == terms

  // Each bowler is held to the allowance that they were given.
  claim every name: Text { result.bowlers.get(name)?.allowance == allowances.get(name) }

  var bowlers = Map<Text, Bowler>()
  for name, allowance in allowances { bowlers[name] = Bowler(allowance) }
  var card = Scorecard {
    batting: Batting(batters),
    bowlers,
    recounts,
    terms,
    order: proof_only(batters),
  }

  for done, line in lines {
    invariant card.counted + card.uncounted == lines[..done] and card.order == batters
    invariant card.recounts == recounts and card.terms == terms
    invariant every name: Text { card.bowlers.get(name)?.allowance == allowances.get(name) }

    card.play(line)
  }

  card
}

// Why the innings has ended, if it has.
pub fn Scorecard.ending(self) -> Ending? {
  claim result == ending_after(@counted, @recounts, @order.size, @terms)

  ending_of(@batting, @terms)
}

fn ending_of(side: Batting, terms: Terms) -> Ending? {
  if terms.target is some(target) and side.total >= target { return :target }
  if side.is_all_out() { return :all_out }
  if terms.overs_limit is some(limit) and side.finished_overs >= limit { return :overs }
  none
}

// The lines that would count, if these deliveries were added to the card's end.
pub spec fn Scorecard.counted_with(self, balls: [Delivery]) -> [Line] {
  counted_in(extended(@counted + @uncounted, balls), @recounts, @order.size, @terms)
}

// Whether it has the runs, wickets and overs of just these lines.
pub spec fn Score.is_after(self, lines: [Line], recounts: [Recount]) -> Bool {
  next = position_after(lines, recounts)
  @total == total_of(lines)
    and @wickets == wickets_in(lines)
    and next.over <= Int.max_value()
    and @overs == batting.overs_text(next.over - 1, next.ball - 1)
}

// The score that the card would show with these deliveries added to its end. Bowlers play no part.
pub fn Scorecard.score_with(self, balls: [Delivery]) -> Score {
  claim result.is_after(@counted_with(balls), @recounts)

  // It's never behind the card, and it's the same if there's nothing to add or the innings has
  // ended.
  claim result.total >= @batting.total and result.wickets >= @batting.wickets
  claim if balls.is_empty() or @ending() is not none {
    result == Score { total: @batting.total, wickets: @batting.wickets, overs: @batting.overs() }
  }

  var side = copy @batting
  for done, ball in balls {
    invariant side.total == total_of(@counted_with(balls[..done]))
      and side.wickets == wickets_in(@counted_with(balls[..done]))
    invariant side.finished_overs + 1 == over_after(@counted_with(balls[..done]), @recounts)
      and side.balls_since + 1 == position_after(@counted_with(balls[..done]), @recounts).ball
      and side.deliveries_since + 1
        == position_after(@counted_with(balls[..done]), @recounts).delivery
    invariant side.batters.size == @order.size

    if ending_of(side, @terms) is none { side.play(ball, over_length(@recounts, side.over())) }
  }

  Score { total: side.total, wickets: side.wickets, overs: side.overs() }
}

// What a line after the innings' end is flagged for.
fn Scorecard.lateness(self) -> Problem {
  if @batting.is_all_out() { :after_all_out } else { :after_end }
}

// What the next line would be flagged for, if it were this delivery.
pub fn Scorecard.problems_with(self, ball: Delivery) -> List<Problem> {
  spec allowance = @bowlers.get(ball.bowler)?.allowance else 0
  claim every problem: Problem {
    result.has(problem)
      == has_problem(@counted, @recounts, @order.size, @terms, ball.bowler, allowance, problem)
  }

  claim every problem in result {
    has_problem(@counted, @recounts, @order.size, @terms, ball.bowler, allowance, problem)
  }

  if @ending() is not none { return [@lateness()] }
  bowler = @bowlers.get(ball.bowler) else panic("a bowler is in the fielding team")
  bowler.problems_in(@batting.over())
}

pub fn Scorecard.play(edit self, line: Line) {
  claim @counted + @uncounted == old @counted + old @uncounted + [line] and @order == old @order
  claim @recounts == old @recounts and @terms == old @terms
  claim every name: Text {
    @bowlers.get(name)?.allowance == (old @bowlers).get(name)?.allowance
  }

  if @ending() is not none { return @uncounted.push(line) }

  @counted = proof_only(@counted + [line])
  over = @batting.over()
  @played.push(Played {
    line: line.id,
    over,
    ball: @batting.ball_in_over(),
    striker: @batting.batters[@batting.striker].name,
    non_striker: @batting.batters[@batting.non_striker].name,
    delivery: line.delivery,
  })

  edit bowler = @bowlers.get(line.delivery.bowler) else panic("a bowler is in the fielding team")
  bowler.bowl(line.id, over, line.delivery)
  @batting.play(line.delivery, over_length(@recounts, over))
}

// All that the umpire should look at, in the order of the overs.
pub fn Scorecard.flags(self) -> List<Flag> {
  claim @has_flags(result)

  var flags = List<Flag>()
  for _, bowler in @bowlers { flags.extend(bowler.flags) }
  flags.sort_by(flag => flag.over)
  for line in @uncounted {
    invariant every flag in flags { @deserves(flag) }

    flags.push(Flag {
      problem: @lateness(),
      line: line.id,
      bowler: line.delivery.bowler,
      over: @batting.over(),
    })
  }

  flags
}
