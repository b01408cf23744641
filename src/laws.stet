// The spec's rules of play, said slowly and plainly of a list of lines and the umpire's recounts.
// Only claims use these, and they call none of the code that they judge.
import ./bowling { Flag, Problem }
import ./delivery { Delivery }
import ./recount { OverLength, Recount }
import ./scorecard { Line }
import ./terms { Ending, Terms }

pub spec fn wickets_in(lines: [Line]) -> Int { lines.count(line => line.delivery.out is not none) }

// Every run, and one for each illegal delivery.
pub spec fn total_of(lines: [Line]) -> Int {
  lines.sum(
    line => line.delivery.runs
      + line.delivery.byes
      + line.delivery.leg_byes
      + if line.delivery.illegal is none { 0 } else { 1 }
  )
}

pub spec fn legal_balls_in(lines: [Line]) -> Int {
  lines.count(line => line.delivery.illegal is none)
}

// An over is as long as the umpire last said, or else has six legal deliveries.
pub spec fn length_of(over: Int, recounts: [Recount]) -> OverLength {
  claim result == :balls(6) or any count in recounts {
    count.over == over and match result {
      :balls(legal) => count.balls == some(legal)
      :deliveries(all) => count.deliveries == some(all)
    }
  }

  last = recounts.last() else return :balls(6)
  if last.over == over and last.deliveries is some(all) { return :deliveries(all) }
  if last.over == over and last.balls is some(legal) { return :balls(legal) }
  length_of(over, recounts[..recounts.size - 1])
}

// An over, and a place among its legal deliveries and among all of them. Each counts from 1.
pub spec data Position { over: Int, ball: Int, delivery: Int }

// Where the delivery after these lines belongs. An over ends as soon as it has its length.
pub spec fn position_after(lines: [Line], recounts: [Recount]) -> Position {
  claim result.over >= 1 and 1 <= result.ball <= result.delivery
  claim match length_of(result.over, recounts) {
    :balls(legal) => result.ball <= legal
    :deliveries(all) => result.delivery <= all
  }

  last = lines.last() else return Position { over: 1, ball: 1, delivery: 1 }
  was = position_after(lines[..lines.size - 1], recounts)
  is_legal = last.delivery.illegal is none
  ends_over = match length_of(was.over, recounts) {
    :balls(legal) => is_legal and was.ball == legal
    :deliveries(all) => was.delivery == all
  }

  if ends_over { return Position { over: was.over + 1, ball: 1, delivery: 1 } }
  Position {
    over: was.over,
    ball: was.ball + if is_legal { 1 } else { 0 },
    delivery: was.delivery + 1,
  }
}

pub spec fn over_after(lines: [Line], recounts: [Recount]) -> Int {
  position_after(lines, recounts).over
}

// With no recounts, every over is six legal deliveries.
pub proof fn overs_are_six_without_recounts(lines: [Line]) {
  claim over_after(lines, []) == legal_balls_in(lines) / 6 + 1
    and position_after(lines, []).ball == legal_balls_in(lines) % 6 + 1
}

// Why an innings has ended, if just these lines count.
pub spec fn ending_after(
  lines: [Line],
  recounts: [Recount],
  team_size: Int,
  terms: Terms,
) -> Ending? {
  if terms.target is some(target) and total_of(lines) >= target { return :target }
  if wickets_in(lines) + 1 >= team_size { return :all_out }
  if terms.overs_limit is some(last) and over_after(lines, recounts) > last { return :overs }
  none
}

// The lines that count: the one that ends the innings, and all that come before it.
pub spec fn counted_in(lines: [Line], recounts: [Recount], team_size: Int, terms: Terms) -> [Line] {
  last = lines.last() else return []
  earlier = counted_in(lines[..lines.size - 1], recounts, team_size, terms)
  if ending_after(earlier, recounts, team_size, terms) is none { earlier + [last] } else { earlier }
}

// These lines, and then one for each of the deliveries. No rule of play looks at a line's id.
pub spec fn extended(lines: [Line], balls: [Delivery]) -> [Line] {
  last = balls.last() else return lines
  extended(lines, balls[..balls.size - 1]) + [Line { id: 0, delivery: last }]
}

// The one problem that a line has, if the innings ended with these.
pub spec fn late_problem(lines: [Line], team_size: Int) -> Problem {
  if wickets_in(lines) + 1 >= team_size { :after_all_out } else { :after_end }
}

// Places in the batting order, counting from 0.
pub spec data Ends { striker: Int, non_striker: Int }

// Who is at each end after these lines. The next in the order replaces whoever is out. The two swap
// once for each run, once if they crossed, and once at the end of an over.
pub spec fn ends_after(lines: [Line], recounts: [Recount]) -> Ends {
  last = lines.last() else return Ends { striker: 0, non_striker: 1 }
  (earlier, ball) = (lines[..lines.size - 1], last.delivery)
  was = ends_after(earlier, recounts)
  newcomer = wickets_in(earlier) + 2
  facing = if ball.out == some(:striker) { newcomer } else { was.striker }
  other = if ball.out == some(:non_striker) { newcomer } else { was.non_striker }
  swaps = ball.runs
    + ball.byes
    + ball.leg_byes
    + (if ball.crossed { 1 } else { 0 })
    + (if over_after(lines, recounts) != over_after(earlier, recounts) { 1 } else { 0 })
  if swaps % 2 == 0 {
    Ends { striker: facing, non_striker: other }
  } else {
    Ends { striker: other, non_striker: facing }
  }
}

// The runs off the bat that these lines give the batter at this place in the order.
pub spec fn runs_of(lines: [Line], recounts: [Recount], place: Int) -> Int {
  last = lines.last() else return 0
  earlier = lines[..lines.size - 1]
  runs_of(earlier, recounts, place)
    + if ends_after(earlier, recounts).striker == place { last.delivery.runs } else { 0 }
}

// The overs in which a bowler bowled any of these lines, in order.
pub spec fn overs_of(lines: [Line], recounts: [Recount], bowler: Text) -> [Int] {
  claim every over in result { over <= over_after(lines, recounts) }

  last = lines.last() else return []
  earlier = lines[..lines.size - 1]
  (overs, over) = (overs_of(earlier, recounts, bowler), over_after(earlier, recounts))
  if last.delivery.bowler == bowler and not overs.has(over) { overs + [over] } else { overs }
}

// Whether a bowler who has bowled in `overs` breaks that limit with a delivery in `over`. Only
// their first delivery in an over can.
pub spec fn breaks_limit(overs: [Int], allowance: Int, over: Int, problem: Problem) -> Bool {
  not overs.has(over) and match problem {
    :two_in_a_row => overs.has(over - 1)
    :over_allowance => overs.size >= allowance
    :after_all_out | :after_end => false
  }
}

// Whether a delivery by this bowler, straight after these lines that count, has that problem.
pub spec fn has_problem(
  lines: [Line],
  recounts: [Recount],
  team_size: Int,
  terms: Terms,
  bowler: Text,
  allowance: Int,
  problem: Problem,
) -> Bool {
  if ending_after(lines, recounts, team_size, terms) is not none {
    return problem == late_problem(lines, team_size)
  }

  breaks_limit(overs_of(lines, recounts, bowler), allowance, over_after(lines, recounts), problem)
}

// Whether the flag is on one of these lines, names its bowler and over, and is for a problem that
// the line really has.
pub spec fn is_deserved(
  flag: Flag,
  lines: [Line],
  recounts: [Recount],
  team_size: Int,
  terms: Terms,
  allowance: Int,
) -> Bool {
  any at, line in lines {
    flag.line == line.id
      and flag.bowler == line.delivery.bowler
      and flag.over == over_after(lines[..at], recounts)
      and has_problem(lines[..at], recounts, team_size, terms, flag.bowler, allowance, flag.problem)
  }
}
