// One bowler's overs, and the two limits on them. Any part of an over counts as an over.
import json { Json }
import ./delivery { Delivery }
import ./fixture { Allowance }
import ./laws { breaks_limit }

pub type Problem = two_in_a_row | over_allowance | after_all_out | after_end

// Something in the book that the umpire should look at. `line` is the delivery where it begins.
pub data Flag is Json { problem: Problem, line: Int, bowler: Text, over: Int }

pub type Bowler {
  pub readonly allowance: Allowance,
  pub readonly overs: List<Int> = [],
  pub readonly flags: List<Flag> = [],
  pub readonly legal_balls: Int = 0,
  pub readonly runs: Int = 0,
}
  claim every i in 1..@overs.size { @overs[i - 1] < @overs[i] }

  // Every over that breaks a limit is flagged.
  claim every over in @overs {
    if @overs.has(over - 1) { is_flagged(@flags, :two_in_a_row, over) }
  }
  claim every earlier, over in @overs {
    if earlier >= @allowance { is_flagged(@flags, :over_allowance, over) }
  }

  // A bowler who has kept to both limits has no flag.
  claim @flags.is_empty() or @overs.size > @allowance or any over in @overs { @overs.has(over - 1) }

spec fn is_flagged(flags: [Flag], problem: Problem, over: Int) -> Bool {
  any flag in flags { flag.problem == problem and flag.over == over }
}

pub fn Bowler.new(allowance: Allowance) -> Bowler { Bowler { allowance } }

// The limits that a delivery in this over would break. They're reported once for each over, at the
// bowler's first delivery in it.
pub fn Bowler.problems_in(self, over: Int) -> List<Problem> {
  claim if (@overs.last() else over) <= over {
    every problem: Problem {
      result.has(problem) == breaks_limit(@overs, @allowance, over, problem)
    }
  }

  var problems = List<Problem>()
  if @overs.last() == some(over) { return problems }
  if @overs.last() == some(over - 1) { problems.push(:two_in_a_row) }
  if @overs.size >= @allowance { problems.push(:over_allowance) }
  problems
}

pub fn Bowler.bowl(edit self, line: Int, over: Int, ball: Delivery) {
  require (@overs.last() else over) <= over
  claim @overs.has(over) and every earlier in old @overs { @overs.has(earlier) }
  claim @overs == if (old @overs).has(over) { old @overs } else { old @overs + [over] }
  claim @allowance == old @allowance

  // No flag is lost, and a new one is for a limit that this delivery breaks.
  claim every flag in old @flags { @flags.has(flag) }
  claim every flag in @flags {
    (old @flags).has(flag)
      or (flag.line == line
        and flag.bowler == ball.bowler
        and flag.over == over
        and breaks_limit(old @overs, @allowance, over, flag.problem))
  }

  for problem in @problems_in(over) {
    @flags.push(Flag { problem, line, bowler: ball.bowler, over })
  }

  if @overs.last() != some(over) { @overs.push(over) }
  if ball.is_legal() { @legal_balls += 1 }

  // Byes and leg byes aren't the bowler's fault, but all that comes from a wide is.
  @runs += if ball.illegal == some(:wide) {
    ball.total()
  } else {
    ball.total() - ball.byes - ball.leg_byes
  }
}
