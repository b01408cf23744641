// The spec's rules of play, said slowly and plainly of a list of lines. Only claims use these, and
// they call none of the code that they judge.
import ./scorecard { Line }

pub spec fn wickets_in(lines: [Line]) -> Int { lines.count(line => line.delivery.out is not none) }

pub spec fn legal_balls_in(lines: [Line]) -> Int {
  lines.count(line => line.delivery.illegal is none)
}

// Places in the batting order, counting from 0.
pub spec data Ends { striker: Int, non_striker: Int }

// Who is at each end after these lines. The next in the order replaces whoever is out. The two swap
// once for each run, once if they crossed, and once at the end of an over.
pub spec fn ends_after(lines: [Line]) -> Ends {
  last = lines.last() else return Ends { striker: 0, non_striker: 1 }
  (earlier, ball) = (lines[..lines.size - 1], last.delivery)
  was = ends_after(earlier)
  newcomer = wickets_in(earlier) + 2
  facing = if ball.out == some(:striker) { newcomer } else { was.striker }
  other = if ball.out == some(:non_striker) { newcomer } else { was.non_striker }
  swaps = ball.runs
    + ball.byes
    + ball.leg_byes
    + (if ball.crossed { 1 } else { 0 })
    + (if ball.illegal is none and legal_balls_in(earlier) % 6 == 5 { 1 } else { 0 })
  if swaps % 2 == 0 {
    Ends { striker: facing, non_striker: other }
  } else {
    Ends { striker: other, non_striker: facing }
  }
}
