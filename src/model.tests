// A slow, plain version of one innings and of the result, written from the spec. It calls none of
// the real code.
import ./delivery { Delivery }

pub data Model {
  batters: List<Text>,
  allowances: Map<Text, Int>,
  first: List<Delivery?> = [],  // the entries that the book hasn't reached
  second: List<Delivery?> = [],
  book: List<Delivery> = [],

  // The length of each over that the umpire has counted.
  counts: Map<Int, Count> = Map(),

  overs_limit: Int? = none,
  umpires_target: Int? = none,
  target: Int? = none,  // See `chase`.

  // The first innings' total now, and when the umpire last revised this one.
  chased: Int = 0,
  chased_when_revised: Int = 0,

  // The corrections that the umpire has yet to decide, oldest first.
  open: List<Correction> = [],
}

pub data Count { size: Int, includes_illegal: Bool = false }

// Takes the delivery at `place` out of the book, puts `ball` there, or both. `place` follows that
// delivery as others come and go, and is none once it has been removed.
pub data Correction { place: Int?, removes: Bool, ball: Delivery?, is_stale: Bool = false }

pub data Summary {
  total: Int = 0,
  extras: Int = 0,
  runs: Map<Text, Int> = Map(),
  overs: Text = "",
  next_over: Int = 1,
  ended: Text? = none,

  // For each delivery that counts, as in "2.1 Bea Amy" for its over, ball, striker and partner.
  balls: List<Text> = [],

  // The striker and their partner for the next delivery, or nobody once the side is all out.
  ends: List<Text> = [],

  // As in "7 two_in_a_row Wes 2", with the delivery's place in the book, its bowler and its over.
  flags: Set<Text> = Set(),
}

pub fn Model.has_difference(self) -> Bool { not @first.is_empty() and not @second.is_empty() }

// Matching entries join the book, unless that would raise a flag.
pub fn Model.match_entries(edit self) {
  while @has_difference() and @first[0] == @second[0] {
    ball = @first[0] else return
    if @summary(@book + [ball]).flags != @summary(@book).flags { return }
    @book.push(ball)
    _ = (@first.remove(0), @second.remove(0))
  }
}

// Takes its target from the first innings, as that stands now.
pub fn Model.chase(edit self, first: Model) {
  made = first.summary(first.book)
  @chased = made.total
  @target = none
  if @overs_limit is not none and made.ended is not none {
    @target = @umpires_target else (made.total + 1)
  }
}

pub fn Model.has_stale_target(self) -> Bool {
  @umpires_target is not none and @chased != @chased_when_revised
}

// The live score that's shown to "first", "second" or anyone else, as in "5/1 (0.3)".
pub fn Model.live(self, reader: Str) -> Text {
  sheet = match reader {
    "first" => @first
    "second" => @second
    else => if @first.size >= @second.size { @first } else { @second }
  }

  book = @book + sheet.filter_map(entry => entry)
  made = @summary(book)
  "{made.total}/{book[..made.balls.size].count(ball => ball.out is not none)} ({made.overs})"
}

// The result, as JSON.
pub fn outcome(first: Model, second: Model) -> Text {
  provisional = [first, second].any(it => it.has_difference() or not it.open.is_empty())
    or second.has_stale_target()
  "\{{standing(first, second)},\"provisional\":{provisional}}"
}

fn standing(first: Model, second: Model) -> Text {
  chase = second.summary(second.book)
  if first.summary(first.book).ended is none or chase.ended is none {
    return `"status":"in_progress"`
  }

  target = second.target else panic("the first innings has ended")
  if chase.total >= target {
    before = second.book[..chase.balls.size - 1]
    left = second.batters.size - 1 - before.count(ball => ball.out is not none)
    return `"status":"won","winner":"bats_second",` + "\"by_wickets\":{left}"
  }

  if chase.total + 1 == target { return `"status":"tied"` }
  `"status":"won","winner":"bats_first",` + "\"by_runs\":{target - 1 - chase.total}"
}

// Makes a correction that's no longer open.
pub fn Model.correct(edit self, approved: Correction) {
  place = approved.place else panic("its delivery has been removed")
  if approved.removes { _ = @book.remove(place) }
  if approved.ball is some(ball) { @book.insert(place, ball) }

  for edit other in @open {
    at = other.place else continue
    is_same_type =
      other.removes == approved.removes and (other.ball is none) == (approved.ball is none)
    if is_same_type and at == place { other.is_stale = true }
    if not approved.removes and at >= place { other.place = at + 1 }
    if approved.ball is none and at > place { other.place = at - 1 }
    if approved.ball is none and at == place { other.place = none }
  }
}

pub fn Model.summary(self, book: [Delivery]) -> Summary {
  var summary = Summary { runs: Map.of(@batters, name => (name, 0)) }
  var ends: List<Text> = [@batters[0], @batters[1]], to_bat = copy @batters[2..]
  var overs: List<Set<Text>> = [Set()], legal = 0, toward_over = 0, is_all_out = false
  for place, ball in book {
    over = overs.size
    if summary.ended is not none {
      problem = if is_all_out { "after_all_out" } else { "after_end" }
      summary.flags.add("{place} {problem} {ball.bowler} {over}")
      continue
    }

    if not overs[over - 1].has(ball.bowler) {
      overs[over - 1].add(ball.bowler)
      if over > 1 and overs[over - 2].has(ball.bowler) {
        summary.flags.add("{place} two_in_a_row {ball.bowler} {over}")
      }

      allowance = @allowances.get(ball.bowler) else panic("an unknown bowler")
      if overs.count(bowlers => bowlers.has(ball.bowler)) > allowance {
        summary.flags.add("{place} over_allowance {ball.bowler} {over}")
      }
    }

    summary.balls.push("{over}.{legal + 1} {ends[0]} {ends[1]}")
    extras = ball.byes + ball.leg_byes + if ball.illegal is none { 0 } else { 1 }
    summary.runs.get_or_insert(ends[0], 0) += ball.runs
    summary.extras += extras
    summary.total += ball.runs + extras

    dismissed = ball.out.map(end => copy ends[if end is :striker { 0 } else { 1 }])
    for _ in 0..ball.runs + ball.byes + ball.leg_byes { ends.reverse() }
    if ball.crossed { ends.reverse() }
    if dismissed is some(name) {
      is_all_out = to_bat.is_empty()
      if not is_all_out {
        ends[if ends[0] == name { 0 } else { 1 }] = to_bat.remove(0)
      }
    }

    if ball.illegal is none { legal += 1 }
    count = @counts.get(over) else Count { size: 6 }
    if ball.illegal is none or count.includes_illegal { toward_over += 1 }
    if toward_over == count.size {
      ends.reverse()
      overs.push(Set())
      legal = 0
      toward_over = 0
    }

    // Each of these outranks the one before it.
    if @overs_limit == some(overs.size - 1) { summary.ended = "overs" }
    if is_all_out { summary.ended = "all_out" }
    if @target is some(target) and summary.total >= target { summary.ended = "target" }
  }

  summary.overs = "{overs.size - 1}.{legal}"
  summary.next_over = overs.size
  if not is_all_out { summary.ends = ends }
  summary
}
