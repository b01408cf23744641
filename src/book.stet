// The official book of one innings. It isn't stored, but is built from the innings' history.
import ./bowling { Flag, Problem }
import ./correction { Change, Kind }
import ./delivery { Delivery }
import ./events { Agreement, Event, Proposal, Ruling }
import ./fixture { Allowance, Fixture, Innings, Name, OversLimit, Players }
import ./history_laws {
  allowance_after, is_approved_since, lines_after, order_after, recounts_in, revisions_in,
  target_after, total_after,
}
import ./laws { counted_in, ending_after, has_problem, total_of }
import ./recount { Recount }
import ./scorecard { Line, Scorecard }
import ./terms { Revision, Terms }

// What a chase knows of the first innings. None of the chase's own events changes it.
pub data FirstInnings {
  total: Int,
  usual_target: Int?,  // one more than the total, while that innings has ended

  // The history that those come from.
  events: ProofOnly<List<Event>>,
}

pub spec fn FirstInnings.is_for(self, of: Fixture) -> Bool {
  @total == total_after(@events, of) and @usual_target == target_after(@events, of)
}

pub type Book {
  // What a replay reads. A line's id is the number of the event that added it.
  pub readonly lines: List<Line> = [],
  pub readonly batters: Players,  // in the latest order
  pub readonly allowances: Map<Text, Allowance>,
  pub readonly overs_per_innings: OversLimit?,
  pub readonly first_innings: FirstInnings? = none,  // in a chase
  pub readonly recounts: List<Recount> = [],         // all of them, oldest first
  pub readonly revisions: List<Revision> = [],       // likewise

  // The entry on each sheet that's compared next.
  pub readonly next_first: Int = 1,
  pub readonly next_second: Int = 1,

  // The corrections that the umpire has yet to decide, by the number of their event.
  pub readonly proposals: Map<Int, Proposal> = Map(),

  // The number of the latest approval, for each type of correction to each line.
  pub readonly last_approvals: Map<(Kind, Int), Int> = Map(),

  // These are kept for the limits on an innings. Proposals are counted for each member.
  pub readonly proposal_counts: Map<Text, Int> = Map(),
  pub readonly grant_count: Int = 0,
  pub readonly order_count: Int = 0,

  // The history that it was built from. Event number n is `events[n - 1]`.
  pub readonly events: ProofOnly<List<Event>> = proof_only([]),
  pub readonly last_event: Int = 0,
}
  claim @last_event == @events.size
  claim if @first_innings is some(first) { first.events.size <= Int.max_value() }

  // The lines, recounts and revisions are just what the history says, however the book was reached.
  claim @lines == lines_after(@events)
  claim @recounts == recounts_in(@events)
  claim @revisions == revisions_in(@events)
  claim @order_count == @events.count(event => event is :reordered(_))

  // An open correction says what was proposed.
  claim every number, proposal in @proposals {
    @events.get(number - 1) is some(:proposed(made)) and made == proposal
  }

  claim every change: Change, number: Int {
    (@last_approvals.get(change.subject()) is some(latest) and latest > number)
      == is_approved_since(@events, number, change)
  }

// Whether it has the batters, length, target and allowances that the match and the histories give.
pub spec fn Book.is_for(self, of: Fixture, innings: Innings) -> Bool {
  opaque
  batting = if innings == 1 { of.bats_first } else { of.bats_second }
  fielding = if innings == 1 { of.bats_second } else { of.bats_first }
  @batters == order_after(@events, batting.players)
    and @batters.size == batting.players.size
    and @overs_per_innings == of.overs_per_innings
    and (@first_innings is not none) == of.is_chase(innings)
    and (if @first_innings is some(first) { first.is_for(of) })
    and every name: Name {
      @allowances.get(name) == allowance_after(
        @events,
        name,
        if fielding.players.has(name) { some(of.overs_per_bowler) } else { none },
      )
    }
}

// An innings' book before any of its events.
pub fn Book.new(of: Fixture, innings: Innings, take first_innings: FirstInnings? = none) -> Book {
  proved require (first_innings is not none) == of.is_chase(innings)
  proved require if first_innings is some(first) {
    first.is_for(of) and first.events.size <= Int.max_value()
  }

  claim result.events.is_empty() and result.is_for(of, innings)
  claim result.next_first == 1 and result.next_second == 1
  claim identical(result.first_innings, old first_innings)

  var allowances = Map<Text, Allowance>()
  for name in of.fielding(innings).players { allowances[name] = of.overs_per_bowler }
  Book {
    batters: of.batting(innings).players,
    allowances,
    overs_per_innings: of.overs_per_innings,
    first_innings,
  }
}

// What a chase knows of this book, which is the first innings'.
pub fn Book.as_first_innings(self) -> FirstInnings {
  claim result.events == @events and result.total == total_of(@counted())
  claim every of: Fixture {
    if @is_for(of, 1) { result.is_for(of) }
  }

  card = @scorecard()
  total = card.batting.total
  usual_target = if card.ending() is none { none } else { some(total + 1) }
  FirstInnings { total, usual_target, events: @events }
}

pub fn Book.apply(edit self, event: Event) {
  claim @events == old @events + [event]
  claim @batters == if event is :reordered(order) { order.players } else { old @batters }
  claim @batters.size == old @batters.size
  claim @overs_per_innings == old @overs_per_innings
  claim identical(@first_innings, old @first_innings)

  // An agreement adds its delivery to the end.
  claim if event is :agreed(agreement) {
    @lines == old @lines + [Line { id: @last_event, delivery: agreement.delivery }]
  }

  // A proposal, a rejection, an allowance, a recount, a revision, an order or a discarded entry
  // leaves the lines alone.
  claim if event is :proposed(_)
      | :rejected(_)
      | :granted(_)
      | :recounted(_)
      | :revised(_)
      | :reordered(_)
      | :ruled(Ruling { delivery: none, .. }) {
    @lines == old @lines
  }

  // Only a grant changes an allowance, and only that bowler's.
  claim every name: Name {
    @allowances.get(name)
      == if event is :granted(grant) and grant.bowler == name {
        some(grant.overs)
      } else {
        (old @allowances).get(name)
      }
  }

  claim every of: Fixture, innings: Innings {
    if (old self).is_for(of, innings) { @is_for(of, innings) }
  }

  // Each sheet moves on to just past the entry that the event used, or else stays where it was.
  claim match event {
    :agreed(Agreement { first, second, .. }) =>
      @next_first == first + 1 and @next_second == second + 1
    :ruled(Ruling { first, second, .. }) => @next_first
        == (if first is some(used) { used + 1 } else { old @next_first })
      and @next_second == (if second is some(used) { used + 1 } else { old @next_second })
    else => @next_first == old @next_first and @next_second == old @next_second
  }

  // A proposal opens one correction, and a decision closes just the one that it names.
  claim every number: Int {
    @proposals.has(number) == match event {
      :proposed(_) => (old @proposals).has(number) or number == @last_event
      :approved(decided) | :rejected(decided) => (old @proposals).has(number) and number != decided
      else => (old @proposals).has(number)
    }
  }

  @last_event += 1
  @events = proof_only(@events + [event])
  match event {
    :agreed(agreement) => {
      @next_first = agreement.first + 1
      @next_second = agreement.second + 1
      @lines.push(Line { id: @last_event, delivery: agreement.delivery })
    }
    :ruled(ruling) => {
      if ruling.first is some(used) { @next_first = used + 1 }
      if ruling.second is some(used) { @next_second = used + 1 }
      if ruling.delivery is some(ball) { @lines.push(Line { id: @last_event, delivery: ball }) }
    }
    :proposed(proposal) => {
      @proposals[@last_event] = proposal
      @proposal_counts.increment(proposal.by.id)
    }
    :approved(number) => {
      proposal = @proposals.swap_remove(number) else panic("only an open proposal is approved")
      proposal.change.apply_to(edit @lines, @last_event)
      @last_approvals[proposal.change.subject()] = @last_event
    }
    :rejected(number) =>
      _ = @proposals.swap_remove(number) else panic("only an open proposal is rejected")
    :granted(grant) => {
      @allowances[grant.bowler] = grant.overs
      @grant_count += 1
    }
    :recounted(count) => @recounts.push(count)
    :revised(revision) => @revisions.push(revision)
    :reordered(order) => {
      if order.players.size != @batters.size { panic("an order has the whole side") }
      @batters = order.players
      @order_count += 1
    }
  }
}

// Whether a correction that clashes with this one was approved after it was proposed as that event.
pub fn Book.is_stale_correction(self, number: Int, change: Change) -> Bool {
  claim result == is_approved_since(@events, number, change)

  @last_approvals.get(change.subject()) is some(latest) and latest > number
}

// The latest revision stands whole. Its target too applies only while the first innings has ended.
pub fn Book.terms(self) -> Terms {
  claim if @revisions.last() is some(last) {
    result.overs_limit == some(last.overs)
  } else {
    result.overs_limit == @overs_per_innings
  }

  latest = @revisions.last()
  Terms {
    overs_limit: latest?.overs else @overs_per_innings,
    target: (@first_innings?.usual_target).map(usual => latest?.target else usual),
  }
}

// Whether the umpire's target was set when the first innings had another total.
pub fn Book.has_stale_target(self) -> Bool {
  latest = @revisions.last() else return false
  first = @first_innings else return false
  latest.target is not none and latest.first_total is some(then) and then != first.total
}

// The lines up to the innings' end.
pub spec fn Book.counted(self) -> [Line] { counted_in(@lines, @recounts, @batters.size, @terms()) }

pub spec fn Book.has_ended(self) -> Bool {
  ending_after(@counted(), @recounts, @batters.size, @terms()) is not none
}

// Whether its target is the one that the first innings' book and the umpire give it.
pub spec fn Book.chases(self, first: Book) -> Bool {
  target = @terms().target else return not first.has_ended()
  first.has_ended()
    and if @revisions.last()?.target is some(umpires) {
      target == umpires
    } else {
      target == total_of(first.counted()) + 1
    }
}

// Whether the card replays this book's lines, with its batters, recounts, terms and allowances.
pub spec fn Book.is_shown_by(self, card: Scorecard) -> Bool {
  card.counted + card.uncounted == @lines
    and card.order == @batters
    and card.recounts == @recounts
    and card.terms == @terms()
    and every name: Name { card.bowlers.get(name)?.allowance == @allowances.get(name) }
}

pub fn Book.scorecard(self) -> Scorecard {
  claim @is_shown_by(result)

  scorecard.replay(@batters, @allowances, @recounts, @terms(), @lines)
}

// Whether the two books differ in nothing that a replay reads, except the order of their batters.
pub spec fn Book.plays_like(self, other: Book) -> Bool {
  @lines == other.lines
    and @recounts == other.recounts
    and @terms() == other.terms()
    and @batters.size == other.batters.size
    and every name: Name { @allowances.get(name) == other.allowances.get(name) }
}

// Such books have the same score, overs and end, and deserve the same flags.
pub proof fn order_changes_no_score(one: Book, other: Book, card: Scorecard, also: Scorecard) {
  require one.plays_like(other) and one.is_shown_by(card) and other.is_shown_by(also)

  claim card.batting.total == also.batting.total and card.batting.wickets == also.batting.wickets
  claim card.batting.finished_overs == also.batting.finished_overs
    and card.batting.balls_since == also.batting.balls_since
  claim card.played.size == also.played.size and every at, each in card.played {
    each.over == also.played[at].over and each.ball == also.played[at].ball
  }

  claim card.ending() == also.ending()
  claim every flag: Flag {
    if card.deserves(flag) { also.deserves(flag) }
  }

  // Allowances are only compared for valid names, and a deserved flag has one.
  prove every flag: Flag {
    if card.deserves(flag) {
      any name: Name { flag.bowler == name }
    }
  }
}

// Whether this delivery would be flagged as the book's next line.
pub spec fn Book.would_flag(self, ball: Delivery) -> Bool {
  allowance = @allowances.get(ball.bowler) else 0
  any problem: Problem {
    has_problem(@counted(), @recounts, @batters.size, @terms(), ball.bowler, allowance, problem)
  }
}

pub fn Book.line(self, id: Int) -> read Line? { @lines.first_where(line => line.id == id) }
