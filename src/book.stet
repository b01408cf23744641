// The official book of one innings. It isn't stored, but is built from the innings' history, which
// is a list of events that only ever grows.
import json { Json }
import ./correction { Change }
import ./delivery { Delivery }
import ./fixture { Allowance, Fixture, Innings, Name, Person, Players }
import ./scorecard { Line, Scorecard }

// An entry from each scorer's sheet, by its number, and the delivery that both recorded.
pub data Agreement { first: Int, second: Int, delivery: Delivery }

// How the umpire settled a difference. `first` and `second` are the entries that this uses up. If
// one is none, that scorer has no entry for this delivery, and theirs is kept for the next, which
// realigns the sheets. `delivery` is none if the entries were for a delivery that wasn't bowled.
pub data Ruling { first: Int?, second: Int?, delivery: Delivery? }

pub type Reason = Text where it.size <= 500
pub data Proposal { change: Change, reason: Reason, by: Person }

// The organizer's allowance for one bowler, in place of the match's usual one.
pub data Grant is Json { bowler: Name, overs: Allowance }

// `approved` and `rejected` have the number of a `proposed` event.
pub type Event =
  | agreed(Agreement)
  | ruled(Ruling)
  | proposed(Proposal)
  | approved(Int)
  | rejected(Int)
  | granted(Grant)

// The numbers of the first and the second scorer's entries that it uses up.
pub fn Event.entries_used(self) -> (Int?, Int?) {
  match self {
    :agreed(agreement) => (agreement.first, agreement.second)
    :ruled(ruling) => (ruling.first, ruling.second)
    :proposed(_) | :approved(_) | :rejected(_) | :granted(_) => (none, none)
  }
}

pub type Book {
  batters: Players,
  pub readonly allowances: Map<Text, Allowance>,
  pub readonly grant_count: Int = 0,

  // A line's id is the number of the event that added it.
  pub readonly lines: List<Line> = [],
  pub readonly last_event: Int = 0,

  // The entry on each sheet that's compared next.
  pub readonly next_first: Int = 1,
  pub readonly next_second: Int = 1,

  // The corrections that the umpire has yet to decide, by the number of their event.
  pub readonly proposals: Map<Int, Proposal> = Map(),

  // How many each member has proposed in all.
  pub readonly proposal_counts: Map<Text, Int> = Map(),
}

pub fn Book.new(of: Fixture, innings: Innings) -> Book {
  var allowances = Map<Text, Allowance>()
  for name in of.fielding(innings).players { allowances[name] = of.overs_per_bowler }
  Book { batters: of.batting(innings).players, allowances }
}

pub fn Book.apply(edit self, event: Event) {
  @last_event += 1
  match event {
    :agreed(agreement) => {
      @next_first += 1
      @next_second += 1
      @lines.push(Line { id: @last_event, delivery: agreement.delivery })
    }
    :ruled(ruling) => {
      if ruling.first is not none { @next_first += 1 }
      if ruling.second is not none { @next_second += 1 }
      if ruling.delivery is some(ball) { @lines.push(Line { id: @last_event, delivery: ball }) }
    }
    :proposed(proposal) => {
      @proposals[@last_event] = proposal
      @proposal_counts.increment(proposal.by.id)
    }
    :approved(number) => {
      proposal = @proposals.swap_remove(number) else panic("only an open proposal is approved")
      proposal.change.apply_to(edit @lines, @last_event)
    }
    :rejected(number) => _ = @proposals.swap_remove(number)
    :granted(grant) => {
      @allowances[grant.bowler] = grant.overs
      @grant_count += 1
    }
  }
}

pub fn Book.scorecard(self) -> Scorecard { scorecard.replay(@batters, @allowances, @lines) }

pub fn Book.line(self, id: Int) -> read Line? { @lines.first_where(line => line.id == id) }
