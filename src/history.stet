// Each innings' history, from which its book is built.
part of state

const max_proposals = 500  // by one official, in one innings
const max_grants = 500     // in one innings
const max_recounts = 500   // in one innings
const max_revisions = 500  // in one innings
const max_orders = 500     // in one innings

pub data Record { event: Event, at: Moment }

// Whether these are all the events in an innings' history, in order.
spec fn State.has_history(self, id: Text, innings: Int, events: [Event]) -> Bool {
  every number: Int {
    @history.row((id, innings, number))?.event == events.get(number - 1)
  }
}

// Whether `current` is the book of this innings as it's stored now.
spec fn State.has_book(self, viewer: Viewer, innings: Innings, current: Book) -> Bool {
  @has_history(viewer.match_id, innings, current.events)
    and current.is_for(viewer.fixture, innings)
    and @has_places(viewer.match_id, innings, current)
    and @has_first_innings(viewer.match_id, current)
}

// Whether what a chase knows of the first innings comes from that innings as it's stored now.
spec fn State.has_first_innings(self, id: Text, current: Book) -> Bool {
  if current.first_innings is some(first) { @has_history(id, 1, first.events) }
}

// Whether the book is at the entry on each sheet that follows the last one used.
spec fn State.has_places(self, id: Text, innings: Int, current: Book) -> Bool {
  current.next_first == @last_used(id, innings, :first, current.last_event) + 1
    and current.next_second == @last_used(id, innings, :second, current.last_event) + 1
}

pub fn State.book(self, viewer: Viewer, innings: Innings) -> Book {
  claim @has_book(viewer, innings, result)

  if viewer.fixture.is_chase(innings) {
    return @chase(viewer, @with_history(viewer, 1, Book(viewer.fixture, 1)))
  }

  @with_history(viewer, innings, Book(viewer.fixture, innings))
}

// The second innings' book, in a match with a length. `first` is the first innings' book.
pub fn State.chase(self, viewer: Viewer, first: Book) -> Book {
  proved require viewer.fixture.is_chase(2) and @has_book(viewer, 1, first)
  claim @has_book(viewer, 2, result) and result.chases(first)
  claim result.first_innings is some(known) and known.total == total_of(first.counted())

  @with_history(viewer, 2, Book(viewer.fixture, 2, first.as_first_innings()))
}

// Applies all of an innings' events to its empty book.
fn State.with_history(self, viewer: Viewer, innings: Innings, take empty: Book) -> Book {
  proved require empty.events.is_empty() and empty.next_first == 1 and empty.next_second == 1
  proved require empty.is_for(viewer.fixture, innings)
    and @has_first_innings(viewer.match_id, empty)
  claim @has_book(viewer, innings, result)
  claim identical(result.first_innings, (old empty).first_innings)

  var built = empty
  for row in @history.all().under((viewer.match_id, innings)) {
    invariant identical(built.first_innings, (old empty).first_innings)
    invariant built.is_for(viewer.fixture, innings) and @has_places(viewer.match_id, innings, built)
    invariant every at, applied in built.events {
      @history.row((viewer.match_id, innings, at + 1))?.event == some(applied)
    }

    invariant every number: Int {
      if @history.row((viewer.match_id, innings, number)) is not none {
        1 <= number <= built.last_event or _rest.rows_left().has((viewer.match_id, innings, number))
      }
    }

    if row.key().2 != built.last_event + 1 { panic("events are numbered from 1, with no gaps") }
    event = row.value().event
    prove @history.row((viewer.match_id, innings, built.last_event + 1))?.event == some(event)
    built.apply(event)
    prove built.next_first == @last_used(viewer.match_id, innings, :first, built.last_event) + 1
    prove built.next_second == @last_used(viewer.match_id, innings, :second, built.last_event) + 1
  }

  // The book has every stored event, and no other.
  prove every number: Int {
    if @history.row((viewer.match_id, innings, number)) is not none {
      1 <= number <= built.events.size
    }
  }

  prove every number: Int {
    if 1 <= number <= built.events.size {
      @history.row((viewer.match_id, innings, number))?.event == some(built.events[number - 1])
    }
  }

  built
}

// Every event with its number, oldest first.
pub fn State.records(self, viewer: Viewer, innings: Innings) -> List<(Int, Record)> {
  @history.all().under((viewer.match_id, innings)).map(row => (row.key().2, row.value()))
}

// Whether nothing has changed since `before`, except for new events that the store's rules allow.
spec fn State.continues(self, before: State, user: Text) -> Bool {
  identical(@matches, before.matches)
    and identical(@entries, before.entries)
    and every id: Text, innings: Int, number: Int {
      match (before.history.row((id, innings, number)), @history.row((id, innings, number))) {
        (none, some(new)) => @has_authority(user, id, innings, new.event)
          and @names_only_fielders(id, innings, new.event)
          and @keeps_batting_side(id, innings, new.event)
          and @takes_its_turn(id, innings, number, new.event)
          and number >= 1
          and every earlier in 1..number { @history.row((id, innings, earlier)) is not none }
        (was, now) => was == now
      }
    }
}

// Whether the match's other innings has the same history as it had `before`.
spec fn State.keeps_other_innings(self, before: State, id: Text, innings: Innings) -> Bool {
  every other: Int, number: Int {
    if other != innings {
      @history.row((id, other, number)) == before.history.row((id, other, number))
    }
  }
}

// Saves an event, and keeps `current` up to date with it.
fn State.record(
  edit self,
  viewer: Viewer,
  innings: Innings,
  edit current: Book,
  take event: Event,
  now: Moment,
) {
  proved require @has_book(viewer, innings, current)
  proved require @has_authority(viewer.user, viewer.match_id, innings, event)
  proved require @names_only_fielders(viewer.match_id, innings, event)
  proved require @keeps_batting_side(viewer.match_id, innings, event)
  proved require @takes_its_turn(viewer.match_id, innings, current.last_event + 1, event)

  // A delivery that would be flagged can only be let in by the umpire.
  proved require if event is :agreed(agreement) { not current.would_flag(agreement.delivery) }

  // No correction is approved over one that its author couldn't have known of.
  proved require if event is :approved(number) {
    current.events.get(number - 1) is some(:proposed(made))
      and not is_approved_since(current.events, number, made.change)
  }

  claim @continues(old self, viewer.user)
  claim @has_book(viewer, innings, current) and current.events == old current.events + [event]
  claim @keeps_other_innings(old self, viewer.match_id, innings)
  claim if event is :agreed(Agreement { delivery, .. }) {
    current.lines == old current.lines + [Line { id: current.last_event, delivery }]
      and current.batters == old current.batters
      and current.recounts == old current.recounts
      and current.terms() == (old current).terms()
      and every name: Name {
        current.allowances.get(name) == (old current).allowances.get(name)
      }
  }

  claim if event is :reordered(order) {
    current.batters == order.players and current.plays_like(old current)
  }

  current.apply(event)
  @history.insert((viewer.match_id, innings, current.last_event), Record { event, at: now })
  proof same_events_use_the_same(old self, self, viewer.match_id, innings, current.last_event - 1)
}

// Settles the difference that's holding up the book, and returns the ruling's number.
pub fn State.settle(
  edit self,
  viewer: Viewer,
  innings: Innings,
  take ruling: Ruling,
  now: Moment,
) -> Int {
  proved require @admits(viewer) and (ruling.first is not none or ruling.second is not none)
  claim if succeeds { @continues(old self, viewer.user) }
  claim if succeeds and @book(viewer, innings) returns built {
    @is_caught_up(viewer, innings, built) and @chase_has_followed(viewer, innings)
  }

  claim if succeeds {
    @history.row((viewer.match_id, innings, result))?.event == some(:ruled(ruling))
  }

  viewer.permit(:adjudicate)
  if ruling.delivery is some(ball) { viewer.check_bowler(innings, ball.bowler) }

  // A ruling on one entry alone would show its delivery to a scorer who has yet to record it.
  var current = @book(viewer, innings)
  if not @awaits_umpire(viewer, innings, current) {
    fail error.conflict("there's no difference to settle", "no_difference")
  }

  (first, second) = (current.next_first, current.next_second)
  if (ruling.first else first) != first or (ruling.second else second) != second {
    fail error.conflict("the difference is between entries {first} and {second}", "wrong_entries")
  }

  @record(viewer, innings, edit current, :ruled(ruling), now)
  number = current.last_event
  @catch_up(viewer, innings, edit current, now)
  number
}

// Puts a correction before the umpire, and returns its number.
pub fn State.propose(
  edit self,
  viewer: Viewer,
  innings: Innings,
  take change: Change,
  reason: Reason,
  now: Moment,
) -> Int {
  proved require @admits(viewer)
  claim if succeeds { @continues(old self, viewer.user) }
  claim if succeeds {
    @history.row((viewer.match_id, innings, result))?.event is some(:proposed(saved))
      and saved.change == change
      and saved.reason == reason
  }

  viewer.permit(:propose)
  by = viewer.fixture.official(viewer.user) else panic("only an official may propose")
  if change.delivery() is some(ball) { viewer.check_bowler(innings, ball.bowler) }

  var current = @book(viewer, innings)
  check_line(current, change)
  if (current.proposal_counts.get(viewer.user) else 0) >= max_proposals {
    fail error.conflict(
      "you've proposed too many corrections to this innings",
      "too_many_corrections",
    )
  }

  @record(viewer, innings, edit current, :proposed(Proposal { change, reason, by }), now)
  current.last_event
}

fn check_line(current: Book, change: Change) {
  if current.line(change.line()) is none {
    fail error.conflict("the book has no line {change.line()}", "no_such_line")
  }
}

// Approves or rejects a correction, and returns the book as that leaves it.
pub fn State.decide(
  edit self,
  viewer: Viewer,
  innings: Innings,
  number: Int,
  approves: Bool,
  now: Moment,
) -> Book {
  proved require @admits(viewer)
  claim if succeeds { @continues(old self, viewer.user) }
  claim if succeeds {
    @has_book(viewer, innings, result)
      and @is_caught_up(viewer, innings, result)
      and @chase_has_followed(viewer, innings)
  }

  // The first new event is the decision that the umpire made.
  claim if succeeds and (old self).book(viewer, innings) returns earlier {
    @history.row((viewer.match_id, innings, earlier.last_event + 1))?.event
      == some(if approves { Event.approved(number) } else { Event.rejected(number) })
  }

  viewer.permit(:adjudicate)
  if @history.get((viewer.match_id, innings, number))?.event is not some(:proposed(_)) {
    fail error.not_found()
  }

  var current = @book(viewer, innings)
  proposal = current.proposals.get(number)
    else fail error.conflict("that correction has been decided", "already_decided")

  // Another correction may have removed the line, or done this one's job, since it was proposed.
  if approves {
    check_line(current, proposal.change)
    if current.is_stale_correction(number, proposal.change) {
      fail error.conflict(
        "another correction to that line has been approved since",
        "stale_correction",
      )
    }
  }

  @record(
    viewer,
    innings,
    edit current,
    if approves { :approved(number) } else { :rejected(number) },
    now,
  )

  // The decision has the next number.
  prove if (old self).book(viewer, innings) returns earlier {
    earlier.last_event + 1 == current.last_event
  }

  @catch_up(viewer, innings, edit current, now)
  current
}

// The allowance applies to the whole innings, including the overs that have been bowled.
pub fn State.set_allowance(edit self, viewer: Viewer, innings: Innings, grant: Grant, now: Moment) {
  proved require @admits(viewer)
  claim if succeeds { @continues(old self, viewer.user) }
  claim if succeeds and @book(viewer, innings) returns built {
    @is_caught_up(viewer, innings, built) and @chase_has_followed(viewer, innings)
  }

  // The first new event is the allowance that the organizer set.
  claim if succeeds and (old self).book(viewer, innings) returns earlier {
    @history.row((viewer.match_id, innings, earlier.last_event + 1))?.event == some(:granted(grant))
  }

  viewer.permit(:organize)
  viewer.check_bowler(innings, grant.bowler)

  var current = @book(viewer, innings)
  if current.grant_count >= max_grants {
    fail error.conflict("this innings' allowances have changed too often", "too_many_allowances")
  }

  @record(viewer, innings, edit current, :granted(grant), now)
  @catch_up(viewer, innings, edit current, now)
}

// Says how long an over is, and returns the book as that leaves it.
pub fn State.recount_over(
  edit self,
  viewer: Viewer,
  innings: Innings,
  count: Recount,
  now: Moment,
) -> Book {
  proved require @admits(viewer)
  claim if succeeds { @continues(old self, viewer.user) }
  claim if succeeds {
    @has_book(viewer, innings, result)
      and @is_caught_up(viewer, innings, result)
      and @chase_has_followed(viewer, innings)
  }

  // The first new event is the count that the umpire gave.
  claim if succeeds and (old self).book(viewer, innings) returns earlier {
    @history.row((viewer.match_id, innings, earlier.last_event + 1))?.event
      == some(:recounted(count))
  }

  // It's accepted just when it's the umpire's, its over has been reached, and there's room for it.
  claim if (old self).book(viewer, innings) returns earlier {
    succeeds
      == (viewer.user == viewer.fixture.umpire.id
        and count.over <= over_after(earlier.scorecard().counted, earlier.recounts)
        and earlier.recounts.size < 500)
  }

  viewer.permit(:adjudicate)

  var current = @book(viewer, innings)
  reached = current.scorecard().batting.over()
  if count.over > reached {
    fail error.conflict("the book has only reached over {reached}", "over_not_reached")
  }

  if current.recounts.size >= max_recounts {
    fail error.conflict("this innings' overs have been recounted too often", "too_many_recounts")
  }

  @record(viewer, innings, edit current, :recounted(count), now)

  // The recount has the next number.
  prove if (old self).book(viewer, innings) returns earlier {
    earlier.last_event + 1 == current.last_event
  }

  @catch_up(viewer, innings, edit current, now)
  current
}

// Gives an innings a new length, and perhaps a target, and returns the book as that leaves it.
pub fn State.revise(
  edit self,
  viewer: Viewer,
  innings: Innings,
  revision: Revision,
  now: Moment,
) -> Book {
  proved require @admits(viewer)
  claim if succeeds { @continues(old self, viewer.user) }
  claim if succeeds {
    @has_book(viewer, innings, result)
      and @is_caught_up(viewer, innings, result)
      and @chase_has_followed(viewer, innings)
  }

  // The first new event is the revision that the umpire sent. A target has the first innings'
  // total.
  claim if succeeds
      and (old self).book(viewer, innings) returns earlier
      and (old self).book(viewer, 1) returns first {
    @history.row((viewer.match_id, innings, earlier.last_event + 1))?.event is some(:revised(saved))
      and saved.overs == revision.overs
      and saved.target == revision.target
      and if revision.target is not none {
        saved.first_total is some(total) and total == total_of(first.counted())
      }
  }

  // It's accepted just when it's the umpire's, it suits the innings, and there's room for it.
  claim if (old self).book(viewer, innings) returns earlier {
    succeeds
      == (viewer.user == viewer.fixture.umpire.id
        and viewer.fixture.overs_per_innings is some(most)
        and revision.overs <= most
        and (innings == 2 or revision.target is none)
        and earlier.revisions.size < 500)
  }

  viewer.permit(:adjudicate)
  length = viewer.match_length()
  if revision.overs > length {
    fail error.bad_request("overs can't be more than the match's {length}", "too_many_overs")
  }

  if innings == 1 and revision.target is not none {
    fail error.bad_request("only the second innings has a target", "unexpected_target")
  }

  var current = @book(viewer, innings)
  if current.revisions.size >= max_revisions {
    fail error.conflict("this innings has been revised too often", "too_many_revisions")
  }

  first_total = if revision.target is none { none } else { current.first_innings?.total }
  @record(viewer, innings, edit current, :revised(Revision { ..revision, first_total }), now)
  @catch_up(viewer, innings, edit current, now)
  current
}

// Gives the whole innings a new batting order, and returns the book as that leaves it. No flag
// depends on the order, so this releases no entry.
pub fn State.reorder(
  edit self,
  viewer: Viewer,
  innings: Innings,
  order: Order,
  now: Moment,
) -> Book {
  proved require @admits(viewer)
  claim if succeeds {
    @continues(old self, viewer.user) and @has_book(viewer, innings, result)
  }

  // The order is the one new event in the match, and changes only who bats where.
  claim if succeeds { @keeps_other_innings(old self, viewer.match_id, innings) }
  claim if succeeds and (old self).book(viewer, innings) returns earlier {
    result.events == earlier.events + [Event.reordered(order)]
      and result.batters == order.players
      and result.plays_like(earlier)
  }

  // It's accepted just when it's the umpire's, it has each batter once, and there's room for it.
  spec side = if innings == 1 { viewer.fixture.bats_first } else { viewer.fixture.bats_second }
  claim if (old self).book(viewer, innings) returns earlier {
    succeeds
      == (viewer.user == viewer.fixture.umpire.id
        and order.players.size == side.players.size
        and (every player in side.players { order.players.count(name => name == player) == 1 })
        and earlier.order_count < 500)
  }

  viewer.permit(:adjudicate)
  if not viewer.fixture.batting(innings).is_listed_in(order.players) {
    fail error.bad_request("the order must name each of the batting side once", "wrong_players")
  }

  var current = @book(viewer, innings)
  if current.order_count >= max_orders {
    fail error.conflict("this innings' batting order has changed too often", "too_many_orders")
  }

  @record(viewer, innings, edit current, :reordered(order), now)
  current
}
