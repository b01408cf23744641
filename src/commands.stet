// The seven commands by which the officials and the organizer add an event to an innings' history.
part of state

const max_proposals = 500  // by one official, in one innings
const max_grants = 500     // in one innings
const max_recounts = 500   // in one innings
const max_revisions = 500  // in one innings
const max_orders = 500     // in one innings

// What a command that can release entries promises. It kept the store's rules, the first event that
// it added is this one, and the books then took all the matching entries that they should.
spec fn State.carried_out(
  self,
  before: State,
  viewer: Viewer,
  innings: Innings,
  event: Event,
) -> Bool {
  @continues(before, viewer.user)
    and (every number: Int {
      if before.is_next_event(viewer.match_id, innings, number) {
        @history.row((viewer.match_id, innings, number))?.event == some(event)
      }
    })
    and @has_caught_up(viewer, innings)
}

// Whether the innings' next event would have this number.
spec fn State.is_next_event(self, id: Text, innings: Innings, number: Int) -> Bool {
  1 <= number <= Int.max_value()
    and @history.row((id, innings, number)) is none
    and (number == 1 or @history.row((id, innings, number - 1)) is not none)
}

// Settles the difference that's holding up the book, and returns the ruling's number.
pub fn State.settle(
  edit self,
  viewer: Viewer,
  innings: Innings,
  take ruling: Ruling,
  now: Moment,
) -> Int {
  proved require @admits(viewer) and (ruling.first is not none or ruling.second is not none)
  claim if succeeds { @carried_out(old self, viewer, innings, :ruled(ruling)) }
  claim if succeeds {
    @history.row((viewer.match_id, innings, result))?.event == some(:ruled(ruling))
  }

  viewer.permit(:adjudicate)
  if ruling.delivery is some(ball) { viewer.check_bowler(innings, ball.bowler) }

  // A ruling on one entry alone would show its delivery to a scorer who has yet to record it.
  var current = @book(viewer, innings)
  if not @awaits_umpire(viewer, innings, current) {
    fail error.conflict("there's no difference to settle", "no_difference")
  }

  (first, second) = (current.next_first, current.next_second)
  if (ruling.first else first) != first or (ruling.second else second) != second {
    fail error.conflict("the difference is between entries {first} and {second}", "wrong_entries")
  }

  @record(viewer, innings, edit current, :ruled(ruling), now)
  number = current.last_event
  @catch_up(viewer, innings, edit current, now)
  number
}

// Puts a correction before the umpire, and returns its number.
pub fn State.propose(
  edit self,
  viewer: Viewer,
  innings: Innings,
  take change: Change,
  reason: Reason,
  now: Moment,
) -> Int {
  proved require @admits(viewer)
  claim if succeeds { @continues(old self, viewer.user) }
  claim if succeeds {
    @history.row((viewer.match_id, innings, result))?.event is some(:proposed(saved))
      and saved.change == change
      and saved.reason == reason
  }

  viewer.permit(:propose)
  by = viewer.fixture.official(viewer.user) else panic("only an official may propose")
  if change.delivery() is some(ball) { viewer.check_bowler(innings, ball.bowler) }

  var current = @book(viewer, innings)
  check_line(current, change)
  if (current.proposal_counts.get(viewer.user) else 0) >= max_proposals {
    fail error.conflict(
      "you've proposed too many corrections to this innings",
      "too_many_corrections",
    )
  }

  @record(viewer, innings, edit current, :proposed(Proposal { change, reason, by }), now)
  current.last_event
}

fn check_line(current: Book, change: Change) {
  if current.line(change.line()) is none {
    fail error.conflict("the book has no line {change.line()}", "no_such_line")
  }
}

// Approves or rejects a correction, and returns the book as that leaves it.
pub fn State.decide(
  edit self,
  viewer: Viewer,
  innings: Innings,
  number: Int,
  approves: Bool,
  now: Moment,
) -> Book {
  proved require @admits(viewer)
  spec decision = if approves { Event.approved(number) } else { Event.rejected(number) }
  claim if succeeds { @carried_out(old self, viewer, innings, decision) }
  claim if succeeds { @has_book(viewer, innings, result) }

  viewer.permit(:adjudicate)
  if @history.get((viewer.match_id, innings, number))?.event is not some(:proposed(_)) {
    fail error.not_found()
  }

  var current = @book(viewer, innings)
  proposal = current.proposals.get(number)
    else fail error.conflict("that correction has been decided", "already_decided")

  // Another correction may have removed the line, or done this one's job, since it was proposed.
  if approves {
    check_line(current, proposal.change)
    if current.is_stale_correction(number, proposal.change) {
      fail error.conflict(
        "another correction to that line has been approved since",
        "stale_correction",
      )
    }
  }

  @record(
    viewer,
    innings,
    edit current,
    if approves { :approved(number) } else { :rejected(number) },
    now,
  )
  @catch_up(viewer, innings, edit current, now)
  current
}

// The allowance applies to the whole innings, including the overs that have been bowled.
pub fn State.set_allowance(edit self, viewer: Viewer, innings: Innings, grant: Grant, now: Moment) {
  proved require @admits(viewer)
  claim if succeeds { @carried_out(old self, viewer, innings, :granted(grant)) }

  viewer.permit(:organize)
  viewer.check_bowler(innings, grant.bowler)

  var current = @book(viewer, innings)
  if current.grant_count >= max_grants {
    fail error.conflict("this innings' allowances have changed too often", "too_many_allowances")
  }

  @record(viewer, innings, edit current, :granted(grant), now)
  @catch_up(viewer, innings, edit current, now)
}

// Says how long an over is, and returns the book as that leaves it.
pub fn State.recount_over(
  edit self,
  viewer: Viewer,
  innings: Innings,
  count: Recount,
  now: Moment,
) -> Book {
  proved require @admits(viewer)
  claim if succeeds { @carried_out(old self, viewer, innings, :recounted(count)) }
  claim if succeeds { @has_book(viewer, innings, result) }

  // It's accepted just when it's the umpire's, its over has been reached, and there's room for it.
  claim if (old self).book(viewer, innings) returns earlier {
    succeeds
      == (viewer.user == viewer.fixture.umpire.id
        and count.over <= over_after(earlier.scorecard().counted, earlier.recounts)
        and earlier.recounts.size < 500)
  }

  viewer.permit(:adjudicate)

  var current = @book(viewer, innings)
  reached = current.scorecard().batting.over()
  if count.over > reached {
    fail error.conflict("the book has only reached over {reached}", "over_not_reached")
  }

  if current.recounts.size >= max_recounts {
    fail error.conflict("this innings' overs have been recounted too often", "too_many_recounts")
  }

  @record(viewer, innings, edit current, :recounted(count), now)
  @catch_up(viewer, innings, edit current, now)
  current
}

// Gives an innings a new length, and perhaps a target, and returns the book as that leaves it.
pub fn State.revise(
  edit self,
  viewer: Viewer,
  innings: Innings,
  revision: SentRevision,
  now: Moment,
) -> Book {
  proved require @admits(viewer)
  claim if succeeds { @has_book(viewer, innings, result) }

  // It's saved as the umpire sent it. A target also has the first innings' total.
  claim if succeeds and (old self).book(viewer, 1) returns first {
    any saved: Revision {
      @carried_out(old self, viewer, innings, :revised(saved))
        and saved.overs == revision.overs
        and saved.target == revision.target
        and if revision.target is not none {
          saved.first_total is some(total) and total == total_of(first.counted())
        }
    }
  }

  // It's accepted just when it's the umpire's, it suits the innings, and there's room for it.
  claim if (old self).book(viewer, innings) returns earlier {
    succeeds
      == (viewer.user == viewer.fixture.umpire.id
        and viewer.fixture.overs_per_innings is some(most)
        and revision.overs <= most
        and (innings == 2 or revision.target is none)
        and earlier.revisions.size < 500)
  }

  viewer.permit(:adjudicate)
  length = viewer.match_length()
  if revision.overs > length {
    fail error.bad_request("overs can't be more than the match's {length}", "too_many_overs")
  }

  if innings == 1 and revision.target is not none {
    fail error.bad_request("only the second innings has a target", "unexpected_target")
  }

  var current = @book(viewer, innings)
  if current.revisions.size >= max_revisions {
    fail error.conflict("this innings has been revised too often", "too_many_revisions")
  }

  first_total = if revision.target is none { none } else { current.first_innings?.total }
  stamped = Revision { overs: revision.overs, target: revision.target, first_total }
  @record(viewer, innings, edit current, :revised(stamped), now)
  @catch_up(viewer, innings, edit current, now)
  current
}

// Gives the whole innings a new batting order, and returns the book as that leaves it. No flag
// depends on the order, so this releases no entry.
pub fn State.reorder(
  edit self,
  viewer: Viewer,
  innings: Innings,
  order: Order,
  now: Moment,
) -> Book {
  proved require @admits(viewer)
  claim if succeeds {
    @continues(old self, viewer.user) and @has_book(viewer, innings, result)
  }

  // The order is the one new event in the match, and changes only who bats where.
  claim if succeeds { @keeps_other_innings(old self, viewer.match_id, innings) }
  claim if succeeds and (old self).book(viewer, innings) returns earlier {
    result.events == earlier.events + [Event.reordered(order)]
      and result.batters == order.players
      and result.plays_like(earlier)
  }

  // It's accepted just when it's the umpire's, it has each batter once, and there's room for it.
  spec side = if innings == 1 { viewer.fixture.bats_first } else { viewer.fixture.bats_second }
  claim if (old self).book(viewer, innings) returns earlier {
    succeeds
      == (viewer.user == viewer.fixture.umpire.id
        and order.players.size == side.players.size
        and (every player in side.players { order.players.count(name => name == player) == 1 })
        and earlier.order_count < 500)
  }

  viewer.permit(:adjudicate)
  if not viewer.fixture.batting(innings).is_listed_in(order.players) {
    fail error.bad_request("the order must name each of the batting side once", "wrong_players")
  }

  var current = @book(viewer, innings)
  if current.order_count >= max_orders {
    fail error.conflict("this innings' batting order has changed too often", "too_many_orders")
  }

  @record(viewer, innings, edit current, :reordered(order), now)
  current
}
