// How much can be stored for an organizer, on a sheet and in an innings' history.
import error
import ./book { Book }
import ./correction { Change, Removal }
import ./delivery { Delivery }
import ./events { Grant, Order }
import ./fixture { Innings, Name }
import ./recount { Recount }
import ./requests { SentRevision }
import ./state { Entry, sample_fixture, sample_state, single, State }
import ./terms { Revision }

test "an organizer can have 10,000 matches" {
  var state = sample_state()
  for number in 2..=10_000 { state.add_match("{number}", sample_fixture()) }
  expect state.add_match("more", sample_fixture()) fails error.Error {
    status: 409,
    code: "too_many_matches",
    ..,
  }
}

test "a sheet holds 3,000 entries" {
  var state = sample_state(first: 1)
  viewer = state.viewer("second", "m")
  for number in 1..=3_000 { expect state.add_entry(viewer, 1, number, single()) }
  expect state.add_entry(viewer, 1, 3_001, single()) fails error.Error {
    status: 409,
    code: "too_many_entries",
    ..,
  }
}

// The commands that are limited to 500, with who gives each, and the code that refuses the next.
table Limited | user: Str   | code: Str {
  proposal    | "first"     | "too_many_corrections"
  allowance   | "organizer" | "too_many_allowances"
  recount     | "umpire"    | "too_many_recounts"
  revision    | "umpire"    | "too_many_revisions"
  order       | "umpire"    | "too_many_orders"
}

const removal = Change.remove(Removal { line: 1 })
const six_balls = Recount { over: 1, balls: 6 }

fn bowler_in(innings: Innings) -> Name { sample_fixture().fielding(innings).players[0] }

// A match with a length, and one line in each book.
fn started_match() -> State {
  var state = sample_state(length: 1)
  for innings in 1..=2 {
    entry = Entry { ..single(), delivery: Delivery { bowler: bowler_in(innings) } }
    for user in ["first", "second"] {
      expect state.add_entry(state.viewer(user, "m"), innings, 1, entry)
    }
  }

  state
}

fn Limited.give(self, edit state: State, innings: Innings) {
  (by, now) = (state.viewer(@user, "m"), Moment.epoch())
  match self {
    :proposal => _ = state.propose(by, innings, removal, "", now)
    :allowance =>
      state.set_allowance(by, innings, Grant { bowler: bowler_in(innings), overs: 3 }, now)
    :recount => _ = state.recount_over(by, innings, six_balls, now)
    :revision => _ = state.revise(by, innings, SentRevision { overs: 1 }, now)
    :order => _ = state.reorder(
      by,
      innings,
      Order { players: by.fixture.batting(innings).players.reversed() },
      now,
    )
  }
}

fn Limited.count_in(self, current: Book) -> Int {
  match self {
    :proposal => current.proposals.size
    :allowance => current.grant_count
    :recount => current.recounts.count(it => it == six_balls)
    :revision => current.revisions.count(it => it == Revision { overs: 1 })
    :order => current.order_count
  }
}

test "each innings can have 500 of each command" {
  (command, full): (Limited, Innings) = (each(Limited.all), each(1, 2))
  var state = started_match()
  for _ in 0..500 { command.give(edit state, full) }
  expect command.give(edit state, full) fails error.Error { status: 409, code, .. }
    and code == command.code

  command.give(edit state, 3 - full)
  umpire = state.viewer("umpire", "m")
  expect command.count_in(state.book(umpire, full)) == 500
  expect command.count_in(state.book(umpire, 3 - full)) == 1
}

test "each official has their own 500 proposals" {
  var state = started_match()
  for _ in 0..500 { Limited.proposal.give(edit state, 1) }
  expect state.propose(state.viewer("second", "m"), 1, removal, "", Moment.epoch()) == 502
}
