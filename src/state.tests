// Most of these tests break a rule in `State.rules` on purpose. The routes never do, so nothing
// else would notice if a rule were weakened or removed.
import ./fixture { Person, Team }

fn person(id: Str) -> Person { Person { id, name: id } }

pub fn sample_fixture() -> Fixture {
  Fixture {
    organizer: person("organizer"),
    first_scorer: person("first"),
    second_scorer: person("second"),
    umpire: person("umpire"),
    bats_first: Team { name: "Oaks", players: ["Amy", "Bea", "Cat", "Dee", "Eve"] },
    bats_second: Team { name: "Elms", players: ["Wes", "Xan", "Yul"] },
    overs_per_bowler: 2,
  }
}

pub fn single() -> Entry {
  Entry { delivery: Delivery { bowler: "Wes", runs: 1 }, at: Moment.epoch() }
}

// It has one match, whose id is "m", with no history. The sheets for its first innings have this
// many singles.
pub fn sample_state(first: Size = 0, second: Size = 0, length: OversLimit? = none) -> State {
  var state = State {}
  state.matches.put("m", Fixture { ..sample_fixture(), overs_per_innings: length })
  for number in 1..=first { state.entries.put(("m", 1, "first", number), single()) }
  for number in 1..=second { state.entries.put(("m", 1, "second", number), single()) }
  state
}

// Returns the rule that `user_id` would break by making this edit.
fn broken_rule(before: State, user_id: Str, make_edit: fn(edit State)) -> Text? {
  var after = copy before, tx = saved_state.fake_tx(user_id, Moment.epoch())
  make_edit(edit after)
  saved_state.run_rules(before, after, edit tx)
  tx.broken_rule.map(name => "{name}")
}

// Returns whether the rules let `user_id` make this edit to a sample with one entry by the first
// scorer.
fn is_allowed(user_id: Str, make_edit: fn(edit State)) -> Bool {
  broken_rule(sample_state(1, 0), user_id, make_edit) is none
}

test "a match's teams and officials never change" {
  changed = Fixture { ..sample_fixture(), umpire: person("organizer") }
  expect not is_allowed("organizer", state => state.matches.put("m", changed))
  expect not is_allowed("organizer", state => state.matches.remove("m"))
}

test "a match is made by its organizer, with three officials" {
  expect is_allowed("organizer", state => state.matches.put("n", sample_fixture()))
  expect not is_allowed("umpire", state => state.matches.put("n", sample_fixture()))
  two_officials = Fixture { ..sample_fixture(), umpire: person("first") }
  expect not is_allowed("organizer", state => state.matches.put("n", two_officials))
}

test "an organizer can have 10,000 matches" {
  var state = State {}
  for number in 0..10_000 { state.add_match("{number}", sample_fixture()) }
  expect state.add_match("more", sample_fixture()) fails error.Error { status: 409, .. }
}

test "an entry is never changed or removed" {
  key: (Text, Int, Text, Int) = ("m", 1, "first", 1)
  expect not is_allowed("first", state => state.entries.put(key, Entry {
    ..single(),
    delivery: none,
  }))

  expect not is_allowed("first", state => state.entries.remove(key))
}

test "only a scorer makes an entry, and only on their own sheet" {
  expect is_allowed("second", state => state.entries.put(("m", 1, "second", 1), single()))
  expect not is_allowed("first", state => state.entries.put(("m", 1, "second", 1), single()))
  expect not is_allowed("umpire", state => state.entries.put(("m", 1, "umpire", 1), single()))
}

test "an entry is added only at the end of a sheet" {
  number = each(0, 2, 3)
  expect is_allowed("first", state => state.entries.put(("m", 1, "first", number), single()))
    == (number == 2)
}

test "a sheet holds 3,000 entries" {
  var state = sample_state(1, 0)
  viewer = state.viewer("second", "m")
  for number in 1..=3_000 { expect state.add_entry(viewer, 1, number, single()) }
  expect state.add_entry(viewer, 1, 3_001, single()) fails error.Error { status: 409, .. }
}

fn add_event(edit state: State, take event: Event) {
  state.history.put(("m", 1, state.history.size() + 1), Record { event, at: Moment.epoch() })
}

test "an agreement needs the same delivery on both sheets" {
  runs: delivery.Runs = each(1, 2)
  agreed =
    Event.agreed(Agreement { first: 1, second: 1, delivery: Delivery { bowler: "Wes", runs } })
  expect not is_allowed("second", state => add_event(edit state, agreed))
  expect (runs == 1) == is_allowed("second", state => {
    state.entries.put(("m", 1, "second", 1), Entry {
      ..single(),
      delivery: Delivery { bowler: "Wes", runs },
    })

    add_event(edit state, agreed)
  })
}

fn discard(first: Int?, second: Int?) -> Event { :ruled(Ruling { first, second, delivery: none }) }

fn agreement(first: Int, second: Int) -> Event {
  :agreed(Agreement { first, second, delivery: Delivery { bowler: "Wes", runs: 1 } })
}

test "only the umpire can rule" {
  user = each("umpire", "first", "organizer")
  broken = broken_rule(sample_state(1, 1), user, state => add_event(edit state, discard(1, none)))
  expect (broken is none) == (user == "umpire")
}

test "only one of a match's people can bring an agreement into its book" {
  user = each("organizer", "first", "second", "umpire", "stranger", "")
  broken = broken_rule(sample_state(1, 1), user, state => add_event(edit state, agreement(1, 1)))
  expect (broken is none) == (user is not "stranger" | "")
}

test "a bowler who isn't fielding can't be saved in an entry or an event" {
  bowler: Name = each("Wes", "Amy", "Nobody")
  ball = Delivery { bowler }
  for innings in 1..=2 {
    entry = Entry { ..single(), delivery: ball }
    expect is_allowed("second", state => state.entries.put(("m", innings, "second", 1), entry))
      == (bowler == if innings == 1 { "Wes" } else { "Amy" })
  }

  (placed, by) = (correction.Placed { line: 1, delivery: ball }, person("umpire"))
  events: List<(Text, Event)> = [
    ("umpire", :ruled(Ruling { first: 1, second: 1, delivery: ball })),
    ("umpire", :proposed(Proposal { change: :replace(placed), reason: "", by })),
    ("umpire", :proposed(Proposal { change: :insert_before(placed), reason: "", by })),
    ("organizer", :granted(Grant { bowler, overs: 3 })),
  ]
  for (user, event) in events {
    broken = broken_rule(sample_state(1, 1), user, state => add_event(edit state, event))
    expect (broken is none) == (bowler == "Wes")
  }
}

const in_turn = "entries are used once and in order, when both sheets have one waiting"

test "a ruling needs an entry waiting on both sheets" {
  (first, second) = (each(1, 2), each(1, 2))
  var before = sample_state(first, second)
  add_event(edit before, agreement(1, 1))
  ruled = each(discard(2, none), discard(none, 2), discard(2, 2))
  broken = broken_rule(before, "umpire", state => add_event(edit state, ruled))
  expect broken == if first == 2 and second == 2 { none } else { some(in_turn) }
}

test "an entry is never used twice, or skipped" {
  // This leaves the first sheet at its third entry, and the second sheet at its second.
  var before = sample_state(4, 4)
  for event in [agreement(1, 1), discard(2, none), :granted(Grant { bowler: "Wes", overs: 3 })] {
    add_event(edit before, event)
  }

  (first, second) = (each(1..=4), each(1..=4))
  for (event, is_due) in [
    (agreement(first, second), first == 3 and second == 2),
    (discard(first, second), first == 3 and second == 2),
    (discard(first, none), first == 3),
    (discard(none, second), second == 2),
    (discard(none, none), false),
  ] {
    broken = broken_rule(before, "umpire", state => add_event(edit state, event))
    expect broken == if is_due { none } else { some(in_turn) }
  }
}

test "one change can't use an entry twice either" {
  again = each(1, 2)
  broken = broken_rule(sample_state(2, 2), "first", state => {
    for number in [1, again] { add_event(edit state, agreement(number, number)) }
  })

  expect broken == if again == 2 { none } else { some(in_turn) }
}

test "an event is added only at the end of a history" {
  number = each(0, 1, 2)
  record = Record { event: :granted(Grant { bowler: "Wes", overs: 3 }), at: Moment.epoch() }
  expect is_allowed("organizer", state => state.history.put(("m", 1, number), record))
    == (number == 1)
}

test "an innings' history is never changed or removed" {
  var before = sample_state(1, 1)
  add_event(edit before, discard(1, none))
  broken = broken_rule(before, "umpire", state => {
    state.history.remove(("m", 1, 1))
    if each(true, false) { add_event(edit state, discard(none, 1)) }
  })

  expect broken == "an innings' history is never changed or removed"
}

test "only the umpire can decide a correction" {
  user = each("umpire", "first", "organizer")
  decision = each(Event.approved(1), Event.rejected(1))
  expect is_allowed(user, state => add_event(edit state, decision)) == (user == "umpire")
}

test "only an official can propose a correction, and only in their own name" {
  (user, by) = (each("umpire", "first", "organizer"), each("umpire", "first", "organizer"))
  proposal = Proposal {
    change: :remove(correction.Removal { line: 1 }),
    reason: "",
    by: person(by),
  }

  expect is_allowed(user, state => add_event(edit state, :proposed(proposal)))
    == (user == by and user != "organizer")
}

test "each official can propose 500 corrections to an innings" {
  var state = sample_state(1, 0)
  (first, second) = (state.viewer("first", "m"), state.viewer("second", "m"))
  _ = state.add_entry(second, 1, 1, single())
  change = Change.remove(correction.Removal { line: 1 })
  for _ in 0..500 { _ = state.propose(first, 1, change, "", Moment.epoch()) }
  expect state.propose(first, 1, change, "", Moment.epoch()) fails error.Error { status: 409, .. }
  expect state.propose(second, 1, change, "", Moment.epoch()) == 502
}

test "only the organizer can set an allowance" {
  user = each("umpire", "first", "organizer")
  granted = Event.granted(Grant { bowler: "Wes", overs: 3 })
  expect is_allowed(user, state => add_event(edit state, granted)) == (user == "organizer")
}

test "an innings' allowances can be set 500 times" {
  var state = sample_state(1, 0)
  (organizer, grant) = (state.viewer("organizer", "m"), Grant { bowler: "Wes", overs: 3 })
  for _ in 0..500 { state.set_allowance(organizer, 1, grant, Moment.epoch()) }
  expect state.set_allowance(organizer, 1, grant, Moment.epoch()) fails error.Error {
    status: 409,
    ..,
  }
}

test "only the umpire can recount an over" {
  user = each("umpire", "first", "organizer")
  recounted = Event.recounted(Recount { over: 1, balls: 5 })
  expect is_allowed(user, state => add_event(edit state, recounted)) == (user == "umpire")
}

test "each innings can have 500 recounts" {
  var state = sample_state(1, 0)
  (umpire, count) = (state.viewer("umpire", "m"), Recount { over: 1, balls: 6 })
  for _ in 0..500 { _ = state.recount_over(umpire, 1, count, Moment.epoch()) }
  expect state.recount_over(umpire, 1, count, Moment.epoch()) fails error.Error { status: 409, .. }
  expect state.recount_over(umpire, 2, count, Moment.epoch()).recounts == [count]
}

test "only the umpire can revise an innings" {
  user = each("umpire", "first", "organizer")
  revised = Event.revised(Revision { overs: 1 })
  expect is_allowed(user, state => add_event(edit state, revised)) == (user == "umpire")
}

test "each innings can have 500 revisions" {
  var state = sample_state(length: 1)
  (umpire, revision) = (state.viewer("umpire", "m"), SentRevision { overs: 1 })
  for _ in 0..500 { _ = state.revise(umpire, 1, revision, Moment.epoch()) }
  expect state.revise(umpire, 1, revision, Moment.epoch()) fails error.Error {
    status: 409,
    code: "too_many_revisions",
    ..,
  }

  expect state.revise(umpire, 2, revision, Moment.epoch()).revisions == [Revision { overs: 1 }]
}

test "only the umpire can give an order, and only of the batting side" {
  (user, last) = (each("umpire", "first", "organizer"), each("Amy", "Wes"))
  reordered = Event.reordered(Order { players: ["Eve", "Dee", "Cat", "Bea", last] })
  expect is_allowed(user, state => add_event(edit state, reordered))
    == (user == "umpire" and last == "Amy")
}

test "each innings can have 500 orders" {
  var state = sample_state(1, 0)
  (umpire, order) = (state.viewer("umpire", "m"), Order { players: ["Yul", "Xan", "Wes"] })
  for _ in 0..500 { _ = state.reorder(umpire, 2, order, Moment.epoch()) }
  expect state.reorder(umpire, 2, order, Moment.epoch()) fails error.Error {
    status: 409,
    code: "too_many_orders",
    ..,
  }

  first = Order { players: sample_fixture().bats_first.players }
  expect state.reorder(umpire, 1, first, Moment.epoch()).order_count == 1
}
