// These tests break each rule in `State.rules` on purpose. The routes never do, so nothing else
// would notice if a rule were weakened or removed.
import ./fixture { Person, Team }

fn person(id: Str) -> Person { Person { id, name: id } }

fn sample_fixture() -> Fixture {
  Fixture {
    organizer: person("organizer"),
    first_scorer: person("first"),
    second_scorer: person("second"),
    umpire: person("umpire"),
    bats_first: Team { name: "Oaks", players: ["Amy", "Bea"] },
    bats_second: Team { name: "Elms", players: ["Wes", "Xan"] },
    overs_per_bowler: 2,
  }
}

fn single() -> Entry {
  Entry { delivery: Delivery { bowler: "Wes", runs: 1 }, at: Moment.epoch() }
}

// It has one match, whose id is "m", and one entry by the first scorer.
fn sample_state() -> State {
  var state = State {}
  state.matches.put("m", sample_fixture())
  state.entries.put(("m", 1, "first", 1), single())
  state
}

// Returns whether the rules let `user_id` make this edit to the sample.
fn is_allowed(user_id: Str, make_edit: fn(edit State)) -> Bool {
  before = sample_state()
  var after = copy before, tx = saved_state.fake_tx(user_id, Moment.epoch())
  make_edit(edit after)
  saved_state.run_rules(before, after, edit tx)
  tx.broken_rule is none
}

test "a match's teams and officials never change" {
  changed = Fixture { ..sample_fixture(), umpire: person("organizer") }
  expect not is_allowed("organizer", state => state.matches.put("m", changed))
  expect not is_allowed("organizer", state => state.matches.remove("m"))
}

test "a match is made by its organizer, with three officials" {
  expect is_allowed("organizer", state => state.matches.put("n", sample_fixture()))
  expect not is_allowed("umpire", state => state.matches.put("n", sample_fixture()))
  two_officials = Fixture { ..sample_fixture(), umpire: person("first") }
  expect not is_allowed("organizer", state => state.matches.put("n", two_officials))
}

test "an organizer can have 10,000 matches" {
  var state = State {}
  for number in 0..10_000 { state.add_match("{number}", sample_fixture()) }
  expect state.add_match("more", sample_fixture()) fails error.Error { status: 409, .. }
}

test "an entry is never changed or removed" {
  key: (Text, Int, Text, Int) = ("m", 1, "first", 1)
  expect not is_allowed("first", state => state.entries.put(key, Entry {
    ..single(),
    delivery: none,
  }))

  expect not is_allowed("first", state => state.entries.remove(key))
}

test "only a scorer makes an entry, and only on their own sheet" {
  expect is_allowed("second", state => state.entries.put(("m", 1, "second", 1), single()))
  expect not is_allowed("first", state => state.entries.put(("m", 1, "second", 1), single()))
  expect not is_allowed("umpire", state => state.entries.put(("m", 1, "umpire", 1), single()))
}

test "a sheet holds 3,000 entries" {
  var state = sample_state()
  viewer = state.viewer("second", "m")
  for number in 1..=3_000 { expect state.add_entry(viewer, 1, number, single()) }
  expect state.add_entry(viewer, 1, 3_001, single()) fails error.Error { status: 409, .. }
}

fn add_event(edit state: State, take event: Event) {
  state.history.put(("m", 1, state.history.size() + 1), Record { event, at: Moment.epoch() })
}

test "an agreement needs the same delivery on both sheets" {
  runs: delivery.Runs = each(1, 2)
  agreed =
    Event.agreed(Agreement { first: 1, second: 1, delivery: Delivery { bowler: "Wes", runs } })
  expect not is_allowed("second", state => add_event(edit state, agreed))
  expect (runs == 1) == is_allowed("second", state => {
    state.entries.put(("m", 1, "second", 1), Entry {
      ..single(),
      delivery: Delivery { bowler: "Wes", runs },
    })

    add_event(edit state, agreed)
  })
}

test "only the umpire can rule" {
  user = each("umpire", "first", "organizer")
  ruled = Event.ruled(Ruling { first: 1, second: none, delivery: none })
  expect is_allowed(user, state => add_event(edit state, ruled)) == (user == "umpire")
}

test "an innings' history is never changed or removed" {
  var before = sample_state()
  add_event(edit before, :ruled(Ruling { first: 1, second: none, delivery: none }))
  var after = copy before, tx = saved_state.fake_tx("umpire", Moment.epoch())
  after.history.remove(("m", 1, 1))
  if each(true, false) {
    add_event(edit after, :ruled(Ruling { first: none, second: 1, delivery: none }))
  }

  saved_state.run_rules(before, after, edit tx)
  expect tx.broken_rule is not none
}

test "only the umpire can decide a correction" {
  user = each("umpire", "first", "organizer")
  decision = each(Event.approved(1), Event.rejected(1))
  expect is_allowed(user, state => add_event(edit state, decision)) == (user == "umpire")
}

test "only an official can propose a correction, and only in their own name" {
  (user, by) = (each("umpire", "first", "organizer"), each("umpire", "first", "organizer"))
  proposal = Proposal {
    change: :remove(correction.Removal { line: 1 }),
    reason: "",
    by: person(by),
  }

  expect is_allowed(user, state => add_event(edit state, :proposed(proposal)))
    == (user == by and user != "organizer")
}

test "each official can propose 500 corrections to an innings" {
  var state = sample_state()
  (first, second) = (state.viewer("first", "m"), state.viewer("second", "m"))
  _ = state.add_entry(second, 1, 1, single())
  change = Change.remove(correction.Removal { line: 1 })
  for _ in 0..500 { _ = state.propose(first, 1, change, "", Moment.epoch()) }
  expect state.propose(first, 1, change, "", Moment.epoch()) fails error.Error { status: 409, .. }
  expect state.propose(second, 1, change, "", Moment.epoch()) == 502
}

test "only the organizer can set an allowance" {
  user = each("umpire", "first", "organizer")
  granted = Event.granted(Grant { bowler: "Wes", overs: 3 })
  expect is_allowed(user, state => add_event(edit state, granted)) == (user == "organizer")
}

test "an innings' allowances can be set 500 times" {
  var state = sample_state()
  (organizer, grant) = (state.viewer("organizer", "m"), Grant { bowler: "Wes", overs: 3 })
  for _ in 0..500 { state.set_allowance(organizer, 1, grant, Moment.epoch()) }
  expect state.set_allowance(organizer, 1, grant, Moment.epoch()) fails error.Error {
    status: 409,
    ..,
  }
}
