// These tests break each rule in `State.rules` on purpose. The routes never do, so nothing
// else would notice if a rule were weakened or removed.
import ./fixture { Person, Team }

fn person(id: Str) -> Person { Person { id, name: id } }

pub fn sample_fixture() -> Fixture {
  Fixture {
    organizer: person("organizer"),
    first_scorer: person("first"),
    second_scorer: person("second"),
    umpire: person("umpire"),
    bats_first: Team { name: "Oaks", players: ["Amy", "Bea", "Cat", "Dee", "Eve"] },
    bats_second: Team { name: "Elms", players: ["Wes", "Xan", "Yul"] },
    overs_per_bowler: 2,
  }
}

pub fn single() -> Entry {
  Entry { delivery: Delivery { bowler: "Wes", runs: 1 }, at: Moment.epoch() }
}

// It has one match, whose id is "m", with no history. The sheets for its first innings have this
// many singles.
pub fn sample_state(first: Size = 0, second: Size = 0, length: OversLimit? = none) -> State {
  var state = State {}
  state.matches.put("m", Fixture { ..sample_fixture(), overs_per_innings: length })
  for number in 1..=first { state.entries.put(("m", 1, "first", number), single()) }
  for number in 1..=second { state.entries.put(("m", 1, "second", number), single()) }
  state
}

// Returns the rule that `user_id` would break by making this edit.
fn broken_rule(before: State, user_id: Str, make_edit: fn(edit State)) -> Text? {
  var after = copy before, tx = saved_state.fake_tx(user_id, Moment.epoch())
  make_edit(edit after)
  saved_state.run_rules(before, after, edit tx)
  tx.broken_rule.map(name => "{name}")
}

// Returns whether the rules let `user_id` make this edit to a sample with one entry by the first
// scorer.
fn is_allowed(user_id: Str, make_edit: fn(edit State)) -> Bool {
  broken_rule(sample_state(1, 0), user_id, make_edit) is none
}

fn add_event(edit state: State, take event: Event) {
  state.history.put(("m", 1, state.history.size() + 1), Record { event, at: Moment.epoch() })
}

fn discard(first: Int?, second: Int?) -> Event { :ruled(Ruling { first, second, delivery: none }) }

fn agreement(first: Int, second: Int) -> Event {
  :agreed(Agreement { first, second, delivery: Delivery { bowler: "Wes", runs: 1 } })
}

test "a match's teams and officials never change" {
  changed = Fixture { ..sample_fixture(), umpire: person("organizer") }
  expect not is_allowed("organizer", state => state.matches.put("m", changed))
  expect not is_allowed("organizer", state => state.matches.remove("m"))
}

test "a match is made by its organizer, with three officials" {
  expect is_allowed("organizer", state => state.matches.put("n", sample_fixture()))
  expect not is_allowed("umpire", state => state.matches.put("n", sample_fixture()))
  two_officials = Fixture { ..sample_fixture(), umpire: person("first") }
  expect not is_allowed("organizer", state => state.matches.put("n", two_officials))
}

test "an entry is never changed or removed" {
  key: (Text, Int, Text, Int) = ("m", 1, "first", 1)
  expect not is_allowed("first", state => state.entries.put(key, Entry {
    ..single(),
    delivery: none,
  }))

  expect not is_allowed("first", state => state.entries.remove(key))
}

test "only a scorer makes an entry, and only on their own sheet" {
  expect is_allowed("second", state => state.entries.put(("m", 1, "second", 1), single()))
  expect not is_allowed("first", state => state.entries.put(("m", 1, "second", 1), single()))
  expect not is_allowed("umpire", state => state.entries.put(("m", 1, "umpire", 1), single()))
}

test "an entry is added only at the end of a sheet" {
  number = each(0, 2, 3)
  expect is_allowed("first", state => state.entries.put(("m", 1, "first", number), single()))
    == (number == 2)
}

test "an agreement needs the same delivery on both sheets" {
  runs: delivery.Runs = each(1, 2)
  agreed =
    Event.agreed(Agreement { first: 1, second: 1, delivery: Delivery { bowler: "Wes", runs } })
  expect not is_allowed("second", state => add_event(edit state, agreed))
  expect (runs == 1) == is_allowed("second", state => {
    state.entries.put(("m", 1, "second", 1), Entry {
      ..single(),
      delivery: Delivery { bowler: "Wes", runs },
    })

    add_event(edit state, agreed)
  })
}

test "only the umpire can rule, decide, recount, revise or reorder, and only the organizer can grant" {
  user = each("umpire", "first", "second", "organizer")
  rights: List<(Text, Event)> = [
    ("umpire", discard(1, none)),
    ("umpire", :approved(1)),
    ("umpire", :rejected(1)),
    ("umpire", :recounted(Recount { over: 1, balls: 5 })),
    ("umpire", :revised(Revision { overs: 1 })),
    ("umpire", :reordered(Order { players: ["Eve", "Dee", "Cat", "Bea", "Amy"] })),
    ("organizer", :granted(Grant { bowler: "Wes", overs: 3 })),
  ]
  for (holder, event) in rights {
    broken = broken_rule(sample_state(1, 1), user, state => add_event(edit state, event))
    expect broken
      == if user == holder {
        none
      } else {
        some("each event comes from whoever has the right to it")
      }
  }
}

test "only an official can propose a correction, and only in their own name" {
  (user, by) = (each("umpire", "first", "organizer"), each("umpire", "first", "organizer"))
  proposal = Proposal {
    change: :remove(correction.Removal { line: 1 }),
    reason: "",
    by: person(by),
  }

  expect is_allowed(user, state => add_event(edit state, :proposed(proposal)))
    == (user == by and user != "organizer")
}

test "only one of a match's people can bring an agreement into its book" {
  user = each("organizer", "first", "second", "umpire", "stranger", "")
  broken = broken_rule(sample_state(1, 1), user, state => add_event(edit state, agreement(1, 1)))
  expect (broken is none) == (user is not "stranger" | "")
}

test "a bowler who isn't fielding can't be saved in an entry or an event" {
  bowler: Name = each("Wes", "Amy", "Nobody")
  ball = Delivery { bowler }
  for innings in 1..=2 {
    entry = Entry { ..single(), delivery: ball }
    expect is_allowed("second", state => state.entries.put(("m", innings, "second", 1), entry))
      == (bowler == if innings == 1 { "Wes" } else { "Amy" })
  }

  (placed, by) = (correction.Placed { line: 1, delivery: ball }, person("umpire"))
  events: List<(Text, Event)> = [
    ("umpire", :ruled(Ruling { first: 1, second: 1, delivery: ball })),
    ("umpire", :proposed(Proposal { change: :replace(placed), reason: "", by })),
    ("umpire", :proposed(Proposal { change: :insert_before(placed), reason: "", by })),
    ("organizer", :granted(Grant { bowler, overs: 3 })),
  ]
  for (user, event) in events {
    broken = broken_rule(sample_state(1, 1), user, state => add_event(edit state, event))
    expect (broken is none) == (bowler == "Wes")
  }
}

const in_turn = "entries are used once and in order, when both sheets have one waiting"

test "a ruling needs an entry waiting on both sheets" {
  (first, second) = (each(1, 2), each(1, 2))
  var before = sample_state(first, second)
  add_event(edit before, agreement(1, 1))
  ruled = each(discard(2, none), discard(none, 2), discard(2, 2))
  broken = broken_rule(before, "umpire", state => add_event(edit state, ruled))
  expect broken == if first == 2 and second == 2 { none } else { some(in_turn) }
}

test "an entry is never used twice, or skipped" {
  // This leaves the first sheet at its third entry, and the second sheet at its second.
  var before = sample_state(4, 4)
  for event in [agreement(1, 1), discard(2, none), :granted(Grant { bowler: "Wes", overs: 3 })] {
    add_event(edit before, event)
  }

  (first, second) = (each(1..=4), each(1..=4))
  for (event, is_due) in [
    (agreement(first, second), first == 3 and second == 2),
    (discard(first, second), first == 3 and second == 2),
    (discard(first, none), first == 3),
    (discard(none, second), second == 2),
    (discard(none, none), false),
  ] {
    broken = broken_rule(before, "umpire", state => add_event(edit state, event))
    expect broken == if is_due { none } else { some(in_turn) }
  }
}

test "one change can't use an entry twice either" {
  again = each(1, 2)
  broken = broken_rule(sample_state(2, 2), "first", state => {
    for number in [1, again] { add_event(edit state, agreement(number, number)) }
  })

  expect broken == if again == 2 { none } else { some(in_turn) }
}

test "an event is added only at the end of a history" {
  number = each(0, 1, 2)
  record = Record { event: :granted(Grant { bowler: "Wes", overs: 3 }), at: Moment.epoch() }
  expect is_allowed("organizer", state => state.history.put(("m", 1, number), record))
    == (number == 1)
}

test "an innings' history is never changed or removed" {
  var before = sample_state(1, 1)
  add_event(edit before, discard(1, none))
  broken = broken_rule(before, "umpire", state => {
    state.history.remove(("m", 1, 1))
    if each(true, false) { add_event(edit state, discard(none, 1)) }
  })

  expect broken == "an innings' history is never changed or removed"
}

test "an order can only be of the batting side" {
  reordered = Event.reordered(Order { players: ["Eve", "Dee", "Cat", "Bea", "Wes"] })
  expect broken_rule(sample_state(), "umpire", state => add_event(edit state, reordered))
    == "an order names each of the batting side once"
}
