// Most of these tests break a rule in `State.rules` on purpose. The routes never do, so nothing
// else would notice if a rule were weakened or removed. The rest compare a match with a model.
import ./fixture { Person, Team }
import ./model { Correction, Count, Model, Summary }

fn person(id: Str) -> Person { Person { id, name: id } }

fn sample_fixture() -> Fixture {
  Fixture {
    organizer: person("organizer"),
    first_scorer: person("first"),
    second_scorer: person("second"),
    umpire: person("umpire"),
    bats_first: Team { name: "Oaks", players: ["Amy", "Bea", "Cat", "Dee", "Eve"] },
    bats_second: Team { name: "Elms", players: ["Wes", "Xan", "Yul"] },
    overs_per_bowler: 2,
  }
}

fn single() -> Entry {
  Entry { delivery: Delivery { bowler: "Wes", runs: 1 }, at: Moment.epoch() }
}

// It has one match, whose id is "m", and one entry by the first scorer.
fn sample_state() -> State {
  var state = State {}
  state.matches.put("m", sample_fixture())
  state.entries.put(("m", 1, "first", 1), single())
  state
}

// Returns the rule that `user_id` would break by making this edit.
fn broken_rule(before: State, user_id: Str, make_edit: fn(edit State)) -> Text? {
  var after = copy before, tx = saved_state.fake_tx(user_id, Moment.epoch())
  make_edit(edit after)
  saved_state.run_rules(before, after, edit tx)
  tx.broken_rule.map(name => "{name}")
}

// Returns whether the rules let `user_id` make this edit to the sample.
fn is_allowed(user_id: Str, make_edit: fn(edit State)) -> Bool {
  broken_rule(sample_state(), user_id, make_edit) is none
}

test "a match's teams and officials never change" {
  changed = Fixture { ..sample_fixture(), umpire: person("organizer") }
  expect not is_allowed("organizer", state => state.matches.put("m", changed))
  expect not is_allowed("organizer", state => state.matches.remove("m"))
}

test "a match is made by its organizer, with three officials" {
  expect is_allowed("organizer", state => state.matches.put("n", sample_fixture()))
  expect not is_allowed("umpire", state => state.matches.put("n", sample_fixture()))
  two_officials = Fixture { ..sample_fixture(), umpire: person("first") }
  expect not is_allowed("organizer", state => state.matches.put("n", two_officials))
}

test "an organizer can have 10,000 matches" {
  var state = State {}
  for number in 0..10_000 { state.add_match("{number}", sample_fixture()) }
  expect state.add_match("more", sample_fixture()) fails error.Error { status: 409, .. }
}

test "an entry is never changed or removed" {
  key: (Text, Int, Text, Int) = ("m", 1, "first", 1)
  expect not is_allowed("first", state => state.entries.put(key, Entry {
    ..single(),
    delivery: none,
  }))

  expect not is_allowed("first", state => state.entries.remove(key))
}

test "only a scorer makes an entry, and only on their own sheet" {
  expect is_allowed("second", state => state.entries.put(("m", 1, "second", 1), single()))
  expect not is_allowed("first", state => state.entries.put(("m", 1, "second", 1), single()))
  expect not is_allowed("umpire", state => state.entries.put(("m", 1, "umpire", 1), single()))
}

test "an entry is added only at the end of a sheet" {
  number = each(0, 2, 3)
  expect is_allowed("first", state => state.entries.put(("m", 1, "first", number), single()))
    == (number == 2)
}

test "a sheet holds 3,000 entries" {
  var state = sample_state()
  viewer = state.viewer("second", "m")
  for number in 1..=3_000 { expect state.add_entry(viewer, 1, number, single()) }
  expect state.add_entry(viewer, 1, 3_001, single()) fails error.Error { status: 409, .. }
}

fn add_event(edit state: State, take event: Event) {
  state.history.put(("m", 1, state.history.size() + 1), Record { event, at: Moment.epoch() })
}

test "an agreement needs the same delivery on both sheets" {
  runs: delivery.Runs = each(1, 2)
  agreed =
    Event.agreed(Agreement { first: 1, second: 1, delivery: Delivery { bowler: "Wes", runs } })
  expect not is_allowed("second", state => add_event(edit state, agreed))
  expect (runs == 1) == is_allowed("second", state => {
    state.entries.put(("m", 1, "second", 1), Entry {
      ..single(),
      delivery: Delivery { bowler: "Wes", runs },
    })

    add_event(edit state, agreed)
  })
}

// A match whose sheets have this many singles.
fn state_with_entries(first: Size, second: Size) -> State {
  var state = State {}
  state.matches.put("m", sample_fixture())
  for number in 1..=first { state.entries.put(("m", 1, "first", number), single()) }
  for number in 1..=second { state.entries.put(("m", 1, "second", number), single()) }
  state
}

fn discard(first: Int?, second: Int?) -> Event { :ruled(Ruling { first, second, delivery: none }) }

fn agreement(first: Int, second: Int) -> Event {
  :agreed(Agreement { first, second, delivery: Delivery { bowler: "Wes", runs: 1 } })
}

test "only the umpire can rule" {
  user = each("umpire", "first", "organizer")
  broken =
    broken_rule(state_with_entries(1, 1), user, state => add_event(edit state, discard(1, none)))
  expect (broken is none) == (user == "umpire")
}

test "only one of a match's people can bring an agreement into its book" {
  user = each("organizer", "first", "second", "umpire", "stranger", "")
  broken =
    broken_rule(state_with_entries(1, 1), user, state => add_event(edit state, agreement(1, 1)))
  expect (broken is none) == (user is not "stranger" | "")
}

test "a bowler who isn't fielding can't be saved in an entry or an event" {
  bowler: Name = each("Wes", "Amy", "Nobody")
  ball = Delivery { bowler }
  for innings in 1..=2 {
    entry = Entry { ..single(), delivery: ball }
    expect is_allowed("second", state => state.entries.put(("m", innings, "second", 1), entry))
      == (bowler == if innings == 1 { "Wes" } else { "Amy" })
  }

  (placed, by) = (correction.Placed { line: 1, delivery: ball }, person("umpire"))
  events: List<(Text, Event)> = [
    ("umpire", :ruled(Ruling { first: 1, second: 1, delivery: ball })),
    ("umpire", :proposed(Proposal { change: :replace(placed), reason: "", by })),
    ("umpire", :proposed(Proposal { change: :insert_before(placed), reason: "", by })),
    ("organizer", :granted(Grant { bowler, overs: 3 })),
  ]
  for (user, event) in events {
    broken = broken_rule(state_with_entries(1, 1), user, state => add_event(edit state, event))
    expect (broken is none) == (bowler == "Wes")
  }
}

const in_turn = "entries are used once and in order, when both sheets have one waiting"

test "a ruling needs an entry waiting on both sheets" {
  (first, second) = (each(1, 2), each(1, 2))
  var before = state_with_entries(first, second)
  add_event(edit before, agreement(1, 1))
  ruled = each(discard(2, none), discard(none, 2), discard(2, 2))
  broken = broken_rule(before, "umpire", state => add_event(edit state, ruled))
  expect broken == if first == 2 and second == 2 { none } else { some(in_turn) }
}

test "an entry is never used twice, or skipped" {
  // This leaves the first sheet at its third entry, and the second sheet at its second.
  var before = state_with_entries(4, 4)
  for event in [agreement(1, 1), discard(2, none), :granted(Grant { bowler: "Wes", overs: 3 })] {
    add_event(edit before, event)
  }

  (first, second) = (each(1..=4), each(1..=4))
  for (event, is_due) in [
    (agreement(first, second), first == 3 and second == 2),
    (discard(first, second), first == 3 and second == 2),
    (discard(first, none), first == 3),
    (discard(none, second), second == 2),
    (discard(none, none), false),
  ] {
    broken = broken_rule(before, "umpire", state => add_event(edit state, event))
    expect broken == if is_due { none } else { some(in_turn) }
  }
}

test "one change can't use an entry twice either" {
  again = each(1, 2)
  broken = broken_rule(state_with_entries(2, 2), "first", state => {
    for number in [1, again] { add_event(edit state, agreement(number, number)) }
  })

  expect broken == if again == 2 { none } else { some(in_turn) }
}

test "an event is added only at the end of a history" {
  number = each(0, 1, 2)
  record = Record { event: :granted(Grant { bowler: "Wes", overs: 3 }), at: Moment.epoch() }
  expect is_allowed("organizer", state => state.history.put(("m", 1, number), record))
    == (number == 1)
}

test "an innings' history is never changed or removed" {
  var before = state_with_entries(1, 1)
  add_event(edit before, discard(1, none))
  broken = broken_rule(before, "umpire", state => {
    state.history.remove(("m", 1, 1))
    if each(true, false) { add_event(edit state, discard(none, 1)) }
  })

  expect broken == "an innings' history is never changed or removed"
}

test "only the umpire can decide a correction" {
  user = each("umpire", "first", "organizer")
  decision = each(Event.approved(1), Event.rejected(1))
  expect is_allowed(user, state => add_event(edit state, decision)) == (user == "umpire")
}

test "only an official can propose a correction, and only in their own name" {
  (user, by) = (each("umpire", "first", "organizer"), each("umpire", "first", "organizer"))
  proposal = Proposal {
    change: :remove(correction.Removal { line: 1 }),
    reason: "",
    by: person(by),
  }

  expect is_allowed(user, state => add_event(edit state, :proposed(proposal)))
    == (user == by and user != "organizer")
}

test "each official can propose 500 corrections to an innings" {
  var state = sample_state()
  (first, second) = (state.viewer("first", "m"), state.viewer("second", "m"))
  _ = state.add_entry(second, 1, 1, single())
  change = Change.remove(correction.Removal { line: 1 })
  for _ in 0..500 { _ = state.propose(first, 1, change, "", Moment.epoch()) }
  expect state.propose(first, 1, change, "", Moment.epoch()) fails error.Error { status: 409, .. }
  expect state.propose(second, 1, change, "", Moment.epoch()) == 502
}

test "only the organizer can set an allowance" {
  user = each("umpire", "first", "organizer")
  granted = Event.granted(Grant { bowler: "Wes", overs: 3 })
  expect is_allowed(user, state => add_event(edit state, granted)) == (user == "organizer")
}

test "an innings' allowances can be set 500 times" {
  var state = sample_state()
  (organizer, grant) = (state.viewer("organizer", "m"), Grant { bowler: "Wes", overs: 3 })
  for _ in 0..500 { state.set_allowance(organizer, 1, grant, Moment.epoch()) }
  expect state.set_allowance(organizer, 1, grant, Moment.epoch()) fails error.Error {
    status: 409,
    ..,
  }
}

test "only the umpire can recount an over" {
  user = each("umpire", "first", "organizer")
  recounted = Event.recounted(Recount { over: 1, balls: 5 })
  expect is_allowed(user, state => add_event(edit state, recounted)) == (user == "umpire")
}

test "each innings can have 500 recounts" {
  var state = sample_state()
  (umpire, count) = (state.umpire(), Recount { over: 1, balls: 6 })
  for _ in 0..500 { _ = state.recount_over(umpire, 1, count, Moment.epoch()) }
  expect state.recount_over(umpire, 1, count, Moment.epoch()) fails error.Error { status: 409, .. }
  expect state.recount_over(umpire, 2, count, Moment.epoch()).recounts == [count]
}

test "only the umpire can revise an innings" {
  user = each("umpire", "first", "organizer")
  revised = Event.revised(Revision { overs: 1 })
  expect is_allowed(user, state => add_event(edit state, revised)) == (user == "umpire")
}

test "each innings can have 500 revisions" {
  var state = State {}
  state.add_match("m", Fixture { ..sample_fixture(), overs_per_innings: 1 })
  (umpire, revision) = (state.umpire(), SentRevision { overs: 1 })
  for _ in 0..500 { _ = state.revise(umpire, 1, revision, Moment.epoch()) }
  expect state.revise(umpire, 1, revision, Moment.epoch()) fails error.Error {
    status: 409,
    code: "too_many_revisions",
    ..,
  }

  expect state.revise(umpire, 2, revision, Moment.epoch()).revisions == [Revision { overs: 1 }]
}

test "only the umpire can give an order, and only of the batting side" {
  (user, last) = (each("umpire", "first", "organizer"), each("Amy", "Wes"))
  reordered = Event.reordered(Order { players: ["Eve", "Dee", "Cat", "Bea", last] })
  expect is_allowed(user, state => add_event(edit state, reordered))
    == (user == "umpire" and last == "Amy")
}

test "each innings can have 500 orders" {
  var state = sample_state()
  (umpire, order) = (state.umpire(), Order { players: ["Yul", "Xan", "Wes"] })
  for _ in 0..500 { _ = state.reorder(umpire, 2, order, Moment.epoch()) }
  expect state.reorder(umpire, 2, order, Moment.epoch()) fails error.Error {
    status: 409,
    code: "too_many_orders",
    ..,
  }

  first = Order { players: sample_fixture().bats_first.players }
  expect state.reorder(umpire, 1, first, Moment.epoch()).order_count == 1
}

test "a history in which an older release approved clashing corrections keeps its book" {
  var state = state_with_entries(1, 1)
  add_event(edit state, agreement(1, 1))
  placed = correction.Placed { line: 1, delivery: Delivery { bowler: "Wes", runs: 4 } }
  proposal = Proposal { change: :insert_before(placed), reason: "", by: person("first") }
  for _ in 2..=4 { add_event(edit state, :proposed(proposal)) }
  for number in 2..=3 { add_event(edit state, :approved(number)) }

  expect reading.book_for(state, "umpire", "m", 1).total == 9
  expect umpiring.desk_for(state, "umpire", "m", 1).corrections.map(it => it.stale) == [true]
}

test "a target from a release that didn't save its total is never stale" {
  var state = State {}
  state.add_match("m", Fixture { ..sample_fixture(), overs_per_innings: 1 })
  revised = Event.revised(Revision { overs: 1, target: 7 })
  state.history.put(("m", 2, 1), Record { event: revised, at: Moment.epoch() })
  for user in ["first", "second"] { _ = state.add_entry(state.viewer(user, "m"), 1, 1, single()) }
  expect not reading.result_for(state, "umpire", "m").provisional
  expect not umpiring.desk_for(state, "umpire", "m", 2).stale_target
}

// Few values, so that entries often match and bowlers often reach their limits.
type Few = Int where 0 <= it <= 3
type FewOvers = Int where 1 <= it <= 3
type LowTarget = Int where 1 <= it <= 12
type Fielder = Int where 0 <= it <= 2
type Kind = off_the_bat | byes | leg_byes | wide | no_ball | bowled | run_out(delivery.End, Bool)
data Sample { fielder: Fielder, kind: Kind, runs: Few }

// Who bats in each innings. They bowl in the other.
const batters: List<List<Text>> = [["Amy", "Bea", "Cat", "Dee", "Eve"], ["Wes", "Xan", "Yul"]]

fn bowler_in(innings: Innings, fielder: Fielder) -> Name { batters[2 - innings][fielder] }

fn Sample.ball(self, innings: Innings) -> Delivery {
  dot = Delivery { bowler: bowler_in(innings, @fielder) }
  match @kind {
    :off_the_bat => Delivery { ..dot, runs: @runs }
    :byes => Delivery { ..dot, byes: @runs }
    :leg_byes => Delivery { ..dot, leg_byes: @runs }
    :wide => Delivery { ..dot, illegal: :wide, byes: @runs }
    :no_ball => Delivery { ..dot, illegal: :no_ball, runs: @runs }
    :bowled => Delivery { ..dot, out: :striker }
    :run_out(end, crossed) => Delivery { ..dot, runs: @runs, out: end, crossed }
  }
}

type Scorers = first | second | both

type Amendment = replace(Sample) | insert(Sample) | remove

// `correct` is approved at once, and `propose` stays open. Their u8 picks a line of the book, and
// that of `decide` picks an open correction. That of `recount` picks an over, which may be the
// first that the book hasn't reached. Those of `reorder` pick two batters who swap places.
type Step =
  | enter(Scorers, Sample?)
  | bowl_over(Fielder, Few)
  | rule(Scorers, Sample?)
  | correct(u8, Amendment)
  | propose(u8, Amendment)
  | decide(u8, Bool)
  | allow(Fielder, Few)
  | recount(u8, recount.OverLength)
  | revise(FewOvers, LowTarget?)
  | reorder(u8, u8)

// The model of one innings, and the numbers that the real code gave its open corrections.
type Twin { innings: Innings, length: FewOvers?, plain: Model, open: List<Int> = [] }

fn Twin.new(innings: Innings, length: FewOvers?) -> Twin {
  allowances = Map.of(batters[2 - innings], name => (name, 2))
  plain = Model { batters: batters[innings - 1], allowances, overs_limit: length }
  Twin { innings, length, plain }
}

fn State.umpire(self) -> Viewer { @viewer("umpire", "m") }

// Makes a change for `user` as the store would, so a rule that refuses a fair one fails the test.
fn State.act<R: Owned, E>(edit self, user: Str, action: fn(edit State, Viewer) -> R fails E) -> R {
  (before, viewer) = (copy self, @viewer(user, "m"))
  answer = action(edit self, viewer)
  var tx = saved_state.fake_tx(user, Moment.epoch())
  saved_state.run_rules(before, self, edit tx)
  expect tx.broken_rule is none
  answer
}

fn Twin.enter(edit self, edit state: State, scorers: Scorers, ball: Delivery?) {
  for user in ["first", "second"] {
    if scorers is not :both and scorers.name != user { continue }
    expect state.act(user, (real, viewer) => {
      number = real.own_sheet(viewer, @innings).size + 1
      real.add_entry(viewer, @innings, number, Entry { delivery: ball, at: Moment.epoch() })
    })

    if user == "first" { @plain.first.push(ball) } else { @plain.second.push(ball) }
  }
}

fn Twin.rule(edit self, edit state: State, scorers: Scorers, ball: Delivery?) {
  current = state.book(state.umpire(), @innings)
  ruling = Ruling {
    first: if scorers is :second { none } else { current.next_first },
    second: if scorers is :first { none } else { current.next_second },
    delivery: ball,
  }

  if not @plain.has_difference() {
    expect state.settle(state.umpire(), @innings, ruling, Moment.epoch()) fails error.Error {
      status: 409,
      ..,
    }

    return
  }

  _ = state.act("umpire", (real, umpire) => real.settle(umpire, @innings, ruling, Moment.epoch()))
  if scorers is not :second { _ = @plain.first.remove(0) }
  if scorers is not :first { _ = @plain.second.remove(0) }
  if ball is some(ruled) { @plain.book.push(ruled) }
}

fn Twin.propose(edit self, edit state: State, pick: u8, amendment: Amendment) {
  place = Int(pick) % @plain.book.size
  line = state.book(state.umpire(), @innings).lines[place].id
  change: Change = match amendment {
    :replace(new) => :replace(correction.Placed { line, delivery: new.ball(@innings) })
    :insert(new) => :insert_before(correction.Placed { line, delivery: new.ball(@innings) })
    :remove => :remove(correction.Removal { line })
  }

  number = state.act("second", (real, by) => real.propose(by, @innings, change, "", Moment.epoch()))
  @open.push(number)
  @plain.open.push(Correction {
    place,
    removes: amendment is not :insert(_),
    ball: change.delivery(),
  })
}

fn Twin.decide(edit self, edit state: State, index: Int, approves: Bool) {
  number = @open[index]
  Correction { place, is_stale, .. } = @plain.open[index]
  if approves and (place is none or is_stale) {
    _ = state.decide(state.umpire(), @innings, number, true, Moment.epoch()) catch refusal {
      expect refusal.status == 409
      expect refusal.code == if place is none { "no_such_line" } else { "stale_correction" }
      return
    }

    panic("it should have been refused")
  }

  _ = state.act(
    "umpire",
    (real, umpire) => real.decide(umpire, @innings, number, approves, Moment.epoch()),
  )
  _ = @open.remove(index)
  decided = @plain.open.remove(index)
  if approves { @plain.correct(decided) }
}

fn Twin.recount(edit self, edit state: State, pick: u8, length: recount.OverLength) {
  next_over = @plain.summary(@plain.book).next_over
  (over, now) = (Int(pick) % (next_over + 1) + 1, Moment.epoch())
  (count, plain) = match length {
    :balls(balls) => (Recount { over, balls }, Count { size: balls })
    :deliveries(deliveries) =>
      (Recount { over, deliveries }, Count { size: deliveries, includes_illegal: true })
  }

  if count.over > next_over {
    expect state.recount_over(state.umpire(), @innings, count, now) fails error.Error {
      status: 409,
      ..,
    }

    return
  }

  _ = state.act("umpire", (real, umpire) => real.recount_over(umpire, @innings, count, now))
  @plain.counts[count.over] = plain
}

fn Twin.revise(edit self, edit state: State, overs: FewOvers, target: LowTarget?) {
  (revision, now) = (SentRevision { overs, target }, Moment.epoch())
  length = @length else {
    expect state.revise(state.umpire(), @innings, revision, now) fails error.Error {
      status: 409,
      ..,
    }

    return
  }

  if overs > length or (@innings == 1 and target is not none) {
    expect state.revise(state.umpire(), @innings, revision, now) fails error.Error {
      status: 400,
      ..,
    }

    return
  }

  _ = state.act("umpire", (real, umpire) => real.revise(umpire, @innings, revision, now))
  @plain.overs_limit = overs
  @plain.umpires_target = target
  @plain.chased_when_revised = @plain.chased
}

// All of a match that no batting order should change, as JSON.
fn State.without_batters(self) -> List<Text> {
  var shown = List<Text>()
  for innings in 1..=2 {
    view = reading.book_for(self, "umpire", "m", innings)
    deliveries = view.deliveries.map(it => scorecard.Played { ..it, striker: "", non_striker: "" })
    shown.push(json.encode(reading.BookView {
      ..view,
      striker: none,
      non_striker: none,
      batters: [],
      deliveries,
    }))

    shown.push(json.encode(umpiring.desk_for(self, "umpire", "m", innings)))
  }

  if @umpire().fixture.is_chase(2) {
    shown.push(json.encode(reading.result_for(self, "umpire", "m")))
  }

  shown
}

fn Twin.reorder(edit self, edit state: State, one: u8, other: u8) {
  @plain.batters.swap(Int(one) % @plain.batters.size, Int(other) % @plain.batters.size)
  (order, before) =
    (Order { players: @plain.batters.map(name => Name(name)) }, state.without_batters())
  _ = state.act("umpire", (real, umpire) => real.reorder(umpire, @innings, order, Moment.epoch()))
  expect state.without_batters() == before
}

fn Twin.step(edit self, edit state: State, step: Step) {
  match step {
    :enter(scorers, sample) => @enter(edit state, scorers, sample?.ball(@innings))
    :bowl_over(fielder, runs) => for _ in 0..6 {
      @enter(edit state, :both, Delivery { bowler: bowler_in(@innings, fielder), runs })
    }
    :rule(scorers, sample) => @rule(edit state, scorers, sample?.ball(@innings))
    :correct(pick, amendment) | :propose(pick, amendment) => if not @plain.book.is_empty() {
      @propose(edit state, pick, amendment)
      if step is :correct(_, _) { @decide(edit state, @open.size - 1, true) }
    }
    :decide(pick, approves) => if not @open.is_empty() {
      @decide(edit state, Int(pick) % @open.size, approves)
    }
    :allow(fielder, overs) => {
      grant = Grant { bowler: bowler_in(@innings, fielder), overs }
      state.act("organizer", (real, by) => real.set_allowance(by, @innings, grant, Moment.epoch()))
      @plain.allowances[grant.bowler] = overs
    }
    :recount(pick, length) => @recount(edit state, pick, length)
    :revise(overs, target) => @revise(edit state, overs, target)
    :reorder(one, other) => @reorder(edit state, one, other)
  }
}

fn summary_of(current: Book) -> Summary {
  card = current.scorecard()
  (side, extras) = (card.batting, card.batting.extras)
  Summary {
    total: side.total,
    extras: extras.wides + extras.no_balls + extras.byes + extras.leg_byes,
    runs: Map.of(side.batters, batter => (batter.name, batter.runs)),
    overs: side.overs(),
    next_over: side.over(),
    ended: card.ending().map(ending => "{ending.name}"),
    balls: card.played.map(it => "{it.over}.{it.ball} {it.striker} {it.non_striker}"),
    ends: if side.is_all_out() {
      []
    } else {
      [side.batters[side.striker].name, side.batters[side.non_striker].name]
    },
    flags: Set.of(card.flags().map(flag => {
      place = current.lines.find_where(line => line.id == flag.line) else panic("a stray flag")
      "{place} {flag.problem.name} {flag.bowler} {flag.over}"
    })),
  }
}

fn Twin.compare(self, state: State) {
  current = state.book(state.umpire(), @innings)
  expect current.lines.map(line => line.delivery) == @plain.book
  summary = summary_of(current)
  expect summary == @plain.summary(@plain.book)
  expect summary.runs.keys() == @plain.batters
  expect current.terms().overs_limit == @plain.overs_limit
    and current.terms().target == @plain.target
  expect current.scorecard().flags().size == summary.flags.size  // None is listed twice.
  expect current.proposals.keys().sorted() == @open
  desk = umpiring.desk_for(state, "umpire", "m", @innings)
  expect desk.stale_target == @plain.has_stale_target()
  expect desk.corrections.map(it => it.stale) == @plain.open.map(it => it.is_stale)

  (first, second) = state.waiting_entries(state.umpire(), @innings, current)
  expect first.map(entry => entry.delivery) == @plain.first
  expect second.map(entry => entry.delivery) == @plain.second

  for reader in ["first", "second", "umpire", "organizer"] {
    live = reading.book_for(state, reader, "m", @innings).live
    expect "{live.total}/{live.wickets} ({live.overs})" == @plain.live(reader)
  }
}

// Both innings are compared after each step, so one that disturbs the other innings is noticed.
fn compare_with_model(steps: [(Innings, Step)], length: FewOvers? = none) {
  var state = State {}, twins = [Twin(1, length), Twin(2, length)]
  state.add_match("m", Fixture { ..sample_fixture(), overs_per_innings: length })
  for (innings, step) in steps {
    twins[innings - 1].step(edit state, step)
    twins[0].plain.match_entries()
    twins[1].plain.chase(twins[0].plain)
    twins[1].plain.match_entries()

    for twin in twins { twin.compare(state) }
    if length is not none {
      expect json.encode(reading.result_for(state, "organizer", "m"))
        == model.outcome(twins[0].plain, twins[1].plain)
    }
  }
}

test "an innings agrees with a plain model after every step" (innings: Innings, steps: List<Step>) {
  set_time_limit(5m)
  compare_with_model(steps.map(step => (innings, step)))
}

test "two innings that are scored in turns agree with their models" (steps: List<(Innings, Step)>) {
  set_time_limit(5m)
  compare_with_model(steps)
}

test "a match with a length agrees with its model" (
  length: FewOvers,
  steps: List<(Innings, Step)>,
) {
  set_time_limit(5m)
  compare_with_model(steps, length)
}

// Generated steps seldom finish both innings, so these begin with an over in each, in either order.
test "a finished match follows later changes as its model does" (
  runs: [Few; 2],
  chase_is_first: Bool,
  steps: List<(Innings, Step)>,
) {
  set_time_limit(5m)
  var opening: List<(Innings, Step)> = [(1, :bowl_over(0, runs[0])), (2, :bowl_over(0, runs[1]))]
  if chase_is_first { opening.reverse() }
  compare_with_model(opening + steps, 1)
}

// The umpire sets the target before, between or after those two overs.
test "a result on the umpire's target follows later changes as its model does" (
  runs: [Few; 2],
  target: LowTarget,
  set_at: Few,
  steps: List<(Innings, Step)>,
) {
  set_time_limit(5m)
  var opening: List<(Innings, Step)> = [(1, :bowl_over(0, runs[0])), (2, :bowl_over(0, runs[1]))]
  opening.insert(min(set_at, opening.size), (2, :revise(1, target)))
  compare_with_model(opening + steps, 1)
}

// Generated steps seldom put two corrections on the same line, so this tries every such pair, and
// those on neighboring lines, with each order and outcome of the decisions.
test "two corrections that are open together agree with the model, however they're decided" {
  amendments: List<Amendment> = [
    :replace(Sample { fielder: 0, kind: :wide, runs: 0 }),
    :insert(Sample { fielder: 1, kind: :bowled, runs: 0 }),
    :remove,
  ]
  steps: List<Step> = [
    :bowl_over(0, 1),
    :bowl_over(0, 2),  // This waits for the umpire, unless a correction moves the overs.
    :propose(2, each(amendments)),
    :propose(each(1, 2, 3), each(amendments)),
    :decide(each(0, 1), each(true, false)),
    :decide(0, each(true, false)),
  ]
  compare_with_model(steps.map(step => (2, step)))
}

type Bowled = List<Sample> where 1 <= it.size <= 30

test "whatever was bowled in an over, the umpire can close it with all of that counted" (
  samples: Bowled,
) {
  var state = State {}, twin = Twin(1, 1), total = 0
  state.add_match("m", Fixture { ..sample_fixture(), overs_per_innings: 1 })
  for at, sample in samples {
    // Only the last three may take a wicket, so that the side isn't all out.
    drawn = sample.ball(1)
    ball = if at < samples.size - 3 {
      Delivery { ..drawn, out: none, crossed: false }
    } else {
      drawn
    }

    twin.enter(edit state, :both, ball)
    total += ball.total()
  }

  count = Recount { over: 1, deliveries: samples.size }
  card = state.recount_over(state.umpire(), 1, count, Moment.epoch()).scorecard()
  expect card.played.size == samples.size and card.played.all(it => it.over == 1)
  expect card.batting.overs() == "1.0" and card.flags().is_empty()
  expect state.book(state.umpire(), 2).terms().target == some(total + 1)
}
