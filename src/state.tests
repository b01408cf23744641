// Most of these tests break a rule in `State.rules` on purpose. The routes never do, so nothing
// else would notice if a rule were weakened or removed. The last compares an innings with a model.
import ./fixture { Person, Team }
import ./model { Model, Summary }

fn person(id: Str) -> Person { Person { id, name: id } }

fn sample_fixture() -> Fixture {
  Fixture {
    organizer: person("organizer"),
    first_scorer: person("first"),
    second_scorer: person("second"),
    umpire: person("umpire"),
    bats_first: Team { name: "Oaks", players: ["Amy", "Bea", "Cat", "Dee", "Eve"] },
    bats_second: Team { name: "Elms", players: ["Wes", "Xan", "Yul"] },
    overs_per_bowler: 2,
  }
}

fn single() -> Entry {
  Entry { delivery: Delivery { bowler: "Wes", runs: 1 }, at: Moment.epoch() }
}

// It has one match, whose id is "m", and one entry by the first scorer.
fn sample_state() -> State {
  var state = State {}
  state.matches.put("m", sample_fixture())
  state.entries.put(("m", 1, "first", 1), single())
  state
}

// Returns whether the rules let `user_id` make this edit to the sample.
fn is_allowed(user_id: Str, make_edit: fn(edit State)) -> Bool {
  before = sample_state()
  var after = copy before, tx = saved_state.fake_tx(user_id, Moment.epoch())
  make_edit(edit after)
  saved_state.run_rules(before, after, edit tx)
  tx.broken_rule is none
}

test "a match's teams and officials never change" {
  changed = Fixture { ..sample_fixture(), umpire: person("organizer") }
  expect not is_allowed("organizer", state => state.matches.put("m", changed))
  expect not is_allowed("organizer", state => state.matches.remove("m"))
}

test "a match is made by its organizer, with three officials" {
  expect is_allowed("organizer", state => state.matches.put("n", sample_fixture()))
  expect not is_allowed("umpire", state => state.matches.put("n", sample_fixture()))
  two_officials = Fixture { ..sample_fixture(), umpire: person("first") }
  expect not is_allowed("organizer", state => state.matches.put("n", two_officials))
}

test "an organizer can have 10,000 matches" {
  var state = State {}
  for number in 0..10_000 { state.add_match("{number}", sample_fixture()) }
  expect state.add_match("more", sample_fixture()) fails error.Error { status: 409, .. }
}

test "an entry is never changed or removed" {
  key: (Text, Int, Text, Int) = ("m", 1, "first", 1)
  expect not is_allowed("first", state => state.entries.put(key, Entry {
    ..single(),
    delivery: none,
  }))

  expect not is_allowed("first", state => state.entries.remove(key))
}

test "only a scorer makes an entry, and only on their own sheet" {
  expect is_allowed("second", state => state.entries.put(("m", 1, "second", 1), single()))
  expect not is_allowed("first", state => state.entries.put(("m", 1, "second", 1), single()))
  expect not is_allowed("umpire", state => state.entries.put(("m", 1, "umpire", 1), single()))
}

test "a sheet holds 3,000 entries" {
  var state = sample_state()
  viewer = state.viewer("second", "m")
  for number in 1..=3_000 { expect state.add_entry(viewer, 1, number, single()) }
  expect state.add_entry(viewer, 1, 3_001, single()) fails error.Error { status: 409, .. }
}

fn add_event(edit state: State, take event: Event) {
  state.history.put(("m", 1, state.history.size() + 1), Record { event, at: Moment.epoch() })
}

test "an agreement needs the same delivery on both sheets" {
  runs: delivery.Runs = each(1, 2)
  agreed =
    Event.agreed(Agreement { first: 1, second: 1, delivery: Delivery { bowler: "Wes", runs } })
  expect not is_allowed("second", state => add_event(edit state, agreed))
  expect (runs == 1) == is_allowed("second", state => {
    state.entries.put(("m", 1, "second", 1), Entry {
      ..single(),
      delivery: Delivery { bowler: "Wes", runs },
    })

    add_event(edit state, agreed)
  })
}

test "only the umpire can rule" {
  user = each("umpire", "first", "organizer")
  ruled = Event.ruled(Ruling { first: 1, second: none, delivery: none })
  expect is_allowed(user, state => add_event(edit state, ruled)) == (user == "umpire")
}

test "an innings' history is never changed or removed" {
  var before = sample_state()
  add_event(edit before, :ruled(Ruling { first: 1, second: none, delivery: none }))
  var after = copy before, tx = saved_state.fake_tx("umpire", Moment.epoch())
  after.history.remove(("m", 1, 1))
  if each(true, false) {
    add_event(edit after, :ruled(Ruling { first: none, second: 1, delivery: none }))
  }

  saved_state.run_rules(before, after, edit tx)
  expect tx.broken_rule is not none
}

test "only the umpire can decide a correction" {
  user = each("umpire", "first", "organizer")
  decision = each(Event.approved(1), Event.rejected(1))
  expect is_allowed(user, state => add_event(edit state, decision)) == (user == "umpire")
}

test "only an official can propose a correction, and only in their own name" {
  (user, by) = (each("umpire", "first", "organizer"), each("umpire", "first", "organizer"))
  proposal = Proposal {
    change: :remove(correction.Removal { line: 1 }),
    reason: "",
    by: person(by),
  }

  expect is_allowed(user, state => add_event(edit state, :proposed(proposal)))
    == (user == by and user != "organizer")
}

test "each official can propose 500 corrections to an innings" {
  var state = sample_state()
  (first, second) = (state.viewer("first", "m"), state.viewer("second", "m"))
  _ = state.add_entry(second, 1, 1, single())
  change = Change.remove(correction.Removal { line: 1 })
  for _ in 0..500 { _ = state.propose(first, 1, change, "", Moment.epoch()) }
  expect state.propose(first, 1, change, "", Moment.epoch()) fails error.Error { status: 409, .. }
  expect state.propose(second, 1, change, "", Moment.epoch()) == 502
}

test "only the organizer can set an allowance" {
  user = each("umpire", "first", "organizer")
  granted = Event.granted(Grant { bowler: "Wes", overs: 3 })
  expect is_allowed(user, state => add_event(edit state, granted)) == (user == "organizer")
}

test "an innings' allowances can be set 500 times" {
  var state = sample_state()
  (organizer, grant) = (state.viewer("organizer", "m"), Grant { bowler: "Wes", overs: 3 })
  for _ in 0..500 { state.set_allowance(organizer, 1, grant, Moment.epoch()) }
  expect state.set_allowance(organizer, 1, grant, Moment.epoch()) fails error.Error {
    status: 409,
    ..,
  }
}

// Few values, so that entries often match and bowlers often reach their limits.
type Few = Int where 0 <= it <= 3
type Fielder = Int where 0 <= it <= 2
type Kind = off_the_bat | byes | leg_byes | wide | no_ball | bowled | run_out(delivery.End, Bool)
data Sample { fielder: Fielder, kind: Kind, runs: Few }

const fielders: List<Text> = ["Wes", "Xan", "Yul"]

fn Sample.ball(self) -> Delivery {
  dot = Delivery { bowler: fielders[@fielder] }
  match @kind {
    :off_the_bat => Delivery { ..dot, runs: @runs }
    :byes => Delivery { ..dot, byes: @runs }
    :leg_byes => Delivery { ..dot, leg_byes: @runs }
    :wide => Delivery { ..dot, illegal: :wide, byes: @runs }
    :no_ball => Delivery { ..dot, illegal: :no_ball, runs: @runs }
    :bowled => Delivery { ..dot, out: :striker }
    :run_out(end, crossed) => Delivery { ..dot, runs: @runs, out: end, crossed }
  }
}

type Scorers = first | second | both

// A correction's u8 picks a line of the book.
type Step =
  | enter(Scorers, Sample?)
  | bowl_over(Fielder, Few)
  | rule(Scorers, Sample?)
  | replace(u8, Sample)
  | insert(u8, Sample)
  | remove(u8)
  | allow(Fielder, Few)

// The real state and the model, which take each step together.
type Twins { state: State, plain: Model }

fn Twins.viewer(self, user: Str) -> Viewer { @state.viewer(user, "m") }
fn Twins.book(self) -> Book { @state.book(@viewer("umpire"), 1) }

fn Twins.enter(edit self, scorers: Scorers, ball: Delivery?) {
  for user in ["first", "second"] {
    if scorers is not :both and scorers.name != user { continue }
    viewer = @viewer(user)
    number = @state.own_sheet(viewer, 1).size + 1
    expect @state.add_entry(viewer, 1, number, Entry { delivery: ball, at: Moment.epoch() })
    if user == "first" { @plain.first.push(ball) } else { @plain.second.push(ball) }
  }
}

fn Twins.rule(edit self, scorers: Scorers, ball: Delivery?) {
  (umpire, current) = (@viewer("umpire"), @book())
  ruling = Ruling {
    first: if scorers is :second { none } else { current.next_first },
    second: if scorers is :first { none } else { current.next_second },
    delivery: ball,
  }

  if not @plain.has_difference() {
    expect @state.settle(umpire, 1, ruling, Moment.epoch()) fails error.Error { status: 409, .. }
    return
  }

  _ = @state.settle(umpire, 1, ruling, Moment.epoch())
  if scorers is not :second { _ = @plain.first.remove(0) }
  if scorers is not :first { _ = @plain.second.remove(0) }
  if ball is some(ruled) { @plain.book.push(ruled) }
}

// Takes the picked line out, puts `ball` in its place, or both.
fn Twins.correct(edit self, pick: u8, removes: Bool, ball: Delivery?) {
  if @plain.book.is_empty() { return }
  place = Int(pick) % @plain.book.size
  line = @book().lines[place].id
  change: Change = match ball {
    none => :remove(correction.Removal { line })
    some(new) if removes => :replace(correction.Placed { line, delivery: new })
    some(new) => :insert_before(correction.Placed { line, delivery: new })
  }

  number = @state.propose(@viewer("second"), 1, change, "", Moment.epoch())
  _ = @state.decide(@viewer("umpire"), 1, number, true, Moment.epoch())
  if removes { _ = @plain.book.remove(place) }
  if ball is some(new) { @plain.book.insert(place, new) }
}

fn Twins.step(edit self, step: Step) {
  match step {
    :enter(scorers, sample) => @enter(scorers, sample?.ball())
    :bowl_over(fielder, runs) => for _ in 0..6 {
      @enter(:both, Delivery { bowler: fielders[fielder], runs })
    }
    :rule(scorers, sample) => @rule(scorers, sample?.ball())
    :replace(pick, sample) => @correct(pick, true, sample.ball())
    :insert(pick, sample) => @correct(pick, false, sample.ball())
    :remove(pick) => @correct(pick, true, none)
    :allow(fielder, overs) => {
      @state.set_allowance(
        @viewer("organizer"),
        1,
        Grant { bowler: fielders[fielder], overs },
        Moment.epoch(),
      )
      @plain.allowances[fielders[fielder]] = overs
    }
  }

  @plain.match_entries()
}

fn summary_of(current: Book) -> Summary {
  card = current.scorecard()
  extras = card.batting.extras
  Summary {
    total: card.batting.total,
    extras: extras.wides + extras.no_balls + extras.byes + extras.leg_byes,
    runs: Map.of(card.batting.batters, batter => (batter.name, batter.runs)),
    balls: card.played.map(it => "{it.over}.{it.ball} {it.striker} {it.non_striker}"),
    flags: Set.of(card.flags().map(flag => {
      place = current.lines.find_where(line => line.id == flag.line) else panic("a stray flag")
      "{place} {flag.problem.name}"
    })),
  }
}

test "an innings agrees with a plain model after every step" (steps: List<Step>) {
  plain = Model {
    batters: ["Amy", "Bea", "Cat", "Dee", "Eve"],
    allowances: Map.of(fielders, name => (name, 2)),
  }

  var twins = Twins { state: State {}, plain }
  twins.state.add_match("m", sample_fixture())
  for step in steps {
    twins.step(step)
    current = twins.book()
    expect current.lines.map(line => line.delivery) == twins.plain.book
    expect summary_of(current) == twins.plain.summary(twins.plain.book)

    (first, second) = twins.state.waiting_entries(twins.viewer("umpire"), 1, current)
    expect first.map(entry => entry.delivery) == twins.plain.first
    expect second.map(entry => entry.delivery) == twins.plain.second
  }
}
