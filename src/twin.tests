// Takes the same steps in the real state and in model.tests' plain model, and compares the two.
import error
import json
import server/saved_state
import ./book { Book }
import ./correction { Change, Placed, Removal }
import ./delivery { Delivery, End }
import ./events { Grant, Order, Ruling }
import ./fixture { Innings, Name }
import ./model { Correction, Count, Model, Summary }
import ./reading
import ./recount { OverLength, Recount }
import ./requests { SentRevision }
import ./scorecard { Played }
import ./state { Entry, sample_state, State, Viewer }
import ./umpiring

// Few values, so that entries often match and bowlers often reach their limits.
type Few = Int where 0 <= it <= 3
type FewOvers = Int where 1 <= it <= 3
type LowTarget = Int where 1 <= it <= 12
type Fielder = Int where 0 <= it <= 2
type Kind = off_the_bat | byes | leg_byes | wide | no_ball | bowled | run_out(End, Bool)
data Sample { fielder: Fielder, kind: Kind, runs: Few }

// Who bats in each innings. They bowl in the other.
const batters: List<List<Text>> = [["Amy", "Bea", "Cat", "Dee", "Eve"], ["Wes", "Xan", "Yul"]]

fn bowler_in(innings: Innings, fielder: Fielder) -> Name { batters[2 - innings][fielder] }

fn Sample.ball(self, innings: Innings) -> Delivery {
  dot = Delivery { bowler: bowler_in(innings, @fielder) }
  match @kind {
    :off_the_bat => Delivery { ..dot, runs: @runs }
    :byes => Delivery { ..dot, byes: @runs }
    :leg_byes => Delivery { ..dot, leg_byes: @runs }
    :wide => Delivery { ..dot, illegal: :wide, byes: @runs }
    :no_ball => Delivery { ..dot, illegal: :no_ball, runs: @runs }
    :bowled => Delivery { ..dot, out: :striker }
    :run_out(end, crossed) => Delivery { ..dot, runs: @runs, out: end, crossed }
  }
}

type Scorers = first | second | both

type Amendment = replace(Sample) | insert(Sample) | remove

// `correct` is approved at once, and `propose` stays open. Their u8 picks a line of the book, and
// that of `decide` picks an open correction. That of `recount` picks an over, which may be the
// first that the book hasn't reached. Those of `reorder` pick two batters who swap places.
type Step =
  | enter(Scorers, Sample?)
  | bowl_over(Fielder, Few)
  | rule(Scorers, Sample?)
  | correct(u8, Amendment)
  | propose(u8, Amendment)
  | decide(u8, Bool)
  | allow(Fielder, Few)
  | recount(u8, OverLength)
  | revise(FewOvers, LowTarget?)
  | reorder(u8, u8)

// The model of one innings, and the numbers that the real code gave its open corrections.
type Twin { innings: Innings, length: FewOvers?, plain: Model, open: List<Int> = [] }

fn Twin.new(innings: Innings, length: FewOvers?) -> Twin {
  allowances = Map.of(batters[2 - innings], name => (name, 2))
  plain = Model { batters: batters[innings - 1], allowances, overs_limit: length }
  Twin { innings, length, plain }
}

fn State.umpire(self) -> Viewer { @viewer("umpire", "m") }

// Makes a change for `user` as the store would, so a rule that refuses a fair one fails the test.
fn State.act<R: Owned, E>(edit self, user: Str, action: fn(edit State, Viewer) -> R fails E) -> R {
  (before, viewer) = (copy self, @viewer(user, "m"))
  answer = action(edit self, viewer)
  var tx = saved_state.fake_tx(user, Moment.epoch())
  saved_state.run_rules(before, self, edit tx)
  expect tx.broken_rule is none
  answer
}

fn Twin.enter(edit self, edit state: State, scorers: Scorers, ball: Delivery?) {
  for user in ["first", "second"] {
    if scorers is not :both and scorers.name != user { continue }
    expect state.act(user, (real, viewer) => {
      number = real.own_sheet(viewer, @innings).size + 1
      real.add_entry(viewer, @innings, number, Entry { delivery: ball, at: Moment.epoch() })
    })

    if user == "first" { @plain.first.push(ball) } else { @plain.second.push(ball) }
  }
}

fn Twin.rule(edit self, edit state: State, scorers: Scorers, ball: Delivery?) {
  current = state.book(state.umpire(), @innings)
  ruling = Ruling {
    first: if scorers is :second { none } else { current.next_first },
    second: if scorers is :first { none } else { current.next_second },
    delivery: ball,
  }

  if not @plain.has_difference() {
    expect state.settle(state.umpire(), @innings, ruling, Moment.epoch()) fails error.Error {
      status: 409,
      ..,
    }

    return
  }

  _ = state.act("umpire", (real, umpire) => real.settle(umpire, @innings, ruling, Moment.epoch()))
  if scorers is not :second { _ = @plain.first.remove(0) }
  if scorers is not :first { _ = @plain.second.remove(0) }
  if ball is some(ruled) { @plain.book.push(ruled) }
}

fn Twin.propose(edit self, edit state: State, pick: u8, amendment: Amendment) {
  place = Int(pick) % @plain.book.size
  line = state.book(state.umpire(), @innings).lines[place].id
  change: Change = match amendment {
    :replace(new) => :replace(Placed { line, delivery: new.ball(@innings) })
    :insert(new) => :insert_before(Placed { line, delivery: new.ball(@innings) })
    :remove => :remove(Removal { line })
  }

  number = state.act("second", (real, by) => real.propose(by, @innings, change, "", Moment.epoch()))
  @open.push(number)
  @plain.open.push(Correction {
    place,
    removes: amendment is not :insert(_),
    ball: change.delivery(),
  })
}

fn Twin.decide(edit self, edit state: State, index: Int, approves: Bool) {
  number = @open[index]
  Correction { place, is_stale, .. } = @plain.open[index]
  if approves and (place is none or is_stale) {
    _ = state.decide(state.umpire(), @innings, number, true, Moment.epoch()) catch refusal {
      expect refusal.status == 409
      expect refusal.code == if place is none { "no_such_line" } else { "stale_correction" }
      return
    }

    panic("it should have been refused")
  }

  _ = state.act(
    "umpire",
    (real, umpire) => real.decide(umpire, @innings, number, approves, Moment.epoch()),
  )
  _ = @open.remove(index)
  decided = @plain.open.remove(index)
  if approves { @plain.correct(decided) }
}

fn Twin.recount(edit self, edit state: State, pick: u8, length: OverLength) {
  next_over = @plain.summary(@plain.book).next_over
  (over, now) = (Int(pick) % (next_over + 1) + 1, Moment.epoch())
  (count, plain) = match length {
    :balls(balls) => (Recount { over, balls }, Count { size: balls })
    :deliveries(deliveries) =>
      (Recount { over, deliveries }, Count { size: deliveries, includes_illegal: true })
  }

  if count.over > next_over {
    expect state.recount_over(state.umpire(), @innings, count, now) fails error.Error {
      status: 409,
      ..,
    }

    return
  }

  _ = state.act("umpire", (real, umpire) => real.recount_over(umpire, @innings, count, now))
  @plain.counts[count.over] = plain
}

fn Twin.revise(edit self, edit state: State, overs: FewOvers, target: LowTarget?) {
  (revision, now) = (SentRevision { overs, target }, Moment.epoch())
  length = @length else {
    expect state.revise(state.umpire(), @innings, revision, now) fails error.Error {
      status: 409,
      ..,
    }

    return
  }

  if overs > length or (@innings == 1 and target is not none) {
    expect state.revise(state.umpire(), @innings, revision, now) fails error.Error {
      status: 400,
      ..,
    }

    return
  }

  _ = state.act("umpire", (real, umpire) => real.revise(umpire, @innings, revision, now))
  @plain.overs_limit = overs
  @plain.umpires_target = target
  @plain.chased_when_revised = @plain.chased
}

// All of a match that no batting order should change, as JSON.
fn State.without_batters(self) -> List<Text> {
  var shown = List<Text>()
  for innings in 1..=2 {
    view = reading.book_for(self, "umpire", "m", innings)
    deliveries = view.deliveries.map(it => Played { ..it, striker: "", non_striker: "" })
    shown.push(json.encode(reading.BookView {
      ..view,
      striker: none,
      non_striker: none,
      batters: [],
      deliveries,
    }))

    shown.push(json.encode(umpiring.desk_for(self, "umpire", "m", innings)))
  }

  if @umpire().fixture.is_chase(2) {
    shown.push(json.encode(reading.result_for(self, "umpire", "m")))
  }

  shown
}

fn Twin.reorder(edit self, edit state: State, one: u8, other: u8) {
  @plain.batters.swap(Int(one) % @plain.batters.size, Int(other) % @plain.batters.size)
  (order, before) =
    (Order { players: @plain.batters.map(name => Name(name)) }, state.without_batters())
  _ = state.act("umpire", (real, umpire) => real.reorder(umpire, @innings, order, Moment.epoch()))
  expect state.without_batters() == before
}

fn Twin.step(edit self, edit state: State, step: Step) {
  match step {
    :enter(scorers, sample) => @enter(edit state, scorers, sample?.ball(@innings))
    :bowl_over(fielder, runs) => for _ in 0..6 {
      @enter(edit state, :both, Delivery { bowler: bowler_in(@innings, fielder), runs })
    }
    :rule(scorers, sample) => @rule(edit state, scorers, sample?.ball(@innings))
    :correct(pick, amendment) | :propose(pick, amendment) => if not @plain.book.is_empty() {
      @propose(edit state, pick, amendment)
      if step is :correct(_, _) { @decide(edit state, @open.size - 1, true) }
    }
    :decide(pick, approves) => if not @open.is_empty() {
      @decide(edit state, Int(pick) % @open.size, approves)
    }
    :allow(fielder, overs) => {
      grant = Grant { bowler: bowler_in(@innings, fielder), overs }
      state.act("organizer", (real, by) => real.set_allowance(by, @innings, grant, Moment.epoch()))
      @plain.allowances[grant.bowler] = overs
    }
    :recount(pick, length) => @recount(edit state, pick, length)
    :revise(overs, target) => @revise(edit state, overs, target)
    :reorder(one, other) => @reorder(edit state, one, other)
  }
}

fn summary_of(current: Book) -> Summary {
  card = current.scorecard()
  (side, extras) = (card.batting, card.batting.extras)
  Summary {
    total: side.total,
    extras: extras.wides + extras.no_balls + extras.byes + extras.leg_byes,
    runs: Map.of(side.batters, batter => (batter.name, batter.runs)),
    overs: side.overs(),
    next_over: side.over(),
    ended: card.ending().map(ending => "{ending.name}"),
    balls: card.played.map(it => "{it.over}.{it.ball} {it.striker} {it.non_striker}"),
    ends: if side.is_all_out() {
      []
    } else {
      [side.batters[side.striker].name, side.batters[side.non_striker].name]
    },
    flags: Set.of(card.flags().map(flag => {
      place = current.lines.find_where(line => line.id == flag.line) else panic("a stray flag")
      "{place} {flag.problem.name} {flag.bowler} {flag.over}"
    })),
  }
}

fn Twin.compare(self, state: State) {
  current = state.book(state.umpire(), @innings)
  expect current.lines.map(line => line.delivery) == @plain.book
  summary = summary_of(current)
  expect summary == @plain.summary(@plain.book)
  expect summary.runs.keys() == @plain.batters
  expect current.terms().overs_limit == @plain.overs_limit
    and current.terms().target == @plain.target
  expect current.scorecard().flags().size == summary.flags.size  // None is listed twice.
  expect current.proposals.keys().sorted() == @open
  desk = umpiring.desk_for(state, "umpire", "m", @innings)
  expect desk.stale_target == @plain.has_stale_target()
  expect desk.corrections.map(it => it.stale) == @plain.open.map(it => it.is_stale)

  (first, second) = state.waiting_entries(state.umpire(), @innings, current)
  expect first.map(entry => entry.delivery) == @plain.first
  expect second.map(entry => entry.delivery) == @plain.second

  for reader in ["first", "second", "umpire", "organizer"] {
    live = reading.book_for(state, reader, "m", @innings).live
    expect "{live.total}/{live.wickets} ({live.overs})" == @plain.live(reader)
  }
}

// Both innings are compared after each step, so one that disturbs the other innings is noticed.
fn compare_with_model(steps: [(Innings, Step)], length: FewOvers? = none) {
  var state = sample_state(length: length), twins = [Twin(1, length), Twin(2, length)]
  for (innings, step) in steps {
    twins[innings - 1].step(edit state, step)
    twins[0].plain.match_entries()
    twins[1].plain.chase(twins[0].plain)
    twins[1].plain.match_entries()

    for twin in twins { twin.compare(state) }
    if length is not none {
      expect json.encode(reading.result_for(state, "organizer", "m"))
        == model.outcome(twins[0].plain, twins[1].plain)
    }
  }
}

test "an innings agrees with a plain model after every step" (innings: Innings, steps: List<Step>) {
  set_time_limit(5m)
  compare_with_model(steps.map(step => (innings, step)))
}

test "two innings that are scored in turns agree with their models" (steps: List<(Innings, Step)>) {
  set_time_limit(5m)
  compare_with_model(steps)
}

test "a match with a length agrees with its model" (
  length: FewOvers,
  steps: List<(Innings, Step)>,
) {
  set_time_limit(5m)
  compare_with_model(steps, length)
}

// Generated steps seldom finish both innings, so these begin with an over in each, in either order.
test "a finished match follows later changes as its model does" (
  runs: [Few; 2],
  chase_is_first: Bool,
  steps: List<(Innings, Step)>,
) {
  set_time_limit(5m)
  var opening: List<(Innings, Step)> = [(1, :bowl_over(0, runs[0])), (2, :bowl_over(0, runs[1]))]
  if chase_is_first { opening.reverse() }
  compare_with_model(opening + steps, 1)
}

// The umpire sets the target before, between or after those two overs.
test "a result on the umpire's target follows later changes as its model does" (
  runs: [Few; 2],
  target: LowTarget,
  set_at: Few,
  steps: List<(Innings, Step)>,
) {
  set_time_limit(5m)
  var opening: List<(Innings, Step)> = [(1, :bowl_over(0, runs[0])), (2, :bowl_over(0, runs[1]))]
  opening.insert(min(set_at, opening.size), (2, :revise(1, target)))
  compare_with_model(opening + steps, 1)
}

// Generated steps seldom put two corrections on the same line, so this tries every such pair, and
// those on neighboring lines, with each order and outcome of the decisions.
test "two corrections that are open together agree with the model, however they're decided" {
  amendments: List<Amendment> = [
    :replace(Sample { fielder: 0, kind: :wide, runs: 0 }),
    :insert(Sample { fielder: 1, kind: :bowled, runs: 0 }),
    :remove,
  ]
  steps: List<Step> = [
    :bowl_over(0, 1),
    :bowl_over(0, 2),  // This waits for the umpire, unless a correction moves the overs.
    :propose(2, each(amendments)),
    :propose(each(1, 2, 3), each(amendments)),
    :decide(each(0, 1), each(true, false)),
    :decide(0, each(true, false)),
  ]
  compare_with_model(steps.map(step => (2, step)))
}

type Bowled = List<Sample> where 1 <= it.size <= 30

test "whatever was bowled in an over, the umpire can close it with all of that counted" (
  samples: Bowled,
) {
  var state = sample_state(length: 1), twin = Twin(1, 1), total = 0
  for at, sample in samples {
    // Only the last three may take a wicket, so that the side isn't all out.
    drawn = sample.ball(1)
    ball = if at < samples.size - 3 {
      Delivery { ..drawn, out: none, crossed: false }
    } else {
      drawn
    }

    twin.enter(edit state, :both, ball)
    total += ball.total()
  }

  count = Recount { over: 1, deliveries: samples.size }
  card = state.recount_over(state.umpire(), 1, count, Moment.epoch()).scorecard()
  expect card.played.size == samples.size and card.played.all(it => it.over == 1)
  expect card.batting.overs() == "1.0" and card.flags().is_empty()
  expect state.book(state.umpire(), 2).terms().target == some(total + 1)
}
