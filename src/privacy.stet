// Proves that no reply depends on an entry that its caller may not see. Nothing calls this code. It
// makes the same request in two states that differ only in such entries, and compares the outcomes.
// A handler needs the real store, so this calls its twin, whose name ends in `_as` or `_for`.
part of state

// A user's request about one innings, and two states to make it in.
pub type Trial { one: State, other: State, user: Text, id: Text, innings: Innings }

// A refusal could give an entry away too.
type Outcome<T> = replied(T) | refused(error.Error)

fn outcome<T>(reply: fn() -> T fails error.Error) -> Outcome<T> {
  :replied(reply() catch refusal { return :refused(refusal) })
}

fn Trial.reads_alike<T>(
  self,
  page: fn(State, Str, Str, Innings) -> T fails error.Error,
) -> ProofOnly<Bool> {
  shown = outcome(() => page(@one, @user, @id, @innings))
  also_shown = outcome(() => page(@other, @user, @id, @innings))
  proof_only(identical(shown, also_shown))
}

fn dry_run(
  take state: State,
  write: fn(edit State) -> Response fails error.Error,
) -> Outcome<Response> {
  // allow(lost-edit): only the reply is compared.
  outcome(() => write(edit state))
}

fn Trial.writes_alike(
  self,
  write: fn(edit State) -> Response fails error.Error,
) -> ProofOnly<Bool> {
  shown = dry_run(copy @one, write)
  also_shown = dry_run(copy @other, write)
  proof_only(identical(shown, also_shown))
}

// Whether the user has no right to know which of the two states they're in.
spec fn Trial.hides_difference(self) -> Bool { look_alike(@one, @other, @user, @id, @innings) }

// There's one of these for the result, and for each route under an innings. Add another for each
// new route.
pub fn desk_hides_entries(trial: Trial) -> ProofOnly<Bool> fails nothing {
  proved require trial.hides_difference()
  claim result

  trial.reads_alike(umpiring.desk_for)
}

pub fn sheet_hides_entries(trial: Trial) -> ProofOnly<Bool> fails nothing {
  proved require trial.hides_difference()
  claim result

  trial.reads_alike(scoring.sheet_for)
}

pub fn history_hides_entries(trial: Trial) -> ProofOnly<Bool> fails nothing {
  proved require trial.hides_difference()
  claim result

  trial.reads_alike(reading.history_for)
}

// The book says whether both sheets have an entry waiting, and nothing more about those, except in
// the live score of an organizer who isn't a scorer.
pub fn book_hides_entries(trial: Trial) -> ProofOnly<Bool> fails nothing {
  proved require trial.hides_difference()
    and wait_alike(trial.one, trial.other, trial.id, trial.innings)
  proved require if trial.one.matches.row(trial.id) is some(found) {
    found.is_scorer(trial.user) or trial.user != found.organizer.id
  }

  claim result

  trial.reads_alike(reading.book_for)
}

// The rest of the book hides them from that organizer too.
pub fn official_book_hides_entries(trial: Trial) -> ProofOnly<Bool> fails nothing {
  proved require trial.hides_difference()
    and wait_alike(trial.one, trial.other, trial.id, trial.innings)
  claim result

  trial.reads_alike((state, user, id, innings) => reading.BookView {
    ..reading.book_for(state, user, id, innings),
    live: Score { total: 0, wickets: 0, overs: "" },
  })
}

// Nor does the result say more than that, of either innings.
pub fn result_hides_entries(trial: Trial) -> ProofOnly<Bool> fails nothing {
  proved require look_alike(trial.one, trial.other, trial.user, trial.id, 1)
    and look_alike(trial.one, trial.other, trial.user, trial.id, 2)
  proved require wait_alike(trial.one, trial.other, trial.id, 1)
    and wait_alike(trial.one, trial.other, trial.id, 2)

  claim result

  trial.reads_alike((state, user, id, _) => reading.result_for(state, user, id))
}

pub fn entering_hides_entries(
  trial: Trial,
  number: Int,
  new: scoring.NewEntry,
  now: Moment,
) -> ProofOnly<Bool> fails nothing {
  proved require trial.hides_difference()
  claim result

  trial.writes_alike(
    state => scoring.enter_as(edit state, trial.user, trial.id, trial.innings, number, new, now)
  )
}

pub fn proposing_hides_entries(
  trial: Trial,
  new: umpiring.NewCorrection,
  now: Moment,
) -> ProofOnly<Bool> fails nothing {
  proved require trial.hides_difference()
  claim result

  trial.writes_alike(
    state => umpiring.propose_as(edit state, trial.user, trial.id, trial.innings, new, now)
  )
}

pub fn ruling_hides_entries(trial: Trial, new: umpiring.NewRuling, now: Moment) -> ProofOnly<Bool>
    fails nothing {
  proved require trial.hides_difference()
  claim result

  trial.writes_alike(
    state => umpiring.settle_as(edit state, trial.user, trial.id, trial.innings, new, now)
  )
}

pub fn deciding_hides_entries(
  trial: Trial,
  number: Int,
  decision: umpiring.Decision,
  now: Moment,
) -> ProofOnly<Bool> fails nothing {
  proved require trial.hides_difference()
  claim result

  trial.writes_alike(
    state => umpiring.decide_as(
      edit state,
      trial.user,
      trial.id,
      trial.innings,
      number,
      decision,
      now,
    )
  )
}

pub fn granting_hides_entries(trial: Trial, grant: Grant, now: Moment) -> ProofOnly<Bool>
    fails nothing {
  proved require trial.hides_difference()
  claim result

  trial.writes_alike(
    state => allowances.set_allowance_as(
      edit state,
      trial.user,
      trial.id,
      trial.innings,
      grant,
      now,
    )
  )
}

pub fn recounting_hides_entries(trial: Trial, count: Recount, now: Moment) -> ProofOnly<Bool>
    fails nothing {
  proved require trial.hides_difference()
  claim result

  trial.writes_alike(
    state => umpiring.recount_over_as(edit state, trial.user, trial.id, trial.innings, count, now)
  )
}

pub fn revising_hides_entries(trial: Trial, revision: SentRevision, now: Moment) -> ProofOnly<Bool>
    fails nothing {
  proved require trial.hides_difference()
  claim result

  trial.writes_alike(
    state => umpiring.revise_as(edit state, trial.user, trial.id, trial.innings, revision, now)
  )
}

pub fn reordering_hides_entries(trial: Trial, order: Order, now: Moment) -> ProofOnly<Bool>
    fails nothing {
  proved require trial.hides_difference()
  claim result

  trial.writes_alike(
    state => umpiring.reorder_as(edit state, trial.user, trial.id, trial.innings, order, now)
  )
}

// Whether two states differ only in entries that this user may not see. The umpire may see them
// all. Anyone else may see their own, and those that the book has used, but a scorer only if it
// used one of their own with it.
spec fn look_alike(one: State, other: State, user: Text, id: Text, innings: Innings) -> Bool {
  if not identical(one.matches, other.matches) or not identical(one.history, other.history) {
    return false
  }

  found = one.matches.row(id) else return true
  (first, second) = (found.first_scorer.id, found.second_scorer.id)
  user != found.umpire.id
    and (every number: Int { same_entry(one, other, id, innings, user, number) })
    and every number: Int {
      if one.history.row((id, innings, number))?.event.entries_used()
            is some((first_used, second_used))
          and (user != first or first_used is not none)
          and (user != second or second_used is not none) {
        (if first_used is some(used) { same_entry(one, other, id, innings, first, used) })
          and (if second_used is some(used) { same_entry(one, other, id, innings, second, used) })
      }
    }
}

spec fn same_entry(
  one: State,
  other: State,
  id: Text,
  innings: Innings,
  scorer: Text,
  number: Int,
) -> Bool {
  require Int.min_value() <= number <= Int.max_value()

  one.entries.row((id, innings, scorer, number)) == other.entries.row((id, innings, scorer, number))
}

// Whether both sheets have an entry waiting in one state just when they have in the other. That's
// always so if the user is a scorer with none waiting, whatever the other scorer has entered.
spec fn wait_alike(one: State, other: State, id: Text, innings: Innings) -> Bool {
  every count: Int {
    if one.has_event_count(id, innings, count) {
      (one.has_waiting(id, innings, :first, count) and one.has_waiting(id, innings, :second, count))
        == (other.has_waiting(id, innings, :first, count)
          and other.has_waiting(id, innings, :second, count))
    }
  }
}

spec fn State.has_event_count(self, id: Text, innings: Innings, count: Int) -> Bool {
  count >= 0 and every number: Int {
    (@history.row((id, innings, number)) is not none) == (1 <= number <= count)
  }
}
