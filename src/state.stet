// The stored data, and the rules that every change to it follows. The tables are private, so
// other modules reach them only through a Viewer (access.stet).
part access, agreeing, commands, history, live_score, privacy, sheets, state_lemmas, turns

import error
import json { Json }
import server/http { Response }
import server/saved_state { Tx }
import server/store
import ./allowances
import ./book { Book }
import ./correction { Change }
import ./delivery { Delivery }
import ./events { Agreement, Event, Grant, Order, Proposal, Reason, Ruling }
import ./fixture { Fixture, Innings, Name, OversLimit }
import ./history_laws { is_approved_since }
import ./laws { counted_in, extended, over_after, total_of }
import ./reading
import ./recount { Recount }
import ./requests { SentRevision }
import ./scorecard { Line, Score, Scorecard }
import ./scoring
import ./terms { Revision }
import ./umpiring

const max_matches = 10_000  // for each organizer

pub data MatchIndexes { organizer: store.Index<Text>, person: store.Index<Text> }

pub MatchIndexes is store.Indexes<Text, Fixture> {
  fn add_keys(edit self, _id: Text, match_fixture: Fixture) {
    @organizer.add(match_fixture.organizer.id)
    for id in Set.of(match_fixture.people()) { @person.add(id) }
  }
}

pub type State {
  matches: store.Table<Text, Fixture, store.InMemory, MatchIndexes> = store.Table(),

  // By match, innings, scorer, and number on that scorer's sheet.
  entries: store.Table<(Text, Int, Text, Int), Entry> = store.Table(),

  // By match, innings, and the event's number.
  history: store.Table<(Text, Int, Int), Record> = store.Table(),
}

pub State is store.Tables

pub const database = saved_state.Database<State>.new()

pub fn State.add_match(edit self, id: Str, take new: Fixture) {
  if @matches.count_by(it => it.organizer, new.organizer.id) >= max_matches {
    fail error.conflict("an organizer can have 10,000 matches", code: "too_many_matches")
  }

  @matches.insert(id, new)
}

pub State is saved_state.Stored {
  keeps_members = true

  // This runs after every change, whichever route made it. If a rule is broken, nothing is saved.
  fn rules(before: State, after: State, edit tx: Tx) {
    State { matches, entries, history } = after

    matches_are_fixed = matches.all_old_rows(before.matches, _ => false)
    kept_matches_are_fixed =
      tx.keeps_rule("a match's teams and officials never change", matches_are_fixed)
    proved require kept_matches_are_fixed

    well_appointed = matches.all_changes(before.matches, (_, _, row) => {
      new = row else return true
      new.organizer.id == tx.user_id and new.has_three_officials()
    })

    kept_well_appointed =
      tx.keeps_rule("a match is made by its organizer, with three officials", well_appointed)
    proved require kept_well_appointed

    entries_are_fixed = entries.all_old_rows(before.entries, _ => false)
    kept_entries_are_fixed =
      tx.keeps_rule("an entry is never changed or removed", entries_are_fixed)
    proved require kept_entries_are_fixed

    on_own_sheet = entries.all_changes(before.entries, ((id, _, scorer, _), _, _) => {
      scorer == tx.user_id and matches.get(id) is some(found) and found.is_scorer(scorer)
    })

    kept_on_own_sheet =
      tx.keeps_rule("only a scorer makes an entry, and only on their own sheet", on_own_sheet)
    proved require kept_on_own_sheet

    entries_follow_on = entries.all_changes(
      before.entries,
      ((id, innings, scorer, number), _, _) => {
        number == 1 or (number > 1 and entries.has((id, innings, scorer, number - 1)))
      },
    )

    kept_entries_follow_on =
      tx.keeps_rule("an entry is added only at the end of a sheet", entries_follow_on)
    proved require kept_entries_follow_on

    entries_name_fielders = entries.all_changes(before.entries, ((id, innings, _, _), _, row) => {
      ball = row?.delivery else return true
      after.is_fielding(id, innings, ball.bowler)
    })

    kept_entries_name_fielders =
      tx.keeps_rule("an entry's bowler is in the fielding team", entries_name_fielders)
    proved require kept_entries_name_fielders

    history_is_fixed = history.all_old_rows(before.history, _ => false)
    kept_history_is_fixed =
      tx.keeps_rule("an innings' history is never changed or removed", history_is_fixed)
    proved require kept_history_is_fixed

    has_authority = history.all_changes(before.history, ((id, innings, _), _, row) => {
      new = row else return true
      after.has_authority(tx.user_id, id, innings, new.event)
    })

    kept_has_authority =
      tx.keeps_rule("each event comes from whoever has the right to it", has_authority)
    proved require kept_has_authority

    events_name_fielders = history.all_changes(before.history, ((id, innings, _), _, row) => {
      new = row else return true
      after.names_only_fielders(id, innings, new.event)
    })

    kept_events_name_fielders =
      tx.keeps_rule("an event's bowler is in the fielding team", events_name_fielders)
    proved require kept_events_name_fielders

    orders_have_the_side = history.all_changes(before.history, ((id, innings, _), _, row) => {
      new = row else return true
      after.keeps_batting_side(id, innings, new.event)
    })

    kept_orders_have_the_side =
      tx.keeps_rule("an order names each of the batting side once", orders_have_the_side)
    proved require kept_orders_have_the_side

    has_no_gaps = history.all_changes(before.history, ((id, innings, number), _, _) => {
      number == 1 or (number > 1 and history.has((id, innings, number - 1)))
    })

    kept_has_no_gaps = tx.keeps_rule("an event is added only at the end of a history", has_no_gaps)
    proved require kept_has_no_gaps

    in_turn = history.all_changes(before.history, ((id, innings, number), _, row) => {
      new = row else return true
      after.is_in_turn(id, innings, number, new.event)
    })

    kept_in_turn = tx.keeps_rule(
      "entries are used once and in order, when both sheets have one waiting",
      in_turn,
    )
    proved require kept_in_turn
  }
}

// Whether a change that's made for `user` may add this event to an innings' history.
fn State.has_authority(self, user: Str, id: Str, innings: Int, event: Event) -> Bool {
  found = @matches.get(id) else return false
  match event {
    :agreed(Agreement { first, second, delivery }) => {
      found.people().has(user)
        and @entries.get((id, innings, found.first_scorer.id, first))?.delivery == some(delivery)
        and @entries.get((id, innings, found.second_scorer.id, second))?.delivery == some(delivery)
    }
    :ruled(_) | :approved(_) | :rejected(_) | :recounted(_) | :revised(_) | :reordered(_) =>
      user == found.umpire.id
    :proposed(proposal) => found.official(user) == some(proposal.by)
    :granted(_) => user == found.organizer.id
  }
}

// A replay panics at any other bowler. The history can't be changed, so the book would be lost.
fn State.is_fielding(self, id: Str, innings: Int, bowler: Name) -> Bool {
  found = @matches.get(id) else return false
  if innings == 1 {
    found.bats_second.players.has(bowler)
  } else {
    found.bats_first.players.has(bowler)
  }
}

fn State.names_only_fielders(self, id: Str, innings: Int, event: Event) -> Bool {
  match event {
    :ruled(Ruling { delivery: some(ball), .. }) => @is_fielding(id, innings, ball.bowler)
    :proposed(proposal) => match proposal.change {
      :replace(placed) | :insert_before(placed) => @is_fielding(id, innings, placed.delivery.bowler)
      :remove(_) => true
    }
    :granted(grant) => @is_fielding(id, innings, grant.bowler)

    // An agreement's delivery comes from the entries, and an approval's from its proposal.
    :agreed(_)
      | :ruled(_)
      | :approved(_)
      | :rejected(_)
      | :recounted(_)
      | :revised(_)
      | :reordered(_) => true
  }
}

fn State.keeps_batting_side(self, id: Str, innings: Int, event: Event) -> Bool {
  :reordered(order) = event else return true
  found = @matches.get(id) else return false
  side = if innings == 1 { found.bats_first } else { found.bats_second }
  side.is_listed_in(order.players)
}
