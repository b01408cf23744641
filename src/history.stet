// Stores each innings' history, and builds its book from that.
part of state

pub data Record { event: Event, at: Moment }

// Whether these are all the events in an innings' history, in order.
spec fn State.has_history(self, id: Text, innings: Int, events: [Event]) -> Bool {
  every number: Int {
    @history.row((id, innings, number))?.event == events.get(number - 1)
  }
}

// Whether `current` is the book of this innings as it's stored now.
spec fn State.has_book(self, viewer: Viewer, innings: Innings, current: Book) -> Bool {
  @has_history(viewer.match_id, innings, current.events)
    and current.is_for(viewer.fixture, innings)
    and @has_places(viewer.match_id, innings, current)
    and @has_first_innings(viewer.match_id, current)
}

// Whether what a chase knows of the first innings comes from that innings as it's stored now.
spec fn State.has_first_innings(self, id: Text, current: Book) -> Bool {
  if current.first_innings is some(first) { @has_history(id, 1, first.events) }
}

// Whether the book is at the entry on each sheet that follows the last one used.
spec fn State.has_places(self, id: Text, innings: Int, current: Book) -> Bool {
  current.next_first == @last_used(id, innings, :first, current.last_event) + 1
    and current.next_second == @last_used(id, innings, :second, current.last_event) + 1
}

pub fn State.book(self, viewer: Viewer, innings: Innings) -> Book {
  claim @has_book(viewer, innings, result)

  if viewer.fixture.is_chase(innings) {
    return @chase(viewer, @with_history(viewer, 1, Book(viewer.fixture, 1)))
  }

  @with_history(viewer, innings, Book(viewer.fixture, innings))
}

// The second innings' book, in a match with a length. `first` is the first innings' book.
pub fn State.chase(self, viewer: Viewer, first: Book) -> Book {
  proved require viewer.fixture.is_chase(2) and @has_book(viewer, 1, first)
  claim @has_book(viewer, 2, result) and result.chases(first)
  claim result.first_innings is some(known) and known.total == total_of(first.counted())

  @with_history(viewer, 2, Book(viewer.fixture, 2, first.as_first_innings()))
}

// Applies all of an innings' events to its empty book.
fn State.with_history(self, viewer: Viewer, innings: Innings, take empty: Book) -> Book {
  proved require empty.events.is_empty() and empty.next_first == 1 and empty.next_second == 1
  proved require empty.is_for(viewer.fixture, innings)
    and @has_first_innings(viewer.match_id, empty)
  claim @has_book(viewer, innings, result)
  claim identical(result.first_innings, (old empty).first_innings)

  var built = empty
  for row in @history.all().under((viewer.match_id, innings)) {
    invariant identical(built.first_innings, (old empty).first_innings)
    invariant built.is_for(viewer.fixture, innings) and @has_places(viewer.match_id, innings, built)
    invariant every at, applied in built.events {
      @history.row((viewer.match_id, innings, at + 1))?.event == some(applied)
    }

    invariant every number: Int {
      if @history.row((viewer.match_id, innings, number)) is not none {
        1 <= number <= built.last_event or _rest.rows_left().has((viewer.match_id, innings, number))
      }
    }

    if row.key().2 != built.last_event + 1 { panic("events are numbered from 1, with no gaps") }
    event = row.value().event
    prove @history.row((viewer.match_id, innings, built.last_event + 1))?.event == some(event)
    built.apply(event)
    prove built.next_first == @last_used(viewer.match_id, innings, :first, built.last_event) + 1
    prove built.next_second == @last_used(viewer.match_id, innings, :second, built.last_event) + 1
  }

  // The book has every stored event, and no other.
  prove every number: Int {
    if @history.row((viewer.match_id, innings, number)) is not none {
      1 <= number <= built.events.size
    }
  }

  prove every number: Int {
    if 1 <= number <= built.events.size {
      @history.row((viewer.match_id, innings, number))?.event == some(built.events[number - 1])
    }
  }

  built
}

// Every event with its number, oldest first.
pub fn State.records(self, viewer: Viewer, innings: Innings) -> List<(Int, Record)> {
  @history.all().under((viewer.match_id, innings)).map(row => (row.key().2, row.value()))
}

// Whether nothing has changed since `before`, except for new events that the store's rules allow.
spec fn State.continues(self, before: State, user: Text) -> Bool {
  identical(@matches, before.matches)
    and identical(@entries, before.entries)
    and every id: Text, innings: Int, number: Int {
      match (before.history.row((id, innings, number)), @history.row((id, innings, number))) {
        (none, some(new)) => @has_authority(user, id, innings, new.event)
          and @names_only_fielders(id, innings, new.event)
          and @keeps_batting_side(id, innings, new.event)
          and @takes_its_turn(id, innings, number, new.event)
          and number >= 1
          and every earlier in 1..number { @history.row((id, innings, earlier)) is not none }
        (was, now) => was == now
      }
    }
}

// Whether the match's other innings has the same history as it had `before`.
spec fn State.keeps_other_innings(self, before: State, id: Text, innings: Innings) -> Bool {
  every other: Int, number: Int {
    if other != innings {
      @history.row((id, other, number)) == before.history.row((id, other, number))
    }
  }
}

// Saves an event, and keeps `current` up to date with it.
fn State.record(
  edit self,
  viewer: Viewer,
  innings: Innings,
  edit current: Book,
  take event: Event,
  now: Moment,
) {
  proved require @has_book(viewer, innings, current)
  proved require @has_authority(viewer.user, viewer.match_id, innings, event)
  proved require @names_only_fielders(viewer.match_id, innings, event)
  proved require @keeps_batting_side(viewer.match_id, innings, event)
  proved require @takes_its_turn(viewer.match_id, innings, current.last_event + 1, event)

  // A delivery that would be flagged can only be let in by the umpire.
  proved require if event is :agreed(agreement) { not current.would_flag(agreement.delivery) }

  // No correction is approved over one that its author couldn't have known of.
  proved require if event is :approved(number) {
    current.events.get(number - 1) is some(:proposed(made))
      and not is_approved_since(current.events, number, made.change)
  }

  claim @continues(old self, viewer.user)
  claim @has_book(viewer, innings, current) and current.events == old current.events + [event]
  claim @keeps_other_innings(old self, viewer.match_id, innings)
  claim if event is :agreed(Agreement { delivery, .. }) {
    current.lines == old current.lines + [Line { id: current.last_event, delivery }]
      and current.batters == old current.batters
      and current.recounts == old current.recounts
      and current.terms() == (old current).terms()
      and every name: Name {
        current.allowances.get(name) == (old current).allowances.get(name)
      }
  }

  claim if event is :reordered(order) {
    current.batters == order.players and current.plays_like(old current)
  }

  current.apply(event)
  @history.insert((viewer.match_id, innings, current.last_event), Record { event, at: now })
  proof same_events_use_the_same(old self, self, viewer.match_id, innings, current.last_event - 1)
}
