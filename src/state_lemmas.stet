// The lemmas behind the claims about State. The prover finds those with an `about` line by itself.
part of state

// Later events make no difference to what earlier ones used.
proof fn same_events_use_the_same(one: State, other: State, id: Text, innings: Int, count: Int) {
  require every number: Int {
    if 1 <= number <= count {
      one.history.row((id, innings, number)) == other.history.row((id, innings, number))
    }
  }

  claim one.last_used(id, innings, :first, count) == other.last_used(id, innings, :first, count)
  claim one.last_used(id, innings, :second, count) == other.last_used(id, innings, :second, count)
}

// Two changes that each follow the rules do so together.
proof fn continues_twice(start: State, middle: State, end: State, user: Text) {
  about middle.continues(start, user), end.continues(middle, user)

  require middle.continues(start, user) and end.continues(middle, user)

  claim end.continues(start, user)

  prove every id: Text, innings: Int, number: Int, sheet: Sheet {
    if start.history.row((id, innings, number)) is none
        and middle.history.row((id, innings, number)) is not none {
      middle.last_used(id, innings, sheet, number - 1)
        == end.last_used(id, innings, sheet, number - 1)
    }
  } by {
    same_events_use_the_same(middle, end, id, innings, number - 1)
  }
}

// An innings has only one history.
proof fn same_history(state: State, id: Text, innings: Int, one: [Event], other: [Event]) {
  require state.has_history(id, innings, one) and state.has_history(id, innings, other)
  require max(one.size, other.size) <= Int.max_value()

  claim one == other

  // Each has the other's last event, so neither is longer.
  prove state.history.row((id, innings, one.size))?.event == other.get(one.size - 1)
  prove state.history.row((id, innings, other.size))?.event == one.get(other.size - 1)
}

// A history has only one book, so it doesn't matter which copy of it has caught up.
proof fn any_copy_is_caught_up(
  state: State,
  viewer: Viewer,
  innings: Innings,
  one: Book,
  other: Book,
) {
  about state.is_caught_up(viewer, innings, one), state.has_book(viewer, innings, other)

  require state.has_book(viewer, innings, one) and state.has_book(viewer, innings, other)
  require state.is_caught_up(viewer, innings, one)

  claim state.is_caught_up(viewer, innings, other)

  prove one.events == other.events
  if one.first_innings is some(first) and other.first_innings is some(also_first) {
    same_history(state, viewer.match_id, 1, first.events, also_first.events)
  }

  prove one.terms() == other.terms()
  prove one.lines == other.lines and one.batters == other.batters
  prove every name: Name { one.allowances.get(name) == other.allowances.get(name) }
}

// A scorer's own sheet is the same in two states that look alike to them.
proof fn same_sheet(
  one: State,
  other: State,
  viewer: Viewer,
  innings: Innings,
  mine: List<Numbered>,
  also_mine: List<Numbered>,
) {
  about one.has_sheet(viewer, innings, mine), other.has_sheet(viewer, innings, also_mine)

  require one.admits(viewer) and look_alike(one, other, viewer.user, viewer.match_id, innings)
  require one.has_sheet(viewer, innings, mine) and other.has_sheet(viewer, innings, also_mine)
  require max(mine.size, also_mine.size) <= Int.max_value()

  claim mine == also_mine

  // Each has the other's last entry, so neither is longer.
  prove same_entry(one, other, viewer.match_id, innings, viewer.user, mine.size)
    and same_entry(one, other, viewer.match_id, innings, viewer.user, also_mine.size)
    and mine.size == also_mine.size

  // They have the same entry under each number.
  prove every at in 0..mine.size {
    same_entry(one, other, viewer.match_id, innings, viewer.user, at + 1)
      and mine[at] == also_mine[at]
  }
}

// So is any part of it from one entry on.
proof fn same_sheet_from(
  one: State,
  other: State,
  id: Text,
  innings: Innings,
  user: Text,
  start: Int,
  mine: List<Numbered>,
  also_mine: List<Numbered>,
) {
  about one.has_sheet_from(id, innings, user, start, mine),
    other.has_sheet_from(id, innings, user, start, also_mine)

  require one.matches.row(id) is not none and look_alike(one, other, user, id, innings)
  require one.has_sheet_from(id, innings, user, start, mine)
    and other.has_sheet_from(id, innings, user, start, also_mine)
  require start >= Int.min_value() and start + max(mine.size, also_mine.size) <= Int.max_value()

  claim mine == also_mine

  // Neither has an entry where the other stops.
  prove same_entry(one, other, id, innings, user, start + mine.size)
    and same_entry(one, other, id, innings, user, start + also_mine.size)
    and mine.size == also_mine.size
}

// So is whether the book awaits the umpire, if the two states wait alike.
proof fn same_wait(one: State, other: State, viewer: Viewer, innings: Innings, current: Book) {
  about one.has_book(viewer, innings, current), wait_alike(one, other, viewer.match_id, innings)

  require one.has_book(viewer, innings, current)
    and wait_alike(one, other, viewer.match_id, innings)
  require one.admits(viewer)
    and identical(one.matches, other.matches)
    and identical(one.history, other.history)

  claim one.awaits_umpire(viewer, innings, current) == other.awaits_umpire(viewer, innings, current)
}
