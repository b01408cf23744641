// Each innings' history, from which its book is built.
part of state

// `by` is the member whose request led to the event.
pub data Record { event: Event, by: Text, at: Moment }

pub fn State.book(self, viewer: Viewer, innings: Innings) -> Book {
  var built = Book(viewer.fixture, innings)
  for row in @history.all().under((viewer.match_id, innings)) { built.apply(row.value().event) }
  built
}

// Saves an event, and keeps `current` up to date with it.
fn State.record(
  edit self,
  viewer: Viewer,
  innings: Innings,
  edit current: Book,
  take event: Event,
  now: Moment,
) {
  current.apply(event)
  @history.insert((viewer.match_id, innings, current.last_event), Record {
    event,
    by: viewer.user,
    at: now,
  })
}

// Settles the difference that's holding up the book, and returns the ruling's number.
pub fn State.settle(
  edit self,
  viewer: Viewer,
  innings: Innings,
  take ruling: Ruling,
  now: Moment,
) -> Int {
  viewer.permit(:adjudicate)
  if ruling.delivery is some(ball) { viewer.check_bowler(innings, ball.bowler) }

  // A ruling on one entry alone would show its delivery to a scorer who has yet to record it.
  var current = @book(viewer, innings)
  if not @awaits_umpire(viewer, innings, current) {
    fail error.conflict("there's no difference to settle", "no_difference")
  }

  (first, second) = (current.next_first, current.next_second)
  if (ruling.first else first) != first or (ruling.second else second) != second {
    fail error.conflict("the difference is between entries {first} and {second}", "wrong_entries")
  }

  @record(viewer, innings, edit current, :ruled(ruling), now)
  number = current.last_event
  @book_matching_entries(viewer, innings, edit current, now)
  number
}
