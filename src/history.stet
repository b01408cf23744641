// Each innings' history, from which its book is built.
part of state

// `by` is the member whose request led to the event.
pub data Record { event: Event, by: Text, at: Moment }

pub fn State.book(self, viewer: Viewer, innings: Innings) -> Book {
  var built = Book(viewer.fixture, innings)
  for row in @history.all().under((viewer.match_id, innings)) { built.apply(row.value().event) }
  built
}

// Saves an event, and keeps `current` up to date with it.
fn State.record(
  edit self,
  viewer: Viewer,
  innings: Innings,
  edit current: Book,
  take event: Event,
  now: Moment,
) {
  current.apply(event)
  @history.insert((viewer.match_id, innings, current.last_event), Record {
    event,
    by: viewer.user,
    at: now,
  })
}
