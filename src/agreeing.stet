// How a delivery joins the book by agreement: the scorers' next entries are compared, and go in if
// they match and wouldn't be flagged.
part of state

// Every change that could release an entry ends with this. One to the first innings can move the
// target, so the second follows, but only once the first has taken all its own entries.
fn State.catch_up(edit self, viewer: Viewer, innings: Innings, edit current: Book, now: Moment) {
  proved require @admits(viewer) and @has_book(viewer, innings, current)
  claim @continues(old self, viewer.user) and @has_book(viewer, innings, current)
  claim @has_caught_up(viewer, innings)

  @book_matching_entries(viewer, innings, edit current, now)
  if innings == 1 and viewer.fixture.is_chase(2) {
    var chase = @chase(viewer, current)
    spec before = self
    @book_matching_entries(viewer, 2, edit chase, now)
    proof same_events_use_the_same(before, self, viewer.match_id, 1, current.last_event)

    // What the second innings took leaves the first as it was.
    prove @has_book(viewer, 1, current) and @is_caught_up(viewer, 1, current)
  }
}

// Moves matching entries into the book, until a sheet runs out or a pair needs the umpire.
fn State.book_matching_entries(
  edit self,
  viewer: Viewer,
  innings: Innings,
  edit current: Book,
  now: Moment,
) {
  proved require @admits(viewer) and @has_book(viewer, innings, current)
  claim @continues(old self, viewer.user) and @has_book(viewer, innings, current)
  claim @is_caught_up(viewer, innings, current)
  claim @keeps_other_innings(old self, viewer.match_id, innings)

  if @next_pair(viewer, innings, current) is none { return }  // which saves a replay

  var card = current.scorecard()
  loop {
    // The stored history, the book and the card move on together, one agreement at a time.
    invariant @continues(old self, viewer.user) and @has_book(viewer, innings, current)
    invariant current.is_shown_by(card)
    invariant @keeps_other_innings(old self, viewer.match_id, innings)

    (first, second) = @next_pair(viewer, innings, current) else return
    ball = first.delivery else return
    if second.delivery != some(ball) or not card.problems_with(ball).is_empty() { return }

    agreement = Agreement { first: current.next_first, second: current.next_second, delivery: ball }
    @record(viewer, innings, edit current, :agreed(agreement), now)
    card.play(Line { id: current.last_event, delivery: ball })
  }
}

// The two entries that are compared next, once both have been made.
fn State.next_pair(self, viewer: Viewer, innings: Innings, current: Book) -> (Entry, Entry)? {
  claim match (
    @entries.row((viewer.match_id, innings, viewer.fixture.first_scorer.id, current.next_first)),
    @entries.row((viewer.match_id, innings, viewer.fixture.second_scorer.id, current.next_second)),
  ) {
    (some(first), some(second)) => result == some((first, second))
    else => result is none
  }

  Fixture { first_scorer, second_scorer, .. } = viewer.fixture
  first = try @entries.get((viewer.match_id, innings, first_scorer.id, current.next_first))
  second = try @entries.get((viewer.match_id, innings, second_scorer.id, current.next_second))
  (first, second)
}

// A pair that didn't join the book by itself is the umpire's to settle.
pub fn State.awaits_umpire(self, viewer: Viewer, innings: Innings, current: Book) -> Bool {
  @next_pair(viewer, innings, current) is not none
}

// Whether the book has taken all that it should. If the two entries that are compared next have the
// same delivery, they're only waiting because it would be flagged.
spec fn State.is_caught_up(self, viewer: Viewer, innings: Innings, current: Book) -> Bool {
  first =
    @entries.row((viewer.match_id, innings, viewer.fixture.first_scorer.id, current.next_first))
  second =
    @entries.row((viewer.match_id, innings, viewer.fixture.second_scorer.id, current.next_second))
  if first?.delivery is some(ball) and second?.delivery == some(ball) {
    current.would_flag(ball)
  } else {
    true
  }
}

// Whether that's so of this innings as it's stored, and of the second if this one sets its target.
spec fn State.has_caught_up(self, viewer: Viewer, innings: Innings) -> Bool {
  (every current: Book {
    if @has_book(viewer, innings, current) { @is_caught_up(viewer, innings, current) }
  })
    and if innings == 1 and viewer.fixture.is_chase(2) {
      every chase: Book {
        if @has_book(viewer, 2, chase) { @is_caught_up(viewer, 2, chase) }
      }
    }
}
