// Each scorer's own sheet of entries for an innings. This is the only file that reads them.
part of state

const max_entries = 3_000  // on one sheet. The longest innings in a Test match had about 2,000.

// `delivery` is none if the scorer knows that there was one, but missed it.
pub data Entry { delivery: Delivery?, at: Moment }

// The viewer's own entries, the first of which is number 1.
pub fn State.own_sheet(self, viewer: Viewer, innings: Innings) -> List<Entry> {
  @sheet_from(viewer.match_id, innings, viewer.user, 1)
}

// The entries on the first and the second scorer's sheets that the book hasn't reached. Only the
// umpire may see these.
pub fn State.waiting_entries(
  self,
  viewer: Viewer,
  innings: Innings,
  current: Book,
) -> (List<Entry>, List<Entry>) {
  claim if succeeds { viewer.user == viewer.fixture.umpire.id }

  viewer.permit(:adjudicate)
  Fixture { first_scorer, second_scorer, .. } = viewer.fixture
  (
    @sheet_from(viewer.match_id, innings, first_scorer.id, current.next_first),
    @sheet_from(viewer.match_id, innings, second_scorer.id, current.next_second),
  )
}

fn State.sheet_from(
  self,
  match_id: Str,
  innings: Innings,
  scorer: Str,
  number: Int,
) -> List<Entry> {
  @entries.all()
    .under((match_id, innings, scorer))
    .from((match_id, innings, scorer, number))
    .values()
}

// Adds the viewer's next entry. Returns false if they had already sent the same one, so that a
// client that got no reply can safely send it again.
pub fn State.add_entry(
  edit self,
  viewer: Viewer,
  innings: Innings,
  number: Int,
  take entry: Entry,
) -> Bool {
  viewer.permit(:score)
  if entry.delivery is some(ball) { viewer.check_bowler(innings, ball.bowler) }

  key = (viewer.match_id, innings, viewer.user, number)
  if @entries.get(key) is some(earlier) {
    if earlier.delivery == entry.delivery { return false }
    fail error.conflict("an entry can't be changed once it's sent", "already_entered")
  }

  next = @entries.count_under((viewer.match_id, innings, viewer.user)) + 1
  if number != next {
    fail error.conflict("your next entry is number {next}", "out_of_order")
  }

  if number > max_entries {
    fail error.conflict("this sheet is full", "too_many_entries")
  }

  @entries.insert(key, entry)
  var current = @book(viewer, innings)
  @book_matching_entries(viewer, innings, edit current, entry.at)
  true
}

// The two entries that are compared next, once both have been made.
fn State.next_pair(self, viewer: Viewer, innings: Innings, current: Book) -> (Entry, Entry)? {
  Fixture { first_scorer, second_scorer, .. } = viewer.fixture
  first = try @entries.get((viewer.match_id, innings, first_scorer.id, current.next_first))
  second = try @entries.get((viewer.match_id, innings, second_scorer.id, current.next_second))
  (first, second)
}

// Moves matching entries into the book, until a sheet runs out or a pair needs the umpire. Every
// change to an innings ends with this.
fn State.book_matching_entries(
  edit self,
  viewer: Viewer,
  innings: Innings,
  edit current: Book,
  now: Moment,
) {
  var card = current.scorecard()
  loop {
    (first, second) = @next_pair(viewer, innings, current) else return
    ball = first.delivery else return
    if second.delivery != some(ball) or not card.problems_with(ball).is_empty() { return }

    agreement = Agreement { first: current.next_first, second: current.next_second, delivery: ball }
    @record(viewer, innings, edit current, :agreed(agreement), now)
    card.play(Line { id: current.last_event, delivery: ball })
  }
}

// A pair that didn't join the book by itself is the umpire's to settle.
pub fn State.awaits_umpire(self, viewer: Viewer, innings: Innings, current: Book) -> Bool {
  @next_pair(viewer, innings, current) is not none
}
