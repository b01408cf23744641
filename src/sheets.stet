// Each scorer's own sheet of entries for an innings. No other file shows them to anyone.
part of state

const max_entries = 3_000  // on one sheet. The longest innings in a Test match had about 2,000.

// `delivery` is none if the scorer knows that there was one, but missed it.
pub data Entry { delivery: Delivery?, at: Moment }

// An entry as it's shown, with its number on its sheet.
pub data Numbered is Json { number: Int, delivery: Delivery?, missed: Bool, at: Moment }

fn Entry.numbered(self, number: Int) -> Numbered {
  claim result.number == number and result.delivery == @delivery and result.at == @at

  Numbered { number, delivery: @delivery, missed: @delivery is none, at: @at }
}

// Whether these are all of the viewer's own entries, in order and as they were saved.
spec fn State.has_sheet(self, viewer: Viewer, innings: Innings, sheet: [Numbered]) -> Bool {
  every number: Int {
    sheet.get(number - 1)
      == @entries.row((viewer.match_id, innings, viewer.user, number))?.numbered(number)
  }
}

// The viewer's own entries, the first of which is number 1.
pub fn State.own_sheet(self, viewer: Viewer, innings: Innings) -> List<Numbered> {
  claim @has_sheet(viewer, innings, result)

  var sheet = List<Numbered>()
  for row in @entries.all().under((viewer.match_id, innings, viewer.user)) {
    invariant every at, each in sheet {
      @entries.row((viewer.match_id, innings, viewer.user, at + 1))?.numbered(at + 1) == some(each)
    }

    invariant every number: Int {
      if @entries.row((viewer.match_id, innings, viewer.user, number)) is not none {
        1 <= number <= sheet.size
          or _rest.rows_left().has((viewer.match_id, innings, viewer.user, number))
      }
    }

    next = sheet.size + 1
    if row.key().3 != next { panic("entries are numbered from 1, with no gaps") }
    sheet.push(row.value().numbered(next))
  }

  sheet
}

// The entries on the first and the second scorer's sheets that the book hasn't reached. Only the
// umpire may see these.
pub fn State.waiting_entries(
  self,
  viewer: Viewer,
  innings: Innings,
  current: Book,
) -> (List<Numbered>, List<Numbered>) {
  claim if succeeds { viewer.user == viewer.fixture.umpire.id }

  viewer.permit(:adjudicate)
  Fixture { first_scorer, second_scorer, .. } = viewer.fixture
  (
    @sheet_from(viewer.match_id, innings, first_scorer.id, current.next_first),
    @sheet_from(viewer.match_id, innings, second_scorer.id, current.next_second),
  )
}

// The score that the book would show with one sheet's waiting entries added. `card` is its replay.
pub fn State.live_score(
  self,
  viewer: Viewer,
  innings: Innings,
  current: Book,
  card: Scorecard,
) -> Score {
  proved require current.is_shown_by(card)
  claim if @live_entries(viewer, innings, current) returns waiting {
    result.is_after(
      counted_in(
        extended(current.lines, waiting.filter_map(entry => entry.delivery)),
        current.recounts,
        current.batters.size,
        current.terms(),
      ),
      current.recounts,
    )
  }

  claim if @has_none_waiting(viewer, innings, current) or current.has_ended() {
    result == Score {
      total: card.batting.total,
      wickets: card.batting.wickets,
      overs: card.batting.overs(),
    }
  }

  card.score_with(@live_entries(viewer, innings, current).filter_map(entry => entry.delivery))
}

pub spec fn State.has_none_waiting(self, viewer: Viewer, innings: Innings, current: Book) -> Bool {
  Fixture { first_scorer, second_scorer, .. } = viewer.fixture
  not @has_entries(viewer.match_id, innings, first_scorer.id, current.next_first, 1)
    and not @has_entries(viewer.match_id, innings, second_scorer.id, current.next_second, 1)
}

// The waiting entries of the sheet that has more, or else the first. A scorer always gets their
// own, since the score would give the other's away, or at least that they had been made.
fn State.live_entries(self, viewer: Viewer, innings: Innings, current: Book) -> List<Numbered> {
  spec id = viewer.match_id
  spec one = viewer.fixture.first_scorer.id
  spec other = viewer.fixture.second_scorer.id
  spec is_firsts = @has_sheet_from(id, innings, one, current.next_first, result)
  spec is_seconds = @has_sheet_from(id, innings, other, current.next_second, result)
  claim if viewer.user == one {
    is_firsts
  } else if viewer.user == other {
    is_seconds
  } else {
    (is_firsts and not @has_entries(id, innings, other, current.next_second, result.size + 1))
      or (is_seconds and not @has_entries(id, innings, one, current.next_first, result.size))
  }

  Fixture { first_scorer, second_scorer, .. } = viewer.fixture
  if viewer.fixture.is_scorer(viewer.user) {
    next = if viewer.user == first_scorer.id { current.next_first } else { current.next_second }
    return @sheet_from(viewer.match_id, innings, viewer.user, next)
  }

  first = @sheet_from(viewer.match_id, innings, first_scorer.id, current.next_first)
  second = @sheet_from(viewer.match_id, innings, second_scorer.id, current.next_second)
  if second.size > first.size { second } else { first }
}

// The first and the second scorer's entries that an event of the history used up. A scorer is shown
// the other's only beside their own.
pub fn State.originals(
  self,
  viewer: Viewer,
  innings: Innings,
  event_number: Int,
) -> (Numbered?, Numbered?) {
  claim if viewer.user == viewer.fixture.first_scorer.id and result.1 is not none {
    result.0 is some(own)
      and @entries.row((viewer.match_id, innings, viewer.user, own.number)) is not none
  }

  claim if viewer.user == viewer.fixture.second_scorer.id and result.0 is not none {
    result.1 is some(own)
      and @entries.row((viewer.match_id, innings, viewer.user, own.number)) is not none
  }

  record =
    @history.get((viewer.match_id, innings, event_number)) else panic("the event is in the history")
  (first_number, second_number) = record.event.entries_used()
  Fixture { first_scorer, second_scorer, .. } = viewer.fixture
  first = @numbered(viewer.match_id, innings, first_scorer.id, first_number)
  second = @numbered(viewer.match_id, innings, second_scorer.id, second_number)
  if viewer.user == first_scorer.id and first is none { return (none, none) }
  if viewer.user == second_scorer.id and second is none { return (none, none) }
  (first, second)
}

fn State.numbered(self, match_id: Str, innings: Innings, scorer: Str, wanted: Int?) -> Numbered? {
  number = try wanted
  entry = @entries.get((match_id, innings, scorer, number)) else panic("a used entry is kept")
  entry.numbered(number)
}

// Whether a scorer has at least `count` entries from number `start` on.
spec fn State.has_entries(
  self,
  id: Text,
  innings: Int,
  scorer: Text,
  start: Int,
  count: Int,
) -> Bool {
  every number: Int {
    if start <= number < start + count { @entries.row((id, innings, scorer, number)) is not none }
  }
}

// Whether these are a scorer's entries from number `start` until there's no next one, in order and
// as they were saved. The store's rules leave no gap in a sheet.
spec fn State.has_sheet_from(
  self,
  id: Text,
  innings: Int,
  scorer: Text,
  start: Int,
  sheet: [Numbered],
) -> Bool {
  every number: Int {
    if start <= number <= start + sheet.size {
      sheet.get(number - start) == @entries.row((id, innings, scorer, number))?.numbered(number)
    }
  }
}

fn State.sheet_from(
  self,
  match_id: Str,
  innings: Innings,
  scorer: Str,
  start: Int,
) -> List<Numbered> {
  claim @has_sheet_from(match_id, innings, scorer, start, result)
  claim start + result.size <= Int.max_value()
  claim not @has_entries(match_id, innings, scorer, start, result.size + 1)

  var sheet = List<Numbered>()
  loop {
    next = start + sheet.size
    entry = @entries.get((match_id, innings, scorer, next)) else return sheet
    sheet.push(entry.numbered(next))
  }
}

// Adds the viewer's next entry. Returns false if they had already sent the same one, so that a
// client that got no reply can safely send it again.
pub fn State.add_entry(
  edit self,
  viewer: Viewer,
  innings: Innings,
  number: Int,
  take entry: Entry,
) -> Bool {
  proved require @admits(viewer)

  // A scorer's next entry is accepted while there's room for it, and is saved as it was sent.
  spec is_next = (old @entries).row((viewer.match_id, innings, viewer.user, number)) is none
    and (number == 1
      or (number > 1
        and (old @entries).row((viewer.match_id, innings, viewer.user, number - 1)) is not none))
  spec fielders = viewer.fixture.fielding(innings).players
  claim if viewer.fixture.is_scorer(viewer.user)
      and is_next
      and number <= 3_000
      and (if entry.delivery is some(ball) { fielders.has(ball.bowler) }) {
    succeeds and result
  }

  claim if succeeds and result {
    @entries.row((viewer.match_id, innings, viewer.user, number)) == some(entry)
  }

  // Matching entries join the book in the same change.
  claim if succeeds and result and @book(viewer, innings) returns built {
    @is_caught_up(viewer, innings, built) and @chase_has_followed(viewer, innings)
  }

  viewer.permit(:score)
  if entry.delivery is some(ball) { viewer.check_bowler(innings, ball.bowler) }

  key = (viewer.match_id, innings, viewer.user, number)
  if @entries.get(key) is some(earlier) {
    if earlier.delivery == entry.delivery { return false }
    fail error.conflict("an entry can't be changed once it's sent", "already_entered")
  }

  if number < 1
      or (number > 1 and not @entries.has((viewer.match_id, innings, viewer.user, number - 1))) {
    next = @own_sheet(viewer, innings).size + 1
    fail error.conflict("your next entry is number {next}", "out_of_order")
  }

  if number > max_entries {
    fail error.conflict("this sheet is full", "too_many_entries")
  }

  @entries.insert(key, entry)
  var current = @book(viewer, innings)
  @catch_up(viewer, innings, edit current, entry.at)
  true
}

// The two entries that are compared next, once both have been made.
fn State.next_pair(self, viewer: Viewer, innings: Innings, current: Book) -> (Entry, Entry)? {
  claim match (
    @entries.row((viewer.match_id, innings, viewer.fixture.first_scorer.id, current.next_first)),
    @entries.row((viewer.match_id, innings, viewer.fixture.second_scorer.id, current.next_second)),
  ) {
    (some(first), some(second)) => result == some((first, second))
    else => result is none
  }

  Fixture { first_scorer, second_scorer, .. } = viewer.fixture
  first = try @entries.get((viewer.match_id, innings, first_scorer.id, current.next_first))
  second = try @entries.get((viewer.match_id, innings, second_scorer.id, current.next_second))
  (first, second)
}

// Whether the book has taken all that it should. If the two entries that are compared next have the
// same delivery, they're only waiting because it would be flagged.
spec fn State.is_caught_up(self, viewer: Viewer, innings: Innings, current: Book) -> Bool {
  first =
    @entries.row((viewer.match_id, innings, viewer.fixture.first_scorer.id, current.next_first))
  second =
    @entries.row((viewer.match_id, innings, viewer.fixture.second_scorer.id, current.next_second))
  if first?.delivery is some(ball) and second?.delivery == some(ball) {
    current.would_flag(ball)
  } else {
    true
  }
}

// Whether the second innings has caught up too, if a change to this one could move its target.
spec fn State.chase_has_followed(self, viewer: Viewer, innings: Innings) -> Bool {
  if innings == 1 and viewer.fixture.is_chase(2) {
    every chase: Book {
      if @has_book(viewer, 2, chase) { @is_caught_up(viewer, 2, chase) }
    }
  }
}

// Every change that could release an entry ends with this. One to the first innings can move the
// target, so the second follows, but only once the first has taken all its own entries.
fn State.catch_up(edit self, viewer: Viewer, innings: Innings, edit current: Book, now: Moment) {
  proved require @admits(viewer) and @has_book(viewer, innings, current)
  claim @continues(old self, viewer.user) and @has_book(viewer, innings, current)
  claim @is_caught_up(viewer, innings, current) and @chase_has_followed(viewer, innings)

  @book_matching_entries(viewer, innings, edit current, now)
  if innings == 1 and viewer.fixture.is_chase(2) {
    var chase = @chase(viewer, current)
    spec before = self
    @book_matching_entries(viewer, 2, edit chase, now)
    proof same_events_use_the_same(before, self, viewer.match_id, 1, current.last_event)
  }
}

// Moves matching entries into the book, until a sheet runs out or a pair needs the umpire.
fn State.book_matching_entries(
  edit self,
  viewer: Viewer,
  innings: Innings,
  edit current: Book,
  now: Moment,
) {
  proved require @admits(viewer) and @has_book(viewer, innings, current)
  claim @continues(old self, viewer.user) and @has_book(viewer, innings, current)
  claim @is_caught_up(viewer, innings, current)
  claim @keeps_other_innings(old self, viewer.match_id, innings)

  if @next_pair(viewer, innings, current) is none { return }  // which saves a replay

  var card = current.scorecard()
  loop {
    // The stored history, the book and the card move on together, one agreement at a time.
    invariant @continues(old self, viewer.user) and @has_book(viewer, innings, current)
    invariant current.is_shown_by(card)
    invariant @keeps_other_innings(old self, viewer.match_id, innings)

    (first, second) = @next_pair(viewer, innings, current) else return
    ball = first.delivery else return
    if second.delivery != some(ball) or not card.problems_with(ball).is_empty() { return }

    agreement = Agreement { first: current.next_first, second: current.next_second, delivery: ball }
    @record(viewer, innings, edit current, :agreed(agreement), now)
    card.play(Line { id: current.last_event, delivery: ball })
  }
}

// A pair that didn't join the book by itself is the umpire's to settle.
pub fn State.awaits_umpire(self, viewer: Viewer, innings: Innings, current: Book) -> Bool {
  @next_pair(viewer, innings, current) is not none
}
