// Each scorer's own sheet of entries for an innings: adding to it, and who may read it.
part of state

const max_entries = 3_000  // on one sheet. The longest innings in a Test match had about 2,000.

// `delivery` is none if the scorer knows that there was one, but missed it.
pub data Entry { delivery: Delivery?, at: Moment }

// An entry as it's shown, with its number on its sheet.
pub data Numbered is Json { number: Int, delivery: Delivery?, missed: Bool, at: Moment }

fn Entry.numbered(self, number: Int) -> Numbered {
  claim result.number == number and result.delivery == @delivery and result.at == @at

  Numbered { number, delivery: @delivery, missed: @delivery is none, at: @at }
}

// Whether these are all of the viewer's own entries, in order and as they were saved.
spec fn State.has_sheet(self, viewer: Viewer, innings: Innings, sheet: [Numbered]) -> Bool {
  every number: Int {
    sheet.get(number - 1)
      == @entries.row((viewer.match_id, innings, viewer.user, number))?.numbered(number)
  }
}

// The viewer's own entries, the first of which is number 1.
pub fn State.own_sheet(self, viewer: Viewer, innings: Innings) -> List<Numbered> {
  claim @has_sheet(viewer, innings, result)

  var sheet = List<Numbered>()
  for row in @entries.all().under((viewer.match_id, innings, viewer.user)) {
    invariant every at, each in sheet {
      @entries.row((viewer.match_id, innings, viewer.user, at + 1))?.numbered(at + 1) == some(each)
    }

    invariant every number: Int {
      if @entries.row((viewer.match_id, innings, viewer.user, number)) is not none {
        1 <= number <= sheet.size
          or _rest.rows_left().has((viewer.match_id, innings, viewer.user, number))
      }
    }

    next = sheet.size + 1
    if row.key().3 != next { panic("entries are numbered from 1, with no gaps") }
    sheet.push(row.value().numbered(next))
  }

  sheet
}

// The entries on the first and the second scorer's sheets that the book hasn't reached. Only the
// umpire may see these.
pub fn State.waiting_entries(
  self,
  viewer: Viewer,
  innings: Innings,
  current: Book,
) -> (List<Numbered>, List<Numbered>) {
  claim if succeeds { viewer.user == viewer.fixture.umpire.id }

  viewer.permit(:adjudicate)
  Fixture { first_scorer, second_scorer, .. } = viewer.fixture
  (
    @sheet_from(viewer.match_id, innings, first_scorer.id, current.next_first),
    @sheet_from(viewer.match_id, innings, second_scorer.id, current.next_second),
  )
}

// The first and the second scorer's entries that an event of the history used up. A scorer is shown
// the other's only beside their own.
pub fn State.originals(
  self,
  viewer: Viewer,
  innings: Innings,
  event_number: Int,
) -> (Numbered?, Numbered?) {
  claim if viewer.user == viewer.fixture.first_scorer.id and result.1 is not none {
    result.0 is some(own)
      and @entries.row((viewer.match_id, innings, viewer.user, own.number)) is not none
  }

  claim if viewer.user == viewer.fixture.second_scorer.id and result.0 is not none {
    result.1 is some(own)
      and @entries.row((viewer.match_id, innings, viewer.user, own.number)) is not none
  }

  record =
    @history.get((viewer.match_id, innings, event_number)) else panic("the event is in the history")
  (first_number, second_number) = record.event.entries_used()
  Fixture { first_scorer, second_scorer, .. } = viewer.fixture
  first = @numbered(viewer.match_id, innings, first_scorer.id, first_number)
  second = @numbered(viewer.match_id, innings, second_scorer.id, second_number)
  if viewer.user == first_scorer.id and first is none { return (none, none) }
  if viewer.user == second_scorer.id and second is none { return (none, none) }
  (first, second)
}

fn State.numbered(self, match_id: Str, innings: Innings, scorer: Str, wanted: Int?) -> Numbered? {
  number = try wanted
  entry = @entries.get((match_id, innings, scorer, number)) else panic("a used entry is kept")
  entry.numbered(number)
}

// Whether a scorer has at least `count` entries from number `start` on.
spec fn State.has_entries(
  self,
  id: Text,
  innings: Int,
  scorer: Text,
  start: Int,
  count: Int,
) -> Bool {
  every number: Int {
    if start <= number < start + count { @entries.row((id, innings, scorer, number)) is not none }
  }
}

// Whether these are a scorer's entries from number `start` until there's no next one, in order and
// as they were saved. The store's rules leave no gap in a sheet.
spec fn State.has_sheet_from(
  self,
  id: Text,
  innings: Int,
  scorer: Text,
  start: Int,
  sheet: [Numbered],
) -> Bool {
  every number: Int {
    if start <= number <= start + sheet.size {
      sheet.get(number - start) == @entries.row((id, innings, scorer, number))?.numbered(number)
    }
  }
}

fn State.sheet_from(
  self,
  match_id: Str,
  innings: Innings,
  scorer: Str,
  start: Int,
) -> List<Numbered> {
  claim @has_sheet_from(match_id, innings, scorer, start, result)
  claim start + result.size <= Int.max_value()
  claim not @has_entries(match_id, innings, scorer, start, result.size + 1)

  var sheet = List<Numbered>()
  loop {
    next = start + sheet.size
    entry = @entries.get((match_id, innings, scorer, next)) else return sheet
    sheet.push(entry.numbered(next))
  }
}

// Adds the viewer's next entry. Returns false if they had already sent the same one, so that a
// client that got no reply can safely send it again.
pub fn State.add_entry(
  edit self,
  viewer: Viewer,
  innings: Innings,
  number: Int,
  take entry: Entry,
) -> Bool {
  proved require @admits(viewer)

  // A scorer's next entry is accepted while there's room for it, and is saved as it was sent.
  spec is_next = (old @entries).row((viewer.match_id, innings, viewer.user, number)) is none
    and (number == 1
      or (number > 1
        and (old @entries).row((viewer.match_id, innings, viewer.user, number - 1)) is not none))
  spec fielders = viewer.fixture.fielding(innings).players
  claim if viewer.fixture.is_scorer(viewer.user)
      and is_next
      and number <= 3_000
      and (if entry.delivery is some(ball) { fielders.has(ball.bowler) }) {
    succeeds and result
  }

  claim if succeeds and result {
    @entries.row((viewer.match_id, innings, viewer.user, number)) == some(entry)
  }

  // Matching entries join the book in the same change.
  claim if succeeds and result { @has_caught_up(viewer, innings) }

  viewer.permit(:score)
  if entry.delivery is some(ball) { viewer.check_bowler(innings, ball.bowler) }

  key = (viewer.match_id, innings, viewer.user, number)
  if @entries.get(key) is some(earlier) {
    if earlier.delivery == entry.delivery { return false }
    fail error.conflict("an entry can't be changed once it's sent", "already_entered")
  }

  if number < 1
      or (number > 1 and not @entries.has((viewer.match_id, innings, viewer.user, number - 1))) {
    next = @own_sheet(viewer, innings).size + 1
    fail error.conflict("your next entry is number {next}", "out_of_order")
  }

  if number > max_entries {
    fail error.conflict("this sheet is full", "too_many_entries")
  }

  @entries.insert(key, entry)
  var current = @book(viewer, innings)
  @catch_up(viewer, innings, edit current, entry.at)
  true
}
