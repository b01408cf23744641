// The unofficial score, which adds one sheet's waiting entries to the book.
part of state

// The score that the book would show with one sheet's waiting entries added. `card` is its replay.
pub fn State.live_score(
  self,
  viewer: Viewer,
  innings: Innings,
  current: Book,
  card: Scorecard,
) -> Score {
  proved require current.is_shown_by(card)
  claim if @live_entries(viewer, innings, current) returns waiting {
    result.is_after(
      counted_in(
        extended(current.lines, waiting.filter_map(entry => entry.delivery)),
        current.recounts,
        current.batters.size,
        current.terms(),
      ),
      current.recounts,
    )
  }

  claim if @has_none_waiting(viewer, innings, current) or current.has_ended() {
    result == Score {
      total: card.batting.total,
      wickets: card.batting.wickets,
      overs: card.batting.overs(),
    }
  }

  card.score_with(@live_entries(viewer, innings, current).filter_map(entry => entry.delivery))
}

pub spec fn State.has_none_waiting(self, viewer: Viewer, innings: Innings, current: Book) -> Bool {
  Fixture { first_scorer, second_scorer, .. } = viewer.fixture
  not @has_entries(viewer.match_id, innings, first_scorer.id, current.next_first, 1)
    and not @has_entries(viewer.match_id, innings, second_scorer.id, current.next_second, 1)
}

// The waiting entries of the sheet that has more, or else the first. A scorer always gets their
// own, since the score would give the other's away, or at least that they had been made.
fn State.live_entries(self, viewer: Viewer, innings: Innings, current: Book) -> List<Numbered> {
  spec id = viewer.match_id
  spec one = viewer.fixture.first_scorer.id
  spec other = viewer.fixture.second_scorer.id
  spec is_firsts = @has_sheet_from(id, innings, one, current.next_first, result)
  spec is_seconds = @has_sheet_from(id, innings, other, current.next_second, result)
  claim if viewer.user == one {
    is_firsts
  } else if viewer.user == other {
    is_seconds
  } else {
    (is_firsts and not @has_entries(id, innings, other, current.next_second, result.size + 1))
      or (is_seconds and not @has_entries(id, innings, one, current.next_first, result.size))
  }

  Fixture { first_scorer, second_scorer, .. } = viewer.fixture
  if viewer.fixture.is_scorer(viewer.user) {
    next = if viewer.user == first_scorer.id { current.next_first } else { current.next_second }
    return @sheet_from(viewer.match_id, innings, viewer.user, next)
  }

  first = @sheet_from(viewer.match_id, innings, first_scorer.id, current.next_first)
  second = @sheet_from(viewer.match_id, innings, second_scorer.id, current.next_second)
  if second.size > first.size { second } else { first }
}
