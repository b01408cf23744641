// Who may see and do what.
part of state

// One of a match's people, who is asking about that match.
pub check Viewer {
  pub readonly user: Text,
  pub readonly match_id: Text,
  pub readonly fixture: Fixture,
}

// Whether the viewer is one of their match's people, and has it just as it's stored.
spec fn State.admits(self, viewer: Viewer) -> Bool {
  @matches.row(viewer.match_id) is some(row)
    and identical(row, viewer.fixture)
    and has_part(viewer.user, row)
}

spec fn has_part(user: Str, of: Fixture) -> Bool {
  user == of.organizer.id
    or user == of.umpire.id
    or user == of.first_scorer.id
    or user == of.second_scorer.id
}

// Anyone else gets 404, as if the match didn't exist.
pub fn State.viewer(self, user: Str, match_id: Str) -> Viewer {
  claim if @matches.row(match_id) is some(row) and has_part(user, row) {
    succeeds
  } else {
    fails error.Error { status: 404, .. }
  }

  claim if succeeds {
    result.user == user and result.match_id == match_id and @admits(result)
  }

  found = error.found(@matches.get(match_id))
  if not found.people().has(user) { fail error.not_found() }
  Viewer { user, match_id, fixture: found }
}

// A page of the matches that a user has a part in, newest first.
pub fn State.matches_of(self, user: Str, cursor: Str, limit: Int) -> store.Page<(Text, Fixture)> {
  @matches
    .all_with_key(it => it.person, user)
    .reversed()
    .page(cursor, limit, (id, row) => (id, row))
}

pub type Action = score | propose | adjudicate | organize

// The organizer may also be one of the officials.
fn Viewer.may(self, action: Action) -> Bool {
  match action {
    :score => @fixture.is_scorer(@user)
    :propose => @fixture.official(@user) is not none
    :adjudicate => @user == @fixture.umpire.id
    :organize => @user == @fixture.organizer.id
  }
}

pub fn Viewer.permit(self, action: Action) {
  if not @may(action) {
    fail error.forbidden("that isn't your job in this match", "not_allowed")
  }
}

// A reason could give away a waiting entry, so a scorer sees only those that they wrote.
pub fn Viewer.reason_of(self, proposal: Proposal) -> Text? {
  if @fixture.is_scorer(@user) and proposal.by.id != @user { none } else { proposal.reason }
}

// Only a match with a length has revisions and a result.
pub fn Viewer.match_length(self) -> OversLimit {
  @fixture.overs_per_innings
    else fail error.conflict("this match has no limit on its overs", "no_overs_limit")
}

// A delivery has to be bowled by one of the fielding team.
pub fn Viewer.check_bowler(self, innings: Innings, bowler: Name) {
  if not @fixture.fielding(innings).players.has(bowler) {
    fail error.bad_request("the bowler isn't in the fielding team", "unknown_bowler")
  }
}
