// Who plays in a match, and who looks after its book. None of this changes once it's saved.
import json { Json }

pub type Name = Text where 1 <= it.char_count() <= 80, "must have 1 to 80 characters"

// How many overs a bowler may bowl in an innings.
pub type Allowance = Int where 0 <= it <= 1_000

// How many overs an innings may have.
pub type OversLimit = Int where 1 <= it <= 200

// The players are in batting order, unless the umpire gives an innings another.
pub data Team is Json { name: Name, players: Players }

pub type Players = List<Name>
  where 2 <= it.size <= 30 and Set.of(it).size == it.size, "must have 2 to 30 different names"

// Whether these names are each of the team's players exactly once, in any order.
pub fn Team.is_listed_in(self, names: [Name]) -> Bool {
  names.size == @players.size and @players.all(player => names.count(name => name == player) == 1)
}

// Each team bats once.
pub type Innings = Int where 1 <= it <= 2

// A member's id, and the name that they sign in with.
pub data Person { id: Text, name: Text }

pub data Fixture {
  organizer: Person,
  first_scorer: Person,
  second_scorer: Person,
  umpire: Person,
  bats_first: Team,
  bats_second: Team,
  overs_per_bowler: Allowance,
  overs_per_innings: OversLimit? = none,
}

// Someone who held two of these posts could read both sheets, or settle their own difference.
pub fn Fixture.has_three_officials(self) -> Bool {
  spec officials = [@first_scorer.id, @second_scorer.id, @umpire.id]
  claim result == every id in officials { officials.count(other => other == id) == 1 }

  @first_scorer.id != @second_scorer.id
    and @umpire.id != @first_scorer.id
    and @umpire.id != @second_scorer.id
}

pub fn Fixture.people(self) -> List<Text> {
  [@organizer.id, @first_scorer.id, @second_scorer.id, @umpire.id]
}

pub fn Fixture.is_scorer(self, user: Str) -> Bool {
  claim result == [@first_scorer, @second_scorer].any(scorer => scorer.id == user)

  user == @first_scorer.id or user == @second_scorer.id
}

pub fn Fixture.fielding(self, innings: Innings) -> read Team {
  if innings == 1 { @bats_second } else { @bats_first }
}

pub fn Fixture.batting(self, innings: Innings) -> read Team {
  if innings == 1 { @bats_first } else { @bats_second }
}

// Whether the side that bats in this innings is given a target, once the other has finished.
pub fn Fixture.is_chase(self, innings: Innings) -> Bool {
  innings == 2 and @overs_per_innings is not none
}

pub fn Fixture.official(self, user: Str) -> Person? {
  claim (result is not none) == (@is_scorer(user) or user == @umpire.id)
  claim if result is some(person) { person.id == user }

  [@first_scorer, @second_scorer, @umpire].first_where(person => person.id == user)
}
