// What the scenes share. In order: signing up, starting a match, entering deliveries, the other
// requests, reading the score, and matches that several scenes begin from.
import json
import server/scenarios { Reply, TestClient, anonymous, as_user }

pub fn sign_up(name: Str) -> TestClient {
  as_user(name).with_login(anonymous().post("/join", "name={name}&password={name}+password", :form))
}

// Kills the server, and starts it again with these settings.
pub fn restart(settings: List<Text> = []) {
  scenarios.kill()
  scenarios.start(settings)
}

pub fn refusal(reply: Reply) -> Text { "{reply.status()} {reply.text_at("error")}" }

// The match that a scene begins with. Unless it says otherwise, that's the one in README.md, with
// no length: the Oaks (Amy, Bea, Cat) and the Elms (Wes, Xan, Yul), with four overs for each
// bowler.
pub data Setup {
  length: Int? = none,
  team_size: Size = 3,  // The fourth players are Dee and Zed.
  organizer: Text = "olga",
  first: Text = "ann",
  second: Text = "bo",
  umpire: Text = "uma",

  // This is added to the teams' names.
  club: Text = "",
}

fn Setup.team(self, name: Str, players: List<Text>) -> json.Writer {
  json.object().put("name", "{name}{@club}").put("players", copy players[..@team_size])
}

// The body of the request that sets it up.
pub fn Setup.body(self) -> Text {
  var body = json.object()
    .put("first_scorer", @first)
    .put("second_scorer", @second)
    .put("umpire", @umpire)
    .object("bats_first", @team("Oaks", ["Amy", "Bea", "Cat", "Dee"]))
    .object("bats_second", @team("Elms", ["Wes", "Xan", "Yul", "Zed"]))
    .put("overs_per_bowler", 4)
  if @length is some(overs) { body = body.put("overs_per_innings", overs) }
  body.finish()
}

// A match, a client for each of its people, and the innings that they're working on.
pub data Game {
  path: Text,
  organizer: TestClient,
  first: TestClient,
  second: TestClient,
  umpire: TestClient,
  innings: Int = 1,
}

// Signs its people up, and returns the match at its first innings. The organizer may be a scorer.
pub fn start_game(setup: Setup = Setup {}) -> Game {
  (first, second, umpire) = (sign_up(setup.first), sign_up(setup.second), sign_up(setup.umpire))
  organizer = [first, second].first_where(scorer => scorer.name == setup.organizer)
    else sign_up(setup.organizer)
  made = organizer.post("/matches", setup.body())
  expect made.status() == 201
  Game { path: "/matches/{made.text_at("id")}", organizer, first, second, umpire }
}

// The Oaks' innings and the Elms'.
pub fn Game.both_innings(self) -> (Game, Game) {
  (Game { ..self, innings: 1 }, Game { ..self, innings: 2 })
}

pub fn Game.book_path(self) -> Text { "{@path}/innings/{@innings}" }

// The address of something in its innings.
pub fn Game.at(self, rest: Str) -> Text { "{@book_path()}/{rest}" }

pub fn Game.pages(self) -> List<Text> {
  [@book_path(), @at("entries"), @at("history"), @at("desk")]
}

pub const wide = `{"bowler":"Wes","illegal":"wide"}`

pub fn ball(runs: Int, bowler: Str = "Wes") -> Text { "\{\"bowler\":\"{bowler}\",\"runs\":{runs}}" }
pub fn balls(runs: [Int], bowler: Str = "Wes") -> List<Text> { runs.map(it => ball(it, bowler)) }
pub fn dots(bowler: Str, count: Size = 6) -> List<Text> { List.filled(count, ball(0, bowler)) }
pub fn wicket(bowler: Str) -> Text { "\{\"bowler\":\"{bowler}\",\"out\":\"striker\"}" }
pub fn ten_runs() -> List<Text> { balls([4, 6, 0, 0, 0, 0]) }

pub fn Game.enter(self, scorer: TestClient, number: Int, delivery: Str) -> Reply {
  scorer.put(@at("entries/{number}"), "\{\"delivery\":{delivery}}")
}

pub fn Game.enter_next(self, scorer: TestClient, deliveries: [Text]) {
  made = scorer.get(@at("entries")).int_at("entries.size")
  for index, delivery in deliveries {
    expect @enter(scorer, made + index + 1, delivery).status() == 201
  }
}

pub fn Game.both_enter(self, deliveries: [Text]) {
  for scorer in [@first, @second] { @enter_next(scorer, deliveries) }
}

// `entries` is the part of the ruling that names them, as in `"first":1,"second":1`.
pub fn Game.rule(self, entries: Str, delivery: Str) -> Reply {
  @umpire.post(@at("rulings"), "\{{entries},\"delivery\":{delivery}}")
}

pub fn Game.propose(
  self,
  author: TestClient,
  kind: Str,
  line: Int,
  delivery: Str? = none,
  reason: Str? = none,
) -> Reply {
  placed = if delivery is some(ball) { ",\"delivery\":{ball}" } else { "" }
  given = if reason is some(text) { ",\"reason\":{json.quote(text)}" } else { "" }
  change = "\{\"type\":\"{kind}\",\"line\":{line}{placed}}"
  author.post(@at("corrections"), "\{\"change\":{change}{given}}")
}

pub fn Game.decide(self, proposed: Reply, approve: Bool) -> Reply {
  @umpire.post(@at("corrections/{proposed.int_at("id")}/decision"), "\{\"approve\":{approve}}")
}

// The first scorer proposes it, and the umpire approves.
pub fn Game.correct(self, kind: Str, line: Int, delivery: Str? = none) -> Reply {
  decided = @decide(@propose(@first, kind, line, delivery), true)
  expect decided.status() == 200
  decided
}

pub fn Game.allow(self, bowler: Str, overs: Int) -> Reply {
  @organizer.post(
    @at("allowances"),
    json.object().put("bowler", bowler).put("overs", overs).finish(),
  )
}

pub fn count(over: Int, balls: Int) -> Text {
  json.object().put("over", over).put("balls", balls).finish()
}

pub fn Game.recount(self, over: Int, balls: Int) -> Reply {
  @umpire.post(@at("overs"), count(over, balls))
}

pub fn Game.recount_deliveries(self, over: Int, deliveries: Int) -> Reply {
  @umpire.post(@at("overs"), json.object().put("over", over).put("deliveries", deliveries).finish())
}

pub fn Game.revise(self, revision: Str) -> Reply { @umpire.post(@at("revisions"), revision) }

pub fn order(players: List<Text>) -> Text { json.object().put("players", players).finish() }

pub fn Game.reorder(self, players: List<Text>) -> Reply {
  @umpire.post(@at("order"), order(players))
}

pub fn Game.book(self) -> Reply { @organizer.get(@book_path()) }

pub fn Game.desk(self) -> Reply { @umpire.get(@at("desk")) }

// As in "5/1 (0.3)", for five runs and one wicket after three balls. `at` begins each field's path.
fn score_in(book: Reply, at: Str = "") -> Text {
  "{book.int_at("{at}total")}/{book.int_at("{at}wickets")} ({book.text_at("{at}overs")})"
}

// The official score, as in `10/0 (1.0) overs_limit=1 ended="overs"`, with just the fields that the
// book has.
pub fn Game.score(self) -> Text {
  book = @book()
  var score = score_in(book)
  for field in ["overs_limit", "target", "ended"] {
    if book.body.contains("\"{field}\":") { score.add(" {field}={book.json_at(field)}") }
  }

  score
}

pub fn Game.live(self, reader: TestClient) -> Text { score_in(reader.get(@book_path()), "live.") }

pub fn Game.striker(self) -> Text { @book().text_at("striker") }

pub fn Game.outcome(self) -> Text { @first.get("{@path}/result").body }

pub const in_progress = `{"status":"in_progress","provisional":false}`

pub fn elms_win(wickets: Int, provisional: Bool = false) -> Text {
  margin = "\"by_wickets\":{wickets},\"provisional\":{provisional}"
  "\{\"status\":\"won\",\"winner\":\"bats_second\",{margin}}"
}

pub fn oaks_win(runs: Int, provisional: Bool = false) -> Text {
  "\{\"status\":\"won\",\"winner\":\"bats_first\",\"by_runs\":{runs},\"provisional\":{provisional}}"
}

// Wes bowled five, so Xan's first delivery ends the first over, and his second is held.
pub fn short_over_game() -> Game {
  game = start_game()
  game.both_enter(dots("Wes", 5) + [ball(4, "Xan"), ball(0, "Xan")])
  game
}

// The Oaks make 10, the Elms reach 11, and both scorers then enter a two.
pub fn overrun_chase() -> (Game, Game) {
  (oaks, elms) = start_game(Setup { length: 1 }).both_innings()
  oaks.both_enter(ten_runs())
  elms.both_enter(balls([6, 4, 1, 2], "Amy"))
  (oaks, elms)
}

// A match that has had every kind of request, and has a difference and a correction open. The club
// is in every name, so that a leak from one club to another can be recognized.
pub fn busy_game(club: Str) -> Game {
  game = start_game(Setup {
    length: 20,
    team_size: 4,
    organizer: club,
    first: "{club}-first",
    second: "{club}-second",
    umpire: "{club}-umpire",
    club: " of {club}",
  })

  run_out = `{"bowler":"Wes","illegal":"no_ball","byes":1,"out":"non_striker","crossed":true}`
  game.enter_next(game.first, [run_out, `{"bowler":"Wes","leg_byes":1}`, ball(3)])
  game.enter_next(game.second, [run_out])
  four = `{"delivery":{"bowler":"Wes","runs":4},"missed":false}`
  expect game.second.put(game.at("entries/2"), four).status() == 201
  expect game.second.put(game.at("entries/3"), `{"missed":true}`).status() == 201
  expect game.rule(`"first":2,"second":2`, ball(2)).status() == 201
  _ = game.correct("replace", 1, wide)
  expect game.propose(game.first, "insert_before", 2, run_out).status() == 201
  expect game.allow("Wes", 1).status() == 204
  expect game.recount_deliveries(1, 7).status() == 200
  expect game.recount(1, 5).status() == 200
  expect game.reorder(["Bea", "Amy", "Cat", "Dee"]).status() == 200
  expect game.revise(`{"overs":12}`).status() == 200
  (_, chase) = game.both_innings()
  expect chase.revise(`{"overs":12,"target":95}`).status() == 200
  game
}
