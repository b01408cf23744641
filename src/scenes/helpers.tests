// What the scenes share. In order: signing up, starting a match, entering deliveries, the other
// requests, reading the score, and matches that several scenes begin from.
import json
import server/scenarios { Reply, TestClient, anonymous, as_user }

pub fn sign_up(name: Str) -> TestClient {
  as_user(name).with_login(anonymous().post("/join", "name={name}&password={name}+password", :form))
}

pub fn restart() {
  scenarios.kill()
  scenarios.start([])
}

pub fn refusal(reply: Reply) -> Text { "{reply.status()} {reply.text_at("error")}" }

fn team(name: Str, players: List<Text>) -> Text {
  json.object().put("name", name).put("players", players).finish()
}

fn length_field(length: Int?) -> Text {
  if length is some(overs) { ",\"overs_per_innings\":{overs}" } else { "" }
}

// Each bowler may bowl two overs.
pub fn new_match(first: Str, second: Str, umpire: Str, length: Int? = none) -> Text {
  oaks = team("Oaks of {umpire}", ["Amy", "Bea", "Cat", "Dee"])
  elms = team("Elms of {umpire}", ["Wes", "Xan", "Yul", "Zed"])
  officials = "\"first_scorer\":\"{first}\",\"second_scorer\":\"{second}\",\"umpire\":\"{umpire}\""
  "\{{officials},\"bats_first\":{oaks},\"bats_second\":{elms},\"overs_per_bowler\":2{length_field(length)}}"
}

// README.md's match, with `length` as its overs_per_innings.
pub fn short_match(length: Int?) -> Text {
  (oaks, elms) = (team("Oaks", ["Amy", "Bea", "Cat"]), team("Elms", ["Wes", "Xan", "Yul"]))
  officials = `"first_scorer":"ann","second_scorer":"bo","umpire":"uma"`
  limit = length_field(length)
  "\{{officials},\"bats_first\":{oaks},\"bats_second\":{elms},\"overs_per_bowler\":4{limit}}"
}

// A match, a client for each of its people, and the innings that they're working on.
pub data Game {
  path: Text,
  organizer: TestClient,
  first: TestClient,
  second: TestClient,
  umpire: TestClient,
  innings: Int = 1,
}

pub fn start_game(club: Str = "club", length: Int? = none) -> Game {
  (first, second) = (sign_up("{club}-first"), sign_up("{club}-second"))
  (umpire, organizer) = (sign_up("{club}-umpire"), sign_up(club))
  made = organizer.post("/matches", new_match(first.name, second.name, umpire.name, length))
  expect made.status() == 201
  Game { path: "/matches/{made.text_at("id")}", organizer, first, second, umpire }
}

// The Oaks' innings and the Elms'.
pub fn start_innings(length: Int?) -> (Game, Game) {
  (first, second, umpire, organizer) =
    (sign_up("ann"), sign_up("bo"), sign_up("uma"), sign_up("olga"))
  made = organizer.post("/matches", short_match(length))
  expect made.status() == 201
  oaks = Game { path: "/matches/{made.text_at("id")}", organizer, first, second, umpire }
  (oaks, Game { ..oaks, innings: 2 })
}

// A match that's organized by one of its own scorers. It has a length, and so a result to read.
pub fn start_scorers_game(by_first: Bool) -> Game {
  (first, second, umpire) = (sign_up("club-first"), sign_up("club-second"), sign_up("club-umpire"))
  organizer = if by_first { first } else { second }
  made = organizer.post("/matches", new_match(first.name, second.name, umpire.name, length: 20))
  expect made.status() == 201
  Game { path: "/matches/{made.text_at("id")}", organizer, first, second, umpire }
}

// The address of something in its innings.
pub fn Game.at(self, rest: Str) -> Text { "{@path}/innings/{@innings}/{rest}" }

pub fn Game.pages(self) -> List<Text> {
  ["{@path}/innings/{@innings}", @at("entries"), @at("history"), @at("desk")]
}

pub const wide = `{"bowler":"Wes","illegal":"wide"}`

pub fn ball(runs: Int, bowler: Str = "Wes") -> Text { "\{\"bowler\":\"{bowler}\",\"runs\":{runs}}" }
pub fn balls(runs: [Int], bowler: Str = "Wes") -> List<Text> { runs.map(it => ball(it, bowler)) }
pub fn dots(bowler: Str, count: Size = 6) -> List<Text> { List.filled(count, ball(0, bowler)) }
pub fn wicket(bowler: Str) -> Text { "\{\"bowler\":\"{bowler}\",\"out\":\"striker\"}" }
pub fn ten_runs() -> List<Text> { balls([4, 6, 0, 0, 0, 0]) }

pub fn Game.enter(self, scorer: TestClient, number: Int, delivery: Str) -> Reply {
  scorer.put(@at("entries/{number}"), "\{\"delivery\":{delivery}}")
}

pub fn Game.enter_next(self, scorer: TestClient, deliveries: [Text]) {
  made = scorer.get(@at("entries")).int_at("entries.size")
  for index, delivery in deliveries {
    expect @enter(scorer, made + index + 1, delivery).status() == 201
  }
}

pub fn Game.both_enter(self, deliveries: [Text]) {
  for scorer in [@first, @second] { @enter_next(scorer, deliveries) }
}

// `entries` is the part of the ruling that names them, as in `"first":1,"second":1`.
pub fn Game.rule(self, entries: Str, delivery: Str) -> Reply {
  @umpire.post(@at("rulings"), "\{{entries},\"delivery\":{delivery}}")
}

pub fn Game.propose(self, kind: Str, line: Int, delivery: Str = "") -> Reply {
  rest = if delivery.is_empty() { "" } else { ",\"delivery\":{delivery}" }
  @first.post(@at("corrections"), "\{\"change\":\{\"type\":\"{kind}\",\"line\":{line}{rest}}}")
}

pub fn Game.decide(self, proposed: Reply, approve: Bool) -> Reply {
  @umpire.post(@at("corrections/{proposed.int_at("id")}/decision"), "\{\"approve\":{approve}}")
}

pub fn Game.correct(self, kind: Str, line: Int, delivery: Str = "") -> Reply {
  decided = @decide(@propose(kind, line, delivery), true)
  expect decided.status() == 200
  decided
}

pub fn Game.allow(self, bowler: Str, overs: Int) -> Reply {
  @organizer.post(
    @at("allowances"),
    json.object().put("bowler", bowler).put("overs", overs).finish(),
  )
}

pub fn count(over: Int, balls: Int) -> Text {
  json.object().put("over", over).put("balls", balls).finish()
}

pub fn Game.recount(self, over: Int, balls: Int) -> Reply {
  @umpire.post(@at("overs"), count(over, balls))
}

pub fn Game.revise(self, revision: Str) -> Reply { @umpire.post(@at("revisions"), revision) }
pub fn order(players: List<Text>) -> Text { json.object().put("players", players).finish() }

pub fn Game.reorder(self, players: List<Text>) -> Reply {
  @umpire.post(@at("order"), order(players))
}

pub fn Game.book(self) -> Reply { @organizer.get("{@path}/innings/{@innings}") }
pub fn Game.desk(self) -> Reply { @umpire.get(@at("desk")) }

// As in "5/1 (0.3) Amy", for five runs and one wicket after three balls, with Amy on strike.
pub fn Game.score(self) -> Text {
  book = @book()
  "{book.int_at("total")}/{book.int_at("wickets")} ({book.text_at("overs")}) {book.text_at("striker")}"
}

// As in `10/0 (1.0) overs_limit=1 ended="overs"`, with just the fields that the book has.
pub fn Game.standing(self) -> Text {
  book = @book()
  var standing = "{book.int_at("total")}/{book.int_at("wickets")} ({book.text_at("overs")})"
  for field in ["overs_limit", "target", "ended"] {
    if book.body.contains("\"{field}\":") { standing.add(" {field}={book.json_at(field)}") }
  }

  standing
}

// As in "5/1 (0.3)".
pub fn Game.live(self, reader: TestClient) -> Text {
  book = reader.get("{@path}/innings/{@innings}")
  "{book.int_at("live.total")}/{book.int_at("live.wickets")} ({book.text_at("live.overs")})"
}

pub fn Game.outcome(self) -> Text { @first.get("{@path}/result").body }

pub const in_progress = `{"status":"in_progress","provisional":false}`

pub fn elms_win(wickets: Int, provisional: Bool = false) -> Text {
  margin = "\"by_wickets\":{wickets},\"provisional\":{provisional}"
  "\{\"status\":\"won\",\"winner\":\"bats_second\",{margin}}"
}

pub fn oaks_win(runs: Int, provisional: Bool = false) -> Text {
  "\{\"status\":\"won\",\"winner\":\"bats_first\",\"by_runs\":{runs},\"provisional\":{provisional}}"
}

// Wes bowled five, so Xan's first delivery ends the first over, and his second is held.
pub fn short_over_game() -> Game {
  game = start_game()
  game.both_enter(dots("Wes", 5) + [ball(4, "Xan"), ball(0, "Xan")])
  game
}

// The Oaks make 10, the Elms reach 11, and both scorers then enter a two.
pub fn overrun_chase() -> (Game, Game) {
  (oaks, elms) = start_innings(1)
  oaks.both_enter(ten_runs())
  elms.both_enter(balls([6, 4, 1, 2], "Amy"))
  (oaks, elms)
}

// The book has a single. In the second of these, it's Bo who proposes corrections.
pub fn single_for_both() -> (Game, Game) {
  (game, _) = start_innings(none)
  game.both_enter([ball(1)])
  (game, Game { ..game, first: game.second })
}

// A match that has had every kind of request, and has a difference and a correction open.
pub fn busy_game(club: Str) -> Game {
  game = start_game(club, length: 20)
  run_out = `{"bowler":"Wes","illegal":"no_ball","byes":1,"out":"non_striker","crossed":true}`
  game.enter_next(game.first, [run_out, `{"bowler":"Wes","leg_byes":1}`, ball(3)])
  game.enter_next(game.second, [run_out])
  four = `{"delivery":{"bowler":"Wes","runs":4},"missed":false}`
  expect game.second.put(game.at("entries/2"), four).status() == 201
  expect game.second.put(game.at("entries/3"), `{"missed":true}`).status() == 201
  expect game.rule(`"first":2,"second":2`, ball(2)).status() == 201
  _ = game.correct("replace", 1, wide)
  expect game.propose("insert_before", 2, run_out).status() == 201
  expect game.allow("Wes", 1).status() == 204
  expect game.umpire.post(game.at("overs"), `{"over":1,"deliveries":7}`).status() == 200
  expect game.recount(1, 5).status() == 200
  expect game.reorder(["Bea", "Amy", "Cat", "Dee"]).status() == 200
  expect game.revise(`{"overs":12}`).status() == 200
  expect Game { ..game, innings: 2 }.revise(`{"overs":12,"target":95}`).status() == 200
  game
}
