// Setting up a match, and finding it again.
import server/scenarios { anonymous }
import ../main { with_server }
import ./helpers { refusal, Setup, sign_up, start_game }

with scenarios

test "a match needs three different officials who have joined" {
  with_server(() => {
    ann = sign_up("ann")
    _ = (sign_up("bo"), sign_up("uma"))
    expect anonymous().post("/matches", Setup {}.body()).status() == 401
    expect ann.post("/matches", Setup { umpire: "nobody" }.body()).text_at("field") == "umpire"
    for (first, second, umpire) in [
      ("bo", "BO", "uma"),
      ("bo", "uma", "bo"),
      ("bo", "uma", "uma"),
    ] {
      body = Setup { first, second, umpire }.body()
      expect refusal(ann.post("/matches", body)) == "400 same_official"
    }

    expect ann.post("/matches", Setup {}.body()).text_at("organizer") == "ann"
  })
}

test "a team needs two or more players, with different names" {
  with_server(() => {
    game = start_game()
    body = Setup {}.body()
    for bad in [body.replace("Bea", "Amy"), body.replace(`,"Bea","Cat"`, "")] {
      expect game.organizer.post("/matches", bad).text_at("field") == "bats_first.players"
    }
  })
}

test "a match may have 1 to 200 overs in each innings, and shows how many" {
  with_server(() => {
    length = each(1, 200)
    (oaks, elms) = start_game(Setup { length }).both_innings()
    expect oaks.first.get(oaks.path).int_at("overs_per_innings") == length
    for game in [oaks, elms] { expect game.score() == "0/0 (0.0) overs_limit={length}" }
    for bad in [0, 201] {
      expect oaks.organizer.post("/matches", Setup { length: bad }.body()).status() == 400
    }
  })
}

test "the match names each person in their own post" {
  with_server(() => {
    game = start_game()
    shown = game.umpire.get(game.path)
    for (post, name) in [("first_scorer", "ann"), ("second_scorer", "bo"), ("umpire", "uma")] {
      expect shown.text_at(post) == name
    }

    expect shown.text_at("bats_first.players.0") == "Amy" and shown.int_at("overs_per_bowler") == 4
  })
}

test "only a match's people can find it" {
  with_server(() => {
    (game, stranger) = (start_game(), sign_up("stranger"))
    for person in [game.organizer, game.first, game.second, game.umpire] {
      expect person.get(game.path).text_at("bats_second.players.0") == "Wes"
      expect person.get("/matches").int_at("matches.size") == 1
    }

    expect stranger.get(game.path).status() == 404
    expect stranger.get("/matches").int_at("matches.size") == 0
  })
}

test "matches are listed in pages, newest first" {
  with_server(() => {
    game = start_game()
    newer = game.umpire.post("/matches", Setup {}.body()).text_at("id")
    page = game.umpire.get("/matches?limit=1")
    expect page.text_at("matches.0.id") == newer
    rest = game.umpire.get("/matches?from={page.text_at("next")}")
    expect rest.int_at("matches.size") == 1 and game.path.ends_with(rest.text_at("matches.0.id"))
  })
}
