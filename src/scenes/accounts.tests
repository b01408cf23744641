// Joining, signing in, and how long a token lasts.
import json
import server/scenarios { Reply, TestClient, anonymous, as_user }
import ../main { with_server }
import ./helpers { refusal, restart, Setup, sign_up }

with scenarios

const club_code = "oaks-and-elms-2027"

// `code` is JSON.
fn join_as(name: Str, code: Str? = none) -> Reply {
  given = if code is some(written) { ",\"code\":{written}" } else { "" }
  anonymous()
    .post("/join", "\{\"name\":{json.quote(name)},\"password\":\"a long password\"{given}}")
}

fn log_in_as(name: Str) -> Reply {
  anonymous().post("/login", "name={name}&password=a+long+password", :form)
}

// Nothing here can confirm that an address is theirs, so they could never be appointed.
test "nobody can join under an email address" {
  with_server(() => {
    expect refusal(join_as("ann@club.org")) == "400 bad_name"
    expect log_in_as("ann@club.org").status() == 401
  })
}

test "with a join code set, only someone who has it can join" {
  with_server(() => {
    expect join_as("ann").status() == 200
    since = scenarios.checkpoint()
    restart(["JOIN_CODE={club_code}"])

    right = json.quote(club_code)
    near_misses: List<Text> = [
      "Oaks-and-elms-2027",
      "oaks-and-elms-202",
      "{club_code} ",
      " {club_code}",
      "{club_code}\u{0}",
      "",
    ]
    wrong = near_misses.map(code => json.quote(code)) + ["null", "true", "2027", "[{right}]"]
    for name in ["bo", "ann", "bad@name"] {
      for refused in [join_as(name)] + wrong.map(code => join_as(name, code)) {
        expect refusal(refused) == "403 bad_code" and not refused.contains("and-elms")
      }
    }

    expect log_in_as("bo").status() == 401 and log_in_as("ann").status() == 200
    expect refusal(join_as("ann", right)) == "409 taken"
    form = "name=cy&password=a+long+password&code={club_code}"
    for joined in [join_as("bo", right), anonymous().post("/join", form, :form)] {
      expect joined.status() == 200 and not joined.contains("and-elms")
    }

    expect log_in_as("bo").status() == 200
    expect since.was_logged("/join") and not since.was_logged("and-elms")
  })
}

test "with no join code, or an empty one, anyone can join" {
  with_server(() => {
    restart(if each(false, true) { ["JOIN_CODE="] } else { [] })
    expect join_as("ann").status() == 200
    expect join_as("bo", `"anything"`).status() == 200 and join_as("cy", "7").status() == 200
  })
}

// Pieces of a name that a lookup might treat differently from a sign-up.
const name_pieces: List<Text> = ["ann", "ANN", "@", "club.org", " ", "+", "é", "e\u{301}", "İ", "ß"]

type NamePiece = Int where 0 <= it <= 9

test "whoever has joined can be appointed, by the name that they joined with" (
  pieces: [NamePiece; 3],
) {
  with_server(() => {
    name = pieces.map(piece => name_pieces[piece]).join("")
    joined = join_as(name)
    if joined.status() != 200 {
      expect refusal(joined) == "400 bad_name"
      return
    }

    (bo, _) = (sign_up("bo"), sign_up("uma"))
    made = bo.post("/matches", Setup { first: name }.body())
    expect made.status() == 201
    expect as_user("joiner").with_login(joined).get("/matches").int_at("matches.size") == 1
  })
}

fn with_new_token(name: Str) -> TestClient { as_user(name).with_login(log_in_as(name)) }

fn is_signed_in(client: TestClient) -> Bool {
  status = client.get("/matches").status()
  expect status is 200 | 401
  status == 200
}

test "logging out ends just the token that was sent" {
  with_server(() => {
    (first, second) = (as_user("bo").with_login(join_as("bo")), with_new_token("bo"))
    expect second.post("/logout", "").status() == 204
    expect not is_signed_in(second) and is_signed_in(first)
  })
}

test "a token ends 30 days after signing in, even if it's in use" {
  with_server(() => {
    bo = as_user("bo").with_login(join_as("bo"))
    scenarios.wait(24h * 30 - 1h)
    expect is_signed_in(bo)
    scenarios.wait(2h)
    expect not is_signed_in(bo) and is_signed_in(with_new_token("bo"))
  })
}

test "a member with over 20 tokens loses the least recently used" {
  with_server(() => {
    var tokens: List<TestClient> = [as_user("bo").with_login(join_as("bo"))]
    for _ in 1..20 {
      scenarios.wait(2h)
      tokens.push(with_new_token("bo"))
    }

    expect is_signed_in(tokens[0])
    tokens.push(with_new_token("bo"))
    for at, token in tokens { expect is_signed_in(token) == (at != 1) }
  })
}
