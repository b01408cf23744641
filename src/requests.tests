// How a request's body is read.
import ./events { Grant, Order }
import ./matches { NewMatch }
import ./recount { Recount }
import ./scoring { NewEntry }
import ./umpiring { Decision, NewCorrection, NewRuling }

test "a delivery that can't happen isn't read" {
  rest = each(
    `"runs":1,"byes":1`,
    `"illegal":"wide","runs":1`,
    `"illegal":"wide","leg_byes":1`,
    `"crossed":true`,
    `"runs":-1`,
  )
  written = "\{\"bowler\":\"Wes\",{rest}}"
  expect json.try_decode<Delivery>(written) is none
  expect json.try_decode<SentDelivery>(written) is none
}

test "any delivery can be sent, and is read as it was written" (ball: Delivery) {
  expect json.decode<SentDelivery>(json.encode(ball)).with_defaults() == ball
}

// The path to each field, at any depth.
fn fields_in(node: json.Node) -> List<List<Text>> {
  var paths = List<List<Text>>()
  members = node.as_object() else return paths
  for member in members {
    path: List<Text> = [member.name]
    paths.push(path)
    for inner in fields_in(member.value) { paths.push(path + inner) }
  }

  paths
}

// It's none if the server would refuse the body.
fn read_as<T: Json + Owned>(body: json.Tree) -> T? {
  json.decode_strict<T>(body.json()) catch _ { return none }
}

// The tests below draw each kind of body with every field that its type has, and this puts null in
// each of those.
fn null_is_left_out<T: Json + Owned + Equal>(request: T) {
  whole = json.parse(json.encode(request)).tree()
  expect read_as<T>(whole) is not none
  for field in fields_in(whole.root()) {
    path = field.map(name => name[..])
    var with_null = copy whole, without = copy whole
    expect with_null.put_at(path, :null) and without.remove_at(path) is not none
    expect read_as<T>(with_null) == read_as<T>(without)
  }
}

test "in a new match, null is as good as left out" (new: NewMatch) { null_is_left_out(new) }
test "in an entry, null is as good as left out" (new: NewEntry) { null_is_left_out(new) }
test "in a ruling, null is as good as left out" (new: NewRuling) { null_is_left_out(new) }
test "in a correction, null is as good as left out" (new: NewCorrection) { null_is_left_out(new) }
test "in a decision, null is as good as left out" (new: Decision) { null_is_left_out(new) }
test "in an allowance, null is as good as left out" (new: Grant) { null_is_left_out(new) }
test "in a recount, null is as good as left out" (new: Recount) { null_is_left_out(new) }
test "in a revision, null is as good as left out" (new: SentRevision) { null_is_left_out(new) }
test "in an order, null is as good as left out" (new: Order) { null_is_left_out(new) }
