// Histories that an older release saved, and that this one would never write.

test "a history in which an older release approved clashing corrections keeps its book" {
  var state = sample_state(1, 1)
  add_event(edit state, agreement(1, 1))
  placed = correction.Placed { line: 1, delivery: Delivery { bowler: "Wes", runs: 4 } }
  proposal = Proposal { change: :insert_before(placed), reason: "", by: person("first") }
  for _ in 2..=4 { add_event(edit state, :proposed(proposal)) }
  for number in 2..=3 { add_event(edit state, :approved(number)) }

  expect reading.book_for(state, "umpire", "m", 1).total == 9
  expect umpiring.desk_for(state, "umpire", "m", 1).corrections.map(it => it.stale) == [true]
}

test "a target from a release that didn't save its total is never stale" {
  var state = sample_state(length: 1)
  revised = Event.revised(Revision { overs: 1, target: 7 })
  state.history.put(("m", 2, 1), Record { event: revised, at: Moment.epoch() })
  for user in ["first", "second"] { _ = state.add_entry(state.viewer(user, "m"), 1, 1, single()) }
  expect not reading.result_for(state, "umpire", "m").provisional
  expect not umpiring.desk_for(state, "umpire", "m", 2).stale_target
}
