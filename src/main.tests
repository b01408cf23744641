// The tests that cover every route, including any that's added later. Those on one subject are in
// scenes/. They all run the real server on a simulated network, disk and clock.
import server/access_test { Customer }
import server/request_search
import server/scenarios
import ./scenes/helpers { busy_game }

pub fn with_server(scenario: fn()) { scenarios.run(main, scenario) }

// Before you add a route to this list, give it a function in privacy.stet. If it can release
// waiting entries, also claim `carried_out` of its command, as `State.set_allowance` does.
test "no route under an innings is added without its proofs" with scenarios {
  with_server(() => {
    routes = scenarios.served_routes().filter_map(((method, path)) => {
      "{method} …{try path.strip_prefix("/matches/:id/innings/:innings")}"
    })

    expect routes.sorted() == [
      "GET …",
      "GET …/desk",
      "GET …/entries",
      "GET …/history",
      "POST …/allowances",
      "POST …/corrections",
      "POST …/corrections/:number/decision",
      "POST …/order",
      "POST …/overs",
      "POST …/revisions",
      "POST …/rulings",
      "PUT …/entries/:number",
    ]
  })
}

// One customer is the people of one match. The next two tests find each route by themselves.
fn set_up_customer(name: Str) -> Customer {
  game = busy_game(name)
  Customer { people: [game.organizer, game.umpire, game.first, game.second] }
}

test "each route keeps matches apart" with scenarios {
  set_time_limit(5m)

  // An organizer may appoint anyone who has joined.
  appointments: List<access_test.Exception> = [
    :shared_input("POST /matches", "first_scorer"),
    :shared_input("POST /matches", "second_scorer"),
    :shared_input("POST /matches", "umpire"),
  ]
  access_test.run(with_server, set_up_customer, appointments)
}

test "no sequence of requests breaks a rule" (seed: request_search.Seed) with scenarios {
  set_time_limit(120s)
  request_search.run(with_server, seed, set_up_customer)
}
