import server/access_test { Customer }
import server/scenarios
import ./account { joined }
import ./helpers { admitted, asking, founder, furnace }
import ./needs
import ./planning { Plan }
import ./main { play }

// This fails if one family can see or change what's another's. It finds each export by itself.
test "each route keeps families apart" with scenarios {
  set_time_limit(5m)
  access_test.run(play, set_up_family, [
    :shared("/_calls/account/join"),
    :shared("/_calls/reset/*"),
    :shared_input("/_calls/joining/invitation", "code"),
    :shared_input("/_calls/joining/ask", "code"),
  ])
}

// This is called for each of two families, on one server.
fn set_up_family(name: Str) -> Customer {
  (organizer, signed_out) = (founder(name), joined("old-{name}"))
  expect signed_out.post("/_calls/sign_out", "").status() == 204
  sibling = admitted(organizer, "far-{name}", :far)
  (newcomer, _) = asking(organizer, "new-{name}")
  _ = sibling.send(Server.needs.add(Plan { ..furnace(), title: "{name}'s furnace" }))
  Customer {
    people: [organizer, sibling, newcomer],
    refused: [(signed_out, "/_calls/account/my_name")],
  }
}
