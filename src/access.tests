import server/access_test { Customer }
import server/scenarios
import ./account { joined }
import ./helpers {
  admitted, asking, calling_off, finish_step, founder, furnace, id_of, plan, seen, take_step,
}
import ./leaving
import ./main { play }
import ./needs
import ./planning { Plan }
import ./steps { call_for }

// This fails if one family can see or change what's another's. It finds each export by itself.
test "each route keeps families apart" with scenarios {
  set_time_limit(5m)
  access_test.run(play, set_up_family, [
    :shared("/_calls/account/join"),
    :shared("/_calls/reset/*"),
    :shared_input("/_calls/joining/invitation", "code"),
    :shared_input("/_calls/joining/ask", "code"),
  ])
}

// This is called for each of two families, on one server.
fn set_up_family(name: Str) -> Customer {
  (organizer, signed_out) = (founder(name), joined("old-{name}"))
  expect signed_out.post("/_calls/sign_out", "").status() == 204
  sibling = admitted(organizer, "far-{name}", :far)
  spare = admitted(organizer, "left-{name}", :nearby)
  (newcomer, _) = asking(organizer, "new-{name}")
  need_id = sibling.send(Server.needs.add(Plan { ..furnace(), title: "{name}'s furnace" }))
  for action in [StepAction.accept, :finish, :reopen, :release] {
    sibling.send(call_for(action, seen(sibling, need_id, 0)))
  }

  sibling.send(call_for(:pass, seen(sibling, need_id, 1)))
  sibling.send(calling_off(sibling, sibling.send(Server.needs.add(furnace()))))
  errand = sibling.send(Server.needs.add(plan("{name}'s bill", [("Pay it", 5, :anywhere)])))
  take_step(sibling, errand, 0)
  finish_step(sibling, errand, 0, "Paid by {name}.")
  admitted(organizer, "gone-{name}", :far).send(Server.leaving.leave())
  founder("alone-{name}").send(Server.leaving.close())
  Customer {
    people: [copy organizer, sibling, newcomer],
    refused: [(signed_out, "/_calls/account/my_name")],
    leavers: [(copy spare, organizer.new_call(Server.leaving.remove(id_of(spare))))],
  }
}
