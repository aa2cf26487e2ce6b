import calls { Edit }
import time
import server/access_test { Customer }
import server/request_search
import server/scenarios { anonymous }
import server/two_worlds
import ./account { joined }
import ./helpers {
  admitted, asking, calling_off, finish_step, founder, furnace, id_of, plan, seen, take_step,
}
import ./joining
import ./leaving
import ./main { play }
import ./needs
import ./planning { Plan }
import ./steps { call_for }

// This fails if one family can see or change what's another's. It finds each export by itself.
test "each route keeps families apart" with scenarios {
  set_time_limit(5m)
  access_test.run(play, set_up_family, [
    :shared("/_calls/account/join"),
    :shared("/_calls/reset/*"),
    :shared_input("/_calls/joining/invitation", "code"),
    :shared_input("/_calls/joining/ask", "code"),
  ])
}

// This plays a scene twice, changing only a secret, and fails if any route then sends an outsider
// something different.
test "a stranger, or someone who is waiting, can't tell what the father needs" with scenarios {
  set_time_limit(5m)
  two_worlds.run(play, worlds => {
    maya = founder("Maya")
    (id, outsiders) =
      (maya.send(Server.needs.add(furnace())), [asking(maya, "Sam").0, founder("Zed"), anonymous()])

    // These guesses are right in the first world, and wrong in the second.
    unchanged = Server.needs.revise(id, Edit.of(furnace(), furnace()))
    guesses =
      StepAction.all.map(action => call_for(action, seen(maya, id, 0))) + [calling_off(maya, id)]
    secret = plan("Oncologist", [("Drive him", 90, :in_person)])
    _ = worlds.secretly_either(
      owner: maya,
      outsiders: outsiders,
      () => maya.post_call(unchanged),
      () => maya.post_call(Server.needs.revise(id, Edit.of(furnace(), secret))),
    )

    for outsider in outsiders {
      expect outsider.send(unchanged) fails _
      for guess in guesses { expect outsider.send(guess) fails _ }
    }
  })
}

// A search takes half a minute, so this tries four of the 128 seeds. To try them all, make `seed` a
// parameter of the test, as a `request_search.Seed`.
test "no request breaks a rule or panics" with scenarios {
  set_time_limit(5m)
  seed = u8(each(0..4))
  request_search.run(play, seed, set_up_family)
}

// This is called for each of two families, on one server.
fn set_up_family(name: Str) -> Customer {
  (organizer, signed_out) = (founder(name), joined("old-{name}"))
  expect signed_out.post("/_calls/sign_out", "").status() == 204
  sibling = admitted(organizer, "far-{name}", :far)
  spare = admitted(organizer, "left-{name}", :nearby)
  (newcomer, _) = asking(organizer, "new-{name}")
  organizer.send(Server.joining.turn_away(asking(organizer, "nosy-{name}").1))
  need_id = sibling.send(Server.needs.add(furnace()))
  _ = sibling.send(Server.needs.revise(need_id, Edit.of(furnace(), Plan {
    ..furnace(),
    title: "{name}'s furnace",
    due: time.Date.parse("2027-03-05"),
  })))

  for action in [StepAction.accept, :finish, :reopen, :release] {
    sibling.send(call_for(action, seen(sibling, need_id, 0)))
  }

  sibling.send(call_for(:pass, seen(sibling, need_id, 1)))
  sibling.send(calling_off(sibling, sibling.send(Server.needs.add(furnace()))))
  errand = sibling.send(Server.needs.add(plan("{name}'s bill", [("Pay it", 5, :anywhere)])))
  take_step(sibling, errand, 0)
  finish_step(sibling, errand, 0, "Paid by {name}.")
  admitted(organizer, "gone-{name}", :far).send(Server.leaving.leave())
  founder("alone-{name}").send(Server.leaving.close())
  Customer {
    people: [copy organizer, sibling, newcomer],
    refused: [(signed_out, "/_calls/account/my_name")],
    leavers: [(copy spare, organizer.new_call(Server.leaving.remove(id_of(spare))))],
  }
}
