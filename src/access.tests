import calls { Edit }
import time
import server/access_test { Customer }
import server/request_search
import server/scenarios { TestClient, anonymous, checkpoint }
import server/two_worlds
import ./account { joined, mailed_code }
import ./families
import ./helpers {
  admitted, asking, call_for, calling_off, day, details_seen, dismissing, edit_routine, finish_step,
  founder, furnace, groceries, id_of, invitation_code, leave_and_return, lose_step, plan, recording,
  routine_seen, seen, set_date, take_step, three_siblings,
}
import ./joining
import ./leaving
import ./main { play }
import ./needs
import ./notices
import ./planning { Plan }
import ./reset
import ./routine { RoutinePlan }
import ./routines
import ./steps

// This fails if one family can see or change what's another's. It finds each export by itself.
test "each route keeps families apart" with scenarios {
  set_time_limit(5m)
  access_test.run(play, set_up_family, [
    :shared("/_calls/account/join"),
    :shared("/_calls/reset/*"),
    :shared_input("/_calls/joining/invitation", "code"),
    :shared_input("/_calls/joining/ask", "code"),
  ])
}

// This plays a scene twice, changing only a secret, and fails if any route then sends an outsider
// something different.
test "no stranger, newcomer or former sibling can tell what the father needs" with scenarios {
  set_time_limit(5m)
  two_worlds.run(play, worlds => {
    maya = founder("Maya")
    (zed, id) = (founder("Zed"), maya.send(Server.needs.add(furnace())))
    (ivy, former) = (admitted(zed, "Ivy", :far), admitted(maya, "Noor", :far))
    (sam, own_id) = (asking(maya, "Sam").0, zed.send(Server.needs.add(furnace())))
    former.send(Server.leaving.leave())
    outsiders = [sam, copy zed, copy ivy, former, anonymous()]

    // These guesses are right in the first world, and wrong in the second.
    unchanged = Server.needs.revise(id, Edit.of(furnace(), furnace()))
    guesses = StepAction.all.map(action => call_for(action, maya, seen(maya, id, 0)))
      + [calling_off(maya, id), Server.notices.acknowledge(id, details_seen(maya, id))]
      + [Server.steps.undo(seen(maya, id, 0), 45)]
    secret = plan("Oncologist", [("Drive him", 90, :in_person)])
    _ = worlds.secretly_either(
      owner: maya,
      outsiders: outsiders,
      () => maya.post_call(unchanged),
      () => maya.post_call(Server.needs.revise(id, Edit.of(furnace(), secret))),
    )

    for outsider in outsiders {
      expect outsider.send(unchanged) fails _
      for guess in guesses { expect outsider.send(guess) fails _ }
    }

    // These only work on a suggestion of one's own, for a sibling who doesn't organize, or once.
    use_routines(ivy, "Ivy")
    ivy.send(call_for(:accept, ivy, seen(ivy, own_id, 0)))
    ivy.send(call_for(:pass, ivy, seen(ivy, own_id, 1)))
    finish_step(ivy, own_id, 0)
    ivy.send(Server.steps.undo(seen(ivy, own_id, 0), 45))
    ivy.send(Server.leaving.leave())
    reset_password("Noor")
  })
}

test "no stranger, newcomer or former sibling can tell what a routine is, or when it's due"
    with scenarios {
  set_time_limit(5m)
  two_worlds.run(play, worlds => {
    (maya, zed) = (founder("Maya"), founder("Zed"))
    (author, sam) = (admitted(maya, "Noor", :far), asking(maya, "Sam").0)
    id = author.send(Server.routines.add(groceries()))
    author.send(Server.leaving.leave())
    outsiders = [author, sam, copy zed, anonymous()]

    // These guesses are right in the first world, and wrong in the second.
    unchanged = Server.routines.revise(id, Edit.of(groceries(), groceries()))
    terms = routine_seen(maya, id)
    secret = RoutinePlan { ..groceries(), title: "Dialysis", next: day("2027-03-02") }
    _ = worlds.secretly_either(
      owner: maya,
      outsiders: outsiders,
      () => maya.post_call(unchanged),
      () => maya.post_call(Server.routines.revise(id, Edit.of(groceries(), secret))),
    )

    for outsider in outsiders {
      expect outsider.send(unchanged) fails _
      expect outsider.send(Server.routines.skip(terms)) fails _
      expect outsider.send(Server.routines.stop(terms)) fails _
    }

    use_routines(zed, "Zed")
    reset_password("Noor")
  })
}

// Here the secret is his new name, and it's the family who mustn't be sent anything different.
test "a family can't tell what someone who has left now calls himself" with scenarios {
  set_time_limit(5m)
  two_worlds.run(
    play,
    worlds => {
      (maya, noor, theo) = three_siblings()
      bill = maya.send(Server.needs.add(plan("Bill", [("Pay it", 5, :anywhere)])))
      id = maya.send(Server.needs.add(furnace()))
      still_open = seen(noor, id, 0)
      for need_id in [copy bill, copy id] {
        take_step(theo, need_id, 0)
        finish_step(theo, need_id, 0, "Done.")
      }

      take_step(noor, id, 1)
      take_step(theo, id, 3)
      theo.send(Server.steps.release(seen(theo, id, 3)))
      maya.send(Server.leaving.remove(id_of(theo)))
      _ = worlds.secretly(
        owner: theo,
        outsiders: [copy maya, copy noor],
        () => theo.post_call(Server.account.rename(Edit.of("Theo", "Maya took the money"))),
      )

      theo.send(Server.joining.ask(invitation_code(maya)))
      expect noor.send(Server.steps.release(still_open)) fails _

      // These only work on a step of one's own, or for a sibling who doesn't organize.
      finish_step(noor, id, 1)
      noor.send(Server.steps.reopen(seen(noor, id, 1)))
      finish_step(noor, id, 1)
      noor.send(Server.steps.undo(seen(noor, id, 1), 10))
      noor.send(Server.steps.pass(seen(noor, id, 3)))
      use_routines(noor, "Noor")
      noor.send(Server.leaving.leave())
      reset_password("Noor")
    },
    except: ["POST /_calls/joining/let_in"],
  )
}

// Each search is slow, so this tries four of the 128 seeds. To try them all, make `seed` a
// parameter of the test, as a `request_search.Seed`. It can't replay a mailed code, so
// reset/set_password is left to reset.tests.
test "no request breaks a rule or panics" with scenarios {
  set_time_limit(20m)
  seed = u8(each(0..4))
  request_search.run(play, seed, set_up_for_search)
}

// The search sends the set-up's requests again once it has ended. So this leaves things where those
// that undo something will work a second time. Even one more query in a set-up can change which
// routes these four seeds reach, so after editing one, read the test's "not tested" notes.
fn set_up_for_search(name: Str) -> Customer {
  family = set_up_family(name)
  (organizer, sibling) = (copy family.people[0], copy family.people[1])
  need_id = sibling.send(Server.needs.add(furnace()))
  finish_twice(sibling, need_id, 0)
  take_twice(sibling, need_id, 1)
  restless = admitted(organizer, "restless-{name}", :far)
  restless_id = id_of(restless)
  for is_removed in [true, false] {
    leave_and_return(restless, restless_id, organizer, is_removed)
  }

  only_child = founder("only-{name}")
  only_child.send(Server.leaving.close())
  only_child.send(Server.families.start("Dad", :nearby))
  _ = only_child.send(Server.needs.add(furnace()))
  Customer { ..family, people: family.people + [restless, only_child] }
}

fn reset_password(name: Str) {
  since = checkpoint()
  anonymous().send(Server.reset.send_link("{name.lower_ascii()}@example.com"))
  anonymous().send(Server.reset.set_password(mailed_code(name, since), "another-password"))
}

// Adds two routines, edits and skips the first, and stops the second.
fn use_routines(sibling: TestClient, name: Str) {
  (kept, stopped) =
    (sibling.send(Server.routines.add(groceries())), sibling.send(Server.routines.add(groceries())))
  edit_routine(sibling, kept, (edit typed) => { typed.notes = "{name}'s list" })
  edit_routine(sibling, kept, (edit typed) => { typed.interval.unit = :months })
  sibling.send(Server.routines.skip(routine_seen(sibling, kept)))
  sibling.send(Server.routines.stop(routine_seen(sibling, stopped)))
}

// These two end with the step done, or accepted, so the search can send Reopen or Release again.
fn finish_twice(sibling: TestClient, need_id: Str, at: Size) {
  press_each(sibling, need_id, at, [:volunteer, :finish, :reopen, :finish])
}

fn take_twice(sibling: TestClient, need_id: Str, at: Size) {
  press_each(sibling, need_id, at, [:volunteer, :release, :volunteer])
}

fn press_each(sibling: TestClient, need_id: Str, at: Size, actions: [StepAction]) {
  for action in actions {
    sibling.send(call_for(action, sibling, seen(sibling, need_id, at)))
  }
}

// This is called for each of two families, on one server.
fn set_up_family(name: Str) -> Customer {
  (organizer, signed_out) = (founder(name), joined("old-{name}"))
  expect signed_out.post("/_calls/sign_out", "").status() == 204
  sibling = admitted(organizer, "far-{name}", :far)
  spare = admitted(organizer, "left-{name}", :nearby)
  (newcomer, newcomer_id) = asking(organizer, "new-{name}")
  organizer.send(Server.joining.turn_away(newcomer_id))
  newcomer.send(Server.joining.ask(invitation_code(organizer)))
  newcomer.send(Server.joining.withdraw())
  newcomer.send(Server.joining.ask(invitation_code(organizer)))
  forms = plan("{name}'s forms", [("Fill in", 1, :anywhere), ("Send", 1, :anywhere)])
  forms_id = organizer.send(Server.needs.add(forms))
  take_twice(organizer, forms_id, 1)
  finish_twice(organizer, forms_id, 0)
  organizer.send(Server.steps.undo(seen(organizer, forms_id, 0), 1))
  finish_step(organizer, forms_id, 0)
  need_id = sibling.send(Server.needs.add(furnace()))
  _ = sibling.send(Server.needs.revise(need_id, Edit.of(furnace(), Plan {
    ..furnace(),
    title: "{name}'s furnace",
    due: time.Date.parse("2027-03-05"),
  })))

  press_each(sibling, need_id, 0, [:accept, :finish, :reopen, :release])
  press_each(sibling, need_id, 1, [:pass])
  take_step(organizer, need_id, 2)
  set_date(sibling, need_id, "2027-03-04")
  organizer.send(Server.notices.acknowledge(need_id, details_seen(organizer, need_id)))
  for at in [1, 3] { lose_step(sibling, organizer, need_id, at) }
  sibling.send(dismissing(sibling, 0))
  sibling.send(calling_off(sibling, sibling.send(Server.needs.add(furnace()))))
  errand = sibling.send(Server.needs.add(plan("{name}'s bill", [("Pay it", 5, :anywhere)])))
  take_step(sibling, errand, 0)
  finish_step(sibling, errand, 0, "Paid by {name}.")
  visit = sibling.send(Server.needs.add(plan("{name}'s pills", [("Fill the box", 5, :in_person)])))
  sibling.send(recording(sibling, visit, 0, 5))
  use_routines(sibling, name)
  admitted(organizer, "gone-{name}", :far).send(Server.leaving.leave())
  alone = founder("alone-{name}")
  _ = alone.send(Server.routines.add(groceries()))
  alone.send(Server.leaving.close())
  Customer {
    people: [copy organizer, sibling, newcomer],
    refused: [(signed_out, "/_calls/account/my_name")],
    leavers: [(copy spare, organizer.new_call(Server.leaving.remove(id_of(spare))))],
  }
}
