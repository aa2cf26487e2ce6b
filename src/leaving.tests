import calls { Edit }
import test_tabs { css }
import server/scenarios { TestClient, becomes_true, kill, start, stored_rows }
import ./account { UserName }
import ./families
import ./helpers {
  asking, cardiology, finish_step, founder, id_of, invitation_code, refusal, seen, take_step,
  who_has, with_furnace, with_need,
}
import ./joining
import ./needs
import ./steps

with scenarios

test "a sibling who goes keeps their credit, loses their steps, and sees nothing more" {
  with_furnace((maya, noor, theo, id) => {
    for at in 0..2 { take_step(noor, id, at) }
    finish_step(noor, id, 0)
    if each(true, false) {
      noor.send(Server.leaving.leave())
    } else {
      maya.send(Server.leaving.remove(id_of(noor)))
    }

    expect who_has(theo, id) == "Noor did, Theo?, Maya?, Theo?"
    expect refusal(noor, Server.needs.one(id)) == "You aren't in a family yet."
  })
}

test "only the organizer removes someone, hands over or deletes the list" {
  with_furnace((maya, noor, theo, _) => {
    for call in [
      Server.leaving.remove(id_of(theo)),
      Server.leaving.hand_over(id_of(noor)),
      Server.leaving.close(),
    ] {
      expect refusal(noor, call) == "Only the organizer can do that."
    }

    outsider_id = each(id_of(founder("Zed")), asking(maya, "Sam").1)
    for call in [Server.leaving.remove(outsider_id), Server.leaving.hand_over(outsider_id)] {
      expect refusal(maya, call) == "They're no longer in the family."
    }
  })
}

test "a family is never left without an organizer" {
  with_furnace((maya, _, _, _) => {
    call = each(Server.leaving.leave(), Server.leaving.remove(id_of(maya)))
    expect refusal(maya, call) == "Make someone else the organizer before you leave."
    expect refusal(maya, Server.leaving.close()).contains("while others are in the family")
  })
}

test "the organizer hands over and leaves" with test_tabs {
  with_furnace((maya, noor, _, _) => {
    tab = maya.open_tab("/family")
    tab.click("More for Noor")
    tab.click("Make organizer")
    tab.click("Hand over")
    tab.click("Leave this family")
    tab.click("Leave")
    expect tab.is_visible("Start the list") and noor.send(Server.families.roster()).may_organize
  })
}

test "a sibling's open page empties when they're removed" with test_tabs {
  with_furnace((maya, noor, _, id) => {
    (organizer, tab) = (maya.open_tab("/family"), noor.open_tab("/needs/{id}"))
    organizer.click("More for Noor")
    organizer.click("Remove from the family")
    organizer.click("Remove")
    expect organizer.texts(css(".siblings strong")) == ["Maya", "Theo"]
    expect becomes_true(5s, () => not tab.screen().contains("Furnace"))
  })
}

test "the last sibling deletes the list, with the others' old steps and anyone waiting"
    with test_tabs {
  with_furnace((maya, noor, theo, id) => {
    take_step(noor, id, 0)
    finish_step(noor, id, 0)
    for sibling in [copy noor, copy theo] { sibling.send(Server.leaving.leave()) }
    (sam, _) = asking(maya, "Sam")
    tab = maya.open_tab("/family")
    tab.click("Delete this list")
    tab.click("Delete")
    expect tab.is_visible("Start the list") and sam.send(Server.joining.my_standing()) is :alone
    for name in [
      "needs", "rounds", "families", "siblings", "newcomers", "parting_names", "announced",
    ] {
      expect stored_rows(name).is_empty()
    }

    expect stored_rows("names").size == 4
  })
}

test "a family goes on seeing the name that someone had when they were removed" with test_tabs {
  with_need(cardiology(), (maya, noor, theo, id) => {
    theo_id = id_of(theo)
    theo.send(Server.steps.pass(seen(theo, id, 2)))
    take_step(theo, id, 0)
    finish_step(theo, id, 0, "Ask for Dr. Rao.")
    take_step(maya, id, 1)
    maya.send(Server.leaving.remove(theo_id))
    _ = theo.send(Server.account.rename(Edit.of("Theo", "Ted")))
    expect theo.open_tab("/account").value("Your name") == "Ted"
    check_is_shown_as("Theo", maya, noor, id)

    kill()
    start([])
    theo.send(Server.joining.ask(invitation_code(maya)))
    check_is_shown_as("Theo", maya, noor, id)
    maya.send(Server.joining.let_in(theo_id, :far))
    check_is_shown_as("Ted", maya, noor, id)
  })
}

fn check_is_shown_as(name: Str, maya: TestClient, noor: TestClient, id: Str) {
  (need, share) = (noor.open_tab("/needs/{id}"), maya.open_tab("/"))
  expect need.is_visible("Done by {name}") and need.is_visible("Passed on by {name}")
  expect share.texts(css(".note strong")) == ["{name}:"]
  for tab in [need, share] { tab.close() }
}

test "each family keeps the name that someone had when they last left it" {
  with_furnace((maya, _, theo, id) => {
    (theo_id, ivy) = (id_of(theo), founder("Ivy"))
    take_step(theo, id, 0)
    finish_step(theo, id, 0)
    rename(theo, "Teddy")
    theo.send(Server.leaving.leave())
    rename(theo, "Ted")
    expect rejoin(theo, ivy) == "Ted"
    rename(theo, "Ed")
    expect who_has(maya, id).starts_with("Teddy did")

    ivy.send(Server.leaving.remove(theo_id))
    expect rejoin(theo, maya) == "Teddy"
    theo.send(Server.leaving.leave())
    rename(theo, "Edward")
    expect who_has(maya, id).starts_with("Ed did")
  })
}

fn rename(person: TestClient, name: UserName) {
  _ = person.send(Server.account.rename(Edit.of(person.send(Server.account.my_name()), name)))
}

// Returns the name that they were shown by while they waited.
fn rejoin(person: TestClient, organizer: TestClient) -> Text {
  person.send(Server.joining.ask(invitation_code(organizer)))
  waiting = organizer.send(Server.families.roster()).waiting
  organizer.send(Server.joining.let_in(waiting[0].id, :far))
  waiting[0].name
}
