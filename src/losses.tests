// Being told that someone else has released your step, or called off its need.
import test_tabs { css }
import server/scenarios { TestClient, kill, start }
import ./helpers { accepting, calling_off, id_of, invitation_code, seen, take_step, who_has }
import ./joining
import ./leaving
import ./needs
import ./nudges { mail_to, quiet_moment }
import ./steps { with_furnace }

with scenarios, test_tabs

const taken_away = "One of your steps has been released or called off. Have a look:"

// What a fresh look at Your share says that they've lost.
fn losses_of(sibling: TestClient) -> List<Text> {
  tab = sibling.open_tab("/")
  shown = tab.texts(css(".loss p"))
  tab.close()
  shown
}

fn rejoin(sibling: TestClient, organizer: TestClient, is_removed: Bool) {
  id = id_of(sibling)
  if is_removed {
    organizer.send(Server.leaving.remove(id))
  } else {
    sibling.send(Server.leaving.leave())
  }

  sibling.send(Server.joining.ask(invitation_code(organizer)))
  organizer.send(Server.joining.let_in(id, :far))
}

test "a sibling is told that their step was released, until they answer or take it again" {
  with_furnace((maya, noor, theo, id) => {
    theo.send(accepting(theo, id, 1))
    since = quiet_moment()
    maya.send(Server.steps.release(seen(maya, id, 1)))
    expect who_has(maya, id) == "Noor?, Noor?, Maya?, Theo?"
    expect mail_to("theo", since) == [taken_away]
    expect since.outgoing_calls("MAIL") is [mail]
      and not mail.text.contains("Book")
      and not mail.text.contains("Furnace")

    released: List<Text> = ["“Book the visit”, of Furnace, was released."]
    expect losses_of(theo) == released
    kill()
    start([])
    expect losses_of(theo) == released and losses_of(noor) == [] and losses_of(maya) == []

    if each(true, false) {
      theo.open_tab("/").click("Got it: Book the visit, of Furnace")
    } else {
      take_step(theo, id, 1)
    }

    expect losses_of(theo) == []
  })
}

test "nobody is told of a step that they handed back themselves" {
  with_furnace((_, _, theo, id) => {
    theo.send(accepting(theo, id, 1))
    since = quiet_moment()
    theo.send(Server.steps.release(seen(theo, id, 1)))
    expect mail_to("theo", since) == [] and losses_of(theo) == []
  })
}

test "everyone else is told of each step that was called off, until they leave" {
  with_furnace((maya, noor, theo, id) => {
    for at, sibling in [copy noor, copy theo, copy maya, copy theo] {
      sibling.send(accepting(sibling, id, at))
    }

    theo.send(Server.nudges.set_wanted(false))
    since = quiet_moment()
    maya.send(calling_off(maya, id))
    expect maya.send(Server.needs.one(id)) fails e and e.kind is :not_found
    expect mail_to("noor", since) == [taken_away] and since.outgoing_calls("MAIL").size == 1
    expect losses_of(noor) == ["“Get quotes”, of Furnace, was called off."]
    expect losses_of(theo) == [
      "“Book the visit”, of Furnace, was called off.",
      "“Pay the bill”, of Furnace, was called off.",
    ]

    expect losses_of(maya) == []
    rejoin(theo, maya, is_removed: each(true, false))
    expect losses_of(theo) == [] and losses_of(noor).size == 1
  })
}
