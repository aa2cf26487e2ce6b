// A pass lasts until its step is edited. Each scene has one step, which is first suggested for
// Noor.
import calls { Edit }
import test_tabs { css }
import time
import server/scenarios { TestClient, kill, start }
import ./families
import ./helpers {
  accepting, edit_need, id_of, plan, seen, take_step, three_siblings, who_has, with_need,
}
import ./leaving
import ./main { play }
import ./my_share
import ./needs
import ./planning { Plan }
import ./steps

with scenarios

fn insurance() -> Plan { plan("Insurance", [("Call the insurer", 30, :anywhere)]) }

fn pass(sibling: TestClient, id: Str) { sibling.send(Server.steps.pass(seen(sibling, id, 0))) }

fn accept(sibling: TestClient, id: Str) { sibling.send(accepting(sibling, id, 0)) }

fn release(sibling: TestClient, id: Str) {
  sibling.send(Server.steps.release(seen(sibling, id, 0)))
}

// Who has the step, and who is said to have passed on it.
fn who_has_and_passed(sibling: TestClient, id: Str) -> (Text, Text) {
  (who_has(sibling, id), sibling.send(Server.needs.one(id)).steps[0].passed_by.join(", "))
}

test "a pass outlasts someone else accepting the step and handing it back" {
  with_need(insurance(), (maya, noor, theo, id) => {
    pass(noor, id)
    accept(theo, id)
    expect who_has_and_passed(maya, id) == ("Theo has", "")
    release(theo, id)
    expect who_has_and_passed(maya, id) == ("Maya?", "Noor, Theo")
  })
}

test "a step that everyone has passed on needs a volunteer, and does again if that's handed back" {
  with_need(insurance(), (maya, noor, theo, id) => {
    pass(noor, id)
    accept(theo, id)
    release(theo, id)
    pass(maya, id)
    for sibling in [copy maya, copy noor, copy theo] {
      expect who_has_and_passed(sibling, id) == ("nobody", "Noor, Theo, Maya")
      expect sibling.send(Server.my_share.share()).unclaimed.size == 1
    }

    take_step(noor, id, 0)
    expect who_has_and_passed(maya, id) == ("Noor has", "")
    release(noor, id)
    expect who_has_and_passed(maya, id) == ("nobody", "Noor, Theo, Maya")
  })
}

test "handing a step back and being released both count as passes that last" {
  with_need(insurance(), (maya, noor, theo, id) => {
    accept(noor, id)
    release(noor, id)
    accept(theo, id)
    release(maya, id)
    expect who_has_and_passed(maya, id) == ("Maya?", "Noor, Theo")
  })
}

test "a pass outlasts the step's holder going, which isn't a pass itself" {
  with_need(insurance(), (maya, noor, theo, id) => {
    pass(noor, id)
    accept(theo, id)
    if each(true, false) {
      theo.send(Server.leaving.leave())
    } else {
      maya.send(Server.leaving.remove(id_of(theo)))
    }

    expect who_has_and_passed(maya, id) == ("Maya?", "Noor")
  })
}

test "a pass outlasts finishing in other minutes, a restart and reopening" {
  with_need(insurance(), (maya, noor, theo, id) => {
    pass(noor, id)
    accept(theo, id)
    theo.send(Server.steps.finish(seen(theo, id, 0), 45, ""))
    expect who_has_and_passed(maya, id) == ("Theo did", "")
    kill()
    start([])
    theo.send(Server.steps.reopen(seen(theo, id, 0)))
    release(theo, id)
    expect who_has_and_passed(maya, id) == ("Maya?", "Noor, Theo")
  })
}

test "passes are forgotten when the step's holder edits it" {
  with_need(insurance(), (maya, noor, theo, id) => {
    pass(noor, id)
    accept(theo, id)
    edit_need(theo, id, typed => { typed.tasks[0].minutes = 40 })
    release(theo, id)
    expect who_has_and_passed(maya, id) == ("Noor?", "Theo")
  })
}

test "a pass outlasts an edit to the rest of the need" {
  with_need(insurance(), (maya, noor, theo, id) => {
    pass(noor, id)
    accept(theo, id)
    edit_need(maya, id, typed => {
      typed.title = "Home insurance"
      typed.due = time.Date.parse("2027-03-05")
    })

    release(theo, id)
    expect who_has_and_passed(maya, id) == ("Maya?", "Noor, Theo")
  })
}

test "an in-person step that everyone nearby has passed on isn't suggested for anyone" {
  play(() => {
    (maya, noor, _) = three_siblings()
    maya.send(Server.families.set_lives(id_of(noor), :nearby))
    id = maya.send(Server.needs.add(plan("Insurance", [("Call the insurer", 30, :in_person)])))
    pass(maya, id)
    accept(noor, id)
    release(noor, id)
    expect who_has_and_passed(maya, id) == ("nobody", "Maya, Noor")
  })
}

// ## Through the page

// Each screen that lists the step's passes names these.
fn check_shown(sibling: TestClient, id: Str, names: Str) {
  tab = sibling.open_tab("/needs/{id}")
  expect tab.texts(css(".holder")) == ["Needs a volunteer"]
    and tab.is_visible("Passed on by {names}")
  tab.visit("/")
  expect tab.texts(css("#unclaimed .reason")) == ["Passed on by {names}."]
  tab.close()
}

test "everyone is shown who has passed, in the order that they first did" with test_tabs {
  with_need(insurance(), (maya, noor, theo, id) => {
    for sibling in [copy noor, copy theo, copy maya] { pass(sibling, id) }
    take_step(noor, id, 0)
    expect not maya.open_tab("/needs/{id}").screen().contains("Passed on")
    release(noor, id)
    for sibling in [copy maya, copy noor, copy theo] {
      check_shown(sibling, id, "Noor, Theo, Maya")
    }
  })
}

test "someone who passed and then left is still named" with test_tabs {
  with_need(insurance(), (maya, noor, theo, id) => {
    for sibling in [copy noor, copy theo, copy maya] { pass(sibling, id) }
    noor.send(Server.leaving.leave())
    check_shown(theo, id, "Noor, Theo, Maya")
  })
}

type Pick = Int where 0 <= it <= 2

// The last three picks make sure that nobody is left to ask.
test "every screen has the same passes, whatever their order and whoever has left" (
  picks: [Pick; 4],
  leaver: Pick,
) with test_tabs {
  with_need(insurance(), (maya, noor, theo, id) => {
    (siblings, names) = ([copy maya, noor, theo], ["Maya", "Noor", "Theo"])
    var expected = Set<Text>()
    for pick in picks.map(it => it) + [0, 1, 2] {
      take_step(siblings[pick], id, 0)
      release(siblings[pick], id)
      expected.add(names[pick])
    }

    if leaver > 0 { siblings[leaver].send(Server.leaving.leave()) }
    check_shown(maya, id, expected.into_list().join(", "))
  })
}
