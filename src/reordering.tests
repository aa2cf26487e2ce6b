// Moving a need's steps once some of them are finished.
import calls { Edit }
import test_tabs { BrowserTab, css }
import server/scenarios { TestClient, wait }
import ./helpers { accepting, edit_need, furnace, recording, refusal, seen, with_furnace }
import ./needs
import ./planning { Plan }
import ./steps

with scenarios, test_tabs

fn order_of(sibling: TestClient, need_id: Str) -> List<Int> {
  sibling.send(Server.needs.plan(need_id)).tasks.map(task => task.id)
}

fn record_two(noor: TestClient, theo: TestClient, need_id: Str) {
  noor.send(recording(noor, need_id, 0, 45))
  theo.send(recording(theo, need_id, 1, 10))
}

// The button that a step is moved by.
fn handle(number: Int) -> Text { css("li:has(> [aria-label='Step {number}']) > button") }

fn move_step(tab: BrowserTab, number: Int, keys: [Str]) {
  tab.press_in(handle(number), "space")
  for key in keys { tab.press(key) }
  tab.press("space")
}

test "a call that swaps two finished steps is refused, and the others can still be swapped" {
  with_furnace((_, noor, theo, id) => {
    record_two(noor, theo, id)
    var swapped = furnace()
    swapped.tasks.swap(0, 1)
    swapped.notes = "Acme"
    expect refusal(noor, Server.needs.revise(id, Edit.of(furnace(), swapped)))
      == "The steps that are done have to stay in the order that they were done."
    expect noor.send(Server.needs.plan(id)) == furnace()

    edit_need(noor, id, (edit typed) => typed.tasks.swap(2, 3))
    expect order_of(noor, id) == [0, 1, 3, 2]
    expect refusal(noor, Server.steps.reopen(seen(noor, id, 0)))
      == "The next step has been done since."
    theo.send(Server.steps.reopen(seen(theo, id, 1)))
  })
}

test "the form can't move a finished step, or put another above it" {
  with_furnace((_, noor, theo, id) => {
    record_two(noor, theo, id)
    tab = noor.open_tab("/needs/{id}/edit")
    expect [1, 2, 3, 4].map(number => tab.count(handle(number))) == [0, 0, 1, 1]
    move_step(tab, 4, ["up", "up", "up"])
    tab.click("Save")
    expect order_of(noor, id) == [0, 1, 3, 2]
  })
}

test "a form in which two steps were swapped before they were finished can't save that order" {
  with_furnace((maya, noor, theo, id) => {
    tab = maya.open_tab("/needs/{id}/edit")
    tab.type("What does he need?", "Boiler")
    move_step(tab, 1, ["down"])
    expect tab.value("Step 1: what to do") == "Book the visit"
    is_online = each(true, false)
    if not is_online { tab.set_network(:offline) }
    record_two(noor, theo, id)
    wait(2s)
    tab.click("Save")
    tab.set_network(:ok)
    wait(20s)
    expect order_of(noor, id) == [0, 1, 2, 3]

    // The refusal has brought the form up to date, and the rest of the edit isn't lost.
    if not is_online { tab.click("Save") }
    expect noor.send(Server.needs.plan(id)) == Plan { ..furnace(), title: "Boiler" }
  })
}

test "a form that was offline while steps were moved and then finished saves their new order" {
  with_furnace((maya, noor, theo, id) => {
    tab = maya.open_tab("/needs/{id}/edit")
    tab.type("What does he need?", "Boiler")
    tab.set_network(:offline)
    edit_need(noor, id, (edit typed) => typed.tasks.swap(0, 3))
    record_two(noor, theo, id)
    var expected = noor.send(Server.needs.plan(id))
    tab.set_network(:ok)
    wait(1m)
    expect tab.value("Step 1: what to do") == "Pay the bill"

    // The form stops once, to show what has changed since the edit began.
    for _ in 0..2 { tab.click("Save") }
    expected.title = "Boiler"
    expect noor.send(Server.needs.plan(id)) == expected
  })
}

test "a step can be added to a need whose steps are all finished, and comes after them" {
  with_furnace((_, noor, _, id) => {
    for at in 0..4 { noor.send(recording(noor, id, at, 5)) }
    tab = noor.open_tab("/needs/{id}/edit")
    tab.click("Add a step")
    expect tab.is_focused("Step 5: what to do")
    tab.type("Step 5: what to do", "File the receipt")
    tab.click("Save")
    expect tab.texts(css(".timeline h2"))
      == ["Get quotes", "Book the visit", "Let them in", "Pay the bill", "File the receipt"]
  })
}

test "when two people reorder the steps after a locked one, the form can still be answered" {
  with_furnace((maya, noor, _, id) => {
    noor.send(each(accepting(noor, id, 0), recording(noor, id, 0, 45)))
    tab = maya.open_tab("/needs/{id}/edit")
    for control in ["Step 1: what to do", "Step 1: minutes", "Step 1: where", "Remove step 1"] {
      expect tab.is_disabled(control)
    }

    move_step(tab, 2, ["down"])
    edit_need(noor, id, (edit typed) => typed.tasks.swap(1, 3))
    wait(2s)
    tab.click("Save")
    expect tab.bounding_box("Step 1: what to do").width > 200.0
    tab.click("Keep mine")
    tab.click("Save")
    expect order_of(noor, id) == [0, 2, 1, 3]
  })
}
