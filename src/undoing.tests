// The Undo that follows Mark done.
import test_tabs { BrowserTab, css }
import server/scenarios { TestClient, wait }
import ./balance
import ./helpers { accepting, recording, seen, who_has }
import ./needs
import ./steps { with_furnace }

with scenarios, test_tabs

fn mark_done(tab: BrowserTab, title: Str, minutes: Int, note: Str = "") {
  wait(1s)
  tab.click("Mark done: {title}")
  tab.type("Minutes it really took", "{minutes}")
  tab.type("Anything the others should know (optional)", note)
  tab.click("It's done")
}

// The minutes that they've accepted, and those that they've done.
fn load_of(sibling: TestClient) -> (Int, Int) {
  load = sibling.send(Server.balance.loads()).first_where(it => it.person.is_me) else never
  (load.accepted, load.done)
}

fn with_mistyped_quotes(scene: fn(TestClient, TestClient, BrowserTab, Text)) {
  with_furnace((_, noor, theo, id) => {
    noor.send(accepting(noor, id, 0))
    tab = noor.open_tab("/needs/{id}")
    mark_done(tab, "Get quotes", 450)
    scene(noor, theo, tab, id)
  })
}

test "Undo puts back the minutes that were mistyped" {
  with_mistyped_quotes((noor, _, tab, id) => {
    tab.click("Undo")
    expect load_of(noor) == (45, 0)
    wait(1s)
    tab.click("Mark done: Get quotes")
    expect tab.value("Minutes it really took") == "45"
    tab.click("Cancel")

    noor.send(Server.steps.release(seen(noor, id, 0)))
    expect who_has(noor, id) == "Theo?, Noor?, Maya?, Noor?"
    expect seen(noor, id, 0).value.task.minutes == 45
  })
}

test "Reopen keeps the corrected minutes" {
  with_mistyped_quotes((noor, _, tab, _) => {
    wait(1s)
    tab.click("Reopen: Get quotes")
    expect load_of(noor) == (450, 0)
  })
}

test "Undo is refused once the next step is done" {
  with_mistyped_quotes((noor, theo, tab, id) => {
    theo.send(recording(theo, id, 1, 10))
    tab.click("Undo")
    expect tab.screen().contains("The next step has been done since.") and load_of(noor) == (0, 450)
  })
}
