// The Undo that follows Mark done.
import test_tabs { BrowserTab, css }
import server/scenarios { TestClient, wait }
import ./balance
import ./board
import ./helpers {
  accepting, calling_off, lose_step, minutes_held, plan, recording, seen, take_step, who_has,
  with_furnace,
}
import ./needs
import ./sharing { Minutes }
import ./steps

with scenarios, test_tabs

fn mark_done(tab: BrowserTab, title: Str, minutes: Int, note: Str = "") {
  wait(1s)
  tab.click("Mark done: {title}")
  tab.type("Minutes it really took", "{minutes}")
  tab.type("Anything the others should know (optional)", note)
  tab.click("It's done")
}

fn with_mistyped_quotes(scene: fn(TestClient, TestClient, TestClient, BrowserTab, Text)) {
  with_furnace((maya, noor, theo, id) => {
    noor.send(accepting(noor, id, 0))
    tab = noor.open_tab("/needs/{id}")
    mark_done(tab, "Get quotes", 450)
    scene(maya, noor, theo, tab, id)
  })
}

test "Undo puts back the minutes that were mistyped" {
  with_mistyped_quotes((_, noor, _, tab, id) => {
    tab.click("Undo")
    expect minutes_held(noor)[1] == (0, 45)
    wait(1s)
    tab.click("Mark done: Get quotes")
    expect tab.value("Minutes it really took") == "45"
    tab.click("Cancel")

    noor.send(Server.steps.release(seen(noor, id, 0)))
    expect who_has(noor, id) == "Theo?, Noor?, Maya?, Noor?"
    expect seen(noor, id, 0).value.task.minutes == 45
  })
}

test "Reopen keeps the corrected minutes" {
  with_mistyped_quotes((_, noor, _, tab, _) => {
    wait(1s)
    tab.click("Reopen: Get quotes")
    expect minutes_held(noor)[1] == (0, 450)
  })
}

test "Undo is refused once the next step is done" {
  with_mistyped_quotes((_, noor, theo, tab, id) => {
    theo.send(recording(theo, id, 1, 10))
    tab.click("Undo")
    expect tab.screen().contains("The next step has been done since.")
      and minutes_held(noor)[1] == (450, 0)
  })
}

test "Undo is refused once the step has been finished again in other minutes" {
  with_mistyped_quotes((_, noor, _, tab, id) => {
    other_tab = noor.open_tab("/needs/{id}")
    other_tab.click("Reopen: Get quotes")
    mark_done(other_tab, "Get quotes", 60)
    tab.click("Undo")
    expect tab.screen().contains("That step has been edited. Have another look.")
    expect minutes_held(noor)[1] == (60, 0)
  })
}

test "Undo is refused once the need has been called off" {
  with_mistyped_quotes((maya, noor, _, tab, id) => {
    maya.send(calling_off(maya, id))
    tab.click("Undo")
    expect tab.screen().contains("That need has been called off.")
    expect minutes_held(noor)[1] == (450, 0)
  })
}

data Mistake {
  estimate: Minutes,
  typed: Minutes,
  has_note: Bool,
  has_passes: Bool,
  is_last: Bool,
  is_on_share: Bool,
}

// The furnace is there to be shared out by whatever total Noor has.
test "Mark done and then Undo leave the need, the totals and the suggestions as they were" (
  mistake: Mistake,
) {
  set_time_limit(5m)
  with_furnace((maya, noor, theo, _) => {
    var bill = plan("Bill", [("Call", mistake.estimate, :anywhere), ("Pay", 15, :anywhere)])
    if mistake.is_last { bill.tasks.truncate(1) }
    id = maya.send(Server.needs.add(bill))
    if mistake.has_passes { lose_step(theo, maya, id, 0) }
    take_step(noor, id, 0)
    before = (noor.send(Server.board.under_way()), noor.send(Server.balance.loads()))
    tab = noor.open_tab(if mistake.is_on_share { "/" } else { "/needs/{id}" })
    mark_done(tab, "Call", mistake.typed, note: if mistake.has_note { "Acme" } else { "" })
    expect minutes_held(noor)[1] == (mistake.typed, 0)
    tab.click("Undo")
    expect (noor.send(Server.board.under_way()), noor.send(Server.balance.loads())) == before

    // Only an open step shows its passes.
    noor.send(Server.steps.release(seen(noor, id, 0)))
    passed_by = noor.send(Server.needs.one(id)).steps[0].passed_by
    expect passed_by == if mistake.has_passes { ["Theo", "Noor"] } else { ["Noor"] }
  })
}
