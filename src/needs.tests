import test_tabs { css }
import server/scenarios { TestClient, anonymous, kill, start, wait }
import ./board
import ./helpers {
  asking, calling_off, finish_step, founder, furnace, refusal, seen, take_step, three_siblings,
  with_furnace,
}
import ./main { play }
import ./need { Task }
import ./sharing { Minutes }
import ./steps

with scenarios

const gone = "That need is no longer on the list."

test "any sibling adds a need, edits it and calls it off" {
  play(() => {
    (maya, noor, theo) = three_siblings()
    id = noor.send(Server.needs.add(furnace()))
    boiler = Plan { ..furnace(), title: "Boiler" }
    _ = maya.send(Server.needs.revise(id, Edit.of(furnace(), boiler)))
    expect theo.send(Server.needs.plan(id)) == boiler
    theo.send(calling_off(theo, id))
    expect refusal(noor, Server.needs.plan(id)) == gone
  })
}

test "a screen that's behind can't overwrite an edit, or call off what it hasn't seen" {
  play(() => {
    (maya, noor, _) = three_siblings()
    id = noor.send(Server.needs.add(furnace()))
    _ = maya.send(Server.needs.revise(id, Edit.of(furnace(), Plan {
      ..furnace(),
      title: "Boiler",
    })))

    stale = Edit.of(furnace(), Plan { ..furnace(), title: "Heater" })
    expect noor.send(Server.needs.revise(id, stale)) fails e and e.code == "changed_elsewhere"

    before_noor_accepted = calling_off(maya, id)
    take_step(noor, id, 0)
    expect maya.send(before_noor_accepted) fails e and e.code == "changed_elsewhere"
  })
}

test "nobody outside the family reads or changes a need" {
  play(() => {
    maya = founder("Maya")
    id = maya.send(Server.needs.add(furnace()))
    outsider = [anonymous(), asking(maya, "Sam").0, founder("Zed")][each(0..3)]
    expect outsider.send(Server.needs.plan(id)) fails _
    expect outsider.send(Server.needs.revise(id, Edit.of(furnace(), furnace()))) fails _
    expect outsider.send(calling_off(maya, id)) fails _
  })
}

test "a need is added once, even if it's sent again after the server is killed" {
  play(() => {
    same_call = founder("Maya").with_header("idempotency-key", "k1")
    id = same_call.send(Server.needs.add(furnace()))
    kill()
    start([])
    expect same_call.send(Server.needs.add(furnace())) == id
  })
}

fn bill() -> Plan { helpers.plan("Bill", [("Pay it", 5, :anywhere)]) }

// The scene is also given the id of a bill that has been paid.
fn with_fifty_under_way(scene: fn(TestClient, Text)) {
  play(() => {
    maya = founder("Maya")
    paid = maya.send(Server.needs.add(bill()))
    take_step(maya, paid, 0)
    finish_step(maya, paid, 0)
    for _ in 0..50 { _ = maya.send(Server.needs.add(furnace())) }
    scene(maya, paid)
  })
}

test "a family has up to fifty needs under way" {
  with_fifty_under_way((maya, paid) => {
    expect refusal(maya, Server.needs.add(furnace())).contains("already 50 needs")

    var longer = bill()
    longer.tasks.push(copy furnace().tasks[1])
    expect refusal(maya, Server.needs.revise(paid, Edit.of(bill(), longer)))
      .contains("already 50 needs")
  })
}

test "reopening a step doesn't get a fifty-first need under way" {
  with_fifty_under_way((maya, paid) => {
    expect refusal(maya, Server.steps.reopen(seen(maya, paid, 0))).contains("already 50 needs")
    expect refusal(maya, Server.steps.undo(seen(maya, paid, 0), 5)).contains("already 50 needs")
    expect maya.send(Server.board.under_way()).under_way.size == 50
  })
}

// ## Through the page

test "a sibling writes out a need, and its steps are shared out" with test_tabs {
  play(() => {
    tab = three_siblings().1.open_tab("/new")
    tab.type("What does he need?", "Clear the gutters")
    tab.type("Anything the others should know (optional)", "The ladder is in the shed.")
    tab.type("Step 1: what to do", "Hold the ladder")
    tab.type("Step 1: minutes", "90")
    tab.type("Step 1: where", "in_person")
    tab.click("Add a step")
    expect tab.is_focused("Step 2: what to do")
    tab.type("Step 2: what to do", "Hire someone")
    expect tab.is_visible("15 min from anywhere · 1 h 30 min in person")

    tab.press_in(css(".step-fields li:last-child > button"), "space")
    tab.press("up")
    tab.press("space")
    tab.click("Add and share out")
    expect tab.texts(css(".timeline h2")) == ["Hire someone", "Hold the ladder"]
    expect tab.texts(css(".holder")) == ["Suggested for you", "Suggested for Maya"]
    expect tab.is_visible("The ladder is in the shed.")
  })
}

test "each template is ready to add as it is" with test_tabs {
  play(() => {
    tab = founder("Maya").open_tab("/new")
    tab.click(each("A repair", "An appointment", "Prescriptions", "Groceries", "Paperwork"))
    tab.click("Add and share out")
    expect tab.count(css(".timeline .in_person")) >= 1
      and tab.count(css(".timeline .anywhere")) >= 2
  })
}

test "a template keeps the date, and asks before it replaces steps that were typed" with test_tabs {
  play(() => {
    tab = founder("Maya").open_tab("/new")
    tab.type("Needed by (optional)", "2027-03-09")
    tab.click("Groceries")
    tab.click("A repair")
    tab.type("Step 1: what to do", "Call Luis")
    tab.click("Paperwork")
    expect tab.is_visible("Replace the steps that you've written?")
    tab.press("escape")
    expect tab.value("Step 1: what to do") == "Call Luis"
      and tab.value("Step 2: what to do") == "Book the visit"
    expect tab.value("Needed by (optional)") == "2027-03-09"
  })
}

test "a mistake is explained, and what was typed stays, even through a reload" with test_tabs {
  play(() => {
    tab = founder("Maya").open_tab("/new")
    tab.click("Groceries")
    tab.type("Step 2: minutes", "5000")
    tab.click("Add and share out")
    expect tab.is_visible("Enter from 1 to 1,440 minutes.")
    wait(2s)
    tab.reload()
    expect tab.value("Step 3: what to do") == "Put it away and clear out the fridge"
    for _ in 0..3 { tab.click("Remove step 1") }
    tab.click("Add and share out")
    expect tab.is_visible("Add at least one step.")
  })
}

test "a step that's accepted during an edit is locked, and the rest of the edit is saved"
    with test_tabs {
  with_furnace((maya, noor, _, id) => {
    tab = maya.open_tab("/needs/{id}")
    tab.click("Edit")
    tab.type("Step 1: minutes", "300")
    tab.type("Step 4: minutes", "25")
    take_step(noor, id, 0)
    wait(2s)
    expect tab.is_disabled("Step 1: minutes") and tab.is_visible("Accepted by Noor")
    tab.click("Save")
    expect noor.send(Server.needs.plan(id)).tasks.map(task => task.minutes) == [45, 10, 120, 25]
  })
}

test "a step that's removed during an edit comes back if it's accepted, and the rest is saved"
    with test_tabs {
  with_furnace((maya, noor, _, id) => {
    tab = maya.open_tab("/needs/{id}/edit")
    tab.type("Anything the others should know (optional)", "The filter is 16 by 25.")
    tab.click("Remove step 1")
    take_step(noor, id, 0)
    wait(2s)
    tab.click("Save")
    expect noor.send(Server.needs.plan(id))
      == Plan { ..furnace(), notes: "The filter is 16 by 25." }
  })
}

type Fate = kept | reworded | removed
type Meanwhile = accepts_first | accepts_second | finishes_first | finishes_first_late

test "an edit can be saved whatever is accepted or finished meanwhile, and leaves that as it is"
    with test_tabs {
  set_time_limit(5m)
  fates = [each(Fate.kept, :reworded, :removed), each(Fate.kept, :reworded, :removed), :kept, :kept]
  meanwhile = each(Meanwhile.accepts_first, :accepts_second, :finishes_first, :finishes_first_late)
  with_furnace((maya, noor, _, id) => {
    tab = maya.open_tab("/needs/{id}/edit")
    tab.type("What does he need?", "Boiler")
    for at, fate in reverse fates {
      if fate is :reworded { tab.type("Step {at + 1}: what to do", "Reworded") }
      if fate is :removed { tab.click("Remove step {at + 1}") }
    }

    taken = if meanwhile is :accepts_second { 1 } else { 0 }
    minutes: Minutes = if meanwhile is :finishes_first_late { 70 } else { 45 }
    take_step(noor, id, taken)
    if meanwhile is :finishes_first | :finishes_first_late {
      noor.send(Server.steps.finish(seen(noor, id, 0), minutes, ""))
    }

    wait(2s)
    tab.click("Save")

    // The form stops once, to show that the minutes have changed.
    if meanwhile is :finishes_first_late { tab.click("Save") }

    var expected = Plan { ..furnace(), title: "Boiler" }
    expected.tasks[0].minutes = minutes
    for at, fate in reverse fates {
      if at == taken { continue }
      if fate is :reworded { expected.tasks[at].title = "Reworded" }
      if fate is :removed { _ = expected.tasks.remove(at) }
    }

    expect noor.send(Server.needs.plan(id)) == expected
  })
}

test "a step that's added and accepted while an edit is offline is listed once, in its place"
    with test_tabs {
  with_furnace((maya, noor, _, id) => {
    tab = maya.open_tab("/needs/{id}/edit")
    fate = each(Fate.kept, :reworded, :removed)
    if fate is :reworded { tab.type("Step 4: what to do", "Reworded") }
    if fate is :removed { tab.click("Remove step 4") }
    tab.set_network(:offline)
    var longer = furnace()
    longer.tasks.insert(1, Task { id: 9, title: "Ask Dad", minutes: 5, place: :anywhere })
    _ = noor.send(Server.needs.revise(id, Edit.of(furnace(), longer)))
    take_step(noor, id, 1)
    tab.set_network(:ok)
    wait(1m)
    expect tab.value("Step 2: what to do") == "Ask Dad"
    tab.click("Save")

    // The form stops once, to show what has changed since the edit began.
    if fate is not :kept { tab.click("Save") }
    if fate is :reworded { longer.tasks[4].title = "Reworded" }
    if fate is :removed { _ = longer.tasks.remove(4) }
    expect tab.address() == "/needs/{id}" and noor.send(Server.needs.plan(id)) == longer
  })
}
