// "I did this", through the page.
import test_tabs { BrowserTab, css }
import server/scenarios { wait }
import ./helpers { edit_need, minutes_held, plan, seen, take_step, who_has, with_furnace }
import ./needs
import ./steps

with scenarios, test_tabs

const minutes_field = "Minutes it really took"
const note_field = "Anything the others should know (optional)"

fn save_with(tab: BrowserTab, minutes: Str) {
  tab.type(minutes_field, minutes)
  tab.click("Save")
}

test "a suggestion is recorded from Your share, with a note, and Cancel changes nothing" {
  with_furnace((maya, noor, _, id) => {
    tab = noor.open_tab("/")
    tab.click("I did this: Get quotes")
    expect tab.value(minutes_field) == "45"
    tab.type(minutes_field, "99")
    tab.click("Cancel")
    expect tab.count(css("dialog")) == 0 and who_has(maya, id) == "Noor?, Theo?, Maya?, Theo?"

    tab.click("I did this: Get quotes")
    tab.type(note_field, "Acme, 480")
    tab.click("Save")
    expect tab.count(css("dialog")) == 0 and tab.is_visible("Thank you. That's 45 min done.")
    expect tab.texts(css(".parts")) == ["2 h suggested", "45 min done", "25 min suggested"]
    expect who_has(maya, id) == "Noor did, Theo?, Maya?, Theo?"
    tab.visit("/needs/{id}")
    expect tab.texts(css(".note")) == ["Acme, 480"]
  })
}

test "someone else's suggestion is recorded from the need's screen, in minutes that fit the limits" {
  with_furnace((maya, _, theo, id) => {
    tab = theo.open_tab("/needs/{id}")
    expect tab.count(css("button", text: "I did this")) == 1
    tab.click("I did this: Get quotes")
    for minutes in ["0", "1441"].list() {
      save_with(tab, minutes)
      expect tab.is_visible("Enter from 1 to 1,440 minutes.")
      expect who_has(maya, id) == "Noor?, Theo?, Maya?, Theo?"
    }

    save_with(tab, "30")
    expect minutes_held(maya) == [(0, 0), (0, 0), (30, 0)]
    expect tab.texts(css(".holder"))
      == ["Done by you", "Suggested for Noor", "Suggested for Maya", "Suggested for Noor"]
    expect tab.is_visible("Reopen: Get quotes") and tab.is_visible("I did this: Book the visit")
  })
}

test "a distant sibling records an in-person step, and isn't asked about being there" {
  with_furnace((maya, _, theo, id) => {
    gutters = maya.send(Server.needs.add(plan("Gutters", [("Clear the gutters", 90, :in_person)])))
    expect who_has(maya, gutters) == "Maya?"

    // Once Maya has passed on it, it's also on everyone's Your share.
    is_from_share = each(false, true)
    if is_from_share { maya.send(Server.steps.pass(seen(maya, gutters, 0))) }
    tab = theo.open_tab(if is_from_share { "/" } else { "/needs/{gutters}" })
    tab.click("I did this: Clear the gutters")
    save_with(tab, "100")
    expect tab.count(css("dialog")) == 0 and who_has(maya, gutters) == "Theo did"
    expect who_has(maya, id) == "Noor?, Noor?, Maya?, Noor?"
    tab.visit("/balance")
    expect tab.attribute(css(".loads li:last-child .bar"), "aria-label")
      == "1 h 40 min showing up, 0 min arranging"
    expect tab.texts(css(".loads .row small")) == ["nearby", "far away", "far away"]
  })
}

test "Save is refused, each time, if the step or its need changes while the form is open" {
  set_time_limit(5m)
  with_furnace((maya, noor, theo, id) => {
    tab = noor.open_tab(each(Text("/"), "/needs/{id}"))
    tab.click("I did this: Get quotes")
    tab.type(note_field, "Acme, 480")
    tab.set_network(each(:offline, :ok))
    change = each("accepted", "minutes", "notes", "removed")
    match change {
      "accepted" => take_step(theo, id, 0)
      "minutes" => edit_need(maya, id, (edit typed) => { typed.tasks[0].minutes = 50 })
      "notes" => edit_need(maya, id, (edit typed) => { typed.notes = "It's leaking." })
      else => edit_need(maya, id, (edit typed) => { _ = typed.tasks.remove(0) })
    }

    wait(5s)
    before = maya.send(Server.needs.one(id))
    for _ in 0..2 {
      tab.click("Save")
      tab.set_network(:ok)
      wait(20s)
      expect tab.count(css("dialog [role=alert]")) == 1 and tab.value(note_field) == "Acme, 480"
      expect maya.send(Server.needs.one(id)) == before
    }

    // Once she has had another look, it works.
    tab.click("Cancel")
    if change is "minutes" | "notes" {
      tab.click("I did this: Get quotes")
      tab.click("Save")
      expect minutes_held(maya)[1] == (if change == "minutes" { 50 } else { 45 }, 0)
    }
  })
}

test "a change that reaches the screen just before the press stops the first Save" {
  with_furnace((maya, noor, _, id) => {
    tab = noor.open_tab(each(Text("/"), "/needs/{id}"))
    edit_need(maya, id, (edit typed) => { typed.notes = "It's leaking." })
    wait(5s)
    tab.click("I did this: Get quotes")
    tab.click("Save")
    expect who_has(maya, id).starts_with("Noor?")
    wait(2s)
    tab.click("Save")
    expect who_has(maya, id).starts_with("Noor did")
  })
}

test "the form outlasts its step's being suggested for someone else" {
  with_furnace((maya, noor, _, id) => {
    tab = noor.open_tab("/")
    tab.click("I did this: Get quotes")
    tab.type(note_field, "Acme, 480")
    take_step(noor, id, 3)
    wait(5s)
    expect who_has(maya, id).starts_with("Theo?")
    tab.click("Save")
    expect maya.send(Server.needs.one(id)).steps[0].status is :done(by, _, "Acme, 480")
      and by.name == "Noor"
  })
}

test "a step is recorded once, whatever the network does" {
  with_furnace((maya, noor, _, id) => {
    tab = noor.open_tab(each(Text("/"), "/needs/{id}"))
    tab.click("I did this: Get quotes")
    tab.set_network(each(:lost_request(1), :lost_reply(1), :repeat(5s)))
    tab.click("Save")
    wait(45s)
    expect minutes_held(maya) == [(0, 0), (45, 0), (0, 0)]
    expect tab.count(css("dialog")) == 0 and not tab.screen().contains("already accepted")
  })
}

test "on a phone, a suggestion's three buttons fit, and so does the form" {
  with_furnace((_, noor, _, id) => {
    tab = noor.open_tab(each(Text("/"), "/needs/{id}"))
    tab.resize(360, 800)
    expect tab.texts(css(".step-buttons button"))[..3] == ["Accept", "Pass", "I did this"]
    expect not tab.overflows_horizontally(css("html, main, .step-buttons"))
    tab.click("I did this: Get quotes")
    expect not tab.overflows_horizontally(css("html, dialog"))
    expect tab.bounding_boxes(css("dialog[open]")) is [box] and 0.0 <= box.x <= 360.0 - box.width
  })
}
