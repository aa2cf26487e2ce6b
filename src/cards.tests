// The screen for one need.
import calls { Edit }
import test_tabs { css, open_blank_tab }
import time
import server/scenarios { TestClient, becomes_true, wait }
import ./helpers {
  cardiology, edit_need, finish_step, furnace, plan, seen, set_date, take_step, who_has,
  with_furnace, with_need,
}
import ./need { Title }
import ./needs
import ./planning { Plan }
import ./sharing { Minutes, Place }
import ./state { UserName }
import ./steps
import ./families

with scenarios, test_tabs

test "a need shows each step's place, minutes and holder, and which is next" {
  with_furnace((maya, noor, theo, id) => {
    take_step(noor, id, 0)
    finish_step(noor, id, 0, "Use Baker & Sons.")
    take_step(theo, id, 1)
    tab = maya.open_tab("/needs/{id}")
    expect tab.texts(css(".terms")) == [
      "From anywhere · 45 min",
      "From anywhere · 10 min",
      "In person · 2 h",
      "From anywhere · 15 min",
    ]
    expect tab.texts(css(".holder"))
      == ["Done by Noor", "Accepted by Theo", "Suggested for you", "Suggested for Theo"]
    expect tab.texts(css("[aria-current=step] h2")) == ["Book the visit"]
    expect tab.is_visible("Can begin now") and not tab.is_visible("Waiting for an earlier step")
    expect tab.is_visible("1 of 4 steps done · 3 h 10 min in all")
      and tab.is_visible("Use Baker & Sons.")
  })
}

test "a step is accepted, finished with its real minutes, and undone" {
  with_furnace((maya, noor, _, id) => {
    tab = noor.open_tab("/needs/{id}")
    tab.click("Accept: Get quotes")
    wait(1s)
    tab.click("Mark done: Get quotes")
    tab.type("Minutes it really took", "0")
    tab.click("It's done")
    expect tab.is_visible("Enter from 1 to 1,440 minutes.")
    tab.type("Minutes it really took", "70")
    tab.click("It's done")
    expect tab.is_visible("Thank you. That's 1 h 10 min done.")
      and who_has(maya, id).starts_with("Noor did")
    tab.click("Undo")
    expect who_has(maya, id).starts_with("Noor has") and not tab.is_visible("It's done")
  })
}

test "reopening a step asks first if that would remove its note" {
  with_furnace((maya, noor, _, id) => {
    take_step(noor, id, 0)
    finish_step(noor, id, 0, "Use Baker & Sons.")
    tab = noor.open_tab("/needs/{id}")
    tab.click("Reopen: Get quotes")
    expect who_has(maya, id).starts_with("Noor did")
    tab.click(css("dialog button", text: "Reopen"))
    expect who_has(maya, id).starts_with("Noor has")
  })
}

test "a distant sibling has to say that they'll be there before taking an in-person step" {
  with_furnace((maya, noor, _, id) => {
    tab = noor.open_tab("/needs/{id}")
    tab.click("Volunteer: Let them in")
    expect who_has(maya, id).contains("Maya?")
    tab.click("I'll be there")
    expect tab.is_visible("Takes a trip") and tab.texts(css(".holder"))[2] == "Accepted by you"
  })
}

test "the organizer releases a step, and the others see it go to someone else" {
  with_furnace((maya, noor, theo, id) => {
    take_step(noor, id, 0)
    (organizer, other) =
      (maya.open_tab("/needs/{id}"), theo.open_tab("/needs/{id}", browser: "Theo's"))
    expect not other.is_visible("Release: Get quotes") and not other.is_visible("Call off")
    organizer.click("Release: Get quotes")
    organizer.click(css("dialog button", text: "Release"))
    expect becomes_true(5s, () => other.is_visible("Accept: Get quotes"))
    expect other.is_visible("Passed on by Noor")
  })
}

test "a step is accepted once, whatever the network does" {
  with_furnace((maya, noor, _, id) => {
    tab = noor.open_tab("/needs/{id}")
    tab.set_network(each(:lost_request(1), :lost_reply(1), :repeat(5s)))
    tab.click("Accept: Get quotes")
    wait(45s)
    expect who_has(maya, id) == "Noor has, Theo?, Maya?, Theo?"
    expect tab.is_visible("Accepted by you") and not tab.screen().contains("already accepted")
  })
}

test "nobody accepts or volunteers from a screen that shows an earlier date" {
  with_need(cardiology(), (maya, noor, theo, id) => {
    (mayas, theos) = (maya.open_tab("/"), theo.open_tab("/needs/{id}"))
    for tab in [copy mayas, copy theos] { tab.set_network(:offline) }
    set_date(noor, id, "2027-02-05")
    mayas.click("Accept: Drive Dad there")
    theos.click("Volunteer: Book it")
    for tab in [copy mayas, copy theos] { tab.set_network(:ok) }
    wait(20s)
    expect who_has(noor, id) == "Noor?, Maya?, Theo?"
    for tab in [copy mayas, copy theos] { expect tab.screen().contains("Have another look.") }

    mayas.reload()
    expect mayas.texts(css(".due")) == ["Was needed by Feb 5"]
    mayas.click("Accept: Drive Dad there")
    expect who_has(noor, id) == "Noor?, Maya has, Theo?"
    expect maya.send(Server.needs.one(id)).notice is none
    edit_need(noor, id, (edit typed) => { typed.tasks[2].minutes = 45 })
    expect maya.send(Server.needs.one(id)).notice is none

    // The refusal has refreshed Theo's screen, so his next press works.
    theos.click("Volunteer: Book it")
    expect who_has(noor, id).starts_with("Theo has")
  })
}

// Noor presses the button on a screen that either hasn't heard of Maya's edit, or has just changed
// under her finger.
test "a change to the title, notes or date stops Accept and Volunteer, and no other button" {
  set_time_limit(5m)
  with_furnace((maya, noor, theo, id) => {
    (path, button, takes_it_on) = each(
      (Text("/"), "Accept: Get quotes", true),
      ("/needs/{id}", "Accept: Get quotes", true),
      (Text("/"), "Volunteer: Pay the bill", true),
      ("/needs/{id}", "Volunteer: Pay the bill", true),
      (Text("/"), "Pass: Get quotes", false),
    )

    if button == "Volunteer: Pay the bill" { all_pass_on(3, id, [maya, noor, theo]) }
    tab = noor.open_tab(path)
    tab.set_network(each(:offline, :ok))
    part = each("title", "notes", "date", "another step")
    edit_need(maya, id, (edit typed) => match part {
      "title" => typed.title = "Boiler"
      "notes" => typed.notes = "It's leaking."
      "date" => typed.due = time.Date.parse("2027-03-05")
      else => typed.tasks[2].minutes = 90
    })

    wait(5s)
    before = who_has(maya, id)
    tab.click(button)
    tab.set_network(:ok)
    wait(20s)
    expect (who_has(maya, id) == before) == (takes_it_on and part != "another step")
  })
}

fn all_pass_on(at: Size, need_id: Str, siblings: [TestClient]) {
  for sibling in siblings {
    take_step(sibling, need_id, at)
    sibling.send(Server.steps.release(seen(sibling, need_id, at)))
  }
}

// A scene starts at 09:00 UTC on March 1, which is an hour before midnight in Honolulu.
test "a date goes by the reader's own day, even in a tab that's left open past midnight" {
  (day, at_night, next_morning) = each(
    ("2027-02-28", "Needed today", "Was needed by Feb 28"),
    ("2027-03-01", "Needed by Mar 1", "Needed today"),
    ("2028-03-01", "Needed by Mar 1, 2028", "Needed by Mar 1, 2028"),
  )

  with_furnace((maya, _, _, id) => {
    dated = Plan { ..furnace(), due: time.Date.parse(day) }
    _ = maya.send(Server.needs.revise(id, Edit.of(furnace(), dated)))
    maya.open_tab("/", browser: "laptop").close()  // This signs the browser in.
    tab = open_blank_tab(browser: "laptop")
    tab.set_time_zone("Pacific/Honolulu")
    tab.visit("/needs/{id}")
    expect tab.texts(css(".due")) == [at_night]
    wait(75m)
    expect tab.texts(css(".due")) == [next_morning]
  })
}

test "calling off a need that nobody has started removes it" {
  with_furnace((maya, _, _, id) => {
    tab = maya.open_tab("/needs/{id}")
    tab.click("Call off")
    tab.click("Call it off")
    expect tab.address() == "/needs" and tab.is_visible("Nothing is under way")
    tab.visit("/needs/{id}")
    expect tab.is_visible("That need is no longer on the list.")
  })
}

test "on a phone, a long name doesn't push a step off the screen, and its minutes can be read" {
  with_furnace((maya, noor, _, id) => {
    _ = noor.send(Server.account.rename(Edit.of("Noor", "Noor Alexandria Papadopoulos-Reyes")))
    var all_day = furnace()
    all_day.tasks[2].minutes = 1_440
    _ = maya.send(Server.needs.revise(id, Edit.of(furnace(), all_day)))
    tab = maya.open_tab("/needs/{id}")
    tab.resize(390, 800)
    is_too_wide = tab.overflows_horizontally(css(".timeline"))
    tab.click("Edit")
    expect (is_too_wide, tab.overflows_horizontally("Step 3: minutes")) == (false, false)
  })
}

test "with the longest names and words that are allowed, every screen fits a phone" {
  set_time_limit(5m)
  with_furnace((maya, noor, theo, _) => {
    name = UserName.of("W".repeat(40)) else never
    title = Title.of("W".repeat(100)) else never
    for (sibling, was) in [(copy maya, "Maya"), (copy noor, "Noor"), (copy theo, "Theo")] {
      _ = sibling.send(Server.account.rename(Edit.of(UserName.of(was) else never, name)))
    }

    _ = maya.send(Server.families.rename_father(Edit.of("Dad", name)))
    steps = List.filled(4, (title, Minutes.of(1_440) else never, Place.anywhere))
    id = maya.send(Server.needs.add(Plan { ..plan(title, steps), notes: title }))
    for at, sibling in [copy noor, copy theo, copy maya] { take_step(sibling, id, at) }
    finish_step(noor, id, 0, title)
    theo.send(Server.steps.release(seen(theo, id, 1)))
    other_title = Title.of("M".repeat(100)) else never
    edit_need(noor, id, (edit typed) => { (typed.title, typed.notes) = (other_title, other_title) })

    tab = maya.open_tab("/")
    tab.resize(360, 800)
    var too_wide = List<Text>()
    for path in ["/", "/needs", "/needs/{id}", "/needs/{id}/edit", "/balance", "/family"].list() {
      tab.visit(path)
      if tab.overflows_horizontally(css("html, main, .minutes input")) { too_wide.push(path) }
    }

    expect too_wide == []
  })
}
