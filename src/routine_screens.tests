import test_tabs { BrowserTab, css }
import server/scenarios { TestClient, kill, move_clock, start, wait }
import ./helpers {
  calling_off, coming, day, edit_routine, finish_step, founder, furnace, furnace_by_the_10th,
  groceries, listed, need_for, routine_seen, take_step, wait_until, with_full_list, with_groceries,
  with_need,
}
import ./main { play }
import ./need { Task, Title }
import ./needs
import ./planning { Plan }
import ./routine { Interval, RoutinePlan }
import ./routines

with scenarios, test_tabs

fn rows(tab: BrowserTab) -> List<Text> {
  tab.texts(css(".routines .about > *")).chunks(3).map(row => row.join(" | "))
}

const makes_room = "Finishing one or calling one off makes room."

test "the routines are listed by next date, with their intervals and when they appear" {
  with_groceries((maya, _, _, _) => {
    interval = Interval { count: 3, unit: :months }
    _ = maya.send(Server.routines.add(RoutinePlan {
      ..groceries(),
      title: "Bills",
      next: day("2027-03-15"),
      interval,
      lead: 14,
    }))

    tab = maya.open_tab("/needs")
    tab.click("Routines")
    bills = "Bills | Every 3 months · Next needed by Jun 15, 2027 | Appears on Jun 1, 2027"
    expect rows(tab)
      == ["Groceries | Every week · Next needed by Mar 12, 2027 | Appears on Mar 9, 2027", bills]

    tab.click("Skip Groceries")
    tab.click("Skip it")
    expect rows(tab)[0]
      == "Groceries | Every week · Next needed by Mar 19, 2027 | Appears on Mar 16, 2027"
    for title in ["Groceries", "Bills"].list() {
      tab.click("Stop {title}")
      tab.click("Stop it")
    }

    expect tab.is_visible("No routines yet")
  })
}

test "Skip and Stop ask for another look if the routine changes while they're being confirmed" {
  with_groceries((maya, _, theo, id) => {
    (button, has_heard) = (each("Skip", "Stop"), each(true, false))
    tab = theo.open_tab("/needs?show=routines")
    tab.click("{button} Groceries")
    if not has_heard { tab.set_network(:offline) }
    maya.send(Server.routines.skip(routine_seen(maya, id)))
    wait(3s)
    tab.click("{button} it")
    tab.set_network(:ok)
    wait(5s)

    // A page that has heard of the change stops the call itself, in Stet's own words.
    asking = if has_heard { "Please check it and try again." } else { "Have another look." }
    expect tab.screen().contains(asking)
    expect coming(maya) == ["Groceries 2027-03-19, appearing 2027-03-16"]
  })
}

test "a routine's need is marked on the list, on its own screen and once it's finished" {
  with_groceries((maya, _, _, _) => {
    _ = maya.send(Server.needs.add(furnace()))
    wait_until("2027-03-09")
    (tab, id) = (maya.open_tab("/needs"), need_for(maya, "2027-03-12"))
    expect tab.texts(css(".needs > li:has(.from-routine) h2")) == ["Groceries"]
    tab.click("Groceries")
    expect tab.is_visible("From a routine")
    for at in 0..2 {
      take_step(maya, id, at)
      finish_step(maya, id, at)
    }

    tab.visit("/needs?show=finished")
    expect tab.texts(css("tbody td"))[0] == "Groceries From a routine"
  })
}

test "a need that appears late is marked as past its date" {
  with_groceries((maya, _, _, _) => {
    kill()
    wait_until("2027-03-13", hour: 12)
    start([])
    wait(1h)
    expect maya.open_tab("/needs").is_visible("Was needed by Mar 12")
  })
}

test "a screen that's open says that a date is held up once it's due, and until there's room" {
  with_full_list("2027-06-01", (maya, theo, one, _) => {
    wait_until("2027-03-09", hour: -1)
    (share, list) = (theo.open_tab("/"), theo.open_tab("/needs?show=routines"))
    expect share.count(css(".held-up")) == 0
    move_clock(1h)
    wait(5s)
    expect share.texts(css(".held-up"))
      == ["Groceries for Mar 12, 2027 is held up: the list of needs is full. {makes_room}"]
    expect rows(list)[0]
      .ends_with("Mar 12, 2027 | Held up: the list of needs is full. {makes_room}")

    maya.send(calling_off(maya, one))
    wait(5s)
    expect share.count(css(".held-up")) == 0 and rows(list)[0].ends_with("Appears on Mar 16, 2027")
  })
}

test "everyone is shown that a routine is held up by its unfinished needs" {
  with_groceries((maya, noor, theo, _) => {
    wait_until("2027-03-30")
    for sibling in [maya, noor, theo] {
      expect held_up_for(sibling)
        == ["Groceries for Apr 2, 2027 is held up: 3 of its needs are unfinished. {makes_room}"]
    }
  })
}

test "a date that's held up for two reasons gives both, and appears once neither applies" {
  with_need(furnace_by_the_10th(), (maya, _, theo, _) => {
    _ = maya.send(Server.routines.add(groceries()))
    wait_until("2027-03-24")
    errands = List.filled_by(46, _ => maya.send(Server.needs.add(furnace())))
    wait_until("2027-03-30")
    (held_up, own) = ("Groceries for Apr 2, 2027 is held up:", "3 of its needs are unfinished.")
    expect held_up_for(theo) == ["{held_up} the list of needs is full, and {own} {makes_room}"]

    maya.send(calling_off(maya, errands[0]))
    wait(1h)
    expect held_up_for(theo) == ["{held_up} {own} {makes_room}"]

    maya.send(calling_off(maya, need_for(maya, "2027-03-12")))
    wait(1h)
    expect held_up_for(theo) == []
    expect listed(maya).has("Groceries 2027-04-02") and listed(maya).size == 49
  })
}

// What a fresh look at Your share says is held up.
fn held_up_for(sibling: TestClient) -> List<Text> {
  tab = sibling.open_tab("/")
  shown = tab.texts(css(".held-up"))
  tab.close()
  shown
}

// ## The forms

test "a sibling writes out a routine, and each mistake is explained" {
  play(() => {
    maya = founder("Maya")
    tab = maya.open_tab("/needs")
    tab.click("Add a routine")
    expect tab.value("Days ahead to list it") == "7"
    tab.type("What does he need?", "Pills")
    tab.type("First date", "2027-03-03")
    tab.type("Days ahead to list it", "3")
    tab.type("Step 1: what to do", "Ask for the refill")
    interval = "Enter 1 to 52 weeks, or 1 to 12 months."
    for (unit, field, wrong, right, why) in [
      ("weeks", "First date", "2027-02-28", "2027-03-03", "Choose today or a later date."),
      ("weeks", "Repeat every", "0", "1", interval),
      ("weeks", "Repeat every", "53", "1", interval),
      ("weeks", "Days ahead to list it", "15", "3", "Enter from 0 to 14 days."),
      ("months", "Repeat every", "13", "2", interval),
    ].list() {
      tab.type("Weeks or months", unit)
      tab.type(field, wrong)
      tab.click("Save the routine")
      expect tab.is_visible(why) and coming(maya) == []
      tab.type(field, right)
    }

    tab.click("Save the routine")
    expect rows(tab)
      == ["Pills | Every 2 months · Next needed by May 3, 2027 | Appears on Apr 30, 2027"]
    expect listed(maya) == ["Pills 2027-03-03"]
  })
}

test "Repeat this fills in the form from a finished need, and leaves that alone" {
  play(() => {
    (maya, source) = (founder("Maya"), Plan { ..furnace(), notes: "Ask for Luis." })
    id = maya.send(Server.needs.add(source))
    for at in 0..4 {
      take_step(maya, id, at)
      finish_step(maya, id, at, "Done.")
    }

    finished = maya.send(Server.needs.one(id))
    tab = maya.open_tab("/needs/{id}")
    tab.click("Repeat this")
    expect tab.value("What does he need?") == "Furnace" and tab.value("Step 3: minutes") == "120"
    tab.type("First date", "2027-10-01")
    tab.click("Save the routine")
    saved = maya.send(Server.routines.plan(maya.send(Server.routines.all())[0].id))
    expect (saved.title, saved.notes, saved.tasks) == (source.title, source.notes, source.tasks)
    expect maya.send(Server.needs.one(id)) == finished
  })
}

test "a form that was open while the routine changed undoes nothing, and brings back no date" {
  with_groceries((maya, _, theo, id) => {
    (has_appeared, has_heard) = (each(true, false), each(true, false))
    wait_until("2027-03-09", hour: -1)
    tab = theo.open_tab("/needs?show=routines")
    tab.click("Edit Groceries")
    tab.type("Step 2: minutes", "60")
    if not has_heard { tab.set_network(:offline) }
    edit_routine(maya, id, (edit typed) => { typed.title = "Food shop" })
    if has_appeared {
      move_clock(1h)
    } else {
      maya.send(Server.routines.skip(routine_seen(maya, id)))
    }

    wait(3s)
    tab.click("Save")
    tab.set_network(:ok)
    wait(5s)

    // The form stops once, to show what has changed.
    expect maya.send(Server.routines.plan(id)).tasks[1].minutes == 40
    tab.click("Save")
    expect coming(maya) == ["Food shop 2027-03-19, appearing 2027-03-16"]
    expect maya.send(Server.routines.plan(id)).tasks[1].minutes == 60
    expect listed(maya).size == if has_appeared { 1 } else { 0 }
  })
}

test "with the longest words that are allowed, the routines and their forms fit a phone" {
  set_time_limit(5m)
  play(() => {
    (maya, title) = (founder("Maya"), Title.of("W".repeat(100)) else never)
    tasks = [Task { id: 0, title, minutes: 1_440, place: :in_person }]
    plan = RoutinePlan {
      ..groceries(),
      title,
      notes: title,
      tasks,
      next: day("2027-03-01"),
      lead: 14,
    }

    id = maya.send(Server.routines.add(plan))
    edit_routine(maya, id, (edit typed) => { typed.next = day("2027-03-16") })
    wait(24h)
    (tab, need_id) = (maya.open_tab("/"), need_for(maya, "2027-03-01"))
    tab.resize(360, 800)
    expect tab.count(css(".held-up")) == 1
    var too_wide = List<Text>()
    for path in [
      "/", "/needs", "/needs?show=routines", "/needs/{need_id}", "/needs/{need_id}/repeat",
      "/routines/new", "/routines/{id}/edit",
    ].list() {
      tab.visit(path)
      if tab.overflows_horizontally(css("html, main, [role=tablist]")) { too_wide.push(path) }
    }

    expect too_wide == []
  })
}

test "Cancel leaves each of the four forms, and forgets what was typed" {
  with_groceries((maya, _, _, routine_id) => {
    id = maya.send(Server.needs.add(furnace()))
    forms: List<(Text, Text, Text)> = [
      ("/new", "", "/needs"),
      ("/needs/{id}/edit", "Furnace", "/needs/{id}"),
      ("/routines/new", "", "/needs?show=routines"),
      ("/routines/{routine_id}/edit", "Groceries", "/needs?show=routines"),
    ]

    (path, title, back_to) = forms[each(0..forms.size)]
    tab = maya.open_tab(path)
    tab.type("What does he need?", "Gutters")
    wait(5s)
    tab.click("Cancel")
    expect tab.address() == back_to
    tab.visit(path)
    expect tab.value("What does he need?") == title and not tab.screen().contains("Gutters")
  })
}
