import test_tabs { BrowserTab, css }
import server/scenarios { kill, move_clock, start, wait }
import ./appearing { need_for, with_full_list }
import ./helpers {
  calling_off, day, edit_routine, finish_step, furnace, groceries, routine_seen, take_step,
  wait_until,
}
import ./needs
import ./routine { Interval, RoutinePlan }
import ./routines { coming, with_groceries }

with scenarios, test_tabs

fn rows(tab: BrowserTab) -> List<Text> {
  tab.texts(css(".routines .about > *")).chunks(3).map(row => row.join(" | "))
}

const makes_room = "Finishing a need or calling one off makes room."

test "the routines are listed by next date, with their intervals and when they appear" {
  with_groceries((maya, _, _, _) => {
    interval = Interval { count: 3, unit: :months }
    _ = maya.send(Server.routines.add(RoutinePlan {
      ..groceries(),
      title: "Bills",
      next: day("2027-03-15"),
      interval,
      lead: 14,
    }))

    tab = maya.open_tab("/needs")
    tab.click("Routines")
    bills = "Bills | Every 3 months · Next needed by Jun 15, 2027 | Appears on Jun 1, 2027"
    expect rows(tab)
      == ["Groceries | Every week · Next needed by Mar 12, 2027 | Appears on Mar 9, 2027", bills]

    tab.click("Skip Groceries")
    tab.click("Skip it")
    expect rows(tab)[0]
      == "Groceries | Every week · Next needed by Mar 19, 2027 | Appears on Mar 16, 2027"
    for title in ["Groceries", "Bills"].list() {
      tab.click("Stop {title}")
      tab.click("Stop it")
    }

    expect tab.is_visible("No routines yet")
  })
}

test "Skip and Stop ask for another look if the routine changes while they're being confirmed" {
  with_groceries((maya, _, theo, id) => {
    (button, has_heard) = (each("Skip", "Stop"), each(true, false))
    tab = theo.open_tab("/needs?show=routines")
    tab.click("{button} Groceries")
    if not has_heard { tab.set_network(:offline) }
    maya.send(Server.routines.skip(routine_seen(maya, id)))
    wait(3s)
    tab.click("{button} it")
    tab.set_network(:ok)
    wait(5s)

    // A page that has heard of the change stops the call itself, in Stet's own words.
    asking = if has_heard { "Please check it and try again." } else { "Have another look." }
    expect tab.screen().contains(asking)
    expect coming(maya) == ["Groceries 2027-03-19, appearing 2027-03-16"]
  })
}

test "a routine's need is marked on the list, on its own screen and once it's finished" {
  with_groceries((maya, _, _, _) => {
    _ = maya.send(Server.needs.add(furnace()))
    wait_until("2027-03-09")
    (tab, id) = (maya.open_tab("/needs"), need_for(maya, "2027-03-12"))
    expect tab.texts(css(".needs > li:has(.from-routine) h2")) == ["Groceries"]
    tab.click("Groceries")
    expect tab.is_visible("From a routine")
    for at in 0..2 {
      take_step(maya, id, at)
      finish_step(maya, id, at)
    }

    tab.visit("/needs?show=finished")
    expect tab.texts(css("tbody td"))[0] == "Groceries From a routine"
  })
}

test "a need that appears late is marked as past its date" {
  with_groceries((maya, _, _, _) => {
    kill()
    wait_until("2027-03-13", hour: 12)
    start([])
    wait(1h)
    expect maya.open_tab("/needs").is_visible("Was needed by Mar 12")
  })
}

test "a screen that's open says that a date is held up once it's due, and until there's room" {
  with_full_list("2027-06-01", (maya, theo, one, _) => {
    wait_until("2027-03-09", hour: -1)
    (share, list) = (theo.open_tab("/"), theo.open_tab("/needs?show=routines"))
    expect share.count(css(".held-up")) == 0
    move_clock(1h)
    wait(5s)
    expect share.texts(css(".held-up"))
      == ["Groceries for Mar 12, 2027 is held up: the list is full. {makes_room}"]
    expect rows(list)[0].ends_with("Mar 12, 2027 | Held up: the list is full. {makes_room}")

    maya.send(calling_off(maya, one))
    wait(5s)
    expect share.count(css(".held-up")) == 0 and rows(list)[0].ends_with("Appears on Mar 16, 2027")
  })
}

test "everyone is shown that a routine is held up by its unfinished needs" {
  with_groceries((maya, noor, theo, _) => {
    wait_until("2027-03-30")
    for sibling in [maya, noor, theo] {
      tab = sibling.open_tab("/")
      expect tab.texts(css(".held-up"))
        == ["Groceries for Apr 2, 2027 is held up: 3 of its needs are unfinished. {makes_room}"]

      tab.close()
    }
  })
}
