// The question that Call off asks, and what can change while it's open.
import test_tabs { BrowserTab, css }
import server/scenarios { wait }
import ./board
import ./helpers {
  call_for, cardiology, edit_need, finish_step, recording, seen, set_date, take_step, who_has,
  with_furnace,
}
import ./needs
import ./steps

with scenarios, test_tabs

fn warns_of_deleting(tab: BrowserTab) -> Bool {
  tab.texts(css("dialog")) is [question]
    and question.contains("Furnace")
    and question.contains("its notes will be deleted for good")
}

test "Call off says that a need will be deleted, and doesn't delete notes that came since" {
  with_furnace((maya, noor, _, id) => {
    tab = noor.open_tab("/needs/{id}")
    tab.click("Call off")
    was_warned = warns_of_deleting(tab)
    edit_need(maya, id, (edit typed) => { typed.notes = "Acme 555 0100" })
    wait(2s)
    tab.click("Call it off")
    expect maya.send(Server.board.under_way()).under_way.map(it => it.details.notes)
      == ["Acme 555 0100"]
    expect was_warned and tab.screen().contains("Have another look.")

    tab.reload()
    tab.click("Call off")
    tab.click("Call it off")
    expect maya.send(Server.needs.one(id)) fails e and e.kind is :not_found
  })
}

test "Call off doesn't delete a need whose finished step was reopened after the question" {
  with_furnace((maya, noor, _, id) => {
    noor.send(recording(noor, id, 0, 45))
    tab = maya.open_tab("/needs/{id}")
    tab.click("Call off")
    expect tab.is_visible("Call it off") and not tab.screen().contains("deleted")
    is_reopened = each(true, false)
    if is_reopened { noor.send(Server.steps.reopen(seen(noor, id, 0))) }
    wait(2s)
    tab.click("Call it off")
    if is_reopened {
      expect tab.screen().contains("Have another look.")
      expect who_has(noor, id).starts_with("Noor has, ")
    } else {
      expect maya.send(Server.board.finished()) is [ended]
        and ended.is_called_off
        and ended.minutes == 45
    }
  })
}

// `late_reopen` is Maya's own, which is still on its way when she's asked.
type Meanwhile =
  | nothing_else
  | title
  | notes
  | date
  | first_step_flips
  | late_reopen
  | recorded
  | other_need

// Maya has the first step, and may have finished it. Her screen may hear of the change or not.
test "Call off does just what its question said, to the need as it was then, or is refused" {
  set_time_limit(5m)
  (is_started, meanwhile) = (each(false, true), Meanwhile.all[each(0..Meanwhile.all.size)])
  with_furnace((maya, noor, _, id) => {
    take_step(maya, id, 0)
    if is_started or meanwhile is :recorded | :late_reopen { finish_step(maya, id, 0) }
    tab = maya.open_tab("/needs/{id}")
    if meanwhile is :late_reopen {
      tab.set_network(:late_request(5s))
      tab.click("Reopen: Get quotes")
    }

    tab.click("Call off")
    was_warned = warns_of_deleting(tab)
    is_online = each(true, false)
    if not is_online { tab.set_network(:offline) }
    match meanwhile {
      :nothing_else | :late_reopen => {}
      :title => edit_need(noor, id, (edit typed) => { typed.title = "Boiler" })
      :notes => edit_need(noor, id, (edit typed) => { typed.notes = "Acme 555 0100" })
      :date => set_date(noor, id, "2027-03-20")
      :first_step_flips =>
        maya.send(call_for(if is_started { :reopen } else { :finish }, maya, seen(maya, id, 0)))
      :recorded => noor.send(recording(noor, id, 1, 10))
      :other_need => _ = noor.send(Server.needs.add(cardiology()))
    }

    wait(10s)
    before = noor.send(Server.needs.one(id))
    tab.click("Call it off")
    tab.set_network(:ok)
    wait(20s)
    if meanwhile is not :nothing_else | :other_need {
      // A screen that has seen a step change hands stops the press itself, in Stet's own words.
      request = if meanwhile is :recorded and is_online {
        "Please check it"
      } else {
        "Have another look."
      }

      expect noor.send(Server.needs.one(id)) == before and tab.screen().contains(request)
    } else if is_started {
      expect not was_warned and who_has(noor, id) == "Maya did"
    } else {
      expect was_warned
      expect noor.send(Server.needs.one(id)) fails e and e.kind is :not_found
    }
  })
}

test "a change that was on the screen before the question doesn't stop Call off" {
  with_furnace((maya, noor, _, id) => {
    tab = noor.open_tab("/needs/{id}")
    edit_need(maya, id, (edit typed) => { typed.notes = "Acme 555 0100" })
    wait(2s)
    tab.click("Call off")
    tab.click("Call it off")
    expect maya.send(Server.needs.one(id)) fails e and e.kind is :not_found
  })
}
