// The question that Call off asks, and what can change while it's open.
import test_tabs { BrowserTab, css }
import server/scenarios { wait }
import ./board
import ./helpers { edit_need, recording, seen, who_has }
import ./needs
import ./steps { with_furnace }

with scenarios, test_tabs

fn warns_of_deleting(tab: BrowserTab) -> Bool {
  tab.texts(css("dialog")) is [question]
    and question.contains("Furnace")
    and question.contains("its notes will be deleted for good")
}

test "Call off says that a need will be deleted, and doesn't delete notes that came since" {
  with_furnace((maya, noor, _, id) => {
    tab = noor.open_tab("/needs/{id}")
    tab.click("Call off")
    was_warned = warns_of_deleting(tab)
    edit_need(maya, id, (edit typed) => { typed.notes = "Acme 555 0100" })
    wait(2s)
    tab.click("Call it off")
    expect maya.send(Server.board.under_way()).under_way.map(it => it.details.notes)
      == ["Acme 555 0100"]
    expect was_warned and tab.screen().contains("Have another look.")

    tab.reload()
    tab.click("Call off")
    tab.click("Call it off")
    expect maya.send(Server.needs.one(id)) fails e and e.kind is :not_found
  })
}

test "Call off doesn't delete a need whose finished step was reopened after the question" {
  with_furnace((maya, noor, _, id) => {
    noor.send(recording(noor, id, 0, 45))
    tab = maya.open_tab("/needs/{id}")
    tab.click("Call off")
    expect tab.is_visible("Call it off") and not tab.screen().contains("deleted")
    is_reopened = each(true, false)
    if is_reopened { noor.send(Server.steps.reopen(seen(noor, id, 0))) }
    wait(2s)
    tab.click("Call it off")
    if is_reopened {
      expect tab.screen().contains("Have another look.")
      expect who_has(noor, id).starts_with("Noor has, ")
    } else {
      expect maya.send(Server.board.finished()) is [ended]
        and ended.is_called_off
        and ended.minutes == 45
    }
  })
}
