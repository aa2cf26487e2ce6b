import test_tabs { css }
import time
import server/scenarios { wait }
import ./helpers { calling_off, finish_step, plan, take_step, with_furnace }
import ./needs
import ./planning { Plan }

with scenarios, test_tabs

test "the needs under way are listed most urgent first, with who has each step" {
  with_furnace((maya, noor, _, id) => {
    take_step(noor, id, 0)
    finish_step(noor, id, 0)
    visit = plan("Visit", [("Drive him", 60, :in_person)])
    _ = maya.send(Server.needs.add(Plan { ..visit, due: time.Date.parse("2027-04-01") }))
    tab = noor.open_tab("/needs")
    expect tab.texts(css(".needs h2")) == ["Visit", "Furnace"]
    expect tab.texts(css(".tally"))
      == ["0 of 1 step done · 1 h in all", "1 of 4 steps done · 3 h 10 min in all"]
    expect tab.texts(css(".needs small")) == [
      "Suggested for Maya", "Done by you", "Suggested for Theo", "Suggested for Maya",
      "Suggested for Theo",
    ]

    tab.click("Finished")
    expect tab.is_visible("Nothing has been finished yet.")
  })
}

test "finished needs are listed newest first, with who helped and for how long" {
  with_furnace((maya, noor, theo, id) => {
    for at, sibling in [copy noor, copy theo, copy noor] {
      take_step(sibling, id, at)
      finish_step(sibling, id, at)
    }

    maya.send(calling_off(maya, id))
    wait(24h)
    visit = maya.send(Server.needs.add(plan("Visit", [("Drive him", 60, :in_person)])))
    take_step(maya, visit, 0)
    finish_step(maya, visit, 0)

    tab = theo.open_tab("/needs?show=finished")
    expect tab.texts(css("tbody td")).chunks(4).map(row => row.join(" | ")) == [
      "Visit | Maya | 1 h | Mar 2, 2027",
      "Furnace Called off | Noor, Theo | 2 h 55 min | Mar 1, 2027",
    ]
  })
}
