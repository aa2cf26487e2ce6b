import test_tabs { css }
import server/scenarios
import ./helpers { finish_step, seen, take_step }
import ./steps { with_furnace }

with scenarios

test "a sibling's minutes are split into done, accepted and suggested" {
  with_furnace((maya, noor, theo, id) => {
    for (sibling, at) in [(copy noor, 0), (copy theo, 1), (copy maya, 2)] {
      sibling.send(Server.steps.accept(seen(sibling, id, at)))
    }

    finish_step(noor, id, 0)
    minutes = maya.send(Server.balance.loads())
      .map(it => (it.done, it.accepted, it.suggested, it.in_person))
    expect minutes == [(0, 120, 0, 120), (45, 0, 0, 0), (0, 10, 15, 0)]
  })
}

test "each suggestion shows the running totals that it went by" {
  with_furnace((maya, noor, _, id) => {
    noor.send(Server.steps.pass(seen(noor, id, 0)))
    described = maya.send(Server.balance.turns()).map(turn => {
      "{turn.title}: {turn.standings.map(it => "{it.minutes} {it.verdict.name}").join(", ")}"
    })

    expect described == [
      "Let them in: 0 chosen, 0 too_far, 0 too_far",
      "Get quotes: 120 in_the_running, 0 passed, 0 chosen",
      "Book the visit: 120 in_the_running, 0 chosen, 45 in_the_running",
      "Pay the bill: 120 in_the_running, 10 chosen, 45 in_the_running",
    ]
  })
}

// ## Through the page

test "each bar shows a sibling's minutes, on the scale of the heaviest" with test_tabs {
  with_furnace((maya, noor, _, id) => {
    take_step(maya, id, 2)
    take_step(maya, id, 0)
    maya.send(Server.steps.finish(seen(maya, id, 0), 80, ""))
    tab = noor.open_tab("/")
    expect tab.texts(css(".loads strong")) == ["Maya", "Noor (you)", "Theo"]
    expect tab.texts(css(".total")) == ["3 h 20 min", "10 min", "15 min"]
    expect tab.texts(css(".parts"))
      == ["1 h 20 min done · 2 h to do", "10 min suggested", "15 min suggested"]

    full = tab.bounding_boxes(css(".bar"))[0].width
    parts = tab.bounding_boxes(css(".bar i")).filter(box => box.width > 0.0)
    expect parts.map(box => (100.0 * box.width / full).to_fixed(1))
      == ["60.0", "40.0", "5.0", "7.5"]
  })
}

test "the table shows each turn in order, with everyone's running total" with test_tabs {
  with_furnace((maya, noor, theo, id) => {
    noor.send(Server.steps.pass(seen(noor, id, 0)))
    theo.send(Server.steps.accept(seen(theo, id, 0)))
    tab = maya.open_tab("/balance")
    expect tab.texts(css("th")) == ["Step", "Maya", "Noor", "Theo"]
    expect tab.texts(css(".step > a"))
      == ["Let them in", "Get quotes", "Book the visit", "Pay the bill"]
    expect tab.texts(css(".step .terms"))[..2] == ["In person · 2 h", "From anywhere · 45 min"]
    expect tab.texts(css(".standing")).chunks(3).map(row => row.join(", ")) == [
      "0 min +2 h suggested, far away, far away",
      "2 h, passed, 0 min +45 min accepted",
      "2 h, 0 min +10 min suggested, 45 min",
      "2 h, 10 min +15 min suggested, 45 min",
    ]
  })
}
