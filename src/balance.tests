import test_tabs { css }
import server/scenarios { TestClient, move_clock, wait }
import ./helpers {
  accepting, admitted, finish_step, minutes_held, refusal, seen, take_step, who_has, with_furnace,
}
import ./steps

with scenarios

test "a sibling's minutes are split into done, accepted and suggested" {
  with_furnace((maya, noor, theo, id) => {
    for (sibling, at) in [(copy noor, 0), (copy theo, 1), (copy maya, 2)] {
      sibling.send(accepting(sibling, id, at))
    }

    finish_step(noor, id, 0)
    minutes = maya.send(Server.balance.loads())
      .map(it => (it.done, it.accepted, it.suggested, it.in_person))
    expect minutes == [(0, 120, 0, 120), (45, 0, 0, 0), (0, 10, 15, 0)]
  })
}

test "each suggestion shows the running totals that it went by" {
  with_furnace((maya, noor, _, id) => {
    noor.send(Server.steps.pass(seen(noor, id, 0)))
    described = maya.send(Server.balance.turns()).map(turn => {
      "{turn.title}: {turn.standings.map(it => "{it.minutes} {it.verdict.name}").join(", ")}"
    })

    expect described == [
      "Let them in: 0 chosen, 0 too_far, 0 too_far",
      "Get quotes: 120 in_the_running, 0 passed, 0 chosen",
      "Book the visit: 120 in_the_running, 0 chosen, 45 in_the_running",
      "Pay the bill: 120 in_the_running, 10 chosen, 45 in_the_running",
    ]
  })
}

test "a fresh tally forgets finished work, until it's reopened or everything is counted again" {
  with_furnace((maya, noor, _, id) => {
    take_step(noor, id, 0)
    finish_step(noor, id, 0)
    wait(1s)
    for call in [Server.balance.start_fresh_tally(), Server.balance.count_everything()] {
      expect refusal(noor, call) == "Only the organizer can do that."
    }

    maya.send(Server.balance.start_fresh_tally())
    expect who_has(maya, id) == "Noor did, Noor?, Maya?, Theo?"
    if each(true, false) {
      maya.send(Server.balance.count_everything())
    } else {
      noor.send(Server.steps.reopen(seen(noor, id, 0)))
    }

    expect who_has(maya, id).ends_with("Theo?, Maya?, Theo?")
  })
}

test "a step that's finished after a fresh tally counts, even if the clock has been set back" {
  with_furnace((maya, noor, _, id) => {
    take_step(noor, id, 0)
    maya.send(Server.balance.start_fresh_tally())
    move_clock(each(0s, -1h))
    finish_step(noor, id, 0)
    expect minutes_held(maya) == [(0, 0), (45, 0), (0, 0)]
  })
}

test "a fresh tally forgets a step that was finished just now, even if the clock has been set back" {
  with_furnace((maya, noor, _, id) => {
    take_step(noor, id, 0)
    finish_step(noor, id, 0)
    move_clock(each(0s, -1h))
    maya.send(Server.balance.start_fresh_tally())
    expect minutes_held(maya) == [(0, 0), (0, 0), (0, 0)]
  })
}

// ## Through the page

test "each bar shows a sibling's minutes, on the scale of the heaviest" with test_tabs {
  with_furnace((maya, noor, _, id) => {
    take_step(maya, id, 2)
    take_step(maya, id, 0)
    maya.send(Server.steps.finish(seen(maya, id, 0), 80, ""))
    tab = noor.open_tab("/")
    expect tab.texts(css(".loads strong")) == ["Maya", "Noor (you)", "Theo"]
    expect tab.texts(css(".total")) == ["3 h 20 min", "10 min", "15 min"]
    expect tab.texts(css(".parts"))
      == ["1 h 20 min done · 2 h to do", "10 min suggested", "15 min suggested"]

    full = tab.bounding_boxes(css(".bar"))[0].width
    parts = tab.bounding_boxes(css(".bar i")).filter(box => box.width > 0.0)
    expect parts.map(box => (100.0 * box.width / full).to_fixed(1))
      == ["60.0", "40.0", "5.0", "7.5"]
  })
}

test "the table shows each turn in order, with everyone's running total" with test_tabs {
  with_furnace((maya, noor, theo, id) => {
    noor.send(Server.steps.pass(seen(noor, id, 0)))
    theo.send(accepting(theo, id, 0))
    tab = maya.open_tab("/balance")
    expect tab.texts(css("th")) == ["Step", "Maya", "Noor", "Theo"]
    expect tab.texts(css(".step > a"))
      == ["Let them in", "Get quotes", "Book the visit", "Pay the bill"]
    expect tab.texts(css(".step .terms"))[..2] == ["In person · 2 h", "From anywhere · 45 min"]
    expect tab.texts(css(".standing")).chunks(3).map(row => row.join(", ")) == [
      "0 min +2 h suggested, far away, far away",
      "2 h, passed, 0 min +45 min accepted",
      "2 h, 0 min +10 min suggested, 45 min",
      "2 h, 10 min +15 min suggested, 45 min",
    ]
  })
}

test "the siblings' columns are equally wide and evenly spaced, and leave room for the step"
    with test_tabs {
  set_time_limit(5m)
  with_furnace((maya, _, _, _) => {
    for number in 0..each(0, 1, 9) { _ = admitted(maya, "Sam{number}", :far) }
    tab = maya.open_tab("/balance")
    for width in [1_280, 1_024, 1_920] {
      tab.resize(width, 900)
      widths = tab.bounding_boxes(css("th")).map(box => box.width)
      ends = tab.bounding_boxes(css(".standing"))[..widths.size - 1].map(box => box.x + box.width)
      gaps = List.filled_by(ends.size - 1, i => ends[i + 1] - ends[i])
      expect widths[0] >= 300.0
      expect (widths[1..] + gaps).all(it => (it - widths[1]).abs() <= 1.0)
    }
  })
}

test "after a fresh tally, the totals have what's accepted and what's been done since"
    with test_tabs {
  with_furnace((maya, noor, _, id) => {
    for at in [0, 1, 3] { take_step(noor, id, at) }
    finish_step(noor, id, 0)
    wait(1s)
    tab = maya.open_tab("/balance")
    tab.click("Start a fresh tally")
    tab.click("Start afresh")
    finish_step(noor, id, 1)
    wait(2s)
    expect tab.texts(css(".parts"))
      == ["2 h suggested", "10 min done · 15 min to do", "Nothing yet"]
    expect tab.is_visible("Finished work counts from Mar 1, 2027.")
    expect not noor.open_tab("/balance").is_visible("Start a fresh tally")
    tab.click("Count everything")
    expect tab.texts(css(".total")) == ["2 h", "1 h 10 min", "0 min"]
  })
}
