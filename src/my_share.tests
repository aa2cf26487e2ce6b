import test_tabs { css }
import time
import server/scenarios { becomes_true, wait }
import ./helpers {
  finish_step, founder, furnace, furnace_by_the_10th, plan, seen, take_step, who_has, with_furnace,
  with_need,
}
import ./main { play }
import ./needs
import ./planning { Plan }
import ./steps

with scenarios

fn titles(errands: [Errand]) -> List<Text> { errands.map(it => it.step.terms.task.title) }

test "an accepted step can begin once every earlier one is done, and comes with their notes" {
  with_furnace((maya, noor, theo, id) => {
    take_step(noor, id, 0)
    take_step(theo, id, 1)
    take_step(maya, id, 2)
    expect titles(noor.send(Server.my_share.share()).ready) == ["Get quotes"]

    finish_step(noor, id, 0, "Use Baker & Sons.")
    share = maya.send(Server.my_share.share())
    expect share.ready.is_empty() and titles(share.waiting) == ["Let them in"]
    expect share.waiting[0].waits_for?.terms.task.title == "Book the visit"

    finish_step(theo, id, 1)
    ready = maya.send(Server.my_share.share()).ready
    expect titles(ready) == ["Let them in"] and ready[0].waits_for is none
    expect ready[0].handoffs == [Handoff { name: "Noor", note: "Use Baker & Sons." }]
  })
}

test "a suggestion isn't listed as something that can begin, even if it's first" {
  with_furnace((_, noor, _, _) => {
    share = noor.send(Server.my_share.share())
    expect share.ready.is_empty() and titles(share.suggested) == ["Get quotes"]
  })
}

test "the most urgent need comes first, whether its date is past or far off" with test_tabs {
  with_furnace((maya, _, _, _) => {
    for day in ["2999-01-01", "2020-01-01", "2027-03-05"] {
      visit = plan("Visit", [("On {day}", 60, :in_person)])
      _ = maya.send(Server.needs.add(Plan { ..visit, due: time.Date.parse(day) }))
    }

    expect titles(maya.send(Server.my_share.share()).suggested)
      == ["On 2020-01-01", "On 2027-03-05", "On 2999-01-01", "Let them in"]
    expect maya.open_tab("/").texts(css(".due"))
      == ["Was needed by Jan 1, 2020", "Needed by Mar 5", "Needed by Jan 1, 2999"]
  })
}

// ## Through the page

test "a step goes from suggested, to waiting, to ready, to done" with test_tabs {
  with_furnace((_, noor, theo, id) => {
    tab = theo.open_tab("/")
    expect tab.texts(css("#suggested h3")) == ["Book the visit", "Pay the bill"]
    expect tab.texts(css(".terms")) == ["From anywhere · 10 min", "From anywhere · 15 min"]
    expect tab.texts(css(".need")) == ["Furnace", "Furnace"]
    expect tab.is_visible(
      "Nothing of yours can begin right now. 2 suggestions are waiting for your answer."
    )

    tab.click("Accept: Book the visit")
    expect tab.texts(css("#waiting h3")) == ["Book the visit"] and tab.count(css("#ready")) == 0
    expect tab.texts(css("#waiting .waits-for")) == ["Waiting on “Get quotes” · Suggested for Noor"]

    take_step(noor, id, 0)
    finish_step(noor, id, 0, "Use Baker & Sons.")
    expect becomes_true(5s, () => tab.texts(css("#ready h3")) == ["Book the visit"])
    expect tab.texts(css(".note")) == ["Noor: Use Baker & Sons."]
    expect tab.is_visible("You can begin 1 step. 1 suggestion is waiting for your answer.")

    wait(1s)
    tab.click("Mark done: Book the visit")
    tab.click("It's done")
    expect tab.texts(css(".errands h3")) == ["Pay the bill"]
    tab.click("Undo")
    expect tab.texts(css("#ready h3")) == ["Book the visit"]
  })
}

test "each suggestion says why it came to you" with test_tabs {
  with_furnace((maya, noor, theo, _) => {
    expect maya.open_tab("/").texts(css(".reason")) == ["Why you? You're the only one nearby."]
    expect noor.open_tab("/").texts(css(".reason"))
      == ["Why you? At its turn, you and Theo were tied for the lightest total."]
    expect theo.open_tab("/").texts(css(".reason")) == [
      "Why you? At its turn, yours was the lightest total: 0 min to Noor's 45 min.",
      "Why you? At its turn, yours was the lightest total: 10 min to Noor's 45 min.",
    ]

    noor.open_tab("/").click("Pass: Get quotes")
    expect theo.open_tab("/").texts(css(".reason")) == [
      "Why you? At its turn, yours was the lightest total of those who could take it: 0 min to Maya's 2 h.",
    ]
  })
}

test "a step that the only one nearby passes on is shown to everyone, and suggested for nobody"
    with test_tabs {
  with_furnace((maya, noor, _, _) => {
    maya.open_tab("/").click("Pass: Let them in")
    tab = noor.open_tab("/")
    expect tab.texts(css("#unclaimed h3")) == ["Let them in"]
    expect tab.texts(css("#unclaimed .reason")) == ["Passed on by Maya."]
    expect not tab.is_visible("Accept: Let them in")
  })
}

test "a new family is told what to do first, and what happens when nobody lives nearby"
    with test_tabs {
  play(() => {
    noor = founder("Noor", lives: :far)
    tab = noor.open_tab("/")
    expect tab.is_visible("What does Dad need?") and tab.is_visible("Invite your siblings")
    expect tab.texts(css(".total")) == ["0 min"]
    _ = noor.send(Server.needs.add(furnace()))
    expect becomes_true(5s, () => tab.texts(css("#unclaimed .reason")) == ["Nobody lives nearby."])
  })
}

test "a sibling is told why a step is suggested for them when there's nobody else to ask"
    with test_tabs {
  with_need(furnace_by_the_10th(), (maya, noor, theo, id) => {
    for sibling in [noor, theo] { sibling.send(Server.steps.pass(seen(sibling, id, 0))) }
    expect who_has(maya, id) == "Maya?, Noor?, Maya?, Theo?"
    expect maya.open_tab("/").texts(css("#suggested .reason")) == [
      "Why you? Anyone else who could do it has passed.",
      "Why you? You're the only one nearby.",
    ]

    ivy = founder("Ivy")
    _ = ivy.send(Server.needs.add(furnace_by_the_10th()))
    expect ivy.open_tab("/").texts(css("#suggested .reason"))
      == List.filled(4, Text("Why you? Nobody else has joined yet."))
  })
}
