import server/scenarios { TestClient }
import ./helpers { finish_step, furnace, plan, take_step }
import ./needs
import ./planning { Plan }
import ./steps { with_furnace }

with scenarios

fn titles(errands: [Errand]) -> List<Text> { errands.map(it => it.step.terms.task.title) }

test "an accepted step can begin once every earlier one is done, and comes with their notes" {
  with_furnace((maya, noor, theo, id) => {
    take_step(noor, id, 0)
    take_step(theo, id, 1)
    take_step(maya, id, 2)
    expect titles(noor.send(Server.my_share.share()).ready) == ["Get quotes"]

    finish_step(noor, id, 0, "Use Baker & Sons.")
    share = maya.send(Server.my_share.share())
    expect share.ready.is_empty() and titles(share.waiting) == ["Let them in"]
    expect share.waiting[0].waits_for?.terms.task.title == "Book the visit"

    finish_step(theo, id, 1)
    ready = maya.send(Server.my_share.share()).ready
    expect titles(ready) == ["Let them in"] and ready[0].waits_for is none
    expect ready[0].handoffs == [Handoff { name: "Noor", note: "Use Baker & Sons." }]
  })
}

test "a suggestion isn't listed as something that can begin, even if it's first" {
  with_furnace((_, noor, _, _) => {
    share = noor.send(Server.my_share.share())
    expect share.ready.is_empty() and titles(share.suggested) == ["Get quotes"]
  })
}

test "the most urgent need comes first, whether its date is past or far off" {
  with_furnace((maya, _, _, _) => {
    for day in ["2999-01-01", "2020-01-01", "2027-03-05"] {
      visit = plan("Visit", [("On {day}", 60, :in_person)])
      _ = maya.send(Server.needs.add(Plan { ..visit, due: time.Date.parse(day) }))
    }

    expect titles(maya.send(Server.my_share.share()).suggested)
      == ["On 2020-01-01", "On 2027-03-05", "On 2999-01-01", "Let them in"]
  })
}
