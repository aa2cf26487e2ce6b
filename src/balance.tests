import server/scenarios
import ./helpers { finish_step, seen }
import ./steps { with_furnace }

with scenarios

test "a sibling's minutes are split into done, accepted and suggested" {
  with_furnace((maya, noor, theo, id) => {
    for (sibling, at) in [(copy noor, 0), (copy theo, 1), (copy maya, 2)] {
      sibling.send(Server.steps.accept(seen(sibling, id, at)))
    }

    finish_step(noor, id, 0)
    minutes = maya.send(Server.balance.loads())
      .map(it => (it.done, it.accepted, it.suggested, it.in_person))
    expect minutes == [(0, 120, 0, 120), (45, 0, 0, 0), (0, 10, 15, 0)]
  })
}

test "each suggestion shows the running totals that it went by" {
  with_furnace((maya, noor, _, id) => {
    noor.send(Server.steps.pass(seen(noor, id, 0)))
    described = maya.send(Server.balance.turns()).map(turn => {
      "{turn.title}: {turn.standings.map(it => "{it.minutes} {it.verdict.name}").join(", ")}"
    })

    expect described == [
      "Let them in: 0 chosen, 0 too_far, 0 too_far",
      "Get quotes: 120 in_the_running, 0 passed, 0 chosen",
      "Book the visit: 120 in_the_running, 0 chosen, 45 in_the_running",
      "Pay the bill: 120 in_the_running, 10 chosen, 45 in_the_running",
    ]
  })
}
