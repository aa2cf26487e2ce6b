import calls { Edit, ExportCall }
import tasks
import server/scenarios { TestClient }
import ./access { StepAction }
import ./helpers {
  accepting, call_for, calling_off, finish_step, furnace, id_of, plan, refusal, seen, take_step,
  volunteering, who_has, with_furnace,
}
import ./needs
import ./families

with scenarios

test "a suggestion is only a suggestion until it's accepted, which moves none of the others" {
  with_furnace((maya, noor, theo, id) => {
    expect who_has(maya, id) == "Noor?, Theo?, Maya?, Theo?"
    expect refusal(noor, Server.steps.finish(seen(noor, id, 0), 45, ""))
      == "Nobody has accepted that step."
    expect refusal(maya, accepting(maya, id, 0)).contains("no longer suggested")
    theo.send(accepting(theo, id, 3))
    noor.send(accepting(noor, id, 0))
    finish_step(noor, id, 0)
    expect who_has(maya, id) == "Noor did, Theo?, Maya?, Theo has"
  })
}

test "a step that's passed on goes to the next lowest total, and at last to nobody" {
  with_furnace((maya, noor, theo, id) => {
    noor.send(Server.steps.pass(seen(noor, id, 0)))
    expect who_has(maya, id) == "Theo?, Noor?, Maya?, Noor?"
    for sibling in [copy theo, copy maya] { sibling.send(Server.steps.pass(seen(sibling, id, 0))) }
    expect who_has(maya, id) == "nobody, Noor?, Maya?, Theo?"
  })
}

test "a step that takes longer than its estimate lightens what's suggested next" {
  with_furnace((maya, noor, _, id) => {
    take_step(noor, id, 0)
    expect who_has(maya, id) == "Noor has, Theo?, Maya?, Theo?"
    noor.send(Server.steps.finish(seen(noor, id, 0), 5, ""))
    expect who_has(maya, id) == "Noor did, Theo?, Maya?, Noor?"
  })
}

test "when a sibling moves away, in-person suggestions leave them, but their duties stay" {
  with_furnace((maya, noor, _, id) => {
    expect refusal(noor, Server.families.set_lives(id_of(noor), :nearby))
      .contains("Only the organizer")
    (visit, stale) = (
      maya.send(Server.needs.add(plan("Visit", [("Drive", 60, :in_person)]))),
      accepting(maya, id, 2),
    )
    maya.send(accepting(maya, visit, 0))
    maya.send(Server.families.set_lives(id_of(maya), :far))
    expect who_has(maya, id) == "Noor?, Theo?, nobody, Theo?" and who_has(maya, visit) == "Maya has"
    expect refusal(maya, stale).contains("no longer suggested")
    expect maya.send(Server.needs.one(visit)).steps[0].needs_a_trip
  })
}

test "nobody accepts a step that has grown since they saw it" {
  with_furnace((maya, noor, _, id) => {
    call = each(accepting(noor, id, 0), volunteering(noor, id, 0))
    var longer = furnace()
    longer.tasks[0].minutes = 600
    _ = maya.send(Server.needs.revise(id, Edit.of(furnace(), longer)))
    expect refusal(noor, call) == "That step has been edited. Have another look."
  })
}

test "the organizer's stale screen can't release a step that has changed hands" {
  with_furnace((maya, noor, theo, id) => {
    take_step(noor, id, 0)
    stale = seen(maya, id, 0)
    noor.send(Server.steps.release(stale))
    expect refusal(maya, Server.steps.release(stale)) == "That step has been handed back."
    take_step(theo, id, 0)
    expect refusal(maya, Server.steps.release(stale)) == "Theo has already accepted that step."
  })
}

test "when three siblings reach for one step at once, exactly one gets it" {
  with_furnace((maya, noor, theo, id) => {
    (siblings, call) = ([copy maya, copy noor, copy theo], volunteering(maya, id, 0))
    simulate(only: [], () => {
      replies = tasks.map_index(3, i => siblings[i].post_call(call))
      expect replies.count(reply => reply.status() < 300) == 1
      expect replies.count(reply => reply.contains("has already accepted")) == 2
    })
  })
}

test "only the organizer calls off a need that others are working on, and finished steps stay" {
  with_furnace((maya, noor, theo, id) => {
    for at in 0..2 { take_step(noor, id, at) }
    finish_step(noor, id, 0)
    call = calling_off(theo, id)
    expect not theo.send(Server.needs.one(id)).may_call_off
    expect refusal(theo, call).contains("only the organizer")
    maya.send(call)
    expect who_has(theo, id) == "Noor did"
  })
}

test "nobody is asked to do a step of a need that has been called off" {
  with_furnace((maya, noor, theo, id) => {
    take_step(noor, id, 0)
    finish_step(noor, id, 0)
    maya.send(calling_off(maya, id))
    offered = noor.send(Server.needs.one(id)).steps[0].actions
    reopening = refusal(noor, Server.steps.reopen(seen(noor, id, 0)))
    handing_back = refusal(noor, Server.steps.release(seen(noor, id, 0)))
    expect who_has(theo, id) == "Noor did"
    expect offered.is_empty() and reopening == "That need has been called off."
    expect handing_back == "That step is already done."
  })
}

test "the server refuses each action that the page doesn't offer" {
  with_furnace((maya, noor, theo, id) => {
    for at in 0..2 { take_step(noor, id, at) }
    take_step(theo, id, 3)
    finish_step(noor, id, 0)
    offered = [copy maya, copy noor, copy theo].map(sibling => {
      steps = sibling.send(Server.needs.one(id)).steps
      for step in steps {
        // Accepting is offered in place of volunteering, and comes to the same thing.
        allowed = step.actions + if step.actions.has(:accept) { [StepAction.volunteer] } else { [] }
        for action in StepAction.all.filter(it => not allowed.has(it)) {
          expect sibling.send(call_for(action, sibling, Seen.of(step.terms))) fails e
            and e.kind is :invalid | :forbidden
        }
      }

      steps.map(step => step.actions.map(it => it.name).join("+")).join(", ")
    })

    expect offered == [
      ", release, accept+pass, release",
      "reopen, finish+release, volunteer, ",
      ", , volunteer, release",
    ]
  })
}
