// "I did this", which finishes a step that nobody has accepted.
import calls { Edit }
import tasks
import server/scenarios { TestClient, anonymous, move_clock, wait }
import ./balance
import ./helpers {
  accepting, asking, day, edit_need, founder, groceries, listed, mail_to, minutes_held, need_for,
  plan, quiet_moment, recording, refusal, seen, take_step, wait_until, who_has, with_furnace,
}
import ./my_share
import ./needs
import ./routine { RoutinePlan }
import ./routines
import ./steps

with scenarios

test "a step that was passed on is recorded, brings the usual mail, and is reopened as one's own" {
  with_furnace((maya, noor, theo, id) => {
    theo.send(accepting(theo, id, 1))
    noor.send(Server.steps.pass(seen(noor, id, 0)))
    since = quiet_moment()
    noor.send(recording(noor, id, 0, 45))
    expect theo.send(Server.my_share.share()).ready.map(it => it.step.terms.task.title)
      == ["Book the visit"]
    expect mail_to("theo", since) == ["One of your steps can begin. Have a look:"]
    expect who_has(maya, id) == "Noor did, Theo has, Maya?, Theo?"

    noor.send(Server.steps.reopen(seen(noor, id, 0)))
    expect minutes_held(maya) == [(0, 0), (0, 45), (0, 10)]
    noor.send(Server.steps.release(seen(noor, id, 0)))
    expect maya.send(Server.needs.one(id)).steps[0].passed_by == ["Noor"]
  })
}

test "one's own suggestion, recorded in its estimate, moves no other, and in any other time does" {
  (minutes, furnace_after) =
    each((60, "Noor?, Theo?, Maya?, Theo?"), (65, "Noor?, Noor?, Maya?, Noor?"))
  with_furnace((maya, _, theo, id) => {
    claim_id = maya.send(Server.needs.add(plan("Claim", [("Chase the claim", 60, :anywhere)])))
    expect who_has(maya, claim_id) == "Theo?"
    theo.send(recording(theo, claim_id, 0, minutes))
    expect maya.send(Server.needs.one(claim_id)).is_finished
    expect who_has(maya, id) == furnace_after
  })
}

test "someone else's suggestion is shared out again, even if it's recorded in its estimate" {
  with_furnace((maya, _, theo, id) => {
    theo.send(recording(theo, id, 0, 45))
    expect who_has(maya, id) == "Theo did, Noor?, Maya?, Noor?"
  })
}

test "a step isn't recorded before the earlier ones are done, or left accepted by trying" {
  with_furnace((maya, _, theo, id) => {
    expect refusal(theo, recording(theo, id, 1, 10)) == "An earlier step has to be done first."
    expect who_has(maya, id) == "Noor?, Theo?, Maya?, Theo?"
  })
}

test "a step isn't recorded if it or its need has changed since it was seen" {
  with_furnace((maya, noor, theo, id) => {
    call = recording(noor, id, 0, 45)
    (edited, differs) = (
      "That step has been edited. Have another look.",
      "That need's title, notes or date have changed. Have another look.",
    )

    (change, reason) = each(
      ("accepted", "Theo has already accepted that step."),
      ("minutes", edited),
      ("removed", "That step has been removed."),
      ("title", differs),
      ("notes", differs),
      ("date", differs),
    )

    if change == "accepted" { take_step(theo, id, 0) }
    edit_need(maya, id, (edit typed) => match change {
      "minutes" => typed.tasks[0].minutes = 50
      "removed" => _ = typed.tasks.remove(0)
      "title" => typed.title = "Boiler"
      "notes" => typed.notes = "It's leaking."
      "date" => typed.due = day("2027-03-05")
      else => {}
    })

    before = maya.send(Server.needs.one(id))
    expect refusal(noor, call) == reason
    expect maya.send(Server.needs.one(id)) == before
  })
}

test "nobody outside the family records a step" {
  with_furnace((maya, noor, _, id) => {
    for outsider in [founder("Zed"), asking(maya, "Sam").0, anonymous()] {
      expect outsider.send(recording(noor, id, 0, 45)) fails e
        and e.kind is :not_found | :forbidden | :signed_out
    }

    expect who_has(maya, id) == "Noor?, Theo?, Maya?, Theo?"
  })
}

test "when two siblings record one step at once, it counts for exactly one of them" {
  with_furnace((maya, noor, theo, id) => {
    (siblings, call) = ([copy noor, copy theo], recording(noor, id, 0, 45))
    simulate(only: [], () => {
      worked = tasks.map_index(2, i => siblings[i].post_call(call).status() < 300)
      expect worked[0] != worked[1]
      expect minutes_held(maya)
        == if worked[0] { [(0, 0), (45, 0), (0, 0)] } else { [(0, 0), (0, 0), (45, 0)] }
    })
  })
}

test "a step is recorded whole or not at all, whatever fails" {
  set_time_limit(5m)
  with_furnace((maya, _, theo, id) => {
    call = recording(theo, id, 0, 30)
    simulate(() => {
      _ = theo.send(call) catch _ {}
    })

    expect who_has(maya, id) is "Noor?, Theo?, Maya?, Theo?" | "Theo did, Noor?, Maya?, Noor?"
    _ = refusal(theo, call)
    expect minutes_held(maya) == [(0, 0), (0, 0), (30, 0)]
  })
}

test "a step that's recorded after a fresh tally counts, even if the clock has been set back" {
  with_furnace((maya, noor, _, id) => {
    maya.send(Server.balance.start_fresh_tally())
    move_clock(-1h)
    noor.send(recording(noor, id, 0, 45))
    expect minutes_held(maya) == [(0, 0), (45, 0), (0, 0)]
  })
}

test "recording a routine's step makes room for a date that was held up" {
  with_furnace((maya, _, _, _) => {
    _ = maya.send(Server.routines.add(RoutinePlan {
      ..groceries(),
      title: "Pills",
      tasks: plan("Pills", [("Fill the pill box", 15, :in_person)]).tasks,
      next: day("2027-03-01"),
      lead: 14,
    }))

    expect listed(maya)[..3] == ["Pills 2027-03-01", "Pills 2027-03-08", "Pills 2027-03-15"]
    wait_until("2027-03-08")
    expect maya.send(Server.routines.all())[0].holds == [:own_unfinished(3)]
    maya.send(recording(maya, need_for(maya, "2027-03-01"), 0, 15))
    wait(1h)
    expect listed(maya)[..3] == ["Pills 2027-03-08", "Pills 2027-03-15", "Pills 2027-03-22"]
    expect who_has(maya, need_for(maya, "2027-03-22")) == "Maya?"
  })
}
