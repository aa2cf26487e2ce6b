import json
import server/scenarios { TestClient, anonymous }
import ./helpers {
  asking, coming, day, edit_routine, founder, groceries, refusal, routine_seen, seen,
  with_groceries,
}
import ./leaving
import ./main { play }

with scenarios

test "any sibling adds a routine, edits it, skips a date and stops it" {
  with_groceries((maya, noor, theo, id) => {
    pills = RoutinePlan { ..groceries(), title: "Pills", next: day("2027-03-15"), lead: 0 }
    _ = maya.send(Server.routines.add(pills))
    edit_routine(theo, id, (edit typed) => { typed.title = "Food shop" })
    expect coming(noor)
      == ["Food shop 2027-03-12, appearing 2027-03-09", "Pills 2027-03-15, appearing 2027-03-15"]
    maya.send(Server.routines.skip(routine_seen(maya, id)))
    expect coming(noor)
      == ["Pills 2027-03-15, appearing 2027-03-15", "Food shop 2027-03-19, appearing 2027-03-16"]
    theo.send(Server.routines.stop(routine_seen(theo, id)))
    expect coming(noor) == ["Pills 2027-03-15, appearing 2027-03-15"]
  })
}

test "skipping from a leap day comes back to it, and stops at the calendar's end" {
  play(() => {
    (maya, yearly) = (founder("Maya"), Interval { count: 12, unit: :months })
    leap_day = RoutinePlan { ..groceries(), next: day("2028-02-29"), interval: yearly }
    id = maya.send(Server.routines.add(leap_day))
    for next in ["2029-02-28", "2030-02-28", "2031-02-28", "2032-02-29"].list() {
      maya.send(Server.routines.skip(routine_seen(maya, id)))
      expect maya.send(Server.routines.plan(id)).next == day(next)
    }

    edit_routine(maya, id, (edit typed) => { typed.next = day("9999-01-01") })
    expect refusal(maya, Server.routines.skip(routine_seen(maya, id))).contains("no later date")
  })
}

type Meanwhile = skipped | renamed | skipped_and_put_back

test "a screen that's behind can't skip or stop a routine, undo an edit or bring back a date" {
  with_groceries((maya, _, theo, id) => {
    (stale, meanwhile) = (routine_seen(theo, id), Meanwhile.all[each(0..3)])
    if meanwhile is :renamed {
      edit_routine(maya, id, (edit typed) => { typed.title = "Food shop" })
    } else {
      maya.send(Server.routines.skip(routine_seen(maya, id)))
    }

    old_form = Edit.of(groceries(), RoutinePlan { ..groceries(), notes: "No salt" })
    expect theo.send(Server.routines.revise(id, old_form)) fails e and e.code == "changed_elsewhere"
    if meanwhile is :skipped_and_put_back {
      edit_routine(maya, id, (edit typed) => { typed.next = day("2027-03-12") })
    }

    saved = maya.send(Server.routines.plan(id))
    for call in [Server.routines.skip(stale), Server.routines.stop(stale)] {
      expect refusal(theo, call).ends_with("Have another look.")
    }

    expect maya.send(Server.routines.plan(id)) == saved
  })
}

test "a first date in the past, no steps and a twenty-first routine are refused" {
  with_groceries((maya, _, _, id) => {
    for (plan, why) in [
      (RoutinePlan { ..groceries(), next: day("2027-02-28") }, "Choose today or a later date."),
      (RoutinePlan { ..groceries(), tasks: [] }, "Add at least one step."),
    ].list() {
      expect refusal(maya, Server.routines.add(plan)) == why
      expect refusal(maya, Server.routines.revise(id, Edit.of(groceries(), plan))) == why
    }

    for _ in 1..20 { _ = maya.send(Server.routines.add(groceries())) }
    expect refusal(maya, Server.routines.add(groceries())).contains("already 20 routines")
  })
}

test "an interval is 1 to 52 weeks or 1 to 12 months, and a lead is 0 to 14 days" {
  play(() => {
    maya = founder("Maya")
    cases: List<(Int, Text, Int, Bool)> = [
      (0, "weeks", 3, false),
      (52, "weeks", 0, true),
      (53, "weeks", 3, false),
      (0, "months", 3, false),
      (12, "months", 14, true),
      (13, "months", 3, false),
      (1, "weeks", 15, false),
      (1, "weeks", -1, false),
    ]

    for (count, unit, lead, is_allowed) in cases {
      body = json.fill(
        `
          {"plan": {"title": "Bills", "notes": "", "next": "2027-06-01",
            "tasks": [{"id": 0, "title": "Pay", "minutes": 5, "place": "anywhere"}],
            "interval": {"count": ?, "unit": ?}, "lead": ?}}
          `,
        count,
        unit,
        lead,
      )

      expect maya.post("/_calls/routines/add", body).status() == if is_allowed { 200 } else { 400 }
    }
  })
}

test "a routine outlasts its author, and nobody outside the family reads or changes it" {
  with_groceries((maya, noor, _, id) => {
    noor.send(Server.leaving.leave())
    seen = routine_seen(maya, id)
    for outsider in [noor, anonymous(), asking(maya, "Sam").0, founder("Zed")] {
      expect (outsider.send(Server.routines.all()) catch _ { [] }).is_empty()
      expect outsider.send(Server.routines.plan(id)) fails _
      expect outsider.send(Server.routines.revise(id, Edit.of(groceries(), groceries()))) fails _
      expect outsider.send(Server.routines.skip(seen)) fails _
      expect outsider.send(Server.routines.stop(seen)) fails _
    }

    expect maya.send(Server.routines.plan(id)) == groceries()
  })
}
