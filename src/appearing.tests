import calls { Edit }
import tasks
import server/scenarios { TestClient, kill, move_clock, start, wait }
import ./account { signed_in }
import ./balance
import ./helpers {
  accepting, calling_off, coming, day, edit_routine, finish_step, founder, groceries, listed,
  mail_to, need_for, quiet_moment, refusal, routine_seen, seen, set_date, wait_until, who_has,
  with_full_list, with_groceries,
}
import ./leaving
import ./main { play }
import ./steps
import ./routine { Interval, RoutinePlan }
import ./routines
import ./families

with scenarios

test "a date that's due when its routine is added or edited appears at once" {
  with_groceries((maya, _, theo, id) => {
    expect listed(maya) == []
    _ = theo.send(Server.routines.add(RoutinePlan {
      ..groceries(),
      title: "Pills",
      next: day("2027-03-03"),
    }))

    expect listed(maya) == ["Pills 2027-03-03"]
    pills = need_for(maya, "2027-03-03")
    expect who_has(maya, pills) == "Noor?, Maya?"
    expect maya.send(Server.needs.one(pills)).is_from_routine

    edit_routine(theo, id, (edit typed) => { typed.lead = 10 })
    expect listed(maya) == ["Pills 2027-03-03"]
    edit_routine(theo, id, (edit typed) => { typed.lead = 11 })
    expect listed(maya) == ["Pills 2027-03-03", "Groceries 2027-03-12"]
    expect coming(maya)
      == ["Pills 2027-03-10, appearing 2027-03-07", "Groceries 2027-03-19, appearing 2027-03-08"]
  })
}

test "whoever saves a routine isn't mailed about a need that appears at once, and the others are" {
  with_groceries((_, noor, _, id) => {
    since = quiet_moment()
    edit_routine(noor, id, (edit typed) => { typed.lead = 14 })
    expect mail_to("maya", since).size == 1 and mail_to("noor", since).is_empty()
  })
}

test "a long lead can put three dates on the list at once" {
  play(() => {
    maya = founder("Maya")
    _ = maya.send(Server.routines.add(RoutinePlan {
      ..groceries(),
      next: day("2027-03-01"),
      lead: 14,
    }))

    expect listed(maya) == ["Groceries 2027-03-01", "Groceries 2027-03-08", "Groceries 2027-03-15"]
  })
}

// ## With nobody signed in

test "a date appears when it's due, is shared out and mailed about, and never comes back" {
  with_groceries((maya, _, _, _) => {
    wait_until("2027-03-08", hour: 23)
    expect listed(maya) == []
    expect maya.send(Server.balance.loads()).all(it => it.done + it.accepted + it.suggested == 0)
    since = quiet_moment()
    wait_until("2027-03-09")
    mail = [Text("A step has been suggested for you. Have a look:")]
    expect ["maya", "noor", "theo"].list().map(name => mail_to(name, since))
      == [mail.list(), mail.list(), []]
    expect not since.outgoing_calls("MAIL").any(it => it.body.contains("Groceries"))
    expect listed(maya) == ["Groceries 2027-03-12"]
    need_id = need_for(maya, "2027-03-12")
    expect who_has(maya, need_id) == "Noor?, Maya?"

    maya.send(calling_off(maya, need_id))
    kill()
    start([])
    wait(1h)
    expect listed(maya) == []
    move_clock(-24h)
    wait(48h)
    expect listed(maya) == [] and coming(maya) == ["Groceries 2027-03-19, appearing 2027-03-16"]
  })
}

test "each need starts afresh, even if the last is unfinished" {
  with_groceries((maya, noor, theo, _) => {
    wait_until("2027-03-09")
    first = need_for(maya, "2027-03-12")
    noor.send(Server.steps.pass(seen(noor, first, 0)))
    theo.send(accepting(theo, first, 0))
    finish_step(theo, first, 0, "It comes at noon.")
    maya.send(accepting(maya, first, 1))
    wait_until("2027-03-16")
    second = need_for(maya, "2027-03-19")
    expect who_has(maya, second) == "Noor?, Maya?" and who_has(maya, first) == "Theo did, Maya has"
    expect maya.send(Server.needs.one(second)).steps.all(step => step.passed_by.is_empty())
  })
}

test "editing or stopping a routine leaves its needs alone, and editing a need leaves the routine" {
  with_groceries((maya, noor, theo, id) => {
    wait_until("2027-03-09")
    first = need_for(maya, "2027-03-12")
    maya.send(accepting(maya, first, 1))
    as_it_was = maya.send(Server.needs.one(first))
    edit_routine(theo, id, (edit typed) => {
      (typed.title, typed.tasks[1].minutes) = ("Food shop", 60)
    })

    expect maya.send(Server.needs.one(first)) == as_it_was and as_it_was.notice is none
    set_date(noor, first, "2027-03-13")
    moved = maya.send(Server.needs.one(first))
    expect moved.notice is not none and moved.is_from_routine

    wait_until("2027-03-16")
    expect maya.send(Server.needs.plan(need_for(maya, "2027-03-19"))).tasks[1].minutes == 60
    theo.send(Server.routines.stop(routine_seen(theo, id)))
    wait_until("2027-03-24")
    expect listed(maya) == ["Groceries 2027-03-13", "Food shop 2027-03-19"]
  })
}

test "a monthly routine appears on each month's last day, through an edit of its notes" {
  with_groceries((maya, _, _, shop) => {
    maya.send(Server.routines.stop(routine_seen(maya, shop)))
    id = maya.send(Server.routines.add(RoutinePlan {
      ..groceries(),
      title: "Pay the bills",
      next: day("2027-03-31"),
      interval: Interval { count: 1, unit: :months },
      lead: 0,
    }))

    var expected = List<Text>()
    for date in ["2027-03-31", "2027-04-30", "2027-05-31"].list() {
      wait_until(date, hour: -1)
      sibling = signed_in("Maya")
      expect listed(sibling) == expected
      wait_until(date)
      expected.push("Pay the bills {date}")
      expect listed(sibling) == expected
      if expected.size == 1 {
        wait_until("2027-04-10")
        edit_routine(sibling, id, (edit typed) => { typed.notes = "Gas too" })
      }
    }
  })
}

test "a skipped date doesn't appear, and a next date can only be moved past those that have" {
  with_groceries((maya, _, theo, id) => {
    stale = routine_seen(theo, id)
    maya.send(Server.routines.skip(routine_seen(maya, id)))
    expect refusal(theo, Server.routines.skip(stale)).ends_with("Have another look.")
    wait_until("2027-03-15")
    (before_it_appeared, form) = (routine_seen(theo, id), theo.send(Server.routines.plan(id)))
    expect listed(maya) == [] and form.next == day("2027-03-19")

    wait_until("2027-03-16")
    expect listed(maya) == ["Groceries 2027-03-19"]
    expect refusal(theo, Server.routines.skip(before_it_appeared)).ends_with("Have another look.")
    expect theo.send(Server.routines.revise(id, Edit.of(form, form))) fails _
    for date in ["2027-03-18", "2027-03-19"].list() {
      expect edit_routine(maya, id, (edit typed) => { typed.next = day(date) }) fails e
        and e.message == "Choose a date after Mar 19, 2027, which has already been put on the list."
    }

    edit_routine(maya, id, (edit typed) => { typed.next = day("2027-03-20") })
    expect listed(maya).size == 1
    wait_until("2027-03-17")
    expect listed(maya) == ["Groceries 2027-03-19", "Groceries 2027-03-20"]
    expect coming(maya) == ["Groceries 2027-03-27, appearing 2027-03-24"]
  })
}

test "a date that was missed while the server was down appears, until the following one is due" {
  with_groceries((_, _, _, _) => {
    (back_on, expected) = each(
      ("2027-03-13", "Groceries 2027-03-12"),
      ("2027-03-15", "Groceries 2027-03-12"),
      ("2027-03-16", "Groceries 2027-03-19"),
      ("2027-03-31", "Groceries 2027-04-02"),
    )

    wait_until("2027-03-02")
    kill()
    wait_until(back_on, hour: 12)
    start([])
    wait(1h)
    expect listed(signed_in("Maya")) == [expected]
  })
}

test "a routine still appears once its author has left" {
  with_groceries((maya, noor, _, _) => {
    noor.send(Server.leaving.leave())
    wait_until("2027-03-09")
    expect who_has(maya, need_for(maya, "2027-03-12")) == "Theo?, Maya?"
  })
}

test "a list that's deleted takes its routines with it" {
  play(() => {
    maya = founder("Maya")
    _ = maya.send(Server.routines.add(groceries()))
    maya.send(Server.leaving.close())
    maya.send(Server.families.start("Dad", :nearby))
    wait_until("2027-03-09")
    expect listed(maya) == [] and coming(maya) == []
  })
}

// ## Held up

fn held_up(sibling: TestClient) -> List<(Text, List<Hold>)> {
  sibling.send(Server.routines.all())
    .filter(it => not it.holds.is_empty())
    .map(it => (it.title, it.holds))
}

test "a date waits behind three unfinished needs, and is dropped once the following one is due" {
  with_groceries((_, _, _, _) => {
    wait_until("2027-03-02")
    kill()
    wait_until("2027-03-31", hour: 12)
    start([])
    wait_until("2027-04-19")
    maya = signed_in("Maya")
    three: List<Text> = ["Groceries 2027-04-02", "Groceries 2027-04-09", "Groceries 2027-04-16"]
    expect listed(maya) == three and held_up(maya) == []
    wait_until("2027-04-20")
    expect listed(maya) == three
    for name in ["Maya", "Noor", "Theo"].list() {
      expect held_up(signed_in(name)) == [("Groceries", [:own_unfinished(3)])]
    }

    wait_until("2027-04-28")
    maya.send(calling_off(maya, need_for(maya, "2027-04-02")))
    wait(1h)
    expect listed(maya) == ["Groceries 2027-04-09", "Groceries 2027-04-16", "Groceries 2027-04-30"]
    expect coming(maya) == ["Groceries 2027-05-07, appearing 2027-05-04"] and held_up(maya) == []
  })
}

test "dates wait for room on a full list: the earliest first, and the older routine on a tie" {
  (pills_date, today, first, second) = each(
    ("2027-03-11", "2027-03-09", "Pills 2027-03-11", "Groceries"),
    ("2027-03-12", "2027-03-10", "Groceries 2027-03-12", "Pills"),
  )

  with_full_list(pills_date, (maya, _, one, another) => {
    wait_until(today)
    expect listed(maya).size == 50 and held_up(maya).map(it => it.1) == [[:full_list], [:full_list]]
    maya.send(calling_off(maya, one))
    wait(1h)
    expect listed(maya)[0] == first and held_up(maya) == [(second, [:full_list])]
    maya.send(calling_off(maya, another))
    wait(1h)
    expect listed(maya)[..2].has("{second} 2027-03-12") and held_up(maya) == []
  })
}

test "after an outage, twenty routines fill the list at once, with the earliest of their dates" {
  play(() => {
    maya = founder("Maya")
    weekly = RoutinePlan { ..groceries(), next: day("2027-03-16"), lead: 14 }
    ids = List.filled_by(20, _ => maya.send(Server.routines.add(weekly)))
    kill()
    wait_until("2027-03-16")
    start([])
    wait(1h)
    counts =
      ["03-16", "03-23", "03-30"].list().map(date => listed(maya).count(it => it.ends_with(date)))
    expect counts == [20, 20, 10]
    waiting = maya.send(Server.routines.all()).filter(it => not it.holds.is_empty())
    expect waiting.map(it => it.id) == ids[10..]
  })
}

test "a held-up date appears when there's room, even if the clock has been set back meanwhile" {
  with_full_list("2027-06-01", (maya, _, one, _) => {
    wait_until("2027-03-12")
    move_clock(-48h)
    maya.send(calling_off(maya, one))
    wait(1h)
    expect listed(maya)[0] == "Groceries 2027-03-12"
  })
}

// ## At the same moment

test "a date that's skipped or edited just as it falls due either appears once or is skipped" {
  set_time_limit(5m)
  with_groceries((maya, noor, theo, id) => {
    renamed = Edit.of(groceries(), RoutinePlan { ..groceries(), title: "Food shop" })
    skip = Server.routines.skip(routine_seen(maya, id))
    wait_until("2027-03-09", hour: -1)
    simulate(only: [], () => {
      move_clock(1h)
      statuses = tasks.map_index(3, i => match i {
        0 => maya.post_call(skip).status()
        1 => noor.post_call(skip).status()
        else => theo.post_call(Server.routines.revise(id, renamed)).status()
      })

      wait(1m)
      title: Str = if statuses[2] == 200 { "Food shop" } else { "Groceries" }
      expect statuses.count(it => it == 200) <= 1
      expect listed(maya) == if statuses[..2].has(200) { [] } else { ["{title} 2027-03-12"] }
      expect coming(maya) == ["{title} 2027-03-19, appearing 2027-03-16"]
    })
  })
}

test "a date appears exactly once, whatever fails as it falls due" {
  set_time_limit(5m)
  with_groceries((maya, _, _, _) => {
    wait_until("2027-03-09", hour: -1)
    simulate(() => {
      move_clock(1h)
      wait(5s)
    })

    wait(1h)
    expect listed(maya) == ["Groceries 2027-03-12"]
  })
}
