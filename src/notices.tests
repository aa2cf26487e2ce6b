import calls { Edit }
import tasks
import test_tabs { BrowserTab, css }
import time
import server/scenarios { Checkpoint, TestClient, checkpoint, kill, start, wait }
import ./access { StepAction }
import ./helpers {
  accepting, call_for, calling_off, cardiology, details_seen, edit_need, finish_step,
  furnace_by_the_10th, id_of, leave_and_return, mail_to, quiet_moment, refusal, seen, set_date,
  take_step, volunteering, who_has, with_need,
}
import ./my_share
import ./nudges
import ./planning { Plan }
import ./steps

with scenarios, test_tabs

// Returns the mails about a change that they've been sent.
fn mails(name: Str, since: Checkpoint) -> List<Text> {
  wait(10s)
  since.outgoing_calls("MAIL {name}@").filter(it => it.contains("has changed")).map(it => it.text)
}

// Returns the earlier and the present value of each thing that the tab's notices give.
fn changes_in(tab: BrowserTab) -> List<Text> { tab.texts(css(".notice .value")) }

// The same, for a fresh look at Your share and at the need's screen, which have to agree.
fn changes_for(sibling: TestClient, need_id: Str) -> List<Text> {
  tab = sibling.open_tab("/")
  on_share = changes_in(tab)
  tab.visit("/needs/{need_id}")
  expect changes_in(tab) == on_share and tab.count(css(".notice")) == min(on_share.size, 1)
  tab.close()
  on_share
}

test "a sibling is told when the date and the notes change around their step" {
  with_need(cardiology(), (maya, noor, theo, id) => {
    noor.send(accepting(noor, id, 0))
    finish_step(noor, id, 0)
    maya.send(accepting(maya, id, 1))
    since = checkpoint()
    edit_need(theo, id, (edit typed) => {
      (typed.due, typed.notes) = (time.Date.parse("2027-02-05"), "At 9 am")
    })

    changes: List<Text> = ["February 10, 2027", "February 5, 2027", "At 2 pm", "At 9 am"]
    expect changes_for(maya, id) == changes
    expect mails("maya", since) is [mail]
      and ["Cardiology", "Feb", "2027-02", "2 pm", "9 am", "Dad"].all(it => not mail.contains(it))

    kill()
    start([])
    expect changes_for(maya, id) == changes and mails("maya", since).size == 1
    expect changes_for(noor, id).is_empty() and mails("noor", since).is_empty()
    expect changes_for(theo, id).is_empty() and mails("theo", since).is_empty()

    tab = maya.open_tab(each(Text("/"), "/needs/{id}"))
    expect tab.is_enabled("Mark done: Drive Dad there")
    tab.click("Got it: Cardiology visit")
    expect changes_in(tab).is_empty() and changes_for(maya, id).is_empty()
    expect who_has(noor, id) == "Noor did, Maya has, Theo?"
  })
}

test "a notice follows further edits with no more mail, and goes when they're undone" {
  with_need(cardiology(), (maya, noor, _, id) => {
    maya.send(accepting(maya, id, 1))
    since = checkpoint()
    set_date(noor, id, "2027-02-05")
    tab = maya.open_tab(each(Text("/"), "/needs/{id}"))
    expect mails("maya", since).size == 1

    // Her screen either doesn't hear of the next edit, or changes under her finger.
    tab.set_network(each(:offline, :ok))
    set_date(noor, id, "2027-02-03")
    wait(5s)
    tab.click("Got it: Cardiology visit")
    tab.set_network(:ok)
    wait(20s)
    expect changes_in(tab) == ["February 10, 2027", "February 3, 2027"]

    set_date(noor, id, "2027-02-10")
    expect mails("maya", since).size == 1 and changes_in(tab).is_empty()
  })
}

test "each sibling has a notice of their own, whether or not they want the mail" {
  with_need(cardiology(), (maya, noor, theo, id) => {
    for at, sibling in [copy noor, copy maya, copy theo] {
      sibling.send(accepting(sibling, id, at))
    }

    theo.send(Server.nudges.set_wanted(false))
    since = checkpoint()
    edit_need(noor, id, (edit typed) => { typed.title = "Heart scan" })
    titles: List<Text> = ["Cardiology visit", "Heart scan"]
    expect changes_for(maya, id) == titles and mails("maya", since).size == 1
    expect changes_for(theo, id) == titles and mails("theo", since).is_empty()
    expect changes_for(noor, id).is_empty() and mails("noor", since).is_empty()

    maya.open_tab("/").click("Got it: Heart scan")
    expect changes_for(maya, id).is_empty() and changes_for(theo, id) == titles
    theo.send(Server.steps.release(seen(theo, id, 2)))
    take_step(theo, id, 2)
    expect changes_for(theo, id).is_empty()
  })
}

test "a notice says so when a date or the notes have been taken away" {
  with_need(cardiology(), (maya, noor, _, id) => {
    maya.send(accepting(maya, id, 1))
    edit_need(noor, id, (edit typed) => { (typed.due, typed.notes) = (none, "") })
    expect changes_for(maya, id) == ["February 10, 2027", "No date", "At 2 pm", "No notes"]
  })
}

test "someone who edits a need while their notice stands is shown it if their edit is undone" {
  with_need(cardiology(), (maya, noor, _, id) => {
    maya.send(accepting(maya, id, 1))
    set_date(noor, id, "2027-02-05")
    set_date(maya, id, "2027-02-07")
    expect changes_for(maya, id) == ["February 10, 2027", "February 7, 2027"]
    set_date(noor, id, "2027-02-10")
    expect changes_for(maya, id) == ["February 7, 2027", "February 10, 2027"]
  })
}

test "after taking on another step, a sibling is told of a change from the date that they saw then" {
  with_need(furnace_by_the_10th(), (maya, noor, _, id) => {
    noor.send(accepting(noor, id, 0))
    since = checkpoint()
    set_date(maya, id, "2027-03-20")
    expect mails("noor", since).size == 1
    take_step(noor, id, 3)
    after_volunteering = changes_for(noor, id)
    if each(true, false) { finish_step(noor, id, 0) }
    day = each(10, 11)
    set_date(maya, id, "2027-03-{day}")
    expect changes_for(noor, id) == ["March 20, 2027", "March {day}, 2027"]
    expect after_volunteering.is_empty() and mails("noor", since).size == 2
  })
}

test "taking on a step answers one's own notice, and only if it works" {
  with_need(furnace_by_the_10th(), (maya, noor, theo, id) => {
    noor.send(accepting(noor, id, 0))
    theo.send(accepting(theo, id, 1))
    stale = volunteering(noor, id, 3)
    set_date(maya, id, "2027-03-20")
    later: List<Text> = ["March 10, 2027", "March 20, 2027"]
    expect refusal(noor, stale).contains("Have another look.") and changes_for(noor, id) == later

    noor.open_tab("/needs/{id}").click("Volunteer: Pay the bill")
    expect changes_for(noor, id).is_empty() and changes_for(theo, id) == later
    set_date(maya, id, "2027-03-10")
    expect changes_for(noor, id) == later.reversed() and changes_for(theo, id).is_empty()
  })
}

// Noor has booking throughout, and the quotes are suggested for her.
test "of the buttons on a step, only Accept and Volunteer answer a notice" {
  presses: List<List<StepAction>> = [
    [:accept], [:volunteer], [:pass], [:pass, :volunteer], [:record], [:record, :reopen],
    [:record, :reopen, :finish], [:record, :reopen, :release],
  ]

  pressed = presses[each(0..presses.size)]
  with_need(furnace_by_the_10th(), (maya, noor, theo, id) => {
    take_step(theo, id, 3)
    take_step(noor, id, 1)
    set_date(maya, id, "2027-03-20")
    for action in pressed { noor.send(call_for(action, noor, seen(noor, id, 0))) }
    is_answered = pressed.any(action => action is :accept | :volunteer)
    expect (noor.send(Server.needs.one(id)).notice is none) == is_answered
    expect theo.send(Server.needs.one(id)).notice is not none
  })
}

test "Reopen and Undo bring no notice of what changed while the sibling had nothing to do" {
  with_need(furnace_by_the_10th(), (maya, noor, _, id) => {
    noor.send(accepting(noor, id, 0))
    finish_step(noor, id, 0)
    since = quiet_moment()
    set_date(maya, id, "2027-03-05")
    quotes = seen(noor, id, 0)
    noor.send(each(Server.steps.reopen(quotes), Server.steps.undo(quotes, 45)))
    expect who_has(maya, id).starts_with("Noor has")
    expect changes_for(noor, id).is_empty() and mail_to("noor", since).is_empty()

    set_date(maya, id, "2027-03-03")
    expect changes_for(noor, id) == ["March 5, 2027", "March 3, 2027"]
    expect mail_to("noor", since) == ["A need has changed around one of your steps. Have a look:"]
  })
}

test "whichever comes first, an edit and an Accept or a Got it leave nobody uninformed" {
  set_time_limit(5m)
  with_need(cardiology(), (maya, noor, theo, id) => {
    maya.send(accepting(maya, id, 1))
    set_date(noor, id, "2027-02-05")
    saved = noor.send(Server.needs.plan(id))
    requests = [
      maya.new_call(Server.notices.acknowledge(id, details_seen(maya, id))),
      theo.new_call(accepting(theo, id, 2)),
      noor.new_call(Server.needs.revise(id, Edit.of(saved, Plan { ..saved, notes: "At 9 am" }))),
    ]

    simulate(only: [], () => {
      worked = tasks.map_index(3, i => requests[i].send().status() == 200)
      (mayas, theos) = (maya.send(Server.needs.one(id)), theo.send(Server.needs.one(id)))
      expect worked[2] and mayas.notice?.earlier.notes == "At 2 pm"
      expect (mayas.notice?.earlier.due == saved.due) == worked[0]
      expect (theos.steps[2].status is :accepted(_)) == worked[1]
      expect (theos.notice?.earlier.notes == "At 2 pm") == worked[1]
    })
  })
}

// ## Random histories, against a plain model

type Pick = Int where 0 <= it <= 2

// Each of the three values has three choices, so they often go back as they were.
type Move = set(part: Pick, value: Pick) | press(step: Pick, button: Pick) | got_it | go | call_off

// The title, the notes and the date, as a sibling last took them in or wrote them. While they have
// a notice, `at_first` is how those were just before it appeared.
data Memory { believed: List<Text>, at_first: List<Text>? = none, mail_count: Int = 0 }

fn parts_of(details: Details) -> List<Text> {
  [details.title, details.notes, if details.due is some(day) { "{day}" } else { "" }]
}

test "whoever has a step to do is shown each value that isn't what they believe" (
  moves: [(Pick, Move); 30],
) {
  set_time_limit(5m)
  with_need(cardiology(), (maya, noor, theo, id) => {
    (family, names) = ([copy noor, copy maya, copy theo], ["noor", "maya", "theo"])
    for at, sibling in family { take_step(sibling, id, at) }
    var present = parts_of(details_seen(maya, id).value)
    var memories = List.filled(3, Memory { believed: present })
    since = checkpoint()
    for (mover, move) in moves {
      agrees = make_move(move, family[mover], maya, id)
      was = replace(edit present, parts_of(details_seen(maya, id).value))
      for at, sibling in family {
        need = sibling.send(Server.needs.one(id))
        has_duty = need.steps.any(step => step.status is :accepted(holder) and holder.is_me)
        edit memory = memories[at]
        if not has_duty or (at == mover and agrees) {
          (memory.believed, memory.at_first) = (present, none)
        } else if at == mover and move is :set(part, _) and present != was {
          memory.believed[part] = present[part]
        } else if present != was and memory.at_first is none {
          (memory.at_first, memory.mail_count) = (was, memory.mail_count + 1)
        }

        if memory.at_first == present and memory.believed == present { memory.at_first = none }
        check_notice(need.notice, memory, present)
        expect sibling.send(Server.my_share.share()).notices.first() == need.notice
        expect mails(names[at], since).size == memory.mail_count
      }
    }
  })
}

fn check_notice(notice: NoticeCard?, memory: Memory, present: [Text]) {
  expect (notice is none) == (memory.at_first is none)
  if notice is some(card) { expect parts_of(card.present) == present }
  shown = if notice is some(card) { parts_of(card.earlier) } else { present.list() }
  for part, at_first in memory.at_first else present.list() {
    if memory.believed[part] != present[part] { expect shown[part] != present[part] }
    expect shown[part] == if at_first != present[part] { at_first } else { memory.believed[part] }
  }
}

// Returns whether the mover has agreed to the need as it stands.
fn make_move(move: Move, mover: TestClient, organizer: TestClient, id: Str) -> Bool {
  steps = mover.send(Server.needs.one(id)).steps
  match move {
    :set(0, value) => edit_need(mover, id, (edit typed) => { typed.title = "Visit {value}" })
    :set(1, value) => edit_need(mover, id, (edit typed) => { typed.notes = "At {value + 1} pm" })
    :set(_, value) => set_date(mover, id, ["2027-02-10", "2027-02-05", ""][value])
    :press(at, button) => if steps.get(at) is some(step) and not step.actions.is_empty() {
      action = step.actions[button % step.actions.size]
      mover.send(call_for(action, mover, Seen.of(step.terms)))
      return action is :accept | :volunteer
    }
    :got_it => mover.send(Server.notices.acknowledge(id, details_seen(mover, id)))
    :go => if id_of(mover) != id_of(organizer) {
      leave_and_return(mover, id_of(mover), organizer, is_removed: false)
    }

    // Any sooner would remove the need, or end the history too often.
    :call_off => if steps.map(step => step.status is :done(_, _, _)) == [true, true, false] {
      organizer.send(calling_off(organizer, id))
    }
  }

  move is :got_it
}
