// Being told that someone else has released your step, or called off its need.
import tasks
import test_tabs { css }
import server/scenarios { TestClient, kill, start }
import ./board
import ./cards { NeedCard, StepCard }
import ./helpers {
  accepting, call_for, calling_off, dismissing, edit_need, furnace, furnace_by_the_10th, id_of,
  leave_and_return, lose_step, mail_to, plan, quiet_moment, recording, refusal, seen, take_step,
  who_has, with_furnace, with_need,
}
import ./leaving
import ./my_share
import ./need { Task, Title }
import ./needs
import ./nudges
import ./steps

with scenarios, test_tabs

const taken_away = "One of your steps has been released or called off. Have a look:"

// What a fresh look at Your share says that they've lost.
fn losses_of(sibling: TestClient) -> List<Text> {
  tab = sibling.open_tab("/")
  shown = tab.texts(css(".loss p"))
  tab.close()
  shown
}

test "a sibling is told that their step was released, until they answer or take it again" {
  with_furnace((maya, noor, theo, id) => {
    theo.send(accepting(theo, id, 1))
    since = quiet_moment()
    maya.send(Server.steps.release(seen(maya, id, 1)))
    expect who_has(maya, id) == "Noor?, Noor?, Maya?, Theo?"
    expect mail_to("theo", since) == [taken_away]
    expect since.outgoing_calls("MAIL") is [mail]
      and not mail.text.contains("Book")
      and not mail.text.contains("Furnace")

    released: List<Text> = ["“Book the visit”, of Furnace, was released."]
    expect losses_of(theo) == released
    kill()
    start([])
    expect losses_of(theo) == released and losses_of(noor) == [] and losses_of(maya) == []

    if each(true, false) {
      theo.open_tab("/").click("Got it: Book the visit, of Furnace")
    } else {
      take_step(theo, id, 1)
    }

    expect losses_of(theo) == []
  })
}

test "nobody is told of a step that they handed back themselves" {
  with_furnace((_, _, theo, id) => {
    theo.send(accepting(theo, id, 1))
    since = quiet_moment()
    theo.send(Server.steps.release(seen(theo, id, 1)))
    expect mail_to("theo", since) == [] and losses_of(theo) == []
  })
}

test "everyone else is told of each step that was called off, until they leave" {
  with_furnace((maya, noor, theo, id) => {
    for at, sibling in [copy noor, copy theo, copy maya, copy theo] {
      sibling.send(accepting(sibling, id, at))
    }

    theo.send(Server.nudges.set_wanted(false))
    since = quiet_moment()
    maya.send(calling_off(maya, id))
    expect maya.send(Server.needs.one(id)) fails e and e.kind is :not_found
    expect mail_to("noor", since) == [taken_away] and since.outgoing_calls("MAIL").size == 1
    expect losses_of(noor) == ["“Get quotes”, of Furnace, was called off."]
    expect losses_of(theo) == [
      "“Book the visit”, of Furnace, was called off.",
      "“Pay the bill”, of Furnace, was called off.",
    ]

    expect losses_of(maya) == []
    leave_and_return(theo, id_of(theo), maya, is_removed: each(true, false))
    expect losses_of(theo) == [] and losses_of(noor).size == 1
  })
}

test "a loss stays when a new step puts its need under way again" {
  with_need(furnace_by_the_10th(), (maya, noor, theo, id) => {
    noor.send(recording(noor, id, 0, 45))
    theo.send(accepting(theo, id, 1))
    maya.send(calling_off(maya, id))
    expect maya.send(Server.board.finished()).map(it => it.title) == ["Furnace"]
    refund = Task { id: 9, title: "Ask for a refund", minutes: 20, place: :anywhere }
    edit_need(maya, id, (edit typed) => typed.tasks.push(refund))
    expect maya.send(Server.board.finished()).is_empty() and who_has(maya, id) == "Noor did, Theo?"

    theo.send(accepting(theo, id, 1))
    noor.send(Server.steps.reopen(seen(noor, id, 0)))
    tab = theo.open_tab("/")
    expect tab.texts(css("#waiting h3")) == ["Ask for a refund"]
    expect tab.texts(css(".waits-for")) == ["Waiting on “Get quotes” · Accepted by Noor"]
    expect losses_of(theo) == ["“Book the visit”, of Furnace, was called off."]
  })
}

test "a former organizer is told when the new one releases her step" {
  with_need(furnace_by_the_10th(), (maya, noor, _, id) => {
    maya.send(accepting(maya, id, 2))
    maya.send(Server.leaving.hand_over(id_of(noor)))
    since = quiet_moment()
    noor.send(Server.steps.release(seen(noor, id, 2)))
    expect who_has(maya, id) == "Noor?, Theo?, nobody, Maya?"
    expect noor.open_tab("/").texts(css("#unclaimed .reason")) == ["Passed on by Maya."]
    expect losses_of(maya) == ["“Let them in”, of Furnace, was released."]
    expect mail_to("maya", since).sorted()
      == ["A step has been suggested for you. Have a look:", taken_away]
    expect since.outgoing_calls("MAIL").size == 2
  })
}

test "a late Got it doesn't clear the word that the step was released again" {
  with_furnace((maya, _, theo, id) => {
    lose_step(theo, maya, id, 1)
    late = dismissing(theo, 0)
    expect refusal(maya, late) == "That's no longer on your share."
    lose_step(theo, maya, id, 1)
    expect refusal(theo, late).contains("Have another look.") and losses_of(theo).size == 1
  })
}

test "whichever comes first, a sibling either finishes their step or is told that it has gone" {
  set_time_limit(5m)
  with_furnace((maya, noor, _, id) => {
    take_step(noor, id, 0)
    requests = [
      noor.new_call(Server.steps.finish(seen(noor, id, 0), 45, "")),
      maya.new_call(Server.steps.release(seen(maya, id, 0))),
      maya.new_call(calling_off(maya, id)),
    ]

    simulate(only: [], () => {
      worked = tasks.map_index(3, i => requests[i].send().status() == 200)
      causes = noor.send(Server.my_share.share()).losses.map(it => it.cause)
      expect causes == if worked[0] { [] } else if worked[1] { [:released] } else { [:called_off] }
    })
  })
}

test "on a phone, the longest titles of a lost step and its need fit the screen" {
  title = Title.of(each(Text("Furnace"), "W".repeat(100))) else never
  with_need(plan(title, [(title, 5, :anywhere)]), (maya, _, theo, id) => {
    take_step(theo, id, 0)
    maya.send(calling_off(maya, id))
    tab = theo.open_tab("/")
    tab.resize(360, 800)
    expect tab.count(css(".loss")) == 1 and not tab.overflows_horizontally(css("html, main, .loss"))
  })
}

// ## Random histories, against a plain model

type Pick = Int where 0 <= it <= 3

type Move =
  | press(step: Pick, button: Pick)
  | release(step: Pick)
  | reword(step: Pick, wording: Pick)
  | rename(wording: Pick)
  | call_off
  | got_it(Pick)
  | go(is_removed: Bool)

// What a sibling ought to be shown, and how many mails about it they ought to have had.
data Memory { lost: List<LossCard> = [], mail_count: Int = 0 }

test "a sibling is told of each step that someone else takes from them, and of no other" (
  moves: [(Pick, Move); 24],
) {
  set_time_limit(5m)
  with_furnace((maya, noor, theo, first_id) => {
    (family, names) = ([copy maya, copy noor, copy theo], ["maya", "noor", "theo"])
    ids = family.map(id_of)
    var need_id = first_id, memories = List.filled(3, Memory {})
    for at in 0..4 { take_step(family[(at + 1) % 3], need_id, at) }
    since = quiet_moment()
    for (pick, move) in moves {
      was = maya.send(Server.needs.one(need_id))
      actor = if move is :release(_) | :call_off { 0 } else { pick % 3 }
      make_move(move, family[actor], maya, was, edit memories[actor])
      steps = maya.send(Server.needs.one(need_id)).steps catch _ { [] }
      for at, sibling in family {
        edit memory = memories[at]
        taken = if at == actor { [] } else { taken_from(ids[at], was, steps, move) }
        if not taken.is_empty() { memory.mail_count += 1 }
        memory.lost.extend(taken)
        for step in steps.filter(it => it.terms.holder_id == ids[at]) {
          memory.lost.retain(it => (it.need_id, it.step_id) != (need_id, step.terms.task.id))
        }

        shown = sibling.send(Server.my_share.share()).losses
        expect shown.map(it => LossCard { ..it, id: "" }) == memory.lost
        expect mail_to(names[at], since).count(it => it == taken_away) == memory.mail_count
      }

      if steps.all(step => step.status is :done(_, _, _)) {
        need_id = maya.send(Server.needs.add(furnace()))
        for at in 0..4 { take_step(family[(at + pick) % 3], need_id, at) }
      }
    }
  })
}

fn taken_from(sibling_id: Str, was: NeedCard, now: [StepCard], move: Move) -> List<LossCard> {
  was.steps
    .filter(step => step.status is :accepted(_) and step.terms.holder_id == sibling_id)
    .filter(step => not now.any(it => it.terms == step.terms))
    .map(step => LossCard {
      id: "",
      need_id: was.id,
      step_id: step.terms.task.id,
      need_title: was.details.title,
      step_title: step.terms.task.title,
      cause: if move is :call_off { :called_off } else { :released },
    })
}

fn make_move(
  move: Move,
  actor: TestClient,
  organizer: TestClient,
  need: NeedCard,
  edit memory: Memory,
) {
  steps = actor.send(Server.needs.one(need.id)).steps
  match move {
    :press(at, button) => if not steps[at].actions.is_empty() {
      actions = steps[at].actions
      actor.send(call_for(actions[button % actions.size], actor, Seen.of(steps[at].terms)))
    }
    :release(at) => if steps[at].actions.has(:release) {
      actor.send(Server.steps.release(Seen.of(steps[at].terms)))
    }
    :reword(at, wording) => if not steps[at].is_locked {
      edit_need(actor, need.id, (edit typed) => { typed.tasks[at].title = "Wording {wording}" })
    }
    :rename(wording) => edit_need(actor, need.id, (edit typed) => { typed.title = "Job {wording}" })
    :call_off => actor.send(calling_off(actor, need.id))
    :got_it(pick) => if not memory.lost.is_empty() {
      at = pick % memory.lost.size
      actor.send(dismissing(actor, at))
      _ = memory.lost.remove(at)
    }
    :go(is_removed) => if id_of(actor) != id_of(organizer) {
      leave_and_return(actor, id_of(actor), organizer, is_removed)
      memory.lost.clear()
    }
  }
}
