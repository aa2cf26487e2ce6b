// Plays random family histories against the real server, and after each move compares what it shows
// with a plain model of the brief. The model shares no code with sharing.stet or rounds.stet.
import calls { Edit, Seen }
import tasks
import time
import server/scenarios { TestClient, kill, start }
import ./access { StepAction }
import ./balance
import ./cards { StepCard }
import ./families
import ./helpers {
  admitted, call_for, calling_off, details_seen, furnace, id_of, leave_and_return, plan, refusal,
  three_siblings, volunteering, with_furnace,
}
import ./main { play }
import ./my_share
import ./needs
import ./notices
import ./planning { Plan }
import ./sharing { Place }
import ./state { Lives }
import ./steps

with scenarios

type Pick = Int where 0 <= it <= 11

// A move's numbers choose among whatever there is at the time.
type Move =
  | add(first: Place, second: Place, size: Pick)
  | revise(need: Pick, step: Pick, Revision)
  | call_off(need: Pick)
  | act(step: Pick, action: Pick)
  | finish_in(step: Pick, size: Pick)
  | undo_to(step: Pick, size: Pick)
  | record_in(step: Pick, size: Pick)
  | press_unoffered(step: Pick, StepAction)
  | acknowledge(need: Pick)
  | start_fresh_tally
  | count_everything
  | move_house(Lives)
  | leave_and_return(is_removed: Bool)
  | restart

type Revision =
  | resize(Pick)
  | reword(Pick)
  | relocate(Place)
  | put_last
  | rename_need
  | set_day(Day)

// Few enough that needs often share one.
table Day  | text: Str {
  long_ago | "2020-01-01"
  far_off  | "2999-01-01"
  no_day   | ""
}

// Each turn has someone make a move, and then someone press a step's button.
data Turn { mover: Pick, move: Move, presser: Pick, step: Pick, action: Pick }

// What the model remembers. It works out the passes from the moves, and never asks the server.
data History {
  need_ids: List<Text>,  // oldest first
  days: Map<Text, Day> = Map(),
  passed_by: Map<Text, List<Text>> = Map(),  // names, by the step's id
  forgotten: Set<Text> = Set(),  // the ids of the steps that were done before a fresh tally
}

fn History.most_urgent_first(self) -> List<Text> {
  Day.all.flat_map(day => @need_ids.filter(id => (@days.get(id) else :no_day) == day))
}

fn History.passes_on(self, step: StepCard) -> List<Text> { @passed_by.get(step.id) else [] }

test "suggestions follow the brief, and nobody gets a duty unasked" (turns: [Turn; 16]) {
  set_time_limit(5m)
  play_turns(furnace(), turns)
}

// With no other needs to spread over, the moves pile up on the same two steps.
test "nobody is asked again after passing, until the step is edited" (turns: [Turn; 24]) {
  set_time_limit(5m)
  on_one_need = turns.map(turn => match turn.move {
    :add(_, _, _) | :call_off(_) => Turn { ..turn, move: :act(turn.action, turn.step) }
    else => turn
  })

  play_turns(plan("Insurance", [("Call", 30, :anywhere), ("Sign", 20, :in_person)]), on_one_need)
}

test "needs are shared out by their dates, and the older of two wins a tie" (days: [Day; 4]) {
  set_time_limit(5m)
  adding = List.filled_by(3, size => Move.add(:anywhere, :in_person, Pick.of(size) else never))
  dating = List.filled_by(4, at => Move.revise(Pick.of(at) else never, 0, :set_day(days[at])))
  play_turns(
    furnace(),
    (adding + dating).map(move => { Turn { mover: 0, move, presser: 1, step: 0, action: 0 } }),
  )
}

test "when several siblings change the totals at once, the suggestions end up going by all of it" {
  set_time_limit(5m)
  with_furnace((maya, noor, theo, id) => {
    changes = [
      (copy noor, volunteering(noor, id, 0)),
      (copy theo, volunteering(theo, id, 3)),
      (copy maya, Server.families.set_lives(id_of(theo), :nearby)),
    ]

    simulate(only: [], () => {
      replies = tasks.map_index(changes.size, i => changes[i].0.post_call(changes[i].1))
      expect replies.all(reply => reply.status() == 200)
      steps = all_steps(maya, [id])
      expect suggestions(steps) == model(maya, steps, History { need_ids: [id] })
    })
  })
}

fn play_turns(first_need: Plan, turns: [Turn]) {
  play(() => {
    (maya, noor, theo) = three_siblings()
    family = [copy maya, noor, theo, admitted(maya, "Sam", :nearby)]
    var history = History { need_ids: [maya.send(Server.needs.add(first_need))] }
    for turn in turns {
      check_move(turn.move, family[turn.mover % 4], maya, edit history)
      check_move(:act(turn.step, turn.action), family[turn.presser % 4], maya, edit history)
    }
  })
}

fn check_move(move: Move, actor: TestClient, organizer: TestClient, edit history: History) {
  before = all_steps(organizer, history.need_ids)
  outcome = make_move(move, actor, organizer, edit history)
  after = all_steps(organizer, history.most_urgent_first())
  check_passes(after, history)
  match outcome {
    :shared_out_again => expect suggestions(after) == model(organizer, after, history)
    :suggestions_kept => check_kept(before, after)
  }

  check_duties(before, after, id_of(actor))
  check_screens(actor, after, history)
}

type Outcome = shared_out_again | suggestions_kept

fn make_move(
  move: Move,
  actor: TestClient,
  organizer: TestClient,
  edit history: History,
) -> Outcome {
  need_ids = copy history.need_ids
  match move {
    :add(first, second, size) => {
      added = plan("Errand", [("One", 10 * (size + 1), first), ("Two", 20, second)])
      history.need_ids.push(actor.send(Server.needs.add(added)))
    }
    :revise(need, step, revision) => {
      id = need_ids[need % need_ids.size]
      saved = actor.send(Server.needs.plan(id)) catch _ { return :suggestions_kept }
      at = step % saved.tasks.size
      (step_id, typed) = (all_steps(actor, [id])[at].id, revised(saved, at, revision))
      _ = actor.send(Server.needs.revise(id, Edit.of(saved, typed))) catch e { return refused(e) }
      if not typed.tasks.has(saved.tasks[at]) { history.passed_by[step_id] = [] }
      if revision is :set_day(day) { history.days[id] = day }
    }
    :call_off(need) => {
      actor.send(calling_off(actor, need_ids[need % need_ids.size])) catch e { return refused(e) }
    }
    :act(step, action) => return act(actor, edit history, step, action)
    :finish_in(pick, size) => {
      ready = all_steps(actor, need_ids).filter(step => step.actions.has(:finish))
      if ready.is_empty() { return :suggestions_kept }
      terms = ready[pick % ready.size].terms
      actor.send(Server.steps.finish(Seen.of(terms), 10 * (size + 1), ""))
      if terms.task.minutes == 10 * (size + 1) { return :suggestions_kept }
    }
    :undo_to(pick, size) => {
      done = all_steps(actor, need_ids).filter(step => step.status is :done(_, _, _))
      if done.is_empty() { return :suggestions_kept }
      step = done[pick % done.size]
      undoing = Server.steps.undo(Seen.of(step.terms), 10 * (size + 1))
      expect (refusal(actor, undoing) == "") == step.actions.has(:reopen)
      if not step.actions.has(:reopen) { return :suggestions_kept }
      _ = history.forgotten.swap_remove(step.id)
    }
    :record_in(pick, size) => {
      open = next_steps(all_steps(actor, need_ids)).filter(step => step.terms.holder_id is none)
      if open.is_empty() { return :suggestions_kept }
      step = open[pick % open.size]
      details = details_seen(actor, step.terms.need_id)
      actor.send(Server.steps.record(Seen.of(step.terms), details, 10 * (size + 1), ""))
      return outcome_of(:record, step, 10 * (size + 1))
    }
    :press_unoffered(pick, action) => {
      steps = all_steps(actor, need_ids).filter(step => not allows(step, action))
      if not steps.is_empty() {
        expect actor.send(call_for(action, actor, Seen.of(steps[pick % steps.size].terms))) fails e
          and e.kind is :invalid | :forbidden
      }

      return :suggestions_kept
    }
    :acknowledge(need) => {
      card = actor.send(Server.needs.one(need_ids[need % need_ids.size])) catch e {
        return refused(e)
      }

      actor.send(Server.notices.acknowledge(card.id, Seen.of(card.details)))
      return :suggestions_kept
    }
    :start_fresh_tally => {
      organizer.send(Server.balance.start_fresh_tally())
      done = all_steps(actor, need_ids).filter(step => step.status is :done(_, _, _))
      history.forgotten = Set.of(done.map(step => step.id))
    }
    :count_everything => {
      organizer.send(Server.balance.count_everything())
      history.forgotten = Set()
    }
    :move_house(lives) => organizer.send(Server.families.set_lives(id_of(actor), lives))
    :leave_and_return(is_removed) => {
      if id_of(actor) == id_of(organizer) {
        expect leave_and_return(actor, id_of(actor), organizer, is_removed) fails e
          and e.message == "Make someone else the organizer before you leave."
        return :suggestions_kept
      }

      leave_and_return(actor, id_of(actor), organizer, is_removed, lives: :nearby)
    }
    :restart => {
      kill()
      start([])
      return :suggestions_kept
    }
  }

  :shared_out_again
}

// Accepting is offered in place of volunteering, and comes to the same thing.
fn allows(step: StepCard, action: StepAction) -> Bool {
  step.actions.has(action) or (action is :volunteer and step.actions.has(:accept))
}

fn revised(saved: Plan, at: Size, revision: Revision) -> Plan {
  var typed = copy saved
  match revision {
    :resize(size) => typed.tasks[at].minutes = 10 * (size + 1)
    :reword(wording) => typed.tasks[at].title = "Wording {wording}"
    :relocate(place) => typed.tasks[at].place = place
    :put_last => {
      moved = typed.tasks.remove(at)
      typed.tasks.push(moved)
    }
    :rename_need => (typed.title, typed.notes) = ("Renamed", "It's become urgent.")
    :set_day(day) => typed.due = time.Date.parse(day.text)
  }

  typed
}

fn refused(error: calls.CallError) -> Outcome {
  expect error.kind is :invalid | :forbidden | :not_found
  :suggestions_kept
}

// Presses one of the buttons that the actor is offered, which has to work.
fn act(actor: TestClient, edit history: History, step_pick: Pick, action_pick: Pick) -> Outcome {
  offered = all_steps(actor, history.need_ids).filter(step => not step.actions.is_empty())
  if offered.is_empty() { return :suggestions_kept }
  step = offered[step_pick % offered.size]
  action = step.actions[action_pick % step.actions.size]
  actor.send(call_for(action, actor, Seen.of(step.terms)))
  if (action, step.status) is (:pass, :suggested(person)) | (:release, :accepted(person))
      and not history.passes_on(step).has(person.name) {
    history.passed_by.get_or_insert(step.id, []).push(person.name)
  }

  if action is :reopen { _ = history.forgotten.swap_remove(step.id) }
  outcome_of(action, step, step.terms.task.minutes)
}

// `minutes` is how long they say that the step took, if the action finishes it.
fn outcome_of(action: StepAction, step: StepCard, minutes: Int) -> Outcome {
  took_its_estimate = minutes == step.terms.task.minutes
  is_kept = match action {
    :accept => true
    :finish => took_its_estimate
    :record => took_its_estimate and step.status is :suggested(person) and person.is_me
    else => false
  }

  if is_kept { :suggestions_kept } else { :shared_out_again }
}

// A need that was called off may have gone.
fn all_steps(sibling: TestClient, need_ids: [Text]) -> List<StepCard> {
  var steps = List<StepCard>()
  for id in need_ids {
    need = sibling.send(Server.needs.one(id)) catch e {
      expect e.kind is :not_found
      continue
    }

    steps.extend(need.steps)
  }

  steps
}

// The name that each open step is suggested for, or "", by the step's id.
fn suggestions(steps: [StepCard]) -> Map<Text, Text> {
  Map.of(steps.filter(step => step.terms.holder_id is none), step => {
    (step.id, if step.status is :suggested(person) { person.name } else { "" })
  })
}

fn model(organizer: TestClient, steps: [StepCard], history: History) -> Map<Text, Text> {
  siblings = organizer.send(Server.families.roster()).siblings
  var totals = Map.of(siblings, it => (it.id, modeled_total(steps, it.id, history)))
  var expected = Map<Text, Text>()
  for place in [Place.in_person, :anywhere] {
    for step in steps.filter(it => it.terms.holder_id is none and it.terms.task.place == place) {
      able = siblings.filter(
        it => (place is :anywhere or it.lives is :nearby)
          and not history.passes_on(step).has(it.name)
      )
      lightest = able.sorted_by(it => (totals.get(it.id) else 0, it.lives is :nearby)).first()
      expected[step.id] = lightest?.name else ""
      if lightest is some(chosen) {
        totals.get_or_insert(chosen.id, 0) += step.terms.task.minutes
      }
    }
  }

  expected
}

fn modeled_total(steps: [StepCard], id: Str, history: History) -> Int {
  steps
    .filter(step => step.terms.holder_id == id and not history.forgotten.has(step.id))
    .sum(step => Int(step.terms.task.minutes))
}

fn check_passes(steps: [StepCard], history: History) {
  for step in steps {
    passed_by = history.passes_on(step)
    if step.status is :suggested(person) { expect not passed_by.has(person.name) }
    expect step.passed_by == if step.terms.holder_id is none { passed_by } else { [] }
  }
}

fn check_kept(before: [StepCard], after: [StepCard]) {
  for id, name in suggestions(after) { expect suggestions(before).get(id) == name }
}

fn check_duties(before: [StepCard], after: [StepCard], actor_id: Str) {
  for step in after {
    if step.terms.holder_id is some(holder_id) and holder_id != actor_id {
      expect before.any(earlier => earlier.terms == step.terms)
    }
  }
}

// The actor's own screens agree with the needs' screens.
fn check_screens(actor: TestClient, steps: [StepCard], history: History) {
  load = actor.send(Server.balance.loads()).first_where(it => it.person.is_me) else never
  expect load.done + load.accepted == modeled_total(steps, load.id, history)

  suggested = steps.filter(step => suggestions(steps).get(step.id) == load.person.name)
  expect load.suggested == suggested.sum(step => Int(step.terms.task.minutes))
  if load.lives is :far {
    expect suggested.all(step => step.terms.task.place is :anywhere)
  }

  share = actor.send(Server.my_share.share())
  expect share.suggested.map(it => it.step.id) == suggested.map(it => it.id)
  expect share.ready.map(it => it.step.id)
    == next_steps(steps).filter(it => it.terms.holder_id == load.id).map(it => it.id)

  waiting = steps.filter(it => it.status is :accepted(_) and not next_steps(steps).has(it))
  expect share.waiting.map(it => it.step.id)
    == waiting.filter(it => it.terms.holder_id == load.id).map(it => it.id)
  expect share.unclaimed.map(it => it.step.id)
    == steps.filter(it => it.status is :unclaimed).map(it => it.id)
}

// The first unfinished step of each need.
fn next_steps(steps: [StepCard]) -> List<StepCard> {
  var next = List<StepCard>()
  for step in steps.filter(it => it.status is not :done(_, _, _)) {
    if next.last()?.terms.need_id != step.terms.need_id { next.push(step) }
  }

  next
}
