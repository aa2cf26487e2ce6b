// Plays random family histories against the real server, and after each move compares what it shows
// with a plain model of the brief. The model shares no code with sharing.stet or rounds.stet.
import calls { Edit, Seen }
import server/scenarios { TestClient, kill, start }
import ./balance
import ./cards { StepCard }
import ./families
import ./helpers { admitted, calling_off, furnace, id_of, plan, three_siblings }
import ./main { play }
import ./my_share
import ./needs
import ./sharing { Place }
import ./state { Lives }
import ./steps { call_for }

with scenarios

type Pick = Int where 0 <= it <= 11

// A move's numbers choose among whatever there is at the time.
type Move =
  | add(first: Place, second: Place, size: Pick)
  | resize(need: Pick, step: Pick, size: Pick)
  | call_off(need: Pick)
  | act(step: Pick, action: Pick)
  | move_house(Lives)
  | restart

// Each turn has someone make a move, and then someone press a step's button.
data Turn { mover: Pick, move: Move, presser: Pick, step: Pick, action: Pick }

test "suggestions follow the brief, and nobody gets a duty unasked" (turns: [Turn; 16]) {
  set_time_limit(5m)
  play(() => {
    (maya, noor, theo) = three_siblings()
    family = [copy maya, noor, theo, admitted(maya, "Sam", :nearby)]
    var need_ids: List<Text> = [maya.send(Server.needs.add(furnace()))]
    for turn in turns {
      check_move(turn.move, family[turn.mover % 4], maya, edit need_ids)
      check_move(:act(turn.step, turn.action), family[turn.presser % 4], maya, edit need_ids)
    }
  })
}

fn check_move(move: Move, actor: TestClient, organizer: TestClient, edit need_ids: List<Text>) {
  before = all_steps(organizer, need_ids)
  outcome = make_move(move, actor, organizer, edit need_ids)
  after = all_steps(organizer, need_ids)
  match outcome {
    :shared_out_again => expect suggestions(after) == model(organizer, after)
    :suggestions_kept => check_kept(before, after)
  }

  check_duties(before, after, id_of(actor))
  check_screens(actor, after)
}

type Outcome = shared_out_again | suggestions_kept

fn make_move(
  move: Move,
  actor: TestClient,
  organizer: TestClient,
  edit need_ids: List<Text>,
) -> Outcome {
  match move {
    :add(first, second, size) => {
      added = plan("Errand", [("One", 10 * (size + 1), first), ("Two", 20, second)])
      need_ids.push(actor.send(Server.needs.add(added)))
    }
    :resize(need, step, size) => {
      id = need_ids[need % need_ids.size]
      saved = actor.send(Server.needs.plan(id)) catch _ { return :suggestions_kept }
      var resized = copy saved
      resized.tasks[step % saved.tasks.size].minutes = 10 * (size + 1)
      _ = actor.send(Server.needs.revise(id, Edit.of(saved, resized))) catch e { return refused(e) }
    }
    :call_off(need) => {
      actor.send(calling_off(actor, need_ids[need % need_ids.size])) catch e { return refused(e) }
    }
    :act(step, action) => return act(actor, need_ids, step, action)
    :move_house(lives) => organizer.send(Server.families.set_lives(id_of(actor), lives))
    :restart => {
      kill()
      start([])
      return :suggestions_kept
    }
  }

  :shared_out_again
}

fn refused(error: calls.CallError) -> Outcome {
  expect error.kind is :invalid | :forbidden | :not_found
  :suggestions_kept
}

// Presses one of the buttons that the actor is offered, which has to work.
fn act(actor: TestClient, need_ids: [Text], step_pick: Pick, action_pick: Pick) -> Outcome {
  offered = all_steps(actor, need_ids).filter(step => not step.actions.is_empty())
  if offered.is_empty() { return :suggestions_kept }
  step = offered[step_pick % offered.size]
  action = step.actions[action_pick % step.actions.size]
  actor.send(call_for(action, Seen.of(step.terms)))
  if action is :accept | :finish { :suggestions_kept } else { :shared_out_again }
}

// A need that was called off may have gone.
fn all_steps(sibling: TestClient, need_ids: [Text]) -> List<StepCard> {
  var steps = List<StepCard>()
  for id in need_ids {
    need = sibling.send(Server.needs.one(id)) catch e {
      expect e.kind is :not_found
      continue
    }

    steps.extend(need.steps)
  }

  steps
}

// The name that each open step is suggested for, or "", by the step's id.
fn suggestions(steps: [StepCard]) -> Map<Text, Text> {
  Map.of(steps.filter(step => step.terms.holder_id is none), step => {
    (step.id, if step.status is :suggested(person) { person.name } else { "" })
  })
}

fn model(organizer: TestClient, steps: [StepCard]) -> Map<Text, Text> {
  siblings = organizer.send(Server.families.roster()).siblings
  var totals = Map.of(siblings, it => (it.id, minutes_held(steps, it.id)))
  var expected = Map<Text, Text>()
  for place in [Place.in_person, :anywhere] {
    for step in steps.filter(it => it.terms.holder_id is none and it.terms.task.place == place) {
      able = siblings.filter(
        it => (place is :anywhere or it.lives is :nearby) and not step.passed_by.has(it.name)
      )
      lightest = able.sorted_by(it => (totals.get(it.id) else 0, it.lives is :nearby)).first()
      expected[step.id] = lightest?.name else ""
      if lightest is some(chosen) {
        totals.get_or_insert(chosen.id, 0) += step.terms.task.minutes
      }
    }
  }

  expected
}

fn minutes_held(steps: [StepCard], id: Str) -> Int {
  steps.filter(step => step.terms.holder_id == id).sum(step => Int(step.terms.task.minutes))
}

fn check_kept(before: [StepCard], after: [StepCard]) {
  for id, name in suggestions(after) { expect suggestions(before).get(id) == name }
}

fn check_duties(before: [StepCard], after: [StepCard], actor_id: Str) {
  for step in after {
    if step.terms.holder_id is some(holder_id) and holder_id != actor_id {
      expect before.any(earlier => earlier.terms == step.terms)
    }
  }
}

// The actor's own screens agree with the needs' screens.
fn check_screens(actor: TestClient, steps: [StepCard]) {
  load = actor.send(Server.balance.loads()).first_where(it => it.person.is_me) else never
  expect load.done + load.accepted == minutes_held(steps, load.id)

  suggested = steps.filter(step => suggestions(steps).get(step.id) == load.person.name)
  expect load.suggested == suggested.sum(step => Int(step.terms.task.minutes))
  if load.lives is :far {
    expect suggested.all(step => step.terms.task.place is :anywhere)
  }

  share = actor.send(Server.my_share.share())
  expect share.suggested.map(it => it.step.id) == suggested.map(it => it.id)
  expect share.ready.map(it => it.step.id)
    == next_steps(steps).filter(it => it.terms.holder_id == load.id).map(it => it.id)
}

// The first unfinished step of each need.
fn next_steps(steps: [StepCard]) -> List<StepCard> {
  var next = List<StepCard>()
  for step in steps.filter(it => it.status is not :done(_, _, _)) {
    if next.last()?.terms.need_id != step.terms.need_id { next.push(step) }
  }

  next
}
