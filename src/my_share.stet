// One sibling's part of the work, across all the needs.
import time
import server/backend { User }
import ./access
import ./balance { Standing, Turn }
import ./cards { NeedCard, StepCard }
import ./state { State }

pub data Handoff { name: Text, note: Text }

// A step, with what its need says about it.
pub data Errand {
  step: StepCard,
  need_title: Text,
  due: time.Date?,

  // The step that has to be done next, unless it's this one.
  waits_for: StepCard?,

  // The notes from the steps that are done.
  handoffs: List<Handoff>,

  // The running totals that its suggestion went by.
  standings: List<Standing>,
}

// `ready` and `waiting` are the steps that they've accepted. Nobody could be asked to do those in
// `unclaimed`, so everyone is shown them.
pub data Share {
  has_needs: Bool,
  ready: List<Errand>,
  waiting: List<Errand>,
  suggested: List<Errand>,
  unclaimed: List<Errand>,
}

export query share(user: User, db: State) -> Share {
  viewer = access.viewer_for(db, user)
  turns = Map.of(balance.replay(db, viewer), turn => (turn.id, turn))
  needs = cards.unfinished(db, viewer)
  errands = needs.flat_map(need => need.steps.map(step => errand(need, step, turns)))
  accepted = errands.filter(it => it.step.status is :accepted(person) and person.is_me)
  Share {
    has_needs: not needs.is_empty(),
    ready: accepted.filter(it => it.step.can_begin),
    waiting: accepted.filter(it => not it.step.can_begin),
    suggested: errands.filter(it => it.step.status is :suggested(person) and person.is_me),
    unclaimed: errands.filter(it => it.step.status is :unclaimed),
  }
}

fn errand(need: NeedCard, step: StepCard, turns: Map<Text, Turn>) -> Errand {
  Errand {
    step,
    need_title: need.title,
    due: need.due,
    waits_for: if step.can_begin { none } else { need.steps.first_where(it => it.can_begin) },
    handoffs: if step.can_begin { need.steps.filter_map(handoff) } else { [] },
    standings: turns.get(step.id)?.standings else [],
  }
}

fn handoff(step: StepCard) -> Handoff? {
  :done(by, _, note) = step.status else return none
  if note.is_blank() { none } else { Handoff { name: by.name, note } }
}
