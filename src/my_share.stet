// One sibling's part of the work, across all the needs.
import server/backend { User }
import ./access { Viewer }
import ./balance { Standing, Turn }
import ./cards { NeedCard, StepCard }
import ./eligibility
import ./fairness
import ./losses { LossCard }
import ./need { Details }
import ./notices { NoticeCard }
import ./rows { contents }
import ./rules
import ./state { State }

pub data Handoff { name: Text, note: Text }

// A step, with what its need says about it.
pub data Errand {
  step: StepCard,

  // The step that has to be done next, unless it's this one.
  waits_for: StepCard?,

  // The notes from the steps that are done.
  handoffs: List<Handoff>,

  // The running totals that its suggestion went by.
  standings: List<Standing>,
}

// `ready` and `waiting` are the steps that they've accepted. Nobody could take those in
// `unclaimed`, so everyone is shown them.
pub data Share {
  has_needs: Bool,
  details: Map<Text, Details>,  // of each need that's under way, by its id
  notices: List<NoticeCard>,
  losses: List<LossCard>,
  ready: List<Errand>,
  waiting: List<Errand>,
  suggested: List<Errand>,
  unclaimed: List<Errand>,
}

export query share(user: User, db: State) -> Share {
  // These two have the steps that they've accepted, and no others.
  claim if succeeds { lists_own_steps(db, user.id, result.ready, can_begin: true) }
  claim if succeeds {
    lists_own_steps(db, user.id, result.waiting, can_begin: false)
  }

  claim if succeeds { lists_own_notices(db, user.id, result.notices) }
  claim if succeeds {
    db.siblings.row(user.id) is some(reader)
      and losses.lists_own_losses(db, reader.family_id, user.id, result.losses)
  }

  // No step is suggested for someone who is too far away, or who has passed on it.
  claim if succeeds and eligibility.is_valid(db) {
    every errand in result.suggested { may_take(db, user.id, errand) }
  }

  viewer = access.viewer_for(db, user)
  turns = Map.of(balance.replay(db, viewer), turn => (turn.id, turn))
  needs = cards.unfinished(db, viewer)
  errands = errands_in(needs, turns)
  prove every errand in errands { is_saved(db, viewer, errand.step) }
  prove every errand in errands {
    if eligibility.is_valid(db) and errand.step.status is :suggested(person) and person.is_me {
      may_take(db, user.id, errand)
    }
  } by {
    own_suggestion_is_sound(db, viewer, errand)
  }

  prove has_every_duty(db, viewer, errands)
  (ready, waiting) = (accepted(errands, can_begin: true), accepted(errands, can_begin: false))
  proof own_steps_are_listed(db, viewer, errands, ready, can_begin: true)
  proof own_steps_are_listed(db, viewer, errands, waiting, can_begin: false)
  Share {
    has_needs: not needs.is_empty(),
    details: Map.of(needs, need => (need.id, need.details)),
    notices: needs.filter_map(need => need.notice),
    losses: losses.cards_for(db, viewer),
    ready,
    waiting,
    suggested: errands.filter(it => it.step.status is :suggested(person) and person.is_me),
    unclaimed: errands.filter(it => it.step.status is :unclaimed),
  }
}

fn accepted(errands: [Errand], can_begin: Bool) -> List<Errand> {
  errands.filter(it => is_own(it.step, can_begin))
}

fn is_own(step: StepCard, can_begin: Bool) -> Bool {
  step.status is :accepted(person) and person.is_me and step.can_begin == can_begin
}

fn errands_in(needs: [NeedCard], turns: Map<Text, Turn>) -> List<Errand> {
  claim every errand in result {
    any need in needs { need.steps.has(errand.step) }
  }

  claim every need in needs {
    every step in need.steps {
      any errand in result { errand.step == step }
    }
  }

  needs.flat_map(need => need.steps.map(step => errand(need, step, turns)))
}

fn errand(need: NeedCard, step: StepCard, turns: Map<Text, Turn>) -> Errand {
  Errand {
    step,
    waits_for: if step.can_begin { none } else { need.steps.first_where(it => it.can_begin) },
    handoffs: if step.can_begin { need.steps.filter_map(handoff) } else { [] },
    standings: turns.get(step.id)?.standings else [],
  }
}

fn handoff(step: StepCard) -> Handoff? {
  :done(by, _, note) = step.status else return none
  if note.is_blank() { none } else { Handoff { name: by.name, note } }
}

// ## What the claims mean

// The errands are exactly the sibling's accepted steps that can begin, or exactly those that can't.
spec fn lists_own_steps(db: State, user_id: Str, errands: [Errand], can_begin: Bool) -> Bool {
  sibling = db.siblings.row(user_id) else return false
  (every errand in errands {
    terms = errand.step.terms
    steps = rules.steps_in(db.needs.row((sibling.family_id, terms.need_id)))
    any at, step in steps {
      step.task == terms.task
        and step.progress == :accepted(user_id)
        and cards.is_next(steps, at) == can_begin
    }
  })
    and every need_id: Text {
      steps = rules.steps_in(db.needs.row((sibling.family_id, need_id)))
      every at, step in steps {
        if step.progress == :accepted(user_id) and cards.is_next(steps, at) == can_begin {
          any errand in errands {
            errand.step.terms.need_id == need_id and errand.step.terms.task == step.task
          }
        }
      }
    }
}

// Each card is one of the sibling's notices, and none is missing from a need that's under way.
spec fn lists_own_notices(db: State, user_id: Str, shown: [NoticeCard]) -> Bool {
  sibling = db.siblings.row(user_id) else return false
  (every card in shown {
    db.needs.row((sibling.family_id, card.need_id)) is some(stored)
      and notices.is_shown(user_id, card.need_id, contents(stored), card)
  })
    and every need_id: Text {
      if db.needs.row((sibling.family_id, need_id)) is some(stored)
          and (any step in contents(stored).steps { step.progress is not :done(_) })
          and (any saved in contents(stored).notices { saved.sibling_id == user_id }) {
        any card in shown { card.need_id == need_id }
      }
    }
}

spec fn may_take(db: State, user_id: Str, errand: Errand) -> Bool {
  sibling = db.siblings.row(user_id) else return false
  any step in rules.steps_in(db.needs.row((sibling.family_id, errand.step.terms.need_id))) {
    step.task == errand.step.terms.task
      and eligibility.could_take(db, sibling.family_id, user_id, step)
  }
}

spec fn is_saved(db: State, viewer: Viewer, card: StepCard) -> Bool {
  steps = rules.steps_in(db.needs.row((viewer.family_id, card.terms.need_id)))
  suggestions = fairness.suggestions_of(db, viewer.family_id)
  any at in 0..steps.size {
    cards.shows_step(db, viewer, suggestions, card.terms.need_id, steps, at, card)
  }
}

proof fn own_suggestion_is_sound(db: State, viewer: Viewer, errand: Errand) {
  require db.siblings.row(viewer.id)?.family_id == viewer.family_id,
    db.families.row(viewer.family_id) is not none
  require eligibility.is_valid(db), is_saved(db, viewer, errand.step)
  require errand.step.status is :suggested(person) and person.is_me
  claim may_take(db, viewer.id, errand)
}

spec fn has_every_duty(db: State, viewer: Viewer, errands: [Errand]) -> Bool {
  suggestions = fairness.suggestions_of(db, viewer.family_id)
  every need_id: Text {
    steps = rules.steps_in(db.needs.row((viewer.family_id, need_id)))
    every at, step in steps {
      if step.progress is :accepted(_) {
        any errand in errands {
          cards.shows_step(db, viewer, suggestions, need_id, steps, at, errand.step)
        }
      }
    }
  }
}

proof fn own_steps_are_listed(
  db: State,
  viewer: Viewer,
  errands: [Errand],
  own: [Errand],
  can_begin: Bool,
) {
  require db.siblings.row(viewer.id)?.family_id == viewer.family_id
  require every errand in errands { is_saved(db, viewer, errand.step) }
  require has_every_duty(db, viewer, errands)
  require own == errands.filter(it => is_own(it.step, can_begin))
  claim lists_own_steps(db, viewer.id, own, can_begin)
}
