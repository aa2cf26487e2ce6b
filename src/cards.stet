// Needs and steps as the page is sent them.
import ./access { StepAction, Viewer }
import ./account
import ./eligibility
import ./fairness
import ./need { Details, Need, Step, Task }
import ./notices { NoticeCard }
import ./planning
import ./rounds
import ./rows { contents }
import ./rules
import ./sharing { Suggestion }
import ./state { Round, State }

// All that a decision about a step depends on. The page passes it back, and the call is refused if
// any of it has changed.
pub data StepTerms { need_id: Text, task: Task, holder_id: Text? }

pub data Person { name: Text, is_me: Bool }

pub type Status =
  | unclaimed
  | suggested(Person)
  | accepted(Person)
  | done(by: Person, at: Moment, note: Text)

pub data StepCard {
  key id: Text,
  terms: StepTerms,
  status: Status,
  can_begin: Bool,
  passed_by: List<Text>,

  // Whether it's in person, and has been accepted by someone who lives far away.
  needs_a_trip: Bool,

  // Whether it's in person, and the viewer lives far away.
  is_out_of_reach: Bool,

  // Whether the viewer has to leave it as it is when they edit the need.
  is_locked: Bool,
  actions: List<StepAction>,
}

pub data NeedCard {
  key id: Text,
  details: Details,
  notice: NoticeCard?,  // the viewer's own
  steps: List<StepCard>,
  is_finished: Bool,
  is_called_off: Bool,
  is_from_routine: Bool,
  may_call_off: Bool,
}

pub fn terms_of(need_id: Str, step: Step) -> StepTerms {
  StepTerms { need_id, task: step.task, holder_id: step.holder() }
}

pub fn step_id(need_id: Str, step: Step) -> Text { "{need_id}/{step.task.id}" }

// The needs that are under way, most urgent first.
pub fn unfinished(db: State, viewer: Viewer) -> List<NeedCard> {
  claim if succeeds {
    every card in result {
      shows_need(db, viewer, card) and has_own_notice(db, viewer.family_id, viewer.id, card)
    }
  }

  claim if succeeds {
    every id: Text {
      if (any step in rules.steps_in(db.needs.row((viewer.family_id, id))) {
        step.progress is not :done(_)
      }) {
        any card in result { card.id == id }
      }
    }
  }

  round = access.round(db, viewer)
  needs = access.needs(db, viewer).filter(((_, need)) => not need.is_finished())
  rounds.by_urgency(needs).map(((id, need)) => need_card(db, viewer, round, id, need))
}

pub fn need_card(db: State, viewer: Viewer, round: Round, id: Str, need: Need) -> NeedCard {
  proved require round.suggestions == fairness.suggestions_of(db, viewer.family_id)
  proved require need.steps == rules.steps_in(db.needs.row((viewer.family_id, id)))
  claim if succeeds { result.id == id and shows_need(db, viewer, result) }
  claim if succeeds { notices.is_shown(viewer.id, id, need, result.notice) }

  NeedCard {
    id,
    details: need.details(),
    notice: notices.card_for(viewer.id, id, need),
    steps: List.filled_by(need.steps.size, at => step_card(db, viewer, round, id, need, at)),
    is_finished: need.is_finished(),
    is_called_off: need.is_called_off,
    is_from_routine: need.routine_id is not none,
    may_call_off: not need.is_finished() and access.may_call_off(viewer, need),
  }
}

fn step_card(
  db: State,
  viewer: Viewer,
  round: Round,
  need_id: Str,
  need: Need,
  at: Size,
) -> StepCard {
  claim if succeeds {
    shows_step(db, viewer, round.suggestions, need_id, need.steps, at, result)
  }

  step = need.steps[at]
  suggested_id = rounds.suggested_for(round, need_id, step.task.id)
  StepCard {
    id: step_id(need_id, step),
    terms: terms_of(need_id, step),
    status: status_of(db, viewer, step, suggested_id),
    can_begin: need.can_begin(at),
    passed_by: if step.progress is :open {
      step.passed_by.map(id => account.name_in(db, viewer.family_id, id))
    } else {
      []
    },
    needs_a_trip: step.progress is :accepted(by) and is_too_far(db, viewer, step, by),
    is_out_of_reach: is_too_far(db, viewer, step, viewer.id),
    is_locked: planning.is_locked(step, viewer.id),
    actions: access.step_actions(viewer, need, at, suggested_id),
  }
}

fn is_too_far(db: State, viewer: Viewer, step: Step, sibling_id: Str) -> Bool {
  step.task.place is :in_person and access.sibling(db, viewer, sibling_id).lives is :far
}

fn status_of(db: State, viewer: Viewer, step: Step, suggested_id: Text?) -> Status {
  match step.progress {
    :open => if suggested_id is some(id) { :suggested(person(db, viewer, id)) } else { :unclaimed }
    :accepted(by) => :accepted(person(db, viewer, by))
    :done(it) => :done(person(db, viewer, it.by), it.at, it.note)
  }
}

pub fn person(db: State, viewer: Viewer, id: Str) -> Person {
  Person { name: account.name_in(db, viewer.family_id, id), is_me: id == viewer.id }
}

// ## What the claims mean

// Whoever the card says that a step is suggested for could take that step.
pub spec fn suggests_only_the_able(db: State, user_id: Str, card: NeedCard) -> Bool {
  reader = db.siblings.row(user_id) else return false
  steps = rules.steps_in(db.needs.row((reader.family_id, card.id)))
  every at, shown in card.steps {
    if shown.status is :suggested(person) {
      steps.get(at) is some(step) and shown.terms.task == step.task and any id: Text {
        names(db, reader.family_id, user_id, person, id)
          and eligibility.could_take(db, reader.family_id, id, step)
      }
    }
  }
}

pub proof fn shown_suggestions_are_sound(db: State, viewer: Viewer, card: NeedCard) {
  require db.siblings.row(viewer.id)?.family_id == viewer.family_id,
    db.families.row(viewer.family_id) is not none
  require shows_need(db, viewer, card)
  claim if eligibility.is_valid(db) { suggests_only_the_able(db, viewer.id, card) }
}

pub spec fn has_own_notice(db: State, family_id: Str, user_id: Str, card: NeedCard) -> Bool {
  stored = db.needs.row((family_id, card.id)) else return false
  notices.is_shown(user_id, card.id, contents(stored), card.notice)
}

// The card has each step of a saved need of this family's.
pub spec fn shows_need(db: State, viewer: Viewer, card: NeedCard) -> Bool {
  steps = rules.steps_in(db.needs.row((viewer.family_id, card.id)))
  suggestions = fairness.suggestions_of(db, viewer.family_id)
  card.steps.size == steps.size and every at, shown in card.steps {
    shows_step(db, viewer, suggestions, card.id, steps, at, shown)
  }
}

pub spec fn shows_step(
  db: State,
  viewer: Viewer,
  suggestions: [Suggestion],
  need_id: Str,
  steps: [Step],
  at: Int,
  card: StepCard,
) -> Bool {
  step = steps.get(at) else return false
  card.terms.need_id == need_id
    and (every i, name in card.passed_by {
      step.passed_by.get(i) is some(id) and rules.name_seen(db, viewer.family_id, id) == name
    })
    and card.terms.task == step.task
    and card.can_begin == is_next(steps, at)
    and match card.status {
      :unclaimed => step.progress is :open
        and ((every made in suggestions { not fairness.is_about(made, need_id, step) })
          or any made in suggestions {
            fairness.is_about(made, need_id, step) and made.sharer_id is none
          })
      :suggested(person) => step.progress is :open and any made in suggestions {
        fairness.is_about(made, need_id, step)
          and made.sharer_id is some(id)
          and names(db, viewer.family_id, viewer.id, person, id)
      }
      :accepted(person) =>
        step.progress is :accepted(by) and names(db, viewer.family_id, viewer.id, person, by)
      :done(person, _, _) =>
        step.progress is :done(it) and names(db, viewer.family_id, viewer.id, person, it.by)
    }
}

pub spec fn is_next(steps: [Step], at: Int) -> Bool {
  0 <= at < steps.size
    and steps[at].progress is not :done(_)
    and every earlier in steps[..at] { earlier.progress is :done(_) }
}

pub spec fn names(db: State, family_id: Str, user_id: Str, person: Person, id: Str) -> Bool {
  rules.name_seen(db, family_id, id) == person.name and person.is_me == (id == user_id)
}
