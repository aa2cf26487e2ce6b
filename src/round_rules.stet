// The checks behind the rules about saved suggestions. They run on every save, beside the proof in
// fairness.stet's terms. Only rules call them, and they share no code with sharing.stet or
// rounds.stet.
import ./need { Step }
import ./rows { contents }
import ./sharing { Opening, Sharer, Suggestion }
import ./state { Round, State }

pub fn suggests_no_trip(db: State, family_id: Str) -> Bool {
  open_steps(db, family_id).all(((step, suggestion)) => {
    sharer_id = suggestion?.sharer_id else return true
    step.task.place is :anywhere or db.siblings.get(sharer_id)?.lives == :nearby
  })
}

// The round was made for these siblings, and for each open step as it is now.
pub fn is_up_to_date(db: State, family_id: Str) -> Bool {
  sharers = saved_round(db, family_id).sharers
  siblings = db.siblings.all_with_key(it => it.family, family_id).to_list()
  has_everyone = siblings.all(((id, sibling)) => {
    sharers.any(sharer => sharer.id == id and sharer.is_nearby == (sibling.lives is :nearby))
  })

  has_each_step = open_steps(db, family_id).all(((step, suggestion)) => {
    opening = suggestion?.opening else return false
    opening.minutes == step.task.minutes
      and opening.place == step.task.place
      and opening.passed_by == step.passed_by
  })

  has_everyone and sharers.size == siblings.size and has_each_step
}

// Each total that the round started from is what that sibling holds now, leaving out the
// suggestions that they've taken up since, which were already in their running total.
pub fn has_true_totals(db: State, family_id: Str) -> Bool {
  (round, steps) = (saved_round(db, family_id), steps_where(db, family_id, _ => true))
  tally_began = db.families.get(family_id)?.tally_began
  var held = Map<Text, Int>()
  for (step, suggestion) in steps {
    holder_id = step.holder() else continue
    is_forgotten = step.progress is :done(it) and tally_began is some(began) and it.at < began
    minutes: Int = if is_forgotten { 0 } else { step.task.minutes }
    if suggestion is some(taken_up) {
      if taken_up.sharer_id != holder_id or taken_up.opening.minutes != minutes { return false }
    } else {
      held.get_or_insert(holder_id, 0) += minutes
    }
  }

  // A suggestion for a step that has gone would swell someone's running total.
  steps.count(((_, suggestion)) => suggestion is not none) == round.suggestions.size
    and round.sharers.all(sharer => sharer.minutes == (held.get(sharer.id) else 0))
}

// Each suggestion names someone who could take the step, and whose running total was the lowest of
// all who could. It names nobody only if nobody could.
pub fn suggests_the_lightest(db: State, family_id: Str) -> Bool {
  round = saved_round(db, family_id)
  var running = copy round.sharers
  for Suggestion { opening, sharer_id } in round.suggestions {
    lowest = running.filter_map(it => total_if_able(it, opening)).min()
    if sharer_id is none {
      if lowest is none { continue } else { return false }
    }

    at = running.find_where(it => it.id == sharer_id) else return false
    if lowest is none or total_if_able(running[at], opening) != lowest { return false }
    running[at].minutes += opening.minutes
  }

  true
}

fn total_if_able(sharer: Sharer, opening: Opening) -> Int? {
  is_too_far = opening.place is :in_person and not sharer.is_nearby
  if is_too_far or opening.passed_by.has(sharer.id) { none } else { sharer.minutes }
}

// Each step that nobody has accepted, with what the round says of it.
fn open_steps(db: State, family_id: Str) -> List<(Step, Suggestion?)> {
  steps_where(db, family_id, step => step.progress is :open)
}

fn steps_where(
  db: State,
  family_id: Str,
  is_wanted: fn(Step) -> Bool,
) -> List<(Step, Suggestion?)> {
  suggestions = Map.of(saved_round(db, family_id).suggestions, it => {
    ((it.opening.need_id, it.opening.step_id), it)
  })

  db.needs.all().under(family_id).to_list().flat_map(((key, stored)) => {
    contents(stored).steps
      .filter(is_wanted)
      .map(step => (step, suggestions.get((key.1, step.task.id))))
  })
}

fn saved_round(db: State, family_id: Str) -> Round {
  stored = db.rounds.get(family_id) else return Round { sharers: [], suggestions: [] }
  contents(stored)
}
