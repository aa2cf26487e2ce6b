// The tests behind the rules about saved suggestions. sharing.stet proves that a round is right
// when it's made, and these stop a change from leaving it behind.
import ./need { Step }
import ./rules
import ./sharing { Suggestion }
import ./state { Round, State }

// The families whose suggestions a change could have made wrong.
pub fn changed_families(before: State, after: State) -> List<Text> {
  var ids = List<Text>()
  _ = after.rounds.all_changes(before.rounds, (id, _, _) => note(edit ids, id))
  _ = after.needs.all_changes(before.needs, (key, _, _) => note(edit ids, key.0))
  _ = after.siblings.all_changes(before.siblings, (_, was, now) => {
    note(edit ids, was?.family_id else now?.family_id else "")
  })

  ids
}

// Returns true, so that the walk goes on.
fn note(edit ids: List<Text>, id: Str) -> Bool {
  if not ids.has(id) { ids.push(id) }
  true
}

pub fn asks_nobody_to_travel(db: State, family_id: Str) -> Bool {
  open_steps(db, family_id).all(((step, suggestion)) => {
    sharer_id = suggestion?.sharer_id else return true
    step.task.place is :anywhere or db.siblings.get(sharer_id)?.lives == :nearby
  })
}

// The round was made for these siblings, and for each open step as it is now.
pub fn is_up_to_date(db: State, family_id: Str) -> Bool {
  sharers = saved_round(db, family_id).sharers
  siblings = db.siblings.all_with_key(it => it.family, family_id).to_list()
  has_everyone = siblings.all(((id, sibling)) => {
    sharers.any(sharer => sharer.id == id and sharer.is_nearby == (sibling.lives is :nearby))
  })

  has_each_step = open_steps(db, family_id).all(((step, suggestion)) => {
    opening = suggestion?.opening else return false
    opening.minutes == step.task.minutes
      and opening.place == step.task.place
      and opening.passed_by == step.passed_by
  })

  has_everyone and sharers.size == siblings.size and has_each_step
}

// Each step that nobody has accepted, with what the round says of it.
pub fn open_steps(db: State, family_id: Str) -> List<(Step, Suggestion?)> {
  suggestions = Map.of(saved_round(db, family_id).suggestions, it => {
    ((it.opening.need_id, it.opening.step_id), it)
  })

  db.needs.all().under(family_id).to_list().flat_map(((key, stored)) => {
    open = rules.need_in(stored).steps.filter(step => step.progress is :open)
    open.map(step => (step, suggestions.get((key.1, step.task.id))))
  })
}

fn saved_round(db: State, family_id: Str) -> Round {
  stored = db.rounds.get(family_id) else return Round { sharers: [], suggestions: [] }
  rules.round_in(stored)
}
