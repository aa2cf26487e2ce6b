// Proves that a step is never suggested for someone who couldn't take it. State.rules keeps this
// true of the saved rows, and cards.stet carries it to the screens.
import ./fairness { is_about, suggestions_of }
import ./need { Need, Step }
import ./rules
import ./state { Round, Sibling, State }

pub spec fn is_valid(db: State) -> Bool {
  opaque
  (every key: (Text, Text) { rules.has_distinct_ids(rules.steps_in(db.needs.row(key))) })
    and every family_id: Text {
      db.families.row(family_id) is none or suggests_only_the_able(db, family_id)
    }
}

pub spec fn suggests_only_the_able(db: State, family_id: Str) -> Bool {
  is_within_reach(db, family_id) and every need_id: Text {
    every step in rules.steps_in(db.needs.row((family_id, need_id))) {
      every made in suggestions_of(db, family_id) {
        if step.progress is :open and is_about(made, need_id, step) and made.sharer_id is some(id) {
          could_take(db, family_id, id, step)
        }
      }
    }
  }
}

// This also covers the suggestions that have been accepted since the round was made.
pub spec fn is_within_reach(db: State, family_id: Str) -> Bool {
  every made in suggestions_of(db, family_id) {
    if made.sharer_id is some(id) {
      db.siblings.row(id) is some(sibling)
        and sibling.family_id == family_id
        and (made.opening.place is :anywhere or sibling.lives is :nearby)
    }
  }
}

// They're in the family, live nearby if it's done in person, and haven't passed on it.
pub spec fn could_take(db: State, family_id: Str, id: Str, step: Step) -> Bool {
  sibling = db.siblings.row(id) else return false
  sibling.family_id == family_id
    and (step.task.place is :anywhere or sibling.lives is :nearby)
    and not step.passed_by.has(id)
}

pub proof fn is_valid_at_first() { claim is_valid(State {}) }

pub proof fn stays_valid(before: State, after: State) {
  require fairness.keeps_rounds_right(before, after)
  require every key: (Text, Text) {
    rules.keeps_ids_distinct(
      rules.steps_in(before.needs.row(key)),
      rules.steps_in(after.needs.row(key)),
    )
  }

  claim if is_valid(before) { is_valid(after) }

  prove every family_id: Text {
    if is_valid(before) and after.families.row(family_id) is not none {
      suggests_only_the_able(after, family_id)
    }
  } by {
    if fairness.is_fresh(after, family_id) {
      fresh_round_suggests_the_able(after, family_id)
    } else {
      kept_round_suggests_the_able(before, after, family_id)
    }
  }
}

proof fn fresh_round_suggests_the_able(db: State, family_id: Str) {
  require fairness.is_fresh(db, family_id)
  require every key: (Text, Text) { rules.has_distinct_ids(rules.steps_in(db.needs.row(key))) }
  claim suggests_only_the_able(db, family_id)

  prove every siblings: List<(Text, Sibling)>, needs: List<(Text, Need)> {
    if fairness.is_made_from(db, family_id, siblings, needs) {
      suggests_only_the_able(db, family_id)
    }
  } by {
    right_round_suggests_the_able(db, family_id, siblings, needs)
  }
}

proof fn right_round_suggests_the_able(
  db: State,
  family_id: Str,
  siblings: [(Text, Sibling)],
  needs: [(Text, Need)],
) {
  require fairness.is_made_from(db, family_id, siblings, needs)
  require every key: (Text, Text) { rules.has_distinct_ids(rules.steps_in(db.needs.row(key))) }
  claim suggests_only_the_able(db, family_id)

  prove every made in suggestions_of(db, family_id) { fairness.open_steps(needs).has(made.opening) }
  prove every opening in fairness.open_steps(needs) {
    any step in rules.steps_in(db.needs.row((family_id, opening.need_id))) {
      opening == fairness.opening_for(opening.need_id, step)
    }
  }

  prove every made in suggestions_of(db, family_id) {
    if made.sharer_id is some(id) {
      not made.opening.passed_by.has(id)
        and db.siblings.row(id) is some(sibling)
        and sibling.family_id == family_id
        and (made.opening.place is :anywhere or sibling.lives is :nearby)
    }
  }
}

proof fn kept_round_suggests_the_able(before: State, after: State, family_id: Str) {
  require fairness.needs_no_new_round(before, after, family_id)
  require suggests_only_the_able(before, family_id)
  claim suggests_only_the_able(after, family_id)
}
