// What it means for a family's suggestions to be right, in terms of the saved rows. Only claims use
// these. They repeat rounds.stet on purpose, so that one slip can't get into both.
import ./need { Need, Step, Task }
import ./rows { contents }
import ./sharing { Opening, Suggestion }
import ./state { Round, Sibling, State }

// After a change, each family has a fresh round, unless the change left its round as right as it
// was.
pub spec fn keeps_rounds_right(before: State, after: State) -> Bool {
  every family_id: Text {
    after.families.row(family_id) is none
      or is_fresh(after, family_id)
      or needs_no_new_round(before, after, family_id)
  }
}

// The saved round is the one that the brief asks for, given the family's rows as they are now.
pub spec fn is_fresh(db: State, family_id: Str) -> Bool {
  opaque
  any siblings: List<(Text, Sibling)>, needs: List<(Text, Need)> {
    is_made_from(db, family_id, siblings, needs)
  }
}

pub spec fn is_made_from(
  db: State,
  family_id: Str,
  siblings: [(Text, Sibling)],
  needs: [(Text, Need)],
) -> Bool {
  stored = db.rounds.row(family_id) else return false
  family = db.families.row(family_id) else return false
  lists_the_siblings(db, family_id, siblings)
    and lists_the_needs(db, family_id, needs)
    and is_most_urgent_first(needs)
    and is_right(contents(stored), siblings, needs, family.tally_began)
}

// The round starts from the true totals, has every open step, and gives each to the lowest total.
pub spec fn is_right(
  round: Round,
  siblings: [(Text, Sibling)],
  needs: [(Text, Need)],
  tally_began: Moment?,
) -> Bool {
  opaque
  round.sharers.size == siblings.size
    and (every i, sharer in round.sharers {
      sharer.id == siblings[i].0
        and sharer.is_nearby == (siblings[i].1.lives is :nearby)
        and sharer.minutes == true_total(needs, sharer.id, tally_began)
    })
    and sharing.is_shared_fairly(round.sharers, open_steps(needs), round.suggestions)
}

// ## Changes that need no new round

// The family has the same round, tally, siblings and needs, but for steps that followed the round.
pub spec fn needs_no_new_round(before: State, after: State, family_id: Str) -> Bool {
  was_family = before.families.row(family_id) else return false
  identical(before.rounds.row(family_id), after.rounds.row(family_id))
    and after.families.row(family_id)?.tally_began == was_family.tally_began
    and (every id: Text {
      (was, now) = (before.siblings.row(id), after.siblings.row(id))
      was == now or (was?.family_id != family_id and now?.family_id != family_id)
    })
    and every id: Text {
      identical(before.needs.row((family_id, id)), after.needs.row((family_id, id)))
        or follows_the_round(before, after, family_id, id)
    }
}

pub spec fn follows_the_round(before: State, after: State, family_id: Str, need_id: Str) -> Bool {
  was_row = before.needs.row((family_id, need_id)) else return false
  now_row = after.needs.row((family_id, need_id)) else return false
  (was, now) = (contents(was_row), contents(now_row))
  was.due == now.due and was.steps.size == now.steps.size and every i, step in now.steps {
    step == was.steps[i] or moves_no_total(before, family_id, need_id, was.steps[i], step)
  }
}

// A step has been accepted by whoever it was suggested for, or finished in the time estimated, or
// both at once.
spec fn moves_no_total(db: State, family_id: Str, need_id: Str, was: Step, now: Step) -> Bool {
  tally_began = db.families.row(family_id)?.tally_began
  was.task == now.task and match (was.progress, now.progress) {
    (:open, :accepted(by)) => is_suggested_for(db, family_id, need_id, now.task.id, by)
    (:open, :done(it)) => is_suggested_for(db, family_id, need_id, now.task.id, it.by)
      and credit(now, it.by, tally_began) == now.task.minutes
    (:accepted(by), :done(_)) => credit(now, by, tally_began) == credit(was, by, tally_began)
    else => false
  }
}

pub spec fn is_suggested_for(
  db: State,
  family_id: Str,
  need_id: Str,
  step_id: Int,
  id: Str,
) -> Bool {
  any made in suggestions_of(db, family_id) {
    made.opening.need_id == need_id and made.opening.step_id == step_id and made.sharer_id == id
  }
}

pub spec fn suggestions_of(db: State, family_id: Str) -> List<Suggestion> {
  stored = db.rounds.row(family_id) else return []
  contents(stored).suggestions
}

pub spec fn is_about(made: Suggestion, need_id: Str, step: Step) -> Bool {
  made.opening.need_id == need_id and made.opening.step_id == step.task.id
}

// ## Totals

pub spec fn true_total(needs: [(Text, Need)], sibling_id: Str, tally_began: Moment?) -> Int {
  needs.sum(((_, need)) => need.steps.sum(step => credit(step, sibling_id, tally_began)))
}

// An accepted step always counts, and a finished one does unless it was done before the tally.
pub spec fn credit(step: Step, sibling_id: Str, tally_began: Moment?) -> Int {
  counts = match step.progress {
    :open => false
    :accepted(by) => by == sibling_id
    :done(it) => it.by == sibling_id and not (tally_began is some(began) and it.at < began)
  }

  if counts { step.task.minutes } else { 0 }
}

// ## Steps, siblings and needs

pub spec fn open_steps(needs: [(Text, Need)]) -> List<Opening> {
  needs.flat_map(((need_id, need)) => {
    need.steps.filter(step => step.progress is :open).map(step => opening_for(need_id, step))
  })
}

pub spec fn opening_for(need_id: Text, step: Step) -> Opening {
  Task { id, minutes, place, .. } = step.task
  Opening { need_id, step_id: id, minutes, place, passed_by: step.passed_by }
}

// Each of the family's siblings once, and nobody else, in the order that they joined.
pub spec fn lists_the_siblings(db: State, family_id: Str, siblings: [(Text, Sibling)]) -> Bool {
  opaque
  (every (id, sibling) in siblings {
    sibling.family_id == family_id and db.siblings.row(id) == sibling
  })
    and (every id: Text {
      if db.siblings.row(id) is some(sibling) and sibling.family_id == family_id {
        siblings.has((id, sibling))
      }
    })
    and every j in 0..siblings.size {
      every i in 0..j {
        siblings[i].0 != siblings[j].0 and siblings[i].1.joined <= siblings[j].1.joined
      }
    }
}

// Each of the family's needs, and no others.
pub spec fn lists_the_needs(db: State, family_id: Str, needs: [(Text, Need)]) -> Bool {
  opaque
  (every (id, need) in needs {
    db.needs.row((family_id, id)) is some(stored) and contents(stored) == need
  })
    and every id: Text {
      if db.needs.row((family_id, id)) is some(stored) { needs.has((id, contents(stored))) }
    }
}

// An older need has a lower id.
pub spec fn is_oldest_first(needs: [(Text, Need)]) -> Bool {
  opaque
  every j in 0..needs.size {
    every i in 0..j { needs[i].0 < needs[j].0 }
  }
}

pub spec fn is_most_urgent_first(needs: [(Text, Need)]) -> Bool {
  opaque
  every j in 0..needs.size {
    every i in 0..j { comes_before(needs[i], needs[j]) }
  }
}

// The soonest date comes first, and needs with no date come last. The older of two wins a tie.
spec fn comes_before(first: (Text, Need), second: (Text, Need)) -> Bool {
  if first.1.due == second.1.due { return first.0 < second.0 }
  first.1.due is some(day) and (second.1.due is not some(other_day) or day < other_day)
}
