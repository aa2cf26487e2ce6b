// Listing a family's routines, and adding, editing, skipping and stopping one.
import calls { Edit, Seen }
import time { Date }
import server/backend { Now, Tx, User }
import ./access { Viewer }
import ./appearing { Hold }
import ./routine { Interval, Routine, RoutinePlan, new_routine }
import ./routine_rules
import ./rows { contents }
import ./state { State }

const max_routines = 20

// The page passes this back with Skip or Stop, and the call is refused if any of it has changed.
pub data RoutineTerms { id: Text, next: Date, edits: Int }

pub data RoutineCard {
  key id: Text,
  terms: RoutineTerms,
  title: Text,
  interval: Interval,
  appears: Date,
  holds: List<Hold>,  // why it's held up, if it is
}

// They're listed by their next dates.
export query all(user: User, db: State, now: Now) -> List<RoutineCard> {
  viewer = access.viewer_for(db, user)
  routines = access.routines(db, viewer)

  // An open screen asks every few seconds, so the needs are only read if they could matter.
  is_any_due = routines.any(((_, saved)) => saved.due_at() <= now)
  under_way = if is_any_due { appearing.origins(access.needs(db, viewer)) } else { [] }
  cards = routines.map(((id, saved)) => RoutineCard {
    id,
    terms: terms_of(id, saved),
    title: saved.plan.title,
    interval: saved.plan.interval,
    appears: time.date(saved.due_at()),
    holds: if saved.due_at() <= now { appearing.holds(under_way, id) } else { [] },
  })

  cards.sorted_by(card => card.terms.next)
}

export query plan(user: User, db: State, id: Text) -> RoutinePlan {
  access.routine(db, access.viewer_for(db, user), id).plan
}

// Returns the new routine's id.
export mutation add(user: User, edit db: State, edit tx: Tx, plan: RoutinePlan) -> Text {
  viewer = access.viewer_for(db, user)
  if access.routines(db, viewer).size >= max_routines {
    fail calls.invalid("There are already {max_routines} routines. Stop one first.")
  }

  id = tx.new_id()
  if db.routines.has((viewer.family_id, id)) { panic("a new id is never in use") }
  access.put_routine(edit db, viewer, id, new_routine(plan, time.date(tx.now)))
  appearing.catch_up(edit db, edit tx, viewer)
  id
}

// The form has the next date, so it's also stale once a date has appeared, or been skipped.
export mutation revise(
  user: User,
  edit db: State,
  edit tx: Tx,
  id: Text,
  change: Edit<RoutinePlan>,
) -> RoutinePlan {
  claim if succeeds { routine_rules.keeps_dates(old db, db) }
  claim if succeeds { routine_rules.adds_only_new_dates(old db, db) }

  viewer = access.viewer_for(db, user)
  saved = access.routine(db, viewer, id)
  typed = change.over(saved.plan)
  access.put_routine(edit db, viewer, id, saved.revised(typed, time.date(tx.now)))
  spec edited = db
  appearing.catch_up(edit db, edit tx, viewer)
  proof routine_rules.catches_up_after_an_edit(old db, edited, db, viewer.family_id)
  access.routine(db, viewer, id).plan
}

export mutation skip(user: User, edit db: State, seen: Seen<RoutineTerms>) {
  claim if succeeds { is_current(old db, user.id, seen.value) }
  claim if succeeds { routine_rules.keeps_dates(old db, db) }

  viewer = access.viewer_for(db, user)
  skipped = as_seen(db, viewer, seen).moved_on()
    else fail calls.invalid("The calendar has no later date. Stop the routine instead.")
  access.put_routine(edit db, viewer, seen.value.id, skipped)
  prove routine_rules.lists_nothing(old db, db)
}

export mutation stop(user: User, edit db: State, seen: Seen<RoutineTerms>) {
  claim if succeeds { is_current(old db, user.id, seen.value) }

  viewer = access.viewer_for(db, user)
  _ = as_seen(db, viewer, seen)
  access.remove_routine(edit db, viewer, seen.value.id)
}

fn as_seen(db: State, viewer: Viewer, seen: Seen<RoutineTerms>) -> Routine {
  saved = access.routine(db, viewer, seen.value.id)
  message = "That routine or its next date has changed. Have another look."
  seen.check_unchanged(terms_of(seen.value.id, saved), message: message)
  saved
}

fn terms_of(id: Str, saved: Routine) -> RoutineTerms {
  RoutineTerms { id, next: saved.plan.next, edits: saved.edits }
}

// ## What the claims mean

// One of the user's family's routines has just this next date, and has had just this many edits.
spec fn is_current(db: State, user_id: Str, terms: RoutineTerms) -> Bool {
  sibling = db.siblings.row(user_id) else return false
  stored = db.routines.row((sibling.family_id, terms.id)) else return false
  saved = contents(stored)
  saved.plan.next == terms.next and saved.edits == terms.edits
}
