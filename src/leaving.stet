// Leaving a family, and handing it on or closing it.
import calls
import server/backend { Tx, User }
import ./access { Viewer }
import ./account
import ./duties { only_releases }
import ./notices
import ./rounds
import ./rows { contents }
import ./rules
import ./state { Family, State }

export mutation hand_over(user: User, edit db: State, id: Text) {
  organizer = access.organizer_for(db, user)
  _ = access.sibling(db, organizer, id)
  db.families.put(organizer.family_id, Family { ..access.family(db, organizer), organizer_id: id })
}

export mutation leave(user: User, edit db: State, edit tx: Tx) {
  viewer = access.viewer_for(db, user)
  take_out(edit db, edit tx, viewer, viewer.id)
}

export mutation remove(user: User, edit db: State, edit tx: Tx, id: Text) {
  organizer = access.organizer_for(db, user)
  _ = access.sibling(db, organizer, id)
  take_out(edit db, edit tx, organizer, id)
}

// What they've done stays in their name, and what they hadn't finished is shared out again.
fn take_out(edit db: State, edit tx: Tx, viewer: Viewer, id: Str) {
  if access.family(db, viewer).organizer_id == id {
    fail calls.invalid("Make someone else the organizer before you leave.")
  }

  release_steps_of(edit db, viewer, id)
  db.siblings.remove(id)
  _ = db.losses.remove_range(:under((viewer.family_id, id)))
  db.parting_names.put((viewer.family_id, id), account.name_of(db, id))
  tx.withhold_stored_responses(id)
  rounds.renew(edit db, viewer)
}

fn release_steps_of(edit db: State, viewer: Viewer, id: Str) {
  claim identical(db, State { ..old db, needs: db.needs })
  claim only_released(old db, db, viewer.family_id, id)
  claim rules.keeps_all_notices(old db, db)

  for (_, need_id) in access.need_keys(db, viewer) {
    invariant identical(db, State { ..old db, needs: db.needs })
    invariant only_released(old db, db, viewer.family_id, id)
    invariant rules.keeps_all_notices(old db, db)

    need = access.need(db, viewer, need_id)
    if not need.is_finished() {
      released = notices.after_step_change(duties.without(need, id))
      spec at_first = rules.steps_in((old db).needs.row((viewer.family_id, need_id)))
      prove only_releases(at_first, released.steps, id)
      prove (old db).needs.row((viewer.family_id, need_id)) is some(first)
        and rules.keeps_notices(contents(first), released)
      access.put_need(edit db, viewer, need_id, released)
    }
  }
}

// Only this family's needs differ, and only by the release of this sibling's steps.
spec fn only_released(before: State, after: State, family_id: Str, id: Str) -> Bool {
  every key: (Text, Text) {
    (was, now) = (before.needs.row(key), after.needs.row(key))
    identical(was, now)
      or (key.0 == family_id
        and now?.owner == family_id
        and only_releases(rules.steps_in(was), rules.steps_in(now), id))
  }
}

// Deletes everything, which only the last sibling left may do.
export mutation close(user: User, edit db: State) {
  organizer = access.organizer_for(db, user)
  if access.siblings(db, organizer).size > 1 {
    fail calls.invalid("The list can't be deleted while others are in the family.")
  }

  remove_needs(edit db, organizer)
  for (id, _) in access.newcomers(db, organizer) { db.newcomers.remove(id) }
  _ = db.routines.remove_range(:under(organizer.family_id))
  _ = db.losses.remove_range(:under(organizer.family_id))
  _ = db.parting_names.remove_range(:under(organizer.family_id))
  _ = db.announced.remove_range(:under(organizer.family_id))
  db.rounds.remove(organizer.family_id)
  db.siblings.remove(organizer.id)
  db.families.remove(organizer.family_id)
}

fn remove_needs(edit db: State, viewer: Viewer) {
  claim identical(db, State { ..old db, needs: db.needs })
  claim every key: (Text, Text) {
    identical(
      db.needs.row(key),
      if key.0 == viewer.family_id { none } else { (old db).needs.row(key) },
    )
  }

  keys = access.need_keys(db, viewer)
  for at, (_, id) in keys {
    invariant identical(db, State { ..old db, needs: db.needs })
    invariant every key: (Text, Text) {
      identical(db.needs.row(key), if keys[..at].has(key) { none } else { (old db).needs.row(key) })
    }

    access.remove_need(edit db, viewer, id)
  }
}
