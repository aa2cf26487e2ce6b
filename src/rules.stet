// The tests behind `State.rules`. The mutations don't use them, so that one slip can't get into
// both a mutation and the rule that would have stopped it.
import ./state { Sibling, State }

fn organizes(db: State, user: Str, family_id: Str) -> Bool {
  db.families.get(family_id) is some(family) and family.organizer_id == user
}

pub fn may_change_sibling(before: State, user: Str, id: Str, was: Sibling?, now: Sibling?) -> Bool {
  match (was, now) {
    (none, some(added)) => {
      is_founder = id == user and not before.families.has(added.family_id)
      has_asked = before.newcomers.get(id) is some(asking) and asking.family_id == added.family_id
      is_founder or (has_asked and organizes(before, user, added.family_id))
    }
    (some(saved), some(edited)) =>
      saved.family_id == edited.family_id and organizes(before, user, saved.family_id)
    (some(saved), none) => id == user or organizes(before, user, saved.family_id)
    (none, none) => true
  }
}

pub fn has_its_organizer(db: State, family_id: Str) -> Bool {
  family = db.families.get(family_id) else return true
  db.siblings.get(family.organizer_id) is some(organizer) and organizer.family_id == family_id
}
