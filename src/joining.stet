// Joining a family. Its link only lets someone ask, and the organizer decides, so a link that gets
// passed around opens nothing.
import calls
import server/backend { Tx, User }
import ./access
import ./account
import ./rounds
import ./state { Family, Lives, Newcomer, Sibling, State }

const max_siblings = 12
const max_waiting = 12

// All that someone outside a family is told about it.
pub data Invitation { father: Text, organizer: Text }

fn Invitation.new(db: State, family: Family) -> Invitation {
  Invitation { father: family.father, organizer: account.name_of(db, family.organizer_id) }
}

pub type Membership = alone | waiting(Invitation) | in_family

// The route keeps its old name. Elsewhere a standing is a running total, as in balance.stet.
export query my_standing(user: User, db: State) -> Membership {
  if db.siblings.has(user.id) { return :in_family }
  family = access.awaited_family(db, user) else return :alone
  :waiting(Invitation(db, family))
}

export query invitation(_user: User, db: State, code: Text) -> Invitation {
  Invitation(db, access.inviting_family(db, code).1)
}

pub fn check_has_no_family(db: State, user: User) {
  if db.siblings.has(user.id) {
    fail calls.invalid("You're already in a family. You'd have to leave that one first.")
  }
}

// This replaces any earlier request of theirs.
export mutation ask(user: User, edit db: State, edit tx: Tx, code: Text) {
  (family_id, _) = access.inviting_family(db, code)
  check_has_no_family(db, user)
  email = tx.members.get(user.id)?.name else panic("a caller has an account")
  db.newcomers.put(user.id, Newcomer { family_id, email })
  if db.newcomers.count_by(it => it.family, family_id) > max_waiting {
    fail calls.invalid("Too many people are waiting. Ask the organizer to answer them first.")
  }
}

export mutation withdraw(user: User, edit db: State) { db.newcomers.remove(user.id) }

export mutation let_in(user: User, edit db: State, edit tx: Tx, id: Text, lives: Lives) {
  organizer = access.organizer_for(db, user)
  access.check_is_waiting(db, organizer, id)
  siblings = access.siblings(db, organizer)
  if siblings.size >= max_siblings {
    fail calls.invalid("A family can have up to {max_siblings} siblings here.")
  }

  // They come after the others, even if the clock has been set back since one of those joined.
  (_, latest) = siblings.last() else panic("the organizer is one of the siblings")
  joined = max(tx.now, latest.joined + 1ms)
  db.newcomers.remove(id)
  db.siblings.insert(id, Sibling { family_id: organizer.family_id, lives, joined })
  rounds.renew(edit db, organizer)
}

export mutation turn_away(user: User, edit db: State, id: Text) {
  access.check_is_waiting(db, access.organizer_for(db, user), id)
  db.newcomers.remove(id)
}

// The old link stops working. Whoever has already asked goes on waiting.
export mutation replace_link(user: User, edit db: State, edit tx: Tx) {
  organizer = access.organizer_for(db, user)
  family = access.family(db, organizer)
  db.families.put(organizer.family_id, Family { ..family, invitation: tx.new_id() })
}
