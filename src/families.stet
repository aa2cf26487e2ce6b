// Starting a family, and who is in it.
import calls { Edit }
import server/backend { Tx, User }
import ./access { Viewer }
import ./account
import ./joining
import ./rounds
import ./rules
import ./state { Family, Sibling, State, UserName }

pub type Lives = state.Lives

pub data Relative { key id: Text, name: Text, lives: Lives, is_organizer: Bool, is_me: Bool }
pub data Applicant { key id: Text, name: Text, email: Text }

// Only the organizer gets `invitation` and `waiting`.
pub data Roster {
  father: UserName,
  tally_began: Moment?,
  may_organize: Bool,
  siblings: List<Relative>,
  waiting: List<Applicant>,
  invitation: Text?,
}

export query roster(user: User, db: State) -> Roster {
  claim if succeeds and (result.invitation is not none or not result.waiting.is_empty()) {
    db.siblings.row(user.id) is some(reader) and rules.organizes(db, user.id, reader.family_id)
  }

  viewer = access.viewer_for(db, user)
  family = access.family(db, viewer)
  Roster {
    father: family.father,
    tally_began: family.tally_began,
    may_organize: viewer.is_organizer,
    siblings: access.siblings(db, viewer).map(((id, sibling)) => Relative {
      id,
      name: account.name_of(db, id),
      lives: sibling.lives,
      is_organizer: id == family.organizer_id,
      is_me: id == viewer.id,
    }),
    waiting: access.newcomers(db, viewer).map(((id, newcomer)) => {
      Applicant { id, name: applicant_name(db, viewer, id), email: newcomer.email }
    }),
    invitation: if viewer.is_organizer { family.invitation } else { none },
  }
}

// Someone who was in the family before asks under the name that it knew them by. If they left under
// an earlier release, only their steps and passes show that they were.
fn applicant_name(db: State, viewer: Viewer, id: Str) -> UserName {
  was_in = db.parting_names.has((viewer.family_id, id))
    or (db.earlier_names.has(id) and access.needs(db, viewer).any(((_, need)) => {
      need.steps.any(step => step.holder() == id or step.passed_by.has(id))
    }))

  if was_in { account.name_in(db, viewer.family_id, id) } else { account.name_of(db, id) }
}

export mutation start(user: User, edit db: State, edit tx: Tx, father: UserName, lives: Lives) {
  joining.check_has_no_family(db, user)
  family_id = tx.new_id()
  if db.families.has(family_id) { panic("a new id is never in use") }
  db.families.insert(family_id, Family { father, organizer_id: user.id, invitation: tx.new_id() })
  db.siblings.insert(user.id, Sibling { family_id, lives, joined: tx.now })
  db.newcomers.remove(user.id)
  rounds.renew(edit db, access.viewer_for(db, user))
}

export mutation rename_father(user: User, edit db: State, change: Edit<UserName>) -> UserName {
  organizer = access.organizer_for(db, user)
  family = access.family(db, organizer)
  father = change.over(family.father)
  db.families.put(organizer.family_id, Family { ..family, father })
  father
}

// The steps that they've accepted stay theirs, wherever they live now.
export mutation set_lives(user: User, edit db: State, id: Text, lives: Lives) {
  organizer = access.organizer_for(db, user)
  db.siblings.put(id, Sibling { ..access.sibling(db, organizer, id), lives })
  rounds.renew(edit db, organizer)
}
