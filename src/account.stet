// Joining, signing in, and a user's own account.
import calls { Edit }
import server/backend { Password, Session, User }
import ./account_mail
import ./rules
import ./state { database, State }

pub type UserName = state.UserName

pub fn name_of(db: State, user_id: Str) -> UserName {
  db.names.get(user_id) else panic("joining saves a name")
}

// The name that a family sees for someone who is in it, or once was. Earlier releases saved no
// parting name, so in its place comes the name that their first rename since then replaced.
pub fn name_in(db: State, family_id: Str, user_id: Str) -> UserName {
  claim rules.name_seen(db, family_id, user_id) == result

  if db.siblings.get(user_id)?.family_id == family_id { return name_of(db, user_id) }
  db.parting_names.get((family_id, user_id))
    else db.earlier_names.get(user_id)
    else name_of(db, user_id)
}

export query my_name(user: User, db: State) -> UserName { name_of(db, user.id) }

export mutation rename(user: User, edit db: State, change: Edit<UserName>) -> UserName {
  saved = name_of(db, user.id)
  name = change.over(saved)
  if not db.earlier_names.has(user.id) { db.earlier_names.insert(user.id, saved) }
  db.names.put(user.id, name)
  name
}

// The page calls this twice: the first call mails a code, and the second brings it. Without that, a
// stranger could ask to join a family under a sibling's address. The function that's passed last
// runs in the transaction that adds the user.
export mutation join(
  edit session: Session,
  name: UserName,
  email: Text,
  password: Password,
  code: Text?,
) by anyone {
  safe to repeat

  account_mail.check_can_send()
  backend.sign_up_with_code(edit session, email, password, code, database, (draft, user) => {
    draft.state.names.insert(user.id, name)
  })
}

export mutation sign_in(edit session: Session, email: Text, password: Password) by anyone {
  safe to repeat

  backend.sign_in(edit session, email, password, database)
}

export mutation change_password(
  edit session: Session,
  user: User,
  old_password: Password,
  new_password: Password,
) {
  backend.change_password(edit session, user, old_password, new_password, database, (_, _) => {})
}
