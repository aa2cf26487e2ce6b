// Starting a family.
import server/backend { Tx, User }
import ./state { Family, State, UserName }

export mutation start(user: User, edit db: State, edit tx: Tx, father: UserName) {
  db.families.insert(tx.new_id(), Family { father, organizer_id: user.id })
}
