// Proves that what a family's needs and routines say makes no difference to an outsider. Each proof
// reads, changes the secret, and reads again. Nothing calls them. src/access.tests tries the whole
// server in the same way, with its mutations and any query that's missing here.
import server/backend { Now, User }
import server/private_rows { Private }
import ./access
import ./balance
import ./board
import ./fairness
import ./families
import ./joining
import ./my_share
import ./need { Need }
import ./needs
import ./routine { Routine }
import ./routine_rules
import ./routines
import ./state { Loss, Round, State }

// One of a family's needs, one of its routines and one of its losses, or their absence, and its
// suggestions.
pub data Secret {
  family_id: Text,
  need_id: Text,
  need: Need?,
  routine_id: Text,
  routine: Routine?,
  loser_id: Text,
  step_id: Int,
  loss: Loss?,
  round: Round,
}

// Each query that's about a family.
pub type Query =
  | one(id: Text)
  | plan(id: Text)
  | under_way
  | finished
  | all_routines(now: Now)
  | routine_plan(id: Text)
  | loads
  | turns
  | share
  | roster
  | my_standing
  | invitation(code: Text)

// That's a stranger, someone who has the link or is waiting, or a sibling who has left.
pub fn hides_from_those_in_no_family(
  edit db: State,
  user: User,
  query: Query,
  secret: Secret,
) -> ProofOnly<Bool> fails nothing {
  claim result

  if db.siblings.has(user.id) { return proof_only(true) }
  match query {
    :one(id) => is_unmoved(edit db, secret, rows => needs.one(user, rows, id))
    :plan(id) => is_unmoved(edit db, secret, rows => needs.plan(user, rows, id))
    :under_way => is_unmoved(edit db, secret, rows => board.under_way(user, rows))
    :finished => is_unmoved(edit db, secret, rows => board.finished(user, rows))
    :all_routines(now) => is_unmoved(edit db, secret, rows => routines.all(user, rows, now))
    :routine_plan(id) => is_unmoved(edit db, secret, rows => routines.plan(user, rows, id))
    :loads => is_unmoved(edit db, secret, rows => balance.loads(user, rows))
    :turns => is_unmoved(edit db, secret, rows => balance.turns(user, rows))
    :share => is_unmoved(edit db, secret, rows => my_share.share(user, rows))
    :roster => is_unmoved(edit db, secret, rows => families.roster(user, rows))
    :my_standing => is_unmoved(edit db, secret, rows => joining.my_standing(user, rows))
    :invitation(code) => is_unmoved(edit db, secret, rows => joining.invitation(user, rows, code))
  }
}

// A proof can't follow most queries through a changed table. So this covers the three functions
// that they get their rows from.
pub fn hides_from_other_families(
  edit db: State,
  user: User,
  id: Text,
  secret: Secret,
) -> ProofOnly<Bool> fails nothing {
  claim result

  viewer = access.viewer_for(db, user) catch _ { return proof_only(true) }
  if viewer.family_id == secret.family_id { return proof_only(true) }
  (one, all, round) =
    (outcome(() => access.need(db, viewer, id)), access.needs(db, viewer), access.round(db, viewer))
  spec before = db
  change(edit db, secret)
  (one_after, all_after, round_after) =
    (outcome(() => access.need(db, viewer, id)), access.needs(db, viewer), access.round(db, viewer))
  proof lists_agree(before, db, viewer.family_id, all, all_after)
  proof_only(
    identical(one, one_after) and identical(all, all_after) and identical(round, round_after)
  )
}

// The same for the two functions that give routines.
pub fn hides_routines_from_other_families(
  edit db: State,
  user: User,
  id: Text,
  secret: Secret,
) -> ProofOnly<Bool> fails nothing {
  claim result

  viewer = access.viewer_for(db, user) catch _ { return proof_only(true) }
  if viewer.family_id == secret.family_id { return proof_only(true) }
  (one, all) = (outcome(() => access.routine(db, viewer, id)), access.routines(db, viewer))
  spec before = db
  change(edit db, secret)
  (one_after, all_after) =
    (outcome(() => access.routine(db, viewer, id)), access.routines(db, viewer))
  proof routines_agree(before, db, viewer.family_id, all, all_after)
  proof_only(identical(one, one_after) and identical(all, all_after))
}

proof fn routines_agree(
  before: State,
  after: State,
  family_id: Str,
  a: [(Text, Routine)],
  b: [(Text, Routine)],
) {
  require routine_rules.lists_the_routines(before, family_id, a), routine_rules.is_oldest_first(a)
  require routine_rules.lists_the_routines(after, family_id, b), routine_rules.is_oldest_first(b)
  require every id: Text {
    identical(before.routines.row((family_id, id)), after.routines.row((family_id, id)))
  }

  claim identical(a, b)

  prove every x in a { b.has(x) }
  prove every x in b { a.has(x) }

  same_members_sorted(a, b, (x, y) => x.0 < y.0)
}

proof fn lists_agree(
  before: State,
  after: State,
  family_id: Str,
  a: [(Text, Need)],
  b: [(Text, Need)],
) {
  require fairness.lists_the_needs(before, family_id, a), fairness.is_oldest_first(a)
  require fairness.lists_the_needs(after, family_id, b), fairness.is_oldest_first(b)
  require every id: Text {
    identical(before.needs.row((family_id, id)), after.needs.row((family_id, id)))
  }

  claim identical(a, b)

  prove every x in a { b.has(x) }
  prove every x in b { a.has(x) }

  same_members_sorted(a, b, (x, y) => x.0 < y.0)
}

fn is_unmoved<T: Owned, E: Owned>(
  edit db: State,
  secret: Secret,
  ask: fn(State) -> T fails E,
) -> ProofOnly<Bool> fails nothing {
  before = outcome(() => ask(db))
  change(edit db, secret)
  after = outcome(() => ask(db))
  proof_only(identical(before, after))
}

type Outcome<T, E> = replied(T) | refused(E)

fn outcome<T, E>(f: fn() -> T fails E) -> Outcome<T, E> {
  :replied(f() catch failure { return :refused(failure) })
}

fn change(edit db: State, secret: Secret) {
  key = (secret.family_id, secret.need_id)
  if secret.need is some(need) {
    db.needs.put(key, Private(secret.family_id, need))
  } else {
    db.needs.remove(key)
  }

  routine_key = (secret.family_id, secret.routine_id)
  if secret.routine is some(routine) {
    db.routines.put(routine_key, Private(secret.family_id, routine))
  } else {
    db.routines.remove(routine_key)
  }

  loss_key = (secret.family_id, secret.loser_id, secret.need_id, secret.step_id)
  if secret.loss is some(loss) {
    db.losses.put(loss_key, Private(secret.family_id, loss))
  } else {
    db.losses.remove(loss_key)
  }

  db.rounds.put(secret.family_id, Private(secret.family_id, secret.round))
}
