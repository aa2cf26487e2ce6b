// Who may see and do what. Queries and mutations get their rows from these functions, and don't
// test the user themselves.
import calls
import server/backend { User }
import server/private_rows { Private, Reader }
import ./duties
import ./fairness
import ./need { Need, Step }
import ./routine { Routine }
import ./routine_rules
import ./rows { contents }
import ./rules
import ./state { Family, Loss, LossKey, Newcomer, Round, Sibling, State }

// A caller who is one of a family's siblings, or else its routines. Only this module can make one,
// so an export can't skip the check, or ask as someone else.
pub check Viewer {
  pub readonly id: Text,
  pub readonly family_id: Text,
  pub readonly is_organizer: Bool,
  reader: Reader,
}

pub fn viewer_for(db: State, user: User) -> Viewer {
  claim if succeeds { db.siblings.row(user.id)?.family_id == result.reader.owner }
  claim if succeeds {
    result.id == user.id
      and result.family_id == result.reader.owner
      and result.is_organizer == rules.organizes(db, user.id, result.family_id)
  }

  sibling = db.siblings.get(user.id) else fail calls.forbidden("You aren't in a family yet.")
  is_organizer = saved_family(db, sibling.family_id).organizer_id == user.id
  reader = private_rows.read_as(sibling.family_id)
  Viewer { id: user.id, family_id: sibling.family_id, is_organizer, reader }
}

// For putting the family's routines on its list, with nobody signed in. A claim in main.stet keeps
// any other code from calling this.
pub fn viewer_for_routines(db: State, family_id: Str) -> Viewer {
  if not db.families.has(family_id) { panic("routines are deleted with their list") }
  Viewer { id: "", family_id, is_organizer: false, reader: private_rows.read_as(family_id) }
}

pub fn organizer_for(db: State, user: User) -> Viewer {
  viewer = viewer_for(db, user)
  if not viewer.is_organizer { fail calls.forbidden("Only the organizer can do that.") }
  viewer
}

fn saved_family(db: State, id: Str) -> Family {
  db.families.get(id) else panic("a family is only removed with its last sibling")
}

// ## People

pub fn family(db: State, viewer: Viewer) -> Family { saved_family(db, viewer.family_id) }

// The viewer's family with their ids, in the order that they joined.
pub fn siblings(db: State, viewer: Viewer) -> List<(Text, Sibling)> {
  claim fairness.lists_the_siblings(db, viewer.family_id, result)

  in_family = db.siblings.all_with_key(it => it.family, viewer.family_id).to_list()
  in_family.sorted_by(((_, sibling)) => sibling.joined)
}

pub fn sibling(db: State, viewer: Viewer, id: Str) -> Sibling {
  if db.siblings.get(id) is some(found) and found.family_id == viewer.family_id { return found }
  fail calls.not_found("They're no longer in the family.")
}

// Only the organizer sees who is waiting.
pub fn newcomers(db: State, viewer: Viewer) -> List<(Text, Newcomer)> {
  if not viewer.is_organizer { return [] }
  db.newcomers.all_with_key(it => it.family, viewer.family_id).to_list()
}

pub fn check_is_waiting(db: State, viewer: Viewer, id: Str) {
  if db.newcomers.get(id)?.family_id != viewer.family_id {
    fail calls.not_found("They're no longer waiting to be let in.")
  }
}

// Whoever has the link may ask to join. Returns the family and its id.
pub fn inviting_family(db: State, invitation: Str) -> (Text, Family) {
  db.families.find(it => it.invitation, invitation)
    else fail calls.not_found("That link no longer works. Ask your sibling for a new one.")
}

// The family that the user has asked to join, if any.
pub fn awaited_family(db: State, user: User) -> Family? {
  db.families.get((try db.newcomers.get(user.id)).family_id)
}

// ## Needs
// Every sibling may read and edit each of their family's needs.

pub fn need(db: State, viewer: Viewer, id: Str) -> Need {
  claim if succeeds {
    db.needs.row((viewer.family_id, id)) is some(row) and identical(contents(row), result)
  }

  stored = db.needs.get((viewer.family_id, id))
    else fail calls.not_found("That need is no longer on the list.")
  opened(viewer, stored)
}

// The family's needs with their ids, oldest first.
pub fn needs(db: State, viewer: Viewer) -> List<(Text, Need)> {
  claim fairness.lists_the_needs(db, viewer.family_id, result)
  claim fairness.is_oldest_first(result)

  rows = db.needs.all().under(viewer.family_id).to_list()
  rows.map(((key, stored)) => (key.1, opened(viewer, stored)))
}

pub fn need_keys(db: State, viewer: Viewer) -> List<(Text, Text)> {
  db.needs.all().under(viewer.family_id).keys()
}

fn opened<T: Owned + Copy>(viewer: Viewer, stored: Private<T>) -> T {
  stored.read(viewer.reader) else panic("a row's key begins with its owner")
}

pub fn put_need(edit db: State, viewer: Viewer, id: Str, take saved: Need) {
  db.needs.put((viewer.family_id, id), Private(viewer.family_id, saved))
}

pub fn remove_need(edit db: State, viewer: Viewer, id: Str) {
  db.needs.remove((viewer.family_id, id))
}

// Calling a need off would take its steps from whoever has accepted them.
pub fn may_call_off(viewer: Viewer, saved: Need) -> Bool {
  viewer.is_organizer
    or saved.steps.all(step => step.progress is not :accepted(by) or by == viewer.id)
}

// ## Losses
// Any sibling can leave one for another, but each reads and clears only their own.

pub fn loss(db: State, viewer: Viewer, need_id: Str, step_id: Int) -> Loss {
  stored = db.losses.get((viewer.family_id, viewer.id, need_id, step_id))
    else fail calls.not_found("That's no longer on your share.")
  opened(viewer, stored)
}

pub fn losses(db: State, viewer: Viewer) -> List<(LossKey, Loss)> {
  claim every (key, loss) in result {
    key.0 == viewer.family_id
      and key.1 == viewer.id
      and db.losses.row(key) is some(row)
      and contents(row) == loss
  }

  claim every key: LossKey {
    if key.0 == viewer.family_id and key.1 == viewer.id and db.losses.row(key) is some(row) {
      result.has((key, contents(row)))
    }
  }

  rows = db.losses.all().under((viewer.family_id, viewer.id)).to_list()
  rows.map(((key, stored)) => (key, opened(viewer, stored)))
}

pub fn put_loss(
  edit db: State,
  viewer: Viewer,
  sibling_id: Str,
  need_id: Str,
  step_id: Int,
  take saved: Loss,
) {
  db.losses.put((viewer.family_id, sibling_id, need_id, step_id), Private(viewer.family_id, saved))
}

pub fn remove_loss(edit db: State, viewer: Viewer, need_id: Str, step_id: Int) {
  db.losses.remove((viewer.family_id, viewer.id, need_id, step_id))
}

// ## Routines
// Every sibling may read and change each of their family's routines.

pub fn routine(db: State, viewer: Viewer, id: Str) -> Routine {
  claim if succeeds {
    db.routines.row((viewer.family_id, id)) is some(row) and identical(contents(row), result)
  }

  stored = db.routines.get((viewer.family_id, id))
    else fail calls.not_found("That routine has been stopped. Have another look.")
  opened(viewer, stored)
}

// The family's routines with their ids, oldest first.
pub fn routines(db: State, viewer: Viewer) -> List<(Text, Routine)> {
  claim routine_rules.lists_the_routines(db, viewer.family_id, result)
  claim routine_rules.is_oldest_first(result)

  rows = db.routines.all().under(viewer.family_id).to_list()
  rows.map(((key, stored)) => (key.1, opened(viewer, stored)))
}

pub fn put_routine(edit db: State, viewer: Viewer, id: Str, take saved: Routine) {
  db.routines.put((viewer.family_id, id), Private(viewer.family_id, saved))
}

pub fn remove_routine(edit db: State, viewer: Viewer, id: Str) {
  db.routines.remove((viewer.family_id, id))
}

// ## Suggestions

pub fn round(db: State, viewer: Viewer) -> Round {
  opened(viewer, db.rounds.get(viewer.family_id) else panic("a family starts with a round"))
}

pub fn put_round(edit db: State, viewer: Viewer, take latest: Round) {
  db.rounds.put(viewer.family_id, Private(viewer.family_id, latest))
}

// ## Steps

pub type StepAction = accept | pass | volunteer | record | finish | release | reopen

// What the page offers the viewer for the step at this position.
pub fn step_actions(
  viewer: Viewer,
  saved: Need,
  at: Size,
  suggested_id: Text?,
) -> List<StepAction> {
  step = saved.steps[at]
  is_open = step.progress is :open
  StepAction.all.filter(action => match action {
    :accept | :pass => is_open and suggested_id == viewer.id
    :volunteer => is_open and suggested_id != viewer.id
    :record => is_open and saved.can_begin(at)
    :finish => step.progress == :accepted(viewer.id) and saved.can_begin(at)
    :release => step.progress is :accepted(_) and may_release(viewer, step)
    :reopen => duties.reopening_refusal(saved, at, viewer.id) is none
  })
}

// The organizer can, so that a step isn't stuck with someone who can't be reached.
pub fn may_release(viewer: Viewer, step: Step) -> Bool {
  viewer.is_organizer or step.holder() == viewer.id
}
