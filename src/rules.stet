// The checks behind `State.rules`. Only rules and claims call them, so that one slip can't get into
// both a mutation and the rule that would have stopped it.
import server/private_rows { Private }
import ./need { Completion, Details, Need, Notice, Step, Task }
import ./rows { contents }
import ./sharing { Minutes }
import ./state { Loss, LossKey, Round, Sibling, State, UserName }

pub fn is_sibling(db: State, user: Str, family_id: Str) -> Bool {
  db.siblings.get(user) is some(sibling) and sibling.family_id == family_id
}

pub fn organizes(db: State, user: Str, family_id: Str) -> Bool {
  db.families.get(family_id) is some(family) and family.organizer_id == user
}

pub fn may_change_sibling(before: State, user: Str, id: Str, was: Sibling?, now: Sibling?) -> Bool {
  match (was, now) {
    (none, some(added)) => {
      is_founder = id == user and not before.families.has(added.family_id)
      has_asked = before.newcomers.get(id) is some(asking) and asking.family_id == added.family_id
      is_founder or (has_asked and organizes(before, user, added.family_id))
    }
    (some(saved), some(edited)) =>
      saved.family_id == edited.family_id and organizes(before, user, saved.family_id)
    (some(saved), none) => id == user or organizes(before, user, saved.family_id)
    (none, none) => true
  }
}

// That order settles ties. A new sibling comes after all the others, and nobody's place changes.
pub fn keeps_order_of_joining(before: State, was: Sibling?, now: Sibling?) -> Bool {
  sibling = now else return true
  if was is some(saved) { return sibling.joined == saved.joined }
  others = before.siblings.all_with_key(it => it.family, sibling.family_id).values()
  others.all(other => other.joined < sibling.joined)
}

// A family that has been closed has to have no siblings left.
pub fn has_its_organizer(db: State, family_id: Str) -> Bool {
  family =
    db.families.get(family_id) else return db.siblings.count_by(it => it.family, family_id) == 0
  is_sibling(db, family.organizer_id, family_id)
}

// A family that an earlier build let past the limit can still work through its list.
pub fn keeps_to_the_limit(
  after: State,
  family_id: Str,
  was: Private<Need>?,
  now: Private<Need>?,
) -> Bool {
  if is_under_way(was) or not is_under_way(now) { return true }
  after.needs.all().under(family_id).values().count(row => is_under_way(row)) <= 50
}

pub fn is_under_way(row: Private<Need>?) -> Bool { steps_in(row).any(step => not step.is_done()) }

// ## Duties

// A need that hasn't been added yet, or has been removed, has no steps.
pub fn steps_in(row: Private<Need>?) -> List<Step> {
  stored = row else return []
  contents(stored).steps
}

// Each step that's someone else's was theirs before, with the same task and the same progress.
pub fn binds_nobody_else(user: Str, was: [Step], now: [Step]) -> Bool {
  now.all(step => not is_someone_elses(step, user) or was.has(step))
}

// Each step that was someone else's still is, unless the organizer has released an unfinished one.
pub fn spares_others(user: Str, is_organizer: Bool, was: [Step], now: [Step]) -> Bool {
  was.all(step => {
    not is_someone_elses(step, user)
      or now.has(step)
      or (is_organizer and step.progress is :accepted(_))
  })
}

fn is_someone_elses(step: Step, user: Str) -> Bool {
  match step.progress {
    :open => false
    :accepted(by) => by != user
    :done(completion) => completion.by != user
  }
}

// Each step that was finished is where it was. A need's type has those come first, so any that's
// finished later comes after them.
pub fn keeps_finished_in_place(was: [Step], now: [Step]) -> Bool {
  every i in 0..was.size {
    not was[i].is_done() or now.get(i)?.task.id == was[i].task.id
  }
}

// A suggestion or a button names its step by that id.
pub fn has_distinct_ids(steps: [Step]) -> Bool {
  every j in 0..steps.size {
    every i in 0..j { steps[i].task.id != steps[j].task.id }
  }
}

pub fn keeps_ids_distinct(was: [Step], now: [Step]) -> Bool {
  has_distinct_ids(now) or not has_distinct_ids(was)
}

// ## Passes

// Each step that was there before still has its passes, in order, unless it has been edited.
pub fn keeps_passes(was: [Step], now: [Step]) -> Bool {
  now.all(step => {
    was.has(step) or is_new(step, was) or was.any(earlier => has_passes_of(step, earlier))
  })
}

pub fn has_passes_of(step: Step, earlier: Step) -> Bool {
  step.task.id == earlier.task.id
    and (is_edited(step, earlier) or step.passed_by.starts_with(earlier.passed_by))
}

// A new or edited step has no passes, and any other has at most one more than it had.
pub fn invents_no_pass(user: Str, was: [Step], now: [Step]) -> Bool {
  now.all(step => {
    was.has(step)
      or step.passed_by.is_empty()
      or was.any(earlier => has_only_real_passes(user, step, earlier))
  })
}

// The one more is the user's own pass, or that of the holder who has just lost the step, and they
// weren't listed already.
fn has_only_real_passes(user: Str, step: Step, earlier: Step) -> Bool {
  if step.task.id != earlier.task.id or is_edited(step, earlier) { return false }
  if step.passed_by == earlier.passed_by { return true }
  passer: Str = if earlier.progress is :accepted(by) { by } else { user }
  step.progress is :open
    and not earlier.is_done()
    and not earlier.passed_by.has(passer)
    and step.passed_by.size == earlier.passed_by.size + 1
    and step.passed_by.starts_with(earlier.passed_by)
    and step.passed_by[earlier.passed_by.size] == passer
}

// Correcting the minutes while finishing isn't an edit, and nor is putting them back with Undo.
fn is_edited(step: Step, earlier: Step) -> Bool {
  is_undone = earlier.is_done() and step.task == Task { ..earlier.task, minutes: step.task.minutes }
  step.task != earlier.task and not step.is_done() and not is_undone
}

// Whoever a step has just been taken from has passed on it.
pub fn counts_handing_back(was: [Step], now: [Step]) -> Bool {
  now.all(step => {
    step.progress is not :open or is_new(step, was) or was.any(earlier => {
      earlier.task.id == step.task.id
        and (earlier.progress is not :accepted(by) or step.passed_by.has(by))
    })
  })
}

// A step only differs by being open again, with the same passes, because its holder has gone.
pub fn frees_only_leavers(after: State, was: [Step], now: [Step]) -> Bool {
  now.all(
    step => was.has(step) or was.any(earlier => {
      earlier.progress is :accepted(by)
        and not after.siblings.has(by)
        and step == Step { ..earlier, progress: :open }
    })
  )
}

pub fn is_new(step: Step, was: [Step]) -> Bool {
  was.all(earlier => earlier.task.id != step.task.id)
}

// ## Notices

// Whoever has a step to do keeps their notice as it is, or gets one if the details change. Only
// their own call is let off, if it edits the details, takes on a step, or touches no step, as
// "Got it" does.
pub fn keeps_holders_told(user: Str, was: Need, now: Need) -> Bool {
  is_edit_or_answer = details_in(was) != details_in(now)
    or was.steps == now.steps
    or takes_on(user, was.steps, now.steps)
  now.steps.all(step => {
    step.progress is not :accepted(by)
      or (by == user and is_edit_or_answer)
      or is_told(by, was, now)
  })
}

// A need that's new has no holder but its author, and one that has gone has none.
pub fn tells_holders(user: Str, was: Private<Need>?, now: Private<Need>?) -> Bool {
  (some(saved), some(edited)) = (was, now) else return true
  keeps_holders_told(user, contents(saved), contents(edited))
}

pub fn is_told(id: Text, was: Need, now: Need) -> Bool {
  first = Notice { sibling_id: id, earlier: details_in(was), known: details_in(was) }
  (was.notices.any(it => it.sibling_id == id) or now.notices.has(first) or says_nothing(first, now))
    and was.notices.all(it => it.sibling_id != id or now.notices.has(it) or says_nothing(it, now))
}

fn says_nothing(notice: Notice, need: Need) -> Bool {
  notice.earlier == details_in(need) and notice.known == details_in(need)
}

pub fn details_in(need: Need) -> Details {
  Details { title: need.title, notes: need.notes, due: need.due }
}

// Whoever takes on a step agrees to the need as it stands, so nothing earlier is kept for them to
// measure the next change from.
pub fn goes_by_latest_agreement(user: Str, was: Private<Need>?, now: Private<Need>?) -> Bool {
  edited = contents(now else return true)
  not takes_on(user, steps_in(was), edited.steps) or edited.notices.all(it => it.sibling_id != user)
}

fn takes_on(user: Str, was: [Step], now: [Step]) -> Bool {
  now.any(step => step.progress == :accepted(user) and was.has(Step { ..step, progress: :open }))
}

// Each notice has something to say, to someone who has a step to do and no other notice.
pub fn has_only_live_notices(need: Need) -> Bool {
  need.notices.all(notice => {
    not says_nothing(notice, need)
      and need.steps.any(step => step.progress == :accepted(notice.sibling_id))
      and need.notices.count(other => other.sibling_id == notice.sibling_id) == 1
  })
}

// ## Losses

// Whoever is still in the family has a loss for each step that the user has just taken from them.
// A loss names its step by an id, which another rule keeps distinct.
pub fn saves_losses(
  after: State,
  user: Str,
  key: (Text, Text),
  was: Private<Need>?,
  now: Private<Need>?,
) -> Bool {
  (saved, steps) = (contents(was else return true), steps_in(now))
  if not after.families.has(key.0) or not has_distinct_ids(saved.steps) { return true }
  saved.steps.all(step => {
    step.progress is not :accepted(by)
      or by == user
      or steps.has(step)
      or not is_sibling(after, by, key.0)
      or (after.losses.get((key.0, by, key.1, step.task.id)) is some(stored)
        and contents(stored).need_title == saved.title
        and contents(stored).step_title == step.task.title
        and (contents(stored).cause is :called_off) == is_new(step, steps))
  })
}

// Nobody gives themselves a loss, or clears that of someone who is still in the family.
pub fn may_change_loss(after: State, user: Str, key: LossKey, now: Private<Loss>?) -> Bool {
  stored = now
    else return key.1 == user
      or not is_sibling(after, key.1, key.0)
      or not after.families.has(key.0)
  key.1 != user and stored.owner == key.0
}

// ## For the proofs

// The title, notes and date of a need of the user's family.
pub spec fn details_of(db: State, user: Str, need_id: Str) -> Details? {
  sibling = try db.siblings.row(user)
  details_in(contents(try db.needs.row((sibling.family_id, need_id))))
}

// The step at this position was open, with every earlier one done. Now it's done, in those minutes
// and with its passes, and no other step differs.
pub spec fn records_one(
  was: [Step],
  now: [Step],
  at: Int,
  completion: Completion,
  minutes: Minutes,
) -> Bool {
  step = was.get(at) else return false
  step.progress is :open
    and (every earlier in 0..at { was[earlier].progress is :done(_) })
    and now.size == was.size
    and now[at] == Step { ..step, task: Task { ..step.task, minutes }, progress: :done(completion) }
    and every i in 0..was.size { i == at or now[i] == was[i] }
}

// The name that a family sees for someone who is in it, or once was.
pub spec fn name_seen(db: State, family_id: Str, id: Str) -> UserName? {
  if is_sibling(db, id, family_id) { return db.names.row(id) }
  if db.parting_names.row((family_id, id)) is some(name) { return name }
  if db.earlier_names.row(id) is some(name) { name } else { db.names.row(id) }
}

// Whoever is outside a family after a change, even by that change, has the name that they had.
pub spec fn keeps_names_of_the_gone(before: State, after: State) -> Bool {
  every family_id: Text, id: Text {
    after.families.row(family_id) is none
      or is_sibling(after, id, family_id)
      or name_seen(before, family_id, id) is none
      or name_seen(after, family_id, id) == name_seen(before, family_id, id)
  }
}

// What the rules above ask of one sibling's change to a need. The functions that make such changes
// claim it, which keeps each mutation's proof short.
pub spec fn is_lawful(user: Str, is_organizer: Bool, was: [Step], now: [Step]) -> Bool {
  binds_nobody_else(user, was, now)
    and spares_others(user, is_organizer, was, now)
    and keeps_finished_in_place(was, now)
    and keeps_ids_distinct(was, now)
    and keeps_passes(was, now)
    and invents_no_pass(user, was, now)
    and counts_handing_back(was, now)
}

// Every need that differs is one of the user's family's, and has had a lawful change.
pub spec fn changes_lawfully(before: State, after: State, user: Str) -> Bool {
  every key: (Text, Text) {
    (was, now) = (before.needs.row(key), after.needs.row(key))
    identical(was, now)
      or (is_lawful(user, organizes(before, user, key.0), steps_in(was), steps_in(now))
        and saves_losses(after, user, key, was, now))
  }
}

// What's asked of a change to the steps alone: the rest of the need stays, and whoever still has a
// step to do still has their notice.
pub spec fn keeps_notices(was: Need, now: Need) -> Bool {
  details_in(was) == details_in(now)
    and was.routine_id == now.routine_id
    and every notice in was.notices {
      now.notices.has(notice)
        or every step in now.steps { step.progress != :accepted(notice.sibling_id) }
    }
}

pub spec fn keeps_all_notices(before: State, after: State) -> Bool {
  every key: (Text, Text) {
    (was, now) = (before.needs.row(key), after.needs.row(key))
    identical(was, now)
      or (was is some(saved)
        and now is some(edited)
        and keeps_notices(contents(saved), contents(edited)))
  }
}

// What's asked of Accept and Volunteer: the sibling's notice goes, and everyone else's stays.
pub spec fn answers_own_notice(user: Str, was: Need, now: Need) -> Bool {
  opaque
  takes_on(user, was.steps, now.steps)
    and details_in(was) == details_in(now)
    and was.routine_id == now.routine_id
    and (every notice in now.notices { notice.sibling_id != user })
    and every notice in was.notices {
      notice.sibling_id == user
        or now.notices.has(notice)
        or every step in now.steps { step.progress != :accepted(notice.sibling_id) }
    }
}

pub spec fn answers_one_notice(before: State, after: State, user: Str, need_id: Str) -> Bool {
  sibling = before.siblings.row(user) else return false
  key = (sibling.family_id, need_id)
  (some(was), some(now)) = (before.needs.row(key), after.needs.row(key)) else return false
  after.needs.differs_only_at(before.needs, key)
    and answers_own_notice(user, contents(was), contents(now))
}
