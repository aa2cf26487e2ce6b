// What a sibling does with one step. Each mutation takes the step as they saw it, and claims what
// State.rules asks of it, since that's much quicker to prove here than there.
import calls { Seen }
import server/backend { Tx, User }
import ./access { Viewer }
import ./account
import ./cards { StepTerms }
import ./duties
import ./fairness
import ./losses
import ./need { Completion, Details, Need, Note }
import ./needs
import ./notices
import ./rounds
import ./rules
import ./sharing { Minutes }
import ./state { State }

// Takes up a suggestion. Its minutes were already in their running total, so the rest stay put.
export mutation accept(user: User, edit db: State, seen: Seen<StepTerms>, details: Seen<Details>) {
  claim if succeeds {
    rules.details_of(old db, user.id, seen.value.need_id) == details.value
  }

  claim if succeeds { rules.changes_lawfully(old db, db, user.id) }
  claim if succeeds {
    rules.answers_one_notice(old db, db, user.id, seen.value.need_id)
  }

  claim if succeeds { fairness.keeps_rounds_right(old db, db) }
  claim identical(db.rounds, old db.rounds)

  viewer = access.viewer_for(db, user)
  needs.check_details(access.need(db, viewer, seen.value.need_id), details)
  check_is_suggested(db, viewer, seen.value)
  change_step(edit db, viewer, seen, (edit need, at) => take_on(viewer, edit need, at))
}

export mutation pass(user: User, edit db: State, seen: Seen<StepTerms>) {
  claim if succeeds { rules.changes_lawfully(old db, db, user.id) }
  claim if succeeds { rules.keeps_all_notices(old db, db) }
  claim if succeeds { fairness.keeps_rounds_right(old db, db) }

  viewer = access.viewer_for(db, user)
  check_is_suggested(db, viewer, seen.value)
  change_step(edit db, viewer, seen, (edit need, at) => duties.pass(edit need, at, viewer.id))
  rounds.renew(edit db, viewer)
}

// Takes any step that nobody has accepted, whoever it was suggested for.
export mutation volunteer(
  user: User,
  edit db: State,
  seen: Seen<StepTerms>,
  details: Seen<Details>,
) {
  claim if succeeds {
    rules.details_of(old db, user.id, seen.value.need_id) == details.value
  }

  claim if succeeds { rules.changes_lawfully(old db, db, user.id) }
  claim if succeeds {
    rules.answers_one_notice(old db, db, user.id, seen.value.need_id)
  }

  claim if succeeds { fairness.keeps_rounds_right(old db, db) }

  viewer = access.viewer_for(db, user)
  needs.check_details(access.need(db, viewer, seen.value.need_id), details)
  change_step(edit db, viewer, seen, (edit need, at) => take_on(viewer, edit need, at))
  prove rules.changes_lawfully(old db, db, user.id)
  rounds.renew(edit db, viewer)
}

// Whoever takes on a step agrees to its need as it stands. "I did this" doesn't count as that.
fn take_on(viewer: Viewer, edit need: Need, at: Size) {
  require at < need.steps.size
  claim if succeeds { rules.answers_own_notice(viewer.id, old need, need) }
  claim if succeeds { need.steps[at].progress == :accepted(viewer.id) }
  claim if succeeds { duties.changes_only_progress(old need, need, at) }
  claim if succeeds {
    rules.is_lawful(viewer.id, false, (old need).steps, need.steps)
  }

  duties.accept(edit need, at, viewer.id)
  notices.answer(edit need, viewer.id)
}

export mutation release(user: User, edit db: State, edit tx: Tx, seen: Seen<StepTerms>) {
  claim if succeeds { rules.changes_lawfully(old db, db, user.id) }
  claim if succeeds { rules.keeps_all_notices(old db, db) }
  claim if succeeds { fairness.keeps_rounds_right(old db, db) }

  viewer = access.viewer_for(db, user)
  need_id = seen.value.need_id
  saved = access.need(db, viewer, need_id)
  released =
    change_step(edit db, viewer, seen, (edit need, at) => release_as(viewer, edit need, at))
  losses.save(edit db, edit tx, viewer, need_id, saved, saved.steps[released], :released)
  rounds.renew(edit db, viewer)

  proof losses.release_saves_its_loss(old db, db, viewer, need_id, released)
}

fn release_as(viewer: Viewer, edit need: Need, at: Size) {
  require at < need.steps.size
  claim if succeeds { rules.keeps_notices(old need, need) }
  claim if succeeds { duties.changes_only_progress(old need, need, at) }
  claim if succeeds {
    rules.is_lawful(viewer.id, viewer.is_organizer, (old need).steps, need.steps)
  }

  if not access.may_release(viewer, need.steps[at]) {
    fail calls.forbidden(
      "Only the sibling who accepted a step, or the organizer, can hand it back."
    )
  }

  duties.release(edit need, at)
}

export mutation finish(
  user: User,
  edit db: State,
  edit tx: Tx,
  seen: Seen<StepTerms>,
  minutes: Minutes,
  note: Note,
) {
  claim if succeeds { rules.changes_lawfully(old db, db, user.id) }
  claim if succeeds { rules.keeps_all_notices(old db, db) }
  claim if succeeds { fairness.keeps_rounds_right(old db, db) }

  viewer = access.viewer_for(db, user)
  completion = completion_by(db, viewer, tx.now, note)
  change_step(
    edit db,
    viewer,
    seen,
    (edit need, at) => duties.finish(edit need, at, completion, minutes),
  )
  if minutes != seen.value.task.minutes { rounds.renew(edit db, viewer) }
}

// This is "I did this". It finishes a step that nobody has accepted, whoever it was suggested for.
export mutation record(
  user: User,
  edit db: State,
  edit tx: Tx,
  seen: Seen<StepTerms>,
  details: Seen<Details>,
  minutes: Minutes,
  note: Note,
) {
  claim if succeeds { records_only(old db, db, user.id, seen.value, minutes, note) }
  claim if succeeds {
    rules.details_of(old db, user.id, seen.value.need_id) == details.value
  }

  claim if succeeds { rules.changes_lawfully(old db, db, user.id) }
  claim if succeeds { rules.keeps_all_notices(old db, db) }
  claim if succeeds { fairness.keeps_rounds_right(old db, db) }

  viewer = access.viewer_for(db, user)
  needs.check_details(access.need(db, viewer, seen.value.need_id), details)
  goes_to_plan = minutes == seen.value.task.minutes and is_suggested(db, viewer, seen.value)
  completion = completion_by(db, viewer, tx.now, note)
  change_step(
    edit db,
    viewer,
    seen,
    (edit need, at) => duties.record(edit need, at, completion, minutes),
  )
  if not goes_to_plan { rounds.renew(edit db, viewer) }
}

// The step that was seen is now done in the caller's name and counts toward the tally, and no other
// step of any need differs.
spec fn records_only(
  before: State,
  after: State,
  user_id: Str,
  terms: StepTerms,
  minutes: Minutes,
  note: Note,
) -> Bool {
  sibling = before.siblings.row(user_id) else return false
  key = (sibling.family_id, terms.need_id)
  (was, now) = (rules.steps_in(before.needs.row(key)), rules.steps_in(after.needs.row(key)))
  tally_began = after.families.row(sibling.family_id)?.tally_began
  after.needs.differs_only_at(before.needs, key) and any at, step in now {
    step.progress is :done(completion)
      and completion.by == user_id
      and completion.note == note
      and rules.records_one(was, now, at, completion, minutes)
      and was[at].task == terms.task
      and fairness.credit(step, user_id, tally_began) == minutes
  }
}

// It has to count toward the tally, even if the clock has been set back since that began.
fn completion_by(db: State, viewer: Viewer, now: Moment, note: Note) -> Completion {
  Completion { by: viewer.id, at: max(now, access.family(db, viewer).tally_began else now), note }
}

export mutation reopen(user: User, edit db: State, seen: Seen<StepTerms>) {
  claim if succeeds { rules.changes_lawfully(old db, db, user.id) }
  claim if succeeds { rules.keeps_all_notices(old db, db) }
  claim if succeeds { fairness.keeps_rounds_right(old db, db) }

  viewer = access.viewer_for(db, user)
  reopen_with(edit db, viewer, seen, (edit need, at) => duties.reopen(edit need, at, viewer.id))
}

// `minutes` is what the step had before Mark done. It can come from the page, since whoever may
// reopen a step could also finish it again in any minutes.
export mutation undo(user: User, edit db: State, seen: Seen<StepTerms>, minutes: Minutes) {
  claim if succeeds { rules.changes_lawfully(old db, db, user.id) }
  claim if succeeds { rules.keeps_all_notices(old db, db) }
  claim if succeeds { fairness.keeps_rounds_right(old db, db) }

  viewer = access.viewer_for(db, user)
  reopen_with(
    edit db,
    viewer,
    seen,
    (edit need, at) => duties.undo(edit need, at, viewer.id, minutes),
  )
}

fn reopen_with(
  edit db: State,
  viewer: Viewer,
  seen: Seen<StepTerms>,
  change: fn(edit Need, Size) fails calls.CallError,
) {
  comes_under_way = access.need(db, viewer, seen.value.need_id).is_finished()
  change_step(edit db, viewer, seen, change)
  if comes_under_way { needs.check_list_fits(db, viewer) }
  rounds.renew(edit db, viewer)  // If it was done before a fresh tally, it now counts again.
}

fn check_is_suggested(db: State, viewer: Viewer, terms: StepTerms) {
  claim if succeeds {
    fairness.is_suggested_for(db, viewer.family_id, terms.need_id, terms.task.id, viewer.id)
  }

  if not is_suggested(db, viewer, terms) {
    fail calls.invalid("The plan has changed, and that step is no longer suggested for you.")
  }
}

fn is_suggested(db: State, viewer: Viewer, terms: StepTerms) -> Bool {
  claim if result {
    fairness.is_suggested_for(db, viewer.family_id, terms.need_id, terms.task.id, viewer.id)
  }

  rounds.suggested_for(access.round(db, viewer), terms.need_id, terms.task.id) == viewer.id
}

// Finds the step, and saves what `change` does to its need, which is given the step's position.
// Returns that position.
fn change_step(
  edit db: State,
  viewer: Viewer,
  seen: Seen<StepTerms>,
  change: fn(edit Need, Size) fails calls.CallError,
) -> ignorable Size {
  need_id = seen.value.need_id
  var need = access.need(db, viewer, need_id)
  at = need.steps.find_where(step => step.task.id == seen.value.task.id)
    else fail calls.not_found("That step has been removed.")
  current = cards.terms_of(need_id, need.steps[at])
  seen.check_unchanged(current, message: what_changed(db, viewer, seen.value, current))
  change(edit need, at)

  // This may have been the last step that someone had to do.
  if need.steps[at].progress is not :accepted(_) { need = notices.after_step_change(need) }

  // Someone who takes a step again no longer has to be told that they'd lost it.
  if need.steps[at].holder() == viewer.id {
    access.remove_loss(edit db, viewer, need_id, seen.value.task.id)
  }

  access.put_need(edit db, viewer, need_id, need)
  at
}

fn what_changed(db: State, viewer: Viewer, seen: StepTerms, current: StepTerms) -> Text {
  if current.holder_id == seen.holder_id { return "That step has been edited. Have another look." }
  holder_id = current.holder_id else return "That step has been handed back."
  "{account.name_in(db, viewer.family_id, holder_id)} has already accepted that step."
}
