// Showing a need, adding one, editing it and calling it off.
import calls { Edit, Seen }
import server/backend { Tx, User }
import ./access { Viewer }
import ./cards { NeedCard, StepTerms }
import ./eligibility
import ./losses
import ./need { Details, Need }
import ./notices
import ./planning { Plan }
import ./rounds
import ./routine_rules
import ./rules
import ./state { State }

pub const max_unfinished = 50

export query one(user: User, db: State, id: Text) -> NeedCard {
  claim if succeeds and eligibility.is_valid(db) {
    cards.suggests_only_the_able(db, user.id, result)
  }

  claim if succeeds {
    db.siblings.row(user.id) is some(reader)
      and result.id == id
      and cards.has_own_notice(db, reader.family_id, user.id, result)
  }

  viewer = access.viewer_for(db, user)
  card = cards.need_card(db, viewer, access.round(db, viewer), id, access.need(db, viewer, id))
  proof cards.shown_suggestions_are_sound(db, viewer, card)
  card
}

// Returns the new need's id.
export mutation add(user: User, edit db: State, edit tx: Tx, plan: Plan) -> Text {
  viewer = access.viewer_for(db, user)
  id = tx.new_id()
  if db.needs.has((viewer.family_id, id)) { panic("a new id is never in use") }
  access.put_need(edit db, viewer, id, planning.new_need(plan))
  check_list_fits(db, viewer)
  rounds.renew(edit db, viewer)
  id
}

export query plan(user: User, db: State, id: Text) -> Plan {
  planning.plan_of(access.need(db, access.viewer_for(db, user), id))
}

export mutation revise(user: User, edit db: State, id: Text, change: Edit<Plan>) -> Plan {
  claim if succeeds { routine_rules.keeps_dates(old db, db) }
  claim if succeeds { rules.changes_lawfully(old db, db, user.id) }
  claim if succeeds {
    every key: (Text, Text) {
      rules.tells_holders(user.id, (old db).needs.row(key), db.needs.row(key))
    }
  }

  viewer = access.viewer_for(db, user)
  saved = access.need(db, viewer, id)
  typed = change.over(planning.plan_of(saved))
  revised = notices.after_edit(saved, planning.revised(saved, typed, viewer.id), viewer.id)
  comes_under_way = saved.is_finished() and not revised.is_finished()
  access.put_need(edit db, viewer, id, revised)
  if comes_under_way { check_list_fits(db, viewer) }
  rounds.renew(edit db, viewer)
  typed
}

// What Call off's question went by. With no finished step, it says that the need will be deleted.
pub data CallOffQuestion { details: Details, finished_ids: List<Int> }

// `seen` has its steps, so that nobody drops one without knowing who has accepted it. A need that
// nobody has done any of is removed altogether.
export mutation call_off(
  user: User,
  edit db: State,
  edit tx: Tx,
  id: Text,
  seen: Seen<List<StepTerms>>,
  asked: Seen<CallOffQuestion>,
) {
  claim if succeeds { rules.details_of(old db, user.id, id) == asked.value.details }
  claim if succeeds {
    (old db).siblings.row(user.id) is some(caller)
      and db.needs.differs_only_at((old db).needs, (caller.family_id, id))
      and (db.needs.row((caller.family_id, id)) is none) == asked.value.finished_ids.is_empty()
  }

  claim if succeeds { routine_rules.keeps_dates(old db, db) }
  claim if succeeds { rules.changes_lawfully(old db, db, user.id) }
  claim if succeeds {
    every key: (Text, Text) {
      rules.tells_holders(user.id, (old db).needs.row(key), db.needs.row(key))
    }
  }

  viewer = access.viewer_for(db, user)
  saved = access.need(db, viewer, id)
  check_can_call_off(viewer, id, saved, seen, asked)
  losses.save_all(edit db, edit tx, viewer, id, saved)
  remains = notices.after_step_change(planning.called_off(saved))
  if remains.steps.is_empty() {
    access.remove_need(edit db, viewer, id)
  } else {
    access.put_need(edit db, viewer, id, remains)
  }

  rounds.renew(edit db, viewer)

  proof losses.calling_off_saves_its_losses(old db, db, viewer, id)
}

fn check_can_call_off(
  viewer: Viewer,
  id: Str,
  saved: Need,
  seen: Seen<List<StepTerms>>,
  asked: Seen<CallOffQuestion>,
) {
  claim if succeeds {
    kept = planning.called_off(saved).steps
    rules.is_lawful(viewer.id, viewer.is_organizer, saved.steps, kept)
  }

  finished_ids = saved.steps.filter(step => step.is_done()).map(step => step.task.id)
  message = "That need has changed since you were asked. Have another look."
  asked.check_unchanged(
    CallOffQuestion { details: saved.details(), finished_ids },
    message: message,
  )
  seen.check_unchanged(saved.steps.map(step => cards.terms_of(id, step)))
  if saved.is_finished() { fail calls.invalid("That's already finished.") }
  if not access.may_call_off(viewer, saved) {
    fail calls.forbidden(
      "Someone else has accepted a step, so only the organizer can call this off."
    )
  }
}

pub fn check_details(saved: Need, seen: Seen<Details>) {
  message = "That need's title, notes or date have changed. Have another look."
  seen.check_unchanged(saved.details(), message: message)
}

// Call this after any change that puts a need under way.
pub fn check_list_fits(db: State, viewer: Viewer) {
  if access.needs(db, viewer).count(((_, need)) => not need.is_finished()) > max_unfinished {
    fail calls.invalid(
      "There are already {max_unfinished} needs under way. Finish one or call one off first."
    )
  }
}
