// Telling a sibling that someone else has released their step, or called off its need.
import calls { Seen }
import server/backend { Tx, User }
import ./access { Viewer }
import ./duties
import ./need { Need, Step }
import ./rows { contents }
import ./rules
import ./state { Cause, Loss, LossKey, State }

// A loss as the page is sent it.
pub data LossCard {
  key id: Text,
  need_id: Text,
  step_id: Int,
  need_title: Text,
  step_title: Text,
  cause: Cause,
}

fn card_of(need_id: Str, step_id: Int, loss: Loss) -> LossCard {
  Loss { id, need_title, step_title, cause } = loss
  LossCard { id, need_id, step_id, need_title, step_title, cause }
}

// The viewer's own, in the order that they happened.
pub fn cards_for(db: State, viewer: Viewer) -> List<LossCard> {
  claim lists_own_losses(db, viewer.family_id, viewer.id, result)

  access.losses(db, viewer)
    .map(((key, loss)) => card_of(key.2, key.3, loss))
    .sorted_by(card => card.id)
}

// Saves a loss if the step, which the viewer is taking away, is someone else's to do.
pub fn save(
  edit db: State,
  edit tx: Tx,
  viewer: Viewer,
  need_id: Str,
  need: Need,
  step: Step,
  cause: Cause,
) {
  if step.progress is :accepted(by) and by != viewer.id {
    loss = Loss { id: tx.new_id(), need_title: need.title, step_title: step.task.title, cause }
    access.put_loss(edit db, viewer, by, need_id, step.task.id, loss)
  }
}

// The same for each step of a need that's being called off.
pub fn save_all(edit db: State, edit tx: Tx, viewer: Viewer, need_id: Str, need: Need) {
  claim only_adds_losses(old db, db, viewer)
  claim if rules.has_distinct_ids(need.steps) {
    every step in need.steps { is_saved(db, viewer, need_id, need, step, :called_off) }
  }

  for at, step in need.steps {
    invariant only_adds_losses(old db, db, viewer)
    invariant if rules.has_distinct_ids(need.steps) {
      every i in 0..at {
        is_saved(db, viewer, need_id, need, need.steps[i], :called_off)
      }
    }

    save(edit db, edit tx, viewer, need_id, need, step, :called_off)
  }
}

// This is "Got it".
export mutation acknowledge(user: User, edit db: State, seen: Seen<LossCard>) {
  viewer = access.viewer_for(db, user)
  LossCard { need_id, step_id, .. } = seen.value
  current = card_of(need_id, step_id, access.loss(db, viewer, need_id, step_id))
  seen.check_unchanged(current, message: "That step has been taken away again. Have another look.")
  access.remove_loss(edit db, viewer, need_id, step_id)
}

// ## What the claims mean

// Each card is one of this sibling's losses, and none is missing.
pub spec fn lists_own_losses(db: State, family_id: Str, user_id: Str, shown: [LossCard]) -> Bool {
  (every card in shown {
    db.losses.row((family_id, user_id, card.need_id, card.step_id)) is some(stored)
      and contents(stored).need_title == card.need_title
      and contents(stored).step_title == card.step_title
      and contents(stored).cause == card.cause
  })
    and every need_id: Text, step_id: Int {
      db.losses.row((family_id, user_id, need_id, step_id)) is none
        or any card in shown { card.need_id == need_id and card.step_id == step_id }
    }
}

// The only rows that differ are losses, which others in the viewer's family now have.
spec fn only_adds_losses(before: State, after: State, viewer: Viewer) -> Bool {
  identical(after, State { ..before, losses: after.losses }) and every key: LossKey {
    identical(before.losses.row(key), after.losses.row(key))
      or (key.1 != viewer.id and after.losses.row(key)?.owner == key.0)
  }
}

// If the step was someone else's to do, they have a loss which gives this cause.
spec fn is_saved(
  db: State,
  viewer: Viewer,
  need_id: Str,
  need: Need,
  step: Step,
  cause: Cause,
) -> Bool {
  step.progress is not :accepted(by)
    or by == viewer.id
    or (db.losses.row((viewer.family_id, by, need_id, step.task.id)) is some(stored)
      and contents(stored).need_title == need.title
      and contents(stored).step_title == step.task.title
      and contents(stored).cause == cause)
}

// Releasing a step keeps the rule about losses, so long as that step's loss is saved.
pub proof fn release_saves_its_loss(
  before: State,
  after: State,
  viewer: Viewer,
  need_id: Text,
  at: Size,
) {
  spec key = (viewer.family_id, need_id)
  spec was = before.needs.row(key)
  spec now = after.needs.row(key)

  require was is some(saved)
    and now is some(edited)
    and at < contents(saved).steps.size
    and duties.changes_only_progress(contents(saved), contents(edited), at)
    and is_saved(after, viewer, need_id, contents(saved), contents(saved).steps[at], :released)

  claim rules.saves_losses(after, viewer.id, key, was, now)

  (old_steps, new_steps) = (rules.steps_in(was), rules.steps_in(now))
  prove new_steps[at].task.id == old_steps[at].task.id
  prove not rules.is_new(old_steps[at], new_steps)
  prove every i, step in old_steps { i == at or new_steps.has(step) }
}

// The same for calling off a need.
pub proof fn calling_off_saves_its_losses(
  before: State,
  after: State,
  viewer: Viewer,
  need_id: Text,
) {
  spec key = (viewer.family_id, need_id)
  spec was = before.needs.row(key)
  spec now = after.needs.row(key)

  require every step in rules.steps_in(now) { step.is_done() and rules.steps_in(was).has(step) }
  require if was is some(saved) and rules.has_distinct_ids(rules.steps_in(was)) {
    every step in rules.steps_in(was) {
      is_saved(after, viewer, need_id, contents(saved), step, :called_off)
    }
  }

  claim rules.saves_losses(after, viewer.id, key, was, now)

  (old_steps, new_steps) = (rules.steps_in(was), rules.steps_in(now))
  prove if rules.has_distinct_ids(old_steps) {
    every step in old_steps { step.is_done() or rules.is_new(step, new_steps) }
  }
}
