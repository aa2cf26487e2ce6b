// Telling a sibling that someone else has released their step, or called off its need.
import calls { Seen }
import server/backend { Tx, User }
import ./access { Viewer }
import ./need { Need, Step }
import ./rules
import ./state { Cause, Loss, State }

// A loss as the page is sent it.
pub data LossCard {
  key id: Text,
  need_id: Text,
  step_id: Int,
  need_title: Text,
  step_title: Text,
  cause: Cause,
}

fn card_of(need_id: Str, step_id: Int, loss: Loss) -> LossCard {
  Loss { id, need_title, step_title, cause } = loss
  LossCard { id, need_id, step_id, need_title, step_title, cause }
}

// The viewer's own, in the order that they happened.
pub fn cards_for(db: State, viewer: Viewer) -> List<LossCard> {
  claim lists_own_losses(db, viewer.family_id, viewer.id, result)

  access.losses(db, viewer)
    .map(((key, loss)) => card_of(key.2, key.3, loss))
    .sorted_by(card => card.id)
}

// Saves a loss if the step, which the viewer is taking away, is someone else's to do.
pub fn record(
  edit db: State,
  edit tx: Tx,
  viewer: Viewer,
  need_id: Str,
  need: Need,
  step: Step,
  cause: Cause,
) {
  if step.progress is :accepted(by) and by != viewer.id {
    loss = Loss { id: tx.new_id(), need_title: need.title, step_title: step.task.title, cause }
    access.put_loss(edit db, viewer, by, need_id, step.task.id, loss)
  }
}

// This is "Got it".
export mutation acknowledge(user: User, edit db: State, seen: Seen<LossCard>) {
  viewer = access.viewer_for(db, user)
  LossCard { need_id, step_id, .. } = seen.value
  current = card_of(need_id, step_id, access.loss(db, viewer, need_id, step_id))
  seen.check_unchanged(current, message: "That step has been taken away again. Have another look.")
  access.remove_loss(edit db, viewer, need_id, step_id)
}

// ## What the claims mean

// Each card is one of this sibling's losses, and none is missing.
pub spec fn lists_own_losses(db: State, family_id: Str, user_id: Str, shown: [LossCard]) -> Bool {
  (every card in shown {
    db.losses.row((family_id, user_id, card.need_id, card.step_id)) is some(stored)
      and rules.loss_in(stored).need_title == card.need_title
      and rules.loss_in(stored).step_title == card.step_title
      and rules.loss_in(stored).cause == card.cause
  })
    and every need_id: Text, step_id: Int {
      db.losses.row((family_id, user_id, need_id, step_id)) is none
        or any card in shown { card.need_id == need_id and card.step_id == step_id }
    }
}
