// The buttons for one step. The server says which to offer, and each sends the step as it was seen.
// Those that take a step on also send its need's details.
import calls
import widgets/dialog
import widgets/toasts
import ../../src/access { StepAction }
import ../../src/cards { StepCard }
import ../../src/need { Details }
import ../../src/steps
import ./finish_dialog { FinishDialog, Recording }

pub view StepButtons(step: StepCard, details: Details, on.record: Recording) {
  live decision = calls.deciding_on(step.terms)
  live commitment = calls.deciding_on(details)
  live title = step.terms.task.title
  var is_finishing = false

  fn pass() {
    await Server.steps.pass(@decision.seen)
    toasts.show("You've passed, so that won't be suggested for you again.")
  }

  fn volunteer() {
    if step.is_out_of_reach and not await confirm_trip(@title) { return }
    await Server.steps.volunteer(@decision.seen, @commitment.seen)
  }

  fn release() {
    if await confirm_release(step) { await Server.steps.release(@decision.seen) }
  }

  fn reopen() {
    has_note = step.status is :done(_, _, note) and not note.is_blank()
    if has_note and not await confirm_reopen(@title) { return }
    await Server.steps.reopen(@decision.seen)
  }

  fn perform(chosen: StepAction) {
    match chosen {
      :accept => await Server.steps.accept(@decision.seen, @commitment.seen)
      :pass => await pass()
      :volunteer => await volunteer()
      :record => on.record(Recording { step: @decision.seen, details: @commitment.seen })
      :finish => @is_finishing = true
      :release => await release()
      :reopen => await reopen()
    }
  }

  if step.actions.is_empty() { return }
  <div class="row step-buttons">
    for offered in step.actions key offered {
      <button
        class.primary={offered is :accept | :finish}
        class.ghost={offered is :pass | :record | :release | :reopen}
        aria-label="{label(offered, is_mine(step))}: {@title}"
        on.click={await perform(offered)}
      >
        {label(offered, is_mine(step))}
      </button>
    }
  </div>
  if @is_finishing {
    <FinishDialog terms={step.terms} seen={@decision.seen} on.close={@is_finishing = false}/>
  }
}

table label(offered: StepAction, is_own: Bool) -> Str {
  :accept    | _     => "Accept"
  :pass      | _     => "Pass"
  :volunteer | _     => "Volunteer"
  :record    | _     => "I did this"
  :finish    | _     => "Mark done"
  :release   | true  => "Hand back"
  :release   | false => "Release"
  :reopen    | _     => "Reopen"
}

fn is_mine(step: StepCard) -> Bool { step.status is :accepted(holder) and holder.is_me }

fn confirm_trip(title: Str) -> Bool {
  await dialog.confirm(
    "Will you be there?",
    detail: "“{title}” has to be done in person, and you're down as living far away.",
    accept: "I'll be there",
  )
}

fn confirm_release(step: StepCard) -> Bool {
  verb = label(:release, is_mine(step))
  await dialog.confirm(
    "{verb} “{step.terms.task.title}”?",
    detail: "It will be suggested for someone else, if there's anyone left to ask.",
    accept: verb,
  )
}

fn confirm_reopen(title: Str) -> Bool {
  await dialog.confirm(
    "Reopen “{title}”?",
    detail: "The note that you left will be removed.",
    accept: "Reopen",
  )
}
