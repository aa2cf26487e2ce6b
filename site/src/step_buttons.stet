// The buttons for one step. The server says which to offer, and each sends the step as it was seen.
import calls { Seen }
import icons { Icon }
import widgets/dialog
import widgets/toasts
import ../../src/cards { StepCard, StepTerms }
import ../../src/need { Note, Task }
import ../../src/sharing { Minutes }
import ../../src/steps
import ./layout { Field }
import ./wording { span }

pub view StepButtons(step: StepCard) {
  live decision = calls.deciding_on(step.terms)
  live title = step.terms.task.title
  var is_finishing = false

  fn pass() {
    await Server.steps.pass(@decision.seen)
    toasts.show("You've passed, so that won't be suggested for you again.")
  }

  fn volunteer() {
    if step.is_out_of_reach and not await confirm_trip(@title) { return }
    await Server.steps.volunteer(@decision.seen)
  }

  fn release() {
    if await confirm_release(step) { await Server.steps.release(@decision.seen) }
  }

  if step.actions.is_empty() { return }
  <div class="row step-buttons">
    for offered in step.actions key offered {
      match offered {
        :accept => <button
          class="primary"
          aria-label="Accept {@title}"
          on.click={await Server.steps.accept(@decision.seen)}
        >
          "Accept"
        </button>
        :pass => <button class="ghost" aria-label="Pass on {@title}" on.click={await pass()}>
          "Pass"
        </button>
        :volunteer => <button aria-label="Volunteer for {@title}" on.click={await volunteer()}>
          "Volunteer"
        </button>
        :finish => <button
          class="primary"
          aria-label="Mark done: {@title}"
          on.click={@is_finishing = true}
        >
          <Icon name={icons.check}/>
          "Mark done"
        </button>
        :release => <button
          class="ghost"
          aria-label="{release_verb(step)} {@title}"
          on.click={await release()}
        >
          {release_verb(step)}
        </button>
        :reopen => <button
          class="ghost"
          aria-label="Reopen {@title}"
          on.click={await Server.steps.reopen(@decision.seen)}
        >
          "Reopen"
        </button>
      }
    }
  </div>
  if @is_finishing {
    <FinishDialog terms={step.terms} seen={@decision.seen} on.close={@is_finishing = false}/>
  }
}

fn confirm_trip(title: Str) -> Bool {
  await dialog.confirm(
    "Will you be there?",
    detail: "“{title}” has to be done in person, and you're down as living far away.",
    accept: "I'll be there",
  )
}

fn release_verb(step: StepCard) -> Str {
  if step.status is :accepted(holder) and holder.is_me { "Hand back" } else { "Release" }
}

fn confirm_release(step: StepCard) -> Bool {
  await dialog.confirm(
    "{release_verb(step)} “{step.terms.task.title}”?",
    detail: "It will be suggested for someone else, if there's anyone left to ask.",
    accept: release_verb(step),
  )
}

view FinishDialog(terms: StepTerms, seen: Seen<StepTerms>, on.close) {
  fn finish(minutes: Minutes, note: Note) {
    finished = StepTerms { ..terms, task: Task { ..terms.task, minutes } }
    await Server.steps.finish(seen, minutes, note)
    offer_undo(finished)
    on.close()
  }

  <dialog.Dialog aria-label="Mark this step done" on.close={on.close()}>
    <form on.submit={await finish(form)}>
      <h2>{terms.task.title}</h2>
      <label>
        "What should the others know?"
        <textarea
          name="note"
          rows="3"
          placeholder="A name, a phone number, a time…"
          autofocus
        ></textarea>
      </label>
      <Field
        label="Minutes it really took"
        name="minutes"
        type="number"
        value="{terms.task.minutes}"
        required
      />
      <footer>
        <button type="button" on.click={on.close()}>"Cancel"</button>
        <button class="primary">"It's done"</button>
      </footer>
    </form>
  </dialog.Dialog>
}

// This is at the top of the file, since the step's own view may be gone once it's done.
action offer_undo(finished: StepTerms) {
  overlap if running

  thanks = "Thank you. That's {span(finished.task.minutes)} done."
  if await toasts.show_with_button(thanks, "Undo", kind: :success) {
    await Server.steps.reopen(Seen.of(finished))
  }
}
