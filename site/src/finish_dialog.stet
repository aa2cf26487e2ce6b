// Marking a step done, with a note for whoever comes next.
import calls { Seen }
import widgets/dialog
import widgets/toasts
import ../../src/cards { StepTerms }
import ../../src/need { Note, Task }
import ../../src/sharing { Minutes }
import ../../src/steps
import ./layout { Field }
import ./wording { span }

pub view FinishDialog(terms: StepTerms, seen: Seen<StepTerms>, on.close) {
  fn finish(minutes: Minutes, note: Note) {
    finished = StepTerms { ..terms, task: Task { ..terms.task, minutes } }
    await Server.steps.finish(seen, minutes, note)
    offer_undo(finished)
    on.close()
  }

  <dialog.Dialog aria-label="Mark this step done" on.close={on.close()}>
    // allow(unchecked-edit): the minutes start from the estimate, which `seen` already covers.
    <form on.submit={await finish(form)}>
      <h2>{terms.task.title}</h2>
      <label>
        "Anything the others should know (optional)"
        <textarea
          name="note"
          rows="3"
          placeholder="A name, a phone number, a time…"
          autofocus
        ></textarea>
      </label>
      <Field
        label="Minutes it really took"
        name="minutes"
        type="number"
        value="{terms.task.minutes}"
        required
      />
      <footer>
        <button type="button" on.click={on.close()}>"Cancel"</button>
        <button class="primary">"It's done"</button>
      </footer>
    </form>
  </dialog.Dialog>
}

// This is at the top of the file, since the step's own view may be gone once it's done.
action offer_undo(finished: StepTerms) {
  overlap if running

  thanks = "Thank you. That's {span(finished.task.minutes)} done."
  if await toasts.show_with_button(thanks, "Undo", kind: :success) {
    // allow(unchecked-edit): this is the step as it was just saved, which no refresh changes.
    await Server.steps.reopen(Seen.of(finished))
  }
}
