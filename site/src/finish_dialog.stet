// Marking a step done, or recording one that nobody had accepted, with a note for whoever comes
// next.
import calls { Seen }
import widgets/dialog
import widgets/toasts
import ../../src/cards { StepTerms }
import ../../src/need { Details, Note, Task }
import ../../src/sharing { Minutes }
import ../../src/steps
import ./layout { Field }
import ./wording { span }

data Report { minutes: Minutes, note: Note }

pub view FinishDialog(terms: StepTerms, seen: Seen<StepTerms>, on.close) {
  fn finish(report: Report) {
    estimate = terms.task.minutes
    finished = StepTerms { ..terms, task: Task { ..terms.task, minutes: report.minutes } }
    await Server.steps.finish(seen, report.minutes, report.note)
    offer_undo(finished, estimate)
    on.close()
  }

  <dialog.Dialog aria-label="Mark this step done" on.close={on.close()}>
    <ReportForm
      asked={terms.task}
      save="It's done"
      on.save={await finish(value)}
      on.cancel={on.close()}
    />
  </dialog.Dialog>
}

// A step and its need, as they were shown when "I did this" was pressed.
pub data Recording { step: Seen<StepTerms>, details: Seen<Details> }

// The screen draws this, and not the step, whose card may go while the form is being filled in.
pub view RecordDialog(recording: Recording, on.close) {
  // There's no Undo, since reopening the step would leave it accepted, and not as it was.
  fn record(report: Report) {
    await Server.steps.record(recording.step, recording.details, report.minutes, report.note)
    toasts.show(thanks(report.minutes), kind: :success)
    on.close()
  }

  <dialog.Dialog aria-label="Record this step as done" on.close={on.close()}>
    <ReportForm
      asked={recording.step.value.task}
      save="Save"
      on.save={await record(value)}
      on.cancel={on.close()}
    />
  </dialog.Dialog>
}

view ReportForm(asked: Task, save: Str, on.save: Report, on.cancel) {
  // allow(unchecked-edit): the minutes start from the estimate, which the step's Seen covers.
  <form on.submit={await on.save(form)}>
    <h2>{asked.title}</h2>
    <label>
      "Anything the others should know (optional)"
      <textarea
        name="note"
        rows="3"
        placeholder="A name, a phone number, a time…"
        autofocus
      ></textarea>
    </label>
    <Field
      label="Minutes it really took"
      name="minutes"
      type="number"
      value="{asked.minutes}"
      required
    />
    <footer>
      <button type="button" on.click={on.cancel()}>"Cancel"</button>
      <button class="primary">{save}</button>
    </footer>
  </form>
}

fn thanks(minutes: Minutes) -> Text { "Thank you. That's {span(minutes)} done." }

// This is at the top of the file, since the step's own view may be gone once it's done.
action offer_undo(finished: StepTerms, estimate: Minutes) {
  overlap if running

  if await toasts.show_with_button(thanks(finished.task.minutes), "Undo", kind: :success) {
    // allow(unchecked-edit): this is the step as it was just saved, which no refresh changes.
    await Server.steps.undo(Seen.of(finished), estimate)
  }
}
