// One need, with its steps in order.
import calls { Seen }
import icons { Icon }
import router
import widgets/dialog
import widgets/relative_time { RelativeTime }
import ../../src/cards { NeedCard, StepCard }
import ../../src/need { Details }
import ../../src/needs { CallOffQuestion }
import ./finish_dialog { RecordDialog, Recording }
import ./layout { InFamily }
import ./notice { Notice }
import ./step_buttons { StepButtons }
import ./wording { DueDate, FromRoutine, PlaceIcon, Terms, span, status_text }

view NeedScreen(id: Text) at "/needs/{id}" in InFamily {
  live need = await Server.needs.one(id)
  var recording: Recording? = none

  <title>{@need.details.title}</title>
  <header>
    <hgroup>
      <h1>{@need.details.title}</h1>
      <p class="row"><Progress need={@need}/></p>
    </hgroup>
    <div class="row">
      if @need.may_call_off { <CallOffButton id={id} need={@need}/> }
      <a class="button ghost" href="/needs/{id}/repeat">"Repeat this"</a>
      <a class="button" href="/needs/{id}/edit"><Icon name={icons.pencil}/>"Edit"</a>
    </div>
  </header>
  if @need.notice is some(notice) { <Notice notice={notice}/> }
  if not @need.details.notes.is_blank() { <p class="notes">{@need.details.notes}</p> }
  <ol class="card timeline">
    for step in @need.steps {
      <StepRow step={step} details={@need.details} on.record={@recording = value}/>
    }
  </ol>
  if @recording is some(recording) {
    <RecordDialog recording={recording} on.close={@recording = none}/>
  }
}

pub view Progress(need: NeedCard) {
  done = need.steps.count(step => step.status is :done(_, _, _))
  minutes = need.steps.sum(step => Int(step.terms.task.minutes))

  <span class="tally">
    "{done} of {need.steps.size.with_noun("step", "steps")} done · {span(minutes)} in all"
  </span>
  if need.is_called_off {
    <span class="badge">"Called off"</span>
  } else if need.is_finished {
    <span class="badge success">"Finished"</span>
  } else {
    <DueDate due={need.details.due}/>
  }
  if need.is_from_routine { <FromRoutine/> }
}

// A step's place, or a tick once it's done. It's filled in if the step can begin.
pub view StepDisc(step: StepCard) {
  place = step.terms.task.place
  is_done = step.status is :done(_, _, _)

  <span class="disc {place.name}" class.done={is_done} class.next={step.can_begin}>
    if is_done { <Icon name={icons.check}/> } else { <PlaceIcon place={place}/> }
  </span>
}

view StepRow(step: StepCard, details: Details, on.record: Recording) {
  live asked = step.terms.task

  <li aria-current={if step.can_begin { "step" }}>
    <StepDisc step={step}/>
    <div class="about">
      <h2>{@asked.title}</h2>
      <p class="row facts">
        <Terms place={@asked.place} minutes={@asked.minutes}/><StatusLine step={step}/>
      </p>
      if step.status is :done(_, _, note) and not note.is_blank() {
        <blockquote class="note">{note}</blockquote>
      }
    </div>
    <StepButtons step={step} details={details} on.record={on.record(value)}/>
  </li>
}

view StatusLine(step: StepCard) {
  tone: Literal = match step.status {
    :unclaimed => "warning"
    :suggested(_) => "tentative"
    :accepted(_) => "primary"
    :done(_, _, _) => "success"
  }

  <span class="badge holder {tone}">{status_text(step.status)}</span>
  match step.status {
    :done(_, at, _) => <RelativeTime class="muted" at={at} is_past={true}/>
    :accepted(_) => <span class="muted">
      if step.can_begin { "Can begin now" } else { "Waiting for an earlier step" }
    </span>
    else => if not step.passed_by.is_empty() {
      <span class="muted">"Passed on by {step.passed_by.join(", ")}"</span>
    }
  }
  if step.needs_a_trip { <span class="badge warning">"Takes a trip"</span> }
}

view CallOffButton(id: Str, need: NeedCard) {
  live decision = calls.deciding_on(need.steps.map(step => step.terms))

  fn call_off() {
    finished = need.steps.filter(step => step.status is :done(_, _, _))
    asked = CallOffQuestion {
      details: need.details,
      finished_ids: finished.map(step => step.terms.task.id),
    }

    detail = if asked.finished_ids.is_empty() {
      "No step is finished, so this need and its notes will be deleted for good, with all its steps, even those that someone has accepted."
    } else {
      "Its unfinished steps will be dropped, even those that someone has accepted."
    }

    if await dialog.confirm(
      "Call off “{asked.details.title}”?",
      detail: detail,
      accept: "Call it off",
      is_destructive: true,
    ) {
      // allow(unchecked-edit): this was read before the question, and no refresh changes it.
      await Server.needs.call_off(id, @decision.seen, Seen.of(asked))
      router.push("/needs")
    }
  }

  <button class="ghost" on.click={await call_off()}>"Call off"</button>
}
