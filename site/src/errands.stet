// The cards on the first screen, each of which is one step.
import ../../src/balance { Standing }
import ../../src/my_share { Errand }
import ../../src/need { Details }
import ./finish_dialog { Recording }
import ./step_buttons { StepButtons }
import ./wording { DueDate, PlaceIcon, Terms, span, status_text }

// This draws nothing if there are no errands.
pub view ErrandList(
  title: Str,
  hint: Str,
  errands: [Errand],
  details: Map<Text, Details>,
  on.record: Recording,
  ...section,
) {
  if errands.is_empty() { return }
  <section aria-label={title} ...>
    <hgroup><h2>{title}</h2><p>{hint}</p></hgroup>
    <ul>
      for errand in errands key errand.step.id {
        of_need =
          details.get(errand.step.terms.need_id) else panic("a share has its needs' details")
        <ErrandCard errand={errand} details={of_need} on.record={on.record(value)}/>
      }
    </ul>
  </section>
}

view ErrandCard(errand: Errand, details: Details, on.record: Recording) {
  live step = errand.step
  live asked = @step.terms.task

  <li
    class="card"
    class.highlight={@step.actions.has(:finish)}
    class.tentative={@step.terms.holder_id is none}
  >
    <span class="disc {@asked.place.name}"><PlaceIcon place={@asked.place}/></span>
    <div class="about">
      <h3>{@asked.title}</h3>
      <p class="row muted">
        <Terms place={@asked.place} minutes={@asked.minutes}/>
        <a class="need" href="/needs/{@step.terms.need_id}">{details.title}</a>
        <DueDate due={details.due}/>
      </p>
      if errand.waits_for is some(next) {
        <p class="muted waits-for">
          "Waiting on “{next.terms.task.title}” · {status_text(next.status)}"
        </p>
      }
      if @step.terms.holder_id is none {
        <p class="muted reason">{reason(errand)}</p>
      } else {
        for i, handoff in errand.handoffs key i {
          <blockquote class="note"><strong>"{handoff.name}: "</strong>{handoff.note}</blockquote>
        }
      }
    </div>
    <StepButtons step={@step} details={details} on.record={on.record(value)}/>
  </li>
}

// Says why a step was suggested for the reader, or for nobody.
fn reason(errand: Errand) -> Text {
  standings = errand.standings
  mine =
    standings.first_where(it => it.verdict is :chosen) else return why_nobody(errand.step.passed_by)
  next = standings.filter(it => it.verdict is :in_the_running).min_by(it => it.minutes)
    else return why_alone(standings)
  rivals = if standings.any(it => it.verdict is :too_far | :passed) {
    " of those who could take it"
  } else {
    ""
  }

  if next.minutes == mine.minutes {
    "Why you? At its turn, you and {next.person.name} were tied for the lightest total{rivals}."
  } else {
    "Why you? At its turn, yours was the lightest total{rivals}: {span(mine.minutes)} to {next.person.name}'s {span(next.minutes)}."
  }
}

fn why_alone(standings: [Standing]) -> Str {
  if standings.size == 1 { return "Why you? Nobody else has joined yet." }
  if standings.any(it => it.verdict is :passed) {
    return "Why you? Anyone else who could do it has passed."
  }

  "Why you? You're the only one nearby."
}

fn why_nobody(passed_by: [Text]) -> Text {
  if passed_by.is_empty() { "Nobody lives nearby." } else { "Passed on by {passed_by.join(", ")}." }
}
