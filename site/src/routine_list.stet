// The family's routines, and what's holding any of them up.
import calls
import icons { Icon }
import locale
import widgets/dialog
import ../../src/appearing { Hold }
import ../../src/routine { Interval }
import ../../src/routines { RoutineCard }

pub view RoutineList() {
  live listed = Server.routines.all()

  if @listed.failure is some(error) {
    <p class="alert danger">{error.message}</p>
    return
  }

  routines = @listed else return

  if routines.is_empty() {
    <div class="empty">
      <Icon name={icons.repeat}/>
      <h2>"No routines yet"</h2>
      <p>"Groceries, prescriptions, bills: set one up once, and it goes on the list by itself."</p>
    </div>
  } else {
    <ul class="list routines">
      for routine in routines { <RoutineRow routine={routine}/> }
    </ul>
  }
}

view RoutineRow(routine: RoutineCard) {
  live decision = calls.deciding_on(routine.terms)
  live next = locale.date(routine.terms.next)

  fn skip() {
    detail = "That date won't go on the list. The later ones still will."
    if await dialog.confirm(
      "Skip “{routine.title}” for {@next}?",
      detail: detail,
      accept: "Skip it",
    ) {
      await Server.routines.skip(@decision.seen)
    }
  }

  fn stop() {
    detail = "No more of its dates will go on the list. The needs that are already there will stay."
    if await dialog.confirm(
      "Stop “{routine.title}”?",
      detail: detail,
      accept: "Stop it",
      is_destructive: true,
    ) {
      await Server.routines.stop(@decision.seen)
    }
  }

  <li>
    <div class="about">
      <h2>{routine.title}</h2>
      <p class="muted">"{how_often(routine.interval)} · Next needed by {@next}"</p>
      if routine.holds.is_empty() {
        <p class="muted">"Appears on {locale.date(routine.appears)}"</p>
      } else {
        <p class="warning">"Held up: {why_held(routine.holds)}"</p>
      }
    </div>
    <span class="row buttons">
      <a class="button" href="/routines/{routine.id}/edit" aria-label="Edit {routine.title}">
        "Edit"
      </a>
      <button aria-label="Skip {routine.title}" on.click={await skip()}>"Skip"</button>
      <button class="ghost" aria-label="Stop {routine.title}" on.click={await stop()}>
        "Stop"
      </button>
    </span>
  </li>
}

// This draws nothing unless the routine is held up.
pub view HeldUp(routine: RoutineCard) {
  if routine.holds.is_empty() { return }
  <div class="alert warning held-up">
    <span>
      <a href="/needs?show=routines">{routine.title}</a>
      " for {locale.date(routine.terms.next)} is held up: {why_held(routine.holds)}"
    </span>
  </div>
}

fn how_often(interval: Interval) -> Text {
  unit = if interval.unit is :weeks { "week" } else { "month" }
  if interval.count == 1 { "Every {unit}" } else { "Every {interval.count} {unit}s" }
}

fn why_held(holds: [Hold]) -> Text {
  reasons = holds.map(hold => match hold {
    :full_list => Text("the list of needs is full")
    :own_unfinished(count) => "{count} of its needs are unfinished"
  })

  "{reasons.join(", and ")}. Finishing one or calling one off makes room."
}
