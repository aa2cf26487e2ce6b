// A bar for each sibling's total, all on one scale.
import ../../src/balance { Load }
import ./wording { span }

pub view LoadBars(loads: [Load]) {
  live scale = max(1, loads.map(total).max() else 0)

  <ul class="loads">
    for load in loads { <LoadBar load={load} scale={@scale}/> }
  </ul>
  <p class="row legend muted">
    <span><i class="in_person"></i>"Showing up"</span>
    <span><i class="anywhere"></i>"Arranging"</span>
    <span><i class="suggested"></i>"Suggested"</span>
  </p>
}

fn total(load: Load) -> Int { load.done + load.accepted + load.suggested }

fn breakdown(load: Load) -> Text {
  parts = [(load.done, "done"), (load.accepted, "to do"), (load.suggested, "suggested")]
  if total(load) == 0 { return "Nothing yet" }
  parts.filter(part => part.0 > 0).map(((minutes, label)) => "{span(minutes)} {label}").join(" · ")
}

view LoadBar(load: Load, scale: Int) {
  live remote = load.done + load.accepted - load.in_person

  fn width(minutes: Int) -> F64 { 100.0 * F64(minutes) / F64(scale) }

  <li>
    <div class="row">
      <strong>
        {load.person.name} if load.person.is_me { " (you)" }
      </strong>
      <small class="muted">
        if load.lives is :nearby { "nearby" } else { "far away" }
      </small>
      <span class="end number total">{span(total(load))}</span>
    </div>
    <div
      class="bar"
      role="img"
      aria-label="{span(load.in_person)} showing up, {span(@remote)} arranging"
    >
      <i class="in_person" style.width="{width(load.in_person)}%"></i>
      <i class="anywhere" style.width="{width(@remote)}%"></i>
      <i class="suggested" style.width="{width(load.suggested)}%"></i>
    </div>
    <small class="muted parts">{breakdown(load)}</small>
  </li>
}
