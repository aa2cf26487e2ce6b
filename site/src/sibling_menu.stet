// The rarer things that are done to a family: handing it on, removing someone, and leaving.
import icons { Icon }
import router
import widgets/dialog
import widgets/menus
import ../../src/families { Relative, Roster }
import ../../src/leaving

pub view SiblingMenu(sibling: Relative) {
  fn hand_over() {
    detail = "Only they will be able to let people in, and to record who lives nearby."
    if await dialog.confirm(
      "Make {sibling.name} the organizer?",
      detail: detail,
      accept: "Hand over",
    ) {
      await Server.leaving.hand_over(sibling.id)
    }
  }

  fn remove() {
    detail = "They'll no longer see the list, and their unfinished steps will be shared out again."
    if await dialog.confirm(
      "Remove {sibling.name}?",
      detail: detail,
      accept: "Remove",
      is_destructive: true,
    ) {
      await Server.leaving.remove(sibling.id)
    }
  }

  <menus.Menu class="ghost icon" aria-label="More for {sibling.name}">
    view label() { <Icon name={icons.ellipsis}/> }
    <menus.MenuItem on.click={await hand_over()}>"Make organizer"</menus.MenuItem>
    <menus.MenuItem on.click={await remove()}>"Remove from the family"</menus.MenuItem>
  </menus.Menu>
}

pub view Leaving(roster: Roster) {
  <section>
    <h2>"Leaving"</h2>
    if not roster.may_organize {
      <p class="muted">"Your unfinished steps would be shared out among the others."</p>
      <p><button on.click={await leave()}>"Leave this family"</button></p>
    } else if roster.siblings.size > 1 {
      <p class="muted">"To leave, first make someone else the organizer."</p>
    } else {
      <p class="muted">
        "It's only you here. To join a sibling's list instead, delete this one first."
      </p>
      <p><button on.click={await close()}>"Delete this list"</button></p>
    }
  </section>
}

fn leave() {
  detail = "To come back, you'd have to ask the organizer."
  if await dialog.confirm(
    "Leave this family?",
    detail: detail,
    accept: "Leave",
    is_destructive: true,
  ) {
    await Server.leaving.leave()
    router.push("/")
  }
}

fn close() {
  detail = "Every need, routine and note goes with it, and this can't be undone."
  if await dialog.confirm(
    "Delete this list?",
    detail: detail,
    accept: "Delete",
    is_destructive: true,
  ) {
    await Server.leaving.close()
    router.push("/")
  }
}
