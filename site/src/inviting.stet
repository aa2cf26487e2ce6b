// The organizer's link, and the people who have used it.
import avatar { Avatar }
import browser { window }
import icons { Icon }
import widgets/dialog
import widgets/toasts
import ../../src/families { Applicant }
import ../../src/joining

pub view InviteLink(code: Str) {
  var origin = ""
  live link = "{@origin}/join/{code}"

  // The server draws the first screen, and doesn't know what address people reach it by.
  task read_origin { @origin = window.location.origin }

  fn copy_link() {
    if await Clipboard.write(@link) {
      toasts.show("The link has been copied.", kind: :success)
    } else {
      toasts.show("Select the link, and copy it yourself.", kind: :warning)
    }
  }

  <section>
    <h2>"Invite your siblings"</h2>
    <p class="muted">"Send them this link. It only lets them ask, and you choose who comes in."</p>
    <div class="row">
      <input class="invite-link" aria-label="Link to join" readonly value={@link}/>
      <button class="primary" on.click={await copy_link()}>
        <Icon name={icons.link}/>"Copy link"
      </button>
      <button
        class="ghost"
        on.click={
          if await dialog.confirm(
            "Make a new link?",
            detail: "The old one will stop working.",
            accept: "Replace it",
          ) {
            await Server.joining.replace_link()
          }
        }
      >
        "Make a new link"
      </button>
    </div>
  </section>
}

pub view WaitingList(applicants: [Applicant]) {
  <div class="card stack highlight">
    <h2>"Asking to join"</h2>
    <ul class="list">
      for applicant in applicants { <ApplicantRow applicant={applicant}/> }
    </ul>
  </div>
}

view ApplicantRow(applicant: Applicant) {
  <li>
    <Avatar name={applicant.name}/>
    <div><strong>{applicant.name}</strong><small>{applicant.email}</small></div>
    <span class="row answers">
      <button
        aria-label="Let {applicant.name} in as nearby"
        on.click={await Server.joining.let_in(applicant.id, :nearby)}
      >
        "Let in as nearby"
      </button>
      <button
        aria-label="Let {applicant.name} in as far away"
        on.click={await Server.joining.let_in(applicant.id, :far)}
      >
        "Let in as far away"
      </button>
      <button
        class="ghost"
        aria-label="Turn away {applicant.name}"
        on.click={await Server.joining.turn_away(applicant.id)}
      >
        "Turn away"
      </button>
    </span>
  </li>
}
