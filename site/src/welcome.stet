// What someone sees until they're in a family.
import icons { Icon }
import ../../src/families
import ../../src/joining { Invitation }
import ./layout { Field }

pub view StartFamily() {
  <div class="stack lone">
    <hgroup>
      <h1>"Start your family's list"</h1>
      <p>"You'll be its organizer, who lets the others in and records who lives nearby."</p>
    </hgroup>
    <form class="card" on.submit={await Server.families.start(form)}>
      <Field label="What do you call your father?" name="father" value="Dad" required/>
      <fieldset name="lives">
        <legend>"Where do you live?"</legend>
        <label><input type="radio" name="lives" value="nearby" required/>"Near him"</label>
        <label><input type="radio" name="lives" value="far" required/>"Far away"</label>
      </fieldset>
      <button class="primary">"Start the list"</button>
    </form>
    <p class="muted">
      "Has a sibling already started one? Ask them for the link on their Family screen."
    </p>
  </div>
}

pub view Waiting(invitation: Invitation) {
  <div class="empty lone">
    <Icon name={icons.hourglass}/>
    <h1>"Waiting for {invitation.organizer}"</h1>
    <p>"You've asked to help with {invitation.father}. This will open as soon as you're let in."</p>
    <button on.click={await Server.joining.withdraw()}>"Stop waiting"</button>
  </div>
}
