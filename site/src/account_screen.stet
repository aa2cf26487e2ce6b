// A user's own account.
import ../../src/account
import ../../src/nudges
import ./layout { Field, Shell }
import ./name_form { NameForm }

view AccountScreen() at "/account" in Shell {
  live name = await Server.account.my_name()
  live wants_mail = await Server.nudges.is_wanted()

  <title>"Your account"</title>
  <div class="stack lone">
    <div class="row">
      <h1>"Your account"</h1>
      // This waits for unfinished saves itself, and holds even if the tab is closed meanwhile.
      <button class="end" on.click={Server.sign_out("/")}>"Sign out"</button>
    </div>
    <div class="card"><NameForm whose={:mine} saved={@name}/></div>
    <MailSwitch is_saved_on={@wants_mail}/>
    <PasswordForm/>
  </div>
}

view MailSwitch(is_saved_on: Bool) {
  live is_on = Server.nudges.set_wanted.pending.last()?.args.is_on else is_saved_on

  <div class="card stack">
    <label>
      <input
        type="checkbox"
        role="switch"
        checked={@is_on}
        on.change={Server.nudges.set_wanted(checked)}
      />
      "Email me when there's something for me"
    </label>
    <small class="muted">
      "That's a suggestion to answer, a step that can begin, or a change around one of yours. The email is only a link."
    </small>
  </div>
}

view PasswordForm() {
  var is_changed = false

  <form
    class="card"
    on.submit={
      @is_changed = false
      await Server.account.change_password(form)
      form.reset()
      @is_changed = true
    }
  >
    <Field
      label="Current password"
      name="old_password"
      type="password"
      required
      autocomplete="current-password"
    />
    <Field
      label="New password"
      name="new_password"
      type="password"
      required
      autocomplete="new-password"
    />
    <button class="primary">"Change password"</button>
    <p role="status">
      if @is_changed { "Your password has been changed." }
    </p>
  </form>
}
