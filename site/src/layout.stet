// What the screens share.
import avatar { Avatar }
import icons { Icon }
import router
import widgets/dialog
import widgets/toasts
import ../../src/account
import ../../src/joining
import ./sign_in { SignInAgain }
import ./welcome { StartFamily, Waiting }

// Goes around every screen.
pub view Layout(children: view()) {
  <title>"The Far Sibling's Share"</title>
  if Server.session_ended { <SignInAgain/> }

  // An invisible screen keeps its typing and its scroll position.
  <div class.signed-out={Server.session_ended}>children()</div>

  // The last title wins, and the screen's may be private.
  if Server.session_ended { <title>"Sign in again"</title> }
}

// Goes around the screens that need no account.
pub view Doorway(children: view()) in Layout { <main class="flow narrow">children()</main> }

// Goes around the screens that need one.
pub view Shell(children: view()) in Layout {
  live name = await Server.account.my_name()
  live membership = await Server.joining.my_standing()

  // Shows what the rest of the family has done meanwhile.
  task live { await Server.follow_changes() }

  <div class="shell">
    <header>
      <a class="brand" href="/"><Icon name={icons.house_heart}/>"The Far Sibling's Share"</a>
      if @membership is :in_family { <Sections/> }
      <a class="row account-link" href="/account" aria-label="Your account">
        <Avatar name={@name}/>
        <span class="wide-only">{@name}</span>
      </a>
    </header>
    <main class="flow">children()</main>
  </div>
  <dialog.ConfirmDialog/>
  <toasts.ToastList/>
}

view Sections() {
  live section = router.segments().first() else ""

  <nav>
    <a href="/" aria-current={if @section == "" { "page" }}>
      <Icon name={icons.hand_heart}/>"Your share"
    </a>
    <a href="/needs" aria-current={if @section is "needs" | "new" | "routines" { "page" }}>
      <Icon name={icons.list_checks}/>"Needs"
    </a>
    <a href="/balance" aria-current={if @section == "balance" { "page" }}>
      <Icon name={icons.scale}/>"Balance"
    </a>
    <a href="/family" aria-current={if @section == "family" { "page" }}>
      <Icon name={icons.users}/>"Family"
    </a>
  </nav>
}

// Goes around the screens that need a family, and stands in for them until there is one.
pub view InFamily(children: view()) in Shell {
  live membership = await Server.joining.my_standing()

  match @membership {
    :alone => <StartFamily/>
    :waiting(invitation) => <Waiting invitation={invitation}/>
    :in_family => children()
  }
}

// An input and its label. If what's typed is refused, Stet puts the reason after the label, inside
// the div.
pub view Field(label: Str, ...input) {<div><label>{label} <input .../></label></div>}
