// The first screen: what this sibling can begin, what's suggested for them, and what they're
// waiting on.
import icons { Icon }
import ../../src/balance
import ../../src/families { Roster }
import ../../src/my_share { Share }
import ../../src/routines
import ./errands { ErrandList }
import ./finish_dialog { RecordDialog, Recording }
import ./layout { InFamily }
import ./loads { LoadBars }
import ./loss { Loss }
import ./notice { Notice }
import ./routine_list { HeldUp }

view ShareScreen() at "/" in InFamily {
  live share = await Server.my_share.share()
  live loads = await Server.balance.loads()
  live roster = await Server.families.roster()
  live routines = await Server.routines.all()

  <title>"Your share"</title>
  <header>
    <hgroup><h1>"Your share"</h1><p class="headline">{headline(@share)}</p></hgroup>
    <a class="button" href="/new"><Icon name={icons.plus}/>"Add a need"</a>
  </header>
  <div class="share">
    <div class="errands">
      for loss in @share.losses { <Loss loss={loss}/> }
      for notice in @share.notices { <Notice notice={notice}/> }
      for routine in @routines { <HeldUp routine={routine}/> }
      <OrganizerReminder roster={@roster}/><Errands share={@share} father={@roster.father}/>
    </div>
    <aside class="card stack">
      <h2>"Who's carrying what"</h2>
      <LoadBars loads={@loads}/>
      <a href="/balance">"See how it was worked out"</a>
    </aside>
  </div>
}

fn headline(share: Share) -> Text {
  ready = match share.ready.size {
    0 => Text("Nothing of yours can begin right now.")
    else => "You can begin {share.ready.size.with_noun("step", "steps")}."
  }

  if share.suggested.is_empty() { return ready }
  "{ready} {share.suggested.size.with_noun("suggestion is", "suggestions are")} waiting for your answer."
}

view OrganizerReminder(roster: Roster) {
  if roster.waiting.first() is some(applicant) {
    <div class="alert primary">
      <span>"{applicant.name} is asking to join. " <a href="/family">"Answer them"</a></span>
    </div>
  } else if roster.siblings.size == 1 {
    <div class="alert primary">
      <span>"It's only you so far. " <a href="/family">"Invite your siblings"</a></span>
    </div>
  }
}

view Errands(share: Share, father: Str) {
  var recording: Recording? = none

  <ErrandList
    id="ready"
    title="You can begin"
    hint="Every step before these is done."
    errands={share.ready}
    details={share.details}
    on.record={@recording = value}
  />
  <ErrandList
    id="suggested"
    title="Suggested for you"
    hint="None of these is yours unless you accept it."
    errands={share.suggested}
    details={share.details}
    on.record={@recording = value}
  />
  <ErrandList
    id="unclaimed"
    title="Needs a volunteer"
    hint="There's nobody left to ask, so these will wait until someone offers."
    errands={share.unclaimed}
    details={share.details}
    on.record={@recording = value}
  />
  <ErrandList
    id="waiting"
    title="Yours, but not yet"
    hint="These move up when the steps before them are done."
    errands={share.waiting}
    details={share.details}
    on.record={@recording = value}
  />
  if @recording is some(recording) {
    <RecordDialog recording={recording} on.close={@recording = none}/>
  }
  if not share.has_needs {
    <div class="card empty">
      <Icon name={icons.list_plus}/>
      <h2>"What does {father} need?"</h2>
      <p>"Add a job and split it into steps, and they'll be shared out among you."</p>
      <a class="button primary" href="/new">"Add something he needs"</a>
    </div>
  } else if [share.ready, share.suggested, share.unclaimed, share.waiting].all(
    it => it.is_empty()
  ) {
    <div class="card empty">
      <Icon name={icons.coffee}/>
      <h2>"Nothing for you at the moment"</h2>
      <p>"What's left is with your siblings. It might be a good time to give {father} a call."</p>
    </div>
  }
}
