// Who is in the family and where they live. The organizer also lets people in here.
import avatar { Avatar }
import ../../src/families { Lives, Relative }
import ./inviting { InviteLink, WaitingList }
import ./layout { InFamily }
import ./name_form { NameForm }
import ./sibling_menu { Leaving, SiblingMenu }

view FamilyScreen() at "/family" in InFamily {
  live roster = await Server.families.roster()

  <title>"Family"</title>
  <header>
    <hgroup>
      <h1>"Who's helping {@roster.father}"</h1>
      <p>"In-person steps are only suggested for those who live nearby."</p>
    </hgroup>
  </header>
  if not @roster.waiting.is_empty() { <WaitingList applicants={@roster.waiting}/> }
  <ul class="list card siblings">
    for sibling in @roster.siblings {
      <SiblingRow sibling={sibling} may_organize={@roster.may_organize}/>
    }
  </ul>
  if @roster.invitation is some(code) { <InviteLink code={code}/> }
  if @roster.may_organize {
    <section><h2>"Your father"</h2><NameForm whose={:fathers} saved={@roster.father}/></section>
  }
  <Leaving roster={@roster}/>
}

pub table describe(lives: Lives) -> Str {
  :nearby => "Nearby"
  :far    => "Far away"
}

view SiblingRow(sibling: Relative, may_organize: Bool) {
  <li>
    <Avatar name={sibling.name}/>
    <div>
      <strong>{sibling.name}</strong>
      if sibling.is_me { " (you)" }
      if sibling.is_organizer { <small>"Organizer"</small> }
    </div>
    if may_organize {
      <span class="row controls">
        if not sibling.is_me { <SiblingMenu sibling={sibling}/> }
        <LivesSwitch sibling={sibling}/>
      </span>
    } else {
      <span class="badge">{describe(sibling.lives)}</span>
    }
  </li>
}

view LivesSwitch(sibling: Relative) {
  <span class="segmented" role="group" aria-label="Where {sibling.name} lives">
    for lives in Lives.all key lives {
      <button
        aria-label="{sibling.name}: {describe(lives)}"
        aria-pressed={sibling.lives == lives}
        on.click={await Server.families.set_lives(sibling.id, lives)}
      >
        {describe(lives)}
      </button>
    }
  </span>
}
