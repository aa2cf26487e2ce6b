// What a visitor sees.
import icons { Icon }
import router
import ./sign_in { SignInForm }

pub view Landing() {
  <main class="landing">
    <div class="stack pitch">
      <p class="row name"><Icon name={icons.house_heart}/>"The Far Sibling's Share"</p>
      <h1>"You don't have to live nearby to look after Dad."</h1>
      <p class="muted">
        "Much of helping is arranging: the calls, the forms, the bills. Split each job into steps, and whoever lives far away can carry the ones that need nobody there."
      </p>
      <Example/>
    </div>
    <div class="stack">
      if router.segments().first() == "join" {
        <p class="alert primary">
          "You've been invited. Create an account or sign in, and then you can ask to join."
        </p>
      }
      <SignInForm/>
    </div>
  </main>
}

view Example() {
  <figure class="card stack">
    <figcaption>"Get the furnace repaired"</figcaption>
    <ol>
      <ExampleStep title="Get three quotes" who="Noor, in Lisbon" is_in_person={false}/>
      <ExampleStep title="Book the visit" who="Theo, in Seattle" is_in_person={false}/>
      <ExampleStep title="Let the technician in" who="Maya, down the road" is_in_person={true}/>
      <ExampleStep title="Pay the bill" who="Noor, in Lisbon" is_in_person={false}/>
    </ol>
  </figure>
}

view ExampleStep(title: Str, who: Str, is_in_person: Bool) {
  <li class={if is_in_person { "in_person" } else { "anywhere" }}>
    <span class="disc">
      <Icon name={if is_in_person { icons.house } else { icons.phone }}/>
    </span>
    <span>{title}</span>
    <small class="muted end">{who}</small>
  </li>
}
