// Where a family's link leads.
import router
import ../../src/joining
import ./layout { Shell }

view JoinScreen(code: Text) at "/join/{code}" in Shell {
  live invitation = await Server.joining.invitation(code)
  live membership = await Server.joining.my_standing()

  <title>"Join your family"</title>
  <div class="card stack lone">
    <h1>"{@invitation.organizer} is organizing help for {@invitation.father}"</h1>
    if @membership is :in_family {
      <p>"You're already in a family, and can only be in one at a time."</p>
      <a class="button" href="/family">"See your family"</a>
    } else {
      <p>
        "Once you're let in, you'll be offered steps that suit where you live. None is yours until you accept it."
      </p>
      <button
        class="primary"
        on.click={
          await Server.joining.ask(code)
          router.push("/family")
        }
      >
        "Ask to join"
      </button>
    }
  </div>
}
