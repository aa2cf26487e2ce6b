// The first screen for someone who isn't in a family yet.
import ../../src/families
import ./layout { Field, Shell }

view StartScreen() at "/" in Shell {
  <h1>"Start your family's list"</h1>
  <form class="card" on.submit={await Server.families.start(form)}>
    <Field label="What do you call your father?" name="father" value="Dad" required/>
    <input type="hidden" name="lives" value="nearby"/>
    <button class="primary">"Start our family"</button>
  </form>
}
