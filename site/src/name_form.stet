// A form that corrects one name.
import editing { Draft }
import widgets/toasts
import ../../src/account { UserName }
import ../../src/families
import ./layout { Field }

pub type Whose = mine | fathers

pub view NameForm(whose: Whose, saved: UserName) {
  var draft = Draft.of(saved)

  <form
    class="row name-form"
    edits={edit @draft}
    key={whose}
    on.submit={
      match whose {
        :mine => await Server.account.rename(form)
        :fathers => await Server.families.rename_father(form)
      }
      toasts.show("The name has been saved.", kind: :success)
    }
  >
    <Field
      label={if whose is :mine { "Your name" } else { "What you call him" }}
      value={edit @draft}
      required
    />
    <button>"Save the name"</button>
  </form>
}
