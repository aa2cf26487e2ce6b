// The forms for adding a need and editing one.
import drafts
import editing { Draft }
import router
import widgets/dialog
import ../../src/needs
import ../../src/planning { Plan }
import ./layout { InFamily }
import ./plan_fields { FormFooter, PlanFields, add_first_step, sort_as_drawn }
import ./templates { Template }

view NewNeedScreen() at "/new" in InFamily {
  var draft = Draft<Plan>.blank().preset((edit plan) => add_first_step(edit plan.tasks))

  fn start_from(template: Template) {
    has_own_steps = @draft.tasks.any(row => not row.title.text().is_blank())
      and not Template.all.any(other => @draft.tasks.value() == templates.tasks_of(other))
    if has_own_steps
        and not await dialog.confirm("Replace the steps that you've written?", accept: "Replace") {
      return
    }

    @draft.title.set(template.title)
    @draft.tasks.set(templates.tasks_of(template))
  }

  <title>"Add a need"</title>
  <form
    class="plan"
    edits={edit @draft}
    key={0}
    on.submit={
      id = await Server.needs.add(form)
      form.reset()
      router.push("/needs/{id}")
    }
  >
    <h1>"Add a need"</h1>
    <div class="row" role="group" aria-label="Start from a common one">
      <span class="muted">"Start from"</span>
      for template in Template.all key template {
        <button type="button" class="small" on.click={await start_from(template)}>
          {template.label}
        </button>
      }
    </div>
    <PlanFields plan={edit @draft}/>
    <drafts.Autosave name="new need"/>
    <FormFooter save="Add and share out" back_to="/needs"/>
  </form>
}

view EditNeedScreen(id: Text) at "/needs/{id}/edit" in InFamily {
  live plan = await Server.needs.plan(id)
  live need = await Server.needs.one(id)
  live locked = @need.steps.filter(step => step.is_locked)
  var draft = Draft.of(@plan)

  // The draft also lacks, for a moment, a step that someone else has just added.
  var removed_ids = List<Int>()

  // If someone accepts a step meanwhile, it has to be saved as it is. So its fields go back to what
  // was accepted, and if it has been removed, it goes back after the steps that came before it.
  task restore_locked_steps {
    restart on @locked

    var next = 0
    for step in @need.steps {
      saved = step.terms.task
      if @draft.tasks.find_where(row => row.id.value() == saved.id) is some(at) {
        if step.is_locked and @draft.tasks[at].value() != saved { @draft.tasks[at].set(saved) }
        next = at + 1
      } else if step.is_locked and @removed_ids.has(saved.id) {
        @draft.tasks.insert(next, Draft.of(saved))
        next += 1
      }
    }
  }

  <title>"Edit {@plan.title}"</title>
  <form
    class="plan"
    edits={edit @draft}
    key={id}
    on.submit={
      sort_as_drawn(edit @draft.tasks, @locked)
      await Server.needs.revise(id, form)
      router.return_to("/needs/{id}")
    }
  >
    <h1>"Edit this need"</h1>
    <PlanFields plan={edit @draft} locked={@locked} on.remove={@removed_ids.push(value)}/>
    <FormFooter save="Save" back_to="/needs/{id}"/>
  </form>
}
