// The forms for adding a need and editing one.
import drafts
import editing { Draft }
import router
import widgets/dialog
import ../../src/needs
import ../../src/planning { Plan }
import ./layout { InFamily }
import ./plan_fields { PlanFields, add_first_step }
import ./templates { Template }
import ./wording { status_text }

view NewNeedScreen() at "/new" in InFamily {
  var draft = Draft<Plan>.blank().preset((edit plan) => add_first_step(edit plan.tasks))

  fn start_from(template: Template) {
    has_own_steps = @draft.tasks.any(row => not row.title.text().is_blank())
      and not Template.all.any(other => @draft.tasks.value() == templates.tasks_of(other))
    if has_own_steps
        and not await dialog.confirm("Replace the steps that you've written?", accept: "Replace") {
      return
    }

    @draft.title.set(template.title)
    @draft.tasks.set(templates.tasks_of(template))
  }

  <title>"Add a need"</title>
  <form
    class="plan"
    edits={edit @draft}
    key={0}
    on.submit={
      id = await Server.needs.add(form)
      form.reset()
      router.push("/needs/{id}")
    }
  >
    <h1>"Add a need"</h1>
    <div class="row" role="group" aria-label="Start from a common one">
      <span class="muted">"Start from"</span>
      for template in Template.all key template {
        <button type="button" class="small" on.click={await start_from(template)}>
          {template.label}
        </button>
      }
    </div>
    <PlanFields plan={edit @draft}/>
    <drafts.Autosave name="new need"/>
    <footer>
      <button
        type="button"
        on.click={
          form.reset()
          router.return_to("/needs")
        }
      >
        "Cancel"
      </button>
      <button class="primary">"Add and share out"</button>
    </footer>
  </form>
}

view EditNeedScreen(id: Text) at "/needs/{id}/edit" in InFamily {
  live plan = await Server.needs.plan(id)
  live need = await Server.needs.one(id)
  live locked = @need.steps.filter(step => step.is_locked)
  live finished_ids =
    @need.steps.filter(step => step.status is :done(_, _, _)).map(step => step.terms.task.id)
  var draft = Draft.of(@plan)

  // The draft also lacks, for a moment, a step that someone else has just added.
  var removed_ids = List<Int>()

  // If someone accepts a step meanwhile, it has to be saved as it is. So its fields go back to what
  // was accepted, and if it has been removed, it goes back after the steps that came before it.
  task restore_locked_steps {
    restart on @locked

    var next = 0
    for step in @need.steps {
      saved = step.terms.task
      if @draft.tasks.find_where(row => row.id.value() == saved.id) is some(at) {
        if step.is_locked and @draft.tasks[at].value() != saved { @draft.tasks[at].set(saved) }
        next = at + 1
      } else if step.is_locked and @removed_ids.has(saved.id) {
        @draft.tasks.insert(next, Draft.of(saved))
        next += 1
      }
    }
  }

  // That's how they're drawn, even if one was moved here before someone finished it.
  fn put_finished_steps_first() {
    ids = copy @finished_ids
    @draft.tasks.sort_by(row => ids.find_where(it => it == row.id.value()) else ids.size)
  }

  <title>"Edit {@plan.title}"</title>
  <form
    class="plan"
    edits={edit @draft}
    key={id}
    on.submit={
      put_finished_steps_first()
      await Server.needs.revise(id, form)
      router.return_to("/needs/{id}")
    }
  >
    <h1>"Edit this need"</h1>
    <PlanFields
      plan={edit @draft}
      locks={Map.of(@locked, step => (step.terms.task.id, status_text(step.status)))}
      finished_ids={@finished_ids}
      on.remove={@removed_ids.push(value)}
    />
    <footer>
      <button
        type="button"
        on.click={
          form.reset()
          router.return_to("/needs/{id}")
        }
      >
        "Cancel"
      </button>
      <button class="primary">"Save"</button>
    </footer>
  </form>
}
