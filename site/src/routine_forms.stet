// The forms for adding a routine and editing one.
import drafts
import editing { Draft }
import router
import ../../src/needs
import ../../src/planning { Plan }
import ../../src/routine { RoutinePlan, Unit }
import ../../src/routines
import ./layout { Field, InFamily }
import ./plan_fields { FormFooter, NotesField, StepList, add_first_step }

view NewRoutineScreen() at "/routines/new" in InFamily {
  <NewRoutineForm source={none} came_from="/needs?show=routines"/>
}

view RepeatScreen(id: Text) at "/needs/{id}/repeat" in InFamily {
  live plan = await Server.needs.plan(id)

  <NewRoutineForm source={@plan} came_from="/needs/{id}"/>
}

// `source` is the need to start from.
view NewRoutineForm(source: Plan?, came_from: Href) {
  var draft = Draft<RoutinePlan>.blank().preset((edit plan) => {
    plan.interval.count.set(1)
    plan.interval.unit.set(:weeks)
    if source is some(need) {
      plan.title.set(need.title)
      plan.notes.set(need.notes)
      plan.tasks.set(need.tasks)
    } else {
      add_first_step(edit plan.tasks)
    }
  })

  <title>"Add a routine"</title>
  <form
    class="plan"
    edits={edit @draft}
    key={0}
    on.submit={
      _ = await Server.routines.add(form)
      form.reset()
      router.push("/needs?show=routines")
    }
  >
    <h1>"Add a routine"</h1>
    <RoutineFields plan={edit @draft} date_label="First date"/>
    <drafts.Autosave name="new routine"/>
    <FormFooter save="Save the routine" back_to={came_from}/>
  </form>
}

view EditRoutineScreen(id: Text) at "/routines/{id}/edit" in InFamily {
  live plan = await Server.routines.plan(id)
  var draft = Draft.of(@plan)

  <title>"Edit {@plan.title}"</title>
  <form
    class="plan"
    edits={edit @draft}
    key={id}
    on.submit={
      await Server.routines.revise(id, form)
      router.return_to("/needs?show=routines")
    }
  >
    <hgroup>
      <h1>"Edit this routine"</h1>
      <p>"The needs that it has already put on the list stay as they are."</p>
    </hgroup>
    <RoutineFields plan={edit @draft} date_label="Next date"/>
    <FormFooter save="Save" back_to="/needs?show=routines"/>
  </form>
}

view RoutineFields(edit plan: Draft<RoutinePlan>, date_label: Str) {
  <div class="card stack">
    <Field
      label="What does he need?"
      value={edit @plan.title}
      placeholder="Stock the kitchen"
      required
    />
    <div class="schedule">
      <Field label={date_label} type="date" value={edit @plan.next} required/>
      <div class="interval">
        <Field label="Repeat every" inputmode="numeric" value={edit @plan.interval.count} required/>
        <select aria-label="Weeks or months" value={edit @plan.interval.unit}>
          for unit in Unit.all {
            <option value={unit.name}>{unit.name}</option>
          }
        </select>
      </div>
      <Field label="Days ahead to list it" inputmode="numeric" value={edit @plan.lead} required/>
    </div>
    <NotesField notes={edit @plan.notes}/>
  </div>
  <StepList tasks={edit @plan.tasks}/>
}
