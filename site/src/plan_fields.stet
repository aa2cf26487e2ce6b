// The fields for a need and its steps, and the footer, which the forms for needs and for routines
// share.
import editing { Draft }
import icons { Icon }
import router
import extra/sortable { Move, Sortable }
import ../../src/cards { StepCard }
import ../../src/need { Note, Task }
import ../../src/planning { Plan }
import ../../src/sharing { Place }
import ./layout { Field }
import ./wording { PlaceIcon, place_name, span, status_text }

// `locked` has the need's steps that can't be changed, in its order. `on.remove` is given a removed
// step's id.
pub view PlanFields(edit plan: Draft<Plan>, locked: List<StepCard> = [], on.remove: Int) {
  <div class="card stack">
    <div class="heading-fields">
      <Field
        label="What does he need?"
        value={edit @plan.title}
        placeholder="Get the gutters cleared"
        required
      />
      <Field label="Needed by (optional)" type="date" value={edit @plan.due}/>
    </div>
    <NotesField notes={edit @plan.notes}/>
  </div>
  <StepList tasks={edit @plan.tasks} locked={locked} on.remove={on.remove(value)}/>
}

pub view NotesField(edit notes: Draft<Note>) {
  <div>
    <label>
      "Anything the others should know (optional)" <textarea value={edit @notes}></textarea>
    </label>
  </div>
}

pub view FormFooter(save: Str, back_to: Href) {
  <footer>
    <button
      type="button"
      on.click={
        form.reset()
        router.return_to(back_to)
      }
    >
      "Cancel"
    </button>
    <button class="primary">{save}</button>
  </footer>
}

// What a blank form starts with.
pub fn add_first_step(edit tasks: Draft<List<Task>>) {
  edit first = tasks.add()
  first.id.set(0)
  first.minutes.set(15)
  first.place.set(:anywhere)
}

// Where a step is among the finished ones, if it's finished.
fn finished_place(id: Int, locked: [StepCard]) -> Size? {
  locked.find_where(step => step.terms.task.id == id and step.status is :done(_, _, _))
}

// The finished steps come first, in the order that they were done, even if one was moved here
// before someone finished it. The rest keep the draft's order.
fn sort_key(row: Draft<Task>, locked: [StepCard]) -> Size {
  finished_place(row.id.value() else 0, locked) else locked.size
}

// Puts the draft's steps in the order that they're drawn. Only call this on saving. Any sooner, it
// would race with the form's merging of other people's changes.
pub fn sort_as_drawn(edit tasks: Draft<List<Task>>, locked: [StepCard]) {
  tasks.sort_by(row => sort_key(row, locked))
}

pub view StepList(edit tasks: Draft<List<Task>>, locked: List<StepCard> = [], on.remove: Int) {
  live ids = @tasks.sorted_by(row => sort_key(row, locked)).map(row => row.id.value() else 0)

  fn add_step() {
    id = Random.below(1 << 50)
    edit row = @tasks.add()
    row.id.set(id)
    row.minutes.set(15)
    row.place.set(:anywhere)
    Window.focus("step-{id}")
  }

  fn remove_step(id: Int) {
    on.remove(id)
    @tasks.retain(row => row.id.value() != id)
  }

  fn position(id: Int) -> Size? { @tasks.find_where(row => row.id.value() == id) }

  fn move_step(move: Move<Int>) {
    moved = @tasks.remove(position(move.id) else return)
    @tasks.insert(@tasks.find_where(row => row.id.value() == move.before) else @tasks.size, moved)
  }

  <hgroup>
    <h2>"Steps, in order"</h2>
    <p>
      "Split the arranging from the showing up. Each call, form or bill is a step that someone far away can take."
    </p>
  </hgroup>
  <StepOrder ids={@ids} locked={locked} on.move={move_step(value)}>
    view fields(id, number) {
      at = position(id) else return
      <StepFields
        row={edit @tasks[at]}
        number={number}
        lock={why_locked(id, locked)}
        on.remove={remove_step(id)}
      />
    }
  </StepOrder>
  <div class="row">
    <button type="button" on.click={add_step()}><Icon name={icons.plus}/>"Add a step"</button>
    <output class="end muted">{split(@tasks)}</output>
  </div>
}

// A Sortable can't hold a row still, so the finished steps are a plain list above it. `fields` is
// given a step's id and its number.
view StepOrder(ids: [Int], locked: [StepCard], fields: view(Int, Int), on.move: Move<Int>) {
  live finished_ids = ids.filter(id => finished_place(id, locked) is not none)
  live movable_ids = ids.filter(id => not @finished_ids.has(id))

  fn number_of(id: Int) -> Int { (ids.find(id) else 0) + 1 }

  if not @finished_ids.is_empty() {
    <ul class="finished-steps" aria-label="Finished steps">
      for id in @finished_ids key id { <li>fields(id, number_of(id))</li> }
    </ul>
  }
  <Sortable
    class="step-fields"
    items={@movable_ids}
    id={id => id}
    name={id => "step {number_of(id)}"}
    label="Steps"
    by_handle_only={true}
    on.move={on.move(value)}
  >
    view row(id) { fields(id, number_of(id)) }
  </Sortable>
}

fn why_locked(id: Int, locked: [StepCard]) -> Text? {
  status_text((try locked.first_where(step => step.terms.task.id == id)).status)
}

fn split(rows: Draft<List<Task>>) -> Text {
  "{span(minutes_at(rows, :anywhere))} from anywhere · {span(minutes_at(rows, :in_person))} in person"
}

fn minutes_at(rows: Draft<List<Task>>, place: Place) -> Int {
  rows.filter(row => row.place.value() == place).sum(row => Int(row.minutes.value() else 0))
}

view StepFields(edit row: Draft<Task>, number: Int, lock: Text?, on.remove) {
  live place = @row.place.value() else :anywhere
  is_locked = lock is not none

  // Disabling the whole fieldset would also disable the answers to a question that's shown in it.
  <fieldset class="step {@place.name}" aria-label="Step {number}">
    <span class="disc"><PlaceIcon place={@place}/></span>
    <div class="what">
      <input
        id="step-{@row.id.value() else 0}"
        aria-label="Step {number}: what to do"
        placeholder="What has to be done"
        value={edit @row.title}
        disabled={is_locked}
        required
      />
      if lock is some(reason) { <small class="muted">{reason}</small> }
    </div>
    <div class="minutes">
      <span class="input">
        <input
          aria-label="Step {number}: minutes"
          inputmode="numeric"
          value={edit @row.minutes}
          disabled={is_locked}
          required
        />
        <span>"min"</span>
      </span>
    </div>
    <div class="where">
      <select aria-label="Step {number}: where" value={edit @row.place} disabled={is_locked}>
        for choice in Place.all {
          <option value={choice.name}>{place_name(choice)}</option>
        }
      </select>
    </div>
    <button
      type="button"
      class="ghost icon"
      aria-label="Remove step {number}"
      disabled={is_locked}
      on.click={on.remove()}
    >
      <Icon name={if is_locked { icons.lock } else { icons.trash_2 }}/>
    </button>
  </fieldset>
}
