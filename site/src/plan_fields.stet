// The fields for a need and its steps, which the forms for needs and for routines share.
import editing { Draft }
import icons { Icon }
import extra/sortable { Move, Sortable }
import ../../src/need { Note, Task }
import ../../src/planning { Plan }
import ../../src/sharing { Place }
import ./layout { Field }
import ./wording { PlaceIcon, place_name, span }

// `locks` says why a step can't be changed, by its id. Those in `finished_ids` are drawn first,
// and can't be moved. `on.remove` is given a removed step's id.
pub view PlanFields(
  edit plan: Draft<Plan>,
  locks: Map<Int, Text> = Map(),
  finished_ids: List<Int> = [],
  on.remove: Int,
) {
  <div class="card stack">
    <div class="heading-fields">
      <Field
        label="What does he need?"
        value={edit @plan.title}
        placeholder="Get the gutters cleared"
        required
      />
      <Field label="Needed by (optional)" type="date" value={edit @plan.due}/>
    </div>
    <NotesField notes={edit @plan.notes}/>
  </div>
  <StepList
    tasks={edit @plan.tasks}
    locks={locks}
    finished_ids={finished_ids}
    on.remove={on.remove(value)}
  />
}

pub view NotesField(edit notes: Draft<Note>) {
  <div>
    <label>
      "Anything the others should know (optional)" <textarea value={edit @notes}></textarea>
    </label>
  </div>
}

// What a blank form starts with.
pub fn add_first_step(edit tasks: Draft<List<Task>>) {
  edit first = tasks.add()
  first.id.set(0)
  first.minutes.set(15)
  first.place.set(:anywhere)
}

pub view StepList(
  edit tasks: Draft<List<Task>>,
  locks: Map<Int, Text> = Map(),
  finished_ids: List<Int> = [],
  on.remove: Int,
) {
  live ids = @tasks.map(row => row.id.value() else 0)
  live fixed_ids = finished_ids.filter(id => @ids.has(id))
  live movable_ids = @ids.filter(id => not finished_ids.has(id))

  fn add_step() {
    id = Random.below(1 << 50)
    edit row = @tasks.add()
    row.id.set(id)
    row.minutes.set(15)
    row.place.set(:anywhere)
    Window.focus("step-{id}")
  }

  fn remove_step(id: Int) {
    on.remove(id)
    @tasks.retain(row => row.id.value() != id)
  }

  fn position(id: Int) -> Size? { @ids.find(id) }

  fn number_of(id: Int) -> Int { ((@fixed_ids + @movable_ids).find(id) else 0) + 1 }

  fn move_step(move: Move<Int>) {
    moved = @tasks.remove(position(move.id) else return)
    @tasks.insert(@tasks.find_where(row => row.id.value() == move.before) else @tasks.size, moved)
  }

  <hgroup>
    <h2>"Steps, in order"</h2>
    <p>
      "Split the arranging from the showing up. Each call, form or bill is a step that someone far away can take."
    </p>
  </hgroup>
  if not @fixed_ids.is_empty() {
    <ul class="finished-steps" aria-label="Finished steps">
      for id in @fixed_ids key id {
        at = position(id) else continue
        <li>
          <StepFields
            row={edit @tasks[at]}
            number={number_of(id)}
            lock={locks.get(id)}
            on.remove={remove_step(id)}
          />
        </li>
      }
    </ul>
  }
  <Sortable
    class="step-fields"
    items={@movable_ids}
    id={id => id}
    name={id => "step {number_of(id)}"}
    label="Steps"
    by_handle_only={true}
    on.move={move_step(value)}
  >
    view row(id) {
      at = position(id) else return
      <StepFields
        row={edit @tasks[at]}
        number={number_of(id)}
        lock={locks.get(id)}
        on.remove={remove_step(id)}
      />
    }
  </Sortable>
  <div class="row">
    <button type="button" on.click={add_step()}><Icon name={icons.plus}/>"Add a step"</button>
    <output class="end muted">{split(@tasks)}</output>
  </div>
}

fn split(rows: Draft<List<Task>>) -> Text {
  "{span(minutes_at(rows, :anywhere))} from anywhere · {span(minutes_at(rows, :in_person))} in person"
}

fn minutes_at(rows: Draft<List<Task>>, place: Place) -> Int {
  rows.filter(row => row.place.value() == place).sum(row => Int(row.minutes.value() else 0))
}

view StepFields(edit row: Draft<Task>, number: Int, lock: Text?, on.remove) {
  live place = @row.place.value() else :anywhere
  is_locked = lock is not none

  // Disabling the whole fieldset would also disable the answers to a question that's shown in it.
  <fieldset class="step {@place.name}" aria-label="Step {number}">
    <span class="disc"><PlaceIcon place={@place}/></span>
    <div class="what">
      <input
        id="step-{@row.id.value() else 0}"
        aria-label="Step {number}: what to do"
        placeholder="What has to be done"
        value={edit @row.title}
        disabled={is_locked}
        required
      />
      if lock is some(reason) { <small class="muted">{reason}</small> }
    </div>
    <div class="minutes">
      <span class="input">
        <input
          aria-label="Step {number}: minutes"
          inputmode="numeric"
          value={edit @row.minutes}
          disabled={is_locked}
          required
        />
        <span>"min"</span>
      </span>
    </div>
    <div class="where">
      <select aria-label="Step {number}: where" value={edit @row.place} disabled={is_locked}>
        for choice in Place.all {
          <option value={choice.name}>{place_name(choice)}</option>
        }
      </select>
    </div>
    <button
      type="button"
      class="ghost icon"
      aria-label="Remove step {number}"
      disabled={is_locked}
      on.click={on.remove()}
    >
      <Icon name={if is_locked { icons.lock } else { icons.trash_2 }}/>
    </button>
  </fieldset>
}
