// Writing a need's steps, and rewriting them once people have taken some on.
import calls
import time
import ./need { Need, Note, Step, Task, Title, is_done_in_order, max_steps }
import ./rules

// The part of a need that its form edits.
pub data Plan { title: Title, notes: Note, due: time.Date?, tasks: List<Task> }

pub fn plan_of(need: Need) -> Plan {
  tasks = need.steps.map(step => step.task)
  Plan { title: need.title, notes: need.notes, due: need.due, tasks }
}

pub fn new_need(plan: Plan) -> Need {
  claim if succeeds {
    every step in result.steps { step.progress is :open and step.passed_by.is_empty() }
  }

  claim if succeeds { rules.has_distinct_ids(result.steps) }
  claim if succeeds {
    result == Need { title: plan.title, notes: plan.notes, due: plan.due, steps: result.steps }
      and result.steps == plan.tasks.map(task => Step { task })
  }

  check_tasks(plan.tasks)
  steps = plan.tasks.map(task => Step { task })
  Need { title: plan.title, notes: plan.notes, due: plan.due, steps }
}

pub fn revised(need: Need, plan: Plan, editor: Str) -> Need {
  claim if succeeds {
    every step in need.steps {
      if is_locked(step, editor) { result.steps.has(step) }
    }
  }

  claim if succeeds {
    every step in result.steps {
      if is_locked(step, editor) { need.steps.has(step) }
    }
  }

  // An edit never hands a step back.
  claim if succeeds {
    every step in result.steps {
      if step.progress is :open {
        rules.is_new(step, need.steps) or any earlier in need.steps {
          earlier.task.id == step.task.id and earlier.progress is not :accepted(_)
        }
      }
    }
  }

  claim if succeeds { rules.is_lawful(editor, false, need.steps, result.steps) }

  claim if succeeds { result.notices == need.notices }
  claim if succeeds { result.routine_id == need.routine_id }
  claim if succeeds { result.steps.map(step => step.task) == plan.tasks }

  // A step that's new or has been edited is offered afresh.
  claim if succeeds {
    every step in result.steps { need.steps.has(step) or step.passed_by.is_empty() }
  }

  check_tasks(plan.tasks)
  steps = plan.tasks.map(task => carried_over(need, task, editor))
  if need.steps.first_where(step => is_locked(step, editor) and not steps.has(step)) is some(lost) {
    fail calls.invalid(why_locked(lost))
  }

  if not is_done_in_order(steps) {
    fail calls.invalid("The steps that are done have to stay first.")
  }

  check_finished_are_in_place(need.steps, steps)

  is_called_off = need.is_called_off and steps.all(step => step.is_done())
  Need { ..need, title: plan.title, notes: plan.notes, due: plan.due, steps, is_called_off }
}

fn check_finished_are_in_place(saved: [Step], edited: [Step]) {
  claim if succeeds { rules.keeps_finished_in_place(saved, edited) }

  if any at, step in saved { step.is_done() and edited.get(at) != step } {
    fail calls.invalid("The steps that are done have to stay in the order that they were done.")
  }
}

// Whether the editor has to leave this step's task as it is.
pub fn is_locked(step: Step, editor: Str) -> Bool {
  match step.progress {
    :open => false
    :accepted(by) => by != editor
    :done(_) => true
  }
}

fn why_locked(step: Step) -> Text {
  reason = if step.is_done() { "is done" } else { "has been accepted by someone else" }
  "“{step.task.title}” {reason}, so it can't be changed or removed."
}

// A step that asks for something new is offered afresh, even to those who had passed on it.
fn carried_over(need: Need, task: Task, editor: Str) -> Step {
  saved = need.steps.first_where(step => step.task.id == task.id) else return Step { task }
  if saved.task == task { return saved }
  Step { task, progress: if saved.progress == :accepted(editor) { saved.progress } else { :open } }
}

pub fn check_tasks(tasks: [Task]) {
  claim succeeds
    == (1 <= tasks.size <= 20 and every j in 0..tasks.size {
      every i in 0..j { tasks[i].id != tasks[j].id }
    })

  if tasks.is_empty() { fail calls.invalid("Add at least one step.") }
  if tasks.size > max_steps {
    fail calls.invalid("A need can have up to {max_steps} steps.")
  }

  if Set.of(tasks.map(task => task.id)).size < tasks.size {
    fail calls.invalid("A step is listed twice. Reload the page and try again.")
  }
}

// Drops the steps that aren't done. The rest stay, so that nobody loses credit for their work.
pub fn called_off(need: Need) -> Need {
  claim result.steps == need.steps.filter(step => step.is_done())
  claim rules.keeps_ids_distinct(need.steps, result.steps)
  claim rules.keeps_finished_in_place(need.steps, result.steps)
  claim result.routine_id == need.routine_id

  Need { ..need, steps: need.steps.filter(step => step.is_done()), is_called_off: true }
}
