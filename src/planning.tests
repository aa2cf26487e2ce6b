import ./helpers { done_by, need_with, with_passes }

fn furnace() -> Need {
  with_passes(need_with([done_by("noor"), :accepted("theo"), :accepted("maya"), :open]), 3, [
    "noor",
  ])
}

fn edited_by(editor: Str, change: fn(edit List<Task>)) -> Need {
  var plan = plan_of(furnace())
  change(edit plan.tasks)
  revised(furnace(), plan, editor)
}

test "saving a plan as it was changes nothing" {
  expect edited_by(each("maya", "noor"), _ => {}) == furnace()
}

test "a step keeps its holder when it's moved" {
  moved = edited_by("noor", tasks => tasks.swap(1, 3))
  expect moved.steps.map(step => step.holder() else "") == ["noor", "", "maya", "theo"]
}

test "only its holder rewrites or removes an accepted step" {
  expect edited_by("theo", tasks => { tasks[1].minutes = 90 }).steps[1].holder() == "theo"
  expect edited_by("theo", tasks => { _ = tasks.remove(1) }).steps.size == 3

  way = each(0..4)
  expect edited_by("maya", tasks => match way {
    0 => tasks[1].minutes = 90
    1 => tasks[1].place = :in_person
    2 => tasks[1].title = "Call twice"
    else => _ = tasks.remove(1)
  }) fails e and e.message.contains("accepted by someone else")
}

test "a step that's done stays as it is, and stays first" {
  expect edited_by("noor", tasks => { tasks[0].minutes = 90 }) fails e
    and e.message.contains("is done")
  expect edited_by("noor", tasks => tasks.swap(0, 3)) fails e and e.message.contains("stay first")
}

test "rewriting an open step forgets who had passed on it" {
  step = edited_by("maya", tasks => { tasks[3].minutes = 5 }).steps[3]
  expect step.progress is :open and step.passed_by.is_empty()
}

test "a new wording, time or place forgets that step's passes alone, and moving it forgets none" {
  saved = with_passes(furnace(), 2, ["theo"])
  (at, way) = (each(2, 3), each(0..4))
  var plan = plan_of(saved)
  match way {
    0 => plan.tasks[at].title = "Call twice"
    1 => plan.tasks[at].minutes = 5
    2 => plan.tasks[at].place = :in_person
    else => plan.tasks.swap(at, 1)
  }

  steps = revised(saved, plan, "maya").steps.sorted_by(step => step.task.id)
  for id, step in steps {
    expect step.progress == saved.steps[id].progress
    expect step.passed_by == if id == at and way < 3 { [] } else { saved.steps[id].passed_by }
  }
}

test "a step can't be listed twice to double someone's minutes" {
  expect edited_by("maya", tasks => tasks.push(copy tasks[1])) fails e
    and e.message.contains("twice")
}

test "a need has from one to twenty steps" {
  count = each(0, 1, 20, 21)
  plan = plan_of(need_with(List.filled(count, :open)))
  expect (new_need(plan) fails _) == (count is 0 | 21)
}

test "a need that's called off keeps its finished steps, and comes back if it gets a new one" {
  ended = called_off(furnace())
  expect ended.steps == furnace().steps[..1] and ended.is_finished()
  expect revised(ended, plan_of(ended), "maya").is_called_off
  expect not revised(ended, plan_of(furnace()), "maya").is_called_off
}
