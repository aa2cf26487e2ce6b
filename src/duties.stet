// How a step becomes someone's duty, and stops being one. Each function takes the step's position.
import calls
import ./need { Completion, Need, Step, Task }
import ./rules
import ./sharing { Minutes }

pub fn accept(edit need: Need, at: Size, sibling: Str) {
  require at < need.steps.size
  claim if succeeds { rules.keeps_notices(old need, need) }
  claim succeeds == ((old need).steps[at].progress is :open)
  claim if succeeds { need.steps[at].progress == :accepted(sibling) }
  claim if succeeds { changes_only_progress(old need, need, at) }
  claim if succeeds {
    rules.is_lawful(sibling, false, (old need).steps, need.steps)
  }

  check_is_open(need.steps[at])
  need.set_progress(at, :accepted(sibling))
}

pub spec fn changes_only_progress(was: Need, now: Need, at: Int) -> Bool {
  was.due == now.due and was.steps.size == now.steps.size and every i, step in now.steps {
    step.task == was.steps[i].task and (i == at or step == was.steps[i])
  }
}

pub fn pass(edit need: Need, at: Size, sibling: Str) {
  require at < need.steps.size
  claim if succeeds { rules.keeps_notices(old need, need) }
  claim succeeds == ((old need).steps[at].progress is :open)
  claim if succeeds { need.steps[at].passed_by.has(sibling) }
  claim if succeeds {
    rules.is_lawful(sibling, false, (old need).steps, need.steps)
  }

  check_is_open(need.steps[at])
  need.set_step(at, passed_on(need.steps[at], sibling))
}

// The step, open for the others. A sibling who passes again keeps their place in the list.
fn passed_on(step: Step, sibling: Str) -> Step {
  claim result.task == step.task and result.progress is :open
  claim result.passed_by.has(sibling) and result.passed_by.starts_with(step.passed_by)
  claim result.passed_by
    == if step.passed_by.has(sibling) { step.passed_by } else { step.passed_by + [Text(sibling)] }

  var passed = Step { ..step, progress: :open }
  if not passed.passed_by.has(sibling) { passed.passed_by.push(sibling) }
  passed
}

fn check_is_open(step: Step) {
  if step.progress is not :open { fail calls.invalid("That step has already been accepted.") }
}

// This counts as its holder passing on it, or it would often be suggested straight back to them.
pub fn release(edit need: Need, at: Size) {
  require at < need.steps.size
  claim if succeeds { rules.keeps_notices(old need, need) }
  claim succeeds == ((old need).steps[at].progress is :accepted(_))
  claim if succeeds { need.steps[at].progress is :open }
  claim if succeeds { changes_only_progress(old need, need, at) }

  holder = accepted_by(need.steps[at])
  need.set_step(at, passed_on(need.steps[at], holder))
}

// The need with none of its unfinished steps held by this sibling. That isn't a pass.
pub fn without(need: Need, sibling: Str) -> Need {
  claim only_releases(need.steps, result.steps, sibling)
  claim rules.keeps_notices(need, result)

  steps = need.steps.map(step => if step.progress == :accepted(sibling) {
    Step { ..step, progress: :open }
  } else {
    step
  })

  Need { ..need, steps }
}

// The only difference is that some steps which the sibling had accepted are now open.
pub spec fn only_releases(was: [Step], now: [Step], sibling: Str) -> Bool {
  rules.keeps_ids_distinct(was, now)
    and (every at, step in was { not step.is_done() or now.get(at) == step })
    and (every step in now {
      was.has(step)
        or (step.progress is :open and was.has(Step { ..step, progress: :accepted(sibling) }))
    })
    and every step in was { step.progress == :accepted(sibling) or now.has(step) }
}

fn accepted_by(step: Step) -> Text {
  match step.progress {
    :open => fail calls.invalid("Nobody has accepted that step.")
    :accepted(by) => by
    :done(_) => fail calls.invalid("That step is already done.")
  }
}

// `minutes` is how long it really took, which replaces the estimate.
pub fn finish(edit need: Need, at: Size, completion: Completion, minutes: Minutes) {
  require at < need.steps.size
  claim if succeeds { rules.keeps_notices(old need, need) }
  claim succeeds
    == ((old need).steps[at].progress == :accepted(completion.by) and (old need).can_begin(at))
  claim if succeeds { need.steps[at].progress == :done(completion) }
  claim if succeeds and minutes == (old need).steps[at].task.minutes {
    changes_only_progress(old need, need, at)
  }

  claim if succeeds {
    rules.is_lawful(completion.by, false, (old need).steps, need.steps)
  }

  if accepted_by(need.steps[at]) != completion.by {
    fail calls.forbidden("Only the sibling who accepted a step can finish it.")
  }

  check_can_begin(need, at)
  task = Task { ..need.steps[at].task, minutes }
  need.set_step(at, Step { ..need.steps[at], task, progress: :done(completion) })
}

// Finishes a step that nobody had accepted.
pub fn record(edit need: Need, at: Size, completion: Completion, minutes: Minutes) {
  require at < need.steps.size
  claim succeeds == ((old need).steps[at].progress is :open and (old need).can_begin(at))
  claim if fails { identical(need, old need) }
  claim if succeeds { rules.keeps_notices(old need, need) }
  claim if succeeds {
    rules.records_one((old need).steps, need.steps, at, completion, minutes)
  }

  claim if succeeds and minutes == (old need).steps[at].task.minutes {
    changes_only_progress(old need, need, at)
  }

  claim if succeeds {
    rules.is_lawful(completion.by, false, (old need).steps, need.steps)
  }

  // Both are checked first, so that a refusal can't leave the step accepted.
  check_is_open(need.steps[at])
  check_can_begin(need, at)
  need.set_progress(at, :accepted(completion.by))
  finish(edit need, at, completion, minutes)
}

fn check_can_begin(need: Need, at: Size) {
  if not need.can_begin(at) { fail calls.invalid("An earlier step has to be done first.") }
}

// For a step that was marked as done too soon. It's that sibling's duty again.
pub fn reopen(edit need: Need, at: Size, sibling: Str) {
  require at < need.steps.size
  claim if succeeds { rules.keeps_notices(old need, need) }
  claim if succeeds { need.steps[at].progress == :accepted(sibling) }
  claim if succeeds {
    rules.is_lawful(sibling, false, (old need).steps, need.steps)
  }

  if reopening_refusal(need, at, sibling) is some(reason) { fail calls.invalid(reason) }
  need.set_progress(at, :accepted(sibling))
}

// Reopens the step with the minutes that it had before it was finished.
pub fn undo(edit need: Need, at: Size, sibling: Str, minutes: Minutes) {
  require at < need.steps.size
  claim succeeds == (reopening_refusal(old need, at, sibling) is none)
  claim if succeeds { rules.keeps_notices(old need, need) }
  claim if succeeds {
    was = (old need).steps[at]
    need.steps[at]
      == Step { ..was, task: Task { ..was.task, minutes }, progress: :accepted(sibling) }
  }

  claim if succeeds {
    rules.is_lawful(sibling, false, (old need).steps, need.steps)
  }

  reopen(edit need, at, sibling)
  need.set_step(at, Step { ..need.steps[at], task: Task { ..need.steps[at].task, minutes } })
}

pub fn reopening_refusal(need: Need, at: Size, sibling: Str) -> Str? {
  require at < need.steps.size

  :done(completion) = need.steps[at].progress else return "That step isn't done yet."
  if completion.by != sibling { return "Only the sibling who did a step can reopen it." }
  if need.is_called_off { return "That need has been called off." }
  if need.steps.get(at + 1)?.is_done() == true { return "The next step has been done since." }
  none
}
