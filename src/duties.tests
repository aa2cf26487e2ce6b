import ./helpers { done_by, need_with, with_passes }
import ./need { is_done_in_order }

fn finish_as(edit need: Need, at: Size, by: Str) {
  finish(edit need, at, Completion { by, at: Moment.epoch(), note: "" }, 50)
}

test "a step is accepted once" {
  var need = need_with([:open])
  accept(edit need, 0, "noor")
  expect accept(edit need, 0, "theo") fails _
  expect pass(edit need, 0, "theo") fails _
  expect need.steps[0].holder() == "noor"
}

test "passing twice counts once, and so does handing a step back" {
  var need = need_with([:open, :accepted("theo")])
  for sibling in ["noor", "maya", "noor"] { pass(edit need, 0, sibling) }
  release(edit need, 1)
  expect need
    == with_passes(with_passes(need_with([:open, :open]), 0, ["noor", "maya"]), 1, ["theo"])
}

test "steps are finished in order, each by its holder" {
  var need = need_with([:accepted("noor"), :accepted("maya"), :open])
  expect finish_as(edit need, 1, "maya") fails e and e.message.contains("earlier step")
  expect finish_as(edit need, 0, "maya") fails e and e.kind is :forbidden
  finish_as(edit need, 0, "noor")
  finish_as(edit need, 1, "maya")
  expect finish_as(edit need, 2, "maya") fails e and e.message.contains("Nobody has accepted")
  expect need.steps.map(step => step.task.minutes) == [50, 50, 30]
  expect need.can_begin(2) and not need.is_finished()
}

test "only an open step that can begin is recorded, and a refusal leaves it as it was" {
  was = with_passes(need_with([done_by("maya"), :open, :open, :accepted("noor")]), 1, ["noor"])
  var need = copy was
  completion = Completion { by: "noor", at: Moment.epoch(), note: "Acme" }
  for at in [0, 2, 3] { expect record(edit need, at, completion, 50) fails _ }
  expect need == was
  record(edit need, 1, completion, 50)
  task = Task { ..was.steps[1].task, minutes: 50 }
  expect need.steps[1] == Step { task, progress: :done(completion), passed_by: ["noor"] }
}

test "only the latest finished step is reopened, and only by whoever did it" {
  var need = need_with([done_by("noor"), done_by("maya")])
  expect release(edit need, 1) fails e and e.message.contains("already done")
  expect reopen(edit need, 0, "noor") fails e and e.message.contains("The next step")
  expect reopen(edit need, 1, "noor") fails e and e.message.contains("Only the sibling")
  reopen(edit need, 1, "maya")
  expect need == need_with([done_by("noor"), :accepted("maya")])
}

test "a need can't hold a finished step after an unfinished one" {
  expect is_done_in_order(need_with([done_by("noor"), :open]).steps)
  expect not is_done_in_order(need_with([done_by("noor"), :open]).steps.reversed())
}
