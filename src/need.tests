test "a step that an earlier release saved is as it was, with the passes that it still had" {
  task = Task { id: 7, title: "Call", minutes: 30, place: :anywhere }
  completion = Completion { by: "theo", at: Moment.epoch(), note: "Paid." }
  saved: List<ProgressV1> = [:open(["theo", "noor"]), :accepted("theo"), :done(completion)]
  expect saved.map(progress => Step.upgrade(StepV1 { task, progress })) == [
    Step { task, progress: :open, passed_by: ["theo", "noor"] },
    Step { task, progress: :accepted("theo"), passed_by: [] },
    Step { task, progress: :done(completion), passed_by: [] },
  ]
}

test "a need that an earlier release saved is only called off if all its steps are done" {
  task = Task { id: 7, title: "Call", minutes: 30, place: :anywhere }
  done = Progress.done(Completion { by: "theo", at: Moment.epoch(), note: "Paid." })
  (progress, was_called_off) = (each(done, :accepted("theo"), :open), each(true, false))
  due = time.Date.parse("2027-03-05")
  steps: List<Step> = [Step { task, progress }]
  saved = NeedV1 { title: "Bill", notes: "Soon.", due, steps, is_called_off: was_called_off }
  is_called_off = was_called_off and progress == done
  expect Need.upgrade(saved) == Need { title: "Bill", notes: "Soon.", due, steps, is_called_off }
}
