test "a step that an earlier release saved is as it was, with the passes that it still had" {
  task = Task { id: 7, title: "Call", minutes: 30, place: :anywhere }
  completion = Completion { by: "theo", at: Moment.epoch(), note: "Paid." }
  saved: List<ProgressV1> = [:open(["theo", "noor"]), :accepted("theo"), :done(completion)]
  expect saved.map(progress => Step.upgrade(StepV1 { task, progress })) == [
    Step { task, progress: :open, passed_by: ["theo", "noor"] },
    Step { task, progress: :accepted("theo"), passed_by: [] },
    Step { task, progress: :done(completion), passed_by: [] },
  ]
}
