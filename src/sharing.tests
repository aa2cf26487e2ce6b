fn near(id: Str, minutes: Int = 0) -> Sharer { Sharer { id, is_nearby: true, minutes } }
fn far(id: Str, minutes: Int = 0) -> Sharer { Sharer { id, is_nearby: false, minutes } }

fn step(place: Place, minutes: Minutes, passed_by: List<Text> = []) -> Opening {
  Opening { need_id: "furnace", step_id: 1, minutes, place, passed_by }
}

fn shared(sharers: [Sharer], openings: [Opening]) -> Text {
  share_out(sharers, openings)
    .map(it => "{it.opening.minutes} to {it.sharer_id else "nobody"}")
    .join(", ")
}

test "a later in-person step counts before an earlier remote one is offered" {
  steps = [step(:anywhere, 45), step(:anywhere, 10), step(:in_person, 120), step(:anywhere, 15)]
  expect shared([near("Maya"), far("Noor"), far("Theo")], steps)
    == "120 to Maya, 45 to Noor, 10 to Theo, 15 to Theo"
}

test "in-person steps are balanced among those nearby, however idle the others are" {
  steps = [step(:in_person, 60), step(:in_person, 20), step(:in_person, 30)]
  expect shared([far("Noor"), near("Maya", 500), near("Sam", 490)], steps)
    == "60 to Sam, 20 to Maya, 30 to Maya"
}

test "a remote step goes to someone nearby if theirs is the lowest total" {
  expect shared([far("Noor", 31), near("Maya", 30)], [step(:anywhere, 5)]) == "5 to Maya"
}

test "a tie goes to a distant sibling, and then to whoever joined first" {
  steps = [step(:anywhere, 10), step(:anywhere, 10), step(:anywhere, 10)]
  expect shared([near("Maya"), far("Theo"), far("Noor")], steps)
    == "10 to Theo, 10 to Noor, 10 to Maya"
}

test "whoever has passed is skipped, and a step that nobody could take counts for nobody" {
  steps = [
    step(:in_person, 90),
    step(:anywhere, 10, ["Noor"]),
    step(:anywhere, 5, ["Noor", "Theo"]),
  ]
  expect shared([far("Noor"), far("Theo", 50)], steps) == "90 to nobody, 10 to Theo, 5 to nobody"
}

test "there may be no steps, or no siblings" {
  expect shared([near("Maya")], []) == ""
  expect shared([], [step(:anywhere, 5)]) == "5 to nobody"
}
