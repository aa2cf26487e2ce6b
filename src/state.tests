// These tests break each rule in `State.rules` on purpose. The mutations never do, so nothing else
// would notice if a rule were weakened or removed.

// Maya organizes the Reyes family.
fn sample_state() -> State {
  var sample = State {}
  sample.families.insert("reyes", family_of("maya"))
  sample
}

fn family_of(organizer_id: Str) -> Family { Family { father: "Dad", organizer_id } }

fn is_allowed(user_id: Str, make_edit: fn(edit State)) -> Bool {
  before = sample_state()
  var after = copy before, tx = saved_state.fake_tx(user_id, Moment.epoch())
  make_edit(edit after)
  saved_state.run_rules(before, after, edit tx)
  tx.broken_rule is none
}

test "nobody sets someone else's name" {
  expect is_allowed("sam", db => db.names.put("sam", "Sam"))
  expect not is_allowed("maya", db => db.names.put("sam", "Sam"))
}

test "only its organizer changes a family" {
  expect is_allowed("maya", db => db.families.put("reyes", family_of("sam")))
  expect not is_allowed("sam", db => db.families.put("reyes", family_of("sam")))
  expect not is_allowed("sam", db => db.families.remove("reyes"))
  expect not is_allowed("zed", db => db.families.put("other", family_of("sam")))
}
