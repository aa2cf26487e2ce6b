// These tests break each rule in `State.rules` on purpose. The mutations never do, so nothing else
// would notice if a rule were weakened or removed.

// Maya organizes the Reyes family, which has Sam and Noor too. Theo is waiting to be let in, and
// Zed is a stranger.
fn sample_state() -> State {
  var sample = State {}
  sample.families.insert("reyes", family_of("maya"))
  for id in ["maya", "sam"] { sample.siblings.insert(id, reyes(:nearby)) }
  sample.siblings.insert("noor", reyes(:far))
  sample.newcomers.insert("theo", newcomer)
  sample
}

const newcomer = Newcomer { family_id: "reyes", email: "someone@example.com" }

fn family_of(organizer_id: Str) -> Family {
  Family { father: "Dad", organizer_id, invitation: "from-{organizer_id}" }
}

fn reyes(lives: Lives) -> Sibling {
  Sibling { family_id: "reyes", lives, joined: Moment.epoch() }
}

fn is_allowed(user_id: Str, make_edit: fn(edit State)) -> Bool {
  before = sample_state()
  var after = copy before, tx = saved_state.fake_tx(user_id, Moment.epoch())
  make_edit(edit after)
  saved_state.run_rules(before, after, edit tx)
  tx.broken_rule is none
}

test "nobody sets someone else's name" {
  expect is_allowed("sam", db => db.names.put("sam", "Sam"))
  expect not is_allowed("maya", db => db.names.put("sam", "Sam"))
}

test "only its organizer changes a family" {
  expect is_allowed("maya", db => db.families.put("reyes", family_of("sam")))
  expect not is_allowed("sam", db => db.families.put("reyes", family_of("sam")))
  expect not is_allowed("sam", db => db.families.remove("reyes"))
  expect not is_allowed("zed", db => db.families.put("other", family_of("sam")))
}

test "nobody asks to join for someone else" {
  expect is_allowed("zed", db => db.newcomers.put("zed", newcomer))
  expect not is_allowed("maya", db => db.newcomers.put("zed", newcomer))
}

test "only the organizer lets someone in, and only if they've asked" {
  expect is_allowed("maya", db => db.siblings.put("theo", reyes(:far)))
  expect not is_allowed(each("theo", "sam"), db => db.siblings.put("theo", reyes(:far)))
  expect not is_allowed(each("maya", "zed"), db => db.siblings.put("zed", reyes(:far)))
}

test "only the organizer records who lives nearby" {
  expect is_allowed("maya", db => db.siblings.put("sam", reyes(:far)))
  expect not is_allowed(each("sam", "noor", "zed"), db => db.siblings.put("sam", reyes(:far)))
}

test "a sibling can leave, or be removed by the organizer" {
  expect is_allowed(each("maya", "sam"), db => db.siblings.remove("sam"))
  expect not is_allowed(each("noor", "zed"), db => db.siblings.remove("sam"))
}

test "a family's organizer is one of its siblings" {
  expect not is_allowed("maya", db => db.siblings.remove("maya"))
  expect not is_allowed("maya", db => db.families.put("reyes", family_of("theo")))
}
