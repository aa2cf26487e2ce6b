// These tests break each rule in `State.rules` on purpose. The mutations never do, so nothing else
// would notice if a rule were weakened or removed.
import calls { Edit }
import time
import server/backend { fake_user }
import ./account
import ./families
import ./helpers { done_by, need_with, with_passes }
import ./need { Details, Notice, Progress, Step, Task, Title }
import ./needs
import ./planning
import ./rounds
import ./routine { RoutinePlan }
import ./sharing { Minutes }

// Maya organizes the Reyes family, which has Sam and Noor too. Theo is waiting to be let in, and
// Zed is a stranger.
fn sample_state() -> State {
  var sample = State {}
  sample.families.insert("reyes", family_of("maya"))
  for id in ["maya", "sam"] { sample.siblings.insert(id, reyes(:nearby)) }
  sample.siblings.insert("noor", reyes(:far))
  sample.newcomers.insert("theo", newcomer)
  set_steps(edit sample, [done_by("sam"), :accepted("noor"), :open])
  share_again(edit sample)
  sample
}

fn set_steps(edit db: State, progress: [Progress]) { set_furnace(edit db, need_with(progress)) }

fn set_furnace(edit db: State, take furnace: Need) {
  db.needs.put(("reyes", "furnace"), Private("reyes", furnace))
}

const newcomer = Newcomer { family_id: "reyes", email: "someone@example.com" }

fn family_of(organizer_id: Str) -> Family {
  Family { father: "Dad", organizer_id, invitation: "from-{organizer_id}" }
}

fn reyes(lives: Lives) -> Sibling {
  Sibling { family_id: "reyes", lives, joined: Moment.epoch() }
}

// The round that `rounds.renew` would make.
fn right_round(db: State) -> Round {
  siblings = db.siblings.all_with_key(it => it.family, "reyes").to_list()
  needs = db.needs.all().to_list().map(((key, stored)) => (key.1, rules.need_in(stored)))
  rounds.new_round(siblings, rounds.by_urgency(needs), db.families.get("reyes")?.tally_began)
}

fn set_round(edit db: State, take round: Round) { db.rounds.put("reyes", Private("reyes", round)) }

fn share_again(edit db: State) { set_round(edit db, right_round(db)) }

fn suggest_all(edit db: State, sharer_id: Text?) {
  round = right_round(db)
  suggestions = round.suggestions.map(it => Suggestion { ..it, sharer_id })
  set_round(edit db, Round { ..round, suggestions })
}

// These two bring the suggestions up to date, so that only the edit itself can break a rule.
fn is_allowed(user_id: Str, make_edit: fn(edit State)) -> Bool {
  broken_rule(user_id, db => {
    make_edit(edit db)
    share_again(edit db)
  }) is none
}

// `rule` is some of the words in its name.
fn breaks(rule: Str, user_id: Str, make_edit: fn(edit State)) -> Bool {
  broken = broken_rule(user_id, db => {
    make_edit(edit db)
    share_again(edit db)
  })

  broken?.contains(rule) == true
}

fn broken_rule(user_id: Str, make_edit: fn(edit State)) -> Text? {
  broken_rule_from(sample_state(), user_id, make_edit)
}

fn broken_rule_from(before: State, user_id: Str, make_edit: fn(edit State)) -> Text? {
  var after = copy before, tx = saved_state.fake_tx(user_id, Moment.epoch())
  make_edit(edit after)
  saved_state.run_rules(before, after, edit tx)
  tx.broken_rule.map(error => "{error.text()}")
}

test "nobody sets someone else's name" {
  expect is_allowed("sam", db => db.names.put("sam", "Sam"))
  expect breaks("else's name", "maya", db => db.names.put("sam", "Sam"))
}

test "nobody turns off someone else's mail" {
  expect is_allowed("sam", db => db.muted.put("sam", true))
  expect breaks("else's mail", "maya", db => db.muted.put("sam", true))
}

test "only its organizer changes a family" {
  expect is_allowed("maya", db => db.families.put("reyes", family_of("sam")))
  expect breaks("changes a family", "sam", db => db.families.put("reyes", family_of("sam")))
  expect breaks("changes a family", "sam", db => db.families.remove("reyes"))
  expect breaks("changes a family", "zed", db => db.families.put("other", family_of("sam")))
}

test "nobody asks to join for someone else" {
  expect is_allowed("zed", db => db.newcomers.put("zed", newcomer))
  expect breaks("asks to join", "maya", db => db.newcomers.put("zed", newcomer))
}

test "only the organizer lets someone in, and only if they've asked" {
  latest = joining_after(1s)
  expect is_allowed("maya", db => db.siblings.put("theo", latest))
  expect breaks("who is in", each("theo", "sam"), db => db.siblings.put("theo", latest))
  expect breaks("who is in", each("maya", "zed"), db => db.siblings.put("zed", latest))
}

fn joining_after(gap: Duration) -> Sibling {
  Sibling { ..reyes(:far), joined: Moment.epoch() + gap }
}

test "the siblings stay in the order that they joined" {
  rule = "order that they joined"
  expect is_allowed("maya", db => db.siblings.put("theo", joining_after(1ms)))
  expect breaks(rule, "maya", db => db.siblings.put("theo", joining_after(each(0s, -1h))))
  expect breaks(rule, "maya", db => db.siblings.put("noor", joining_after(each(1h, -1h))))
}

test "only the organizer records who lives nearby" {
  expect is_allowed("maya", db => db.siblings.put("sam", reyes(:far)))
  expect breaks(
    "who lives nearby",
    each("sam", "noor", "zed"),
    db => db.siblings.put("sam", reyes(:far)),
  )
}

test "a sibling can leave, or be removed by the organizer" {
  expect is_allowed(each("maya", "sam"), db => db.siblings.remove("sam"))
  expect breaks("who is in", each("noor", "zed"), db => db.siblings.remove("sam"))
}

test "a family's organizer is one of its siblings" {
  expect breaks("one of its siblings", "maya", db => db.siblings.remove("maya"))
  expect breaks("one of its siblings", "maya", db => db.families.put("reyes", family_of("theo")))
  expect breaks("one of its siblings", "maya", db => db.families.remove("reyes"))
}

test "only a family's siblings change its needs" {
  gutters = need_with([:open])
  expect is_allowed("sam", db => db.needs.put(("reyes", "gutters"), Private("reyes", gutters)))
  expect breaks(
    "its needs",
    "sam",
    db => db.needs.put(("reyes", "gutters"), Private("other", gutters)),
  )
  expect breaks("its needs", each("theo", "zed"), db => {
    db.needs.put(("reyes", "gutters"), Private("reyes", gutters))
  })
}

test "no change puts a fifty-first need under way" {
  under_way = each(49, 50, 51)
  var before = sample_state()
  for number in 1..under_way { set_need(edit before, "errand {number}", [:open]) }
  set_need(edit before, "bill", [done_by("sam")])
  share_again(edit before)

  changes: List<(Text, List<Progress>, Bool)> = [
    ("gutters", [:open], true),
    ("bill", [done_by("sam"), :open], true),
    ("bill", [:accepted("sam")], true),
    ("errand 1", [:accepted("sam")], false),
  ]

  for (id, progress, comes_under_way) in changes {
    broken = broken_rule_from(before, "sam", db => {
      set_need(edit db, id, progress)
      share_again(edit db)
    })

    if comes_under_way and under_way >= 50 {
      expect broken?.contains("fifty-first") == true
    } else {
      expect broken is none
    }
  }
}

fn set_need(edit db: State, id: Str, progress: [Progress]) {
  add_need(edit db, id, need_with(progress))
}

test "only a family's siblings change its suggestions" {
  var before = sample_state()
  before.rounds.remove("reyes")
  user = each("sam", "theo", "zed")
  broken = broken_rule_from(before, user, share_again)
  expect if user == "sam" { broken is none } else { broken?.contains("its suggestions") == true }
  expect broken_rule("zed", db => db.rounds.remove("reyes"))?.contains("its suggestions") == true
}

test "a family's suggestions can't be given to another family to read" {
  broken = broken_rule("sam", db => db.rounds.put("reyes", Private("other", right_round(db))))
  expect broken?.contains("its suggestions") == true
}

fn set_routine(edit db: State, id: Str, take routine: Routine) {
  db.routines.put(("reyes", id), Private("reyes", routine))
}

const groceries = Routine { plan: helpers.groceries(), counted_from: helpers.groceries().next }

test "only a family's siblings change its routines" {
  expect is_allowed("sam", db => set_routine(edit db, "shop", groceries))
  expect breaks(
    "its routines",
    each("theo", "zed", ""),
    db => set_routine(edit db, "shop", groceries),
  )
  expect breaks("its routines", "sam", db => {
    db.routines.put(("reyes", "shop"), Private("other", groceries))
  })
}

// What Groceries puts on the list for this date.
fn shopping(date: Str) -> Need {
  steps = groceries.plan.tasks.map(task => Step { task })
  Need { title: "Groceries", notes: "", due: helpers.day(date), steps, routine_id: "shop" }
}

// The tests' clock says 1 January 1970, so with a lead of 3, dates up to the 4th are due.
fn having_listed(date: Str) -> Routine {
  next = helpers.day(date).plus_days(7) else never
  Routine {
    ..groceries,
    plan: RoutinePlan { ..groceries.plan, next },
    last_listed: helpers.day(date),
  }
}

fn add_need(edit db: State, id: Str, take need: Need) {
  db.needs.put(("reyes", id), Private("reyes", need))
}

// Makes an edit once Groceries has put 2 January on the list. Returns "" if no rule is broken.
fn broken_with_groceries(user_id: Str, make_edit: fn(edit State)) -> Text {
  var before = sample_state()
  set_routine(edit before, "shop", having_listed("1970-01-02"))
  add_need(edit before, "first", shopping("1970-01-02"))
  share_again(edit before)
  broken = broken_rule_from(before, user_id, db => {
    make_edit(edit db)
    share_again(edit db)
  })

  broken else ""
}

fn list_date(edit db: State, date: Str) {
  set_routine(edit db, "shop", having_listed(date))
  add_need(edit db, date, shopping(date))
}

test "a routine's date goes on the list once" {
  expect broken_with_groceries("sam", db => list_date(edit db, "1970-01-04")) == ""
  way = each(0..5)
  broken = broken_with_groceries("sam", db => match way {
    0 => list_date(edit db, "1970-01-02")
    1 => add_need(edit db, "second", shopping("1970-01-04"))
    2 => set_routine(edit db, "shop", having_listed("1970-01-01"))
    3 => set_routine(edit db, "shop", groceries)
    else => add_need(edit db, "first", Need { ..shopping("1970-01-02"), routine_id: none })
  })

  expect broken.contains("on the list once")
}

// Groceries is next due on 4 January. A change that nobody asked for has "" for its user.
test "with nobody signed in, a routine can add its own need and move on, and nothing else" {
  var before = sample_state()
  set_routine(edit before, "shop", having_listed("1969-12-28"))
  (listed, need) = (having_listed("1970-01-04"), shopping("1970-01-04"))
  var accepted = copy need
  accepted.set_progress(0, :accepted(""))
  cases: List<(Routine, Need?, Text?)> = [
    (listed, need, none),
    (listed, Need { ..need, title: "Pills" }, "its needs"),
    (listed, Need { ..need, routine_id: none }, "its needs"),
    (listed, accepted, "its needs"),
    (Routine { ..listed, plan: RoutinePlan { ..listed.plan, lead: 9 } }, need, "its routines"),
    (Routine { ..listed, last_listed: helpers.day("1969-12-28") }, none, "hasn't passed"),
  ]

  (routine, added, rule) = cases[each(0..cases.size)]
  broken = broken_rule_from(before, "", db => {
    set_routine(edit db, "shop", routine)
    if added is some(new) { add_need(edit db, "second", new) }
    share_again(edit db)
  })

  expect if rule is some(words) { broken?.contains(words) == true } else { broken is none }
}

test "a routine only adds needs, whose steps are open" {
  way = each(0..3)
  broken = broken_with_groceries("sam", db => {
    list_date(edit db, "1970-01-04")
    match way {
      0 => add_need(edit db, "first", Need { ..shopping("1970-01-02"), title: "Food shop" })
      1 => db.needs.remove(("reyes", "first"))
      else => set_need(edit db, "gutters", [:accepted("sam")])
    }
  })

  expect broken.contains("only adds needs")
}

test "a date appears only when it's due, and isn't held up" {
  expect broken_with_groceries("sam", db => list_date(edit db, "1970-01-05"))
    .contains("when it's due")

  var before = sample_state()
  under_way = each(2, 3)
  for number in 0..under_way { add_need(edit before, "{number}", shopping("1969-12-01")) }
  broken = broken_rule_from(before, "sam", db => {
    list_date(edit db, "1970-01-04")
    share_again(edit db)
  })

  expect if under_way == 2 { broken is none } else { broken?.contains("isn't held up") == true }
}

test "no family has a twenty-first routine" {
  count = each(20, 21)
  broken = broken_rule("sam", db => {
    for number in 0..count { set_routine(edit db, "shop {number}", groceries) }
  })

  expect if count == 20 { broken is none } else { broken?.contains("twenty-first") == true }
}

test "routines are deleted with their list" {
  var before = State {}
  before.families.insert("reyes", family_of("maya"))
  before.siblings.insert("maya", reyes(:nearby))
  set_routine(edit before, "shop", groceries)
  is_kept = each(true, false)
  broken = broken_rule_from(before, "maya", db => {
    db.families.remove("reyes")
    db.siblings.remove("maya")
    if not is_kept { db.routines.remove(("reyes", "shop")) }
  })

  expect if is_kept { broken?.contains("with their list") == true } else { broken is none }
}

fn may_set(user_id: Str, progress: [Progress]) -> Bool {
  is_allowed(user_id, db => set_steps(edit db, progress))
}

test "a step is someone's duty only if they accepted it" {
  sam_accepts = [done_by("sam"), :accepted("noor"), :accepted("sam")]
  expect may_set("sam", sam_accepts) and not may_set(each("maya", "noor"), sam_accepts)
}

test "only its holder finishes a step, or changes what it asks" {
  noor_finishes = [done_by("sam"), done_by("noor"), :open]
  expect may_set("noor", noor_finishes) and not may_set(each("maya", "sam"), noor_finishes)

  longer = lasting(600, 1, [done_by("sam"), :accepted("noor"), :open])
  user = each("maya", "noor")
  expect is_allowed(user, db => set_furnace(edit db, longer)) == (user == "noor")
}

test "only the organizer takes a step off someone's hands, and not even she takes their credit" {
  released = with_passes(need_with([done_by("sam"), :open, :open]), 1, ["noor"])
  expect is_allowed("noor", db => set_furnace(edit db, released))
  expect is_allowed("maya", db => {
    set_furnace(edit db, released)
    set_loss(edit db, "noor", released_call)
  })

  expect breaks("off someone's hands", "sam", db => set_furnace(edit db, released))
  expect not may_set("maya", [:open, :accepted("noor"), :open])
  expect breaks("off someone's hands", "maya", db => db.needs.remove(("reyes", "furnace")))
}

test "finished steps stay in the order that they were done" {
  saved = need_with([done_by("sam"), done_by("sam"), :open, :open])
  var before = sample_state()
  set_furnace(edit before, saved)
  cases: List<(List<Size>, Bool)> = [
    ([0, 1, 3, 2], true),
    ([0, 1], true),
    ([1, 0, 2, 3], false),
    ([1, 2, 3], false),
    ([0], false),
  ]

  (order, is_kept) = cases[each(0..cases.size)]
  broken = broken_rule_from(before, "sam", db => {
    set_furnace(edit db, Need { ..saved, steps: order.map(at => saved.steps[at]) })
    share_again(edit db)
  })

  expect if is_kept { broken is none } else { broken?.contains("they were done") == true }
}

test "no two steps of a need have the same id" {
  var gutters = need_with([:open, :open])
  gutters.set_step(1, gutters.steps[0])
  expect breaks("the same id", "sam", db => {
    db.needs.put(("reyes", "gutters"), Private("reyes", gutters))
  })
}

fn broken_by_step(
  user_id: Str,
  was: Progress,
  progress: Progress,
  minutes: Minutes,
  passed_by: List<Text>,
) -> Text? {
  var before = sample_state(), furnace = need_with([done_by("sam"), was, :open])
  set_furnace(edit before, with_passes(furnace, 1, ["sam"]))
  furnace.set_step(1, Step { task: Task { ..furnace.steps[1].task, minutes }, progress, passed_by })
  broken_rule_from(before, user_id, db => {
    set_furnace(edit db, furnace)
    if was is :accepted(by) and by != user_id { set_loss(edit db, by, released_call) }
    share_again(edit db)
  })
}

// Sam has passed on a step of 30 minutes, and Noor changes it.
test "a pass lasts until its step is edited" {
  cases: List<(Progress, Progress, Minutes, List<Text>, Bool)> = [
    (:open, :accepted("noor"), 30, ["sam"], true),
    (:open, :accepted("noor"), 30, [], false),
    (:open, :open, 30, ["noor"], false),
    (:open, :open, 40, [], true),
    (:accepted("noor"), :open, 30, ["sam", "noor"], true),
    (:accepted("noor"), :open, 30, ["noor"], false),
    (:accepted("noor"), :accepted("noor"), 40, [], true),
    (:accepted("noor"), done_by("noor"), 45, ["sam"], true),
    (:accepted("noor"), done_by("noor"), 45, [], false),
    (done_by("noor"), :accepted("noor"), 30, [], false),
    (done_by("noor"), :accepted("noor"), 20, ["sam"], true),
    (done_by("noor"), :accepted("noor"), 20, [], false),
  ]

  (was, progress, minutes, passed_by, is_fair) = cases[each(0..cases.size)]
  broken = broken_by_step("noor", was, progress, minutes, passed_by)
  expect if is_fair { broken is none } else { broken?.contains("a pass lasts") == true }
}

// Sam has passed on a step of 30 minutes, and Maya, who organizes, changes it.
test "a step lists only those who passed on it as it is now, once each" {
  cases: List<(Progress, Progress, Minutes, List<Text>, Bool)> = [
    (:open, :open, 30, ["sam", "maya"], true),
    (:open, :open, 30, ["sam", "noor"], false),
    (:open, :open, 30, ["sam", "maya", "maya"], false),
    (:open, :open, 40, ["sam"], false),
    (:open, :open, 40, ["maya"], false),
    (:open, :accepted("maya"), 30, ["sam", "maya"], false),
    (:accepted("maya"), :accepted("maya"), 40, ["sam"], false),
    (:accepted("noor"), :open, 30, ["sam", "noor"], true),
    (:accepted("noor"), :open, 30, ["sam", "noor", "maya"], false),
    (:accepted("sam"), :open, 30, ["sam"], true),
    (:accepted("sam"), :open, 30, ["sam", "sam"], false),
    (:accepted("sam"), :open, 30, ["sam", "maya"], false),
    (done_by("maya"), :open, 30, ["sam", "maya"], false),
  ]

  (was, progress, minutes, passed_by, is_real) = cases[each(0..cases.size)]
  broken = broken_by_step("maya", was, progress, minutes, passed_by)
  expect if is_real { broken is none } else { broken?.contains("lists only those") == true }
}

test "a new step has no passes" {
  gutters = with_passes(need_with([:open]), 0, [each("sam", "noor")])
  expect breaks("lists only those", "sam", db => {
    db.needs.put(("reyes", "gutters"), Private("reyes", gutters))
  })
}

test "handing a step back counts as passing, and leaving doesn't" {
  released = [done_by("sam"), :open, :open]
  user = each("noor", "maya")
  expect not may_set(user, released)
  expect is_allowed(user, db => {
    set_steps(edit db, released)
    db.siblings.remove("noor")
  })

  expect breaks("leaving frees only", user, db => {
    set_furnace(edit db, with_passes(need_with(released), 1, ["noor"]))
    db.siblings.remove("noor")
  })

  expect breaks("leaving frees only", "maya", db => {
    set_steps(edit db, released)
    db.siblings.remove("sam")
  })
}

fn noors_notice(title: Title) -> Notice {
  details = Details { title, notes: "", due: none }
  Notice { sibling_id: "noor", earlier: details, known: details }
}

fn noticed(title: Title, progress: [Progress], take notices: List<Notice>) -> Need {
  Need { ..need_with(progress), title, notices }
}

test "a change around someone's step leaves them a notice" {
  steps = [done_by("sam"), :accepted("noor"), :open]
  untold = each(
    Need { ..need_with(steps), title: "Boiler" },
    Need { ..need_with(steps), notes: "It's leaking." },
    Need { ..need_with(steps), due: time.Date.parse("2027-03-05") },
  )

  told = Need { ..untold, notices: [noors_notice("Furnace")] }
  expect breaks("leaves them a notice", "maya", db => set_furnace(edit db, untold))
  expect is_allowed("maya", db => set_furnace(edit db, told))
  expect is_allowed("noor", db => set_furnace(edit db, untold))
}

// Noor has a notice that the furnace is now called the boiler.
test "a notice lasts until it's answered, or has nothing left to say" {
  (held, done) =
    ([done_by("sam"), :accepted("noor"), :open], [done_by("sam"), done_by("noor"), :open])
  (hers, restarted) = ([noors_notice("Furnace")], [noors_notice("Boiler")])
  cases: List<(Text, Need, Text?)> = [
    ("noor", noticed("Boiler", held, []), none),
    ("maya", noticed("Boiler", held, []), "leaves them a notice"),
    ("noor", noticed("Boiler", [done_by("sam"), :accepted("noor")], []), "leaves them a notice"),
    ("maya", noticed("Heating", held, hers), none),
    ("maya", noticed("Heating", held, restarted), "leaves them a notice"),
    ("maya", noticed("Heating", held, hers[..] + restarted), "a notice goes"),
    ("maya", noticed("Furnace", held, []), none),
    ("maya", noticed("Furnace", held, hers), "a notice goes"),
    ("noor", noticed("Boiler", done, []), none),
    ("noor", noticed("Boiler", done, hers), "a notice goes"),
    ("noor", noticed("Boiler", held[..2] + [:accepted("noor")], hers), "answers one's notice"),
    ("noor", noticed("Boiler", held[..2] + [:accepted("noor")], []), none),
    ("maya", noticed("Boiler", held[..2] + [:accepted("maya")], hers), none),
    ("maya", noticed("Boiler", held[..2] + [:accepted("maya")], []), "leaves them a notice"),
  ]

  (user, changed, rule) = cases[each(0..cases.size)]
  var before = sample_state()
  set_furnace(edit before, noticed("Boiler", held, hers))
  broken = broken_rule_from(before, user, db => {
    set_furnace(edit db, changed)
    share_again(edit db)
  })

  expect if rule is some(words) { broken?.contains(words) == true } else { broken is none }
}

const released_call = Loss { id: "1", need_title: "Furnace", step_title: "Call", cause: :released }

// It's about the furnace's second step.
fn set_loss(edit db: State, sibling_id: Str, take loss: Loss) {
  db.losses.put(("reyes", sibling_id, "furnace", 1), Private("reyes", loss))
}

test "a step that someone else takes away is saved as a loss" {
  released = with_passes(need_with([done_by("sam"), :open, :open]), 1, ["noor"])
  (ended, dropped_call) =
    (need_with([done_by("sam")]), Loss { ..released_call, cause: :called_off })
  cases: List<(Need, Text, Loss, Bool)> = [
    (released, "noor", released_call, true),
    (released, "sam", released_call, false),
    (released, "noor", dropped_call, false),
    (released, "noor", Loss { ..released_call, need_title: "Boiler" }, false),
    (released, "noor", Loss { ..released_call, step_title: "Pay" }, false),
    (ended, "noor", dropped_call, true),
    (ended, "noor", released_call, false),
  ]

  (changed, sibling_id, loss, is_told) = cases[each(0..cases.size)]
  broken = broken_rule("maya", db => {
    set_furnace(edit db, changed)
    set_loss(edit db, sibling_id, loss)
    share_again(edit db)
  })

  expect if is_told { broken is none } else { broken?.contains("saved as a loss") == true }
}

test "a loss lasts until its sibling clears it or leaves, and no longer" {
  cases: List<(Text, Bool, Bool, Text?)> = [
    ("sam", true, false, none),
    ("maya", true, false, "clears a loss"),
    ("maya", true, true, none),
    ("maya", false, true, "go when they do"),
  ]

  (user, is_cleared, leaves, rule) = cases[each(0..cases.size)]
  var before = sample_state()
  set_loss(edit before, "sam", released_call)
  broken = broken_rule_from(before, user, db => {
    if is_cleared { db.losses.remove(("reyes", "sam", "furnace", 1)) }
    if leaves { db.siblings.remove("sam") }
    share_again(edit db)
  })

  expect if rule is some(words) { broken?.contains(words) == true } else { broken is none }
}

fn add_visit(edit db: State) {
  visit = planning.new_need(helpers.plan("Visit", [("Drive him", 60, :in_person)]))
  db.needs.put(("reyes", "visit"), Private("reyes", visit))
}

test "an in-person step is never suggested for a distant sibling" {
  expect is_allowed("maya", db => add_visit(edit db))
  sharer_id = each("noor", "zed")
  broken = broken_rule("maya", db => {
    add_visit(edit db)
    suggest_all(edit db, sharer_id)
  })

  expect broken?.contains("never suggested") == true
}

// Maya has no minutes, and Sam and Noor have 30 each.
test "a step is suggested for the lowest total that could take it" {
  cases: List<(List<Text>, Text?, Bool)> = [
    ([], "maya", true),
    ([], "noor", false),
    ([], "zed", false),
    ([], none, false),
    (["maya"], "noor", true),
    (["maya"], "maya", false),
    (["maya", "noor", "sam"], none, true),
    (["maya", "noor", "sam"], "maya", false),
  ]

  (passed_by, sharer_id, is_fair) = cases[each(0..cases.size)]
  var before = sample_state()
  furnace = need_with([done_by("sam"), :accepted("noor"), :open])
  set_furnace(edit before, with_passes(furnace, 2, passed_by))
  before.rounds.remove("reyes")
  broken = broken_rule_from(before, "sam", db => suggest_all(edit db, sharer_id))
  expect if is_fair { broken is none } else { broken?.contains("the lowest total") == true }
}

test "what has been suggested so far counts toward the next suggestion" {
  broken = broken_rule("maya", db => {
    add_visit(edit db)
    suggest_all(edit db, "maya")
  })

  expect broken?.contains("the lowest total") == true
}

test "a change that should share the steps out again can't forget to" {
  way = each(0..4)
  broken = broken_rule(if way == 3 { "sam" } else { "maya" }, db => match way {
    0 => add_visit(edit db)
    1 => db.siblings.put("sam", reyes(:far))
    2 => db.siblings.put("theo", joining_after(1s))
    else => set_furnace(
      edit db,
      with_passes(need_with([done_by("sam"), :accepted("noor"), :open]), 2, ["sam"]),
    )
  })

  expect broken?.contains("today's steps") == true
}

// The open step is suggested for Maya.
test "a change to someone's total can't forget to share the steps out again" {
  way = each(0..6)
  broken = broken_rule(["sam", "noor", "maya", "maya", "maya", "maya"][way], db => match way {
    0 => set_steps(edit db, [done_by("sam"), :accepted("noor"), :accepted("sam")])
    1 => set_furnace(edit db, lasting(45, 1, [done_by("sam"), done_by("noor"), :open]))
    2 => set_furnace(edit db, lasting(45, 2, [
      done_by("sam"), :accepted("noor"), :accepted("maya"),
    ]))
    3 => set_steps(edit db, [done_by("sam"), :accepted("noor")])
    4 => db.families.put("reyes", Family { ..family_of("maya"), tally_began: Moment.epoch() + 1s })
    else => {
      var round = right_round(db)
      round.sharers[1].minutes += 1
      set_round(edit db, round)
    }
  })

  expect broken?.contains("today's totals") == true
}

test "accepting a suggestion, or finishing in the time estimated, needs no new round" {
  accepted = [done_by("sam"), :accepted("noor"), :accepted("maya")]
  expect broken_rule("maya", db => set_steps(edit db, accepted)) is none
  finished = [done_by("sam"), done_by("noor"), :open]
  expect broken_rule("noor", db => set_steps(edit db, finished)) is none
}

// The step at this position takes these minutes.
fn lasting(minutes: Minutes, at: Size, progress: [Progress]) -> Need {
  var need = need_with(progress)
  need.set_step(at, Step { ..need.steps[at], task: Task { ..need.steps[at].task, minutes } })
  need
}

// Theo is waiting to be let in. Only a step or a pass can show that he was in the family before.
test "someone who left under an earlier release keeps the name that they had at the upgrade" {
  trace_left = each("step", "pass", "nothing")
  var db = sample_state()
  for id in ["maya", "sam", "noor", "theo"] { db.names.put(id, "Old name") }
  furnace = need_with([done_by(if trace_left == "step" { "theo" } else { "sam" }), :open])
  set_furnace(edit db, with_passes(furnace, 1, if trace_left == "pass" { ["theo"] } else { [] }))
  share_again(edit db)
  _ = account.rename(fake_user("theo"), edit db, Edit.of("Old name", "Ted"))
  _ = account.rename(fake_user("theo"), edit db, Edit.of("Ted", "Ed"))

  steps = needs.one(fake_user("maya"), db, "furnace").steps
  expect steps[0].status is :done(by, _, _) and by.name == "Old name"
  expect steps[1].passed_by == if trace_left == "pass" { ["Old name"] } else { [] }
  expect families.roster(fake_user("maya"), db).waiting.map(it => it.name)
    == [if trace_left == "nothing" { "Ed" } else { "Old name" }]
}
