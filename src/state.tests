// These tests break each rule in `State.rules` on purpose, subject by subject. The mutations never
// do, so nothing else would notice if a rule were weakened or removed.
import calls { Edit }
import time
import server/backend { fake_user }
import ./account
import ./families
import ./helpers { done_by, need_with, with_passes }
import ./need { Details, Notice, Progress, Step, Task, Title }
import ./needs
import ./planning
import ./rounds
import ./routine { RoutinePlan }
import ./sharing { Minutes }

// Makes a change as this user, and returns the first rule that it breaks. The steps are normally
// shared out again afterwards, so that only the change itself can break one.
fn broken_rule(
  user_id: Str,
  change: fn(edit State),
  before: State = sample_state(),
  shares_again: Bool = true,
) -> Text? {
  var after = copy before, tx = saved_state.fake_tx(user_id, Moment.epoch())
  change(edit after)
  if shares_again { share_again(edit after) }
  saved_state.run_rules(before, after, edit tx)
  tx.broken_rule.map(error => "{error.text()}")
}

// Maya organizes the Reyes family, which has Sam and Noor too. Theo is waiting to be let in, and
// Zed is a stranger.
fn sample_state() -> State {
  var sample = State {}
  sample.families.insert("reyes", family_of("maya"))
  for id in ["maya", "sam"] { sample.siblings.insert(id, reyes(:nearby)) }
  sample.siblings.insert("noor", reyes(:far))
  sample.newcomers.insert("theo", newcomer)
  set_steps(edit sample, [done_by("sam"), :accepted("noor"), :open])
  share_again(edit sample)
  sample
}

fn set_need(edit db: State, id: Str, take need: Need) {
  db.needs.put(("reyes", id), Private("reyes", need))
}

fn set_furnace(edit db: State, take furnace: Need) { set_need(edit db, "furnace", furnace) }

fn set_steps(edit db: State, progress: [Progress]) { set_furnace(edit db, need_with(progress)) }

// The step at this position takes these minutes.
fn lasting(minutes: Minutes, at: Size, progress: [Progress]) -> Need {
  var need = need_with(progress)
  need.set_step(at, Step { ..need.steps[at], task: Task { ..need.steps[at].task, minutes } })
  need
}

const newcomer = Newcomer { family_id: "reyes", email: "someone@example.com" }

fn family_of(organizer_id: Str) -> Family {
  Family { father: "Dad", organizer_id, invitation: "from-{organizer_id}" }
}

fn reyes(lives: Lives) -> Sibling {
  Sibling { family_id: "reyes", lives, joined: Moment.epoch() }
}

fn joining_after(gap: Duration) -> Sibling {
  Sibling { ..reyes(:far), joined: Moment.epoch() + gap }
}

// The round that `rounds.renew` would make.
fn right_round(db: State) -> Round {
  siblings = db.siblings.all_with_key(it => it.family, "reyes").to_list()
  needs = db.needs.all().to_list().map(((key, stored)) => (key.1, contents(stored)))
  rounds.new_round(siblings, rounds.by_urgency(needs), db.families.get("reyes")?.tally_began)
}

fn set_round(edit db: State, take round: Round) { db.rounds.put("reyes", Private("reyes", round)) }

fn share_again(edit db: State) { set_round(edit db, right_round(db)) }

// ## People

test "nobody sets someone else's name" {
  expect broken_rule("sam", db => db.names.put("sam", "Sam")) is none
  expect broken_rule("maya", db => db.names.put("sam", "Sam")) == "nobody sets someone else's name"
}

test "nobody turns off someone else's mail" {
  rule = "nobody turns off someone else's mail"
  expect broken_rule("sam", db => db.muted.put("sam", true)) is none
  expect broken_rule("maya", db => db.muted.put("sam", true)) == rule
}

test "only its organizer changes a family" {
  rule = "only its organizer changes a family"
  expect broken_rule("maya", db => db.families.put("reyes", family_of("sam"))) is none
  expect broken_rule("sam", db => db.families.put("reyes", family_of("sam"))) == rule
  expect broken_rule("sam", db => db.families.remove("reyes")) == rule
  expect broken_rule("zed", db => db.families.put("other", family_of("sam"))) == rule
}

test "nobody asks to join for someone else" {
  rule = "nobody asks to join for someone else"
  expect broken_rule("zed", db => db.newcomers.put("zed", newcomer)) is none
  expect broken_rule("maya", db => db.newcomers.put("zed", newcomer)) == rule
}

const who_is_in = "only the organizer says who is in, and who lives nearby"

test "only the organizer lets someone in, and only if they've asked" {
  latest = joining_after(1s)
  expect broken_rule("maya", db => db.siblings.put("theo", latest)) is none
  expect broken_rule(each("theo", "sam"), db => db.siblings.put("theo", latest)) == who_is_in
  expect broken_rule(each("maya", "zed"), db => db.siblings.put("zed", latest)) == who_is_in
}

test "only the organizer records who lives nearby" {
  expect broken_rule("maya", db => db.siblings.put("sam", reyes(:far))) is none
  user = each("sam", "noor", "zed")
  expect broken_rule(user, db => db.siblings.put("sam", reyes(:far))) == who_is_in
}

test "a sibling can leave, or be removed by the organizer" {
  expect broken_rule(each("maya", "sam"), db => db.siblings.remove("sam")) is none
  expect broken_rule(each("noor", "zed"), db => db.siblings.remove("sam")) == who_is_in
}

test "the siblings stay in the order that they joined" {
  rule = "the siblings stay in the order that they joined"
  expect broken_rule("maya", db => db.siblings.put("theo", joining_after(1ms))) is none
  expect broken_rule("maya", db => db.siblings.put("theo", joining_after(each(0s, -1h)))) == rule
  expect broken_rule("maya", db => db.siblings.put("noor", joining_after(each(1h, -1h)))) == rule
}

test "a family's organizer is one of its siblings" {
  rule = "a family's organizer is one of its siblings"
  expect broken_rule("maya", db => db.siblings.remove("maya")) == rule
  expect broken_rule("maya", db => db.families.put("reyes", family_of("theo"))) == rule
  expect broken_rule("maya", db => db.families.remove("reyes")) == rule
}

// Theo is waiting to be let in. Only a step or a pass can show that he was in the family before.
test "someone who left under an earlier release keeps the name that they had at the upgrade" {
  trace_left = each("step", "pass", "nothing")
  var db = sample_state()
  for id in ["maya", "sam", "noor", "theo"] { db.names.put(id, "Old name") }
  furnace = need_with([done_by(if trace_left == "step" { "theo" } else { "sam" }), :open])
  set_furnace(edit db, with_passes(furnace, 1, if trace_left == "pass" { ["theo"] } else { [] }))
  share_again(edit db)
  _ = account.rename(fake_user("theo"), edit db, Edit.of("Old name", "Ted"))
  _ = account.rename(fake_user("theo"), edit db, Edit.of("Ted", "Ed"))

  steps = needs.one(fake_user("maya"), db, "furnace").steps
  expect steps[0].status is :done(by, _, _) and by.name == "Old name"
  expect steps[1].passed_by == if trace_left == "pass" { ["Old name"] } else { [] }
  expect families.roster(fake_user("maya"), db).waiting.map(it => it.name)
    == [if trace_left == "nothing" { "Ed" } else { "Old name" }]
}

// ## Needs

const whose_needs = "only a family's siblings change its needs, unless a date appears"

test "only a family's siblings change its needs" {
  gutters = need_with([:open])
  misfiled = Private("other", gutters)
  expect broken_rule("sam", db => set_need(edit db, "gutters", gutters)) is none
  expect broken_rule("sam", db => db.needs.put(("reyes", "gutters"), misfiled)) == whose_needs
  expect broken_rule(each("theo", "zed"), db => set_need(edit db, "gutters", gutters))
    == whose_needs
}

test "no two steps of a need have the same id" {
  var gutters = need_with([:open, :open])
  gutters.set_step(1, gutters.steps[0])
  expect broken_rule("sam", db => set_need(edit db, "gutters", gutters))
    == "no two steps of a need have the same id"
}

test "no change puts a fifty-first need under way" {
  under_way = each(49, 50, 51)
  var before = sample_state()
  for number in 1..under_way { set_need(edit before, "errand {number}", need_with([:open])) }
  set_need(edit before, "bill", need_with([done_by("sam")]))
  share_again(edit before)

  changes: List<(Text, List<Progress>, Bool)> = [
    ("gutters", [:open], true),
    ("bill", [done_by("sam"), :open], true),
    ("bill", [:accepted("sam")], true),
    ("errand 1", [:accepted("sam")], false),
  ]

  for (id, progress, comes_under_way) in changes {
    broken = broken_rule("sam", db => set_need(edit db, id, need_with(progress)), before: before)
    if comes_under_way and under_way >= 50 {
      expect broken == "no change puts a fifty-first need under way"
    } else {
      expect broken is none
    }
  }
}

// ## Routines

const whose_routines = "only a family's siblings change its routines, apart from moving on"

fn set_routine(edit db: State, id: Str, take routine: Routine) {
  db.routines.put(("reyes", id), Private("reyes", routine))
}

const groceries = Routine { plan: helpers.groceries(), counted_from: helpers.groceries().next }

// What Groceries puts on the list for this date.
fn shopping(date: Str) -> Need {
  steps = groceries.plan.tasks.map(task => Step { task })
  Need { title: "Groceries", notes: "", due: helpers.day(date), steps, routine_id: "shop" }
}

// The tests' clock says 1 January 1970, so with a lead of 3, dates up to the 4th are due.
fn having_listed(date: Str) -> Routine {
  next = helpers.day(date).plus_days(7) else never
  Routine {
    ..groceries,
    plan: RoutinePlan { ..groceries.plan, next },
    last_listed: helpers.day(date),
  }
}

fn list_date(edit db: State, date: Str) {
  set_routine(edit db, "shop", having_listed(date))
  set_need(edit db, date, shopping(date))
}

// Groceries has put 2 January on the list.
fn state_with_groceries() -> State {
  var sample = sample_state()
  set_routine(edit sample, "shop", having_listed("1970-01-02"))
  set_need(edit sample, "first", shopping("1970-01-02"))
  share_again(edit sample)
  sample
}

test "only a family's siblings change its routines" {
  (outsider, misfiled) = (each("theo", "zed", ""), Private("other", groceries))
  expect broken_rule("sam", db => set_routine(edit db, "shop", groceries)) is none
  expect broken_rule(outsider, db => set_routine(edit db, "shop", groceries)) == whose_routines
  expect broken_rule("sam", db => db.routines.put(("reyes", "shop"), misfiled)) == whose_routines
}

test "a routine's date goes on the list once" {
  (rule, before) = ("a routine's date goes on the list once", state_with_groceries())
  expect broken_rule("sam", db => list_date(edit db, "1970-01-04"), before: before) is none
  expect broken_rule("sam", db => list_date(edit db, "1970-01-02"), before: before) == rule

  not_reached = shopping("1970-01-04")
  expect broken_rule("sam", db => set_need(edit db, "second", not_reached), before: before) == rule
  forgetful = each(having_listed("1970-01-01"), groceries)
  expect broken_rule("sam", db => set_routine(edit db, "shop", forgetful), before: before) == rule
  unmarked = Need { ..shopping("1970-01-02"), routine_id: none }
  expect broken_rule("sam", db => set_need(edit db, "first", unmarked), before: before) == rule
}

// Groceries is next due on 4 January. A change that nobody asked for has "" for its user.
test "with nobody signed in, a routine can add its own need and move on, and nothing else" {
  var before = sample_state()
  set_routine(edit before, "shop", having_listed("1969-12-28"))
  (listed, need) = (having_listed("1970-01-04"), shopping("1970-01-04"))
  var accepted = copy need
  accepted.set_progress(0, :accepted(""))
  too_soon = "only a sibling drops a date that hasn't passed"
  cases: List<(Routine, Need?, Text?)> = [
    (listed, need, none),
    (listed, Need { ..need, title: "Pills" }, whose_needs),
    (listed, Need { ..need, routine_id: none }, whose_needs),
    (listed, accepted, whose_needs),
    (Routine { ..listed, plan: RoutinePlan { ..listed.plan, lead: 9 } }, need, whose_routines),
    (Routine { ..listed, last_listed: helpers.day("1969-12-28") }, none, too_soon),
  ]

  (routine, added, rule) = cases[each(0..cases.size)]
  broken = broken_rule("", before: before, change: db => {
    set_routine(edit db, "shop", routine)
    if added is some(new) { set_need(edit db, "second", new) }
  })

  expect broken == rule
}

type Overreach = edits_a_need | removes_a_need | adds_a_duty

test "a routine only adds needs, whose steps are open" {
  overreach = each(Overreach.all)
  broken = broken_rule("sam", before: state_with_groceries(), change: db => {
    list_date(edit db, "1970-01-04")
    match overreach {
      :edits_a_need =>
        set_need(edit db, "first", Need { ..shopping("1970-01-02"), title: "Food shop" })
      :removes_a_need => db.needs.remove(("reyes", "first"))
      :adds_a_duty => set_need(edit db, "gutters", need_with([:accepted("sam")]))
    }
  })

  expect broken == "a routine only adds needs, whose steps are open"
}

test "a date appears only when it's due, and isn't held up" {
  rule = "a date appears only when it's due, and isn't held up"
  expect broken_rule("sam", db => list_date(edit db, "1970-01-05"), before: state_with_groceries())
    == rule

  var before = sample_state()
  under_way = each(2, 3)
  for number in 0..under_way { set_need(edit before, "{number}", shopping("1969-12-01")) }
  broken = broken_rule("sam", db => list_date(edit db, "1970-01-04"), before: before)
  expect if under_way == 2 { broken is none } else { broken == rule }
}

test "no family has a twenty-first routine" {
  count = each(20, 21)
  broken = broken_rule("sam", db => {
    for number in 0..count { set_routine(edit db, "shop {number}", groceries) }
  })

  expect if count == 20 { broken is none } else { broken == "no family has a twenty-first routine" }
}

test "routines are deleted with their list" {
  var before = State {}
  before.families.insert("reyes", family_of("maya"))
  before.siblings.insert("maya", reyes(:nearby))
  set_routine(edit before, "shop", groceries)
  is_kept = each(true, false)
  broken = broken_rule("maya", before: before, shares_again: false, change: db => {
    db.families.remove("reyes")
    db.siblings.remove("maya")
    if not is_kept { db.routines.remove(("reyes", "shop")) }
  })

  expect if is_kept { broken == "routines are deleted with their list" } else { broken is none }
}

// ## Duties

const by_consent = "a step is someone's duty only if they accepted it"

test "a step is someone's duty only if they accepted it" {
  sam_accepts = [done_by("sam"), :accepted("noor"), :accepted("sam")]
  expect broken_rule("sam", db => set_steps(edit db, sam_accepts)) is none
  expect broken_rule(each("maya", "noor"), db => set_steps(edit db, sam_accepts)) == by_consent
}

test "only its holder finishes a step, or changes what it asks" {
  finished = need_with([done_by("sam"), done_by("noor"), :open])
  changed = each(finished, lasting(600, 1, [done_by("sam"), :accepted("noor"), :open]))
  expect broken_rule("noor", db => set_furnace(edit db, changed)) is none
  expect broken_rule(each("maya", "sam"), db => set_furnace(edit db, changed)) == by_consent
}

test "only the organizer takes a step off someone's hands, and not even she takes their credit" {
  rule = "only the organizer takes a step off someone's hands"
  released = with_passes(need_with([done_by("sam"), :open, :open]), 1, ["noor"])
  expect broken_rule("noor", db => set_furnace(edit db, released)) is none
  expect broken_rule("maya", db => {
    set_furnace(edit db, released)
    set_loss(edit db, "noor", released_call)
  }) is none

  expect broken_rule("sam", db => set_furnace(edit db, released)) == rule
  expect broken_rule("maya", db => set_steps(edit db, [:open, :accepted("noor"), :open])) == rule
  expect broken_rule("maya", db => db.needs.remove(("reyes", "furnace"))) == rule
}

test "finished steps stay in the order that they were done" {
  rule = "finished steps stay in the order that they were done"
  saved = need_with([done_by("sam"), done_by("sam"), :open, :open])
  var before = sample_state()
  set_furnace(edit before, saved)
  cases: List<(List<Size>, Bool)> = [
    ([0, 1, 3, 2], true),
    ([0, 1], true),
    ([1, 0, 2, 3], false),
    ([1, 2, 3], false),
    ([0], false),
  ]

  (order, is_kept) = cases[each(0..cases.size)]
  reordered = Need { ..saved, steps: order.map(at => saved.steps[at]) }
  broken = broken_rule("sam", db => set_furnace(edit db, reordered), before: before)
  expect if is_kept { broken is none } else { broken == rule }
}

// ## Passes

const real_passes = "a step lists only those who passed on it as it is now"

// Sam has passed on the furnace's second step, which takes 30 minutes.
fn state_with_a_pass(progress: Progress) -> State {
  var sample = sample_state()
  set_second_step(edit sample, progress, 30, ["sam"])
  sample
}

fn set_second_step(edit db: State, progress: Progress, minutes: Minutes, passed_by: List<Text>) {
  set_furnace(
    edit db,
    with_passes(lasting(minutes, 1, [done_by("sam"), progress, :open]), 1, passed_by),
  )
}

test "a pass lasts until its step is edited" {
  cases: List<(Progress, Progress, Minutes, List<Text>, Bool)> = [
    (:open, :accepted("noor"), 30, ["sam"], true),
    (:open, :accepted("noor"), 30, [], false),
    (:open, :open, 30, ["noor"], false),
    (:open, :open, 40, [], true),
    (:accepted("noor"), :open, 30, ["sam", "noor"], true),
    (:accepted("noor"), :open, 30, ["noor"], false),
    (:accepted("noor"), :accepted("noor"), 40, [], true),
    (:accepted("noor"), done_by("noor"), 45, ["sam"], true),
    (:accepted("noor"), done_by("noor"), 45, [], false),
    (done_by("noor"), :accepted("noor"), 30, [], false),
    (done_by("noor"), :accepted("noor"), 20, ["sam"], true),
    (done_by("noor"), :accepted("noor"), 20, [], false),
  ]

  (was, progress, minutes, passed_by, is_fair) = cases[each(0..cases.size)]
  broken = broken_rule("noor", before: state_with_a_pass(was), change: db => {
    set_second_step(edit db, progress, minutes, passed_by)
  })

  expect if is_fair { broken is none } else { broken == "a pass lasts until its step is edited" }
}

test "a step lists only those who passed on it as it is now, once each" {
  cases: List<(Progress, Progress, Minutes, List<Text>, Bool)> = [
    (:open, :open, 30, ["sam", "maya"], true),
    (:open, :open, 30, ["sam", "noor"], false),
    (:open, :open, 30, ["sam", "maya", "maya"], false),
    (:open, :open, 40, ["sam"], false),
    (:open, :open, 40, ["maya"], false),
    (:open, :accepted("maya"), 30, ["sam", "maya"], false),
    (:accepted("maya"), :accepted("maya"), 40, ["sam"], false),
    (:accepted("noor"), :open, 30, ["sam", "noor"], true),
    (:accepted("noor"), :open, 30, ["sam", "noor", "maya"], false),
    (:accepted("sam"), :open, 30, ["sam"], true),
    (:accepted("sam"), :open, 30, ["sam", "sam"], false),
    (:accepted("sam"), :open, 30, ["sam", "maya"], false),
    (done_by("maya"), :open, 30, ["sam", "maya"], false),
  ]

  (was, progress, minutes, passed_by, is_real) = cases[each(0..cases.size)]
  broken = broken_rule("maya", before: state_with_a_pass(was), change: db => {
    set_second_step(edit db, progress, minutes, passed_by)
    if was is :accepted(by) and by != "maya" { set_loss(edit db, by, released_call) }
  })

  expect if is_real { broken is none } else { broken == real_passes }
}

test "a new step has no passes" {
  gutters = with_passes(need_with([:open]), 0, [each("sam", "noor")])
  expect broken_rule("sam", db => set_need(edit db, "gutters", gutters)) == real_passes
}

test "handing a step back counts as passing, and leaving doesn't" {
  (user, released) = (each("noor", "maya"), [done_by("sam"), :open, :open])
  expect broken_rule(user, db => set_steps(edit db, released))
    == "handing a step back counts as passing"
  expect broken_rule(user, db => {
    set_steps(edit db, released)
    db.siblings.remove("noor")
  }) is none

  leaving = "leaving frees only the leaver's steps, with no pass"
  expect broken_rule(user, db => {
    set_furnace(edit db, with_passes(need_with(released), 1, ["noor"]))
    db.siblings.remove("noor")
  }) == leaving

  expect broken_rule("maya", db => {
    set_steps(edit db, released)
    db.siblings.remove("sam")
  }) == leaving
}

// ## Notices

const gives_notice = "a change around someone's step leaves them a notice"

fn noors_notice(title: Title) -> Notice {
  details = Details { title, notes: "", due: none }
  Notice { sibling_id: "noor", earlier: details, known: details }
}

fn noticed(title: Title, progress: [Progress], take notices: List<Notice>) -> Need {
  Need { ..need_with(progress), title, notices }
}

test "a change around someone's step leaves them a notice" {
  steps = [done_by("sam"), :accepted("noor"), :open]
  untold = each(
    Need { ..need_with(steps), title: "Boiler" },
    Need { ..need_with(steps), notes: "It's leaking." },
    Need { ..need_with(steps), due: time.Date.parse("2027-03-05") },
  )

  told = Need { ..untold, notices: [noors_notice("Furnace")] }
  expect broken_rule("maya", db => set_furnace(edit db, untold)) == gives_notice
  expect broken_rule("maya", db => set_furnace(edit db, told)) is none
  expect broken_rule("noor", db => set_furnace(edit db, untold)) is none
}

// Noor has a notice that the furnace is now called the boiler.
test "a notice lasts until it's answered, or has nothing left to say" {
  (held, done) =
    ([done_by("sam"), :accepted("noor"), :open], [done_by("sam"), done_by("noor"), :open])
  (hers, restarted) = ([noors_notice("Furnace")], [noors_notice("Boiler")])
  goes = "a notice goes with the last step, or the last difference"
  answers = "taking on a step answers one's notice"
  cases: List<(Text, Need, Text?)> = [
    ("noor", noticed("Boiler", held, []), none),
    ("maya", noticed("Boiler", held, []), gives_notice),
    ("noor", noticed("Boiler", [done_by("sam"), :accepted("noor")], []), gives_notice),
    ("maya", noticed("Heating", held, hers), none),
    ("maya", noticed("Heating", held, restarted), gives_notice),
    ("maya", noticed("Heating", held, hers[..] + restarted), goes),
    ("maya", noticed("Furnace", held, []), none),
    ("maya", noticed("Furnace", held, hers), goes),
    ("noor", noticed("Boiler", done, []), none),
    ("noor", noticed("Boiler", done, hers), goes),
    ("noor", noticed("Boiler", held[..2] + [:accepted("noor")], hers), answers),
    ("noor", noticed("Boiler", held[..2] + [:accepted("noor")], []), none),
    ("maya", noticed("Boiler", held[..2] + [:accepted("maya")], hers), none),
    ("maya", noticed("Boiler", held[..2] + [:accepted("maya")], []), gives_notice),
  ]

  (user, changed, rule) = cases[each(0..cases.size)]
  var before = sample_state()
  set_furnace(edit before, noticed("Boiler", held, hers))
  expect broken_rule(user, db => set_furnace(edit db, changed), before: before) == rule
}

// ## Losses

const released_call = Loss { id: "1", need_title: "Furnace", step_title: "Call", cause: :released }

// It's about the furnace's second step.
fn set_loss(edit db: State, sibling_id: Str, take loss: Loss) {
  db.losses.put(("reyes", sibling_id, "furnace", 1), Private("reyes", loss))
}

test "a step that someone else takes away is saved as a loss" {
  rule = "a step that someone else takes away is saved as a loss"
  released = with_passes(need_with([done_by("sam"), :open, :open]), 1, ["noor"])
  (ended, dropped_call) =
    (need_with([done_by("sam")]), Loss { ..released_call, cause: :called_off })
  cases: List<(Need, Text, Loss, Bool)> = [
    (released, "noor", released_call, true),
    (released, "sam", released_call, false),
    (released, "noor", dropped_call, false),
    (released, "noor", Loss { ..released_call, need_title: "Boiler" }, false),
    (released, "noor", Loss { ..released_call, step_title: "Pay" }, false),
    (ended, "noor", dropped_call, true),
    (ended, "noor", released_call, false),
  ]

  (changed, sibling_id, loss, is_told) = cases[each(0..cases.size)]
  broken = broken_rule("maya", db => {
    set_furnace(edit db, changed)
    set_loss(edit db, sibling_id, loss)
  })

  expect if is_told { broken is none } else { broken == rule }
}

test "a loss lasts until its sibling clears it or leaves, and no longer" {
  cases: List<(Text, Bool, Bool, Text?)> = [
    ("sam", true, false, none),
    ("maya", true, false, "only its sibling clears a loss, unless they've left"),
    ("maya", true, true, none),
    ("maya", false, true, "a sibling's losses go when they do"),
  ]

  (user, is_cleared, leaves, rule) = cases[each(0..cases.size)]
  var before = sample_state()
  set_loss(edit before, "sam", released_call)
  broken = broken_rule(user, before: before, change: db => {
    if is_cleared { db.losses.remove(("reyes", "sam", "furnace", 1)) }
    if leaves { db.siblings.remove("sam") }
  })

  expect broken == rule
}

// ## Suggestions

const whose_round = "only a family's siblings change its suggestions, unless a date appears"
const lowest_total = "a step is suggested for the lowest total that could take it"

fn suggest_all(edit db: State, sharer_id: Text?) {
  round = right_round(db)
  suggestions = round.suggestions.map(it => Suggestion { ..it, sharer_id })
  set_round(edit db, Round { ..round, suggestions })
}

fn add_visit(edit db: State) {
  visit = planning.new_need(helpers.plan("Visit", [("Drive him", 60, :in_person)]))
  set_need(edit db, "visit", visit)
}

test "only a family's siblings change its suggestions" {
  var before = sample_state()
  before.rounds.remove("reyes")
  expect broken_rule("sam", share_again, before: before) is none
  expect broken_rule(each("theo", "zed"), share_again, before: before) == whose_round
  expect broken_rule("zed", db => db.rounds.remove("reyes"), shares_again: false) == whose_round
}

test "a family's suggestions can't be given to another family to read" {
  misfiled = Private("other", right_round(sample_state()))
  expect broken_rule("sam", db => db.rounds.put("reyes", misfiled), shares_again: false)
    == whose_round
}

test "an in-person step is never suggested for a distant sibling" {
  expect broken_rule("maya", db => add_visit(edit db)) is none
  sharer_id = each("noor", "zed")
  broken = broken_rule("maya", shares_again: false, change: db => {
    add_visit(edit db)
    suggest_all(edit db, sharer_id)
  })

  expect broken == "an in-person step is never suggested for a distant sibling"
}

// Maya has no minutes, and Sam and Noor have 30 each.
test "a step is suggested for the lowest total that could take it" {
  cases: List<(List<Text>, Text?, Bool)> = [
    ([], "maya", true),
    ([], "noor", false),
    ([], "zed", false),
    ([], none, false),
    (["maya"], "noor", true),
    (["maya"], "maya", false),
    (["maya", "noor", "sam"], none, true),
    (["maya", "noor", "sam"], "maya", false),
  ]

  (passed_by, sharer_id, is_fair) = cases[each(0..cases.size)]
  var before = sample_state()
  furnace = need_with([done_by("sam"), :accepted("noor"), :open])
  set_furnace(edit before, with_passes(furnace, 2, passed_by))
  before.rounds.remove("reyes")
  broken =
    broken_rule("sam", db => suggest_all(edit db, sharer_id), before: before, shares_again: false)
  expect if is_fair { broken is none } else { broken == lowest_total }
}

test "what has been suggested so far counts toward the next suggestion" {
  broken = broken_rule("maya", shares_again: false, change: db => {
    add_visit(edit db)
    suggest_all(edit db, "maya")
  })

  expect broken == lowest_total
}

table Shift   | by: Str {
  new_need    | "maya"
  moving_away | "maya"
  new_sibling | "maya"
  pass        | "sam"
}

test "a change that should share the steps out again can't forget to" {
  shift = each(Shift.all)
  passed = with_passes(need_with([done_by("sam"), :accepted("noor"), :open]), 2, ["sam"])
  broken = broken_rule(shift.by, shares_again: false, change: db => match shift {
    :new_need => add_visit(edit db)
    :moving_away => db.siblings.put("sam", reyes(:far))
    :new_sibling => db.siblings.put("theo", joining_after(1s))
    :pass => set_furnace(edit db, passed)
  })

  expect broken == "the suggestions go by today's steps and siblings"
}

table Recount     | by: Str {
  volunteering    | "sam"
  finishing_late  | "noor"
  accepting_more  | "maya"
  dropping_a_step | "maya"
  fresh_tally     | "maya"
  wrong_total     | "maya"
}

// The open step is suggested for Maya.
test "a change to someone's total can't forget to share the steps out again" {
  recount = each(Recount.all)
  broken = broken_rule(recount.by, shares_again: false, change: db => match recount {
    :volunteering => set_steps(edit db, [done_by("sam"), :accepted("noor"), :accepted("sam")])
    :finishing_late =>
      set_furnace(edit db, lasting(45, 1, [done_by("sam"), done_by("noor"), :open]))
    :accepting_more =>
      set_furnace(edit db, lasting(45, 2, [done_by("sam"), :accepted("noor"), :accepted("maya")]))
    :dropping_a_step => set_steps(edit db, [done_by("sam"), :accepted("noor")])
    :fresh_tally =>
      db.families.put("reyes", Family { ..family_of("maya"), tally_began: Moment.epoch() + 1s })
    :wrong_total => {
      var round = right_round(db)
      round.sharers[1].minutes += 1
      set_round(edit db, round)
    }
  })

  expect broken == "the suggestions go by today's totals"
}

test "accepting a suggestion, or finishing in the time estimated, needs no new round" {
  accepted = [done_by("sam"), :accepted("noor"), :accepted("maya")]
  expect broken_rule("maya", db => set_steps(edit db, accepted), shares_again: false) is none
  finished = [done_by("sam"), done_by("noor"), :open]
  expect broken_rule("noor", db => set_steps(edit db, finished), shares_again: false) is none
}
