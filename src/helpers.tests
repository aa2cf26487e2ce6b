// Every helper that several files of tests use, apart from the starter's: `play` is in main.tests,
// and those for accounts are in account.tests.
import calls { Edit, ExportCall, Seen }
import time
import server/scenarios { Checkpoint, TestClient, checkpoint, wait }
import ./access { StepAction }
import ./account { joined }
import ./balance
import ./board
import ./cards { StepTerms }
import ./families
import ./joining
import ./leaving
import ./losses
import ./main { play }
import ./my_share
import ./need { Completion, Details, Need, Progress, Step, Task, Title }
import ./needs { CallOffQuestion }
import ./planning { Plan }
import ./routine { Interval, RoutinePlan }
import ./routines { RoutineTerms }
import ./sharing { Minutes, Place }
import ./state { Lives }
import ./steps

// ## People

// Maya organizes and lives nearby. Noor and then Theo have joined from far away.
pub fn three_siblings() -> (TestClient, TestClient, TestClient) {
  maya = founder("Maya")
  (copy maya, admitted(maya, "Noor", :far), admitted(maya, "Theo", :far))
}

pub fn founder(name: Str, lives: Lives = :nearby) -> TestClient {
  organizer = joined(name)
  organizer.send(Server.families.start("Dad", lives))
  organizer
}

pub fn invitation_code(organizer: TestClient) -> Text {
  organizer.send(Server.families.roster()).invitation else panic("the organizer has the link")
}

// Returns someone who has asked to join, and their id.
pub fn asking(organizer: TestClient, name: Str) -> (TestClient, Text) {
  newcomer = joined(name)
  newcomer.send(Server.joining.ask(invitation_code(organizer)))
  waiting = organizer.send(Server.families.roster()).waiting
  (newcomer, copy (waiting.first_where(it => it.name == name) else panic("not waiting")).id)
}

pub fn admitted(organizer: TestClient, name: Str, lives: Lives) -> TestClient {
  (newcomer, id) = asking(organizer, name)
  organizer.send(Server.joining.let_in(id, lives))
  newcomer
}

// The sibling, who has this id, leaves or is removed, and is then let in again.
pub fn leave_and_return(
  sibling: TestClient,
  id: Str,
  organizer: TestClient,
  is_removed: Bool,
  lives: Lives = :far,
) {
  if is_removed {
    organizer.send(Server.leaving.remove(id))
  } else {
    sibling.send(Server.leaving.leave())
  }

  sibling.send(Server.joining.ask(invitation_code(organizer)))
  organizer.send(Server.joining.let_in(id, lives))
}

pub fn id_of(sibling: TestClient) -> Text {
  siblings = sibling.send(Server.families.roster()).siblings
  copy (siblings.first_where(it => it.is_me) else panic("not listed")).id
}

// Returns what the caller is told, or "" if the call works.
pub fn refusal<T: Owned>(caller: TestClient, call: ExportCall<T>) -> Text {
  _ = caller.send(call) catch error { return error.message }
  ""
}

// ## Needs

pub fn day(text: Str) -> time.Date { time.Date.parse(text) else panic("not a date") }

// Each step is a title, its minutes and its place. Their ids count from 0.
pub fn plan(title: Title, steps: [(Title, Minutes, Place)]) -> Plan {
  tasks = List.filled_by(steps.size, id => {
    Task { id, title: steps[id].0, minutes: steps[id].1, place: steps[id].2 }
  })

  Plan { title, notes: "", due: none, tasks }
}

pub fn furnace() -> Plan {
  plan("Furnace", [
    ("Get quotes", 45, :anywhere),
    ("Book the visit", 10, :anywhere),
    ("Let them in", 120, :in_person),
    ("Pay the bill", 15, :anywhere),
  ])
}

pub fn furnace_by_the_10th() -> Plan { Plan { ..furnace(), due: day("2027-03-10") } }

// Its steps are suggested for Noor, Maya and Theo, in that order.
pub fn cardiology() -> Plan {
  visit = plan("Cardiology visit", [
    ("Book it", 15, :anywhere),
    ("Drive Dad there", 150, :in_person),
    ("File the claim", 30, :anywhere),
  ])

  Plan { ..visit, notes: "At 2 pm", due: time.Date.parse("2027-02-10") }
}

// Plays a scene with the three siblings, and the id of a need that Maya has just added.
pub fn with_need(first: Plan, scene: fn(TestClient, TestClient, TestClient, Text)) {
  play(() => {
    (maya, noor, theo) = three_siblings()
    scene(maya, noor, theo, maya.send(Server.needs.add(first)))
  })
}

pub fn with_furnace(scene: fn(TestClient, TestClient, TestClient, Text)) {
  with_need(furnace(), scene)
}

pub fn edit_need(sibling: TestClient, need_id: Str, change: fn(edit Plan)) {
  saved = sibling.send(Server.needs.plan(need_id))
  var typed = copy saved
  change(edit typed)
  _ = sibling.send(Server.needs.revise(need_id, Edit.of(saved, typed)))
}

pub fn set_date(sibling: TestClient, need_id: Str, day: Str) {
  edit_need(sibling, need_id, (edit typed) => { typed.due = time.Date.parse(day) })
}

pub fn calling_off(sibling: TestClient, need_id: Str) -> ExportCall<()> {
  need = sibling.send(Server.needs.one(need_id))
  finished = need.steps.filter(step => step.status is :done(_, _, _))
  asked = CallOffQuestion {
    details: need.details,
    finished_ids: finished.map(step => step.terms.task.id),
  }

  Server.needs.call_off(need_id, Seen.of(need.steps.map(step => step.terms)), Seen.of(asked))
}

// ## Steps

// The step at this position, as the sibling sees it now.
pub fn seen(sibling: TestClient, need_id: Str, at: Size) -> Seen<StepTerms> {
  Seen.of(sibling.send(Server.needs.one(need_id)).steps[at].terms)
}

pub fn details_seen(sibling: TestClient, need_id: Str) -> Seen<Details> {
  Seen.of(sibling.send(Server.needs.one(need_id)).details)
}

// The need's details are those that this sibling sees now.
pub fn call_for(action: StepAction, sibling: TestClient, step: Seen<StepTerms>) -> ExportCall<()> {
  match action {
    :accept => Server.steps.accept(step, details_seen(sibling, step.value.need_id))
    :pass => Server.steps.pass(step)
    :volunteer => Server.steps.volunteer(step, details_seen(sibling, step.value.need_id))
    :record => {
      details = details_seen(sibling, step.value.need_id)
      Server.steps.record(step, details, step.value.task.minutes, "")
    }
    :finish => Server.steps.finish(step, step.value.task.minutes, "")
    :release => Server.steps.release(step)
    :reopen => Server.steps.reopen(step)
  }
}

pub fn accepting(sibling: TestClient, need_id: Str, at: Size) -> ExportCall<()> {
  Server.steps.accept(seen(sibling, need_id, at), details_seen(sibling, need_id))
}

pub fn volunteering(sibling: TestClient, need_id: Str, at: Size) -> ExportCall<()> {
  Server.steps.volunteer(seen(sibling, need_id, at), details_seen(sibling, need_id))
}

pub fn recording(sibling: TestClient, need_id: Str, at: Size, minutes: Minutes) -> ExportCall<()> {
  Server.steps.record(seen(sibling, need_id, at), details_seen(sibling, need_id), minutes, "")
}

pub fn take_step(sibling: TestClient, need_id: Str, at: Size) {
  sibling.send(volunteering(sibling, need_id, at))
}

pub fn finish_step(sibling: TestClient, need_id: Str, at: Size, note: Str = "") {
  step = seen(sibling, need_id, at)
  sibling.send(Server.steps.finish(step, step.value.task.minutes, note))
}

pub fn lose_step(sibling: TestClient, organizer: TestClient, need_id: Str, at: Size) {
  take_step(sibling, need_id, at)
  organizer.send(Server.steps.release(seen(organizer, need_id, at)))
}

// "Got it", for the sibling's loss at this position.
pub fn dismissing(sibling: TestClient, at: Size) -> ExportCall<()> {
  Server.losses.acknowledge(Seen.of(sibling.send(Server.my_share.share()).losses[at]))
}

// ## What the siblings are shown and sent

// Says who has each step, as in "Noor did, Theo has, Maya?, nobody", where ? marks a suggestion.
pub fn who_has(sibling: TestClient, need_id: Str) -> Text {
  sibling.send(Server.needs.one(need_id)).steps
    .map(step => match step.status {
      :unclaimed => Text("nobody")
      :suggested(person) => "{person.name}?"
      :accepted(person) => "{person.name} has"
      :done(person, _, _) => "{person.name} did"
    })
    .join(", ")
}

// The minutes that each sibling has done and accepted, in the order that they joined.
pub fn minutes_held(sibling: TestClient) -> List<(Int, Int)> {
  sibling.send(Server.balance.loads()).map(it => (it.done, it.accepted))
}

// Gives each need that's under way as in "Groceries 2027-03-12".
pub fn listed(sibling: TestClient) -> List<Text> {
  sibling.send(Server.board.under_way()).under_way
    .map(it => "{it.details.title} {it.details.due else day("0000-01-01")}")
}

// The id of the need that's under way with this date.
pub fn need_for(sibling: TestClient, date: Str) -> Text {
  under_way = sibling.send(Server.board.under_way()).under_way
  copy (under_way.first_where(it => it.details.due == day(date)) else panic("not listed")).id
}

pub fn quiet_moment() -> Checkpoint {
  wait(10s)
  checkpoint()
}

// Returns the first line of each mail that they've been sent.
pub fn mail_to(name: Str, since: Checkpoint) -> List<Text> {
  wait(10s)
  since.outgoing_calls("MAIL {name}@example.com").map(call => Text(call.body.lines()[0]))
}

// ## Routines

pub fn groceries() -> RoutinePlan {
  shop = plan("Groceries", [("Order the delivery", 20, :anywhere), ("Put it away", 40, :in_person)])
  RoutinePlan {
    title: shop.title,
    notes: "",
    tasks: shop.tasks,
    next: day("2027-03-12"),
    interval: Interval { count: 1, unit: :weeks },
    lead: 3,
  }
}

// The scene is also given the id of Groceries, which Noor has just saved.
pub fn with_groceries(scene: fn(TestClient, TestClient, TestClient, Text)) {
  play(() => {
    (maya, noor, theo) = three_siblings()
    scene(maya, noor, theo, noor.send(Server.routines.add(groceries())))
  })
}

// Groceries and then Pills were saved before the list filled up. The scene is given two of its
// needs.
pub fn with_full_list(pills_date: Str, scene: fn(TestClient, TestClient, Text, Text)) {
  with_groceries((maya, _, theo, _) => {
    pills = RoutinePlan { ..groceries(), title: "Pills", next: day(pills_date), lead: 2 }
    _ = theo.send(Server.routines.add(pills))
    ids = List.filled_by(50, _ => maya.send(Server.needs.add(furnace())))
    scene(maya, theo, copy ids[0], copy ids[1])
  })
}

// Lets time pass until this hour, in UTC.
pub fn wait_until(date: Str, hour: Int = 1) {
  wait(day(date).start_of_day() + 1h * hour - Clock.now())
}

pub fn edit_routine(sibling: TestClient, id: Str, change: fn(edit RoutinePlan)) {
  saved = sibling.send(Server.routines.plan(id))
  var typed = copy saved
  change(edit typed)
  _ = sibling.send(Server.routines.revise(id, Edit.of(saved, typed)))
}

pub fn routine_seen(sibling: TestClient, id: Str) -> Seen<RoutineTerms> {
  listed = sibling.send(Server.routines.all())
  Seen.of((listed.first_where(it => it.id == id) else panic("not listed")).terms)
}

// Gives each routine as in "Groceries 2027-03-12, appearing 2027-03-09".
pub fn coming(sibling: TestClient) -> List<Text> {
  sibling.send(Server.routines.all())
    .map(it => "{it.title} {it.terms.next}, appearing {it.appears}")
}

// ## Needs as plain values, for the tests that have no server

pub fn done_by(by: Str) -> Progress { :done(Completion { by, at: Moment.epoch(), note: "" }) }

// Its steps have the ids 0, 1 and so on.
pub fn need_with(progress: [Progress]) -> Need {
  steps = List.filled_by(progress.size, id => Step {
    task: Task { id, title: "Call", minutes: 30, place: :anywhere },
    progress: progress[id],
  })

  Need { title: "Furnace", notes: "", due: none, steps }
}

pub fn with_passes(need: Need, at: Size, take passed_by: List<Text>) -> Need {
  var passed = copy need
  passed.set_step(at, Step { ..need.steps[at], passed_by })
  passed
}
