// What the scenes share.
import calls { Edit, ExportCall, Seen }
import time
import server/scenarios { TestClient, wait }
import ./account { joined }
import ./cards { StepTerms }
import ./families
import ./joining
import ./losses
import ./my_share
import ./need { Details, Task, Title }
import ./needs { CallOffQuestion }
import ./planning { Plan }
import ./routine { Interval, RoutinePlan }
import ./routines { RoutineTerms }
import ./sharing { Minutes, Place }
import ./state { Lives }
import ./steps

// Maya organizes and lives nearby. Noor and then Theo have joined from far away.
pub fn three_siblings() -> (TestClient, TestClient, TestClient) {
  maya = founder("Maya")
  (copy maya, admitted(maya, "Noor", :far), admitted(maya, "Theo", :far))
}

pub fn founder(name: Str, lives: Lives = :nearby) -> TestClient {
  organizer = joined(name)
  organizer.send(Server.families.start("Dad", lives))
  organizer
}

pub fn invitation_code(organizer: TestClient) -> Text {
  organizer.send(Server.families.roster()).invitation else panic("the organizer has the link")
}

// Returns someone who has asked to join, and their id.
pub fn asking(organizer: TestClient, name: Str) -> (TestClient, Text) {
  newcomer = joined(name)
  newcomer.send(Server.joining.ask(invitation_code(organizer)))
  waiting = organizer.send(Server.families.roster()).waiting
  (newcomer, copy (waiting.first_where(it => it.name == name) else panic("not waiting")).id)
}

pub fn admitted(organizer: TestClient, name: Str, lives: Lives) -> TestClient {
  (newcomer, id) = asking(organizer, name)
  organizer.send(Server.joining.let_in(id, lives))
  newcomer
}

// Returns what the caller is told, or "" if the call works.
pub fn refusal<T: Owned>(caller: TestClient, call: ExportCall<T>) -> Text {
  _ = caller.send(call) catch error { return error.message }
  ""
}

// Each step is a title, its minutes and its place. Their ids count from 0.
pub fn plan(title: Title, steps: [(Title, Minutes, Place)]) -> Plan {
  tasks = List.filled_by(steps.size, id => {
    Task { id, title: steps[id].0, minutes: steps[id].1, place: steps[id].2 }
  })

  Plan { title, notes: "", due: none, tasks }
}

pub fn furnace() -> Plan {
  plan("Furnace", [
    ("Get quotes", 45, :anywhere),
    ("Book the visit", 10, :anywhere),
    ("Let them in", 120, :in_person),
    ("Pay the bill", 15, :anywhere),
  ])
}

pub fn furnace_by_the_10th() -> Plan { Plan { ..furnace(), due: day("2027-03-10") } }

// Its steps are suggested for Noor, Maya and Theo, in that order.
pub fn cardiology() -> Plan {
  visit = plan("Cardiology visit", [
    ("Book it", 15, :anywhere),
    ("Drive Dad there", 150, :in_person),
    ("File the claim", 30, :anywhere),
  ])

  Plan { ..visit, notes: "At 2 pm", due: time.Date.parse("2027-02-10") }
}

pub fn edit_need(sibling: TestClient, need_id: Str, change: fn(edit Plan)) {
  saved = sibling.send(Server.needs.plan(need_id))
  var typed = copy saved
  change(edit typed)
  _ = sibling.send(Server.needs.revise(need_id, Edit.of(saved, typed)))
}

pub fn set_date(sibling: TestClient, need_id: Str, day: Str) {
  edit_need(sibling, need_id, (edit typed) => { typed.due = time.Date.parse(day) })
}

// The step at this position, as the sibling sees it now.
pub fn seen(sibling: TestClient, need_id: Str, at: Size) -> Seen<StepTerms> {
  Seen.of(sibling.send(Server.needs.one(need_id)).steps[at].terms)
}

pub fn details_seen(sibling: TestClient, need_id: Str) -> Seen<Details> {
  Seen.of(sibling.send(Server.needs.one(need_id)).details)
}

pub fn accepting(sibling: TestClient, need_id: Str, at: Size) -> ExportCall<()> {
  Server.steps.accept(seen(sibling, need_id, at), details_seen(sibling, need_id))
}

pub fn volunteering(sibling: TestClient, need_id: Str, at: Size) -> ExportCall<()> {
  Server.steps.volunteer(seen(sibling, need_id, at), details_seen(sibling, need_id))
}

pub fn take_step(sibling: TestClient, need_id: Str, at: Size) {
  sibling.send(volunteering(sibling, need_id, at))
}

pub fn finish_step(sibling: TestClient, need_id: Str, at: Size, note: Str = "") {
  step = seen(sibling, need_id, at)
  sibling.send(Server.steps.finish(step, step.value.task.minutes, note))
}

pub fn recording(sibling: TestClient, need_id: Str, at: Size, minutes: Minutes) -> ExportCall<()> {
  Server.steps.record(seen(sibling, need_id, at), details_seen(sibling, need_id), minutes, "")
}

// Says who has each step, as in "Noor did, Theo has, Maya?, nobody", where ? marks a suggestion.
pub fn who_has(sibling: TestClient, need_id: Str) -> Text {
  sibling.send(Server.needs.one(need_id)).steps
    .map(step => match step.status {
      :unclaimed => Text("nobody")
      :suggested(person) => "{person.name}?"
      :accepted(person) => "{person.name} has"
      :done(person, _, _) => "{person.name} did"
    })
    .join(", ")
}

pub fn id_of(sibling: TestClient) -> Text {
  siblings = sibling.send(Server.families.roster()).siblings
  copy (siblings.first_where(it => it.is_me) else panic("not listed")).id
}

pub fn calling_off(sibling: TestClient, need_id: Str) -> ExportCall<()> {
  need = sibling.send(Server.needs.one(need_id))
  finished = need.steps.filter(step => step.status is :done(_, _, _))
  asked = CallOffQuestion {
    details: need.details,
    finished_ids: finished.map(step => step.terms.task.id),
  }

  Server.needs.call_off(need_id, Seen.of(need.steps.map(step => step.terms)), Seen.of(asked))
}

pub fn lose_step(sibling: TestClient, organizer: TestClient, need_id: Str, at: Size) {
  take_step(sibling, need_id, at)
  organizer.send(Server.steps.release(seen(organizer, need_id, at)))
}

// "Got it", for the sibling's loss at this position.
pub fn dismissing(sibling: TestClient, at: Size) -> ExportCall<()> {
  Server.losses.acknowledge(Seen.of(sibling.send(Server.my_share.share()).losses[at]))
}

// ## Routines

pub fn day(text: Str) -> time.Date { time.Date.parse(text) else panic("not a date") }

// Lets time pass until this hour, in UTC.
pub fn wait_until(date: Str, hour: Int = 1) {
  wait(day(date).start_of_day() + 1h * hour - Clock.now())
}

pub fn groceries() -> RoutinePlan {
  shop = plan("Groceries", [("Order the delivery", 20, :anywhere), ("Put it away", 40, :in_person)])
  RoutinePlan {
    title: shop.title,
    notes: "",
    tasks: shop.tasks,
    next: day("2027-03-12"),
    interval: Interval { count: 1, unit: :weeks },
    lead: 3,
  }
}

pub fn edit_routine(sibling: TestClient, id: Str, change: fn(edit RoutinePlan)) {
  saved = sibling.send(Server.routines.plan(id))
  var typed = copy saved
  change(edit typed)
  _ = sibling.send(Server.routines.revise(id, Edit.of(saved, typed)))
}

pub fn routine_seen(sibling: TestClient, id: Str) -> Seen<RoutineTerms> {
  listed = sibling.send(Server.routines.all())
  Seen.of((listed.first_where(it => it.id == id) else panic("not listed")).terms)
}
