// Plays random histories of routines against the real server, and after each move compares what it
// shows with a plain model of the rules. The model shares no code with routine.stet or
// appearing.stet.
import time { Date }
import server/scenarios { TestClient, kill, move_clock, start, wait }
import ./account { signed_in }
import ./appearing { Hold }
import ./board
import ./helpers {
  calling_off, day, edit_routine, finish_step, founder, groceries, plan, routine_seen, seen,
  take_step,
}
import ./main { play }
import ./need { Title }
import ./needs
import ./routine { Interval, Lead, RoutinePlan }
import ./routines
import ./steps

with scenarios

type Pick = Int where 0 <= it <= 11
type Days = Int where 1 <= it <= 12

table Pace    | interval: Interval {
  weekly      | Interval { count: 1, unit: :weeks }
  fortnightly | Interval { count: 2, unit: :weeks }
  monthly     | Interval { count: 1, unit: :months }
}

// A Pick chooses among whatever there is at the time, or else counts days from today.
type Move =
  | add(first: Pick, Pace, Lead)
  | set_next(routine: Pick, next: Pick)
  | set_pace(routine: Pick, Pace)
  | set_lead(routine: Pick, Lead)
  | skip(routine: Pick)
  | stop(routine: Pick)
  | call_off(need: Pick)
  | finish(need: Pick)
  | reopen
  | server_is_down(Days)
  | clock_goes_back(Days)

// Each turn is a move, and then some days pass.
data Turn { move: Move, days: Pick }

// A routine's title is its number. `gone` counts the dates from `first` that have come and gone.
data Cycle {
  id: Text,
  title: Text,
  first: Date,
  interval: Interval,
  lead: Lead,
  gone: Int = 0,
  listed: List<Date> = [],
}

fn Cycle.date(self, ahead: Int = 0) -> Date {
  count = @interval.count * (@gone + ahead)
  (if @interval.unit is :weeks { @first.plus_days(7 * count) } else { @first.plus_months(count) })
    else never
}

fn Cycle.is_due(self, today: Date, ahead: Int = 0) -> Bool {
  (today.plus_days(@lead) else never) >= @date(ahead: ahead)
}

// `under_way` has the title and date of each need from a routine, and `by_hand` counts the rest.
data Model {
  today: Date,
  by_hand: Int,
  added: Int = 0,
  cycles: List<Cycle> = [],
  under_way: List<(Text, Date)> = [],
  finished: List<(Text, (Text, Date))> = [],  // each with its id
}

fn Model.holds(self, cycle: Cycle) -> List<Hold> {
  var holds = List<Hold>()
  if not cycle.is_due(@today) { return holds }
  if @by_hand + @under_way.size >= 50 { holds.push(:full_list) }
  own = @under_way.count(it => it.0 == cycle.title)
  if own >= 3 { holds.push(:own_unfinished(own)) }
  holds
}

fn Model.settle(edit self) {
  today = @today
  for edit cycle in @cycles {
    while cycle.date() < today and cycle.is_due(today, ahead: 1) { cycle.gone += 1 }
  }

  // No date further off than the longest lead is due.
  earliest = @cycles.map(it => it.date()).min() else return
  for date in earliest.through(today.plus_days(14) else never) {
    for at in 0..@cycles.size {
      cycle = copy @cycles[at]
      if cycle.date() == date and cycle.is_due(today) and @holds(cycle).is_empty() {
        @under_way.push((cycle.title, date))
        @cycles[at].listed.push(date)
        @cycles[at].gone += 1
      }
    }
  }
}

fn Model.in_days(self, days: Int) -> Date { @today.plus_days(days) else never }

test "dates appear, wait and lapse as the rules say, and none appears twice" (
  is_nearly_full: Bool,
  first_three: [(Pick, Pace, Lead); 3],
  turns: [Turn; 14],
) {
  set_time_limit(5m)
  play(() => {
    var maya = founder("Maya"), seen_before = Map<(Text, Date), Text>()
    var model = Model { today: day("2027-03-01"), by_hand: if is_nearly_full { 46 } else { 0 } }
    for _ in 0..model.by_hand {
      _ = maya.send(Server.needs.add(plan("By hand", [("Do it", 5, :anywhere)])))
    }

    // The month's last days are then within reach.
    pass_days(20, edit model)
    for (first, pace, lead) in first_three { make_move(:add(first, pace, lead), maya, edit model) }
    for turn in turns {
      make_move(turn.move, maya, edit model)
      maya = signed_in("Maya")
      compare(maya, model, edit seen_before)
      pass_days(turn.days, edit model)
      compare(maya, model, edit seen_before)
    }
  })
}

fn pass_days(days: Int, edit model: Model) {
  for _ in 0..days {
    wait(24h, jumps: 4)
    model.today = model.in_days(1)
    model.settle()
  }
}

fn make_move(move: Move, maya: TestClient, edit model: Model) {
  match move {
    :add(first, pace, lead) => {
      model.added += 1
      title = Title.of("{model.added}") else never
      (next, interval) = (model.in_days(first), pace.interval)
      tasks = groceries().tasks[..1].list()
      id = maya.send(Server.routines.add(RoutinePlan {
        title,
        notes: "",
        tasks,
        next,
        interval,
        lead,
      }))

      model.cycles.push(Cycle { id, title, first: next, interval, lead })
    }
    :set_next(pick, _)
      | :set_pace(pick, _)
      | :set_lead(pick, _)
      | :skip(pick)
      | :stop(pick) => if not model.cycles.is_empty() {
        change_routine(move, pick % model.cycles.size, maya, edit model)
      }
    :call_off(pick) | :finish(pick) => if not model.under_way.is_empty() {
      ended = model.under_way.remove(pick % model.under_way.size)
      id = copy (from_routines(maya).first_where(it => it.1 == ended) else never).0
      if move is :finish(_) {
        if seen(maya, id, 0).value.holder_id is none { take_step(maya, id, 0) }
        finish_step(maya, id, 0)
        model.finished.push((id, ended))
      } else {
        maya.send(calling_off(maya, id))
      }
    }
    :reopen => if model.by_hand + model.under_way.size < 50
        and model.finished.pop() is some((id, ended)) {
      maya.send(Server.steps.reopen(seen(maya, id, 0)))
      model.under_way.push(ended)
    }
    :server_is_down(days) => {
      kill()
      wait(72h * days, jumps: 4)
      start([])
      model.today = model.in_days(3 * days)
    }
    :clock_goes_back(days) => {
      move_clock(-24h * days)
      model.today = model.in_days(-days)
    }
  }

  wait(1m)
  model.settle()
}

fn change_routine(move: Move, at: Size, maya: TestClient, edit model: Model) {
  cycle = copy model.cycles[at]
  match move {
    :set_next(_, days) => {
      next = model.in_days(days - 1)
      if next == cycle.date() { return }
      if next < model.today or cycle.listed.any(listed => listed >= next) {
        expect edit_routine(maya, cycle.id, (edit typed) => { typed.next = next }) fails _
      } else {
        edit_routine(maya, cycle.id, (edit typed) => { typed.next = next })
        model.cycles[at] = Cycle { ..cycle, first: next, gone: 0 }
      }
    }
    :set_pace(_, pace) => {
      edit_routine(maya, cycle.id, (edit typed) => { typed.interval = pace.interval })
      if pace.interval != cycle.interval {
        model.cycles[at] = Cycle { ..cycle, first: cycle.date(), gone: 0, interval: pace.interval }
      }
    }
    :set_lead(_, lead) => {
      edit_routine(maya, cycle.id, (edit typed) => { typed.lead = lead })
      model.cycles[at].lead = lead
    }
    :skip(_) => {
      maya.send(Server.routines.skip(routine_seen(maya, cycle.id)))
      model.cycles[at].gone += 1
    }
    else => {
      maya.send(Server.routines.stop(routine_seen(maya, cycle.id)))
      _ = model.cycles.remove(at)
    }
  }
}

// The id, title and date of each need under way that's marked as coming from a routine.
fn from_routines(maya: TestClient) -> List<(Text, (Text, Date))> {
  maya.send(Server.board.under_way()).under_way
    .filter(it => it.is_from_routine)
    .map(it => (it.id, (it.details.title, it.details.due else never)))
}

// `seen_before` has the id of each need that has ever been listed.
fn compare(maya: TestClient, model: Model, edit seen_before: Map<(Text, Date), Text>) {
  listed = from_routines(maya)
  for (id, title_and_date) in listed { expect seen_before.get_or_insert(title_and_date, id) == id }

  expect listed.map(it => it.1).sorted() == model.under_way.sorted()
  expect maya.send(Server.routines.all()).map(it => (it.title, it.terms.next, it.holds))
    == model.cycles.sorted_by(it => it.date()).map(it => (it.title, it.date(), model.holds(it)))
}
