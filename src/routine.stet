// A need that comes round again, and how its dates are counted. Days are UTC days.
import calls
import time { Date }
import zone
import ./need { Note, Task, Title }
import ./planning

pub type Unit = weeks | months

// A form shows the message that follows each `where`.
pub data Interval { count: Int, unit: Unit }
  where 1 <= count <= if unit is :weeks { 52 } else { 12 },
    "Enter 1 to 52 weeks, or 1 to 12 months."

// How many days before its date a need goes on the list.
pub type Lead = Int where 0 <= it <= 14, "Enter from 0 to 14 days."

// The part of a routine that its form edits. `next` is the earliest date that's still to appear.
pub data RoutinePlan {
  title: Title,
  notes: Note,
  tasks: List<Task>,
  next: Date,
  interval: Interval,
  lead: Lead = 7,
}

// `last_listed` is the latest date that it has put on the list, whatever became of that need.
// `edits` counts them, so that one that has been undone still shows as a change.
pub data Routine {
  plan: RoutinePlan,
  counted_from: Date,
  last_listed: Date? = none,
  edits: Int = 0,
} where last_listed is not some(listed) or listed < plan.next

// ## Writing one

pub fn new_routine(plan: RoutinePlan, today: Date) -> Routine {
  planning.check_tasks(plan.tasks)
  check_date(plan.next, today, none)
  Routine { plan, counted_from: plan.next }
}

pub fn Routine.revised(self, plan: RoutinePlan, today: Date) -> Routine {
  claim if succeeds { result.plan == plan and result.last_listed == @last_listed }
  claim if succeeds and plan != @plan { result.edits > @edits }

  if plan == @plan { return self }
  planning.check_tasks(plan.tasks)
  if plan.next != @plan.next { check_date(plan.next, today, @last_listed) }
  restarts = plan.next != @plan.next or plan.interval != @plan.interval
  counted_from = if restarts { plan.next } else { @counted_from }
  Routine { ..self, plan, counted_from, edits: @edits + 1 }
}

fn check_date(date: Date, today: Date, last_listed: Date?) {
  if date < today {
    fail calls.invalid("Choose today or a later date.", field: "next")
  }

  if last_listed is some(listed) and date <= listed {
    written = zone.format("%b %-d, %Y", listed.start_of_day())
    fail calls.invalid(
      "Choose a date after {written}, which has already been put on the list.",
      field: "next",
    )
  }
}

// ## Its dates

// The routine without its next date. Returns none if the calendar has no later one.
pub fn Routine.moved_on(self) -> Routine? {
  claim if result is some(later) { @plan.next < later.plan.next and is_later_stage(self, later) }

  Interval { count, unit } = @plan.interval
  next = match unit {
    :weeks => try @plan.next.plus_days(7 * count)
    :months => (try @plan.next.plus_months(count)).with_day(@counted_from.day)
  }

  Routine { ..self, plan: RoutinePlan { ..copy @plan, next } }
}

// When its next date is due.
pub fn Routine.due_at(self) -> Moment { @plan.next.start_of_day() - 24h * @plan.lead }

// When its next date is dropped, if it hasn't appeared: once it has passed, and the following one
// is due.
pub fn Routine.lapses_at(self) -> Moment? {
  max(@plan.next.start_of_day() + 24h, (try @moved_on()).due_at())
}

pub fn Routine.without_lapsed(self, now: Moment) -> Routine {
  claim is_later_stage(self, result)
  claim result.lapses_at() is not some(lapse) or now < lapse

  // A date is safe until its day is over, and one that's dropped leaves another that's due.
  claim result == self or (@plan.next.start_of_day() + 24h <= now and result.due_at() <= now)

  var current = copy self
  while current.lapses_at() is some(lapse) and lapse <= now {
    invariant is_later_stage(self, current)
    invariant current == self
      or (@plan.next.start_of_day() + 24h <= now and current.due_at() <= now)

    current = current.moved_on() else never
  }

  current
}

// Only the next date differs, and it's no earlier.
spec fn is_later_stage(was: Routine, now: Routine) -> Bool {
  was.plan.next <= now.plan.next
    and now.plan == RoutinePlan { ..was.plan, next: now.plan.next }
    and (now.counted_from, now.last_listed, now.edits)
      == (was.counted_from, was.last_listed, was.edits)
}
