// The tests behind the rules about routines. They share no code with the mutations, or with
// appearing.stet.
import time { Date }
import server/private_rows { Private }
import ./need { Need, Step }
import ./routine { Routine, RoutinePlan }
import ./rules
import ./state { State }

pub fn routine_in(stored: Private<Routine>) -> Routine {
  stored.read(private_rows.read_as(stored.owner)) else panic("an owner can read its own row")
}

pub fn keeps_to_the_limit(after: State, family_id: Str) -> Bool {
  after.routines.count_under(family_id) <= 20
}

pub fn is_gone_with_its_family(db: State, family_id: Str) -> Bool {
  db.families.has(family_id) or db.routines.count_under(family_id) == 0
}

// ## Appearing

// The need is just what one of the family's routines asks for, with every step open, on a date that
// the routine hadn't reached before this change and has now.
pub fn is_new_date(before: State, after: State, family_id: Str, row: Private<Need>?) -> Bool {
  need = rules.need_in(row else return false)
  (some(id), some(date)) = (need.routine_id, need.due) else return false
  stored = after.routines.get((family_id, id)) else return false
  plan = routine_in(stored).plan
  need.title == plan.title
    and need.notes == plan.notes
    and need.steps == plan.tasks.map(task => Step { task })
    and not has_reached(before.routines.get((family_id, id)), date)
    and has_reached(stored, date)
}

// Whether the routine has put this date, or a later one, on the list.
pub fn has_reached(row: Private<Routine>?, date: Date) -> Bool {
  row is some(stored) and routine_in(stored).last_listed is some(listed) and date <= listed
}

pub fn remembers_its_dates(was: Private<Routine>?, now: Private<Routine>?) -> Bool {
  (some(saved), some(_)) = (was, now) else return true
  routine_in(saved).last_listed is not some(listed) or has_reached(now, listed)
}

// Only a new date makes a need one of a routine's, and it then stays so.
pub fn is_truly_marked(
  before: State,
  after: State,
  family_id: Str,
  was: Private<Need>?,
  now: Private<Need>?,
) -> Bool {
  routine_id = rules.need_in(now else return true).routine_id
  if was is some(saved) { return routine_id == rules.need_in(saved).routine_id }
  routine_id is none or is_new_date(before, after, family_id, now)
}

// The routine is as it was, but for how far it has got through its dates.
pub fn only_moves_on(was: Private<Routine>?, now: Private<Routine>?) -> Bool {
  (some(saved), some(stored)) = (was, now) else return false
  (earlier, later) = (routine_in(saved), routine_in(stored))
  earlier.plan.next <= later.plan.next
    and later.plan == RoutinePlan { ..earlier.plan, next: later.plan.next }
    and later.counted_from == earlier.counted_from
    and later.edits == earlier.edits
}

// The date that was next is still next, or has passed, or the routine's list has reached it.
pub fn drops_only_the_past(was: Private<Routine>?, now: Private<Routine>?, at: Moment) -> Bool {
  (some(saved), some(stored)) = (was, now) else return false
  date = routine_in(saved).plan.next
  date == routine_in(stored).plan.next or date < time.date(at) or has_reached(now, date)
}

// A routine's new need is due, and isn't the fourth of that routine's to be under way.
pub fn is_timely(after: State, family_id: Str, added: Private<Need>, now: Moment) -> Bool {
  need = rules.need_in(added)
  (some(id), some(date)) = (need.routine_id, need.due) else return true
  lead = routine_in(after.routines.get((family_id, id)) else return false).plan.lead
  under_way = after.needs.all().under(family_id).values().count(row => {
    rules.need_in(row).routine_id == id and rules.is_under_way(row)
  })

  date.day_number() - time.date(now).day_number() <= lead and under_way <= 3
}
