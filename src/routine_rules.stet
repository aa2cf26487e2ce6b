// The checks behind the rules about routines. Only rules and claims call them, and they work out
// for themselves what routine.stet and appearing.stet ought to do.
import time { Date }
import server/private_rows { Private }
import ./need { Need, Step }
import ./routine { Routine, RoutinePlan }
import ./rows { contents }
import ./rules
import ./state { State }

pub fn keeps_to_the_limit(after: State, family_id: Str) -> Bool {
  after.routines.count_under(family_id) <= 20
}

pub fn is_gone_with_its_family(db: State, family_id: Str) -> Bool {
  db.families.has(family_id) or db.routines.count_under(family_id) == 0
}

// ## Appearing

// The need is just what one of the family's routines asks for, with every step open, on a date that
// the routine hadn't reached before this change and has now.
pub fn is_new_date(before: State, after: State, family_id: Str, row: Private<Need>?) -> Bool {
  need = contents(row else return false)
  (some(id), some(date)) = (need.routine_id, need.due) else return false
  stored = after.routines.get((family_id, id)) else return false
  plan = contents(stored).plan
  need.title == plan.title
    and need.notes == plan.notes
    and need.steps == plan.tasks.map(task => Step { task })
    and not has_reached(before.routines.get((family_id, id)), date)
    and has_reached(stored, date)
}

// Whether the routine has put this date, or a later one, on the list.
pub fn has_reached(row: Private<Routine>?, date: Date) -> Bool {
  row is some(stored) and contents(stored).last_listed is some(listed) and date <= listed
}

pub fn remembers_its_dates(was: Private<Routine>?, now: Private<Routine>?) -> Bool {
  (some(saved), some(_)) = (was, now) else return true
  contents(saved).last_listed is not some(listed) or has_reached(now, listed)
}

// Only a new date makes a need one of a routine's, and it then stays so.
pub fn is_truly_marked(
  before: State,
  after: State,
  family_id: Str,
  was: Private<Need>?,
  now: Private<Need>?,
) -> Bool {
  routine_id = contents(now else return true).routine_id
  if was is some(saved) { return routine_id == contents(saved).routine_id }
  routine_id is none or is_new_date(before, after, family_id, now)
}

pub fn has_more_needs(before: State, after: State, family_id: Str) -> Bool {
  claim if has_new_need(before, after, family_id) { result }

  after.needs.all().under(family_id).keys().any(key => not before.needs.has(key))
}

// The routine is as it was, but for how far it has got through its dates.
pub fn only_moves_on(was: Private<Routine>?, now: Private<Routine>?) -> Bool {
  (some(saved), some(stored)) = (was, now) else return false
  (earlier, later) = (contents(saved), contents(stored))
  earlier.plan.next <= later.plan.next
    and later.plan == RoutinePlan { ..earlier.plan, next: later.plan.next }
    and later.counted_from == earlier.counted_from
    and later.edits == earlier.edits
}

// The date that was next is still next, or has passed, or the routine's list has reached it.
pub fn drops_only_the_past(was: Private<Routine>?, now: Private<Routine>?, at: Moment) -> Bool {
  (some(saved), some(stored)) = (was, now) else return false
  date = contents(saved).plan.next
  date == contents(stored).plan.next or date < time.date(at) or has_reached(now, date)
}

// A routine's new need is due, and isn't the fourth of that routine's to be under way.
pub fn is_timely(after: State, family_id: Str, added: Private<Need>, now: Moment) -> Bool {
  need = contents(added)
  (some(id), some(date)) = (need.routine_id, need.due) else return true
  lead = contents(after.routines.get((family_id, id)) else return false).plan.lead
  under_way = after.needs.all()
    .under(family_id)
    .values()
    .count(row => { contents(row).routine_id == id and rules.is_under_way(row) })

  date.day_number() - time.date(now).day_number() <= lead and under_way <= 3
}

// ## For the proofs

// No two needs that one change adds to a family are for the same date of the same routine.
pub spec fn adds_no_date_twice(before: State, after: State) -> Bool {
  every family_id: Text, one: Text, other: Text {
    one == other
      or added_date(before, after, (family_id, one)) is none
      or added_date(before, after, (family_id, one))
        != added_date(before, after, (family_id, other))
  }
}

spec fn added_date(before: State, after: State, key: (Text, Text)) -> (Text, Date)? {
  if before.needs.row(key) is not none { return none }
  need = contents(try after.needs.row(key))
  (try need.routine_id, try need.due)
}

// This is "a routine's date goes on the list once", for a mutation to claim.
pub spec fn keeps_dates(before: State, after: State) -> Bool {
  (every key: (Text, Text) {
    (was, now) = (before.routines.row(key), after.routines.row(key))
    identical(was, now) or remembers_its_dates(was, now)
  })
    and every key: (Text, Text) {
      (was, now) = (before.needs.row(key), after.needs.row(key))
      identical(was, now) or is_truly_marked(before, after, key.0, was, now)
    }
}

pub spec fn has_new_need(before: State, after: State, family_id: Str) -> Bool {
  any id: Text {
    before.needs.row((family_id, id)) is none and after.needs.row((family_id, id)) is not none
  }
}

// What the rules ask of a change that this family's routines make to the needs and to themselves.
pub spec fn only_catches_up(before: State, after: State, family_id: Str) -> Bool {
  adds_no_date_twice(before, after)
    and (every key: (Text, Text) {
      (was, now) = (before.needs.row(key), after.needs.row(key))
      identical(was, now)
        or (key.0 == family_id
          and was is none
          and now?.owner == family_id
          and is_new_date(before, after, family_id, now)
          and rules.has_distinct_ids(rules.steps_in(now)))
    })
    and every key: (Text, Text) {
      (was, now) = (before.routines.row(key), after.routines.row(key))
      identical(was, now)
        or (key.0 == family_id
          and now?.owner == family_id
          and only_moves_on(was, now)
          and remembers_its_dates(was, now))
    }
}

pub proof fn catches_up_twice(first: State, second: State, third: State, family_id: Str) {
  require only_catches_up(first, second, family_id), only_catches_up(second, third, family_id)
  claim only_catches_up(first, third, family_id)
}

pub spec fn adds_only_new_dates(before: State, after: State) -> Bool {
  every key: (Text, Text) {
    (was, now) = (before.needs.row(key), after.needs.row(key))
    identical(was, now) or (was is none and is_new_date(before, after, key.0, now))
  }
}

// The needs are the same, and so is the last date that each routine has put on the list.
pub spec fn lists_nothing(before: State, after: State) -> Bool {
  identical(before.needs, after.needs) and every key: (Text, Text) {
    identical(before.routines.row(key), after.routines.row(key))
      or (before.routines.row(key) is some(was)
        and after.routines.row(key) is some(now)
        and contents(was).last_listed == contents(now).last_listed)
  }
}

pub proof fn catches_up_after_an_edit(first: State, second: State, third: State, family_id: Str) {
  require lists_nothing(first, second), only_catches_up(second, third, family_id)
  claim adds_only_new_dates(first, third) and keeps_dates(first, third)
}

// Each of the family's routines, and no others.
pub spec fn lists_the_routines(db: State, family_id: Str, routines: [(Text, Routine)]) -> Bool {
  (every (id, routine) in routines {
    db.routines.row((family_id, id)) is some(stored) and contents(stored) == routine
  })
    and (every id: Text {
      if db.routines.row((family_id, id)) is some(stored) { routines.has((id, contents(stored))) }
    })
}

pub spec fn is_oldest_first(routines: [(Text, Routine)]) -> Bool {
  every j in 0..routines.size {
    every i in 0..j { routines[i].0 < routines[j].0 }
  }
}
