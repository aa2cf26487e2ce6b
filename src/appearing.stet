// Putting a routine's dates on the list when they're due, and when there's room.
import server/backend { Tx }
import server/jobs
import ./access { Viewer }
import ./fairness
import ./need { Need }
import ./needs { max_unfinished }
import ./planning { Plan }
import ./rounds
import ./routine { Routine }
import ./routine_rules { has_new_need, only_catches_up }
import ./rows { contents }
import ./state { database, State }

const max_unfinished_each = 3

// Why a due date has to wait.
pub type Hold = full_list | own_unfinished(count: Int)

// The routine that each need under way came from, if any.
pub fn origins(needs: [(Text, Need)]) -> List<Text?> {
  needs.filter(((_, need)) => not need.is_finished()).map(((_, need)) => need.routine_id)
}

// There's room for the routine's next need if this is empty.
pub fn holds(origins: [Text?], id: Str) -> List<Hold> {
  var found = List<Hold>()
  if origins.size >= max_unfinished { found.push(:full_list) }
  own = origins.count(origin => origin == id)
  if own >= max_unfinished_each { found.push(:own_unfinished(own)) }
  found
}

// Drops the family's dates that have lapsed, and adds a need for each of the others that's due, for
// as long as there's room.
pub fn catch_up(edit db: State, edit tx: Tx, viewer: Viewer) {
  claim identical(db, State { ..old db, needs: db.needs, routines: db.routines, rounds: db.rounds })
  claim only_catches_up(old db, db, viewer.family_id)
  claim fairness.keeps_rounds_right(old db, db)
  claim db.rounds.differs_only_at(old db.rounds, viewer.family_id)
  claim identical(db.rounds, old db.rounds)
    or (db.rounds.row(viewer.family_id)?.owner == viewer.family_id
      and has_new_need(old db, db, viewer.family_id))

  drop_lapsed(edit db, viewer, tx.now)
  var under_way = origins(access.needs(db, viewer)), has_listed = false
  while first_in_line(access.routines(db, viewer), under_way, tx.now) is some((id, due)) {
    invariant identical(db, State { ..old db, needs: db.needs, routines: db.routines })
    invariant only_catches_up(old db, db, viewer.family_id)
    invariant if has_listed {
      has_new_need(old db, db, viewer.family_id)
    } else {
      identical(db.needs, old db.needs)
    }

    spec so_far = db
    list_next_date(edit db, edit tx, viewer, id, due)
    proof routine_rules.catches_up_twice(old db, so_far, db, viewer.family_id)
    under_way.push(id)
    has_listed = true
  }

  if has_listed { rounds.renew(edit db, viewer) }
}

fn drop_lapsed(edit db: State, viewer: Viewer, now: Moment) {
  claim identical(db, State { ..old db, routines: db.routines })
  claim only_catches_up(old db, db, viewer.family_id)

  for (id, saved) in access.routines(db, viewer) {
    invariant identical(db, State { ..old db, routines: db.routines })
    invariant only_catches_up(old db, db, viewer.family_id)

    current = saved.without_lapsed(now)
    if current != saved { access.put_routine(edit db, viewer, id, current) }
  }
}

// The earliest date goes first, and the older routine wins a tie.
fn first_in_line(routines: [(Text, Routine)], origins: [Text?], now: Moment) -> (Text, Routine)? {
  claim if result is some(first) { routines.has(first) and may_appear(first, origins, now) }
  claim every other in routines {
    if may_appear(other, origins, now) {
      result is some(first) and (first.1.plan.next, first.0) <= (other.1.plan.next, other.0)
    }
  }

  routines
    .filter(((id, routine)) => routine.due_at() <= now and holds(origins, id).is_empty())
    .min_by(((id, routine)) => (routine.plan.next, id))
}

spec fn may_appear(row: (Text, Routine), origins: [Text?], now: Moment) -> Bool {
  row.1.due_at() <= now and origins.size < 50 and origins.count(origin => origin == row.0) < 3
}

fn list_next_date(edit db: State, edit tx: Tx, viewer: Viewer, id: Str, due: Routine) {
  proved require db.routines.row((viewer.family_id, id)) is some(stored) and contents(stored) == due
  claim identical(db, State { ..old db, needs: db.needs, routines: db.routines })
  claim only_catches_up(old db, db, viewer.family_id)
  claim has_new_need(old db, db, viewer.family_id)

  plan = Plan {
    title: due.plan.title,
    notes: due.plan.notes,
    due: due.plan.next,
    tasks: due.plan.tasks,
  }

  need = planning.new_need(plan) catch _ {
    panic("a routine's steps were checked when it was saved")
  }

  later = due.moved_on() else panic("the clock is years short of the calendar's end")
  need_id = tx.new_id()
  if db.needs.has((viewer.family_id, need_id)) { panic("a new id is never in use") }
  access.put_need(edit db, viewer, need_id, Need { ..need, routine_id: id })
  access.put_routine(edit db, viewer, id, Routine { ..later, last_listed: due.plan.next })
  prove routine_rules.is_new_date(
    old db,
    db,
    viewer.family_id,
    db.needs.row((viewer.family_id, need_id)),
  )
}

// ## With nobody signed in

// This runs until the server stops.
pub fn answer_alarms() {
  jobs.when_due(database, db => db.alarms.times(it => it.rings), wake)
}

fn wake(edit db: State, edit tx: Tx, family_id: Str) {
  catch_up(edit db, edit tx, access.viewer_for_routines(db, family_id))
}

// This runs with every change, so a mutation that makes room doesn't have to remember it.
pub fn set_alarms(before: State, edit after: State) {
  var family_ids = Set.of(rows.changed_families(before, after))
  _ = after.routines.all_changes(before.routines, (key, _, _) => {
    family_ids.add(key.0)
    true
  })

  for family_id in family_ids {
    alarm = alarm_for(after, family_id)
    if alarm == after.alarms.get(family_id) { continue }
    if alarm is some(at) { after.alarms.put(family_id, at) } else { after.alarms.remove(family_id) }
  }
}

// When `catch_up` next has something to do. It goes by the rows alone, so it stays right if the
// clock is changed.
fn alarm_for(db: State, family_id: Str) -> Moment? {
  routines = db.routines.all().under(family_id).to_list()
  if routines.is_empty() { return none }
  needs = db.needs.all().under(family_id).to_list()
  under_way = origins(needs.map(((key, stored)) => (key.1, contents(stored))))
  routines
    .filter_map(((key, stored)) => {
      routine = contents(stored)
      if holds(under_way, key.1).is_empty() { routine.due_at() } else { routine.lapses_at() }
    })
    .min()
}
