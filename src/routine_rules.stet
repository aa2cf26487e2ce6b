// The tests behind the rules about routines. They share no code with the mutations.
import ./state { State }

pub fn keeps_to_the_limit(after: State, family_id: Str) -> Bool {
  after.routines.count_under(family_id) <= 20
}

pub fn is_gone_with_its_family(db: State, family_id: Str) -> Bool {
  db.families.has(family_id) or db.routines.count_under(family_id) == 0
}
