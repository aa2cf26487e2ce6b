// Reading the saved rows for what runs with every change, where there's no Viewer: the mail, the
// alarms and State.rules. An edit here changes all three.
import server/private_rows { Private }
import ./state { State }

// This opens any family's row, so a claim in main.stet keeps queries and mutations from using it.
pub fn contents<T: Owned + Copy>(stored: Private<T>) -> T {
  stored.read(private_rows.read_as(stored.owner)) else panic("an owner can read its own row")
}

// The families whose needs, suggestions, siblings or tally a change has touched.
pub fn changed_families(before: State, after: State) -> List<Text> {
  var ids = List<Text>()
  _ = after.rounds.all_changes(before.rounds, (id, _, _) => note(edit ids, id))
  _ = after.needs.all_changes(before.needs, (key, _, _) => note(edit ids, key.0))
  _ = after.families.all_changes(before.families, (id, was, now) => {
    was?.tally_began == now?.tally_began or note(edit ids, id)
  })

  _ = after.siblings.all_changes(before.siblings, (_, was, now) => {
    note(edit ids, was?.family_id else now?.family_id else "")
  })

  ids
}

// Returns true, so that the walk goes on.
fn note(edit ids: List<Text>, id: Str) -> Bool {
  if not ids.has(id) { ids.push(id) }
  true
}
