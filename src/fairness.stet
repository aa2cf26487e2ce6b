// What it means for a family's suggestions to be right, in terms of the saved rows. Only claims use
// these. They repeat rounds.stet on purpose, so that one slip can't get into both.
import ./need { Need }
import ./rules
import ./state { Sibling, State }

// Each of the family's siblings once, and nobody else, in the order that they joined.
pub spec fn lists_the_siblings(db: State, family_id: Str, siblings: [(Text, Sibling)]) -> Bool {
  (every (id, sibling) in siblings {
    sibling.family_id == family_id and db.siblings.row(id) == sibling
  })
    and (every id: Text {
      if db.siblings.row(id) is some(sibling) and sibling.family_id == family_id {
        siblings.has((id, sibling))
      }
    })
    and every j in 0..siblings.size {
      every i in 0..j {
        siblings[i].0 != siblings[j].0 and siblings[i].1.joined <= siblings[j].1.joined
      }
    }
}

// Each of the family's needs, and no others.
pub spec fn lists_the_needs(db: State, family_id: Str, needs: [(Text, Need)]) -> Bool {
  (every (id, need) in needs {
    db.needs.row((family_id, id)) is some(stored) and rules.need_in(stored) == need
  })
    and every id: Text {
      if db.needs.row((family_id, id)) is some(stored) { needs.has((id, rules.need_in(stored))) }
    }
}

// An older need has a lower id.
pub spec fn is_oldest_first(needs: [(Text, Need)]) -> Bool {
  every j in 0..needs.size {
    every i in 0..j { needs[i].0 < needs[j].0 }
  }
}

pub spec fn is_most_urgent_first(needs: [(Text, Need)]) -> Bool {
  every j in 0..needs.size {
    every i in 0..j { comes_before(needs[i], needs[j]) }
  }
}

// The soonest date comes first, and needs with no date come last. The older of two wins a tie.
spec fn comes_before(first: (Text, Need), second: (Text, Need)) -> Bool {
  if first.1.due == second.1.due { return first.0 < second.0 }
  first.1.due is some(day) and (second.1.due is not some(other_day) or day < other_day)
}
