// The heart of the app: who each step is suggested for. These are pure functions of plain values,
// and their claims are the brief's rules.

pub type Place = anywhere | in_person
pub type Minutes = Int where 1 <= it <= 1_440, "Enter from 1 to 1,440 minutes."

// A sibling, and the minutes that they had accepted or done before anything was shared out.
pub data Sharer { id: Text, is_nearby: Bool, minutes: Int }

// A step that nobody has accepted.
pub data Opening {
  need_id: Text,
  step_id: Int,
  minutes: Minutes,
  place: Place,
  passed_by: List<Text>,
}

// `sharer_id` is none if nobody could take the step.
pub data Suggestion { opening: Opening, sharer_id: Text? }

// Returns a suggestion for each opening, in the order that they were made.
pub fn share_out(sharers: [Sharer], openings: [Opening]) -> List<Suggestion> {
  claim is_shared_fairly(sharers, openings, result)

  // No step is suggested for someone who is too far away, or who has passed on it.
  claim every suggestion in result {
    if suggestion.sharer_id is some(id) {
      not suggestion.opening.passed_by.has(id) and any sharer in sharers {
        sharer.id == id and (sharer.is_nearby or suggestion.opening.place is :anywhere)
      }
    }
  }

  in_order =
    openings.filter(it => it.place is :in_person) + openings.filter(it => it.place is :anywhere)
  var suggestions = List<Suggestion>(), totals = sharers.map(sharer => sharer.minutes)
  for at, opening in in_order {
    invariant suggestions.map(it => it.opening) == in_order[..at]
    invariant totals.size == sharers.size
    invariant every i, sharer in sharers { totals[i] == running_total(sharer, suggestions) }
    invariant every i, made in suggestions { is_fair(sharers, suggestions[..i], made) }

    suggestion = Suggestion { opening, sharer_id: lightest(sharers, totals, opening) }
    totals = totals_after(sharers, totals, suggestion)
    suggestions.push(suggestion)
  }

  suggestions
}

// `totals` has a running total for each of the sharers.
pub fn totals_after(sharers: [Sharer], totals: [Int], suggestion: Suggestion) -> List<Int> {
  require totals.size == sharers.size

  List.filled_by(sharers.size, i => {
    totals[i] + if suggestion.sharer_id == sharers[i].id { suggestion.opening.minutes } else { 0 }
  })
}

// A tie goes to a distant sibling, since remote steps are all that they can be offered, and then to
// whoever comes first.
fn lightest(sharers: [Sharer], totals: [Int], opening: Opening) -> Text? {
  require totals.size == sharers.size
  claim match result {
    none => every sharer in sharers { not could_take(sharer, opening) }
    some(id) => any i, chosen in sharers {
      chosen.id == id and could_take(chosen, opening) and every j, other in sharers {
        if could_take(other, opening) {
          totals[i] < totals[j] or (totals[i] == totals[j] and wins_tie(sharers, i, j))
        }
      }
    }
  }

  var best: Size? = none
  for i, sharer in sharers {
    invariant if best is some(at) { at < i and could_take(sharers[at], opening) }
    invariant every j in 0..i {
      if could_take(sharers[j], opening) {
        best is some(at)
          and (totals[at] < totals[j] or (totals[at] == totals[j] and wins_tie(sharers, at, j)))
      }
    }

    if not is_eligible(sharer, opening) { continue }
    if best is some(rival)
        and (totals[rival], sharers[rival].is_nearby) <= (totals[i], sharer.is_nearby) {
      continue
    }

    best = i
  }

  sharers[try best].id
}

pub fn is_eligible(sharer: Sharer, opening: Opening) -> Bool {
  (opening.place is :anywhere or sharer.is_nearby) and not opening.passed_by.has(sharer.id)
}

// ## What the claims mean

// Every step is shared out once, the in-person ones first, and each goes to the lowest running
// total.
pub spec fn is_shared_fairly(sharers: [Sharer], openings: [Opening], made: [Suggestion]) -> Bool {
  made.map(it => it.opening)
      == openings.filter(it => it.place is :in_person)
        + openings.filter(it => it.place is :anywhere)
    and every i, suggestion in made { is_fair(sharers, made[..i], suggestion) }
}

spec fn running_total(sharer: Sharer, earlier: [Suggestion]) -> Int {
  sharer.minutes + earlier.sum(it => if it.sharer_id == sharer.id { it.opening.minutes } else { 0 })
}

spec fn could_take(sharer: Sharer, opening: Opening) -> Bool {
  (if opening.place is :in_person { sharer.is_nearby }) and not opening.passed_by.has(sharer.id)
}

// A step goes to someone who could take it, and nobody else who could has a lower running total, or
// an equal one and wins the tie. It goes to nobody only if nobody could.
spec fn is_fair(sharers: [Sharer], earlier: [Suggestion], suggestion: Suggestion) -> Bool {
  opening = suggestion.opening
  match suggestion.sharer_id {
    none => every sharer in sharers { not could_take(sharer, opening) }
    some(id) => any i, chosen in sharers {
      chosen.id == id and could_take(chosen, opening) and every j, other in sharers {
        if could_take(other, opening) {
          (own, others) = (running_total(chosen, earlier), running_total(other, earlier))
          own < others or (own == others and wins_tie(sharers, i, j))
        }
      }
    }
  }
}

// A distant sibling wins against one nearby, and otherwise whoever is listed first.
spec fn wins_tie(sharers: [Sharer], i: Int, j: Int) -> Bool {
  require 0 <= i < sharers.size, 0 <= j < sharers.size

  if sharers[i].is_nearby == sharers[j].is_nearby { i <= j } else { sharers[j].is_nearby }
}
