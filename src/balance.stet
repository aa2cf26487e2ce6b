// Everyone's totals, and the reason for each suggestion.
import server/backend { Tx, User }
import ./access { Viewer }
import ./cards { Person }
import ./eligibility
import ./need { Need, Step }
import ./rounds
import ./sharing { Opening, Place, Sharer, Suggestion }
import ./state { Family, Lives, State }

// A sibling's minutes. `in_person` is the part of `done` and `accepted` that takes being there.
pub data Load {
  key id: Text,
  person: Person,
  lives: Lives,
  done: Int,
  accepted: Int,
  suggested: Int,
  in_person: Int,
}

export query loads(user: User, db: State) -> List<Load> {
  viewer = access.viewer_for(db, user)
  needs = access.needs(db, viewer)
  counted = rounds.counted_steps(needs, access.family(db, viewer).tally_began)
  waiting =
    access.round(db, viewer).suggestions.filter(it => step_for(needs, it.opening).holder() is none)
  access.siblings(db, viewer).map(((id, sibling)) => {
    held = counted.filter(step => step.holder() == id)
    Load {
      id,
      person: cards.person(db, viewer, id),
      lives: sibling.lives,
      done: rounds.minutes(held.filter(step => step.is_done())),
      accepted: rounds.minutes(held.filter(step => not step.is_done())),
      suggested: waiting.filter(it => it.sharer_id == id).sum(it => Int(it.opening.minutes)),
      in_person: rounds.minutes(held.filter(step => step.task.place is :in_person)),
    }
  })
}

// Stops counting the work that's been finished so far, as after a hard month or when someone joins
// late. The steps themselves are kept, so `count_everything` undoes it.
export mutation start_fresh_tally(user: User, edit db: State, edit tx: Tx) {
  organizer = access.organizer_for(db, user)
  count_from(edit db, organizer, after_all_finished(access.needs(db, organizer), tx.now))
}

// That's `now`, unless a step was finished in this millisecond, or the clock has been set back.
fn after_all_finished(needs: [(Text, Need)], now: Moment) -> Moment {
  var moment = now
  for (_, need) in needs {
    for step in need.steps {
      if step.progress is :done(completion) { moment = max(moment, completion.at + 1ms) }
    }
  }

  moment
}

export mutation count_everything(user: User, edit db: State) {
  count_from(edit db, access.organizer_for(db, user), none)
}

fn count_from(edit db: State, organizer: Viewer, tally_began: Moment?) {
  db.families.put(organizer.family_id, Family { ..access.family(db, organizer), tally_began })
  rounds.renew(edit db, organizer)
}

pub type Verdict = chosen | in_the_running | too_far | passed

// Where a sibling stood just before a suggestion was made.
pub data Standing { person: Person, minutes: Int, verdict: Verdict }

// One suggestion. `id` is that of its step's card.
pub data Turn {
  key id: Text,
  need_id: Text,
  need_title: Text,
  title: Text,
  place: Place,
  minutes: Int,
  standings: List<Standing>,
  is_accepted: Bool,
}

// The latest round, in the order that it was shared out.
export query turns(user: User, db: State) -> List<Turn> {
  claim if succeeds and eligibility.is_valid(db) {
    db.siblings.row(user.id) is some(reader)
      and every shown in result { suggests_no_trip(db, reader.family_id, user.id, shown) }
  }

  replay(db, access.viewer_for(db, user))
}

// Whoever is shown as chosen for an in-person step lives nearby.
spec fn suggests_no_trip(db: State, family_id: Str, user_id: Str, shown: Turn) -> Bool {
  every standing in shown.standings {
    if shown.place is :in_person and standing.verdict is :chosen {
      any id: Text {
        cards.names(db, family_id, user_id, standing.person, id)
          and db.siblings.row(id)?.lives == :nearby
      }
    }
  }
}

pub fn replay(db: State, viewer: Viewer) -> List<Turn> {
  claim if eligibility.is_within_reach(db, viewer.family_id) {
    every shown in result { suggests_no_trip(db, viewer.family_id, viewer.id, shown) }
  }

  (needs, round) = (access.needs(db, viewer), access.round(db, viewer))
  var replayed = List<Turn>(), totals = round.sharers.map(sharer => sharer.minutes)
  for suggestion in round.suggestions {
    standings = List.filled_by(totals.size, i => Standing {
      person: cards.person(db, viewer, round.sharers[i].id),
      minutes: totals[i],
      verdict: verdict(round.sharers[i], suggestion),
    })

    replayed.push(turn(needs, suggestion.opening, standings))
    totals = sharing.totals_after(round.sharers, totals, suggestion)
  }

  replayed
}

fn turn(needs: [(Text, Need)], opening: Opening, take standings: List<Standing>) -> Turn {
  step = step_for(needs, opening)
  Turn {
    id: cards.step_id(opening.need_id, step),
    need_id: opening.need_id,
    need_title: need_for(needs, opening).title,
    title: step.task.title,
    place: opening.place,
    minutes: opening.minutes,
    standings,
    is_accepted: step.holder() is not none,
  }
}

fn verdict(sharer: Sharer, suggestion: Suggestion) -> Verdict {
  if suggestion.sharer_id == sharer.id { return :chosen }
  if sharing.is_eligible(sharer, suggestion.opening) { return :in_the_running }
  if suggestion.opening.passed_by.has(sharer.id) { :passed } else { :too_far }
}

fn need_for(needs: [(Text, Need)], opening: Opening) -> read Need {
  from needs

  needs.first_where(((id, _)) => id == opening.need_id)?.1
    else panic("removing a need renews the round")
}

fn step_for(needs: [(Text, Need)], opening: Opening) -> Step {
  need_for(needs, opening).steps.first_where(step => step.task.id == opening.step_id)
    else panic("removing a step renews the round")
}
