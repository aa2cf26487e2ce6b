// Keeps a family's suggestions up to date. They're saved, and not worked out for each screen, so
// that accepting one, which changes nobody's running total, doesn't reshuffle the rest.
import ./access { Viewer }
import ./fairness
import ./need { Need, Step }
import ./sharing { Opening, Sharer }
import ./state { Round, Sibling, State }

// Shares out again every step that nobody has accepted. Call it after any change to the steps, the
// siblings or their totals.
pub fn renew(edit db: State, viewer: Viewer) {
  claim identical(db, State { ..old db, rounds: db.rounds })
  claim db.rounds.differs_only_at(old db.rounds, viewer.family_id)
  claim db.rounds.row(viewer.family_id)?.owner == viewer.family_id
  claim fairness.is_fresh(db, viewer.family_id)

  (siblings, needs) = (access.siblings(db, viewer), by_urgency(access.needs(db, viewer)))
  latest = new_round(siblings, needs, access.family(db, viewer).tally_began)
  access.put_round(edit db, viewer, latest)
  prove fairness.lists_the_siblings(db, viewer.family_id, siblings)
  prove fairness.lists_the_needs(db, viewer.family_id, needs)
  prove fairness.is_made_from(db, viewer.family_id, siblings, needs)
}

// The order of the siblings settles ties, and the needs are shared out in theirs.
pub fn new_round(
  siblings: [(Text, Sibling)],
  needs: [(Text, Need)],
  tally_began: Moment?,
) -> Round {
  claim fairness.is_right(result, siblings, needs, tally_began)

  counted = counted_steps(needs, tally_began)
  sharers = siblings.map(((id, sibling)) => {
    Sharer { id, is_nearby: sibling.lives is :nearby, minutes: total_of(counted, id) }
  })

  suggestions = sharing.share_out(sharers, openings(needs))
  Round { sharers, suggestions }
}

fn total_of(steps: [Step], id: Str) -> Int { minutes(steps.filter(step => step.holder() == id)) }

// The soonest date comes first, and needs with no date come last. The rest stay as they were.
pub fn by_urgency(needs: [(Text, Need)]) -> List<(Text, Need)> {
  claim is_permutation(result, needs)
  claim if fairness.is_oldest_first(needs) { fairness.is_most_urgent_first(result) }

  var dated = needs.filter(((_, need)) => need.due is not none)
  undated = needs.filter(((_, need)) => need.due is none)
  prove if fairness.is_oldest_first(needs) { fairness.is_oldest_first(dated) }
  prove if fairness.is_oldest_first(needs) { fairness.is_oldest_first(undated) }
  prove if fairness.is_oldest_first(needs) { fairness.is_most_urgent_first(undated) }
  dated.sort_by(((_, need)) => need.due else never)
  prove if fairness.is_oldest_first(needs) { fairness.is_most_urgent_first(dated) }
  dated + undated
}

// The steps that count toward their holders' totals.
pub fn counted_steps(needs: [(Text, Need)], tally_began: Moment?) -> List<Step> {
  claim every id: Text {
    result.sum(step => if step.holder() == id { Int(step.task.minutes) } else { 0 })
      == fairness.true_total(needs, id, tally_began)
  }

  needs.flat_map(((_, need)) => need.steps.filter(step => counts(step, tally_began)))
}

fn counts(step: Step, tally_began: Moment?) -> Bool {
  match step.progress {
    :open => false
    :accepted(_) => true
    :done(completion) => tally_began is not some(began) or completion.at >= began
  }
}

pub fn minutes(steps: [Step]) -> Int { steps.sum(step => Int(step.task.minutes)) }

pub fn openings(needs: [(Text, Need)]) -> List<Opening> {
  claim result == fairness.open_steps(needs)

  needs.flat_map(((need_id, need)) => need.steps.filter_map(step => opening(need_id, step)))
}

fn opening(need_id: Str, step: Step) -> Opening? {
  if step.progress is not :open { return none }
  (task, passed_by) = (step.task, step.passed_by)
  Opening { need_id, step_id: task.id, minutes: task.minutes, place: task.place, passed_by }
}

// Who a step was suggested for in this round. It may have been accepted since.
pub fn suggested_for(round: Round, need_id: Str, step_id: Int) -> Text? {
  found = round.suggestions.first_where(
    it => it.opening.step_id == step_id and it.opening.need_id == need_id
  )
  (try found).sharer_id
}
