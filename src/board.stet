// The whole list of needs.
import fields
import server/backend { User }
import ./access { Viewer }
import ./account
import ./cards { NeedCard }
import ./eligibility
import ./need { Need }
import ./rounds
import ./state { State }

pub data Board { father: Text, under_way: List<NeedCard> }

export query under_way(user: User, db: State) -> Board {
  claim if succeeds and eligibility.is_valid(db) {
    every card in result.under_way { cards.suggests_only_the_able(db, user.id, card) }
  }

  viewer = access.viewer_for(db, user)
  listed = cards.unfinished(db, viewer)
  prove every card in listed {
    if eligibility.is_valid(db) { cards.suggests_only_the_able(db, user.id, card) }
  } by {
    cards.shown_suggestions_are_sound(db, viewer, card)
  }

  Board { father: access.family(db, viewer).father, under_way: listed }
}

// `ended` is when its last step was done.
pub data FinishedNeed {
  id: Text,
  title: Text,
  helpers: Text,
  minutes: Int,
  ended: Moment,
  is_called_off: Bool,
  is_from_routine: Bool,
}

pub FinishedNeed is fields.Fields

export query finished(user: User, db: State) -> List<FinishedNeed> {
  viewer = access.viewer_for(db, user)
  access.needs(db, viewer).filter_map(((id, need)) => summary(db, viewer, id, need))
}

// Returns none for a need that's under way.
fn summary(db: State, viewer: Viewer, id: Str, need: Need) -> FinishedNeed? {
  :done(last) = (try need.steps.last()).progress else return none
  var names = List<Text>()
  for helper_id in Set.of(need.steps.filter_map(step => step.holder())) {
    names.push(account.name_in(db, viewer.family_id, helper_id))
  }

  FinishedNeed {
    id,
    title: need.title,
    helpers: names.join(", "),
    minutes: rounds.minutes(need.steps),
    ended: last.at,
    is_called_off: need.is_called_off,
    is_from_routine: need.routine_id is not none,
  }
}
