// Telling a sibling that a need's title, notes or date have changed around a step that they have to
// do. Each need keeps its own notices, and only this file changes them. `Notice`, in need.stet, has
// an example.
import calls { Seen }
import server/backend { User }
import ./access
import ./need { Details, Need, Notice }
import ./needs
import ./rules
import ./state { State }

// ## Raising and dropping them

// Returns the need that `editor` has turned `was` into, with a notice for each of those who have to
// be told. A notice goes once it has nothing left to say.
pub fn after_edit(was: Need, now: Need, editor: Str) -> Need {
  claim identical(result, Need { ..now, notices: result.notices })
  claim every step in now.steps {
    if step.progress is :accepted(by) and (by != editor or was.details() == now.details()) {
      rules.is_told(by, was, result)
    }
  }

  claim rules.keeps_holders_told(editor, was, result)

  (before, after) = (was.details(), now.details())
  kept = was.notices.map(notice => if notice.sibling_id == editor {
    Notice { ..notice, known: with_own_edit(notice.known, before, after) }
  } else {
    notice
  })

  raised = on_duty(now)
    .filter(id => id != editor and not was.notices.any(it => it.sibling_id == id))
    .map(id => Notice { sibling_id: id, earlier: before, known: before })
  notices = (kept + raised).filter(it => it.earlier != after or it.known != after)
  prove every step in now.steps {
    if step.progress is :accepted(by) and (by != editor or before == after) {
      rules.is_told(by, was, Need { ..now, notices })
    }
  }

  after_step_change(Need { ..now, notices })
}

// Drops the notice of anyone who has no step left to do. Call it after any change that can end a
// duty.
pub fn after_step_change(take need: Need) -> Need {
  claim identical(result, Need { ..need, notices: result.notices })
  claim every was: Need {
    if rules.keeps_notices(was, need) { rules.keeps_notices(was, result) }
  }

  Need { ..need, notices: need.notices.filter(it => need.has_duty(it.sibling_id)) }
}

// The sibling agrees to the need as it stands, by "Got it" or by taking on one of its steps.
pub fn answer(edit need: Need, sibling_id: Str) {
  need.notices = need.notices.filter(it => it.sibling_id != sibling_id)
}

// Everyone who has a step to do, once each.
fn on_duty(need: Need) -> List<Text> {
  claim every step in need.steps { step.progress is not :accepted(by) or result.has(by) }

  Set.of(need.steps.filter(step => not step.is_done()).filter_map(step => step.holder())).keys()
}

fn with_own_edit(known: Details, before: Details, after: Details) -> Details {
  Details {
    title: if after.title == before.title { known.title } else { after.title },
    notes: if after.notes == before.notes { known.notes } else { after.notes },
    due: if after.due == before.due { known.due } else { after.due },
  }
}

// ## Showing them

// A notice as the page is sent it. The page shows the values that differ.
pub data NoticeCard { key need_id: Text, earlier: Details, present: Details }

// A value that's back as it was is still news to someone who had changed it themselves meanwhile,
// so they're shown what they wrote.
pub fn card_for(sibling_id: Str, need_id: Str, need: Need) -> NoticeCard? {
  claim is_shown(sibling_id, need_id, need, result)

  Notice { earlier, known, .. } = try need.notices.first_where(it => it.sibling_id == sibling_id)
  present = need.details()
  shown = Details {
    title: if earlier.title == present.title { known.title } else { earlier.title },
    notes: if earlier.notes == present.notes { known.notes } else { earlier.notes },
    due: if earlier.due == present.due { known.due } else { earlier.due },
  }

  NoticeCard { need_id, earlier: shown, present }
}

// This is "Got it". It moves no total, so the suggestions stay as they are.
export mutation acknowledge(user: User, edit db: State, need_id: Text, seen: Seen<Details>) {
  claim if succeeds { rules.details_of(old db, user.id, need_id) == seen.value }
  claim if succeeds {
    every key: (Text, Text) {
      rules.tells_holders(user.id, (old db).needs.row(key), db.needs.row(key))
    }
  }

  viewer = access.viewer_for(db, user)
  var need = access.need(db, viewer, need_id)
  needs.check_details(need, seen)
  answer(edit need, viewer.id)
  access.put_need(edit db, viewer, need_id, need)
}

// ## What the claims mean

// There's a card exactly if this sibling has a notice, and it's made from theirs.
pub spec fn is_shown(sibling_id: Str, need_id: Str, need: Need, card: NoticeCard?) -> Bool {
  shown = card else return every saved in need.notices { saved.sibling_id != sibling_id }
  shown.need_id == need_id
    and shown.present == rules.details_in(need)
    and any saved in need.notices {
      saved.sibling_id == sibling_id
        and gives(shown.earlier.title, saved.earlier.title, saved.known.title, need.title)
        and gives(shown.earlier.notes, saved.earlier.notes, saved.known.notes, need.notes)
        and gives(shown.earlier.due, saved.earlier.due, saved.known.due, need.due)
    }
}

// A value that differs is given as it first was, and none that's news passes for unchanged.
spec fn gives<T: Equal>(shown: T, earlier: T, known: T, present: T) -> Bool {
  (shown == earlier or (earlier == present and shown == known))
    and (known == present or shown != present)
}
