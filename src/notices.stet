// Telling a sibling that a need's title, notes or date have changed around a step that they have to
// do. Each need keeps its own notices, and drops one with that sibling's last step.
import calls { Seen }
import server/backend { User }
import ./access
import ./need { Details, Need, Notice }
import ./needs
import ./state { State }

// The notices that stand once `editor` has turned `was` into `now`.
pub fn after_edit(was: Need, now: Need, editor: Str) -> List<Notice> {
  (before, after) = (was.details(), now.details())
  var notices = was.notices.map(notice => if notice.sibling_id == editor {
    Notice { ..notice, known: with_own_edit(notice.known, before, after) }
  } else {
    notice
  })

  for step in now.steps {
    if step.progress is :accepted(by)
        and by != editor
        and not notices.any(it => it.sibling_id == by) {
      notices.push(Notice { sibling_id: by, earlier: before, known: before })
    }
  }

  notices.filter(it => now.has_duty(it.sibling_id) and (it.earlier != after or it.known != after))
}

fn with_own_edit(known: Details, before: Details, after: Details) -> Details {
  Details {
    title: if after.title == before.title { known.title } else { after.title },
    notes: if after.notes == before.notes { known.notes } else { after.notes },
    due: if after.due == before.due { known.due } else { after.due },
  }
}

// A notice as the page is sent it. The page shows the values that differ.
pub data NoticeCard { key need_id: Text, earlier: Details, present: Details }

// A value that's back as it was is still news to someone who had changed it themselves meanwhile.
pub fn card_for(sibling_id: Str, need_id: Str, need: Need) -> NoticeCard? {
  Notice { earlier, known, .. } = try need.notices.first_where(it => it.sibling_id == sibling_id)
  present = need.details()
  shown = Details {
    title: if earlier.title == present.title { known.title } else { earlier.title },
    notes: if earlier.notes == present.notes { known.notes } else { earlier.notes },
    due: if earlier.due == present.due { known.due } else { earlier.due },
  }

  NoticeCard { need_id, earlier: shown, present }
}

// This is "Got it". It moves no total, so the suggestions stay as they are.
export mutation acknowledge(user: User, edit db: State, need_id: Text, seen: Seen<Details>) {
  viewer = access.viewer_for(db, user)
  saved = access.need(db, viewer, need_id)
  needs.check_details(saved, seen)
  notices = saved.notices.filter(it => it.sibling_id != viewer.id)
  access.put_need(edit db, viewer, need_id, Need { ..saved, notices })
}
