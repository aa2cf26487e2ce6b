// What has changed around a step that the reader has accepted.
import calls
import locale
import time
import ../../src/notices { NoticeCard }

pub view Notice(notice: NoticeCard) {
  live decision = calls.deciding_on(notice.present)
  live title = notice.present.title
  NoticeCard { need_id, earlier, present } = notice

  <div class="card stack notice" role="group" aria-label="Changes to {@title}">
    <h2><a href="/needs/{need_id}">{@title}</a> " has changed around your step"</h2>
    <dl>
      if earlier.title != present.title {
        <Change label="Title" earlier={earlier.title} present={present.title}/>
      }
      if earlier.due != present.due {
        <Change label="Needed by" earlier={day_text(earlier.due)} present={day_text(present.due)}/>
      }
      if earlier.notes != present.notes {
        <Change
          label="Notes"
          earlier={notes_text(earlier.notes)}
          present={notes_text(present.notes)}
        />
      }
    </dl>
    <div>
      <button
        aria-label="Got it: {@title}"
        on.click={await Server.notices.acknowledge(notice.need_id, @decision.seen)}
      >
        "Got it"
      </button>
    </div>
  </div>
}

view Change(label: Str, earlier: Str, present: Str) {
  <div>
    <dt>{label}</dt>
    <dd class="muted"><span>"Was"</span><span class="value">{earlier}</span></dd>
    <dd><span class="muted">"Now"</span><strong class="value">{present}</strong></dd>
  </div>
}

fn day_text(due: time.Date?) -> Text {
  if due is some(day) { locale.date(day, :long) } else { "No date" }
}

fn notes_text(notes: Str) -> Text {
  if notes.is_blank() { "No notes" } else { notes }
}
