// Tells someone by mail when there's something new for them, since a sibling far away may not open
// the app for days. A mail has only a link, and nothing about the father.
import error
import json { Json }
import smtp
import server/backend { Tx, User }
import server/jobs
import server/mail
import server/private_rows { Private }
import ./account_mail
import ./mail_settings { Mailer }
import ./need { Need }
import ./rows { contents }
import ./state { database, State }

table Kind  | subject: Str {
  can_begin | "One of your steps can begin"
  suggested | "A step has been suggested for you"
  changed   | "A need has changed around one of your steps"
  lost      | "One of your steps has been released or called off"
  asking    | "Someone is asking to join your family"
}

Kind is Json

data Nudge { user_id: Text, kind: Kind }
Nudge is Json { is_saved = true }

data Nudges {}

Nudges is jobs.Queue {
  name = "nudges"
  Value = Nudge
}

// A request to join, which the family's organizer has yet to be mailed about.
data Request { family_id: Text, user_id: Text }
Request is Json { is_saved = true }

data Requests {}

Requests is jobs.Queue {
  name = "requests"
  Value = Request
}

export query is_wanted(user: User, db: State) -> Bool { not db.muted.has(user.id) }

export mutation set_wanted(user: User, edit db: State, is_on: Bool) {
  if is_on { db.muted.remove(user.id) } else { db.muted.put(user.id, true) }
}

// ## Deciding who to tell

// This runs with every change, so no mutation has to remember it.
pub fn queue_for_change(before: State, after: State, edit tx: Tx) {
  for family_id in rows.changed_families(before, after) {
    (was_ready, had_suggestion) =
      (ready_steps(before, family_id), with_suggestions(before, family_id))
    for step in ready_steps(after, family_id) {
      if not was_ready.has(step) { queue(edit tx, step.holder_id, :can_begin) }
    }

    // Someone who has yet to answer an earlier suggestion isn't told again.
    for id in with_suggestions(after, family_id) {
      if not had_suggestion.has(id) { queue(edit tx, id, :suggested) }
    }
  }

  // Nobody is told again while their notice stands.
  _ = after.needs.all_changes(before.needs, (_, was, now) => {
    had_notice = noticed(was)
    for id in noticed(now) {
      if not had_notice.has(id) { queue(edit tx, id, :changed) }
    }

    true
  })

  _ = after.losses.all_changes(before.losses, (key, _, now) => {
    if now is not none { queue(edit tx, key.1, :lost) }
    true
  })

  _ = after.newcomers.all_changes(before.newcomers, (user_id, _, now) => {
    if now is some(newcomer) { queue_request(after, edit tx, newcomer.family_id, user_id) }
    true
  })
}

// The day counts from when the last mail went, and a family has only one waiting at a time. So
// mails that the relay has held up can't arrive together.
fn queue_request(db: State, edit tx: Tx, family_id: Str, user_id: Str) {
  is_too_soon = db.announced.get((family_id, user_id)) is some(sent) and tx.now < sent + 24h
  if not is_too_soon and Requests {}.count_for(tx, family_id) == 0 {
    Requests {}.add(edit tx, family_id, Request { family_id, user_id })
  }
}

// Nobody is told of their own doing, and nobody has two of a kind waiting to be sent.
fn queue(edit tx: Tx, user_id: Str, kind: Kind) {
  owner: Text = "{user_id} {kind.name}"
  if user_id != tx.user_id and Nudges {}.count_for(tx, owner) == 0 {
    Nudges {}.add(edit tx, owner, Nudge { user_id, kind })
  }
}

data ReadyStep { need_id: Text, step_id: Int, holder_id: Text }

fn ready_steps(db: State, family_id: Str) -> List<ReadyStep> {
  db.needs.all().under(family_id).to_list().filter_map(((key, stored)) => {
    need = contents(stored)
    next = try need.steps.first_where(step => not step.is_done())
    ReadyStep { need_id: key.1, step_id: next.task.id, holder_id: try next.holder() }
  })
}

// The siblings who have a suggestion to answer.
fn with_suggestions(db: State, family_id: Str) -> Set<Text> {
  round = contents(db.rounds.get(family_id) else return Set())
  suggested_for =
    Map.of(round.suggestions, it => ((it.opening.need_id, it.opening.step_id), it.sharer_id))
  Set.of(db.needs.all().under(family_id).to_list().flat_map(((key, stored)) => {
    contents(stored).steps
      .filter(step => step.progress is :open)
      .filter_map(step => try suggested_for.get((key.1, step.task.id)))
  }))
}

// The siblings who have a notice in this need.
fn noticed(row: Private<Need>?) -> List<Text> {
  stored = row else return []
  contents(stored).notices.map(notice => notice.sibling_id)
}

// ## Sending

// These two run until the server stops. `account_mail.send_links` logs what's wrong with the
// settings.
pub fn send_all() {
  (mailer, site_url) = account_mail.read_settings() catch _ { return }
  Nudges {}.run_calls(
    database,
    :one_peer,
    job => _ = send(mailer, site_url, job.value, job.idempotency_key),
  )
}

pub fn send_requests() {
  (mailer, site_url) = account_mail.read_settings() catch _ { return }
  Requests {}.run(
    database,
    :one_peer,
    job => {
      family = database.state().families.get(job.value.family_id) else return false
      nudge = Nudge { user_id: family.organizer_id, kind: :asking }
      send(mailer, site_url, nudge, job.idempotency_key)
    },
    (edit db, edit tx, request, was_sent) => {
      if was_sent and db.families.has(request.family_id) {
        db.announced.put((request.family_id, request.user_id), tx.now)
      }
    },
  )
}

// Returns false if they want no mail, or have left.
fn send(mailer: Mailer, site_url: Href, nudge: Nudge, key: Str) -> Bool {
  db = database.state()
  if db.muted.has(nudge.user_id) or not db.siblings.has(nudge.user_id) { return false }
  member = database.members().get(nudge.user_id) else return false
  address =
    smtp.Address.parse_international(member.name) else fail jobs.give_up(error.other("bad address"))
  (home, account): (Href, Href) = ("{site_url}/", "{site_url}/account")
  message = smtp.Mail {
    sender: smtp.Mailbox { name: "The Far Sibling's Share", address: mailer.sender },
    to: [smtp.Mailbox { name: "", address }],
    subject: nudge.kind.subject,
    text: "{nudge.kind.subject}. Have a look:\n{home}\n\nTo stop these emails:\n{account}\n",
  }

  with mail.Transport = mailer.relay { jobs.require_sent(mail.try_send(key, message)) }
  true
}
