// What the server saves, and the rules that it follows. Rows are held in memory, and each change is
// synced to a log on disk before the reply is sent.
import server/members
import server/private_rows { Private }
import server/saved_state
import server/store
import ./appearing
import ./eligibility
import ./fairness
import ./need { Need, Title }
import ./nudges
import ./round_rules
import ./routine { Routine }
import ./routine_rules
import ./rows { contents }
import ./rules
import ./sharing { Sharer, Suggestion }

// A form shows the message that follows each `where`.
pub type UserName = Text
  where not it.is_blank() and it.char_count() <= 40, "Enter a name of up to 40 characters."

// `father` is what the siblings call him, and `invitation` is the code in the link to join them.
// Work that was finished before `tally_began` no longer counts toward anyone's total.
pub data Family {
  father: UserName,
  organizer_id: Text,
  invitation: Text,
  tally_began: Moment? = none,
}

pub data FamilyIndexes { invitation: store.Index<Text> }

pub FamilyIndexes is store.Indexes<Text, Family> {
  fn add_keys(edit self, _id: Text, family: Family) { @invitation.add_unique(family.invitation) }
}

pub type Lives = nearby | far

pub data Sibling { family_id: Text, lives: Lives, joined: Moment }
pub data SiblingIndexes { family: store.Index<Text> }

pub SiblingIndexes is store.Indexes<Text, Sibling> {
  fn add_keys(edit self, _id: Text, sibling: Sibling) { @family.add(sibling.family_id) }
}

// Someone who is waiting to be let in. Anyone can take any name, so the organizer also gets their
// confirmed address.
pub data Newcomer { family_id: Text, email: Text }
pub data NewcomerIndexes { family: store.Index<Text> }

pub NewcomerIndexes is store.Indexes<Text, Newcomer> {
  fn add_keys(edit self, _id: Text, newcomer: Newcomer) { @family.add(newcomer.family_id) }
}

// The latest sharing-out: where everyone's total stood, and the suggestions in the order made.
pub data Round { sharers: List<Sharer>, suggestions: List<Suggestion> }

pub type Cause = released | called_off

// A step that someone else took from a sibling, worded as it was then. A later loss has a later id.
pub data Loss { id: Text, need_title: Title, step_title: Title, cause: Cause }

// The ids of the family, the sibling, the need and the step.
pub type LossKey = (Text, Text, Text, Int)

pub data AlarmIndexes { rings: store.Due }

pub AlarmIndexes is store.Indexes<Text, Moment> {
  fn add_keys(edit self, _family_id: Text, at: Moment) { @rings.add(at) }
}

pub type State {
  // These five are by user id.
  pub names: store.Table<Text, UserName> = store.Table(),
  pub earlier_names: store.Table<Text, UserName> = store.Table(),  // See account.name_in.
  pub muted: store.Table<Text, Bool> = store.Table(),  // Those who want no mail have a row.
  pub siblings: store.Table<Text, Sibling, store.InMemory, SiblingIndexes> = store.Table(),
  pub newcomers: store.Table<Text, Newcomer, store.InMemory, NewcomerIndexes> = store.Table(),

  pub families: store.Table<Text, Family, store.InMemory, FamilyIndexes> = store.Table(),

  // By family and user id: the name that they had when they last left that family.
  pub parting_names: store.Table<(Text, Text), UserName> = store.Table(),

  // By family and user id: when the family was last mailed about that user's asking to join.
  pub announced: store.Table<(Text, Text), Moment> = store.Table(),

  // By family and id. These tell of the father's health and money, so only his family can read
  // them.
  pub needs: store.Table<(Text, Text), Private<Need>> = store.Table(),
  pub routines: store.Table<(Text, Text), Private<Routine>> = store.Table(),
  pub rounds: store.Table<Text, Private<Round>> = store.Table(),  // by family

  // These are kept apart from the needs, which may have gone.
  pub losses: store.Table<LossKey, Private<Loss>> = store.Table(),

  // By family: when one of its routines' dates next has to appear or be dropped.
  pub alarms: store.Table<Text, Moment, store.InMemory, AlarmIndexes> = store.Table(),
}

pub State is store.Tables

pub const database = saved_state.Database<State>.new()

// Users sign in with an email address that they've shown is theirs. Their session is in a cookie.
pub const store_options: saved_state.Options = saved_state.Options {
  members: members.Options { token_transport: :cookie, names: :confirmed_emails },
}

pub State is saved_state.Stored {
  keeps_members = true
  keeps_jobs = true

  fn add_to_change(before: State, edit after: State, edit tx: saved_state.Tx) {
    nudges.queue_for_change(before, after, edit tx)
    appearing.set_alarms(before, edit after)
  }

  // This runs after every change, whichever mutation, job or sign-up made it. If a rule is broken,
  // nothing is saved.
  fn rules(before: State, after: State, edit tx: saved_state.Tx) {
    // A new table won't compile until it's listed here, as a reminder to give it rules.
    State {
      names: _,
      earlier_names: _,
      muted: _,
      siblings: _,
      newcomers: _,
      families: _,
      parting_names: _,
      announced: _,
      needs: _,
      routines: _,
      rounds: _,
      losses: _,
      alarms: _,
    } = after

    check_people(before, after, edit tx)
    check_needs(before, after, edit tx)
    check_routines(before, after, edit tx)
    check_duties(before, after, edit tx)
    check_passes(before, after, edit tx)
    check_notices(before, after, edit tx)
    check_losses(before, after, edit tx)
    check_suggestions(before, after, edit tx)

    // These are only proved, and never run.
    if not tx.skips_proof {
      // Someone who has left keeps their name. To check that would mean visiting each family.
      proved require rules.keeps_names_of_the_gone(before, after)

      // "A routine's date goes on the list once" compares each need with earlier changes, and this
      // with the rest of its own.
      proved require routine_rules.adds_no_date_twice(before, after)

      // These say what `check_suggestions` checks, and also cover ties and the order of the steps.
      proved require fairness.keeps_rounds_right(before, after)
      proof eligibility.stays_valid(before, after)
      proved require if eligibility.is_valid(before) { eligibility.is_valid(after) }
    }
  }

  // These are true of all the rows, so a release also tests them on the ones that it starts with.
  fn invariants(before: State, after: State, edit checks: saved_state.Checks) {
    has_organizer = after.families.all_changes(before.families, (id, _, _) => {
      rules.has_its_organizer(after, id)
    })

    keeps_organizer = after.siblings.all_old_rows(before.siblings, sibling => {
      rules.has_its_organizer(after, sibling.family_id)
    })

    checks.guard_rule(
      "a family's organizer is one of its siblings",
      has_organizer and keeps_organizer,
    )
  }
}

// ## The rules, by subject
// Each is checked on every save. A `keeps_rule`, which `proved require` follows, is also proved of
// every mutation and job, and a `guard_rule` isn't. In each subject the proved ones come first.

fn check_people(before: State, after: State, edit tx: saved_state.Tx) {
  user = tx.user_id

  own_name = tx.keeps_rule(
    "nobody sets someone else's name",
    after.names.all_changes(before.names, (id, _, _) => id == user),
  )
  proved require own_name

  own_mail = tx.keeps_rule(
    "nobody turns off someone else's mail",
    after.muted.all_changes(before.muted, (id, _, _) => id == user),
  )
  proved require own_mail

  by_organizer = tx.keeps_rule(
    "only its organizer changes a family",
    after.families.all_changes(before.families, (_, was, now) => {
      (was?.organizer_id else now?.organizer_id else "") == user
    }),
  )
  proved require by_organizer

  asks_for_self = tx.keeps_rule(
    "nobody asks to join for someone else",
    after.newcomers.all_changes(before.newcomers, (id, _, now) => now is none or id == user),
  )
  proved require asks_for_self

  organizer_decides = tx.keeps_rule(
    "only the organizer says who is in, and who lives nearby",
    after.siblings.all_changes(before.siblings, (id, was, now) => {
      rules.may_change_sibling(before, user, id, was, now)
    }),
  )
  proved require organizer_decides

  tx.guard_rule(
    "the siblings stay in the order that they joined",
    after.siblings.all_changes(before.siblings, (_, was, now) => {
      rules.keeps_order_of_joining(before, was, now)
    }),
  )
}

fn check_needs(before: State, after: State, edit tx: saved_state.Tx) {
  user = tx.user_id

  by_sibling = tx.keeps_rule(
    "only a family's siblings change its needs, unless a date appears",
    after.needs.all_changes(before.needs, (key, was, now) => {
      appears = was is none and routine_rules.is_new_date(before, after, key.0, now)
      (appears or rules.is_sibling(before, user, key.0)) and (now is none or now?.owner == key.0)
    }),
  )
  proved require by_sibling

  ids_differ = tx.keeps_rule(
    "no two steps of a need have the same id",
    after.needs.all_changes(before.needs, (_, was, now) => {
      rules.keeps_ids_distinct(rules.steps_in(was), rules.steps_in(now))
    }),
  )
  proved require ids_differ

  tx.guard_rule(
    "no change puts a fifty-first need under way",
    after.needs.all_changes(before.needs, (key, was, now) => {
      rules.keeps_to_the_limit(after, key.0, was, now)
    }),
  )
}

fn check_routines(before: State, after: State, edit tx: saved_state.Tx) {
  (user, clock) = (tx.user_id, tx.now)

  by_sibling = tx.keeps_rule(
    "only a family's siblings change its routines, apart from moving on",
    after.routines.all_changes(before.routines, (key, was, now) => {
      (rules.is_sibling(before, user, key.0) or routine_rules.only_moves_on(was, now))
        and (now is none or now?.owner == key.0)
    }),
  )
  proved require by_sibling

  dates_remembered = after.routines.all_changes(before.routines, (_, was, now) => {
    routine_rules.remembers_its_dates(was, now)
  })

  listed_once = tx.keeps_rule(
    "a routine's date goes on the list once",
    dates_remembered and after.needs.all_changes(before.needs, (key, was, now) => {
      routine_rules.is_truly_marked(before, after, key.0, was, now)
    }),
  )
  proved require listed_once

  no_routine_changed = after.routines.all_changes(before.routines, (_, _, _) => false)
  only_adds = tx.keeps_rule(
    "a routine only adds needs, whose steps are open",
    no_routine_changed or after.needs.all_changes(before.needs, (key, was, now) => {
      not after.families.has(key.0)
        or (was is none and routine_rules.is_new_date(before, after, key.0, now))
    }),
  )
  proved require only_adds

  tx.guard_rule(
    "a date appears only when it's due, and isn't held up",
    after.needs.all_changes(before.needs, (key, was, now) => {
      was is not none
        or now is not some(added)
        or routine_rules.is_timely(after, key.0, added, clock)
    }),
  )

  tx.guard_rule(
    "only a sibling drops a date that hasn't passed",
    after.routines.all_changes(before.routines, (key, was, now) => {
      rules.is_sibling(before, user, key.0) or routine_rules.drops_only_the_past(was, now, clock)
    }),
  )

  tx.guard_rule(
    "no family has a twenty-first routine",
    after.routines.all_changes(before.routines, (key, _, _) => {
      routine_rules.keeps_to_the_limit(after, key.0)
    }),
  )

  tx.guard_rule(
    "routines are deleted with their list",
    after.families.all_changes(before.families, (id, _, _) => {
      routine_rules.is_gone_with_its_family(after, id)
    }),
  )
}

fn check_duties(before: State, after: State, edit tx: saved_state.Tx) {
  user = tx.user_id

  by_consent = tx.keeps_rule(
    "a step is someone's duty only if they accepted it",
    after.needs.all_changes(before.needs, (_, was, now) => {
      rules.binds_nobody_else(user, rules.steps_in(was), rules.steps_in(now))
    }),
  )
  proved require by_consent

  left_alone = tx.keeps_rule(
    "only the organizer takes a step off someone's hands",
    after.needs.all_changes(before.needs, (key, was, now) => {
      is_organizer = rules.organizes(before, user, key.0)
      is_closing = is_organizer and not after.families.has(key.0)
      is_closing
        or rules.spares_others(user, is_organizer, rules.steps_in(was), rules.steps_in(now))
    }),
  )
  proved require left_alone

  in_place = tx.keeps_rule(
    "finished steps stay in the order that they were done",
    after.needs.all_changes(before.needs, (key, was, now) => {
      not after.families.has(key.0)
        or rules.keeps_finished_in_place(rules.steps_in(was), rules.steps_in(now))
    }),
  )
  proved require in_place
}

fn check_passes(before: State, after: State, edit tx: saved_state.Tx) {
  user = tx.user_id

  passes_last = tx.keeps_rule(
    "a pass lasts until its step is edited",
    after.needs.all_changes(before.needs, (_, was, now) => {
      rules.keeps_passes(rules.steps_in(was), rules.steps_in(now))
    }),
  )
  proved require passes_last

  passes_are_real = tx.keeps_rule(
    "a step lists only those who passed on it as it is now",
    after.needs.all_changes(before.needs, (_, was, now) => {
      rules.invents_no_pass(user, rules.steps_in(was), rules.steps_in(now))
    }),
  )
  proved require passes_are_real

  nobody_left = after.siblings.all_changes(before.siblings, (_, _, now) => now is not none)
  counts_as_pass = tx.keeps_rule(
    "handing a step back counts as passing",
    not nobody_left or after.needs.all_changes(before.needs, (_, was, now) => {
      rules.counts_handing_back(rules.steps_in(was), rules.steps_in(now))
    }),
  )
  proved require counts_as_pass

  leaves_quietly = tx.keeps_rule(
    "leaving frees only the leaver's steps, with no pass",
    nobody_left or after.needs.all_changes(before.needs, (_, was, now) => {
      rules.frees_only_leavers(after, rules.steps_in(was), rules.steps_in(now))
    }),
  )
  proved require leaves_quietly
}

fn check_notices(before: State, after: State, edit tx: saved_state.Tx) {
  user = tx.user_id

  holders_told = tx.keeps_rule(
    "a change around someone's step leaves them a notice",
    after.needs.all_changes(before.needs, (_, was, now) => rules.tells_holders(user, was, now)),
  )
  proved require holders_told

  tx.guard_rule(
    "a notice goes with the last step, or the last difference",
    after.needs.all_changes(before.needs, (_, _, now) => {
      now is not some(row) or rules.has_only_live_notices(contents(row))
    }),
  )

  tx.guard_rule(
    "taking on a step answers one's notice",
    after.needs.all_changes(before.needs, (_, was, now) => {
      rules.goes_by_latest_agreement(user, was, now)
    }),
  )
}

fn check_losses(before: State, after: State, edit tx: saved_state.Tx) {
  user = tx.user_id

  losers_told = tx.keeps_rule(
    "a step that someone else takes away is saved as a loss",
    after.needs.all_changes(before.needs, (key, was, now) => {
      rules.saves_losses(after, user, key, was, now)
    }),
  )
  proved require losers_told

  losses_last = tx.keeps_rule(
    "only its sibling clears a loss, unless they've left",
    after.losses.all_changes(before.losses, (key, _, now) => {
      rules.may_change_loss(after, user, key, now)
    }),
  )
  proved require losses_last

  tx.guard_rule(
    "a sibling's losses go when they do",
    after.siblings.all_changes(before.siblings, (id, was, now) => {
      now is not none
        or was is not some(gone)
        or after.losses.count_under((gone.family_id, id)) == 0
    }),
  )
}

fn check_suggestions(before: State, after: State, edit tx: saved_state.Tx) {
  user = tx.user_id

  by_sibling = tx.keeps_rule(
    "only a family's siblings change its suggestions, unless a date appears",
    after.rounds.all_changes(before.rounds, (id, _, now) => {
      is_founder = not before.families.has(id) and rules.is_sibling(after, user, id)
      (is_founder
          or rules.is_sibling(before, user, id)
          or routine_rules.has_more_needs(before, after, id))
        and (now is none or now?.owner == id)
    }),
  )
  proved require by_sibling

  // The end of `State.rules` proves these four, in the terms of fairness.stet.
  changed = rows.changed_families(before, after)
  tx.guard_rule(
    "an in-person step is never suggested for a distant sibling",
    changed.all(id => round_rules.suggests_no_trip(after, id)),
  )

  tx.guard_rule(
    "the suggestions go by today's steps and siblings",
    changed.all(id => round_rules.is_up_to_date(after, id)),
  )

  tx.guard_rule(
    "the suggestions go by today's totals",
    changed.all(id => round_rules.has_true_totals(after, id)),
  )

  tx.guard_rule(
    "a step is suggested for the lowest total that could take it",
    changed.all(id => round_rules.suggests_the_lightest(after, id)),
  )
}
