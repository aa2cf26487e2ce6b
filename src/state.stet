// What the server saves, and the rules that it follows. Rows are held in memory, and each change is
// synced to a log on disk before the reply is sent.
import server/members
import server/private_rows { Private }
import server/saved_state
import server/store
import ./appearing
import ./asking
import ./fairness
import ./need { Need, Title }
import ./nudges
import ./round_rules
import ./routine { Routine }
import ./routine_rules
import ./rules
import ./sharing { Sharer, Suggestion }

// A form shows the message that follows each `where`.
pub type UserName = Text
  where not it.is_blank() and it.char_count() <= 40, "Enter a name of up to 40 characters."

// `father` is what the siblings call him, and `invitation` is the code in the link to join them.
// Work that was finished before `tally_began` no longer counts toward anyone's total.
pub data Family {
  father: UserName,
  organizer_id: Text,
  invitation: Text,
  tally_began: Moment? = none,
}

pub data FamilyIndexes { invitation: store.Index<Text> }

pub FamilyIndexes is store.Indexes<Text, Family> {
  fn add_keys(edit self, _id: Text, family: Family) { @invitation.add_unique(family.invitation) }
}

pub type Lives = nearby | far

pub data Sibling { family_id: Text, lives: Lives, joined: Moment }
pub data SiblingIndexes { family: store.Index<Text> }

pub SiblingIndexes is store.Indexes<Text, Sibling> {
  fn add_keys(edit self, _id: Text, sibling: Sibling) { @family.add(sibling.family_id) }
}

// Someone who is waiting to be let in. Anyone can take any name, so the organizer also gets their
// confirmed address.
pub data Newcomer { family_id: Text, email: Text }
pub data NewcomerIndexes { family: store.Index<Text> }

pub NewcomerIndexes is store.Indexes<Text, Newcomer> {
  fn add_keys(edit self, _id: Text, newcomer: Newcomer) { @family.add(newcomer.family_id) }
}

// The latest sharing-out: where everyone's total stood, and the suggestions in the order made.
pub data Round { sharers: List<Sharer>, suggestions: List<Suggestion> }

pub type Cause = released | called_off

// A step that someone else took from a sibling, worded as it was then. A later loss has a later id.
pub data Loss { id: Text, need_title: Title, step_title: Title, cause: Cause }

// The ids of the family, the sibling, the need and the step.
pub type LossKey = (Text, Text, Text, Int)

pub data AlarmIndexes { rings: store.Due }

pub AlarmIndexes is store.Indexes<Text, Moment> {
  fn add_keys(edit self, _family_id: Text, at: Moment) { @rings.add(at) }
}

pub type State {
  // These five are by user id.
  pub names: store.Table<Text, UserName> = store.Table(),
  pub earlier_names: store.Table<Text, UserName> = store.Table(),  // See account.name_in.
  pub muted: store.Table<Text, Bool> = store.Table(),  // Those who want no mail have a row.
  pub siblings: store.Table<Text, Sibling, store.InMemory, SiblingIndexes> = store.Table(),
  pub newcomers: store.Table<Text, Newcomer, store.InMemory, NewcomerIndexes> = store.Table(),

  pub families: store.Table<Text, Family, store.InMemory, FamilyIndexes> = store.Table(),

  // By family and user id: the name that they had when they last left that family.
  pub parting_names: store.Table<(Text, Text), UserName> = store.Table(),

  // By family and user id: when the family was last mailed about that user's asking to join.
  pub announced: store.Table<(Text, Text), Moment> = store.Table(),

  // By family and id. These tell of the father's health and money, so only his family can read
  // them.
  pub needs: store.Table<(Text, Text), Private<Need>> = store.Table(),
  pub routines: store.Table<(Text, Text), Private<Routine>> = store.Table(),
  pub rounds: store.Table<Text, Private<Round>> = store.Table(),  // by family

  // These are kept apart from the needs, which may have gone.
  pub losses: store.Table<LossKey, Private<Loss>> = store.Table(),

  // By family: when one of its routines' dates next has to appear or be dropped.
  pub alarms: store.Table<Text, Moment, store.InMemory, AlarmIndexes> = store.Table(),
}

pub State is store.Tables

pub const database = saved_state.Database<State>.new()

// Users sign in with an email address that they've shown is theirs. Their session is in a cookie.
pub const store_options: saved_state.Options = saved_state.Options {
  members: members.Options { token_transport: :cookie, names: :confirmed_emails },
}

pub State is saved_state.Stored {
  keeps_members = true
  keeps_jobs = true

  fn add_to_change(before: State, edit after: State, edit tx: saved_state.Tx) {
    nudges.queue_for_change(before, after, edit tx)
    appearing.set_alarms(before, edit after)
  }

  // This runs after every change, whichever mutation, job or sign-up made it. If a rule is broken,
  // nothing is saved. A `proved require` has `stet prove` show that no mutation breaks that rule.
  fn rules(before: State, after: State, edit tx: saved_state.Tx) {
    // A new table won't compile until it's listed here.
    State {
      names,
      earlier_names: _,
      muted,
      siblings,
      newcomers,
      families,
      parting_names: _,
      announced: _,
      needs,
      routines,
      rounds,
      losses,
      alarms: _,
    } = after

    user = tx.user_id

    only_own_name = names.all_changes(before.names, (id, _, _) => id == user)
    kept_names = tx.keeps_rule("nobody sets someone else's name", only_own_name)
    proved require kept_names

    only_own_mail = muted.all_changes(before.muted, (id, _, _) => id == user)
    kept_mail = tx.keeps_rule("nobody turns off someone else's mail", only_own_mail)
    proved require kept_mail

    by_organizer = families.all_changes(before.families, (_, was, now) => {
      (was?.organizer_id else now?.organizer_id else "") == user
    })

    kept_families = tx.keeps_rule("only its organizer changes a family", by_organizer)
    proved require kept_families

    asks_for_self =
      newcomers.all_changes(before.newcomers, (id, _, now) => now is none or id == user)
    kept_asking = tx.keeps_rule("nobody asks to join for someone else", asks_for_self)
    proved require kept_asking

    places_recorded = siblings.all_changes(before.siblings, (id, was, now) => {
      rules.may_change_sibling(before, user, id, was, now)
    })

    kept_siblings =
      tx.keeps_rule("only the organizer says who is in, and who lives nearby", places_recorded)
    proved require kept_siblings

    in_order = siblings.all_changes(before.siblings, (_, was, now) => {
      rules.keeps_order_of_joining(before, was, now)
    })

    tx.guard_rule("the siblings stay in the order that they joined", in_order)

    by_sibling = needs.all_changes(before.needs, (key, was, now) => {
      appears = was is none and routine_rules.is_new_date(before, after, key.0, now)
      (appears or rules.is_sibling(before, user, key.0)) and (now is none or now?.owner == key.0)
    })

    kept_needs =
      tx.keeps_rule("only a family's siblings change its needs, unless a date appears", by_sibling)
    proved require kept_needs

    by_own_family = rounds.all_changes(before.rounds, (id, _, now) => {
      is_founder = not before.families.has(id) and rules.is_sibling(after, user, id)
      (is_founder
          or rules.is_sibling(before, user, id)
          or routine_rules.has_more_needs(before, after, id))
        and (now is none or now?.owner == id)
    })

    kept_rounds = tx.keeps_rule(
      "only a family's siblings change its suggestions, unless a date appears",
      by_own_family,
    )
    proved require kept_rounds

    routines_by_sibling = routines.all_changes(before.routines, (key, was, now) => {
      (rules.is_sibling(before, user, key.0) or routine_rules.only_moves_on(was, now))
        and (now is none or now?.owner == key.0)
    })

    kept_routines = tx.keeps_rule(
      "only a family's siblings change its routines, apart from moving on",
      routines_by_sibling,
    )
    proved require kept_routines

    dates_remembered = routines.all_changes(before.routines, (_, was, now) => {
      routine_rules.remembers_its_dates(was, now)
    })

    dates_are_new = needs.all_changes(before.needs, (key, was, now) => {
      routine_rules.is_truly_marked(before, after, key.0, was, now)
    })

    kept_dates =
      tx.keeps_rule("a routine's date goes on the list once", dates_remembered and dates_are_new)
    proved require kept_dates

    no_routine_changed = routines.all_changes(before.routines, (_, _, _) => false)
    only_adds = no_routine_changed or needs.all_changes(before.needs, (key, was, now) => {
      not families.has(key.0)
        or (was is none and routine_rules.is_new_date(before, after, key.0, now))
    })

    kept_list = tx.keeps_rule("a routine only adds needs, whose steps are open", only_adds)
    proved require kept_list

    timely = needs.all_changes(before.needs, (key, was, now) => {
      was is not none
        or now is not some(added)
        or routine_rules.is_timely(after, key.0, added, tx.now)
    })

    tx.guard_rule("a date appears only when it's due, and isn't held up", timely)

    drops_late = routines.all_changes(before.routines, (key, was, now) => {
      rules.is_sibling(before, user, key.0) or routine_rules.drops_only_the_past(was, now, tx.now)
    })

    tx.guard_rule("only a sibling drops a date that hasn't passed", drops_late)

    few_routines = routines.all_changes(before.routines, (key, _, _) => {
      routine_rules.keeps_to_the_limit(after, key.0)
    })

    tx.guard_rule("no family has a twenty-first routine", few_routines)

    routines_go = families.all_changes(before.families, (id, _, _) => {
      routine_rules.is_gone_with_its_family(after, id)
    })

    tx.guard_rule("routines are deleted with their list", routines_go)

    by_consent = needs.all_changes(before.needs, (_, was, now) => {
      rules.binds_nobody_else(user, rules.steps_in(was), rules.steps_in(now))
    })

    kept_consent = tx.keeps_rule("a step is someone's duty only if they accepted it", by_consent)
    proved require kept_consent

    left_alone = needs.all_changes(before.needs, (key, was, now) => {
      is_organizer = rules.organizes(before, user, key.0)
      is_closing = is_organizer and not families.has(key.0)
      is_closing
        or rules.spares_others(user, is_organizer, rules.steps_in(was), rules.steps_in(now))
    })

    kept_duties = tx.keeps_rule("only the organizer takes a step off someone's hands", left_alone)
    proved require kept_duties

    in_place = needs.all_changes(before.needs, (key, was, now) => {
      not families.has(key.0)
        or rules.keeps_finished_in_place(rules.steps_in(was), rules.steps_in(now))
    })

    kept_order = tx.keeps_rule("finished steps stay in the order that they were done", in_place)
    proved require kept_order

    ids_differ = needs.all_changes(before.needs, (_, was, now) => {
      rules.keeps_ids_distinct(rules.steps_in(was), rules.steps_in(now))
    })

    kept_ids = tx.keeps_rule("no two steps of a need have the same id", ids_differ)
    proved require kept_ids

    passes_last = needs.all_changes(before.needs, (_, was, now) => {
      rules.keeps_passes(rules.steps_in(was), rules.steps_in(now))
    })

    kept_passes = tx.keeps_rule("a pass lasts until its step is edited", passes_last)
    proved require kept_passes

    passes_are_real = needs.all_changes(before.needs, (_, was, now) => {
      rules.invents_no_pass(user, rules.steps_in(was), rules.steps_in(now))
    })

    kept_real_passes =
      tx.keeps_rule("a step lists only those who passed on it as it is now", passes_are_real)
    proved require kept_real_passes

    nobody_left = siblings.all_changes(before.siblings, (_, _, now) => now is not none)
    counts_as_pass = not nobody_left or needs.all_changes(before.needs, (_, was, now) => {
      rules.counts_handing_back(rules.steps_in(was), rules.steps_in(now))
    })

    kept_handing_back = tx.keeps_rule("handing a step back counts as passing", counts_as_pass)
    proved require kept_handing_back

    leaves_quietly = nobody_left or needs.all_changes(before.needs, (_, was, now) => {
      rules.frees_only_leavers(after, rules.steps_in(was), rules.steps_in(now))
    })

    kept_leaving =
      tx.keeps_rule("leaving frees only the leaver's steps, with no pass", leaves_quietly)
    proved require kept_leaving

    holders_told =
      needs.all_changes(before.needs, (_, was, now) => { rules.tells_holders(user, was, now) })

    kept_telling =
      tx.keeps_rule("a change around someone's step leaves them a notice", holders_told)
    proved require kept_telling

    notices_live = needs.all_changes(before.needs, (_, _, now) => {
      now is not some(row) or rules.has_only_live_notices(rules.need_in(row))
    })

    tx.guard_rule("a notice goes with the last step, or the last difference", notices_live)

    agreed_afresh = needs.all_changes(before.needs, (_, was, now) => {
      rules.goes_by_latest_agreement(user, was, now)
    })

    tx.guard_rule("taking on a step answers one's notice", agreed_afresh)

    losers_told = needs.all_changes(before.needs, (key, was, now) => {
      rules.records_losses(after, user, key, was, now)
    })

    kept_losers_told =
      tx.keeps_rule("a step that someone else takes away is saved as a loss", losers_told)
    proved require kept_losers_told

    losses_last = losses.all_changes(before.losses, (key, _, now) => {
      rules.may_change_loss(after, user, key, now)
    })

    kept_losses = tx.keeps_rule("only its sibling clears a loss, unless they've left", losses_last)
    proved require kept_losses

    losses_go = siblings.all_changes(before.siblings, (id, was, now) => {
      now is not none or was is not some(gone) or losses.count_under((gone.family_id, id)) == 0
    })

    tx.guard_rule("a sibling's losses go when they do", losses_go)

    has_room = needs.all_changes(before.needs, (key, was, now) => {
      rules.keeps_to_the_limit(after, key.0, was, now)
    })

    tx.guard_rule("no change puts a fifty-first need under way", has_room)

    changed = round_rules.changed_families(before, after)
    within_reach = changed.all(id => round_rules.asks_nobody_to_travel(after, id))
    tx.guard_rule("an in-person step is never suggested for a distant sibling", within_reach)

    is_current = changed.all(id => round_rules.is_up_to_date(after, id))
    tx.guard_rule("the suggestions go by today's steps and siblings", is_current)

    has_true_totals = changed.all(id => round_rules.has_true_totals(after, id))
    tx.guard_rule("the suggestions go by today's totals", has_true_totals)

    is_fair = changed.all(id => round_rules.asks_the_lightest(after, id))
    tx.guard_rule("a step is suggested for the lowest total that could take it", is_fair)

    // Those four are checked as the server runs. This is proved of every mutation, and also covers
    // ties and the order of the steps.
    if not tx.skips_proof {
      proved require fairness.keeps_rounds_right(before, after)
      proof asking.stays_valid(before, after)
      proved require if asking.is_valid(before) { asking.is_valid(after) }

      // This is only proved, since a check on every save would have to visit each family.
      proved require rules.keeps_names_of_the_gone(before, after)

      // "A routine's date goes on the list once" compares each need with earlier changes, and this
      // with the rest of its own.
      proved require routine_rules.adds_no_date_twice(before, after)
    }
  }

  // These are true of all the rows, so a release also tests them on the ones that it starts with.
  fn invariants(before: State, after: State, edit checks: saved_state.Checks) {
    has_organizer = after.families.all_changes(before.families, (id, _, _) => {
      rules.has_its_organizer(after, id)
    })

    keeps_organizer = after.siblings.all_old_rows(before.siblings, sibling => {
      rules.has_its_organizer(after, sibling.family_id)
    })

    checks.guard_rule(
      "a family's organizer is one of its siblings",
      has_organizer and keeps_organizer,
    )
  }
}
