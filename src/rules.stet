// The rules that every change to the stored data has to follow. `State.rules` lists them by topic,
// and each one's function is below, under the same heading.
part of state

pub State is saved_state.Stored {
  keeps_members = true

  // `keeps_rule` checks a rule as a change is saved, and `proved require` has it proved of every
  // route and job too. That only works from here, and not from a helper.
  fn rules(before: State, after: State, edit tx: Tx) {
    // A new table won't compile until it's listed here.
    State { aliases: _, forwards: _, notices: _, blocks: _ } = after

    // Owners

    kept_owner_stays = tx.keeps_rule(
      "an alias belongs for ever to the member who made it",
      owner_stays(before, after, tx.user_id),
    )
    proved require kept_owner_stays

    kept_retired_stays =
      tx.keeps_rule("a retired alias stays retired", retired_stays(before, after))
    proved require kept_retired_stays

    kept_owner_retires_and_pins = tx.keeps_rule(
      "only its owner retires an alias or sets its pins",
      owner_retires_and_pins(before, after, tx.user_id),
    )
    proved require kept_owner_retires_and_pins

    kept_pins_stay =
      tx.keeps_rule("a pin lasts until it's unpinned or retired", pins_stay(before, after))
    proved require kept_pins_stay

    kept_no_other_member_edits = tx.keeps_rule(
      "no other member changes an alias",
      no_other_member_edits(before, after, tx.user_id),
    )
    proved require kept_no_other_member_edits

    // New aliases

    kept_replaces_only_older = tx.keeps_rule(
      "an alias replaces only an older one of its owner's",
      replaces_only_older(before, after),
    )
    proved require kept_replaces_only_older

    kept_offers_stay_free = tx.keeps_rule(
      "no new alias has a name that's still on offer",
      offers_stay_free(before, after),
    )
    proved require kept_offers_stay_free

    kept_only_admin_takes_reserved = tx.keeps_rule(
      "only the admin makes an alias with a reserved name",
      only_admin_takes_reserved(before, after, tx.role),
    )
    proved require kept_only_admin_takes_reserved

    // Forwards

    kept_forwards_only_own = tx.keeps_rule(
      "a member forwards only their own aliases, and through no one else's",
      forwards_only_own(before, after, tx.user_id),
    )
    proved require kept_forwards_only_own

    // This one is only proved, and isn't checked as a change is saved.
    if not tx.skips_proof {
      proved require if before.forwards.has_no_loop() { after.forwards.has_no_loop() }
    }

    // Notices

    kept_new_notices_are_true = tx.keeps_rule(
      "a new notice tells an alias's owner what happened",
      new_notices_are_true(before, after, tx.user_id),
    )
    proved require kept_new_notices_are_true

    kept_narrowing_has_notice = tx.keeps_rule(
      "mail confines or closes no alias without a notice",
      narrowing_has_notice(before, after, tx.user_id),
    )
    proved require kept_narrowing_has_notice

    kept_notices_stay = tx.keeps_rule(
      "a notice is only marked sent, by the mail server, until its alias is reopened or retired",
      notices_stay(before, after, tx.user_id),
    )
    proved require kept_notices_stay

    kept_reopening_drops_notices = tx.keeps_rule(
      "reopening or retiring an alias drops its notices",
      reopening_drops_notices(before, after),
    )
    proved require kept_reopening_drops_notices

    // Blocks

    kept_only_admin_blocks = tx.keeps_rule(
      "only the admin changes the list of blocked domains",
      only_admin_blocks(before, after, tx.role),
    )
    proved require kept_only_admin_blocks
  }
}

// ## Owners

fn owner_stays(before: State, after: State, user_id: Str) -> Bool {
  after.aliases.all_changes(before.aliases, (_, was, now) => {
    now?.owner == (was?.owner else user_id)
  })
}

fn retired_stays(before: State, after: State) -> Bool {
  after.aliases.all_changes(before.aliases, (_, was, now) => {
    was?.status != :retired or now?.status == :retired
  })
}

fn owner_retires_and_pins(before: State, after: State, user_id: Str) -> Bool {
  after.aliases.all_changes(before.aliases, (_, was, now) => {
    now?.owner == user_id
      or ((was?.status == :retired) == (now?.status == :retired) and was?.pins == now?.pins)
  })
}

fn pins_stay(before: State, after: State) -> Bool {
  after.aliases.all_changes(before.aliases, (_, was, now) => {
    was is not some(earlier) or (now is some(later) and later.keeps_pins_of(earlier))
  })
}

fn no_other_member_edits(before: State, after: State, user_id: Str) -> Bool {
  user_id == mail_server_id
    or after.aliases.all_old_rows(before.aliases, alias => alias.owner == user_id)
}

// ## New aliases

// So no alias is its own replacement, and mail for one member's never closes another's.
fn replaces_only_older(before: State, after: State) -> Bool {
  after.aliases.all_changes(before.aliases, (_, was, now) => {
    if was is not none {
      now?.replaces == was?.replaces
    } else {
      now?.replaces is not some(older) or before.aliases.get(older)?.owner == now?.owner
    }
  })
}

// Taking up an offer ends it, so the replacement itself passes.
fn offers_stay_free(before: State, after: State) -> Bool {
  after.aliases.all_changes(before.aliases, (name, was, _) => {
    was is not none or after.aliases.count_by(it => it.offer, name) == 0
  })
}

fn only_admin_takes_reserved(before: State, after: State, role: Int) -> Bool {
  after.aliases.all_changes(before.aliases, (name, was, _) => {
    was is not none or not name.is_reserved() or role >= accounts.admin_role
  })
}

// ## Forwards

fn forwards_only_own(before: State, after: State, user_id: Str) -> Bool {
  after.forwards.targets.all_changes(before.forwards.targets, (name, _, target) => {
    after.aliases.get(name)?.owner == user_id
      and (target is not some(:alias(next)) or after.aliases.get(next)?.owner == user_id)
  })
}

// ## Notices

fn new_notices_are_true(before: State, after: State, user_id: Str) -> Bool {
  after.notices.rows.all_changes(before.notices.rows, ((name, slot), was, now) => {
    was is not none
      or (user_id == mail_server_id
        and now is some(notice)
        and notice.owner == after.aliases.get(name)?.owner
        and is_true_notice(
          notice,
          slot,
          before.aliases.get(name)?.status,
          after.aliases.get(name)?.status,
        ))
  })
}

// Whether a change that takes an alias from `was` to `now` may put this new notice in this slot.
pub fn is_true_notice(notice: Notice, slot: Slot, was: Status?, now: Status?) -> Bool {
  has_happened = match notice.kind {
    :leaked => was == :open and now == :confined
    :turned_away => was is some(:confined | :moving | :closed) and now == was
    :stalled => was == :moving and now == :moving
    :closed => was == :moving and now == :closed
  }

  has_happened and notice.kind == kind_in(slot) and not notice.is_sent
}

// A change of status that isn't its owner's own act comes with a new notice.
fn narrowing_has_notice(before: State, after: State, user_id: Str) -> Bool {
  after.aliases.all_changes(before.aliases, (name, was, now) => {
    slot = if now?.status == :closed { closed_slot } else { leaked_slot }
    now?.owner == user_id
      or now?.status == was?.status
      or (after.notices.rows.has((name, slot)) and not before.notices.rows.has((name, slot)))
  })
}

fn notices_stay(before: State, after: State, user_id: Str) -> Bool {
  after.notices.rows.all_changes(before.notices.rows, ((name, _), was, now) => {
    match (was, now) {
      (none, _) => true
      (some(earlier), some(later)) => user_id == mail_server_id
        and later == Notice { ..earlier, is_sent: true }
      (some(_), none) => after.aliases.get(name)?.status is some(:open | :retired)
    }
  })
}

// So does retiring.
fn reopening_drops_notices(before: State, after: State) -> Bool {
  after.aliases.all_changes(before.aliases, (name, was, now) => {
    was is none
      or now?.status == was?.status
      or now?.status is not some(:open | :retired)
      or after.notices.rows.count_under(name) == 0
  })
}

// ## Blocks

fn only_admin_blocks(before: State, after: State, role: Int) -> Bool {
  after.blocks.domains.all_changes(before.blocks.domains, (_, _, _) => {
    role >= accounts.admin_role
  })
}
