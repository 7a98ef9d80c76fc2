// The rules that every change to the stored data has to follow.
part of state

// Whether a change that takes an alias from `was` to `now` may put this new notice in this slot.
pub fn tells_of(notice: Notice, slot: Slot, was: Status?, now: Status?) -> Bool {
  has_happened = match notice.kind {
    :leaked => was == :open and now == :confined
    :turned_away => was is some(:confined | :moving | :closed) and now == was
    :stalled => was == :moving and now == :moving
    :closed => was == :moving and now == :closed
  }

  has_happened and notice.kind == kind_in(slot) and not notice.is_sent
}

pub State is saved_state.Stored {
  keeps_members = true

  fn rules(before: State, after: State, edit tx: Tx) {
    State { aliases, forwards, notices, blocks } = after

    same_owner = aliases.all_changes(before.aliases, (_, was, now) => {
      now?.owner == (was?.owner else tx.user_id)
    })

    kept_same_owner =
      tx.keeps_rule("an alias belongs for ever to the member who made it", same_owner)
    proved require kept_same_owner

    stays_retired = aliases.all_changes(before.aliases, (_, was, now) => {
      was?.status != :retired or now?.status == :retired
    })

    kept_stays_retired = tx.keeps_rule("a retired alias stays retired", stays_retired)
    proved require kept_stays_retired

    owner_decides = aliases.all_changes(before.aliases, (_, was, now) => {
      now?.owner == tx.user_id
        or ((was?.status == :retired) == (now?.status == :retired) and was?.pins == now?.pins)
    })

    kept_owner_decides =
      tx.keeps_rule("only its owner retires an alias or sets its pins", owner_decides)
    proved require kept_owner_decides

    pins_last = aliases.all_changes(before.aliases, (_, was, now) => {
      was is not some(earlier) or (now is some(later) and later.keeps_pins_of(earlier))
    })

    kept_pins_last = tx.keeps_rule("a pin lasts until it's unpinned or retired", pins_last)
    proved require kept_pins_last

    // So no alias is its own replacement, and mail for one member's never closes another's.
    replaces_older = aliases.all_changes(before.aliases, (_, was, now) => {
      if was is not none {
        now?.replaces == was?.replaces
      } else {
        now?.replaces is not some(older) or before.aliases.get(older)?.owner == now?.owner
      }
    })

    kept_replaces_older =
      tx.keeps_rule("an alias replaces only an older one of its owner's", replaces_older)
    proved require kept_replaces_older

    // Taking up an offer ends it, so the replacement itself passes.
    spares_offers = aliases.all_changes(before.aliases, (name, was, _) => {
      was is not none or aliases.count_by(it => it.offer, name) == 0
    })

    kept_spares_offers =
      tx.keeps_rule("no new alias has a name that's still on offer", spares_offers)
    proved require kept_spares_offers

    spares_reserved = aliases.all_changes(before.aliases, (name, was, _) => {
      was is not none or not name.is_reserved() or tx.role >= accounts.admin_role
    })

    kept_spares_reserved =
      tx.keeps_rule("only the admin makes an alias with a reserved name", spares_reserved)
    proved require kept_spares_reserved

    by_owner = aliases.all_old_rows(before.aliases, alias => alias.owner == tx.user_id)
    kept_by_owner =
      tx.keeps_rule("no other member changes an alias", by_owner or tx.user_id == mail_server_id)
    proved require kept_by_owner

    own_forwards = forwards.targets.all_changes(before.forwards.targets, (name, _, target) => {
      aliases.get(name)?.owner == tx.user_id
        and (target is not some(:alias(next)) or aliases.get(next)?.owner == tx.user_id)
    })

    kept_own_forwards = tx.keeps_rule(
      "a member forwards only their own aliases, and through no one else's",
      own_forwards,
    )

    proved require kept_own_forwards

    is_news = notices.rows.all_changes(before.notices.rows, ((name, slot), was, now) => {
      was is not none
        or (tx.user_id == mail_server_id
          and now is some(notice)
          and notice.owner == aliases.get(name)?.owner
          and tells_of(notice, slot, before.aliases.get(name)?.status, aliases.get(name)?.status))
    })

    kept_is_news = tx.keeps_rule("a new notice tells an alias's owner what happened", is_news)
    proved require kept_is_news

    is_told = aliases.all_changes(before.aliases, (name, was, now) => {
      slot = if now?.status == :closed { closed_slot } else { leaked_slot }
      now?.owner == tx.user_id
        or now?.status == was?.status
        or (notices.rows.has((name, slot)) and not before.notices.rows.has((name, slot)))
    })

    kept_is_told = tx.keeps_rule("mail confines or closes no alias without a notice", is_told)
    proved require kept_is_told

    notices_last = notices.rows.all_changes(before.notices.rows, ((name, _), was, now) => {
      match (was, now) {
        (none, _) => true
        (some(earlier), some(later)) => tx.user_id == mail_server_id
          and later == Notice { ..earlier, is_sent: true }
        (some(_), none) => aliases.get(name)?.status is some(:open | :retired)
      }
    })

    kept_notices_last = tx.keeps_rule(
      "a notice is only marked sent, by the mail server, until its alias is reopened or retired",
      notices_last,
    )

    proved require kept_notices_last

    notices_go = aliases.all_changes(before.aliases, (name, was, now) => {
      was is none
        or now?.status == was?.status
        or now?.status is not some(:open | :retired)
        or notices.rows.count_under(name) == 0
    })

    kept_notices_go = tx.keeps_rule("reopening or retiring an alias drops its notices", notices_go)
    proved require kept_notices_go

    by_admin = blocks.domains.all_changes(before.blocks.domains, (_, _, _) => {
      tx.role >= accounts.admin_role
    })

    kept_by_admin = tx.keeps_rule("only the admin changes the list of blocked domains", by_admin)
    proved require kept_by_admin

    if not tx.skips_proof {
      proved require if before.forwards.has_no_loop() { forwards.has_no_loop() }
    }
  }
}
