// How a mail changes the stored data, whichever step of judging it makes the change.
import ./alias { Alias }
import ./names { Name }
import ./notices { Slot, closed_slot, leaked_slot }
import ./state { is_true_notice, State }

// Most mail changes nothing, and then needn't wait for the disk.
pub fn save(edit state: State, name: Name, alias: Alias) {
  if state.aliases.get(name) != alias { state.aliases.put(name, alias) }
}

// ## Terms for the claims

pub spec fn is_untouched(was: State, now: State, name: Name) -> Bool {
  now.aliases.row(name) == was.aliases.row(name)
}

pub spec fn keeps_owners_choices(was: Alias?, now: Alias?) -> Bool {
  was?.owner == now?.owner
    and was?.pins == now?.pins
    and was?.replaces == now?.replaces
    and (was?.status == :retired) == (now?.status == :retired)
}

// No notice is changed or dropped, and each new one tells of what happened to its alias.
pub spec fn adds_only_true_notices(was: State, now: State) -> Bool {
  every key: (Name, Slot) {
    identical(was.notices.rows.row(key), now.notices.rows.row(key))
      or (was.notices.rows.row(key) is none
        and now.notices.rows.row(key) is some(notice)
        and is_true_notice(
          notice,
          key.1,
          was.aliases.row(key.0)?.status,
          now.aliases.row(key.0)?.status,
        )
        and notice.owner == now.aliases.row(key.0)?.owner)
  }
}

// Each alias whose status has changed has a new notice of that.
pub spec fn has_notice_of_each_change(was: State, now: State) -> Bool {
  every name: Name {
    (earlier, later) = (was.aliases.row(name)?.status, now.aliases.row(name)?.status)
    slot = if later == :closed { closed_slot } else { leaked_slot }
    earlier == later
      or (was.notices.rows.row((name, slot)) is none
        and now.notices.rows.row((name, slot)) is not none)
  }
}
