// Walks back through an alias's replacements when it accepts mail, so that the old ones can close.
import server/saved_state { Tx }
import ./alias { Alias }
import ./domains { Domain }
import ./mail_changes {
  adds_only_true_notices, has_notice_of_each_change, is_untouched, keeps_owners_choices,
}
import ./names { Name }
import ./notices { Slot, closed_slot }
import ./site { Site }
import ./state { State }

// How many replacements back one mail is counted. This bounds the work of a check, and an alias
// that's further back just stays confined.
const max_generations = 20

// Counts `domain` as moved for each alias that `name` has replaced. There may be several, as
// when a replacement leaked before everyone had moved to it.
pub fn update_replaced_aliases(
  edit state: State,
  edit tx: Tx,
  here: Site,
  name: Name,
  domain: Domain,
) {
  claim every other: Name {
    if has_replaced(old state, name, other, 20) {
      has_saved_move(old state, state, other, domain)
    } else {
      is_untouched(old state, state, other)
    }
  }

  claim only_closes(old state, state)

  var newer = name
  for done in 0..max_generations {
    // Each step may close one alias, and then adds that one's notice.
    invariant only_closes(old state, state)
    invariant every other: Name {
      is_due = has_replaced(old state, name, other, max_generations)
      is_to_come = has_replaced(old state, newer, other, max_generations - done)
      if is_due {
        has_saved_move(old state, state, other, domain)
          or (is_to_come and is_untouched(old state, state, other))
      } else {
        not is_to_come and is_untouched(old state, state, other)
      }
    }

    invariant every any_name: Name {
      keeps_owners_choices((old state).aliases.row(any_name), state.aliases.row(any_name))
    }

    some(some(older)) = state.aliases.read(newer, alias => alias.replaces) else return
    alias = state.alias_named(older)
    if alias.replaced_by != newer { return }  // Its owner has called that move off.
    save_move(edit state, edit tx, here, older, alias, domain)
    newer = older
  }
}

// Counts `domain` as moved for one old alias, and saves it, with a notice if it has now closed.
fn save_move(
  edit state: State,
  edit tx: Tx,
  here: Site,
  name: Name,
  take alias: Alias,
  domain: Domain,
) {
  proved require identical(state.aliases.row(name), some(alias))
  claim has_saved_move(old state, state, name, domain)
  claim state.aliases.differs_only_at(old state.aliases, name)
  claim only_closes(old state, state)

  was_moving = alias.status == :moving
  alias.note_moved(domain)
  mail_changes.save(edit state, name, alias)
  if was_moving and alias.status == :closed { state.notices.add_closed(edit tx, here, name, alias) }
}

// ## Terms for the claims

// Whether `newer` has taken the place of `older`, directly or through others. Each step needs both
// aliases to name the other, so a move that was called off doesn't count.
pub spec fn has_replaced(state: State, newer: Name, older: Name, steps: Int) -> Bool {
  decreases steps

  steps > 0
    and state.aliases.row(newer)?.replaces is some(last)
    and state.aliases.row(last)?.replaced_by == newer
    and (last == older or has_replaced(state, last, older, steps - 1))
}

// The stored alias `name` has counted `sender` as moved, and nothing else.
pub spec fn has_saved_move(was: State, now: State, name: Name, sender: Domain) -> Bool {
  was.aliases.row(name) is some(earlier)
    and now.aliases.row(name) is some(later)
    and later.has_noted_move(earlier, sender)
}

// The only statuses that change are of moves that close, and the only new notices are of those.
pub spec fn only_closes(was: State, now: State) -> Bool {
  every key: (Name, Slot) {
    (earlier, later) = (was.aliases.row(key.0), now.aliases.row(key.0))
    has_closed = earlier?.status == :moving and later?.status == :closed
    (has_closed or earlier?.status == later?.status)
      and if has_closed and key.1 == closed_slot {
        was.notices.rows.row(key) is none
          and now.notices.rows.row(key) is some(notice)
          and notice.kind == :closed
          and notice.owner == earlier?.owner
          and not notice.is_sent
      } else {
        identical(was.notices.rows.row(key), now.notices.rows.row(key))
      }
  }
}

// ## Lemmas

pub proof fn same_links_same_line(was: State, now: State, newer: Name, older: Name, steps: Int) {
  require every name: Name {
    (earlier, later) = (was.aliases.row(name), now.aliases.row(name))
    earlier?.replaces == later?.replaces and earlier?.replaced_by == later?.replaced_by
  }

  claim has_replaced(now, newer, older, steps) == has_replaced(was, newer, older, steps)
  decreases steps

  if steps > 0 and was.aliases.row(newer)?.replaces is some(last) {
    same_links_same_line(was, now, last, older, steps - 1)
  }
}

pub proof fn closing_notices_are_true(was: State, now: State) {
  require only_closes(was, now)
  require every name: Name { was.aliases.row(name)?.owner == now.aliases.row(name)?.owner }
  claim adds_only_true_notices(was, now), has_notice_of_each_change(was, now)
}
