// Confines an alias that a burst of strangers has written to.
import server/saved_state { Tx }
import ./alias { Alias, has_three }
import ./delivery_firms
import ./mail_changes { adds_only_true_notices, has_notice_of_each_change, keeps_owners_choices }
import ./names { Name }
import ./notices { leaked_slot }
import ./site { Site }
import ./state { State }

// If the stranger that has just written to `alias` makes a burst, saves it as confined, with its
// notice, and returns true.
pub fn confine_if_leaked(
  edit state: State,
  edit tx: Tx,
  here: Site,
  name: Name,
  take alias: Alias,
) -> Bool {
  proved require alias.status == :open
  proved require state.aliases.row(name) is some(was)
    and was.status == :open
    and was.owner == alias.owner
    and was.known == alias.known
  claim if not result { identical(state, old state) }
  claim state.aliases.differs_only_at(old state.aliases, name)
  claim if result {
    state.aliases.row(name) is some(saved)
      and saved.status == :confined
      and saved.known == (old alias).known
      and saved.strangers == (old alias).strangers
      and keeps_owners_choices(old alias, saved)
  }

  claim if result {
    state.notices.rows.row((name, leaked_slot)) is some(notice)
      and has_three(notice.domains)
      and every base in notice.domains {
        (old alias).is_recent(base, old tx.now)
          and not (old alias).knows_domain(base)
          and not delivery_firms.is_firm(old state, base)
      }
  }

  claim adds_only_true_notices(old state, state)
  claim has_notice_of_each_change(old state, state)

  recent = alias.recent_bases(tx.now)
  firms = delivery_firms.among(state, recent)
  burst = alias.find_burst(firms, tx.now) else return false
  alias.confine(names.random_for(alias.shop))
  mail_changes.save(edit state, name, alias)
  state.notices.add_leaked(edit tx, here, name, alias, burst)
  true
}
