// The one question that the mail server asks: should it take this sender's mail for this recipient?
import json { Json }
import server/http { Request, Response, SignedIn }
import server/saved_state { Tx }
import server/verbs { Verbs }
import ./access
import ./addresses { Address }
import ./alias { has_three }
import ./bursts
import ./delivery_firms
import ./mail_changes {
  adds_only_true_notices, has_notice_of_each_change, is_untouched, keeps_owners_choices,
}
import ./moves { has_replaced, has_saved_move }
import ./names { Name }
import ./notices { leaked_slot }
import ./site { Site }
import ./state { database, State }
import ./verdicts { Verdict }

pub fn add_routes(edit router: http.Router<Text>) {
  router.with(
    http.Options { caller_kinds: ["mail_server"] },
    group => group.write("POST /check", check),
  )
}

data Envelope is Json { sender: Text, recipient: Text }

data Answer is Json { accept: Bool, reason: Verdict, deliver_to: Text? = none }

// Any two texts get an answer. They come from strangers, and an error would only have the mail
// server ask again.
fn check(caller: SignedIn<Text>, request: Request, envelope: Envelope) -> Response {
  // It asks about the mail that it was sent, and responds with what its change returned.
  claim before answer(_, _, at, asked) {
    asked == envelope and any site.current returned current { at == current }
  }

  claim if succeeds {
    last saved_state.Database<State>.write returned saved and identical(result, saved)
  }

  here = site.current()
  database.write(request, caller, (state, tx) => {
    claim answer.calls.size <= 1
    claim before answer(_, given, _, _) { given.now == old tx.now }
    claim if succeeds {
      last answer returned given and identical(result, http.json_of(200, given))
    }

    access.require_mail_server(tx.user_id)
    http.json_of(200, answer(edit state, edit tx, here, envelope))
  })
}

// The name that a mail is for, if it's at our domain.
spec fn addressee(here: Site, recipient: Address?) -> Name? {
  if recipient is some(address) and address.domain == here.domain {
    names.parse(addresses.unquoted(address.local))
  } else {
    none
  }
}

fn answer(edit state: State, edit tx: Tx, here: Site, envelope: Envelope) -> Answer {
  spec from = addresses.parse(envelope.sender)
  spec to = addressee(here, addresses.parse(envelope.recipient))

  spec is_listed = from is some(address) and (old state).blocks.lists(address.domain)

  claim if to is some(name) and (old state).aliases.row(name) is some(was) {
    is_trusted = was.has_pinned(from) or was.knows(from)
    is_from_firm = from is some(address) and delivery_firms.is_firm(old state, address.domain)
    match was.status {
      _ if is_listed and not was.has_pinned(from) => not result.accept
      :open if is_trusted or is_from_firm =>
        result.accept and state.aliases.row(name)?.status == :open
      :open => result.accept == (state.aliases.row(name)?.status == :open)
      :confined | :moving => result.accept == is_trusted
      :closed => result.accept == was.has_pinned(from)
      :retired => not result.accept
    }
  } else {
    not result.accept
  }

  // A block never shuts out a pinned sender, and mail that it refuses changes nothing at all.
  claim (result.reason == :blocked)
    == (is_listed
      and to is some(name)
      and (old state).aliases.row(name) is some(was)
      and was.status != :retired
      and not was.has_pinned(from))
  claim if result.reason == :blocked { identical(state, old state) }

  // Mail confines an alias only for three bases that it doesn't know and that aren't delivery
  // firms, and its notice blames no others.
  claim if to is some(name)
      and (old state).aliases.row(name) is some(was)
      and was.status == :open
      and state.aliases.row(name) is some(saved)
      and saved.status != :open {
    state.notices.rows.row((name, leaked_slot)) is some(notice)
      and has_three(notice.domains)
      and every base in notice.domains {
        saved.is_recent(base, old tx.now)
          and not was.knows_domain(base)
          and not delivery_firms.is_firm(old state, base)
      }
  }

  // Nobody becomes known once the opening period is over, or while the alias isn't open.
  claim if to is some(name)
      and (old state).aliases.row(name) is some(was)
      and (was.status != :open or old tx.now >= was.learns_until) {
    state.aliases.row(name)?.known.size == was.known.size
  }

  // Its owner can test an open alias from the mailbox that it leads to, and no alias changes.
  claim (result.reason == :own_mailbox)
    == (to is some(name)
      and (old state).aliases.row(name) is some(was)
      and was.status == :open
      and not (was.has_pinned(from) or was.knows(from) or is_listed)
      and from is some(address)
      and address.domain == state.forwards.mailbox_of(name).domain
      and addresses.unquoted(address.local.lower_ascii())
        == addresses.unquoted(state.forwards.mailbox_of(name).local.lower_ascii()))
  claim if result.reason == :own_mailbox {
    every other: Name { is_untouched(old state, state, other) }
  }

  claim result.accept == result.reason.accepts
  claim if result.accept and to is some(name) {
    result.deliver_to == state.forwards.mailbox_of(name).spelled()
  } else {
    result.deliver_to is none
  }

  // Any other mail that's accepted counts as a move for the aliases that its own has replaced, up
  // to 20 back. No other alias changes.
  claim every other: Name {
    if result.accept
        and result.reason != :own_mailbox
        and from is some(address)
        and to is some(name)
        and has_replaced(old state, name, other, 20) {
      other == name or has_saved_move(old state, state, other, address.domain)
    } else {
      other == to or is_untouched(old state, state, other)
    }
  }

  // A known sender that still uses an alias is saved as doing so, and no other mark is undone.
  // (`State.rules` sees to it that an alias never replaces itself.)
  claim if result.reason != :blocked
      and to is some(name)
      and (old state).aliases.row(name) is some(was)
      and not has_replaced(old state, name, name, 20) {
    state.aliases.row(name) is some(saved)
      and saved.has_noted_mail(was, from)
      and (result.reason != :learned or saved.has_just_learned(from))
  }

  // No mail makes or removes an alias, or changes what its owner chose. `State.rules` needs this.
  claim every name: Name {
    keeps_owners_choices((old state).aliases.row(name), state.aliases.row(name))
  }

  // `State.rules` needs these too.
  claim adds_only_true_notices(old state, state)
  claim has_notice_of_each_change(old state, state)

  recipient = addresses.parse(envelope.recipient) else return refusal(:other_domain)
  if recipient.domain != here.domain { return refusal(:other_domain) }
  name = names.parse(addresses.unquoted(recipient.local)) else return refusal(:no_such_alias)
  var alias = state.aliases.get(name) else return refusal(:no_such_alias)
  sender = addresses.parse(envelope.sender)
  if sender is some(address)
      and state.blocks.covers(address.domain)
      and alias.heeds_block_of(address) {
    return refusal(:blocked)
  }

  is_firm = sender is some(address) and delivery_firms.is_firm(state, address.domain)

  // The chain of forwards may be long, and a removed member's aliases have none. So it's followed
  // here only for an open alias, which has to tell its owner's test mail from a stranger's.
  mailbox = if alias.status == :open { state.forwards.mailbox_of(name) } else { none }
  verdict = alias.receive(sender, mailbox, is_firm, tx.now)
  if verdict == :stranger and bursts.confine_if_leaked(edit state, edit tx, here, name, alias) {
    return refusal(:confined)
  }

  mail_changes.save(edit state, name, alias)
  prove every other: Name {
    has_replaced(state, name, other, 20) == has_replaced(old state, name, other, 20)
  } by {
    moves.same_links_same_line(old state, state, name, other, 20)
  }

  if not verdict.accepts {
    if sender is some(address) and alias.would_miss(address.domain, is_firm) {
      state.notices.add_turned_away(edit tx, here, name, alias, address.domain)

      // This is much quicker to prove a kind at a time.
      prove adds_only_true_notices(old state, state)
    }

    return refusal(verdict)
  }

  if verdict != :own_mailbox and sender is some(address) {
    moves.update_replaced_aliases(edit state, edit tx, here, name, address.domain)
  }

  // Mail that's accepted leaves its own alias's status as it was, so only moves can make notices.
  proof moves.closing_notices_are_true(old state, state)

  // Any other alias needs its mailbox only now that it has accepted the mail.
  deliver_to = (mailbox else state.forwards.mailbox_of(name)).spelled()
  Answer { accept: true, reason: verdict, deliver_to }
}

fn refusal(reason: Verdict) -> Answer { Answer { accept: false, reason } }
