// The one question that the mail server asks: should it take this sender's mail for this recipient?
part answer_claims

import json { Json }
import server/http { Request, Response, SignedIn }
import server/saved_state { Tx }
import server/verbs { Verbs }
import ./access
import ./addresses { Address }
import ./alias { has_three }
import ./bursts
import ./delivery_firms
import ./mail_changes {
  adds_only_true_notices, has_notice_of_each_change, is_untouched, keeps_owners_choices,
}
import ./moves { has_replaced, has_saved_move }
import ./names { Name }
import ./notices { leaked_slot }
import ./site { Site }
import ./state { database, State }
import ./verdicts { Verdict }

pub fn add_routes(edit router: http.Router<Text>) {
  router.with(
    http.Options { caller_kinds: ["mail_server"] },
    group => group.write("POST /check", check),
  )
}

data Envelope is Json { sender: Text, recipient: Text }

data Answer is Json { accept: Bool, reason: Verdict, deliver_to: Text? = none }

// Any two texts get an answer. They come from strangers, and an error would only have the mail
// server ask again.
fn check(caller: SignedIn<Text>, request: Request, envelope: Envelope) -> Response {
  // It asks about the mail that it was sent, and responds with what its change returned.
  claim before answer(_, _, at, asked) {
    asked == envelope and any site.current returned current { at == current }
  }

  claim if succeeds {
    last saved_state.Database<State>.write returned saved and identical(result, saved)
  }

  here = site.current()
  database.write(request, caller, (state, tx) => {
    claim answer.calls.size <= 1
    claim before answer(_, given, _, _) { given.now == old tx.now }
    claim if succeeds {
      last answer returned given and identical(result, http.json_of(200, given))
    }

    access.require_mail_server(tx.user_id)
    http.json_of(200, answer(edit state, edit tx, here, envelope))
  })
}

// Judges a mail, and saves what it teaches. src/answer_claims.stet spells out the claims.
fn answer(edit state: State, edit tx: Tx, here: Site, envelope: Envelope) -> Answer {
  spec from = addresses.parse(envelope.sender)
  spec to = addressee(here, addresses.parse(envelope.recipient))

  claim accepts_by_status(old state, state, from, to, result)
  claim result.accept == result.reason.accepts
  claim delivers_to_mailbox(state, to, result)
  claim (result.reason == :blocked) == is_blocked_mail(old state, from, to)
  claim if result.reason == :blocked { identical(state, old state) }
  claim (result.reason == :own_mailbox) == is_test_mail(old state, state, from, to)
  claim if result.reason == :own_mailbox { changes_no_alias(old state, state) }
  claim confines_only_for_burst(old state, state, to, old tx.now)
  claim learns_only_while_new(old state, state, to, old tx.now)
  claim records_who_wrote(old state, state, from, to, result)
  claim records_who_moved(old state, state, from, to, result)

  // `State.rules` needs these three.
  claim keeps_every_owners_choices(old state, state)
  claim adds_only_true_notices(old state, state)
  claim has_notice_of_each_change(old state, state)

  recipient = addresses.parse(envelope.recipient) else return refusal(:other_domain)
  if recipient.domain != here.domain { return refusal(:other_domain) }
  name = names.parse(addresses.unquoted(recipient.local)) else return refusal(:no_such_alias)
  var alias = state.aliases.get(name) else return refusal(:no_such_alias)
  sender = addresses.parse(envelope.sender)
  if sender is some(address)
      and state.blocks.covers(address.domain)
      and alias.heeds_block_of(address) {
    return refusal(:blocked)
  }

  is_firm = sender is some(address) and delivery_firms.is_firm(state, address.domain)

  // The chain of forwards may be long, and a removed member's aliases have none. So it's followed
  // here only for an open alias, which has to tell its owner's test mail from a stranger's.
  mailbox = if alias.status == :open { state.forwards.mailbox_of(name) } else { none }
  verdict = alias.receive(sender, mailbox, is_firm, tx.now)
  if verdict == :stranger and bursts.confine_if_leaked(edit state, edit tx, here, name, alias) {
    return refusal(:confined)
  }

  mail_changes.save(edit state, name, alias)
  prove every other: Name {
    has_replaced(state, name, other, 20) == has_replaced(old state, name, other, 20)
  } by {
    moves.same_links_same_line(old state, state, name, other, 20)
  }

  if not verdict.accepts {
    if sender is some(address) and alias.would_miss(address.domain, is_firm) {
      state.notices.add_turned_away(edit tx, here, name, alias, address.domain)

      // This is much quicker to prove a kind at a time.
      prove adds_only_true_notices(old state, state)
    }

    return refusal(verdict)
  }

  if verdict != :own_mailbox and sender is some(address) {
    moves.update_replaced_aliases(edit state, edit tx, here, name, address.domain)
  }

  // Mail that's accepted leaves its own alias's status as it was, so only moves can make notices.
  proof moves.closing_notices_are_true(old state, state)

  // Any other alias needs its mailbox only now that it has accepted the mail.
  deliver_to = (mailbox else state.forwards.mailbox_of(name)).spelled()
  Answer { accept: true, reason: verdict, deliver_to }
}

fn refusal(reason: Verdict) -> Answer { Answer { accept: false, reason } }
