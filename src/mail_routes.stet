// The one question that the mail server asks: should it take this sender's mail for this recipient?
import json { Json }
import server/http { Request, Response, SignedIn }
import server/verbs { Verbs }
import ./addresses { Address }
import ./delivery_firms
import ./names
import ./site { Site }
import ./state { database, State }
import ./verdicts { Verdict }

pub fn add_routes(edit router: http.Router<Text>) {
  router.with(
    http.Options { caller_kinds: ["mail_server"] },
    group => group.write("POST /check", check),
  )
}

data Envelope is Json { sender: Text, recipient: Text }

data Answer is Json { accept: Bool, reason: Verdict, deliver_to: Text? = none }

// Any two texts get an answer. They come from strangers, and an error would only have the mail
// server ask again.
fn check(caller: SignedIn<Text>, request: Request, envelope: Envelope) -> Response {
  here = site.current()
  database.write(
    request,
    caller,
    (state, tx) => http.json_of(200, answer(edit state, here, envelope, tx.now)),
  )
}

fn answer(edit state: State, here: Site, envelope: Envelope, now: Moment) -> Answer {
  recipient = addresses.parse(envelope.recipient) else return refusal(:other_domain)
  if recipient.domain != here.domain { return refusal(:other_domain) }
  name = names.parse(recipient.local) else return refusal(:no_such_alias)
  var alias = state.aliases.get(name) else return refusal(:no_such_alias)
  sender = addresses.parse(envelope.sender)
  is_firm = sender is some(address) and delivery_firms.is_firm(state, address.domain)
  verdict = alias.receive(sender, is_firm, now, names.random_for(alias.shop))

  // Most mail changes nothing.
  if state.aliases.get(name) != alias { state.aliases.put(name, alias) }
  if not verdict.accepts { return refusal(verdict) }
  Answer { accept: true, reason: verdict, deliver_to: state.forwards.mailbox_of(name).spelled() }
}

fn refusal(reason: Verdict) -> Answer { Answer { accept: false, reason } }
