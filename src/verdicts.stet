// What the mail server is told about a sender and a recipient, and why.
import json { Json }

pub table Verdict | accepts: Bool {
  pinned          | true
  known           | true
  own_mailbox     | true
  learned         | true
  delivery_firm   | true
  no_domain       | true
  stranger        | true
  blocked         | false
  confined        | false
  closed          | false
  retired         | false
  no_such_alias   | false
  other_domain    | false
}

pub Verdict is Json
