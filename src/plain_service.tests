// A slow, plain version of the service, written from README.md and NOTES.md. It shares no code with
// the real one, and main.tests compares the two. It takes only well-formed input in lower case, and
// leaves out reserved names, and the limits on pins, strangers shown, aliases, replacements and
// blocks.

pub data Entry { domain: Text, has_written: Bool = false, has_moved: Bool = false }

pub data Told { kind: Text, domains: List<Text>, is_sent: Bool = false }

pub data Plain {
  owner: Int,
  shop: Text,
  made_at: Duration,
  forward_to: Text,
  known: List<Entry>,
  status: Text = "open",
  pins: List<Text> = [],
  strangers: List<(Text, Duration)> = [],  // every mail, and not just each base's latest
  wrote_while_closed: List<Text> = [],     // known domains, which count once it's reopened
  replaced_by: Text? = none,
  notices: List<Told> = [],  // the oldest first
}

pub data Service { aliases: Map<Text, Plain> = Map(), blocked: List<Text> = [], now: Duration = 0s }

fn is_within(domain: Str, parent: Str) -> Bool {
  labels = parent.split('.').list()
  domain.split('.').list().last_items(labels.size) == labels
}

fn is_ending(domain: Str) -> Bool {
  [first, second] = domain.split('.').list() else return false
  "ac co com edu gov ltd me ne net or org plc".words().has(first)
    and second.char_list() is ['a'..='z', 'a'..='z']
}

fn base_of(domain: Str) -> Text {
  labels = domain.split('.').list()
  is_under_ending = labels.size > 2 and is_ending(labels.last_items(2).join("."))
  labels.last_items(if is_under_ending { 3 } else { 2 }).join(".")
}

// The position of the longest known domain that covers this one.
fn Plain.entry_for(self, domain: Str) -> Int? {
  at = try @known.find_max_by(entry => {
    if is_within(domain, entry.domain) { entry.domain.size } else { 0 }
  })

  if is_within(domain, @known[at].domain) { at } else { none }
}

fn Plain.close_if_done(edit self) {
  if @status == "moving"
      and @known.any(entry => entry.has_moved)
      and @known.all(entry => entry.has_moved or not entry.has_written) {
    @status = "closed"
  }
}

fn Plain.tell(edit self, kind: Str, domains: [Text]) {
  @notices.push(Told { kind, domains: domains.sorted() })
}

fn Plain.domains_where(self, test: fn(Entry) -> Bool) -> List<Text> {
  @known.filter(test).map(entry => entry.domain)
}

pub fn Service.pass(edit self, gap: Duration) {
  @now += gap
  for name in @aliases.keys() {
    newer = @aliases[name].replaced_by else continue
    is_late = @now - @aliases[newer].made_at >= 24h * 14
    edit alias = @aliases[name]
    if alias.status == "moving" and is_late and alias.notices.all(told => told.kind != "stalled") {
      alias.tell("stalled", alias.domains_where(entry => entry.has_written and not entry.has_moved))
    }
  }
}

fn Service.is_firm(self, domain: Str) -> Bool {
  var shops_of = Map<Text, Set<Text>>()
  for _, alias in @aliases {
    for entry in alias.known {
      if alias.status == "open" and entry.has_written and entry.domain != alias.shop {
        shops_of.get_or_insert(entry.domain, Set()).add(alias.shop)
      }
    }
  }

  shops_of.any((firm, shops) => is_within(domain, firm) and shops.size >= 3)
}

// Returns the reason for the answer.
fn Service.judge(edit self, sender: Str, name: Str) -> Text {
  (domain, now) = (sender.cut('@').1 else "", @now)
  (is_firm, is_own) = (@is_firm(domain), sender == @mailbox_of(name))
  firms = @aliases[name].strangers.map(((who, _)) => who).filter(who => @is_firm(who))
  is_listed = @blocked.any(listed => is_within(domain, listed))
  edit alias = @aliases[name]
  is_pinned = alias.pins.any(pin => pin == sender or is_within(domain, pin))
  if is_listed and not is_pinned and alias.status != "retired" { return "blocked" }
  entry = alias.entry_for(domain)
  if entry is some(at) {
    if alias.status == "closed" {
      alias.wrote_while_closed.push(alias.known[at].domain)
    } else {
      alias.known[at] = Entry { domain: alias.known[at].domain, has_written: true }
    }
  }

  if is_pinned { return "pinned" }
  if entry is not none and alias.status != "closed" { return "known" }
  if alias.status is "confined" | "moving" | "closed" {
    earlier = alias.notices.filter(told => told.kind == "turned_away")
    is_wanted = is_firm or entry is not none
    if is_wanted and earlier.size < 10 and earlier.all(told => told.domains != [base_of(domain)]) {
      alias.tell("turned_away", [base_of(domain)])
    }
  }

  if alias.status == "moving" { return "confined" }
  if alias.status != "open" { return alias.status }
  if is_own { return "own_mailbox" }
  if domain == "" { return "no_domain" }
  if now - alias.made_at < 24h * 14 and alias.known.size < 10 and not is_ending(domain) {
    alias.known.push(Entry { domain: base_of(domain), has_written: true })
    return "learned"
  }

  if is_firm { return "delivery_firm" }
  alias.strangers.push((base_of(domain), now))
  recent = alias.strangers.filter(((_, at)) => now - at < 24h).map(((who, _)) => who)
  burst = Set.of(recent.filter(who => alias.entry_for(who) is none and not firms.has(who)))
  if burst.size < 3 { return "stranger" }
  alias.status = "confined"
  alias.tell("leaked", burst.keys())
  "confined"
}

// The aliases that mail for this one passes through, starting with itself.
fn Service.chain(self, name: Str) -> List<Text> {
  next = @aliases[name].forward_to.strip_suffix("@alias.example") else return [name]
  [Text(name)] + @chain(next)
}

pub fn Service.mailbox_of(self, name: Str) -> Text {
  chain = @chain(name)
  @aliases[chain[chain.size - 1]].forward_to
}

// Returns the reason for the answer, and the mailbox if the mail is accepted.
pub fn Service.mail(edit self, sender: Str, name: Str) -> (Text, Text?) {
  reason = @judge(sender, name)
  if reason is "blocked" | "confined" | "closed" | "retired" { return (reason, none) }
  if reason == "own_mailbox" { return (reason, @mailbox_of(name)) }
  var newer = Text(name)
  while @aliases.keys().filter(other => @aliases[other].replaced_by == newer) is [older] {
    edit alias = @aliases[older]
    if alias.status == "moving" and alias.entry_for(sender.cut('@').1 else "") is some(at) {
      alias.known[at].has_moved = true
      alias.close_if_done()
      if alias.status == "closed" {
        alias.tell("closed", alias.domains_where(entry => entry.has_moved))
      }
    }

    newer = older
  }

  (reason, @mailbox_of(name))
}

pub fn Service.create(edit self, owner: Int, name: Str, given: Str, forward_to: Str) {
  rest = given.trim_prefix("www.")
  shop = if rest.has('.') and not is_ending(rest) { rest } else { given }
  @aliases[name] = Plain { owner, shop, made_at: @now, forward_to, known: [Entry { domain: shop }] }
}

// Returns the HTTP status. `value` is the body's one field, or for `replace` the offered name.
pub fn Service.act(edit self, member: Int, name: Str, action: Str, value: Str) -> Int {
  if @aliases[name].owner != member { return 404 }
  if action == "forward" and value.strip_suffix("@alias.example") is some(next) {
    if @aliases[next].owner != member or @chain(next).has(name) { return 409 }
  }

  now = @now
  edit alias = @aliases[name]
  match action {
    "pin" | "reopen" if alias.status == "retired" => return 409
    "replace" if alias.status != "confined" => return 409
    "forward" => alias.forward_to = value
    "pin" => {
      alias.pins.push_unique(value)
      alias.strangers.retain(((domain, _)) => not is_within(domain, value))
    }
    "unpin" => alias.pins.retain(pin => pin != value)
    "forget" => {
      alias.known.retain(entry => entry.domain != value)
      alias.close_if_done()
    }
    "confine" => if alias.status == "open" { alias.status = "confined" }
    "reopen" => {
      alias = Plain { ..alias, status: "open", strangers: [], replaced_by: none, notices: [] }
      late = replace(edit alias.wrote_while_closed, [])
      for edit entry in alias.known {
        entry.has_moved = false
        if late.has(entry.domain) { entry.has_written = true }
      }
    }
    "retire" => alias = Plain { ..alias, status: "retired", known: [], pins: [], notices: [] }
    "replace" => {
      known = alias.known.map(entry => Entry { domain: entry.domain })
      new = Plain { ..alias, status: "open", made_at: now, known, strangers: [], notices: [] }
      alias = Plain { ..alias, status: "moving", replaced_by: value }
      @aliases[value] = new
      return 201
    }
    else => panic("no such action")
  }

  200
}

// Returns the HTTP status.
pub fn Service.set_blocked(edit self, is_admin: Bool, domain: Str, is_blocked: Bool) -> Int {
  if not is_admin { return 403 }
  if is_blocked and is_ending(domain) { return 400 }
  @blocked.retain(listed => listed != domain)
  if is_blocked { @blocked.push(domain) }
  204
}
