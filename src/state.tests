// These tests break each rule in `State.rules` on purpose. The routes never do, so nothing else
// would notice if a rule were weakened or removed.
import ./addresses
import ./domains { Domain }
import ./notices { Kind }
import ./site { Site }

const member_role = 0
const boots = Name("boots")
const pinned = Name("pinned")
const retired = Name("retired")
const bank = Domain("bank.example")
const school = Domain("school.example")

fn alias_of(owner: Str) -> Alias { Alias(owner, Domain("boots.example"), Moment.epoch()) }

fn with_two_pins() -> Alias {
  var alias = alias_of("ann")
  for domain in [bank, school] { alias.pin(:domain(domain)) }
  alias
}

fn retire(edit state: State, name: Name) {
  expect state.aliases.update(name, alias => alias.retire())
}

// Returns whether the rules let `user_id`, who has this role, make this edit to `before`.
fn passes_rules(before: State, user_id: Str, role: Int, make_edit: fn(edit State)) -> Bool {
  var after = copy before, tx = saved_state.fake_tx(user_id, Moment.epoch(), role)
  make_edit(edit after)
  saved_state.run_rules(before, after, edit tx)
  tx.broken_rule is none
}

// Returns whether the rules let `user_id` make this edit to a State in which Ann has three aliases.
fn is_allowed(user_id: Str, make_edit: fn(edit State)) -> Bool {
  var before = State {}
  before.aliases.insert(boots, alias_of("ann"))
  before.aliases.insert(pinned, with_two_pins())
  before.aliases.insert(retired, alias_of("ann"))
  retire(edit before, retired)
  passes_rules(before, user_id, member_role, make_edit)
}

test "an alias belongs for ever to the member who made it" {
  expect is_allowed("bo", state => state.aliases.insert(Name("hats"), alias_of("bo")))
  expect not is_allowed("bo", state => state.aliases.insert(Name("hats"), alias_of("ann")))
  expect not is_allowed(each("ann", "bo"), state => state.aliases.put(boots, alias_of("bo")))
  expect not is_allowed("ann", state => state.aliases.remove(boots))
}

test "a retired alias stays retired" {
  expect not is_allowed("ann", state => state.aliases.put(retired, alias_of("ann")))
}

test "only its owner retires an alias" {
  expect is_allowed("ann", state => retire(edit state, boots))
  expect not is_allowed(each("bo", "", mail_server_id), state => retire(edit state, boots))
}

test "a member forwards only their own aliases, and through no one else's" {
  expect is_allowed("ann", state => state.forwards.set(boots, :alias(retired)))
  expect not is_allowed("bo", state => state.forwards.set(boots, :alias(retired)))
  expect not is_allowed("bo", state => {
    state.aliases.insert(Name("hats"), alias_of("bo"))
    state.forwards.set(Name("hats"), :alias(boots))
  })
}

test "only its owner sets an alias's pins" {
  user_id = each("ann", "bo", mail_server_id)
  expect is_allowed(user_id, state => state.aliases.put(boots, with_two_pins()))
    == (user_id == "ann")
}

test "the mail server may confine an alias, and another member may not" {
  user_id = each("ann", "bo", mail_server_id)
  is_confined = is_allowed(user_id, state => {
    _ = state.aliases.update(boots, alias => alias.confine(Name("spare")))
    if user_id == mail_server_id { tell(edit state, :leaked) }
  })

  expect is_confined == (user_id != "bo")
}

fn may_edit(user_id: Str, name: Name, change: fn(edit Alias)) -> Bool {
  is_allowed(user_id, state => {
    expect state.aliases.update(name, alias => change(edit alias))
  })
}

test "even its owner's requests lose a pin only by unpinning it, or by retiring" {
  expect may_edit("ann", pinned, alias => alias.unpin(:domain(bank)))
  expect may_edit("ann", pinned, alias => alias.retire())
  expect not is_allowed("ann", state => state.aliases.put(pinned, alias_of("ann")))
  expect not may_edit("ann", pinned, alias => {
    alias.unpin(:domain(bank))
    alias.confine(Name("spare"))
  })
}

fn replacement_for(owner: Str, name: Name) -> Alias {
  var alias = alias_of(owner)
  alias.confine(Name("hats"))
  alias.replace(name, Moment.epoch()).1
}

test "an alias replaces only an older one of its owner's" {
  hats = Name("hats")
  expect is_allowed("ann", state => state.aliases.insert(hats, replacement_for("ann", boots)))
  expect not is_allowed("ann", state => state.aliases.insert(hats, replacement_for("ann", hats)))
  expect not is_allowed("bo", state => state.aliases.insert(hats, replacement_for("bo", boots)))
  expect not is_allowed("ann", state => state.aliases.put(boots, replacement_for("ann", pinned)))
}

test "no new alias has a name that's still on offer" {
  (offered, is_taken_up) = (Name("hats"), each(false, true))
  is_made = is_allowed("ann", state => {
    var alias = alias_of("ann")
    alias.confine(offered)
    new = if is_taken_up { alias.replace(boots, Moment.epoch()).1 } else { alias_of("ann") }
    state.aliases.put(boots, alias)
    state.aliases.insert(offered, new)
  })

  expect is_made == is_taken_up
}

test "only the admin makes an alias with a reserved name, and a member keeps one that they have" {
  name = Name(each("abuse", "admin", "administrator", "hostmaster", "postmaster", "webmaster"))
  (role, was_stored) = (each(member_role, accounts.admin_role), each(false, true))
  var before = State {}
  if was_stored { before.aliases.insert(name, alias_of("ann")) }
  expect passes_rules(before, "ann", role, state => state.aliases.put(name, with_two_pins()))
    == (role == accounts.admin_role or was_stored)
}

fn alias_at(owner: Str, status: Status) -> Alias {
  var alias = alias_of(owner)
  if status != :open { alias.confine(Name("spare")) }
  if status is :moving | :closed { _ = alias.replace(boots, Moment.epoch()) }
  if status == :closed { alias.note_moved(alias.shop) }
  if status == :retired { alias.retire() }
  alias
}

test "a removal retires all of a member's aliases, and strands no mail between its batches" {
  home: forwarding.Target = :mailbox(addresses.Address { local: "me", domain: bank })
  names = List.filled_by(each(0, 1, 10, 13, 501), i => Name("a{i}"))
  var state = State {}, tx = saved_state.fake_tx("ann", Moment.epoch())
  state.aliases.insert(boots, alias_of("bo"))
  state.forwards.set(boots, home)
  for i, name in names {
    state.aliases.insert(name, alias_at("ann", Status.all[i % 5]))
    state.forwards.set(name, if i == 0 { home } else { :alias(names[0]) })
    if Status.all[i % 5] == :confined { tell(edit state, :leaked, name) }
  }

  while state.remove_member(edit tx, "ann") {
    for name in names.filter(name => state.aliases.get(name)?.status != :retired) {
      expect state.forwards.mailbox_of(name).domain == bank
    }

    for (name, _) in state.notices.rows.all().keys() {
      expect state.forwards.mailbox_of(name).domain == bank
    }
  }

  expect names.all(name => state.aliases.get(name)?.status == :retired)
  expect state.forwards.targets.all().keys() == [boots]
  expect state.aliases.get(boots) == alias_of("bo")
  expect state.notices.rows.size() == 0
}

// ## Notices

// Adds a notice for `owner`, whatever the alias is like.
fn tell(
  edit state: State,
  kind: Kind,
  name: Name = boots,
  owner: Str = "ann",
  after: Duration = 0s,
) {
  var tx = saved_state.fake_tx(mail_server_id, Moment.epoch() + after)
  (here, alias) = (Site { domain: Domain("alias.example") }, alias_of(owner))
  match kind {
    :leaked => state.notices.add_leaked(edit tx, here, name, alias, [])
    :turned_away => state.notices.add_turned_away(edit tx, here, name, alias, bank)
    :stalled => state.notices.add_stalled(edit tx, here, name, alias)
    :closed => state.notices.add_closed(edit tx, here, name, alias)
  }
}

fn with_boots_at(status: Status) -> State {
  var state = State {}
  state.aliases.insert(boots, alias_at("ann", status))
  state
}

// Returns whether the rules let `user_id` give `boots` this status, and make this edit.
fn may_become(before: State, user_id: Str, status: Status, make_edit: fn(edit State)) -> Bool {
  passes_rules(before, user_id, member_role, state => {
    state.aliases.put(boots, alias_at("ann", status))
    make_edit(edit state)
  })
}

test "a new notice tells an alias's owner what happened" {
  (was, now, kind) = (each(Status.all), each(Status.all), each(Kind.all))
  is_true = (was, now, kind) is (:open, :confined, :leaked)
    | (:confined, :confined, :turned_away)
    | (:moving, :moving, :turned_away | :stalled)
    | (:closed, :closed, :turned_away)
    | (:moving, :closed, :closed)
  before = with_boots_at(was)
  expect may_become(before, mail_server_id, now, state => tell(edit state, kind)) == is_true
  expect not may_become(before, "ann", now, state => tell(edit state, kind))
  expect not may_become(before, mail_server_id, now, state => tell(edit state, kind, boots, "bo"))
}

test "mail confines or closes no alias without a notice, though its owner may" {
  (was, now) = each((Status.open, Status.confined), (Status.moving, Status.closed))
  user_id = each("ann", mail_server_id)
  expect may_become(with_boots_at(was), user_id, now, _ => {}) == (user_id == "ann")
}

fn with_a_notice() -> State {
  var state = with_boots_at(:confined)
  tell(edit state, :leaked)
  state
}

test "only the mail server marks a notice sent, and nobody swaps it for another" {
  (before, user_id) = (with_a_notice(), each("ann", "bo", mail_server_id))
  id = before.notices.rows.all().values()[0].id
  expect may_become(before, user_id, :confined, state => state.notices.mark_sent(id))
    == (user_id == mail_server_id)
  expect not may_become(before, user_id, :confined, state => {
    state.notices.drop_all_of(boots)
    tell(edit state, :leaked, after: 1s)
  })
}

test "an alias's notices go just when its owner reopens or retires it" {
  (before, status) = (with_a_notice(), each(Status.all))
  must_go = status is :open | :retired
  expect may_become(before, "ann", status, _ => {}) == not must_go
  user_id = each("ann", "bo", mail_server_id)
  expect may_become(before, user_id, status, state => state.notices.drop_all_of(boots))
    == (must_go and user_id == "ann")
}

// ## Blocks

test "only the admin changes the list of blocked domains" {
  (user_id, role) = each(("ann", 0), (mail_server_id, 0), ("", 0), ("boss", accounts.admin_role))
  var before = State {}
  before.blocks.block(bank)
  is_changed = passes_rules(before, user_id, role, state => {
    if each(false, true) { state.blocks.block(school) } else { state.blocks.unblock(bank) }
  })

  expect is_changed == (user_id == "boss")
}
