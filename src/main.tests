// Tests of the whole server. The first three find every route by themselves.
import json { Json }
import random
import server/access_test { Customer }
import server/request_search
import server/scenarios { TestClient, anonymous, move_clock, power_loss, start, wait }
import server/two_worlds
import ./plain_service { Plain, Service }
import ./scene { create, join, log_in, with_server }

with scenarios

fn set_up_member(name: Str) -> Customer {
  same = json.object().put("old_password", "{name} password").put("password", "{name} password")
  expect join(name).post("/password", same.finish()).status() == 200
  (owner, spare) = (log_in(name), log_in(name))
  expect scene.create_unnamed(spare, "{name}.example").status() == 201
  _ = scene.create(owner, name)
  expect scene.forward(owner, name, "{name}@home.example").status() == 200
  _ = scene.mail("news@{name}.example", name)
  _ = owner.post("/aliases/{name}/forget", `{"domain":"mailer.example"}`)
  _ = scene.unpin(owner, name, "bank.example")
  _ = scene.pin(owner, name, "bank.example")
  _ = owner.post("/aliases/{name}/confine", "")

  // Endings are never learned, so these are a burst even for a new alias, which makes a notice.
  _ = scene.create(owner, "{name}-leaked")
  for ending in ["co.uk", "org.uk", "com.au"] { _ = scene.mail("x@{ending}", "{name}-leaked") }

  // Every member may see the list, so these have nobody's name in them.
  for domain in ["spam.example", "junk.example"] { _ = scene.block(scene.admin(), domain) }
  _ = scene.unblock(scene.admin(), "junk.example")
  Customer {
    people: [owner],
    staff: [scene.admin(), scene.mail_server()],
    staff_only: ["/members/*", "/check", "/outbox/*", "POST /blocks", "DELETE /blocks/*"],
    leavers: [(spare, spare.new_request("POST", "/logout", ""))],
  }
}

test "each route keeps members apart" {
  set_time_limit(5m)
  access_test.run(with_server, set_up_member)
}

test "no sequence of requests breaks a rule" (seed: request_search.Seed) {
  set_time_limit(120s)
  request_search.run(with_server, seed, set_up_member)
}

// Asking for a name is left out, since it has to say when the name is taken.
test "nobody else can tell that Ann has an alias" {
  two_worlds.run(
    with_server,
    worlds => {
      (ann, bo) = (join("ann"), set_up_member("bo").people[0])
      _ = worlds.secretly(
        owner: ann,
        outsiders: [bo, anonymous()],
        () => scene.create(ann, "boots"),
      )
    },
    except: ["POST /aliases"],
  )
}

test "forwarding to Ann's alias is refused just as if there were none" {
  with_server(() => {
    (ann, bo) = (join("ann"), join("bo"))
    _ = create(bo, "hats")
    to = "boots@alias.example"
    before = [scene.forward(bo, "hats", to), create(bo, "socks", to)]
    expect create(ann, "boots").status() == 201
    after = [scene.forward(bo, "hats", to), create(bo, "socks", to)]
    for i, reply in after {
      expect reply.status() == 409 and reply.body == before[i].body
    }
  })
}

// ## The server against a plain version

// These overlap, nest and look alike. The first five are also shops.
const domains: List<Text> = [
  "boots.example", "www.hats.example", "socks.example", "myboots.example", "eu.mailer.example",
  "news.boots.example", "mailer.example", "parcels.example", "mail.post.co.uk", "co.uk",
  "hats.example",
]

// Aliases forward to these, and mail comes from them. The last may be known or pinned.
const mailboxes: List<Text> = ["me@home.example", "bo@home.example", "gran@parcels.example"]

data SeenKnown { domain: Text, habit: Text }
data Seen { status: Text, forward_to: Text, known: List<SeenKnown>, pins: List<Text> }
data SeenPage is Json { aliases: List<Seen> }

fn as_seen(alias: Plain) -> Seen {
  known = alias.known.map(entry => {
    habit = if entry.has_moved {
      "moved"
    } else if entry.has_written {
      "writes_here"
    } else {
      "expected"
    }

    SeenKnown { domain: entry.domain, habit }
  })

  Seen { status: alias.status, forward_to: alias.forward_to, known, pins: alias.pins }
}

fn compare_lists(plain: Service, family: [TestClient]) {
  for member, client in family {
    names = plain.aliases.keys().filter(name => plain.aliases[name].owner == member).sorted()
    expect json.decode<SeenPage>(client.get("/aliases").body).aliases
      == names.map(name => as_seen(plain.aliases[name]))
  }
}

data SeenNotice { kind: Text, address: Text, domains: List<Text>, sent: Bool }
data SeenNotices is Json { notices: List<SeenNotice> }

// This goes alias by alias, since moves that stall together may be told of in any order.
fn compare_notices(plain: Service, family: [TestClient]) {
  lists = family.map(client => json.decode<SeenNotices>(client.get("/notices?limit=200").body))
  all_letters = scene.letters()
  for name, alias in plain.aliases {
    address = "{name}@alias.example"
    expected = alias.notices.reversed().map(told => {
      SeenNotice { kind: told.kind, address, domains: told.domains, sent: told.is_sent }
    })

    for member, list in lists {
      expect list.notices.filter(notice => notice.address == address)
        == if member == alias.owner { expected } else { [] }
    }

    letters = all_letters.filter(letter => letter.address == address)
    unsent = alias.notices.filter(told => not told.is_sent)
    expect letters.map(letter => letter.kind) == unsent.map(told => told.kind)
    for i, letter in letters {
      expect letter.deliver_to == plain.mailbox_of(name)
      expect ([address, alias.shop] + unsent[i].domains).all(word => letter.text.contains(word))
      expect (letter.subject + letter.text.replace("\n", "")).bytes.all(byte => byte is ' '..='~')
    }
  }
}

fn send_oldest_notice(edit plain: Service, name: Str) {
  letters = scene.letters()
  letter = letters.first_where(letter => letter.address == "{name}@alias.example") else return
  expect scene.post_sent(letter.id) == 204
  edit told = plain.aliases[name].notices.first_where(told => not told.is_sent) else return
  told.is_sent = true
}

// The plain version is sent lower case, and the server has to do the same for any other.
fn in_any_case(edit rng: random.Rng, text: Str) -> Text {
  at = rng.below(text.size + 1)
  text[..at] + text[at..].upper_ascii()
}

fn compare_mail(edit plain: Service, edit rng: random.Rng, sender: Str, name: Str) {
  (reason, mailbox) = plain.mail(sender, name)
  recipient = in_any_case(edit rng, "{name}@alias.example")
  expect scene.check(in_any_case(edit rng, sender), recipient).body
    == if mailbox is some(to) {
      json.object().put("accept", true).put("reason", reason).put("deliver_to", to).finish()
    } else {
      json.object().put("accept", false).put("reason", reason).finish()
    }
}

fn one_of(edit rng: random.Rng, choices: [Text]) -> Text { choices[rng.below(choices.size)] }

// Has a member, who is usually its owner, do something at random to an alias, in both versions.
fn compare_random_request(
  edit plain: Service,
  edit rng: random.Rng,
  family: [TestClient],
  name: Str,
) {
  owner = plain.aliases[name].owner
  member = if rng.below(10) == 0 { 1 - owner } else { owner }
  client = family[member]
  common: List<Text> = ["pin", "unpin", "forget", "confine", "replace", "reopen", "forward"]
  shown = family[owner].get("/aliases/{in_any_case(edit rng, name)}")
  expect shown.text_at("name") == name
  is_confined = plain.aliases[name].status == "confined"

  // Lean toward moves and away from retiring, or few walks would get far.
  action: Text = match rng.below(20) {
    0 => "retire"
    1..=6 => if is_confined { "replace" } else { "confine" }
    else => one_of(edit rng, common)
  }

  value: Text = match action {
    "pin" | "unpin" => one_of(edit rng, ["gran@", ""]) + one_of(edit rng, domains[4..])
    "forget" => one_of(edit rng, domains)
    "forward" if rng.below(3) == 0 => one_of(edit rng, mailboxes)
    "forward" => "{one_of(edit rng, plain.aliases.keys())}@alias.example"
    "replace" if is_confined => shown.text_at("offer").cut('@').0
    else => ""
  }

  (sent_name, sent_value) = (in_any_case(edit rng, name), in_any_case(edit rng, value))
  path = "/aliases/{sent_name}/{action}"
  reply = match action {
    "pin" => scene.pin(client, sent_name, sent_value)
    "unpin" => scene.unpin(client, sent_name, sent_value)
    "forget" => client.post(path, json.object().put("domain", sent_value).finish())
    // A mailbox keeps its capitals, which may matter to its own server.
    "forward" if mailboxes.has(value) => scene.forward(client, sent_name, value)
    "forward" => scene.forward(client, sent_name, sent_value)
    else => client.post(path, "")
  }

  expect reply.status() == plain.act(member, name, action, value)
}

data SeenBlocks is Json { domains: List<Text> }

fn compare_block(edit plain: Service, edit rng: random.Rng, member: TestClient) {
  is_admin = rng.below(10) != 0
  client = if is_admin { scene.admin() } else { member }

  // The list is kept short, or little mail would get through.
  is_blocked = rng.below(3) >= plain.blocked.size
  choices = if is_blocked { domains + ["home.example", "post.co.uk"] } else { plain.blocked }
  domain = one_of(edit rng, choices)
  sent = in_any_case(edit rng, domain)
  reply = if is_blocked { scene.block(client, sent) } else { scene.unblock(client, sent) }
  expect reply.status() == plain.set_blocked(is_admin, domain, is_blocked)
  expect json.decode<SeenBlocks>(member.get("/blocks").body).domains == plain.blocked.sorted()
}

test "the server agrees with a plain version, through mail, owners' acts and power cuts" (
  seed: u64,
) {
  set_time_limit(120s)
  with_server(() => {
    var family = [join("ann"), join("bo")], plain = Service {}, rng = random.new(seed)
    for i, shop in domains[..5] {
      name = shop.trim_suffix(".example")
      expect create(family[i / 3], name).status() == 201
      plain.create(i / 3, name, shop, "me@home.example")
    }

    for _ in 0..150 {
      name = one_of(edit rng, plain.aliases.keys())
      match rng.below(40) {
        0 => {
          power_loss()
          start([])
        }
        1..=3 => {
          gap = [13h, 24h * 14][rng.below(2)]
          move_clock(gap)
          wait(5s)  // for moves to stall
          plain.pass(gap)
          family = [log_in("ann"), log_in("bo")]  // A session lasts 30 days.
        }
        4..=14 => compare_random_request(edit plain, edit rng, family, name)
        15 => compare_mail(edit plain, edit rng, "", name)
        16..=18 => compare_mail(edit plain, edit rng, one_of(edit rng, mailboxes), name)
        else => for _ in 0..=rng.below(3) {
          sender = one_of(edit rng, ["gran@", "news@"]) + one_of(edit rng, domains)
          compare_mail(edit plain, edit rng, sender, name)
        }
      }

      if rng.below(8) == 0 { send_oldest_notice(edit plain, name) }
      if rng.below(12) == 0 { compare_block(edit plain, edit rng, family[0]) }
      compare_lists(plain, family)
      compare_notices(plain, family)
    }

    // Removing Ann retires all of her aliases, and Bo's carry on.
    expect scene.admin().delete("/members/ann").status() == 204
    wait(1m)
    for name in plain.aliases.keys() { _ = plain.act(0, name, "retire", "") }
    for name in plain.aliases.keys() {
      compare_mail(edit plain, edit rng, "gran@mailer.example", name)
    }

    compare_notices(plain, [scene.admin(), family[1]])  // The admin has none, as Ann now hasn't.
  })
}

// Has Ann do the given thing to an alias, in both versions.
fn compare_anns_request(
  edit plain: Service,
  ann: TestClient,
  name: Str,
  action: Str,
  domain: Str = "",
) {
  body = if domain == "" { "" } else { json.object().put("domain", domain).finish() }
  expect ann.post("/aliases/{name}/{action}", body).status() == plain.act(0, name, action, domain)
}

// The walk above seldom has a stranger change what it is within a day.
test "the two agree on bursts, as strangers are learned, forgotten, blocked or found to be firms" (
  seed: u64,
) {
  set_time_limit(120s)
  with_server(() => {
    (ann, witnesses) = (join("ann"), ["hats", "socks", "books"])
    var plain = Service {}, rng = random.new(seed)
    for name in ["boots", "hats", "socks", "books"] {
      expect create(ann, name).status() == 201
      plain.create(0, name, "{name}.example", "me@home.example")
    }

    // It's then full, so it learns a stranger only once it has forgotten another domain.
    for i in 0..9 {
      compare_mail(edit plain, edit rng, "x@d{i}.example", "boots")
    }

    for _ in 0..80 {
      base = "d{rng.below(14)}.example"
      known = plain.aliases["boots"].known.map(entry => entry.domain)
      strangers = plain.aliases["boots"].strangers.map(((who, _)) => who)
      stranger = strangers.last() else base
      match rng.below(16) {
        0 => {
          move_clock(13h)
          plain.pass(13h)
        }
        1 => {
          is_blocked = not plain.blocked.has(stranger)
          _ = if is_blocked {
            scene.block(scene.admin(), stranger)
          } else {
            scene.unblock(scene.admin(), stranger)
          }

          _ = plain.set_blocked(true, stranger, is_blocked)
        }
        2 => for name in witnesses { compare_mail(edit plain, edit rng, "x@{stranger}", name) }
        3 | 4 => compare_anns_request(edit plain, ann, "hats", "forget", stranger)
        5 | 6 => {
          compare_anns_request(edit plain, ann, "boots", "forget", one_of(edit rng, known))
          compare_mail(edit plain, edit rng, "x@{stranger}", "boots")
        }
        else => compare_mail(edit plain, edit rng, "x@mail.{base}", "boots")
      }

      compare_notices(plain, [ann])
      if plain.aliases["boots"].status != "open" {
        compare_anns_request(edit plain, ann, "boots", "reopen")
      }
    }
  })
}
