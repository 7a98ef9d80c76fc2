import json { Json }
import tasks
import server/scenarios {
  TestClient, anonymous, becomes_true, set_disk_fault, wait, consistently, day, kill, move_clock,
  start, stored_rows,
}
import ./scene {
  ann_with_boots, create, join, letters, mail, mail_server, make_firms, post_sent, replace_alias,
  status_of, with_server,
}

with scenarios

data Listed { kind: Text, address: Text, domains: List<Text> }
data Listing is Json { notices: List<Listed> }

// A notice in words, as in "leaked boots a.example b.example c.example".
fn in_words(kind: Text, address: Str, domains: List<Text>) -> Text {
  ([kind, Text(address.trim_suffix("@alias.example"))] + domains).join(" ")
}

fn notices_in(body: Str) -> List<Text> {
  json.decode<Listing>(body).notices.map(it => in_words(it.kind, it.address, it.domains))
}

fn notices_of(member: TestClient) -> List<Text> { notices_in(member.get("/notices").body) }

fn outbox() -> List<Text> {
  letters().map(it => in_words(it.kind, it.address, it.domains))
}

const leak = "leaked boots a.example b.example c.example"

fn send_burst(name: Str) {
  expect mail("x@c.example", name) == "accept stranger"
  expect mail("x@mail.a.example", name) == "accept stranger"
  expect mail("x@b.example", name) == "refuse confined"
}

fn ann_with_a_leak() -> TestClient {
  ann = ann_with_boots()
  move_clock(day * 15)
  send_burst("boots")
  ann
}

test "a leak's notice has just the bases that made the burst, and the time of its mail" {
  with_server(() => {
    ann = ann_with_boots()
    move_clock(day * 15)
    expect mail("x@earlier.example", "boots") == "accept stranger"
    move_clock(day)
    send_burst("boots")
    expect notices_of(ann) == [leak]
    expect ann.get("/notices").text_at("notices.0.at")
      == ann.get("/aliases/boots").text_at("strangers.3.last_seen")
  })
}

test "a notice doesn't change, even with the alias domain" {
  with_server(() => {
    ann = ann_with_a_leak()
    listed = ann.get("/notices").body
    _ = scene.pin(ann, "boots", "a.example")
    _ = ann.post("/aliases/boots/replace", "")
    kill()
    start(["ALIAS_DOMAIN=other.example"])
    expect ann.get("/notices").body == listed
  })
}

test "a member pages through their own notices, newest first" {
  with_server(() => {
    (ann, bo) = (join("ann"), join("bo"))
    leaks = [(ann, "hats"), (bo, "books"), (ann, "boots"), (bo, "toys"), (ann, "socks")]
    for (member, name) in leaks { _ = create(member, name) }
    move_clock(day * 15)
    for (_, name) in leaks { send_burst(name) }

    first = ann.get("/notices?limit=2")
    expect notices_in(first.body) == [leak.replace("boots", "socks"), leak]
    second = ann.get("/notices?limit=2&from={first.text_at("next")}")
    expect notices_in(second.body) == [leak.replace("boots", "hats")]
    expect second.json_at("next") == "null"

    // Ann's cursor shows Bo nothing of hers.
    expect notices_in(bo.get("/notices?from={first.text_at("next")}").body)
      == [leak.replace("boots", "toys"), leak.replace("boots", "books")]
    expect scene.admin().get("/notices").body == `{"notices":[],"next":null}`
    for limit in [0, 201] { expect ann.get("/notices?limit={limit}").status() == 400 }
  })
}

test "reopening, retiring or a removal drops the notices of just that alias" {
  with_server(() => {
    (ann, bo) = (ann_with_boots(), join("bo"))
    _ = create(bo, "boots2")
    move_clock(day * 15)
    for name in ["boots", "boots2"] { send_burst(name) }
    _ = match each(0..3) {
      0 => ann.post("/aliases/boots/reopen", "")
      1 => ann.post("/aliases/boots/retire", "")
      else => scene.admin().delete("/members/ann")
    }

    expect becomes_true(10s, () => stored_rows("notices.rows").size == 1)
    expect notices_of(bo) == [leak.replace("boots", "boots2")]
  })
}

test "a leak puts one notice in the outbox, which outlasts a kill" {
  with_server(() => {
    _ = ann_with_boots()
    move_clock(day * 15)
    for sender in ["x@c.example", "x@mail.a.example"] { _ = mail(sender, "boots") }
    expect mail_server().get("/outbox").body == `{"notices":[]}`
    _ = mail("x@b.example", "boots")
    expect outbox() == [leak] and letters()[0].deliver_to == "ann@home.example"

    shown = mail_server().get("/outbox").body
    for i in 0..100 {
      expect mail("x@spam{i}.example", "boots") == "refuse confined"
    }

    kill()
    start([])
    expect mail_server().get("/outbox").body == shown
  })
}

test "only the mail server empties the outbox, and only the owner sees what was sent" {
  with_server(() => {
    (ann, bo, admin) = (ann_with_a_leak(), join("bo"), scene.admin())
    id = letters()[0].id
    for client in [ann, admin, anonymous()] {
      expect client.get("/outbox").status() == 401
      expect client.post("/outbox/{id}/sent", "").status() == 401
    }

    expect mail_server().get("/notices").status() == 401
    expect ann.get("/notices").text_at("notices.0.id") == id
    expect ann.get("/notices").json_at("notices.0.sent") == "false"
    expect notices_of(bo).is_empty() and notices_of(admin).is_empty()
    for _ in 0..2 { expect post_sent(id) == 204 }
    expect outbox().is_empty() and notices_of(ann) == [leak]
    expect ann.get("/notices").json_at("notices.0.sent") == "true"
    expect notices_of(bo).is_empty() and notices_of(admin).is_empty()
  })
}

test "a notice follows its alias's forwards, until that's reopened or retired" {
  with_server(() => {
    ann = ann_with_a_leak()
    old_id = letters()[0].id
    _ = create(ann, "hub", "ann@work.example")
    _ = scene.forward(ann, "boots", "hub@alias.example")
    expect letters()[0].deliver_to == "ann@work.example"

    _ = ann.post("/aliases/boots/reopen", "")
    expect outbox().is_empty() and notices_of(ann).is_empty()
    send_burst("boots")
    expect letters()[0].id != old_id
    expect post_sent(old_id) == 204 and outbox() == [leak]

    _ = ann.post("/aliases/boots/retire", "")
    expect outbox().is_empty() and notices_of(ann).is_empty()
  })
}

test "marking an id that never existed changes nothing" {
  with_server(() => {
    _ = ann_with_a_leak()
    id = letters()[0].id
    for other in [Text(id[..31]), "{id}0", "boots", "%C3%A9", "a".repeat(4000)] {
      expect post_sent(other) == 204
    }

    // No route takes a path with a control byte, or of over 4,096 bytes.
    expect post_sent("%00") == 400 and post_sent("a".repeat(30_000)) == 414
    expect outbox() == [leak]
  })
}

test "the outbox has the family's 100 oldest unsent notices, even if the clock goes back" {
  with_server(() => {
    family = [join("ann"), join("bo")]
    names = List.filled_by(102, i => "a{102 - i}")
    for i, name in names { _ = create(family[i % 2], name) }
    move_clock(day * 16)
    for i, name in names {
      if i == 50 { move_clock(-day) }
      send_burst(name)
    }

    leaks = names.map(name => leak.replace("boots", name))
    expect outbox() == leaks[..100]
    _ = post_sent(letters()[0].id)
    expect outbox() == leaks[1..101]
  })
}

test "a letter names the alias, its shop and the domains, and nothing else of a sender" {
  with_server(() => {
    _ = ann_with_boots()
    move_clock(day * 15)
    for domain in ["a.example", "b.example", "b\u{fc}cher.example"] {
      _ = mail("secret\r\nBcc:secret@secret.{domain}", "boots")
    }

    expect not mail_server().get("/outbox").contains("secret")
    expect letters()[0].subject == "Your address boots@alias.example seems to have leaked"
    expect letters()[0].text.starts_with("""
      This is about boots@alias.example,
      your email address for the shop boots.example.

      It seems to have leaked, because these strangers all wrote to it within a day:

        a.example
        b.example
        xn--bcher-kva.example
      """)
  })
}

test "on a full disk, a leak is deferred along with its notice, and the outbox can still be read" {
  with_server(() => {
    _ = create(join("bo"), "hats")
    _ = ann_with_a_leak()
    for sender in ["x@a.example", "x@b.example"] { _ = mail(sender, "hats") }
    set_disk_fault(:full)
    expect scene.check("x@c.example", "hats@alias.example").status() == 507
    expect outbox() == [leak]
    set_disk_fault(:ok)
    expect mail("x@c.example", "hats") == "refuse confined"
    expect outbox() == [leak, leak.replace("boots", "hats")]
  })
}

test "a delivery firm that's turned away gets one notice, whichever host writes" {
  with_server(() => {
    ann = ann_with_boots()
    _ = make_firms([join("bo")], ["parcels.example"])
    _ = ann.post("/aliases/boots/confine", "")
    expect outbox().is_empty()
    for domain in ["eu.parcels.example", "us.parcels.example", "spam.example"] {
      expect mail("x@{domain}", "boots") == "refuse confined"
    }

    expect outbox() == ["turned_away boots parcels.example"]
    _ = post_sent(letters()[0].id)
    expect mail("x@parcels.example", "boots") == "refuse confined"
    expect outbox().is_empty() and notices_of(ann).size == 1

    _ = ann.post("/aliases/boots/reopen", "")
    _ = ann.post("/aliases/boots/confine", "")
    _ = mail("x@parcels.example", "boots")
    expect outbox() == ["turned_away boots parcels.example"]
  })
}

// After parcels.example has written to `boots` as a stranger, it still takes three others.
fn expect_a_burst_without_parcels(ann: TestClient) {
  for sender in ["x@s1.example", "x@s2.example"] {
    expect mail(sender, "boots") == "accept stranger"
  }

  boots = ann.get("/aliases/boots")
  expect boots.text_at("status") == "open" and outbox().is_empty()
  expect List.filled_by(3, i => boots.text_at("strangers.{i}.domain"))
    == ["parcels.example", "s1.example", "s2.example"]
  expect mail("x@s3.example", "boots") == "refuse confined"
  expect outbox() == ["leaked boots s1.example s2.example s3.example"]
}

test "a stranger that has since become a delivery firm is no part of a leak" {
  with_server(() => {
    ann = ann_with_boots()
    move_clock(day * 15)
    expect mail("x@parcels.example", "boots") == "accept stranger"
    _ = make_firms([join("bo")], ["parcels.example"])
    if each(false, true) {
      expect mail("x@parcels.example", "boots") == "accept delivery_firm"
    }

    expect_a_burst_without_parcels(ann)
  })
}

// Has a new alias learn d1.example to d9.example, after which it has room for no more.
fn fill(name: Str) {
  for i in 1..=9 { expect mail("x@d{i}.example", name) == "accept learned" }
}

test "a stranger that has since been learned is no part of a leak" {
  with_server(() => {
    ann = ann_with_boots()
    fill("boots")
    expect mail("x@parcels.example", "boots") == "accept stranger"
    _ = ann.post("/aliases/boots/forget", `{"domain":"d1.example"}`)
    expect mail("x@parcels.example", "boots") == "accept learned"
    expect_a_burst_without_parcels(ann)
  })
}

test "a stranger that has since been blocked is still part of a leak" {
  with_server(() => {
    _ = ann_with_boots()
    move_clock(day * 15)
    expect mail("x@spam.example", "boots") == "accept stranger"
    expect scene.block(scene.admin(), "spam.example").status() == 204
    expect mail("x@s1.example", "boots") == "accept stranger"
    expect mail("x@s2.example", "boots") == "refuse confined"
    expect outbox() == ["leaked boots s1.example s2.example spam.example"]
  })
}

test "a stranger that was learned counts again once it's forgotten" {
  with_server(() => {
    ann = ann_with_boots()
    fill("boots")
    expect mail("x@parcels.example", "boots") == "accept stranger"
    _ = ann.post("/aliases/boots/forget", `{"domain":"d1.example"}`)
    expect mail("x@parcels.example", "boots") == "accept learned"
    for sender in ["x@s1.example", "x@s2.example"] {
      expect mail(sender, "boots") == "accept stranger"
    }

    _ = ann.post("/aliases/boots/forget", `{"domain":"parcels.example"}`)
    expect mail("x@d1.example", "boots") == "accept learned"
    expect status_of(ann, "boots") == "open"
    expect mail("x@s1.example", "boots") == "refuse confined"
    expect outbox() == ["leaked boots parcels.example s1.example s2.example"]
  })
}

test "a blocked stranger is left out of a burst just while it's a delivery firm" {
  with_server(() => {
    (ann, bo) = (ann_with_boots(), join("bo"))
    fill("boots")
    expect mail("x@parcels.example", "boots") == "accept stranger"
    witnesses = make_firms([bo], ["parcels.example"])
    expect scene.block(scene.admin(), "parcels.example").status() == 204
    for sender in ["x@s1.example", "x@s2.example"] {
      expect mail(sender, "boots") == "accept stranger"
    }

    _ = bo.post("/aliases/{witnesses[0]}/confine", "")
    expect status_of(ann, "boots") == "open"
    expect mail("x@s2.example", "boots") == "refuse confined"
    expect outbox() == ["leaked boots parcels.example s1.example s2.example"]
  })
}

// The names of the first notice's fields, in order.
fn fields_in(body: Str) -> List<Text> {
  json.parse(body).at("notices").item(0).entries().map(member => Text(member.name))
}

test "knowing one host doesn't leave its base out of a burst, whose notice has just its fields" {
  with_server(() => {
    ann = ann_with_boots()
    toys = `{"name":"toys","shop":"shop.toys.example","forward_to":"ann@home.example"}`
    expect ann.post("/aliases", toys).status() == 201
    fill("toys")
    expect mail("x@toys.example", "toys") == "accept stranger"
    expect mail("x@shop.toys.example", "toys") == "accept known"
    expect mail("x@s1.example", "toys") == "accept stranger"
    expect mail("x@s2.example", "toys") == "refuse confined"
    expect outbox() == ["leaked toys s1.example s2.example toys.example"]

    in_both: List<Text> = ["id", "kind", "address", "at", "domains"]
    expect fields_in(ann.get("/notices").body) == in_both + ["sent"]
    expect fields_in(mail_server().get("/outbox").body)
      == in_both + ["deliver_to", "subject", "text"]
  })
}

test "a firm that's pinned, or that writes to a retired alias, makes no notice" {
  with_server(() => {
    ann = ann_with_boots()
    _ = make_firms([join("bo")], ["parcels.example"])
    _ = scene.pin(ann, "boots", "parcels.example")
    _ = ann.post("/aliases/boots/confine", "")
    expect mail("x@parcels.example", "boots") == "accept pinned" and outbox().is_empty()
    _ = ann.post("/aliases/boots/retire", "")
    expect mail("x@parcels.example", "boots") == "refuse retired" and outbox().is_empty()
  })
}

test "an owner hears that an alias has closed, and then that it turned its shop away" {
  with_server(() => {
    ann = ann_with_boots()
    _ = mail("orders@boots.example", "boots")
    _ = mail("x@accounts.boots.example", replace_alias(ann, "boots"))
    for sender in ["x@orders.boots.example", "x@myboots.example"] {
      expect mail(sender, "boots") == "refuse closed"
    }

    expect outbox() == ["closed boots boots.example", "turned_away boots boots.example"]
    first = ann.get("/notices?limit=1")
    expect notices_in(first.body) == ["turned_away boots boots.example"]
    expect notices_in(ann.get("/notices?limit=1&from={first.text_at("next")}").body)
      == ["closed boots boots.example"]
  })
}

test "one mail that closes two aliases makes a notice for each, and later mail makes none" {
  with_server(() => {
    ann = ann_with_boots()
    _ = mail("orders@boots.example", "boots")
    second = replace_alias(ann, "boots")
    third = replace_alias(ann, second)
    for _ in 0..2 {
      _ = mail("orders@boots.example", third)
      expect outbox() == ["closed {second} boots.example", "closed boots boots.example"]
    }
  })
}

test "just ten firms get a notice, and a removal empties the outbox" {
  with_server(() => {
    ann = ann_with_boots()
    firms = List.filled_by(11, i => "firm{i}.example")
    _ = make_firms([join("bo")], firms)
    _ = ann.post("/aliases/boots/confine", "")
    for firm in firms { expect mail("x@{firm}", "boots") == "refuse confined" }
    expect outbox() == firms[..10].map(firm => "turned_away boots {firm}")
    _ = scene.admin().delete("/members/ann")
    expect becomes_true(10s, () => outbox().is_empty())
  })
}

// Lets time pass, and gives the server a moment to notice.
fn pass(gap: Duration) {
  move_clock(gap)
  wait(5s)
}

test "a move that's still waiting after 14 days gets one notice" {
  with_server(() => {
    ann = ann_with_boots()
    for sender in ["orders@boots.example", "x@parcels.example"] { _ = mail(sender, "boots") }
    _ = mail("orders@boots.example", replace_alias(ann, "boots"))
    pass(day * 13)
    expect outbox().is_empty()
    pass(day * 2)
    expect outbox() == ["stalled boots parcels.example"]
    shown = mail_server().get("/outbox").body
    pass(day * 25)
    expect mail_server().get("/outbox").body == shown

    forgotten = scene.log_in("ann").post("/aliases/boots/forget", `{"domain":"parcels.example"}`)
    expect forgotten.text_at("status") == "closed"
    expect mail_server().get("/outbox").body == shown
  })
}

test "a stalled move's notice warns of what forgetting its sender then does" {
  with_server(() => {
    ann = ann_with_boots()
    _ = mail("orders@boots.example", "boots")
    _ = replace_alias(ann, "boots")
    pass(day * 15)
    expect outbox() == ["stalled boots boots.example"]
    text = letters()[0].text.words().list().join(" ")
    expect text.is_ascii()
    for warning in [
      "The old address will refuse a forgotten sender, unless that sender is pinned",
      "It closes only once some sender that it still knows has used the new address.",
      "If none will, you can retire it, which shuts out everyone for good.",
    ] {
      expect text.contains(warning)
    }

    forgotten = ann.post("/aliases/boots/forget", `{"domain":"boots.example"}`)
    expect forgotten.text_at("status") == "moving"
    expect mail("orders@boots.example", "boots") == "refuse confined"
  })
}

test "a move stalls while the server is down, though it's waiting for nobody" {
  with_server(() => {
    _ = replace_alias(ann_with_boots(), "boots")
    kill()
    move_clock(day * 14)
    start([])
    expect becomes_true(10s, () => outbox() == ["stalled boots"])
    _ = post_sent(letters()[0].id)
    kill()
    start([])
    expect consistently(10s, () => outbox().is_empty())
  })
}

test "a move's 14 days count from when it was replaced, and afresh after reopening" {
  with_server(() => {
    _ = ann_with_boots().post("/aliases/boots/confine", "")
    pass(day * 5)
    for _ in 0..2 {
      ann = scene.log_in("ann")
      _ = replace_alias(ann, "boots")
      pass(day * 14 - 1m)
      expect outbox().is_empty()
      pass(1m)
      expect outbox() == ["stalled boots"]
      _ = ann.post("/aliases/boots/reopen", "")
    }
  })
}

test "a move that has ended doesn't stall" {
  with_server(() => {
    ann = ann_with_boots()
    second = replace_alias(ann, "boots")
    action = each("reopen", "retire", "move")
    _ = if action == "move" {
      scene.check("x@boots.example", "{second}@alias.example")
    } else {
      ann.post("/aliases/boots/{action}", "")
    }

    shown = outbox()
    pass(day * 15)
    expect outbox() == shown
  })
}

test "many mails at once make one notice of each thing that happened" {
  with_server(() => {
    ann = ann_with_boots()
    _ = create(ann, "hats")
    _ = mail("x@hats.example", "hats")
    new_hats = replace_alias(ann, "hats")
    move_clock(day * 13)
    senders = ["x@co.uk", "x@org.uk", "x@com.au"]  // Endings are strangers from the start.
    simulate(only: [], () => {
      _ = tasks.map_index(8, i => {
        if i < 6 { mail(senders[i % 3], "boots") } else { mail("x@hats.example", new_hats) }
      })

      _ = tasks.map_index(2, _ => mail("x@hats.example", "hats"))
    })

    expect outbox().sorted() == [
      "closed hats hats.example",
      "leaked boots co.uk com.au org.uk",
      "turned_away hats hats.example",
    ]
  })
}

test "marking an old notice sent, during a reopening and a new leak, never hides the new one" {
  with_server(() => {
    ann = ann_with_a_leak()
    old_id = letters()[0].id
    simulate(only: [], () => {
      _ = tasks.all(
        () => post_sent(old_id),
        () => {
          _ = ann.post("/aliases/boots/reopen", "")
          send_burst("boots")
        },
      )
    })

    expect outbox() == [leak] and notices_of(ann) == [leak]
  })
}

test "whatever fails, an alias has a notice just when mail has confined or closed it" {
  set_time_limit(120s)
  with_server(() => {
    ann = ann_with_boots()
    move_clock(day * 15)
    for sender in ["x@a.example", "x@b.example"] { _ = mail(sender, "boots") }
    _ = create(ann, "hats")
    new_hats = replace_alias(ann, "hats")
    mails = [("x@c.example", "boots"), ("x@hats.example", new_hats)]
    simulate(() => {
      for (sender, name) in mails { _ = scene.check(sender, "{name}@alias.example") }
    })

    closing = "closed hats hats.example"
    expect outbox().count(notice => notice == leak) == Int(status_of(ann, "boots") == "confined")
    expect outbox().count(notice => notice == closing) == Int(status_of(ann, "hats") == "closed")

    // The mail server tries again.
    for (sender, name) in mails { _ = mail(sender, name) }
    expect outbox().sorted() == [closing, leak]
  })
}

test "whatever fails, a move that stalls gets one notice" {
  set_time_limit(120s)
  with_server(() => {
    _ = replace_alias(ann_with_boots(), "boots")
    simulate(() => pass(day * 14))
    expect becomes_true(5m, () => not outbox().is_empty())
    expect outbox() == ["stalled boots"]
  })
}
