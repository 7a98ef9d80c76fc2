import tasks
import server/scenarios {
  TestClient, anonymous, day, kill, move_clock, power_loss, set_disk_fault, start, wait,
}
import ./scene {
  admin, ann_with_boots, block, create, join, letters, mail, mail_server, replace_alias, status_of,
  unblock, with_server,
}

with scenarios

fn blocks_seen_by(member: TestClient) -> List<Text> {
  json.decode<BlockList>(member.get("/blocks").body).domains
}

test "a domain is listed once, in one spelling, and outlasts a kill" {
  with_server(() => {
    (ann, boss) = (join("ann"), admin())
    expect ann.get("/blocks").body == `{"domains":[]}`
    for domain in ["Spam.Example.", "spam.example"] { expect block(boss, domain).status() == 204 }
    expect ann.get("/blocks").body == `{"domains":["spam.example"]}`

    kill()
    start([])
    expect blocks_seen_by(ann) == ["spam.example"]
    for _ in 0..2 { expect unblock(boss, "SPAM.example.").status() == 204 }

    kill()
    start([])
    expect blocks_seen_by(ann).is_empty()
  })
}

test "the list is sorted, and has each domain whole" {
  with_server(() => {
    boss = admin()
    given = ["www.c.example", "bücher.example", "aa.example", "a.example", "a-z.example", "x.co.uk"]
    for domain in given { expect block(boss, domain).status() == 204 }
    expect blocks_seen_by(boss) == [
      "a-z.example", "a.example", "aa.example", "www.c.example", "x.co.uk", "xn--bcher-kva.example",
    ]

    // Unblocking takes just the entry that's given.
    for domain in ["c.example", "mail.a.example", "co.uk", "b%C3%BCcher.example"] {
      expect unblock(boss, domain).status() == 204
    }

    expect blocks_seen_by(boss)
      == ["a-z.example", "a.example", "aa.example", "www.c.example", "x.co.uk"]
  })
}

test "only the admin changes the list, and only members see it" {
  with_server(() => {
    ann = join("ann")
    _ = block(admin(), "spam.example")
    for (client, status) in [(ann, 403), (mail_server(), 401), (anonymous(), 401)] {
      as_for_members = client.post("/members", `{"name":"eve","password":"a long password"}`)
      for domain in ["spam.example", "other.example", "com"] {
        for reply in [block(client, domain), unblock(client, domain)] {
          expect reply.status() == status and reply.body == as_for_members.body
        }
      }
    }

    for client in [mail_server(), anonymous()] { expect client.get("/blocks").status() == 401 }
    expect blocks_seen_by(ann) == ["spam.example"]

    // The list is the family's, so it stays when a member goes.
    expect admin().delete("/members/ann").status() == 204
    wait(1m)
    expect blocks_seen_by(admin()) == ["spam.example"]
  })
}

test "an unreadable domain gets 400, and so does blocking an ending" {
  with_server(() => {
    boss = admin()
    for domain in ["com", "x@spam.example", "*.spam.example", "a..example", "spam.example/x"] {
      expect block(boss, domain).status() == 400
      expect unblock(boss, domain.percent_encode()).status() == 400
    }

    for domain in ["co.uk", "CO.UK.", ""] { expect block(boss, domain).status() == 400 }
    expect boss.post("/blocks", `{}`).status() == 400
    expect blocks_seen_by(boss).is_empty()
  })
}

test "the list holds 1,000 domains" {
  with_server(() => {
    boss = admin()
    for i in 0..1000 { expect block(boss, "s{i}.example").status() == 204 }
    refused = block(boss, "other.example")
    expect refused.status() == 409 and refused.text_at("error") == "too_many_blocks"
    expect block(boss, "s7.example").status() == 204
    expect block(boss, "co.uk").status() == 400
    expect blocks_seen_by(boss) == List.filled_by(1000, i => "s{i}.example").sorted()

    expect unblock(boss, "s7.example").status() == 204
    expect block(boss, "other.example").status() == 204
    expect block(boss, "s7.example").status() == 409
  })
}

// ## Mail

fn admin_blocks(domain: Str) { expect block(admin(), domain).status() == 204 }

fn admin_unblocks(domain: Str) { expect unblock(admin(), domain).status() == 204 }

test "a blocked domain and its subdomains are refused, and a look-alike isn't" {
  with_server(() => {
    ann = ann_with_boots()
    shown = ann.get("/aliases/boots").body
    for domain in ["Spam.Example.", "spam.example"] { admin_blocks(domain) }
    for sender in ["x@spam.example", "x@mail.spam.example", `<"a@b"@MAIL.Spam.Example.>`] {
      expect scene.check(sender, "boots@alias.example").body
        == `{"accept":false,"reason":"blocked"}`
    }

    expect ann.get("/aliases/boots").body == shown
    expect mail("x@myspam.example", "boots") == "accept learned"
    expect mail("spam.example@spam.example.org", "boots") == "accept learned"
    for sender in ["", "spam.example", "x@a..spam.example"] {
      expect mail(sender, "boots") == "accept no_domain"
    }

    kill()
    start([])
    expect mail("x@spam.example", "boots") == "refuse blocked"
  })
}

test "a known domain is blocked, stays known, and gets in again once it's unblocked" {
  with_server(() => {
    ann = ann_with_boots()
    expect mail("x@spam.example", "boots") == "accept learned"
    _ = ann.post("/aliases/boots/confine", "")
    admin_blocks("spam.example")
    expect mail("x@spam.example", "boots") == "refuse blocked"
    expect ann.get("/aliases/boots").text_at("known.1.domain") == "spam.example"
    for _ in 0..2 { admin_unblocks("spam.example") }
    expect mail("x@spam.example", "boots") == "accept known"
  })
}

test "blocked domains aren't strangers, and make no burst" {
  with_server(() => {
    ann = ann_with_boots()
    for domain in ["c.example", "a.example", "b.example"] { admin_blocks(domain) }
    expect blocks_seen_by(ann) == ["a.example", "b.example", "c.example"]
    move_clock(day * 15)
    for domain in blocks_seen_by(ann) { expect mail("x@{domain}", "boots") == "refuse blocked" }
    expect mail("x@d.example", "boots") == "accept stranger"
    boots = ann.get("/aliases/boots")
    expect boots.text_at("status") == "open" and boots.int_at("strangers.size") == 1
    expect boots.text_at("strangers.0.domain") == "d.example" and letters().is_empty()
  })
}

test "a blocked delivery firm is refused without a notice" {
  with_server(() => {
    ann = ann_with_boots()
    witnesses = scene.make_firms([join("bo")], ["parcels.example"])
    _ = ann.post("/aliases/boots/confine", "")
    admin_blocks("parcels.example")
    for name in ["boots", witnesses[0]] {
      expect mail("x@parcels.example", name) == "refuse blocked"
    }

    expect letters().is_empty()

    admin_unblocks("parcels.example")
    expect mail("x@parcels.example", "boots") == "refuse confined"
    expect letters().map(letter => letter.kind) == ["turned_away"]

    // A notice that's been made stays.
    outbox = mail_server().get("/outbox").body
    admin_blocks("parcels.example")
    expect mail_server().get("/outbox").body == outbox
  })
}

test "a move waits for a blocked domain until it's forgotten" {
  with_server(() => {
    ann = ann_with_boots()
    for sender in ["orders@boots.example", "x@spam.example"] { _ = mail(sender, "boots") }
    new = replace_alias(ann, "boots")
    admin_blocks("spam.example")
    expect mail("orders@boots.example", new) == "accept known"
    for name in [new, "boots"] { expect mail("x@spam.example", name) == "refuse blocked" }
    boots = ann.get("/aliases/boots")
    expect boots.text_at("status") == "moving"
    expect boots.json_at("known.1") == `{"domain":"spam.example","habit":"writes_here"}`

    _ = ann.post("/aliases/boots/forget", `{"domain":"spam.example"}`)
    expect status_of(ann, "boots") == "closed"
    expect mail("x@spam.example", "boots") == "refuse blocked"

    _ = ann.post("/aliases/boots/retire", "")
    expect mail("x@spam.example", "boots") == "refuse retired"
    expect mail("x@spam.example", "nobody") == "refuse no_such_alias"
    expect scene.check("x@spam.example", "boots@other.example").text_at("reason") == "other_domain"
  })
}

test "blocked mail to an old alias doesn't undo a move" {
  with_server(() => {
    ann = ann_with_boots()
    for sender in ["orders@boots.example", "x@spam.example"] { _ = mail(sender, "boots") }
    new = replace_alias(ann, "boots")
    expect mail("x@spam.example", new) == "accept known"
    admin_blocks("spam.example")
    expect mail("x@spam.example", "boots") == "refuse blocked"
    expect mail("orders@boots.example", new) == "accept known"
    expect status_of(ann, "boots") == "closed"

    // It's still known, which would otherwise call for `turned_away`.
    expect mail("x@spam.example", "boots") == "refuse blocked"
    expect letters().size == 1
  })
}

test "a shop or one of its subdomains can be blocked, each by its own entry" {
  with_server(() => {
    _ = ann_with_boots()
    admin_blocks("ads.boots.example")
    expect mail("x@ads.boots.example", "boots") == "refuse blocked"
    expect mail("orders@boots.example", "boots") == "accept known"
    admin_blocks("boots.example")
    expect mail("orders@boots.example", "boots") == "refuse blocked"
    admin_unblocks("boots.example")
    expect mail("orders@boots.example", "boots") == "accept known"
    expect mail("x@ads.boots.example", "boots") == "refuse blocked"
  })
}

test "a pinned sender gets through a block, at just the alias that pinned it" {
  with_server(() => {
    ann = ann_with_boots()
    _ = create(ann, "hats", "boots@alias.example")
    status = each("open", "confined", "moving", "closed")
    if status == "confined" { _ = ann.post("/aliases/boots/confine", "") }
    if status is "moving" | "closed" {
      new = replace_alias(ann, "boots")
      if status == "closed" { _ = mail("x@boots.example", new) }
    }

    expect status_of(ann, "boots") == status
    admin_blocks("spam.example")
    _ = scene.pin(ann, "boots", "gran@spam.example")
    _ = scene.pin(ann, "boots", "bank.example")
    admin_blocks("ads.bank.example")
    for sender in ["gran@spam.example", "x@ads.bank.example"] {
      expect mail(sender, "boots") == "accept pinned"
      expect mail(sender, "hats") == "refuse blocked"
    }

    expect mail("x@spam.example", "boots") == "refuse blocked"
    _ = scene.unpin(ann, "boots", "gran@spam.example")
    expect mail("gran@spam.example", "boots") == "refuse blocked"
  })
}

test "a test mail from a blocked domain is refused too" {
  with_server(() => {
    _ = ann_with_boots()
    admin_blocks("home.example")
    expect mail("ann@home.example", "boots") == "refuse blocked"
    expect scene.check("x@boots.example", "boots@alias.example").text_at("deliver_to")
      == "ann@home.example"
  })
}

test "with a full disk, blocked mail is still refused, and the list stays as it was" {
  with_server(() => {
    (ann, boss) = (ann_with_boots(), admin())
    admin_blocks("spam.example")
    set_disk_fault(:full)
    expect mail("x@spam.example", "boots") == "refuse blocked"
    expect block(boss, "spam.example").status() == 204
    expect unblock(boss, "other.example").status() == 204
    expect block(boss, "other.example").status() == 507
    expect blocks_seen_by(ann) == ["spam.example"]
  })
}

// ## Failures, and requests made at once

test "of several blocks made at once, just one gets the last place" {
  set_time_limit(120s)
  with_server(() => {
    boss = admin()
    for i in 0..999 { _ = block(boss, "s{i}.example") }
    statuses = tasks.map_index(4, i => block(boss, "last{i}.example").status())
    expect statuses.sorted() == [204, 409, 409, 409]
    expect blocks_seen_by(boss).size == 1000
  })
}

test "mail that comes during a block is learned or blocked, and mail after it is blocked" {
  with_server(() => {
    (ann, boss) = (ann_with_boots(), admin())
    simulate(only: [], () => {
      (during, after) = tasks.all(
        () => mail("x@spam.example", "boots"),
        () => {
          expect block(boss, "spam.example").status() == 204
          mail("x@spam.example", "boots")
        },
      )

      is_known = ann.get("/aliases/boots").contains("spam.example")
      expect during == if is_known { "accept learned" } else { "refuse blocked" }
      expect after == "refuse blocked"
    })
  })
}

test "whatever fails, a change to the list that was acknowledged lasts" {
  set_time_limit(120s)
  with_server(() => {
    (ann, boss) = (ann_with_boots(), admin())
    admin_blocks("old.example")
    (was_blocked, was_unblocked) = simulate(() => {
      (
        block(boss, "new.example").end is :status(204),
        unblock(boss, "old.example").end is :status(204),
      )
    })

    power_loss()
    start([])
    listed = blocks_seen_by(ann)
    if was_blocked { expect listed.has("new.example") }
    if was_unblocked { expect not listed.has("old.example") }
    for domain in ["old.example", "new.example"] {
      expect mail("x@{domain}", "boots")
        == if listed.has(domain) { "refuse blocked" } else { "accept learned" }
    }
  })
}
