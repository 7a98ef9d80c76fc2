import tasks
import server/scenarios {
  TestClient, anonymous, becomes_true, day, kill, move_clock, power_loss, set_disk_fault, start,
  stored_rows,
}
import ./scene {
  ann_with_boots, create, join, mail, mail_server, replace_alias, status_of, with_server,
}

with scenarios

test "mail for an alias goes to the mailbox at the end of its chain" {
  with_server(() => {
    ann = join("ann")
    _ = create(ann, "shopping", "Ann@home.example")
    _ = create(ann, "boots", "shopping@alias.example")
    answer = scene.check("news@boots.example", "<BOOTS@Alias.Example>")
    expect answer.json_at("accept") == "true" and answer.text_at("deliver_to") == "Ann@home.example"

    // Retiring an alias shuts its own address, and not the aliases that lead through it.
    _ = ann.post("/aliases/shopping/retire", "")
    expect scene.check("a@b.example", "shopping@alias.example").body
      == `{"accept":false,"reason":"retired"}`
    _ = scene.forward(ann, "shopping", "ann@work.example")
    expect scene.check("", "boots@alias.example").text_at("deliver_to") == "ann@work.example"
  })
}

test "mail for anything but a live alias is refused" {
  with_server(() => {
    _ = create(join("ann"), "boots")
    for name in ["hats", "boots+x", ""] {
      expect mail("a@b.example", name) == "refuse no_such_alias"
    }

    for to in ["boots@notalias.example", "boots@sub.alias.example", "boots", ""] {
      expect scene.check("a@b.example", to).body == `{"accept":false,"reason":"other_domain"}`
    }

    expect stored_rows("forwards.targets").size == 1
    _ = scene.admin().delete("/members/ann")
    expect becomes_true(10s, () => mail("news@boots.example", "boots") == "refuse retired")
    expect stored_rows("forwards.targets").is_empty()
  })
}

test "only the mail server asks, and it can do nothing else" {
  with_server(() => {
    envelope = `{"sender":"a@b.example","recipient":"boots@alias.example"}`
    for client in [anonymous(), join("ann"), scene.admin()] {
      expect client.post("/check", envelope).status() == 401
    }

    expect mail_server().get("/aliases").status() == 401
    expect create(mail_server(), "boots").status() == 401
  })
}

test "what an alias learns outlasts a power cut, and its owner can see and undo it" {
  with_server(() => {
    ann = join("ann")
    _ = create(ann, "boots")
    expect mail("bounce-7@Mailer.Example.", "boots") == "accept learned"
    power_loss()
    start([])
    move_clock(day * 14)
    expect mail("bounce-8@eu.mailer.example", "boots") == "accept known"
    expect ann.get("/aliases/boots").json_at("known")
      == `[{"domain":"boots.example","habit":"expected"},{"domain":"mailer.example","habit":"writes_here"}]`

    expect ann.post("/aliases/boots/forget", `{"domain":"MAILER.example"}`).int_at("known.size")
      == 1
    expect mail("bounce-9@mailer.example", "boots") == "accept stranger"
  })
}

test "of many strangers at once, just two get through" {
  with_server(() => {
    ann = join("ann")
    _ = create(ann, "boots")
    move_clock(day * 14)
    answers = simulate(only: [], () => tasks.map_index(5, i => mail("a@spam{i}.example", "boots")))
    expect answers.count(answer => answer == "accept stranger") == 2
    expect answers.count(answer => answer == "refuse confined") == 3
    expect ann.get("/aliases?status=confined").int_at("aliases.0.strangers.size") == 5
  })
}

test "an owner confines and reopens an alias by hand" {
  with_server(() => {
    ann = join("ann")
    _ = create(ann, "boots")
    expect ann.post("/aliases/boots/confine", "").text_at("status") == "confined"
    expect mail("a@mailer.example", "boots") == "refuse confined"
    expect ann.post("/aliases/boots/reopen", "").text_at("status") == "open"
    expect mail("a@mailer.example", "boots") == "accept learned"
    _ = ann.post("/aliases/boots/retire", "")
    expect ann.post("/aliases/boots/reopen", "").text_at("error") == "retired"
  })
}

test "only the owner's own act shuts out a pinned sender" {
  with_server(() => {
    ann = join("ann")
    _ = create(ann, "boots")
    gran = "Gran@mail.example"
    expect scene.pin(ann, "boots", gran).json_at("pins") == `["gran@mail.example"]`
    expect scene.pin(ann, "boots", "gran").text_at("field") == "sender"
    _ = ann.post("/aliases/boots/confine", "")
    expect mail("gran@mail.example", "boots") == "accept pinned"
    expect scene.unpin(ann, "boots", gran).json_at("pins") == "[]"
    expect mail("gran@mail.example", "boots") == "refuse confined"

    _ = scene.pin(ann, "boots", gran)
    _ = ann.post("/aliases/boots/retire", "")
    expect mail("gran@mail.example", "boots") == "refuse retired"
    expect scene.pin(ann, "boots", gran).text_at("error") == "retired"
  })
}

test "delivery firms set off no alarm, but don't get into an alias that has leaked" {
  with_server(() => {
    (ann, bo) = (join("ann"), join("bo"))
    firms: List<Text> = ["parcels.example", "mailer.example", "payments.example"]
    _ = create(ann, "boots")
    _ = scene.make_firms([ann, bo, bo], firms)
    move_clock(day * 14)
    for firm in firms { expect mail("a@{firm}", "boots") == "accept delivery_firm" }
    expect ann.get("/aliases/boots").text_at("status") == "open"
    _ = ann.post("/aliases/boots/confine", "")
    expect mail("a@{firms[0]}", "boots") == "refuse confined"
  })
}

test "senders may move straight to a replacement's replacement" {
  with_server(() => {
    ann = join("ann")
    _ = create(ann, "boots")
    for sender in ["a@boots.example", "a@mailer.example"] { _ = mail(sender, "boots") }
    second = replace_alias(ann, "boots")
    _ = mail("a@boots.example", second)
    third = replace_alias(ann, second)

    _ = mail("a@boots.example", third)
    expect status_of(ann, second) == "closed" and status_of(ann, "boots") == "moving"
    expect mail("a@mailer.example", second) == "refuse closed"  // so it hasn't moved
    expect status_of(ann, "boots") == "moving"
    _ = mail("a@mailer.example", third)
    expect mail("a@boots.example", "boots") == "refuse closed"
    expect create(join("bo"), "boots").text_at("error") == "name_taken"
  })
}

test "mail to an abandoned replacement closes nothing" {
  with_server(() => {
    ann = join("ann")
    _ = create(ann, "boots")
    abandoned = replace_alias(ann, "boots")
    _ = ann.post("/aliases/boots/reopen", "")
    _ = replace_alias(ann, "boots")
    expect mail("a@boots.example", abandoned) == "accept known"
    expect status_of(ann, "boots") == "moving"
  })
}

test "a domain that wrote only to the replacement is shown as moved, until that's called off" {
  with_server(() => {
    ann = join("ann")
    _ = create(ann, "boots")
    _ = mail("a@boots.example", replace_alias(ann, "boots"))
    expect ann.get("/aliases/boots").text_at("known.0.habit") == "moved"
    expect ann.post("/aliases/boots/reopen", "").text_at("known.0.habit") == "expected"
  })
}

test "a move is counted up to 20 replacements back" {
  with_server(() => {
    ann = join("ann")
    _ = create(ann, "boots")
    second = replace_alias(ann, "boots")
    var newest = copy second
    for _ in 0..20 { newest = replace_alias(ann, newest) }
    expect mail("a@boots.example", newest) == "accept known"
    expect status_of(ann, second) == "closed" and status_of(ann, "boots") == "moving"
  })
}

test "a move, a straggler's mail and a pin at once lose none of the three" {
  with_server(() => {
    ann = join("ann")
    _ = create(ann, "boots")
    for sender in ["a@boots.example", "a@mailer.example"] { _ = mail(sender, "boots") }
    second = replace_alias(ann, "boots")
    _ = mail("a@boots.example", second)
    answers = simulate(only: [], () => tasks.map_index(3, i => match i {
      0 => mail("a@boots.example", "boots")
      1 => mail("a@mailer.example", second)
      else => scene.pin(ann, "boots", "gran@mail.example").text_at("pins.0")
    }))

    // Either the shop wrote in time and is waited for, or the alias had already closed.
    expect (answers[0], status_of(ann, "boots")) is ("accept known", "moving")
      | ("refuse closed", "closed")
    expect answers[1..] == ["accept known", "gran@mail.example"]
    expect ann.get("/aliases/boots").text_at("known.1.habit") == "moved"
    expect mail("gran@mail.example", "boots") == "accept pinned"
  })
}

test "whatever fails, an alias is replaced once, and closes only after everyone has moved" {
  set_time_limit(120s)
  with_server(() => {
    ann = join("ann")
    _ = create(ann, "boots")
    senders = ["a@boots.example", "a@mailer.example"]
    for sender in senders { _ = mail(sender, "boots") }
    offer = ann.post("/aliases/boots/confine", "").text_at("offer")
    retrying = ann.with_header("idempotency-key", "replace")
    (replaced, first_move) = simulate(() => {
      (retrying.post("/aliases/boots/replace", ""), scene.check(senders[0], offer))
    })

    // A call that was cut off has no status, so this matches on how it ended.
    boots = ann.get("/aliases/boots")
    if replaced.end is :status(201) { expect boots.text_at("status") == "moving" }
    if first_move.end is :status(200) and first_move.json_at("accept") == "true" {
      expect boots.text_at("known.0.habit") == "moved"
    }

    expect retrying.post("/aliases/boots/replace", "").text_at("address") == offer
    expect ann.get("/aliases").int_at("aliases.size") == 2
    for sender in senders {
      expect status_of(ann, "boots") == "moving"
      expect scene.check(sender, offer).text_at("deliver_to") == "me@home.example"
    }

    expect status_of(ann, "boots") == "closed"
  })
}

test "a pinned sender gets through when the envelope puts it in quotes" {
  with_server(() => {
    ann = join("ann")
    _ = create(ann, "boots")
    _ = scene.pin(ann, "boots", "gran.@mail.example")
    _ = ann.post("/aliases/boots/confine", "")

    // SMTP needs the quotes, for the dot at the end.
    expect mail(`<"gran."@mail.example>`, "boots") == "accept pinned"
    expect mail("gran.@mail.example", `"boots"`) == "accept pinned"
  })
}

test "whatever fails, a removal leaves no alias taking mail, even one made at that moment" {
  set_time_limit(120s)
  with_server(() => {
    (ann, admin) = (join("ann"), scene.admin())
    names = List.filled_by(12, i => "a{i}")
    _ = create(ann, names[0])
    for name in names[1..] { _ = create(ann, name, "a0@alias.example") }
    simulate(() => {
      _ = tasks.map_index(3, i => match i {
        0 => admin.delete("/members/ann")
        1 => create(ann, "late", "a0@alias.example")
        else => scene.check("a@a9.example", "a9@alias.example")
      })
    })

    expect admin.delete("/members/ann").status() is 204 | 404
    expect becomes_true(1m, () => stored_rows("forwards.targets").is_empty())
    for name in names { expect mail("a@{name}.example", name) == "refuse retired" }
    expect mail("a@late.example", "late") is "refuse retired" | "refuse no_such_alias"
  })
}

test "on a full disk, mail that needs nothing saved is answered, and the rest is deferred" {
  with_server(() => {
    ann = join("ann")
    _ = create(ann, "boots")
    _ = scene.pin(ann, "boots", "gran@mail.example")
    _ = mail("a@boots.example", "boots")
    set_disk_fault(:full)
    expect scene.check("a@mailer.example", "boots@alias.example").status() == 507
    expect mail("gran@mail.example", "boots") == "accept pinned"
    expect mail("a@boots.example", "boots") == "accept known"
    set_disk_fault(:ok)
    expect mail("a@mailer.example", "boots") == "accept learned"
  })
}

// The domains in one of an alias's lists, which is "known" or "strangers".
fn domains_in(member: TestClient, name: Str, list: Str) -> List<Text> {
  shown = member.get("/aliases/{name}")
  List.filled_by(Size(shown.int_at("{list}.size")), i => shown.text_at("{list}.{i}.domain"))
}

test "a mailer's many hosts are learned as one sender" {
  with_server(() => {
    ann = join("ann")
    _ = create(ann, "boots")
    answers = List.filled_by(12, i => mail("x@mail{i + 1}.atl.bulk.example", "boots"))
    expect answers[0] == "accept learned" and answers[1..].all(answer => answer == "accept known")
    expect status_of(ann, "boots") == "open"
    expect domains_in(ann, "boots", "known") == ["boots.example", "bulk.example"]

    _ = ann.post("/aliases/boots/confine", "")
    expect mail("x@mail99.bulk.example", "boots") == "accept known"
    expect mail("x@notbulk.example", "boots") == "refuse confined"
  })
}

test "a spammer's many hosts are one stranger" {
  with_server(() => {
    ann = join("ann")
    _ = create(ann, "boots")
    move_clock(day * 15)
    for host in ["a.spam.example", "b.spam.example", "c.spam.example", "x.junk.co.uk"] {
      expect mail("x@{host}", "boots") == "accept stranger"
    }

    expect domains_in(ann, "boots", "strangers") == ["spam.example", "junk.co.uk"]
    expect mail("x@y.other.co.uk", "boots") == "refuse confined"
  })
}

test "a pin takes just the domain that was given, and not its base" {
  with_server(() => {
    ann = join("ann")
    _ = create(ann, "boots")
    _ = ann.post("/aliases/boots/confine", "")
    _ = scene.pin(ann, "boots", "a.mailer.example")
    _ = scene.pin(ann, "boots", "gov.uk")
    for sender in ["x@a.mailer.example", "x@tax.gov.uk"] {
      expect mail(sender, "boots") == "accept pinned"
    }

    expect mail("x@b.mailer.example", "boots") == "refuse confined"
    expect domains_in(ann, "boots", "strangers") == ["mailer.example"]
  })
}

test "one early mail from an ending doesn't let in everyone under it" {
  with_server(() => {
    ann = join("ann")
    _ = create(ann, "boots")
    expect mail("x@co.uk", "boots") == "accept stranger"
    for sender in ["x@mail.post.co.uk", "x@mail.dhl.de"] {
      expect mail(sender, "boots") == "accept learned"
    }

    expect domains_in(ann, "boots", "known") == ["boots.example", "post.co.uk", "dhl.de"]
    _ = ann.post("/aliases/boots/confine", "")
    expect mail("x@evil.co.uk", "boots") == "refuse confined"
    expect mail("x@post.co.uk", "boots") == "accept known"
  })
}

test "an owner's test mail teaches nothing, and doesn't close an alias to its shop" {
  with_server(() => {
    ann = ann_with_boots()
    first_test = mail("Ann@home.example", "boots")
    (known, strangers) = (domains_in(ann, "boots", "known"), domains_in(ann, "boots", "strangers"))
    second = replace_alias(ann, "boots")
    second_test = mail("Ann@home.example", second)
    expect status_of(ann, "boots") == "moving"
    expect first_test == "accept own_mailbox" and second_test == "accept own_mailbox"
    expect known == ["boots.example"] and strangers.is_empty()

    expect mail("Ann@home.example", "boots") == "refuse confined"
    expect mail("orders@boots.example", "boots") == "accept known"
    expect mail("bo@home.example", second) == "accept learned"
    expect mail("Ann@home.example", second) == "accept known"
  })
}

test "an alias's own mailbox is the one at the end of its chain, however it's written" {
  with_server(() => {
    ann = join("ann")
    _ = create(ann, "shopping", "Ann@home.example")
    _ = create(ann, "boots", "shopping@alias.example")
    move_clock(day * 15)
    for sender in ["ann@home.example", `<"ANN"@Home.example.>`, "@relay.example:ann@home.example"] {
      expect scene.check(sender, "boots@alias.example").body
        == `{"accept":true,"reason":"own_mailbox","deliver_to":"Ann@home.example"}`
    }

    expect domains_in(ann, "boots", "strangers").is_empty()
    for sender in ["ann+x@home.example", "ann@mail.home.example", "shopping@alias.example"] {
      expect mail(sender, "boots") == "accept stranger"
    }

    _ = scene.pin(ann, "boots", "ann@home.example")
    expect mail("ann@home.example", "boots") == "accept pinned"
  })
}

test "an owner's test of a replacement isn't a move by others at their provider" {
  with_server(() => {
    ann = ann_with_boots()
    expect mail("bo@home.example", "boots") == "accept learned"
    second = replace_alias(ann, "boots")
    _ = ann.post("/aliases/{second}/forget", `{"domain":"home.example"}`)
    expect mail("ann@home.example", second) == "accept own_mailbox"
    expect mail("bo@home.example", "boots") == "accept known"
  })
}

test "an owner's test of a replacement is a move if their provider is known" {
  with_server(() => {
    ann = ann_with_boots()
    expect mail("bo@home.example", "boots") == "accept learned"
    expect mail("ann@home.example", replace_alias(ann, "boots")) == "accept known"
    expect status_of(ann, "boots") == "closed"
  })
}

// Each known domain in words, as in "boots.example expected".
fn habits_of(member: TestClient, name: Str) -> List<Text> {
  shown = member.get("/aliases/{name}")
  List.filled_by(Size(shown.int_at("known.size")), i => {
    "{shown.text_at("known.{i}.domain")} {shown.text_at("known.{i}.habit")}"
  })
}

// Has `boots` close before its shop has written to it.
fn close_without_shop(ann: TestClient) {
  expect mail("x@parcels.example", "boots") == "accept learned"
  expect mail("x@parcels.example", replace_alias(ann, "boots")) == "accept known"
  expect status_of(ann, "boots") == "closed"
}

test "a second move waits for a shop that first wrote while the alias was closed" {
  with_server(() => {
    (ann, is_pinned) = (ann_with_boots(), each(true, false))
    if is_pinned { _ = scene.pin(ann, "boots", "orders@boots.example") }

    close_without_shop(ann)
    expect mail("orders@boots.example", "boots")
      == if is_pinned { "accept pinned" } else { "refuse closed" }
    expect status_of(ann, "boots") == "closed"
    expect habits_of(ann, "boots") == ["boots.example expected", "parcels.example moved"]
    notices = ann.get("/notices")
    expect notices.int_at("notices.size") == if is_pinned { 1 } else { 2 }
    expect notices.text_at("notices.0.kind") == if is_pinned { "closed" } else { "turned_away" }

    kill()
    start([])
    _ = ann.post("/aliases/boots/reopen", "")
    expect habits_of(ann, "boots") == ["boots.example writes_here", "parcels.example writes_here"]
    third = replace_alias(ann, "boots")
    _ = mail("x@parcels.example", third)
    expect status_of(ann, "boots") == "moving"
    expect mail("news@boots.example", "boots") == "accept known"
    _ = mail("news@boots.example", third)
    expect status_of(ann, "boots") == "closed"
  })
}

test "a second move doesn't wait for a shop whose only mail was blocked" {
  with_server(() => {
    ann = ann_with_boots()
    close_without_shop(ann)
    _ = scene.block(scene.admin(), "boots.example")
    expect mail("orders@boots.example", "boots") == "refuse blocked"
    _ = scene.unblock(scene.admin(), "boots.example")

    kill()
    start([])
    _ = ann.post("/aliases/boots/reopen", "")
    expect habits_of(ann, "boots") == ["boots.example expected", "parcels.example writes_here"]
    _ = mail("x@parcels.example", replace_alias(ann, "boots"))
    expect status_of(ann, "boots") == "closed"
  })
}

test "reopening a closed alias shows just who wrote to it, before or after it closed" {
  with_server(() => {
    ann = ann_with_boots()
    for sender in ["x@a.example", "x@b.example", "x@c.example"] {
      expect mail(sender, "boots") == "accept learned"
    }

    second = replace_alias(ann, "boots")
    expect mail("x@a.example", second) == "accept known"
    third = replace_alias(ann, second)
    for sender in ["x@b.example", "x@c.example", "x@a.example"] {
      expect status_of(ann, second) == "moving"
      expect mail(sender, third) == "accept known"
    }

    expect status_of(ann, second) == "closed"
    for sender in ["x@b.example", "x@boots.example"] {
      expect mail(sender, second) == "refuse closed"
    }

    expect habits_of(ann, second)
      == ["boots.example expected", "a.example moved", "b.example moved", "c.example moved"]

    _ = ann.post("/aliases/{second}/reopen", "")
    expect habits_of(ann, second) == [
      "boots.example writes_here",
      "a.example writes_here",
      "b.example writes_here",
      "c.example expected",
    ]
  })
}
