import server/scenarios { TestClient, anonymous, kill, start, wait }
import ./scene { admin, block, join, mail_server, unblock, with_server }

with scenarios

fn blocks_seen_by(member: TestClient) -> List<Text> {
  json.decode<BlockList>(member.get("/blocks").body).domains
}

test "a domain is listed once, in one spelling, and outlasts a kill" {
  with_server(() => {
    (ann, boss) = (join("ann"), admin())
    expect ann.get("/blocks").body == `{"domains":[]}`
    for domain in ["Spam.Example.", "spam.example"] { expect block(boss, domain).status() == 204 }
    expect ann.get("/blocks").body == `{"domains":["spam.example"]}`

    kill()
    start([])
    expect blocks_seen_by(ann) == ["spam.example"]
    for _ in 0..2 { expect unblock(boss, "SPAM.example.").status() == 204 }

    kill()
    start([])
    expect blocks_seen_by(ann).is_empty()
  })
}

test "the list is sorted, and has each domain whole" {
  with_server(() => {
    boss = admin()
    given = ["www.c.example", "bücher.example", "aa.example", "a.example", "a-z.example", "x.co.uk"]
    for domain in given { expect block(boss, domain).status() == 204 }
    expect blocks_seen_by(boss) == [
      "a-z.example", "a.example", "aa.example", "www.c.example", "x.co.uk", "xn--bcher-kva.example",
    ]

    // Unblocking takes just the entry that's given.
    for domain in ["c.example", "mail.a.example", "co.uk", "b%C3%BCcher.example"] {
      expect unblock(boss, domain).status() == 204
    }

    expect blocks_seen_by(boss)
      == ["a-z.example", "a.example", "aa.example", "www.c.example", "x.co.uk"]
  })
}

test "only the admin changes the list, and only members see it" {
  with_server(() => {
    ann = join("ann")
    _ = block(admin(), "spam.example")
    for (client, status) in [(ann, 403), (mail_server(), 401), (anonymous(), 401)] {
      as_for_members = client.post("/members", `{"name":"eve","password":"a long password"}`)
      for domain in ["spam.example", "other.example", "com"] {
        for reply in [block(client, domain), unblock(client, domain)] {
          expect reply.status() == status and reply.body == as_for_members.body
        }
      }
    }

    for client in [mail_server(), anonymous()] { expect client.get("/blocks").status() == 401 }
    expect blocks_seen_by(ann) == ["spam.example"]

    // The list is the family's, so it stays when a member goes.
    expect admin().delete("/members/ann").status() == 204
    wait(1m)
    expect blocks_seen_by(admin()) == ["spam.example"]
  })
}

test "an unreadable domain gets 400, and so does blocking an ending" {
  with_server(() => {
    boss = admin()
    for domain in ["com", "x@spam.example", "*.spam.example", "a..example", "spam.example/x"] {
      expect block(boss, domain).status() == 400
      expect unblock(boss, domain.percent_encode()).status() == 400
    }

    for domain in ["co.uk", "CO.UK.", ""] { expect block(boss, domain).status() == 400 }
    expect boss.post("/blocks", `{}`).status() == 400
    expect blocks_seen_by(boss).is_empty()
  })
}

test "the list holds 1,000 domains" {
  with_server(() => {
    boss = admin()
    for i in 0..1000 { expect block(boss, "s{i}.example").status() == 204 }
    refused = block(boss, "other.example")
    expect refused.status() == 409 and refused.text_at("error") == "too_many_blocks"
    expect block(boss, "s7.example").status() == 204
    expect block(boss, "co.uk").status() == 400
    expect blocks_seen_by(boss) == List.filled_by(1000, i => "s{i}.example").sorted()

    expect unblock(boss, "s7.example").status() == 204
    expect block(boss, "other.example").status() == 204
    expect block(boss, "s7.example").status() == 409
  })
}
