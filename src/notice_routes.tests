import json { Json }
import server/scenarios {
  TestClient, becomes_true, checkpoint, day, kill, move_clock, start, stored_rows,
}
import ./scene { create, join, mail, with_server }

with scenarios

data Listed { kind: Text, address: Text, domains: List<Text> }
data Listing is Json { notices: List<Listed> }

// Each notice in words, as in "leaked boots a.example b.example c.example".
fn in_words(body: Str) -> List<Text> {
  json.decode<Listing>(body).notices.map(notice => {
    ([notice.kind, Text(notice.address.trim_suffix("@alias.example"))] + notice.domains).join(" ")
  })
}

fn notices_of(member: TestClient) -> List<Text> { in_words(member.get("/notices").body) }

fn ann_with_boots() -> TestClient {
  ann = join("ann")
  expect create(ann, "boots", "ann@home.example").status() == 201
  ann
}

const leak = "leaked boots a.example b.example c.example"

fn send_burst(name: Str) {
  expect mail("x@c.example", name) == "accept stranger"
  expect mail("x@mail.a.example", name) == "accept stranger"
  expect mail("x@b.example", name) == "refuse confined"
}

fn ann_with_a_leak() -> TestClient {
  ann = ann_with_boots()
  move_clock(day * 15)
  send_burst("boots")
  ann
}

test "a leak's notice has just the bases that made the burst, and the time of its mail" {
  with_server(() => {
    ann = ann_with_boots()
    move_clock(day * 15)
    expect mail("x@earlier.example", "boots") == "accept stranger"
    move_clock(day)
    send_burst("boots")
    expect notices_of(ann) == [leak]
    expect ann.get("/notices").text_at("notices.0.at")
      == ann.get("/aliases/boots").text_at("strangers.3.last_seen")
  })
}

test "a notice doesn't change, even with the alias domain" {
  with_server(() => {
    ann = ann_with_a_leak()
    listed = ann.get("/notices").body
    _ = ann.post("/aliases/boots/pin", `{"sender":"a.example"}`)
    _ = ann.post("/aliases/boots/replace", "")
    kill()
    start(["ALIAS_DOMAIN=other.example"])
    expect ann.get("/notices").body == listed
  })
}

test "a member pages through their own notices, newest first" {
  with_server(() => {
    (ann, bo) = (join("ann"), join("bo"))
    leaks = [(ann, "hats"), (bo, "books"), (ann, "boots"), (bo, "toys"), (ann, "socks")]
    for (member, name) in leaks { _ = create(member, name) }
    move_clock(day * 15)
    for (_, name) in leaks { send_burst(name) }

    first = ann.get("/notices?limit=2")
    expect in_words(first.body) == [leak.replace("boots", "socks"), leak]
    second = ann.get("/notices?limit=2&from={first.text_at("next")}")
    expect in_words(second.body) == [leak.replace("boots", "hats")]
    expect second.json_at("next") == "null"

    // Ann's cursor shows Bo nothing of hers.
    expect in_words(bo.get("/notices?from={first.text_at("next")}").body)
      == [leak.replace("boots", "toys"), leak.replace("boots", "books")]
    expect scene.admin().get("/notices").body == `{"notices":[],"next":null}`
    for limit in [0, 201] { expect ann.get("/notices?limit={limit}").status() == 400 }
  })
}

test "reopening, retiring or a removal drops the notices of just that alias" {
  with_server(() => {
    (ann, bo) = (ann_with_boots(), join("bo"))
    _ = create(bo, "boots2")
    move_clock(day * 15)
    for name in ["boots", "boots2"] { send_burst(name) }
    _ = match each(0..3) {
      0 => ann.post("/aliases/boots/reopen", "")
      1 => ann.post("/aliases/boots/retire", "")
      else => scene.admin().delete("/members/ann")
    }

    expect becomes_true(10s, () => stored_rows("notices.rows").size == 1)
    expect notices_of(bo) == [leak.replace("boots", "boots2")]
  })
}
