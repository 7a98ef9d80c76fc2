// Helpers for the tests that run the real server on a simulated network, disk and clock.
import json { Json }
import server/scenarios { Reply, TestClient, anonymous, as_user }
import ./main

const mail_token = "the-mail-server-s-long-token"

pub fn with_server(scene: fn()) {
  settings = [
    "ALIAS_DOMAIN=alias.example",
    "ADMIN_NAME=admin",
    "ADMIN_PASSWORD=admin password",
    "MAIL_TOKEN={mail_token}",
  ]
  scenarios.run(main.main, settings: settings, scene)
}

// ## Members and their aliases

pub fn admin() -> TestClient { log_in("admin") }

pub fn join(name: Str) -> TestClient {
  account = json.object().put("name", name).put("password", "{name} password").finish()
  expect admin().post("/members", account).status() == 201
  log_in(name)
}

pub fn log_in(name: Str) -> TestClient {
  as_user(name)
    .with_login(anonymous().post("/login", "name={name}&password={name}+password", :form))
}

// Asks for the alias `name`, for the shop at `name`.example.
pub fn create(member: TestClient, name: Str, forward_to: Str = "me@home.example") -> Reply {
  body = json.object().put("name", name).put("shop", "{name}.example").put("forward_to", forward_to)
  member.post("/aliases", body.finish())
}

// Ann joins, and makes `boots` for boots.example.
pub fn ann_with_boots() -> TestClient {
  ann = join("ann")
  expect create(ann, "boots", "ann@home.example").status() == 201
  ann
}

pub fn create_unnamed(member: TestClient, shop: Str) -> Reply {
  member.post(
    "/aliases",
    json.object().put("shop", shop).put("forward_to", "me@home.example").finish(),
  )
}

pub fn forward(member: TestClient, name: Str, to: Str) -> Reply {
  member.put("/aliases/{name}/forward", json.object().put("forward_to", to).finish())
}

pub fn pin(member: TestClient, name: Str, sender: Str) -> Reply {
  member.post("/aliases/{name}/pin", json.object().put("sender", sender).finish())
}

pub fn unpin(member: TestClient, name: Str, sender: Str) -> Reply {
  member.post("/aliases/{name}/unpin", json.object().put("sender", sender).finish())
}

// Confines and replaces an alias, and returns the new one's name.
pub fn replace_alias(member: TestClient, name: Str) -> Text {
  _ = member.post("/aliases/{name}/confine", "")
  member.post("/aliases/{name}/replace", "").text_at("name")
}

pub fn status_of(member: TestClient, name: Str) -> Text {
  member.get("/aliases/{name}").text_at("status")
}

// ## The mail server

pub fn mail_server() -> TestClient {
  as_user("mail server").with_header("authorization", "Bearer {mail_token}")
}

pub fn check(sender: Str, recipient: Str) -> Reply {
  mail_server()
    .post("/check", json.object().put("sender", sender).put("recipient", recipient).finish())
}

// Asks about mail for the alias `name`, and returns the answer in words, as in "accept known".
pub fn mail(sender: Str, name: Str) -> Text {
  answer = check(sender, "{name}@alias.example")
  "{if answer.json_at("accept") == "true" { "accept" } else { "refuse" }} {answer.text_at("reason")}"
}

// Has aliases for three shops learn each of these, nine at a time, and returns their names. The
// owners take turns to have a shop.
pub fn make_firms(owners: [TestClient], firms: [Text]) -> List<Text> {
  var witnesses = List<Text>()
  for some_firms in firms.chunks(9) {
    for i, shop in ["hats", "socks", "books"] {
      name = create_unnamed(owners[i % owners.size], "{shop}.example").text_at("name")
      for firm in some_firms { expect mail("x@{firm}", name) == "accept learned" }
      witnesses.push(name)
    }
  }

  witnesses
}

pub data SeenLetter {
  id: Text,
  kind: Text,
  address: Text,
  domains: List<Text>,
  deliver_to: Text,
  subject: Text,
  text: Text,
}

data SeenOutbox is Json { notices: List<SeenLetter> }

// What's in the outbox, oldest first.
pub fn letters() -> List<SeenLetter> {
  json.decode<SeenOutbox>(mail_server().get("/outbox").body).notices
}

pub fn post_sent(id: Str) -> Int { mail_server().post("/outbox/{id}/sent", "").status() }

// ## Blocks

pub fn block(client: TestClient, domain: Str) -> Reply {
  client.post("/blocks", json.object().put("domain", domain).finish())
}

pub fn unblock(client: TestClient, domain: Str) -> Reply { client.delete("/blocks/{domain}") }
