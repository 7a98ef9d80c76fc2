// Helpers for the tests that run the real server on a simulated network, disk and clock.
import json
import server/scenarios { Reply, TestClient, anonymous, as_user }
import ./main

pub fn with_server(scene: fn()) {
  scenarios.run(main.main, settings: ["ALIAS_DOMAIN=alias.example"], scene)
}

pub fn join(name: Str) -> TestClient {
  _ = anonymous().post("/join", "name={name}&password={name}+password", :form)
  log_in(name)
}

pub fn log_in(name: Str) -> TestClient {
  as_user(name)
    .with_login(anonymous().post("/login", "name={name}&password={name}+password", :form))
}

// Asks for the alias `name`, for the shop at `name`.example.
pub fn create(member: TestClient, name: Str) -> Reply {
  member.post("/aliases", json.object().put("name", name).put("shop", "{name}.example").finish())
}
