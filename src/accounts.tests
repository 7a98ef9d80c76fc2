import server/scenarios { anonymous }
import ./scene { admin, join, with_server }

with scenarios

fn login_status(password: Str) -> Int {
  anonymous().post("/login", "name=ann&password={password}", :form).status()
}

test "only the admin makes accounts and resets passwords" {
  with_server(() => {
    ann = join("ann")
    eve = `{"name":"eve","password":"a long password"}`
    expect anonymous().post("/members", eve).status() == 401
    expect ann.post("/members", eve).status() == 403

    reset = `{"password":"forgotten-no-more"}`
    expect ann.put("/members/admin/password", reset).status() == 403
    expect admin().put("/members/ann/password", reset).status() == 204
    expect login_status("ann+password") == 401 and login_status("forgotten-no-more") == 200
  })
}

test "a member changes their password by giving the old one" {
  with_server(() => {
    ann = join("ann")
    wrong = `{"old_password":"a guess","password":"mine-and-mine-alone"}`
    expect ann.post("/password", wrong).status() == 403
    expect ann.post("/password", wrong.replace("a guess", "ann password")).status() == 200
    expect login_status("ann+password") == 401 and login_status("mine-and-mine-alone") == 200
  })
}

test "logging out or being removed ends a member's access" {
  with_server(() => {
    (ann, bo) = (join("ann"), join("bo"))
    _ = ann.post("/logout", "")
    _ = admin().delete("/members/bo")
    expect [ann, bo].all(member => member.get("/aliases").status() == 401)
  })
}

// The access test doesn't try a session that has ended on an alias.
test "a session that has ended can neither see nor change an alias" {
  with_server(() => {
    ann = join("ann")
    _ = scene.create(ann, "boots")
    expect ann.get("/aliases/boots").status() == 200
    _ = match each(0..3) {
      0 => ann.post("/logout", "")
      1 => admin().put("/members/ann/password", `{"password":"forgotten-no-more"}`)
      else => admin().delete("/members/ann")
    }

    expect ann.get("/aliases/boots").status() == 401
    expect scene.forward(ann, "boots", "eve@home.example").status() == 401
    for action in ["pin", "unpin", "forget", "confine", "replace", "reopen", "retire"] {
      expect ann.post("/aliases/boots/{action}", "").status() == 401
    }
  })
}
