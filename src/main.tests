// Tests that find every route by themselves.
import server/access_test { Customer }
import server/request_search
import server/scenarios { anonymous }
import server/two_worlds
import ./scene { create, join, log_in, with_server }

with scenarios

fn set_up_member(name: Str) -> Customer {
  (owner, spare) = (join(name), log_in(name))
  expect scene.create_unnamed(spare, "{name}.example").status() == 201
  _ = scene.create(owner, name)
  expect scene.forward(owner, name, "{name}@home.example").status() == 200
  _ = scene.mail("news@{name}.example", name)
  _ = owner.post("/aliases/{name}/forget", `{"domain":"mailer.example"}`)
  for action in ["unpin", "pin"] {
    _ = owner.post("/aliases/{name}/{action}", `{"sender":"bank.example"}`)
  }

  _ = owner.post("/aliases/{name}/confine", "")
  Customer {
    people: [owner],
    staff: [scene.admin(), scene.mail_server()],
    staff_only: ["/members/*", "/check"],
    leavers: [(spare, spare.new_request("POST", "/logout", ""))],
  }
}

test "each route keeps members apart" {
  set_time_limit(5m)
  access_test.run(with_server, set_up_member)
}

test "no sequence of requests breaks a rule" (seed: request_search.Seed) {
  set_time_limit(120s)
  request_search.run(with_server, seed, set_up_member)
}

// Asking for a name is left out, since it has to say when the name is taken.
test "nobody else can tell that Ann has an alias" {
  two_worlds.run(
    with_server,
    worlds => {
      (ann, bo) = (join("ann"), set_up_member("bo").people[0])
      _ = worlds.secretly(
        owner: ann,
        outsiders: [bo, anonymous()],
        () => scene.create(ann, "boots"),
      )
    },
    except: ["POST /aliases"],
  )
}

test "forwarding to Ann's alias is refused just as if there were none" {
  with_server(() => {
    (ann, bo) = (join("ann"), join("bo"))
    _ = create(bo, "hats")
    to = "boots@alias.example"
    before = [scene.forward(bo, "hats", to), create(bo, "socks", to)]
    expect create(ann, "boots").status() == 201
    after = [scene.forward(bo, "hats", to), create(bo, "socks", to)]
    for i, reply in after {
      expect reply.status() == 409 and reply.body == before[i].body
    }
  })
}
