import tasks
import server/scenarios { anonymous, kill, start, wait }
import ./scene { join, with_server }

with scenarios

test "an alias gets the name that was chosen, or one that can't be guessed" {
  with_server(() => {
    ann = join("ann")
    expect scene.create(ann, "Boots").text_at("address") == "boots@alias.example"
    first = ann.post("/aliases", `{"shop":"hats.example"}`).text_at("name")
    second = ann.post("/aliases", `{"shop":"hats.example"}`).text_at("name")
    expect first.starts_with("hats.") and first != second
  })
}

test "a bad shop or name is refused, and so is a stranger" {
  with_server(() => {
    ann = join("ann")
    expect ann.post("/aliases", `{"shop":"Boots"}`).text_at("field") == "shop"
    expect ann.post("/aliases", `{"shop":"a.example","name":"a@b"}`).text_at("field") == "name"
    expect scene.create(anonymous(), "boots").status() == 401
  })
}

test "when two members ask for one name, only one gets it, even after a crash" {
  with_server(() => {
    family = [join("ann"), join("bo")]
    statuses =
      simulate(only: [], () => tasks.map_index(2, i => scene.create(family[i], "boots").status()))
    expect statuses.sorted() == [201, 409]
    kill()
    start([])
    expect scene.create(family[0], "BOOTS").text_at("error") == "name_taken"
  })
}

test "a member lists their own aliases, in pages or by status" {
  with_server(() => {
    (ann, bo) = (join("ann"), join("bo"))
    for name in ["boots", "hats", "socks"] { _ = scene.create(ann, name) }
    expect ann.post("/aliases/hats/retire", "").text_at("status") == "retired"

    first = ann.get("/aliases?limit=2")
    expect first.int_at("aliases.size") == 2
    expect ann.get("/aliases?from={first.text_at("next")}").text_at("aliases.0.name") == "socks"
    retired = ann.get("/aliases?status=retired")
    expect retired.int_at("aliases.size") == 1 and retired.text_at("aliases.0.name") == "hats"

    expect bo.get("/aliases").int_at("aliases.size") == 0
    expect bo.get("/aliases/boots").status() == 404
    expect bo.post("/aliases/boots/retire", "").status() == 404
  })
}

test "a retired name isn't given out again, even after its owner has gone" {
  with_server(() => {
    (ann, bo) = (join("ann"), join("bo"))
    for name in ["boots", "hats"] { _ = scene.create(ann, name) }
    _ = ann.post("/aliases/boots/retire", "")
    expect [ann, bo].all(member => scene.create(member, "boots").status() == 409)

    expect bo.delete("/members/ann").status() == 403
    expect scene.admin().delete("/members/ann").status() == 204
    wait(1m)
    another_ann = join("ann")
    expect ["boots", "hats"].all(name => scene.create(another_ann, name).status() == 409)
    expect another_ann.get("/aliases").int_at("aliases.size") == 0
  })
}
