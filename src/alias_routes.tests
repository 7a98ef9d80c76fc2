import tasks
import server/scenarios { anonymous, kill, start }
import ./scene { join, with_server }

with scenarios

test "an alias gets the name that was chosen, or one that can't be guessed" {
  with_server(() => {
    ann = join("ann")
    expect scene.create(ann, "Boots").text_at("address") == "boots@alias.example"
    first = ann.post("/aliases", `{"shop":"hats.example"}`).text_at("name")
    second = ann.post("/aliases", `{"shop":"hats.example"}`).text_at("name")
    expect first.starts_with("hats.") and first != second
  })
}

test "a bad shop or name is refused, and so is a stranger" {
  with_server(() => {
    ann = join("ann")
    expect ann.post("/aliases", `{"shop":"Boots"}`).text_at("field") == "shop"
    expect ann.post("/aliases", `{"shop":"a.example","name":"a@b"}`).text_at("field") == "name"
    expect scene.create(anonymous(), "boots").status() == 401
  })
}

test "when two members ask for one name, only one gets it, even after a crash" {
  with_server(() => {
    family = [join("ann"), join("bo")]
    statuses =
      simulate(only: [], () => tasks.map_index(2, i => scene.create(family[i], "boots").status()))
    expect statuses.sorted() == [201, 409]
    kill()
    start([])
    expect scene.create(family[0], "BOOTS").text_at("error") == "name_taken"
  })
}
