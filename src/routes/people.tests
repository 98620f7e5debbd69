import server/scenarios
import ../bodies { person }
import ../scenes { log_in_owner, register, with_server }

with scenarios

test "an id belongs to one person, and has one spelling" {
  with_server(() => {
    owner = log_in_owner()
    expect owner.post("/people", person("ann")).status() == 201
    expect owner.post("/people", `{"id":"ann","name":"Another Ann"}`).status() == 409
    for id in ["Ann", "ann ", "", "a".repeat(41)] {
      expect owner.post("/people", person(id)).status() == 400
    }

    expect owner.get("/people").body == `{"items":[{"id":"ann","name":"Paddler ann"}],"next":null}`
  })
}

test "people are listed in pages" {
  with_server(() => {
    owner = log_in_owner()
    for id in ["cy", "ann", "bo"] { register(owner, id) }

    first = owner.get("/people?limit=2")
    expect first.int_at("items.size") == 2 and first.text_at("items.1.id") == "bo"
    second = owner.get("/people?limit=2&from={first.text_at("next")}")
    expect second.text_at("items.0.id") == "cy" and second.json_at("next") == "null"
  })
}
