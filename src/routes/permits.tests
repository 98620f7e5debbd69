import server/scenarios { TestClient, anonymous, kill, start }
import ../bodies { log_of, permit, plan, terms }
import ../samples { any_landing, camps_only, lunch }
import ../scenes {
  log_in_owner, open_for_business, path_of, projection_of, set_park_rule, with_server,
}

with scenarios

test "a permit outlasts a crash, and can be renamed but not given another method" {
  with_server(() => {
    owner = log_in_owner()
    expect anonymous().put("/permits/park", permit(any_landing)).status() == 401
    expect owner.put("/permits/park", permit(any_landing)).status() == 201

    kill()
    start([])
    expect owner.put("/permits/park", permit(any_landing, manager: "State Parks")).status() == 200
    expect owner.put("/permits/park", permit(camps_only)).status() == 409
  })
}

test "a permit has terms for each season" {
  with_server(() => {
    owner = log_in_owner()
    expect owner.put("/permits/park/seasons/2027", terms(100, 8)).status() == 404
    for id in ["park", "park-2"] {
      expect owner.put("/permits/{id}", permit(any_landing)).status() == 201
      expect owner.put("/permits/{id}/seasons/2027", terms(100, 8)).status() == 201
    }

    expect owner.put("/permits/park/seasons/2026", terms(120, 8)).status() == 201
    expect owner.put("/permits/park/seasons/2027", terms(90, 6)).status() == 200
    expect owner.put("/permits/park/seasons/2027", terms(-1, 6)).status() == 400
    expect owner.put("/permits/park/seasons/2027", terms(90, 0)).status() == 400

    expect owner.get("/permits/park").json_at("seasons")
      == `[{"year":2026,"allotment":120,"max_group":8},{"year":2027,"allotment":90,"max_group":6}]`
    listed = owner.get("/permits")
    expect listed.int_at("permits.size") == 2 and listed.text_at("permits.1.id") == "park-2"
    expect listed.text_at("permits.0.method.counts") == "any_landing"
  })
}

fn park_days_in_2028(owner: TestClient) -> Int { projection_of(owner, "park").later[0].projected }

test "a permit keeps its underuse rule when that's left out or null" {
  with_server(() => {
    (owner, _) = open_for_business(allotment: 20)
    set_park_rule(owner, `{"keep_percent":70}`)
    trip = path_of(owner.post("/trips", plan(["ann", "cy"], [lunch("park", 5)])))
    expect owner.put("{trip}/log", log_of([lunch("park", 5)])).status() == 200
    expect park_days_in_2028(owner) == 2

    for (manager, underuse) in [("State Parks", ""), ("Coast Parks", "null")] {
      renamed = owner.put("/permits/park", permit(any_landing, manager, underuse))
      expect renamed.status() == 200 and renamed.text_at("manager") == manager
      expect park_days_in_2028(owner) == 2 and renamed.int_at("underuse.keep_percent") == 70
    }

    set_park_rule(owner, `{"keep_percent":0}`)
    expect park_days_in_2028(owner) == 20
  })
}
