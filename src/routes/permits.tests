import server/scenarios { anonymous, kill, start }
import ../bodies { permit, terms }
import ../samples { any_landing, camps_only }
import ../scenes { log_in_owner, with_server }

with scenarios

test "a permit outlasts a crash, and can be renamed but not given another method" {
  with_server(() => {
    owner = log_in_owner()
    expect anonymous().put("/permits/park", permit(any_landing)).status() == 401
    expect owner.put("/permits/park", permit(any_landing)).status() == 201

    kill()
    start([])
    expect owner.put("/permits/park", permit(any_landing, manager: "State Parks")).status() == 200
    expect owner.put("/permits/park", permit(camps_only)).status() == 409
  })
}

test "a permit has terms for each season" {
  with_server(() => {
    owner = log_in_owner()
    expect owner.put("/permits/park/seasons/2027", terms(100, 8)).status() == 404
    for id in ["park", "park-2"] {
      expect owner.put("/permits/{id}", permit(any_landing)).status() == 201
      expect owner.put("/permits/{id}/seasons/2027", terms(100, 8)).status() == 201
    }

    expect owner.put("/permits/park/seasons/2026", terms(120, 8)).status() == 201
    expect owner.put("/permits/park/seasons/2027", terms(90, 6)).status() == 200
    expect owner.put("/permits/park/seasons/2027", terms(-1, 6)).status() == 400
    expect owner.put("/permits/park/seasons/2027", terms(90, 0)).status() == 400

    expect owner.get("/permits/park").json_at("seasons")
      == `[{"year":2026,"allotment":120,"max_group":8},{"year":2027,"allotment":90,"max_group":6}]`
    listed = owner.get("/permits")
    expect listed.int_at("permits.size") == 2 and listed.text_at("permits.1.id") == "park-2"
    expect listed.text_at("permits.0.method.counts") == "any_landing"
  })
}
