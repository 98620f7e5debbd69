import server/scenarios { anonymous, as_user }
import ../bodies { permit, person, terms }
import ../samples { any_landing }
import ../scenes { hire, log_in_owner, with_server }

with scenarios

test "a guide reads permits and adds clients, but can't do the owner's work" {
  with_server(() => {
    owner = log_in_owner()
    expect owner.put("/permits/park", permit(any_landing)).status() == 201
    gus = hire(owner, "gus")

    expect gus.get("/permits/park").status() == 200
    expect gus.post("/people", person("ann")).status() == 201
    expect gus.put("/permits/park/seasons/2027", terms(999, 99)).status() == 403
    expect gus.put("/people/ann/account", `{"password":"ann password"}`).status() == 403
  })
}

test "a closed account is shut out until the owner reopens it" {
  with_server(() => {
    owner = log_in_owner()
    gus = hire(owner, "gus")
    expect owner.delete("/people/gus/account").status() == 204
    expect gus.get("/permits").status() == 401
    expect anonymous().post("/login", `{"name":"gus","password":"gus password"}`).status() == 403

    expect owner.put("/people/gus/account", `{"password":"gus password"}`).status() == 204
    expect gus.get("/permits").status() == 401
    expect scenes.log_in("gus").get("/permits").status() == 200
  })
}

test "a guide changes the password that the owner chose" {
  with_server(() => {
    gus = hire(log_in_owner(), "gus")
    changed = gus.post("/password", `{"old_password":"gus password","password":"only gus knows"}`)
    expect as_user("gus").with_login(changed).get("/permits").status() == 200
    expect anonymous().post("/login", `{"name":"gus","password":"gus password"}`).status() == 401
  })
}

test "a person whose id is the owner's name can't take over that account" {
  with_server(() => {
    owner = log_in_owner()
    expect owner.post("/people", person("olga")).status() == 201
    expect owner.put("/people/olga/account", `{"password":"another password"}`).status() == 409
  })
}
