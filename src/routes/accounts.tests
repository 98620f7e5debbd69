import server/scenarios { Reply, anonymous, as_user, kill, start }
import ../bodies { permit, person, terms }
import ../samples { any_landing }
import ../scenes { hire, keyed, log_in_owner, register, with_server }

with scenarios

fn sign_in(name: Str, password: Str) -> Reply {
  anonymous().post("/login", json.object().put("name", name).put("password", password).finish())
}

test "a guide reads permits and adds clients, but can't do the owner's work" {
  with_server(() => {
    owner = log_in_owner()
    expect owner.put("/permits/park", permit(any_landing)).status() == 201
    gus = hire(owner, "gus")

    expect gus.get("/permits/park").status() == 200
    expect gus.post("/people", person("ann")).status() == 201
    expect gus.put("/permits/park/seasons/2027", terms(999, 99)).status() == 403
    expect gus.put("/people/ann/account", `{"password":"ann password"}`).status() == 403
  })
}

test "a closed account is shut out until the owner reopens it" {
  with_server(() => {
    owner = log_in_owner()
    gus = hire(owner, "gus")
    expect owner.delete("/people/gus/account").status() == 204
    expect gus.get("/permits").status() == 401
    expect sign_in("gus", "gus password").status() == 403

    expect owner.put("/people/gus/account", `{"password":"gus password"}`).status() == 204
    expect gus.get("/permits").status() == 401
    expect scenes.log_in("gus").get("/permits").status() == 200
  })
}

test "a guide changes the password that the owner chose" {
  with_server(() => {
    gus = hire(log_in_owner(), "gus")
    changed = gus.post("/password", `{"old_password":"gus password","password":"only gus knows"}`)
    expect as_user("gus").with_login(changed).get("/permits").status() == 200
    expect sign_in("gus", "gus password").status() == 401
  })
}

test "a person whose id is the owner's name can't take over that account" {
  with_server(() => {
    owner = log_in_owner()
    expect owner.post("/people", person("olga")).status() == 201
    expect owner.put("/people/olga/account", `{"password":"another password"}`).status() == 409
  })
}

test "signing out ends just that session, so its repeat gets 401" {
  with_server(() => {
    first = hire(log_in_owner(), "gus")
    second = scenes.log_in("gus")
    expect keyed(first, "goodbye").post("/logout", "").status() == 204
    expect keyed(first, "goodbye").post("/logout", "").status() == 401
    expect first.get("/permits").status() == 401 and second.get("/permits").status() == 200
  })
}

test "someone who has no account has none to close" {
  with_server(() => {
    owner = log_in_owner()
    register(owner, "ann")
    expect owner.delete("/people/ann/account").status() == 404
  })
}

test "a new OWNER_PASSWORD is ignored, and a new OWNER_NAME adds an owner beside the first" {
  with_server(() => {
    kill()
    start(["OWNER_PASSWORD=a new password"])
    expect sign_in("olga", "a new password").status() == 401
    expect sign_in("olga", "olga password").status() == 200

    kill()
    start(["OWNER_NAME=otto", "OWNER_PASSWORD=a new password"])
    otto = as_user("otto").with_login(sign_in("otto", "a new password"))
    expect otto.get("/seasons/2027/projection").status() == 200
    expect log_in_owner().get("/seasons/2027/projection").status() == 200
  })
}
