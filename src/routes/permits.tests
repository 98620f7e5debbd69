import server/scenarios { anonymous, kill, start }
import ../scenes { forest, log_in_owner, park, with_server }

with scenarios

test "a permit outlasts a crash, and can be renamed but not given another method" {
  with_server(() => {
    owner = log_in_owner()
    expect anonymous().put("/permits/park", park).status() == 401
    expect owner.put("/permits/park", park).status() == 201

    kill()
    start([])
    expect owner.put("/permits/park", park.replace("Parks", "State Parks")).status() == 200
    expect owner.put("/permits/park", forest).status() == 409
  })
}
