// Follows one trip as it's called off and put back on three times, and then logged, on one server.
import server/scenarios { Reply, TestClient, anonymous, kill, start }
import ./bodies { emergency, log_of, person, plan, terms }
import ./itinerary { Landings }
import ./samples { any_landing, lunch, with_guides }
import ./scenes { hire, log_in_owner, path_of, with_server }

with scenarios

fn landings() -> Landings { [lunch("park", 1), lunch("tribe", 2)] }

// One of the season's counts, for the park and then for the tribe.
fn counts(owner: TestClient, field: Str) -> (Int, Int) {
  report = owner.get("/seasons/2027")
  (report.int_at("permits.0.{field}"), report.int_at("permits.1.{field}"))
}

fn cancel(owner: TestClient, trip: Text) { expect owner.post("{trip}/cancel", "").status() == 200 }

fn reinstate(client: TestClient, trip: Text) -> Reply { client.post("{trip}/reinstate", "") }

fn refusal(reply: Reply) -> Text { "{reply.status()} {reply.text_at("error")}" }

// Returns the owner, Gus and Hal.
fn set_up() -> (TestClient, TestClient, TestClient) {
  owner = log_in_owner()
  tribe = bodies.permit(with_guides)
  for (id, permit) in [("park", bodies.permit(any_landing)), ("tribe", tribe)] {
    expect owner.put("/permits/{id}", permit).status() == 201
    expect owner.put("/permits/{id}/seasons/2027", terms(20, 6)).status() == 201
  }

  for id in ["ann", "bo", "cy"] { expect owner.post("/people", person(id)).status() == 201 }

  (owner, hire(owner, "gus"), hire(owner, "hal"))
}

// Returns the trip's path, and the reply to reinstating it.
fn book_cancel_and_reinstate(owner: TestClient) -> (Text, Reply) {
  booking = plan(["ann"], landings(), open_seats: 2, name: "Outer islands")
  trip = path_of(owner.post("/trips", booking))
  expect owner.put("{trip}/clients/bo", "").status() == 200
  cancel(owner, trip)
  expect counts(owner, "charged") == (0, 0)

  back = reinstate(owner, trip)
  expect back.status() == 200 and "/trips/{back.text_at("id")}" == trip
  expect back.text_at("status") == "booked" and back.int_at("route.open_seats") == 1
  expect back.json_at("route.party.clients") == `["ann","bo"]`
  expect counts(owner, "charged") == (3, 4) and counts(owner, "held") == (1, 1)
  listed = owner.get("/trips")
  expect listed.int_at("items.size") == 1 and listed.int_at("items.0.open_seats") == 1
  (trip, back)
}

fn ask_again(owner: TestClient, trip: Text, first: Reply) {
  again = reinstate(owner, trip)
  expect again.status() == 200 and again.body == first.body
  expect counts(owner, "charged") == (3, 4)
  expect reinstate(owner, "/trips/unknown").status() == 404
}

fn leave_it_to_its_guide(owner: TestClient, gus: TestClient, hal: TestClient, trip: Text) {
  cancel(owner, trip)
  expect refusal(reinstate(hal, trip)) == "403 not_your_trip"
  expect reinstate(anonymous(), trip).status() == 401
  expect refusal(owner.put("{trip}/clients/cy", "")) == "409 canceled"
  expect counts(owner, "charged") == (0, 0)

  back = reinstate(gus, trip)
  expect back.status() == 200 and back.text_at("submitted_by") == "olga"
  expect counts(owner, "charged") == (3, 4)
}

fn expect_back_with_emergency(owner: TestClient, trip: Text, id: Text) {
  expect counts(owner, "charged") == (4, 4) and counts(owner, "held") == (1, 1)
  expect counts(owner, "landed") == (1, 0)
  listed = owner.get("{trip}/emergencies")
  expect listed.int_at("items.size") == 1 and listed.text_at("items.0.id") == id
}

fn keep_its_emergency(owner: TestClient, trip: Text) {
  cancel(owner, trip)
  id = owner.post("{trip}/emergencies", emergency("park", 3, ["cy"])).text_at("emergency.id")
  expect counts(owner, "charged") == (1, 0)
  expect reinstate(owner, trip).status() == 200
  expect_back_with_emergency(owner, trip, id)

  kill()
  start([])
  expect_back_with_emergency(owner, trip, id)
}

fn sell_and_log(owner: TestClient, trip: Text) {
  sold = owner.put("{trip}/clients/cy", "")
  expect sold.status() == 200 and sold.int_at("route.open_seats") == 0
  expect counts(owner, "charged") == (4, 4) and counts(owner, "held") == (0, 0)

  expect owner.put("{trip}/log", log_of(landings())).status() == 200
  expect counts(owner, "charged") == (4, 4) and counts(owner, "landed") == (4, 4)
  expect refusal(reinstate(owner, trip)) == "409 logged"
  expect owner.get(trip).text_at("status") == "logged"
}

test "a season's counts stay right as a trip is canceled and reinstated" {
  with_server(() => {
    (owner, gus, hal) = set_up()
    (trip, first_reply) = book_cancel_and_reinstate(owner)
    ask_again(owner, trip, first_reply)
    leave_it_to_its_guide(owner, gus, hal, trip)
    keep_its_emergency(owner, trip)
    sell_and_log(owner, trip)
  })
}
