// Follows one outfitter through a season of unguided routes and repeated bookings, on one server.
import json
import tasks
import server/scenarios { TestClient, kill, start }
import ./bodies { log_of, person, terms }
import ./itinerary { Landing, Landings, Party }
import ./samples { any_landing, gus_with, lunch, with_guides }
import ./scenes { log_in_owner, path_of, path_of_repeated, with_server }

with scenarios

fn booking(name: Str, party: Party, landings: Landings) -> Text {
  json.object().put("name", name).put("party", party).put("landings", landings).finish()
}

// One guide and one client land on the park, on a day in August.
fn outing(name: Str, guide: Str, client: Str, day: Int) -> Text {
  booking(name, Party { guides: [guide], clients: [client] }, [lunch("park", day)])
    .replace("2027-07", "2027-08")
}

fn charged(owner: TestClient, permit: Str) -> Int {
  owner.get("/seasons/2027").int_at("permits.{if permit == "park" { 0 } else { 1 }}.charged")
}

fn set_up() -> TestClient {
  owner = log_in_owner()
  park = bodies.permit(any_landing, underuse: `{"keep_percent":70}`)
  tribe = bodies.permit(with_guides)
  for (id, permit) in [("park", park), ("tribe", tribe)] {
    expect owner.put("/permits/{id}", permit).status() == 201
    expect owner.put("/permits/{id}/seasons/2027", terms(10, 3)).status() == 201
  }

  for id in ["gus", "hal", "ann", "bo", "cy"] {
    expect owner.post("/people", person(id)).status() == 201
  }

  owner
}

fn lose_the_guides(owner: TestClient) {
  alone = Landing { ..lunch("tribe", 1), left_before: ["gus"] }
  refused = owner.post("/trips", booking("Alone", gus_with(["ann", "bo", "cy"]), [alone]))
  expect refused.status() == 400 and refused.text_at("error") == "no_guide"
  expect charged(owner, "tribe") == 0

  party = Party { guides: ["gus", "hal"], clients: ["ann"] }
  var landings: Landings = [
    lunch("tribe", 1),
    Landing { ..lunch("tribe", 2), left_before: ["gus"] },
  ]
  booked = owner.post("/trips", booking("Relay", party, landings))
  trip = path_of(booked)
  expect charged(owner, "tribe") == 5

  landings.push(Landing { ..lunch("tribe", 3), left_before: ["hal"] })
  rerouted = owner.put(trip, booking("Relay", party, landings))
  expect rerouted.status() == 400 and rerouted.text_at("error") == "no_guide"
  expect owner.get(trip).body == booked.body and charged(owner, "tribe") == 5

  expect owner.put("{trip}/log", log_of(landings)).status() == 200
  expect charged(owner, "tribe") == 6
  expect owner.get("/seasons/2027").int_at("permits.1.landed") == 6
}

fn send_a_booking_again(owner: TestClient) {
  landings: Landings = List.filled_by(4, i => lunch("park", i + 1))
  in_full = booking("Outer islands", gus_with(["ann", "bo"]), landings)
  islands = in_full.replace(`,"overnight":false`, "")
  expect islands != in_full

  trip = path_of(owner.post("/trips", islands))
  expect charged(owner, "park") == 8
  expect path_of_repeated(owner.post("/trips", islands)) == trip
  expect path_of_repeated(owner.post("/trips", in_full)) == trip
  kill()
  start([])
  expect path_of_repeated(owner.post("/trips", islands)) == trip
  expect owner.get("/trips").int_at("items.size") == 2

  expect owner.put("{trip}/log", log_of([lunch("park", 1)])).status() == 200
  expect charged(owner, "park") == 2
  expect owner.get("/seasons/2027/projection").int_at("permits.0.later.0.projected") == 2
  expect path_of_repeated(owner.post("/trips", islands)) == trip
}

fn go_out_twice_in_a_day(owner: TestClient) {
  morning = outing("Morning", "gus", "ann", 1)
  first = path_of(owner.post("/trips", morning))
  expect owner.post("/trips", outing("Afternoon", "gus", "ann", 1)).status() == 201
  expect charged(owner, "park") == 3

  expect owner.post("{first}/cancel", "").status() == 200
  expect path_of(owner.post("/trips", morning)) != first
  expect charged(owner, "park") == 3
}

fn book_all_at_once(owner: TestClient) {
  sunset = outing("Sunset", "hal", "bo", 2)
  replies = tasks.map_index(20, _ => owner.post("/trips", sunset))
  accepted = replies.filter(reply => reply.status() == 201)
  expect accepted.size == 1
  expect replies.filter(reply => reply.status() != 201).map(reply => path_of_repeated(reply))
    == List.filled(19, path_of(accepted[0]))
  expect charged(owner, "park") == 4
}

fn repeat_a_key_and_an_emergency(owner: TestClient) {
  (keyed, dawn) = (owner.with_header("idempotency-key", "dawn"), outing("Dawn", "hal", "cy", 3))
  trip = path_of(keyed.post("/trips", dawn))
  expect path_of(keyed.post("/trips", dawn)) == trip

  report = `{"date":"2027-08-04","permit":"park","party":{"guides":["hal"],"clients":["cy"]}}`
  first = owner.post("{trip}/emergencies", report)
  second = owner.post("{trip}/emergencies", report)
  expect first.status() == 201 and second.status() == 201
  expect first.text_at("emergency.id") != second.text_at("emergency.id")
  expect charged(owner, "park") == 6
}

test "a season's counts stay right through unguided routes and repeated bookings" {
  with_server(() => {
    owner = set_up()
    lose_the_guides(owner)
    send_a_booking_again(owner)
    go_out_twice_in_a_day(owner)
    book_all_at_once(owner)
    repeat_a_key_and_an_emergency(owner)
  })
}
