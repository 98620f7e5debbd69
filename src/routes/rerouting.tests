// Tests that a reroute never undoes the sale of a seat.
import tasks
import server/scenarios { Reply, kill, start }
import ../bodies { log_of, plan }
import ../itinerary { Landing, People }
import ../samples { gus_with, lunch }
import ../scenes {
  cancel, charged_and_held, hire, open_for_business, path_of, refusal, reinstate, sell, take_off,
  with_server,
}

with scenarios

fn day_trip(day: Int, take clients: People, open_seats: Int) -> Text {
  plan(clients, [lunch("park", day)], open_seats: open_seats)
}

fn expect_bos_seat_sold(reply: Reply) {
  expect refusal(reply) == "409 seat_sold" and reply.json_at("people") == `["bo"]`
}

test "a reroute without a buyer changes nothing, until one that has him has been accepted" {
  with_server(() => {
    (owner, _) = open_for_business(allotment: 20, max_group: 6)
    trip = path_of(owner.post("/trips", day_trip(1, ["ann"], open_seats: 2)))
    sold = sell(owner, trip, "bo")
    expect sold.status() == 200
    for open_seats in [2, 9] {
      expect_bos_seat_sold(owner.put(trip, day_trip(2, ["ann"], open_seats)))
    }

    saved = owner.get(trip)
    expect saved.body == sold.body and saved.text_at("route.landings.0.date") == "2027-07-01"
    expect saved.json_at("route.party.clients") == `["ann","bo"]`
    expect saved.int_at("route.open_seats") == 1 and charged_and_held(owner, "park") == (3, 1)

    // Neither reinstating nor a restart forgets the sale.
    cancel(owner, trip)
    expect reinstate(owner, trip).status() == 200
    kill()
    start([])
    expect_bos_seat_sold(owner.put(trip, day_trip(2, ["ann"], open_seats: 2)))

    // Bo is then on the route as it was last rerouted, and Cy has been taken off.
    expect owner.put(trip, day_trip(2, ["bo", "ann"], open_seats: 1)).status() == 200
    expect sell(owner, trip, "cy").status() == 200
    expect take_off(owner, trip, "cy").status() == 200
    expect owner.put(trip, day_trip(2, ["ann"], open_seats: 2)).status() == 200
    expect charged_and_held(owner, "park") == (3, 2)

    cancel(owner, trip)
    expect charged_and_held(owner, "park") == (0, 0)
  })
}

test "a reroute can't leave out those who have joined, though it may leave out anyone else" {
  with_server(() => {
    (_, gus) = open_for_business(allotment: 9)
    trip = path_of(gus.post("/trips", plan(["ann"], [], open_seats: 2)))
    expect take_off(gus, trip, "ann").status() == 200
    for person in ["cy", "ann", "bo"] { expect sell(gus, trip, person).status() == 200 }

    expect gus.put(trip, plan([], [], open_seats: 3)).json_at("people") == `["cy","bo"]`
    as_a_guide = plan(["cy"], [], open_seats: 0, guides: ["gus", "bo"])
    expect gus.put(trip, as_a_guide).json_at("people") == `["bo"]`

    // Ann was a client when it was booked.
    expect gus.put(trip, plan(["bo", "cy"], [], open_seats: 0)).status() == 200
  })
}

test "seat_sold comes after a reroute's other refusals but before does_not_fit, and no log gets it" {
  with_server(() => {
    (owner, gus) = open_for_business(allotment: 9)
    stale = plan([], [lunch("park", 1)], open_seats: 1)
    trip = path_of(gus.post("/trips", stale))
    expect sell(gus, trip, "ann").status() == 200

    unguided = plan([], [Landing { ..lunch("park", 1), left_before: ["gus"] }], open_seats: 1)
    expect refusal(gus.put(trip, unguided)) == "400 no_guide"
    expect refusal(gus.put(trip, plan(["bo", "bo"], [], open_seats: 0))) == "400 listed_twice"
    expect refusal(hire(owner, "hal").put(trip, stale)) == "403 not_your_trip"
    expect refusal(gus.put(trip, plan(["zed"], [], open_seats: 0))) == "409 seat_sold"

    ended = if each(true, false) {
      gus.put("{trip}/log", log_of([], gus_with([])))
    } else {
      gus.post("{trip}/cancel", "")
    }

    expect refusal(gus.put(trip, stale)) == "409 {ended.text_at("status")}"
  })
}

test "when a sale and a reroute race, the buyer keeps the seat whichever is first" {
  with_server(() => {
    (_, gus) = open_for_business(allotment: 9)
    trip = path_of(gus.post("/trips", plan([], [lunch("park", 1)], open_seats: 1)))
    replies = simulate(only: [], () => tasks.map_index(2, i => {
      if i == 0 {
        sell(gus, trip, "ann")
      } else {
        gus.put(trip, plan([], [lunch("park", 2)], open_seats: 1))
      }
    }))

    expect replies[0].status() == 200
    saved = gus.get(trip)
    expect saved.json_at("route.party.clients") == `["ann"]`
      and charged_and_held(gus, "park") == (1, 0)
    if saved.text_at("route.landings.0.date") == "2027-07-02" {
      expect replies[1].status() == 200
    } else {
      expect refusal(replies[1]) == "409 seat_sold"
    }
  })
}
