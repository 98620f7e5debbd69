// Tests booking and canceling a trip, and who may change one.
import tasks
import server/scenarios { Reply, TestClient }
import ../bodies { log_of, plan, raw_plan }
import ../samples { camp, lunch }
import ../scenes { hire, keyed, open_for_business, path_of, refusal, with_server }

with scenarios

test "a trip that fits is saved, and one that doesn't is told why and takes nothing" {
  with_server(() => {
    (_, gus) = open_for_business(allotment: 3)
    too_long = gus.post(
      "/trips",
      plan(["ann", "bo"], [camp("forest", 1), lunch("park", 2), lunch("park", 3)]),
    )
    expect refusal(too_long) == "409 does_not_fit"
    expect too_long.json_at("problems")
      == `[{"kind":"over_allotment","permit":"park","year":2027,"charged":4,"allotment":3}]`

    // This needs all of both permits' days.
    booked = gus.post("/trips", plan(["ann", "bo", "cy"], [lunch("park", 9), camp("forest", 9)]))
    expect booked.status() == 201 and booked.text_at("submitted_by") == "gus"
    expect gus.get("/trips/{booked.text_at("id")}").body == booked.body

    listed = gus.get("/trips")
    expect listed.int_at("items.size") == 1
      and listed.text_at("items.0.first_landing") == "2027-07-09"
  })
}

test "a route that makes no sense is a bad request" {
  with_server(() => {
    (_, gus) = open_for_business(allotment: 3)
    twice = gus.post("/trips", plan(["ann", "ann"], []))
    expect refusal(twice) == "400 listed_twice"

    // A misspelled field mustn't turn a camp into a lunch stop.
    for (landings, status) in [
      (`[{"date":"2027-07-01","permit":"forest","over_night":true}]`, 400),
      (`[{"date":"2027-02-30","permit":"forest","overnight":true}]`, 400),
      (`[{"date":"2027-07-01","permit":"forest","overnight":true}]`, 201),
    ] {
      expect gus.post("/trips", raw_plan(["ann"], landings)).status() == status
    }
  })
}

test "a refused change leaves the booking as it was, and canceling frees its days" {
  with_server(() => {
    (_, gus) = open_for_business(allotment: 2)
    trip = path_of(gus.post("/trips", plan(["ann"], [lunch("park", 1)])))
    expect gus.put(trip, plan(["ann", "bo"], [lunch("park", 2)])).status() == 200
    expect gus.put(trip, plan(["ann", "bo", "cy"], [lunch("park", 3)])).status() == 409
    expect gus.get(trip).text_at("route.landings.0.date") == "2027-07-02"

    other = plan(["cy"], [lunch("park", 4)])
    expect gus.post("/trips", other).status() == 409
    expect gus.post("{trip}/cancel", "").text_at("status") == "canceled"
    expect gus.post("/trips", other).status() == 201
    expect gus.put(trip, plan([], [])).text_at("error") == "canceled"
    expect gus.put("{trip}/log", log_of([])).text_at("error") == "canceled"
  })
}

test "a trip is changed by its submitter, its guides or the owner, and nobody else" {
  with_server(() => {
    (owner, gus) = open_for_business(allotment: 2)
    (hal, ida) = (hire(owner, "hal"), hire(owner, "ida"))
    route = plan(["ida"], [lunch("park", 1)])  // Gus guides it, and Ida is only a client.
    trip = path_of(hal.post("/trips", route))
    for allowed in [hal, gus, owner] { expect allowed.put(trip, route).status() == 200 }

    expect ida.put(trip, route).status() == 403
    expect ida.put("{trip}/log", log_of([])).status() == 403
    expect ida.post("{trip}/cancel", "").status() == 403
  })
}

test "a guide who reroutes a trip to another guide can no longer change it" {
  with_server(() => {
    (owner, gus) = open_for_business(allotment: 20, max_group: 6)
    hal = hire(owner, "hal")
    trip = path_of(owner.post("/trips", plan(["cy"], [lunch("park", 5)])))
    expect gus.put(trip, plan(["cy"], [lunch("park", 5)], guides: ["hal"])).status() == 200
    expect refusal(gus.post("{trip}/cancel", "")) == "403 not_your_trip"
    expect hal.post("{trip}/cancel", "").status() == 200
  })
}

// Each number is a trip that takes one day of the park's.
fn book_day(guide: TestClient, number: Int) -> Reply {
  keyed(guide, "key-{number}").post("/trips", plan(["ann"], [lunch("park", number + 1)]))
}

test "when guides race for the last two days, exactly two get them" {
  with_server(() => {
    (owner, gus) = open_for_business(allotment: 2)
    statuses = simulate(only: [], () => {
      tasks.map_index(4, i => book_day(if i % 2 == 0 { gus } else { owner }, i).status())
    })

    expect statuses.sorted() == [201, 201, 409, 409]
  })
}

test "whatever fails, an accepted trip is kept and a retry doesn't book it twice" {
  set_time_limit(5m)
  with_server(() => {
    (_, gus) = open_for_business(allotment: 2)
    replies = simulate(() => tasks.map_index(2, i => book_day(gus, i)))
    saved = gus.get("/trips")
    for reply in replies {
      if reply.end is :status(201) { expect saved.contains(reply.text_at("id")) }
    }

    for i in 0..2 { expect book_day(gus, i).status() == 201 }

    expect gus.get("/trips").int_at("items.size") == 2
    expect book_day(gus, 2).int_at("problems.0.charged") == 3
  })
}
