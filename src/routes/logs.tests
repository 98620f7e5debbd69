// Tests logging what a trip really did, and correcting that.
import server/scenarios
import ../bodies { log_of, plan }
import ../itinerary { Landing, Party }
import ../samples { camp, gus_with, lunch }
import ../scenes {
  cancel, charged_and_held, counts, hire, open_for_business, path_of, refusal, register,
  with_server,
}

with scenarios

test "a log gives back the days that weather or an early departure left unused" {
  with_server(() => {
    (_, gus) = open_for_business(allotment: 6)
    route = plan(["ann", "bo"], [lunch("park", 1), lunch("park", 2), lunch("park", 3)])
    trip = path_of(gus.post("/trips", route))

    without_bo = Landing { ..lunch("park", 2), left_before: ["bo"] }
    logged = gus.put("{trip}/log", log_of([lunch("park", 1), without_bo]))
    expect logged.text_at("status") == "logged" and logged.int_at("log.landings.size") == 2
    expect logged.int_at("route.landings.size") == 3
    expect gus.post("/trips", plan(["ann", "bo", "cy"], [lunch("park", 9)])).status() == 201

    // Those days are gone now, so a correction can't have them back.
    corrected = gus.put("{trip}/log", log_of([lunch("park", 1), lunch("park", 2)]))
    expect corrected.status() == 409 and corrected.int_at("problems.0.charged") == 7
    expect gus.put(trip, route).text_at("error") == "logged"
    expect gus.post("{trip}/cancel", "").text_at("error") == "logged"
  })
}

test "a log may have another party, and land where the route didn't" {
  with_server(() => {
    (_, gus) = open_for_business(allotment: 2)
    trip = path_of(gus.post("/trips", plan(["ann"], [lunch("park", 1)])))
    with_stranger = log_of([camp("forest", 1)], gus_with(["bo", "zed"]))
    expect gus.put("{trip}/log", with_stranger).text_at("problems.0.person") == "zed"
    log = log_of([camp("forest", 1)], gus_with(["bo", "cy"]))
    expect gus.put("{trip}/log", log).status() == 200
    expect gus.post("/trips", plan(["ann"], [camp("forest", 1)])).int_at("problems.0.charged") == 3
  })
}

test "a correction that leaves out its party keeps the people who went" {
  with_server(() => {
    (owner, _) = open_for_business(allotment: 20)
    register(owner, "di")
    landing = lunch("park", 5)
    trip = path_of(owner.post("/trips", plan(["ann", "cy"], [landing])))
    expect owner.put("{trip}/log", log_of([landing], gus_with(["di"]))).status() == 200

    corrected = owner.put("{trip}/log", log_of([Landing { ..landing, place: "Shell Beach" }]))
    expect corrected.status() == 200 and corrected.text_at("log.landings.0.place") == "Shell Beach"
    expect charged_and_held(owner, "park") == (1, 0)
    days = owner.get("/permits/park/seasons/2027/days")
    expect days.int_at("items.size") == 1 and days.text_at("items.0.person") == "di"

    ann_left = log_of([Landing { ..landing, left_before: ["ann"] }])
    expect refusal(owner.put("{trip}/log", ann_left)) == "400 leaver_not_in_party"
    expect owner.put("{trip}/log", log_of([landing], gus_with(["ann", "cy"]))).status() == 200
    expect charged_and_held(owner, "park") == (2, 0)
  })
}

test "a stand-in who's named only in the log can't correct it, and the list still shows the route" {
  with_server(() => {
    (owner, gus) = open_for_business(allotment: 20, max_group: 6)
    hal = hire(owner, "hal")
    trip = path_of(owner.post("/trips", plan(["ann", "bo"], [lunch("park", 1)])))
    log = log_of([lunch("park", 2)], Party { guides: ["hal"], clients: ["ann"] })
    expect gus.put("{trip}/log", log).status() == 200
    expect refusal(hal.put("{trip}/log", log)) == "403 not_your_trip"

    listed = gus.get("/trips")
    expect listed.text_at("items.0.status") == "logged"
    expect listed.json_at("items.0.guides") == `["gus"]`
    expect listed.text_at("items.0.first_landing") == "2027-07-01"
    expect counts(gus, "park").charged == 1
  })
}

test "a log's flaws are reported only once its trip is found, is the guide's and isn't canceled" {
  with_server(() => {
    (owner, gus) = open_for_business(allotment: 20, max_group: 6)
    hal = hire(owner, "hal")
    trip = path_of(owner.post("/trips", plan(["cy"], [lunch("park", 5)], guides: ["hal"])))
    ann_twice = log_of([lunch("park", 5)], gus_with(["ann", "ann"]))
    expect refusal(hal.put("{trip}/log", ann_twice)) == "400 listed_twice"

    cancel(hal, trip)
    expect refusal(gus.put("{trip}/log", ann_twice)) == "403 not_your_trip"
    expect refusal(hal.put("{trip}/log", ann_twice)) == "409 canceled"
    expect gus.put("/trips/unknown/log", ann_twice).status() == 404
  })
}
