import server/scenarios
import ../bodies { emergency, log_of, plan }
import ../itinerary { Landings }
import ../samples { camp, lunch }
import ../scenes { counts, entry_for, open_for_business, path_of, projection_of, with_server }

with scenarios

test "the season's report follows a trip from its booking to its log" {
  with_server(() => {
    (_, gus) = open_for_business(allotment: 3)
    trip = path_of(gus.post("/trips", plan(["ann", "bo"], [lunch("park", 1), camp("forest", 1)])))
    expect entry_for(gus.get("/seasons/2027"), "forest")
      == `{"permit":"forest","allotment":3,"charged":2,"held":0,"landed":0,"remaining":1,"over_by":0}`

    expect gus.post("{trip}/emergencies", emergency("park", 2, ["ann", "bo"])).status() == 201
    expect entry_for(gus.get("/seasons/2027"), "park")
      == `{"permit":"park","allotment":3,"charged":4,"held":0,"landed":2,"remaining":0,"over_by":1}`

    expect gus.put("{trip}/log", log_of([lunch("park", 1), lunch("forest", 1)])).status() == 200
    expect counts(gus, "forest").charged == 0 and counts(gus, "park").landed == 4
    expect counts(gus, "park", 2028).charged == 0
  })
}

test "a season's report and its projection list the permits in the order of their ids" {
  with_server(() => {
    (owner, _) = open_for_business(allotment: 3)
    report = owner.get(each("/seasons/2027", "/seasons/2027/projection"))
    expect List.filled_by(
      report.int_at("permits.size"),
      at => report.text_at("permits.{at}.permit"),
    ) == ["forest", "park", "tribal"]
  })
}

test "each charged day is listed once, with what it was charged for" {
  with_server(() => {
    (_, gus) = open_for_business(allotment: 3)
    landings: Landings = [lunch("park", 1), lunch("park", 1), camp("forest", 1)]
    trip = path_of(gus.post("/trips", plan(["ann"], landings)))
    expect gus.post("/trips", plan(["ann"], landings, name: "Inner coast")).status() == 201
    id = gus.post("{trip}/emergencies", emergency("park", 1, ["ann"])).text_at("emergency.id")

    days = gus.get("/permits/park/seasons/2027/days")
    expect days.int_at("items.size") == 1
    expect days.text_at("items.0.date") == "2027-07-01" and days.text_at("items.0.person") == "ann"
    expect days.int_at("items.0.trips.size") == 2 and days.text_at("items.0.emergencies.0") == id
    expect gus.get("/permits/parc/seasons/2027/days").status() == 404
  })
}

test "open seats are charged and held, but aren't listed or projected as use" {
  with_server(() => {
    (owner, gus) = open_for_business(allotment: 5)
    landings: Landings = [lunch("park", 1), lunch("park", 1), lunch("forest", 1)]
    trip = path_of(gus.post("/trips", plan(["ann"], landings, open_seats: 2)))
    expect entry_for(gus.get("/seasons/2027"), "park")
      == `{"permit":"park","allotment":5,"charged":3,"held":2,"landed":0,"remaining":2,"over_by":0}`
    expect gus.get("/permits/park/seasons/2027/days").int_at("items.size") == 1
    expect projection_of(owner, "park").use == 1

    warned = gus.post("{trip}/emergencies", emergency("park", 2, ["ann", "bo", "cy"]))
    expect warned.int_at("warnings.0.charged") == 6
  })
}
