import tasks
import server/scenarios { Reply, TestClient, power_loss, set_disk_fault, start }
import ../bodies { emergency, log_of, permit, plan, terms }
import ../samples { any_landing, july, lunch }
import ../scenes { cancel, counts, hire, keyed, open_for_business, path_of, with_server }

with scenarios

fn warnings(recorded: Reply) -> List<Text> {
  expect recorded.status() == 201
  List.filled_by(recorded.int_at("warnings.size"), i => recorded.text_at("warnings.{i}.kind"))
}

test "an emergency is recorded and charged over the limit, and its trip can still be logged" {
  with_server(() => {
    (_, gus) = open_for_business(allotment: 2)
    trip = path_of(gus.post("/trips", plan(["ann", "bo"], [lunch("park", 1)])))
    same_day = gus.post("{trip}/emergencies", emergency("park", 1, ["ann", "bo"]))
    expect warnings(same_day) == []
    next_day = gus.post("{trip}/emergencies", emergency("park", 2, ["ann", "bo"]))
    expect next_day.json_at("warnings")
      == `[{"kind":"over_allotment","permit":"park","year":2027,"charged":4,"allotment":2}]`

    power_loss()
    start([])
    expect gus.put("{trip}/log", log_of([lunch("park", 1)])).status() == 200
    expect gus.put("{trip}/log", log_of([])).status() == 200
    expect gus.get("{trip}/emergencies").int_at("items.size") == 2
    expect gus.post("/trips", plan(["cy"], [lunch("park", 9)])).int_at("problems.0.charged") == 5
  })
}

test "nothing that would refuse a trip refuses an emergency" {
  with_server(() => {
    (owner, gus) = open_for_business(allotment: 9)
    trip = path_of(gus.post("/trips", plan([], [])))
    cancel(gus, trip)

    (hal, path) = (hire(owner, "hal"), "{trip}/emergencies")
    with_stranger = emergency("park", 1, ["ann", "bo", "cy", "stranger"])
    expect warnings(hal.post(path, with_stranger)) == ["unknown_person", "group_too_large"]
    expect warnings(hal.post(path, emergency("park", 1, ["ann"], year: 2028))) == ["no_terms"]
    expect warnings(hal.post(path, emergency("reserve", 1, ["ann"]))) == ["unknown_permit"]
    expect warnings(hal.post(path, emergency(none, 1, ["ann"]))) == []
    expect owner.get("/emergencies").int_at("items.size") == 4
  })
}

test "someone who's named twice in an emergency doesn't make its group too large" {
  with_server(() => {
    (_, gus) = open_for_business(allotment: 9)
    trip = path_of(gus.post("/trips", plan([], [])))
    four_people = emergency("park", 1, ["ann", "bo", "cy", each("ann", "gus")])
    expect warnings(gus.post("{trip}/emergencies", four_people)) == []
  })
}

test "an emergency that's sent twice with no key is recorded twice, and its day is charged once" {
  with_server(() => {
    (owner, _) = open_for_business(allotment: 10)
    trip = path_of(owner.post("/trips", plan(["cy"], [lunch("park", 3)])))
    first = owner.post("{trip}/emergencies", emergency("park", 4, ["cy"]))
    second = owner.post("{trip}/emergencies", emergency("park", 4, ["cy"]))
    expect first.status() == 201 and second.status() == 201
    expect first.text_at("emergency.id") != second.text_at("emergency.id")
    expect counts(owner, "park").charged == 2
  })
}

test "an emergency on land with no permit yet is charged once the permit is entered" {
  with_server(() => {
    (owner, gus) = open_for_business(allotment: 9)
    trip = path_of(gus.post("/trips", plan([], [])))
    expect gus.post("{trip}/emergencies", emergency("reserve", 1, ["ann"])).status() == 201
    expect owner.put("/permits/reserve", permit(any_landing)).status() == 201
    expect owner.put("/permits/reserve/seasons/2027", terms(1, 4)).status() == 201
    expect gus.post("/trips", plan(["bo"], [lunch("reserve", 2)])).int_at("problems.0.charged") == 2
  })
}

test "the owner voids a mistake, which frees its days but stays on record" {
  with_server(() => {
    (owner, gus) = open_for_business(allotment: 1)
    trip = path_of(gus.post("/trips", plan([], [])))
    id = gus.post("{trip}/emergencies", emergency("park", 1, ["ann"])).text_at("emergency.id")
    expect gus.post("/emergencies/{id}/void", "").status() == 403
    expect owner.post("/emergencies/{id}/void", "").status() == 200
    expect gus.post("/trips", plan(["bo"], [lunch("park", 2)])).status() == 201
    expect gus.get("/emergencies").json_at("items.0.is_void") == "true"
  })
}

test "a trip's own emergencies are listed newest first, and voiding one twice frees its day once" {
  with_server(() => {
    (owner, gus) = open_for_business(allotment: 20, max_group: 6)
    islands = path_of(owner.post("/trips", plan(["ann"], [lunch("park", 2)])))
    caves = path_of(owner.post("/trips", plan(["cy"], [lunch("park", 5)])))
    cancel(owner, caves)
    for (trip, day) in [(islands, 3), (caves, 4), (islands, 6)] {
      expect gus.post("{trip}/emergencies", emergency("park", day, ["ann"])).status() == 201
    }

    expect counts(gus, "park").charged == 4
    first = gus.get("{islands}/emergencies?limit=1")
    expect first.int_at("items.size") == 1 and first.text_at("items.0.date") == "2027-07-06"
    last = gus.get("{islands}/emergencies?limit=1&from={first.text_at("next")}")
    expect last.text_at("items.0.date") == "2027-07-03" and last.json_at("next") == "null"

    voiding = "/emergencies/{last.text_at("items.0.id")}/void"
    (once, twice) = (owner.post(voiding, ""), owner.post(voiding, ""))
    expect once.status() == 200 and twice.status() == 200 and once.body == twice.body
    expect counts(gus, "park").charged == 3

    expect owner.post("/emergencies/unknown/void", "").status() == 404
    expect gus.get("/trips/unknown/emergencies").status() == 404
  })
}

test "a trip that doesn't fit can't be booked on an emergency's days" {
  with_server(() => {
    (owner, gus) = open_for_business(allotment: 2)
    trip = path_of(gus.post("/trips", plan(["ann", "bo"], [lunch("park", 1)])))
    too_much = plan(["ann", "bo", "cy"], [lunch("park", 5)])
    expect gus.post("/trips", too_much).status() == 409

    mistake = gus.post("{trip}/emergencies", emergency("park", 5, ["ann", "bo", "cy"]))
    refused = if each(true, false) { gus.post("/trips", too_much) } else { gus.put(trip, too_much) }
    expect refused.status() == 409 and refused.int_at("problems.size") == 1
    expect refused.text_at("problems.0.kind") == "over_allotment"

    // One that raises the total as well is still told just once.
    longer = plan(["ann"], [lunch("park", 5), lunch("park", 6)])
    expect gus.post("/trips", longer).int_at("problems.size") == 1

    expect owner.post("/emergencies/{mistake.text_at("emergency.id")}/void", "").status() == 200
    expect counts(gus, "park").charged == 2
  })
}

test "an emergency's day can be booked while there's room, and can always be logged" {
  with_server(() => {
    (_, gus) = open_for_business(allotment: 2)
    route = plan(["ann"], [lunch("park", 1), lunch("park", 2)])
    trip = path_of(gus.post("/trips", plan(["ann"], [lunch("park", 1)])))
    expect warnings(gus.post("{trip}/emergencies", emergency("park", 2, ["ann"]))) == []
    expect gus.put(trip, route).status() == 200

    expect warnings(gus.post("{trip}/emergencies", emergency("park", 3, ["ann"])))
      == ["over_allotment"]
    expect gus.put(trip, route).status() == 200  // It had the second day already.
    as_it_went = log_of([lunch("park", 1), lunch("park", 2), lunch("park", 3)])
    expect gus.put("{trip}/log", as_it_went).status() == 200
    expect counts(gus, "park").charged == 3
  })
}

// JSON lets a client write any character this way, in six bytes.
fn escaped(text: Str) -> Text { text.bytes.map(byte => `\u` + Int(byte).hex(4)).join("") }

test "the largest party and account are recorded, however their JSON is written" {
  with_server(() => {
    (_, gus) = open_for_business(allotment: 1)
    trip = path_of(gus.post("/trips", plan([], [])))
    ids = List.filled_by(200, i => "\"{escaped(i.zero_pad(40))}\"")
    party = "\{\"guides\":[{ids[..100].join(",")}],\"clients\":[{ids[100..].join(",")}]}"
    story = "x".repeat(10_000)
    report = json.object()
      .put("date", july(1))
      .put("permit", "park")
      .raw("party", party)
      .raw("what_happened", "\"{escaped(story)}\"")
      .finish()
    expect report.size > 100_000

    expect warnings(gus.post("{trip}/emergencies", report))
      == List.filled(200, Text("unknown_person")) + ["group_too_large", "over_allotment"]

    power_loss()
    start([])
    expect gus.get("/emergencies").text_at("items.0.what_happened") == story
    expect counts(gus, "park").charged == 100
  })
}

// Each number is an emergency on a day of its own, which a retry doesn't repeat.
fn report_day(guide: TestClient, trip: Text, number: Int) -> Reply {
  keyed(guide, "key-{number}").post("{trip}/emergencies", emergency("park", number + 1, ["ann"]))
}

test "a disk that takes no writes says so, and the guide's retry is recorded once it does" {
  with_server(() => {
    (_, gus) = open_for_business(allotment: 0)
    trip = path_of(gus.post("/trips", plan([], [])))
    set_disk_fault(:full)
    expect report_day(gus, trip, 0).status() == 507
    expect counts(gus, "park").charged == 0

    set_disk_fault(:ok)
    expect report_day(gus, trip, 0).status() == 201
    expect gus.get("/emergencies").int_at("items.size") == 1
    expect counts(gus, "park").charged == 1
  })
}

test "whatever fails, a recorded emergency is kept and a retry doesn't record it twice" {
  set_time_limit(5m)
  with_server(() => {
    (_, gus) = open_for_business(allotment: 0)
    trip = path_of(gus.post("/trips", plan([], [])))
    replies = simulate(() => tasks.map_index(2, i => report_day(gus, trip, i)))
    saved = gus.get("/emergencies")
    for reply in replies {
      if reply.end is :status(201) { expect saved.contains(reply.text_at("emergency.id")) }
    }

    expect counts(gus, "park").charged == saved.int_at("items.size")
    for i in 0..2 { expect report_day(gus, trip, i).status() == 201 }

    expect gus.get("/emergencies").int_at("items.size") == 2
    expect counts(gus, "park").charged == 2
  })
}

test "whichever is first, a new permit is charged for its emergencies and not for a voided one" {
  with_server(() => {
    (owner, gus) = open_for_business(allotment: 0)
    trip = path_of(gus.post("/trips", plan([], [])))
    path = "{trip}/emergencies"
    mistake = gus.post(path, emergency("reserve", 1, ["ann", "bo"])).text_at("emergency.id")
    statuses = simulate(only: [], () => tasks.map_index(3, i => match i {
      0 => owner.put("/permits/reserve", permit(any_landing)).status()
      1 => owner.post("/emergencies/{mistake}/void", "").status()
      else => gus.post(path, emergency("reserve", 1, ["ann"])).status()
    }))

    expect statuses == [201, 200, 201]
    days = gus.get("/permits/reserve/seasons/2027/days")
    expect days.int_at("items.size") == 1 and days.text_at("items.0.person") == "ann"
    expect days.int_at("items.0.emergencies.size") == 1 and not days.contains(mistake)
  })
}
