// Tests writes that are sent under idempotency keys, on a store that takes only a few keys from
// each caller. A real one stops at 100,000 a day, or at 1,000 once its memory is 70% full. Some
// tests have it keep only short replies too, as a real one does once its memory is half full.
import tasks
import server/http
import server/saved_state
import server/scenarios { Reply, TestClient, power_loss, start, wait }
import ./bodies { emergency, person, plan }
import ./main
import ./scenes {
  cancel, counts, hire, keyed, log_in, log_in_owner, open_for_business, owner_settings, path_of,
  refusal, reinstate,
}

with scenarios

fn main_with_few_keys() -> u8 {
  limit = Env.get("MAX_KEYS")?.to_int() else return 2
  kept_bytes = Env.get("KEPT_BYTES")?.to_int() else return 2
  store_options = saved_state.Options { max_idempotency_keys_per_caller: limit }
  main.serve(store_options, http.Config { max_kept_response: kept_bytes }) catch _ { return 1 }
  0
}

fn with_key_limit(limit: Int, scene: fn(), kept_bytes: Int = 1 << 20) {
  settings =
    owner_settings.map(setting => Text(setting)) + ["MAX_KEYS={limit}", "KEPT_BYTES={kept_bytes}"]
  scenarios.run(main_with_few_keys, settings: settings.map(setting => setting[..]), scene)
}

fn report(guide: TestClient, trip: Text, day: Int) -> Reply {
  guide.post("{trip}/emergencies", emergency("park", day, ["ann"]))
}

type Choice = Int where 0 <= it <= 1
type KeyNumber = Int where 0 <= it <= 2
type KeyLimit = Int where 1 <= it <= 4

// An emergency's reply takes about 350 bytes.
type KeptBytes = Int where 0 <= it <= 700

data Sending { guide: Choice, key: KeyNumber?, trip: Choice, day: Choice }
type Step = report(Sending) | reinstate(Choice) | add_person(Choice) | void_latest | restart
type Steps = List<Step> where it.size <= 30

// Each emergency's warnings depend on those before it, so a reply can't just be worked out again.
test "whatever the store keeps, each emergency is recorded once and a retry gets its first reply" (
  limit: KeyLimit,
  kept_bytes: KeptBytes,
  steps: Steps,
) {
  set_time_limit(5m)
  with_key_limit(limit, kept_bytes: kept_bytes, () => {
    (owner, gus) = open_for_business(allotment: 0)
    guides = [gus, hire(owner, "hal")]
    trips = [0, 1].map(
      i => path_of(guides[i].post("/trips", plan([if i == 0 { "ann" } else { "bo" }], [])))
    )
    var firsts = Map<(Int, Int), (Sending, Text)>(), recorded = List<Text>()
    for at, step in steps {
      match step {
        :report(sending) => {
          Sending { guide, key, trip, day } = sending
          sender = if key is some(number) {
            keyed(guides[guide], "storm-{number}")
          } else {
            guides[guide]
          }

          reply = report(sender, trips[trip], day + 1)
          if key is some(number) and firsts.get((guide, number)) is some((first, first_reply)) {
            if sending == first {
              expect reply.status() == 201 and reply.body == first_reply
            } else {
              expect refusal(reply) == "409 key_reused"
            }
          } else {
            expect reply.status() == 201
            recorded.push(reply.text_at("emergency.id"))
            if key is some(number) { firsts[(guide, number)] = (sending, reply.body) }
          }
        }
        :reinstate(guide) => {
          reply = reinstate(keyed(guides[guide], "step-{at}"), trips[guide])
          expect reply.status() == 200 and reply.body == owner.get(trips[guide]).body
        }
        :add_person(guide) => _ = keyed(guides[guide], "step-{at}").post("/people", person("p{at}"))
        :void_latest => if recorded.last() is some(id) {
          expect owner.post("/emergencies/{id}/void", "").status() == 200
        }
        :restart => {
          power_loss()
          start([])
        }
      }
    }

    for (guide, number), (sent, first_reply) in firsts {
      retry = report(keyed(guides[guide], "storm-{number}"), trips[sent.trip], sent.day + 1)
      expect retry.status() == 201 and retry.body == first_reply
    }

    saved = owner.get("/emergencies")
    expect List.filled_by(saved.int_at("items.size"), i => saved.text_at("items.{i}.id"))
      == recorded.reversed()
  })
}

// Returns Gus, whose one key has gone on booking a trip, and that trip.
fn use_up_keys() -> (TestClient, Text) {
  (_, gus) = open_for_business(allotment: 0)
  trip = path_of(keyed(gus, "booking").post("/trips", plan([], [])))
  expect keyed(gus, "person").post("/people", person("di")).status() == 429
  (gus, trip)
}

test "whatever fails, an emergency that's sent twice at once with no keys left is recorded once" {
  set_time_limit(5m)
  with_key_limit(1, () => {
    (gus, trip) = use_up_keys()
    replies = simulate(() => tasks.map_index(2, _ => report(keyed(gus, "storm"), trip, 1)))
    retry = report(keyed(gus, "storm"), trip, 1)
    expect retry.status() == 201
    for reply in replies {
      if reply.end is :status(201) { expect reply.body == retry.body }
    }

    expect gus.get("/emergencies").int_at("items.size") == 1
  })
}

test "a retry is known days later, though by then its key may be used for another emergency" {
  with_key_limit(each(1, 9), () => {
    (_, gus) = open_for_business(allotment: 0)
    trip = path_of(keyed(gus, "booking").post("/trips", plan([], [])))
    first = report(keyed(gus, "storm"), trip, 1)
    wait(23h)
    expect report(keyed(gus, "storm"), trip, 2).text_at("error") == "key_reused"

    wait(2h)
    retry = report(keyed(gus, "storm"), trip, 1)
    expect retry.body == first.body and retry.header("x-already-done") == "1"

    wait(25h)
    expect report(keyed(gus, "storm"), trip, 2).status() == 201
    expect gus.get("/emergencies").int_at("items.size") == 2
  })
}

test "a retry gets its first reply even if its JSON is written another way" {
  with_key_limit(each(1, 9), () => {
    (_, gus) = open_for_business(allotment: 0)
    trip = path_of(keyed(gus, "booking").post("/trips", plan([], [])))
    first = report(keyed(gus, "storm"), trip, 1)
    reworded = `{"party":{"clients":["ann"],"guides":["gus"]},"permit":"park","date":"2027-07-01"}`
    retry = keyed(gus, "storm").post("{trip}/emergencies", reworded)
    expect retry.status() == 201 and retry.body == first.body
    expect gus.get("/emergencies").int_at("items.size") == 1
  })
}

test "with no keys left, a trip that isn't booked or isn't the guide's own isn't reinstated" {
  with_key_limit(1, () => {
    (gus, trip) = use_up_keys()
    others = path_of(log_in_owner().post("/trips", plan([], [], guides: ["ann"])))
    expect reinstate(keyed(gus, "others"), others).status() == 403

    cancel(gus, trip)
    expect reinstate(keyed(gus, "back-on"), trip).status() == 429
    expect gus.get(trip).text_at("status") == "canceled"
  })
}

test "an emergency's key has to be well formed, and not one that another write has used" {
  with_key_limit(1, () => {
    (gus, trip) = use_up_keys()
    expect report(keyed(gus, "booking"), trip, 1).text_at("error") == "key_reused"
    expect report(keyed(gus, " "), trip, 1).text_at("error") == "odd_key"
    expect gus.get("/emergencies").int_at("items.size") == 0
  })
}

test "an emergency that's sent to no trip doesn't use up its key, even with no keys left" {
  with_key_limit(each(1, 9), () => {
    (_, gus) = open_for_business(allotment: 20)
    trip = path_of(keyed(gus, "booking").post("/trips", plan([], [])))
    expect report(keyed(gus, "storm"), "/trips/unknown", 7).status() == 404
    expect report(keyed(gus, "storm"), trip, 7).status() == 201
    expect counts(gus, "park").charged == 1
  })
}

test "where no reply is kept, a repeat gets already_done, and the write was saved just once" {
  with_key_limit(9, kept_bytes: 0, () => {
    (_, gus) = open_for_business(allotment: 0)
    trip = path_of(keyed(gus, "booking").post("/trips", plan([], [])))
    cancel(gus, trip)

    repeat = keyed(gus, "booking").post("/trips", plan([], []))
    expect refusal(repeat) == "409 already_done"
    expect gus.get("/trips").int_at("items.size") == 1
  })
}

test "a repeat of setting a password gets already_done, and so does another under that key" {
  with_key_limit(9, () => {
    owner = keyed(log_in_owner(), "hiring")
    expect log_in_owner().post("/people", person("gus")).status() == 201
    expect owner.put("/people/gus/account", `{"password":"gus password"}`).status() == 204
    for body in [`{"password":"gus password"}`, `{"password":"another password"}`] {
      repeat = owner.put("/people/gus/account", body)
      expect refusal(repeat) == "409 already_done"
    }

    expect log_in("gus").get("/permits").status() == 200
  })
}
