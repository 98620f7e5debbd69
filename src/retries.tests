// Tests writes that are sent under idempotency keys, on a store that takes only a few keys from
// each caller. A real one stops at 100,000 a day, or at 1,000 once its memory is 70% full.
import tasks
import server/saved_state
import server/scenarios { Reply, TestClient, power_loss, start }
import ./main
import ./scenes { emergency, hire, open_for_business, path_of, person, plan }

with scenarios

fn main_with_few_keys() -> u8 {
  limit = Env.get("MAX_KEYS")?.to_int() else return 2
  main.serve(saved_state.Options { max_idempotency_keys_per_caller: limit }) catch _ { return 1 }
  0
}

fn with_key_limit(limit: Int, scene: fn()) {
  settings = scenes.owner_settings.map(setting => Text(setting)) + ["MAX_KEYS={limit}"]
  scenarios.run(main_with_few_keys, settings: settings.map(setting => setting[..]), scene)
}

fn keyed(guide: TestClient, key: Str) -> TestClient { guide.with_header("idempotency-key", key) }

fn report(guide: TestClient, trip: Text, day: Int) -> Reply {
  guide.post("{trip}/emergencies", emergency("park", day, ["ann"]))
}

type Choice = Int where 0 <= it <= 1
type KeyNumber = Int where 0 <= it <= 2
type KeyLimit = Int where 1 <= it <= 4

data Sending { guide: Choice, key: KeyNumber?, trip: Choice, day: Choice }
type Step = report(Sending) | reinstate(Choice) | add_person(Choice) | void_latest | restart
type Steps = List<Step> where it.size <= 30

// Each emergency's warnings depend on those before it, so a reply can't just be worked out again.
test "however many keys are used, each emergency is recorded once and a retry gets its first reply" (
  limit: KeyLimit,
  steps: Steps,
) {
  set_time_limit(5m)
  with_key_limit(limit, () => {
    (owner, gus) = open_for_business(allotment: 0)
    guides = [gus, hire(owner, "hal")]
    trips = [0, 1].map(
      i => path_of(guides[i].post("/trips", plan([if i == 0 { "ann" } else { "bo" }], [])))
    )
    var firsts = Map<(Int, Int), (Sending, Text)>(), recorded = List<Text>()
    for at, step in steps {
      match step {
        :report(sending) => {
          Sending { guide, key, trip, day } = sending
          sender = if key is some(number) {
            keyed(guides[guide], "storm-{number}")
          } else {
            guides[guide]
          }

          reply = report(sender, trips[trip], day + 1)
          if key is some(number) and firsts.get((guide, number)) is some((first, first_reply)) {
            if sending == first {
              expect reply.status() == 201 and reply.body == first_reply
            } else {
              expect reply.status() == 409 and reply.text_at("error") == "key_reused"
            }
          } else {
            expect reply.status() == 201
            recorded.push(reply.text_at("emergency.id"))
            if key is some(number) { firsts[(guide, number)] = (sending, reply.body) }
          }
        }
        :reinstate(guide) => {
          reply = keyed(guides[guide], "step-{at}").post("{trips[guide]}/reinstate", "")
          expect reply.status() == 200 and reply.body == owner.get(trips[guide]).body
        }
        :add_person(guide) => _ = keyed(guides[guide], "step-{at}").post("/people", person("p{at}"))
        :void_latest => if recorded.last() is some(id) {
          expect owner.post("/emergencies/{id}/void", "").status() == 200
        }
        :restart => {
          power_loss()
          start([])
        }
      }
    }

    saved = owner.get("/emergencies")
    expect List.filled_by(saved.int_at("items.size"), i => saved.text_at("items.{i}.id"))
      == recorded.reversed()
  })
}
