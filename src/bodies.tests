// The bodies of the requests that tests send. Unless a test says otherwise, Gus is the guide.
import json
import ./itinerary { Landings, Party, People }
import ./permits { Method }
import ./samples { gus_with, july }

// `underuse` is JSON, so that it can be null or leave out its own fields.
pub fn permit(method: Method, manager: Str = "Parks", underuse: Str = "") -> Text {
  body = json.object().put("manager", manager).put("method", method)
  if underuse.is_empty() { body.finish() } else { body.raw("underuse", underuse).finish() }
}

pub fn terms(allotment: Int, max_group: Int) -> Text {
  json.object().put("allotment", allotment).put("max_group", max_group).finish()
}

pub fn person(id: Str) -> Text {
  json.object().put("id", id).put("name", "Paddler {id}").finish()
}

// A booking or a reroute. `open_seats` is left out unless it's given.
pub fn plan(
  take clients: People,
  landings: Landings,
  open_seats: Int? = none,
  name: Str = "Outer coast",
  take guides: People = ["gus"],
) -> Text {
  var body = json.object().put("name", name).put("party", Party { guides, clients })
  if open_seats is some(count) { body = body.put("open_seats", count) }
  body.put("landings", landings).finish()
}

// The same, for a test that has to write the JSON of the landings or the seats itself.
pub fn raw_plan(take clients: People, landings: Str, open_seats: Str = "0") -> Text {
  json.object()
    .put("name", "Outer coast")
    .put("party", gus_with(clients))
    .raw("open_seats", open_seats)
    .raw("landings", landings)
    .finish()
}

pub fn seats(open_seats: Int) -> Text { json.object().put("open_seats", open_seats).finish() }

// `party` is left out unless it's given.
pub fn log_of(landings: Landings, party: Party? = none) -> Text {
  var body = json.object().put("landings", landings)
  if party is some(those_who_went) { body = body.put("party", those_who_went) }
  body.finish()
}

// An emergency landing on a day in July.
pub fn emergency(
  permit_id: Text?,
  day: Int,
  take clients: People,
  take guides: People = ["gus"],
  year: Int = 2027,
) -> Text {
  json.object()
    .put("date", july(day, year))
    .put("permit", permit_id)
    .put("party", Party { guides, clients })
    .finish()
}
