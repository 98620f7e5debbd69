// Fills the built server's memory with ordinary trips, which Gus guides.
import json
import time
import web
import ./built { Landing, Party, Plan, Row, send }

const first_year = 2027
const last_year = 2199

fn clients() -> List<Text> { List.filled_by(11, i => "client-{i}") }

// Enters the permit "park", eleven clients, and the guides Gus and Hal.
pub fn set_up(owner: web.Client) {
  built.enter_permit(owner, "park")
  for year in first_year..=last_year { built.enter_terms(owner, "park", year) }

  guides: List<Text> = ["gus", "hal"]
  for id in guides + clients() {
    _ = owner.post_json<Row>("/people", json.object().put("id", id).put("name", id).finish())
  }

  for id in guides { built.open_account(owner, id) }
}

pub fn week_long_trip(week: Int) -> Plan {
  landings = List.filled_by(7, day => {
    date = time.Date.of(first_year, 1, 1)?.plus_days(7 * week + day) else panic("that's a date")
    Landing { date, permit: "park", place: "Cove" }
  })

  Plan { name: "A week out", party: Party { guides: ["gus"], clients: clients() }, landings }
}

// Returns the id of the last trip that there was room for.
pub fn book_until_full(sender: web.Client) -> Text {
  var last = ""
  for week in 0..52 * (last_year - first_year) {
    (status, body) =
      send(sender, "POST", "/trips", "week-{week}", json.encode(week_long_trip(week)))
    if status == 507 { return last }
    if status != 201 { panic("a trip got {status}") }
    last = json.decode<Row>(body).id
  }

  panic("the store never filled")
}
