// The routes that show how much of each permit has been used.
import error
import json { Json }
import time
import server/http { Request }
import server/verbs { Verbs }
import ../access { Employee }
import ../ids { PermitId }
import ../permits { Season }
import ../state { database, State }
import ./paging { Page, PageWanted }

pub fn add_routes(edit router: http.Router<Text>) {
  router.read("GET /seasons/:year", show_usage)
  router.read("GET /permits/:id/seasons/:year/days", list_days)
}

// A season that has no terms has an allotment of 0.
data Usage is Json {
  permit: Text,
  allotment: Int,
  charged: Int,
  held: Int,
  landed: Int,
  remaining: Int,
  over_by: Int,
}

fn usage(state: State, season: Season) -> Usage {
  claim result.permit == season.permit
    and result.allotment == (state.seasons.row(season)?.allotment else 0)
    and result.charged == state.ledger.day_count(season)
    and result.held == state.ledger.held_count(season)
    and result.landed == state.ledger.landed_count(season)
  claim result.charged + result.remaining - result.over_by == result.allotment
    and min(result.remaining, result.over_by) == 0

  allotment = state.seasons.get(season)?.allotment else 0
  charged = state.ledger.charged(season)
  Usage {
    permit: season.permit,
    allotment,
    charged,
    held: state.ledger.held(season),
    landed: state.ledger.landed(season),
    remaining: max(allotment - charged, 0),
    over_by: max(charged - allotment, 0),
  }
}

data UsageReport is Json { year: Int, permits: List<Usage> }

fn show_usage(_: Employee, request: Request, year: time.Year) -> UsageReport {
  database.read(request, state => {
    permits = state.permits.all().keys().map(permit => usage(state, Season { permit, year }))
    UsageReport { year, permits }
  })
}

data ChargedDay is Json {
  date: time.Date,
  person: Text,
  has_landed: Bool,
  trips: List<Text>,
  emergencies: List<Text>,
}

// Lists the days that a season has used, for a land manager who asks. Open seats aren't among them.
fn list_days(
  _: Employee,
  request: Request,
  id: PermitId,
  year: time.Year,
  wanted: PageWanted,
) -> Page<ChargedDay> {
  database.read(request, state => {
    if not state.permits.has(id) { fail error.not_found() }
    days = state.ledger.days.all().under(Season { permit: id, year })
    paging.reply(days.page(wanted.from, wanted.limit, ((_, date, person), sources) => {
      ids = sources.by_id.keys()
      ChargedDay {
        date,
        person,
        has_landed: sources.has_landed(),
        trips: ids.filter(source => state.trips.has(source)),
        emergencies: ids.filter(source => state.emergencies.has(source)),
      }
    }))
  })
}
