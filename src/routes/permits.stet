// The routes by which the owner enters the outfitter's permits, and guides read them.
import error
import format
import json { Json }
import time
import server/http { Request, Response }
import server/verbs { Verbs }
import ../access { Employee, Owner }
import ../booking
import ../ids { PermitId }
import ../permits { Permit, Season, Terms }
import ../state { database }

pub fn add_routes(edit router: http.Router<Text>) {
  router.read("GET /permits", list_permits)
  router.read("GET /permits/:id", show_permit)

  // allow(mass-assignment): the owner sets every field of a permit.
  router.write("PUT /permits/:id", put_permit)

  // allow(mass-assignment): the owner sets all of a season's terms.
  router.write("PUT /permits/:id/seasons/:year", put_terms)
}

data ListedPermit is Json { id: Text, permit: format.Flat<Permit> }
data PermitList is Json { permits: List<ListedPermit> }

fn list_permits(_: Employee, request: Request) -> PermitList {
  database.read(request, state => PermitList {
    permits: state.permits.all()
      .to_list()
      .map(((id, permit)) => { ListedPermit { id, permit: format.Flat(permit) } }),
  })
}

data SeasonView is Json { year: Int, terms: format.Flat<Terms> }
data PermitView is Json { id: Text, permit: format.Flat<Permit>, seasons: List<SeasonView> }

fn show_permit(_: Employee, request: Request, id: PermitId) -> PermitView {
  database.read(request, state => {
    permit = error.found(state.permits.get(id))
    seasons = state.seasons_of(id)
      .map(((season, terms)) => { SeasonView { year: season.year, terms: format.Flat(terms) } })

    PermitView { id, permit: format.Flat(permit), seasons }
  })
}

// An underuse rule that's left out stays as it was.
fn put_permit(caller: Owner, request: Request, id: PermitId, sent: Permit) -> Response {
  database.write(request, caller, (state, _) => {
    permit = Permit { ..sent, underuse: sent.underuse else state.permits.get(id)?.underuse }
    is_new = not state.permits.has(id)
    if is_new { booking.add_permit(edit state, id, permit) } else { state.permits.put(id, permit) }
    http.json_of(if is_new { 201 } else { 200 }, permit)
  })
}

// The terms may be less than what's booked already, since a manager can cut a permit at any time.
fn put_terms(
  caller: Owner,
  request: Request,
  id: PermitId,
  year: time.Year,
  terms: Terms,
) -> Response {
  database.write(request, caller, (state, _) => {
    if not state.permits.has(id) { fail error.not_found() }
    season = Season { permit: id, year }
    is_new = not state.seasons.has(season)
    state.seasons.put(season, terms)
    http.json_of(if is_new { 201 } else { 200 }, terms)
  })
}
