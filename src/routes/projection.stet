// The route that shows the owner what later seasons' allotments would become.
import error
import json { Json }
import time
import server/http { Request }
import server/verbs { Verbs }
import ../access { Owner }
import ../ids { PermitId }
import ../permits { Permit, Season }
import ../state { database, State }
import ../underuse { Known }

pub fn add_routes(edit router: http.Router<Text>) {
  router.read("GET /seasons/:year/projection", show_projection)
}

// `charged` supposes that every booked trip goes as planned, and `landed` that none of them goes.
type Counting = charged | landed
type YearsAhead = Int where 1 <= it <= 20

data Wanted is http.Query { years: YearsAhead = 5, counting: Counting = :charged }

data LaterSeason is Json { year: Int, projected: Int, granted: Int?, assumed_use: Int }

data Projection is Json {
  permit: Text,
  allotment: Int,
  use: Int,
  more_days_to_keep: Int,
  later: List<LaterSeason>,
}

data Projections is Json { year: Int, permits: List<Projection> }

fn show_projection(_: Owner, request: Request, year: time.Year, wanted: Wanted) -> Projections {
  last_year = time.Year.of(year + wanted.years) else fail error.bad_request("years end at 9999")
  database.read(request, state => {
    permits = state.permits.all().to_list().filter_map(((id, permit)) => {
      project(state, Season { permit: id, year }, permit, last_year, wanted.counting)
    })

    Projections { year, permits }
  })
}

// Returns none if the permit has no allotment for that season.
fn project(
  state: State,
  season: Season,
  permit: Permit,
  last_year: time.Year,
  counting: Counting,
) -> Projection? {
  allotment = (try state.seasons.get(season)).allotment
  rule = permit.underuse else underuse.never_shrinks

  first_reviewed = max(season.year - rule.review_seasons + 1, 0)
  uses =
    seasons(season.permit, first_reviewed, season.year).map(each => use_in(state, each, counting))
  later = seasons(season.permit, season.year + 1, last_year).map(each => {
    Known { granted: state.seasons.get(each)?.allotment, use: use_in(state, each, counting) }
  })

  outlooks = rule.forecast(allotment, uses, later)
  use = use_in(state, season, counting)
  needed = rule.use_to_keep(allotment)
  Projection {
    permit: season.permit,
    allotment,
    use,
    more_days_to_keep: if rule.best_use(uses) >= needed { 0 } else { needed - use },
    later: List.filled_by(later.size, i => LaterSeason {
      year: season.year + 1 + i,
      projected: outlooks[i].projected,
      granted: later[i].granted,
      assumed_use: outlooks[i].use,
    }),
  }
}

fn seasons(permit: PermitId, first: time.Year, last: time.Year) -> List<Season> {
  List.filled_by(last - first + 1, i => Season { permit, year: first + i })
}

fn use_in(state: State, season: Season, counting: Counting) -> Size {
  match counting {
    :charged => state.ledger.charged(season)
    :landed => state.ledger.landed(season)
  }
}
