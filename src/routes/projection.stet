// The route that shows the owner what later seasons' allotments would become.
import error
import json { Json }
import time
import server/http { Request }
import server/verbs { Verbs }
import ../access { Owner }
import ../permits { Season }
import ../projection { Counting, Projection, project }
import ../state { database }

pub fn add_routes(edit router: http.Router<Text>) {
  router.read("GET /seasons/:year/projection", show_projection)
}

type YearsAhead = Int where 1 <= it <= 20

data Wanted is http.Query { years: YearsAhead = 5, counting: Counting = :charged }

data Projections is Json { year: Int, permits: List<Projection> }

fn show_projection(_: Owner, request: Request, year: time.Year, wanted: Wanted) -> Projections {
  last_year = time.Year.of(year + wanted.years) else fail error.bad_request("years end at 9999")
  database.read(request, state => {
    permits = state.permits.all().to_list().filter_map(((id, permit)) => {
      project(state, Season { permit: id, year }, permit, last_year, wanted.counting)
    })

    Projections { year, permits }
  })
}
