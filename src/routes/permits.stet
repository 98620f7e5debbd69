// The routes by which the owner enters the outfitter's permits.
import server/http { Request, Response }
import server/verbs { Verbs }
import ../access { Owner }
import ../ids { PermitId }
import ../permits { Permit }
import ../state { database }

// allow(mass-assignment): the owner sets every field of a permit.
pub fn add_routes(edit router: http.Router<Text>) { router.write("PUT /permits/:id", put_permit) }

fn put_permit(caller: Owner, request: Request, id: PermitId, permit: Permit) -> Response {
  database.write(request, caller, (state, _) => {
    is_new = not state.permits.has(id)
    state.permits.put(id, permit)
    http.json_of(if is_new { 201 } else { 200 }, permit)
  })
}
