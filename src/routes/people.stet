// The routes for the register of clients and guides.
import error
import json { Json }
import server/http { Created, Reply, Request, Response }
import server/verbs { Verbs }
import ../access { Employee }
import ../ids { Name, PersonId }
import ../state { database, Person }
import ./paging { Page, PageWanted }
import ./room

pub fn add_routes(edit router: http.Router<Text>) {
  router.read("GET /people", list_people)
  router.write("POST /people", add_person)
}

data Entry is Json { id: PersonId, name: Name }

fn list_people(_: Employee, request: Request, wanted: PageWanted) -> Page<Entry> {
  database.read(request, state => {
    paging.reply(state.people.all()
      .page(wanted.from, wanted.limit, (id, person) => { Entry { id, name: person.name } }))
  })
}

// An id is never given out twice, or two people on one date would be charged as one.
fn add_person(caller: Employee, request: Request, entry: Entry) -> Response {
  room.write(request, caller, (state, _, memory) => {
    memory.refuse_if_full()
    if state.people.has(entry.id) { fail error.conflict("someone has that id", code: "taken") }
    state.people.insert(entry.id, Person { name: entry.name })
    Created(entry).respond()
  })
}
