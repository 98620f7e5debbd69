// Logging in and out, and the accounts that the owner gives to guides.
import error
import json { Json }
import server/account
import server/http { Anyone, NoLimit, Request, Response }
import server/members
import server/verbs { Verbs }
import ../access { Employee, Owner }
import ../ids { PersonId }
import ../state { database, Person }

pub fn add_routes(edit router: http.Router<Text>) {
  router.write("POST /logout", log_out)
  router.write("DELETE /people/:id/account", close_account)

  // These hash a password, so they get a longer time limit.
  router.with(http.Options { ..members.slow, sensitive: true }, group => {
    group.write("POST /login", log_in)
    group.write("POST /password", change_password)
    group.write("PUT /people/:id/account", open_account)
  })
}

// server/members limits the rate of logins itself.
fn log_in(_: Anyone<NoLimit>, request: Request) -> Response {
  members.log_in_by_name(request, database)
}

fn log_out(caller: Employee, request: Request) -> Response {
  members.log_out(request, caller, database)
}

data PasswordChange is Json { old_password: account.Password, password: account.Password }

fn change_password(caller: Employee, request: Request, change: PasswordChange) -> Response {
  members.new_password(
    request,
    caller,
    change.old_password,
    change.password,
    database,
    (_, member) => member.to_response(),
  )
}

data FirstPassword is Json { password: Text }

// Lets a person log in under their id. If they've had an account, this reopens it with the new
// password.
fn open_account(caller: Owner, request: Request, id: PersonId, sent: FirstPassword) -> Response {
  password = members.hash_password(sent.password, database)
  database.write(request, caller, (state, tx) => {
    person = error.found(state.people.get(id))
    if person.account is some(member_id) {
      members.set_password(edit tx, member_id, password, members.as_staff(caller), database)
      members.enable(edit tx, member_id, members.as_staff(caller), database)
    } else {
      member = members.add_account(edit tx, id, password, database)
      state.people.put(id, Person { ..person, account: member.id })
    }

    http.empty(204)
  })
}

// The account is disabled and not removed, so that what the guide recorded still has their name.
fn close_account(caller: Owner, request: Request, id: PersonId) -> Response {
  database.write(request, caller, (state, tx) => {
    member_id = error.found(state.people.get(id)?.account)
    members.disable(edit tx, member_id, members.as_staff(caller), database)
    http.empty(204)
  })
}
