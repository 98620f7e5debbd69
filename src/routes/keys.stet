// Helpers for the routes that can't leave an idempotency key to the store. It takes only so many
// from each caller, and refuses a write under any more, even one that calls `tx.allow_when_full`.
import error
import server/http { Request, Response }
import server/rules
import server/saved_state
import ../access { Employee }
import ../state { database, State }

// Returns a hash of the request's key. A malformed one is left for `database.write` to refuse.
pub fn hash_of(request: Request) -> Text? {
  key = request.header("idempotency-key") catch error.Error { status: 400, .. } { return none }
  key.map(text => rules.hash_key(text))
}

// Whether a write was refused because its key has been used. Either its reply wasn't kept, or the
// request isn't the same as the first, byte for byte.
pub fn was_used(refusal: error.Error) -> Bool {
  refusal.client_code() is "already_done" | "key_reused"
}

// Call this with a write's refusal. If a lack of room for its key may have caused that, this makes
// the change and doesn't keep the key, so the change has to be safe to repeat. Any other refusal is
// passed on.
pub inline fn retry_without_key(
  refusal: error.Error,
  caller: Employee,
  change: saved_state.Edit<State, Response>,
) -> Response {
  had_no_room = refusal.status is 429 | 507 and refusal.had_no_effect()
  if not had_no_room { fail refusal }
  database.change(caller, change)
}
