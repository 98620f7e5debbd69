// Helpers for the routes that can't leave an idempotency key to the store. It takes only so many
// from each caller, and refuses a write under any more, even one that calls `tx.allow_when_full`.
import error
import server/http { Request }
import server/rules

// Returns a hash of the request's key. A malformed one is left for `database.write` to refuse.
pub fn sent(request: Request) -> Text? {
  key = request.header("idempotency-key") catch error.Error { status: 400, .. } { return none }
  key.map(text => rules.hash_key(text))
}

// Whether a write was refused in a way that its key alone can cause. Nothing was saved.
pub fn had_no_room(refusal: error.Error) -> Bool {
  refusal.status is 429 | 507 and refusal.had_no_effect()
}
