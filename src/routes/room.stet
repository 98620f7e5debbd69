// Keeps some of the store's memory for emergencies. The store refuses ordinary writes once 75% of
// memory is in use, but what it holds back after that may not fit even one large party.
import error
import runtime
import server/http { Request, Response }
import server/saved_state
import ../access { Employee }
import ../state { database, State }

const full_percent = 70

// A change can't read the memory in use, so ask this before it.
pub fn is_full() -> Bool {
  limit = runtime.read(:memory_limit) else return false
  used = runtime.read(:memory_long_lived) else return false
  used >= limit / 100 * full_percent
}

// Call this inside the change, so that a repeat of a write that was saved still gets its first
// reply.
pub fn refuse_if(was_full: Bool) {
  if was_full {
    fail error.new(507, "the rest of memory is kept for emergencies", code: "memory")
  }
}

// Like `database.write`, for a change by which a guide adds anything but an emergency.
pub inline fn write(
  request: Request,
  caller: Employee,
  change: saved_state.Edit<State, Response>,
) -> Response {
  was_full = is_full()
  database.write(request, caller, (state, tx) => {
    refuse_if(was_full)
    change(edit state, edit tx)
  })
}
