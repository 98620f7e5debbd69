// Keeps some of the store's memory for emergencies. The store refuses ordinary writes once 75% of
// memory is in use, but what it holds back after that may not fit even one large party.
import error
import runtime
import server/http { Request, Response }
import server/saved_state { Tx }
import ../access { Employee }
import ../state { database, State }

const full_percent = 70

// How memory stood just before a change, which can't read that itself.
pub type Memory { is_full: Bool }

fn measure() -> Memory {
  limit = runtime.read(:memory_limit) else return Memory { is_full: false }
  used = runtime.read(:memory_long_lived) else return Memory { is_full: false }
  Memory { is_full: used >= limit / 100 * full_percent }
}

pub fn Memory.refuse_if_full(self) {
  if @is_full {
    fail error.new(507, "the rest of memory is kept for emergencies", code: "memory")
  }
}

// Like `database.write`, for a change by which a guide adds anything but an emergency. The change
// calls `refuse_if_full`, after any answer that comes before a 507. A repeat of a write that was
// saved doesn't run the change, so it still gets its first reply.
pub inline fn write(
  request: Request,
  caller: Employee,
  change: fn(edit State, edit Tx, Memory) -> Response fails error.Error,
) -> Response {
  memory = measure()
  database.write(request, caller, (state, tx) => change(edit state, edit tx, memory))
}
