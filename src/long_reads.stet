// Reads that may go through every pin of a reconstruction, which can take seconds. The server only
// runs a few long reads at once, so no member may have more than a share of those.
import error
import server/http { Options, Request, SignedIn }
import server/marks
import server/slots
import ./quotas { max_watches_per_member }
import ./state { database, State }

const max_running_per_member = 2

// Anyone may join, so one stranger can be many visitors.
const max_running_for_visitors = 2

// This counts those that wait too, since each holds one of the server's places for a request. It
// lets a member ask about all of their watches at once.
const open_per_member = slots.Limit { name: "long_reads", max_per_key: max_watches_per_member }

const max_wait = 15s  // half of a request's time

// Add each route that calls `read` with these. Otherwise it may only go past its CPU limit while
// its core is idle, so someone else's flood could stop it.
pub const options = Options { slow: :finish }

// Like `database.read`, but it first waits for the caller's turn.
pub fn read<T: Copy + Owned>(
  caller: SignedIn<Text>,
  request: Request,
  f: pure fn(State) -> T fails error.Error allowing marks.Rows,
) -> T {
  in_turn(caller.id, is_visitor: database.state().visitors.has(caller.id), () => {
    database.read(request, state => f(state))
  })
}

// A visitor waits for their own turn first. So each has at most two reads in the visitors' queue,
// and one's flood can't push another to the back of it.
fn in_turn<T>(member_id: Str, is_visitor: Bool, f: fn() -> T fails error.Error) -> T {
  deadline = Clock.monotonic() + max_wait
  slots.try_run(open_per_member, member_id, () => {
    slots.run_when_free("long_reads/{member_id}", () => max_running_per_member, max_wait, () => {
      if not is_visitor { return f() }
      slots.run_when_free(
        "visitors",
        () => max_running_for_visitors,
        deadline - Clock.monotonic(),
        f,
      ) else fail too_many("Visitors are asking for too many lists.")
    }) else fail too_many(own_lists_first)
  }) else fail too_many(own_lists_first)
}

const own_lists_first: error.Sentence = "Wait for your other lists first."

fn too_many(message: error.Sentence) -> error.Error {
  error.with_retry_after(error.new(429, message, code: "too_many"), 1s)
}
