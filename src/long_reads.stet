// Reads that may go through every pin of a reconstruction, which can take seconds. The server only
// runs a few long reads at once, so no member may have more than a share of those.
import error
import server/http { Request, SignedIn }
import server/slots
import ./state { database, max_watches_per_member, State }

const max_running_per_member = 2

// This counts those that wait too, since each holds one of the server's places for a request. It
// lets a member ask about all of their watches at once.
const open_per_member = slots.Limit { name: "long_reads", max_per_key: max_watches_per_member }

const max_wait = 15s  // half of a request's time

// Like `database.read`, but it first waits for the caller's turn.
pub fn read<T: Copy + Owned>(
  caller: SignedIn<Text>,
  request: Request,
  f: pure fn(State) -> T fails error.Error,
) -> T {
  slots.try_run(open_per_member, caller.id, () => {
    slots.run_when_free(
      "long_reads/{caller.id}",
      () => max_running_per_member,
      max_wait,
      () => database.read(request, state => f(state)),
    ) else fail too_many()
  }) else fail too_many()
}

fn too_many() -> error.Error {
  refusal = error.new(429, "Wait for your other lists first.", code: "too_many")
  error.with_retry_after(refusal, 1s)
}
