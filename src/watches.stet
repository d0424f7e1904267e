// The routes for watches. A watch is one member's interest in a region of a reconstruction.
import error
import json { Json }
import server/http { Created, Reply, Request, Response, SignedIn }
import server/private_rows { Private }
import server/verbs { Verbs }
import ./access
import ./cursors
import ./long_reads
import ./marks
import ./paging { Filter, Page, Wanted }
import ./pins { PinView }
import ./region { Region }
import ./state { database, Watch }

pub fn add_routes(edit router: http.Router<Text>) {
  router.write("POST /reconstructions/:id/watches", create)
  router.read("GET /watches", list)
  router.write("DELETE /watches/:id", delete)
  router.with(long_reads.options, group => group.read("GET /watches/:id/pins", list_pins))
}

data NewWatch is Json { region: Region }
data WatchView is Json { id: Text, reconstruction: Text, region: Region }

fn view(id: Str, watch: Watch) -> WatchView {
  WatchView { id, reconstruction: watch.reconstruction, region: watch.region }
}

fn create(caller: SignedIn<Text>, request: Request, id: Str, new: NewWatch) -> Response {
  database.write(request, caller, (state, tx) => {
    if not state.reconstructions.has(id) { fail error.not_found() }
    watch_id = tx.new_id()
    watch = Watch { reconstruction: id, region: new.region, since: state.last_movement() }
    cursors.stamp_watches(edit state, edit tx)
    state.watches.insert((tx.user_id, watch_id), Private(tx.user_id, watch))
    Created(view(watch_id, watch)).respond()
  })
}

fn list(caller: SignedIn<Text>, request: Request, wanted: Wanted) -> Page<WatchView> {
  database.read(request, state => {
    viewer = access.viewer_for(caller)
    rows = state.watches.all().under(viewer.id())
    paging.of_rows(rows.page(wanted.from, wanted.limit, ((_, id), stored) => {
      view(id, try access.read_watch(viewer, stored))
    }))
  })
}

fn delete(caller: SignedIn<Text>, request: Request, id: Str) -> Response {
  database.write(request, caller, (state, tx) => {
    if not state.watches.has((tx.user_id, id)) { fail error.not_found() }
    tx.allow_when_full()  // The stamp mustn't stop this from working as other removals do.
    cursors.stamp_watches(edit state, edit tx)
    state.watches.remove((tx.user_id, id))
    http.empty(204)
  })
}

fn list_pins(
  caller: SignedIn<Text>,
  request: Request,
  id: Str,
  wanted: Wanted,
  filter: Filter,
) -> Page<PinView> {
  long_reads.read(caller, request, state => {
    watch = access.watch(state, access.viewer_for(caller), id)
    pins.page(state, caller.id, watch.reconstruction, wanted, pin => {
      watch.region.contains(pin.position)
        and not (filter.unread and marks.has_read(state, caller.id, pin.comment))
    })
  })
}
