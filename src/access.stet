// The only way to look inside a watch, which is private to its owner.
import error
import server/http
import server/private_rows { Private, Reader }
import ./state { State, Watch }

// Who is asking. The field is private, so that handlers can't read a row themselves.
pub check Viewer { reader: Reader }

pub fn viewer_for(caller: http.SignedIn<Text>) -> Viewer {
  claim result.reader.owner == caller.id

  Viewer { reader: private_rows.read_as(caller.id) }
}

pub fn Viewer.id(self) -> Str { @reader.owner }

pub fn read_watch(viewer: Viewer, stored: Private<Watch>) -> Watch? {
  claim if result is not none { stored.owner == viewer.reader.owner }

  stored.read(viewer.reader)
}

// Someone else's watch gets 404, as if it didn't exist.
pub fn watch(state: State, viewer: Viewer, id: Str) -> Watch {
  error.found(read_watch(viewer, error.found(state.watches.get((viewer.id(), id)))))
}

// Returns each of the viewer's watches, with its id.
pub fn watches(state: State, viewer: Viewer) -> List<(Text, Watch)> {
  state.watches.all().under(viewer.id()).map(row => {
    (row.key().1, read_watch(viewer, row.value()) else panic("a watch is stored under its owner"))
  })
}
