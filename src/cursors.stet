// A watcher's place in the history of movements, and in that of their own watches. A restore from a
// backup makes the server reuse the numbers of what it lost, so a cursor also has a stamp for each,
// which is never reused.
//
// A cursor has three written forms. All are read, but only earlier versions gave out the first two.
//
//   7                    after movement 7
//   7_STAMP              the same, with that movement's stamp
//   7_STAMP.ANN.2.STAMP  the same, and after member ANN's change 2 to her watches, with its stamp
//
// Movement 0 is the beginning, and has no stamp. So there the third form is 0.ANN.2.STAMP.
import codec
import error
import sha256
import server/members { Members }
import server/rules
import server/saved_state { Tx }
import server/store
import ./state { database, State }

pub data Cursor {
  movement: Size = 0,  // the number of the last one that was looked at
  movement_stamp: Text? = none,
  watch_change: WatchChange? = none,
}

// A member's newest change to their watches, as of when they were given the cursor.
pub data WatchChange { member_id: Text, number: Int, stamp: Text }

pub Cursor is Shown {
  fn text(self) -> Text {
    var place = "{@movement}"
    if @movement_stamp is some(stamp) { place += "_{stamp}" }
    change = @watch_change else return place
    "{place}.{change.member_id}.{change.number}.{change.stamp}"
  }
}

pub Cursor is FromText {
  misfit = "must be the `next` of a batch"

  fn read(text: Str) -> Cursor? {
    (place, rest) = text.cut('.')
    (number, movement_stamp) = place.cut('_')
    cursor = Cursor { movement: try Size.of(try number.to_int()), movement_stamp }
    change = rest else return cursor
    Cursor { ..cursor, watch_change: try read_watch_change(change) }
  }
}

fn read_watch_change(text: Str) -> WatchChange? {
  [member_id, number, stamp] = text.split('.').list() else return none
  WatchChange { member_id, number: try number.to_int(), stamp }
}

// Returns the cursor to give a member. `movement` has to be 0, or the number of a stored one.
pub fn at(state: State, member_id: Str, movement: Size) -> Cursor {
  claim result.movement == movement
  claim if movement > 0 {
    result.movement_stamp is some(given) and vouches_for(state, given, movement)
  }

  claim result.watch_change is some(change)
    and change.member_id == member_id
    and is_newest(state, change)
    and agrees_with_saved(state, change)

  newest = last_watch_change(state, member_id)
  stamp = watch_stamp(state, member_id, newest) else panic("each change to a watch has a stamp")
  watch_change = WatchChange { member_id, number: newest, stamp }
  Cursor { movement, movement_stamp: movement_stamp_at(state, movement), watch_change }
}

// Fails unless the history that the cursor has been through is all still here.
pub fn Cursor.check(self, state: State, members: Members, caller_id: Str) {
  claim if succeeds and @movement > 0 and @movement_stamp is some(stamp) {
    vouches_for(state, stamp, @movement)
  }

  claim if succeeds and @watch_change is some(change) and change.member_id == caller_id {
    agrees_with_saved(state, change)
  }

  if @movement > state.last_movement()
      or (@movement_stamp is not none and @movement_stamp != movement_stamp_at(state, @movement))
      or (@watch_change is some(change) and change.is_lost(state, members, caller_id)) {
    fail error.bad_request(
      "That cursor isn't in this server's history. Start again from after=0.",
      code: "bad_cursor",
    )
  }
}

fn WatchChange.is_lost(self, state: State, members: Members, caller_id: Str) -> Bool {
  // Someone else's watches are private, so they make no difference. But if a restore has lost the
  // whole account, the caller may be its owner, who has joined again.
  if @member_id != caller_id { return members.get(@member_id) is none }
  watch_stamp(state, @member_id, @number) != @stamp
}

// ## Movement stamps

// Each change that adds movements ends with this, so they share the stamp on its last one.
pub fn stamp_movements(edit state: State, edit tx: Tx) {
  state.movement_stamps.insert(state.last_movement(), tx.new_id())
}

// Gives one stamp to all the movements that were saved before there were stamps. Call it before
// serving. It saves nothing if there are none, or if that has been done.
pub fn stamp_old_movements() {
  is_stamped = store.read_state(database.state(), state => {
    state.last_movement() == 0 or state.movement_stamps.has(state.last_movement())
  })

  if is_stamped { return }
  database.change(rules.no_caller(), (state, tx) => {
    tx.allow_when_full()
    stamp_movements(edit state, edit tx)
  })
}

fn movement_stamp_at(state: State, movement: Size) -> Text? {
  claim if movement > 0 {
    result is some(stamp) and vouches_for(state, stamp, movement)
  }

  if movement == 0 { return none }
  found = state.movement_stamps.all().from(movement).limit(1).to_list()
  (_, stamp) = found.first() else panic("the newest movement always has a stamp")
  stamp
}

// Whether the stamp is saved, and was made when the history had reached at least this movement.
spec fn vouches_for(state: State, stamp: Str, movement: Int) -> Bool {
  any newest: Int {
    newest >= movement and state.movement_stamps.row(newest) == stamp
  }
}

// ## Watch stamps
//
// Each start or end of a watch is a change. A member's are numbered from 1, and each has a random
// stamp. Stamp 0 is different: it stands for the time before their first change, and is a digest of
// the watches that they had then. Until that change saves it, it's worked out when it's needed.
//
// So a member has either no saved stamps, or those from 0 up to their newest change.

// Call this before starting or ending one of the member's watches.
pub fn stamp_watches(edit state: State, edit tx: Tx) {
  if state.watch_stamps.count_under(tx.user_id) == 0 {
    state.watch_stamps.insert((tx.user_id, 0), digest_of_watches(state, tx.user_id))
  }

  next = state.watch_stamps.count_under(tx.user_id)
  state.watch_stamps.insert((tx.user_id, next), tx.new_id())
}

// The number of the member's newest change to their watches, or 0 if there are none.
pub fn last_watch_change(state: State, member_id: Str) -> Int {
  saved = state.watch_stamps.count_under(member_id)
  if saved == 0 { 0 } else { saved - 1 }  // One of them is stamp 0, which isn't a change.
}

// Returns none if the member has made no such change.
fn watch_stamp(state: State, member_id: Str, number: Int) -> Text? {
  claim match state.watch_stamps.row((member_id, number)) {
    some(saved) => result == saved
    none => (result is not none) == (number == 0)
  }

  state.watch_stamps.get((member_id, number))
    else if number == 0 { digest_of_watches(state, member_id) } else { none }
}

// Earlier versions kept no record of starting or ending a watch. But no watch's id is ever reused,
// so this differs in a backup that's from before one of those.
fn digest_of_watches(state: State, member_id: Str) -> Text {
  ids = state.watches.all().under(member_id).keys().map(key => key.1)
  codec.hex(sha256.sha256(ids.join(" "))[..16])
}

spec fn is_newest(state: State, change: WatchChange) -> Bool {
  change.number == max(state.watch_stamps.count_in(:under(change.member_id)) - 1, 0)
}

// This says nothing of a stamp 0 that isn't saved yet, so its digest is only tested.
spec fn agrees_with_saved(state: State, change: WatchChange) -> Bool {
  saved = state.watch_stamps.row((change.member_id, change.number)) else return change.number == 0
  saved == change.stamp
}
