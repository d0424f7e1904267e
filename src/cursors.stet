// A watcher's place in the history of movements, and in that of their own watches. A restore from a
// backup makes the server reuse the numbers of what it lost, so a cursor also has a stamp for each,
// which is never reused.
import error
import server/members { Members }
import server/rules
import server/store
import ./state { database, State }

// `number` is that of the last movement that was looked at. A plain number has no stamp. That's 0,
// or one that was given out before there were stamps. Earlier versions gave out no `watches`.
pub data Cursor { number: Size = 0, stamp: Text? = none, watches: WatchChange? = none }

// A member's newest change to their watches, as of when they were given the cursor.
pub data WatchChange { member_id: Text, number: Int, stamp: Text }

pub Cursor is Shown {
  fn text(self) -> Text {
    place: Text = if @stamp is some(stamp) { "{@number}_{stamp}" } else { "{@number}" }
    change = @watches else return place
    "{place}.{change.member_id}.{change.number}.{change.stamp}"
  }
}

pub Cursor is FromText {
  misfit = "must be the `next` of a batch"

  fn read(text: Str) -> Cursor? {
    (place, rest) = text.cut('.')
    (number, stamp) = place.cut('_')
    cursor = Cursor { number: try Size.of(try number.to_int()), stamp }
    change = rest else return cursor
    Cursor { ..cursor, watches: try read_watch_change(change) }
  }
}

fn read_watch_change(text: Str) -> WatchChange? {
  [member_id, number, stamp] = text.split('.').list() else return none
  WatchChange { member_id, number: try number.to_int(), stamp }
}

// `number` has to be 0, or that of a stored movement.
pub fn at(state: State, member_id: Str, number: Size) -> Cursor {
  claim result.number == number
  claim if number > 0 {
    result.stamp is some(given) and vouches_for(state, given, number)
  }

  claim result.watches is some(change)
    and change.member_id == member_id
    and change.number == max(state.watch_stamps.count_in(:under(member_id)) - 1, 0)
    and is_saved(state, change)

  newest = state.last_watch_change(member_id)
  stamp = state.watch_stamp(member_id, newest) else panic("each change to a watch has a stamp")
  watches = WatchChange { member_id, number: newest, stamp }
  Cursor { number, stamp: stamp_at(state, number), watches }
}

fn stamp_at(state: State, number: Size) -> Text? {
  claim if number > 0 { result is some(stamp) and vouches_for(state, stamp, number) }

  if number == 0 { return none }
  found = state.stamps.all().from(number).limit(1).to_list()
  (_, stamp) = found.first() else panic("the newest movement always has a stamp")
  stamp
}

// Fails unless the history that the cursor has been through is all still here.
pub fn Cursor.check(self, state: State, members: Members, caller_id: Str) {
  claim if succeeds and @number > 0 and @stamp is some(stamp) { vouches_for(state, stamp, @number) }
  claim if succeeds and @watches is some(change) and change.member_id == caller_id {
    is_saved(state, change)
  }

  if @number > state.last_movement()
      or (@stamp is not none and @stamp != stamp_at(state, @number))
      or (@watches is some(change) and change.is_lost(state, members, caller_id)) {
    fail error.bad_request(
      "That cursor isn't in this server's history. Start again from after=0.",
      code: "bad_cursor",
    )
  }
}

fn WatchChange.is_lost(self, state: State, members: Members, caller_id: Str) -> Bool {
  // Someone else's watches are private, so they make no difference. But if a restore has lost the
  // whole account, the caller may be its owner, who has joined again.
  if @member_id != caller_id { return members.get(@member_id) is none }
  state.watch_stamp(@member_id, @number) != @stamp
}

// Only stamp 0 can be right without being saved.
spec fn is_saved(state: State, change: WatchChange) -> Bool {
  saved = state.watch_stamps.row((change.member_id, change.number)) else return change.number == 0
  saved == change.stamp
}

// Whether the stamp is saved, and was made when the history had reached at least this movement.
spec fn vouches_for(state: State, stamp: Str, number: Int) -> Bool {
  any newest: Int { newest >= number and state.stamps.row(newest) == stamp }
}

// Gives one stamp to all the movements that were saved before there were stamps. Call it before
// serving. It saves nothing if there are none, or if that has been done.
pub fn stamp_old_history() {
  is_stamped = store.read_state(database.state(), state => {
    state.last_movement() == 0 or state.stamps.has(state.last_movement())
  })

  if is_stamped { return }
  database.change(rules.no_caller(), (state, tx) => {
    tx.allow_when_full()
    state.stamp_history(edit tx)
  })
}
