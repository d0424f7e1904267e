// A watcher's place in the history of movements. A restore from a backup makes the server reuse the
// numbers of the movements that it lost, so a cursor also has a stamp, which is never reused.
import error
import server/rules
import server/store
import ./state { database, State }

// `number` is that of the last movement that was looked at. A plain number has no stamp. That's 0,
// or one that was given out before there were stamps.
pub data Cursor { number: Size = 0, stamp: Text? = none }

pub Cursor is Shown {
  fn text(self) -> Text {
    if @stamp is some(stamp) { "{@number}_{stamp}" } else { "{@number}" }
  }
}

pub Cursor is FromText {
  misfit = "must be the `next` of a batch"

  fn read(text: Str) -> Cursor? {
    (number, stamp) = text.cut('_')
    Cursor { number: try Size.of(try number.to_int()), stamp }
  }
}

// `number` has to be 0, or that of a stored movement.
pub fn at(state: State, number: Size) -> Cursor {
  claim result.number == number
  claim if number > 0 {
    result.stamp is some(given) and vouches_for(state, given, number)
  }

  if number == 0 { return Cursor {} }
  found = state.stamps.all().from(number).limit(1).to_list()
  (_, stamp) = found.first() else panic("the newest movement always has a stamp")
  Cursor { number, stamp }
}

// Fails unless the history that the cursor has been through is all still here.
pub fn Cursor.check(self, state: State) {
  claim if succeeds and @number > 0 and @stamp is some(stamp) { vouches_for(state, stamp, @number) }

  if @number > state.last_movement() or (@stamp is not none and self != at(state, @number)) {
    fail error.bad_request(
      "That cursor isn't in this server's history. Start again from after=0.",
      code: "bad_cursor",
    )
  }
}

// Whether the stamp is saved, and was made when the history had reached at least this movement.
spec fn vouches_for(state: State, stamp: Str, number: Int) -> Bool {
  any newest: Int { newest >= number and state.stamps.row(newest) == stamp }
}

// Gives one stamp to all the movements that were saved before there were stamps. Call it before
// serving. It saves nothing if there are none, or if that has been done.
pub fn stamp_old_history() {
  is_stamped = store.read_state(database.state(), state => {
    state.last_movement() == 0 or state.stamps.has(state.last_movement())
  })

  if is_stamped { return }
  database.change(rules.no_caller(), (state, tx) => {
    tx.allow_when_full()
    state.stamp_history(edit tx)
  })
}
