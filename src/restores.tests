import json
import random
import server/scenarios { TestClient, kill, main_host, send_sigterm, start }
import ./batches { fetch }
import ./hall
import ./museum { fragment, scholar, sign_up, sphere, start_reconstruction, with_jaw }

type Backup { files: List<(Text, List<u8>)> }

// Stops the server, copies its folder, and starts it again.
fn back_up() -> Backup {
  send_sigterm()
  files = main_host().edit_disk(disk => {
    disk.files.filter_map((path, bytes) => if path.starts_with("data/") {
      (path, bytes)
    } else {
      none
    })
  })

  start([])
  Backup { files }
}

fn Backup.restore(self) {
  send_sigterm()
  main_host().edit_disk(disk => disk.files.retain((path, _) => not path.starts_with("data/")))
  for (path, bytes) in @files { scenarios.write_file(path, bytes) }
  start([])
}

// Pins a comment for each letter.
fn pin_letters(by: TestClient, jaw: Str, letters: Str) {
  for letter in letters.chars {
    body = museum.comment_json(0, 0, 0, "{letter}")
    expect by.post("/fragments/{jaw}/comments", body).status() == 201
  }
}

fn expect_refused(watcher: TestClient, after: Str) {
  for route in ["/notices", "/notices/wait"] {
    response = watcher.get("{route}?after={after}")
    expect response.status() == 400 and response.text_at("error") == "bad_cursor"
  }
}

test "a cursor into history that a restore has lost is refused for good" with scenarios {
  with_jaw((cora, jaw, u) => {
    ann = sign_up("ann")
    _ = u.watch(ann, sphere(0, 100))
    pin_letters(cora, jaw, "A")
    early = fetch(ann, "0").next
    backup = back_up()
    pin_letters(cora, jaw, "BCD")
    lost = fetch(ann, early)
    expect lost.texts() == "BCD"

    backup.restore()
    expect_refused(ann, lost.next)
    pin_letters(cora, jaw, "EFGH")
    expect_refused(ann, lost.next)
    start([])
    expect_refused(ann, lost.next)
    expect fetch(ann, early).texts() == "EFGH" and fetch(ann, "0").texts() == "AEFGH"
  })
}

test "a cursor outlasts a backup and a crash" with scenarios {
  with_jaw((cora, jaw, u) => {
    ann = sign_up("ann")
    _ = u.watch(ann, sphere(0, 100))
    pin_letters(cora, jaw, "A")
    _ = back_up()
    pin_letters(cora, jaw, "BCD")
    late = fetch(ann, "0").next

    kill()
    start([])
    pin_letters(cora, jaw, "EFGH")
    rest = fetch(ann, late)
    expect rest.texts() == "EFGH" and fetch(ann, rest.next).texts() == ""
  })
}

type Step = pin | move | back_up | restore | crash

// A cursor, with the steps that had led to it and how many notices those had made.
data Given { cursor: Text, history: List<Int>, told: Size }

fn notices_in(response: scenarios.Reply) -> List<Text> {
  json.parse(response.body).at("notices").list(notice => notice.json())
}

// The pins are all alike, and so are the moves, so two histories can differ only in when they were
// made.
test "after any restores, a cursor gives all that follows it, unless its own history is lost"
    with scenarios {
  set_time_limit(5m)
  seed = each(0..8)
  with_jaw((cora, jaw, u) => {
    (ann, unwatched) = (sign_up("ann"), start_reconstruction(cora))
    unwatched.place("jaw", fragment(jaw))
    _ = u.watch(ann, sphere(0, 100))
    pin_letters(cora, jaw, "A")

    var history = List<Int>(), given = List<Given>()
    var rng = random.new(u64(seed)), backups: List<(Backup, List<Int>)> = [(back_up(), [])]
    for number in 0..30 {
      step = Step.all[rng.below(Step.all.size)]
      match step {
        :pin => pin_letters(cora, jaw, "A")
        :move => {
          x = cora.get("{u.path()}/pieces").int_at("items.0.position.x")
          u.place("jaw", fragment(jaw).at(500 - x, 0, 0))
        }
        :back_up => backups.push((back_up(), history))
        :restore => {
          (backup, its_history) = backups[rng.below(backups.size)]
          backup.restore()
          history = its_history
        }
        :crash => {
          scenarios.power_loss()
          start([])
        }
      }

      if step is :pin | :move { history.push(number) }
      from_start = ann.get("/notices")
      all = notices_in(from_start)
      for one in given {
        if history.first_items(one.history.size) == one.history {
          response = ann.get("/notices?after={one.cursor}")
          expect notices_in(response) == all[one.told..]
          expect response.text_at("next") == from_start.text_at("next")
        } else {
          expect_refused(ann, one.cursor)
        }
      }

      given.push_unique(Given { cursor: from_start.text_at("next"), history, told: all.size })
    }
  })
}

test "a plain number is accepted up to the newest movement, and answered with a full cursor"
    with scenarios {
  with_jaw((cora, jaw, u) => {
    ann = sign_up("ann")
    _ = u.watch(ann, sphere(0, 100))
    empty = fetch(ann, "0").next
    backup = back_up()
    pin_letters(cora, jaw, "AB")
    expect fetch(ann, "1").texts() == "B"
    expect_refused(ann, "3")

    // Neither of these has any movement to look at, and Cora watches nothing.
    given = [fetch(ann, "2").next, fetch(cora, "1").next]
    backup.restore()
    pin_letters(cora, jaw, "CDE")
    for cursor in given { expect_refused(ann, cursor) }
    expect fetch(ann, "2").texts() == "E" and fetch(ann, empty).texts() == "CDE"
  })
}

test "a cursor that was never given gets 400" with scenarios {
  with_jaw((cora, jaw, u) => {
    ann = sign_up("ann")
    _ = u.watch(ann, sphere(0, 100))
    pin_letters(cora, jaw, "AB")
    next = fetch(ann, "0").next
    for odd in ["", "-1", "x", "_", "0_", "2_", "1{next[1..]}", "{next}0", "9".repeat(30)] {
      expect ann.get("/notices?after={odd}").status() == 400
    }

    // A slip in any one part is noticed, and so is a missing part.
    parts = next.split('.').map(part => Text(part))
    for at, part in parts {
      var odd = copy parts
      odd[at] = "{part}0"
      expect_refused(ann, odd.join("."))
      _ = odd.remove(at)
      expect ann.get("/notices?after={odd.join(".")}").status() == 400
    }
  })
}

test "someone else's cursor is just a place in the history, and can't test what they watch"
    with scenarios {
  with_jaw((cora, jaw, u) => {
    ann = sign_up("ann")
    _ = u.watch(ann, sphere(0, 100))
    pin_letters(cora, jaw, "A")
    anns = fetch(ann, "0").next
    expect fetch(cora, anns).texts() == "" and fetch(cora, "{anns}0").texts() == ""
    expect fetch(ann, fetch(cora, "0").next).texts() == "A"
  })
}

test "a cursor from after the start of a watch is refused once a restore has lost that"
    with scenarios {
  with_jaw((cora, jaw, u) => {
    (ann, vic) = (scholar(cora, "ann"), sign_up("vic"))
    pin_letters(ann, jaw, "A")
    backup = back_up()
    _ = u.watch(vic, sphere(0, 50))
    lost = fetch(vic, "0")
    expect lost.texts() == ""

    backup.restore()
    expect_refused(vic, lost.next)
    again = u.watch(vic, sphere(0, 50))
    u.place("jaw", fragment(jaw).at(500, 0, 0))
    expect_refused(vic, lost.next)
    told = vic.get("/notices?after=0")
    expect told.int_at("notices.size") == 1 and told.text_at("notices.0.cause") == "moved"
    expect told.text_at("notices.0.pins.0.left.0") == again
  })
}

test "a cursor from after the end of a watch is refused once a restore has brought it back"
    with scenarios {
  with_jaw((cora, jaw, u) => {
    (ann, vic) = (scholar(cora, "ann"), sign_up("vic"))
    b = start_reconstruction(cora)
    b.place("jaw", fragment(jaw))
    (on_u, _) = (u.watch(vic, sphere(0, 50)), b.watch(vic, sphere(0, 50)))
    pin_letters(ann, jaw, "A")
    backup = back_up()
    expect vic.delete("/watches/{on_u}").status() == 204
    expect vic.get("/notices").text_at("notices.0.reconstruction") == b.id
    lost = fetch(vic, "0")
    expect lost.texts() == "A"

    backup.restore()
    expect_refused(vic, lost.next)
    both = fetch(vic, "0")
    expect both.texts() == "AA" and fetch(vic, both.next).texts() == ""
  })
}

test "a lost watch makes no difference to earlier cursors, or to other members'" with scenarios {
  with_jaw((cora, jaw, u) => {
    (ann, bob, vic) = (scholar(cora, "ann"), scholar(cora, "bob"), sign_up("vic"))
    for watcher in [bob, vic] { _ = u.watch(watcher, sphere(0, 50)) }
    pin_letters(ann, jaw, "A")
    v1 = fetch(vic, "0").next
    backup = back_up()
    _ = u.watch(vic, sphere(0, 50))
    (v2, b1) = (fetch(vic, v1).next, fetch(bob, "0").next)

    kill()
    start([])
    expect fetch(vic, v1).texts() == ""
      and fetch(vic, v2).texts() == ""
      and fetch(bob, b1).texts() == ""

    backup.restore()
    pin_letters(ann, jaw, "B")
    expect_refused(vic, v2)
    expect fetch(vic, v1).texts() == "B" and fetch(bob, b1).texts() == "B"
  })
}

test "a cursor is refused if a restore has lost its member too, who has joined again"
    with scenarios {
  with_jaw((_, _, u) => {
    backup = back_up()
    wes = sign_up("wes")
    _ = u.watch(wes, sphere(0, 50))
    cursor = fetch(wes, "0").next

    backup.restore()
    expect_refused(sign_up("wes"), cursor)
  })
}

test "a restore undoes a withdrawal, a new role and a logout" with scenarios {
  hall.with_hall(scene => {
    hall.Hall { cora, bob, .. } = scene
    expect scene.pin(bob, 10, "Quarry 7").int_at("id") == 1
    backup = back_up()
    expect museum.withdraw(cora, 1).status() == 204
    expect museum.appoint(cora, "bob", "visitor").status() == 204
    expect bob.post("/logout", "").status() == 204 and bob.get("/comments/1").status() == 401

    backup.restore()
    expect bob.get("/comments/1").text_at("text") == "Quarry 7"
    another = scene.pin(bob, 10)
    expect another.status() == 201 and another.int_at("id") == 2
  })
}

// One thing that was saved. Its `number` is that of its step, which no restore uses again.
type Deed = pin | start(member: Size, watch: Text) | end(member: Size, watch: Text)
data Event { number: Int, deed: Deed }

// Returns the member's watches, oldest first, each with the number of the step that started it.
fn watches_in(history: [Event], member: Size) -> List<(Text, Int)> {
  var watches = List<(Text, Int)>()
  for Event { number, deed } in history {
    if deed is :start(by, id) and by == member { watches.push((id, number)) }
    if deed is :end(_, id) { watches.retain(watch => watch.0 != id) }
  }

  watches
}

// Returns the pins that the member's watches have seen. All of them watch the same region.
fn pins_seen(history: [Event], member: Size) -> List<Event> {
  (_, since) = watches_in(history, member).first() else return []
  history.filter(event => event.deed is :pin and event.number > since)
}

// A cursor, with what its member had done to their watches by then, and the pins that it's past.
data Held { member: Size, cursor: Text, own_deeds: List<Event>, pins: List<Event> }

fn hold(history: [Event], member: Size, cursor: Str) -> Held {
  own_deeds = history.filter(it => it.deed is :start(by, _) | :end(by, _) and by == member)
  Held { member, cursor, own_deeds, pins: pins_seen(history, member) }
}

test "after any restores, a cursor is accepted just if its pins and its member's watches are kept"
    with scenarios {
  set_time_limit(5m)
  seed = each(0..8)
  with_jaw((cora, jaw, u) => {
    (ann, bob, vic) = (scholar(cora, "ann"), scholar(cora, "bob"), sign_up("vic"))
    watchers = [bob, vic]
    var history = List<Event>(), held = List<Held>()
    var rng = random.new(u64(seed)), backups: List<(Backup, List<Event>)> = [(back_up(), [])]
    for number in 0..30 {
      member = rng.below(2)
      match rng.below(10) {
        0 => {
          pin_letters(ann, jaw, "A")
          history.push(Event { number, deed: :pin })
        }
        1..=3 => {
          id = u.watch(watchers[member], sphere(0, 50))
          history.push(Event { number, deed: :start(member, id) })
        }
        4..=6 => {
          (id, _) = copy rng.choice(watches_in(history, member)) else continue
          expect watchers[member].delete("/watches/{id}").status() == 204
          history.push(Event { number, deed: :end(member, id) })
        }
        7 => backups.push((back_up(), history))
        8 => {
          (backup, its_history) = backups[rng.below(backups.size)]
          backup.restore()
          history = its_history
        }
        else => {
          scenarios.power_loss()
          start([])
        }
      }

      for one in held {
        if (one.own_deeds + one.pins).all(event => history.has(event)) {
          last = one.pins.last()?.number else -1
          news = pins_seen(history, one.member).count(pin => pin.number > last)
          expect fetch(watchers[one.member], one.cursor).texts() == "A".repeat(news)
        } else {
          expect_refused(watchers[one.member], one.cursor)
        }
      }

      for who, watcher in watchers {
        held.push_unique(hold(history, who, fetch(watcher, "0").next))
      }
    }
  })
}
