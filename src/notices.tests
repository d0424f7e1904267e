import tasks
import server/scenarios { kill, start, wait }
import ./batches { all_lines }
import ./museum {
  assembly, box, curator, fragment, register, sign_up, sphere, start_reconstruction, with_jaw,
  with_server,
}

test "a new comment reaches those who watch its place in any reconstruction" with scenarios {
  with_jaw((cora, jaw, upright) => {
    (ann, bo, sprawling) = (sign_up("ann"), sign_up("bo"), start_reconstruction(cora))
    sprawling.place("jaw", fragment(jaw).at(100, 0, 0))
    _ = museum.pin(cora, jaw, 0, 0, 0)  // Nobody is watching yet.

    (here, there) = (upright.watch(ann, box(-5, 5)), sprawling.watch(ann, sphere(100, 5)))
    _ = sprawling.watch(bo, box(-5, 5))
    _ = museum.pin(cora, jaw, 1, 0, 0)
    expect all_lines(ann) == ["pinned: 2 entered {here}", "pinned: 2 entered {there}"]
    expect bo.get("/notices").int_at("notices.size") == 0
  })
}

test "a move tells of the pins that enter or leave, and not of those that stay" with scenarios {
  with_server(() => {
    (cora, ann) = (curator(), sign_up("ann"))
    (jaw, upright) = (register(cora, "Jaw"), start_reconstruction(cora))
    for x in [0, 10, 20] { _ = museum.pin(cora, jaw, x, 0, 0) }
    watch = upright.watch(ann, box(0, 10))

    upright.place("body", assembly())
    upright.place("skull", assembly().inside("body"))
    upright.place("jaw", fragment(jaw).inside("skull"))
    upright.place("body", assembly().at(-10, 0, 0))
    upright.place("skull", assembly().at(-10, 1, 0))  // out of the body, to nearly the same place
    upright.place("body", assembly().at(500, 0, 0))
    _ = museum.pin(cora, jaw, 0, 0, 0)  // It would have left, had it been there for the first move.
    expect upright.remove("jaw").status() == 204

    expect all_lines(ann) == [
      "placed: 1 entered {watch}, 2 entered {watch}",
      "moved: 1 left {watch}, 3 entered {watch}",
      "removed: 2 left {watch}, 3 left {watch}",
    ]
  })
}

test "a watcher who was away gets a long backlog in order" with scenarios {
  with_server(() => {
    (cora, ann) = (curator(), sign_up("ann"))
    (jaw, upright) = (register(cora, "Jaw"), start_reconstruction(cora))
    _ = museum.pin(cora, jaw, 0, 0, 0)
    upright.place("jaw", fragment(jaw))
    watch = upright.watch(ann, box(0, 0))

    var expected = List<Text>()
    for step in 1..=max_batch_movements + 5 {
      upright.place("jaw", fragment(jaw).at(step % 2, 0, 0))
      expected.push(
        if step % 2 == 1 { "moved: 1 left {watch}" } else { "moved: 1 entered {watch}" }
      )
    }

    expect ann.get("/notices").json_at("has_more") == "true"
    expect all_lines(ann) == expected
    expect ann.get("/notices?after=999").status() == 400
  })
}

test "a backlog from several reconstructions loses nothing where its batches end" with scenarios {
  // With one pin, a batch ends at its most movements. With seven, it ends at its most pins.
  pin_count = each(1, 7)
  with_server(() => {
    (cora, ann) = (curator(), sign_up("ann"))
    jaw = register(cora, "Jaw")
    ids = List.filled_by(Size(pin_count), _ => museum.pin(cora, jaw, 0, 0, 0))
    three = List.filled_by(3, _ => start_reconstruction(cora))
    for one in three { one.place("jaw", fragment(jaw)) }

    // She watches the first all along, the second from partway, and the third never.
    var watches: List<Text> = [three[0].watch(ann, box(0, 0))]
    var expected = List<Text>()
    for step in 1..=max_batch_movements * 2 / 3 {
      if step == 10 { watches.push(three[1].watch(ann, box(0, 0))) }
      for one in three { one.place("jaw", fragment(jaw).at(step % 3, 0, 0)) }
      if step % 3 == 2 { continue }  // from outside the box to outside it
      way = if step % 3 == 0 { "entered" } else { "left" }
      for watch in watches {
        expected.push("moved: {ids.map(id => "{id} {way} {watch}").join(", ")}")
      }
    }

    expect ann.get("/notices").json_at("has_more") == "true"
    expect all_lines(ann) == expected
  })
}

test "a waiting watcher is told at once, and can resume after a crash" with scenarios {
  with_jaw((cora, jaw, upright) => {
    ann = sign_up("ann")

    // The poll also follows a watch that begins while it waits.
    (pinned, watch) = tasks.all(
      () => ann.with_timeout(6s).get("/notices/wait"),
      () => {
        wait(5s)
        id = upright.watch(ann, box(0, 10))
        _ = museum.pin(cora, jaw, 1, 1, 1)
        id
      },
    )

    expect pinned.text_at("notices.0.pins.0.entered.0") == watch
    expect pinned.body == ann.get("/notices").body

    upright.place("jaw", fragment(jaw).at(1, 0, 0))
    stayed = ann.get("/notices/wait?after={pinned.text_at("next")}")
    expect stayed.int_at("notices.size") == 0
    expect json.decode<Batch>(stayed.body).next.movement
      > json.decode<Batch>(pinned.body).next.movement

    upright.place("jaw", fragment(jaw).at(50, 0, 0))
    kill()
    start([])
    missed = ann.get("/notices/wait?after={stayed.text_at("next")}")
    expect missed.int_at("notices.size") == 1 and missed.text_at("notices.0.pins.0.left.0") == watch
    expect missed.int_at("notices.0.pins.0.position.x") == 51
  })
}

test "a waiting watcher gets no notice once they end the watch or log out" with scenarios {
  logs_out = each(false, true)
  with_jaw((cora, jaw, upright) => {
    ann = sign_up("ann")
    watch = upright.watch(ann, box(0, 10))

    (response, _) = tasks.all(
      () => ann.get("/notices/wait"),
      () => {
        wait(5s)
        ended = if logs_out { ann.post("/logout", "") } else { ann.delete("/watches/{watch}") }
        expect ended.status() == 204
        museum.pin(cora, jaw, 1, 1, 1)
      },
    )

    if logs_out {
      expect response.status() == 401
    } else {
      expect response.int_at("notices.size") == 0
    }
  })
}
