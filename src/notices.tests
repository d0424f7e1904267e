import server/scenarios { TestClient, kill, start }
import ./museum {
  assembly, box, curator, fragment, register, sign_up, sphere, start_reconstruction, with_server,
}

// Follows a watcher's notices from the start, and returns a line for each pin that crossed the edge
// of this watch.
fn heard(watcher: TestClient, watch: Str) -> List<Text> {
  var lines = List<Text>(), after = 0
  loop {
    batch = json.decode<Batch>(watcher.get("/notices?after={after}").body)
    for notice in batch.notices {
      for pin in notice.pins {
        if pin.entered.has(watch) { lines.push("{notice.cause.name} +{pin.comment.id}") }
        if pin.left.has(watch) { lines.push("{notice.cause.name} -{pin.comment.id}") }
      }
    }

    if not batch.has_more { return lines }
    after = batch.next
  }
}

test "a new comment reaches those who watch its place in any reconstruction" with scenarios {
  with_server(() => {
    (cora, ann, bo) = (curator(), sign_up("ann"), sign_up("bo"))
    jaw = register(cora, "Jaw")
    (upright, sprawling) = (start_reconstruction(cora), start_reconstruction(cora))
    upright.place("jaw", fragment(jaw))
    sprawling.place("jaw", fragment(jaw).at(100, 0, 0))
    _ = museum.pin(cora, jaw, 0, 0, 0)  // Nobody is watching yet.

    (here, there) = (upright.watch(ann, box(-5, 5)), sprawling.watch(ann, sphere(100, 5)))
    _ = sprawling.watch(bo, box(-5, 5))
    _ = museum.pin(cora, jaw, 1, 0, 0)
    expect heard(ann, here) == ["pinned +2"] and heard(ann, there) == ["pinned +2"]
    expect bo.get("/notices").int_at("notices.size") == 0
  })
}

test "a move tells of the pins that enter or leave, and not of those that stay" with scenarios {
  with_server(() => {
    (cora, ann) = (curator(), sign_up("ann"))
    (jaw, upright) = (register(cora, "Jaw"), start_reconstruction(cora))
    for x in [0, 10, 20] { _ = museum.pin(cora, jaw, x, 0, 0) }
    watch = upright.watch(ann, box(0, 10))

    upright.place("body", assembly())
    upright.place("skull", assembly().inside("body"))
    upright.place("jaw", fragment(jaw).inside("skull"))
    upright.place("body", assembly().at(-10, 0, 0))
    upright.place("skull", assembly().at(-10, 1, 0))  // out of the body, to nearly the same place
    upright.place("body", assembly().at(500, 0, 0))
    _ = museum.pin(cora, jaw, 0, 0, 0)  // It would have left, had it been there for the first move.
    expect upright.remove("jaw").status() == 204

    expect heard(ann, watch)
      == ["placed +1", "placed +2", "moved -1", "moved +3", "removed -2", "removed -3"]
  })
}

test "a watcher who was away gets a long backlog in order" with scenarios {
  with_server(() => {
    (cora, ann) = (curator(), sign_up("ann"))
    (jaw, upright) = (register(cora, "Jaw"), start_reconstruction(cora))
    _ = museum.pin(cora, jaw, 0, 0, 0)
    upright.place("jaw", fragment(jaw))
    watch = upright.watch(ann, box(0, 0))

    var expected = List<Text>()
    for step in 1..=max_batch_movements + 5 {
      upright.place("jaw", fragment(jaw).at(step % 2, 0, 0))
      expected.push(if step % 2 == 1 { "moved -1" } else { "moved +1" })
    }

    expect ann.get("/notices").json_at("has_more") == "true"
    expect heard(ann, watch) == expected
    expect ann.get("/notices?after=999").status() == 400
  })
}

test "a stream sends each notice as it's saved, and resumes after a crash" with scenarios {
  with_server(() => {
    (cora, ann) = (curator(), sign_up("ann"))
    (jaw, upright) = (register(cora, "Jaw"), start_reconstruction(cora))
    upright.place("jaw", fragment(jaw))

    // The stream also follows a watch that begins after it's opened.
    live = ann.stream("/notices/live")
    watch = upright.watch(ann, box(0, 10))
    _ = museum.pin(cora, jaw, 1, 1, 1)
    pinned = live.next(1s)
    expect pinned.header("event") == "notice" and pinned.text_at("pins.0.entered.0") == watch
    expect pinned.body == ann.get("/notices").json_at("notices.0")

    upright.place("jaw", fragment(jaw).at(1, 0, 0))
    stayed = live.next(1s)
    expect stayed.header("event") == "progress"
    live.close()

    upright.place("jaw", fragment(jaw).at(50, 0, 0))
    kill()
    start([])
    missed =
      ann.with_header("last-event-id", stayed.header("id")).stream("/notices/live").read_for(5s)
    expect missed.size == 1 and missed[0].text_at("pins.0.left.0") == watch
    expect missed[0].int_at("pins.0.position.x") == 51
  })
}

test "a stream is silent once its watch has ended, and closes at logout" with scenarios {
  with_server(() => {
    (cora, ann) = (curator(), sign_up("ann"))
    (jaw, upright) = (register(cora, "Jaw"), start_reconstruction(cora))
    upright.place("jaw", fragment(jaw))
    watch = upright.watch(ann, box(0, 10))
    live = ann.stream("/notices/live")

    expect ann.delete("/watches/{watch}").status() == 204
    _ = museum.pin(cora, jaw, 1, 1, 1)
    expect live.read_for(5s).is_empty()

    expect ann.post("/logout", "").status() == 204
    expect live.wait_for_close(1m) is not none
  })
}
