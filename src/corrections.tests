import tasks
import server/scenarios { TestClient, kill, power_loss, start, wait }
import ./hall { Hall, quoted, with_hall }
import ./museum

fn texts_of(reader: TestClient, id: Int) -> List<Text> {
  json.parse(reader.get("/comments/{id}/versions").body)
    .at("items")
    .list(it => it.at("text").text())
}

test "a correction is read for its author, and unread for others until they mark it again"
    with scenarios {
  with_hall(hall => {
    Hall { ann, bob, .. } = hall
    _ = hall.pin(ann, 10, "left")
    expect bob.put("/comments/1/read", "").status() == 204
    expect ann.delete("/comments/1/read").status() == 204

    corrected = museum.correct(ann, 1, "right")
    expect corrected.status() == 200 and corrected.int_at("version") == 2
    expect corrected.text_at("text") == "right" and corrected.json_at("is_read") == "true"
    expect corrected.body == ann.get("/comments/1").body
    for one in [hall.u, hall.v] {
      expect bob.get("{one.path()}/pins").json_at("items.0.comment.is_read") == "false"
      expect bob.get("{one.path()}/discussions").int_at("items.0.unread") == 1
    }

    // The same text changes nothing, not even its author's mark.
    expect bob.put("/comments/1/read", "").status() == 204
    expect ann.delete("/comments/1/read").status() == 204
    again = museum.correct(ann, 1, "right")
    expect again.status() == 200 and again.int_at("version") == 2
    expect again.json_at("is_read") == "false"
    expect bob.get("/comments/1").json_at("is_read") == "true"
  })
}

test "any member can list a comment's versions, even after a power failure" with scenarios {
  with_hall(hall => {
    posted_at = hall.pin(hall.ann, 10, "left").text_at("posted_at")
    _ = hall.pin(hall.ann, 10, "another")
    for text in ["right", "left"] {
      wait(1h)
      expect museum.correct(hall.ann, 1, text).text_at("posted_at") == posted_at
    }

    power_loss()
    start([])
    expect texts_of(hall.vic, 1) == ["left", "right", "left"]
    expect texts_of(hall.vic, 2) == ["another"]
    expect museum.ids_listed(hall.vic, "/comments/1/versions", "version") == [1, 2, 3]
    listed = hall.vic.get("/comments/1/versions")
    times = [0, 1, 2].map(i => listed.text_at("items.{i}.written_at"))
    expect times[0] == posted_at and times[0] < times[1] < times[2]
    expect hall.vic.get("/comments/3/versions").status() == 404
  })
}

test "only its author corrects a comment, while admitted, and only its text" with scenarios {
  with_hall(hall => {
    Hall { cora, ann, bob, vic, .. } = hall
    _ = hall.pin(ann, 10, "left")
    for other in [bob, cora, vic] {
      for text in ["left", "right"] { expect museum.correct(other, 1, text).status() == 403 }
      expect museum.correct(other, 99, "right").status() == 404
    }

    for body in [museum.comment_json(0, 0, 0), "\{}", museum.text_json(" ")] {
      expect ann.patch("/comments/1", body).status() == 400
    }

    expect museum.appoint(cora, "ann", "visitor").status() == 204
    for text in ["left", "right"] { expect museum.correct(ann, 1, text).status() == 403 }
    expect texts_of(bob, 1) == ["left"]
  })
}

test "a comment has up to 20 versions" with scenarios {
  with_hall(hall => {
    _ = hall.pin(hall.ann, 10, "1")
    for n in 2..=20 {
      expect museum.correct(hall.ann, 1, "{n}").int_at("version") == n
    }

    expect museum.correct(hall.ann, 1, "21").status() == 409
    expect museum.correct(hall.bob, 1, "21").status() == 403
    expect museum.correct(hall.ann, 1, "20").int_at("version") == 20
    expect texts_of(hall.bob, 1) == List.filled_by(20, i => "{i + 1}")
  })
}

test "corrections that are made at once each get their own version" with scenarios {
  with_hall(hall => {
    _ = hall.pin(hall.ann, 10, "first")
    responses =
      simulate(only: [], () => tasks.map_index(3, i => museum.correct(hall.ann, 1, "{i}")))
    texts = texts_of(hall.bob, 1)
    expect texts.size == 4
    for i, response in responses { expect texts[response.int_at("version") - 1] == "{i}" }
  })
}

test "a watcher is told of a correction once in each reconstruction where they watch the pin"
    with scenarios {
  with_hall(hall => {
    Hall { ann, bob, vic, u, .. } = hall
    for x in [10, 20, 500] { _ = hall.pin(ann, x, "left") }
    (near, _) = (u.watch(bob, museum.sphere(10, 0)), u.watch(bob, museum.sphere(20, 0)))
    wide = u.watch(bob, museum.sphere(0, 100))
    before = hall.cursor()

    for id in [1, 1, 3] { expect museum.correct(ann, id, "right").status() == 200 }
    expect hall.told(before) == ["corrected: 1 inside wu", "corrected: 1 inside wv"]
    told = vic.get("/notices?after={before}")
    expect told.json_at("notices.0.pins.0.position") == museum.point_json(10, 0, 0)
    expect told.json_at("notices.1.pins.0.position") == museum.point_json(100, 10, 0)

    for_bob = bob.get("/notices")
    expect for_bob.int_at("notices.size") == 1 and for_bob.int_at("notices.0.pins.size") == 1
    expect for_bob.json_at("notices.0.pins.0.inside") == json.encode([near, wide])

    // An earlier notice shows the comment as it is now.
    expect vic.get("/notices").text_at("notices.0.pins.0.comment.text") == "right"
    expect hall.told()[0] == "pinned: 1 entered wu"
  })
}

test "a waiting watcher is told of a correction at once" with scenarios {
  with_hall(hall => {
    _ = hall.pin(hall.ann, 10, "left")
    path = "/notices/wait?after={hall.cursor()}"
    (told, _) = tasks.all(
      () => hall.vic.with_timeout(6s).get(path),
      () => {
        wait(5s)
        museum.correct(hall.ann, 1, "right")
      },
    )

    expect told.text_at("notices.0.cause") == "corrected"
  })
}

test "correcting either comment leaves a quote as it was, even after a kill" with scenarios {
  with_hall(hall => {
    Hall { ann, bob, .. } = hall
    _ = (hall.pin(ann, 10, "Left jaw."), museum.answer(bob, 1, "I agree."))
    expect ann.put("/comments/2/read", "").status() == 204
    before = hall.cursor()

    expect museum.correct(ann, 1, "Right jaw.").status() == 200
    second = ann.get("/comments/2")
    expect quoted(second) == ("Left jaw.", 1)
    expect second.int_at("version") == 1 and second.json_at("is_read") == "true"
    expect hall.told(before) == ["corrected: 1 inside wu", "corrected: 1 inside wv"]

    expect quoted(museum.answer(bob, 1)) == ("Right jaw.", 2)
    corrected = museum.correct(bob, 2, "I agreed.")
    expect corrected.status() == 200 and corrected.int_at("version") == 2
    expect quoted(corrected) == ("Left jaw.", 1)

    expect museum.correct(ann, 1, "A rib.").status() == 200
    kill()
    start([])
    expect quoted(ann.get("/comments/2")) == ("Left jaw.", 1)
    expect quoted(ann.get("/comments/3")) == ("Right jaw.", 2)
  })
}

fn mark(by: TestClient, query: Str) -> scenarios.Reply { by.put("/comments/1/read?{query}", "") }

fn agree(by: TestClient, query: Str) -> scenarios.Reply {
  by.post("/comments/1/replies?{query}", museum.text_json("I agree."))
}

fn is_conflict(response: scenarios.Reply, code: Str) -> Bool {
  response.status() == 409 and response.text_at("error") == code
}

test "a mark or an answer for another version is refused, and changes nothing" with scenarios {
  with_hall(hall => {
    Hall { ann, bob, vic, .. } = hall
    _ = hall.pin(ann, 10, "Left jaw.")
    _ = museum.correct(ann, 1, "Right jaw.")
    cursor = hall.cursor()
    for query in ["version=1", "version=3", "version=20"] {
      expect is_conflict(mark(bob, query), "other_version")
      expect is_conflict(agree(bob, query), "other_version")
    }

    for odd in ["0", "21", "x", "", "-2", "2.0", "2e0", "2&version=1", "9".repeat(30)] {
      query = "version={odd}"
      expect mark(bob, query).status() == 400 and agree(bob, query).status() == 400
    }

    expect bob.get("/comments/1").json_at("is_read") == "false" and hall.told(cursor).is_empty()
    expect agree(vic, "version=1").status() == 403
    expect bob.put("/comments/2/read?version=2", "").status() == 404
    expect bob.post("/comments/2/replies?version=2", museum.text_json("Yes")).status() == 404

    // Nor does a refusal take away a mark.
    expect mark(bob, "version=2").status() == 204 and mark(bob, "version=1").status() == 409
    expect bob.get("/comments/1").json_at("is_read") == "true"
  })
}

test "marking as unread ignores a version, and elsewhere a bad one comes after a 403 and before a 404"
    with scenarios {
  with_hall(hall => {
    Hall { ann, bob, vic, .. } = hall
    _ = hall.pin(ann, 10)
    for version in ["7", "x"] {
      expect bob.put("/comments/1/read", "").status() == 204
      expect bob.delete("/comments/1/read?version={version}").status() == 204
      expect bob.get("/comments/1").json_at("is_read") == "false"
    }

    expect bob.put("/comments/99/read?version=x", "").status() == 400
    (path, body) = ("/comments/99/replies?version=x", museum.text_json("I agree."))
    expect bob.post(path, body).status() == 400
    refused = vic.post(path, body)
    expect refused.status() == 403 and refused.text_at("error") == "not_admitted"
  })
}

test "an answer that named its version can be repeated, and a withdrawn comment still marked"
    with scenarios {
  with_hall(hall => {
    Hall { ann, bob, .. } = hall
    _ = hall.pin(ann, 10, "Left jaw.")
    _ = museum.correct(ann, 1, "Right jaw.")
    keyed = bob.with_header("idempotency-key", "agreement")
    first = agree(keyed, "version=2")
    expect first.status() == 201 and first.int_at("id") == 2 and quoted(first) == ("Right jaw.", 2)

    _ = museum.correct(ann, 1, "A rib.")
    repeat = agree(keyed, "version=2")
    expect repeat.status() == 201 and repeat.body == first.body
    expect is_conflict(agree(keyed, "version=3"), "key_reused")
    unnamed = museum.answer(bob, 1)
    expect unnamed.int_at("id") == 3 and quoted(unnamed) == ("A rib.", 3)

    expect museum.withdraw(ann, 1).status() == 204
    expect is_conflict(agree(bob, "version=1"), "withdrawn")
    expect is_conflict(mark(bob, "version=1"), "other_version")
    expect mark(bob, "version=3").status() == 204
  })
}

test "whichever wins a race with a correction, nobody marks or quotes words that they didn't see"
    with scenarios {
  with_hall(hall => {
    Hall { ann, bob, .. } = hall
    _ = hall.pin(ann, 10, "Left jaw.")
    responses = simulate(only: [], () => tasks.map_index(3, i => match i {
      0 => museum.correct(ann, 1, "Right jaw.")
      1 => mark(bob, "version=1")
      else => agree(bob, "version=1")
    }))

    expect responses[0].status() == 200 and bob.get("/comments/1").json_at("is_read") == "false"
    expect responses[1].status() == 204 or is_conflict(responses[1], "other_version")
    if responses[2].status() == 201 {
      expect quoted(bob.get("/comments/2")) == ("Left jaw.", 1)
    } else {
      expect is_conflict(responses[2], "other_version") and bob.get("/comments/2").status() == 404
    }
  })
}
