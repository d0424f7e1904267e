import json
import tasks
import server/scenarios { power_loss, start }
import ./hall { Hall, quoted, with_hall }
import ./museum {
  answer, ids_listed, curator, point_json, register, scholar, sign_up, with_jaw, with_server,
}

test "a comment keeps its exact point, even through a power failure" with scenarios {
  with_server(() => {
    (jaw, ann) = (register(curator(), "Jaw"), scholar(curator(), "ann"))
    id = museum.pin(ann, jaw, 1_000_000_000, -1_000_000_000, 7)

    power_loss()
    start([])
    comment = ann.get("/comments/{id}")
    expect comment.json_at("point") == point_json(1_000_000_000, -1_000_000_000, 7)
    expect comment.text_at("author") == "ann" and comment.text_at("fragment") == jaw
    expect ann.get("/fragments/{jaw}/comments").json_at("items.0") == comment.body
  })
}

test "a comment needs a fragment, some text and a whole point in range" with scenarios {
  with_server(() => {
    (jaw, ann) = (register(curator(), "Jaw"), scholar(curator(), "ann"))
    for (x, text) in [("1.5", "a"), ("1000000001", "a"), ("null", "a"), ("1", " ")] {
      body = `{"point":{"x":` + x + `,"y":0,"z":0},"text":"` + text + `"}`
      expect ann.post("/fragments/{jaw}/comments", body).status() == 400
    }

    expect ann.post("/fragments/nothing/comments", museum.comment_json(0, 0, 0)).status() == 404
    expect ann.get("/fragments/nothing/comments").status() == 404
    expect ann.get("/comments/1").status() == 404
  })
}

test "comments that are pinned at once get different ids" with scenarios {
  with_server(() => {
    (jaw, ann) = (register(curator(), "Jaw"), scholar(curator(), "ann"))
    ids = simulate(only: [], () => tasks.map_index(3, x => museum.pin(ann, jaw, x, 0, 0)))
    expect ids.sorted() == [1, 2, 3]
  })
}

test "a comment is unread for all but its author, until each marks it" with scenarios {
  with_server(() => {
    (cora, ann, bo) = (curator(), scholar(curator(), "ann"), sign_up("bo"))
    path = "/comments/{museum.pin(ann, register(cora, "Jaw"), 0, 0, 0)}"
    expect ann.get(path).json_at("is_read") == "true"
    expect bo.get(path).json_at("is_read") == "false"

    expect bo.put("{path}/read", "").status() == 204
    expect bo.get(path).json_at("is_read") == "true"
    expect cora.get(path).json_at("is_read") == "false"

    expect bo.delete("{path}/read").status() == 204
    expect bo.get(path).json_at("is_read") == "false"

    // A comment can't be marked before it's written.
    expect bo.put("/comments/2/read", "").status() == 404
  })
}

test "a scholar who pins all that they can on a fragment leaves room for others" with scenarios {
  set_time_limit(120s)
  with_server(() => {
    cora = curator()
    (jaw, mal, ann) = (register(cora, "Jaw"), scholar(cora, "mal"), scholar(cora, "ann"))
    (path, body) = ("/fragments/{jaw}/comments", museum.comment_json(0, 0, 0))
    for _ in 0..1_000 { expect mal.post(path, body).status() == 201 }
    expect mal.post(path, body).status() == 409
    expect ann.post(path, body).status() == 201
  })
}

test "strangers who join can't pin anything on a fragment" with scenarios {
  with_server(() => {
    cora = curator()
    (path, body) = ("/fragments/{register(cora, "Jaw")}/comments", museum.comment_json(0, 0, 0))
    for i in 0..21 {
      expect sign_up("stranger{i}").post(path, body).status() == 403
    }

    pinned = cora.post(path, body)
    expect pinned.status() == 201 and pinned.int_at("id") == 1
  })
}

test "a visitor can watch, be told and mark, but has to be admitted to pin" with scenarios {
  with_jaw((cora, jaw, upright) => {
    ann = sign_up("ann")
    expect upright.try_watch(ann, museum.sphere(0, 100)).status() == 201

    path = "/fragments/{jaw}/comments"
    refused = ann.post(path, museum.comment_json(1, 0, 0))
    expect refused.status() == 403 and refused.contains("A curator has to admit you")
    expect ann.post("/fragments/nothing/comments", "[]").status() == 403
    expect museum.pin(cora, jaw, 1, 0, 0) == 1

    told = ann.get("/notices")
    expect told.int_at("notices.size") == 1 and told.int_at("notices.0.pins.0.comment.id") == 1
    expect ann.put("/comments/1/read", "").status() == 204
    expect museum.ids_listed(ann, path, "id") == [1]
    expect ann.get(path).json_at("items.0.is_read") == "true"
  })
}

test "a member who is set back to visitor keeps their comments, marks and watches" with scenarios {
  role = each("scholar", "researcher")
  with_server(() => {
    (cora, ann) = (curator(), sign_up("ann"))
    jaw = register(cora, "Jaw")
    expect museum.appoint(cora, "ann", role).status() == 204
    id = museum.pin(ann, jaw, 0, 0, 0)
    watch = museum.start_reconstruction(cora).watch(ann, museum.sphere(0, 100))

    expect museum.appoint(cora, "ann", "visitor").status() == 204
    start([])
    expect ann.post("/fragments/{jaw}/comments", museum.comment_json(0, 0, 0)).status() == 403
    expect ann.post("/reconstructions", `{"name":"Upright","discussion_radius":1}`).status() == 403
    expect museum.ids_listed(ann, "/fragments/{jaw}/comments", "id") == [id]
    expect ann.get("/comments/{id}").json_at("is_read") == "true"
    expect ann.get("/watches").text_at("items.0.id") == watch
  })
}

test "a comment that's still arriving when its author is set back is refused" with scenarios {
  with_server(() => {
    cora = curator()
    (path, ann) = ("/fragments/{register(cora, "Jaw")}/comments", scholar(cora, "ann"))
    (pinned, _) = tasks.all(
      () => ann.with_slow_body(10s).post(path, museum.comment_json(0, 0, 0)),
      () => {
        scenarios.wait(2s)
        expect museum.appoint(cora, "ann", "visitor").status() == 204
      },
    )

    expect pinned.status() == 403 and ann.get(path).int_at("items.size") == 0
  })
}

test "a comment by a look-alike name has its own author's id" with scenarios {
  with_jaw((cora, jaw, upright) => {
    _ = upright.watch(cora, museum.sphere(0, 100))

    look_alike = "\u{441}ora"  // Its first letter is Cyrillic.
    authors = [cora, scholar(cora, look_alike)]
    ids = [museum.member_id("cora"), museum.member_id(look_alike)]
    expect ids[0] != ids[1] and cora.get(upright.path()).text_at("author_id") == ids[0]
    for at, id in ids {
      pinned = authors[at].post("/fragments/{jaw}/comments", museum.comment_json(0, 0, 0))
      expect pinned.text_at("author_id") == id
      expect cora.get("/fragments/{jaw}/comments").text_at("items.{at}.author_id") == id
      for path in ["{upright.path()}/pins", "{upright.path()}/discussions/1"] {
        expect cora.get(path).text_at("items.{at}.comment.author_id") == id
      }

      expect cora.get("/notices").text_at("notices.{at}.pins.0.comment.author_id") == id
    }
  })
}

test "an answer is pinned on the same point, and listed for the author of what it answers"
    with scenarios {
  with_hall(hall => {
    Hall { ann, bob, vic, v, .. } = hall
    first = hall.pin(ann, 10)
    expect first.int_at("id") == 1 and first.json_at("reply_to") == "null"
    expect first.int_at("version") == 1 and first.json_at("withdrawn_by") == "null"

    second = answer(bob, 1)
    expect second.status() == 201 and second.int_at("id") == 2 and second.int_at("reply_to") == 1
    expect second.json_at("point") == point_json(10, 0, 0) and second.json_at("is_read") == "true"
    expect second.text_at("author") == "bob" and second.text_at("text") == "I agree"
    expect bob.get("{v.path()}/discussions/1").json_at("items.1.position") == point_json(100, 10, 0)
    expect hall.told() == [
      "pinned: 1 entered wu",
      "pinned: 1 entered wv",
      "pinned: 2 entered wu",
      "pinned: 2 entered wv",
    ]

    expect answer(ann, 2).int_at("id") == 3 and answer(ann, 1).int_at("id") == 4
    expect ids_listed(ann, "/replies", "id") == [2] and ids_listed(bob, "/replies", "id") == [3]
    expect ann.get("/replies?unread=true").int_at("items.0.id") == 2
    expect ann.put("/comments/2/read", "").status() == 204
    expect ann.get("/replies?unread=true").int_at("items.size") == 0
    expect ann.get("/replies").json_at("items.0.is_read") == "true"

    expect answer(vic, 1).status() == 403 and answer(bob, 99).status() == 404
    expect answer(bob, 1, " ").status() == 400 and answer(bob, 1, "a".repeat(2_001)).status() == 400
    expect bob.post("/comments/1/replies", museum.comment_json(0, 0, 0)).status() == 400
  })
}

test "replies come oldest first and in pages, whichever comment they answer" with scenarios {
  with_hall(hall => {
    for x in [0, 30] { expect hall.pin(hall.ann, x).status() == 201 }
    for id in [2, 1, 3, 2, 1] { expect answer(hall.bob, id).status() == 201 }
    expect ids_listed(hall.ann, "/replies", "id") == [3, 4, 6, 7]

    expect hall.ann.put("/comments/4/read", "").status() == 204
    page = hall.ann.get("/replies?unread=true&limit=2")
    expect page.int_at("items.0.id") == 3 and page.int_at("items.1.id") == 6
    rest = hall.ann.get("/replies?unread=true&limit=2&from={page.text_at("next")}")
    expect rest.int_at("items.0.id") == 7 and rest.json_at("next") == "null"
  })
}

test "a reply quotes what it answers, wherever it's shown" with scenarios {
  with_hall(hall => {
    Hall { ann, bob, vic, u, .. } = hall
    expect quoted(hall.pin(ann, 10, "Left jaw.")) == (none, none)
    before = hall.cursor()
    reply = answer(bob, 1, "I agree.")
    expect reply.status() == 201 and reply.int_at("id") == 2 and quoted(reply) == ("Left jaw.", 1)

    for (shown, at) in [
      (vic.get("/comments/2"), ""),
      (ann.get("/replies"), "items.0."),
      (vic.get("/fragments/{hall.jaw}/comments"), "items.1."),
      (vic.get("{u.path()}/pins"), "items.1.comment."),
      (vic.get("{u.path()}/discussions/1"), "items.1.comment."),
      (vic.get("/watches/{hall.wu}/pins"), "items.1.comment."),
      (vic.get("/notices?after={before}"), "notices.0.pins.0.comment."),
      (vic.get("/notices/wait?after={before}"), "notices.0.pins.0.comment."),
    ] {
      expect shown.int_at("{at}id") == 2 and quoted(shown, at) == ("Left jaw.", 1)
    }
  })
}

test "a quote has the first 100 characters, untrimmed, and says if there were more" with scenarios {
  with_hall(hall => {
    cases: List<(Text, Text)> = [
      ("é".repeat(100), "é".repeat(100)),
      ("😀".repeat(101), "😀".repeat(100) + "…"),
      ("a".repeat(99) + " b", "a".repeat(99) + " …"),
      ("  Tooth\nmark", "  Tooth\nmark"),
      ("a".repeat(99) + "e\u{301}", "a".repeat(99) + "e…"),  // An accent counts as a character.
      (" ".repeat(1_999) + "a", " ".repeat(100) + "…"),
    ]

    for (text, quote) in cases {
      reply = answer(hall.bob, hall.pin(hall.ann, 10, text).int_at("id"), "b".repeat(2_000))
      expect reply.status() == 201 and quoted(reply) == (quote, 1)
    }
  })
}

test "a reply quotes just the comment that it directly answers, and its versions have no quote"
    with scenarios {
  with_hall(hall => {
    Hall { ann, bob, .. } = hall
    _ = (hall.pin(ann, 10, "Left jaw."), answer(bob, 1, "I agree."))
    expect quoted(answer(ann, 2)) == ("I agree.", 1)
    expect quoted(answer(ann, 1)) == ("Left jaw.", 1)

    versions = json.parse(ann.get("/comments/2/versions").body)
    expect versions.at("items").decode<List<Map<Text, json.Tree>>>().map(it => it.keys())
      == [["version", "text", "written_at"]]
  })
}

test "a request can't send a quote or its version" with scenarios {
  field = each(`"quote":"A rib."`, `"quote":null`, `"quoted_version":1`, `"quoted_version":null`)
  with_hall(hall => {
    Hall { ann, bob, vic, .. } = hall
    _ = hall.pin(ann, 10, "Left jaw.")
    body = `{"text":"No.",` + field + "}"
    expect bob.post("/comments/1/replies", body).status() == 400
    pinned = `{"text":"No.","point":{"x":10,"y":0,"z":0},` + field + "}"
    expect bob.post("/fragments/{hall.jaw}/comments", pinned).status() == 400

    reply = answer(bob, 1)
    expect reply.int_at("id") == 2 and bob.patch("/comments/2", body).status() == 400
    expect bob.get("/comments/2").body == reply.body
    expect answer(vic, 99).status() == 403
  })
}

test "a repeated write is refused while its sender's role is lower, and is never saved twice"
    with scenarios {
  with_hall(hall => {
    Hall { cora, ann, .. } = hall
    keyed = ann.with_header("idempotency-key", "once")
    expect museum.appoint(cora, "ann", "researcher").status() == 204
    first = hall.pin(keyed, 10)
    expect first.status() == 201 and first.int_at("id") == 1

    expect museum.appoint(cora, "ann", "scholar").status() == 204
    refused = hall.pin(keyed, 10)
    expect refused.status() == 409 and refused.text_at("error") == "role_lowered"

    expect museum.appoint(cora, "ann", "researcher").status() == 204
    repeat = hall.pin(keyed, 10)
    expect repeat.status() == 201 and repeat.body == first.body
    expect ann.get("/comments/2").status() == 404
  })
}
