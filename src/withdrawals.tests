import server/scenarios { kill, start }
import ./batches
import ./hall { Hall, quoted, with_hall }
import ./museum { answer, correct, fragment, ids_listed }

test "a withdrawn pin leaves every list, and a discussion that it held together splits"
    with scenarios {
  with_hall(hall => {
    Hall { cora, ann, bob, vic, .. } = hall
    for x in [0, 10, 20] { _ = hall.pin(ann, x) }
    expect ids_listed(bob, "{hall.u.path()}/discussions", "size") == [3]
    before = hall.cursor()

    for other in [bob, vic] { expect museum.withdraw(other, 2).status() == 403 }
    expect museum.withdraw(bob, 99).status() == 404
    expect museum.withdraw(cora, 2).status() == 204
    for path in [hall.u.path(), hall.v.path(), "/watches/{hall.wu}"] {
      expect ids_listed(vic, "{path}/discussions", "id") == [1, 3]
      expect ids_listed(vic, "{path}/discussions", "size") == [1, 1]
      expect ids_listed(vic, "{path}/pins", "comment.id") == [1, 3]
    }

    expect vic.get("{hall.u.path()}/discussions/2").status() == 404
    expect ids_listed(bob, "/fragments/{hall.jaw}/comments", "id") == [1, 3]
    expect bob.get("/comments/2/versions").json_at("items") == "[]"
    withdrawn = bob.get("/comments/2")
    expect withdrawn.json_at("text") == "null" and withdrawn.text_at("withdrawn_by") == "curator"

    expect museum.withdraw(ann, 2).status() == 204 and bob.get("/comments/2").body == withdrawn.body
    expect hall.told(before) == ["withdrawn: 2 left wu", "withdrawn: 2 left wv"]
    expect not vic.get("/notices?after={before}").contains("position")

    expect answer(ann, 2).status() == 409 and correct(ann, 2, "A tooth mark").status() == 409
    for refused in [answer(vic, 2), correct(bob, 2, "Mine"), museum.withdraw(bob, 2)] {
      expect refused.status() == 403
    }

    expect hall.pin(ann, 0).int_at("id") == 4
  })
}

test "earlier notices keep a withdrawn pin, later ones don't, and no route gives its text"
    with scenarios {
  with_hall(hall => {
    Hall { cora, ann, bob, vic, jaw, u, .. } = hall
    _ = (hall.pin(ann, 0, "Quarry 7"), hall.pin(bob, 5))
    for x in [1000, 0] { u.place("jaw", fragment(jaw).at(x, 0, 0)) }
    expect correct(ann, 1, "Quarry 8").status() == 200 and museum.withdraw(ann, 1).status() == 204
    u.place("jaw", fragment(jaw).at(1000, 0, 0))

    kill()
    start([])
    expect hall.told().filter(line => line.contains("wu")) == [
      "pinned: 1 entered wu",
      "pinned: 2 entered wu",
      "moved: 1 left wu, 2 left wu",
      "moved: 1 entered wu, 2 entered wu",
      "corrected: 1 inside wu",
      "withdrawn: 1 left wu",
      "moved: 2 left wu",
    ]

    for pin in batches.fetch(vic).pins() {
      expect (pin.comment.text is none) == (pin.comment.id == 1)
    }

    expect_no_route_gives(hall, "Quarry")
  })
}

fn expect_no_route_gives(hall: Hall, text: Str) {
  Hall { cora, ann, bob, vic, jaw, u, v, wv, .. } = hall
  for (method, pattern) in scenarios.served_routes() {
    if method != "GET" { continue }
    for path in scenarios.fill_in_path(pattern, [jaw, u.id, v.id, wv, "1", "2", "3", "4"]) {
      for member in [cora, ann, bob, vic] { expect not member.get(path).contains(text) }
    }
  }
}

test "no reply quotes a withdrawn comment, at any of its versions" with scenarios {
  with_hall(hall => {
    Hall { cora, ann, bob, .. } = hall
    _ = (hall.pin(ann, 10, "Quarry 7"), answer(bob, 1), correct(ann, 1, "Quarry 8"))
    _ = (answer(bob, 1), answer(ann, 2))

    // A withdrawn reply still quotes, but is no longer quoted.
    expect museum.withdraw(bob, 2).status() == 204
    expect quoted(ann.get("/comments/2")) == ("Quarry 7", 1)
    expect quoted(ann.get("/comments/4")) == (none, 1)

    expect ann.put("/comments/3/read", "").status() == 204
    before = hall.cursor()
    expect museum.withdraw(cora, 1).status() == 204
    expect quoted(ann.get("/comments/2")) == (none, 1)
    expect quoted(ann.get("/comments/3")) == (none, 2)
    expect ann.get("/comments/3").json_at("is_read") == "true"
    expect hall.told(before) == ["withdrawn: 1 left wu", "withdrawn: 1 left wv"]
    expect quoted(correct(bob, 3, "I agreed")) == (none, 2)
    expect_no_route_gives(hall, "Quarry")
  })
}

test "a visitor can withdraw their comment, and its replies stay" with scenarios {
  with_hall(hall => {
    Hall { cora, ann, bob, .. } = hall
    expect answer(bob, hall.pin(ann, 0).int_at("id")).status() == 201
    expect museum.appoint(cora, "ann", "visitor").status() == 204
    expect correct(ann, 1, "right").status() == 403 and museum.withdraw(ann, 1).status() == 204
    expect bob.get("/comments/1").text_at("withdrawn_by") == "author"
    expect correct(ann, 1, "right").status() == 403

    expect bob.get("/comments/2").int_at("reply_to") == 1
    expect ids_listed(bob, "{hall.u.path()}/discussions", "id") == [2]
    expect ids_listed(ann, "/replies", "id") == [2]
    expect museum.withdraw(bob, 2).status() == 204 and ids_listed(ann, "/replies", "id").is_empty()

    // A curator withdraws her own comment as its author.
    expect museum.withdraw(cora, hall.pin(cora, 0).int_at("id")).status() == 204
    expect bob.get("/comments/3").text_at("withdrawn_by") == "author"
  })
}

test "a withdrawal frees a place on the fragment" with scenarios {
  set_time_limit(120s)
  with_hall(hall => {
    Hall { cora, ann, .. } = hall
    for _ in 0..1_000 { expect hall.pin(ann, 0).status() == 201 }
    expect hall.pin(ann, 0).status() == 409 and answer(ann, 1).status() == 409
    expect correct(ann, 1, "right").status() == 200

    expect museum.withdraw(cora, 500).status() == 204
    expect hall.pin(ann, 0).int_at("id") == 1_001 and hall.pin(ann, 0).status() == 409
  })
}

test "a page's cursor still works once the comments around it are withdrawn" with scenarios {
  with_hall(hall => {
    for x in [0, 100, 200, 300] { _ = hall.pin(hall.ann, x) }
    lists = [
      ("/fragments/{hall.jaw}/comments", "id"),
      ("{hall.u.path()}/pins", "comment.id"),
      ("{hall.u.path()}/discussions", "id"),
    ]

    cursors = lists.map(((path, _)) => hall.bob.get("{path}?limit=2").text_at("next"))
    for id in [2, 3] { expect museum.withdraw(hall.ann, id).status() == 204 }
    for i, (path, field) in lists {
      expect hall.bob.get("{path}?from={cursors[i]}").int_at("items.0.{field}") == 4
    }
  })
}

test "a write that's repeated under its key doesn't give back withdrawn text" with scenarios {
  (method, path, id, status) = each<(Text, Text, Int, Int)>(
    ("POST", "/fragments/JAW/comments", 3, 201),
    ("POST", "/comments/1/replies", 3, 201),
    ("PATCH", "/comments/1", 1, 200),
  )

  with_hall(hall => {
    for _ in 0..2 { _ = hall.pin(hall.ann, 0) }
    keyed = hall.ann.with_header("idempotency-key", "once")
    first = send_quarry(keyed, method, path.replace("JAW", hall.jaw))
    expect first.status() == status and first.int_at("id") == id

    // Neither of these changes what a repeat gets.
    expect correct(hall.ann, id, "Quarry 8").status() == 200
    expect museum.withdraw(hall.ann, 2).status() == 204
    expect send_quarry(keyed, method, path.replace("JAW", hall.jaw)).body == first.body

    expect museum.withdraw(hall.cora, id).status() == 204
    start([])
    repeat = send_quarry(keyed, method, path.replace("JAW", hall.jaw))
    expect not repeat.contains("Quarry")
    expect repeat.status() == status and repeat.body == hall.ann.get("/comments/{id}").body
    expect repeat.header("x-already-done") != "" and hall.ann.get("/comments/4").status() == 404
    expect keyed.post("/comments/2/replies", museum.text_json("Other")).status() == 409
  })
}

test "a write that's repeated under its key doesn't give back a withdrawn quote" with scenarios {
  (method, path, id) =
    each<(Text, Text, Int)>(("POST", "/comments/1/replies", 3), ("PATCH", "/comments/2", 2))

  with_hall(hall => {
    _ = (hall.pin(hall.ann, 0, "Cave 1"), answer(hall.bob, 1))
    keyed = hall.bob.with_header("idempotency-key", "once")
    first = send_quarry(keyed, method, path)
    expect first.int_at("id") == id and quoted(first) == ("Cave 1", 1)

    expect correct(hall.ann, 1, "Cave 2").status() == 200
    expect correct(hall.bob, id, "Quarry 8").status() == 200
    expect send_quarry(keyed, method, path).body == first.body

    expect museum.withdraw(hall.cora, 1).status() == 204
    start([])
    repeat = send_quarry(keyed, method, path)
    expect repeat.body == first.body.replace(`"Cave 1"`, "null")
    expect repeat.status() == first.status() and repeat.header("x-already-done") != ""

    expect museum.withdraw(hall.bob, id).status() == 204
    repeat_again = send_quarry(keyed, method, path)
    expect not repeat_again.contains("Cave") and not repeat_again.contains("Quarry")
  })
}

fn send_quarry(by: scenarios.TestClient, method: Str, path: Str) -> scenarios.Reply {
  body = if path.starts_with("/fragments") {
    museum.comment_json(0, 0, 0, "Quarry 7")
  } else {
    museum.text_json("Quarry 7")
  }

  if method == "PATCH" { by.patch(path, body) } else { by.post(path, body) }
}
