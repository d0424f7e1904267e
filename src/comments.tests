import tasks
import server/scenarios { power_loss, start }
import ./museum { curator, point_json, register, sign_up, with_server }

test "a comment keeps its exact point, even through a power failure" with scenarios {
  with_server(() => {
    (jaw, ann) = (register(curator(), "Jaw"), sign_up("ann"))
    id = museum.pin(ann, jaw, 1_000_000_000, -1_000_000_000, 7)

    power_loss()
    start([])
    comment = ann.get("/comments/{id}")
    expect comment.json_at("point") == point_json(1_000_000_000, -1_000_000_000, 7)
    expect comment.text_at("author") == "ann" and comment.text_at("fragment") == jaw
    expect ann.get("/fragments/{jaw}/comments").json_at("items.0") == comment.body
  })
}

test "a comment needs a fragment, some text and a whole point in range" with scenarios {
  with_server(() => {
    (jaw, ann) = (register(curator(), "Jaw"), sign_up("ann"))
    for (x, text) in [("1.5", "a"), ("1000000001", "a"), ("null", "a"), ("1", " ")] {
      body = `{"point":{"x":` + x + `,"y":0,"z":0},"text":"` + text + `"}`
      expect ann.post("/fragments/{jaw}/comments", body).status() == 400
    }

    expect ann.post("/fragments/nothing/comments", museum.comment_json(0, 0, 0)).status() == 404
    expect ann.get("/fragments/nothing/comments").status() == 404
    expect ann.get("/comments/1").status() == 404
  })
}

test "comments that are pinned at once get different ids" with scenarios {
  with_server(() => {
    (jaw, ann) = (register(curator(), "Jaw"), sign_up("ann"))
    ids = simulate(only: [], () => tasks.map_index(3, x => museum.pin(ann, jaw, x, 0, 0)))
    expect ids.sorted() == [1, 2, 3]
  })
}

test "a comment is unread for all but its author, until each marks it" with scenarios {
  with_server(() => {
    (cora, ann, bo) = (curator(), sign_up("ann"), sign_up("bo"))
    path = "/comments/{museum.pin(ann, register(cora, "Jaw"), 0, 0, 0)}"
    expect ann.get(path).json_at("is_read") == "true"
    expect bo.get(path).json_at("is_read") == "false"

    expect bo.put("{path}/read", "").status() == 204
    expect bo.get(path).json_at("is_read") == "true"
    expect cora.get(path).json_at("is_read") == "false"

    expect bo.delete("{path}/read").status() == 204
    expect bo.get(path).json_at("is_read") == "false"

    // A comment can't be marked before it's written.
    expect bo.put("/comments/2/read", "").status() == 404
  })
}

test "a scholar who pins all that they can on a fragment leaves room for others" with scenarios {
  set_time_limit(120s)
  with_server(() => {
    (jaw, mal, ann) = (register(curator(), "Jaw"), sign_up("mal"), sign_up("ann"))
    (path, body) = ("/fragments/{jaw}/comments", museum.comment_json(0, 0, 0))
    for _ in 0..1_000 { expect mal.post(path, body).status() == 201 }
    expect mal.post(path, body).status() == 409
    expect ann.post(path, body).status() == 201
  })
}

test "strangers who join can't pin anything on a fragment" with scenarios {
  with_server(() => {
    cora = curator()
    (path, body) = ("/fragments/{register(cora, "Jaw")}/comments", museum.comment_json(0, 0, 0))
    for i in 0..21 {
      expect sign_up("stranger{i}").post(path, body).status() == 403
    }

    pinned = cora.post(path, body)
    expect pinned.status() == 201 and pinned.int_at("id") == 1
  })
}
