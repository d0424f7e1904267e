// Tests of the whole server: faults, races, and what every route lets each caller do.
import json
import tasks
import server/access_test { Customer }
import server/request_search
import server/scenarios { Reply, TestClient, anonymous }
import server/two_worlds
import ./batches
import ./hall
import ./museum {
  box, curator, fragment, log_in, register, sign_up, start_reconstruction, with_jaw, with_server,
}

fn pin_with_key(client: TestClient, jaw: Str, x: Int) -> Reply {
  client.with_header("idempotency-key", "key-{x}")
    .post("/fragments/{jaw}/comments", museum.comment_json(x, 0, 0))
}

// Expects that someone who has followed the notices of their one watch knows just what's in it.
fn expect_notices_add_up(watcher: TestClient, watch: Str) {
  var known = Set<Int>()
  for pin in batches.fetch(watcher).pins() {
    id = pin.comment.id
    if pin.inside.first() == watch {
      expect known.has(id)
      continue
    }

    has_entered = pin.entered.first() == watch
    expect known.has(id) != has_entered
    if has_entered { known.add(id) } else { known.swap_remove(id) }
  }

  expect known == Set.of(museum.ids_listed(watcher, "/watches/{watch}/pins", "comment.id"))
}

// This runs many times, with a crash, a power loss or a disk fault at each write and sync in turn.
test "whatever fails while pins and a move race, no comment or notice is lost or doubled"
    with scenarios {
  set_time_limit(120s)
  with_jaw((_, jaw, upright) => {
    ann = museum.scholar(curator(), "ann")
    watch = upright.watch(ann, box(0, 5))

    // The move takes the pin at 0 out of the box, and brings the one at 10 in.
    responses = simulate(() => tasks.map_index(3, i => {
      if i < 2 {
        pin_with_key(ann, jaw, i * 10)
      } else {
        upright.put("jaw", fragment(jaw).at(-10, 0, 0))
      }
    }))

    for response in responses[..2] {
      if response.end is :status(201) {
        expect ann.get("/comments/{response.int_at("id")}").body == response.body
      }
    }

    if responses[2].end is :status(200) {
      expect ann.get("{upright.path()}/pieces").int_at("items.0.position.x") == -10
    }

    expect_notices_add_up(ann, watch)

    // A client that got no response can't tell if its comment was saved, so it tries again.
    for x in [0, 10] { expect pin_with_key(ann, jaw, x).status() == 201 }
    expect ann.get("/fragments/{jaw}/comments").int_at("items.size") == 2
    expect_notices_add_up(ann, watch)
  })
}

test "whatever fails while a withdrawal races a correction, an answer and a move, it's all or nothing"
    with scenarios {
  set_time_limit(120s)
  with_jaw((cora, jaw, upright) => {
    ann = museum.scholar(curator(), "ann")
    watch = upright.watch(ann, box(0, 5))
    for x in [0, 10] { _ = museum.pin(ann, jaw, x, 0, 0) }

    responses = simulate(() => tasks.map_index(4, i => match i {
      0 => museum.withdraw(cora, 1)
      1 => museum.correct(ann, 1, "Quarry 8")
      2 => museum.answer(ann, 1)
      else => upright.put("jaw", fragment(jaw).at(-10, 0, 0))
    }))

    comment = ann.get("/comments/1")
    is_withdrawn = comment.json_at("text") == "null"
    if responses[0].end is :status(204) { expect is_withdrawn }
    if responses[1].end is :status(200) { expect comment.int_at("version") == 2 }
    expect ann.get("/comments/1/versions").int_at("items.size")
      == if is_withdrawn { 0 } else { comment.int_at("version") }
    expect museum.ids_listed(ann, "{upright.path()}/pins", "comment.id").has(1) != is_withdrawn
    if responses[2].end is :status(201) {
      (quote, version) = hall.quoted(responses[2])
      expect (quote, version) == ("A tooth mark", 1) or (quote, version) == ("Quarry 8", 2)
      expect hall.quoted(ann.get("/comments/3"))
        == (if is_withdrawn { none } else { quote }, version)
    }

    expect_notices_add_up(ann, watch)
  })
}

// A customer is one researcher. All that they have is shared, apart from their watches.
fn set_up_customer(name: Str) -> Customer {
  cora = curator()
  (owner, spare) = (museum.researcher(cora, name), log_in(name))
  (jaw, upright) = (register(cora, "Jaw"), start_reconstruction(owner))
  upright.place("skull", museum.assembly())
  upright.place("jaw", fragment(jaw).inside("skull"))
  _ = upright.watch(owner, box(0, 5))
  expect museum.answer(cora, museum.pin(owner, jaw, 1, 1, 1), "Well seen, {name}").status() == 201
  Customer {
    people: [owner],
    staff: [cora],
    staff_only: ["POST /fragments", "GET /members", "PUT /members/:id/role"],
    leavers: [(spare, spare.new_request("POST", "/logout", ""))],
  }
}

test "each route keeps members apart, except for what they share" with scenarios {
  set_time_limit(5m)
  access_test.run(with_server, set_up_customer, [
    :shared("/fragments/*"),
    :shared("/comments/*"),
    :shared("/reconstructions/*"),

    // A cursor is a place in the history that all members share. Its notices are the caller's own.
    :shared_input("GET /notices/*", "after"),
  ])
}

// This sends generated requests, and fails if one breaks a rule in rules.stet, panics or gets
// a 500.
test "no sequence of requests breaks a rule" (seed: request_search.Seed) with scenarios {
  set_time_limit(5m)
  request_search.run(with_server, seed, set_up_customer)
}

test "nobody else can tell what Ann watches" with scenarios {
  set_time_limit(5m)
  two_worlds.run(with_server, worlds => {
    (cora, ann) = (curator(), sign_up("ann"))
    (jaw, upright) = museum.place_jaw(cora)

    // This one is in both worlds, so that her own long poll takes as long in each.
    _ = upright.watch(ann, box(1, 1))
    _ = worlds.secretly(
      owner: ann,
      outsiders: [cora, anonymous()],
      () => upright.try_watch(ann, box(0, 5)),
    )
    _ = museum.pin(cora, jaw, 1, 1, 1)
  })
}

test "what Ann has read makes no difference to anyone else" with scenarios {
  set_time_limit(5m)
  two_worlds.run(with_server, worlds => {
    (cora, ann, bo) = (curator(), sign_up("ann"), sign_up("bo"))
    (jaw, upright) = museum.place_jaw(cora)
    for watcher in [cora, ann, bo] { _ = upright.watch(watcher, box(0, 5)) }
    id = museum.pin(cora, jaw, 1, 1, 1)
    _ = worlds.secretly(
      owner: ann,
      outsiders: [bo, cora, anonymous()],
      () => ann.put("/comments/{id}/read", ""),
    )
  })
}

// Returns the `author` and the `author_id` of each object in the JSON that has either.
fn authors_in(node: json.Node) -> List<(Text, Text)> {
  var found = List<(Text, Text)>()
  (name, id) = (node.at("author").as_text(), node.at("author_id").as_text())
  if name is not none or id is not none { found.push((name else "", id else "")) }
  if node.as_list() is some(items) {
    for item in items { found += authors_in(item) }
  }

  if node.as_object() is some(fields) {
    for field in fields { found += authors_in(field.value) }
  }

  found
}

test "wherever any route names an author, it gives that member's id" with scenarios {
  with_server(() => {
    cora = curator()
    (rex, ann) = (museum.researcher(cora, "rex"), museum.scholar(cora, "ann"))
    (jaw, upright) = (register(cora, "Jaw"), start_reconstruction(rex))
    upright.place("jaw", fragment(jaw))
    watch = upright.watch(cora, box(0, 100))
    for x, author in [ann, rex, cora] { _ = museum.pin(author, jaw, x * 50, 0, 0) }

    var shown = Set<(Text, Text)>()
    for (method, pattern) in scenarios.served_routes() {
      if method != "GET" { continue }
      for path in scenarios.fill_in_path(pattern, [jaw, upright.id, watch, "1", "2", "3"]) {
        body = cora.get(path).body
        if body.starts_with("\{") { shown.extend(authors_in(json.parse(body).root())) }
      }
    }

    expect shown == Set.of(["cora", "rex", "ann"].map(name => (Text(name), museum.member_id(name))))
  })
}
