import server/scenarios
import ./museum {
  box, curator, fragment, ids_listed, register, sign_up, sphere, start_reconstruction, with_server,
}

test "a watch lists the pins in its region, or just the unread ones" with scenarios {
  with_server(() => {
    (cora, ann) = (curator(), sign_up("ann"))
    (jaw, upright) = (register(cora, "Jaw"), start_reconstruction(cora))
    upright.place("jaw", fragment(jaw).at(-100, 0, 0))
    for (x, y) in [(100, 0), (103, 4), (105, 5), (106, 0)] { _ = museum.pin(cora, jaw, x, y, 0) }

    (cube, ball) = (upright.watch(ann, box(-5, 5)), upright.watch(ann, sphere(0, 5)))
    expect ids_listed(ann, "/watches/{cube}/pins", "comment.id") == [1, 2, 3]
    expect ids_listed(ann, "/watches/{ball}/pins", "comment.id") == [1, 2]

    expect ann.put("/comments/1/read", "").status() == 204
    unread = ann.get("/watches/{ball}/pins?unread=true")
    expect unread.int_at("items.size") == 1 and unread.int_at("items.0.comment.id") == 2
  })
}

test "only its owner sees or ends a watch" with scenarios {
  with_server(() => {
    (cora, ann) = (curator(), sign_up("ann"))
    id = start_reconstruction(cora).watch(ann, sphere(0, 5))
    expect cora.get("/watches").int_at("items.size") == 0
    expect cora.get("/watches/{id}/pins").status() == 404
    expect cora.delete("/watches/{id}").status() == 404

    expect ann.get("/watches").json_at("items.0.region") == sphere(0, 5)
    expect ann.delete("/watches/{id}").status() == 204
    expect ann.get("/watches").int_at("items.size") == 0
  })
}

test "a watch needs a reconstruction and a real region, and a member has at most 100"
    with scenarios {
  with_server(() => {
    ann = sign_up("ann")
    upright = start_reconstruction(curator())
    for bad in [box(1, 0), sphere(0, -1), sphere(100_000_000_001, 1), `{"shape":"cone"}`] {
      expect upright.try_watch(ann, bad).status() == 400
    }

    expect museum.Reconstruction { ..upright, id: "nothing" }.try_watch(ann, box(0, 1)).status()
      == 404
    for _ in 0..100 { _ = upright.watch(ann, box(0, 1)) }
    expect upright.try_watch(ann, box(0, 1)).status() == 409
  })
}
