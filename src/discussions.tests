import server/scenarios
import ./museum {
  box, curator, fragment, ids_listed, point_json, register, sign_up, start_reconstruction,
  with_server,
}

test "pins on two fragments are one discussion only where the fragments meet" with scenarios {
  with_server(() => {
    (cora, ann) = (curator(), sign_up("ann"))
    (jaw, tooth) = (register(cora, "Jaw"), register(cora, "Tooth"))
    for on in [tooth, jaw] { _ = museum.pin(cora, on, 0, 0, 0) }
    (joined, apart) =
      (start_reconstruction(cora, radius: 10), start_reconstruction(cora, radius: 10))
    for one in [joined, apart] { one.place("jaw", fragment(jaw)) }
    joined.place("tooth", fragment(tooth).at(6, 8, 0))
    apart.place("tooth", fragment(tooth).at(6, 8, 1))

    expect ids_listed(ann, "{joined.path()}/discussions", "size") == [2]
    expect ids_listed(ann, "{apart.path()}/discussions", "id") == [1, 2]
    expect ids_listed(ann, "{joined.path()}/discussions/2", "comment.id") == [1, 2]
    expect ids_listed(ann, "{apart.path()}/discussions/2", "comment.id") == [2]
    expect ann.get("{apart.path()}/discussions/3").status() == 404

    expect ann.put("/comments/2/read", "").status() == 204
    expect ids_listed(ann, "{joined.path()}/discussions", "unread") == [1]
    expect ids_listed(ann, "{apart.path()}/discussions", "unread") == [1, 0]
    expect ann.get("{joined.path()}/discussions").json_at("items.0.bounds.max")
      == point_json(6, 8, 0)
  })
}

test "a watcher gets the whole of each discussion that has a pin in their region" with scenarios {
  museum.with_jaw((cora, jaw, upright) => {
    ann = sign_up("ann")
    for x in [-15, -5, 5, 50, 100, 115, 200] { _ = museum.pin(cora, jaw, x, 0, 0) }

    watch = upright.watch(ann, box(0, 100))
    expect ids_listed(ann, "/watches/{watch}/discussions", "id") == [1, 4, 5]
    expect ids_listed(ann, "/watches/{watch}/discussions", "size") == [3, 1, 1]
    expect cora.get("/watches/{watch}/discussions").status() == 404

    // This lies between two pins of the first discussion.
    between = upright.watch(ann, box(-1, 1))
    expect ids_listed(ann, "/watches/{between}/discussions", "id").is_empty()
  })
}
