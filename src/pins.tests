import server/scenarios
import ./museum {
  assembly, curator, fragment, point_json, register, sign_up, start_reconstruction, with_server,
}

test "a pin is carried into each arrangement, and keeps its own point" with scenarios {
  with_server(() => {
    (cora, ann) = (curator(), sign_up("ann"))
    jaw = register(cora, "Jaw")
    (upright, sprawling) = (start_reconstruction(cora), start_reconstruction(cora))
    upright.place("jaw", fragment(jaw).at(100, 0, 0))
    _ = museum.pin(ann, jaw, 1, 2, 3)
    sprawling.place("skull", assembly().at(0, 0, 50).turned(1, 0, 0, 1))
    sprawling.place("jaw", fragment(jaw).inside("skull").at(10, 0, 0))

    expect ann.get("{upright.path()}/pins").json_at("items.0.position") == point_json(101, 2, 3)
    carried = ann.get("{sprawling.path()}/pins")
    expect carried.json_at("items.0.position") == point_json(-2, 11, 53)
    expect carried.json_at("items.0.comment.point") == point_json(1, 2, 3)

    // Turns that need rounding leave no trace once the piece is back.
    for step in 1..20 {
      upright.place("jaw", fragment(jaw).turned(7, step, 3, -step))
    }

    upright.place("jaw", fragment(jaw).at(100, 0, 0))
    expect ann.get("{upright.path()}/pins").json_at("items.0.position") == point_json(101, 2, 3)
  })
}

test "a comment that's read in one reconstruction is read in all of them" with scenarios {
  with_server(() => {
    (cora, ann) = (curator(), sign_up("ann"))
    jaw = register(cora, "Jaw")
    both = [start_reconstruction(cora), start_reconstruction(cora)]
    for one in both { one.place("jaw", fragment(jaw)) }
    _ = museum.pin(cora, jaw, 0, 0, 0)

    unread = ann.get("{both[0].path()}/pins")
    expect unread.json_at("items.0.comment.is_read") == "false"
    expect ann.put("/comments/{unread.int_at("items.0.comment.id")}/read", "").status() == 204
    for one in both {
      expect ann.get("{one.path()}/pins").json_at("items.0.comment.is_read") == "true"
    }
  })
}

test "the pages have each pin of the reconstruction once" with scenarios {
  with_server(() => {
    cora = curator()
    upright = start_reconstruction(cora)
    fragments = ["Jaw", "Rib", "Unused"].map(name => register(cora, name))
    upright.place("z", fragment(fragments[0]))
    upright.place("a", fragment(fragments[1]))
    for i in 0..9 { _ = museum.pin(cora, fragments[i % 3], i, 0, 0) }

    expect museum.ids_listed(cora, "{upright.path()}/pins", "comment.id") == [1, 4, 7, 2, 5, 8]
    expect cora.get("{upright.path()}/pins?from=99").status() == 400
    expect cora.get("/reconstructions/nothing/pins").status() == 404
  })
}
