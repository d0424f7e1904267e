import server/scenarios
import ./museum {
  assembly, curator, fragment, point_json, register, sign_up, start_reconstruction, with_jaw,
  with_server,
}

test "a pin is carried into each arrangement, and keeps its own point" with scenarios {
  with_server(() => {
    (cora, ann) = (curator(), museum.scholar(curator(), "ann"))
    jaw = register(cora, "Jaw")
    (upright, sprawling) = (start_reconstruction(cora), start_reconstruction(cora))
    upright.place("jaw", fragment(jaw).at(100, 0, 0))
    _ = museum.pin(ann, jaw, 1, 2, 3)
    sprawling.place("skull", assembly().at(0, 0, 50).turned(1, 0, 0, 1))
    sprawling.place("jaw", fragment(jaw).inside("skull").at(10, 0, 0))

    expect ann.get("{upright.path()}/pins").json_at("items.0.position") == point_json(101, 2, 3)
    carried = ann.get("{sprawling.path()}/pins")
    expect carried.json_at("items.0.position") == point_json(-2, 11, 53)
    expect carried.json_at("items.0.comment.point") == point_json(1, 2, 3)

    // Turns that need rounding leave no trace once the piece is back.
    for step in 1..20 {
      upright.place("jaw", fragment(jaw).turned(7, step, 3, -step))
    }

    upright.place("jaw", fragment(jaw).at(100, 0, 0))
    expect ann.get("{upright.path()}/pins").json_at("items.0.position") == point_json(101, 2, 3)
  })
}

test "a comment that's read in one reconstruction is read in all of them" with scenarios {
  with_jaw((cora, jaw, upright) => {
    ann = sign_up("ann")
    both = [upright, start_reconstruction(cora)]
    both[1].place("jaw", fragment(jaw))
    _ = museum.pin(cora, jaw, 0, 0, 0)

    unread = ann.get("{both[0].path()}/pins")
    expect unread.json_at("items.0.comment.is_read") == "false"
    expect ann.put("/comments/{unread.int_at("items.0.comment.id")}/read", "").status() == 204
    for one in both {
      expect ann.get("{one.path()}/pins").json_at("items.0.comment.is_read") == "true"
    }
  })
}

test "every response that has a comment shows its reader's own mark" with scenarios {
  with_jaw((cora, jaw, upright) => {
    (ann, bo) = (sign_up("ann"), sign_up("bo"))
    both = [upright, start_reconstruction(cora)]
    both[1].place("jaw", fragment(jaw))
    readers = [ann, bo, cora]
    watches = readers.map(reader => both.map(one => one.watch(reader, museum.box(0, 5))))
    for x in [0, 1] { _ = museum.pin(cora, jaw, x, 0, 0) }

    // Nobody's marks are the same as another's, and all were made after the notices were due.
    expect ann.put("/comments/1/read", "").status() == 204
    expect bo.put("/comments/2/read", "").status() == 204
    for id in [1, 2] { expect cora.delete("/comments/{id}/read").status() == 204 }

    for who, reader in readers {
      for id in [1, 2] {
        (is_read, at) = ("{id == who + 1}", id - 1)
        expect reader.get("/comments/{id}").json_at("is_read") == is_read
        expect reader.get("/fragments/{jaw}/comments").json_at("items.{at}.is_read") == is_read
        for which, one in both {
          watch = "/watches/{watches[who][which]}"
          for path in ["{one.path()}/pins", "{one.path()}/discussions/1", "{watch}/pins"] {
            expect reader.get(path).json_at("items.{at}.comment.is_read") == is_read
          }

          for path in ["/notices", "/notices/wait"] {
            notice = "notices.{2 * at + which}"
            expect reader.get(path).json_at("{notice}.pins.0.comment.is_read") == is_read
          }

          for path in ["{one.path()}/discussions", "{watch}/discussions"] {
            expect reader.get(path).json_at("items.0.opening.comment.is_read") == "{who == 0}"
          }
        }
      }
    }
  })
}

test "the pages have each pin of the reconstruction once" with scenarios {
  with_server(() => {
    cora = curator()
    upright = start_reconstruction(cora)
    fragments = ["Jaw", "Rib", "Unused"].map(name => register(cora, name))
    upright.place("z", fragment(fragments[0]))
    upright.place("a", fragment(fragments[1]))
    for i in 0..9 { _ = museum.pin(cora, fragments[i % 3], i, 0, 0) }

    expect museum.ids_listed(cora, "{upright.path()}/pins", "comment.id") == [1, 4, 7, 2, 5, 8]
    expect cora.get("{upright.path()}/pins?from=99").status() == 400
    expect cora.get("/reconstructions/nothing/pins").status() == 404
  })
}
