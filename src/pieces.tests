import tasks
import server/scenarios
import ./hall { Hall, with_hall }
import ./museum {
  assembly, curator, fragment, register, researcher, start_reconstruction, with_server,
}

test "only its author places, moves and removes a reconstruction's pieces" with scenarios {
  with_server(() => {
    cora = curator()
    (jaw, upright) = (register(cora, "Jaw"), start_reconstruction(researcher(cora, "rex")))
    expect upright.put("jaw", fragment(jaw)).status() == 201
    expect upright.put("jaw", fragment(jaw).at(5, 0, 0)).status() == 200

    for other in [cora, researcher(cora, "rival")] {
      theirs = museum.Reconstruction { ..upright, author: other }
      expect theirs.put("jaw", fragment(jaw)).status() == 403
      expect theirs.remove("jaw").status() == 403
    }

    expect cora.get("{upright.path()}/pieces").int_at("items.0.position.x") == 5
    expect upright.remove("jaw").status() == 204
    expect upright.remove("jaw").status() == 404
  })
}

test "an author changes her pieces only while she's a researcher" with scenarios {
  with_hall((Hall { cora, ann, jaw, .. }) => {
    expect museum.appoint(cora, "ann", "researcher").status() == 204
    hers = start_reconstruction(ann)
    hers.place("jaw", fragment(jaw))

    expect museum.appoint(cora, "ann", "scholar").status() == 204
    expect hers.put("jaw", fragment(jaw).at(500, 0, 0)).status() == 403
    expect hers.remove("jaw").status() == 403
    expect ann.get("{hers.path()}/pieces").json_at("items.0.position") == museum.point_json(0, 0, 0)

    expect museum.appoint(cora, "ann", "researcher").status() == 204
    expect hers.put("jaw", fragment(jaw).at(500, 0, 0)).status() == 200
  })
}

test "the pieces stay a tree, which has each fragment once" with scenarios {
  with_server(() => {
    cora = curator()
    (jaw, upright) = (register(cora, "Jaw"), start_reconstruction(cora))
    upright.place("body", assembly())
    upright.place("skull", assembly().inside("body"))
    upright.place("jaw", fragment(jaw).inside("skull"))

    expect upright.put("body", assembly().inside("skull")).text_at("error") == "cycle"
    expect upright.put("body", assembly().inside("body")).text_at("error") == "cycle"
    expect upright.put("tail", assembly().inside("jaw")).text_at("error") == "no_assembly"
    expect upright.put("tail", assembly().inside("tail")).text_at("error") == "no_assembly"
    expect upright.put("tail", fragment(jaw)).text_at("error") == "fragment_in_use"
    expect upright.put("tail", fragment("nothing")).text_at("error") == "no_fragment"
    expect upright.put("jaw", assembly()).text_at("error") == "other_fragment"
    expect upright.put("jaw", fragment(jaw).turned(0, 0, 0, 0)).status() == 400
    expect upright.remove("skull").text_at("error") == "not_empty"
  })
}

test "moving an assembly can't push its pieces past 16 levels" with scenarios {
  with_server(() => {
    upright = start_reconstruction(curator())
    upright.place("1", assembly())
    for level in 2..=16 { upright.place("{level}", assembly().inside("{level - 1}")) }
    expect upright.put("17", assembly().inside("16")).text_at("error") == "too_deep"

    upright.place("outer", assembly())
    expect upright.put("1", assembly().inside("outer")).text_at("error") == "too_deep"
    expect upright.put("2", assembly().inside("outer")).status() == 200
  })
}

test "of two assemblies put within each other at once, one is refused" with scenarios {
  with_server(() => {
    upright = start_reconstruction(curator())
    for name in ["0", "1"] { upright.place(name, assembly()) }
    statuses = simulate(only: [], () => {
      tasks.map_index(2, i => upright.put("{i}", assembly().inside("{1 - i}")).status())
    })

    expect statuses.sorted() == [200, 409]
  })
}

test "a researcher who uses a fragment in every reconstruction leaves room for a rival"
    with scenarios {
  set_time_limit(120s)
  with_server(() => {
    cora = curator()
    (jaw, rex) = (register(cora, "Jaw"), researcher(cora, "rex"))
    for _ in 0..1_000 { start_reconstruction(rex).place("jaw", fragment(jaw)) }
    expect start_reconstruction(cora).put("jaw", fragment(jaw)).status() == 201
  })
}

fn is_bad_name(response: scenarios.Reply) -> Bool {
  response.status() == 400
    and (response.text_at("error"), response.text_at("field")) == ("bad_request", "name")
    and response.text_at("message").contains("1 to 100 of a-z, A-Z, 0-9, - and _")
}

test "placing a piece under a bad name gives the limit, and removing one finds nothing"
    with scenarios {
  with_server(() => {
    upright = start_reconstruction(curator())
    for name in ["m%C3%A2choire", "left%20jaw", "1470.2", "a".repeat(101)] {
      expect is_bad_name(upright.put(name, assembly())) and upright.remove(name).status() == 404
    }

    expect is_bad_name(upright.author.put("{upright.path()}/pieces/1470.2", "\{}"))
    expect upright.author.get("{upright.path()}/pieces").int_at("items.size") == 0
    for name in ["KNM-ER_1470", "a".repeat(100)] {
      expect upright.put(name, assembly()).status() == 201
    }
  })
}

test "a bad name and a bad `within` are told the limit in the same words" with scenarios {
  with_server(() => {
    upright = start_reconstruction(curator())
    for_name = upright.put("1470.2", assembly()).text_at("message")
    for_within = upright.put("jaw", assembly().inside("1470.2")).text_at("message")
    expect for_name.cut_text("must").1 is some(limit) and for_within.cut_text("must").1 == limit
  })
}

test "a piece is placed just if each character of its name is allowed, and else is told why"
    with scenarios {
  allowed = "abcdefghijklmnopqrstuvwxyzABCDEFGHIJKLMNOPQRSTUVWXYZ0123456789-_"
  with_server(() => {
    upright = start_reconstruction(curator())
    for char in List.filled_by(95, i => Char(u8(' ' + i))) + "éЖ٣李😀".char_list() {
      name = "x{char}y".percent_encode()
      is_allowed = allowed.contains("{char}")
      response = upright.put(name, assembly())
      expect if is_allowed { response.status() == 201 } else { is_bad_name(response) }
      expect upright.remove(name).status() == if is_allowed { 204 } else { 404 }
    }
  })
}

test "a piece's path that can't be read names no field, and one with no name is no route"
    with scenarios {
  with_hall((Hall { u, .. }) => {
    for name in ["..", "a%0Ab"] {
      odd = u.put(name, assembly())
      expect odd.status() == 400 and odd.text_at("error") == "odd_path"
      expect not odd.body.contains(`"field"`)
    }

    nameless = u.put("", assembly())
    expect nameless.status() == 404 and nameless.text_at("error") == "no_route"
  })
}
