import server/scenarios
import ./hall { Hall, with_hall }
import ./museum

test "some lists give their first page for a nonsense `from`, and the others refuse it"
    with scenarios {
  with_hall(hall => {
    Hall { cora, ann, jaw, u, .. } = hall
    watch = u.watch(cora, museum.sphere(0, 50))
    expect hall.pin(cora, 10).status() == 201 and museum.answer(ann, 1).status() == 201

    lenient: List<Text> = [
      "/members",
      "/fragments",
      "/reconstructions",
      "{u.path()}/pieces",
      "/fragments/{jaw}/comments",
      "/replies",
      "/watches",
    ]

    for path in lenient {
      first = cora.get(path)
      expect first.int_at("items.size") > 0 and cora.get("{path}?from=zz").body == first.body
    }

    strict: List<Text> = [
      "{u.path()}/pins",
      "{u.path()}/discussions",
      "{u.path()}/discussions/1",
      "/watches/{watch}/pins",
      "/watches/{watch}/discussions",
      "/comments/1/versions",
    ]

    for path in strict {
      refused = cora.get("{path}?from=zz")
      expect refused.status() == 400 and refused.text_at("error") == "bad_cursor"
    }
  })
}

test "a page's limit is from 1 to 200" with scenarios {
  with_hall((Hall { cora, .. }) => {
    statuses = [0, 1, 200, 201].map(limit => cora.get("/fragments?limit={limit}").status())
    expect statuses == [400, 200, 200, 400]
  })
}
