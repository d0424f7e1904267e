import server/scenarios { anonymous }
import ./hall { Hall, with_hall }
import ./museum { curator, sign_up, with_server }

test "only a curator registers a fragment" with scenarios {
  with_server(() => {
    jaw = `{"name":"Left jaw","scan":"scans/17.ply"}`
    expect anonymous().post("/fragments", jaw).status() == 401
    expect museum.scholar(curator(), "ann").post("/fragments", jaw).status() == 403
    expect curator().post("/fragments", `{"name":" "}`).status() == 400

    registered = curator().post("/fragments", jaw)
    expect registered.status() == 201 and registered.text_at("scan") == "scans/17.ply"
  })
}

test "any member can page through the fragments" with scenarios {
  with_server(() => {
    (cora, ann) = (curator(), sign_up("ann"))
    ids = ["Jaw", "Rib", "Tooth"].map(name => museum.register(cora, name))
    expect ann.get("/fragments/{ids[1]}").text_at("name") == "Rib"
    expect ann.get("/fragments/nothing").status() == 404

    first = ann.get("/fragments?limit=2")
    expect first.int_at("items.size") == 2 and first.text_at("items.0.id") == ids[0]
    second = ann.get("/fragments?limit=2&from={first.text_at("next")}")
    expect second.text_at("items.0.id") == ids[2] and second.json_at("next") == "null"
  })
}

test "a fragment's name has up to 200 characters, and its optional scan up to 2,000"
    with scenarios {
  (extra, status) = each((0, 201), (1, 400))
  with_hall((Hall { cora, jaw, .. }) => {
    long_name = json.object().put("name", "é".repeat(200 + extra)).finish()
    expect cora.post("/fragments", long_name).status() == status
    long_scan = json.object().put("name", "Rib").put("scan", "é".repeat(2_000 + extra)).finish()
    expect cora.post("/fragments", long_scan).status() == status
    expect cora.get("/fragments/{jaw}").json_at("scan") == `""`
  })
}
