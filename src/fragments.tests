import server/scenarios { anonymous }
import ./museum { curator, sign_up, with_server }

test "only a curator registers a fragment" with scenarios {
  with_server(() => {
    jaw = `{"name":"Left jaw","scan":"scans/17.ply"}`
    expect anonymous().post("/fragments", jaw).status() == 401
    expect sign_up("ann").post("/fragments", jaw).status() == 403
    expect curator().post("/fragments", `{"name":" "}`).status() == 400

    registered = curator().post("/fragments", jaw)
    expect registered.status() == 201 and registered.text_at("scan") == "scans/17.ply"
  })
}
