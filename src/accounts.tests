import server/scenarios
import ./museum { curator, sign_up, with_server }

test "only a curator appoints, and can't demote a curator" with scenarios {
  with_server(() => {
    (cora, ann) = (curator(), sign_up("ann"))
    expect museum.appoint(ann, "ann", "curator").status() == 403
    expect museum.appoint(cora, "ann", "emperor").status() == 400
    expect cora.put("/members/nobody/role", `{"role":"curator"}`).status() == 404

    expect museum.appoint(cora, "ann", "researcher").status() == 204
    expect ann.post("/fragments", `{"name":"Jaw"}`).status() == 403

    expect museum.appoint(cora, "ann", "curator").status() == 204
    expect ann.post("/fragments", `{"name":"Jaw"}`).status() == 201
    expect museum.appoint(ann, "cora", "scholar").status() == 403
  })
}
