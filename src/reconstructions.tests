import server/scenarios
import ./museum { curator, researcher, scholar, with_server }

test "a researcher starts a reconstruction, which any member can see" with scenarios {
  with_server(() => {
    (rex, ann) = (researcher(curator(), "rex"), scholar(curator(), "ann"))
    upright = `{"name":"Upright","discussion_radius":10}`
    expect ann.post("/reconstructions", upright).status() == 403
    expect rex.post("/reconstructions", upright.replace("10", "-1")).status() == 400

    created = rex.post("/reconstructions", upright)
    expect created.status() == 201 and created.text_at("author") == "rex"
    expect ann.get("/reconstructions/{created.text_at("id")}").body == created.body
    expect ann.get("/reconstructions").json_at("items.0") == created.body
    expect ann.get("/reconstructions/nothing").status() == 404
  })
}

test "a reconstruction's name has up to 200 characters" with scenarios {
  (length, status) = each((200, 201), (201, 400))
  with_server(() => {
    body = json.object().put("name", "é".repeat(length)).put("discussion_radius", 10).finish()
    expect curator().post("/reconstructions", body).status() == status
  })
}
