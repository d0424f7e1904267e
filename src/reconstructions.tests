import server/scenarios
import ./museum { curator, researcher, scholar, with_server }

test "a researcher starts a reconstruction, which any member can see" with scenarios {
  with_server(() => {
    (rex, ann) = (researcher(curator(), "rex"), scholar(curator(), "ann"))
    upright = `{"name":"Upright","discussion_radius":10}`
    expect ann.post("/reconstructions", upright).status() == 403
    expect rex.post("/reconstructions", upright.replace("10", "-1")).status() == 400

    created = rex.post("/reconstructions", upright)
    expect created.status() == 201 and created.text_at("author") == "rex"
    expect ann.get("/reconstructions/{created.text_at("id")}").body == created.body
    expect ann.get("/reconstructions").json_at("items.0") == created.body
    expect ann.get("/reconstructions/nothing").status() == 404
  })
}
