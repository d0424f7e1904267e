import json
import server/scenarios { power_loss, start }
import ./museum { curator, sign_up, with_server }

test "only a curator appoints, and can't demote a curator" with scenarios {
  with_server(() => {
    (cora, ann) = (curator(), sign_up("ann"))
    expect museum.appoint(ann, "ann", "curator").status() == 403
    expect museum.appoint(cora, "ann", "emperor").status() == 400
    expect cora.put("/members/nobody/role", `{"role":"curator"}`).status() == 404

    expect museum.appoint(cora, "ann", "researcher").status() == 204
    expect ann.post("/fragments", `{"name":"Jaw"}`).status() == 403

    expect museum.appoint(cora, "ann", "curator").status() == 204
    expect ann.post("/fragments", `{"name":"Jaw"}`).status() == 201
    expect museum.appoint(ann, "cora", "scholar").status() == 403
  })
}

test "only a curator lists the members, a page at a time" with scenarios {
  with_server(() => {
    (cora, ann) = (curator(), sign_up("ann"))
    shown = [("cora", "curator"), ("ann", "visitor")].map(((name, role)) => {
      json.object().put("id", museum.member_id(name)).put("name", name).put("role", role).finish()
    })

    expect cora.get("/members").body == `{"items":[` + shown.join(",") + `],"next":null}`
    first = cora.get("/members?limit=1")
    expect first.json_at("items") == "[{shown[0]}]"
    second = cora.get("/members?limit=1&from={first.text_at("next")}")
    expect second.json_at("items") == "[{shown[1]}]" and second.json_at("next") == "null"

    for role in ["visitor", "scholar", "researcher"] {
      expect museum.appoint(cora, "ann", role).status() == 204
      expect ann.get("/members").status() == 403
    }
  })
}

type Person = Int where 0 <= it < 3
type RoleWord = visitor | scholar | researcher | curator
type Step = appoint(by: Person, whom: Person, role: RoleWord) | restart
type Steps = List<Step> where it.size <= 12

// After each step everyone tries to pin, with the token that they've had from the start.
test "a member can pin just while a curator has them admitted" (steps: Steps) with scenarios {
  set_time_limit(120s)
  with_server(() => {
    names = ["cora", "ann", "bo"]
    people = [curator(), sign_up("ann"), sign_up("bo")]
    ids = names.map(name => museum.member_id(name))
    path = "/fragments/{museum.register(people[0], "Jaw")}/comments"
    var given: List<RoleWord> = [:curator, :visitor, :visitor], pinned = 0
    for step in steps {
      match step {
        :appoint(by, whom, role) => {
          may = given[by] is :curator and given[whom] is not :curator
          body = json.object().put("role", role.name).finish()
          expect people[by].put("/members/{ids[whom]}/role", body).status()
            == if may { 204 } else { 403 }
          if may { given[whom] = role }
        }
        :restart => {
          power_loss()
          start([])
        }
      }

      listed = people[0].get("/members")
      for who, person in people {
        expect listed.text_at("items.{who}.role") == given[who].name
        status = person.post(path, museum.comment_json(0, 0, 0)).status()
        expect status == if given[who] is :visitor { 403 } else { 201 }
        if status == 201 { pinned += 1 }
      }
    }

    expect people[1].get(path).int_at("items.size") == pinned
  })
}
