import json
import tasks
import server/scenarios { Reply, TestClient, anonymous, power_loss, start }
import ./hall
import ./museum { curator, enter, sign_up, with_server }

test "only a curator appoints, and another curator can't demote the head" with scenarios {
  with_server(() => {
    (cora, ann) = (curator(), sign_up("ann"))
    expect museum.appoint(ann, "ann", "curator").status() == 403
    expect museum.appoint(cora, "ann", "emperor").status() == 400
    expect cora.put("/members/nobody/role", `{"role":"curator"}`).status() == 404

    expect museum.appoint(cora, "ann", "researcher").status() == 204
    expect ann.post("/fragments", `{"name":"Jaw"}`).status() == 403

    expect museum.appoint(cora, "ann", "curator").status() == 204
    expect ann.post("/fragments", `{"name":"Jaw"}`).status() == 201
    expect museum.appoint(ann, "cora", "scholar").status() == 403
  })
}

test "only a curator lists the members, a page at a time" with scenarios {
  with_server(() => {
    (cora, ann) = (curator(), sign_up("ann"))
    shown = [("cora", "curator"), ("ann", "visitor")].map(((name, role)) => {
      json.object().put("id", museum.member_id(name)).put("name", name).put("role", role).finish()
    })

    expect cora.get("/members").body == `{"items":[` + shown.join(",") + `],"next":null}`
    first = cora.get("/members?limit=1")
    expect first.json_at("items") == "[{shown[0]}]"
    second = cora.get("/members?limit=1&from={first.text_at("next")}")
    expect second.json_at("items") == "[{shown[1]}]" and second.json_at("next") == "null"

    for role in ["visitor", "scholar", "researcher"] {
      expect museum.appoint(cora, "ann", role).status() == 204
      expect ann.get("/members").status() == 403
    }
  })
}

type Person = Int where 0 <= it < 3
type RoleWord = visitor | scholar | researcher | curator
type Step = appoint(by: Person, whom: Person, role: RoleWord) | restart(named: Person?)
type Steps = List<Step> where it.size <= 12

// After each step everyone tries to pin, with the token that they've had from the start.
test "a member can pin just while admitted, and only the head changes another curator's role" (
  steps: Steps,
) with scenarios {
  set_time_limit(120s)
  with_server(() => {
    names = ["cora", "ann", "bo"]
    people = [curator(), sign_up("ann"), sign_up("bo")]
    ids = names.map(name => museum.member_id(name))
    path = "/fragments/{museum.register(people[0], "Jaw")}/comments"
    var given: List<RoleWord> = [:curator, :visitor, :visitor], head: Person? = 0, pinned = 0
    for step in steps {
      match step {
        :appoint(by, whom, role) => {
          may = given[by] is :curator
            and (given[whom] is not :curator or (head == by and whom != by))
          body = json.object().put("role", role.name).finish()
          expect people[by].put("/members/{ids[whom]}/role", body).status()
            == if may { 204 } else { 403 }
          if may { given[whom] = role }
        }
        :restart(named) => {
          power_loss()
          start_with_curator(named.map(who => names[who]) else "")
          head = if named is some(who) and given[who] is :curator { who } else { none }
        }
      }

      a_curator = given.find(:curator) else panic("the head can't be set back")
      listed = people[a_curator].get("/members")
      for who, person in people {
        expect listed.text_at("items.{who}.role") == given[who].name
        status = person.post(path, museum.comment_json(0, 0, 0)).status()
        expect status == if given[who] is :visitor { 403 } else { 201 }
        if status == 201 { pinned += 1 }
      }
    }

    expect people[1].get(path).int_at("items.size") == pinned
  })
}

test "whoever is named at the start, every curator's request gets the answer that it should"
    with scenarios {
  set_time_limit(120s)
  (named, role) = (each("cora", "ann", "bo", ""), each(RoleWord.all))
  with_server(() => {
    (cora, ann, _) = (curator(), sign_up("ann"), sign_up("bo"))
    expect museum.appoint(cora, "ann", "curator").status() == 204
    start_with_curator(named)
    for (name, by) in [("cora", cora), ("ann", ann)] {
      for whom in ["cora", "ann"] {
        may = name == named and whom != name
        expect museum.appoint(by, whom, role.name).status() == if may { 204 } else { 403 }
        if may { expect museum.appoint(by, whom, "curator").status() == 204 }
      }
    }
  })
}

test "a curator who is being set back can't take the head along, or act afterward" with scenarios {
  with_server(() => {
    (cora, bob) = (curator(), sign_up("bob"))
    expect museum.appoint(cora, "bob", "curator").status() == 204
    (coras, bobs) = (museum.member_id("cora"), museum.member_id("bob"))
    statuses = simulate(only: [], () => tasks.map_index(3, i => match i {
      0 => cora.put("/members/{bobs}/role", `{"role":"visitor"}`).status()
      1 => bob.put("/members/{coras}/role", `{"role":"visitor"}`).status()
      else => bob.put("/members/{bobs}/role", `{"role":"curator"}`).status()
    }))

    expect statuses == [204, 403, 403] and roles_listed(cora) == ["curator", "visitor"]
  })
}

// Starts the server again with this CURATOR_NAME, whose password is as for `log_in`.
fn start_with_curator(name: Str) {
  start(["CURATOR_NAME={name}", "CURATOR_PASSWORD={name} password"])
}

fn roles_listed(by: TestClient) -> List<Text> {
  json.parse(by.get("/members").body).at("items").list(member => member.at("role").text())
}

test "the head curator sets another curator back, and what they did stays done" with scenarios {
  hall.with_hall(scene => {
    hall.Hall { cora, ann, vic, .. } = scene
    for _ in 0..2 { expect scene.pin(ann, 10).status() == 201 }
    for name in ["bob", "vic"] { expect museum.appoint(cora, name, "curator").status() == 204 }
    expect museum.withdraw(vic, 1).status() == 204
    for name in ["cora", "bob", "vic"] {
      expect museum.appoint(vic, name, "visitor").status() == 403
    }

    expect museum.appoint(cora, "cora", "visitor").status() == 403
    expect museum.appoint(cora, "vic", "visitor").status() == 204
    expect museum.withdraw(vic, 2).status() == 403
    expect vic.post("/fragments", `{"name":"Rib"}`).status() == 403
    expect ann.get("/comments/1").text_at("withdrawn_by") == "curator"
    expect roles_listed(cora) == ["curator", "scholar", "curator", "visitor"]
    expect enter("/login", "cora").int_at("role") == 2
  })
}

test "a new CURATOR_NAME replaces the head, and an old one doesn't bring her back" with scenarios {
  with_server(() => {
    (cora, _) = (curator(), sign_up("bob"))
    expect museum.appoint(cora, "bob", "curator").status() == 204

    start_with_curator("dora")
    dora = museum.log_in("dora")
    for name in ["bob", "dora"] { expect museum.appoint(cora, name, "visitor").status() == 403 }
    expect museum.appoint(dora, "cora", "visitor").status() == 204
    expect cora.get("/members").status() == 403

    start_with_curator("cora")
    expect roles_listed(dora) == ["visitor", "curator", "curator"]
    for by in [cora, dora] { expect museum.appoint(by, "bob", "visitor").status() == 403 }

    // She wasn't a curator when the server started, so appointing her doesn't make her the head.
    expect museum.appoint(dora, "cora", "curator").status() == 204
    expect museum.appoint(cora, "bob", "visitor").status() == 403
  })
}

test "CURATOR_NAME names the head as a login would, even if it looks like an address"
    with scenarios {
  (name, setting) = each(("bob", "BOB"), ("bob@museum.org", "bob@museum.org"))
  with_server(() => {
    bob = sign_up(name)
    expect museum.appoint(curator(), name, "curator").status() == 204
    start_with_curator(setting)
    expect museum.appoint(bob, "cora", "scholar").status() == 204
  })
}

test "a member can also join and log in with a form" with scenarios {
  with_server(() => {
    for path in ["/join", "/login"] {
      response = anonymous().post(path, "name=ann&password=ann+password", :form)
      expect scenarios.as_user("ann").with_login(response).get("/watches").status() == 200
    }
  })
}

fn is_too_long(response: Reply) -> Bool {
  response.status() == 400
    and response.text_at("error") == "bad_name"
    and ["200", "254"].all(limit => response.text_at("message").contains(limit))
}

test "a member with a long name joins, logs in and signs their comments with it" with scenarios {
  name = each<Text>("Александра Константиновна Преображенская", "a".repeat(200), "é".repeat(127))
  with_server(() => {
    (cora, joined) = (curator(), enter("/join", name))
    expect joined.status() == 200
    expect cora.put("/members/{joined.text_at("id")}/role", `{"role":"scholar"}`).status() == 204
    member = museum.log_in(name)
    id = museum.pin(member, museum.register(cora, "Jaw"), 10, 0, 0)
    expect cora.get("/comments/{id}").text_at("author") == name
  })
}

test "a name that's too long is told both limits, and other bad names are still refused"
    with scenarios {
  with_server(() => {
    for name in ["a".repeat(201), "é".repeat(128)] { expect is_too_long(enter("/join", name)) }
    for name in ["", " x", "x ", "a\nb", "a/b", "..", "a\u{200b}b"] {
      response = enter("/join", name)
      expect response.status() == 400 and response.text_at("error") == "bad_name"
    }

    expect enter("/join", "CORA").status() == 409
  })
}

// "Ⱥ" takes more bytes in lower case, which is how the library compares names.
test "in any script, a name is accepted just if it has up to 200 characters and 254 bytes"
    with scenarios {
  set_time_limit(120s)
  letter = each("b", "é", "Ⱥ", "李", "𠮷")
  with_server(() => {
    var names = Set<Text>()
    for wide in [0, 1, 18, 27, 54, 55, 63, 64, 84, 85, 127, 128] {
      prefix = letter.repeat(wide)
      for edge in [200 - wide, 254 - prefix.size] {
        for plain in max(edge, 0)..=edge + 1 { names.add(prefix + "a".repeat(plain)) }
      }
    }

    for name in names {
      response = enter("/join", name)
      if name.char_count() <= 200 and name.size <= 254 {
        expect response.status() == 200 and enter("/login", name).text_at("name") == name
      } else {
        expect is_too_long(response)
      }
    }
  })
}

test "a curator who is named by the settings has the same limits" with scenarios {
  length = each(200, 201)
  with_server(() => {
    name = "a".repeat(length)
    start_with_curator(name)
    expect enter("/login", name).status() == if length == 200 { 200 } else { 401 }
  })
}
