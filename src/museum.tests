// Steps that the scenes share. They run the real server on a simulated network, disk and clock.
// The library's `Reply` is an HTTP response. Everywhere else, a reply is a comment.
import json
import server/scenarios { Reply, TestClient, anonymous, as_user }
import ./main

pub fn with_server(scene: fn()) {
  scenarios.run(main.main, settings: ["CURATOR_NAME=cora", "CURATOR_PASSWORD=cora password"], scene)
}

// Sends a member's name and password to "/join" or "/login".
pub fn enter(path: Str, name: Str) -> Reply {
  body = json.object().put("name", name).put("password", "{name} password").finish()
  anonymous().post(path, body)
}

pub fn sign_up(name: Str) -> TestClient { as_user(name).with_login(enter("/join", name)) }
pub fn log_in(name: Str) -> TestClient { as_user(name).with_login(enter("/login", name)) }
pub fn curator() -> TestClient { log_in("cora") }
pub fn member_id(name: Str) -> Text { enter("/login", name).text_at("id") }

pub fn appoint(by: TestClient, name: Str, role: Str) -> Reply {
  by.put("/members/{member_id(name)}/role", json.object().put("role", role).finish())
}

// Returns the new fragment's id.
pub fn register(by: TestClient, name: Str) -> Text {
  by.post("/fragments", json.object().put("name", name).finish()).text_at("id")
}

pub fn point_json(x: Int, y: Int, z: Int) -> Text {
  json.object().put("x", x).put("y", y).put("z", z).finish()
}

pub const usual_text = "A tooth mark"

pub fn comment_json(x: Int, y: Int, z: Int, text: Str = usual_text) -> Text {
  json.object().put("text", text).put("point", Triple { x, y, z }).finish()
}

// Returns the new comment's id.
pub fn pin(by: TestClient, fragment: Str, x: Int, y: Int, z: Int) -> Int {
  by.post("/fragments/{fragment}/comments", comment_json(x, y, z)).int_at("id")
}

pub fn text_json(text: Str) -> Text { json.object().put("text", text).finish() }

pub fn answer(by: TestClient, id: Int, text: Str = "I agree") -> Reply {
  by.post("/comments/{id}/replies", text_json(text))
}

pub fn correct(by: TestClient, id: Int, text: Str) -> Reply {
  by.patch("/comments/{id}", text_json(text))
}

pub fn withdraw(by: TestClient, id: Int) -> Reply { by.delete("/comments/{id}") }

pub fn scholar(cora: TestClient, name: Str) -> TestClient {
  member = sign_up(name)
  expect appoint(cora, name, "scholar").status() == 204
  member
}

pub fn researcher(cora: TestClient, name: Str) -> TestClient {
  member = sign_up(name)
  expect appoint(cora, name, "researcher").status() == 204
  member
}

pub data Reconstruction { id: Text, author: TestClient }

pub fn start_reconstruction(author: TestClient, radius: Int = 10) -> Reconstruction {
  body = json.object().put("name", "Upright").put("discussion_radius", radius).finish()
  Reconstruction { id: author.post("/reconstructions", body).text_at("id"), author }
}

pub fn Reconstruction.path(self) -> Text { "/reconstructions/{@id}" }

pub fn Reconstruction.put(self, name: Str, placement: Placement) -> Reply {
  @author.put("{@path()}/pieces/{name}", json.encode(placement))
}

pub fn Reconstruction.place(self, name: Str, placement: Placement) {
  expect @put(name, placement).status() is 200 | 201
}

pub fn Reconstruction.remove(self, name: Str) -> Reply { @author.delete("{@path()}/pieces/{name}") }

pub data Triple is json.Json { x: Int = 0, y: Int = 0, z: Int = 0 }
pub data Turn is json.Json { w: Int = 1, x: Int = 0, y: Int = 0, z: Int = 0 }

pub data Placement is json.Json {
  fragment: Text? = none,
  within: Text? = none,
  position: Triple = Triple {},
  rotation: Turn = Turn {},
}

pub fn assembly() -> Placement { Placement {} }
pub fn fragment(id: Str) -> Placement { Placement { fragment: id } }
pub fn Placement.inside(self, name: Str) -> Placement { Placement { ..self, within: name } }

pub fn Placement.at(self, x: Int, y: Int, z: Int) -> Placement {
  Placement { ..self, position: Triple { x, y, z } }
}

pub fn Placement.turned(self, w: Int, x: Int, y: Int, z: Int) -> Placement {
  Placement { ..self, rotation: Turn { w, x, y, z } }
}

// Registers a jaw, and places it unturned at the origin of a new reconstruction of radius 10.
pub fn place_jaw(cora: TestClient) -> (Text, Reconstruction) {
  (jaw, upright) = (register(cora, "Jaw"), start_reconstruction(cora))
  upright.place("jaw", fragment(jaw))
  (jaw, upright)
}

// Runs a scene on a new server where Cora has done that. It gets her, the jaw and its
// reconstruction.
pub fn with_jaw(scene: fn(TestClient, Text, Reconstruction)) {
  with_server(() => {
    cora = curator()
    (jaw, upright) = place_jaw(cora)
    scene(cora, jaw, upright)
  })
}

// Reads a list in pages of two, and returns one number from each item.
pub fn ids_listed(client: TestClient, path: Str, field: Str) -> List<Int> {
  var ids = List<Int>(), from = ""
  loop {
    page = client.get("{path}?limit=2&from={from}")
    for i in 0..page.int_at("items.size") { ids.push(page.int_at("items.{i}.{field}")) }
    if page.json_at("next") == "null" { return ids }
    from = page.text_at("next")
  }
}

// A cube from (low, low, low) to (high, high, high).
pub fn box(low: Int, high: Int) -> Text {
  `{"shape":"box","min":`
    + point_json(low, low, low)
    + `,"max":`
    + point_json(high, high, high)
    + "}"
}

// A sphere around (x, 0, 0).
pub fn sphere(x: Int, radius: Int) -> Text {
  `{"shape":"sphere","center":` + point_json(x, 0, 0) + `,"radius":` + "{radius}}"
}

pub fn Reconstruction.try_watch(self, watcher: TestClient, region: Str) -> Reply {
  watcher.post("{@path()}/watches", `{"region":` + region + "}")
}

// Returns the new watch's id.
pub fn Reconstruction.watch(self, watcher: TestClient, region: Str) -> Text {
  @try_watch(watcher, region).text_at("id")
}
