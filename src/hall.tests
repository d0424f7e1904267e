// A scene with one jaw in two reconstructions, for the tests of what can happen to a comment.
import json
import server/scenarios { TestClient }
import ./batches { fetch }
import ./museum { Reconstruction, fragment, sphere }

// Cora is the curator, Ann and Bob are scholars, and Vic is a visitor. He has the watch `wu` around
// the jaw in `u`, where it's at the origin, and `wv` around it in `v`, where it's moved and turned.
pub data Hall {
  cora: TestClient,
  ann: TestClient,
  bob: TestClient,
  vic: TestClient,
  jaw: Text,
  u: Reconstruction,
  v: Reconstruction,
  wu: Text,
  wv: Text,
}

pub fn with_hall(scene: fn(Hall)) {
  museum.with_jaw((cora, jaw, u) => {
    (ann, bob) = (museum.scholar(cora, "ann"), museum.scholar(cora, "bob"))
    (vic, v) = (museum.sign_up("vic"), museum.start_reconstruction(cora))
    v.place("jaw", fragment(jaw).at(100, 0, 0).turned(1, 0, 0, 1))
    (wu, wv) = (u.watch(vic, sphere(0, 50)), v.watch(vic, sphere(100, 50)))
    scene(Hall { cora, ann, bob, vic, jaw, u, v, wu, wv })
  })
}

// Pins a comment at (x, 0, 0) on the jaw.
pub fn Hall.pin(self, by: TestClient, x: Int, text: Str = museum.usual_text) -> scenarios.Reply {
  by.post("/fragments/{@jaw}/comments", museum.comment_json(x, 0, 0, text))
}

// Returns the `quote` and the `quoted_version` of a comment that a response has.
pub fn quoted(response: scenarios.Reply, at: Str = "") -> (Text?, Int?) {
  (
    json.decode<Text?>(response.json_at("{at}quote")),
    json.decode<Int?>(response.json_at("{at}quoted_version")),
  )
}

// Returns a line for each of Vic's notices, such as "moved: 1 left wu, 2 left wu".
pub fn Hall.told(self, after: Str = "0") -> List<Text> {
  fetch(@vic, after).lines().map(line => line.replace(@wu, "wu").replace(@wv, "wv"))
}

// The cursor that's past all of Vic's notices so far.
pub fn Hall.cursor(self) -> Text { fetch(@vic).next }
