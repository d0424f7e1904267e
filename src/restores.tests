import json
import server/scenarios { TestClient, kill, main_host, send_sigterm, start }
import ./museum { curator, fragment, register, sign_up, sphere, start_reconstruction, with_server }

type Backup { files: List<(Text, List<u8>)> }

// Stops the server, copies its folder, and starts it again.
fn back_up() -> Backup {
  send_sigterm()
  files = main_host().edit_disk(disk => {
    disk.files.filter_map((path, bytes) => if path.starts_with("data/") {
      (path, bytes)
    } else {
      none
    })
  })

  start([])
  Backup { files }
}

fn Backup.restore(self) {
  send_sigterm()
  main_host().edit_disk(disk => disk.files.retain((path, _) => not path.starts_with("data/")))
  for (path, bytes) in @files { scenarios.write_file(path, bytes) }
  start([])
}

// Pins a comment for each letter.
fn pin_letters(by: TestClient, jaw: Str, letters: Str) {
  for letter in letters.chars {
    body = museum.comment_json(0, 0, 0).replace("A tooth mark", "{letter}")
    expect by.post("/fragments/{jaw}/comments", body).status() == 201
  }
}

// Returns the texts of the comments in the batch after a cursor, and the batch's `next`.
fn fetch(watcher: TestClient, after: Str) -> (Text, Text) {
  reply = watcher.get("/notices?after={after}")
  var texts = ""
  for i in 0..reply.int_at("notices.size") {
    texts += reply.text_at("notices.{i}.pins.0.comment.text")
  }

  (texts, reply.text_at("next"))
}

fn expect_refused(watcher: TestClient, after: Str) {
  for route in ["/notices", "/notices/wait"] {
    reply = watcher.get("{route}?after={after}")
    expect reply.status() == 400 and reply.text_at("error") == "bad_cursor"
  }
}

// Has Ann watch a jaw, which Cora has placed. Returns them both, and the jaw's id.
fn watch_a_jaw() -> (TestClient, TestClient, Text) {
  (cora, ann) = (curator(), sign_up("ann"))
  (jaw, upright) = (register(cora, "Jaw"), start_reconstruction(cora))
  upright.place("jaw", fragment(jaw))
  _ = upright.watch(ann, sphere(0, 100))
  (cora, ann, jaw)
}

test "a cursor into history that a restore has lost is refused for good" with scenarios {
  with_server(() => {
    (cora, ann, jaw) = watch_a_jaw()
    pin_letters(cora, jaw, "A")
    (_, early) = fetch(ann, "0")
    backup = back_up()
    pin_letters(cora, jaw, "BCD")
    (lost, late) = fetch(ann, early)
    expect lost == "BCD"

    backup.restore()
    expect_refused(ann, late)
    pin_letters(cora, jaw, "EFGH")
    expect_refused(ann, late)
    start([])
    expect_refused(ann, late)
    expect fetch(ann, early).0 == "EFGH" and fetch(ann, "0").0 == "AEFGH"
  })
}

test "a cursor outlasts a backup and a crash" with scenarios {
  with_server(() => {
    (cora, ann, jaw) = watch_a_jaw()
    pin_letters(cora, jaw, "A")
    _ = back_up()
    pin_letters(cora, jaw, "BCD")
    (_, late) = fetch(ann, "0")

    kill()
    start([])
    pin_letters(cora, jaw, "EFGH")
    (texts, next) = fetch(ann, late)
    expect texts == "EFGH" and fetch(ann, next).0 == ""
  })
}
