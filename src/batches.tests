// Reads a watcher's notices, for the scenes. model.tests has its own reader, to stay independent.
import json
import server/scenarios { TestClient }

pub data ToldComment { id: Int, text: Text? }
pub data ToldPin { entered: List<Text>, left: List<Text>, inside: List<Text>, comment: ToldComment }
pub data ToldNotice { cause: Text, pins: List<ToldPin> }
pub data ToldBatch is json.Json { notices: List<ToldNotice>, next: Text, has_more: Bool }

pub fn fetch(watcher: TestClient, after: Str = "0") -> ToldBatch {
  json.decode<ToldBatch>(watcher.get("/notices?after={after}").body)
}

pub fn ToldBatch.pins(self) -> List<ToldPin> { @notices.flat_map(notice => notice.pins) }

// Its comments' texts, run together. Unlike ids, they tell comments apart across a restore.
pub fn ToldBatch.texts(self) -> Text {
  @pins().map(pin => pin.comment.text else "(withdrawn)").join("")
}

// A line for each notice, such as "moved: 1 left W, 2 entered W", where W is a watch's id.
pub fn ToldBatch.lines(self) -> List<Text> {
  @notices.map(notice => "{notice.cause}: {notice.pins.map(pin => pin.words()).join(", ")}")
}

fn ToldPin.words(self) -> Text {
  var words = "{@comment.id}"
  for watch in @entered { words += " entered {watch}" }
  for watch in @left { words += " left {watch}" }
  for watch in @inside { words += " inside {watch}" }
  words
}

// The lines of every batch, from the beginning.
pub fn all_lines(watcher: TestClient) -> List<Text> {
  var batch = fetch(watcher)
  var lines = batch.lines()
  while batch.has_more {
    batch = fetch(watcher, batch.next)
    lines += batch.lines()
  }

  lines
}
