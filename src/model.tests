// Runs random work against the real server and against a plain model, which shares none of its
// code. The model finds what's in each watch after every step, and expects a notice for each
// difference.
import json
import random { Rng }
import server/scenarios { TestClient, kill, start }
import ./museum { Placement, Triple, Turn }

data Cuboid { min: Triple, max: Triple }
data Sphere { center: Triple, radius: Int }
type Shape = box(Cuboid) | sphere(Sphere)
Shape is json.Json { tag = :member("shape") }

// `texts` has each of its versions, and `quote` is a copy that's made when it answers.
data Comment {
  id: Int,
  fragment: Text,
  point: Triple,
  author: Size,
  texts: List<Text>,
  reply_to: Int? = none,
  quote: Text? = none,
  quoted_version: Int? = none,
  withdrawn_by: Text? = none,
}

// A comment entering or leaving a watch, or being corrected inside it, and where that left it.
type Way = entered | left | inside
data Crossing { comment: Int, way: Way, cause: Text, position: Triple? }

// `news` has what has crossed since the watcher last looked.
data Watch {
  id: Text,
  watcher: Size,
  reconstruction: Size,
  shape: Shape,
  news: List<Crossing> = [],
}

type Model {
  arrangements: List<Map<Text, Placement>> = [Map(), Map()],
  comments: List<Comment> = [],
  watches: List<Watch> = [],
  reads: Set<(Size, Int)> = Set(),
}

const radius = 4

fn cross(a: Triple, b: Triple) -> Triple {
  Triple { x: a.y * b.z - a.z * b.y, y: a.z * b.x - a.x * b.z, z: a.x * b.y - a.y * b.x }
}

// This uses Rodrigues' formula, where the server uses a matrix.
fn moved(p: Triple, by: Placement) -> Triple {
  Turn { w, x, y, z } = by.rotation
  n = w * w + x * x + y * y + z * z
  once = cross(Triple { x, y, z }, p)
  twice = cross(Triple { x, y, z }, once)
  Triple {
    x: p.x + (4 * (w * once.x + twice.x) + n).floor_div(2 * n) + by.position.x,
    y: p.y + (4 * (w * once.y + twice.y) + n).floor_div(2 * n) + by.position.y,
    z: p.z + (4 * (w * once.z + twice.z) + n).floor_div(2 * n) + by.position.z,
  }
}

// Returns where each comment is in a reconstruction, oldest first. A piece is named by its
// fragment.
fn Model.positions(self, reconstruction: Size) -> Map<Int, Triple> {
  var found = Map<Int, Triple>()
  for comment in @comments {
    if comment.withdrawn_by is not none { continue }
    var name = comment.fragment, point = comment.point
    while @arrangements[reconstruction].get(name) is some(placement) {
      point = moved(point, placement)
      found[comment.id] = point
      name = placement.within else break
    }
  }

  found
}

fn is_within(a: Triple, b: Triple, distance: Int) -> Bool {
  (a.x - b.x).pow(2) + (a.y - b.y).pow(2) + (a.z - b.z).pow(2) <= distance.pow(2)
}

fn Model.inside(self, watch: Watch) -> List<Int> {
  @positions(watch.reconstruction).filter_map((id, p) => {
    is_inside = match watch.shape {
      :box(Cuboid { min: low, max: high }) => {
        low.x <= p.x <= high.x and low.y <= p.y <= high.y and low.z <= p.z <= high.z
      }
      :sphere(sphere) => is_within(p, sphere.center, sphere.radius)
    }

    if is_inside { id } else { none }
  })
}

fn Model.discussions(self, reconstruction: Size) -> List<List<Int>> {
  positions = @positions(reconstruction)
  var found = List<List<Int>>()
  for id, _ in positions {
    if found.any(ids => ids.has(id)) { continue }
    var linked: List<Int> = [id]
    for _ in 0..positions.size {
      linked = positions.filter_map((other, p) => {
        is_near = positions.any((member, q) => linked.has(member) and is_within(p, q, radius))
        if is_near { other } else { none }
      })
    }

    found.push(linked)
  }

  found
}

// The server's responses, as README.md describes them.
data ShownComment is json.Json {
  id: Int,
  fragment: Text,
  point: Triple,
  text: Text?,
  version: Int,
  reply_to: Int?,
  quote: Text?,
  quoted_version: Int?,
  withdrawn_by: Text?,
  is_read: Bool,
}

data ShownVersion is json.Json { version: Int, text: Text }
data ShownPin is json.Json { position: Triple, comment: ShownComment }

data ShownDiscussion is json.Json {
  id: Int,
  size: Int,
  unread: Int,
  bounds: Cuboid,
  opening: ShownPin,
}

data ShownCrossing {
  entered: List<Text>,
  left: List<Text>,
  inside: List<Text>,
  position: Triple?,
  comment: ShownComment,
}

data ShownNotice { cause: Text, reconstruction: Text, fragment: Text, pins: List<ShownCrossing> }
data ShownBatch is json.Json { notices: List<ShownNotice>, next: Text, has_more: Bool }

fn Model.shown_comment(self, reader: Size, id: Int) -> ShownComment {
  Comment { fragment, point, texts, reply_to, quote, quoted_version, withdrawn_by, .. } =
    @comments[id - 1]
  ShownComment {
    id,
    fragment,
    point,
    text: if withdrawn_by is none { texts[texts.size - 1] } else { none },
    version: texts.size,
    reply_to,
    quote,
    quoted_version,
    withdrawn_by,
    is_read: @reads.has((reader, id)),
  }
}

fn Model.shown_pins(self, reader: Size, reconstruction: Size) -> List<ShownPin> {
  @positions(reconstruction)
    .map((id, position) => { ShownPin { position, comment: @shown_comment(reader, id) } })
}

// How a list shows the discussion that has these pins, oldest first.
fn summary(pins: [ShownPin]) -> ShownDiscussion {
  xs = pins.map(pin => pin.position.x).sorted()
  ys = pins.map(pin => pin.position.y).sorted()
  zs = pins.map(pin => pin.position.z).sorted()
  last = pins.size - 1
  ShownDiscussion {
    id: pins[0].comment.id,
    size: pins.size,
    unread: pins.count(pin => not pin.comment.is_read),
    bounds: Cuboid {
      min: Triple { x: xs[0], y: ys[0], z: zs[0] },
      max: Triple { x: xs[last], y: ys[last], z: zs[last] },
    },
    opening: pins[0],
  }
}

type World {
  rng: Rng,
  fragments: List<Text>,
  reconstructions: List<museum.Reconstruction>,
  curator: TestClient,
  watchers: List<TestClient>,
  cursors: List<Text> = ["0", "0"],
  model: Model = Model {},
}

fn World.small(edit self) -> Int { @rng.below(11) - 5 }
fn World.triple(edit self) -> Triple { Triple { x: @small(), y: @small(), z: @small() } }
fn World.any_fragment(edit self) -> Text { @fragments[@rng.below(@fragments.size)] }
fn World.any_assembly(edit self) -> Text { "assembly-{@rng.below(3)}" }

fn World.place(edit self, reconstruction: Size) {
  is_fragment = @rng.below(2) == 0
  name = if is_fragment { @any_fragment() } else { @any_assembly() }
  placement = Placement {
    fragment: if is_fragment { name } else { none },
    within: if @rng.below(3) > 0 { @any_assembly() } else { none },
    position: @triple(),
    rotation: Turn { w: 1 + @rng.below(5), x: @small(), y: @small(), z: @small() },
  }

  edit pieces = @model.arrangements[reconstruction]
  var outer = placement.within
  while outer is some(other) and other != name and pieces.get(other) is some(found) {
    outer = found.within
  }

  fits = outer is none

  status = @reconstructions[reconstruction].put(name, placement).status()
  expect status == if not fits { 409 } else if pieces.has(name) { 200 } else { 201 }
  if fits { pieces[name] = placement }
}

fn World.remove(edit self, reconstruction: Size) {
  name = if @rng.below(2) == 0 { @any_fragment() } else { @any_assembly() }
  edit pieces = @model.arrangements[reconstruction]
  is_in_use = pieces.any((_, piece) => piece.within == name)
  status = @reconstructions[reconstruction].remove(name).status()
  expect status == if not pieces.has(name) { 404 } else if is_in_use { 409 } else { 204 }
  if status == 204 { _ = pieces.swap_remove(name) }
}

fn World.pin(edit self, member: Size) {
  (fragment, point) = (@any_fragment(), @triple())
  id = museum.pin(@watchers[member], fragment, point.x, point.y, point.z)
  expect id == @model.comments.size + 1
  @model.comments.push(Comment { id, fragment, point, author: member, texts: ["A tooth mark"] })
  @model.reads.add((member, id))
}

// Returns a query that may name a version, and whether that's any but the comment's own.
fn World.any_version(edit self, comment: Comment) -> (Text, Bool) {
  if @rng.below(2) == 0 { return ("", false) }
  version = 1 + @rng.below(comment.texts.size + 1)
  ("?version={version}", version != comment.texts.size)
}

fn World.answer(edit self, member: Size) {
  parent = copy @rng.choice(@model.comments) else return
  (query, is_other) = @any_version(parent)
  path = "/comments/{parent.id}/replies{query}"
  response = @watchers[member].post(path, museum.text_json("I agree"))
  expect response.status() == if parent.withdrawn_by is none and not is_other { 201 } else { 409 }
  if response.status() != 201 { return }

  id = @model.comments.size + 1
  expect response.int_at("id") == id
  var quote = ""
  for count, char in parent.texts[parent.texts.size - 1].char_list() {
    if count < 100 { quote.push_char(char) } else if count == 100 { quote.add("…") }
  }

  @model.comments.push(Comment {
    ..parent,
    id,
    author: member,
    texts: ["I agree"],
    reply_to: parent.id,
    quote,
    quoted_version: parent.texts.size,
  })

  @model.reads.add((member, id))
}

fn World.correct(edit self, member: Size) {
  id = @rng.choice(@model.comments)?.id else return
  text = ["A tooth mark", "A claw mark", "A crack", "Fêlée? ".repeat(15)][@rng.below(4)]
  edit comment = @model.comments[id - 1]
  status = museum.correct(@watchers[member], id, text).status()
  expect status
    == if comment.author != member { 403 } else if comment.withdrawn_by is none { 200 } else { 409 }
  if status != 200 or comment.texts[comment.texts.size - 1] == text { return }

  comment.texts.push(text)
  @model.reads.swap_remove((1 - member, id))
  @model.reads.add((member, id))
}

fn World.withdraw(edit self, member: Size) {
  id = @rng.choice(@model.comments)?.id else return
  is_curator = @rng.below(4) == 0
  status = museum.withdraw(if is_curator { @curator } else { @watchers[member] }, id).status()
  edit comment = @model.comments[id - 1]
  expect status == if is_curator or comment.author == member { 204 } else { 403 }
  if status == 204 and comment.withdrawn_by is none {
    comment.withdrawn_by = if is_curator { "curator" } else { "author" }
    for edit other in @model.comments {
      if other.reply_to == id { other.quote = none }
    }
  }
}

fn World.reach(edit self) -> Int { 4 + @rng.below(8) }

fn World.any_shape(edit self) -> Shape {
  c = @triple()
  if @rng.below(2) == 0 { return :sphere(Sphere { center: c, radius: @reach() }) }
  :box(Cuboid {
    min: Triple { x: c.x - @reach(), y: c.y - @reach(), z: c.z - @reach() },
    max: Triple { x: c.x + @reach(), y: c.y + @reach(), z: c.z + @reach() },
  })
}

fn World.watch(edit self, watcher: Size, reconstruction: Size) {
  shape = @any_shape()
  id = @reconstructions[reconstruction].watch(@watchers[watcher], json.encode(shape))
  @model.watches.push(Watch { id, watcher, reconstruction, shape })
}

// The watch may be the other member's, and then it goes on. If it ends, so does its news.
fn World.end_watch(edit self, member: Size) {
  watch = @rng.choice(@model.watches) else return
  status = @watchers[member].delete("/watches/{watch.id}").status()
  expect status == if watch.watcher == member { 204 } else { 404 }
  if watch.watcher == member { @model.watches.retain(other => other.id != watch.id) }
}

fn World.mark_read(edit self, member: Size) {
  comment = copy @rng.choice(@model.comments) else return
  (query, is_other) = @any_version(comment)
  status = @watchers[member].put("/comments/{comment.id}/read{query}", "").status()
  expect status == if is_other { 409 } else { 204 }
  if not is_other { @model.reads.add((member, comment.id)) }
}

fn World.mark_unread(edit self, member: Size) {
  id = @rng.choice(@model.comments)?.id else return
  expect @watchers[member].delete("/comments/{id}/read").status() == 204
  @model.reads.swap_remove((member, id))
}

fn World.step(edit self) {
  before = Map.of(@model.watches, watch => (watch.id, @model.inside(watch)))
  (member, reconstruction) = (@rng.below(2), @rng.below(2))
  were_placed = [0, 1].map(index => @model.positions(Size(index)))
  versions = @model.comments.map(comment => comment.texts.size)
  match @rng.below(64) {
    0..=19 => @place(reconstruction)
    20..=21 => @remove(reconstruction)
    22..=29 => @pin(member)
    30..=34 => @watch(member, reconstruction)
    35..=36 => @end_watch(member)
    37..=39 => @mark_read(member)
    40..=42 => @mark_unread(member)
    43..=44 => @check_notices(member)
    45..=46 => @check_lists(member, reconstruction)
    47..=50 => @answer(member)
    51..=58 => @correct(member)
    59..=62 => @withdraw(member)
    else => {
      kill()
      start([])
    }
  }

  for index in 0..@model.watches.size {
    watch = copy @model.watches[index]
    was = before.get(watch.id) else continue
    (now, positions) = (@model.inside(watch), @model.positions(watch.reconstruction))
    for comment in now.filter(id => not was.has(id)) + was.filter(id => not now.has(id)) {
      cause = if comment > versions.size {
        "pinned"
      } else if @model.comments[comment - 1].withdrawn_by is not none {
        "withdrawn"
      } else if not were_placed[watch.reconstruction].has(comment) {
        "placed"
      } else if positions.has(comment) {
        "moved"
      } else {
        "removed"
      }

      crossing = Crossing {
        comment,
        way: if now.has(comment) { :entered } else { :left },
        cause,
        position: positions.get(comment),
      }

      @model.watches[index].news.push(crossing)
    }

    for comment in was.filter(id => @model.comments[id - 1].texts.size > versions[id - 1]) {
      crossing = Crossing {
        comment,
        way: :inside,
        cause: "corrected",
        position: positions.get(comment),
      }

      @model.watches[index].news.push(crossing)
    }
  }
}

fn World.check_notices(edit self, watcher: Size) {
  var heard = Map<Text, List<Crossing>>()
  loop {
    response = @watchers[watcher].get("/notices?after={@cursors[watcher]}")
    batch = json.decode<ShownBatch>(response.body)
    for ShownNotice { cause, reconstruction, fragment, pins } in batch.notices {
      for ShownCrossing { entered, left, inside, position, comment } in pins {
        expect comment == @model.shown_comment(watcher, comment.id) and comment.fragment == fragment
        expect not (entered + left + inside).is_empty()
        for id in entered + left + inside {
          watch = @model.watches.first_where(it => it.id == id) else panic("no such watch")
          expect @reconstructions[watch.reconstruction].id == reconstruction
          way: Way = if entered.has(id) { :entered } else if left.has(id) { :left } else { :inside }
          crossing = Crossing { comment: comment.id, way, cause, position }
          heard.get_or_insert(id, []).push(crossing)
        }
      }
    }

    @cursors[watcher] = batch.next
    if not batch.has_more { break }
  }

  // Each comment's crossings have to be in order, but one move may report its comments in any.
  for edit watch in @model.watches {
    if watch.watcher != watcher { continue }
    told: List<Crossing> = heard.swap_remove(watch.id) else []
    expect told.sorted_by(it => it.comment) == watch.news.sorted_by(it => it.comment)
    watch.news.clear()
  }

  expect heard.is_empty()
}

// Reads a whole list, in pages that are small enough for most lists to take several.
fn listed<T: json.Json + Owned>(client: TestClient, path: Str, filter: Str = "") -> List<T> {
  var items = List<T>(), from = ""
  loop {
    page = json.parse(client.get("{path}?limit=4&from={from}{filter}").body)
    items.append(page.at("items").decode<List<T>>())
    from = page.at("next").opt_text() else return items
  }
}

fn listed_pins(client: TestClient, path: Str, filter: Str = "") -> List<ShownPin> {
  listed<ShownPin>(client, path, filter).sorted_by(pin => pin.comment.id)
}

// Compares all that a member can list of a reconstruction, and of their watches on it.
fn World.check_lists(self, member: Size, reconstruction: Size) {
  (client, path) = (@watchers[member], @reconstructions[reconstruction].path())
  all = @model.shown_pins(member, reconstruction)
  expect listed_pins(client, "{path}/pins") == all

  discussions =
    @model.discussions(reconstruction).map(ids => all.filter(pin => ids.has(pin.comment.id)))
  expect listed<ShownDiscussion>(client, "{path}/discussions") == discussions.map(summary)
  for pins in discussions {
    newest = pins[pins.size - 1].comment.id
    expect listed<ShownPin>(client, "{path}/discussions/{newest}") == pins
  }

  for watch in @model.watches {
    if watch.watcher != member or watch.reconstruction != reconstruction { continue }
    ids = @model.inside(watch)
    inside = all.filter(pin => ids.has(pin.comment.id))
    expect listed_pins(client, "/watches/{watch.id}/pins") == inside
    expect listed_pins(client, "/watches/{watch.id}/pins", "&unread=true")
      == inside.filter(pin => not pin.comment.is_read)
    expect listed<ShownDiscussion>(client, "/watches/{watch.id}/discussions")
      == discussions.filter(pins => pins.any(pin => inside.has(pin))).map(summary)
  }
}

// Compares all that a member can read of the comments, apart from any reconstruction.
fn World.check_comments(self, member: Size) {
  client = @watchers[member]
  for comment in @model.comments {
    path = "/comments/{comment.id}"
    expect json.decode<ShownComment>(client.get(path).body)
      == @model.shown_comment(member, comment.id)
    count = if comment.withdrawn_by is none { comment.texts.size } else { 0 }
    expect listed<ShownVersion>(client, "{path}/versions")
      == List.filled_by(count, i => ShownVersion { version: i + 1, text: comment.texts[i] })
  }

  all = @model.comments
    .filter(it => it.withdrawn_by is none)
    .map(it => @model.shown_comment(member, it.id))
  for fragment in @fragments {
    expect listed<ShownComment>(client, "/fragments/{fragment}/comments")
      == all.filter(it => it.fragment == fragment)
  }

  is_own = @model.comments.map(comment => comment.author == member)
  replies = all.filter(it => it.reply_to is some(id) and is_own[id - 1] and not is_own[it.id - 1])
  expect listed<ShownComment>(client, "/replies") == replies
  expect listed<ShownComment>(client, "/replies", "&unread=true")
    == replies.filter(it => not it.is_read)
}

test "the server agrees with a plain model" with scenarios {
  set_time_limit(120s)
  seed = each(0..16)
  museum.with_server(() => {
    cora = museum.curator()
    var world = World {
      rng: random.new(u64(seed)),
      fragments: ["Jaw", "Rib", "Tooth"].map(name => museum.register(cora, name)),
      reconstructions: List.filled_by(2, _ => museum.start_reconstruction(cora, radius)),
      curator: cora,
      watchers: [museum.scholar(cora, "ann"), museum.scholar(cora, "bo")],
    }

    for _ in 0..160 { world.step() }
    for member in 0..2 {
      world.check_notices(member)
      world.check_comments(member)
      for reconstruction in 0..2 { world.check_lists(member, reconstruction) }
    }
  })
}
