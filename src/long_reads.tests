import tasks
import server/scenarios
import ./museum { box, sign_up, with_jaw }

test "a member can list all of their watches at once, even after many refusals" with scenarios {
  with_jaw((cora, jaw, upright) => {
    ann = sign_up("ann")
    _ = museum.pin(cora, jaw, 0, 0, 0)
    watches = List.filled_by(max_watches_per_member, _ => upright.watch(ann, box(0, 1)))

    for _ in watches { expect ann.get("/watches/nothing/pins").status() == 404 }
    for response in tasks.map(watches, id => ann.get("/watches/{id}/discussions")) {
      expect response.int_at("items.size") == 1
    }
  })
}

test "a member gets a page of discussions while another asks on 200 connections" with scenarios {
  with_jaw((cora, jaw, upright) => {
    (ann, mal) = (sign_up("ann"), sign_up("mal"))
    _ = museum.pin(cora, jaw, 0, 0, 0)

    path = "{upright.path()}/discussions"
    responses = tasks.map_index(201, i => if i < 200 { mal.get(path) } else { ann.get(path) })
    expect responses[200].int_at("items.size") == 1
    expect responses.all(response => response.status() is 200 | 429)
  })
}

// Asks for a read that takes a second. Returns how many seconds passed until it ended, and whether
// it ran.
fn timed_read(member_id: Str, is_visitor: Bool) -> (Int, Bool) {
  began = Clock.monotonic()
  has_run = in_turn(
    member_id,
    is_visitor,
    () => tasks.sleep(1s) is :woke,
  ) catch error.Error { status: 429, .. } {
    false
  }

  ((Clock.monotonic() - began).seconds(), has_run)
}

test "visitors' reads run two at a time, however many they are, and others' don't wait for them" {
  is_visitor = each(true, false)
  ends = tasks.map_index(7, i => timed_read("member {i}", is_visitor and i < 6).0)
  expect ends[..6].sorted() == if is_visitor { [1, 1, 2, 2, 3, 3] } else { [1, 1, 1, 1, 1, 1] }
  expect ends[6] == 1
}

test "a visitor gets the next turn while another floods" {
  (_, vic) = tasks.all(
    () => tasks.map_index(200, _ => timed_read("mal", true)),
    () => {
      _ = tasks.sleep(2500ms)
      timed_read("vic", true)
    },
  )

  expect vic == (1, true)
}

test "a visitor's two waits take 15 s between them" {
  ends = tasks.map_index(200, i => timed_read("visitor {i % 20}", true))
  expect ends.any(((_, has_run)) => not has_run)
  expect ends.all(((seconds, has_run)) => if has_run { seconds <= 16 } else { seconds == 15 })
}
