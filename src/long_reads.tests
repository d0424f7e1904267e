import tasks
import server/scenarios
import ./museum { box, curator, fragment, register, sign_up, start_reconstruction, with_server }

test "a member can list all of their watches at once, even after many refusals" with scenarios {
  with_server(() => {
    (cora, ann) = (curator(), sign_up("ann"))
    (jaw, upright) = (register(cora, "Jaw"), start_reconstruction(cora))
    upright.place("jaw", fragment(jaw))
    _ = museum.pin(cora, jaw, 0, 0, 0)
    watches = List.filled_by(max_watches_per_member, _ => upright.watch(ann, box(0, 1)))

    for _ in watches { expect ann.get("/watches/nothing/pins").status() == 404 }
    for reply in tasks.map(watches, id => ann.get("/watches/{id}/discussions")) {
      expect reply.int_at("items.size") == 1
    }
  })
}

test "a member gets a page of discussions while another asks on 200 connections" with scenarios {
  with_server(() => {
    (cora, ann, mal) = (curator(), sign_up("ann"), sign_up("mal"))
    (jaw, upright) = (register(cora, "Jaw"), start_reconstruction(cora))
    upright.place("jaw", fragment(jaw))
    _ = museum.pin(cora, jaw, 0, 0, 0)

    path = "{upright.path()}/discussions"
    replies = tasks.map_index(201, i => if i < 200 { mal.get(path) } else { ann.get(path) })
    expect replies[200].int_at("items.size") == 1
    expect replies.all(reply => reply.status() is 200 | 429)
  })
}
