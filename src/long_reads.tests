import tasks
import server/scenarios
import ./museum { box, curator, fragment, register, sign_up, start_reconstruction, with_server }

test "a member can list all of their watches at once, even after many refusals" with scenarios {
  with_server(() => {
    (cora, ann) = (curator(), sign_up("ann"))
    (jaw, upright) = (register(cora, "Jaw"), start_reconstruction(cora))
    upright.place("jaw", fragment(jaw))
    _ = museum.pin(cora, jaw, 0, 0, 0)
    watches = List.filled_by(max_watches_per_member, _ => upright.watch(ann, box(0, 1)))

    for _ in watches { expect ann.get("/watches/nothing/pins").status() == 404 }
    for reply in tasks.map(watches, id => ann.get("/watches/{id}/discussions")) {
      expect reply.int_at("items.size") == 1
    }
  })
}
