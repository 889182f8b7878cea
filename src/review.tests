import keys
import tasks
import server/scenarios { TestClient }
import server/test_db
import ./scene { add_person, admin, enter_sense, propose, with_server }

with scenarios
with Keys, keys.KeyChecks = scene.fake_keys()

// Returns the path of a new link, between two new senses.
fn pending_link(author: TestClient) -> Text {
  (fever, fieber) = (enter_sense(author, "en", "fever"), enter_sense(author, "de", "Fieber"))
  "/links/{propose(author, fever, "equal", fieber).int_at("id")}"
}

test "a link is approved once, by a reviewer" {
  with_server(() => {
    (ann, rex) = (add_person("ann", "contributor"), add_person("rex", "reviewer"))
    link = pending_link(ann)
    for action in ["approve", "reject"] {
      expect add_person("ida", "reader").post("{link}/{action}", "").status() == 403
      expect add_person("bo", "contributor").post("{link}/{action}", "").status() == 403
    }

    expect rex.post("{link}/approve", "").status() == 200
    expect ann.get(link).text_at("status") == "approved"
      and ann.get(link).int_at("approved_by") == 3
    expect admin().post("{link}/approve", "").status() == 409
    expect rex.post("/links/99/approve", "").status() == 404
  })
}

test "nobody approves their own link, not even the admin" {
  with_server(() => {
    for author in [add_person("rex", "reviewer"), admin()] {
      expect author.post("{pending_link(author)}/approve", "").text_at("code") == "own_link"
    }
  })
}

test "an approved link can be rejected for good, which frees its pair" {
  with_server(() => {
    (ann, rex) = (add_person("ann", "contributor"), add_person("rex", "reviewer"))
    link = pending_link(ann)
    expect rex.post("{link}/approve", "").status() == 200
    expect propose(ann, 1, "broader", 2).text_at("code") == "already_linked"

    rejected = admin().post("{link}/reject", "")
    expect rejected.text_at("status") == "rejected"
    expect rejected.int_at("approved_by") == 3 and rejected.int_at("rejected_by") == 1
    expect rex.post("{link}/approve", "").status() == 409
    expect propose(ann, 1, "broader", 2).status() == 201
  })
}

test "only its author withdraws a link, and only while it's pending" {
  with_server(() => {
    (ann, rex) = (add_person("ann", "contributor"), add_person("rex", "reviewer"))
    (first, second) = (pending_link(ann), pending_link(ann))
    expect rex.post("{first}/withdraw", "").text_at("code") == "not_author"
    expect ann.post("{first}/withdraw", "").text_at("status") == "withdrawn"
    expect rex.post("{first}/approve", "").status() == 409
    expect rex.post("{second}/approve", "").status() == 200
    expect ann.post("{second}/withdraw", "").status() == 409
  })
}

test "when a link is approved and withdrawn at once, only one of those happens" {
  with_server(() => {
    people = [add_person("rex", "reviewer"), add_person("ann", "contributor")]
    (link, actions) = (pending_link(people[1]), ["approve", "withdraw"])
    statuses = tasks.map_index(2, i => people[i].post("{link}/{actions[i]}", "").status())
    expect statuses.sorted() == [200, 409]
    expect admin().get(link).text_at("status")
      == if statuses[0] == 200 { "approved" } else { "withdrawn" }
  })
}

test "the database refuses an approval that no other reviewer gave, or that revives a link" {
  with_server(() => {
    _ = pending_link(add_person("rex", "reviewer"))
    _ = add_person("ann", "contributor")
    with db.Pool = db.new_pool(), db.Db = test_db.of_scene() {
      expect db.execute("update link set status = 'approved'") fails _
      expect db.execute("update link set status = 'approved', approved_by = 2") fails _
      expect db.execute("update link set status = 'approved', approved_by = 3") fails _
      expect db.execute("update link set status = 'approved', approved_by = 1") == 1
      expect db.execute("update link set status = 'rejected', rejected_by = 1") == 1
      expect db.execute("update link set status = 'approved', rejected_by = null") fails _
    }
  })
}
