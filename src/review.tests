import keys
import tasks
import server/scenarios { TestClient }
import server/test_db
import ./scene {
  add_person, admin, correct_term, enter_sense, migraine_sheet, propose, sheet_of, upload,
  with_server,
}

with scenarios
with Keys, keys.KeyChecks = scene.fake_keys()

// Returns the path of a new link, between two new senses.
fn pending_link(author: TestClient) -> Text {
  (fever, fieber) = (enter_sense(author, "en", "fever"), enter_sense(author, "de", "Fieber"))
  "/links/{propose(author, fever, "equal", fieber).int_at("id")}"
}

test "a link is approved once, by a reviewer" {
  with_server(() => {
    (ann, rex) = (add_person("ann", "contributor"), add_person("rex", "reviewer"))
    link = pending_link(ann)
    for action in ["approve", "reject"] {
      expect add_person("ida", "reader").post("{link}/{action}", "").status() == 403
      expect add_person("bo", "contributor").post("{link}/{action}", "").status() == 403
    }

    expect rex.post("{link}/approve", "").status() == 200
    expect ann.get(link).text_at("status") == "approved"
      and ann.get(link).int_at("approved_by") == 3
    expect admin().post("{link}/approve", "").status() == 409
    expect rex.post("/links/99/approve", "").status() == 404
  })
}

test "nobody approves their own link, not even the admin" {
  with_server(() => {
    for author in [add_person("rex", "reviewer"), admin()] {
      expect author.post("{pending_link(author)}/approve", "").text_at("code") == "own_link"
    }
  })
}

test "an approved link can be rejected for good, which frees its pair" {
  with_server(() => {
    (ann, rex) = (add_person("ann", "contributor"), add_person("rex", "reviewer"))
    link = pending_link(ann)
    expect rex.post("{link}/approve", "").status() == 200
    expect propose(ann, 1, "broader", 2).text_at("code") == "already_linked"

    rejected = admin().post("{link}/reject", "")
    expect rejected.text_at("status") == "rejected"
    expect rejected.int_at("approved_by") == 3 and rejected.int_at("rejected_by") == 1
    expect rex.post("{link}/approve", "").status() == 409
    expect propose(ann, 1, "broader", 2).status() == 201
  })
}

test "only its author withdraws a link, and only while it's pending" {
  with_server(() => {
    (ann, rex) = (add_person("ann", "contributor"), add_person("rex", "reviewer"))
    (first, second) = (pending_link(ann), pending_link(ann))
    expect rex.post("{first}/withdraw", "").text_at("code") == "not_author"
    expect ann.post("{first}/withdraw", "").text_at("status") == "withdrawn"
    expect rex.post("{first}/approve", "").status() == 409
    expect rex.post("{second}/approve", "").status() == 200
    expect ann.post("{second}/withdraw", "").status() == 409
  })
}

test "when a link is approved and withdrawn at once, only one of those happens" {
  with_server(() => {
    people = [add_person("rex", "reviewer"), add_person("ann", "contributor")]
    (link, actions) = (pending_link(people[1]), ["approve", "withdraw"])
    statuses = tasks.map_index(2, i => people[i].post("{link}/{actions[i]}", "").status())
    expect statuses.sorted() == [200, 409]
    expect admin().get(link).text_at("status")
      == if statuses[0] == 200 { "approved" } else { "withdrawn" }
  })
}

fn link_statuses() -> List<Text> {
  test_db.rows("select status from link order by id").filter_map(row => copy row[0])
}

test "a reviewer rejects an import's bad rows, and then approves the rest" {
  with_server(() => {
    (ann, rex) = (add_person("ann", "contributor"), add_person("rex", "reviewer"))
    _ = upload(ann, migraine_sheet())
    _ = (upload(ann, "from_id,relation,to_id\n1,broader,3"), pending_link(ann))
    for other in [ann, add_person("bo", "contributor"), add_person("ida", "reader")] {
      expect other.post("/imports/1/approve", "").status() == 403
    }

    expect rex.post("/links/2/reject", "").status() == 200
    expect rex.post("/imports/1/approve", "").body == `{"changed":1}`
    expect rex.post("/imports/1/approve", "").body == `{"changed":0}`
    expect ann.post("/imports/1/approve", "").status() == 403
    expect ann.post("/imports/1/withdraw", "").body == `{"changed":0}`
    expect link_statuses() == ["approved", "rejected", "pending", "pending"]
    expect ann.get("/links/1").int_at("approved_by") == 3

    again = upload(ann, migraine_sheet())
    expect again.int_at("senses_added") == 0 and again.int_at("links_added") == 0
    expect again.json_at("skipped")
      == `[{"row":2,"reason":"duplicate"},{"row":3,"reason":"rejected"},{"row":4,"reason":"rejected"}]`

    for action in ["approve", "withdraw"] {
      expect rex.post("/imports/9/{action}", "").status() == 404
    }
  })
}

test "a reviewer's import waits for another, and its spellings join nothing" {
  with_server(() => {
    rex = add_person("rex", "reviewer")
    sent = upload(rex, sheet_of([
      "es,alta,Salida del hospital,everyday,equal,en,discharge,Release from hospital,clinical",
      "en,discharge,Fluid from a wound,clinical,equal,fr,écoulement,Liquide d'une plaie,clinical",
    ]))

    expect sent.body
      == `{"id":1,"senses_added":4,"links_added":2,"skipped":[],"lookalikes":[{"row":3,"side":"from","senses":[],"rows":[2]}]}`
    expect rex.post("/imports/1/approve", "").text_at("code") == "own_link"
    expect link_statuses() == ["pending", "pending"]
    expect admin().post("/imports/1/approve", "").int_at("changed") == 2
    expect rex.get("/translations?from=es&term=alta&to=en").int_at("items.0.total") == 1
    expect rex.get("/translations?from=es&term=alta&to=fr").int_at("items.0.total") == 0
  })
}

test "only its author withdraws an import, which can then be sent again" {
  with_server(() => {
    (ann, rex) = (add_person("ann", "contributor"), add_person("rex", "reviewer"))
    sheet = sheet_of(["en,fever,Heat,everyday,equal,de,Fieber,Hitze,everyday"])
    _ = (upload(ann, sheet), pending_link(ann))
    expect rex.post("/imports/1/withdraw", "").text_at("code") == "not_author"
    expect ann.post("/imports/1/withdraw", "").int_at("changed") == 1

    again = upload(ann, sheet)
    expect again.int_at("senses_added") == 0 and again.int_at("links_added") == 1
    expect rex.post("/imports/1/approve", "").int_at("changed") == 0
    expect link_statuses() == ["withdrawn", "pending", "pending"]
  })
}

test "when an import is approved and withdrawn at once, all its links go the same way" {
  with_server(() => {
    people = [add_person("rex", "reviewer"), add_person("ann", "contributor")]
    (_, actions) = (upload(people[1], migraine_sheet()), ["approve", "withdraw"])
    changed =
      tasks.map_index(2, i => people[i].post("/imports/1/{actions[i]}", "").int_at("changed"))
    expect changed.sorted() == [0, 2]
    status = if changed[0] == 2 { "approved" } else { "withdrawn" }
    expect link_statuses() == [status, status]
  })
}

// ## Links whose senses were corrected

test "a corrected link is approved only with its current count of corrections" {
  with_server(() => {
    (ann, bob) = (add_person("ann", "contributor"), add_person("bob", "contributor"))
    rex = add_person("rex", "reviewer")
    (cold, rhume) = (enter_sense(ann, "en", "cold"), enter_sense(bob, "fr", "rhume"))
    proposed = propose(bob, rhume, "equal", cold)
    for _ in 0..2 { expect correct_term(ann, cold, "flu").status() == 200 }
    for query in ["", "?corrections=0", "?corrections=2"] {
      refused = rex.post("/links/1/approve{query}", "")
      expect refused.status() == 409 and refused.text_at("error").contains("read")
    }

    for count in ["-1", "x", "1.5", ""] {
      expect rex.post("/links/1/approve?corrections={count}", "").status() == 400
    }

    expect proposed.int_at("corrections") == 0
    link = rex.get("/links/1")
    expect link.int_at("corrections") == 1 and link.text_at("status") == "pending"

    _ = correct_term(ann, cold, "cold")
    expect rex.post("/links/1/approve?corrections=1", "").status() == 409
    expect rex.post("/links/1/approve?corrections=2", "").int_at("corrections") == 2
    best = rex.get("/translations?from=fr&term=rhume&to=en")
    expect best.text_at("items.0.candidates.0.sense.term") == "cold"
    expect best.text_at("items.0.candidates.0.verdict") == "exact"
  })
}

test "a correction from before a link was proposed doesn't count" {
  with_server(() => {
    (ann, rex) = (add_person("ann", "contributor"), add_person("rex", "reviewer"))
    (cough, toux) = (enter_sense(ann, "en", "coff"), enter_sense(ann, "fr", "toux"))
    expect correct_term(rex, cough, "cough").status() == 200
    expect propose(ann, cough, "equal", toux).int_at("corrections") == 0
    expect rex.post("/links/1/approve", "").status() == 200
  })
}

test "nobody approves a link whose words they changed, not even the admin" {
  with_server(() => {
    (ann, roy) = (add_person("ann", "contributor"), add_person("roy", "reviewer"))
    corrector = if each(true, false) { add_person("rex", "reviewer") } else { admin() }
    (rash, eruption) = (enter_sense(ann, "en", "rash"), enter_sense(ann, "fr", "éruptoin"))
    _ = propose(ann, rash, "equal", eruption)
    expect correct_term(corrector, eruption, "éruption").status() == 200
    for query in ["?corrections=1", ""] {
      expect corrector.post("/links/1/approve{query}", "").status() == 403
    }

    expect roy.post("/links/1/approve?corrections=1", "").status() == 200
  })
}

// Ann imports three links, and Rex corrects the sense that the first two share.
fn with_corrected_import(steps: fn(TestClient, TestClient)) {
  with_server(() => {
    (rex, roy) = (add_person("rex", "reviewer"), add_person("roy", "reviewer"))
    _ = upload(
      add_person("ann", "contributor"),
      sheet_of([
        "uk,гарячка,Жар,clinical,equal,en,fevr,Heat,clinical",
        "en,fevr,Heat,clinical,equal,so,qandho,Kulayl,clinical",
        "en,itch,A tickle,clinical,equal,fr,prurit,Démangeaison,clinical",
      ]),
    )

    expect correct_term(rex, 2, "fever").status() == 200
    steps(rex, roy)
  })
}

test "a corrected import is approved only with its current count of corrections" {
  with_corrected_import((_, roy) => {
    for query in ["", "?corrections=2"] {
      expect roy.post("/imports/1/approve{query}", "").status() == 409
    }

    expect roy.post("/imports/1/approve?corrections=-1", "").status() == 400
    expect link_statuses() == ["pending", "pending", "pending"]
    expect roy.get("/imports").int_at("items.0.corrections") == 1
    listed = roy.get("/imports/1/links")
    expect [0, 1, 2].map(i => listed.int_at("items.{i}.corrections")) == [1, 1, 0]
    expect roy.post("/imports/1/approve?corrections=1", "").int_at("changed") == 3
  })
}

test "approving an import leaves pending the links whose words the reviewer changed" {
  with_corrected_import((rex, roy) => {
    expect rex.post("/imports/1/approve", "").status() == 409
    expect rex.post("/imports/1/approve?corrections=1", "").int_at("changed") == 1
    expect link_statuses() == ["pending", "pending", "approved"]
    expect roy.post("/imports/1/approve?corrections=1", "").int_at("changed") == 2
  })
}

test "a mended sheet proposes a rejected link again, if its sense has changed since" {
  with_server(() => {
    (ann, rex) = (add_person("ann", "contributor"), add_person("rex", "reviewer"))
    sheet = sheet_of([
      "en,vomitting,Being sick,clinical,equal,fr,vomissement,Rejet,clinical",
      "es,embarazada,Encinta,clinical,equal,en,embarrassed,Ashamed,clinical",
    ])

    _ = upload(ann, sheet)
    expect rex.post("/imports/1/approve", "").int_at("changed") == 2
    for id in [1, 2] { expect rex.post("/links/{id}/reject", "").status() == 200 }
    expect correct_term(ann, 1, "vomiting").status() == 200

    mended = sheet.replace("vomitting", "vomiting")
    expect upload(ann, mended).body
      == `{"id":2,"senses_added":0,"links_added":1,"skipped":[{"row":3,"reason":"rejected"}],"lookalikes":[]}`
    added = ann.get("/links/3")
    expect added.text_at("status") == "pending" and added.int_at("corrections") == 0

    expect rex.post("/links/3/reject", "").status() == 200
    expect upload(ann, mended).json_at("skipped")
      == `[{"row":2,"reason":"rejected"},{"row":3,"reason":"rejected"}]`
  })
}

test "whoever changed a link's words can reject it, and approve a new link of the same pair" {
  with_server(() => {
    (ann, rex) = (add_person("ann", "contributor"), add_person("rex", "reviewer"))
    (cough, toux) = (enter_sense(ann, "en", "coff"), enter_sense(ann, "fr", "toux"))
    _ = propose(ann, cough, "equal", toux)
    expect correct_term(rex, cough, "cough").status() == 200
    rejected = rex.post("/links/1/reject", "")
    expect rejected.status() == 200 and rejected.int_at("corrections") == 1

    own = rex.post("/links/1/approve?corrections=1", "")
    expect own.status() == 403 and own.text_at("code") == "own_words"
    late = add_person("roy", "reviewer").post("/links/1/approve?corrections=7", "")
    expect late.status() == 409 and late.text_at("code") == "already_decided"

    expect propose(ann, cough, "equal", toux).int_at("corrections") == 0
    expect rex.post("/links/2/approve", "").status() == 200
  })
}

test "words that are changed and put back end a rejection, and count for its import" {
  with_server(() => {
    (ann, rex) = (add_person("ann", "contributor"), add_person("rex", "reviewer"))
    sheet = sheet_of(["es,embarazada,Encinta,clinical,equal,en,embarrassed,Ashamed,clinical"])
    _ = upload(ann, sheet)
    expect rex.post("/links/1/reject", "").status() == 200
    expect correct_term(ann, 2, "embarrassed").status() == 200
    expect upload(ann, sheet).json_at("skipped") == `[{"row":2,"reason":"rejected"}]`

    for term in ["pregnant", "embarrassed"] { expect correct_term(ann, 2, term).status() == 200 }
    again = upload(ann, sheet)
    expect again.int_at("senses_added") == 0 and again.int_at("links_added") == 1

    expect rex.get("/imports").json_at("items.0")
      == `{"id":1,"author_id":2,"pending":0,"corrections":2}`
    unread = rex.post("/imports/1/approve", "")
    expect unread.status() == 409 and unread.text_at("code") == "read_again"
    approved = rex.post("/imports/1/approve?corrections=2", "")
    expect approved.status() == 200 and approved.body == `{"changed":0}`
    expect rex.post("/imports/999/approve?corrections=x", "").status() == 400
    expect rex.post("/imports/999/approve", "").status() == 404
  })
}
