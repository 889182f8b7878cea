import keys
import tasks
import server/scenarios { Reply, TestClient, anonymous }
import server/test_db
import ./scene {
  add_person, admin, correct_term, enter_sense, propose, sheet_of, upload, with_server,
}

with scenarios
with Keys, keys.KeyChecks = scene.fake_keys()

// Ann, who is account 2, imports the English sense 1, the French sense 2, and link 1 between them.
fn with_typos(steps: fn(TestClient)) {
  with_server(() => {
    ann = add_person("ann", "contributor")
    row = "en,diarhea,Loose stools,clinical,equal,fr,diarrhée,Selles liquids,clinical"
    expect upload(ann, sheet_of([row])).status() == 201
    steps(ann)
  })
}

fn ids_found(term: Str) -> List<Int> {
  found = admin().get("/senses?term={term.percent_encode()}")
  List.filled_by(found.int_at("items.size"), i => found.int_at("items.{i}.id"))
}

fn with_pending(term: Str) -> Reply {
  admin().get("/translations?from=en&to=fr&term={term}&include_pending=true")
}

// Every stored sense, link and correction.
fn stored() -> List<List<Text?>> {
  test_db.rows("""
    select sense::text from sense union all select link::text from link
    union all select correction::text from correction order by 1
    """)
}

test "a corrected term is found in place of the typo" {
  with_typos(ann => {
    reply = correct_term(ann, 1, " diarrhea ")
    expect reply.status() == 200
    expect reply.body
      == `{"id":1,"language":"en","term":"diarrhea","definition":"Loose stools","register":"clinical","author_id":2,"is_retired":false}`
    expect ann.get("/senses/1").body == reply.body
    expect ids_found("DIARRHEA") == [1] and ids_found("diarhea") == []

    before = stored()
    again = correct_term(ann, 1, " diarrhea ")
    expect again.status() == 200 and again.body == reply.body and stored() == before
  })
}

test "a corrected sense keeps its author and its links, and the mended sheet adds nothing" {
  with_typos(ann => {
    link = ann.get("/links/1").body
    _ = correct_term(ann, 1, "diarrhea")
    french =
      add_person("rex", "reviewer").post("/senses/2/correct", `{"definition":"Selles liquides"}`)
    expect french.text_at("term") == "diarrhée" and french.int_at("author_id") == 2
    expect ids_found("diarrhée") == [2]
    expect ann.get("/links/1").body == link.replace(`"corrections":0`, `"corrections":2`)

    listed = ann.get("/imports/1/links")
    expect listed.int_at("items.size") == 1 and listed.int_at("items.0.id") == 1
    expect listed.text_at("items.0.status") == "pending"
    expect listed.text_at("items.0.from.term") == "diarrhea"
    expect listed.text_at("items.0.to.definition") == "Selles liquides"

    answer = with_pending("diarrhea")
    expect answer.json_at("items.0.candidates.0.sense") == french.body
    expect answer.text_at("items.0.candidates.0.verdict") == "unconfirmed"
    expect with_pending("diarhea").int_at("items.size") == 0

    row = "en,diarrhea,Loose stools,clinical,equal,fr,diarrhée,Selles liquides,clinical"
    expect upload(ann, sheet_of([row])).body
      == `{"id":2,"senses_added":0,"links_added":0,"skipped":[{"row":2,"reason":"duplicate"}],"lookalikes":[]}`
  })
}

test "a sheet that still has a corrected typo adds it again, with no warning" {
  with_server(() => {
    ann = add_person("ann", "contributor")
    sheet = sheet_of(["en,nausia,Feeling sick,clinical,equal,fr,nausée,Mal au cœur,clinical"])
    _ = upload(ann, sheet)
    expect correct_term(ann, 1, "nausea").status() == 200
    expect upload(ann, sheet).body
      == `{"id":2,"senses_added":1,"links_added":1,"skipped":[],"lookalikes":[]}`
    expect upload(ann, sheet.replace("nausia", "nausea")).body
      == `{"id":3,"senses_added":0,"links_added":0,"skipped":[{"row":2,"reason":"duplicate"}],"lookalikes":[]}`
  })
}

test "a correction that's refused says why, and changes nothing" {
  with_typos(ann => {
    (bob, ida, before) = (add_person("bob", "contributor"), add_person("ida", "reader"), stored())
    expect correct_term(anonymous(), 1, "diarrhoea").status() == 401
    expect correct_term(ida, 1, "diarrhoea").status() == 403
    for term in ["diarrhoea", "diarhea", ""] {
      refused = correct_term(bob, 1, term)
      expect refused.status() == 403
      expect refused.text_at("error") == "only its author or a reviewer may correct a sense"
    }

    for (body, why) in [
      (`{}`, "a term, a definition or both"),
      (`{"term":"   "}`, "1 to 200 characters"),
      ("\{\"term\":\"{"a".repeat(201)}\"}", "1 to 200 characters"),
      ("\{\"definition\":\"{"a".repeat(1001)}\"}", "1 to 1000 characters"),
      (`{"term":"diarrhoea","language":"en-GB"}`, "language"),
      (`{"term":"diarrhoea","definition":""}`, "1 to 1000 characters"),
      (`{"term":"diarrhoea","definition":null}`, "definition"),
    ] {
      refused = ann.post("/senses/1/correct", body)
      expect refused.status() == 400 and refused.text_at("error").contains(why)
    }

    expect correct_term(ann, 999_999, "diarrhoea").status() == 404
    expect stored() == before
  })
}

test "a sense that ends up worded like another stays apart" {
  with_typos(ann => {
    _ = correct_term(ann, 1, "diarrhea")
    bob = add_person("bob", "contributor")
    entered = `{"language":"en","term":"diarrea","definition":"Lose stools","register":"clinical"}`
    expect bob.post("/senses", entered).int_at("id") == 3
    both = bob.post("/senses/3/correct", `{"term":"diarrhea","definition":" Loose stools "}`)
    expect both.text_at("term") == "diarrhea" and both.text_at("definition") == "Loose stools"

    expect ids_found("diarrhea") == [1, 3]
    answers = with_pending("diarrhea")
    expect answers.text_at("items.0.candidates.0.sense.term") == "diarrhée"
    expect answers.int_at("items.1.source.id") == 3 and answers.int_at("items.1.total") == 0
  })
}

test "a correction is done once under its key, and never to a retired sense" {
  with_server(() => {
    bob = add_person("bob", "contributor")
    (id, keyed) = (enter_sense(bob, "en", "diarrhea"), bob.with_header("idempotency-key", "k"))
    first = correct_term(keyed, id, "runs")
    expect first.text_at("term") == "runs" and correct_term(bob, id, "the runs").status() == 200
    repeated = correct_term(keyed, id, "runs")
    expect repeated.status() == 200 and repeated.body == first.body
    expect correct_term(keyed, id, "trots").text_at("code") == "key_reused"
    expect bob.get("/senses/{id}").text_at("term") == "the runs"

    expect bob.post("/senses/{id}/retire", "").status() == 200
    before = stored()
    for term in ["trots", "the runs"] {
      refused = correct_term(bob, id, term)
      expect refused.status() == 409 and refused.text_at("code") == "retired"
    }

    expect stored() == before
  })
}

test "neither end of an approved link is reworded, until that link is rejected" {
  with_typos(ann => {
    rex = add_person("rex", "reviewer")
    _ = propose(ann, 1, "equal", enter_sense(ann, "de", "Durchfall"))
    expect rex.post("/links/1/approve", "").status() == 200
    before = stored()
    for caller in [ann, rex, admin()] {
      for id in [1, 2] {
        for body in [`{"term":"Diarhea"}`, `{"definition":"Hard stools"}`] {
          refused = caller.post("/senses/{id}/correct", body)
          expect refused.status() == 409 and refused.text_at("error").contains("approved link")
        }
      }
    }

    expect correct_term(ann, 1, " diarhea ").status() == 200 and stored() == before
    expect correct_term(ann, 3, "Diarrhö").status() == 200

    expect rex.post("/links/1/reject", "").status() == 200
    expect correct_term(ann, 1, "diarrhea").status() == 200
    expect propose(ann, 1, "equal", 2).text_at("status") == "pending"
  })
}

// ## At the same moment

// Gets `path` from a slow database. Over a test's runs, `change` falls between each two of the
// server's statements. The reply has to be the one from before it or the one from after.
fn check_read_during(path: Str, change: sql.Statement) {
  before = admin().get(path).body
  step = each(0..=24)
  with db.Pool = db.new_pool(), db.Db = test_db.of_scene() {
    _ = db.one<Int>("select 1")  // This opens the test's own connection.
    scenarios.set_peer("sql", :slow(5ms))
    (_, during) = tasks.all(
      () => {
        _ = tasks.sleep(5ms * step)
        db.execute(change)
      },
      () => {
        _ = tasks.sleep(40ms)  // The change takes 35 ms.
        admin().get(path).body
      },
    )

    after = admin().get(path).body
    expect before != after and (during == before or during == after)

    // The steps span the whole read.
    if step == 0 { expect during == after }
    if step == 24 { expect during == before }
  }
}

const lookups: List<Text> = [
  "/senses/1/translations?to=fr", "/translations?from=en&term=diarhea&to=fr",
]

test "a translation never shows an approved link with a word that was corrected since" {
  with_typos(_ => {
    expect admin().post("/links/1/approve", "").status() == 200
    check_read_during(each(lookups), """
      with rejected as (update link set status = 'rejected', rejected_by = 1),
        recorded as (insert into correction values (1, 2, 'diarrhée', 'Selles liquids'))
      update sense set term = 'toux', term_key = 'toux' where id = 2
      """)
  })
}

test "a translation never mixes its source's old words with a later link" {
  with_typos(_ => {
    check_read_during(
      "{each(lookups)}&include_pending=true",
      """
        with withdrawn as (update link set status = 'withdrawn'),
          recorded as (insert into correction values (1, 1, 'diarhea', 'Loose stools'))
        update sense set term = 'cough', term_key = 'cough' where id = 1
        """,
    )
  })
}

fn first_term() -> List<List<Text?>> { test_db.rows("select term from sense where id = 1") }

test "once an approval is answered, a correction that was under way changes nothing" {
  with_typos(ann => {
    step = each(0..=16)
    scenarios.set_peer("sql", :slow(5ms))
    (approved_term, status) = tasks.all(
      () => {
        _ = tasks.sleep(5ms * step)
        if admin().post("/links/1/approve", "").status() != 200 {
          expect admin().post("/links/1/approve?corrections=1", "").status() == 200
        }

        first_term()
      },
      () => {
        _ = tasks.sleep(30ms)
        correct_term(ann, 1, "cough").status()
      },
    )

    expect first_term() == approved_term
    expect status == if ids_found("cough") == [1] { 200 } else { 409 }

    // The steps span the whole correction.
    if step == 0 { expect status == 409 }
    if step == 16 { expect status == 200 }
  })
}

test "of an approval and a correction at the same moment, only one goes through" {
  with_typos(ann => {
    (path, step) = (each("/links/1", "/imports/1"), each(0..=20))
    scenarios.set_peer("sql", :slow(5ms))
    statuses = tasks.all(
      () => {
        _ = tasks.sleep(5ms * step)
        admin().post("{path}/approve", "").status()
      },
      () => {
        _ = tasks.sleep(50ms)
        correct_term(ann, 1, "cough").status()
      },
    )

    outcome =
      (statuses, ann.get("/links/1").text_at("status"), ann.get("/senses/1").text_at("term"))
    is_approved = outcome == ((200, 409), "approved", "diarhea")
    is_corrected = outcome == ((409, 200), "pending", "cough")
    expect is_approved or is_corrected

    // The steps span the whole correction.
    if step == 0 { expect is_approved }
    if step == 20 { expect is_corrected }
  })
}

test "corrections at the same moment are all kept, and one term wins" {
  with_typos(ann => {
    rex = add_person("rex", "reviewer")
    sent: List<(Int, Text)> = [
      (1, `{"term":"diarrhea"}`),
      (1, `{"term":"diarrhoea"}`),
      (1, `{"definition":"Watery stools"}`),
      (2, `{"definition":"Selles liquides"}`),
    ]

    people = [copy ann, rex]
    statuses = tasks.map_index(sent.size, i => {
      people[i % 2].post("/senses/{sent[i].0}/correct", sent[i].1).status()
    })

    expect statuses == [200, 200, 200, 200]
    expect ann.get("/senses/1").text_at("definition") == "Watery stools"
    expect ann.get("/senses/2").text_at("definition") == "Selles liquides"
    shown = ann.get("/senses/1").text_at("term")
    expect ids_found(shown) == [1] and ids_found("diarrhea") + ids_found("diarrhoea") == [1]
  })
}

test "whatever fails, a correction is saved whole and once" {
  with_typos(plain => {
    ann = plain.with_header("idempotency-key", "k")
    var is_acknowledged = false
    simulate(() => is_acknowledged = correct_term(ann, 1, "diarrhea").end is :status(200))
    saved: Sql = "select concat_ws(' ', term, term_key, (select count(*) from correction)) from sense where id = 1"
    whole: List<List<Text?>> = [[some("diarrhea diarrhea 1")]]
    expect test_db.rows(saved) == whole
      or (not is_acknowledged and test_db.rows(saved) == [[some("diarhea diarhea 0")]])

    expect scenarios.becomes_true(5m, () => correct_term(ann, 1, "diarrhea").end is :status(200))
    expect test_db.rows(saved) == whole
  })
}
