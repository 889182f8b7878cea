import keys
import tasks
import server/scenarios { Reply }
import server/test_db
import ./scene { add_person, admin, migraine_sheet, sheet_of, with_server }

with scenarios
with Keys, keys.KeyChecks = scene.fake_keys()

// The numbers of senses, links and imports.
fn counts() -> List<Text> {
  test_db.rows("""
    select (select count(*) from sense), (select count(*) from link), (select count(*) from import)
    """)[0]
    .filter_map(count => copy count)
}

fn added(reply: Reply) -> (Int, Int) { (reply.int_at("senses_added"), reply.int_at("links_added")) }

fn faulty_rows(reply: Reply) -> List<Int> {
  expect reply.status() == 422
  List.filled_by(reply.int_at("errors.size"), i => reply.int_at("errors.{i}.row"))
}

test "a dry run stores nothing, and the real run adds what it said, for review" {
  with_server(() => {
    ann = add_person("ann", "contributor")
    figures =
      `"senses_added":3,"links_added":2,"skipped":[{"row":4,"reason":"duplicate"}],"lookalikes":[]`
    tried = scene.upload(ann, migraine_sheet(), is_dry_run: true)
    expect tried.status() == 200 and tried.body == "\{{figures}}"
    expect counts() == ["0", "0", "0"]

    done = scene.upload(ann, "\u{feff}" + migraine_sheet().replace("\n", "\r\n"))
    expect done.status() == 201 and done.body == "\{\"id\":1,{figures}}"
    expect ann.get("/links/2").body
      == `{"id":2,"from_id":2,"to_id":3,"relation":"broader","status":"pending","author_id":2,"corrections":0}`

    path = "/translations?from=uk&to=so&term={"мігрень".percent_encode()}"
    expect ann.get(path).int_at("items.0.total") == 0
    pending = ann.get("{path}&include_pending=true")
    expect pending.text_at("items.0.candidates.0.sense.term") == "madax xanuun"
    expect pending.text_at("items.0.candidates.0.verdict") == "broader"

    again = scene.upload(ann, migraine_sheet())
    expect again.status() == 201 and added(again) == (0, 0)
    expect again.json_at("skipped")
      == `[{"row":2,"reason":"duplicate"},{"row":3,"reason":"duplicate"},{"row":4,"reason":"duplicate"}]`
    expect counts() == ["3", "2", "2"]
  })
}

test "uploads at the same moment add no more than one does" {
  with_server(() => {
    people = [add_person("ann", "contributor"), add_person("bo", "contributor")]
    replies = tasks.map_index(3, i => scene.upload(people[i % 2], migraine_sheet()))
    expect replies.map(reply => added(reply)).sorted() == [(0, 0), (0, 0), (3, 2)]
    expect counts() == ["3", "2", "3"]
  })
}

test "an upload that's repeated under its key gets the first reply" {
  with_server(() => {
    plain = add_person("ann", "contributor")
    ann = plain.with_header("idempotency-key", "monday")
    _ = scene.enter_sense(plain, "en", "migraine")
    expect scene.upload(ann, "relation\nequal").status() == 422
    expect scene.upload(ann, migraine_sheet(), is_dry_run: true).status() == 200

    replies = tasks.map_index(2, _ => scene.upload(ann, migraine_sheet()))
    expect replies[0].status() == 201 and replies[0].int_at("lookalikes.size") == 1
    expect replies[1].status() == 201 and replies[1].body == replies[0].body
    expect plain.post("/senses/1/retire", "").status() == 200
    expect scene.upload(ann, migraine_sheet()).body == replies[0].body

    expect scene.upload(ann, sheet_of([])).text_at("code") == "key_reused"
    expect ann.post("/senses", scene.sense_body("en", "flu")).text_at("code") == "key_reused"
    expect counts() == ["4", "2", "1"]
  })
}

test "a repeated upload shows its lookalikes as they were worded the first time" {
  with_server(() => {
    plain = add_person("ann", "contributor")
    ann = plain.with_header("idempotency-key", "monday")
    for term in ["migraine", "migrane", "Migraine"] { _ = scene.enter_sense(plain, "en", term) }
    _ = scene.correct_term(plain, 2, "MIGRAINE")
    first = scene.upload(ann, migraine_sheet())
    expect [0, 1, 2].map(i => first.text_at("lookalikes.0.senses.{i}.term"))
      == ["migraine", "MIGRAINE", "Migraine"]

    for (id, body) in [
      (1, `{"definition":"A bad headache"}`),
      (2, `{"term":"megrim"}`),
      (1, `{"term":"hemicrania","definition":"Pain in half the head"}`),
    ] {
      expect plain.post("/senses/{id}/correct", body).status() == 200
      expect scene.upload(ann, migraine_sheet()).body == first.body
    }
  })
}

test "whatever fails, an import is stored whole or not at all" {
  with_server(() => {
    ann = add_person("ann", "contributor").with_header("idempotency-key", "monday")
    var is_acknowledged = false
    simulate(() => is_acknowledged = scene.upload(ann, migraine_sheet()).end is :status(201))
    expect counts() == ["3", "2", "1"] or (not is_acknowledged and counts() == ["0", "0", "0"])

    expect scenarios.becomes_true(5m, () => scene.upload(ann, migraine_sheet()).end is :status(201))
    expect counts() == ["3", "2", "1"]
  })
}

test "every faulty row is listed, and nothing is stored" {
  with_server(() => {
    ann = add_person("ann", "contributor")
    for _ in 0..2 { _ = scene.enter_sense(ann, "en", "rash") }
    (fever, fieber) = ("en,fever,Heat,everyday", "de,Fieber,Hitze,everyday")
    sheet = sheet_of([
      "{fever},equal,{fieber}",
      "",
      "{fever},equal,fr,fièvre,Chaleur,slang",
      "{fever},broader,{fieber}",
      "es,tos,Ruido,everyday,equal,es,tos,Ruido,everyday",
      "en,rash,What en means by it,clinical,equal,{fieber}",
    ])

    (tried, sent) = (scene.upload(ann, sheet, is_dry_run: true), scene.upload(ann, sheet))
    expect faulty_rows(sent) == [4, 5, 6, 7] and tried.status() == 422 and tried.body == sent.body
    expect sent.text_at("errors.0.error") == "to_register must be everyday or clinical"
    expect counts() == ["2", "0", "0"]

    many = scene.upload(ann, "from_id,relation,to_id\n" + "1,equal,9\n1,same,2\n".repeat(60))
    expect faulty_rows(many) == List.filled_by(100, i => i + 2)
  })
}

test "a retired sense can't be named by its id, and its wording adds a new one" {
  with_server(() => {
    ann = add_person("ann", "contributor")
    _ = (scene.enter_sense(ann, "en", "rash"), scene.enter_sense(ann, "de", "Ausschlag"))
    _ = ann.post("/senses/2/retire", "")
    expect faulty_rows(scene.upload(ann, "from_id,relation,to_id\n1,equal,2")) == [2]
    row = "en,rash,What en means by it,clinical,equal,de,Ausschlag,What de means by it,clinical"
    expect added(scene.upload(ann, sheet_of([row]))) == (1, 1)
    expect ann.get("/links/1").int_at("to_id") == 3
  })
}

test "a row is faulty if its id is one meaning of a word, and its definition is another's" {
  with_server(() => {
    (ann, bob) = (add_person("ann", "contributor"), add_person("bob", "contributor"))
    for definition in ["Fluid from a wound", "Release from hospital"] {
      _ = ann.post(
        "/senses",
        scene.sense_body("en", "discharge").replace("What en means by it", definition),
      )
    }

    header =
      "from_language,from_term,from_definition,from_register,relation,to_id,to_term,to_definition"
    alta = "{header}\nes,alta,Salida del hospital,clinical,equal"
    for term in ["discharge", ""] {
      expect faulty_rows(scene.upload(bob, "{alta},1,{term},Release from hospital")) == [2]
    }

    expect counts() == ["2", "0", "0"]
    for cells in [
      "2,,Release from hospital",
      "1,,Fluid that leaks from a wound",
      "1,,",
      "1,,\u{0}",
    ] {
      tried = scene.upload(bob, "{alta},{cells}", is_dry_run: true)
      expect tried.status() == 200 and added(tried) == (1, 1)
    }
  })
}

test "an upload is refused for its sender, its form or its size" {
  with_server(() => {
    ann = add_person("ann", "contributor")
    expect scene.upload(add_person("ida", "reader"), migraine_sheet(), each(false, true)).status()
      == 403
    expect scene.upload(ann, "relation,notes\n").status() == 400
    expect scene.upload(ann, "relation\n\"equal").status() == 400
    expect ann.call_with_bytes("POST", "/imports", concat(["to_term\n", [0xe9]])).status() == 400
    expect ann.post("/imports?dry_run=maybe", migraine_sheet(), :text).status() == 400
    expect scene.upload(ann, "relation\n" + "equal\n".repeat(5001)).status() == 413
    expect counts() == ["0", "0", "0"]

    header_alone = scene.upload(ann, sheet_of([]))
    expect header_alone.status() == 201 and added(header_alone) == (0, 0)
  })
}
