// Compares the server with the plain model of imports, corrections and reviews, on random
// histories. There are few words, so that rows often meet each other.
import json
import keys
import random { Rng }
import server/scenarios { Reply, TestClient }
import server/test_db
import ./history_model { Answer, Glossary, Line, Side, Word, after_upload }
import ./scene { add_person, admin, propose, upload, with_server }

with scenarios
with Keys, keys.KeyChecks = scene.fake_keys()

// The name is the one that the model knows them by.
data Person { name: Text, client: TestClient }

fn pick(edit rng: Rng, choices: [Str]) -> Text { choices[rng.below(choices.size)] }

fn any_word(edit rng: Rng) -> Word {
  Word {
    language: pick(edit rng, ["en", "en", "en", "de"]),
    term: pick(edit rng, ["cold", "cold", "cold", "cold", "Cold", "Cold", "cols"]),
    definition: pick(edit rng, ["Chill", "Virus"]),
    register: pick(edit rng, ["everyday", "everyday", "clinical"]),
  }
}

fn any_side(edit rng: Rng, glossary: Glossary) -> Side {
  id = if rng.below(4) == 0 { rng.below(glossary.senses.size + 2) } else { 0 }
  Side { id, word: any_word(edit rng) }
}

fn Side.cells(self) -> Text {
  id = if @id == 0 { "" } else { "{@id}" }
  "{id},{@word.language},{@word.term},{@word.definition},{@word.register}"
}

fn check_upload(edit glossary: Glossary, ann: TestClient, lines: [Line], is_dry_run: Bool) {
  header = ["from", "to"]
    .map(side => "{side}_id,{side}_language,{side}_term,{side}_definition,{side}_register")
    .join(",relation,")
  rows = lines.map(line => "{line.from.cells()},{line.relation},{line.to.cells()}")
  reply = upload(ann, "{header}\n{rows.join("\n")}", is_dry_run)
  (body, expected) = (json.parse(reply.body), after_upload(glossary, lines))
  if not expected.faulty.is_empty() {
    expect reply.status() == 422
    expect body.at("errors").items().map(one => one.at("row").int()) == expected.faulty
    return
  }

  expect reply.status() == if is_dry_run { 200 } else { 201 }
  expect reply.int_at("senses_added") == expected.glossary.senses.size - glossary.senses.size
  expect reply.int_at("links_added") == expected.glossary.links.size - glossary.links.size
  expect body.at("skipped").items().map(one => "{one.at("row").int()} {one.at("reason").text()}")
    == expected.skipped
  expect expected.lookalikes == body.at("lookalikes").items().map(one => {
    ids = one.at("senses").items().map(sense => sense.at("id").int())
    earlier = one.at("rows").items().map(row => row.int())
    "{one.at("row").int()} {one.at("side").text()} {ids} {earlier}"
  })

  if not is_dry_run { glossary = expected.glossary }
}

// The count that a reviewer gives is often the current one, and may be any other.
fn any_count(edit rng: Rng, current: Int) -> Int {
  if rng.below(2) == 0 { current } else { rng.below(current + 2) }
}

fn approve(by: Person, path: Str, count: Int) -> Reply {
  by.client.post(
    if count == 0 { "{path}/approve" } else { "{path}/approve?corrections={count}" },
    "",
  )
}

// `field` has the number that a call shows if it's done.
fn expect_answer(reply: Reply, field: Str, answer: Answer) {
  match answer {
    :done(number) => expect reply.int_at(field) == number
    :refused(status) => expect reply.status() == status
  }
}

fn check_import_approval(edit glossary: Glossary, by: Person, id: Int, count: Int) {
  reply = approve(by, "/imports/{id}", count)
  expect_answer(reply, "changed", glossary.approve_import(by.name, id, count))
}

// A proposal that's refused uses up an id, so a link's can't be told from its place.
fn link_path(at: Int) -> Text {
  "/links/{admin().get("/links?limit=100").int_at("items.{at}.id")}"
}

fn check_approval(edit glossary: Glossary, by: Person, at: Int, count: Int) {
  reply = approve(by, link_path(at), count)
  expect_answer(reply, "corrections", glossary.approve(by.name, at, count))
}

fn check_rejection(edit glossary: Glossary, at: Int) {
  reply = admin().post("{link_path(at)}/reject", "")
  expect_answer(reply, "corrections", glossary.reject(at))
}

fn check_correction(edit rng: Rng, edit glossary: Glossary, by: Person) {
  (id, new, fields) = (1 + rng.below(glossary.senses.size), any_word(edit rng), rng.below(3))
  var word = copy glossary.senses[id - 1].word, body = json.object()
  if fields != 0 {
    word.term = new.term
    body = body.put("term", " {new.term}")
  }

  if fields != 1 {
    word.definition = new.definition
    body = body.put("definition", "{new.definition} ")
  }

  reply = by.client.post("/senses/{id}/correct", body.finish())
  expect reply.status() == glossary.correct(by.name, id, word)
}

fn check_retirement(edit glossary: Glossary, ann: TestClient, id: Int) {
  expect ann.post("/senses/{id}/retire", "").status() == glossary.retire(id)
}

fn check_lookup(glossary: Glossary, word: Word) {
  found = json.parse(admin().get("/senses?language={word.language}&term={word.term}").body)
  expect found.at("items").items().map(sense => sense.at("id").int())
    == glossary.ids_where(other => other.is_spelled_like(word))
}

fn check_counts(glossary: Glossary) {
  links = json.parse(admin().get("/links?limit=100").body)
  expect links.at("items")
      .items()
      .map(one => (one.at("status").text(), one.at("corrections").int()))
    == glossary.links.map(link => (copy link.status, link.correctors.size))
  imports = json.parse(admin().get("/imports?limit=100").body)
  expect imports.at("items").items().map(one => one.at("corrections").int())
    == glossary.imports.map(one => one.corrections)
}

fn add_sense(edit glossary: Glossary, ann: TestClient, word: Word) {
  body = json.object()
    .put("language", word.language)
    .put("term", word.term)
    .put("definition", word.definition)
    .put("register", word.register)
  expect ann.post("/senses", body.finish()).status() == 201
  glossary.add_sense(word)
}

fn take_step(edit rng: Rng, edit glossary: Glossary, ann: TestClient) {
  match rng.below(12) {
    0 => add_sense(edit glossary, ann, any_word(edit rng))
    1 if glossary.senses.size > 0 =>
      check_retirement(edit glossary, ann, 1 + rng.below(glossary.senses.size))
    2 | 3 if glossary.links.size > 0 =>
      check_rejection(edit glossary, rng.below(glossary.links.size))
    4 if glossary.imports.size > 0 => {
      (by, at) = (Person { name: "admin", client: admin() }, rng.below(glossary.imports.size))
      check_import_approval(edit glossary, by, at + 1, glossary.imports[at].corrections)
    }
    5 if glossary.imports.size > 0 => {
      id = 1 + rng.below(glossary.imports.size)
      expect_answer(ann.post("/imports/{id}/withdraw", ""), "changed", glossary.withdraw_import(id))
    }
    else => {
      var lines = List<Line>()
      for _ in 0..=rng.below(3) {
        relation = pick(edit rng, ["equal", "equal", "broader", "narrower"])
        lines.push(Line {
          from: any_side(edit rng, glossary),
          relation,
          to: any_side(edit rng, glossary),
        })
      }

      check_upload(edit glossary, ann, lines, is_dry_run: rng.below(4) == 0)
    }
  }
}

test "imports and corrections agree with a plain model" {
  set_time_limit(2m)
  var rng = random.new(each(0..12))
  with_server(() => {
    var glossary = Glossary {}
    ann = add_person("ann", "contributor")
    for _ in 0..80 {
      take_step(edit rng, edit glossary, ann)
      if glossary.senses.size > 0 and rng.below(4) == 0 {
        check_correction(edit rng, edit glossary, Person { name: "ann", client: ann })
        check_lookup(glossary, any_word(edit rng))
      }
    }

    senses = test_db.rows(
      "select concat_ws(' ', language, term, definition, register) from sense order by id"
    )
    expect senses.filter_map(row => copy row[0]) == glossary.senses.map(one => {
      "{one.word.language} {one.word.term} {one.word.definition} {one.word.register}"
    })

    links = test_db.rows(
      "select concat_ws(' ', from_id, relation, to_id, status, import_id) from link order by id"
    )
    expect links.filter_map(row => copy row[0]) == glossary.links.map(link => {
      "{link.from} {link.relation} {link.to} {link.status} {link.import_id else panic("it was imported")}"
    })

    check_counts(glossary)
  })
}

// Two of the senses, named by their ids.
fn any_pair(edit rng: Rng, glossary: Glossary) -> Line {
  from = rng.below(glossary.senses.size)
  to = (from + 1 + rng.below(glossary.senses.size - 1)) % glossary.senses.size
  Line {
    from: Side { id: from + 1, word: glossary.senses[from].word },
    relation: "equal",
    to: Side { id: to + 1, word: glossary.senses[to].word },
  }
}

fn check_proposal(edit glossary: Glossary, by: Person, from: Int, to: Int) {
  reply = propose(by.client, from, "equal", to)
  expect_answer(reply, "corrections", glossary.propose(by.name, from, to))
}

// One of the last few places, since the older links have mostly been decided.
fn any_recent(edit rng: Rng, size: Int) -> Int { size - 1 - rng.below(min(size, 4)) }

fn take_review_step(edit rng: Rng, edit glossary: Glossary, ann: TestClient, by: Person) {
  match rng.below(12) {
    0..=2 => check_correction(edit rng, edit glossary, by)
    3 | 4 if glossary.links.size > 0 => {
      at = any_recent(edit rng, glossary.links.size)
      check_approval(edit glossary, by, at, any_count(edit rng, glossary.links[at].correctors.size))
    }
    5 | 6 if glossary.imports.size > 0 => {
      id = 1 + any_recent(edit rng, glossary.imports.size)
      check_import_approval(
        edit glossary,
        by,
        id,
        any_count(edit rng, glossary.imports[id - 1].corrections),
      )
    }
    7 | 8 if glossary.links.size > 0 =>
      check_rejection(edit glossary, any_recent(edit rng, glossary.links.size))
    9 => {
      pair = any_pair(edit rng, glossary)
      check_proposal(edit glossary, by, pair.from.id, pair.to.id)
    }
    else => {
      lines = [any_pair(edit rng, glossary), any_pair(edit rng, glossary)]
      check_upload(edit glossary, ann, lines, is_dry_run: false)
    }
  }
}

// With only five senses, a link's words often change between its proposal and its review.
test "reviews among corrections agree with a plain model" {
  set_time_limit(2m)
  var rng = random.new(each(0..10))
  with_server(() => {
    var glossary = Glossary {}
    ann = add_person("ann", "contributor")
    people = [
      Person { name: "ann", client: ann },
      Person { name: "rex", client: add_person("rex", "reviewer") },
      Person { name: "roy", client: add_person("roy", "reviewer") },
      Person { name: "admin", client: admin() },
    ]

    for _ in 0..5 { add_sense(edit glossary, ann, any_word(edit rng)) }
    for _ in 0..80 {
      take_review_step(edit rng, edit glossary, ann, people[rng.below(people.size)])
    }

    check_counts(glossary)
  })
}

// Sense 1 is named by its id, beside each definition. The other sense is stored, retired, or added
// by an earlier row, the same row or a later one.
test "a definition beside an id agrees with a plain model, wherever the other sense comes from" {
  with_server(() => {
    var glossary = Glossary {}
    ann = add_person("ann", "contributor")
    chill = Word { language: "en", term: "cold", definition: "Chill", register: "everyday" }
    kalt = Word { ..copy chill, language: "de", term: "kalt" }
    for word in [chill, kalt] { add_sense(edit glossary, ann, word) }

    (language, term) = each(("en", "Cold"), ("en", "cols"), ("de", "cold"))
    other = Word { language, term, definition: each("Chill", "Virus"), register: "clinical" }
    adding = Line {
      from: Side { id: 2, word: kalt },
      relation: "equal",
      to: Side { id: 0, word: other },
    }

    naming = ["Chill", "Virus", "virus"].map(definition => {
      Line { ..copy adding, to: Side { id: 1, word: Word { ..copy chill, definition } } }
    })

    for line in naming {
      same_row = Line { ..copy line, from: adding.to }
      sheets: List<List<Line>> = [[adding, line], [same_row], [line, adding]]
      for lines in sheets { check_upload(edit glossary, ann, lines, is_dry_run: true) }
    }

    add_sense(edit glossary, ann, other)
    check_upload(edit glossary, ann, naming, is_dry_run: true)
    check_retirement(edit glossary, ann, 3)
    check_upload(edit glossary, ann, naming, is_dry_run: true)
  })
}

// These sheets are long enough for more than five rows to add one spelling, often twice in a row.
test "the lookalikes of long sheets agree with a plain model" {
  var rng = random.new(each(0..4))
  with_server(() => {
    var glossary = Glossary {}
    ann = add_person("ann", "contributor")
    for sheet in 0..3 {
      var lines = List<Line>()
      for row in 0..15 {
        from = Word { ..any_word(edit rng), definition: "From {sheet} {row}" }
        to = Word { ..any_word(edit rng), definition: "To {rng.below(9)}" }
        lines.push(Line {
          from: Side { id: 0, word: from },
          relation: "equal",
          to: Side { id: 0, word: to },
        })
      }

      check_upload(edit glossary, ann, lines, is_dry_run: false)
    }
  })
}
