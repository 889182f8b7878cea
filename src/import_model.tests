// Compares the server with a plain model of imports, corrections and reviews, which is written from
// the tickets' words and shares no code with it. There are few words, so that rows often meet each
// other.
import json
import keys
import random { Rng }
import server/scenarios { TestClient }
import server/test_db
import ./scene { add_person, admin, propose, upload, with_server }

with scenarios
with Keys, keys.KeyChecks = scene.fake_keys()

// A sense's or an import's id is one more than its place.
data Word { language: Text, term: Text, definition: Text, register: Text }
data Meaning { word: Word, is_retired: Bool = false }

data Tie {
  from: Int,
  relation: Text,
  to: Int,
  status: Text = "pending",
  author: Text = "ann",
  import_id: Int?,
  correctors: List<Text> = [],   // Who made each change to its senses, since it was proposed.
  is_as_rejected: Bool = false,  // It's rejected, and neither sense has changed since.
}

data Batch { corrections: Int = 0 }
data Book { senses: List<Meaning> = [], links: List<Tie> = [], imports: List<Batch> = [] }

// Ann is the only contributor, and the author of every sense and import.
data Person { name: Text, client: TestClient }

// The side has no id if this is 0.
data Half { id: Int, word: Word }
data Line { from: Half, relation: Text, to: Half }

data Expected {
  book: Book,
  faulty: List<Int> = [],
  skipped: List<Text> = [],
  lookalikes: List<Text> = [],
  added: List<(Int, Word)> = [],  // Each new sense, with its row.
}

fn Word.is_spelled_like(self, other: Word) -> Bool {
  @language == other.language and @term.lower_ascii() == other.term.lower_ascii()
}

fn Book.ids_where(self, fits: fn(Word) -> Bool) -> List<Int> {
  List
    .filled_by(@senses.size, i => i + 1)
    .filter(id => not @senses[id - 1].is_retired and fits(@senses[id - 1].word))
}

// Returns none if the side is faulty. `before` is the book before the import, and `above` the book
// before this row.
fn Expected.sense(edit self, before: Book, above: Book, half: Half, row: Int, side: Str) -> Int? {
  alike = before.ids_where(word => word.is_spelled_like(half.word))
  if half.id != 0 {
    meant = above.ids_where(
      word => word.is_spelled_like(half.word) and word.definition == half.word.definition
    )
    return if alike.has(half.id) and (meant.is_empty() or meant.has(half.id)) {
      half.id
    } else {
      none
    }
  }

  same = @book.ids_where(word => word == half.word)
  if not same.is_empty() {
    return if same.size == 1 { same[0] } else { none }
  }

  @book.senses.push(Meaning { word: half.word })
  rows = List.filled_by(row, i => i).filter(earlier => {
    @added.any(one => one.0 == earlier and one.1.is_spelled_like(half.word))
  })

  if not alike.is_empty() or not rows.is_empty() {
    @lookalikes.push("{row} {side} {alike.first_items(5)} {rows.first_items(5)}")
  }

  @added.push((row, copy half.word))
  @book.senses.size
}

fn Tie.says(self, from: Int, relation: Str, to: Int) -> Bool {
  if @from == from and @to == to { return @relation == relation }
  @from == to
    and @to == from
    and "{@relation} {relation}" is "equal equal" | "broader narrower" | "narrower broader"
}

// Returns none if the row is faulty.
fn after_line(before: Book, so_far: Expected, row: Int, line: Line) -> Expected? {
  var next = copy so_far
  from = try next.sense(before, so_far.book, line.from, row, "from")
  to = try next.sense(before, so_far.book, line.to, row, "to")
  if from == to { return none }
  between =
    next.book.links.filter(tie => [tie.from, tie.to].has(from) and [tie.from, tie.to].has(to))
  if between.first_where(tie => tie.status is "pending" | "approved") is some(live) {
    if not live.says(from, line.relation, to) { return none }
    next.skipped.push("{row} duplicate")
  } else if between.any(tie => tie.is_as_rejected and tie.says(from, line.relation, to)) {
    next.skipped.push("{row} rejected")
  } else {
    next.book.links.push(Tie {
      from,
      relation: line.relation,
      to,
      import_id: next.book.imports.size,
    })
  }

  next
}

fn after_upload(before: Book, lines: [Line]) -> Expected {
  var expected = Expected { book: Book { ..copy before, imports: before.imports + [Batch {}] } }
  for i, line in lines {
    match after_line(before, expected, i + 2, line) {
      some(next) => expected = next
      none => expected.faulty.push(i + 2)
    }
  }

  expected
}

fn pick(edit rng: Rng, choices: [Str]) -> Text { choices[rng.below(choices.size)] }

fn any_word(edit rng: Rng) -> Word {
  Word {
    language: pick(edit rng, ["en", "en", "en", "de"]),
    term: pick(edit rng, ["cold", "cold", "cold", "cold", "Cold", "Cold", "cols"]),
    definition: pick(edit rng, ["Chill", "Virus"]),
    register: pick(edit rng, ["everyday", "everyday", "clinical"]),
  }
}

fn any_half(edit rng: Rng, book: Book) -> Half {
  id = if rng.below(4) == 0 { rng.below(book.senses.size + 2) } else { 0 }
  Half { id, word: any_word(edit rng) }
}

fn Half.cells(self) -> Text {
  id = if @id == 0 { "" } else { "{@id}" }
  "{id},{@word.language},{@word.term},{@word.definition},{@word.register}"
}

fn check_upload(edit book: Book, ann: TestClient, lines: [Line], is_dry_run: Bool) {
  header = ["from", "to"]
    .map(side => "{side}_id,{side}_language,{side}_term,{side}_definition,{side}_register")
    .join(",relation,")
  rows = lines.map(line => "{line.from.cells()},{line.relation},{line.to.cells()}")
  reply = upload(ann, "{header}\n{rows.join("\n")}", is_dry_run)
  (body, expected) = (json.parse(reply.body), after_upload(book, lines))
  if not expected.faulty.is_empty() {
    expect reply.status() == 422
    expect body.at("errors").items().map(one => one.at("row").int()) == expected.faulty
    return
  }

  expect reply.status() == if is_dry_run { 200 } else { 201 }
  expect reply.int_at("senses_added") == expected.book.senses.size - book.senses.size
  expect reply.int_at("links_added") == expected.book.links.size - book.links.size
  expect body.at("skipped").items().map(one => "{one.at("row").int()} {one.at("reason").text()}")
    == expected.skipped
  expect expected.lookalikes == body.at("lookalikes").items().map(one => {
    ids = one.at("senses").items().map(sense => sense.at("id").int())
    earlier = one.at("rows").items().map(row => row.int())
    "{one.at("row").int()} {one.at("side").text()} {ids} {earlier}"
  })

  if not is_dry_run { book = expected.book }
}

// Decides the import's pending links that `may` allows, and returns how many those were.
fn Book.decide_import(edit self, id: Int, status: Str, may: fn(Tie) -> Bool) -> Int {
  var changed = 0
  for edit tie in @links {
    if tie.import_id == id and tie.status == "pending" and may(tie) {
      tie.status = status
      changed += 1
    }
  }

  changed
}

// The count that a reviewer gives is often the current one, and may be any other.
fn any_count(edit rng: Rng, current: Int) -> Int {
  if rng.below(2) == 0 { current } else { rng.below(current + 2) }
}

fn approve(by: Person, path: Str, count: Int) -> scenarios.Reply {
  by.client.post(
    if count == 0 { "{path}/approve" } else { "{path}/approve?corrections={count}" },
    "",
  )
}

fn check_import_approval(edit book: Book, by: Person, id: Int, count: Int) {
  reply = approve(by, "/imports/{id}", count)
  if by.name == "ann" {
    expect reply.status() == 403
  } else if count != book.imports[id - 1].corrections {
    expect reply.status() == 409
  } else {
    expect reply.int_at("changed")
      == book.decide_import(id, "approved", tie => not tie.correctors.has(by.name))
  }
}

// A proposal that's refused uses up an id, so a link's can't be told from its place.
fn link_path(at: Int) -> Text {
  "/links/{admin().get("/links?limit=100").int_at("items.{at}.id")}"
}

fn check_approval(edit book: Book, by: Person, at: Int, count: Int) {
  reply = approve(by, link_path(at), count)
  edit tie = book.links[at]
  if by.name == "ann" or by.name == tie.author or tie.correctors.has(by.name) {
    expect reply.status() == 403
  } else if tie.status != "pending" or count != tie.correctors.size {
    expect reply.status() == 409
  } else {
    expect reply.int_at("corrections") == count
    tie.status = "approved"
  }
}

fn check_rejection(edit book: Book, at: Int) {
  reply = admin().post("{link_path(at)}/reject", "")
  edit tie = book.links[at]
  if tie.status is "pending" | "approved" {
    expect reply.int_at("corrections") == tie.correctors.size
    tie.status = "rejected"
    tie.is_as_rejected = true
  } else {
    expect reply.status() == 409
  }
}

fn Tie.touches(self, id: Int) -> Bool { @from == id or @to == id }

fn Book.reword(edit self, id: Int, word: Word, by: Str) {
  @senses[id - 1].word = word
  for edit tie in @links {
    if tie.touches(id) {
      tie.correctors.push(by)
      tie.is_as_rejected = false
    }
  }

  for at in 0..@imports.size {
    if @links.any(tie => tie.import_id == at + 1 and tie.touches(id)) {
      @imports[at].corrections += 1
    }
  }
}

fn check_correction(edit rng: Rng, edit book: Book, by: Person) {
  (id, new, fields) = (1 + rng.below(book.senses.size), any_word(edit rng), rng.below(3))
  var word = copy book.senses[id - 1].word, body = json.object()
  if fields != 0 {
    word.term = new.term
    body = body.put("term", " {new.term}")
  }

  if fields != 1 {
    word.definition = new.definition
    body = body.put("definition", "{new.definition} ")
  }

  is_approved = book.links.any(tie => tie.status == "approved" and tie.touches(id))
  sense = book.senses[id - 1]
  is_refused = sense.is_retired or (is_approved and word != sense.word)
  expect by.client.post("/senses/{id}/correct", body.finish()).status()
    == if is_refused { 409 } else { 200 }
  if not is_refused and word != sense.word { book.reword(id, word, by.name) }
}

fn check_lookup(book: Book, word: Word) {
  found = json.parse(admin().get("/senses?language={word.language}&term={word.term}").body)
  expect found.at("items").items().map(sense => sense.at("id").int())
    == book.ids_where(other => other.is_spelled_like(word))
}

fn check_counts(book: Book) {
  links = json.parse(admin().get("/links?limit=100").body)
  expect links.at("items")
      .items()
      .map(one => (one.at("status").text(), one.at("corrections").int()))
    == book.links.map(tie => (copy tie.status, tie.correctors.size))
  imports = json.parse(admin().get("/imports?limit=100").body)
  expect imports.at("items").items().map(one => one.at("corrections").int())
    == book.imports.map(batch => batch.corrections)
}

fn add_sense(edit book: Book, ann: TestClient, word: Word) {
  body = json.object()
    .put("language", word.language)
    .put("term", word.term)
    .put("definition", word.definition)
    .put("register", word.register)
  expect ann.post("/senses", body.finish()).status() == 201
  book.senses.push(Meaning { word })
}

fn take_step(edit rng: Rng, edit book: Book, ann: TestClient) {
  match rng.below(12) {
    0 => add_sense(edit book, ann, any_word(edit rng))
    1 if book.senses.size > 0 => {
      at = rng.below(book.senses.size)
      if ann.post("/senses/{at + 1}/retire", "").status() == 200 {
        book.senses[at].is_retired = true
      }
    }
    2 | 3 if book.links.size > 0 => check_rejection(edit book, rng.below(book.links.size))
    4 if book.imports.size > 0 => {
      (by, at) = (Person { name: "admin", client: admin() }, rng.below(book.imports.size))
      check_import_approval(edit book, by, at + 1, book.imports[at].corrections)
    }
    5 if book.imports.size > 0 => {
      id = 1 + rng.below(book.imports.size)
      expect ann.post("/imports/{id}/withdraw", "").int_at("changed")
        == book.decide_import(id, "withdrawn", _ => true)
    }
    else => {
      var lines = List<Line>()
      for _ in 0..=rng.below(3) {
        relation = pick(edit rng, ["equal", "equal", "broader", "narrower"])
        lines.push(Line { from: any_half(edit rng, book), relation, to: any_half(edit rng, book) })
      }

      check_upload(edit book, ann, lines, is_dry_run: rng.below(4) == 0)
    }
  }
}

test "imports and corrections agree with a plain model" {
  set_time_limit(2m)
  var rng = random.new(each(0..12))
  with_server(() => {
    var book = Book {}
    ann = add_person("ann", "contributor")
    for _ in 0..80 {
      take_step(edit rng, edit book, ann)
      if book.senses.size > 0 and rng.below(4) == 0 {
        check_correction(edit rng, edit book, Person { name: "ann", client: ann })
        check_lookup(book, any_word(edit rng))
      }
    }

    senses = test_db.rows(
      "select concat_ws(' ', language, term, definition, register) from sense order by id"
    )
    expect senses.filter_map(row => copy row[0]) == book.senses.map(one => {
      "{one.word.language} {one.word.term} {one.word.definition} {one.word.register}"
    })

    links = test_db.rows(
      "select concat_ws(' ', from_id, relation, to_id, status, import_id) from link order by id"
    )
    expect links.filter_map(row => copy row[0]) == book.links.map(tie => {
      "{tie.from} {tie.relation} {tie.to} {tie.status} {tie.import_id else panic("it was imported")}"
    })

    check_counts(book)
  })
}

// Two of the senses, named by their ids.
fn any_pair(edit rng: Rng, book: Book) -> Line {
  from = rng.below(book.senses.size)
  to = (from + 1 + rng.below(book.senses.size - 1)) % book.senses.size
  Line {
    from: Half { id: from + 1, word: book.senses[from].word },
    relation: "equal",
    to: Half { id: to + 1, word: book.senses[to].word },
  }
}

fn check_proposal(edit book: Book, by: Person, from: Int, to: Int) {
  reply = propose(by.client, from, "equal", to)
  if book.links.any(tie => tie.status is "pending" | "approved" and tie.says(from, "equal", to)) {
    expect reply.status() == 409
  } else {
    expect reply.int_at("corrections") == 0
    book.links.push(Tie { from, relation: "equal", to, author: by.name, import_id: none })
  }
}

// One of the last few places, since the older links have mostly been decided.
fn any_recent(edit rng: Rng, size: Int) -> Int { size - 1 - rng.below(min(size, 4)) }

fn take_review_step(edit rng: Rng, edit book: Book, ann: TestClient, by: Person) {
  match rng.below(12) {
    0..=2 => check_correction(edit rng, edit book, by)
    3 | 4 if book.links.size > 0 => {
      at = any_recent(edit rng, book.links.size)
      check_approval(edit book, by, at, any_count(edit rng, book.links[at].correctors.size))
    }
    5 | 6 if book.imports.size > 0 => {
      id = 1 + any_recent(edit rng, book.imports.size)
      check_import_approval(
        edit book,
        by,
        id,
        any_count(edit rng, book.imports[id - 1].corrections),
      )
    }
    7 | 8 if book.links.size > 0 =>
      check_rejection(edit book, any_recent(edit rng, book.links.size))
    9 => {
      pair = any_pair(edit rng, book)
      check_proposal(edit book, by, pair.from.id, pair.to.id)
    }
    else => {
      lines = [any_pair(edit rng, book), any_pair(edit rng, book)]
      check_upload(edit book, ann, lines, is_dry_run: false)
    }
  }
}

// With only five senses, a link's words often change between its proposal and its review.
test "reviews among corrections agree with a plain model" {
  set_time_limit(2m)
  var rng = random.new(each(0..10))
  with_server(() => {
    var book = Book {}
    ann = add_person("ann", "contributor")
    people = [
      Person { name: "ann", client: ann },
      Person { name: "rex", client: add_person("rex", "reviewer") },
      Person { name: "roy", client: add_person("roy", "reviewer") },
      Person { name: "admin", client: admin() },
    ]

    for _ in 0..5 { add_sense(edit book, ann, any_word(edit rng)) }
    for _ in 0..80 {
      take_review_step(edit rng, edit book, ann, people[rng.below(people.size)])
    }

    check_counts(book)
  })
}

// Sense 1 is named by its id, beside each definition. The other sense is stored, retired, or added
// by an earlier row, the same row or a later one.
test "a definition beside an id agrees with a plain model, wherever the other sense comes from" {
  with_server(() => {
    var book = Book {}
    ann = add_person("ann", "contributor")
    chill = Word { language: "en", term: "cold", definition: "Chill", register: "everyday" }
    kalt = Word { ..copy chill, language: "de", term: "kalt" }
    for word in [chill, kalt] { add_sense(edit book, ann, word) }

    (language, term) = each(("en", "Cold"), ("en", "cols"), ("de", "cold"))
    other = Word { language, term, definition: each("Chill", "Virus"), register: "clinical" }
    adding = Line {
      from: Half { id: 2, word: kalt },
      relation: "equal",
      to: Half { id: 0, word: other },
    }

    naming = ["Chill", "Virus", "virus"].map(definition => {
      Line { ..copy adding, to: Half { id: 1, word: Word { ..copy chill, definition } } }
    })

    for line in naming {
      same_row = Line { ..copy line, from: adding.to }
      sheets: List<List<Line>> = [[adding, line], [same_row], [line, adding]]
      for lines in sheets { check_upload(edit book, ann, lines, is_dry_run: true) }
    }

    add_sense(edit book, ann, other)
    check_upload(edit book, ann, naming, is_dry_run: true)
    expect ann.post("/senses/3/retire", "").status() == 200
    book.senses[2].is_retired = true
    check_upload(edit book, ann, naming, is_dry_run: true)
  })
}

// These sheets are long enough for more than five rows to add one spelling, often twice in a row.
test "the lookalikes of long sheets agree with a plain model" {
  var rng = random.new(each(0..4))
  with_server(() => {
    var book = Book {}
    ann = add_person("ann", "contributor")
    for sheet in 0..3 {
      var lines = List<Line>()
      for row in 0..15 {
        from = Word { ..any_word(edit rng), definition: "From {sheet} {row}" }
        to = Word { ..any_word(edit rng), definition: "To {rng.below(9)}" }
        lines.push(Line {
          from: Half { id: 0, word: from },
          relation: "equal",
          to: Half { id: 0, word: to },
        })
      }

      check_upload(edit book, ann, lines, is_dry_run: false)
    }
  })
}
