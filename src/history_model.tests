// A plain model of a glossary's history: its imports, corrections and reviews. It's written from
// the rules in README.md and NOTES.md, and shares no code with the server. Ann is the only
// contributor, and the author of every sense and import.

pub data Word { language: Text, term: Text, definition: Text, register: Text }
pub data Sense { word: Word, is_retired: Bool = false }

pub data Link {
  from: Int,
  relation: Text,
  to: Int,
  status: Text = "pending",
  author: Text = "ann",
  import_id: Int?,
  correctors: List<Text> = [],   // Who made each change to its senses, since it was proposed.
  is_as_rejected: Bool = false,  // It's rejected, and neither sense has changed since.
}

pub data Import { corrections: Int = 0 }

// A sense's or an import's id is one more than its place.
pub data Glossary { senses: List<Sense> = [], links: List<Link> = [], imports: List<Import> = [] }

pub fn Word.is_spelled_like(self, other: Word) -> Bool {
  @language == other.language and @term.lower_ascii() == other.term.lower_ascii()
}

pub fn Glossary.ids_where(self, fits: fn(Word) -> Bool) -> List<Int> {
  List
    .filled_by(@senses.size, i => i + 1)
    .filter(id => not @senses[id - 1].is_retired and fits(@senses[id - 1].word))
}

fn Link.says(self, from: Int, relation: Str, to: Int) -> Bool {
  if @from == from and @to == to { return @relation == relation }
  @from == to
    and @to == from
    and "{@relation} {relation}" is "equal equal" | "broader narrower" | "narrower broader"
}

fn Link.touches(self, id: Int) -> Bool { @from == id or @to == id }
fn Link.is_live(self) -> Bool { @status is "pending" | "approved" }

// ## Imports

// The side has no id if this is 0.
pub data Side { id: Int, word: Word }
pub data Line { from: Side, relation: Text, to: Side }

pub data Expected {
  glossary: Glossary,
  faulty: List<Int> = [],
  skipped: List<Text> = [],
  lookalikes: List<Text> = [],
  added: List<(Int, Word)> = [],  // Each new sense, with its row.
}

// Returns none if the side is faulty. `before` is the glossary before the import, and `above` the
// glossary before this row.
fn Expected.sense(
  edit self,
  before: Glossary,
  above: Glossary,
  side: Side,
  row: Int,
  side_name: Str,
) -> Int? {
  alike = before.ids_where(word => word.is_spelled_like(side.word))
  if side.id != 0 {
    meant = above.ids_where(
      word => word.is_spelled_like(side.word) and word.definition == side.word.definition
    )
    return if alike.has(side.id) and (meant.is_empty() or meant.has(side.id)) {
      side.id
    } else {
      none
    }
  }

  same = @glossary.ids_where(word => word == side.word)
  if not same.is_empty() {
    return if same.size == 1 { same[0] } else { none }
  }

  @glossary.senses.push(Sense { word: side.word })
  rows = List.filled_by(row, i => i).filter(earlier => {
    @added.any(one => one.0 == earlier and one.1.is_spelled_like(side.word))
  })

  if not alike.is_empty() or not rows.is_empty() {
    @lookalikes.push("{row} {side_name} {alike.first_items(5)} {rows.first_items(5)}")
  }

  @added.push((row, copy side.word))
  @glossary.senses.size
}

// Returns none if the row is faulty.
fn after_line(before: Glossary, so_far: Expected, row: Int, line: Line) -> Expected? {
  var next = copy so_far
  from = try next.sense(before, so_far.glossary, line.from, row, "from")
  to = try next.sense(before, so_far.glossary, line.to, row, "to")
  if from == to { return none }
  between = next.glossary.links.filter(
    link => [link.from, link.to].has(from) and [link.from, link.to].has(to)
  )
  if between.first_where(link => link.is_live()) is some(live) {
    if not live.says(from, line.relation, to) { return none }
    next.skipped.push("{row} duplicate")
  } else if between.any(link => link.is_as_rejected and link.says(from, line.relation, to)) {
    next.skipped.push("{row} rejected")
  } else {
    next.glossary.links.push(Link {
      from,
      relation: line.relation,
      to,
      import_id: next.glossary.imports.size,
    })
  }

  next
}

pub fn after_upload(before: Glossary, lines: [Line]) -> Expected {
  var expected = Expected {
    glossary: Glossary { ..copy before, imports: before.imports + [Import {}] },
  }

  for i, line in lines {
    match after_line(before, expected, i + 2, line) {
      some(next) => expected = next
      none => expected.faulty.push(i + 2)
    }
  }

  expected
}

// ## Senses

pub fn Glossary.add_sense(edit self, word: Word) { @senses.push(Sense { word }) }

// Returns the reply's status.
pub fn Glossary.retire(edit self, id: Int) -> Int {
  if @links.any(link => link.is_live() and link.touches(id)) { return 409 }
  @senses[id - 1].is_retired = true
  200
}

// Returns the reply's status.
pub fn Glossary.correct(edit self, by: Str, id: Int, word: Word) -> Int {
  if @senses[id - 1].is_retired { return 409 }
  if word == @senses[id - 1].word { return 200 }
  if @links.any(link => link.status == "approved" and link.touches(id)) { return 409 }
  @reword(id, word, by)
  200
}

fn Glossary.reword(edit self, id: Int, word: Word, by: Str) {
  @senses[id - 1].word = word
  for edit link in @links {
    if link.touches(id) {
      link.correctors.push(by)
      link.is_as_rejected = false
    }
  }

  for at in 0..@imports.size {
    if @links.any(link => link.import_id == at + 1 and link.touches(id)) {
      @imports[at].corrections += 1
    }
  }
}

// ## Reviews

// A call that's done shows a link's `corrections`, or how many of an import's links were `changed`.
pub type Answer = done(Int) | refused(status: Int)

pub fn Glossary.propose(edit self, by: Str, from: Int, to: Int) -> Answer {
  if @links.any(link => link.is_live() and link.says(from, "equal", to)) { return :refused(409) }
  @links.push(Link { from, relation: "equal", to, author: by, import_id: none })
  :done(0)
}

// `at` is the link's place, and `count` the number of corrections that the caller gives.
pub fn Glossary.approve(edit self, by: Str, at: Int, count: Int) -> Answer {
  edit link = @links[at]
  if by == "ann" or by == link.author or link.correctors.has(by) { return :refused(403) }
  if link.status != "pending" or count != link.correctors.size { return :refused(409) }
  link.status = "approved"
  :done(count)
}

pub fn Glossary.reject(edit self, at: Int) -> Answer {
  edit link = @links[at]
  if not link.is_live() { return :refused(409) }
  link.status = "rejected"
  link.is_as_rejected = true
  :done(link.correctors.size)
}

pub fn Glossary.approve_import(edit self, by: Str, id: Int, count: Int) -> Answer {
  if by == "ann" { return :refused(403) }
  if count != @imports[id - 1].corrections { return :refused(409) }
  :done(@decide_import(id, "approved", link => not link.correctors.has(by)))
}

pub fn Glossary.withdraw_import(edit self, id: Int) -> Answer {
  :done(@decide_import(id, "withdrawn", _ => true))
}

// Decides the import's pending links that `may` allows, and returns how many those were.
fn Glossary.decide_import(edit self, id: Int, status: Str, may: fn(Link) -> Bool) -> Int {
  var changed = 0
  for edit link in @links {
    if link.import_id == id and link.status == "pending" and may(link) {
      link.status = status
      changed += 1
    }
  }

  changed
}
