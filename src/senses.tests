import keys
import random
import tasks
import unicode
import server/scenarios { anonymous }
import ./scene { add_person, admin, enter_sense, propose, sense_body, with_server }

with scenarios
with Keys, keys.KeyChecks = scene.fake_keys()

test "a contributor enters a sense, and a reader can only read it" {
  with_server(() => {
    (ann, ida) = (add_person("ann", "contributor"), add_person("ida", "reader"))
    body = `{"language":"pt-BR","term":" Pressão alta ","definition":"High blood pressure","register":"everyday"}`
    expect anonymous().post("/senses", body).status() == 401
    expect ida.post("/senses", body).status() == 403
    expect ann.post("/senses", body).status() == 201

    shown = ida.get("/senses/1")
    expect shown.text_at("language") == "pt-br" and shown.text_at("term") == "Pressão alta"
    expect shown.text_at("definition") == "High blood pressure"
    expect shown.text_at("register") == "everyday" and shown.int_at("author_id") == 2
    expect ida.get("/senses/2").status() == 404
    expect anonymous().get("/senses/1").status() == 401
  })
}

test "senses that are spelled alike are found together, and stay apart" {
  with_server(() => {
    ann = add_person("ann", "contributor")
    (illness, chill) = (enter_sense(ann, "en", "cold"), enter_sense(ann, "en", "Cold"))
    _ = (enter_sense(ann, "de", "cold"), enter_sense(ann, "en", "cold sore"))
    found = ann.get("/senses?language=EN&term=COLD")
    expect illness != chill and found.int_at("items.size") == 2
    expect found.int_at("items.0.id") == illness and found.int_at("items.1.id") == chill
    expect ann.get("/senses?term=cold").int_at("items.size") == 3
  })
}

test "a term is found however its accents were typed, but not without them" {
  with_server(() => {
    ann = add_person("ann", "contributor")
    _ = enter_sense(ann, "fr", "co\u{302}te")
    expect ann.get("/senses?term=c%C3%B4te").int_at("items.size") == 1
    expect ann.get("/senses?term=cote").int_at("items.size") == 0
  })
}

test "a term that was pasted with a direction mark is found by typing it" {
  with_server(() => {
    ann = add_person("ann", "contributor")
    _ = enter_sense(ann, "ar", "حمى\u{200f}")
    typed = "حمى".percent_encode()
    expect ann.get("/translations?from=ar&to=en&term={typed}").int_at("items.size") == 1
  })
}

const unseen: List<Char> = scene.chars_that_are("Default_Ignorable_Code_Point")
const spaces: List<Char> = scene.chars_that_are("Zs")

// One of the signs that count as `c`, which isn't a space.
fn retyped(edit rng: random.Rng, c: Char) -> Char {
  alike = ["'‘’\u{2bc}＇", "iIıİｉＩ"].first_where(signs => signs.char_list().has(c))
  if alike is some(signs) { return signs.char_list()[rng.below(signs.char_count())] }
  if c is '!'..='~' and rng.below(2) == 0 { Char(u32(Int(c) - Int('!') + Int('！'))) } else { c }
}

// The same words to a reader, as they might be pasted from another document.
fn disguised(edit rng: random.Rng, term: Str) -> Text {
  var pasted = ""
  for c in unicode.nfd(" {term} ").chars {
    // The first 100 are those in common use, and most of the rest are unassigned.
    if rng.below(3) == 0 {
      pasted.push_char(unseen[rng.below([100, unseen.size][rng.below(2)])])
    }

    if c != ' ' { pasted.push_char(retyped(edit rng, c)) }
    if c == ' ' {
      for _ in 0..1 + rng.below(2) { pasted.push_char(spaces[rng.below(spaces.size)]) }
    }
  }

  pasted
}

test "a term is found by whatever reads the same, and by nothing else" (seed: u32) {
  with_server(() => {
    var rng = random.new(seed)
    terms = [
      "حمى", "לחץ דם", "sốt", "sot", "heart burn", "heartburn", "発熱", "м'яз", "мяз", "ağrı",
      "agri", "vị", "vi", "ví", "żyła", "zyła", "H1N1 (A/~!)",
    ]
    ids = terms.map(term => enter_sense(admin(), "mul", disguised(edit rng, term)))
    for i, term in terms {
      for typed in [copy term, disguised(edit rng, term)] {
        found = admin().get("/senses?term={typed.percent_encode()}")
        expect found.int_at("items.size") == 1 and found.int_at("items.0.id") == ids[i]
      }
    }
  })
}

test "a malformed sense is refused" {
  with_server(() => {
    ann = add_person("ann", "contributor")
    for body in [
      sense_body("English", "cold"),
      sense_body("en", " "),
      sense_body("en", "\u{200f}"),
      sense_body("en", "a\u{0}b"),
      sense_body("en", "a\u{2028}b"),
      sense_body("en", "a".repeat(201)),
      sense_body("en", "cold", "slang"),
      `{"language":"en","term":"cold","register":"everyday"}`,
    ] {
      expect ann.post("/senses", body).status() == 400
    }

    // This character takes the most room in the index: 12 bytes, once it's normalized.
    expect ann.post("/senses", sense_body("en", "\u{1d160}".repeat(200))).status() == 201
  })
}

test "a retry doesn't enter a sense twice, even if a reply is lost" {
  with_server(() => {
    ann = add_person("ann", "contributor").with_header("idempotency-key", "k")
    _ = simulate(only: [:lost_reply], () => ann.post("/senses", sense_body("en", "cold")))
    expect ann.post("/senses", sense_body("en", "cold")).status() == 201
    expect ann.get("/senses").int_at("items.size") == 1
  })
}

test "a sense that its author or a reviewer retires is no longer found or linked" {
  with_server(() => {
    (ann, rex) = (add_person("ann", "contributor"), add_person("rex", "reviewer"))
    ids = ["fevre", "feaver", "fever"].map(term => enter_sense(ann, "en", term))
    refused = add_person("bo", "contributor").post("/senses/{ids[0]}/retire", "")
    expect refused.status() == 403
    expect refused.text_at("error") == "only its author or a reviewer may retire a sense"
    expect ann.post("/senses/{ids[0]}/retire", "").status() == 200
    expect rex.post("/senses/{ids[1]}/retire", "").status() == 200
    expect ann.post("/senses/{ids[1]}/retire", "").status() == 200

    expect ann.get("/senses").int_at("items.size") == 1
    expect ann.get("/senses/{ids[0]}").json_at("is_retired") == "true"
    expect propose(ann, ids[0], "equal", ids[2]).status() == 409
    expect propose(ann, ids[2], "equal", ids[0]).status() == 409
  })
}

test "a sense can't be retired while it has a live link" {
  with_server(() => {
    ann = add_person("ann", "contributor")
    ends = [enter_sense(ann, "en", "fever"), enter_sense(ann, "de", "Fieber")]
    link = propose(ann, ends[0], "equal", ends[1]).int_at("id")
    for id in ends { expect ann.post("/senses/{id}/retire", "").status() == 409 }
    expect ann.post("/links/{link}/withdraw", "").status() == 200
    for id in ends { expect ann.post("/senses/{id}/retire", "").status() == 200 }
  })
}

test "when a sense is retired and linked at once, only one of those happens" {
  with_server(() => {
    (ann, bo) = (add_person("ann", "contributor"), add_person("bo", "contributor"))
    (fever, fieber) = (enter_sense(ann, "en", "fever"), enter_sense(ann, "de", "Fieber"))
    statuses = tasks.map_index(2, i => {
      if i == 0 { return ann.post("/senses/{fever}/retire", "").status() }
      propose(bo, fever, "equal", fieber).status()
    })

    expect statuses == [200, 409] or statuses == [409, 201]
  })
}
