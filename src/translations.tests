import keys
import tasks
import server/scenarios { Reply, anonymous }
import ./scene { add_person, admin, enter_sense, propose, with_server }

with scenarios
with Keys, keys.KeyChecks = scene.fake_keys()

fn sense(language: Str, term: Str, register: Str = "clinical") -> Int {
  enter_sense(admin(), language, term, register)
}

fn pending(from_id: Int, relation: Str, to_id: Int) -> Int {
  propose(admin(), from_id, relation, to_id).int_at("id")
}

fn approved(from_id: Int, relation: Str, to_id: Int) -> Int {
  id = pending(from_id, relation, to_id)
  add_person("rex", "reviewer").post("/links/{id}/approve", "").int_at("id")
}

fn ask(source: Int, query: Str) -> Reply { admin().get("/senses/{source}/translations?{query}") }

// Returns each candidate's term and verdict, in order.
fn answers(source: Int, query: Str) -> List<Text> {
  reply = ask(source, query)
  List.filled_by(reply.int_at("candidates.size"), i => {
    "{reply.text_at("candidates.{i}.sense.term")} {reply.text_at("candidates.{i}.verdict")}"
  })
}

test "a suggestion shows its route, its register and its drift" {
  with_server(() => {
    (migrena, migraine) = (sense("uk", "мігрень"), sense("en", "migraine"))
    headache = sense("so", "madax xanuun", "everyday")
    _ = (approved(migraine, "equal", migrena), approved(migraine, "broader", headache))

    reply = add_person("ida", "reader").get("/senses/{migrena}/translations?to=SO")
    expect reply.text_at("source.term") == "мігрень" and reply.int_at("total") == 1
    expect reply.json_at("candidates.0")
      == [
        `{"sense":{"id":3,"language":"so","term":"madax xanuun","definition":"What so means by it",`,
        `"register":"everyday","author_id":1,"is_retired":false},`,
        `"verdict":"broader","drift":1,"length":2,"support":1,`,
        `"route":{"verdict":"broader","steps":[{"link_id":1,"status":"approved","meaning":"keeps",`,
        `"to":{"id":2,"language":"en","term":"migraine","register":"clinical"}},`,
        `{"link_id":2,"status":"approved","meaning":"widens",`,
        `"to":{"id":3,"language":"so","term":"madax xanuun","register":"everyday"}}]},`,
        `"supporting_routes":[]}`,
      ].join("")
    expect answers(headache, "to=uk") == ["мігрень narrower"]
  })
}

test "a translation is exact only while every link is approved" {
  with_server(() => {
    (fieber, fever, homa) = (sense("de", "Fieber"), sense("en", "fever"), sense("sw", "homa"))
    (_, link) = (approved(fieber, "equal", fever), pending(fever, "equal", homa))
    expect answers(fieber, "to=sw").is_empty()
    expect answers(fieber, "to=sw&include_pending=true") == ["homa unconfirmed"]

    rex = add_person("rex", "reviewer")
    expect rex.post("/links/{link}/approve", "").status() == 200
    expect answers(fieber, "to=sw") == ["homa exact"]

    expect rex.post("/links/{link}/reject", "").status() == 200
    expect admin().post("/links/{pending(fever, "equal", homa)}/withdraw", "").status() == 200
    expect answers(fieber, "to=sw").is_empty()
    expect answers(fieber, "to=sw&include_pending=true").is_empty()
  })
}

test "going up to a wider word and down again is uncertain" {
  with_server(() => {
    (migraene, headache) = (sense("de", "Migräne"), sense("en", "headache"))
    _ = (
      approved(migraene, "broader", headache),
      approved(headache, "narrower", sense("fr", "algie")),
    )
    expect answers(migraene, "to=fr") == ["algie uncertain"]
    expect ask(migraene, "to=fr").int_at("candidates.0.drift") == 2
  })
}

test "spelling joins nothing, within a language or across two" {
  with_server(() => {
    (illness, chill) = (sense("en", "cold"), sense("en", "cold"))
    (erkaeltung, rhume) = (sense("de", "Erkältung"), sense("fr", "rhume"))
    _ = (approved(erkaeltung, "equal", illness), approved(illness, "equal", rhume))
    _ = approved(chill, "equal", sense("fr", "froid"))
    expect answers(erkaeltung, "to=fr&include_pending=true") == ["rhume exact"]

    (constipado, _) = (sense("es", "constipado"), sense("pt", "constipado"))
    expect answers(constipado, "to=pt&include_pending=true").is_empty()
  })
}

test "a term is translated separately for each of its senses" {
  with_server(() => {
    for term in ["rhume", "froid"] {
      _ = approved(sense("en", "cold"), "equal", sense("fr", term))
    }

    _ = sense("de", "cold")

    path = "/translations?from=en&term=Cold&to=fr"
    reply = admin().get(path)
    expect reply.int_at("items.size") == 2
    for i, term in ["rhume", "froid"] {
      expect reply.int_at("items.{i}.total") == 1
      expect reply.text_at("items.{i}.candidates.0.sense.term") == term
    }

    next = admin().get("{path}&limit=1").text_at("next")
    expect admin().get("{path}&limit=1&after={next}").json_at("items.0") == reply.json_at("items.1")
    expect admin().get("/translations?from=en&term=flu&to=fr").int_at("items.size") == 0
    expect admin().get("/translations?term=cold&to=fr").status() == 400
    expect anonymous().get(path).status() == 401
  })
}

test "candidates come best first, a window at a time, as far as max_links reaches" {
  with_server(() => {
    (source, english, french) = (sense("de", "Herzinfarkt"), sense("en", "MI"), sense("fr", "IDM"))
    (ataque, infarto) = (sense("es", "ataque", "everyday"), sense("es", "infarto"))
    for (from_id, to_id) in [
      (source, english),
      (source, french),
      (english, ataque),
      (english, infarto),
      (french, infarto),
      (infarto, sense("es", "IAM")),
    ] {
      _ = approved(from_id, "equal", to_id)
    }

    expect answers(source, "to=es") == ["infarto exact", "ataque exact", "IAM exact"]
    expect answers(source, "to=es&max_links=2") == ["infarto exact", "ataque exact"]
    expect answers(source, "to=es&offset=1&limit=1") == ["ataque exact"]
    expect answers(source, "to=es&offset=9").is_empty()
    expect answers(infarto, "to=es") == ["IAM exact", "ataque exact"]

    reply = ask(source, "to=es&limit=1")
    expect reply.int_at("total") == 3 and reply.int_at("searched_links") == 4
    expect reply.int_at("candidates.0.support") == 2
    expect reply.text_at("candidates.0.supporting_routes.0.steps.0.to.term") == "IDM"
  })
}

test "links that contradict each other are both shown" {
  with_server(() => {
    (source, target) = (sense("de", "Hand"), sense("ru", "рука"))
    (english, french) = (sense("en", "hand"), sense("fr", "main"))
    _ = (approved(source, "equal", english), approved(english, "equal", target))
    _ = (approved(source, "equal", french), approved(french, "broader", target))
    expect answers(source, "to=ru") == ["рука disputed"]
    expect ask(source, "to=ru").text_at("candidates.0.route.verdict") == "broader"
    expect ask(source, "to=ru").text_at("candidates.0.conflicting_route.steps.0.to.term") == "hand"
  })
}

test "a search never joins links that weren't approved at the same moment" {
  with_server(() => {
    (fieber, fever, homa) = (sense("de", "Fieber"), sense("en", "fever"), sense("sw", "homa"))
    (first, second) = (approved(fieber, "equal", fever), pending(fever, "equal", homa))
    rex = add_person("rex", "reviewer")
    _ = tasks.map_index(4, i => {
      if i == 0 {
        expect rex.post("/links/{first}/reject", "").status() == 200
        expect rex.post("/links/{second}/approve", "").status() == 200
      } else {
        expect answers(fieber, "to=sw&max_links={i + 1}").is_empty()
      }
    })
  })
}

test "a language's tag may be in any case, and doesn't take in its regions" {
  with_server(() => {
    flu = sense("en", "flu")
    _ = approved(flu, "equal", sense("pt-BR", "gripe"))
    expect ask(flu, "to=pt").int_at("total") == 0
    expect answers(flu, "to=PT-br") == ["gripe exact"]
  })
}

test "twenty nearer words leave an exact one to the call by sense" {
  with_server(() => {
    (source, pain, douleur) = (sense("uk", "біль"), sense("en", "pain"), sense("fr", "douleur"))
    _ = (approved(source, "equal", pain), approved(pain, "equal", douleur))
    _ = approved(douleur, "equal", sense("so", "xanuun"))
    for i in 0..20 { _ = approved(pain, "narrower", sense("so", "kind {i}")) }

    reply = admin().get("/translations?from=uk&to=so&term={"біль".percent_encode()}")
    expect reply.int_at("items.0.total") == 21 and reply.int_at("items.0.candidates.size") == 20
    for i in 0..20 {
      expect reply.text_at("items.0.candidates.{i}.verdict") == "narrower"
    }

    expect answers(source, "to=so&offset=20") == ["xanuun exact"]
  })
}

test "a malformed question is refused" {
  with_server(() => {
    fever = sense("en", "fever")
    for query in ["", "to=French", "to=fr&max_links=0", "to=fr&max_links=9", "to=fr&offset=-1"] {
      expect ask(fever, query).status() == 400
    }

    expect ask(99, "to=fr").status() == 404
    expect anonymous().get("/senses/{fever}/translations?to=fr").status() == 401
  })
}

// ## Small glossaries, entered in either order

// The ids of the senses by their terms, and of the links as they were written.
data Entered { senses: Map<Text, Int> = Map(), links: Map<Text, Int> = Map() }

// Enters links such as "s=a a<t b>t?" between new senses. "a<t" says that t is broader, and "?"
// that the link is pending. s is Ukrainian, t and any u are Somali, and the rest are English.
fn enter(text: Str, is_reversed: Bool) -> Entered {
  var entered = Entered {}, words = text.words().list()
  if is_reversed { words.reverse() }
  rex = add_person("rex", "reviewer")
  for word in words {
    ends = word.trim_suffix("?").split_in(signs).map(term => {
      language = match term[0] {
        's' => "uk"
        't' | 'u' => "so"
        else => "en"
      }

      if not entered.senses.has(term) { entered.senses[term] = sense(language, term) }
      entered.senses[term]
    })

    relation = if word.has('=') { "equal" } else if word.has('<') { "broader" } else { "narrower" }
    id = pending(ends[0], relation, ends[1])
    entered.links[word] = id
    if not word.ends_with("?") { expect rex.post("/links/{id}/approve", "").status() == 200 }
  }

  entered
}

const signs = ascii_set("=<>")

fn Entered.ask(self, options: Str = "") -> Reply { ask(@senses["s"], "to=so&{options}") }

// Returns one of the first candidate's routes, as in "s=a<t broader".
fn route(reply: Reply, field: Str = "route") -> Text {
  if not reply.json_at("candidates.0").contains(field.cut('.').0) { return "none" }
  path = "candidates.0.{field}"
  var written = reply.text_at("source.term")
  for i in 0..reply.int_at("{path}.steps.size") {
    written.add(match reply.text_at("{path}.steps.{i}.meaning") {
      "keeps" => "="
      "widens" => "<"
      else => ">"
    })

    written.add(reply.text_at("{path}.steps.{i}.to.term"))
  }

  "{written} {reply.text_at("{path}.verdict")}"
}

fn conflict(reply: Reply) -> Text { route(reply, "conflicting_route") }
fn verdict(reply: Reply) -> Text { reply.text_at("candidates.0.verdict") }

test "a word isn't called exact while a longer route says that it's broader" {
  is_reversed = each(false, true)
  with_server(() => {
    entered = enter("s=t s=a a<t", is_reversed)
    reply = entered.ask()
    expect verdict(reply) == "disputed"
    expect route(reply) == "s=t exact" and conflict(reply) == "s=a<t broader"
    expect ["length", "drift", "support"].map(name => reply.int_at("candidates.0.{name}"))
      == [1, 0, 1]

    near = entered.ask("max_links=1")
    expect admin().post("/links/{entered.links["a<t"]}/reject", "").status() == 200
    for calm in [near, entered.ask()] {
      expect verdict(calm) == "exact" and conflict(calm) == "none"
    }
  })
}

test "a word is exact if the route that disputes it is longer than the search" {
  is_reversed = each(false, true)
  with_server(() => {
    entered = enter("s=t s=a a=b b=c c=d d<t", is_reversed)
    expect verdict(entered.ask()) == "exact"
    expect verdict(entered.ask("max_links=5")) == "disputed"
  })
}

test "two words aren't each called broader than the other" {
  is_reversed = each(false, true)
  with_server(() => {
    entered = enter("s<a b>t s=b a=t", is_reversed)
    (there, back) = (entered.ask(), ask(entered.senses["t"], "to=uk"))
    expect verdict(there) == "disputed" and verdict(back) == "disputed"
    expect [route(there), conflict(there)].sorted() == ["s<a=t broader", "s=b>t narrower"]
    expect [route(back), conflict(back)].sorted() == ["t<b=s broader", "t=a>s narrower"]
  })
}

test "a contradiction is found though another way to its senses leads through the word" {
  is_reversed = each(false, true)
  with_server(() => {
    entered = enter("s=t t<b s=a a<b b=c c=t", is_reversed)
    reply = entered.ask()
    expect verdict(reply) == "disputed" and conflict(reply) == "s=a<b=c=t broader"
    expect verdict(entered.ask("max_links=3")) == "exact"
  })
}

test "an uncertain route disputes nothing, and a pending one only disputes another" {
  is_reversed = each(false, true)
  with_server(() => {
    expect verdict(enter("s=t s<a a>t", is_reversed).ask()) == "exact"
    expect verdict(enter("s=t s=a a<t?", is_reversed).ask("include_pending=true")) == "exact"

    reply = enter("s=t? s=a a<t?", is_reversed).ask("include_pending=true")
    expect verdict(reply) == "disputed" and route(reply) == "s=t unconfirmed"
  })
}

test "short uncertain words don't push an exact one off the page" {
  is_reversed = each(false, true)
  with_server(() => {
    diseases = List.filled_by(24, i => "c>u{i + 1}").join(" ")
    entered = enter("s=a a=b b=t s<c {diseases}", is_reversed)
    reply = admin().get("/translations?from=uk&term=s&to=so")
    shown = List.filled_by(reply.int_at("items.0.candidates.size"), i => {
      path = "items.0.candidates.{i}"
      "{reply.text_at("{path}.verdict")} {reply.int_at("{path}.length")}"
    })

    expect reply.int_at("items.0.total") == 25
    expect shown == List<Text>.filled_by(20, i => if i == 0 { "exact 3" } else { "uncertain 2" })
    expect answers(entered.senses["s"], "to=so&limit=1") == ["t exact"]
  })
}

test "support is counted though a route of equals crosses it" {
  is_reversed = each(false, true)
  with_server(() => {
    reply = enter("s<t t=a a>b b=c c=a a=s t=d d>b", is_reversed).ask("max_links=5")
    expect verdict(reply) == "disputed" and reply.int_at("candidates.0.support") == 2
    expect route(reply) == "s<t broader" and conflict(reply) == "s=a=t exact"
    expect route(reply, "supporting_routes.0") == "s=a=c=b<d=t broader"
    expect reply.json_at("is_support_cut_short") == "false"
    expect reply.json_at("is_conflict_check_cut_short") == "false"
  })
}
