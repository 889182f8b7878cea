// Compares the whole server with the plain model, on random glossaries that are entered by the API.
import json { Json }
import keys
import random
import server/scenarios { TestClient }
import ./links { Link, Relation, Status }
import ./model { Answer, Question, Trail }
import ./scene { add_person, admin, enter_sense, propose, with_server }

with scenarios
with Keys, keys.KeyChecks = scene.fake_keys()

data Word is Json { id: Int, language: Text, term: Text, register: Text }
data Glossary { words: List<Word>, links: List<Link> }

// "pt" and "pt-br" are different languages.
const languages: List<Text> = ["en", "pt", "pt-br"]

// Its senses have only two spellings, so most have a namesake that they mustn't be joined to.
fn enter_glossary(edit rng: random.Rng, name: Str, reviewer: TestClient) -> Glossary {
  words = List.filled_by(8, _ => {
    (language, term) = (languages[rng.below(3)], "{name} {rng.below(2)}")
    register = ["everyday", "clinical"][rng.below(2)]
    Word { id: enter_sense(admin(), language, term, register), language, term, register }
  })

  var links = List<Link>()
  for _ in 0..10 + rng.below(20) {
    (from_id, to_id) = (words[rng.below(8)].id, words[rng.below(8)].id)
    is_taken = links.any(link => {
      link.status is :pending | :approved
        and [link.from_id, link.to_id].sorted() == [from_id, to_id].sorted()
    })

    if from_id == to_id or is_taken { continue }
    relation = [Relation.equal, :equal, :equal, :broader, :narrower][rng.below(5)]
    id = propose(admin(), from_id, relation.name, to_id).int_at("id")
    status = decide(edit rng, id, reviewer)
    links.push(Link { id, from_id, to_id, relation, status, author_id: 1 })
  }

  Glossary { words, links }
}

// Takes a pending link through one of the histories that it can have.
fn decide(edit rng: random.Rng, id: Int, reviewer: TestClient) -> Status {
  status = [Status.approved, :approved, :approved, :pending, :rejected, :withdrawn][rng.below(6)]
  if status == :approved or (status == :rejected and rng.below(2) == 0) {
    expect reviewer.post("/links/{id}/approve", "").status() == 200
  }

  if status == :rejected {
    expect reviewer.post("/links/{id}/reject", "").status() == 200
  }

  if status == :withdrawn {
    expect admin().post("/links/{id}/withdraw", "").status() == 200
  }

  status
}

// The reply, as a client would read it.
data Translations is Json {
  source: Word,
  searched_links: Int,
  is_support_cut_short: Bool,
  is_conflict_check_cut_short: Bool,
  total: Int,
  candidates: List<Shown>,
}

data Shown {
  sense: Word,
  verdict: Text,
  drift: Int,
  length: Int,
  support: Int,
  route: Route,
  supporting_routes: List<Route>,
  conflicting_route: Route?,
}

data Route { verdict: Text, steps: List<Step> }
data Step { link_id: Int, status: Status, meaning: Text, to: Word }

fn Glossary.trail(self, source: Word, route: Route) -> Trail {
  for step in route.steps {
    expect @words.has(step.to)
    expect @links.any(link => link.id == step.link_id and link.status == step.status)
  }

  Trail {
    senses: [source.id] + route.steps.map(step => step.to.id),
    links: route.steps.map(step => step.link_id),
    verdict: route.verdict,
    drift: route.steps.count(step => step.meaning != "keeps"),
  }
}

// Asks by term, and checks the answer for each of the term's senses.
fn Glossary.ask(self, asked: Word, to: Str, max_links: Int, include_pending: Bool) {
  options = "to={to.upper_ascii()}&max_links={max_links}&include_pending={include_pending}"
  by_term =
    admin().get("/translations?from={asked.language}&term={asked.term.percent_encode()}&{options}")
  sources = @words.filter(word => word.language == asked.language and word.term == asked.term)
  expect by_term.int_at("items.size") == min(sources.size, 5)

  targets = @words.filter(word => word.language == to).map(word => word.id)
  for i, source in sources.first_items(5) {
    reply =
      json.decode<Translations>(admin().get("/senses/{source.id}/translations?{options}").body)
    expect json.decode<Translations>(by_term.json_at("items.{i}")) == reply
    expect reply.source == source and reply.searched_links == max_links
    expect reply.total == reply.candidates.size
    expect not reply.is_support_cut_short and not reply.is_conflict_check_cut_short

    answers = reply.candidates.map(one => {
      route = @trail(source, one.route)
      expect one.sense == one.route.steps[one.length - 1].to and one.length == route.links.size
      expect one.drift == route.drift
      expect one.support == 1 + one.supporting_routes.size
      Answer {
        verdict: one.verdict,
        route,
        supporting: one.supporting_routes.map(other => @trail(source, other)),
        conflict: one.conflicting_route.map(other => @trail(source, other)),
      }
    })

    model.expect_right(answers, @links, Question {
      source: source.id,
      targets,
      max_links,
      include_pending,
    })
  }
}

test "the server's translations agree with the model" (seed: u32) {
  set_time_limit(5m)
  with_server(() => {
    var rng = random.new(seed)
    reviewer = add_person("rex", "reviewer")
    for name in ["cold", "stroke"] {
      glossary = enter_glossary(edit rng, name, reviewer)
      for max_links in [1, 2, 3, 4, 8] {
        for include_pending in [false, true] {
          glossary.ask(
            glossary.words[rng.below(8)],
            languages[rng.below(3)],
            max_links,
            include_pending,
          )
        }
      }
    }
  })
}
