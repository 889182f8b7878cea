// A candidate as an interpreter sees it.
import json { Json }
import server/row_ids { Id }
import ./access { Senses }
import ./bridge { Candidate }
import ./chain { Chain, Effect, Verdict }
import ./links { Status }
import ./senses { Register, Sense }

pub data Suggestion is Json {
  sense: Sense,
  verdict: Verdict,
  drift: Int,
  length: Int,
  support: Int,
  route: Route,
  supporting_routes: List<Route>,
  conflicting_route: Route?,
}

pub data Route { verdict: Verdict, steps: List<RouteStep> }
pub data RouteStep { link_id: Int, status: Status, meaning: Effect, to: Word }
pub data Word { id: Id<Senses>, language: Text, term: Text, register: Register }

// Returns the ids of the senses that `of` needs.
pub fn senses_named(candidate: Candidate) -> List<Int> {
  var routes = [copy candidate.route] + candidate.corroboration
  if candidate.conflict is some(route) { routes.push(route) }
  routes.flat_map(route => route.steps.map(step => step.end()))
}

pub fn of(candidate: Candidate, known: Map<Int, Sense>) -> Suggestion {
  // These are about the steps that are shown, so a reader can check the verdict against them.
  claim (result.verdict == :exact)
    == every step in result.route.steps { step.meaning == :keeps and step.status == :approved }
  claim (result.verdict == :uncertain)
    == (result.route.steps.any(step => step.meaning == :widens)
      and result.route.steps.any(step => step.meaning == :narrows))
  claim result.verdict == candidate.route.verdict() and result.drift == candidate.route.drift()

  Suggestion {
    sense: look_up(known, candidate.route.end()),
    verdict: candidate.route.verdict(),
    drift: candidate.route.drift(),
    length: candidate.length(),
    support: candidate.support(),
    route: show(candidate.route, known),
    supporting_routes: candidate.corroboration.map(route => show(route, known)),
    conflicting_route: candidate.conflict.map(route => show(route, known)),
  }
}

fn show(route: Chain, known: Map<Int, Sense>) -> Route {
  steps = route.steps.map(step => {
    sense = look_up(known, step.end())
    RouteStep {
      link_id: step.link.id,
      status: step.link.status,
      meaning: step.effect(),
      to: Word {
        id: sense.id,
        language: sense.language,
        term: sense.term,
        register: sense.register,
      },
    }
  })

  Route { verdict: route.verdict(), steps }
}

fn look_up(known: Map<Int, Sense>, id: Int) -> read Sense {
  known.get(id) else panic("a sense that has a link is never deleted")
}
