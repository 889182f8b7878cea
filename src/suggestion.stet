// A candidate as an interpreter sees it.
part suggestion/rules, suggestion/proofs

import json { Json }
import server/row_ids { Id }
import ./access { Senses }
import ./bridge { Candidate }
import ./chain { Chain, Effect, Verdict }
import ./links { Link, Status }
import ./senses { Register, Sense }

pub data Suggestion is Json {
  sense: Sense,
  verdict: Verdict,
  drift: Int,
  length: Int,
  support: Int,
  route: Route,
  supporting_routes: List<Route>,
  conflicting_route: Route?,
}

pub data Route { verdict: Verdict, steps: List<RouteStep> }
pub data RouteStep { link_id: Int, status: Status, meaning: Effect, to: Word }
pub data Word { id: Id<Senses>, language: Text, term: Text, register: Register }

// Some senses, by their ids.
pub type Known { by_id: Map<Int, Sense> }
  claim every id, sense in @by_id { sense.id.value == id }

pub fn Known.new(senses: [Sense]) -> Known {
  Known { by_id: Map.of(senses, sense => (sense.id.value, copy sense)) }
}

// Returns the ids of the senses that `of` needs.
pub fn senses_named(candidate: Candidate) -> List<Int> {
  var routes = [copy candidate.route] + candidate.corroboration
  if candidate.conflict is some(route) { routes.push(route) }
  routes.flat_map(route => route.steps.map(step => step.end()))
}

pub fn of(candidate: Candidate, known: Known) -> Suggestion {
  // These are about the steps that are shown, so a reader can check the verdict against them.
  claim (result.verdict == :exact)
    == (result.conflicting_route is none
      and every step in result.route.steps { step.meaning == :keeps and step.status == :approved })
  claim (result.verdict == :uncertain)
    == (result.route.steps.any(step => step.meaning == :widens)
      and result.route.steps.any(step => step.meaning == :narrows))
  claim result.verdict == candidate.verdict() and result.drift == candidate.route.drift()
  claim result.is_judged_fairly()
  claim result.is_supported_fairly()
  claim result.shows(candidate)

  shown = Suggestion {
    sense: known.look_up(candidate.route.end()),
    verdict: candidate.verdict(),
    drift: candidate.route.drift(),
    length: candidate.length(),
    support: candidate.support(),
    route: show(candidate.route, known),
    supporting_routes: candidate.corroboration.map(route => show(route, known)),
    conflicting_route: candidate.conflict.map(route => show(route, known)),
  }

  prove shown.shows(candidate)
  prove every j, other in shown.supporting_routes { share_nothing(shown.route, other) } by {
    independent_as_shown(shown.route, candidate.route, other, candidate.corroboration[j])
  }

  prove every j, other in shown.supporting_routes {
    every i in 0..j { share_nothing(shown.supporting_routes[i], other) }
  } by {
    independent_as_shown(
      shown.supporting_routes[i],
      candidate.corroboration[i],
      other,
      candidate.corroboration[j],
    )
  }

  shown
}

fn show(route: Chain, known: Known) -> Route {
  claim result.shows(route)
  claim result.fits_verdict()
  claim result.is_approved() == not route.course().is_unapproved
  claim result.steps.count(step => step.meaning != :keeps) == route.drift()

  steps = route.steps.map(step => {
    sense = known.look_up(step.end())
    RouteStep {
      link_id: step.link.id,
      status: step.link.status,
      meaning: step.effect(),
      to: Word {
        id: sense.id,
        language: sense.language,
        term: sense.term,
        register: sense.register,
      },
    }
  })

  Route { verdict: route.verdict(), steps }
}

fn Known.look_up(self, id: Int) -> read Sense {
  @by_id.get(id) else panic("a sense that has a link is never deleted")
}
