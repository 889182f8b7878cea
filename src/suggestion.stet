// A candidate as an interpreter sees it.
part suggestion/rules, suggestion/proofs

import json { Json }
import server/row_ids { Id }
import ./access { Senses }
import ./bridge { Candidate }
import ./bridge/support
import ./chain { Chain, Effect, Verdict }
import ./links { Link, Status }
import ./senses { Loaded, Register, Sense }

pub data Suggestion is Json {
  sense: Sense,
  verdict: Verdict,
  drift: Int,
  length: Int,
  support: Int,
  route: Route,
  supporting_routes: List<Route>,
  conflicting_route: Route?,
}

pub data Route { verdict: Verdict, steps: List<RouteStep> }
pub data RouteStep { link_id: Int, status: Status, meaning: Effect, to: Word }
pub data Word { id: Id<Senses>, language: Text, term: Text, register: Register }

// Returns the ids of the senses that `of` needs.
pub fn senses_named(candidate: Candidate) -> List<Int> {
  var routes = [copy candidate.route] + candidate.corroboration
  if candidate.conflict is some(route) { routes.push(route) }
  routes.flat_map(route => route.steps.map(step => step.end()))
}

pub fn of(candidate: Candidate, loaded: Loaded) -> Suggestion {
  // These are about the steps that are shown, so a reader can check the verdict against them.
  claim (result.verdict == :exact)
    == (result.conflicting_route is none
      and every step in result.route.steps { step.meaning == :keeps and step.status == :approved })
  claim (result.verdict == :uncertain)
    == (result.route.steps.any(step => step.meaning == :widens)
      and result.route.steps.any(step => step.meaning == :narrows))
  claim result.verdict == candidate.verdict() and result.drift == candidate.route.drift()
  claim result.is_judged_fairly()
  claim result.is_supported_fairly()
  claim result.shows(candidate)

  shown = Suggestion {
    sense: loaded.get(candidate.route.end()),
    verdict: candidate.verdict(),
    drift: candidate.route.drift(),
    length: candidate.length(),
    support: candidate.support(),
    route: show(candidate.route, loaded),
    supporting_routes: candidate.corroboration.map(route => show(route, loaded)),
    conflicting_route: candidate.conflict.map(route => show(route, loaded)),
  }

  prove shown.shows(candidate)
  prove every j, other in shown.supporting_routes { share_nothing(shown.route, other) } by {
    independent_as_shown(shown.route, candidate.route, other, candidate.corroboration[j])
  }

  prove every j, other in shown.supporting_routes {
    every i in 0..j { share_nothing(shown.supporting_routes[i], other) }
  } by {
    independent_as_shown(
      shown.supporting_routes[i],
      candidate.corroboration[i],
      other,
      candidate.corroboration[j],
    )
  }

  shown
}

fn show(route: Chain, loaded: Loaded) -> Route {
  claim result.shows(route)
  claim result.fits_verdict()
  claim result.is_approved() == not route.course().is_unapproved
  claim result.steps.count(step => step.meaning != :keeps) == route.drift()

  steps = route.steps.map(step => {
    sense = loaded.get(step.end())
    RouteStep {
      link_id: step.link.id,
      status: step.link.status,
      meaning: step.effect(),
      to: Word {
        id: sense.id,
        language: sense.language,
        term: sense.term,
        register: sense.register,
      },
    }
  })

  Route { verdict: route.verdict(), steps }
}
