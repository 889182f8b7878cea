// Carries what's proved of a candidate's chains over to the routes that are shown.
part of suggestion

pub spec fn Suggestion.shows(self, candidate: Candidate) -> Bool {
  @sense.id.value == candidate.route.end()
    and @route.shows(candidate.route)
    and @supporting_routes.size == candidate.corroboration.size
    and every i, other in @supporting_routes { other.shows(candidate.corroboration[i]) }
    and if @conflicting_route is some(other) {
      candidate.conflict is some(conflict) and other.shows(conflict)
    } else {
      candidate.conflict is none
    }
}

spec fn Route.shows(self, route: Chain) -> Bool {
  @verdict == route.verdict() and @steps.size == route.steps.size and every i, step in @steps {
    step.link_id == route.steps[i].link.id
      and step.status == route.steps[i].link.status
      and step.meaning == route.steps[i].effect()
      and step.to.id.value == route.steps[i].end()
  }
}

proof fn independent_as_shown(a: Route, a_chain: Chain, b: Route, b_chain: Chain) {
  require a.shows(a_chain) and b.shows(b_chain) and support.are_independent(a_chain, b_chain)
  claim share_nothing(a, b)
}

proof fn leads_as_shown(shown: Route, route: Chain, links: [Link]) {
  require shown.shows(route) and every step in route.steps { links.has(step.link) }
  claim shown.leads(route.start(), route.end(), links)

  prove every i, step in shown.steps {
    step.shows(
      route.steps[i].link,
      if i == 0 { route.start() } else { shown.steps[i - 1].to.id.value },
    )
  }
}

// If a candidate was reached along some links, then what's shown of it follows them.
pub proof fn follows_as_shown(
  shown: Suggestion,
  candidate: Candidate,
  source: Int,
  links: [Link],
  max_links: Int,
) {
  require shown.shows(candidate) and candidate.is_reached(source, links, max_links)
  claim shown.follows(source, links)

  leads_as_shown(shown.route, candidate.route, links)
  prove every i, other in shown.supporting_routes {
    other.leads(source, shown.sense.id.value, links)
  } by {
    leads_as_shown(other, candidate.corroboration[i], links)
  }

  if shown.conflicting_route is some(other) and candidate.conflict is some(conflict) {
    leads_as_shown(other, conflict, links)
  }
}
