// Finds the senses that a source sense can be translated by, and ranks them.
import ./chain { Chain, Course }
import ./links { Link }
import ./network { Network, Search, Visit, followed }

pub data Candidate {
  route: Chain,
  // More routes that say the same. No two of these and `route` share a link or an inner sense.
  corroboration: List<Chain>,
  // A route that's as good, but has another verdict. The links then contradict each other.
  conflict: Chain?,
}

pub fn Candidate.length(self) -> Int { @route.steps.size }
pub fn Candidate.support(self) -> Int { 1 + @corroboration.size }

// Each route takes a search to find, and has a place in the reply.
const max_support = 10

// The route runs from `source` to `target` along at most `max_links` of these links, and never
// comes to a sense twice.
pub spec fn is_route(
  route: Chain,
  source: Int,
  target: Int,
  links: [Link],
  max_links: Int,
) -> Bool {
  route.start() == source
    and route.end() == target
    and route.steps.size <= max_links
    and chain.never_returns(route.steps)
    and every step in route.steps { links.has(step.link) }
}

// That goes for each of a candidate's routes.
pub spec fn Candidate.is_reached(self, source: Int, links: [Link], max_links: Int) -> Bool {
  target = @route.end()
  is_route(@route, source, target, links, max_links)
    and every other in @corroboration { is_route(other, source, target, links, max_links) }
    and if @conflict is some(other) {
      is_route(other, source, target, links, max_links)
    } else {
      true
    }
}

// Returns a candidate for each of `targets` that's within `max_links` of `source`, best first.
pub fn candidates(
  links: [Link],
  source: Int,
  targets: Set<Int>,
  max_links: Int,
  include_pending: Bool,
) -> List<Candidate> {
  claim every one in result {
    targets.has(one.route.end())
      and one.is_reached(source, followed(links, include_pending), max_links)
  }

  network = Network(links, include_pending)
  search = network.search(source, max_links, _ => :visit)
  var arrivals = Map<Int, List<Visit>>(), distances = Map<Int, Int>()
  for visit in search.visits {
    invariant every sense, visits in arrivals {
      targets.has(sense) and arrive_at(search, visits, sense)
    }

    sense = visit.step.end()
    if not distances.has(sense) { distances[sense] = visit.length }
    if targets.has(sense) { arrivals.get_or_insert(sense, []).push(visit) }
  }

  var found = List<Candidate>()
  for target, visits in arrivals {
    invariant every one in found {
      targets.has(one.route.end()) and one.is_reached(source, network.links, max_links)
    }

    (route, conflict) = best_routes(search, target, visits)
    corroboration = corroborate(route, network, distances, max_links)
    found.push(Candidate { route, corroboration, conflict })
  }

  ranked(found)
}

// Returns the route to show among those that arrive at `target`, and any that's as good but has
// another verdict.
fn best_routes(search: Search, target: Int, arrivals: [Visit]) -> (Chain, Chain?) {
  proved require arrive_at(search, arrivals, target)
  claim any visit in arrivals { result.0.steps == visit.steps }
  claim if result.1 is some(other) {
    any visit in arrivals { other.steps == visit.steps }
  }

  // If equally good routes disagree, the one that admits to drift is the safer one to show.
  best_first = arrivals.sorted_by(visit => (weakness(visit), not has_drifted(visit.course)))
  rival = best_first[1..].first_where(other => weakness(other) == weakness(best_first[0]))
  (search.chain_to(best_first[0]), rival.map(other => search.chain_to(other)))
}

spec fn arrive_at(search: Search, visits: [Visit], target: Int) -> Bool {
  every visit in visits { search.visits.has(visit) and visit.step.end() == target }
}

// Approved links count first, so that a pending one can't change what they say. An uncertain route
// says nothing about how two senses compare, so any other route is better, however long.
fn weakness(visit: Visit) -> (Bool, Bool, Int) {
  (visit.course.is_unapproved, visit.course.verdict() == :uncertain, visit.length)
}

fn has_drifted(course: Course) -> Bool { course.has_widened or course.has_narrowed }

// Takes the shortest route that agrees with `route` and avoids those taken so far, until there's
// none. That may find fewer than the best choice of routes would, but never more.
//
// It searches back from the candidate, so that `distances` from the source can rule out a sense
// that's too far away to be on such a route.
fn corroborate(
  route: Chain,
  network: Network,
  distances: Map<Int, Int>,
  max_links: Int,
) -> List<Chain> {
  claim every other in result {
    is_route(other, route.start(), route.end(), network.links, max_links)
  }

  (source, course_back) = (route.start(), route.reversed().course())
  var found = List<Chain>(), used_links = Set<Int>(), used_senses = Set<Int>()

  // Each route needs one of the source's links to itself.
  while 1 + found.size < min(max_support, network.link_count(source)) {
    invariant every other in found {
      is_route(other, source, route.end(), network.links, max_links)
    }

    for step in if found.is_empty() { route.steps[..] } else { found[found.size - 1].steps[..] } {
      used_links.add(step.link.id)
      used_senses.add(step.end())
    }

    search = network.search(route.end(), max_links, visit => {
      sense = visit.step.end()
      if used_links.has(visit.step.link.id) or used_senses.has(sense) { return :skip }
      if sense == source {
        return if visit.course == course_back { :visit_and_stop } else { :skip }
      }

      is_in_reach = distances.get(sense) is some(left) and visit.length + left <= max_links
      if is_in_reach and visit.course.can_become(course_back) { :visit } else { :skip }
    })

    last = search.visits.last() else break
    if last.step.end() != source { break }
    found.push(search.chain_to(last).reversed())
  }

  found
}

// Ties go to the approved route, then to the one that drifts less, and then to the older sense.
fn ranked(found: [Candidate]) -> List<Candidate> {
  claim is_permutation(result, found)
  claim every i in 1..result.size {
    result[i - 1].length() < result[i].length()
      or (result[i - 1].length() == result[i].length()
        and result[i - 1].support() >= result[i].support())
  }

  found.sorted_by(one => {
    (
      one.length(),
      -one.support(),
      one.route.course().is_unapproved,
      one.route.drift(),
      one.route.end(),
    )
  })
}
