// Finds the senses that a source sense can be translated by, and ranks them.
import ./chain { Chain, Course }
import ./links { Link }
import ./network { Network, Search, Visit, followed }

pub type Candidate {
  pub readonly route: Chain,
  // More routes that say the same.
  pub readonly corroboration: List<Chain>,
  // A route that's as good, but has another verdict. The links then contradict each other.
  pub readonly conflict: Chain?,
}
  claim supports(@corroboration, @route)
  claim if @conflict is some(other) { disputes(other, @route) }

// Each of `others` widens, narrows and waits for review just if `route` does, and no evidence is
// counted twice among all of them.
pub spec fn supports(others: [Chain], route: Chain) -> Bool {
  every j, other in others {
    other.course() == route.course()
      and are_independent(route, other)
      and every i in 0..j { are_independent(others[i], other) }
  }
}

// They share no link, and no sense between their ends.
pub spec fn are_independent(a: Chain, b: Chain) -> Bool {
  every i, one in a.steps {
    every j, other in b.steps {
      one.link.id != other.link.id and (i == 0 or j == 0 or one.start() != other.start())
    }
  }
}

// A translation that's disputed is never called exact.
pub spec fn disputes(other: Chain, route: Chain) -> Bool {
  other.steps.size == route.steps.size
    and other.verdict() != route.verdict()
    and route.verdict() != :exact
}

pub fn Candidate.length(self) -> Int { @route.steps.size }
pub fn Candidate.support(self) -> Int { 1 + @corroboration.size }

// Each route takes a search to find, and has a place in the reply.
const max_support = 10

// Every candidate has its own searches for support, and one that fails may try every link. So those
// of one answer stop after this many steps in all, which take one to three seconds.
const steps_for_support = 24_000_000

// The route runs from `source` to `target` along at most `max_links` of these links, and never
// comes to a sense twice.
pub spec fn is_route(
  route: Chain,
  source: Int,
  target: Int,
  links: [Link],
  max_links: Int,
) -> Bool {
  route.start() == source
    and route.end() == target
    and route.steps.size <= max_links
    and chain.never_returns(route.steps)
    and every step in route.steps { links.has(step.link) }
}

// That goes for each of a candidate's routes.
pub spec fn Candidate.is_reached(self, source: Int, links: [Link], max_links: Int) -> Bool {
  target = @route.end()
  is_route(@route, source, target, links, max_links)
    and every other in @corroboration { is_route(other, source, target, links, max_links) }
    and if @conflict is some(other) {
      is_route(other, source, target, links, max_links)
    } else {
      true
    }
}

pub spec fn are_different_words(found: [Candidate]) -> Bool {
  every j, one in found {
    every i in 0..j { found[i].route.end() != one.route.end() }
  }
}

// If support was cut short, the farther candidates may have more than they show.
pub data Ranking { best_first: List<Candidate>, is_support_cut_short: Bool }

// Returns a candidate for each of `targets` that's within `max_links` of `source`.
pub fn candidates(
  links: [Link],
  source: Int,
  targets: Set<Int>,
  max_links: Int,
  include_pending: Bool,
  allowance: Int = steps_for_support,
) -> Ranking {
  claim every one in result.best_first {
    targets.has(one.route.end())
      and one.is_reached(source, followed(links, include_pending), max_links)
  }

  claim are_different_words(result.best_first)

  network = Network(links, include_pending)
  search = network.search(source, max_links, thorough_for: 0, _ => :visit)
  var arrivals = Map<Int, List<Visit>>(), distances = Map<Int, Int>()
  for visit in search.visits {
    invariant every sense, visits in arrivals {
      targets.has(sense) and arrive_at(search, visits, sense)
    }

    sense = visit.step.end()
    if not distances.has(sense) { distances[sense] = visit.length }
    if targets.has(sense) { arrivals.get_or_insert(sense, []).push(visit) }
  }

  // The nearest come first, so it's their support that's counted if the steps run out.
  var found = List<Candidate>(), steps_left = allowance
  for target, visits in arrivals {
    invariant every one in found {
      targets.has(one.route.end()) and one.is_reached(source, network.links, max_links)
    }

    invariant every one in found { not _rest.has(one.route.end()) }
    invariant are_different_words(found)

    (route, conflict) = best_routes(search, target, visits)
    corroboration = corroborate(route, network, distances, max_links, edit steps_left)
    found.push(Candidate { route, corroboration, conflict })
  }

  Ranking { best_first: ranked(found), is_support_cut_short: steps_left <= 0 }
}

// Returns the route to show among those that arrive at `target`, and any that's as good but has
// another verdict.
fn best_routes(search: Search, target: Int, arrivals: [Visit]) -> (Chain, Chain?) {
  proved require arrive_at(search, arrivals, target)
  claim any visit in arrivals { result.0.steps == visit.steps }
  claim if result.1 is some(other) {
    any visit in arrivals { other.steps == visit.steps }
  }

  claim if result.1 is some(other) { disputes(other, result.0) }

  // If equally good routes disagree, the one that admits to drift is the safer one to show.
  best_first = arrivals.sorted_by(visit => (weakness(visit), not visit.course.has_drifted()))
  best = best_first[0]
  route = search.chain_to(best)
  rival = best_first.first_where(other => {
    weakness(other) == weakness(best) and other.course != best.course
  }) else return (route, none)

  (route, search.chain_to(rival))
}

spec fn arrive_at(search: Search, visits: [Visit], target: Int) -> Bool {
  every visit in visits { search.visits.has(visit) and visit.step.end() == target }
}

// Approved links count first, so that a pending one can't change what they say. An uncertain route
// says nothing about how two senses compare, so any other route is better, however long.
fn weakness(visit: Visit) -> (Bool, Bool, Int) {
  (visit.course.is_unapproved, visit.course.verdict() == :uncertain, visit.length)
}

// Takes the shortest route that agrees with `route` and avoids those taken so far, until there's
// none, or no steps are left. That may find fewer than the best choice of routes would, but never
// more.
fn corroborate(
  route: Chain,
  network: Network,
  distances: Map<Int, Int>,
  max_links: Int,
  edit steps_left: Int,
) -> List<Chain> {
  claim every other in result {
    is_route(other, route.start(), route.end(), network.links, max_links)
  }

  claim supports(result, route)

  var found = List<Chain>(), used = Evidence {}

  // Each route needs one of the source's links to itself.
  while steps_left > 0 and 1 + found.size < min(max_support, network.link_count(route.start())) {
    invariant found.is_empty() or used.covers(route)
    invariant every i in 0..found.size - 1 { used.covers(found[i]) }

    used.add(found.last() else route)
    other = fresh_route(route, used, network, distances, max_links, edit steps_left) else break

    // `used` holds all that the earlier routes rest on, and this one avoids it.
    proof fresh_is_independent(used, route, other)
    prove every earlier in found { are_independent(earlier, other) }

    found.push(other)
  }

  found
}

// It searches back from the candidate, so that `distances` from the source can rule out a sense
// that's too far away to be on such a route.
fn fresh_route(
  route: Chain,
  used: Evidence,
  network: Network,
  distances: Map<Int, Int>,
  max_links: Int,
  edit steps_left: Int,
) -> Chain? {
  claim if result is some(other) {
    is_route(other, route.start(), route.end(), network.links, max_links)
  }

  claim if result is some(other) { other.course() == route.course() }
  claim if result is some(other) { used.is_avoided_by(other) }

  (source, course_back) = (route.start(), route.reversed().course())
  search = network.search(route.end(), max_links, thorough_for: 0, visit => {
    sense = visit.step.end()
    if used.links.has(visit.step.link.id) or used.senses.has(sense) { return :skip }
    if sense == source {
      return if visit.course == course_back { :visit_and_stop } else { :skip }
    }

    is_in_reach = distances.get(sense) is some(left) and visit.length + left <= max_links
    if is_in_reach and visit.course.can_become(course_back) { :visit } else { :skip }
  })

  steps_left -= search.steps_tried
  last = try search.visits.last()
  if last.step.end() != source { return none }
  back = search.chain_to(last)
  prove every visit in search.visits {
    not used.links.has(visit.step.link.id) and not used.senses.has(visit.step.end())
  }

  prove every step in back.steps {
    not used.links.has(step.link.id) and not used.senses.has(step.end())
  }

  prove back.course() == course_back
  back.reversed()
}

// The links that some routes follow, and the senses that they come to.
type Evidence { links: Set<Int> = Set(), senses: Set<Int> = Set() }

spec fn Evidence.covers(self, route: Chain) -> Bool {
  every step in route.steps { @links.has(step.link.id) and @senses.has(step.end()) }
}

spec fn Evidence.is_avoided_by(self, route: Chain) -> Bool {
  every step in route.steps {
    not @links.has(step.link.id) and not @senses.has(step.start())
  }
}

proof fn fresh_is_independent(used: Evidence, earlier: Chain, fresh: Chain) {
  require used.covers(earlier) and used.is_avoided_by(fresh)
  claim are_independent(earlier, fresh)
}

fn Evidence.add(edit self, route: Chain) {
  claim @covers(route)
  claim every other: Chain {
    if (old self).covers(other) { @covers(other) }
  }

  for step in route.steps {
    @links.add(step.link.id)
    @senses.add(step.end())
  }
}

// Ties go to the approved route, then to the one that drifts less, and then to the older sense.
fn ranked(found: [Candidate]) -> List<Candidate> {
  claim is_permutation(result, found)
  claim if are_different_words(found) { are_different_words(result) }
  claim every i in 1..result.size {
    result[i - 1].length() < result[i].length()
      or (result[i - 1].length() == result[i].length()
        and result[i - 1].support() >= result[i].support())
  }

  found.sorted_by(one => {
    (
      one.length(),
      -one.support(),
      one.route.course().is_unapproved,
      one.route.drift(),
      one.route.end(),
    )
  })
}
