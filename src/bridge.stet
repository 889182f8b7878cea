// Finds the senses that a source sense can be translated by, and ranks them.
import ./chain { Chain, Course, Verdict }
import ./links { Link }
import ./network { Network, Search, Visit, followed }

pub type Candidate {
  pub readonly route: Chain,
  // More routes that say the same.
  pub readonly corroboration: List<Chain>,
  // A shortest route that disputes it. The links then contradict each other.
  pub readonly conflict: Chain?,
}
  claim supports(@corroboration, @route)
  claim if @conflict is some(other) { disputes(other, @route) }

// Each of `others` widens, narrows and waits for review just if `route` does, and no evidence is
// counted twice among all of them.
pub spec fn supports(others: [Chain], route: Chain) -> Bool {
  every j, other in others {
    other.course() == route.course()
      and are_independent(route, other)
      and every i in 0..j { are_independent(others[i], other) }
  }
}

// They share no link, and no sense between their ends.
pub spec fn are_independent(a: Chain, b: Chain) -> Bool {
  every i, one in a.steps {
    every j, other in b.steps {
      one.link.id != other.link.id and (i == 0 or j == 0 or one.start() != other.start())
    }
  }
}

// They have different verdicts, and neither is uncertain. A pending link can't cast doubt on a
// route that's approved.
pub spec fn disputes(other: Chain, route: Chain) -> Bool {
  other.verdict() != route.verdict()
    and other.verdict() != :uncertain
    and route.verdict() != :uncertain
    and (route.course().is_unapproved or not other.course().is_unapproved)
}

pub fn Candidate.verdict(self) -> Verdict {
  if @conflict is none { @route.verdict() } else { :disputed }
}

pub fn Candidate.length(self) -> Int { @route.steps.size }
pub fn Candidate.support(self) -> Int { 1 + @corroboration.size }

// Each route takes a search to find, and has a place in the reply.
const max_support = 10

// Every candidate has its own searches for support, and one that fails may try every link. So those
// of one answer stop after this many steps in all, which take one to three seconds.
const steps_for_support = 24_000_000

// One search finds all of an answer's conflicts, and it's thorough for this many steps, which
// take under a second.
const steps_for_conflicts = 24_000_000

// The route runs from `source` to `target` along at most `max_links` of these links, and never
// comes to a sense twice.
pub spec fn is_route(
  route: Chain,
  source: Int,
  target: Int,
  links: [Link],
  max_links: Int,
) -> Bool {
  route.start() == source
    and route.end() == target
    and route.steps.size <= max_links
    and chain.never_returns(route.steps)
    and every step in route.steps { links.has(step.link) }
}

// That goes for each of a candidate's routes.
pub spec fn Candidate.is_reached(self, source: Int, links: [Link], max_links: Int) -> Bool {
  target = @route.end()
  is_route(@route, source, target, links, max_links)
    and every other in @corroboration { is_route(other, source, target, links, max_links) }
    and if @conflict is some(other) {
      is_route(other, source, target, links, max_links)
    } else {
      true
    }
}

pub spec fn are_different_words(found: [Candidate]) -> Bool {
  every j, one in found {
    every i in 0..j { found[i].route.end() != one.route.end() }
  }
}

pub spec fn has_uncertain_last(found: [Candidate]) -> Bool {
  every j, later in found {
    every i in 0..j {
      found[i].verdict() != :uncertain or later.verdict() == :uncertain
    }
  }
}

// If support was cut short, the farther candidates may have more than they show. If the check for
// conflicts was, a candidate may lack its conflict, or have a longer one than it need.
pub data Ranking {
  best_first: List<Candidate>,
  is_support_cut_short: Bool,
  is_conflict_check_cut_short: Bool,
}

// Returns a candidate for each of `targets` that's within `max_links` of `source`.
pub fn candidates(
  links: [Link],
  source: Int,
  targets: Set<Int>,
  max_links: Int,
  include_pending: Bool,
  support_allowance: Int = steps_for_support,
  conflict_allowance: Int = steps_for_conflicts,
) -> Ranking {
  claim every one in result.best_first {
    targets.has(one.route.end())
      and one.is_reached(source, followed(links, include_pending), max_links)
  }

  claim are_different_words(result.best_first)
  claim has_uncertain_last(result.best_first)

  network = Network(links, include_pending)
  search = network.search(source, max_links, thorough_for: 0, _ => :visit)
  arrivals = arrivals_at(targets, search)
  var distances = Map<Int, Int>()
  for visit in search.visits {
    if not distances.has(visit.step.end()) { distances[visit.step.end()] = visit.length }
  }

  (check, is_conflict_check_cut_short) =
    check_for_conflicts(network, search, source, max_links, conflict_allowance)
  rivals = arrivals_at(targets, check)

  // The nearest come first, so it's their support that's counted if the steps run out.
  var found = List<Candidate>(), steps_left = support_allowance
  for target, visits in arrivals {
    invariant every one in found {
      targets.has(one.route.end()) and one.is_reached(source, network.links, max_links)
    }

    invariant every one in found { not _rest.has(one.route.end()) }
    invariant are_different_words(found)

    route = best_route(search, target, visits)
    conflict = if rivals.get(target) is some(others) {
      first_conflict(route, check, others)
    } else {
      none
    }

    prove is_route(route, source, target, network.links, max_links)
    prove if conflict is some(other) { is_route(other, source, target, network.links, max_links) }

    corroboration = corroborate(route, network, distances, max_links, edit steps_left)
    found.push(Candidate { route, corroboration, conflict })
  }

  Ranking {
    best_first: ranked(found),
    is_support_cut_short: steps_left <= 0,
    is_conflict_check_cut_short,
  }
}

// Returns each target's visits, shortest first.
fn arrivals_at(targets: Set<Int>, search: Search) -> Map<Int, List<Visit>> {
  claim every sense, visits in result { targets.has(sense) and arrive_at(search, visits, sense) }

  var arrivals = Map<Int, List<Visit>>()
  for visit in search.visits {
    invariant every sense, visits in arrivals {
      targets.has(sense) and arrive_at(search, visits, sense)
    }

    sense = visit.step.end()
    if targets.has(sense) { arrivals.get_or_insert(sense, []).push(visit) }
  }

  arrivals
}

// Returns the route to show among those that arrive at `target`.
fn best_route(search: Search, target: Int, arrivals: [Visit]) -> Chain {
  proved require arrive_at(search, arrivals, target)
  claim any visit in arrivals { result.steps == visit.steps }

  // If equally good routes disagree, the one that admits to drift is the safer one to show.
  best_first = arrivals.sorted_by(visit => (weakness(visit), not visit.course.has_drifted()))
  search.chain_to(best_first[0])
}

// Returns a search that has a shortest chain to each sense for each certain verdict, and whether it
// was cut short. The `first` search usually does. The order of entry can't decide what's found,
// even if the steps run out.
fn check_for_conflicts(
  network: Network,
  first: Search,
  source: Int,
  max_links: Int,
  allowance: Int,
) -> (Search, Bool) {
  proved require every visit in first.visits { network.has_chain(source, max_links, visit.steps) }
  claim every visit in result.0.visits { network.has_chain(source, max_links, visit.steps) }

  if not network.drifts_to_an_equal(first, max_links) { return (first, false) }
  search = network.in_order_of_senses()
    .search(source, max_links, thorough_for: allowance, visit => {
      if visit.course.is_certain() { :visit } else { :skip }
    })

  is_cut_short = search.steps_tried >= allowance
  (search, is_cut_short)
}

fn first_conflict(route: Chain, search: Search, arrivals: [Visit]) -> Chain? {
  proved require arrive_at(search, arrivals, route.end())
  claim if result is some(other) {
    any visit in arrivals { other.steps == visit.steps }
  }

  claim if result is some(other) { disputes(other, route) }

  shown = route.course()
  if not shown.is_certain() { return none }
  rival = try arrivals.first_where(other => {
    other.course.is_certain()
      and other.course.verdict() != shown.verdict()
      and (shown.is_unapproved or not other.course.is_unapproved)
  })

  search.chain_to(rival)
}

spec fn arrive_at(search: Search, visits: [Visit], target: Int) -> Bool {
  every visit in visits { search.visits.has(visit) and visit.step.end() == target }
}

// Approved links count first, so that a pending one can't change what they say. An uncertain route
// says nothing about how two senses compare, so any other route is better, however long.
fn weakness(visit: Visit) -> (Bool, Bool, Int) {
  (visit.course.is_unapproved, not visit.course.is_certain(), visit.length)
}

// Takes the shortest route that agrees with `route` and avoids those taken so far, until there's
// none, or no steps are left. That may find fewer than the best choice of routes would, but never
// more.
fn corroborate(
  route: Chain,
  network: Network,
  distances: Map<Int, Int>,
  max_links: Int,
  edit steps_left: Int,
) -> List<Chain> {
  claim every other in result {
    is_route(other, route.start(), route.end(), network.links, max_links)
  }

  claim supports(result, route)

  var found = List<Chain>(), used = Evidence {}

  // Each route needs one of the source's links to itself.
  while steps_left > 0 and 1 + found.size < min(max_support, network.link_count(route.start())) {
    invariant found.is_empty() or used.covers(route)
    invariant every i in 0..found.size - 1 { used.covers(found[i]) }

    used.add(found.last() else route)
    other = fresh_route(route, used, network, distances, max_links, edit steps_left) else break

    // `used` holds all that the earlier routes rest on, and this one avoids it.
    proof fresh_is_independent(used, route, other)

    found.push(other)
  }

  found
}

// Returns a shortest route that agrees with `route` and avoids what's `used`.
fn fresh_route(
  route: Chain,
  used: Evidence,
  network: Network,
  distances: Map<Int, Int>,
  max_links: Int,
  edit steps_left: Int,
) -> Chain? {
  claim if result is some(other) {
    is_route(other, route.start(), route.end(), network.links, max_links)
  }

  claim if result is some(other) { other.course() == route.course() }
  claim if result is some(other) { used.is_avoided_by(other) }

  // A quick search can only miss a route that drifts if a shorter one of equals crosses it.
  first =
    try search_back(route, used, network, distances, max_links, is_thorough: false, edit steps_left)
  if first.course() == route.course() { return first }

  // A thorough search costs far less if it has few links to spare, so it gets one more each time.
  for most_links in first.steps.size..=max_links {
    other =
      search_back(route, used, network, distances, most_links, is_thorough: true, edit steps_left)
    if steps_left <= 0 { break }
    if other is not none { return other }
  }

  none
}

// It searches back from the candidate, so that `distances` from the source can rule out a sense
// that's too far away to be on such a route. A quick search also stops at one that drifts less.
fn search_back(
  route: Chain,
  used: Evidence,
  network: Network,
  distances: Map<Int, Int>,
  max_links: Int,
  is_thorough: Bool,
  edit steps_left: Int,
) -> Chain? {
  claim if result is some(other) {
    is_route(other, route.start(), route.end(), network.links, max_links)
  }

  claim if result is some(other) and is_thorough { other.course() == route.course() }
  claim if result is some(other) { used.is_avoided_by(other) }

  (source, course_back) = (route.start(), route.reversed().course())
  thorough_for = if is_thorough { steps_left } else { 0 }
  search = network.search(route.end(), max_links, thorough_for, visit => {
    sense = visit.step.end()
    if used.links.has(visit.step.link.id) or used.senses.has(sense) { return :skip }
    if not visit.course.can_become(course_back) { return :skip }
    if sense == source {
      return if visit.course == course_back or not is_thorough { :visit_and_stop } else { :skip }
    }

    is_in_reach = distances.get(sense) is some(left) and visit.length + left <= max_links
    if is_in_reach { :visit } else { :skip }
  })

  steps_left -= search.steps_tried
  last = try search.visits.last()
  if last.step.end() != source { return none }
  back = search.chain_to(last)
  prove every visit in search.visits {
    not used.links.has(visit.step.link.id) and not used.senses.has(visit.step.end())
  }

  prove every step in back.steps {
    not used.links.has(step.link.id) and not used.senses.has(step.end())
  }

  prove not is_thorough or back.course() == course_back
  back.reversed()
}

// The links that some routes follow, and the senses that they come to.
type Evidence { links: Set<Int> = Set(), senses: Set<Int> = Set() }

spec fn Evidence.covers(self, route: Chain) -> Bool {
  every step in route.steps { @links.has(step.link.id) and @senses.has(step.end()) }
}

spec fn Evidence.is_avoided_by(self, route: Chain) -> Bool {
  every step in route.steps {
    not @links.has(step.link.id) and not @senses.has(step.start())
  }
}

proof fn fresh_is_independent(used: Evidence, earlier: Chain, fresh: Chain) {
  require used.covers(earlier) and used.is_avoided_by(fresh)
  claim are_independent(earlier, fresh)
}

fn Evidence.add(edit self, route: Chain) {
  claim @covers(route)
  claim every other: Chain {
    if (old self).covers(other) { @covers(other) }
  }

  for step in route.steps {
    @links.add(step.link.id)
    @senses.add(step.end())
  }
}

// Uncertain words come last, however short their routes. Ties go to the approved route, then to the
// one that drifts less, and then to the older sense.
fn ranked(found: [Candidate]) -> List<Candidate> {
  claim is_permutation(result, found)
  claim if are_different_words(found) { are_different_words(result) }
  claim has_uncertain_last(result)
  claim every i in 1..result.size {
    (result[i - 1].verdict() != :uncertain and result[i].verdict() == :uncertain)
      or result[i - 1].length() < result[i].length()
      or (result[i - 1].length() == result[i].length()
        and result[i - 1].support() >= result[i].support())
  }

  found.sorted_by(one => {
    (
      one.verdict() == :uncertain,
      one.length(),
      -one.support(),
      one.route.course().is_unapproved,
      one.route.drift(),
      one.route.end(),
    )
  })
}
