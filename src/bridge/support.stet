// Finds more routes that say the same as a candidate's, and share no evidence with it.
import ../chain { Chain }
import ../network { Effort, Network, Search }
import ./routes { is_route }

// Each of `others` widens, narrows and waits for review just if `route` does, and no evidence is
// counted twice among all of them.
pub spec fn supports(others: [Chain], route: Chain) -> Bool {
  every j, other in others {
    other.course() == route.course()
      and are_independent(route, other)
      and every i in 0..j { are_independent(others[i], other) }
  }
}

// They share no link, and no sense between their ends.
pub spec fn are_independent(a: Chain, b: Chain) -> Bool {
  every i, one in a.steps {
    every j, other in b.steps {
      one.link.id != other.link.id and (i == 0 or j == 0 or one.start() != other.start())
    }
  }
}

// Each route takes a search to find, and has a place in the reply.
const max_support = 10

// Every candidate has its own searches for support, and one that fails may try every link. So those
// of one answer stop after this many steps in all, which take one to three seconds.
pub const max_steps = 24_000_000

// Counts the support of one answer's candidates. `distances` has how many links each sense is from
// the source.
pub type Counter { distances: Map<Int, Int>, steps_left: Int }

pub fn Counter.new(from_source: Search, allowance: Int) -> Counter {
  var distances = Map<Int, Int>()
  for visit in from_source.visits {
    if not distances.has(visit.step.end()) { distances[visit.step.end()] = visit.length }
  }

  Counter { distances, steps_left: allowance }
}

pub fn Counter.is_out_of_steps(self) -> Bool { @steps_left <= 0 }

// Takes the shortest route that agrees with `route` and avoids those taken so far, until there's
// none, or no steps are left. That may find fewer than the best choice of routes would, but never
// more.
pub fn Counter.corroborate(
  edit self,
  route: Chain,
  network: Network,
  max_links: Int,
) -> List<Chain> {
  claim every other in result {
    is_route(other, route.start(), route.end(), network.links, max_links)
  }

  claim supports(result, route)

  var found = List<Chain>(), used = Evidence {}

  // Each route needs one of the source's links to itself.
  while not @is_out_of_steps()
      and 1 + found.size < min(max_support, network.link_count(route.start())) {
    invariant found.is_empty() or used.covers(route)
    invariant every i in 0..found.size - 1 { used.covers(found[i]) }

    used.add(found.last() else route)
    other = @fresh_route(route, used, network, max_links) else break

    // `used` holds all that the earlier routes rest on, and this one avoids it.
    proof fresh_is_independent(used, route, other)

    found.push(other)
  }

  found
}

// Returns a shortest route that agrees with `route` and avoids what's `used`.
fn Counter.fresh_route(
  edit self,
  route: Chain,
  used: Evidence,
  network: Network,
  max_links: Int,
) -> Chain? {
  claim if result is some(other) {
    is_route(other, route.start(), route.end(), network.links, max_links)
  }

  claim if result is some(other) { other.course() == route.course() }
  claim if result is some(other) { used.is_avoided_by(other) }

  // A quick search can only miss a route that drifts if a shorter one of equals crosses it.
  first = try @search_back(route, used, network, max_links, :quick, :same_or_milder)
  if first.course() == route.course() { return first }

  // A thorough search costs far less if it has few links to spare, so it gets one more each time.
  for most_links in first.steps.size..=max_links {
    other = @search_back(route, used, network, most_links, :thorough_for(@steps_left), :same)
    if @is_out_of_steps() { break }
    if other is not none { return other }
  }

  none
}

// The courses that a search stops at, compared with the route's. A milder one lacks some of its
// widening, narrowing or waiting for review, and has none of its own.
type Goal = same | same_or_milder

// It searches back from the candidate, so that `distances` from the source can rule out a sense
// that's too far away to be on such a route.
fn Counter.search_back(
  edit self,
  route: Chain,
  used: Evidence,
  network: Network,
  max_links: Int,
  effort: Effort,
  goal: Goal,
) -> Chain? {
  claim if result is some(other) {
    is_route(other, route.start(), route.end(), network.links, max_links)
  }

  claim if result is some(other) and goal == :same { other.course() == route.course() }
  claim if result is some(other) { used.is_avoided_by(other) }

  (source, course_back) = (route.start(), route.reversed().course())
  search = network.search(route.end(), max_links, effort, visit => {
    sense = visit.step.end()
    if used.links.has(visit.step.link.id) or used.senses.has(sense) { return :skip }
    if not visit.course.can_become(course_back) { return :skip }
    if sense == source {
      is_goal = visit.course == course_back or goal == :same_or_milder
      return if is_goal { :visit_and_stop } else { :skip }
    }

    is_in_reach = @distances.get(sense) is some(left) and visit.length + left <= max_links
    if is_in_reach { :visit } else { :skip }
  })

  @steps_left -= search.steps_tried
  last = try search.visits.last()
  if last.step.end() != source { return none }
  back = search.chain_to(last)
  prove every visit in search.visits {
    not used.links.has(visit.step.link.id) and not used.senses.has(visit.step.end())
  }

  prove every step in back.steps {
    not used.links.has(step.link.id) and not used.senses.has(step.end())
  }

  prove if goal == :same { back.course() == course_back }
  back.reversed()
}

// The links that some routes follow, and the senses that they come to.
type Evidence { links: Set<Int> = Set(), senses: Set<Int> = Set() }

spec fn Evidence.covers(self, route: Chain) -> Bool {
  every step in route.steps { @links.has(step.link.id) and @senses.has(step.end()) }
}

spec fn Evidence.is_avoided_by(self, route: Chain) -> Bool {
  every step in route.steps {
    not @links.has(step.link.id) and not @senses.has(step.start())
  }
}

proof fn fresh_is_independent(used: Evidence, earlier: Chain, fresh: Chain) {
  require used.covers(earlier) and used.is_avoided_by(fresh)
  claim are_independent(earlier, fresh)
}

fn Evidence.add(edit self, route: Chain) {
  claim @covers(route)
  claim every other: Chain {
    if (old self).covers(other) { @covers(other) }
  }

  for step in route.steps {
    @links.add(step.link.id)
    @senses.add(step.end())
  }
}
